fn swept(edit finger: Finger, x: F64, y: F64) -> List<Int> {
  finger.move_to(Point { x, y }).map(crossing => Int(crossing.string))
}

test "a sweep plucks each string once, however its moves are cut up" (strides: List<u8>) {
  var finger = Finger(Point { x: 100.0, y: 250.0 }), plucked = List<Int>()
  for stride in strides {
    plucked += swept(edit finger, finger.at.x + F64(stride), 250.0)
  }

  plucked += swept(edit finger, finger.at.x + 800.0, 250.0)
  expect plucked == List.filled_by(47, i => i)
}

test "a downward sweep meets the higher strings first" {
  var finger = Finger(Point { x: 720.0, y: 250.0 })
  expect swept(edit finger, 660.0, 250.0) == [46, 45, 44]
}

test "a sweep misses the strings that are too short to reach it" {
  var finger = Finger(Point { x: 100.0, y: 690.0 })
  expect swept(edit finger, 790.0, 690.0) == [0, 1, 2, 3]
}

test "the string that a finger lands by isn't plucked again until the finger has left it" {
  var finger = Finger(Point { x: 145.0, y: 400.0 })
  expect finger.resting_on == 1
  expect swept(edit finger, 146.0, 400.0) == []
  expect swept(edit finger, 165.0, 400.0) == [2]
  expect swept(edit finger, 145.0, 400.0) == [2, 1]
}

test "a palm covers about an octave, and nothing when it's off the strings" {
  covered = strings.all.filter(string => is_under_palm(string, Point { x: 256.0, y: 400.0 }))
  expect covered == [7, 8, 9, 10, 11, 12, 13]
  expect not strings.all.any(string => is_under_palm(string, Point { x: 650.0, y: 600.0 }))
}

expect 0.0 < strength(0.0) < strength(500.0) < strength(1e9) <= 1.0

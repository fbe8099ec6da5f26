test "a recording is bent from its string's natural pitch, by 100 cents for each semitone" {
  expect cents(21, 59) == -100 and cents(21, 60) == 0 and cents(46, 104) == 100
}

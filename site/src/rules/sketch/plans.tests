import ../helpers { chord, setting }
import ../sample { sample }

test "undoing a plan after the storage was wiped gives no card another chord's pedals" {
  var wiped = Sketch {}
  wiped.add(tuning.for_chord(chord("C"), Setting {}))
  wiped.add(Tuning { setting: setting("B♭") })
  before = copy wiped
  wiped.take_pedals([sample().cards[0], Card { id: 1, tuning: Tuning { setting: Setting {} } }])
  expect wiped == before
}

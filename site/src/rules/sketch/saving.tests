import ../helpers { chord }
import ../sample { sample }

test "a sketch that the page saved needs no mending" {
  var saved = sample()
  saved.as_sketch(it => {
    it.add(tuning.for_chord(chord("C"), Setting {}))
    it.add(Tuning { setting: Setting {} })
    it.remove([sample().cards[1]])
  })

  expect saved.mended() == Sketch { cards: saved.cards, next_id: 6 }
}

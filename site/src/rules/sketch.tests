import ./spelling { chord, setting }

test "a sketch that the page saved needs no mending" {
  var saved = sample()
  saved.as_sketch(it => {
    it.add(tuning.for_chord(chord("C"), Setting {}))
    it.add(Tuning { setting: Setting {} })
    it.remove([sample().cards[1]])
  })

  expect saved.mended() == Sketch { cards: saved.cards, next_id: 6 }
}

test "an Undo after the storage was wiped loses no card, and repeats no id" {
  removed = Card { id: 4, tuning: Tuning { setting: setting("F♯") } }
  added = Tuning { setting: setting("B♭") }
  var wiped = sample().mended()
  if each(true, false) {
    wiped.put_back([removed], 4)
    wiped.add(added)
  } else {
    wiped.add(added)
    wiped.put_back([removed], 4)
  }

  expect wiped.cards[4..].map(card => card.tuning) == [removed.tuning, added]
  expect wiped.cards.map(card => card.id).sorted() == [0, 1, 2, 3, 4, 5]
}

test "an Undo doesn't repeat a card that's already back" {
  var wiped = sample().mended()
  wiped.put_back(sample().cards, 0)
  expect wiped == sample().mended()
}

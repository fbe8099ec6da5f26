import random
import ./chords { Kind }
import ./pedals { Letter, Notch, Note }
import ./spelling { chord, setting }

test "a sketch that the page saved needs no mending" {
  var saved = sample()
  saved.as_sketch(it => {
    it.add(tuning.for_chord(chord("C"), Setting {}))
    it.add(Tuning { setting: Setting {} })
    it.remove([sample().cards[1]])
  })

  expect saved.mended() == Sketch { cards: saved.cards, next_id: 6 }
}

test "an Undo after the storage was wiped loses no card, and repeats no id" {
  removed = Card { id: 4, tuning: Tuning { setting: setting("F♯") } }
  added = Tuning { setting: setting("B♭") }
  order = [0, 1, 2, 3, removed.id]
  var wiped = sample().mended()
  if each(true, false) {
    wiped.put_back([removed], order, 0)
    wiped.add(added)
  } else {
    wiped.add(added)
    wiped.put_back([removed], order, 0)
  }

  expect wiped.cards[4..].map(card => card.tuning) == [removed.tuning, added]
  expect wiped.cards.map(card => card.id).sorted() == [0, 1, 2, 3, 4, 5]
}

test "an Undo doesn't repeat a card that's already back" {
  var wiped = sample().mended()
  wiped.put_back(sample().cards, wiped.ids(), 0)
  expect wiped == sample().mended()
}

test "an Undo keeps a move that was made since the removal" {
  var edited = sample().mended()
  order = edited.full_order([])
  removed = sample().cards[1]
  edited.remove([removed])
  edited.cards.swap(0, 2)
  edited.put_back([removed], order, 0)
  expect edited.cards.map(card => card.id) == [3, 1, 2, 0]
}

type Place = Int where 0 <= it < 4

test "after any earlier removals and moves, an Undo gives back the sketch as it was" (
  rounds: List<(Place, Place, Bool)>,
) {
  var edited = Sketch {}, order = List<Int>()
  for _ in 0..4 { edited.add(Tuning { setting: Setting {} }) }
  for (moved, removed, is_undone) in rounds {
    edited.cards.swap(0, moved)
    before = copy edited.cards
    order = edited.full_order(order)
    edited.remove([before[removed]])
    if is_undone {
      edited.put_back([before[removed]], order, 0)
      expect edited.cards == before
    } else {
      edited.add(before[removed].tuning)
    }
  }
}

test "undoing a plan after the storage was wiped gives no card another chord's pedals" {
  var wiped = Sketch {}
  wiped.add(tuning.for_chord(chord("C"), Setting {}))
  wiped.add(Tuning { setting: setting("B♭") })
  before = copy wiped
  wiped.take_pedals([sample().cards[0], Card { id: 1, tuning: Tuning { setting: Setting {} } }])
  expect wiped == before
}

test "through all twelve keys, every note moves by a semitone and Plan has nothing to change" {
  set_time_limit(2m)
  var dice = random.new(each(0..6)), edited = Sketch {}
  (direction, rise) = each((Direction.up, 1), (Direction.down, 11))
  for _ in 0..=dice.below(6) {
    root = Note { letter: Letter.all[dice.below(7)], notch: Notch.all[dice.below(3)] }
    edited.add(tuning.for_chord(Chord { root, kind: Kind.all[dice.below(28)] }, Setting {}))
  }

  for _ in 0..12 {
    before = copy edited
    edited.transpose(direction)
    expect edited.ids() == before.ids() and edited.planned() is none
    for place, was in before.cards {
      expect edited.cards[place].tuning.chord?.pitch_classes()
        == was.tuning.chord?.pitch_classes().map(tone => (tone + rise) % 12)
    }

    saved = Saved {
      cards: edited.cards,
      next_id: edited.next_id,
      transpositions: edited.transpositions,
    }

    expect saved.mended() == edited
  }
}

test "one card that's pinned or set by hand keeps the whole sketch from being transposed" {
  var edited = sample().mended()
  expect edited.first_fixed() is none
  if each(true, false) {
    edited.add(Tuning { setting: Setting {} })
  } else {
    edited.set_pin(3, true)
  }

  before = copy edited
  edited.transpose(each(Direction.all))
  expect edited == before and edited.first_fixed() == edited.cards.size - 1
  edited.set_pin(1, true)
  expect edited.first_fixed() == 1
}

test "an empty sketch is transposed to an empty one" {
  var empty = Sketch {}
  empty.transpose(:up)
  expect empty == Sketch { transpositions: 1 }
}

test "a removal can't be undone after transposing there and back, even if the count was damaged" {
  var saved = Saved { ..sample(), transpositions: each(0, 7, -1, Int.max_value()) }
  before = saved.mended()
  removed = [before.cards[1]]
  saved.as_sketch(it => it.remove(removed))
  for direction in Direction.all { saved.as_sketch(it => it.transpose(direction)) }
  saved.as_sketch(it => it.put_back(removed, before.ids(), before.transpositions))
  expect saved.mended().ids() == [0, 2, 3]
}

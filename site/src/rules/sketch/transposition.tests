import random
import ../chords { Kind }
import ../pedals { Letter, Notch, Note }
import ../sample { sample }

test "through all twelve keys, every note moves by a semitone and Plan has nothing to change" {
  set_time_limit(2m)
  var dice = random.new(each(0..6)), edited = Sketch {}
  (direction, rise) = each((Direction.up, 1), (Direction.down, 11))
  for _ in 0..=dice.below(6) {
    root = Note { letter: Letter.all[dice.below(7)], notch: Notch.all[dice.below(3)] }
    edited.add(tuning.for_chord(Chord { root, kind: Kind.all[dice.below(28)] }, Setting {}))
  }

  for _ in 0..12 {
    before = copy edited
    edited.transpose(direction)
    expect edited.ids() == before.ids() and edited.planned() is none
    for place, was in before.cards {
      expect edited.cards[place].tuning.chord?.pitch_classes()
        == was.tuning.chord?.pitch_classes().map(tone => (tone + rise) % 12)
    }

    saved = Saved {
      cards: edited.cards,
      next_id: edited.next_id,
      transpositions: edited.transpositions,
    }

    expect saved.mended() == edited
  }
}

test "one card that's pinned or set by hand keeps the whole sketch from being transposed" {
  var edited = sample().mended()
  expect edited.first_fixed() is none
  if each(true, false) {
    edited.add(Tuning { setting: Setting {} })
  } else {
    edited.set_pin(3, true)
  }

  before = copy edited
  edited.transpose(each(Direction.all))
  expect edited == before and edited.first_fixed() == edited.cards.size - 1
  edited.set_pin(1, true)
  expect edited.first_fixed() == 1
}

test "an empty sketch is transposed to an empty one" {
  var empty = Sketch {}
  empty.transpose(:up)
  expect empty == Sketch { transpositions: 1 }
}

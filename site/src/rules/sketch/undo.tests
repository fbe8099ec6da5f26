import ../helpers { setting }
import ../sample { sample }

test "an Undo after the storage was wiped loses no card, and repeats no id" {
  removed = Card { id: 4, tuning: Tuning { setting: setting("F♯") } }
  added = Tuning { setting: setting("B♭") }
  var earlier = sample().mended(), history = UndoHistory()
  earlier.add(removed.tuning)
  removal = history.record(earlier, [removed])
  var wiped = sample().mended()
  if each(true, false) {
    wiped.put_back(removal, history)
    wiped.add(added)
  } else {
    wiped.add(added)
    wiped.put_back(removal, history)
  }

  expect wiped.cards[4..].map(card => card.tuning) == [removed.tuning, added]
  expect wiped.cards.map(card => card.id).sorted() == [0, 1, 2, 3, 4, 5]
}

test "an Undo doesn't repeat a card that's already back" {
  var wiped = sample().mended(), history = UndoHistory()
  removal = history.record(wiped, sample().cards)
  wiped.put_back(removal, history)
  expect wiped == sample().mended()
}

test "an Undo keeps a move that was made since the removal" {
  var edited = sample().mended(), history = UndoHistory()
  removed = sample().cards[1]
  removal = history.record(edited, [removed])
  edited.remove([removed])
  edited.cards.swap(0, 2)
  edited.put_back(removal, history)
  expect edited.cards.map(card => card.id) == [3, 1, 2, 0]
}

type Place = Int where 0 <= it < 4

test "after any earlier removals and moves, an Undo gives back the sketch as it was" (
  rounds: List<(Place, Place, Bool)>,
) {
  var edited = Sketch {}, history = UndoHistory()
  for _ in 0..4 { edited.add(Tuning { setting: Setting {} }) }
  for (moved, removed, is_undone) in rounds {
    edited.cards.swap(0, moved)
    before = copy edited.cards
    removal = history.record(edited, [before[removed]])
    edited.remove([before[removed]])
    if is_undone {
      edited.put_back(removal, history)
      expect edited.cards == before
    } else {
      edited.add(before[removed].tuning)
    }
  }
}

test "a removal can't be undone after transposing there and back, even if the count was damaged" {
  var saved = Saved { ..sample(), transpositions: each(0, 7, -1, Int.max_value()) }
  before = saved.mended()
  removed = [before.cards[1]]
  var history = UndoHistory()
  removal = history.record(before, removed)
  saved.as_sketch(it => it.remove(removed))
  for direction in Direction.all { saved.as_sketch(it => it.transpose(direction)) }
  saved.as_sketch(it => it.put_back(removal, history))
  expect saved.mended().ids() == [0, 2, 3]
}

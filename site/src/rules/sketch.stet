// A sketch is a row of tunings that someone has kept, to be played in order.
import json { Json }
import extra/sortable/moves { Move }
import ./chords
import ./pedals { Setting }
import ./tuning { Tuning }

// Nobody could keep this many cards, so a larger id is damage, and counting on from it might
// overflow.
const largest_id = 1_000_000_000_000

pub data Card is Json { id: Int, tuning: Tuning }

pub type Sketch { pub readonly cards: List<Card> = [], next_id: Int = 0 }
  // No two cards share an id, and a new card can't get one that's in use.
  claim @cards.all_distinct(card => card.id)
  claim every card in @cards { card.id < @next_id }

// This is a sketch as the browser stores it. It may have been damaged there, so it claims nothing.
pub data Saved is Json { cards: List<Card> = [], next_id: Int = 0 }

pub fn Sketch.add(edit self, kept: Tuning) {
  claim @cards == old @cards + [Card { id: old @next_id, tuning: kept }]

  @cards.push(Card { id: @next_id, tuning: kept })
  @next_id += 1
}

pub fn Sketch.reorder(edit self, move: Move<Int>) {
  claim is_permutation(@cards, old @cards) and @next_id == old @next_id

  move.apply(edit @cards, card => card.id)
}

pub fn Sketch.remove(edit self, removed: [Card]) {
  claim @cards == (old @cards).filter(card => not removed.any(other => other.id == card.id))

  // The ids aren't given out again, so they're still free for an Undo.
  claim @next_id == old @next_id

  @cards.retain(card => not removed.any(other => other.id == card.id))
}

// Undoes a removal, and keeps whatever else has been done since.
pub fn Sketch.put_back(edit self, removed: [Card], place: Size) {
  spec gap = min(place, old @cards.size)
  spec are_gone = every card in removed {
    every other in old @cards { other.id != card.id }
  }

  claim if are_gone and removed.all_distinct(card => card.id) {
    @cards == (old @cards)[..gap] + removed + (old @cards)[gap..]
  }

  // No tuning is lost, even if the browser's storage was wiped meanwhile and the ids began again.
  claim every card in old @cards { @cards.has(card) }
  claim every card in removed { @cards.any(other => other.tuning == card.tuning) }

  start = min(place, @cards.size)
  for card in reverse removed {
    if @cards.has(card) { continue }
    id = if @cards.any(other => other.id == card.id) { @next_id } else { card.id }
    @cards.insert(start, Card { ..card, id })
    @next_id = max(@next_id, id + 1)
  }
}

// The page removes one card or all of them. Undoing that gives just the cards that there would have
// been without it, even if a tuning was kept in between.
pub proof fn undo_restores(before: Sketch, first: Size, end: Size, kept_since: Tuning?) {
  require first <= end <= before.cards.size
  claim removed_and_undone(before, first, end, kept_since) == match kept_since {
    some(kept) => before.cards + [Card { id: before.next_id, tuning: kept }]
    none => before.cards
  }

  // Since the ids are distinct, the removal takes those cards and no others.
  spec head = before.cards[..first]
  spec removed = before.cards[first..end]
  spec tail = before.cards[end..]
  prove before.cards == head + removed + tail
  prove head.filter(card => not removed.any(other => other.id == card.id)) == head
  prove tail.filter(card => not removed.any(other => other.id == card.id)) == tail
  prove removed.filter(card => not removed.any(other => other.id == card.id)).is_empty()
}

// Only that claim calls this. A spec function couldn't assume that these edits return.
fn removed_and_undone(before: Sketch, first: Size, end: Size, kept_since: Tuning?) -> List<Card> {
  require first <= end <= before.cards.size

  removed = before.cards[first..end]
  var edited = before
  edited.remove(removed)
  if kept_since is some(kept) { edited.add(kept) }
  edited.put_back(removed, first)
  edited.cards
}

// The pedal moves from the card before this one. It's none for the first.
pub fn Sketch.moves_into(self, place: Size) -> Int? {
  if place == 0 { return none }
  @cards[place - 1].tuning.setting.moves_to(@cards[place].tuning.setting)
}

// Every card is kept, with its pedals. If the ids are damaged, they begin again.
pub fn Saved.mended(self) -> Sketch {
  claim result.cards.map(card => card.tuning) == @cards.map(card => card.tuning.mended())

  // A sketch that isn't damaged is left as it is.
  claim if @has_sound_ids() and @cards.all(card => card.tuning.suits_its_chord()) {
    result.cards == @cards and result.next_id == @next_id
  }

  keeps_ids = @has_sound_ids()
  Sketch {
    cards: List.filled_by(@cards.size, place => Card {
      id: if keeps_ids { @cards[place].id } else { place },
      tuning: @cards[place].tuning.mended(),
    }),
    next_id: if keeps_ids { @next_id } else { @cards.size },
  }
}

// Every change goes through a Sketch, so what is stored again keeps its claims.
pub fn Saved.as_sketch(edit self, change: fn(edit Sketch)) {
  var opened = @mended()
  change(edit opened)
  self = Saved { cards: opened.cards, next_id: opened.next_id }
}

fn Saved.has_sound_ids(self) -> Bool {
  0 <= @next_id <= largest_id and are_numbered(@cards, @next_id)
}

fn are_numbered(cards: [Card], next_id: Int) -> Bool {
  claim result == (cards.all_distinct(card => card.id) and cards.all(card => card.id < next_id))

  var seen = Set<Int>()
  for place, card in cards {
    invariant every id in seen { cards[..place].any(earlier => earlier.id == id) }

    if card.id >= next_id or seen.has(card.id) { return false }
    seen.add(card.id)
  }

  true
}

// This gives a first visitor something to play.
pub fn sample() -> Saved {
  var made = Saved {}, setting = Setting {}
  for name in ["G♭maj7", "E♭m7", "Cdim7", "D♭6/9"] {
    next = tuning.for_chord(chords.matching(name)[0], setting)
    made.as_sketch(it => it.add(next))
    setting = next.setting
  }

  made
}

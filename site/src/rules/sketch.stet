// A sketch is a row of tunings that someone has kept, to be played in order.
import json { Json }
import extra/sortable/moves { Move }
import ./chords
import ./pedals { Setting }
import ./tuning { Tuning }

// Nobody could keep this many cards, so a larger id is damage, and counting on from it might
// overflow.
const largest_id = 1_000_000_000_000

pub data Card is Json { id: Int, tuning: Tuning }

pub type Sketch { pub readonly cards: List<Card> = [], next_id: Int = 0 }
  // No two cards share an id, and a new card can't get one that's in use.
  claim @cards.all_distinct(card => card.id)
  claim every card in @cards { card.id < @next_id }

// This is a sketch as the browser stores it. It may have been damaged there, so it claims nothing.
pub data Saved is Json { cards: List<Card> = [], next_id: Int = 0 }

pub fn Sketch.add(edit self, kept: Tuning) {
  claim @cards == old @cards + [Card { id: old @next_id, tuning: kept }]

  @cards.push(Card { id: @next_id, tuning: kept })
  @next_id += 1
}

pub fn Sketch.reorder(edit self, move: Move<Int>) {
  claim is_permutation(@cards, old @cards) and @next_id == old @next_id
  claim @cards.filter(card => card.id != move.id) == (old @cards).filter(card => card.id != move.id)

  // The card lands just before the one that it was dropped in front of, or else last.
  claim every place, card in @cards {
    if card.id == move.id and move.before != move.id {
      if move.before is none {
        place == @cards.size - 1
      } else {
        every later, other in @cards {
          if other.id == move.before { later == place + 1 }
        }
      }
    }
  }

  move.apply(edit @cards, card => card.id)
}

pub fn Sketch.remove(edit self, removed: [Card]) {
  claim @cards == (old @cards).filter(card => not removed.any(other => other.id == card.id))

  // The ids aren't given out again, so they're still free for an Undo.
  claim @next_id == old @next_id

  @cards.retain(card => not removed.any(other => other.id == card.id))
}

// Says whether the cards are some of those in `order`, in that order. It stays true until a card is
// moved, or the storage is wiped and the ids begin again.
spec fn follow(cards: [Card], order: [Card]) -> Bool {
  cards == order.filter(card => cards.has(card)) and order.all_distinct(card => card.id)
}

spec fn with_new_cards(order: [Card], cards: [Card]) -> [Card] {
  order + cards.filter(card => not order.has(card))
}

// The cards as they'd stand if every removal were undone. `last_order` is the last such answer.
pub fn Sketch.full_order(self, last_order: [Card]) -> List<Card> {
  spec order = with_new_cards(last_order, @cards)
  claim if follow(@cards, order) { result == order }
  claim if last_order.is_empty() { result == @cards }

  // Any moves since the last answer are taken in.
  claim follow(@cards, result)

  var whole = self
  whole.put_back(last_order, last_order)
  prove order.filter(card => @cards.has(card) or last_order.has(card)) == order
  whole.cards
}

// Undoes a removal, and keeps whatever else has been done since. `last_order` is from `full_order`.
pub fn Sketch.put_back(edit self, removed: [Card], last_order: [Card]) {
  spec whole = with_new_cards(last_order, old @cards)
  spec is_undisturbed = follow(old @cards, whole) and removed.all(card => whole.has(card))

  // So it doesn't matter which removal is undone first.
  claim if is_undisturbed {
    @cards == whole.filter(card => (old @cards).has(card) or removed.has(card))
  }

  // No tuning is lost, even if the browser's storage was wiped meanwhile and the ids began again.
  claim every card in old @cards { @cards.has(card) }
  claim follow(old @cards, @cards)
  claim every card in removed { @cards.any(other => other.tuning == card.tuning) }

  order = last_order + @cards.filter(card => not last_order.has(card))
  for at in reverse 0..removed.size {
    invariant if is_undisturbed {
      follow(@cards, order) and every other in order {
        @cards.has(other) == ((old @cards).has(other) or removed[at..].has(other))
      }
    }

    invariant every i in at..removed.size { @cards.any(other => other.tuning == removed[i].tuning) }
    invariant follow(old @cards, @cards)

    spec so_far = @cards
    @put_one_back(removed[at], order)
    proof filters_nest(old @cards, so_far, @cards)
  }
}

fn Sketch.put_one_back(edit self, card: Card, order: [Card]) {
  claim if follow(old @cards, order) and order.has(card) {
    follow(@cards, order) and every other in order {
      @cards.has(other) == ((old @cards).has(other) or other == card)
    }
  }

  claim every other in old @cards { @cards.has(other) }
  claim follow(old @cards, @cards)
  claim @cards.any(other => other.tuning == card.tuning)

  if @cards.has(card) { return }
  rank = order.find(card) else order.size
  place = order[..rank].count(earlier => @cards.has(earlier))
  id = if @cards.any(other => other.id == card.id) { @next_id } else { card.id }
  spec before = @cards
  @cards.insert(place, Card { ..card, id })
  @next_id = max(@next_id, id + 1)
  proof leaves_a_gap(before[..place], [Card { ..card, id }], before[place..], before, @cards)
  proof if follow(before, order) and order.has(card) { fills_its_gap(before, @cards, order, rank) }
}

proof fn filters_nest(few: [Card], more: [Card], cards: [Card]) {
  require every card in few { more.has(card) }
  claim cards.filter(card => more.has(card)).filter(card => few.has(card))
    == cards.filter(card => few.has(card))

  if cards.size > 0 { filters_nest(few, more, cards[..cards.size - 1]) }
}

proof fn fills_its_gap(before: [Card], after: [Card], order: [Card], rank: Size) {
  require follow(before, order) and rank < order.size and not before.has(order[rank])

  spec place = order[..rank].count(earlier => before.has(earlier))
  claim place <= before.size
  claim if after == before[..place] + [order[rank]] + before[place..] { follow(after, order) }

  spec head = order[..rank]
  spec tail = order[rank + 1..]
  if after == before[..place] + [order[rank]] + before[place..] {
    filter_same(head, card => before.has(card), card => after.has(card))
    filter_same(tail, card => before.has(card), card => after.has(card))
  }
}

// The page removes one card or all of them. Undoing that gives just the cards that there would have
// been without it, even if a tuning was kept in between. This function is only here for its claim.
pub fn undo_restores(before: Sketch, first: Size, end: Size, kept_since: Tuning?) -> List<Card> {
  require first <= end <= before.cards.size
  spec added = match kept_since {
    some(kept) => [Card { id: before.next_id, tuning: kept }]
    none => []
  }

  claim result == before.cards + added

  order = before.full_order([])
  removed = before.cards[first..end]
  var edited = before
  edited.remove(removed)

  // Since the ids are distinct, the removal takes those cards and no others.
  spec head = before.cards[..first]
  spec tail = before.cards[end..]
  prove before.cards == head + removed + tail
  prove head.filter(card => not removed.any(other => other.id == card.id)) == head
  prove tail.filter(card => not removed.any(other => other.id == card.id)) == tail
  prove removed.filter(card => not removed.any(other => other.id == card.id)).is_empty()
  prove edited.cards == head + tail

  if kept_since is some(kept) { edited.add(kept) }

  // The cards that are left follow the full order, so `put_back` fills their gap.
  spec left = edited.cards
  prove left == head + tail + added
  prove (head + tail).filter(card => not order.has(card)).is_empty()
  prove added.filter(card => not order.has(card)) == added
  prove left.filter(card => not order.has(card)) == added
  proof leaves_a_gap(head, removed, tail + added, left, with_new_cards(order, edited.cards))

  edited.put_back(removed, order)
  edited.cards
}

proof fn leaves_a_gap(head: [Card], removed: [Card], tail: [Card], left: [Card], whole: [Card]) {
  require whole == head + removed + tail and left == head + tail
  require whole.all_distinct(card => card.id)
  claim follow(left, whole)
  claim whole.filter(card => left.has(card) or removed.has(card)) == whole

  filter_none(removed, card => left.has(card))
}

// The pedal moves from the card before this one. It's none for the first.
pub fn Sketch.moves_into(self, place: Size) -> Int? {
  if place == 0 { return none }
  @cards[place - 1].tuning.setting.moves_to(@cards[place].tuning.setting)
}

pub fn Sketch.settings(self) -> List<Setting> { @cards.map(card => card.tuning.setting) }

pub fn Sketch.total_moves(self) -> Int { pedals.moves_through(@settings()) }

// Every card is kept, with its pedals. If the ids are damaged, they begin again.
pub fn Saved.mended(self) -> Sketch {
  claim result.cards.map(card => card.tuning) == @cards.map(card => card.tuning.mended())

  // A sketch that isn't damaged is left as it is.
  claim if @has_sound_ids() and @cards.all(card => card.tuning.suits_its_chord()) {
    result.cards == @cards and result.next_id == @next_id
  }

  keeps_ids = @has_sound_ids()
  Sketch {
    cards: List.filled_by(@cards.size, place => Card {
      id: if keeps_ids { @cards[place].id } else { place },
      tuning: @cards[place].tuning.mended(),
    }),
    next_id: if keeps_ids { @next_id } else { @cards.size },
  }
}

// Every change goes through a Sketch, so what is stored again keeps its claims.
pub fn Saved.as_sketch(edit self, change: fn(edit Sketch)) {
  var opened = @mended()
  change(edit opened)
  self = Saved { cards: opened.cards, next_id: opened.next_id }
}

fn Saved.has_sound_ids(self) -> Bool {
  0 <= @next_id <= largest_id and are_numbered(@cards, @next_id)
}

fn are_numbered(cards: [Card], next_id: Int) -> Bool {
  claim result == (cards.all_distinct(card => card.id) and cards.all(card => card.id < next_id))

  var seen = Set<Int>()
  for place, card in cards {
    invariant every id in seen { cards[..place].any(earlier => earlier.id == id) }

    if card.id >= next_id or seen.has(card.id) { return false }
    seen.add(card.id)
  }

  true
}

// This gives a first visitor something to play.
pub fn sample() -> Saved {
  var made = Saved {}, setting = Setting {}
  for name in ["G♭maj7", "E♭m7", "Cdim7", "D♭6/9"] {
    next = tuning.for_chord(chords.matching(name)[0], setting)
    made.as_sketch(it => it.add(next))
    setting = next.setting
  }

  made
}

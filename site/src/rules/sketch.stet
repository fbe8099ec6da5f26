// A sketch is a row of tunings that someone has kept, to be played in order.
import json { Json }
import extra/sortable/moves { Move }
import ./chords { Chord }
import ./pedals { Setting }
import ./planning { Need }
import ./tuning { Tuning }

// Nobody could keep this many cards, so a larger id is damage, and counting on from it might
// overflow.
const largest_id = 1_000_000_000_000

pub data Card is Json { id: Int, tuning: Tuning, is_pinned: Bool = false }

pub type Sketch { pub readonly cards: List<Card> = [], next_id: Int = 0 }
  // No two cards share an id, and a new card can't get one that's in use.
  claim @cards.all_distinct(card => card.id)
  claim every card in @cards { card.id < @next_id }

// This is a sketch as the browser stores it. It may have been damaged there, so it claims nothing.
pub data Saved is Json { cards: List<Card> = [], next_id: Int = 0 }

pub fn Sketch.add(edit self, kept: Tuning) {
  claim @cards == old @cards + [Card { id: old @next_id, tuning: kept }]

  @cards.push(Card { id: @next_id, tuning: kept })
  @next_id += 1
}

pub fn Sketch.reorder(edit self, move: Move<Int>) {
  claim is_permutation(@cards, old @cards) and @next_id == old @next_id
  claim @cards.filter(card => card.id != move.id) == (old @cards).filter(card => card.id != move.id)

  // The card lands just before the one that it was dropped in front of, or else last.
  claim every place, card in @cards {
    if card.id == move.id and move.before != move.id {
      if move.before is none {
        place == @cards.size - 1
      } else {
        every later, other in @cards {
          if other.id == move.before { later == place + 1 }
        }
      }
    }
  }

  move.apply(edit @cards, card => card.id)
}

pub fn Sketch.set_pin(edit self, id: Int, is_pinned: Bool) {
  claim @cards
    == (old @cards).map(card => if card.id == id { Card { ..card, is_pinned } } else { card })
  claim @next_id == old @next_id

  @cards = @cards.map(card => if card.id == id { Card { ..card, is_pinned } } else { card })
}

pub fn Sketch.remove(edit self, removed: [Card]) {
  claim @cards == (old @cards).filter(card => not removed.any(other => other.id == card.id))

  // The ids aren't given out again, so they're still free for an Undo.
  claim @next_id == old @next_id

  @cards.retain(card => not removed.any(other => other.id == card.id))
}

pub fn Sketch.ids(self) -> List<Int> { @cards.map(card => card.id) }

// Says whether the items are some of those in `order`, in that order. For a sketch's ids, it stays
// true until a card is moved, or the storage is wiped and the ids begin again.
spec fn follow<T: Exact>(items: [T], order: [T]) -> Bool {
  items == order.filter(item => items.has(item)) and order.all_distinct(item => item)
}

spec fn with_new_ids(order: [Int], ids: [Int]) -> [Int] {
  order + ids.filter(id => not order.has(id))
}

// The ids as they'd stand if every removal were undone. `last_order` is the last such answer. It
// has only ids, so that a card keeps its place in it whatever happens to its pedals or its pin.
pub fn Sketch.full_order(self, last_order: [Int]) -> List<Int> {
  spec whole = with_new_ids(last_order, @ids())
  claim if follow(@ids(), whole) { result == whole }
  claim if last_order.is_empty() { result == @ids() }

  // Any moves since the last answer are taken in.
  claim follow(@ids(), result)

  var ids = @ids()
  order = last_order + ids.filter(id => not last_order.has(id))
  for id in reverse last_order {
    if not ids.has(id) { ids.insert(place_for(id, ids, order), id) }
  }

  ids
}

// Where an id goes among these, if they're to follow the order.
fn place_for(id: Int, ids: [Int], order: [Int]) -> Size {
  rank = order.find(id) else order.size
  order[..rank].count(earlier => ids.has(earlier))
}

// Undoes a removal, and keeps whatever else has been done since. `last_order` is from `full_order`.
pub fn Sketch.put_back(edit self, removed: [Card], last_order: [Int]) {
  spec whole = with_new_ids(last_order, old @ids())
  spec is_undisturbed = follow(old @ids(), whole)
    and removed.all(card => whole.has(card.id))
    and agree_on_ids(old @cards + removed)

  // So it doesn't matter which removal is undone first.
  claim if is_undisturbed {
    @ids() == whole.filter(id => (old @ids()).has(id) or removed.any(card => card.id == id))
      and every card in removed { @cards.has(card) }
  }

  // No tuning is lost, even if the browser's storage was wiped meanwhile and the ids began again.
  claim every card in old @cards { @cards.has(card) }
  claim follow(old @cards, @cards)
  claim every card in removed { @cards.any(other => other.tuning == card.tuning) }

  order = last_order + @ids().filter(id => not last_order.has(id))
  for at in reverse 0..removed.size { @put_one_back(removed[at], order) }
}

// Says whether each id stands for one card, which it does unless the storage was wiped.
spec fn agree_on_ids(cards: [Card]) -> Bool {
  every one in cards {
    every other in cards { one.id != other.id or one == other }
  }
}

fn Sketch.put_one_back(edit self, card: Card, order: [Int]) {
  if @cards.has(card) { return }
  ids = @ids()
  id = if ids.has(card.id) { @next_id } else { card.id }
  @cards.insert(place_for(card.id, ids, order), Card { ..card, id })
  @next_id = max(@next_id, id + 1)
}

// The page removes one card or all of them. Undoing that gives just the cards that there would have
// been without it, even if a tuning was kept in between. This function is only here for its claim.
pub fn undo_restores(before: Sketch, first: Size, end: Size, kept_since: Tuning?) -> List<Card> {
  require first <= end <= before.cards.size
  spec added = match kept_since {
    some(kept) => [Card { id: before.next_id, tuning: kept }]
    none => []
  }

  claim result == before.cards + added

  order = before.full_order([])
  removed = before.cards[first..end]
  var edited = before
  edited.remove(removed)

  if kept_since is some(kept) { edited.add(kept) }
  edited.put_back(removed, order)
  edited.cards
}

// The pedal moves from the card before this one. It's none for the first.
pub fn Sketch.moves_into(self, place: Size) -> Int? {
  if place == 0 { return none }
  @cards[place - 1].tuning.setting.moves_to(@cards[place].tuning.setting)
}

pub fn Sketch.settings(self) -> List<Setting> { @cards.map(card => card.tuning.setting) }

pub fn Sketch.total_moves(self) -> Int { pedals.moves_through(@settings()) }

// A plan has to work around a card that's pinned, or whose pedals were set by hand.
fn Card.is_fixed(self) -> Bool { @is_pinned or @tuning.chord is none }

fn Card.need(self) -> Need {
  if not @is_pinned and @tuning.chord is some(chord) {
    :chord(chord.pitch_classes())
  } else {
    :fixed(@tuning.setting)
  }
}

fn Card.with_pedals(self, setting: Setting) -> Card {
  Card { ..self, tuning: Tuning { ..@tuning, setting } }
}

// The cards with the pedals of a best plan. It's none if they have those already.
pub fn Sketch.planned(self) -> List<Card>? {
  plan = try planning.better_plan(@settings(), @cards.map(card => card.need()))
  List.filled_by(@cards.size, place => @cards[place].with_pedals(plan[place]))
}

// Adds these chords at the end, planned as though the earlier cards were pinned.
pub fn Sketch.add_planned(edit self, added: [Chord]) {
  start = @cards.size
  needs = @settings().map(setting => Need.fixed(setting))
    + added.map(chord => Need.chord(chord.pitch_classes()))
  plan = planning.best_plan(needs)
  for place, chord in added { @add(Tuning { setting: plan[start + place], chord }) }
}

// Carries out a plan, or undoes one, by giving each card the pedals that it has in `source`.
pub fn Sketch.take_pedals(edit self, source: [Card]) {
  @cards = @cards.map(card => card.with_pedals_from(source))
}

fn Card.with_pedals_from(self, source: [Card]) -> Card {
  if @is_fixed() { return self }

  // If the storage was wiped, the id may since have gone to another chord.
  same = source.first_where(other => other.id == @id and other.tuning.chord == @tuning.chord)
  @with_pedals(same?.tuning.setting else @tuning.setting)
}

// Every card is kept, with its pedals and its pin. If the ids are damaged, they begin again.
pub fn Saved.mended(self) -> Sketch {
  claim result.cards.map(card => card.tuning) == @cards.map(card => card.tuning.mended())
  claim result.cards.map(card => card.is_pinned) == @cards.map(card => card.is_pinned)

  // A sketch that isn't damaged is left as it is.
  claim if @has_sound_ids() and @cards.all(card => card.tuning.suits_its_chord()) {
    result.cards == @cards and result.next_id == @next_id
  }

  keeps_ids = @has_sound_ids()
  Sketch {
    cards: List.filled_by(@cards.size, place => Card {
      ..@cards[place],
      id: if keeps_ids { @cards[place].id } else { place },
      tuning: @cards[place].tuning.mended(),
    }),
    next_id: if keeps_ids { @next_id } else { @cards.size },
  }
}

// Every change goes through a Sketch, so what is stored again keeps its claims.
pub fn Saved.as_sketch(edit self, change: fn(edit Sketch)) {
  var opened = @mended()
  change(edit opened)
  self = Saved { cards: opened.cards, next_id: opened.next_id }
}

fn Saved.has_sound_ids(self) -> Bool {
  0 <= @next_id <= largest_id and are_numbered(@cards, @next_id)
}

fn are_numbered(cards: [Card], next_id: Int) -> Bool {
  claim result == (cards.all_distinct(card => card.id) and cards.all(card => card.id < next_id))

  var seen = Set<Int>()
  for place, card in cards {
    invariant every id in seen { cards[..place].any(earlier => earlier.id == id) }

    if card.id >= next_id or seen.has(card.id) { return false }
    seen.add(card.id)
  }

  true
}

// This gives a first visitor something to play.
pub fn sample() -> Saved {
  var made = Saved {}, setting = Setting {}
  for name in ["G♭maj7", "E♭m7", "Cdim7", "D♭6/9"] {
    next = tuning.for_chord(chords.matching(name)[0], setting)
    made.as_sketch(it => it.add(next))
    setting = next.setting
  }

  made
}

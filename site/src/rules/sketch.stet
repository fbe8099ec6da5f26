// A sketch is a row of tunings that someone has kept, to be played in order.
import json { Json }
import extra/sortable/moves { Move }
import ./chords { Chord }
import ./choices { Demand }
import ./pedals { Setting }
import ./planning
import ./transposing { Direction }
import ./tuning { Tuning }

// Nobody could keep this many cards or transpose this often, so a larger number is damage, and
// counting on from it might overflow.
const largest_count = 1_000_000_000_000

pub data Card is Json { id: Int, tuning: Tuning, is_pinned: Bool = false }

pub type Sketch {
  pub readonly cards: List<Card> = [],
  next_id: Int = 0,

  // How often it's been transposed. This is saved, so that an Undo in any tab can tell.
  pub readonly transpositions: Int = 0,
}
  // No two cards share an id, and a new card can't get one that's in use.
  claim @cards.all_distinct(card => card.id)
  claim every card in @cards { card.id < @next_id }
  claim every method except [transpose] { @transpositions == old @transpositions }

// This is a sketch as the browser stores it. It may have been damaged there, so it claims nothing.
pub data Saved is Json { cards: List<Card> = [], next_id: Int = 0, transpositions: Int = 0 }

pub fn Sketch.add(edit self, kept: Tuning) {
  claim @cards == old @cards + [Card { id: old @next_id, tuning: kept }]

  @cards.push(Card { id: @next_id, tuning: kept })
  @next_id += 1
}

pub fn Sketch.reorder(edit self, move: Move<Int>) {
  claim is_permutation(@cards, old @cards) and @next_id == old @next_id
  claim @cards.filter(card => card.id != move.id) == (old @cards).filter(card => card.id != move.id)

  // The card lands just before the one that it was dropped in front of, or else last.
  claim every place, card in @cards {
    if card.id == move.id and move.before != move.id {
      if move.before is none {
        place == @cards.size - 1
      } else {
        every later, other in @cards {
          if other.id == move.before { later == place + 1 }
        }
      }
    }
  }

  move.apply(edit @cards, card => card.id)
}

pub fn Sketch.set_pin(edit self, id: Int, is_pinned: Bool) {
  claim @cards
    == (old @cards).map(card => if card.id == id { Card { ..card, is_pinned } } else { card })
  claim @next_id == old @next_id

  @cards = @cards.map(card => if card.id == id { Card { ..card, is_pinned } } else { card })
}

pub fn Sketch.remove(edit self, removed: [Card]) {
  claim @cards == (old @cards).filter(card => not removed.any(other => other.id == card.id))

  // The ids aren't given out again, so they're still free for an Undo.
  claim @next_id == old @next_id

  @cards.retain(card => not removed.any(other => other.id == card.id))
}

pub fn Sketch.ids(self) -> List<Int> { @cards.map(card => card.id) }

// Says whether the items are some of those in `order`, in that order. For a sketch's ids, it stays
// true until a card is moved, or the storage is wiped and the ids begin again.
spec fn follow<T: Exact>(items: [T], order: [T]) -> Bool {
  items == order.filter(item => items.has(item)) and order.all_distinct(item => item)
}

spec fn with_new_ids(order: [Int], ids: [Int]) -> [Int] {
  order + ids.filter(id => not order.has(id))
}

// The ids as they'd stand if every removal were undone. `last_order` is the last such answer. It
// has only ids, so that a card keeps its place in it whatever happens to its pedals or its pin.
pub fn Sketch.full_order(self, last_order: [Int]) -> List<Int> {
  spec whole = with_new_ids(last_order, @ids())
  claim if follow(@ids(), whole) { result == whole }
  claim if last_order.is_empty() { result == @ids() }

  // Any moves since the last answer are taken in.
  claim follow(@ids(), result)

  var ids = @ids()
  order = last_order + ids.filter(id => not last_order.has(id))
  for at in reverse 0..last_order.size {
    invariant if follow(@ids(), whole) {
      follow(ids, order) and every other in order {
        ids.has(other) == (@ids().has(other) or last_order[at..].has(other))
      }
    }

    invariant follow(@ids(), ids)

    id = last_order[at]
    if ids.has(id) { continue }
    place = place_for(id, ids, order)
    spec before = ids
    ids.insert(place, id)
    proof leaves_a_gap(before[..place], [id], before[place..], before, ids)
    proof filters_nest(@ids(), before, ids)
  }

  prove order.filter(id => @ids().has(id) or last_order.has(id)) == order
  ids
}

// Where an id goes among these, if they're to follow the order.
fn place_for(id: Int, ids: [Int], order: [Int]) -> Size {
  claim if follow(ids, order) and order.has(id) and not ids.has(id) {
    result <= ids.size and follow(ids[..result] + [id] + ids[result..], order)
  }

  rank = order.find(id) else order.size
  proof if follow(ids, order) and order.has(id) and not ids.has(id) {
    fills_its_gap(ids, order, rank)
  }

  order[..rank].count(earlier => ids.has(earlier))
}

// Undoes a removal, and keeps whatever else has been done since. `last_order` is from `full_order`,
// and `transpositions_then` is the sketch's count at the removal.
pub fn Sketch.put_back(edit self, removed: [Card], last_order: [Int], transpositions_then: Int) {
  spec is_in_time = transpositions_then == old @transpositions
  spec whole = with_new_ids(last_order, old @ids())
  spec is_undisturbed = follow(old @ids(), whole)
    and removed.all(card => whole.has(card.id))
    and agree_on_ids(old @cards + removed)

  // No card is brought into a sketch that's been transposed since.
  claim if not is_in_time { identical(self, old self) }

  // Otherwise it doesn't matter which removal is undone first.
  claim if is_in_time and is_undisturbed {
    @ids() == whole.filter(id => (old @ids()).has(id) or removed.any(card => card.id == id))
      and every card in removed { @cards.has(card) }
  }

  // No tuning is lost, even if the browser's storage was wiped meanwhile and the ids began again.
  claim every card in old @cards { @cards.has(card) }
  claim follow(old @cards, @cards)
  claim if is_in_time {
    every card in removed { @cards.any(other => other.tuning == card.tuning) }
  }

  if transpositions_then != @transpositions { return }
  order = last_order + @ids().filter(id => not last_order.has(id))
  for at in reverse 0..removed.size {
    invariant if is_undisturbed {
      follow(@ids(), order) and every card: Card {
        @cards.has(card) == ((old @cards).has(card) or removed[at..].has(card))
      }
    }

    invariant every i in at..removed.size { @cards.any(other => other.tuning == removed[i].tuning) }
    invariant follow(old @cards, @cards)

    spec so_far = @cards
    @put_one_back(removed[at], order)
    proof filters_nest(old @cards, so_far, @cards)
  }

  prove if is_undisturbed {
    every id in order {
      @ids().has(id) == ((old @ids()).has(id) or removed.any(card => card.id == id))
    }
  }
}

// Says whether each id stands for one card, which it does unless the storage was wiped.
spec fn agree_on_ids(cards: [Card]) -> Bool {
  every one in cards {
    every other in cards { one.id != other.id or one == other }
  }
}

fn Sketch.put_one_back(edit self, card: Card, order: [Int]) {
  spec is_id_free = every other in old @cards { other.id != card.id or other == card }
  claim if follow(old @ids(), order) and order.has(card.id) and is_id_free {
    follow(@ids(), order) and every other: Card {
      @cards.has(other) == ((old @cards).has(other) or other == card)
    }
  }

  claim every other in old @cards { @cards.has(other) }
  claim follow(old @cards, @cards)
  claim @cards.any(other => other.tuning == card.tuning)

  if @cards.has(card) { return }
  ids = @ids()
  id = if ids.has(card.id) { @next_id } else { card.id }
  place = place_for(card.id, ids, order)
  spec before = @cards
  @cards.insert(place, Card { ..card, id })
  @next_id = max(@next_id, id + 1)
  prove @ids() == ids[..place] + [id] + ids[place..]
  proof leaves_a_gap(before[..place], [Card { ..card, id }], before[place..], before, @cards)
}

proof fn filters_nest<T: Exact>(few: [T], more: [T], items: [T]) {
  require every item in few { more.has(item) }
  claim items.filter(item => more.has(item)).filter(item => few.has(item))
    == items.filter(item => few.has(item))

  if items.size > 0 { filters_nest(few, more, items[..items.size - 1]) }
}

proof fn fills_its_gap(ids: [Int], order: [Int], rank: Size) {
  require follow(ids, order) and rank < order.size and not ids.has(order[rank])

  spec place = order[..rank].count(earlier => ids.has(earlier))
  claim place <= ids.size
  claim follow(ids[..place] + [order[rank]] + ids[place..], order)

  spec after = ids[..place] + [order[rank]] + ids[place..]
  filter_same(order[..rank], id => ids.has(id), id => after.has(id))
  filter_same(order[rank + 1..], id => ids.has(id), id => after.has(id))
}

// The page removes one card or all of them. Undoing that gives just the cards that there would have
// been without it, even if a tuning was kept in between. This function is only here for its claim.
pub fn undo_restores(before: Sketch, first: Size, end: Size, kept_since: Tuning?) -> List<Card> {
  require first <= end <= before.cards.size
  spec added = match kept_since {
    some(kept) => [Card { id: before.next_id, tuning: kept }]
    none => []
  }

  claim result == before.cards + added

  order = before.full_order([])
  removed = before.cards[first..end]
  var edited = before
  edited.remove(removed)

  // Since the ids are distinct, the removal takes those cards and no others.
  spec head = before.cards[..first]
  spec tail = before.cards[end..]
  prove before.cards == head + removed + tail
  prove head.filter(card => not removed.any(other => other.id == card.id)) == head
  prove tail.filter(card => not removed.any(other => other.id == card.id)) == tail
  prove removed.filter(card => not removed.any(other => other.id == card.id)).is_empty()
  prove edited.cards == head + tail

  if kept_since is some(kept) { edited.add(kept) }

  // The cards that are left follow the full order, so `put_back` fills their gap.
  spec left = edited.ids()
  spec all = before.cards + added
  spec whole = all.map(card => card.id)
  spec new_ids = added.map(card => card.id)
  prove edited.cards == head + tail + added
  prove left == order[..first] + order[end..] + new_ids
  prove (order[..first] + order[end..]).filter(id => not order.has(id)).is_empty()
  prove new_ids.filter(id => not order.has(id)) == new_ids
  prove with_new_ids(order, left) == whole
  proof leaves_a_gap(order[..first], order[first..end], order[end..] + new_ids, left, whole)
  prove agree_on_ids(edited.cards + removed)

  edited.put_back(removed, order, before.transpositions)
  prove edited.ids() == whole
  prove every card in all { edited.cards.has(card) }
  edited.cards
}

proof fn leaves_a_gap<T: Exact>(head: [T], removed: [T], tail: [T], left: [T], whole: [T]) {
  require whole == head + removed + tail and left == head + tail
  require whole.all_distinct(item => item)
  claim follow(left, whole)
  claim whole.filter(item => left.has(item) or removed.has(item)) == whole

  filter_none(removed, item => left.has(item))
}

// The pedal moves from the card before this one. It's none for the first.
pub fn Sketch.moves_into(self, place: Size) -> Int? {
  if place == 0 { return none }
  @cards[place - 1].tuning.setting.moves_to(@cards[place].tuning.setting)
}

pub fn Sketch.settings(self) -> List<Setting> { @cards.map(card => card.tuning.setting) }

pub fn Sketch.total_moves(self) -> Int {
  claim result == planning.cost_of(@cards.map(card => card.tuning.setting)).0

  planning.moves_through(@settings())
}

// A plan has to work around a card that's pinned, or whose pedals were set by hand.
fn Card.is_fixed(self) -> Bool { @is_pinned or @tuning.chord is none }

fn Card.demand(self) -> Demand {
  claim if @is_fixed() { result == :fixed(@tuning.setting) }
  claim if not @is_fixed() and @tuning.chord is some(asked) {
    result == :chord(asked.pitch_classes())
  }

  if not @is_pinned and @tuning.chord is some(chord) {
    :chord(chord.pitch_classes())
  } else {
    :fixed(@tuning.setting)
  }
}

fn Card.with_pedals(self, setting: Setting) -> Card {
  Card { ..self, tuning: Tuning { ..@tuning, setting } }
}

// Says whether these are the same cards in the same order, with the same chords and pins, and with
// the same pedals wherever those were pinned or set by hand.
spec fn are_retuned(cards: [Card], before: [Card]) -> Bool {
  cards.size == before.size and every place, was in before {
    cards[place].id == was.id
      and cards[place].tuning.chord == was.tuning.chord
      and cards[place].is_pinned == was.is_pinned
      and if was.is_pinned or was.tuning.chord is none { cards[place] == was }
  }
}

// The cards with the pedals of a best plan. It's none if they have those already.
pub fn Sketch.planned(self) -> List<Card>? {
  spec demands = @cards.map(card => card.demand())
  claim (result is none) == planning.is_best(@settings(), demands)
  claim if result is some(cards) {
    are_retuned(cards, @cards) and planning.is_best(cards.map(card => card.tuning.setting), demands)
  }

  plan = try planning.better_plan(@settings(), @cards.map(card => card.demand()))
  List.filled_by(@cards.size, place => @cards[place].with_pedals(plan[place]))
}

// Adds these chords at the end, planned as though the earlier cards were pinned.
pub fn Sketch.add_planned(edit self, added: [Chord]) {
  spec count = (old @cards).size
  claim @cards.size == count + added.size and @cards[..count] == old @cards
  claim every place, chord in added {
    @cards[count + place].tuning.chord == chord and not @cards[count + place].is_pinned
  }

  claim planning.is_best(
    @settings(),
    (old @settings()).map(setting => Demand.fixed(setting))
      + added.map(chord => Demand.chord(chord.pitch_classes())),
  )

  start = @cards.size
  demands = @settings().map(setting => Demand.fixed(setting))
    + added.map(chord => Demand.chord(chord.pitch_classes()))
  plan = planning.best_plan(demands)
  for place, chord in added {
    invariant @cards.size == start + place and @cards[..start] == old @cards
    invariant every at in 0..place {
      @cards[start + at].tuning == Tuning { setting: plan[start + at], chord: added[at] }
        and not @cards[start + at].is_pinned
    }

    @add(Tuning { setting: plan[start + place], chord })
  }

  prove @settings() == plan
}

// A pinned card has to keep its pedals, and one that was set by hand has no chord to move.
spec fn can_transpose(cards: [Card]) -> Bool {
  every card in cards { not card.is_pinned and card.tuning.chord is not none }
}

// The place of the first card that can't be transposed.
pub fn Sketch.first_fixed(self) -> Size? {
  claim (result is none) == can_transpose(@cards)
  claim if result is some(place) {
    place < @cards.size and can_transpose(@cards[..place]) and not can_transpose([@cards[place]])
  }

  @cards.find_where(card => card.is_fixed())
}

// Moves every card's chord by a semitone and plans the pedals, unless some card can't be moved.
pub fn Sketch.transpose(edit self, direction: Direction) {
  claim if can_transpose(old @cards) {
    @planned() is none and every place, was in old @cards {
      @cards[place].tuning.chord is some(chord)
        and was.tuning.chord is some(earlier)
        and transposing.is_transposed(chord, earlier, direction)
    }
  } else {
    identical(self, old self)
  }

  // The count only ever rises, so this ends the Undo of every earlier removal for good.
  claim if can_transpose(old @cards) { @transpositions > old @transpositions }

  // No card is lost or reordered, and none will be taken for a damaged one when it's next opened.
  claim @ids() == old @ids() and @next_id == old @next_id
  claim @cards.map(card => card.is_pinned) == (old @cards).map(card => card.is_pinned)
  claim if can_transpose(old @cards) {
    every card in @cards { card.tuning.suits_its_chord() }
  }

  if @first_fixed() is not none { return }
  asked = @cards.map(card => card.tuning.chord else panic("a card without a chord is fixed"))
  moved = transposing.transposed(asked, direction)
  plan = planning.best_plan(moved.map(chord => Demand.chord(chord.pitch_classes())))
  @cards = List.filled_by(@cards.size, place => Card {
    ..@cards[place],
    tuning: Tuning { setting: plan[place], chord: moved[place] },
  })

  @transpositions += 1
}

// Carries out a plan, or undoes one, by giving each card the pedals that it has in `source`.
pub fn Sketch.take_pedals(edit self, source: [Card]) {
  claim are_retuned(@cards, old @cards) and @next_id == old @next_id

  // So a plan is carried out exactly, and so is its Undo if nothing else has happened.
  claim if are_retuned(source, old @cards) { @cards == source }

  // Otherwise each card that's still there goes by its id, and a new card is left alone.
  claim every place, was in old @cards {
    if not source.any(other => other.id == was.id) { @cards[place] == was }
  }

  claim if source.all_distinct(card => card.id) {
    every place, was in old @cards {
      every other in source {
        if other.id == was.id and not was.is_fixed() {
          // A card that's been transposed since never gets the pedals of another key.
          if other.tuning.chord?.pitch_classes() == was.tuning.chord?.pitch_classes() {
            @cards[place].tuning.setting == other.tuning.setting
          } else {
            @cards[place] == was
          }
        }
      }
    }
  }

  @cards = @cards.map(card => card.with_pedals_from(source))
}

fn Card.with_pedals_from(self, source: [Card]) -> Card {
  if @is_fixed() { return self }

  // The id may since have gone to another chord, if the sketch was transposed or the storage was
  // wiped. Transposing there and back may only have changed its spelling.
  notes = @tuning.chord?.pitch_classes()
  same =
    source.first_where(other => other.id == @id and other.tuning.chord?.pitch_classes() == notes)
  @with_pedals(same?.tuning.setting else @tuning.setting)
}

// A planned card is never taken for a damaged one, which would cost it its chord.
pub proof fn plans_need_no_mending(setting: Setting, chord: Chord) {
  claim if Demand.chord(chord.pitch_classes()).is_met_by(setting) {
    Tuning { setting, chord }.suits_its_chord()
  }
}

// Every card is kept, with its pedals and its pin. If the ids are damaged, they begin again.
pub fn Saved.mended(self) -> Sketch {
  claim result.cards.map(card => card.tuning) == @cards.map(card => card.tuning.mended())
  claim result.cards.map(card => card.is_pinned) == @cards.map(card => card.is_pinned)

  // A sketch that isn't damaged is left as it is.
  claim if @has_sound_ids() and @cards.all(card => card.tuning.suits_its_chord()) {
    result.cards == @cards and result.next_id == @next_id
  }

  claim if 0 <= @transpositions <= largest_count { result.transpositions == @transpositions }

  keeps_ids = @has_sound_ids()
  Sketch {
    cards: List.filled_by(@cards.size, place => Card {
      ..@cards[place],
      id: if keeps_ids { @cards[place].id } else { place },
      tuning: @cards[place].tuning.mended(),
    }),
    next_id: if keeps_ids { @next_id } else { @cards.size },
    transpositions: if 0 <= @transpositions <= largest_count { @transpositions } else { 0 },
  }
}

// Every change goes through a Sketch, so what is stored again keeps its claims.
pub fn Saved.as_sketch(edit self, change: fn(edit Sketch)) {
  var opened = @mended()
  change(edit opened)
  self = Saved {
    cards: opened.cards,
    next_id: opened.next_id,
    transpositions: opened.transpositions,
  }
}

fn Saved.has_sound_ids(self) -> Bool {
  0 <= @next_id <= largest_count and are_numbered(@cards, @next_id)
}

fn are_numbered(cards: [Card], next_id: Int) -> Bool {
  claim result == (cards.all_distinct(card => card.id) and cards.all(card => card.id < next_id))

  var seen = Set<Int>()
  for place, card in cards {
    invariant every id in seen { cards[..place].any(earlier => earlier.id == id) }

    if card.id >= next_id or seen.has(card.id) { return false }
    seen.add(card.id)
  }

  true
}

// This gives a first visitor something to play.
pub fn sample() -> Saved {
  var made = Saved {}, setting = Setting {}
  for name in ["G♭maj7", "E♭m7", "Cdim7", "D♭6/9"] {
    next = tuning.for_chord(chords.matching(name)[0], setting)
    made.as_sketch(it => it.add(next))
    setting = next.setting
  }

  made
}

// Undoes the removal of cards.
part of sketch

// What one Undo remembers: the cards that went, and the sketch's count of transpositions then.
pub type Removal { cards: List<Card>, transpositions: Int }

// What all of a tab's Undos share: the order of the ids, with those of the removed cards still in
// their places. A Removal has no order of its own, since it wouldn't know of cards that were added
// and removed after it.
pub type UndoHistory { order: List<Int> }

pub fn UndoHistory.new() -> UndoHistory { UndoHistory { order: [] } }

// Notes that these cards are about to be removed from the sketch, which still has them.
pub fn UndoHistory.record(edit self, before: Sketch, removed: [Card]) -> Removal {
  claim result.cards == removed and result.transpositions == before.transpositions

  @order = before.full_order(@order)
  Removal { cards: removed, transpositions: before.transpositions }
}

// Transposing ends an Undo for good, since its cards would come back in another key.
fn Sketch.can_undo(self, removal: Removal) -> Bool { removal.transpositions == @transpositions }

// Undoes a removal, and keeps whatever else has been done since.
pub fn Sketch.put_back(edit self, removal: Removal, history: UndoHistory) {
  spec is_in_time = removal.transpositions == old @transpositions
  spec whole = with_new_ids(history.order, old @ids())

  // No card has been moved since the latest removal, and the storage hasn't been wiped.
  spec is_undisturbed = follow(old @ids(), whole)
    and removal.cards.all(card => whole.has(card.id))
    and agree_on_ids(old @cards + removal.cards)

  // No card is brought into a sketch that's been transposed since.
  claim if not is_in_time { identical(self, old self) }

  // Otherwise it doesn't matter which removal is undone first.
  claim if is_in_time and is_undisturbed {
    @ids() == whole.filter(id => (old @ids()).has(id) or removal.cards.any(card => card.id == id))
      and every card in removal.cards { @cards.has(card) }
  }

  // No tuning is lost, even if the browser's storage was wiped meanwhile and the ids began again.
  claim every card in old @cards { @cards.has(card) }
  claim follow(old @cards, @cards)
  claim if is_in_time {
    every card in removal.cards { @cards.any(other => other.tuning == card.tuning) }
  }

  if not @can_undo(removal) { return }
  removed = removal.cards
  order = history.order + @ids().filter(id => not history.order.has(id))
  for at in reverse 0..removed.size {
    invariant if is_undisturbed {
      follow(@ids(), order) and every card: Card {
        @cards.has(card) == ((old @cards).has(card) or removed[at..].has(card))
      }
    }

    invariant every i in at..removed.size { @cards.any(other => other.tuning == removed[i].tuning) }
    invariant follow(old @cards, @cards)

    spec so_far = @cards
    @put_one_back(removed[at], order)
    proof filters_nest(old @cards, so_far, @cards)
  }

  prove if is_undisturbed {
    every id in order {
      @ids().has(id) == ((old @ids()).has(id) or removed.any(card => card.id == id))
    }
  }
}

fn Sketch.put_one_back(edit self, card: Card, order: [Int]) {
  spec is_id_free = every other in old @cards { other.id != card.id or other == card }
  claim if follow(old @ids(), order) and order.has(card.id) and is_id_free {
    follow(@ids(), order) and every other: Card {
      @cards.has(other) == ((old @cards).has(other) or other == card)
    }
  }

  claim every other in old @cards { @cards.has(other) }
  claim follow(old @cards, @cards)
  claim @cards.any(other => other.tuning == card.tuning)

  if @cards.has(card) { return }
  ids = @ids()
  id = if ids.has(card.id) { @next_id } else { card.id }
  place = place_for(card.id, ids, order)
  spec before = @cards
  @cards.insert(place, Card { ..card, id })
  @next_id = max(@next_id, id + 1)
  prove @ids() == ids[..place] + [id] + ids[place..]
  proof leaves_a_gap(before[..place], [Card { ..card, id }], before[place..], before, @cards)
}

// The ids as they'd stand if every removal were undone. `last_order` is the last such answer. It
// has only ids, so that a card keeps its place in it whatever happens to its pedals or its pin.
fn Sketch.full_order(self, last_order: [Int]) -> List<Int> {
  spec whole = with_new_ids(last_order, @ids())
  claim if follow(@ids(), whole) { result == whole }
  claim if last_order.is_empty() { result == @ids() }

  // Any moves since the last answer are taken in.
  claim follow(@ids(), result)

  var ids = @ids()
  order = last_order + ids.filter(id => not last_order.has(id))
  for at in reverse 0..last_order.size {
    invariant if follow(@ids(), whole) {
      follow(ids, order) and every other in order {
        ids.has(other) == (@ids().has(other) or last_order[at..].has(other))
      }
    }

    invariant follow(@ids(), ids)

    id = last_order[at]
    if ids.has(id) { continue }
    place = place_for(id, ids, order)
    spec before = ids
    ids.insert(place, id)
    proof leaves_a_gap(before[..place], [id], before[place..], before, ids)
    proof filters_nest(@ids(), before, ids)
  }

  prove order.filter(id => @ids().has(id) or last_order.has(id)) == order
  ids
}

// Where an id goes among these, if they're to follow the order.
fn place_for(id: Int, ids: [Int], order: [Int]) -> Size {
  claim if follow(ids, order) and order.has(id) and not ids.has(id) {
    result <= ids.size and follow(ids[..result] + [id] + ids[result..], order)
  }

  rank = order.find(id) else order.size
  proof if follow(ids, order) and order.has(id) and not ids.has(id) {
    fills_its_gap(ids, order, rank)
  }

  order[..rank].count(earlier => ids.has(earlier))
}

// Says whether the items are some of those in `order`, in that order. For a sketch's ids, it stays
// true until a card is moved, or the storage is wiped and the ids begin again.
spec fn follow<T: Exact>(items: [T], order: [T]) -> Bool {
  items == order.filter(item => items.has(item)) and order.all_distinct(item => item)
}

spec fn with_new_ids(order: [Int], ids: [Int]) -> [Int] {
  order + ids.filter(id => not order.has(id))
}

// Says whether each id stands for one card, which it does unless the storage was wiped.
spec fn agree_on_ids(cards: [Card]) -> Bool {
  every one in cards {
    every other in cards { one.id != other.id or one == other }
  }
}

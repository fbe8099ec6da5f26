// Nothing here runs. It has one more claim about Undo, and the lemmas that Undo's proofs use.
part of sketch

// `put_back` promises the cards' old places only on a condition, `is_undisturbed`, and says nothing
// of when that's met. This shows that the page's own steps meet it. If one card or all of them are
// recorded, removed and put back, the cards are just those that there would have been, even if a
// tuning was kept in between. This function is only here for its claim.
pub fn undo_restores(before: Sketch, first: Size, end: Size, kept_since: Tuning?) -> List<Card> {
  require first <= end <= before.cards.size
  spec added = match kept_since {
    some(kept) => [Card { id: before.next_id, tuning: kept }]
    none => []
  }

  claim result == before.cards + added

  removed = before.cards[first..end]
  var history = UndoHistory(), edited = before
  removal = history.record(before, removed)
  edited.remove(removed)

  // Since the ids are distinct, the removal takes those cards and no others.
  spec head = before.cards[..first]
  spec tail = before.cards[end..]
  prove before.cards == head + removed + tail
  prove head.filter(card => not removed.any(other => other.id == card.id)) == head
  prove tail.filter(card => not removed.any(other => other.id == card.id)) == tail
  prove removed.filter(card => not removed.any(other => other.id == card.id)).is_empty()
  prove edited.cards == head + tail

  if kept_since is some(kept) { edited.add(kept) }

  // The cards that are left follow the full order, so `put_back` fills their gap.
  spec order = history.order
  spec left = edited.ids()
  spec all = before.cards + added
  spec whole = all.map(card => card.id)
  spec new_ids = added.map(card => card.id)
  prove edited.cards == head + tail + added
  prove left == order[..first] + order[end..] + new_ids
  prove (order[..first] + order[end..]).filter(id => not order.has(id)).is_empty()
  prove new_ids.filter(id => not order.has(id)) == new_ids
  prove with_new_ids(order, left) == whole
  proof leaves_a_gap(order[..first], order[first..end], order[end..] + new_ids, left, whole)
  prove agree_on_ids(edited.cards + removed)

  edited.put_back(removal, history)
  prove edited.ids() == whole
  prove every card in all { edited.cards.has(card) }
  edited.cards
}

proof fn filters_nest<T: Exact>(few: [T], more: [T], items: [T]) {
  require every item in few { more.has(item) }
  claim items.filter(item => more.has(item)).filter(item => few.has(item))
    == items.filter(item => few.has(item))

  if items.size > 0 { filters_nest(few, more, items[..items.size - 1]) }
}

proof fn fills_its_gap(ids: [Int], order: [Int], rank: Size) {
  require follow(ids, order) and rank < order.size and not ids.has(order[rank])

  spec place = order[..rank].count(earlier => ids.has(earlier))
  claim place <= ids.size
  claim follow(ids[..place] + [order[rank]] + ids[place..], order)

  spec after = ids[..place] + [order[rank]] + ids[place..]
  filter_same(order[..rank], id => ids.has(id), id => after.has(id))
  filter_same(order[rank + 1..], id => ids.has(id), id => after.has(id))
}

proof fn leaves_a_gap<T: Exact>(head: [T], removed: [T], tail: [T], left: [T], whole: [T]) {
  require whole == head + removed + tail and left == head + tail
  require whole.all_distinct(item => item)
  claim follow(left, whole)
  claim whole.filter(item => left.has(item) or removed.has(item)) == whole

  filter_none(removed, item => left.has(item))
}

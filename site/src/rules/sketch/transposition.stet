// Moves the whole sketch into the next key.
part of sketch

// A pinned card has to keep its pedals, and one that was set by hand has no chord to move.
spec fn can_transpose(cards: [Card]) -> Bool {
  every card in cards { not card.is_pinned and card.tuning.chord is not none }
}

// The place of the first card that can't be transposed.
pub fn Sketch.first_fixed(self) -> Size? {
  claim (result is none) == can_transpose(@cards)
  claim if result is some(place) {
    place < @cards.size and can_transpose(@cards[..place]) and not can_transpose([@cards[place]])
  }

  @cards.find_where(card => card.is_fixed())
}

// Moves every card's chord by a semitone and plans the pedals, unless some card can't be moved.
pub fn Sketch.transpose(edit self, direction: Direction) {
  claim if can_transpose(old @cards) {
    @planned() is none and every place, was in old @cards {
      @cards[place].tuning.chord is some(chord)
        and was.tuning.chord is some(earlier)
        and transposing.is_transposed(chord, earlier, direction)
    }
  } else {
    identical(self, old self)
  }

  // The count only ever rises, so this ends the Undo of every earlier removal for good.
  claim if can_transpose(old @cards) { @transpositions > old @transpositions }

  // No card is lost or reordered, and none will be taken for a damaged one when it's next opened.
  claim @ids() == old @ids() and @next_id == old @next_id
  claim @cards.map(card => card.is_pinned) == (old @cards).map(card => card.is_pinned)
  claim if can_transpose(old @cards) {
    every card in @cards { card.tuning.suits_its_chord() }
  }

  if @first_fixed() is not none { return }
  asked = @cards.map(card => card.tuning.chord else panic("a card without a chord is fixed"))
  moved = transposing.transposed(asked, direction)
  plan = planning.best_plan(moved.map(demand_for))
  @cards = List.filled_by(@cards.size, place => Card {
    ..@cards[place],
    tuning: Tuning { setting: plan[place], chord: moved[place] },
  })

  @transpositions += 1

  // Plan would be given the same demands, and the cards already have a best plan for those.
  prove @cards.map(card => card.demand()) == moved.map(demand_for)
  prove @settings() == plan
}

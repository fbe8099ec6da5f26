// Gives the cards the pedals of a plan, or takes them back.
part of sketch

// A plan has to work around a card that's pinned, or whose pedals were set by hand.
fn Card.is_fixed(self) -> Bool { @is_pinned or @tuning.chord is none }

// The claims use neither `is_fixed` nor `demand_for`, so that they'd notice a slip in either.
fn Card.demand(self) -> Demand {
  claim if @is_pinned or @tuning.chord is none { result == :fixed(@tuning.setting) }
  claim if not @is_pinned and @tuning.chord is some(asked) {
    result == :chord(asked.pitch_classes())
  }

  if not @is_fixed() and @tuning.chord is some(chord) {
    demand_for(chord)
  } else {
    :fixed(@tuning.setting)
  }
}

fn demand_for(chord: Chord) -> Demand { :chord(chord.pitch_classes()) }

fn Card.with_pedals(self, setting: Setting) -> Card {
  Card { ..self, tuning: Tuning { ..@tuning, setting } }
}

// Says whether these are the same cards in the same order, with the same chords and pins, and with
// the same pedals wherever those were pinned or set by hand.
spec fn are_retuned(cards: [Card], before: [Card]) -> Bool {
  cards.size == before.size and every place, was in before {
    cards[place].id == was.id
      and cards[place].tuning.chord == was.tuning.chord
      and cards[place].is_pinned == was.is_pinned
      and if was.is_pinned or was.tuning.chord is none { cards[place] == was }
  }
}

// The cards with the pedals of a best plan. It's none if they have those already.
pub fn Sketch.planned(self) -> List<Card>? {
  spec demands = @cards.map(card => card.demand())
  claim (result is none) == planning.is_best(@settings(), demands)
  claim if result is some(cards) {
    are_retuned(cards, @cards) and planning.is_best(cards.map(card => card.tuning.setting), demands)
  }

  plan = try planning.better_plan(@settings(), @cards.map(card => card.demand()))
  List.filled_by(@cards.size, place => @cards[place].with_pedals(plan[place]))
}

// Adds these chords at the end, planned as though the earlier cards were pinned.
pub fn Sketch.add_planned(edit self, added: [Chord]) {
  spec count = (old @cards).size
  claim @cards.size == count + added.size and @cards[..count] == old @cards
  claim every place, chord in added {
    @cards[count + place].tuning.chord == chord and not @cards[count + place].is_pinned
  }

  claim planning.is_best(
    @settings(),
    (old @settings()).map(setting => Demand.fixed(setting))
      + added.map(chord => Demand.chord(chord.pitch_classes())),
  )

  start = @cards.size
  demands = @settings().map(setting => Demand.fixed(setting)) + added.map(demand_for)
  plan = planning.best_plan(demands)
  for place, chord in added {
    invariant @cards.size == start + place and @cards[..start] == old @cards
    invariant every at in 0..place {
      @cards[start + at].tuning == Tuning { setting: plan[start + at], chord: added[at] }
        and not @cards[start + at].is_pinned
    }

    @add(Tuning { setting: plan[start + place], chord })
  }

  prove @settings() == plan
}

// Carries out a plan, or undoes one, by giving each card the pedals that it has in `source`.
pub fn Sketch.take_pedals(edit self, source: [Card]) {
  claim are_retuned(@cards, old @cards) and @next_id == old @next_id

  // So a plan is carried out exactly, and so is its Undo if nothing else has happened.
  claim if are_retuned(source, old @cards) { @cards == source }

  // Otherwise each card that's still there goes by its id, and a new card is left alone.
  claim every place, was in old @cards {
    if not source.any(other => other.id == was.id) { @cards[place] == was }
  }

  claim if source.all_distinct(card => card.id) {
    every place, was in old @cards {
      every other in source {
        if other.id == was.id and not was.is_fixed() {
          // A card that's been transposed since never gets the pedals of another key.
          if other.tuning.chord?.pitch_classes() == was.tuning.chord?.pitch_classes() {
            @cards[place].tuning.setting == other.tuning.setting
          } else {
            @cards[place] == was
          }
        }
      }
    }
  }

  @cards = @cards.map(card => card.with_pedals_from(source))
}

fn Card.with_pedals_from(self, source: [Card]) -> Card {
  if @is_fixed() { return self }

  // The id may since have gone to another chord, if the sketch was transposed or the storage was
  // wiped. Transposing there and back may only have changed its spelling.
  notes = @tuning.chord?.pitch_classes()
  same =
    source.first_where(other => other.id == @id and other.tuning.chord?.pitch_classes() == notes)
  @with_pedals(same?.tuning.setting else @tuning.setting)
}

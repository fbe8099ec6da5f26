// Turns what the browser has stored into a sketch, and back again.
part of sketch

// Nobody could keep this many cards or transpose this often, so a larger number is damage, and
// counting on from it might overflow.
const largest_count = 1_000_000_000_000

// This is a sketch as the browser stores it. It may have been damaged there, so it claims nothing.
pub data Saved is Json { cards: List<Card> = [], next_id: Int = 0, transpositions: Int = 0 }

// Every card is kept, with its pedals and its pin. If the ids are damaged, they begin again.
pub fn Saved.mended(self) -> Sketch {
  claim result.cards.map(card => card.tuning) == @cards.map(card => card.tuning.mended())
  claim result.cards.map(card => card.is_pinned) == @cards.map(card => card.is_pinned)

  // A sketch that isn't damaged is left as it is.
  claim if @has_sound_ids() and @cards.all(card => card.tuning.suits_its_chord()) {
    result.cards == @cards and result.next_id == @next_id
  }

  claim if 0 <= @transpositions <= largest_count { result.transpositions == @transpositions }

  keeps_ids = @has_sound_ids()
  Sketch {
    cards: List.filled_by(@cards.size, place => Card {
      ..@cards[place],
      id: if keeps_ids { @cards[place].id } else { place },
      tuning: @cards[place].tuning.mended(),
    }),
    next_id: if keeps_ids { @next_id } else { @cards.size },
    transpositions: if 0 <= @transpositions <= largest_count { @transpositions } else { 0 },
  }
}

// Every change goes through a Sketch, so what is stored again keeps its claims.
pub fn Saved.as_sketch(edit self, change: fn(edit Sketch)) {
  var opened = @mended()
  change(edit opened)
  self = Saved {
    cards: opened.cards,
    next_id: opened.next_id,
    transpositions: opened.transpositions,
  }
}

fn Saved.has_sound_ids(self) -> Bool {
  0 <= @next_id <= largest_count and are_numbered(@cards, @next_id)
}

fn are_numbered(cards: [Card], next_id: Int) -> Bool {
  claim result == (cards.all_distinct(card => card.id) and cards.all(card => card.id < next_id))

  var seen = Set<Int>()
  for place, card in cards {
    invariant every id in seen { cards[..place].any(earlier => earlier.id == id) }

    if card.id >= next_id or seen.has(card.id) { return false }
    seen.add(card.id)
  }

  true
}

// A planned card is never taken for a damaged one, which would cost it its chord.
pub proof fn plans_need_no_mending(setting: Setting, chord: Chord) {
  claim if Demand.chord(chord.pitch_classes()).is_met_by(setting) {
    Tuning { setting, chord }.suits_its_chord()
  }
}

// A sketch is a row of tunings that someone has kept, to be played in order.
import json { Json }
import ./chords
import ./pedals { Setting }
import ./tuning { Tuning }

// Nobody could keep this many cards, so a larger id is damage, and counting on from it might
// overflow.
const largest_id = 1_000_000_000_000

pub data Card is Json { id: Int, tuning: Tuning }
pub data Sketch is Json { cards: List<Card> = [], next_id: Int = 0 }

pub fn Sketch.add(edit self, kept: Tuning) {
  @cards.push(Card { id: @next_id, tuning: kept })
  @next_id += 1
}

// Undoes a removal, and keeps whatever else has been done since.
pub fn Sketch.put_back(edit self, removed: [Card], place: Size) {
  start = min(place, @cards.size)
  for card in reverse removed {
    if not @cards.any(other => other.id == card.id) { @cards.insert(start, card) }
  }
}

// The pedal moves from the card before this one. It's none for the first.
pub fn Sketch.moves_into(self, place: Size) -> Int? {
  if place == 0 { return none }
  @cards[place - 1].tuning.setting.moves_to(@cards[place].tuning.setting)
}

// Saved text may have been damaged. If it can be read at all, every card is kept, with its pedals.
pub fn from_saved(text: Str) -> Sketch? {
  found = try json.try_decode<Sketch>(text)
  mended(found.cards, found.next_id)
}

fn mended(cards: [Card], next_id: Int) -> Sketch {
  claim result.cards.map(card => card.tuning) == cards.map(card => card.tuning.mended())

  keeps_ids = 0 <= next_id <= largest_id and are_numbered(cards, next_id)
  Sketch {
    cards: List.filled_by(cards.size, place => Card {
      id: if keeps_ids { cards[place].id } else { place },
      tuning: cards[place].tuning.mended(),
    }),
    next_id: if keeps_ids { next_id } else { cards.size },
  }
}

fn are_numbered(cards: [Card], next_id: Int) -> Bool {
  var seen = Set<Int>()
  for card in cards {
    if card.id >= next_id or seen.has(card.id) { return false }
    seen.add(card.id)
  }

  true
}

// This gives a first visitor something to play.
pub fn sample() -> Sketch {
  var made = Sketch {}, setting = Setting {}
  for name in ["G♭maj7", "E♭m7", "Cdim7", "D♭6/9"] {
    next = tuning.for_chord(chords.matching(name)[0], setting)
    made.add(next)
    setting = next.setting
  }

  made
}

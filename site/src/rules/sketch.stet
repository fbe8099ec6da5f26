// A sketch is a row of tunings that someone has kept, to be played in order.
import json { Json }
import ./chords
import ./pedals { Setting }
import ./tuning { Tuning }

pub data Card is Json { id: Int, tuning: Tuning }
pub data Sketch is Json { cards: List<Card> = [], next_id: Int = 0 }

pub fn Sketch.add(edit self, kept: Tuning) {
  @cards.push(Card { id: @next_id, tuning: kept })
  @next_id += 1
}

// Undoes a removal, and keeps whatever else has been done since.
pub fn Sketch.put_back(edit self, removed: [Card], place: Size) {
  start = min(place, @cards.size)
  for card in reverse removed {
    if not @cards.any(other => other.id == card.id) { @cards.insert(start, card) }
  }
}

// The pedal moves from the card before this one. It's none for the first.
pub fn Sketch.moves_into(self, place: Size) -> Int? {
  if place == 0 { return none }
  @cards[place - 1].tuning.setting.moves_to(@cards[place].tuning.setting)
}

// This gives a first visitor something to play.
pub fn sample() -> Sketch {
  var made = Sketch {}, setting = Setting {}
  for name in ["G♭maj7", "E♭m7", "Cdim7", "D♭6/9"] {
    next = tuning.for_chord(chords.matching(name)[0], setting)
    made.add(next)
    setting = next.setting
  }

  made
}

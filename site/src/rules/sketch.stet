// A sketch is a row of tunings that someone has kept, to be played in order.
//
// This file has the cards, the plain edits to them, and the count of their moves. Each of the
// sketch's other jobs has a part of its own.
import json { Json }
import extra/sortable/moves { Move }
import ./chords { Chord }
import ./choices { Demand }
import ./pedals { Setting }
import ./planning
import ./transposing { Direction }
import ./tuning { Tuning }

part sketch/plans, sketch/saving, sketch/transposition, sketch/undo, sketch/undo_proofs

pub data Card is Json { id: Int, tuning: Tuning, is_pinned: Bool = false }

pub type Sketch {
  pub readonly cards: List<Card> = [],
  next_id: Int = 0,

  // How often it's been transposed. This is saved, so that an Undo in any tab can tell.
  pub readonly transpositions: Int = 0,
}
  // No two cards share an id, and a new card can't get one that's in use.
  claim @cards.all_distinct(card => card.id)
  claim every card in @cards { card.id < @next_id }
  claim every method except [transpose] { @transpositions == old @transpositions }

pub fn Sketch.add(edit self, kept: Tuning) {
  claim @cards == old @cards + [Card { id: old @next_id, tuning: kept }]

  @cards.push(Card { id: @next_id, tuning: kept })
  @next_id += 1
}

pub fn Sketch.reorder(edit self, move: Move<Int>) {
  claim is_permutation(@cards, old @cards) and @next_id == old @next_id
  claim @cards.filter(card => card.id != move.id) == (old @cards).filter(card => card.id != move.id)

  // The card lands just before the one that it was dropped in front of, or else last.
  claim every place, card in @cards {
    if card.id == move.id and move.before != move.id {
      if move.before is none {
        place == @cards.size - 1
      } else {
        every later, other in @cards {
          if other.id == move.before { later == place + 1 }
        }
      }
    }
  }

  move.apply(edit @cards, card => card.id)
}

pub fn Sketch.set_pin(edit self, id: Int, is_pinned: Bool) {
  claim @cards
    == (old @cards).map(card => if card.id == id { Card { ..card, is_pinned } } else { card })
  claim @next_id == old @next_id

  @cards = @cards.map(card => if card.id == id { Card { ..card, is_pinned } } else { card })
}

pub fn Sketch.remove(edit self, removed: [Card]) {
  claim @cards == (old @cards).filter(card => not removed.any(other => other.id == card.id))

  // The ids aren't given out again, so they're still free for an Undo.
  claim @next_id == old @next_id

  @cards.retain(card => not removed.any(other => other.id == card.id))
}

pub fn Sketch.ids(self) -> List<Int> { @cards.map(card => card.id) }

// The pedal moves from the card before this one. It's none for the first.
pub fn Sketch.moves_into(self, place: Size) -> Int? {
  if place == 0 { return none }
  @cards[place - 1].tuning.setting.moves_to(@cards[place].tuning.setting)
}

pub fn Sketch.settings(self) -> List<Setting> { @cards.map(card => card.tuning.setting) }

pub fn Sketch.total_moves(self) -> Int {
  claim result == planning.cost_of(@cards.map(card => card.tuning.setting)).0

  planning.moves_through(@settings())
}

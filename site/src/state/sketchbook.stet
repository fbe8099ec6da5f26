// The sketch, which is saved in the browser.
import storage
import extra/sortable
import widgets/toasts
import ./player
import ../rules/chords { Chord }
import ../rules/sample { sample }
import ../rules/sketch { Card, Removal, Sketch, UndoHistory }
import ../rules/transposing { Direction }

// Earlier releases saved the sketch here, so this stands in until the first change.
live earlier = storage.slot("sketch", sample())

// Only this area outlasts a crash of the browser.
live saved =
  storage.slot("sketch", @earlier.value, area: :unsent, on.outside_change: player.stop_sketch())

pub live current = @saved.value.mended()
pub live is_unreadable = @saved.is_unreadable or (@saved.found is none and @earlier.is_unreadable)

var history = UndoHistory()

pub fn keep() {
  kept = player.target
  change_sketch(it => it.add(kept))
}

pub fn add_planned(added: List<Chord>) { change_sketch(it => it.add_planned(added)) }

pub fn recall(place: Int) {
  if @current.cards.get(place) is some(card) { player.change_to(card.tuning) }
}

pub fn reorder(move: sortable.Move<Int>) { change_sketch(it => it.reorder(move)) }

pub fn set_pin(id: Int, is_pinned: Bool) { change_sketch(it => it.set_pin(id, is_pinned)) }

// The Undo is on offer while its notice shows, and so ends after ten seconds or at a reload.
pub action remove(cards: List<Card>, notice: Text) {
  overlap if running

  removal = @history.record(@current, cards)
  change_sketch(it => it.remove(cards))
  if await toasts.show_with_button(notice, "Undo") { undo(removal) }
}

// This takes the history as it is now, so that it allows for the removals that came later.
fn undo(removal: Removal) {
  latest = @history
  change_sketch(it => it.put_back(removal, latest))
}

// A transposition in any tab ends the Undo of every earlier removal. `put_back` enforces that by
// the saved count, even in a tab that was frozen and hasn't heard. This only takes the notices
// away, so that no Undo is shown that would do nothing.
task dismiss_ended_undos {
  restart on @current.transpositions

  remove.stop()
}

pub action plan() {
  overlap if running

  before = @current
  planned = before.planned() else {
    toasts.show("The sketch already has the best plan, so nothing changed.")
    return
  }

  change_sketch(it => it.take_pedals(planned))
  moves_before = before.total_moves().with_noun("move", "moves")
  notice = "Planned: {moves_before} before, {@current.total_moves()} now"
  if await toasts.show_with_button(notice, "Undo") {
    change_sketch(it => it.take_pedals(before.cards))
  }
}

pub fn transpose(direction: Direction) {
  if @current.first_fixed() is some(place) {
    fixed = @current.cards[place].tuning
    reason = if fixed.chord is none {
      "was set by hand and has no chord to move"
    } else {
      "is pinned and has to keep its pedals"
    }

    toasts.show("Nothing was transposed, since card {place + 1}, {fixed.label()}, {reason}.")
    return
  }

  change_sketch(it => it.transpose(direction))
}

fn change_sketch(change: pure fn(edit Sketch)) {
  // A sketch that played on wouldn't be the one on the screen.
  player.stop_sketch()
  @saved.change(stored => stored.as_sketch(change))
}

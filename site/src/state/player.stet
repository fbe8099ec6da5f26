// What the harpist does, apart from following the pointer. Each new request interrupts the last.
import ./hands
import ./instrument
import ../rules/chords { Chord }
import ../rules/footwork
import ../rules/pedaling { Change }
import ../rules/pedals { Note }
import ../rules/sketch { Card }
import ../rules/strings
import ../rules/tuning { Tuning }

pub type SweepDirection = up | down
pub type Request = glissando(SweepDirection) | change(Change) | sketch(List<Card>)

// A glissando leaves out the lowest octave, which would only rumble.
const lowest_swept = 7

const time_to_reach_pedal = 170ms
const time_to_push_pedal = 200ms

pub live change = instrument.feet.change
pub live step = instrument.feet.step
pub live target = instrument.feet.target()

// While a sketch is playing, this is the id of the card that it has reached.
pub var playing: Int? = none

// Pedaling proves what holds when the feet are at rest, and this says that they do come to rest.
tested claim perform.running or (@step is none and @playing is none)

pub fn move_pedal(note: Note) {
  if @target.setting.note(note.letter) == note { return }

  // A glissando can go on through the change, but nothing else that needs the feet can.
  if @step is not none or @playing is not none { stop() }
  instrument.set_pedals(instrument.feet.moved_by_hand(note))
}

pub fn ask_for(chord: Chord) { change_to(tuning.for_chord(chord, instrument.setting)) }

pub fn change_to(to: Tuning) { perform(:change(Change { from: instrument.setting, to })) }

pub action perform(request: Request) {
  restart if running

  @playing = none
  match request {
    :glissando(direction) => {
      finish_footwork()
      await sweep(direction)
    }
    :change(wanted) => await demonstrate(wanted, :up)
    :sketch(cards) => await play_through(cards)
  }
}

pub fn damp_all() {
  stop()
  for string in strings.all { instrument.damp(string) }
}

pub fn stop_sketch() {
  if @playing is not none { stop() }
}

fn stop() {
  perform.stop()
  @playing = none
  finish_footwork()
}

fn finish_footwork() { instrument.set_pedals(instrument.feet.finished()) }

fn play_through(cards: [Card]) {
  for place, card in cards {
    @playing = card.id
    direction = if place % 2 == 0 { SweepDirection.up } else { SweepDirection.down }
    await demonstrate(Change { from: instrument.setting, to: card.tuning }, direction)

    // Someone who's doing the sweeping gets the time that the page's own sweep would have taken.
    await sleep(if hands.is_sweeping { 2s } else { 250ms })
  }

  @playing = none
}

fn demonstrate(wanted: Change, direction: SweepDirection) {
  await work_pedals(wanted)
  if not hands.is_sweeping { await sweep(direction) }
}

fn work_pedals(wanted: Change) {
  instrument.set_pedals(pedaling.begun(wanted))
  instrument.set_muffling(true)
  for next in footwork.steps(wanted.from, wanted.to.setting) {
    instrument.set_pedals(instrument.feet.reaching_for(next))
    await sleep(time_to_reach_pedal)
    instrument.set_pedals(instrument.feet.pushed())
    await sleep(time_to_push_pedal)
  }

  finish_footwork()
}

// The hand leans on its first strings, and then gathers speed and weight.
fn sweep(direction: SweepDirection) {
  count = strings.string_count - lowest_swept
  for i in 0..count {
    string = lowest_swept + (if direction == :up { i } else { count - 1 - i })
    hands.pluck(string, 0.5 + 0.25 * F64(i) / F64(count))
    await sleep(26ms + 90ms / (i + 1))
  }
}

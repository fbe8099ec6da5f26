// What the harpist does, apart from following the pointer. Each new request interrupts the last.
import ./hands
import ./instrument
import ../rules/chords { Chord }
import ../rules/footwork { Step }
import ../rules/pedals { Note, Setting }
import ../rules/strings
import ../rules/tuning { Tuning }

pub type Direction = up | down
pub data Change { from: Setting, to: Tuning }

// A glissando leaves out the lowest octave, which would only rumble.
const lowest_swept = 7

const time_to_reach_pedal = 170ms
const time_to_push_pedal = 200ms

// The change whose footwork is shown. It's none once a pedal has been moved by hand.
pub var change: Change? = none

// What the feet are doing at this moment.
pub var step: Step? = none

// What the harp is tuned to, or will be when the feet have finished.
pub live target = @change?.to else Tuning { setting: instrument.setting }

pub fn move_pedal(note: Note) {
  if @target.setting.note(note.letter) == note { return }
  finish_at_once()
  @change = none
  instrument.mark([])
  instrument.set_pedals(instrument.setting.moved_to(note))
}

pub fn ask_for(chord: Chord) {
  show(Change { from: instrument.setting, to: tuning.for_chord(chord, instrument.setting) })
}

pub action show(wanted: Change) {
  restart if running

  glissando.stop()
  await work_pedals(wanted)
  if not hands.is_sweeping { await sweep(:up) }
}

pub action glissando(direction: Direction) {
  restart if running

  finish_at_once()
  await sweep(direction)
}

pub fn damp_all() {
  finish_at_once()
  glissando.stop()
  for string in strings.all { instrument.damp(string) }
}

// The page names the chord before the feet reach it, so they're never left halfway there.
fn finish_at_once() {
  show.stop()
  @step = none
  instrument.set_pedals(@target.setting)
}

fn work_pedals(wanted: Change) {
  @change = wanted
  instrument.set_pedals(wanted.from)
  instrument.mark(wanted.to.to_muffle())
  for next in footwork.steps(wanted.from, wanted.to.setting) {
    @step = next
    await sleep(time_to_reach_pedal)
    instrument.set_pedals(next.taken_from(instrument.setting))
    await sleep(time_to_push_pedal)
  }

  @step = none
}

// The hand leans on its first strings, and then gathers speed and weight.
fn sweep(direction: Direction) {
  count = strings.string_count - lowest_swept
  for i in 0..count {
    string = lowest_swept + (if direction == :up { i } else { count - 1 - i })
    hands.pluck(string, 0.5 + 0.25 * F64(i) / F64(count))
    await sleep(26ms + 90ms / (i + 1))
  }
}

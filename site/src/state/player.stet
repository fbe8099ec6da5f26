// What the harpist does, apart from following the pointer.
import ./hands
import ./instrument
import ../rules/pedals { Note }
import ../rules/strings

pub type Direction = up | down

// A glissando leaves out the lowest octave, which would only rumble.
const lowest_swept = 7

pub fn move_pedal(note: Note) { instrument.set_pedals(instrument.setting.moved_to(note)) }

pub action glissando(direction: Direction) {
  restart if running

  await sweep(direction)
}

pub fn damp_all() {
  glissando.stop()
  for string in strings.all { instrument.damp(string) }
}

// The hand leans on its first strings, and then gathers speed and weight.
fn sweep(direction: Direction) {
  count = strings.string_count - lowest_swept
  for i in 0..count {
    string = lowest_swept + (if direction == :up { i } else { count - 1 - i })
    hands.pluck(string, 0.5 + 0.25 * F64(i) / F64(count))
    await sleep(26ms + 90ms / (i + 1))
  }
}

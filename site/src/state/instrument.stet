// The harp as it is now: where its pedals are, and which strings are ringing.
import ../rules/pedaling { Pedaling }
import ../rules/pedals { Letter }
import ../rules/strings { StringNumber, string_count }
import ../sound/speaker { Speaker }
import ../sound/synthesis

// Below this level, a string is drawn at rest.
const faintest_level = 0.015

pub var feet = Pedaling()
pub live setting = @feet.setting

// How widely each string is swinging, from 0 to 1.
pub var levels = List.filled(string_count, 0.0)

// The letters that are marked for muffling. They're silent only while `is_muffling` is true.
pub live marked = @feet.marked()
pub var is_muffling = true

pub fn loudest(letter: Letter) -> F64 {
  var level = 0.0
  for string in strings.all {
    if strings.letter_of(string) == letter { level = max(level, @levels[string]) }
  }

  level
}

pub fn is_muffled(letter: Letter) -> Bool { @is_muffling and @marked.has(letter) }

pub fn set_muffling(is_on: Bool) {
  @is_muffling = is_on
  for string in strings.all {
    if is_muffled(strings.letter_of(string)) { damp(string) }
  }
}

pub fn pluck(string: StringNumber, strength: F64, delay: F64 = 0.0) {
  claim before Speaker.pluck(sounded, pitch, _, _) {
    sounded == string
      and pitch == strings.pitch(string, @feet.setting)
      and not (@is_muffling and @marked.has(strings.letter_of(string)))
  }

  if is_muffled(strings.letter_of(string)) { return }
  Speaker.pluck(string, strings.pitch(string, @setting), strength, delay)
  @levels[string] = strength
}

pub fn damp(string: StringNumber) {
  Speaker.damp(string)
  @levels[string] = 0.0
}

// A string that's still ringing bends to its new pitch, as it does on a real harp.
pub fn set_pedals(to: Pedaling) {
  claim before Speaker.retune(bent, bent_to) { bent_to == strings.pitch(bent, to.setting) }

  for string in strings.all {
    pitch = strings.pitch(string, to.setting)
    if pitch != strings.pitch(string, @setting) { Speaker.retune(string, pitch) }
  }

  @feet = to
}

task fade {
  run while @levels.any(level => level > 0.0)

  var last_frame = await Window.next_frame()
  loop {
    now = await Window.next_frame()
    @levels = strings.all.map(string => faded(string, (now - last_frame) / 1000.0))
    last_frame = now
  }
}

// The highest strings die too quickly for the eye to follow, so their glow outlasts their sound.
fn faded(string: StringNumber, seconds: F64) -> F64 {
  fading_time = max(0.6, synthesis.fading_time(strings.pitch(string, @setting)))
  level = @levels[string] * (-seconds / fading_time).exp()
  if level < faintest_level { 0.0 } else { level }
}

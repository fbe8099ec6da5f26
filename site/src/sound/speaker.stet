// Plays the strings through Web Audio.
import browser
import widgets/toasts
import ./synthesis
import ../rules/pedals { Setting }
import ../rules/strings { StringNumber, string_count }

// The page makes all its sound through this port, so that a test can hear it.
pub port Speaker {
  // `strength` is from 0 to 1, and `delay` is in seconds.
  pluck(string: StringNumber, pitch: Int, strength: F64, delay: F64)
  retune(string: StringNumber, pitch: Int)
  damp(string: StringNumber)

  // Asks again for sound that the browser has held back.
  ask_for_sound()
}

pub data WebAudio {}

pub WebAudio is Speaker {
  fn pluck(self, string: StringNumber, pitch: Int, strength: F64, delay: F64) {
    start_voice(string, pitch, strength, delay)
  }

  fn retune(self, string: StringNumber, pitch: Int) { bend_voice(string, pitch) }

  fn damp(self, string: StringNumber) { end_voice(string, 0.0) }

  fn ask_for_sound(self) { wake() }
}

data Hall { context: AudioContext, stage: GainNode }
data Voice { source: AudioBufferSourceNode, volume: GainNode }

// A browser allows sound only after a click or a key press, so this is made for the first note.
var hall: Hall? = none
var recordings = Map<Int, AudioBuffer>()
var voices = Map<Int, Voice>()

fn start_voice(string: StringNumber, pitch: Int, strength: F64, delay: F64) {
  if @hall is none and window.supports("AudioContext") { @hall = new_hall() }
  Hall { context, stage } = @hall else return
  if context.state != :running {
    drop_waiting_voices()
    wake()
    explain_silence(context)
  }

  end_voice(string, delay)

  source = AudioBufferSourceNode(context, buffer: recording(string), detune: cents(string, pitch))
  height = F64(string) / F64(string_count - 1)
  volume = GainNode(context, gain: strength * (1.0 - 0.45 * height))
  place = StereoPannerNode(context, pan: height - 0.5)
  source.connect(volume)
  volume.connect(place)
  place.connect(stage)
  source.start(context.current_time + delay)
  @voices[string] = Voice { source, volume }
}

fn bend_voice(string: StringNumber, pitch: Int) {
  voice = @voices.get(string) else return
  now = voice.source.context.current_time
  voice.source.detune.set_target_at_time(cents(string, pitch), now, 0.012)
}

fn end_voice(string: StringNumber, delay: F64) {
  voice = @voices.swap_remove(string) else return
  time = voice.source.context.current_time + delay
  voice.volume.gain.set_target_at_time(0, time, 0.025)
  voice.source.stop(time + 0.25)
}

// A string has one recording, at its natural pitch, and the pedal bends that.
fn cents(string: StringNumber, pitch: Int) -> Int { 100 * (pitch - natural_pitch(string)) }

fn natural_pitch(string: StringNumber) -> Int { strings.pitch(string, Setting {}) }

fn recording(string: StringNumber) -> AudioBuffer {
  if @recordings.get(string) is some(made) { return made }
  samples = synthesis.plucked_string(natural_pitch(string))
  buffer = AudioBuffer(length: samples.size, sample_rate: synthesis.sample_rate)
  buffer.copy_to_channel(samples, 0)
  @recordings[string] = buffer
  buffer
}

// Notes that pile up while the sound is held back would all burst out together when it's allowed.
fn drop_waiting_voices() {
  for _, voice in @voices { voice.source.stop() }
  @voices.clear()
}

// On a touch screen, a sweep doesn't count as the click that allows sound.
action explain_silence(context: AudioContext) {
  skip if running

  await sleep(700ms)
  if context.state == :running { return }
  toasts.show("Tap a string once to turn the sound on.", duration: 5s)
  await sleep(5s)
}

action wake() {
  overlap if running

  context = @hall?.context else return

  // If the browser refuses, the next note asks again.
  await context.resume() catch _ {}
}

fn new_hall() -> Hall {
  context = AudioContext()
  stage = GainNode(context, gain: 0.24)
  echo = ConvolverNode(context, buffer: echo_recording(context))
  echo_volume = GainNode(context, gain: 0.45)

  // Without this, 47 strings at once would clip.
  limiter = DynamicsCompressorNode(context, threshold: -9, knee: 6, ratio: 16, attack: 0.002)
  stage.connect(limiter)
  stage.connect(echo)
  echo.connect(echo_volume)
  echo_volume.connect(limiter)
  limiter.connect(context.destination)
  Hall { context, stage }
}

fn echo_recording(context: AudioContext) -> AudioBuffer {
  rate = context.sample_rate.to_int_clamped(0, 1_000_000)
  sides = [0, 1].map(seed => synthesis.hall_echo(rate, seed))
  buffer = AudioBuffer(length: sides[0].size, number_of_channels: 2, sample_rate: rate)
  for channel, samples in sides { buffer.copy_to_channel(samples, channel) }
  buffer
}

// Works out the samples of a plucked string, and of the room that it's heard in.
import math { pi, tau }
import random

pub const sample_rate = 32_000

const most_partials = 24
const highest_partial = 11_000.0

// A harpist plucks near the middle of a string, which weakens its even partials.
const plucking_point = 0.41

pub fn frequency(pitch: Int) -> F64 { 440.0 * (F64(pitch - 69) / 12.0).exp2() }

// The seconds in which a note fades by a factor of e. Long strings ring for longer.
pub fn fading_time(pitch: Int) -> F64 { min(1.5, (170.0 / frequency(pitch)).pow(0.55)) }

// A string's sound is a sum of partials, and the higher ones are weaker and die sooner.
pub fn plucked_string(pitch: Int) -> List<F32> {
  var samples = List.filled(sample_count(5.0 * fading_time(pitch)), 0.0)
  for number in 1..=most_partials {
    n = F64(number)

    // A real string is stiff, so its upper partials are slightly sharp.
    hertz = frequency(pitch) * n * (1.0 + 0.00006 * (n * n - 1.0)).sqrt()
    if hertz > highest_partial { break }
    level = (pi * n * plucking_point).sin() / n.pow(1.45) * body_response(hertz)
    add_partial(edit samples, hertz, level, fading_time(pitch) / (1.0 + 0.5 * (n - 1.0).pow(1.2)))
  }

  shaped(samples)
}

// The soundboard is too small to carry deep bass, and a fingertip is too soft to excite high
// treble.
fn body_response(hertz: F64) -> F64 { hertz / hertz.hypot(130.0) / (hertz / 3200.0).hypot(1.0) }

// A fading sine follows from its last two samples, which is far quicker than calling sin for each.
fn add_partial(edit samples: List<F64>, hertz: F64, level: F64, fading: F64) {
  angle = tau * hertz / F64(sample_rate)
  kept = (-1.0 / (fading * F64(sample_rate))).exp()
  feedback = 2.0 * kept * angle.cos()
  var current = 0.0, next = level * kept * angle.sin()
  for i in 0..min(samples.size, sample_count(8.0 * fading)) {
    samples[i] += current
    after = feedback * next - kept * kept * current
    current = next
    next = after
  }
}

// Brings the peak to 1, and rounds off both ends so that they don't click.
fn shaped(samples: [F64]) -> List<F32> {
  var peak = 0.0
  for sample in samples { peak = max(peak, sample.abs()) }

  attack = F64(sample_count(0.002))
  release = F64(samples.size) / 4.0
  List.filled_by(samples.size, i => {
    envelope = min(1.0, min(F64(i) / attack, F64(samples.size - 1 - i) / release))
    F32(samples[i] / peak * envelope)
  })
}

fn sample_count(seconds: F64) -> Size { (seconds * F64(sample_rate)).to_int_clamped(0, 1_000_000) }

// A hall's echo of one click: noise that fades, and grows duller as it does.
pub fn hall_echo(rate: Size, seed: Int) -> List<F32> {
  var noise = random.new(seed), smoothed = 0.0
  List.filled_by(rate * 5 / 2, i => {
    seconds = F64(i) / F64(rate)
    smoothed += (2.0 * noise.float() - 1.0 - smoothed) * 0.5 / (1.0 + 3.0 * seconds)
    F32(smoothed * min(1.0, seconds / 0.03) * (-seconds / 0.38).exp())
  })
}

// How much of one frequency the first half second has.
fn strength_at(samples: [F32], hertz: F64) -> F64 {
  var across = 0.0, up = 0.0
  for i in 0..sample_rate / 2 {
    angle = tau * hertz * F64(i) / F64(sample_rate)
    across += F64(samples[i]) * angle.cos()
    up += F64(samples[i]) * angle.sin()
  }

  across.hypot(up)
}

fn loudest(samples: [F32]) -> F64 {
  var peak = 0.0
  for sample in samples { peak = max(peak, F64(sample).abs()) }
  peak
}

test "a string sounds within five cents of its pitch" {
  (pitch, hertz) = each((45, 110.0), (60, 261.626), (69, 440.0), (103, 3135.96))
  samples = plucked_string(pitch)
  expect strength_at(samples, hertz) > strength_at(samples, hertz * 1.006)
  expect strength_at(samples, hertz) > strength_at(samples, hertz / 1.006)
  expect strength_at(samples, hertz) > 2.0 * strength_at(samples, hertz * 2.0)
}

test "a string starts and ends in silence, fades and never clips" {
  samples = plucked_string(each(24, 60, 103))
  expect samples.first() == 0.0 and samples.last() == 0.0
  expect 0.8 < loudest(samples) <= 1.0
  expect 0.0 < loudest(samples[samples.size / 2..]) < 0.1
}

test "the hall's echo dies away" {
  echo = hall_echo(8000, 1)
  expect loudest(echo[16_000..]) < loudest(echo) / 100.0
}

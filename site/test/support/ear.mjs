// Measures a recorded clip. Pitches are numbered as in MIDI, and may have a fraction.

export function levelAt({ left, right, rate }, pitch) {
  const step = 2 * Math.PI * 440 * 2 ** ((pitch - 69) / 12) / rate
  let across = 0, up = 0
  for (let i = 0; i < left.length; i++) {
    // Fading both ends keeps a loud note from leaking into its neighbors' levels.
    const sample = (left[i] + right[i]) * Math.sin(Math.PI * i / left.length) ** 2
    across += sample * Math.cos(step * i)
    up += sample * Math.sin(step * i)
  }

  return Math.hypot(across, up) / left.length
}

function loudestOf(clip, pitches) {
  const levels = pitches.map(pitch => levelAt(clip, pitch))
  return pitches[levels.indexOf(Math.max(...levels))]
}

// The loudest pitch, to a tenth of a semitone. It's null if the clip is too faint to hear.
export function pitchOf(clip) {
  if (peak(clip) < 0.001) return null
  const semitone = loudestOf(clip, Array.from({ length: 100 }, (_, i) => 18 + i))
  return loudestOf(clip, Array.from({ length: 11 }, (_, i) => semitone + (i - 5) / 10))
}

export function peak({ left, right }) {
  return left.concat(right).reduce((most, sample) => Math.max(most, Math.abs(sample)), 0)
}

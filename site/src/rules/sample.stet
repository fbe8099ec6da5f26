// The sketch that gives a first visitor something to play.
import ./chord_names
import ./pedals { Setting }
import ./sketch { Saved }
import ./tuning

pub fn sample() -> Saved {
  var made = Saved {}, setting = Setting {}
  for name in ["G♭maj7", "E♭m7", "Cdim7", "D♭6/9"] {
    next = tuning.for_chord(chord_names.matching(name)[0], setting)
    made.as_sketch(it => it.add(next))
    setting = next.setting
  }

  made
}

// What one card asks of a plan, and the settings that would meet that.
import ./fitting
import ./pedals { Letter, Notch, Note, PitchClass, Setting }

// A card demands just these pedals, or any that suit a chord.
pub type Demand = fixed(Setting) | chord(List<PitchClass>)

// A letter rings if its note is in the chord, and otherwise it's muffled.
spec fn rings(letter: Letter, setting: Setting, chord: [PitchClass]) -> Bool {
  chord.has(setting.note(letter).pitch_class())
}

spec fn sounds(letter: Letter, notch: Notch, setting: Setting, chord: [PitchClass]) -> Bool {
  setting.notch(letter) == notch and rings(letter, setting, chord)
}

spec fn muffles_least(setting: Setting, chord: [PitchClass]) -> Bool {
  every letter: Letter {
    rings(letter, setting, chord) or every other: Setting { not rings(letter, other, chord) }
  }
}

spec fn is_fullest(setting: Setting, chord: [PitchClass]) -> Bool {
  every other: Setting {
    fitting.left_out(setting, chord).size <= fitting.left_out(other, chord).size
  }
}

spec fn runs_forward(setting: Setting, chord: [PitchClass]) -> Bool {
  not (sounds(:b, :sharp, setting, chord) and sounds(:c, :flat, setting, chord))
    and not (sounds(:e, :sharp, setting, chord) and sounds(:f, :flat, setting, chord))
}

pub spec fn Demand.is_met_by(self, setting: Setting) -> Bool {
  match self {
    :fixed(fixed) => setting == fixed
    :chord(chord) =>
      muffles_least(setting, chord) and is_fullest(setting, chord) and runs_forward(setting, chord)
  }
}

// A planned card moves no pedal that it muffles.
pub spec fn Demand.allows(self, from: Setting, to: Setting) -> Bool {
  match self {
    :fixed(_) => true
    :chord(chord) => every letter: Letter {
      rings(letter, to, chord) or from.notch(letter) == to.notch(letter)
    }
  }
}

pub spec fn Demand.can_extend(self, plan: [Setting], to: Setting) -> Bool {
  @is_met_by(to) and @allows(plan.last() else to, to)
}

// The settings that a card could have, if the card before it allowed them.
pub fn Demand.choices(self) -> List<Setting> {
  claim every setting: Setting { result.has(setting) == @is_met_by(setting) }

  match self {
    :fixed(setting) => [setting]
    :chord(chord) => choices_for(chord)
  }
}

fn choices_for(chord: [PitchClass]) -> List<Setting> {
  claim every setting: Setting {
    result.has(setting)
      == (muffles_least(setting, chord)
        and is_fullest(setting, chord)
        and runs_forward(setting, chord))
  }

  fullest_for(chord).filter(setting => not runs_backward(setting, chord))
}

fn fullest_for(chord: [PitchClass]) -> List<Setting> {
  claim every setting: Setting {
    result.has(setting) == (muffles_least(setting, chord) and is_fullest(setting, chord))
  }

  usable = pedals.settings_where(note => fitting.is_usable(note, chord))
  prove every setting: Setting { usable.has(setting) == muffles_least(setting, chord) }
  prove every other: Setting {
    usable.has(brought_in(other, chord))
      and fitting.left_out(brought_in(other, chord), chord).size
        <= fitting.left_out(other, chord).size
  } by {
    bringing_in_loses_nothing(other, chord)
  }

  fullest = usable.min_by(setting => fitting.left_out(setting, chord).size)
    else panic("every pedal has a usable notch")
  prove is_fullest(fullest, chord)
  fewest = fitting.left_out(fullest, chord).size
  usable.filter(setting => fitting.left_out(setting, chord).size == fewest)
}

// The setting after each letter that's muffled needlessly has been brought into the chord.
spec fn brought_in(setting: Setting, chord: [PitchClass]) -> Setting {
  claim every letter: Letter {
    result.notch(letter) == ringing_notch(letter, setting, chord)
  }

  Setting {
    notches: [
      ringing_notch(:c, setting, chord),
      ringing_notch(:d, setting, chord),
      ringing_notch(:e, setting, chord),
      ringing_notch(:f, setting, chord),
      ringing_notch(:g, setting, chord),
      ringing_notch(:a, setting, chord),
      ringing_notch(:b, setting, chord),
    ],
  }
}

spec fn ringing_notch(letter: Letter, setting: Setting, chord: [PitchClass]) -> Notch {
  claim every other: Setting {
    if rings(letter, other, chord) { chord.has(Note { letter, notch: result }.pitch_class()) }
  }

  if rings(letter, setting, chord) { return setting.notch(letter) }
  Notch.all.first_where(notch => chord.has(Note { letter, notch }.pitch_class())) else :natural
}

proof fn bringing_in_loses_nothing(setting: Setting, chord: [PitchClass]) {
  spec better = brought_in(setting, chord)
  claim muffles_least(better, chord)
  claim fitting.left_out(better, chord).size <= fitting.left_out(setting, chord).size

  prove every letter: Letter {
    if rings(letter, setting, chord) { better.note(letter) == setting.note(letter) }
  }

  prove every tone in chord {
    if fitting.is_sounded(tone, setting) { fitting.is_sounded(tone, better) }
  }

  lacks_no_more(better, setting, chord)
}

proof fn lacks_no_more(better: Setting, setting: Setting, tones: [PitchClass]) {
  require every tone in tones {
    fitting.is_sounded(tone, better) or not fitting.is_sounded(tone, setting)
  }

  claim tones.count(tone => not fitting.is_sounded(tone, better))
    <= tones.count(tone => not fitting.is_sounded(tone, setting))

  if tones.size > 0 { lacks_no_more(better, setting, tones[..tones.size - 1]) }
}

// B♯ is above C♭, and E♯ above F♭. That does no harm if they're muffled.
fn runs_backward(setting: Setting, chord: [PitchClass]) -> Bool {
  claim result == not runs_forward(setting, chord)

  [(Letter.b, Letter.c), (Letter.e, Letter.f)].any(((lower, upper)) => {
    setting.notch(lower) == :sharp
      and setting.notch(upper) == :flat
      and chord.has(setting.note(lower).pitch_class())
      and chord.has(setting.note(upper).pitch_class())
  })
}

// The pedals that have to stay where the card before had them.
pub fn Demand.held(self, to: Setting) -> List<Letter> {
  claim every from: Setting {
    @allows(from, to) == result.all(letter => from.notch(letter) == to.notch(letter))
  }

  match self {
    :fixed(_) => []
    :chord(chord) => fitting.to_muffle(to, chord)
  }
}

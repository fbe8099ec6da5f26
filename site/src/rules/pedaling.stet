// Where the pedals are, and where the feet are taking them.
import ./footwork { Step }
import ./pedals { Letter, Note, Setting }
import ./strings { StringNumber }
import ./tuning { Tuning }

pub data Change { from: Setting, to: Tuning }

pub type Pedaling {
  pub readonly setting: Setting,

  // The change whose footwork is shown. It's none once a pedal has been moved by hand.
  pub readonly change: Change? = none,

  // What the feet are doing at this moment. It's none when they're at rest.
  pub readonly step: Step? = none,
}
  // The page names the chord before the feet reach it, so they're never left halfway there.
  claim if @step is none and @change is some(shown) { @setting == shown.to.setting }

pub fn Pedaling.new() -> Pedaling { Pedaling { setting: Setting {} } }

// What the harp is tuned to, or will be when the feet have finished.
pub fn Pedaling.target(self) -> Tuning { @change?.to else Tuning { setting: @setting } }

// The letters that are marked for muffling.
pub fn Pedaling.marked(self) -> List<Letter> {
  claim if @change is none { result.is_empty() }

  // With the feet at rest, a string is marked just if it's outside the chord that the page names.
  claim if @step is none and @target().heard_as() is some(named) {
    every string: StringNumber {
      result.has(strings.letter_of(string)) == not tuning.belongs(string, @setting, named)
    }
  }

  @target().to_muffle()
}

pub fn Pedaling.moved_by_hand(self, note: Note) -> Pedaling {
  claim result.setting == @target().setting.moved_to(note)
  claim result.change is none and result.step is none

  Pedaling { setting: @target().setting.moved_to(note) }
}

// The feet reach for their first pedals, unless none has to move.
pub fn begun(change: Change) -> Pedaling {
  claim result.setting == change.from and result.change == change

  Pedaling {
    setting: change.from,
    change,
    step: footwork.steps(change.from, change.to.setting).first(),
  }
}

pub fn Pedaling.reaching_for(self, step: Step) -> Pedaling { Pedaling { ..self, step } }

pub fn Pedaling.pushed(self) -> Pedaling {
  Pedaling { ..self, setting: @step?.taken_from(@setting) else @setting }
}

pub fn Pedaling.finished(self) -> Pedaling {
  claim result.step is none and result.target() == @target()

  Pedaling { setting: @target().setting, change: @change }
}

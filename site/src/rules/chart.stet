// The harpist's part: a line for each card, which says what each foot has to do.
import ./pedals { Foot, Letter, Note, Setting }
import ./tuning { Tuning }

// The pedals that each foot moves to reach a card.
data Changes { left: List<Note>, right: List<Note> }

// Nothing is known about the pedals before the first card, so it sets all seven.
fn changes_into(tunings: [Tuning], place: Size) -> Changes {
  require place < tunings.size

  // Each foot keeps to its own side.
  claim every note in result.left { note.letter is :d | :c | :b }
  claim every note in result.right { note.letter is :e | :f | :g | :a }

  // No pedal is pushed twice, or needlessly.
  claim (result.left + result.right).all_distinct(note => note.letter)
  claim every note: Note {
    (result.left + result.right).has(note)
      == (note == tunings[place].setting.note(note.letter)
        and (place == 0 or note != tunings[place - 1].setting.note(note.letter)))
  }

  from: Setting? = if place == 0 { none } else { tunings[place - 1].setting }
  to = tunings[place].setting
  Changes { left: pushes(:left, from, to), right: pushes(:right, from, to) }
}

fn pushes(foot: Foot, from: Setting?, to: Setting) -> List<Note> {
  claim result.all_distinct(note => note.letter)
  claim every note: Note {
    result.has(note)
      == (note.letter.foot == foot
        and note == to.note(note.letter)
        and from?.notch(note.letter) != note.notch)
  }

  pedals.pedal_order
    .filter(letter => letter.foot == foot and from?.notch(letter) != to.notch(letter))
    .map(letter => to.note(letter))
}

// Wherever the pedals begin, a harpist who makes each line's changes has each card's pedals at that
// card. This function is only here for its claim.
pub fn followed(tunings: [Tuning], start: Setting) -> List<Setting> {
  claim result == tunings.map(tuning => tuning.setting)

  var reached = List<Setting>(), feet = start
  for place in 0..tunings.size {
    invariant place == 0 or feet == tunings[place - 1].setting

    changes = changes_into(tunings, place)
    notes = changes.left + changes.right
    spec to = tunings[place].setting
    for at, note in notes {
      invariant every letter: Letter {
        feet.notch(letter) == to.notch(letter) or notes[at..].has(to.note(letter))
      }

      feet = feet.moved_to(note)
    }

    reached.push(feet)
  }

  reached
}

pub fn text(tunings: [Tuning]) -> Text {
  List.filled_by(tunings.size, place => line(tunings, place)).join("\n")
}

fn line(tunings: [Tuning], place: Size) -> Text {
  changes = changes_into(tunings, place)
  left = changes.left.map(note => note.signed_label()).join(" ")
  right = changes.right.map(note => note.signed_label()).join(" ")
  muffled = tunings[place].to_muffle().map(letter => letter.label).join(" ")
  missing = tunings[place].left_out().map(tone => tone.label).join(" ")

  var parts = List<Text>()
  if place == 0 {
    parts.push("set {left} | {right}")
  } else {
    if left != "" { parts.push("left {left}") }
    if right != "" { parts.push("right {right}") }
    if parts.is_empty() { parts.push("no change") }
  }

  if muffled != "" { parts.push("muffle {muffled}") }
  if missing != "" { parts.push("lacks {missing}") }
  "{place + 1}. {tunings[place].label()}: {parts.join("; ")}"
}

// The harpist's part: a line for each card, which says what each foot has to do.
import ./pedals { Foot, Note, Setting }
import ./tuning { Tuning }

// The pedals that each foot moves to reach a card.
data Changes { left: List<Note>, right: List<Note> }

// Nothing is known about the pedals before the first card, so it sets all seven.
fn changes_into(tunings: [Tuning], place: Size) -> Changes {
  from: Setting? = if place == 0 { none } else { tunings[place - 1].setting }
  to = tunings[place].setting
  Changes { left: pushes(:left, from, to), right: pushes(:right, from, to) }
}

fn pushes(foot: Foot, from: Setting?, to: Setting) -> List<Note> {
  pedals.pedal_order
    .filter(letter => letter.foot == foot and from?.notch(letter) != to.notch(letter))
    .map(letter => to.note(letter))
}

pub fn text(tunings: [Tuning]) -> Text {
  List.filled_by(tunings.size, place => line(tunings, place)).join("\n")
}

fn line(tunings: [Tuning], place: Size) -> Text {
  changes = changes_into(tunings, place)
  left = changes.left.map(note => note.signed_label()).join(" ")
  right = changes.right.map(note => note.signed_label()).join(" ")
  muffled = tunings[place].to_muffle().map(letter => letter.label).join(" ")
  missing = tunings[place].left_out().map(tone => tone.label).join(" ")

  var parts = List<Text>()
  if place == 0 {
    parts.push("set {left} | {right}")
  } else {
    if left != "" { parts.push("left {left}") }
    if right != "" { parts.push("right {right}") }
    if parts.is_empty() { parts.push("no change") }
  }

  if muffled != "" { parts.push("muffle {muffled}") }
  if missing != "" { parts.push("lacks {missing}") }
  "{place + 1}. {tunings[place].label()}: {parts.join("; ")}"
}

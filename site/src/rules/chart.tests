import ./helpers { chord, setting }

expect text([]) == ""

test "a line has the feet, then the muffled letters from C to B, and then the notes that it lacks" {
  tunings = [
    Tuning { setting: setting("D♭ G♯") },
    Tuning { setting: setting("D♭ G♯") },
    Tuning { setting: setting("E♭ F♯ G♭ B♭"), chord: chord("D") },
    Tuning { setting: setting("C♯ E♯ G♯ B♯"), chord: chord("Db13") },
  ]

  expect text(tunings).lines() == [
    "1. Your own scale: set D♭ C♮ B♮ | E♮ F♮ G♯ A♮",
    "2. Your own scale: no change",
    "3. D major: left D♮ B♭; right E♭ F♯ G♭; muffle C E B",
    "4. D♭13: left C♯ B♯; right E♯ F♮ G♯; muffle D A B; lacks C♭ E♭ B♭",
  ]
}

// This harpist has only the text, and can reach each pedal only with the foot on its side.
test "whoever reads the chart has each card's pedals at that card" (
  start: Setting,
  tunings: List<Tuning>,
) {
  var feet = start
  lines = text(tunings).lines()
  expect lines.size == tunings.size
  for place, written in lines {
    (_, some(instructions)) = written.cut_text(": ") else panic("a line has no colon")
    for part in instructions.replace("set ", "left ").replace(" | ", "; right ").split_text("; ") {
      words = part.words().list()
      reach = match words[0] {
        "left" => "DCB"
        "right" => "EFGA"
        else => continue
      }

      for word in words[1..] {
        expect reach.has(word[0])
        letter = pedals.pedal_order.first_where(it => word.starts_with(it.label))
        note = setting(word).note(letter else panic("that isn't a pedal"))
        expect place == 0 or feet.note(note.letter) != note
        feet = feet.moved_to(note)
      }
    }

    expect feet == tunings[place].setting
  }
}

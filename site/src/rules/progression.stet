// Reads a line of chords, such as "| Dm7 G7 | Cmaj7 |".
import ./chord_names
import ./chords { Chord }

pub data UnknownName { name: Text }

// Fails with the first name that isn't a chord's.
pub fn read(line: Str) -> List<Chord> {
  names_in(line).map(name => chord_names.named(name) else fail UnknownName { name })
}

// A name may have spaces in it, as in "C major scale", so a space ends one only before a root.
fn names_in(line: Str) -> List<Text> {
  // A line that's pasted from a web page often has no-break spaces.
  plain = line.replace("\u{a0}", " ").replace("\t", " ")
  var separated = lone_dashes_as_commas(plain.replace("|", ","))
  for letter in "ABCDEFG".chars { separated = separated.replace(" {letter}", ",{letter}") }
  separated.split(',').list().map(name => Text(name.trim())).filter(name => name != "")
}

// A dash that touches anything but a space or a comma is part of a name, as in "C-" or "C -7".
fn lone_dashes_as_commas(line: Str) -> Text {
  parts = line.split(',').list().map(part => {
    part.split(' ').list().map(word => if word is "-" | "–" | "—" { "," } else { word }).join(" ")
  })

  parts.join(",")
}

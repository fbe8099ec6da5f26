// Reads a chord's name as someone has typed it, such as "F#m7b5".
import ./chords { Chord, Kind }
import ./pedals { Letter, Notch, Note }

// Says whether this is the name's letter, with any flat or sharp that comes straight after that.
spec fn begins_with_root(name: Str, root: Note) -> Bool {
  name.first_bytes(1).lower_ascii() == root.letter.name
    and (root.notch == :flat) == (name[1..].starts_with("b") or name[1..].starts_with("♭"))
    and (root.notch == :sharp) == (name[1..].starts_with("#") or name[1..].starts_with("♯"))
}

// The chords whose names begin with what was typed. One that matches in full comes first.
pub fn matching(typed: Str) -> List<Chord> {
  claim every chord in result { begins_with_root(typed.trim(), chord.root) }

  (root, suffix) = read_name(typed) else return []
  Kind.all
    .filter(kind => typed_suffixes(kind).any(known => known.starts_with(suffix)))
    .sorted_by(kind => not typed_suffixes(kind).has(suffix))
    .map(kind => Chord { root, kind })
}

// The chord that has just this name. A bare root is major.
pub fn named(typed: Str) -> Chord? {
  claim if result is some(chord) { begins_with_root(typed.trim(), chord.root) }

  (root, suffix) = try read_name(typed)
  if suffix == "" { return Chord { root, kind: :major } }
  Chord { root, kind: try Kind.all.first_where(kind => typed_suffixes(kind).has(suffix)) }
}

// Gives a name's root, and its suffix in the form that `typed_suffixes` has.
fn read_name(typed: Str) -> (Note, Text)? {
  claim if result is some((read, _)) { begins_with_root(typed.trim(), read) }

  (root, rest) = try read_root(typed.trim())

  // Capitals don't matter, except that an M means major if it doesn't begin a word, as in CM7.
  lower = rest.lower_ascii()
  is_major = rest.starts_with("M") and lower.first_bytes(2) is not "ma" | "me" | "mi"
  (root, if is_major { "maj{lower[1..]}" } else { lower })
}

// Every way to type a kind's suffix, in small letters and plain signs.
fn typed_suffixes(kind: Kind) -> List<Text> {
  var found: List<Text> = [in_plain_signs(kind.suffix).lower_ascii()]
  for alias in kind.aliases.words() { found.push(alias) }
  found
}

fn in_plain_signs(name: Str) -> Text {
  var plain: Text = name
  for (sign, typed) in [
    ("♭", "b"), ("♯", "#"), ("°", "o"), ("♮", ""), (" ", ""), ("(", ""), (")", ""),
  ] {
    plain = plain.replace(sign, typed)
  }

  plain
}

// Splits a name such as "F#m7" into its root and the rest. In "G(b9)", the flat isn't the root's.
fn read_root(name: Str) -> (Note, Text)? {
  letter = try Letter.from_name(name.first_bytes(1).lower_ascii())
  rest = name[1..]
  (notch, suffix) = if (rest.strip_prefix("b") else rest.strip_prefix("♭")) is some(after) {
    (Notch.flat, after)
  } else if (rest.strip_prefix("#") else rest.strip_prefix("♯")) is some(after) {
    (Notch.sharp, after)
  } else {
    (Notch.natural, rest)
  }

  (Note { letter, notch }, in_plain_signs(suffix))
}

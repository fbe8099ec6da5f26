// Reads the page as a player would, and expects its parts to agree. It uses none of the rules'
// code.
import test_tabs { BrowserTab, css }
import ./playing { tuning_name, verdict }

// How far a note such as "E♭" is above C. C♭ is -1, and B♯ is 12.
fn semitones(note: Str) -> Int {
  natural = "C D EF G A B".find(note[0]) else panic("that isn't a note")
  natural + note.split_text("♯").list().size - note.split_text("♭").list().size
}

fn pitch_class(note: Str) -> Int { semitones(note).floor_mod(12) }

pub fn are_feet_at_rest(tab: BrowserTab) -> Bool { tab.count(css(".shoe.down")) == 0 }

// The pitches that the strings' labels promise for a glissando from C2, without the muffled ones.
pub fn promised_glissando(tab: BrowserTab) -> List<Int> {
  muffled = tab.texts(css(".string.muffled"))
  var pitches = List<Int>()
  for string, note in tab.texts(css(".string")) {
    if string >= 7 and not muffled.has(note) {
      pitches.push(24 + 12 * (string / 7) + semitones(note))
    }
  }

  pitches
}

pub fn expect_agreement(tab: BrowserTab) {
  pedals = tab.texts(css(".tread")).map(note => note.replace("♮", ""))
  strings = tab.texts(css(".string"))
  expect strings.size == 47 and strings.all(note => pedals.has(note))
  if not are_feet_at_rest(tab) { return }

  expect tab.attribute(css(".printed .diagram"), "aria-label")
    == "Pedal diagram: {pedals.join(" ")}"
  spelling = tab.texts(css(".spelling")).join("")
  expect spelling.is_empty() == (tuning_name(tab) == "Your own scale")

  chord = spelling.words().list().map(pitch_class)
  outside = pedals.filter(note => not chord.is_empty() and not chord.has(pitch_class(note)))
  expect tab.texts(css(".string:has(.mark)")) == strings.filter(note => outside.has(note))
  expect tab.texts(css(".pedal.marked .tread")).map(note => note.replace("♮", "")) == outside
  expect verdict(tab).contains("No setting fits") == not outside.is_empty()
  for note in outside {
    natural = semitones(note[..1])
    expect [-1, 0, 1].all(shift => not chord.has((natural + shift).floor_mod(12)))
  }
}

import test_tabs { BrowserTab, css, wait }
import ../playing {
  Silent, all_natural, ask, chart, kept, open_empty, open_harp, pedals_shown, sample_chart,
  sample_names, total, tuning_name, type_line,
}
import ../sound/speaker { Speaker }

with test_tabs, Speaker = Silent {}

fn complaints(tab: BrowserTab) -> List<Text> { tab.texts(css("form [role=alert]")) }

test "a typed line is added and planned, and the harp's pedals stay where they are" {
  tab = open_empty()

  // These keys would work the pedals and recall a card, anywhere but in the field.
  for key in ["b", "m", "1"] { tab.press_in("Progression", key) }
  type_line(tab, "| Dm7 G7 | Cmaj7 |")
  wait(2s)
  expect total(tab) == "5 moves" and pedals_shown(tab) == all_natural
  expect tab.value("Progression") == ""
  expect chart(tab) == [
    "1. Dm7: set D♮ C♮ B♯ | E♯ F♮ G♮ A♮; muffle G",
    "2. G7: left C♭ B♮; muffle A",
    "3. Cmaj7: left C♮; right E♮ F♭; muffle D A",
  ]
}

test "a line goes on from pedals that were set by hand, and Plan leaves those alone" {
  tab = open_empty()
  for key in ["q", "w", "e", "r", "t", "y", "u"] { tab.press(key) }
  tab.click("Keep in sketch")
  type_line(tab, "C, Am")
  tab.click("Plan")
  expect tab.is_visible("The sketch already has the best plan, so nothing changed.")
  expect chart(tab) == [
    "1. B major scale: set D♭ C♭ B♭ | E♭ F♭ G♭ A♭",
    "2. C major: left C♮ B♯; right E♮ G♮; muffle D A",
    "3. Am: right A♮; muffle D G",
  ]
}

test "the earlier cards keep their pedals, even if a plan would change them" {
  tab = open_harp()
  type_line(tab, "Db6/9")
  expect chart(tab) == sample_chart + ["5. D♭6/9: no change"]
}

test "two scales are typed with spaces in their names, and neither lacks a note" {
  tab = open_empty()
  type_line(tab, "C major scale F# major scale")
  expect total(tab) == "6 moves"
    and chart(tab) == [
      "1. C major scale: set D♮ C♮ B♮ | E♮ F♮ G♮ A♮",
      "2. F♯ major scale: left D♯ C♯; right E♯ F♯ G♯ A♯",
    ]
}

test "the first card sets its muffled pedals for the second" {
  tab = open_empty()
  type_line(tab, "C Cdim7")
  expect total(tab) == "3 moves"
  expect chart(tab)[0] == "1. C major: set D♯ C♮ B♯ | E♮ F♭ G♮ A♮; muffle D A"
}

test "a line with an unknown name adds nothing, stays in the field, and has that name quoted" {
  tab = open_harp()
  for (line, name) in [("Dm7 G7#9 Cm1", "G7#9"), ("Dm7 Cm1", "Cm1")] {
    type_line(tab, line)
    expect complaints(tab) == ["“{name}” isn't a chord that this page knows, so nothing was added."]
    expect tab.value("Progression") == line
  }

  type_line(tab, "| , |")
  expect complaints(tab) == [] and tab.value("Progression") == "| , |"
  expect chart(tab) == sample_chart
}

test "eight typed chords take 19 moves, and lack no note" {
  tab = open_empty()
  type_line(tab, "Cm7 F7 Bbmaj7 Ebmaj7 Am7b5 D7 Gm G7")
  expect kept(tab) == "Cm7, F7, B♭maj7, E♭maj7, Am7♭5, D7, Gm, G7"
  expect total(tab) == "19 moves" and tab.count(css(".lacks")) == 0
}

test "dashes that stand alone separate chords, and don't make them minor" {
  tab = open_empty()
  type_line(tab, each("C - F - G", "| C - | F -| G -"))
  expect kept(tab) == "C major, F major, G major" and total(tab) == "4 moves"

  type_line(tab, "- | -")
  expect complaints(tab) == []
  expect chart(tab) == [
    "1. C major: set D♮ C♮ B♯ | E♮ F♭ G♮ A♮; muffle D A",
    "2. F major: right E♯ F♮; muffle D G",
    "3. G major: left C♭ B♮; muffle E F A",
  ]
}

test "a lone dash may be of any length, and follow any name" {
  tab = open_empty()
  type_line(tab, "C - G - Am - F")
  expect kept(tab) == "C major, G major, Am, F major" and total(tab) == "6 moves"
  tab.click("Clear")
  type_line(tab, "Dm7 – G7 — Cmaj7")
  expect kept(tab) == "Dm7, G7, Cmaj7" and total(tab) == "5 moves"
  tab.click("Clear")
  type_line(tab, "G - C - D - Em")
  expect kept(tab) == "G major, C major, D major, Em"
}

test "any other dash is part of a name, as every dash is in the chord field" {
  tab = open_empty()
  type_line(tab, "C- F-7 G7")
  expect kept(tab) == "Cm, Fm7, G7" and total(tab) == "6 moves"
  tab.click("Clear")
  type_line(tab, "C whole-tone - C -7")
  expect kept(tab) == "C whole tone, Cm7"
  ask(tab, "C -")
  expect tuning_name(tab) == "Cm"
}

test "an unknown name is quoted with its own dashes, and without the lone ones" {
  tab = open_harp()
  for (line, name) in [("C - G7#9 - F", "G7#9"), ("C-F-G", "C-F-G")] {
    type_line(tab, line)
    expect complaints(tab) == ["“{name}” isn't a chord that this page knows, so nothing was added."]
    expect tab.value("Progression") == line
  }

  expect chart(tab) == sample_chart
}

test "a name whose flat or sharp is parted from its letter adds nothing, and is quoted" {
  set_time_limit(2m)
  tab = open_harp()
  whole = ["E(#9)", "D(♭13)", "G♮♭9", "G b9", "F #m"].map(name => (name, name))
  for (line, name) in [("Dm7 G(b9) Cm", "G(b9)"), ("D bm G A", "D bm")] + whole {
    type_line(tab, line)
    expect complaints(tab) == ["“{name}” isn't a chord that this page knows, so nothing was added."]
  }

  expect chart(tab) == sample_chart
}

test "anywhere else in a name, spaces and parentheses don't matter" {
  tab = open_empty()
  type_line(tab, "G7(b9) Am7(b5) Gb(9) G7 b9, d, bm, Bb major scale, C(9)")
  expect kept(tab) == "G7♭9, Am7♭5, G♭9, G7♭9, D major, Bm, B♭ major scale, C9"
}

test "a sketch plays on if a line is refused, and stops if one is added" {
  tab = open_harp()
  tab.click("Play")
  wait(500ms)
  type_line(tab, "C, H7")
  expect complaints(tab) == ["“H7” isn't a chord that this page knows, so nothing was added."]
  expect tab.is_visible("Stop")
  type_line(tab, "C")
  expect kept(tab) == "{sample_names}, C major" and tab.is_visible("Play")
}

// Transposing, as the page offers it.
import random
import test_tabs { css, wait }
import ../playing {
  Silent, all_natural, ask, chart, has_notice, kept, notices, open_empty, open_harp, open_with_line,
  pedals_shown, pinned, sample_chart, sample_names, total, type_line, undo, undo_count,
}
import ../rules/chords
import ../rules/progression
import ../rules/transposing { Direction }
import ../sound/speaker { Speaker }

with test_tabs, Speaker = Silent {}

const raised_chart: List<Text> = [
  "1. Gmaj7: set D♮ C♭ B♮ | E♮ F♯ G♮ A♯; muffle E A",
  "2. Em7: right F♭; muffle A",
  "3. C♯dim7: left D♭ C♯ B♭",
  "4. D6/9: left D♮ C♭ B♮; right G♭ A♮",
]

test "the sample goes up a semitone and is saved, with no notice and no move of the harp's pedals" {
  tab = open_harp()
  tab.click("Transpose up")
  wait(2s)
  expect total(tab) == "9 moves" and pedals_shown(tab) == all_natural
  expect notices(tab) == [] and chart(tab) == raised_chart
  tab.reload()
  expect chart(tab) == raised_chart
}

test "transposing stops the playing, the other button goes back, and Plan has nothing to change" {
  tab = open_harp()
  tab.click("Play")
  tab.click("Transpose down")
  expect tab.is_visible("Play")
  expect kept(tab) == "Fmaj7, Dm7, Bdim7, C6/9" and total(tab) == "10 moves"
  tab.click("Transpose up")
  expect kept(tab) == sample_names and total(tab) == "10 moves"
  tab.click("Plan")
  expect tab.is_visible("The sketch already has the best plan, so nothing changed.")
}

test "an empty sketch has neither button" {
  tab = open_harp()
  button = each("Transpose down", "Transpose up")
  expect tab.is_visible(button)
  tab.click("Clear")
  expect not tab.is_visible(button)
}

test "Enter alone steps through all twelve keys" {
  set_time_limit(2m)
  tab = open_with_line("Dm7 G7 Cmaj7")
  expect tab.count(css(".kept .muffle")) == 3
  tab.click("Transpose up")
  expect kept(tab) == "E♭m7, A♭7, D♭maj7" and total(tab) == "7 moves"
  expect tab.count(css(".kept .muffle")) == 0
  for moves in [5, 5, 6, 5, 7, 5, 6, 6, 4, 7, 5] {
    tab.press("enter")
    expect total(tab) == "{moves} moves" and tab.is_focused("Transpose up")
  }

  expect kept(tab) == "Dm7, G7, Cmaj7"
}

test "a typed line goes down a semitone" {
  set_time_limit(2m)
  tab = open_with_line("C Am F G")
  tab.click("Transpose down")
  expect total(tab) == "9 moves"
  expect chart(tab) == [
    "1. B major: set D♯ C♭ B♮ | E♭ F♯ G♭ A♭; muffle A",
    "2. G♯m: right G♯; muffle F",
    "3. E major: right E♮ F♭; muffle D",
    "4. F♯ major: left D♭ C♯ B♭; right F♯ G♭ A♯; muffle E",
  ]
}

test "a minor progression goes up to sharps, and comes back down to its flats" {
  tab = open_with_line("Cm Ab Eb Bb")
  tab.click("Transpose up")
  expect kept(tab) == "C♯m, A major, E major, B major" and total(tab) == "7 moves"
  tab.click("Transpose down")
  expect kept(tab) == "Cm, A♭ major, E♭ major, B♭ major" and total(tab) == "6 moves"
}

test "after all twelve keys, a progression has the names that it began with" {
  set_time_limit(2m)
  tab = open_with_line("Em C G D")
  for _ in 0..12 { tab.press_in("Transpose up", "enter") }
  expect kept(tab) == "Em, C major, G major, D major" and total(tab) == "6 moves"
}

test "the sample goes up and comes back with its own names" {
  tab = open_harp()
  for button in ["Transpose up", "Transpose down"] { tab.click(button) }
  expect kept(tab) == sample_names and total(tab) == "10 moves"
}

test "the roots get the fewest flats and sharps, or else the first is spelled from the list" {
  set_time_limit(2m)
  (line, names) = each(
    ("Gm Eb Bb F", "G♯m, E major, B major, F♯ major"),
    ("C Am F G", "D♭ major, B♭m, G♭ major, A♭ major"),
    ("C C#dim7 Dm7 Db7", "D♭ major, Ddim7, E♭m7, D7"),
  )

  tab = open_with_line(line)
  tab.click("Transpose up")
  expect kept(tab) == names
}

test "no card gets a double flat or sharp for its root" {
  set_time_limit(2m)
  (line, button, names, moves) = each(
    ("C Ab Bb", "Transpose up", "C♯ major, A major, B major", 8),
    ("G G#dim7 Am7", "Transpose down", "G♭ major, Gdim7, A♭m7", 9),
  )

  tab = open_with_line(line)
  tab.click(button)
  expect kept(tab) == names and total(tab) == "{moves} moves"
}

test "a card that was set by hand keeps the sketch in its key, until it's removed" {
  set_time_limit(2m)
  tab = open_harp()
  tab.click("Keep in sketch")
  before = chart(tab)
  tab.click("Transpose up")
  expect chart(tab) == before
  expect tab.is_visible(
    "Nothing was transposed, since card 5, C major scale, was set by hand and has no chord to move."
  )

  tab.click("Remove C major scale")
  tab.click("Transpose up")
  expect chart(tab) == raised_chart
}

test "a pinned card keeps the sketch in its key and playing, until it's unpinned" {
  tab = open_harp()
  for button in ["Pin Cdim7", "Play", "Transpose up"] { tab.click(button) }
  expect tab.is_visible(
    "Nothing was transposed, since card 3, Cdim7, is pinned and has to keep its pedals."
  )

  expect tab.is_visible("Stop") and tab.is_focused("Transpose up")
  expect chart(tab) == sample_chart and pinned(tab) == "Cdim7"
  for button in ["Pin Cdim7", "Transpose up"] { tab.click(button) }
  expect chart(tab) == raised_chart
}

test "the notice names the first card that can't be moved, and blames a pin only if it's the cause" {
  tab = open_harp()
  tab.click("Keep in sketch")
  (name, words) = each(
    ("E♭m7", "card 2, E♭m7, is pinned"),
    ("C major scale", "card 5, C major scale, was set by hand"),
  )

  tab.click("Pin {name}")
  tab.click("Transpose down")
  expect has_notice(tab, words)
}

test "transposing ends a removal's Undo, and a later removal can be undone" {
  tab = open_harp()
  tab.click("Remove E♭m7")
  expect has_notice(tab, "E♭m7 removed") and tab.is_visible("Undo")
  tab.click("Transpose up")
  expect notices(tab) == [] and not tab.is_visible("Undo")
  expect kept(tab) == "Gmaj7, C♯dim7, D6/9" and total(tab) == "9 moves"
  for button in ["Remove C♯dim7", "Undo"] { tab.click(button) }
  expect kept(tab) == "Gmaj7, C♯dim7, D6/9"
}

test "a transposition that's refused ends no Undo" {
  tab = open_harp()
  for button in ["Pin Cdim7", "Remove E♭m7", "Transpose up"] { tab.click(button) }
  expect has_notice(tab, "Nothing was transposed")
  undo(tab, "E♭m7 removed")
  expect kept(tab) == sample_names
}

test "undoing an earlier plan leaves the transposed cards as they are" {
  tab = open_harp()
  for button in ["Plan", "Transpose up"] { tab.click(button) }
  undo(tab, "Planned")
  expect chart(tab) == raised_chart
}

test "transposing takes away a removal's notice, and leaves a plan's" {
  set_time_limit(2m)
  tab = open_harp()
  for button in ["Plan", "Remove Cdim7", "Transpose up"] { tab.click(button) }
  expect notices(tab).size == 1 and has_notice(tab, "Planned")
  raised = chart(tab)
  expect raised == [
    "1. Gmaj7: set D♮ C♭ B♮ | E♮ F♯ G♮ A♮; muffle E A",
    "2. Em7: right F♭; muffle A",
    "3. D6/9: right G♭",
  ]

  undo(tab, "Planned")
  expect chart(tab) == raised
}

test "back in its own key, a plan can still be undone, though the chords are spelled another way" {
  set_time_limit(2m)
  tab = open_empty()
  for name in ["F#maj7", "D#m7", "B#dim7", "C#6/9"] {
    ask(tab, name, then_wait: 0s)
    tab.press("escape")
    tab.click("Keep in sketch")
  }

  expect kept(tab) == "F♯maj7, D♯m7, B♯dim7, C♯6/9"
  before = tab.texts(css(".kept .moves"))
  for button in ["Plan", "Transpose up", "Transpose down"] { tab.click(button) }
  undo(tab, "Planned")
  expect kept(tab) == sample_names
  expect total(tab) == "11 moves" and tab.texts(css(".kept .moves")) == before
}

test "two tabs transpose the same sketch, and each respects the other's pins and stops its playing" {
  (first, second) = (open_harp(), open_harp())
  second.click("Play")
  first.click("Transpose up")
  expect second.is_visible("Play")
  second.click("Transpose up")
  second.click("Pin Fm7")
  first.click("Transpose down")
  expect kept(first) == "A♭maj7, Fm7, Ddim7, E♭6/9" and chart(second) == chart(first)
  expect has_notice(first, "card 2, Fm7, is pinned")
}

// Every card is typed on the sketch's present root, so one from another key would stand out.
test "however two tabs mix removals, Undo and transposing, the sketch stays in one key" {
  set_time_limit(3m)
  var dice = random.new(each(0..4)), pitch = 0
  tabs = [open_with_line("Cm C7 C6 C9"), open_harp()]
  tabs[0].reload()

  // How many removals each tab has made since the last transposition, and not undone.
  var pending = [0, 0]
  for _ in 0..24 {
    turn = dice.below(2)
    tab = tabs[turn]
    choice = dice.below(8)
    if kept(tab) == "" or choice == 0 {
      type_line(tab, "{chords.roots[pitch].label()}m7")
    } else if choice <= 3 {
      tab.press_in(if choice == 1 { "Clear" } else { css(".cards li:last-child .remove") }, "enter")
      pending[turn] += 1
    } else if choice <= 5 and pending[turn] > 0 {
      undo(tab, "Undo")
      pending[turn] -= 1
    } else {
      direction = Direction.all[dice.below(2)]
      tab.press_in("Transpose {direction.name}", "enter")
      pitch = (pitch + direction.semitones).floor_mod(12)
      pending = [0, 0]
    }

    for at, either in tabs {
      expect undo_count(either) == pending[at]
      expect progression.read(kept(either)).all(chord => chord.root.pitch_class() == pitch)
    }
  }
}

test "Undo brings nothing into a sketch that another tab transposed while this one was frozen" {
  (tab, other) = (open_harp(), open_harp(browser: "another"))
  for either in [tab, other] { either.click("Remove E♭m7") }
  other.click("Transpose up")
  tab.store(:unsent, "sketch", other.stored(:unsent, "sketch"), is_heard: false)
  undo(tab, "E♭m7 removed")
  expect kept(tab) == "Gmaj7, C♯dim7, D6/9"
}

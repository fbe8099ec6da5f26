import test_tabs { css }
import ../playing { Silent, ask, chart, open_harp, sample_chart, total, type_line }
import ../sound/speaker { Speaker }

with test_tabs, Speaker = Silent {}

test "the chart has a line for each card as it stands" {
  tab = open_harp()
  expect chart(tab) == sample_chart
  tab.click("Clear")
  for name in ["C", "Cmaj7"] {
    ask(tab, name)
    tab.click("Keep in sketch")
  }

  expect chart(tab) == [
    "1. C major: set D♮ C♮ B♯ | E♮ F♭ G♮ A♮; muffle D A",
    "2. Cmaj7: no change; muffle D A; lacks B",
  ]
}

test "an empty sketch has no chart" {
  tab = open_harp()
  expect tab.is_visible("Chart")
  tab.click("Clear")
  expect not tab.is_visible("Chart")
}

test "a screen reader calls the chart a chart" {
  tab = open_harp()
  tab.click("Chart")
  expect tab.name_of(css(".chart button", text: "Copy")) == "Copy chart"
  expect tab.name_of(css(".chart [role=group]")) == "Pedal chart"
}

// This is README.md's example, which asks for G first. That makes no difference to the charts.
test "a typed progression gets its chart, and another a semitone down" {
  set_time_limit(2m)
  tab = open_harp()
  if each(false, true) { ask(tab, "G") }
  tab.click("Clear")
  type_line(tab, "Em7 A7 Dmaj7 Bm7")
  expect total(tab) == "6 moves"
  expect chart(tab) == [
    "1. Em7: set D♮ C♭ B♮ | E♮ F♭ G♮ A♮; muffle A",
    "2. A7: left D♭ C♯; muffle B",
    "3. Dmaj7: left D♮; right F♯ G♭; muffle E B",
    "4. Bm7: left C♭; muffle E",
  ]

  tab.click("Transpose down")
  expect total(tab) == "9 moves"
  expect chart(tab) == [
    "1. E♭m7: set D♯ C♯ B♭ | E♭ F♯ G♭ A♯",
    "2. A♭7: left C♮ B♯; right A♭",
    "3. D♭maj7: left D♭; right E♯ F♮ G♯",
    "4. B♭m7: left C♯ B♭",
  ]
}

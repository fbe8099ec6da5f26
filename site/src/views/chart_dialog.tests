import test_tabs { css }
import ../playing { Silent, ask, chart, open_harp, sample_chart }
import ../sound/speaker { Speaker }

with test_tabs, Speaker = Silent {}

test "the chart has a line for each card as it stands" {
  tab = open_harp()
  expect chart(tab) == sample_chart
  tab.click("Clear")
  for name in ["C", "Cmaj7"] {
    ask(tab, name)
    tab.click("Keep in sketch")
  }

  expect chart(tab) == [
    "1. C major: set D♮ C♮ B♯ | E♮ F♭ G♮ A♮; muffle D A",
    "2. Cmaj7: no change; muffle D A; lacks B",
  ]
}

test "an empty sketch has no chart" {
  tab = open_harp()
  expect tab.is_visible("Chart")
  tab.click("Clear")
  expect not tab.is_visible("Chart")
}

test "a screen reader calls the chart a chart" {
  tab = open_harp()
  tab.click("Chart")
  expect tab.name_of(css(".chart button", text: "Copy")) == "Copy chart"
  expect tab.name_of(css(".chart [role=group]")) == "Pedal chart"
}

// Planning, as the page offers it.
import test_tabs { BrowserTab, css, wait }
import ../playing {
  Silent, all_natural, ask, chart, has_notice, kept, open_empty, open_harp, pedals_shown, pinned,
  sample_chart, sample_names, total, undo,
}
import ../sound/speaker { Speaker }

with test_tabs, Speaker = Silent {}

const no_change = "The sketch already has the best plan, so nothing changed."

fn diagram_of(tab: BrowserTab, number: Int) -> Text {
  tab.name_of(css(".cards li:nth-child({number}) .diagram")).replace("Pedal diagram: ", "")
}

test "Plan saves the sample a move, then has nothing to change, and can be undone" {
  tab = open_harp()
  tab.click("Plan")
  expect tab.is_visible("Planned: 11 moves before, 10 now") and total(tab) == "10 moves"
  expect diagram_of(tab, 1) == "D♭ C♯ B♭ E♯ F♯ G♭ A♯"
  planned = chart(tab)
  tab.click("Plan")
  expect tab.is_visible(no_change) and chart(tab) == planned
  tab.click("Undo")
  expect chart(tab) == sample_chart and total(tab) == "11 moves"
  wait(2s)
  expect pedals_shown(tab) == all_natural
}

test "Plan leaves a pinned card as it is, and spends a move to complete it once it's unpinned" {
  set_time_limit(2m)
  tab = open_empty()
  for name in ["C", "Cmaj7"] {
    ask(tab, name)
    tab.click("Keep in sketch")
  }

  tab.click("Pin Cmaj7")
  tab.reload()
  tab.click("Plan")
  expect pinned(tab) == "Cmaj7" and tab.is_visible(no_change) and tab.is_visible("lacks B")
  expect chart(tab)[1] == "2. Cmaj7: no change; muffle D A; lacks B"
  tab.click("Pin Cmaj7")
  tab.click("Plan")
  expect tab.is_visible("Planned: 0 moves before, 1 now") and not tab.is_visible("lacks B")
  expect chart(tab)[1] == "2. Cmaj7: left B♮; muffle D A"
}

test "a removal can be undone after a plan, and then so can the plan" {
  tab = open_harp()
  tab.click("Remove E♭m7")
  tab.click("Plan")
  expect tab.is_visible("Planned: 11 moves before, 10 now")
  undo(tab, "E♭m7 removed")
  expect kept(tab) == sample_names and diagram_of(tab, 1).contains("F♯")
  undo(tab, "Planned")
  expect chart(tab) == sample_chart
}

test "undoing a plan keeps every other edit, and the pedals of a card that's been pinned since" {
  set_time_limit(2m)
  tab = open_harp()
  tab.click("Plan")
  is_pinned = each(true, false)
  if is_pinned { tab.click("Pin G♭maj7") }
  tab.click("Remove Cdim7")
  tab.press_in("Keep in sketch", "enter")
  for key in ["space", "right", "space"] { tab.press_in("Move G♭maj7", key) }
  undo(tab, "Planned")
  expect kept(tab) == "E♭m7, G♭maj7, D♭6/9, C major scale"
  expect diagram_of(tab, 2)
    == if is_pinned { "D♭ C♯ B♭ E♯ F♯ G♭ A♯" } else { "D♭ C♯ B♭ E♯ F G♭ A♯" }
}

test "undoing an older plan gives back its pedals, though a later plan has changed them" {
  set_time_limit(2m)
  tab = open_harp()
  for button in ["Plan", "Remove E♭m7", "Remove Cdim7", "Plan"] { tab.click(button) }
  expect has_notice(tab, "Planned: 5 moves before, 2 now")
  undo(tab, "Planned: 11 moves before, 10 now")
  expect chart(tab)
    == ["1. G♭maj7: set D♭ C♯ B♭ | E♯ F♮ G♭ A♯", "2. D♭6/9: left D♯; right E♭ G♯ A♭"]
}

test "undoing a plan keeps what another tab has done since" {
  (first, second) = (open_harp(), open_harp())
  first.click("Plan")
  expect total(second) == "10 moves"
  second.click("Remove D♭6/9")
  second.click("Pin Cdim7")
  first.click("Undo")
  expect chart(second) == sample_chart[..3] and pinned(first) == "Cdim7"
}

test "a Plan that changes nothing lets the sketch play on" {
  tab = open_harp()
  for button in ["Plan", "Play", "Plan"] { tab.click(button) }
  expect tab.is_visible(no_change) and tab.is_visible("Stop")
}

test "an empty sketch has no Plan" {
  tab = open_empty()
  expect not tab.is_visible("Plan")
}

import test_tabs { BrowserTab, TabStorageArea, css, wait }
import ../playing {
  Silent, kept, lower_frame_rate, marked, open_harp, pedals_shown, pinned, sample_names,
  tuning_name, verdict,
}
import ../sound/speaker { Speaker }

with test_tabs, Speaker = Silent {}

// Saved text is written out by hand here, so these tests also pin its format.
fn saved_text(cards: [Text], next_id: Int) -> Text {
  `{"cards":[` + cards.join(",") + `],"next_id":` + "{next_id}}"
}

// All but the F pedal are natural. `kind` is that of a chord on C.
fn saved_card(id: Int, f_pedal: Str, kind: Str = "") -> Text {
  notches = `["natural","natural","natural","` + f_pedal + `","natural","natural","natural"]`
  chord = if kind == "" {
    "null"
  } else {
    `{"root":{"letter":"c","notch":"natural"},"kind":"` + kind + `"}`
  }

  `{"id":` + "{id}" + `,"tuning":{"setting":{"notches":` + notches + `},"chord":` + chord + "}}"
}

fn open_with(text: Str, area: TabStorageArea = :unsent) -> BrowserTab {
  tab = open_harp()
  tab.store(area, "sketch", text)
  tab.reload()
  lower_frame_rate(tab)
  tab
}

test "a sketch that can't be read gives way to the sample, and its text is set aside" {
  whole = saved_text([saved_card(0, "sharp")], 1)
  damaged = each(
    whole.first_bytes(60),
    Text("[]"),
    whole.replace(`"sharp"`, `"double_sharp"`),
    whole.replace(`"sharp",`, ""),
    saved_text([saved_card(0, "sharp", kind: "mystic")], 1),
  )

  tab = open_with(damaged)
  expect kept(tab) == sample_names and tab.stored(:unsent, "sketch") == damaged
  tab.click("Keep in sketch")
  expect kept(tab) == "{sample_names}, C major scale"
  expect tab.stored(:unsent, "sketch.unread") == damaged
}

test "a sketch with damaged ids keeps its cards, and each one answers for itself" {
  set_time_limit(2m)
  (second_id, next_id) = each((0, 1), (1, 1), (1, -1), (1, Int.max_value()))
  tab = open_with(saved_text([saved_card(0, "natural"), saved_card(second_id, "sharp")], next_id))
  tab.press("e")
  tab.click("Keep in sketch")
  expect kept(tab) == "C major scale, G major scale, F major scale"

  tab.click(css(".kept", showing: "G major scale"))
  wait(500ms)
  expect pedals_shown(tab) == "D♮ C♮ B♮ E♮ F♯ G♮ A♮"
  tab.click("Remove G major scale")
  tab.reload()
  expect kept(tab) == "C major scale, F major scale"
}

test "a card whose pedals don't suit its chord keeps the pedals, and loses the name" {
  tab = open_with(saved_text([saved_card(0, "sharp", kind: "diminished_7")], 1))
  tab.press("1")
  wait(500ms)

  // It would be false to say that no setting fits Cdim7.
  expect verdict(tab) == "It takes 1 pedal move." and marked(tab) == ""
  expect tuning_name(tab) == "G major scale" and kept(tab) == "G major scale"
}

test "damage that comes while the page is open is mended too" {
  tab = open_harp()
  tab.click("Play")
  tab.store(:unsent, "sketch", saved_text([saved_card(3, "natural"), saved_card(3, "sharp")], 0))
  expect tab.is_visible("Play")
  tab.click("Remove C major scale")
  expect kept(tab) == "G major scale"
}

test "a sketch that an earlier release saved is carried over, and its own copy is left alone" {
  old_text = saved_text([saved_card(0, "sharp")], 1)
  tab = open_with(old_text, area: :local)
  expect kept(tab) == "G major scale"
  tab.click("Keep in sketch")
  tab.reload()
  expect kept(tab) == "G major scale, C major scale"
  tab.click("Clear")
  tab.reload()
  expect kept(tab) == "" and tab.stored(:local, "sketch") == old_text
}

test "the page says so when the sketch that it shows isn't the one that was saved" {
  notice = "Your saved sketch couldn't be read, so this one stands in for it."
  tab = open_with("[]", area: each(TabStorageArea.unsent, TabStorageArea.local))
  expect tab.is_visible(notice)
  tab.click("Keep in sketch")
  expect not tab.is_visible(notice)
}

test "an older sketch opens unpinned, and mending a sketch keeps its pins" {
  with_pin = saved_card(0, "sharp").replace(`"tuning"`, `"is_pinned":true,"tuning"`)
  tab = open_with(saved_text([saved_card(0, "natural"), with_pin], 1))
  expect kept(tab) == "C major scale, G major scale" and pinned(tab) == "G major scale"
}

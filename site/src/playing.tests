// What the page tests share: a speaker that only listens, and ways to open, play and read the page.
import test_tabs { BoundingBox, BrowserTab, css, open_blank_tab, open_tab, wait }
import ./rules/strings { StringNumber }
import ./sound/speaker { Speaker }

// What a first visit shows.
pub const all_natural = "D♮ C♮ B♮ E♮ F♮ G♮ A♮"
pub const sample_names = "G♭maj7, E♭m7, Cdim7, D♭6/9"

pub const sample_chart: List<Text> = [
  "1. G♭maj7: set D♭ C♯ B♭ | E♯ F♮ G♭ A♯",
  "2. E♭m7: right E♭ F♯",
  "3. Cdim7: left D♯ C♮ B♯; right A♮",
  "4. D♭6/9: left C♯ B♭; right F♮ G♯ A♭",
]

pub data Silent {}

pub Silent is Speaker {
  fn pluck(self, _string: StringNumber, _pitch: Int, _strength: F64, _delay: F64) {}
  fn retune(self, _string: StringNumber, _pitch: Int) {}
  fn damp(self, _string: StringNumber) {}
  fn ask_for_sound(self) {}
}

// The pitches of all the notes so far.
pub fn heard() -> List<Int> { Speaker.pluck.calls.map(call => call.args.pitch) }

pub fn harp() -> Text { css("#strings") }

// Every string passes this height. Middle C is at 388 across, and its neighbors are 12 apart.
pub fn point(tab: BrowserTab, x: F64) { tab.point_at(harp(), x, 250.0) }

pub fn sweep(tab: BrowserTab, from: F64, to: F64) {
  point(tab, from)
  tab.pointer_down()
  point(tab, to)
  tab.pointer_up()
}

pub fn sweep_middle_octave(tab: BrowserTab) { sweep(tab, 385.0, 464.0) }

pub fn ringing(tab: BrowserTab) -> Text { tab.texts(css(".string.ringing")).join(" ") }

pub fn pedals_shown(tab: BrowserTab) -> Text { tab.texts(css(".tread")).join(" ") }

pub fn verdict(tab: BrowserTab) -> Text { tab.texts(css("#verdict"))[0] }

pub fn tuning_name(tab: BrowserTab) -> Text { tab.texts(css("#tuning-name"))[0] }

pub fn marked(tab: BrowserTab) -> Text { tab.texts(css(".string:has(.mark)")).join("") }

pub fn kept(tab: BrowserTab) -> Text { tab.texts(css(".kept .name")).join(", ") }

pub fn pinned(tab: BrowserTab) -> Text {
  tab.texts(css(".cards li:has(.pin[aria-pressed=true]) .name")).join(", ")
}

pub fn total(tab: BrowserTab) -> Text { tab.texts(css(".total")).join("") }

// The strings are drawn only twice a second, which makes a long wait quicker.
pub fn lower_frame_rate(tab: BrowserTab) { tab.set_frame_rate(2) }

// Tabs share their sketch, unless they name different browsers.
pub fn open_harp(browser: Str = "tab") -> BrowserTab {
  tab = open_tab("/", browser: browser)
  lower_frame_rate(tab)
  tab
}

pub fn open_touch_screen(width: Int, height: Int) -> BrowserTab {
  tab = open_blank_tab()
  tab.add_touch_screen()
  tab.resize(width, height)
  tab.visit("/")
  lower_frame_rate(tab)
  tab
}

pub fn open_empty() -> BrowserTab {
  tab = open_harp()
  tab.click("Clear")
  tab
}

pub fn open_with_line(line: Str) -> BrowserTab {
  tab = open_empty()
  type_line(tab, line)
  tab
}

pub fn ask(tab: BrowserTab, name: Str, then_wait: Duration = 4s) {
  tab.type("Chord name", name)
  tab.press("enter")
  wait(then_wait)
}

// The words of each notice, and of its buttons.
pub fn notices(tab: BrowserTab) -> List<Text> { tab.texts(css(".toast")) }

pub fn has_notice(tab: BrowserTab, words: Str) -> Bool {
  notices(tab).any(notice => notice.contains(words))
}

// The box that all of the notices are in.
pub fn notices_box(tab: BrowserTab) -> BoundingBox { tab.bounding_box(css(".toasts")) }

pub fn undo_count(tab: BrowserTab) -> Int { tab.count(css(".toast button", text: "Undo")) }

// Presses Undo on the first notice that has these words.
pub fn undo(tab: BrowserTab, words: Str) {
  place =
    notices(tab).find_where(notice => notice.contains(words)) else panic("no notice says that")
  tab.press_in(css(".toast:nth-of-type({place + 1}) button", text: "Undo"), "enter")
}

// The chart's lines, as its button copies them. The dialog has to show the same.
pub fn chart(tab: BrowserTab) -> List<Text> {
  tab.press_in("Chart", "enter")
  tab.press_in("Copy chart", "enter")
  lines = (tab.copied() else "").lines().map(line => Text(line))
  expect tab.texts(css(".chart pre")) == [lines.join(" ")]
  tab.press("escape")
  lines
}

pub fn type_line(tab: BrowserTab, line: Str) {
  tab.type("Progression", line)
  tab.press("enter")
}

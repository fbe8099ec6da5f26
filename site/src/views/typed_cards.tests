// Where the page has scrolled to once a line has been typed.
import random
import test_tabs { BoundingBox, BrowserTab, css, wait }
import ../playing {
  Silent, all_natural, kept, notices, notices_box, open_harp, pedals_shown, type_line,
}
import ../sound/speaker { Speaker }

with test_tabs, Speaker = Silent {}

fn is_between(box: BoundingBox, top: F64, bottom: F64) -> Bool {
  top <= box.y and box.y + box.height <= bottom
}

test "typed cards come into view beside the whole harp, and the keyboard stays in the field" {
  set_time_limit(2m)
  tab = open_harp()
  (width, height) = each((1280, 720), (1366, 650))
  tab.resize(width, height)
  tab.click("Keep in sketch")
  type_line(tab, "Dm7 G7 Cmaj7")

  cards = tab.bounding_boxes(css(".cards li"))
  expect cards.size == 8 and cards[5..].all(card => is_between(card, 0.0, F64(height)))
  expect is_between(tab.bounding_box(css(".instrument")), 0.0, F64(height))

  for key in ["A", "m", "enter"] { tab.press(key) }
  wait(2s)
  expect kept(tab).ends_with("C major scale, Dm7, G7, Cmaj7, Am")
  expect pedals_shown(tab) == all_natural
}

fn page_top(tab: BrowserTab) -> F64 { tab.bounding_box(css("main")).y }

// A card that's under a notice isn't in view.
fn top_of_view(tab: BrowserTab) -> F64 {
  if notices(tab).is_empty() { return 0.0 }
  box = notices_box(tab)
  is_beside = box.x + box.width <= tab.bounding_box(css(".cards")).x
  if is_beside { 0.0 } else { box.y + box.height }
}

// Types a line of this many chords, whose cards differ in height.
fn expect_line_to_show(tab: BrowserTab, count: Size, height: F64) {
  names = ["Dm7", "C", "F# harmonic minor", "G7", "Bb13", "Am", "Ebdim7"]
  tab.type("Progression", List.filled_by(count, i => names[i % names.size]).join(" "))
  earlier = tab.count(css(".cards li"))
  top_before = page_top(tab)
  tab.press("enter")

  added = tab.bounding_boxes(css(".cards li"))[earlier..]
  top = top_of_view(tab)
  expect added.size == count and tab.is_focused("Progression")
  expect is_between(added[0], top, height)

  // The page scrolls by whole pixels, so a card needs one to spare.
  fitting = added.filter(card => card.y + card.height - added[0].y <= height - top - 1.0)
  expect fitting.all(card => is_between(card, top, height))

  scrolled = top_before - page_top(tab)
  if added.all(card => is_between(card, top - scrolled, height - scrolled)) {
    expect scrolled == 0.0
  }
}

test "in any window, a line's first card shows with all that fit, and no scroll is needless" {
  set_time_limit(2m)
  (width, height) = each((1280, 720), (1366, 650), (1920, 1080), (800, 400), (390, 800))
  var dice = random.new(width)
  tab = open_harp()
  tab.resize(width, height)
  for most in [1, 3, 3, 12, 12, 60] { expect_line_to_show(tab, 1 + dice.below(most), F64(height)) }

  // Clear leaves a notice, and no window has room for 60 cards.
  tab.click("Clear")
  for count in [2, 60, 1] { expect_line_to_show(tab, count, F64(height)) }
  expect notices(tab).size == 1
}

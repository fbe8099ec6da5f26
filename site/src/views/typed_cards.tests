// Where the page has scrolled to once a line has been typed.
import test_tabs { BoundingBox, css, wait }
import ../playing { Silent, kept, open_harp, pedals_shown, type_line }
import ../sound/speaker { Speaker }

with test_tabs, Speaker = Silent {}

fn is_between(box: BoundingBox, top: F64, bottom: F64) -> Bool {
  top <= box.y and box.y + box.height <= bottom
}

test "typed cards come into view beside the whole harp, and the keyboard stays in the field" {
  set_time_limit(2m)
  tab = open_harp()
  (width, height) = each((1280, 720), (1366, 650))
  tab.resize(width, height)
  tab.click("Keep in sketch")
  type_line(tab, "Dm7 G7 Cmaj7")

  cards = tab.bounding_boxes(css(".cards li"))
  expect cards.size == 8 and cards[5..].all(card => is_between(card, 0.0, F64(height)))
  expect is_between(tab.bounding_box(css(".instrument")), 0.0, F64(height))

  for key in ["A", "m", "enter"] { tab.press(key) }
  wait(2s)
  expect kept(tab).ends_with("C major scale, Dm7, G7, Cmaj7, Am")
  expect pedals_shown(tab) == "D♮ C♮ B♮ E♮ F♮ G♮ A♮"
}

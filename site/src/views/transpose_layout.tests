// Where the sketch's buttons are, as it goes through the keys.
import test_tabs { BoundingBox, BrowserTab, css }
import ../playing { Silent, open_harp, open_touch_screen, total, type_line }
import ../sound/speaker { Speaker }

with test_tabs, Speaker = Silent {}

fn button_boxes(tab: BrowserTab) -> List<BoundingBox> { tab.bounding_boxes(css(".buttons button")) }

test "at 1280 by 720, both buttons and the sample's cards show without scrolling" {
  set_time_limit(2m)
  tab = open_harp()
  tab.resize(1280, 720)
  boxes = ["Transpose down", "Transpose up"].map(name => tab.bounding_box(name))
    + tab.bounding_boxes(css(".cards li"))
  expect boxes.size == 6
  expect boxes.all(box => box.y + box.height <= 720.0 and box.x + box.width <= 1280.0)
}

test "on a phone, all of the sketch's buttons fit, and the page doesn't scroll sideways" {
  set_time_limit(2m)
  tab = if each(true, false) { open_touch_screen(390, 800) } else { open_harp() }
  for width in [390, 360, 320] {
    tab.resize(width, 800)
    field = tab.bounding_box("Progression")
    boxes = button_boxes(tab)
    expect boxes.size == 6 and not tab.overflows_horizontally(css("html"))
    expect boxes.all(box => field.x <= box.x and box.x + box.width <= field.x + field.width)
    expect not tab.overflows_horizontally(css(".buttons button"))
  }
}

// Each step adds under 7 pixels to the panel, and a digit is wider than that. The second tab does
// the pressing, so that the first isn't scrolled.
test "at any width, the buttons stay where they are as the total loses a digit" {
  set_time_limit(2m)
  (first, second) = (open_harp(), open_harp())
  var before = List<List<BoundingBox>>()
  widths = List.filled_by(21, step => 980 + step * 15)
  for width in widths {
    first.resize(width, 800)
    before.push(button_boxes(first))
  }

  expect total(first) == "11 moves"
  second.click("Transpose up")
  expect total(first) == "9 moves"
  for step, width in widths {
    first.resize(width, 800)
    expect button_boxes(first) == before[step]
  }
}

test "at the foot of the page, the buttons stay where they are as the cards change in height" {
  set_time_limit(2m)
  (width, height) = each((1280, 720), (360, 800))
  tab = open_harp()
  tab.resize(width, height)
  type_line(tab, "Dsus2, G whole tone, C major scale")
  tab.focus("Transpose up")
  var heights = List<F64>()
  for _ in 0..12 {
    tab.scroll_by("Transpose up", 0.0, 2000.0)
    before = button_boxes(tab)
    tab.press("enter")
    heights.push(tab.bounding_box(css(".cards li:last-child")).height)
    expect button_boxes(tab) == before and tab.is_focused("Transpose up")
  }

  expect heights.min() != heights.max()

  // The room that was kept for taller cards is given back.
  tab.click("Clear")
  cleared = tab.bounding_box(css("#sketch")).height
  tab.reload()
  expect tab.bounding_box(css("#sketch")).height == cleared
}

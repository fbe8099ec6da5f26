import test_tabs { BrowserTab, css }
import ../playing { Silent, ask, open_harp }
import ../sound/speaker { Speaker }

with test_tabs, Speaker = Silent {}

fn is_at(tab: BrowserTab, note: Str, degrees: Int) -> Bool {
  style = tab.attribute(css(".bead", text: note), "style") else ""
  style.replace(" ", "").contains("--angle:{degrees}deg")
}

test "the wheel counts the notes that sound, and puts those that are doubled side by side" {
  tab = open_harp()
  expect tab.texts(css(".wheel > text")) == ["7 notes", "none doubled"]
  ask(tab, "Cdim7")
  expect tab.texts(css(".wheel > text")) == ["4 notes", "3 doubled"]
  expect tab.attribute(css(".wheel polygon"), "points") == "0,-104 104,0 0,104 -104,0"
  expect is_at(tab, "B♯", 351) and is_at(tab, "C", 9) and is_at(tab, "A", 270)
}

test "muffled strings aren't counted" {
  tab = open_harp()
  ask(tab, "C")
  expect tab.texts(css(".wheel > text")) == ["3 notes", "2 doubled"]
  expect tab.texts(css(".bead.muffled")) == ["D", "A"]
  tab.click("Muffle them")
  expect tab.texts(css(".wheel > text")) == ["5 notes", "2 doubled"]
}

import test_tabs { BrowserTab, css, wait }
import ../playing { Silent, ask, open_harp, pedals_shown }
import ../sound/speaker { Speaker }

with test_tabs, Speaker = Silent {}

fn underfoot(tab: BrowserTab) -> List<Text> { tab.texts(css(".slot:has(.shoe.down) .tread")) }

test "each foot's moves are listed in order, under its own pedals" {
  tab = open_harp()
  tab.press("n")
  ask(tab, "Cdim7")
  expect tab.texts(css(".left .instruction")) == ["1 ♮→♯", "stays", "2 ♮→♯"]
  expect tab.texts(css(".right .instruction")) == ["1 ♮→♭", "2 ♮→♯", "3 ♯→♭", "stays"]
  ask(tab, "Cm7")
  expect tab.texts(css(".right .instruction")) == ["stays", "muffle", "1 ♭→♮", "2 ♮→♯"]
}

test "the feet take the steps one at a time, and can take them again" {
  tab = open_harp()
  expect tab.is_disabled("Replay footwork")
  for button in ["E♭dim7", "Replay footwork"] {
    tab.click(button)
    expect pedals_shown(tab) == "D♮ C♮ B♮ E♮ F♮ G♮ A♮"
    wait(270ms)
    expect underfoot(tab) == ["D♯", "E♭"]
    wait(370ms)
    expect underfoot(tab) == ["B♯", "F♯"]
    wait(370ms)
    expect underfoot(tab) == ["G♭"]
    wait(370ms)
    expect underfoot(tab) == []
  }
}

test "the diagram has flats above the line and sharps below it" {
  tab = open_harp()
  tab.press("q")
  tab.press("b")
  tops = [1, 2, 3, 4, 5, 6, 7].map(
    n => tab.attribute(css(".printed rect:nth-of-type({n})"), "y") else ""
  )
  expect tops.join(" ") == "-14 -6 -6 -6 2 -6 -6"
}

import test_tabs { BrowserTab, css, wait }
import ../playing { Silent, all_natural, ask, open_harp, pedals_shown, verdict }
import ../sound/speaker { Speaker }

with test_tabs, Speaker = Silent {}

fn underfoot(tab: BrowserTab) -> List<Text> { tab.texts(css(".slot:has(.shoe.down) .tread")) }

test "each foot's moves are listed in order, under its own pedals" {
  tab = open_harp()
  tab.press("n")
  ask(tab, "Cdim7")
  expect tab.texts(css(".left .instruction")) == ["1 ♮→♯", "stays", "2 ♮→♯"]
  expect tab.texts(css(".right .instruction")) == ["1 ♮→♭", "2 ♮→♯", "3 ♯→♭", "stays"]
  ask(tab, "Cm7")
  expect tab.texts(css(".right .instruction")) == ["stays", "muffle", "1 ♭→♮", "2 ♮→♯"]
}

test "the feet take the steps one at a time, and can take them again" {
  tab = open_harp()
  expect tab.is_disabled("Replay footwork")
  for button in ["E♭dim7", "Replay footwork"] {
    tab.click(button)
    expect pedals_shown(tab) == all_natural
    wait(270ms)
    expect underfoot(tab) == ["D♯", "E♭"]
    wait(370ms)
    expect underfoot(tab) == ["B♯", "F♯"]
    wait(370ms)
    expect underfoot(tab) == ["G♭"]
    wait(370ms)
    expect underfoot(tab) == []
  }
}

test "the diagram has flats above the line and sharps below it" {
  tab = open_harp()
  tab.press("q")
  tab.press("b")
  tops = [1, 2, 3, 4, 5, 6, 7].map(
    n => tab.attribute(css(".printed rect:nth-of-type({n})"), "y") else ""
  )
  expect tops.join(" ") == "-14 -6 -6 -6 2 -6 -6"
}

test "the other settings are listed from the fewest moves up, and one can be taken" {
  tab = open_harp()
  ask(tab, "B7")
  ask(tab, "B9")
  tab.click("4 settings")
  expect tab.texts(css("dialog .notes"))
    == ["D♯ C♭ B E♭ F♯ G♭ A", "D♭ C♭ B E♭ F♯ G♭ A", "D♯ C♯ B E♭ F♯ G♭ A", "D♭ C♯ B E♭ F♯ G♭ A"]
  expect tab.texts(css("dialog small")) == ["0 moves, lacks C♯", "1 move", "1 move", "2 moves"]

  tab.click(css("dialog li:last-child button"))
  wait(1s)
  expect pedals_shown(tab) == "D♭ C♯ B♮ E♭ F♯ G♭ A♮" and tab.count(css("dialog")) == 0
  expect verdict(tab) == "Every string belongs to B9. It takes 2 pedal moves."
}

test "a chord that lacks a note can be filled out" {
  tab = open_harp()
  ask(tab, "B7")
  ask(tab, "B9")
  tab.click("Add C♯")
  expect verdict(tab) == "Every string belongs to B9. It takes 1 pedal move."
  expect not tab.is_visible("Add C♯")
}

test "another setting's moves are counted from where the pedals were before the chord" {
  tab = open_harp()
  tab.click("E♭9")
  wait(2s)
  tab.click("4 settings")
  tab.click(css("dialog button", showing: "D♯ C♯ B♭ E♭ F G A♯"))
  expect verdict(tab) == "Every string belongs to E♭9. It takes 5 pedal moves."
}

test "the keyboard can reach every tooltip" {
  tab = open_harp()
  ask(tab, "F# major scale", then_wait: 0s)
  expect tab.count(css("[data-tip]")) == 14
  expect tab.count(css(`[data-tip]:not(button, [tabindex="0"])`)) == 0
}

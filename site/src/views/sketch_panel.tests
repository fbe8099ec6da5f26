import random
import test_tabs { css, wait }
import ../playing {
  Silent, all_natural, ask, heard, kept, marked, notices, notices_box, open_empty, open_harp,
  pedals_shown, pinned, sample_names, total, tuning_name, type_line, undo, undo_count,
}
import ../sound/speaker { Speaker }

with test_tabs, Speaker = Silent {}

fn pitch_classes(pitches: [Int]) -> List<Int> {
  List.filled_by(12, i => i).filter(i => pitches.any(pitch => pitch % 12 == i))
}

test "the sample sketch plays each of its chords in turn" {
  tab = open_harp()
  expect kept(tab) == sample_names
  expect tab.texts(css(".kept .moves")) == ["start", "2 moves", "4 moves", "5 moves"]
  tab.click("Play")
  expect tab.is_visible("Stop")
  wait(15s)
  expect heard().size == 160 and tab.is_visible("Play")
  expect pitch_classes(heard()[..40]) == [1, 5, 6, 10]
  expect pitch_classes(heard()[40..80]) == [1, 3, 6, 10]
  expect pitch_classes(heard()[80..120]) == [0, 3, 6, 9]
  expect pitch_classes(heard()[120..]) == [1, 3, 5, 8, 10]
}

test "a kept tuning outlasts a reload, and its key brings back its pedals and its marks" {
  tab = open_harp()
  ask(tab, "C", then_wait: 0s)
  tab.click("Keep in sketch")
  tab.reload()
  tab.press("q")
  tab.press("5")
  wait(1s)
  expect pedals_shown(tab) == "D♮ C♮ B♯ E♮ F♭ G♮ A♮" and marked(tab) == "DA".repeat(6) + "D"
  expect tab.texts(css(".kept[aria-pressed=true] .moves")) == ["7 moves ✕ D A"]
  tab.press("6")
  expect tuning_name(tab) == "C major"
}

test "undoing a removal keeps what was added since" {
  tab = open_harp()
  tab.click(each("Remove E♭m7", "Clear"))
  expect not kept(tab).contains("E♭m7")
  tab.press_in("Keep in sketch", "enter")
  tab.click("Undo")
  expect kept(tab) == "{sample_names}, C major scale"
}

test "an empty sketch stays empty, and can't be played" {
  tab = open_empty()
  tab.reload()
  expect kept(tab) == "" and tab.is_disabled("Play")
}

test "moving a card counts the moves again" {
  tab = open_harp()
  tab.press_in(css(".cards li:first-child > :first-child"), "space")
  tab.press("right")
  tab.press("space")
  expect kept(tab) == "E♭m7, G♭maj7, Cdim7, D♭6/9"
  expect tab.texts(css(".kept .moves")) == ["start", "2 moves", "6 moves", "5 moves"]
}

test "a sketch stops when it's interrupted or edited" {
  set_time_limit(2m)
  tab = open_harp()
  tab.click("Play")
  wait(500ms)
  tab.click(each("Stop", "Clear", "Remove Cdim7", "Sweep up"))
  wait(10s)
  expect tab.is_visible("Play") and tuning_name(tab) == "G♭maj7"
  expect pedals_shown(tab) == "D♭ C♯ B♭ E♯ F♮ G♭ A♯"
}

test "two tabs add to the same sketch" {
  (first, second) = (open_harp(), open_harp())
  first.click("Keep in sketch")
  second.press("b")
  second.click("Keep in sketch")
  expect kept(first) == "{sample_names}, C major scale, G major scale"
}

test "moving a pedal by hand takes over from a sketch, even between its changes" {
  tab = open_harp()
  tab.click("Play")
  wait(1500ms)
  tab.press("b")
  wait(5s)
  expect tab.is_visible("Play") and pedals_shown(tab) == "D♭ C♯ B♭ E♯ F♯ G♭ A♯"
}

test "a card draws its own pedals, and a click sets them" {
  tab = open_harp()
  expect tab.name_of(css(".cards li:nth-child(3) .diagram")) == "Pedal diagram: D♯ C B♯ E♭ F♯ G♭ A"
  tab.click(css(".kept", showing: "Cdim7"))
  wait(1500ms)
  expect pedals_shown(tab) == "D♯ C♮ B♯ E♭ F♯ G♭ A♮"
}

test "two removals can be undone oldest first" {
  tab = open_harp()
  tab.click("Remove E♭m7")
  tab.click("Remove Cdim7")
  undo(tab, "E♭m7 removed")
  undo(tab, "Cdim7 removed")
  expect kept(tab) == sample_names
}

test "however removals and undos are mixed, the cards that are there stay in their order" {
  set_time_limit(2m)
  var dice = random.new(each(0..4))
  tab = open_harp()
  names = tab.texts(css(".kept .name"))

  // Each removal that can still be undone has its notice here, with the names of its cards.
  var pending = List<(Text, List<Text>)>()
  for _ in 0..16 {
    shown = tab.texts(css(".kept .name"))
    if shown.is_empty() or (not pending.is_empty() and dice.below(2) == 0) {
      undo(tab, pending.remove(dice.below(pending.size)).0)
    } else if dice.below(4) == 0 and not pending.any(removal => removal.0 == "Sketch cleared") {
      tab.press_in("Clear", "enter")
      pending.push(("Sketch cleared", shown))
    } else {
      name = shown[dice.below(shown.size)]
      tab.press_in("Remove {name}", "enter")
      pending.push(("{name} removed", [name]))
    }

    expect kept(tab)
      == names.filter(name => not pending.any(removal => removal.1.has(name))).join(", ")
  }
}

test "a sketch doesn't play on past a card that Undo has brought back" {
  tab = open_harp()
  tab.click("Remove E♭m7")
  tab.press_in("Play", "enter")
  tab.click("Undo")
  wait(4s)
  expect tuning_name(tab) == "G♭maj7" and tab.is_visible("Play")
}

type Edit =
  | keep
  | remove
  | clear
  | move
  | undo
  | change_elsewhere
  | pin
  | plan
  | add_line
  | transpose

test "whatever changes the cards, the sketch that was playing stops" {
  tab = open_harp()
  tab.click("Remove E♭m7")
  tab.press_in("Play", "enter")
  before = (kept(tab), pinned(tab), total(tab))
  expect tab.is_visible("Stop")
  match each(Edit.all) {
    :keep => tab.press_in("Keep in sketch", "enter")
    :remove => tab.press_in("Remove Cdim7", "enter")
    :clear => tab.press_in("Clear", "enter")
    :move => for key in ["space", "right", "space"] { tab.press_in("Move G♭maj7", key) }
    :undo => undo(tab, "E♭m7 removed")
    :change_elsewhere => tab.store(:unsent, "sketch", none)
    :pin => tab.press_in("Pin Cdim7", "enter")
    :plan => tab.press_in("Plan", "enter")
    :add_line => type_line(tab, "C G7")
    :transpose => tab.press_in("Transpose up", "enter")
  }

  expect (kept(tab), pinned(tab), total(tab)) != before and tab.is_visible("Play")
}

test "Undo notices stay on the screen, and cover none of the sketch" {
  set_time_limit(2m)
  tab = open_harp()
  (width, height) = each((1280, 720), (920, 720), (1920, 1080), (390, 800))
  tab.resize(width, height)
  for name in ["E♭m7", "Cdim7", "D♭6/9"] { tab.click("Remove {name}") }

  box = notices_box(tab)
  panel = tab.bounding_box(css(".panel:has(.cards)"))
  expect notices(tab).size == 3 and box.x >= 0.0 and box.y >= 0.0
  expect box.x + box.width <= panel.x or box.y + box.height <= panel.y
}

test "the sketch adds up its moves, and a card says what it lacks" {
  tab = open_harp()
  expect total(tab) == "11 moves" and tab.texts(css(".lacks")) == []
  for name in ["C", "Cmaj7"] {
    ask(tab, name)
    tab.click("Keep in sketch")
  }

  expect total(tab) == "18 moves" and tab.texts(css(".lacks")) == ["lacks B"]
  expect tab.texts(css(".kept:has(.lacks) .name")) == ["Cmaj7"]
}

test "a pin outlasts a reload, can be taken out, and doesn't move the pedals" {
  tab = open_harp()
  for name in ["E♭m7", "D♭6/9"] { tab.press_in("Pin {name}", "space") }
  expect pedals_shown(tab) == all_natural
  tab.reload()
  expect pinned(tab) == "E♭m7, D♭6/9"
  tab.click("Pin E♭m7")
  expect pinned(tab) == "D♭6/9"
}

test "a removed card comes back to its place with its pin, whatever was pinned meanwhile" {
  tab = open_harp()
  tab.click("Pin Cdim7")
  tab.click("Remove Cdim7")
  tab.click("Pin G♭maj7")
  tab.click("Remove E♭m7")
  tab.click("Pin D♭6/9")
  undo(tab, "Cdim7 removed")
  undo(tab, "E♭m7 removed")
  expect kept(tab) == sample_names and pinned(tab) == "G♭maj7, Cdim7, D♭6/9"
}

test "at 1280 by 720, the sample's cards show without scrolling" {
  tab = open_harp()
  tab.resize(1280, 720)
  cards = tab.bounding_box(css(".cards"))
  expect cards.y + cards.height <= 720.0
}

test "only the first nine cards have keys" {
  set_time_limit(2m)
  tab = open_harp()
  type_line(tab, "C Dm Em F G7 Am")
  expect tab.texts(css(".cards kbd")) == ["1", "2", "3", "4", "5", "6", "7", "8", "9"]
  expect tab.texts(css(".cards li:not(:has(kbd)) .name")) == ["Am"]
  tab.click(css("#sketch h2"))
  for key in ["9", "0"] {
    tab.press(key)
    expect tuning_name(tab) == "G7"
  }
}

test "a removal's Undo lasts for ten seconds, and not through a reload" {
  tab = open_harp()
  tab.click("Remove E♭m7")
  wait(9s)
  expect undo_count(tab) == 1
  wait(2s)
  expect undo_count(tab) == 0
  tab.click("Remove Cdim7")
  tab.reload()
  expect undo_count(tab) == 0 and kept(tab) == "G♭maj7, D♭6/9"
}

import test_tabs { css, open_tab, wait }
import ../playing { Silent, harp, heard, open_harp, point, ringing, sweep, sweep_middle_octave }
import ../sound/speaker { Speaker }

with test_tabs, Speaker = Silent {}

test "the harp has 47 strings, from C up to G" {
  tab = open_tab("/")
  expect tab.texts(css(".string")).join("") == "CDEFGAB".repeat(6) + "CDEFG"
}

test "a sweep sounds the strings in turn, and they ring and then fade" {
  tab = open_tab("/")
  tab.set_frame_rate(4)
  sweep_middle_octave(tab)
  expect heard() == [60, 62, 64, 65, 67, 69, 71]
  expect ringing(tab) == "C D E F G A B"
  wait(6s)
  expect ringing(tab) == ""
}

test "a pointer that has been let go plucks nothing" {
  tab = open_tab("/")
  sweep(tab, 388.0, 389.0)
  point(tab, 600.0)
  expect heard() == [60]
}

test "with Shift, a palm damps just the strings under it" {
  tab = open_tab("/")
  sweep_middle_octave(tab)
  tab.key_down("shift")
  sweep(tab, 370.0, 371.0)
  expect ringing(tab) == "F G A B"
  expect Speaker.damp.calls.map(call => call.args.string).max() == 23
  expect heard().size == 7
}

test "a quick wipe of the palm misses nothing, and the finger can then play again" {
  tab = open_tab("/")
  sweep_middle_octave(tab)
  tab.click("Palm")
  sweep(tab, 140.0, 680.0)
  expect ringing(tab) == ""
  tab.click("Finger")
  sweep(tab, 400.0, 401.0)
  expect ringing(tab) == "D"
}

test "two fingers sweep their own strings at once" {
  tab = open_tab("/")
  tab.finger_down(harp(), 388.0, 250.0, finger: 1)
  tab.finger_down(harp(), 556.0, 250.0, finger: 2)
  tab.finger_move(harp(), 418.0, 250.0, finger: 1)
  tab.finger_move(harp(), 526.0, 250.0, finger: 2)
  expect heard() == [60, 84, 62, 64, 83, 81]
}

test "an interrupted touch doesn't leave a palm on the strings" {
  tab = open_tab("/")
  tab.click("Palm")
  tab.finger_down(harp(), 388.0, 250.0)
  expect tab.count(css(".palm")) == 1
  tab.cancel_touch()
  expect tab.count(css(".palm")) == 0
}

test "the right button is a palm too" {
  tab = open_tab("/")
  sweep_middle_octave(tab)
  point(tab, 370.0)
  tab.right_click(harp())
  expect ringing(tab) == "F G A B" and tab.count(css(".palm")) == 0
}

test "a quick wipe damps the short strings that only the palm's edge passes over" {
  tab = open_tab("/")
  sweep(tab, 664.0, 690.0)
  expect ringing(tab) == "E F G"
  tab.click("Palm")
  tab.point_at(harp(), 560.0, 315.0)
  tab.pointer_down()
  tab.point_at(harp(), 780.0, 315.0)
  expect ringing(tab) == ""
}

test "in any direction, a quick wipe damps the same strings as a slow one" {
  set_time_limit(2m)
  (x, y, across, down) = each(
    (650.0, 20.0, 0.0, 500.0),
    (790.0, 150.0, -600.0, 0.0),
    (200.0, 10.0, 400.0, 700.0),
    (780.0, 420.0, -400.0, -400.0),
  )

  tab = open_harp()
  left_ringing = [1, 20].map(moves => {
    tab.click("Finger")
    sweep(tab, 100.0, 720.0)
    tab.click("Palm")
    for move in 0..=moves {
      part = F64(move) / F64(moves)
      tab.point_at(harp(), x + part * across, y + part * down)
      if move == 0 { tab.pointer_down() }
    }

    tab.pointer_up()
    ringing(tab)
  })

  expect left_ringing[0] == left_ringing[1] and left_ringing[0].words().list().size < 47
}

// The pointers that are down on the harp. Each is either a finger or a palm.
import ./instrument
import ../rules/shape { Point }
import ../rules/strings { StringNumber }
import ../rules/touch { Finger }
import ../sound/speaker { Speaker }

const main_button = 0
const tap_strength = 0.75

// The strings that one move crosses are spread over the time that it took, up to this many seconds.
const longest_spread = 0.05

data Hand { finger: Finger, button: Int, is_palm: Bool, moved_at: F64 }

var down = Map<Int, Hand>()

// A touch screen has no Shift key or right button, so there's also a switch.
pub var uses_palm = false

pub live is_sweeping = @down.any((_, hand) => not hand.is_palm)
pub live palms = @down.values().filter(hand => hand.is_palm).map(hand => hand.finger.at)

pub fn set_uses_palm(is_on: Bool) { @uses_palm = is_on }

pub fn press(event: PointerEvent) {
  finger = Finger(place_of(event))
  is_palm = means_palm(event.button, event.shift)
  @down[event.id] = Hand { finger, button: event.button, is_palm, moved_at: event.time_stamp }

  if is_palm {
    wipe(finger.at, finger.at)
  } else if finger.resting_on is some(string) {
    pluck(string, tap_strength)
  }
}

pub fn move(event: PointerEvent) {
  var hand = @down.get(event.id) else return
  (from, to) = (hand.finger.at, place_of(event))
  seconds = ((event.time_stamp - hand.moved_at) / 1000.0).clamp(0.001, longest_spread)
  strength = touch.strength((to.x - from.x).abs() / seconds)
  crossings = hand.finger.move_to(to)
  hand.is_palm = means_palm(hand.button, event.shift)
  hand.moved_at = event.time_stamp
  @down[event.id] = hand

  if hand.is_palm {
    wipe(from, to)
  } else {
    for crossing in crossings {
      pluck(crossing.string, strength, delay: crossing.part * seconds)
    }
  }
}

pub fn lift(event: PointerEvent) {
  _ = @down.swap_remove(event.id)

  // A touch screen allows sound only once a finger has lifted.
  Speaker.ask_for_sound()
}

// A string can't sound while a palm lies on it.
pub fn pluck(string: StringNumber, strength: F64, delay: F64 = 0.0) {
  if not is_covered(string) { instrument.pluck(string, strength, delay: delay) }
}

fn is_covered(string: StringNumber) -> Bool {
  @palms.any(palm => touch.is_under_palm(string, palm))
}

fn wipe(from: Point, to: Point) {
  for string in strings.all {
    if touch.is_wiped(string, from, to) { instrument.damp(string) }
  }
}

fn means_palm(button: Int, holds_shift: Bool) -> Bool {
  @uses_palm or holds_shift or button != main_button
}

fn place_of(event: PointerEvent) -> Point {
  scale = shape.size / event.width
  Point { x: event.x * scale, y: event.y * scale }
}

// A button that's let go in another window is never reported.
task let_go {
  loop {
    await Window.wait_for(["blur"])
    @down.clear()
  }
}

// Which strings a finger plucks, and which a palm covers.
import ./shape { Point }
import ./strings { StringNumber, string_count }

pub const palm_half_width = 46.0
pub const palm_half_height = 50.0

// `part` is how far along a move the string was met, from 0 to 1.
pub data Crossing { string: StringNumber, part: F64 }

// A finger plucks the string that it lands by. It's then `resting_on` that string until it has
// moved clear, so that a sweep which starts there doesn't pluck it twice.
pub type Finger { pub readonly at: Point, pub readonly resting_on: StringNumber? }

pub fn Finger.new(at: Point) -> Finger {
  Finger {
    at,
    resting_on: strings.all.first_where(string => is_beside(string, at.x) and spans(string, at.y)),
  }
}

// Returns the strings that the finger crosses, in the order that it meets them.
pub fn Finger.move_to(edit self, to: Point) -> List<Crossing> {
  met = crossings(@at, to).filter(crossing => crossing.string != @resting_on)
  if @resting_on is some(string) and not is_beside(string, to.x) { @resting_on = none }
  @at = to
  met
}

fn crossings(from: Point, to: Point) -> List<Crossing> {
  var met = List<Crossing>()
  for string in 0..string_count {
    x = shape.string_x(string)
    if (from.x < x) == (to.x < x) { continue }
    part = (x - from.x) / (to.x - from.x)
    if spans(string, from.y + part * (to.y - from.y)) { met.push(Crossing { string, part }) }
  }

  if to.x < from.x { met.reverse() }
  met
}

// A quicker sweep is louder. `speed` is in the picture's units a second.
pub fn strength(speed: F64) -> F64 { min(1.0, 0.35 + speed.sqrt() / 75.0) }

pub fn is_under_palm(string: StringNumber, palm: Point) -> Bool {
  (shape.string_x(string) - palm.x).abs() <= palm_half_width
    and spans(string, palm.y, margin: palm_half_height)
}

// Says whether a palm covers the string at any time, as it goes straight from one place to the
// other.
pub fn is_wiped(string: StringNumber, from: Point, to: Point) -> Bool {
  x = shape.string_x(string)
  across = part_within(from.x, to.x, x - palm_half_width, x + palm_half_width) else return false
  (top, bottom) = (shape.neck_y(x) - palm_half_height, shape.soundboard_y(x) + palm_half_height)
  down = part_within(from.y, to.y, top, bottom) else return false
  max(across.0, down.0) <= min(across.1, down.1)
}

// The first and last parts of a move, from 0 to 1, at which it's between `low` and `high`.
fn part_within(from: F64, to: F64, low: F64, high: F64) -> (F64, F64)? {
  if max(from, to) < low or min(from, to) > high { return none }
  if from == to { return (0.0, 1.0) }
  ((from.clamp(low, high) - from) / (to - from), (to.clamp(low, high) - from) / (to - from))
}

fn is_beside(string: StringNumber, x: F64) -> Bool {
  (shape.string_x(string) - x).abs() <= shape.spacing / 2.0
}

// The margin forgives a sweep that strays a little off the short strings at the top.
fn spans(string: StringNumber, y: F64, margin: F64 = 16.0) -> Bool {
  x = shape.string_x(string)
  shape.neck_y(x) - margin <= y <= shape.soundboard_y(x) + margin
}

// Chooses the pedals for a whole progression at once.
import ./fitting
import ./pedals { Letter, Notch, Note, PitchClass, Setting }

// What a card asks of a plan: just these pedals, or any that suit a chord.
pub type Need = fixed(Setting) | chord(List<PitchClass>)

// A letter rings if its note is in the chord, and otherwise it's muffled.
spec fn rings(letter: Letter, setting: Setting, chord: [PitchClass]) -> Bool {
  chord.has(setting.note(letter).pitch_class())
}

spec fn sounds(letter: Letter, notch: Notch, setting: Setting, chord: [PitchClass]) -> Bool {
  setting.notch(letter) == notch and rings(letter, setting, chord)
}

spec fn muffles_least(setting: Setting, chord: [PitchClass]) -> Bool {
  every letter: Letter {
    rings(letter, setting, chord) or every other: Setting { not rings(letter, other, chord) }
  }
}

spec fn is_fullest(setting: Setting, chord: [PitchClass]) -> Bool {
  every other: Setting {
    fitting.left_out(setting, chord).size <= fitting.left_out(other, chord).size
  }
}

spec fn runs_forward(setting: Setting, chord: [PitchClass]) -> Bool {
  not (sounds(:b, :sharp, setting, chord) and sounds(:c, :flat, setting, chord))
    and not (sounds(:e, :sharp, setting, chord) and sounds(:f, :flat, setting, chord))
}

pub spec fn Need.is_met_by(self, setting: Setting) -> Bool {
  match self {
    :fixed(fixed) => setting == fixed
    :chord(chord) =>
      muffles_least(setting, chord) and is_fullest(setting, chord) and runs_forward(setting, chord)
  }
}

// A planned card moves no pedal that it muffles.
spec fn Need.allows(self, from: Setting, to: Setting) -> Bool {
  match self {
    :fixed(_) => true
    :chord(chord) => every letter: Letter {
      rings(letter, to, chord) or from.notch(letter) == to.notch(letter)
    }
  }
}

pub spec fn is_plan(settings: [Setting], needs: [Need]) -> Bool {
  settings.size == needs.size
    and (every place in 0..needs.size { needs[place].is_met_by(settings[place]) })
    and (every place in 1..needs.size { needs[place].allows(settings[place - 1], settings[place]) })
}

// The moves, the notches passed, and minus the naturals. Less is better, in that order. The first
// setting takes no moves.
pub spec fn cost_of(settings: [Setting]) -> (Int, Int, Int) {
  to = settings.last() else return (0, 0, 0)
  earlier = settings[..settings.size - 1]
  from = earlier.last() else to
  (moves, notches, naturals) = cost_of(earlier)
  (
    moves + from.moves_to(to),
    notches + from.travel_to(to),
    naturals - Letter.all.count(letter => to.notch(letter) == :natural),
  )
}

pub spec fn is_best(settings: [Setting], needs: [Need]) -> Bool {
  is_plan(settings, needs) and every other: [Setting] {
    if is_plan(other, needs) { cost_of(settings) <= cost_of(other) }
  }
}

// The moves from the first setting to the last.
pub fn moves_through(settings: [Setting]) -> Int {
  claim result == cost_of(settings).0

  var moves = 0
  for place, to in settings {
    invariant moves == cost_of(settings[..place]).0

    if place > 0 { moves += settings[place - 1].moves_to(to) }
  }

  moves
}

// The settings that a card could have, if the card before it allowed them.
fn Need.choices(self) -> List<Setting> {
  claim every setting: Setting { result.has(setting) == @is_met_by(setting) }

  match self {
    :fixed(setting) => [setting]
    :chord(chord) => choices_for(chord)
  }
}

fn choices_for(chord: [PitchClass]) -> List<Setting> {
  claim every setting: Setting {
    result.has(setting)
      == (muffles_least(setting, chord)
        and is_fullest(setting, chord)
        and runs_forward(setting, chord))
  }

  fullest_for(chord).filter(setting => not runs_backward(setting, chord))
}

fn fullest_for(chord: [PitchClass]) -> List<Setting> {
  claim every setting: Setting {
    result.has(setting) == (muffles_least(setting, chord) and is_fullest(setting, chord))
  }

  usable = pedals.settings_where(note => fitting.is_usable(note, chord))
  prove every setting: Setting { usable.has(setting) == muffles_least(setting, chord) }
  prove every other: Setting {
    usable.has(brought_in(other, chord))
      and fitting.left_out(brought_in(other, chord), chord).size
        <= fitting.left_out(other, chord).size
  } by {
    bringing_in_loses_nothing(other, chord)
  }

  fullest = usable.min_by(setting => fitting.left_out(setting, chord).size)
    else panic("every pedal has a usable notch")
  prove is_fullest(fullest, chord)
  fewest = fitting.left_out(fullest, chord).size
  usable.filter(setting => fitting.left_out(setting, chord).size == fewest)
}

// The setting after each letter that's muffled needlessly has been brought into the chord.
spec fn brought_in(setting: Setting, chord: [PitchClass]) -> Setting {
  claim every letter: Letter {
    result.notch(letter) == ringing_notch(letter, setting, chord)
  }

  Setting {
    notches: [
      ringing_notch(:c, setting, chord),
      ringing_notch(:d, setting, chord),
      ringing_notch(:e, setting, chord),
      ringing_notch(:f, setting, chord),
      ringing_notch(:g, setting, chord),
      ringing_notch(:a, setting, chord),
      ringing_notch(:b, setting, chord),
    ],
  }
}

spec fn ringing_notch(letter: Letter, setting: Setting, chord: [PitchClass]) -> Notch {
  claim every other: Setting {
    if rings(letter, other, chord) { chord.has(Note { letter, notch: result }.pitch_class()) }
  }

  if rings(letter, setting, chord) { return setting.notch(letter) }
  Notch.all.first_where(notch => chord.has(Note { letter, notch }.pitch_class())) else :natural
}

proof fn bringing_in_loses_nothing(setting: Setting, chord: [PitchClass]) {
  spec better = brought_in(setting, chord)
  claim muffles_least(better, chord)
  claim fitting.left_out(better, chord).size <= fitting.left_out(setting, chord).size

  prove every letter: Letter {
    if rings(letter, setting, chord) { better.note(letter) == setting.note(letter) }
  }

  prove every tone in chord {
    if fitting.is_sounded(tone, setting) { fitting.is_sounded(tone, better) }
  }

  lacks_no_more(better, setting, chord)
}

proof fn lacks_no_more(better: Setting, setting: Setting, tones: [PitchClass]) {
  require every tone in tones {
    fitting.is_sounded(tone, better) or not fitting.is_sounded(tone, setting)
  }

  claim tones.count(tone => not fitting.is_sounded(tone, better))
    <= tones.count(tone => not fitting.is_sounded(tone, setting))

  if tones.size > 0 { lacks_no_more(better, setting, tones[..tones.size - 1]) }
}

// B♯ is above C♭, and E♯ above F♭. That does no harm if they're muffled.
fn runs_backward(setting: Setting, chord: [PitchClass]) -> Bool {
  claim result == not runs_forward(setting, chord)

  [(Letter.b, Letter.c), (Letter.e, Letter.f)].any(((lower, upper)) => {
    setting.notch(lower) == :sharp
      and setting.notch(upper) == :flat
      and chord.has(setting.note(lower).pitch_class())
      and chord.has(setting.note(upper).pitch_class())
  })
}

// The pedals that have to stay where the card before had them.
fn Need.held(self, to: Setting) -> List<Letter> {
  claim every from: Setting {
    @allows(from, to) == result.all(letter => from.notch(letter) == to.notch(letter))
  }

  match self {
    :fixed(_) => []
    :chord(chord) => fitting.to_muffle(to, chord)
  }
}

// The settings so far, with the latest outermost. Many trails share their beginnings.
type Trail = start | step(Frozen<Trail>, Setting)

spec fn Trail.path(self) -> [Setting] {
  match self {
    :start => []
    :step(earlier, setting) => earlier.value.path() + [setting]
  }
}

type Route { trail: Frozen<Trail>, cost: (Int, Int, Int) }
  claim @cost == cost_of(@trail.value.path())

spec fn Route.path(self) -> [Setting] { @trail.value.path() }

fn Route.new() -> Route {
  claim result.path().is_empty()

  Route { trail: Frozen.of(:start), cost: (0, 0, 0) }
}

// Where the pedals come from. The first card's are set before playing, so they're already there.
fn Route.before(self, to: Setting) -> Setting {
  claim result == (@path().last() else to)

  if @trail.value is :step(_, setting) { setting } else { to }
}

fn Route.can_reach(self, to: Setting, held: [Letter]) -> Bool {
  from = @before(to)
  held.all(letter => from.notch(letter) == to.notch(letter))
}

fn Route.cost_with(self, to: Setting) -> (Int, Int, Int) {
  claim result == cost_of(@path() + [to])

  from = @before(to)
  naturals = Letter.all.count(letter => to.notch(letter) == :natural)
  (@cost.0 + from.moves_to(to), @cost.1 + from.travel_to(to), @cost.2 - naturals)
}

fn Route.then(self, to: Setting) -> Route {
  claim result.path() == @path() + [to]

  Route { trail: Frozen.of(:step(@trail, to)), cost: @cost_with(to) }
}

fn Route.settings(self) -> List<Setting> {
  claim result == @path()

  var found = List<Setting>(), rest = @trail
  while rest.value is :step(earlier, setting) {
    invariant rest.value.path() + found.reversed() == @path()

    found.push(setting)
    rest = earlier
  }

  found.reversed()
}

// Each route is a plan, and for any plan, a route that ends on the same setting is no worse.
spec fn cover(routes: [Route], needs: [Need]) -> Bool {
  (every route in routes { is_plan(route.path(), needs) }) and every other: [Setting] {
    if is_plan(other, needs) { is_matched(other, routes) }
  }
}

spec fn is_matched(plan: [Setting], routes: [Route]) -> Bool {
  any route in routes {
    route.path().last() == plan.last() and route.cost <= cost_of(plan)
  }
}

spec fn Need.can_extend(self, plan: [Setting], to: Setting) -> Bool {
  @is_met_by(to) and @allows(plan.last() else to, to)
}

proof fn plans_grow(plan: [Setting], to: Setting, needs: [Need], need: Need) {
  claim is_plan(plan + [to], needs + [need]) == (is_plan(plan, needs) and need.can_extend(plan, to))
}

// What a plan can do next depends only on its latest setting. So at each card, it's enough to keep
// the cheapest route to each of that card's choices.
fn best_route(needs: [Need]) -> Route {
  claim is_best(result.path(), needs)

  var routes: List<Route> = [Route()]
  for place, need in needs {
    invariant cover(routes, needs[..place])

    spec before = routes
    routes = extended(routes, need)
    prove needs[..place + 1] == needs[..place] + [need]
  }

  routes.min_by(route => route.cost) else panic("every card has a choice")
}

fn extended(routes: [Route], need: Need) -> List<Route> {
  claim every needs: [Need] {
    if cover(routes, needs) { cover(result, needs + [need]) }
  }

  next = need.choices().filter_map(to => cheapest_to(to, need, routes))
  prove every needs: [Need] {
    if cover(routes, needs) { cover(next, needs + [need]) }
  } by {
    if cover(routes, needs) { still_cover(routes, next, needs, need) }
  }

  next
}

proof fn still_cover(routes: [Route], next: [Route], needs: [Need], need: Need) {
  require cover(routes, needs)
  require every route in next {
    route.path().last() is some(to) and any earlier in routes {
      need.can_extend(earlier.path(), to) and route.path() == earlier.path() + [to]
    }
  }

  require every earlier in routes {
    every to: Setting {
      if need.can_extend(earlier.path(), to) { is_matched(earlier.path() + [to], next) }
    }
  }

  claim cover(next, needs + [need])

  prove every earlier in routes {
    every to: Setting {
      if need.can_extend(earlier.path(), to) { is_plan(earlier.path() + [to], needs + [need]) }
    }
  } by {
    plans_grow(earlier.path(), to, needs, need)
  }

  prove every other: [Setting] {
    if is_plan(other, needs + [need]) { is_matched(other, next) }
  } by {
    if is_plan(other, needs + [need]) {
      spec head = other[..needs.size]
      spec to = other[needs.size]
      prove other == head + [to]
      plans_grow(head, to, needs, need)
      prove is_matched(head, routes)
      if routes.first_where(
        route => route.path().last() == head.last() and route.cost <= cost_of(head)
      ) is some(route) {
        prove is_matched(route.path() + [to], next)
        prove cost_of(route.path() + [to]) <= cost_of(head + [to])
      }
    }
  }
}

fn cheapest_to(to: Setting, need: Need, routes: [Route]) -> Route? {
  claim if result is some(route) {
    any earlier in routes {
      need.allows(earlier.path().last() else to, to) and route.path() == earlier.path() + [to]
    }
  }

  claim every earlier in routes {
    if need.allows(earlier.path().last() else to, to) {
      result is some(route) and route.cost <= cost_of(earlier.path() + [to])
    }
  }

  held = need.held(to)
  open = routes.filter(route => route.can_reach(to, held))
  (try open.min_by(route => route.cost_with(to))).then(to)
}

pub fn best_plan(needs: [Need]) -> List<Setting> {
  claim is_best(result, needs)

  best_route(needs).settings()
}

// Returns a best plan, or none if the current settings are one already.
pub fn better_plan(current: [Setting], needs: [Need]) -> List<Setting>? {
  require current.size == needs.size
  claim (result is none) == is_best(current, needs)
  claim if result is some(plan) { is_best(plan, needs) }

  best = best_route(needs)
  if route_along(current, needs)?.cost == best.cost { none } else { best.settings() }
}

// This is none if the settings break a rule.
fn route_along(current: [Setting], needs: [Need]) -> Route? {
  require current.size == needs.size
  claim (result is not none) == is_plan(current, needs)
  claim if result is some(route) { route.path() == current }

  var route = Route()
  for place, need in needs {
    invariant route.path() == current[..place] and is_plan(current[..place], needs[..place])

    to = current[place]
    if not (need.choices().has(to) and route.can_reach(to, need.held(to))) { return none }
    route = route.then(to)
  }

  route
}

// Chooses the pedals for a whole progression at once.
import ./fitting
import ./pedals { Letter, Note, PitchClass, Setting }

// What a card asks of a plan: just these pedals, or any that suit a chord.
pub type Need = fixed(Setting) | chord(List<PitchClass>)

// The settings that a card could have, if the card before it allowed them.
fn Need.choices(self) -> List<Setting> {
  match self {
    :fixed(setting) => [setting]
    :chord(chord) => choices_for(chord)
  }
}

fn choices_for(chord: [PitchClass]) -> List<Setting> {
  usable = pedals.settings_where(note => fitting.is_usable(note, chord))
  fewest = usable.map(setting => fitting.left_out(setting, chord).size).min()
  usable.filter(setting => {
    fitting.left_out(setting, chord).size == fewest and not runs_backward(setting, chord)
  })
}

// B♯ is above C♭, and E♯ above F♭. That does no harm if they're muffled.
fn runs_backward(setting: Setting, chord: [PitchClass]) -> Bool {
  [(Letter.b, Letter.c), (Letter.e, Letter.f)].any(((lower, upper)) => {
    setting.notch(lower) == :sharp
      and setting.notch(upper) == :flat
      and chord.has(setting.note(lower).pitch_class())
  })
}

// The pedals that have to stay where the card before had them.
fn Need.held(self, setting: Setting) -> List<Letter> {
  match self {
    :fixed(_) => []
    :chord(chord) => fitting.to_muffle(setting, chord)
  }
}

// The moves, the notches passed, and the pedals that aren't natural. Less is better, in that order.
type Cost = (Int, Int, Int)

// The settings so far, with the latest outermost. Many trails share their beginnings.
type Trail = start | step(Frozen<Trail>, Setting)

data Route { trail: Frozen<Trail>, cost: Cost }

fn Route.new() -> Route { Route { trail: Frozen.of(:start), cost: (0, 0, 0) } }

fn Route.last(self) -> Setting? {
  if @trail.value is :step(_, setting) { setting } else { none }
}

// The first card's pedals are set before playing, so it may have any, and they take no moves.
fn Route.can_reach(self, to: Setting, held: [Letter]) -> Bool {
  from = @last() else to
  held.all(letter => from.notch(letter) == to.notch(letter))
}

fn Route.cost_with(self, to: Setting) -> Cost {
  from = @last() else to
  (@cost.0 + from.moves_to(to), @cost.1 + from.travel_to(to), @cost.2 + Setting {}.moves_to(to))
}

fn Route.then(self, to: Setting) -> Route {
  Route { trail: Frozen.of(:step(@trail, to)), cost: @cost_with(to) }
}

fn Route.settings(self) -> List<Setting> {
  var found = List<Setting>(), rest = @trail
  while rest.value is :step(earlier, setting) {
    found.push(setting)
    rest = earlier
  }

  found.reversed()
}

// What a plan can do next depends only on its latest setting. So at each card, it's enough to keep
// the cheapest route to each of that card's choices.
fn best_route(needs: [Need]) -> Route {
  var routes: List<Route> = [Route()]
  for need in needs {
    routes = need.choices().filter_map(to => cheapest_to(to, need, routes))
  }

  routes.min_by(route => route.cost) else panic("every card has a choice")
}

fn cheapest_to(to: Setting, need: Need, routes: [Route]) -> Route? {
  held = need.held(to)
  open = routes.filter(route => route.can_reach(to, held))
  (try open.min_by(route => route.cost_with(to))).then(to)
}

pub fn best_plan(needs: [Need]) -> List<Setting> { best_route(needs).settings() }

// Returns a best plan, or none if the current settings are one already.
pub fn better_plan(current: [Setting], needs: [Need]) -> List<Setting>? {
  require current.size == needs.size

  best = best_route(needs)
  if route_along(current, needs)?.cost == best.cost { none } else { best.settings() }
}

// This is none if the settings break a rule.
fn route_along(current: [Setting], needs: [Need]) -> Route? {
  var route = Route()
  for place, need in needs {
    to = current[place]
    if not (need.choices().has(to) and route.can_reach(to, need.held(to))) { return none }
    route = route.then(to)
  }

  route
}

// Chooses the pedals for a whole progression at once.
import ./choices { Demand }
import ./pedals { Letter, Setting }

pub spec fn is_plan(settings: [Setting], demands: [Demand]) -> Bool {
  settings.size == demands.size
    and (every place in 0..demands.size { demands[place].is_met_by(settings[place]) })
    and (every place in 1..demands.size {
      demands[place].allows(settings[place - 1], settings[place])
    })
}

// The moves, the notches passed, and minus the naturals. Less is better, in that order. The first
// setting takes no moves.
pub spec fn cost_of(settings: [Setting]) -> (Int, Int, Int) {
  to = settings.last() else return (0, 0, 0)
  earlier = settings[..settings.size - 1]
  from = earlier.last() else to
  (moves, notches, naturals) = cost_of(earlier)
  (
    moves + from.moves_to(to),
    notches + from.travel_to(to),
    naturals - Letter.all.count(letter => to.notch(letter) == :natural),
  )
}

pub spec fn is_best(settings: [Setting], demands: [Demand]) -> Bool {
  is_plan(settings, demands) and every other: [Setting] {
    if is_plan(other, demands) { cost_of(settings) <= cost_of(other) }
  }
}

// The moves from the first setting to the last.
pub fn moves_through(settings: [Setting]) -> Int {
  claim result == cost_of(settings).0

  var moves = 0
  for place, to in settings {
    if place > 0 { moves += settings[place - 1].moves_to(to) }
  }

  moves
}

// The settings so far, with the latest outermost. Many trails share their beginnings.
type Trail = start | step(Frozen<Trail>, Setting)

spec fn Trail.path(self) -> [Setting] {
  match self {
    :start => []
    :step(earlier, setting) => earlier.value.path() + [setting]
  }
}

type Route { trail: Frozen<Trail>, cost: (Int, Int, Int) }
  claim @cost == cost_of(@trail.value.path())

spec fn Route.path(self) -> [Setting] { @trail.value.path() }

fn Route.new() -> Route {
  claim result.path().is_empty()

  Route { trail: Frozen.of(:start), cost: (0, 0, 0) }
}

// Where the pedals come from. The first card's are set before playing, so they're already there.
fn Route.before(self, to: Setting) -> Setting {
  claim result == (@path().last() else to)

  if @trail.value is :step(_, setting) { setting } else { to }
}

fn Route.can_reach(self, to: Setting, held: [Letter]) -> Bool {
  from = @before(to)
  held.all(letter => from.notch(letter) == to.notch(letter))
}

fn Route.cost_with(self, to: Setting) -> (Int, Int, Int) {
  claim result == cost_of(@path() + [to])

  from = @before(to)
  naturals = Letter.all.count(letter => to.notch(letter) == :natural)
  (@cost.0 + from.moves_to(to), @cost.1 + from.travel_to(to), @cost.2 - naturals)
}

fn Route.then(self, to: Setting) -> Route {
  claim result.path() == @path() + [to]

  Route { trail: Frozen.of(:step(@trail, to)), cost: @cost_with(to) }
}

fn Route.settings(self) -> List<Setting> {
  claim result == @path()

  var found = List<Setting>(), rest = @trail
  while rest.value is :step(earlier, setting) {
    invariant rest.value.path() + found.reversed() == @path()

    found.push(setting)
    rest = earlier
  }

  found.reversed()
}

// Each route is a plan, and for any plan, a route that ends on the same setting is no worse.
spec fn cover(routes: [Route], demands: [Demand]) -> Bool {
  (every route in routes { is_plan(route.path(), demands) }) and every other: [Setting] {
    if is_plan(other, demands) { is_matched(other, routes) }
  }
}

spec fn is_matched(plan: [Setting], routes: [Route]) -> Bool {
  any route in routes {
    route.path().last() == plan.last() and route.cost <= cost_of(plan)
  }
}

// What a plan can do next depends only on its latest setting. So at each card, it's enough to keep
// the cheapest route to each of that card's choices.
fn best_route(demands: [Demand]) -> Route {
  claim is_best(result.path(), demands)

  var routes: List<Route> = [Route()]
  for place, demand in demands {
    invariant cover(routes, demands[..place])

    routes = extended(routes, demand)
  }

  routes.min_by(route => route.cost) else panic("every card has a choice")
}

fn extended(routes: [Route], demand: Demand) -> List<Route> {
  claim every demands: [Demand] {
    if cover(routes, demands) { cover(result, demands + [demand]) }
  }

  next = demand.choices().filter_map(to => cheapest_to(to, demand, routes))
  prove every demands: [Demand] {
    if cover(routes, demands) { cover(next, demands + [demand]) }
  } by {
    if cover(routes, demands) { still_cover(routes, next, demands, demand) }
  }

  next
}

proof fn still_cover(routes: [Route], next: [Route], demands: [Demand], demand: Demand) {
  require cover(routes, demands)
  require every route in next {
    route.path().last() is some(to) and any earlier in routes {
      demand.can_extend(earlier.path(), to) and route.path() == earlier.path() + [to]
    }
  }

  require every earlier in routes {
    every to: Setting {
      if demand.can_extend(earlier.path(), to) { is_matched(earlier.path() + [to], next) }
    }
  }

  claim cover(next, demands + [demand])

  prove every other: [Setting] {
    if is_plan(other, demands + [demand]) { is_matched(other, next) }
  } by {
    if is_plan(other, demands + [demand]) {
      // Some route matches the plan without its last setting, and can take that same last step.
      spec head = other[..demands.size]
      spec to = other[demands.size]
      if routes.first_where(
        route => route.path().last() == head.last() and route.cost <= cost_of(head)
      ) is some(route) {
        prove is_matched(route.path() + [to], next)
      }
    }
  }
}

fn cheapest_to(to: Setting, demand: Demand, routes: [Route]) -> Route? {
  claim if result is some(route) {
    any earlier in routes {
      demand.allows(earlier.path().last() else to, to) and route.path() == earlier.path() + [to]
    }
  }

  claim every earlier in routes {
    if demand.allows(earlier.path().last() else to, to) {
      result is some(route) and route.cost <= cost_of(earlier.path() + [to])
    }
  }

  held = demand.held(to)
  open = routes.filter(route => route.can_reach(to, held))
  (try open.min_by(route => route.cost_with(to))).then(to)
}

pub fn best_plan(demands: [Demand]) -> List<Setting> {
  claim is_best(result, demands)

  best_route(demands).settings()
}

// Returns a best plan, or none if the current settings are one already.
pub fn better_plan(current: [Setting], demands: [Demand]) -> List<Setting>? {
  require current.size == demands.size
  claim (result is none) == is_best(current, demands)
  claim if result is some(plan) { is_best(plan, demands) }

  best = best_route(demands)
  if route_along(current, demands)?.cost == best.cost { none } else { best.settings() }
}

// This is none if the settings break a rule.
fn route_along(current: [Setting], demands: [Demand]) -> Route? {
  require current.size == demands.size
  claim (result is not none) == is_plan(current, demands)
  claim if result is some(route) { route.path() == current }

  var route = Route()
  for place, demand in demands {
    invariant route.path() == current[..place] and is_plan(current[..place], demands[..place])

    to = current[place]
    if not (demand.choices().has(to) and route.can_reach(to, demand.held(to))) { return none }
    route = route.then(to)
  }

  route
}

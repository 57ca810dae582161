// Why `choose` finds the cheapest keys. Each route costs no more than any allowed way to reach its
// song and tonic, and the route that's traced back is itself such a way.
part of chooser

spec fn lands_on(part: Part, shift: Shift, tonic: Tonic) -> Bool {
  is_allowed(part, shift) and part.written.shifted(shift).tonic == tonic
}

spec fn is_ruled_out(part: Part, tonic: Tonic) -> Bool {
  every shift: Shift { not lands_on(part, shift, tonic) }
}

spec fn is_first_route(found: Route?, part: Part, tonic: Tonic) -> Bool {
  route = found else return is_ruled_out(part, tonic)
  lands_on(part, route.shift, tonic) and route.cost == 0
}

// The route is one of the earlier ones, with one more change of key.
spec fn extends(
  route: Route,
  costs: Costs,
  earlier: Routes,
  before: Part,
  part: Part,
  tonic: Tonic,
) -> Bool {
  earlier[route.previous] is some(so_far)
    and route.cost == so_far.cost + change_cost(costs, before, route.previous, part, tonic)
}

// Coming from the tonic `previous` is impossible, or costs at least as much as what was found.
spec fn is_no_better(
  previous: Tonic,
  found: Route?,
  costs: Costs,
  earlier: Routes,
  before: Part,
  part: Part,
  tonic: Tonic,
) -> Bool {
  so_far = earlier[previous] else return true
  found is some(route)
    and route.cost <= so_far.cost + change_cost(costs, before, previous, part, tonic)
}

spec fn is_next_route(
  found: Route?,
  costs: Costs,
  earlier: Routes,
  before: Part,
  part: Part,
  tonic: Tonic,
) -> Bool {
  is_real = if found is some(route) {
    lands_on(part, route.shift, tonic) and extends(route, costs, earlier, before, part, tonic)
  } else {
    true
  }

  is_best = every previous in 0..octave {
    is_no_better(previous, found, costs, earlier, before, part, tonic)
  }

  is_real and (is_best or is_ruled_out(part, tonic))
}

spec fn is_route(routes: [Routes], parts: [Part], costs: Costs, at: Int, tonic: Tonic) -> Bool {
  if not (0 <= at < routes.size and at < parts.size) { return false }
  if at == 0 { return is_first_route(routes[0][tonic], parts[0], tonic) }
  is_next_route(routes[at][tonic], costs, routes[at - 1], parts[at - 1], parts[at], tonic)
}

spec fn are_routes(routes: [Routes], parts: [Part], costs: Costs) -> Bool {
  every at in 0..routes.size {
    every tonic in 0..octave { is_route(routes, parts, costs, at, tonic) }
  }
}

// The tonic of the song at this position, on the route whose last song is on `ending`.
spec fn tonic_at(routes: [Routes], ending: Tonic, at: Int) -> Tonic {
  decreases routes.size - at

  if at < -1 or at >= routes.size - 1 { return ending }
  route = routes[at + 1][tonic_at(routes, ending, at + 1)] else return ending
  route.previous
}

spec fn follows_routes(shifts: [Shift], routes: [Routes], ending: Tonic, from: Size) -> Bool {
  shifts.size == routes.size and every at in from..routes.size {
    routes[at][tonic_at(routes, ending, at)] is some(route) and shifts[at] == route.shift
  }
}

proof fn no_route_is_missed(
  routes: [Routes],
  parts: [Part],
  costs: Costs,
  other: [Shift],
  at: Int,
) {
  require routes.size == parts.size and are_routes(routes, parts, costs) and 0 <= at < parts.size
  decreases at

  claim if are_allowed(parts, other) {
    routes[at][parts[at].written.shifted(other[at]).tonic] is some(route)
      and route.cost <= total_cost(parts, costs, other, at + 1)
  }

  if not are_allowed(parts, other) { return }
  if at > 0 { no_route_is_missed(routes, parts, costs, other, at - 1) }
}

proof fn traced_route_is_real(
  routes: [Routes],
  parts: [Part],
  costs: Costs,
  shifts: [Shift],
  ending: Tonic,
  at: Int,
) {
  require routes.size == parts.size and are_routes(routes, parts, costs) and 0 <= at < parts.size
  require follows_routes(shifts, routes, ending, 0)
  decreases at

  claim lands_on(parts[at], shifts[at], tonic_at(routes, ending, at))
  claim routes[at][tonic_at(routes, ending, at)] is some(route)
    and route.cost == total_cost(parts, costs, shifts, at + 1)

  if at > 0 {
    traced_route_is_real(routes, parts, costs, shifts, ending, at - 1)
  }
}

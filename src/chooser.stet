// Chooses how far to transpose each song of a set, so that the key changes cost as little as they
// can. A *shift* is a number of semitones, and is negative for down.
part proofs/chooser

import ./costs { Cost, Costs }
import ./music { Key, Range, Tonic, octave }

// A song as its singer has to manage it.
pub data Vocal { melody: Range, voice: Range }

// What limits one song's key. `melody` is in the written key, and an instrumental has no `vocal`.
pub data Part {
  written: Key,
  vocal: Vocal? = none,
  pin: Key? = none,
  // False if the band stops before this song, so that the change of key is free.
  is_joined: Bool = true,
}

// No melody can move further than this and stay in any voice.
pub type Shift = Int where -10 * octave < it < 10 * octave

pub spec fn is_allowed(part: Part, shift: Int) -> Bool {
  is_in_range = if part.vocal is some(vocal) {
    vocal.voice.low <= vocal.melody.low + shift and vocal.melody.high + shift <= vocal.voice.high
  } else {
    true
  }

  keeps_pin = if part.pin is some(pin) {
    pin.mode == part.written.mode and pin.tonic == (part.written.tonic + shift).floor_mod(octave)
  } else {
    true
  }

  is_in_range and keeps_pin
}

pub spec fn are_allowed(parts: [Part], shifts: [Shift]) -> Bool {
  shifts.size == parts.size and every i in 0..parts.size { is_allowed(parts[i], shifts[i]) }
}

// The cost of the key changes among the first `count` songs.
pub spec fn total_cost(parts: [Part], costs: Costs, shifts: [Shift], count: Int) -> Int {
  if count < 2 or count > parts.size or count > shifts.size { return 0 }
  from = parts[count - 2].written.shifted(shifts[count - 2])
  to = parts[count - 1].written.shifted(shifts[count - 1])
  change = if parts[count - 1].is_joined { costs.between(from, to) } else { 0 }
  total_cost(parts, costs, shifts, count - 1) + change
}

pub spec fn are_cheapest(parts: [Part], costs: Costs, shifts: [Shift]) -> Bool {
  every other: List<Shift> {
    if are_allowed(parts, other) {
      total_cost(parts, costs, shifts, parts.size) <= total_cost(parts, costs, other, parts.size)
    }
  }
}

pub fn Part.key_on(self, tonic: Tonic) -> Key { Key { tonic, mode: @written.mode } }

// The smallest shift that puts the song on this tonic, in whichever octave its singer can manage.
// Returns none if there's no such octave, or if the song is pinned to another key.
pub fn Part.shift_to(self, tonic: Tonic) -> Shift? {
  claim if result is some(shift) {
    is_allowed(self, shift) and @written.shifted(shift).tonic == tonic
  } else {
    every shift: Shift {
      not (is_allowed(self, shift) and @written.shifted(shift).tonic == tonic)
    }
  }

  key = @key_on(tonic)
  if @pin is some(pin) and pin != key { return none }
  nearest = @written.step_to(key)
  vocal = @vocal else return nearest
  lowest = vocal.voice.low - vocal.melody.low
  highest = vocal.voice.high - vocal.melody.high
  shift = if nearest < lowest {
    lowest + (nearest - lowest).floor_mod(octave)
  } else if nearest > highest {
    highest - (highest - nearest).floor_mod(octave)
  } else {
    nearest
  }

  if lowest <= shift <= highest { shift } else { none }
}

// The keys that the song may be played in, from C upward.
pub fn Part.allowed_keys(self) -> List<Key> {
  var keys = List<Key>()
  for tonic in 0..octave {
    if @shift_to(tonic) is not none { keys.push(@key_on(tonic)) }
  }

  keys
}

// The best way to play the set up to some song, and end on some tonic.
data Route {
  // That last song's shift.
  shift: Shift,
  // The tonic of the song before it.
  previous: Tonic = 0,
  cost: Int = 0,
  // How far all the songs are from their written keys, in semitones. This breaks ties.
  drift: Int,
}

// One song's routes, by tonic. There's none for a tonic that the song may not be on.
type Routes = [Route?; octave]

fn Route.beats(self, other: Route) -> Bool {
  @cost < other.cost or (@cost == other.cost and @drift < other.drift)
}

fn Part.drift_to(self, tonic: Tonic) -> Int { @written.step_to(@key_on(tonic)).abs() }

fn change_cost(costs: Costs, before: Part, from: Tonic, part: Part, to: Tonic) -> Cost {
  if part.is_joined { costs.between(before.key_on(from), part.key_on(to)) } else { 0 }
}

fn first_routes(part: Part) -> Routes {
  claim every tonic in 0..octave { is_first_route(result[tonic], part, tonic) }

  var routes: Routes = [none; octave]
  for tonic in 0..octave {
    routes[tonic] = if part.shift_to(tonic) is some(shift) {
      Route { shift, drift: part.drift_to(tonic) }
    } else {
      none
    }
  }

  routes
}

// The best of the ways to go on from the song `before` to `part`, on this tonic.
fn next_route(costs: Costs, earlier: Routes, before: Part, part: Part, tonic: Tonic) -> Route? {
  claim is_next_route(result, costs, earlier, before, part, tonic)

  shift = try part.shift_to(tonic)
  var best: Route? = none
  for previous in 0..octave {
    // No tonic that's been tried leads here more cheaply than `best` does.
    invariant every done in 0..previous {
      is_no_better(done, best, costs, earlier, before, part, tonic)
    }

    so_far = earlier[previous] else continue
    route = Route {
      shift,
      previous,
      cost: so_far.cost + change_cost(costs, before, previous, part, tonic),
      drift: so_far.drift + part.drift_to(tonic),
    }

    if best is some(chosen) and not route.beats(chosen) { continue }
    best = route
  }

  best
}

fn next_routes(costs: Costs, earlier: Routes, before: Part, part: Part) -> Routes {
  claim every tonic in 0..octave {
    is_next_route(result[tonic], costs, earlier, before, part, tonic)
  }

  var routes: Routes = [none; octave]
  for tonic in 0..octave {
    routes[tonic] = next_route(costs, earlier, before, part, tonic)
  }

  routes
}

fn all_routes(parts: [Part], costs: Costs) -> List<Routes> {
  claim result.size == parts.size and are_routes(result, parts, costs)

  var routes = List<Routes>()
  for at, part in parts {
    invariant routes.size == at and are_routes(routes, parts, costs)

    next = if at == 0 {
      first_routes(part)
    } else {
      next_routes(costs, routes[at - 1], parts[at - 1], part)
    }

    routes.push(next)
  }

  routes
}

// The tonic of the best of these routes.
fn best_ending(routes: Routes) -> Tonic? {
  claim every tonic in 0..octave {
    if routes[tonic] is some(route) {
      result is some(best) and routes[best] is some(chosen) and chosen.cost <= route.cost
    }
  }

  var best: (Tonic, Route)? = none
  for tonic in 0..octave {
    invariant if best is some((at, chosen)) { routes[at] == some(chosen) }

    route = routes[tonic] else continue
    if best is some((_, chosen)) and not route.beats(chosen) { continue }
    best = (tonic, route)
  }

  (try best).0
}

// Follows the route that ends on `ending` back to the first song, and returns its shifts.
fn trace_back(routes: [Routes], ending: Tonic) -> List<Shift> {
  claim result.size == routes.size
  claim follows_routes(result, routes, ending, 0)

  var shifts = List<Shift>.filled(routes.size, 0), tonic = ending
  for at in reverse 0..routes.size {
    invariant tonic == tonic_at(routes, ending, at - 1)

    route = routes[at][tonic] else panic("each route extends one for the song before")
    shifts[at] = route.shift
    tonic = route.previous
  }

  shifts
}

// The song at this position can't be in any key.
pub data NoKey { at: Size }

// Returns each song's shift. Among equally cheap choices, it takes one that's nearest to the
// written keys. This is the Viterbi algorithm, so its time is linear in the number of songs.
pub fn choose(parts: [Part], costs: Costs) -> List<Shift> {
  claim if succeeds {
    are_allowed(parts, result) and are_cheapest(parts, costs, result)
  }

  // It gives up only if there's no answer.
  claim if fails {
    every shifts: List<Shift> { not are_allowed(parts, shifts) }
  }

  claim if fails NoKey { at } {
    at < parts.size and every shift: Shift { not is_allowed(parts[at], shift) }
  }

  if parts.is_empty() { return [] }
  routes = all_routes(parts, costs)
  ending = best_ending(routes[parts.size - 1]) else {
    prove every other: List<Shift> { not are_allowed(parts, other) } by {
      no_route_is_missed(routes, parts, costs, other, parts.size - 1)
    }

    stuck = routes.find_where(song => song.all(route => route is none))
    fail NoKey { at: stuck else panic("the last song has no routes") }
  }

  shifts = trace_back(routes, ending)

  proof traced_route_is_real(routes, parts, costs, shifts, ending, parts.size - 1)
  prove every other: List<Shift> {
    if are_allowed(parts, other) {
      total_cost(parts, costs, shifts, parts.size) <= total_cost(parts, costs, other, parts.size)
    }
  } by {
    no_route_is_missed(routes, parts, costs, other, parts.size - 1)
  }

  shifts
}

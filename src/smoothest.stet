// Finds where a request would disturb a medley least.
import ./chooser { Part }
import ./jolts { Pulse }
import ./plan { Plan }
import ./songbook { Song }

// The row to insert a song at. It's below `selected`, which mustn't be above the playing song,
// and in the same outermost medley. The fewest jolts win, then the lowest cost, and then the
// soonest. Returns none if there's no medley just below `selected`, or if the song has no key.
pub fn smoothest_row(current: Plan, song: Song, selected: Size) -> Size? {
  claim if result is some(row) { selected < row < current.gig.lineup.rows.size }

  lineup = current.gig.lineup
  if lineup.rows.is_empty() { return none }
  depths = lineup.depths()
  outermost = depths[..selected + 1].find_last_where(depth => depth == 0)
    else panic("the first row isn't in a medley")
  (first_row, end_row) = lineup.span(outermost)
  first = current.cues_before(first_row)
  cues = current.cues[first..current.cues_before(end_row)]
  added = plan.part_for(current.gig.songbook, song, none) catch _ {
    panic("a plan's songs have their singers")
  }

  if added.allowed_keys().is_empty() { return none }

  var places = List<((Int, Int, Size, Size), Size)>()
  for row in selected + 1..end_row {
    position = current.cues_before(row) - first
    var parts = cues.map(cue => cue.part), pulses = cues.map(cue => cue.song.pulse())
    parts.insert(position, added)
    pulses.insert(position, song.pulse())

    // Between the same two songs, it stays out of an inner medley.
    depth = depths[row] + if lineup.rows[row] is :end { 1 } else { 0 }
    places.push(((count_jolts(current, pulses), lowest_cost(current, parts), position, depth), row))
  }

  (try places.min_by(((score, _)) => score)).1
}

fn count_jolts(current: Plan, pulses: [Pulse]) -> Int {
  var count = 0
  for at in 1..pulses.size {
    count += jolts.between(pulses[at - 1], pulses[at], current.gig.tempo_limit).count()
  }

  count
}

// The cost of these songs as one medley.
fn lowest_cost(current: Plan, parts: [Part]) -> Int {
  costs = current.gig.costs
  shifts = chooser.choose(parts.map(part => Part { ..part, is_joined: true }), costs) catch _ {
    panic("each of these songs has a key")
  }

  var total = 0
  for at in 1..parts.size {
    total += costs.between(
      parts[at - 1].written.shifted(shifts[at - 1]),
      parts[at].written.shifted(shifts[at]),
    )
  }

  total
}

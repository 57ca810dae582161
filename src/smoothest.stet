// Finds where a request would disturb a medley least.
import ./chooser { Part }
import ./jolts { Pulse }
import ./plan { Plan }
import ./songbook { Song }

// How rough a place is. The lowest wins, and each field only breaks a tie in those above it.
data Score {
  // In the whole medley, once the song is in it.
  jolts: Int,
  cost: Int,
  songs_before: Size,
  // How many medleys it's inside. Between the same two songs, it stays out of an inner one.
  depth: Size,
}

Score is Ordered

// The row to insert a song at. It's below `selected`, which mustn't be above the playing song,
// and in the same outermost medley. Returns none if there's no medley just below `selected`, or if
// the song has no key.
pub fn smoothest_row(plan: Plan, song: Song, selected: Size) -> Size? {
  claim if result is some(row) { selected < row < plan.gig.lineup.rows.size }

  lineup = plan.gig.lineup
  if lineup.rows.is_empty() { return none }
  depths = lineup.depths()
  outermost = depths[..selected + 1].find_last_where(depth => depth == 0)
    else panic("the first row isn't in a medley")
  (first_row, end_row) = lineup.span(outermost)
  first = plan.cues_before(first_row)
  cues = plan.cues[first..plan.cues_before(end_row)]
  added = plan.limits_of(song)
  if added.allowed_keys().is_empty() { return none }

  var places = List<(Score, Size)>()
  for row in selected + 1..end_row {
    position = plan.cues_before(row) - first
    var parts = cues.map(cue => cue.part), pulses = cues.map(cue => cue.song.pulse())
    parts.insert(position, added)
    pulses.insert(position, song.pulse())

    score = Score {
      jolts: count_jolts(plan, pulses),
      cost: lowest_cost(plan, parts),
      songs_before: position,
      depth: depths[row] + if lineup.rows[row] is :end { 1 } else { 0 },
    }

    places.push((score, row))
  }

  (try places.min_by(((score, _)) => score)).1
}

fn count_jolts(plan: Plan, pulses: [Pulse]) -> Int {
  var count = 0
  for at in 1..pulses.size {
    count += jolts.between(pulses[at - 1], pulses[at], plan.gig.tempo_limit).count()
  }

  count
}

// The cost of these songs as one medley.
fn lowest_cost(plan: Plan, parts: [Part]) -> Int {
  costs = plan.gig.costs
  shifts = chooser.choose(parts.map(part => Part { ..part, is_joined: true }), costs) catch _ {
    panic("each of these songs has a key")
  }

  var total = 0
  for at in 1..parts.size {
    total += costs.between(
      parts[at - 1].written.shifted(shifts[at - 1]),
      parts[at].written.shifted(shifts[at]),
    )
  }

  total
}

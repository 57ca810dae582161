// Checks the rules in NOTES.md on drawn gigs, by what's on the screen and the cue sheet.
import ./by_hand
import ./cue_sheet
import ./drawn
import ./gig { Gig }
import ./music { Key }
import ./reading { ScreenRow, SongLine }
import ./screens { Screen }

// These are all of the set list's rows, as the screen showed them.
fn check_set_list(screen: Screen, rows: [ScreenRow]) {
  sheet = reading.sheet(cue_sheet.text(screen.state.plan.value))
  expect sheet.lines == rows.map(row => row.line)
  check_songs(screen.state.gig(), rows.filter(row => row.line is :song(_)))
}

fn check_songs(gig: Gig, rows: [ScreenRow]) {
  playings = by_hand.playings(gig)
  expect rows.size == playings.size
  var total = 0, last_key: Key? = none
  for at, playing in playings {
    :song(shown) = rows[at].line else panic("this row should be a song")
    expect shown == SongLine {
      title: playing.song.title,
      key: playing.slot.pin else shown.key,
      is_joined: playing.after is not none,
      jolts_in_meter: playing.jolts_in_meter(),
      jolts_in_tempo: playing.jolts_in_tempo(gig.tempo_limit),
    }

    expect rows[at].is_pinned == (playing.slot.pin is not none)
    expect by_hand.singable_keys(gig.songbook, playing.song).has(shown.key)
    if rows[at].cost is some(cost) and last_key is some(from) {
      expect cost == gig.costs.between(from, shown.key)
      total += cost
    }

    last_key = shown.key
  }

  expect total == by_hand.lowest_cost(gig)
}

test "the screen and the sheet agree on songs, order, keys and jolts" (seed: u64) {
  set_time_limit(120s)

  // The screen is too short for most of these lists, so each row is read as it's selected.
  gig = drawn.gig(seed, most_rows: 24)
  var screen = Screen.of(gig, (80, 18)), rows = List<ScreenRow>()
  for _ in gig.lineup.rows {
    rows.push(reading.screen_row(screen.selection))
    screen.press("j")
  }

  check_set_list(screen, rows)
}

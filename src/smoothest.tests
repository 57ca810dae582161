import ./by_hand
import ./demo
import ./drawn
import ./gig { Gig }
import ./lineup { Row }
import ./samples { gig_of }

fn best(words: [Str], title: Str, selected: Size) -> Size? {
  gig = gig_of(words)
  smoothest_row(Plan.of(gig), gig.songbook.song(title) else panic("no such song"), selected)
}

test "a kolo goes beside another kolo, but never above the selected row" {
  words: List<Str> = ["[A", "Moravac", "Đurđevdan", "Ajde Jano", "]"]
  expect best(words, "Užičko kolo", 0) == 1

  // Both of the places that are left make six jolts at the same cost, so it takes the sooner.
  expect best(words, "Užičko kolo", 2) == 3
}

test "the smoothest row is outside an inner medley if it can be" {
  expect best(["[A", "[B", "Moravac", "]", "]"], "Užičko kolo", 2) == 4
}

test "there's no best row outside a medley, or for a song that has no key" {
  expect best([], "Moravac", 0) is none
  expect best(["Moravac", "[A", "]"], "Moravac", each(0, 2)) is none
  expect best(["[A", "]"], "Aria", 0) is none
}

test "no other row of the demo's second medley is smoother" {
  gig = demo.gig()
  song = gig.songbook.songs[each(0..12)]
  chosen = smoothest_row(Plan.of(gig), song, demo.first_dance) else panic("no row")
  for row in demo.jovano..=demo.end_of_first_dance {
    expect totals_with(gig, song, chosen) <= totals_with(gig, song, row)
  }
}

fn totals_with(take gig: Gig, song: Song, row: Size) -> (Int, Int) {
  gig.lineup.add_song(row, song.title)
  totals = Plan.of(gig).totals(demo.first_dance)
  (totals.jolts, totals.cost)
}

// How many medleys a song would be inside, if it were put at this row.
fn depth_at(rows: [Row], row: Size) -> Int {
  rows[..row].count(above => above is :medley(_)) - rows[..row].count(above => above is :end)
}

// The whole evening's jolts and cost with the song at a row, then how soon and how deep it is.
fn score_by_hand(take gig: Gig, song: Song, row: Size) -> (Int, Int, Int, Int) {
  songs_above = gig.lineup.rows[..row].count(above => above is :song(_))
  depth = depth_at(gig.lineup.rows, row)
  gig.lineup.add_song(row, song.title)
  (by_hand.jolt_count(gig), by_hand.lowest_cost(gig), songs_above, depth)
}

test "no row in the rest of any medley is smoother, or as smooth and sooner" (seed: u64, pick: u8) {
  set_time_limit(120s)
  gig = each(drawn.gig(seed, most_rows: 16), drawn.under_way(seed, most_rows: 16))
  current = Plan.of(gig)
  rows = gig.lineup.rows
  song = gig.songbook.songs[pick % gig.songbook.songs.size]
  is_singable = not by_hand.singable_keys(gig.songbook, song).is_empty()

  // The scores of the rows from just below the selected one to the band's next stop.
  var places = List<(Size, (Int, Int, Int, Int))>()
  for selected in reverse by_hand.request_row(gig, 0)..rows.size {
    row = selected + 1
    if is_singable and depth_at(rows, row) > 0 {
      places.insert(0, (row, score_by_hand(gig, song, row)))
    } else {
      places.clear()
    }

    expect smoothest_row(current, song, selected) == places.min_by(((_, score)) => score)?.0
  }
}

import ./gig { Gig }
import ./samples { demo_file, gig_of }

fn best(words: [Str], title: Str, selected: Size) -> Size? {
  gig = gig_of(words)
  smoothest_row(Plan.of(gig), gig.songbook.song(title) else panic("no such song"), selected)
}

test "a kolo goes beside another kolo, but never above the selected row" {
  words: List<Str> = ["[A", "Moravac", "Đurđevdan", "Ajde Jano", "]"]
  expect best(words, "Užičko kolo", 0) == 1

  // Both of the places that are left make six jolts at the same cost, so it takes the sooner.
  expect best(words, "Užičko kolo", 2) == 3
}

test "it stays out of an inner medley if it can" {
  expect best(["[A", "[B", "Moravac", "]", "]"], "Užičko kolo", 2) == 4
}

test "there's no best row outside a medley, or for a song that has no key" {
  expect best([], "Moravac", 0) is none
  expect best(["Moravac", "[A", "]"], "Moravac", each(0, 2)) is none
  expect best(["[A", "]"], "Aria", 0) is none
}

test "no other row of the demo's second medley is smoother" {
  gig = Gig.from_json(demo_file)
  song = gig.songbook.songs[each(0..12)]
  chosen = totals_with(gig, song, smoothest_row(Plan.of(gig), song, 5) else panic("no row"))
  for row in 6..15 { expect chosen <= totals_with(gig, song, row) }
}

fn totals_with(take gig: Gig, song: Song, row: Size) -> (Int, Int) {
  gig.lineup.add_song(row, song.title)
  totals = Plan.of(gig).totals(5)
  (totals.jolts, totals.cost)
}

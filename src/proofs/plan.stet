// Lemmas that lead from a row of the lineup to its cue.
part of plan

// A song that comes no later than the cue at `last` has a cue too.
proof fn song_has_cue(gig: Gig, cues: [Cue], row: Size, last: Size) {
  require are_cues(gig, cues, gig.lineup.rows.size) and last < cues.size
  require row <= cues[last].row and gig.lineup.rows.get(row) is some(:song(_))
  decreases last

  claim any at in 0..=last { cues[at].row == row }

  if last > 0 and row <= cues[last - 1].row { song_has_cue(gig, cues, row, last - 1) }
}

proof fn row_is_not_stuck(plan: Plan, row: Size) {
  require row < plan.gig.lineup.rows.size

  claim not is_stuck(plan.gig.songbook, plan.gig.lineup.rows[row])

  if plan.gig.lineup.rows[row] is not :song(_) { return }
  song_has_cue(plan.gig, plan.cues, row, plan.cues.size - 1)
}

proof fn no_row_is_stuck(plan: Plan) {
  claim every row in plan.gig.lineup.rows { not is_stuck(plan.gig.songbook, row) }

  prove every at in 0..plan.gig.lineup.rows.size {
    not is_stuck(plan.gig.songbook, plan.gig.lineup.rows[at])
  } by {
    row_is_not_stuck(plan, at)
  }
}

proof fn cue_is_stuck(gig: Gig, cues: [Cue], at: Size) {
  require are_cues(gig, cues, gig.lineup.rows.size) and at < cues.size
  require every shift: Shift { not is_allowed(cues[at].part, shift) }

  claim has_stuck_song(gig, cues[at].song.title) and not is_playable(gig)

  prove is_stuck(gig.songbook, gig.lineup.rows[cues[at].row])
}

proof fn cues_are_in_order(plan: Plan) {
  claim every last in 0..plan.cues.size {
    every first in 0..last { plan.cues[first].row < plan.cues[last].row }
  }
}

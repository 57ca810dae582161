// Where a waiting request goes. That's decided once, as a `Choice`, which Enter and `b` act on and
// page 4 describes.
import ./lineup { has_song_at, is_unbroken }
import ./plan { Plan }
import ./smoothest
import ./songbook { Song }

// What `b` does with the request. Enter shares only the anchor, and otherwise adds the song below.
pub type Route =
  | share_anchor            // The anchor has the song, and takes the request.
  | share_other(row: Size)  // Another row in the rest of the medley does.
  | add_smoothly            // The song is added wherever in the rest of the medley it fits best.
  | add_below               // There's no medley to choose a place in.

pub data Choice {
  // The selected row, or the playing song's if that's further down.
  anchor: Size,
  route: Route,
  // The playing song's row, if it has this song but may be over.
  passed_over: Size?,
  // The first row from the anchor down that has the song and can take a request, in any medley.
  next_with_song: Size?,
}

// The row that a request goes on. If it's new, the song is added there.
pub data Place { row: Size, is_new: Bool }

pub fn choose(plan: Plan, selected: Size, title: Str) -> Choice {
  claim result.anchor == anchor_of(plan, selected)
  claim match result.route {
    :share_anchor => is_shared_first(plan, selected, title, result.anchor)
    :share_other(row) => is_shared_first(plan, selected, title, row)
    :add_smoothly | :add_below => is_nowhere_to_come(plan, selected, title)
  }

  lineup = plan.gig.lineup
  playing = plan.playing_row()
  anchor = max(selected, playing else 0)

  // If the band is in the anchor's medley, the rest of that begins with the playing song.
  rest = if playing is some(row) and lineup.has_no_stop(row, anchor) { row } else { anchor }

  // The program can't know when a song ends, so one that the band stops after takes no request.
  over = if plan.goes_on_after(plan.started_count()) { none } else { playing }
  first_open = if over is some(row) { row + 1 } else { 0 }

  next_with_song = lineup.find_song(max(anchor, first_open), title)
  route: Route = if next_with_song == anchor {
    :share_anchor
  } else if lineup.find_song(max(rest, first_open), title) is some(row)
      and lineup.has_no_stop(rest, row) {
    :share_other(row)
  } else if lineup.is_inside_medley(lineup.row_below(anchor)) {
    :add_smoothly
  } else {
    :add_below
  }

  is_passed_over = over is some(row) and lineup.rows[row] is :song(slot) and slot.song == title
  Choice { anchor, route, passed_over: if is_passed_over { over } else { none }, next_with_song }
}

// Where Enter puts the request.
pub fn Choice.nearest_place(self, plan: Plan) -> Place {
  if @route is :share_anchor { return Place { row: @anchor, is_new: false } }
  Place { row: plan.gig.lineup.row_below(@anchor), is_new: true }
}

// Where `b` puts it. Finding the smoothest row is slow, so that waits until it's needed here.
pub fn Choice.best_place(self, plan: Plan, song: Song) -> Place {
  claim match @route {
    :share_anchor => result == Place { row: @anchor, is_new: false }
    :share_other(row) => result == Place { row, is_new: false }
    :add_smoothly | :add_below => result.is_new
  }

  if @route is :share_other(row) { return Place { row, is_new: false } }
  if @route is :add_smoothly and smoothest.smoothest_row(plan, song, @anchor) is some(row) {
    return Place { row, is_new: true }
  }

  @nearest_place(plan)
}

// The row that counts as selected. It's never above the playing song.
pub spec fn anchor_of(plan: Plan, selected: Size) -> Size {
  max(selected, plan.playing_row() else 0)
}

// This row is the playing song, and no song follows straight on.
pub spec fn may_be_over(plan: Plan, row: Size) -> Bool {
  row == plan.playing_row() and not plan.goes_on_after(plan.started_count())
}

// The song is at this row, which is `from` or comes after it with no stop on the way. One that may
// be over doesn't count.
pub spec fn is_to_come(plan: Plan, title: Str, from: Size, at: Size) -> Bool {
  rows = plan.gig.lineup.rows
  from <= at
    and has_song_at(rows, at, title)
    and is_unbroken(rows, from + 1, at)
    and not may_be_over(plan, at)
}

// What's to come is counted from the playing song, unless the band stops before the selected row.
pub spec fn counted_from(plan: Plan, selected: Size) -> Size {
  playing = plan.playing_row() else return selected
  if is_unbroken(plan.gig.lineup.rows, playing + 1, selected) { playing } else { selected }
}

// No row with this song is to come, so it may be added.
pub spec fn is_nowhere_to_come(plan: Plan, selected: Size, title: Str) -> Bool {
  from = counted_from(plan, selected)
  anchor = anchor_of(plan, selected)
  every at in 0..plan.gig.lineup.rows.size {
    not is_to_come(plan, title, from, at) and not is_to_come(plan, title, anchor, at)
  }
}

// This row is the anchor, if that has the song, and otherwise the first with it that's to come.
pub spec fn is_shared_first(plan: Plan, selected: Size, title: Str, row: Size) -> Bool {
  from = counted_from(plan, selected)
  anchor = anchor_of(plan, selected)
  if has_song_at(plan.gig.lineup.rows, anchor, title) and not may_be_over(plan, anchor) {
    row == anchor
  } else {
    is_to_come(plan, title, from, row)
      and every at in 0..row { not is_to_come(plan, title, from, at) }
  }
}

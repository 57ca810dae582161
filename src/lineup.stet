// The order of the evening. It's a flat list of rows, in which a medley is a heading, the rows
// that it holds, and an end. So a song joins or leaves a medley just by moving past one of those.
import ./music { Key }
import ./refusal { Refusal }
import ./songbook { Name }

// One playing of a song, by its title.
pub data Slot { song: Name, pin: Key? = none }

pub type Row = song(Slot) | medley(Name) | end

pub type Lineup { pub readonly rows: List<Row> = [] }

pub type Direction = up | down

// A step goes into a neighboring medley, and a hop goes over it.
pub type Stride = step | hop

pub fn Lineup.of(take rows: List<Row>) -> Lineup { Lineup { rows } }

// How the row changes the number of medleys that are open.
pub fn Row.nesting(self) -> Int {
  match self {
    :song(_) => 0
    :medley(_) => 1
    :end => -1
  }
}

// Fails unless the headings and ends pair up. The other methods rely on that, and keep it so.
pub fn Lineup.check(self) {
  var depth = 0
  for row in @rows {
    depth += row.nesting()
    if depth < 0 { fail Refusal.unpaired_medley }
  }

  if depth != 0 { fail Refusal.unpaired_medley }
}

// The rows of the song or medley at a row, as the first and the one after the last.
pub fn Lineup.span(self, at: Size) -> (Size, Size) {
  require at < @rows.size

  claim result.0 <= at < result.1 <= @rows.size

  var first = at, last = at, depth = @rows[at].nesting()
  while depth > 0 {
    last += 1
    depth += @rows[last].nesting()
  }

  while depth < 0 {
    first -= 1
    depth += @rows[first].nesting()
  }

  (first, last + 1)
}

pub fn Lineup.add_song(edit self, at: Size, title: Name) {
  @rows.insert(at, :song(Slot { song: title }))
}

// Makes a medley of the rows from `first` up to `end`, which have to be whole songs and medleys.
pub fn Lineup.add_medley(edit self, first: Size, end: Size, name: Name) {
  @rows.insert(end, :end)
  @rows.insert(first, :medley(name))
}

pub fn Lineup.rename_medley(edit self, at: Size, name: Name) {
  require at < @rows.size and @rows[at] is :medley(_)

  @rows[at] = :medley(name)
}

// Takes out a song, or dissolves a medley and leaves what it held.
pub fn Lineup.remove(edit self, at: Size) {
  if @rows[at] is :song(_) {
    @rows.remove(at)
  } else {
    (first, end) = @span(at)
    @rows.remove(end - 1)
    @rows.remove(first)
  }
}

pub fn Lineup.set_pin(edit self, at: Size, pin: Key?) {
  :song(slot) = @rows[at] else panic("only a song can be pinned")
  @rows[at] = :song(Slot { ..slot, pin })
}

// Moves a song or a whole medley, and returns its new position. Moving a medley's end takes in or
// lets out a neighbor. What can't go any further stays where it is.
pub fn Lineup.move(edit self, at: Size, direction: Direction, stride: Stride) -> Size {
  // Every song keeps its pin, and none is lost or doubled.
  claim is_permutation(@rows, old @rows)

  is_end = @rows[at] is :end
  (first, end) = if is_end { (at, at + 1) } else { @span(at) }
  next = if direction is :up { first - 1 } else { end }
  neighbor = @rows.get(next) else return at

  // Positive if the move leads into a medley, and negative if it leads out of one.
  inward = if direction is :up { -neighbor.nesting() } else { neighbor.nesting() }
  if is_end and inward < 0 { return at }
  goes_over = inward > 0 and (is_end or stride is :hop)
  (passed_first, passed_end) = if goes_over { @span(next) } else { (next, next + 1) }
  if direction is :up {
    swap_blocks(edit @rows, passed_first, first, end)
    passed_first
  } else {
    swap_blocks(edit @rows, first, end, passed_end)
    first + (passed_end - end)
  }
}

// Swaps the rows from `first` up to `middle` with those from `middle` up to `end`.
fn swap_blocks(edit rows: List<Row>, first: Size, middle: Size, end: Size) {
  require first <= middle <= end <= rows.size

  claim is_permutation(rows, old rows)

  rows = rows[..first] + rows[middle..end] + rows[first..middle] + rows[end..]
}

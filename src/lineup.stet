// The order of the evening. It's a flat list of rows, in which a medley is a heading, the rows
// that it holds, and an end. So a song joins or leaves a medley just by moving past one of those.
//
// A guest's request is kept in one of two places: on the song that answers it, or in `waiting`.
part proofs/lineup

import json { Json }
import ./music { Key, Range }
import ./refusal { Refusal }
import ./songbook { Name, Songbook }

// What a song had when the band started it, and keeps from then on. The number is as on the cue
// sheet, and an instrumental has no `sung` notes.
pub data Start { number: Size, key: Key, sung: Range? = none }

// A song as it stands in one row, by its title. `guests` are those who asked for it.
pub data Slot { song: Name, pin: Key? = none, guests: List<Name> = [], start: Start? = none }

// The song needn't be in the songbook.
pub data Request { guest: Name, song: Name }

pub type Row = song(Slot) | medley(Name) | end

pub type Lineup { pub readonly rows: List<Row> = [], pub readonly waiting: List<Request> = [] }

pub Lineup is Json

pub spec fn times_placed(row: Row, request: Request) -> Int {
  if row is :song(slot) and slot.song == request.song {
    slot.guests.count_of(request.guest)
  } else {
    0
  }
}

// How often this request is in the lineup, whether placed or waiting.
pub spec fn times_asked(lineup: Lineup, request: Request) -> Int {
  lineup.waiting.count_of(request) + lineup.rows.sum(row => times_placed(row, request))
}

pub spec fn keeps_requests(earlier: Lineup, later: Lineup) -> Bool {
  every request: Request { times_asked(later, request) == times_asked(earlier, request) }
}

// The songs in the evening's order, each with its pin and its guests.
pub spec fn songs_of(rows: [Row]) -> [Row] { rows.filter(row => row is :song(_)) }

// The song at this row has the new pin, and nothing else is different.
pub spec fn changes_one_pin(earlier: [Row], later: [Row], at: Size, pin: Key?) -> Bool {
  earlier.get(at) is some(:song(slot))
    and later == earlier.with_item_at(at, :song(Slot { ..slot, pin }))
}

// The song at this row has the new start, and nothing else is different.
pub spec fn changes_one_start(earlier: [Row], later: [Row], at: Size, start: Start?) -> Bool {
  earlier.get(at) is some(:song(slot))
    and later == earlier.with_item_at(at, :song(Slot { ..slot, start }))
}

// A song that was started after the first `kept` loses its start, and nothing else.
pub spec fn taken_back(row: Row, kept: Size) -> Row {
  if row is :song(slot) and slot.start is some(start) and start.number > kept {
    :song(Slot { ..slot, start: none })
  } else {
    row
  }
}

// The song at this row has the same title, pin and start, and no other row is different at all.
pub spec fn changes_only_guests(earlier: [Row], later: [Row], at: Size) -> Bool {
  earlier.get(at) is some(:song(was))
    and later.get(at) is some(:song(now))
    and now.song == was.song
    and now.pin == was.pin
    and now.start == was.start
    and later == earlier.with_item_at(at, :song(now))
}

// This row has the new song, with the same pin and start but no guests. No other row is different.
pub spec fn changes_one_song(earlier: [Row], later: [Row], at: Size, title: Name) -> Bool {
  earlier.get(at) is some(:song(slot))
    and later == earlier.with_item_at(at, :song(Slot { ..slot, song: title, guests: [] }))
}

pub spec fn retitled(row: Row, from: Name, to: Name) -> Row {
  if row is :song(slot) and slot.song == from { :song(Slot { ..slot, song: to }) } else { row }
}

pub spec fn retitled_request(request: Request, from: Name, to: Name) -> Request {
  if request.song == from { Request { ..request, song: to } } else { request }
}

// A request for the song `from`, however it's spelled, is now for `to`. Any other is as it was.
pub spec fn redirected(request: Request, book: Songbook, from: Name, to: Name) -> Request {
  is_for_song = book.song_like(request.song) is some(song) and song.title == from
  if is_for_song { Request { ..request, song: to } } else { request }
}

// Whatever had one title has the other, and nothing else is different.
pub spec fn follows_title(earlier: Lineup, later: Lineup, from: Name, to: Name) -> Bool {
  later.rows == earlier.rows.map(row => retitled(row, from, to))
    and later.waiting == earlier.waiting.map(request => retitled_request(request, from, to))
}

// How often a request should be in the lineup, once those for the title `from` are for `to`.
pub spec fn times_carried(earlier: Lineup, from: Name, to: Name, request: Request) -> Int {
  stayed = if request.song == from { 0 } else { times_asked(earlier, request) }
  came = if request.song == to {
    times_asked(earlier, Request { ..request, song: from })
  } else {
    0
  }

  stayed + came
}

// No request is lost or doubled by a change of title.
pub spec fn carries_requests(earlier: Lineup, later: Lineup, from: Name, to: Name) -> Bool {
  every request: Request {
    times_asked(later, request) == times_carried(earlier, from, to, request)
  }
}

pub type Direction = up | down

// A step goes into a neighboring medley, and a hop goes over it.
pub type Stride = step | hop

pub fn Lineup.of(take rows: List<Row>) -> Lineup { Lineup { rows } }

// How the row changes the number of medleys that are open.
pub fn Row.nesting(self) -> Int {
  match self {
    :song(_) => 0
    :medley(_) => 1
    :end => -1
  }
}

// No medley ends before it has begun, and each one ends.
pub spec fn are_paired(rows: [Row]) -> Bool {
  rows.sum(row => row.nesting()) == 0
    and every count in 0..=rows.size { rows[..count].sum(row => row.nesting()) >= 0 }
}

// Some medley is open just before each of these rows.
pub spec fn is_unbroken(rows: [Row], first: Int, last: Int) -> Bool {
  every at in 0..rows.size {
    if first <= at <= last { rows[..at].sum(row => row.nesting()) > 0 }
  }
}

// Fails unless the headings and ends pair up. The other methods rely on that, and keep it so.
pub fn Lineup.check(self) {
  claim succeeds == are_paired(@rows)
  claim if fails { fails Refusal.unpaired_medley }

  var depth = 0
  for at, row in @rows {
    invariant depth == @rows[..at].sum(done => done.nesting())
    invariant every count in 0..=at { @rows[..count].sum(done => done.nesting()) >= 0 }

    depth += row.nesting()
    if depth < 0 { fail Refusal.unpaired_medley }
  }

  if depth != 0 { fail Refusal.unpaired_medley }
}

fn Row.as_slot(self) -> Slot? {
  if self is :song(slot) { slot } else { none }
}

pub spec fn slots_of(rows: [Row]) -> [Slot] { rows.filter_map(row => row.as_slot()) }

// The songs in the evening's order.
pub fn Lineup.slots(self) -> List<Slot> {
  claim result == slots_of(@rows)

  @rows.filter_map(row => row.as_slot())
}

// The started songs come before all others, each at the number that it was started with.
pub spec fn are_in_turn(slots: [Slot]) -> Bool {
  every at in 0..slots.size {
    if slots[at].start is some(start) {
      start.number == at + 1 and every earlier in 0..at { slots[earlier].start is not none }
    }
  }
}

pub fn Lineup.check_starts(self) {
  claim succeeds == are_in_turn(slots_of(@rows))
  claim if fails Refusal(refusal) { refusal is :started_out_of_turn(_) }

  slots = @slots()
  started = slots.find_where(slot => slot.start is none) else slots.size
  for at, slot in slots {
    if slot.start is some(start) and (at >= started or start.number != at + 1) {
      fail Refusal.started_out_of_turn(slot.song)
    }
  }
}

// How many medleys each row is inside. A heading or an end isn't inside its own.
pub fn Lineup.depths(self) -> List<Size> {
  var depths = List<Size>(), depth = 0
  for row in @rows {
    depths.push(min(depth, depth + row.nesting()))
    depth += row.nesting()
  }

  depths
}

// Where a new row goes, to be just below this one. In an empty lineup, it's the first.
pub fn Lineup.row_below(self, at: Size) -> Size {
  if @rows.is_empty() { 0 } else { at + 1 }
}

// Whether a song that's added at this row would be in a medley.
pub fn Lineup.is_inside_medley(self, at: Size) -> Bool { @rows[..at].sum(row => row.nesting()) > 0 }

// The rows of the song or medley at a row, as the first and the one after the last.
pub fn Lineup.span(self, at: Size) -> (Size, Size) {
  require at < @rows.size

  claim result.0 <= at < result.1 <= @rows.size
  claim if @rows[at] is not :song(_) {
    result.0 < result.1 - 1 and @rows[result.0] is :medley(_) and @rows[result.1 - 1] is :end
  }

  var first = at, last = at, depth = @rows[at].nesting()
  while depth > 0 {
    invariant if last > at {
      depth > 0 or (depth == 0 and @rows[last] is :end)
    } else {
      depth == @rows[at].nesting()
    }

    last += 1
    depth += @rows[last].nesting()
  }

  while depth < 0 {
    invariant if first < at {
      depth < 0 or (depth == 0 and @rows[first] is :medley(_))
    } else {
      depth == min(@rows[at].nesting(), 0)
    }

    first -= 1
    depth += @rows[first].nesting()
  }

  (first, last + 1)
}

pub fn Lineup.has_song(self, title: Str) -> Bool {
  @rows.any(row => row is :song(slot) and slot.song == title)
}

pub fn Lineup.has_started(self, title: Str) -> Bool {
  @rows.any(row => row is :song(slot) and slot.song == title and slot.start is not none)
}

pub spec fn has_song_at(rows: [Row], at: Int, title: Str) -> Bool {
  rows.get(at) is some(:song(slot)) and slot.song == title
}

// The first row from `first` down that has this song.
pub fn Lineup.find_song(self, first: Size, title: Str) -> Size? {
  claim if result is some(at) { first <= at and has_song_at(@rows, at, title) }
  claim every at in first..(result else @rows.size) { not has_song_at(@rows, at, title) }

  for at in first..@rows.size {
    if @rows[at] is :song(slot) and slot.song == title { return at }
  }

  none
}

// Whether the band plays on from one row to a later one, as it does within an outermost medley.
pub fn Lineup.has_no_stop(self, from: Size, to: Size) -> Bool {
  require from <= to < @rows.size

  claim result == is_unbroken(@rows, from + 1, to)

  var depth = @rows[..from].sum(row => row.nesting())
  for at in from..to {
    invariant depth == @rows[..at].sum(row => row.nesting()) and is_unbroken(@rows, from + 1, at)

    depth += @rows[at].nesting()
    if depth <= 0 { return false }
  }

  true
}

fn Lineup.slot(self, at: Size) -> edit Slot {
  if edit @rows[at] is :song(slot) { slot } else { panic("this row should be a song") }
}

pub fn Lineup.add_song(edit self, at: Size, title: Name) {
  claim keeps_requests(old self, self) and @waiting == old @waiting
  claim @rows[at] == :song(Slot { song: title }) and @rows.without(at) == old @rows

  @rows.insert(at, :song(Slot { song: title }))
}

// Makes a medley of the rows from `first` up to `end`, which have to be whole songs and medleys.
pub fn Lineup.add_medley(edit self, first: Size, end: Size, name: Name) {
  claim keeps_requests(old self, self) and @waiting == old @waiting
  claim songs_of(@rows) == songs_of(old @rows)

  @rows.insert(end, :end)
  proof songs_stay_without(@rows, end)
  @rows.insert(first, :medley(name))
}

pub fn Lineup.rename_medley(edit self, at: Size, name: Name) {
  require at < @rows.size and @rows[at] is :medley(_)

  claim keeps_requests(old self, self) and @waiting == old @waiting
  claim songs_of(@rows) == songs_of(old @rows)

  @rows[at] = :medley(name)
}

// Takes out a song, whose requests go back to waiting. Or dissolves a medley, and leaves what it
// held.
pub fn Lineup.remove(edit self, at: Size) {
  claim keeps_requests(old self, self)
  claim if (old @rows)[at] is :song(_) {
    @rows == (old @rows).without(at)
  } else {
    songs_of(@rows) == songs_of(old @rows)
  }

  if @rows[at] is :song(slot) {
    @waiting.append(slot.requests())
    @rows.remove(at)
  } else {
    (first, end) = @span(at)
    proof songs_stay_without(@rows, end - 1)
    @rows.remove(end - 1)
    @rows.remove(first)
  }
}

// Puts another song in a row. Its guests asked for the old one, so their requests wait again.
pub fn Lineup.swap_song(edit self, at: Size, title: Name) {
  claim keeps_requests(old self, self)
  claim changes_one_song(old @rows, @rows, at, title)

  edit slot = @slot(at)
  requests = slot.requests()
  slot.song = title
  slot.guests.clear()
  @waiting.append(requests)
}

pub fn Lineup.set_pin(edit self, at: Size, pin: Key?) {
  claim keeps_requests(old self, self) and @waiting == old @waiting
  claim changes_one_pin(old @rows, @rows, at, pin)

  @slot(at).pin = pin
}

pub fn Lineup.set_start(edit self, at: Size, start: Start?) {
  claim keeps_requests(old self, self) and @waiting == old @waiting
  claim changes_one_start(old @rows, @rows, at, start)

  @slot(at).start = start
}

// Takes back the starts of all but the first `kept` songs.
pub fn Lineup.take_back(edit self, kept: Size) {
  claim keeps_requests(old self, self) and @waiting == old @waiting
  claim @rows == (old @rows).map(row => taken_back(row, kept))

  for edit row in @rows {
    if edit row is :song(slot) and slot.start is some(start) and start.number > kept {
      slot.start = none
    }
  }
}

// Moves a song or a whole medley, and returns its new position. Moving a medley's end takes in or
// lets out a neighbor. What can't go any further stays where it is.
pub fn Lineup.move(edit self, at: Size, direction: Direction, stride: Stride) -> Size {
  // Every song keeps its pin, and none is lost or doubled.
  claim is_permutation(@rows, old @rows)
  claim keeps_requests(old self, self)

  is_end = @rows[at] is :end
  (first, end) = if is_end { (at, at + 1) } else { @span(at) }
  next = if direction is :up { first - 1 } else { end }
  neighbor = @rows.get(next) else return at

  // Positive if the move leads into a medley, and negative if it leads out of one.
  inward = if direction is :up { -neighbor.nesting() } else { neighbor.nesting() }
  if is_end and inward < 0 { return at }
  goes_over = inward > 0 and (is_end or stride is :hop)
  (passed_first, passed_end) = if goes_over { @span(next) } else { (next, next + 1) }
  if direction is :up {
    swap_blocks(edit @rows, passed_first, first, end)
    passed_first
  } else {
    swap_blocks(edit @rows, first, end, passed_end)
    first + (passed_end - end)
  }
}

// Swaps the rows from `first` up to `middle` with those from `middle` up to `end`.
fn swap_blocks(edit rows: List<Row>, first: Size, middle: Size, end: Size) {
  require first <= middle <= end <= rows.size

  claim is_permutation(rows, old rows)

  rows = rows[..first] + rows[middle..end] + rows[first..middle] + rows[end..]
}

fn Slot.requests(self) -> List<Request> {
  claim every request: Request {
    result.count_of(request) == times_placed(:song(self), request)
  }

  claim result == @guests.map(guest => Request { guest, song: @song })

  var requests = List<Request>()
  for at, guest in @guests {
    invariant requests == @guests[..at].map(done => Request { guest: done, song: @song })

    requests.push(Request { guest, song: @song })
  }

  requests
}

pub fn Lineup.ask(edit self, request: Request) {
  claim @waiting == old @waiting + [request] and @rows == old @rows

  @waiting.push(request)
}

// Deletes a request that's waiting. This is the only way that one leaves the lineup.
pub fn Lineup.withdraw(edit self, index: Size) {
  claim @waiting == (old @waiting).without(index) and @rows == old @rows

  @waiting.remove(index)
}

// Answers a waiting request with the song at a row, which has to be the one that it asks for.
pub fn Lineup.place(edit self, index: Size, at: Size) {
  claim keeps_requests(old self, self)
  claim @waiting == (old @waiting).without(index)
  claim changes_only_guests(old @rows, @rows, at)
  claim times_placed(@rows[at], (old @waiting)[index]) > 0

  request = @waiting.remove(index)
  edit slot = @slot(at)
  if slot.song != request.song { panic("a request is answered by the song that it asks for") }
  slot.guests.push(request.guest)
}

// Sends a placed request back to waiting. Its song stays in the lineup.
pub fn Lineup.unplace(edit self, at: Size, guest_index: Size) {
  claim keeps_requests(old self, self)
  claim changes_only_guests(old @rows, @rows, at)
  claim (old @rows)[at] is :song(was)
    and @waiting == old @waiting + [Request { guest: was.guests[guest_index], song: was.song }]

  edit slot = @slot(at)
  request = Request { guest: slot.guests.remove(guest_index), song: slot.song }
  @waiting.push(request)
}

// Gives the songbook's spelling to the waiting requests for one of its songs.
pub fn Lineup.respell_requests(edit self, book: Songbook, title: Name) {
  claim @rows == old @rows
  claim @waiting == (old @waiting).map(request => redirected(request, book, title, title))

  for edit request in @waiting {
    if book.song_like(request.song)?.title == title { request.song = title }
  }
}

// Follows a change of title in the songbook.
pub fn Lineup.rename_song(edit self, from: Name, to: Name) {
  claim follows_title(old self, self, from, to)
  claim carries_requests(old self, self, from, to)

  for edit row in @rows {
    if edit row is :song(slot) and slot.song == from { slot.song = to }
  }

  for edit request in @waiting {
    if request.song == from { request.song = to }
  }

  proof retitling_carries_requests(old self, self, from, to)
}

pub type Status = waiting(index: Size) | placed(row: Size, guest_index: Size)
pub data Listed { request: Request, status: Status }

// Every request. Those that are waiting come first, and then the rest in the evening's order.
pub fn Lineup.requests(self) -> List<Listed> {
  claim every request: Request { times_listed(result, request) == times_asked(self, request) }
  claim every entry in result { is_where_listed(self, entry) }

  var listed = List<Listed>()
  for index, asked in @waiting {
    invariant every entry in listed { is_where_listed(self, entry) }
    invariant every request: Request {
      times_listed(listed, request) == @waiting[..index].count_of(request)
    }

    listed.push(Listed { request: asked, status: :waiting(index) })
  }

  for at, row in @rows {
    // Each entry so far leads to its own request.
    invariant every entry in listed { is_where_listed(self, entry) }

    // The list has the waiting requests, and those on the rows so far.
    invariant every request: Request {
      times_listed(listed, request)
        == @waiting.count_of(request) + @rows[..at].sum(done => times_placed(done, request))
    }

    :song(slot) = row else continue
    spec earlier = listed
    placed = slot.requests()
    for index, asked in placed {
      invariant every request: Request {
        times_listed(listed, request)
          == times_listed(earlier, request) + placed[..index].count_of(request)
      }

      listed.push(Listed { request: asked, status: :placed(at, index) })
    }
  }

  listed
}

pub spec fn times_listed(listed: [Listed], request: Request) -> Int {
  listed.count(entry => entry.request == request)
}

// The entry's status leads to that very request, so a key that acts on it won't hit another.
pub spec fn is_where_listed(lineup: Lineup, entry: Listed) -> Bool {
  match entry.status {
    :waiting(index) => lineup.waiting.get(index) == some(entry.request)
    :placed(row, guest_index) => lineup.rows.get(row) is some(:song(slot))
      and slot.song == entry.request.song
      and slot.guests.get(guest_index) == some(entry.request.guest)
  }
}

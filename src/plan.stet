// A gig that has been checked, with a key for every song in its lineup. The screen and the cue
// sheet show nothing but Plans, so the claims here hold for whatever the players see.
part proofs/plan

import ./chooser { Part, Shift, Vocal, are_allowed, are_cheapest, is_allowed }
import ./costs { Cost }
import ./gig { Gig }
import ./jolts { Jolts }
import ./lineup { Row, Slot, Start, are_in_turn, are_paired, is_unbroken, slots_of }
import ./music { Key, Range, Tonic }
import ./refusal { Refusal, blamed_song }
import ./songbook { Song, Songbook, has_singer_of, is_consistent }

// The song at one row of the lineup, and how far it's transposed.
pub data Cue { row: Size, slot: Slot, song: Song, part: Part, shift: Shift = 0 }

pub type Plan { pub readonly gig: Gig, pub readonly cues: List<Cue> }
  // There's a cue for each song of the lineup, in order, and it has that song's real limits.
  claim are_cues(@gig, @cues, @gig.lineup.rows.size)

  // The started songs come first, and have the numbers that they were started with.
  claim @cues.map(cue => cue.slot) == slots_of(@gig.lineup.rows)
  claim are_in_turn(slots_of(@gig.lineup.rows))

  // The keys are within those limits, and no others that are within them cost less.
  claim are_allowed(@cues.map(cue => cue.part), @cues.map(cue => cue.shift))
  claim are_cheapest(@cues.map(cue => cue.part), @gig.costs, @cues.map(cue => cue.shift))

// These are the cues for the first `count` rows.
pub spec fn are_cues(gig: Gig, cues: [Cue], count: Int) -> Bool {
  rows = gig.lineup.rows
  next_row = if cues.is_empty() { 0 } else { cues[cues.size - 1].row + 1 }
  next_row <= count <= rows.size
    and has_no_songs(rows, next_row, count)
    and every at in 0..cues.size {
      is_cue(gig, cues[at], if at == 0 { none } else { cues[at - 1].row })
    }
}

// This is the cue for the first song after the row `previous`.
pub spec fn is_cue(gig: Gig, cue: Cue, previous: Size?) -> Bool {
  rows = gig.lineup.rows
  next_row = if previous is some(row) { row + 1 } else { 0 }
  next_row <= cue.row < rows.size
    and has_no_songs(rows, next_row, cue.row)
    and rows[cue.row] == :song(cue.slot)
    and gig.songbook.song(cue.slot.song) == some(cue.song)
    and has_limits_of_slot(gig.songbook, cue)
    and cue.part.is_joined == (previous is not none and is_unbroken(rows, next_row, cue.row))
}

pub spec fn has_limits_of_slot(book: Songbook, cue: Cue) -> Bool {
  start = cue.slot.start else return is_part(book, cue.song, cue.slot.pin, cue.part)
  is_started_part(cue.song, cue.slot.pin, start, cue.part)
}

// It allows just the key and notes that the song was started with, and those keep any pin.
pub spec fn is_started_part(song: Song, pin: Key?, start: Start, part: Part) -> Bool {
  if part.written != song.key or part.pin != start.key { return false }
  if pin is some(key) and key != start.key { return false }
  singing = song.singing else return part.vocal is none and start.sung is none
  start.sung is some(sung)
    and sung.high - sung.low == singing.melody.high - singing.melody.low
    and part.vocal == some(Vocal { melody: singing.melody, voice: sung })
}

pub spec fn is_part(book: Songbook, song: Song, pin: Key?, part: Part) -> Bool {
  if part.written != song.key or part.pin != pin { return false }
  singing = song.singing else return part.vocal is none
  book.singer(singing.singer) is some(singer)
    and part.vocal == some(Vocal { melody: singing.melody, voice: singer.range })
}

pub spec fn has_no_songs(rows: [Row], first: Int, end: Int) -> Bool {
  every at in 0..rows.size { not (first <= at < end and rows[at] is :song(_)) }
}

// The harm that must never happen, in the terms that the leader entered.
pub proof fn spares_singers_and_keeps_pins(plan: Plan, at: Size) {
  require at < plan.cues.size

  spec cue = plan.cues[at]
  claim if cue.slot.start is none and cue.song.singing is some(singing) {
    plan.gig.songbook.singer(singing.singer) is some(singer)
      and singer.range.low <= singing.melody.low + cue.shift
      and singing.melody.high + cue.shift <= singer.range.high
  }

  claim plan.gig.lineup.rows[cue.row] is :song(slot)
    and if slot.pin is some(pin) { cue.key() == pin }
}

// Transposed this far, the song has the key and the notes that it was started with.
pub spec fn sounds_as_started(song: Song, shift: Shift, start: Start) -> Bool {
  if song.key.shifted(shift) != start.key { return false }
  singing = song.singing else return start.sung is none
  start.sung is some(sung)
    and sung.low == singing.melody.low + shift
    and sung.high == singing.melody.high + shift
}

pub proof fn leaves_started_songs_alone(plan: Plan, at: Size) {
  require at < plan.cues.size

  spec cue = plan.cues[at]
  claim if cue.slot.start is some(start) {
    start.number == at + 1 and sounds_as_started(cue.song, cue.shift, start)
  }
}

// Transposed this far, the song is in its pinned key if it has one. It's as it was started, or if
// it's still to come, its singer can reach it.
pub spec fn fits(book: Songbook, slot: Slot, shift: Shift) -> Bool {
  song = book.song(slot.song) else return false
  if slot.pin is some(pin) and song.key.shifted(shift) != pin { return false }
  if slot.start is some(start) { return sounds_as_started(song, shift, start) }
  singing = song.singing else return true
  book.singer(singing.singer) is some(singer)
    and singer.range.low <= singing.melody.low + shift
    and singing.melody.high + shift <= singer.range.high
}

// This row is a song that can't be in any key.
pub spec fn is_stuck(book: Songbook, row: Row) -> Bool {
  row is :song(slot) and every shift: Shift { not fits(book, slot, shift) }
}

pub spec fn is_playable(gig: Gig) -> Bool {
  is_consistent(gig.songbook)
    and are_paired(gig.lineup.rows)
    and are_in_turn(slots_of(gig.lineup.rows))
    and every row in gig.lineup.rows { not is_stuck(gig.songbook, row) }
}

pub spec fn has_stuck_song(gig: Gig, title: Text) -> Bool {
  any row in gig.lineup.rows {
    row is :song(slot) and slot.song == title and is_stuck(gig.songbook, row)
  }
}

// The chooser could put the song on this tonic, for a singer with this voice.
pub spec fn suits(song: Song, voice: Range, tonic: Tonic) -> Bool {
  singing = song.singing else return true
  part = Part { written: song.key, vocal: Vocal { melody: singing.melody, voice } }
  part.shift_to(tonic) is not none
}

pub spec fn suits_the_same_keys(one: Song, other: Song) -> Bool {
  one.key.mode == other.key.mode and every voice: Range {
    every tonic: Tonic { suits(one, voice, tonic) == suits(other, voice, tonic) }
  }
}

// The limits on a song's key, if it's played by itself.
fn part_for(book: Songbook, song: Song, pin: Key?) -> Part {
  claim if succeeds { is_part(book, song, pin, result) }
  claim succeeds == has_singer_of(book, song)

  singing = song.singing else return Part { written: song.key, pin, is_joined: false }
  singer = book.singer(singing.singer) else fail Refusal.missing_singer(song.title, singing.singer)
  vocal = Vocal { melody: singing.melody, voice: singer.range }
  Part { written: song.key, vocal, pin, is_joined: false }
}

// A started song is held to its key as if by a pin, and to its octave by a voice that has just the
// notes that were sung. So its singer's present range doesn't come into it.
fn started_part(song: Song, pin: Key?, start: Start) -> Part {
  claim if succeeds { is_started_part(song, pin, start, result) }

  melody = song.singing?.melody
  if melody?.width() != start.sung?.width() or (pin is some(key) and key != start.key) {
    fail Refusal.unlike_its_start(song.title)
  }

  vocal = if melody is some(notes) and start.sung is some(sung) {
    some(Vocal { melody: notes, voice: sung })
  } else {
    none
  }

  Part { written: song.key, vocal, pin: start.key }
}

fn untransposed_cues(gig: Gig) -> List<Cue> {
  claim if succeeds { are_cues(gig, result, gig.lineup.rows.size) }
  claim if succeeds { result.map(cue => cue.slot) == slots_of(gig.lineup.rows) }
  claim if fails {
    any row in gig.lineup.rows { is_stuck(gig.songbook, row) }
  }

  claim if fails Refusal(refusal) and blamed_song(refusal) is some(title) {
    has_stuck_song(gig, title)
  }

  rows = gig.lineup.rows

  // `is_joined` is true while the band hasn't stopped since the last song.
  var cues = List<Cue>(), depth = 0, is_joined = false
  for at, row in rows {
    invariant are_cues(gig, cues, at) and depth == rows[..at].sum(done => done.nesting())
    invariant cues.map(cue => cue.slot) == slots_of(rows[..at])
    invariant is_joined
      == (not cues.is_empty() and is_unbroken(rows, cues[cues.size - 1].row + 1, at - 1))

    if depth <= 0 { is_joined = false }
    depth += row.nesting()
    :song(slot) = row else continue
    song = gig.songbook.song(slot.song) else fail Refusal.missing_song(slot.song)
    part = if slot.start is some(start) {
      started_part(song, slot.pin, start)
    } else {
      part_for(gig.songbook, song, slot.pin)
    }

    cues.push(Cue { row: at, slot, song, part: Part { ..part, is_joined } })
    is_joined = true
  }

  cues
}

// Fails with a Refusal if the gig is inconsistent, or if one of its songs can't be in any key.
pub fn Plan.of(take gig: Gig) -> Plan {
  claim if succeeds { result.gig == gig }
  claim succeeds == is_playable(gig)
  claim if fails Refusal(refusal) and blamed_song(refusal) is some(title) {
    has_stuck_song(gig, title)
  }

  gig.songbook.check()
  gig.lineup.check()
  gig.lineup.check_starts()
  cues = untransposed_cues(gig)
  parts = cues.map(cue => cue.part)
  shifts = chooser.choose(parts, gig.costs) catch stuck {
    proof cue_is_stuck(gig, cues, stuck.at)
    fail cues[stuck.at].why_no_key()
  }

  shifted = List.filled_by(cues.size, at => Cue { ..cues[at], shift: shifts[at] })
  prove shifted.map(cue => cue.part) == parts and shifted.map(cue => cue.shift) == shifts
  plan = Plan { gig, cues: shifted }
  proof no_row_is_stuck(plan)
  plan
}

pub fn Plan.empty() -> Plan { Plan { gig: Gig {}, cues: [] } }

fn Cue.why_no_key(self) -> Refusal {
  claim blamed_song(result) == @song.title

  if @slot.start is not none { return :unlike_its_start(@song.title) }
  if @slot.pin is some(pin) and pin.mode != @song.key.mode {
    return :pinned_in_other_mode(@song.title, pin)
  }

  singer = @song.singing?.singer else panic("an instrumental can be in any key")
  if @slot.pin is some(pin) {
    :pinned_out_of_range(@song.title, pin, singer)
  } else {
    :too_wide(@song.title, singer)
  }
}

pub fn Cue.key(self) -> Key { @song.key.shifted(@shift) }

// The melody's lowest and highest notes in the chosen key. An instrumental has none.
pub fn Cue.sung_range(self) -> Range? {
  claim if @song.singing is some(singing) {
    result is some(sung)
      and sung.low == singing.melody.low + @shift
      and sung.high == singing.melody.high + @shift
  } else {
    result is none
  }

  melody = (try @song.singing).melody
  Range { low: melody.low + @shift, high: melody.high + @shift }
}

// The limits on the key of a song of the songbook, if it's neither pinned nor started.
pub fn Plan.limits_of(self, song: Song) -> Part {
  part_for(@gig.songbook, song, none) catch _ { panic("a plan's songs have their singers") }
}

// The keys that the singer could manage now, whatever the song is pinned to or was started in.
pub fn Plan.keys_in_range(self, song: Song) -> List<Key> { @limits_of(song).allowed_keys() }

// The position in `cues` of the song at a row, or none if that row isn't a song.
pub fn Plan.cue_index(self, row: Size) -> Size? {
  claim if result is some(index) {
    index < @cues.size and @cues[index].row == row
  } else {
    @gig.lineup.rows.get(row) is not some(:song(_))
  }

  index = @cues_before(row)
  if @cues.get(index)?.row == row { index } else { none }
}

// How many songs come before a row.
pub fn Plan.cues_before(self, row: Size) -> Size {
  claim result <= @cues.size
    and every at in 0..@cues.size { (at < result) == (@cues[at].row < row) }

  proof cues_are_in_order(self)
  @cues.partition_point(cue => cue.row < row)
}

// How many songs have been started, which is also the playing one's number.
pub fn Plan.started_count(self) -> Size {
  claim result <= @cues.size
    and every at in 0..@cues.size { (at < result) == (@cues[at].slot.start is not none) }

  @cues.partition_point(cue => cue.slot.start is not none)
}

// The row of the last song that was started.
pub fn Plan.playing_row(self) -> Size? { @cues.get(@started_count() - 1)?.row }

// Whether another song follows the first `count`, with no stop before it.
pub fn Plan.goes_on_after(self, count: Size) -> Bool {
  @cues.get(count) is some(next) and next.part.is_joined
}

pub type Stage = played | playing | to_come

pub fn Plan.stage(self, cue: Cue) -> Stage {
  if cue.slot.start is none { return :to_come }
  if cue.row == @playing_row() { :playing } else { :played }
}

// Where one song runs into the next.
pub data Join { before: Cue, after: Cue, cost: Cost, jolts: Jolts }

// The join that leads into a cue, or none if the band stops before it.
pub fn Plan.join_into(self, index: Size) -> Join? {
  require index < @cues.size

  claim (result is not none) == @cues[index].part.is_joined
  claim if result is some(join) {
    join.cost == @gig.costs.between(@cues[index - 1].key(), @cues[index].key())
      and join.jolts
        == jolts.between(@cues[index - 1].song.pulse(), @cues[index].song.pulse(), @gig.tempo_limit)
  }

  // The same, in the terms that the leader entered.
  claim if result is some(join) {
    from = @cues[index - 1].song
    to = @cues[index].song
    join.before == @cues[index - 1]
      and join.after == @cues[index]
      and join.jolts.in_meter == (from.meter != to.meter)
      and join.jolts.in_tempo
        == (100 * max(from.tempo, to.tempo) > (100 + @gig.tempo_limit) * min(from.tempo, to.tempo))
  }

  after = @cues[index]
  if not after.part.is_joined { return none }
  before = @cues[index - 1]
  Join {
    before,
    after,
    cost: @gig.costs.between(before.key(), after.key()),
    jolts: jolts.between(before.song.pulse(), after.song.pulse(), @gig.tempo_limit),
  }
}

pub data Totals { songs: Size, cost: Int = 0, jolts: Int = 0 }

// Adds up the joins within the medley whose heading or end is at a row.
pub fn Plan.totals(self, row: Size) -> Totals {
  (first_row, end_row) = @gig.lineup.span(row)
  first = @cues_before(first_row)
  end = @cues_before(end_row)
  var totals = Totals { songs: end - first }
  for index in first + 1..end {
    join = @join_into(index) else panic("a medley's songs are joined")
    totals.cost += join.cost
    totals.jolts += join.jolts.count()
  }

  totals
}

// The state of the interface, and the one way that it changes the gig. Nothing here uses the screen
// or a file.
import ./costs { KeyIndex }
import ./form { Form }
import ./gig { Gig, adds_one_song, is_answered }
import ./lineup {
  Request, Start, changes_one_song, changes_one_start, changes_only_guests, keeps_requests,
  taken_back,
}
import ./placement { Place, is_nowhere_to_come, is_shared_first }
import ./plan { Plan, suits_the_same_keys }
import ./refusal { Refusal }
import ./sheet_file { Contents, SheetFile, is_compared_with }
import ./songbook { Name, Singer, Song }
import ./started { leaves_alone }

const max_undo_steps = 500

pub table Page | title: Str {
  set_list     | "Set list"
  songs        | "Songs"
  singers      | "Singers"
  requests     | "Requests"
  key_changes  | "Key changes"
  cue_sheet    | "Cue sheet"
}

pub type Notice = done(Text) | refused(Text)

pub table PickerPurpose | title: Str {
  lineup                | "Add a song to the set list"
  swap                  | "Swap the selected song for another"
  request               | "Which song is the guest asking for?"
}

// The dialog that finds a song.
pub data Picker { purpose: PickerPurpose, typed: Text = "", selected: Size = 0 }

// What undo goes back to.
pub data Version { plan: Frozen<Plan>, row: Size }

pub type App {
  pub readonly plan: Frozen<Plan>,
  pub readonly sheet: SheetFile = SheetFile.blank(),
  pub readonly past: Deque<Version> = Deque(),
  pub readonly undone: List<Version> = [],
  pub page: Page = :set_list,
  // What's selected on each page. `row` is in the lineup.
  pub row: Size = 0,
  pub song: Size = 0,
  pub singer: Size = 0,
  pub request: Size = 0,
  pub from_key: KeyIndex = 0,
  pub to_key: KeyIndex = 0,
  pub form: Form? = none,
  pub picker: Picker? = none,
  pub is_help_open: Bool = false,
  // This is shown until the next key.
  pub notice: Notice? = none,
  // Why the last save failed. This is shown until one succeeds.
  pub save_problem: Text? = none,
}
  claim is_compared_with(@sheet, @plan.value)

  // Only taking starts back, or undoing and redoing, can disturb a started song.
  claim every method except [take_back, change_after, undo, redo, switch_to] {
    leaves_alone((old @plan).value, @plan.value, (old @plan).started_count())
  }

pub fn App.new(plan: Frozen<Plan>) -> App { App { plan, row: plan.playing_row() else 0 } }

pub fn App.gig(self) -> read Gig { @plan.gig }

// Edits a copy of the gig and chooses its keys afresh. If that's refused, nothing changes, and the
// notice says why. It's refused if it would disturb a started song.
pub fn App.change(edit self, apply: fn(edit Gig)) -> Bool {
  @change_after(@plan.started_count(), apply)
}

// The same, but just the first `kept` songs have to be left alone.
fn App.change_after(edit self, kept: Size, apply: fn(edit Gig)) -> Bool {
  proved require kept <= @plan.started_count()

  claim leaves_alone((old @plan).value, @plan.value, kept)

  var gig = copy @plan.gig
  apply(edit gig)
  if gig == @plan.gig { return true }
  plan = {
    slots = @plan.cues[..kept].map(cue => cue.slot)
    started.check_kept(slots, gig.lineup.slots(), @plan.goes_on_after(kept))
    Plan.of(gig)
  } catch refusal {
    @refuse_change(refusal)
    return false
  }

  proof started.kept_songs_are_left_alone(@plan.value, plan, kept)
  @past.push_back(@switch_to(Version { plan: Frozen.of(plan), row: @row }))
  if @past.size > max_undo_steps { _ = @past.pop_front() }
  @undone.clear()
  true
}

pub fn App.undo(edit self) {
  version = @past.pop_back() else return @refuse("There's nothing to undo.")
  @undone.push(@switch_to(version))
  @notice = :done("Undone.")
}

pub fn App.redo(edit self) {
  version = @undone.pop() else return @refuse("There's nothing to redo.")
  @past.push_back(@switch_to(version))
  @notice = :done("Redone.")
}

// Whether this run has changed the gig, even if that was then undone.
pub fn App.has_changed(self) -> Bool { @past.size > 0 or @undone.size > 0 }

pub fn App.refuse(edit self, reason: Str) { @notice = :refused(reason) }

fn App.refuse_change(edit self, refusal: Refusal) { @refuse("Not changed. {refusal.message()}") }

pub fn App.learn_of_sheet(edit self, take contents: Contents) {
  @sheet.learn(contents, @plan.value)
}

// Returns the version that it replaces.
fn App.switch_to(edit self, version: Version) -> Version {
  @sheet.compare_with(version.plan.value)
  Version { plan: replace(edit @plan, version.plan), row: replace(edit @row, version.row) }
}

// Starts the first song that's still to come, as it stands, and selects it.
pub fn App.start_next(edit self) {
  // If there's such a song, it's held to the key and notes that it had, unless that's refused.
  spec was = (old @plan).value
  claim if was.cues.get(was.started_count()) is some(cue) and @plan.gig != was.gig {
    start = Start { number: was.started_count() + 1, key: cue.key(), sung: cue.sung_range() }
    @row == cue.row
      and changes_one_start(was.gig.lineup.rows, @plan.gig.lineup.rows, cue.row, start)
  }

  count = @plan.started_count()
  cue = @plan.cues.get(count) else return @refuse("There's no song left to start.")
  row = cue.row
  start = Start { number: count + 1, key: cue.key(), sung: cue.sung_range() }
  if @change(gig => gig.lineup.set_start(row, start)) { @row = row }
}

pub type Starts = last | all

pub fn App.take_back(edit self, starts: Starts) {
  // The songs that stay started are left alone, and the rest lose their starts and nothing else.
  spec was = (old @plan).value
  spec left = if starts is :last { max(was.started_count() - 1, 0) } else { 0 }
  claim leaves_alone(was, @plan.value, left)
  claim @plan.gig == was.gig
    or @plan.gig.lineup.rows == was.gig.lineup.rows.map(row => taken_back(row, left))

  count = @plan.started_count()
  if count == 0 {
    return @refuse("No song has been started, so there's nothing to take back.")
  }

  kept = if starts is :last { count - 1 } else { 0 }
  _ = @change_after(kept, gig => gig.lineup.take_back(kept))
}

pub fn App.put_singer(edit self, replacing: Size?, singer: Singer) -> Bool {
  if not @change(gig => gig.songbook.put_singer(replacing, singer)) { return false }
  @singer = replacing else (@plan.gig.songbook.singers.size - 1)
  true
}

pub fn App.put_song(edit self, replacing: Size?, typed: Song) -> Bool {
  // Another key of the same kind, with the melody untouched, leaves any singer the keys she had.
  claim if result and replacing is some(at) {
    was = (old @plan).gig.songbook.songs[at]
    if typed.key.mode == was.key.mode and typed.singing?.melody == was.singing?.melody {
      suits_the_same_keys(was, @plan.gig.songbook.songs[@song])
    }
  }

  var song = copy typed
  if replacing is some(at) {
    was = @plan.gig.songbook.songs[at]
    is_rewritten = typed.key != was.key or typed.singing != was.singing
    if is_rewritten and @plan.gig.lineup.has_started(was.title) {
      @refuse_change(:rewrites_started(was.title))
      return false
    }

    song = was.edited_to(typed) catch refusal {
      @refuse_change(refusal)
      return false
    }
  }

  if not @change(gig => gig.put_song(replacing, song)) { return false }
  @song = @plan.gig.songbook.songs.find(song) else panic("the song was just put there")
  if song != typed and song.singing is some(singing) {
    @notice = :done("The melody moved with the key, and is now {singing.melody}.")
  }

  true
}

// Where a new row goes, which is just below the selected one.
fn App.next_row(self) -> Size { @plan.gig.lineup.row_below(@row) }

pub fn App.add_to_lineup(edit self, title: Name) {
  at = @next_row()
  if @change(gig => gig.lineup.add_song(at, title)) { @row = at }
}

// Puts another song in the selected row, which has to be a song.
pub fn App.swap_song(edit self, title: Name) {
  spec was = (old @plan).gig
  claim @row == old @row and keeps_requests(was.lineup, @plan.gig.lineup)

  // Just that row's song changes, and it hadn't been started. Or else the leader is told why not,
  // unless it's the same song, and nothing changes but the notice.
  claim was.lineup.rows.get(@row) is some(:song(was_slot))
    and if @plan.gig == was {
      identical(self, App { ..old self, notice: @notice })
        and (was_slot.song == title or @notice is some(:refused(_)))
    } else {
      was_slot.start is none
        and changes_one_song(was.lineup.rows, @plan.gig.lineup.rows, @row, title)
    }

  row = @row
  :song(slot) = @plan.gig.lineup.rows[row] else panic("only a song can be swapped")
  if slot.song == title { return }

  // `change` would take this for a new title, which a started song may have.
  if slot.start is not none { return @refuse_change(:swaps_started(slot.song)) }
  _ = @change(gig => gig.lineup.swap_song(row, title))
}

// Makes a medley around the selected song or medley. On a medley's end, or in an empty lineup, it
// starts an empty one below. What's selected then is ready for the next song to go in.
pub fn App.add_medley(edit self, name: Name) -> Bool {
  lineup = @plan.gig.lineup
  is_empty = lineup.rows.is_empty() or lineup.rows[@row] is :end
  (first, end) = if is_empty { (@next_row(), @next_row()) } else { lineup.span(@row) }
  if not @change(gig => gig.lineup.add_medley(first, end, name)) { return false }
  @row = end
  true
}

pub fn App.show_row(edit self, row: Size) { (@page, @row) = (:set_list, row) }

pub fn App.show_newest_request(edit self) {
  (@page, @request) = (:requests, @plan.gig.lineup.waiting.size - 1)
}

pub fn App.ask(edit self, request: Request) -> Bool {
  if not @change(gig => gig.lineup.ask(request)) { return false }
  @show_newest_request()
  true
}

// The request is on the row that's now selected, and the other songs and pins are as they were. Or
// else nothing has changed, and the leader is told why.
pub spec fn is_placed_or_refused(earlier: App, later: App, index: Size, title: Name) -> Bool {
  was = earlier.plan.gig.lineup
  now = later.plan.gig.lineup
  if now == was { return later.notice is some(:refused(_)) }
  is_answered(was, now, index, title, later.row)
    and (adds_one_song(was.rows, now.rows, later.row)
      or changes_only_guests(was.rows, now.rows, later.row))
}

// A song is added only if no row with it is to come. Otherwise the selected one is shared, or
// failing that, the first.
pub spec fn shares_what_is_to_come(earlier: App, later: App, title: Name) -> Bool {
  was = earlier.plan.gig.lineup
  now = later.plan.gig.lineup
  if now == was { return true }
  if now.rows.size > was.rows.size {
    is_nowhere_to_come(earlier.plan.value, earlier.row, title)
  } else {
    is_shared_first(earlier.plan.value, earlier.row, title, later.row)
  }
}

// Answers a waiting request at the nearest place, as Enter does.
pub fn App.slot_in(edit self, index: Size, title: Name) {
  claim is_placed_or_refused(old self, self, index, title)

  place = placement.choose(@plan.value, @row, title).nearest_place(@plan.value)
  @answer(index, title, place)
}

// Answers it at the best place, as `b` does.
pub fn App.slot_in_smoothly(edit self, index: Size, song: Song) {
  claim is_placed_or_refused(old self, self, index, song.title)
  claim shares_what_is_to_come(old self, self, song.title)

  place = placement.choose(@plan.value, @row, song.title).best_place(@plan.value, song)
  @answer(index, song.title, place)
}

fn App.answer(edit self, index: Size, title: Name, place: Place) {
  spec was = (old @plan).gig.lineup
  claim is_placed_or_refused(old self, self, index, title)
  claim if @plan.gig.lineup != was {
    @row == place.row and (@plan.gig.lineup.rows.size > was.rows.size) == place.is_new
  }

  if @change(gig => gig.answer(index, title, place.row, place.is_new)) { @show_row(place.row) }
}

// Checks the rules in NOTES.md on drawn gigs, by what's on the screen and the cue sheet.
import ./by_hand
import ./costs
import ./cue_sheet
import ./drawn
import ./gig { Gig }
import ./lineup { Direction, Request, Slot, Stride }
import ./music { Key, Range }
import ./reading { ScreenRow, SongLine }
import ./samples { range }
import ./screens { Screen, clear_line, escape }
import ./songbook { Name, Song }

// These are all of the set list's rows, as the screen showed them.
fn check_set_list(screen: Screen, rows: [ScreenRow]) {
  sheet = reading.sheet(cue_sheet.text(screen.state.plan.value))
  expect sheet.lines == rows.map(row => row.line)
  check_songs(screen.state.gig(), rows.filter(row => row.line is :song(_)))
}

fn check_songs(gig: Gig, rows: [ScreenRow]) {
  entries = by_hand.entries(gig)
  expect rows.size == entries.size
  started = by_hand.started_count(gig)
  var total = 0, last_key: Key? = none
  for at, entry in entries {
    :song(shown) = rows[at].line else panic("this row should be a song")
    expect shown == SongLine {
      title: entry.song.title,
      key: entry.slot.pin else shown.key,
      is_joined: entry.after is not none,
      jolts_in_meter: entry.jolts_in_meter(),
      jolts_in_tempo: entry.jolts_in_tempo(gig.tempo_limit),
    }

    expect rows[at].is_pinned == (entry.slot.pin is not none)
    expect rows[at].mark
      == if at + 1 < started { "✓" } else if at + 1 == started { "▶" } else { "" }
    expect entry.keys(gig.songbook).has(shown.key)
    if rows[at].cost is some(cost) and last_key is some(from) {
      expect cost == gig.costs.between(from, shown.key)
      total += cost
    }

    last_key = shown.key
  }

  expect total == by_hand.lowest_cost(gig)
}

test "the screen and the sheet agree on songs, order, keys and jolts" (seed: u64) {
  set_time_limit(120s)

  // The screen is too short for most of these lists, so each row is read as it's selected.
  gig = each(drawn.gig(seed, most_rows: 24), drawn.under_way(seed, most_rows: 24))
  var screen = Screen.of(gig, (80, 18)), rows = List<ScreenRow>()
  screen.press("\x1b[H")
  for _ in gig.lineup.rows {
    rows.push(reading.screen_row(screen.selection))
    screen.press("j")
  }

  check_set_list(screen, rows)
}

type Action =
  | add
  | remove
  | swap
  | group
  | rename_medley
  | step_up
  | step_down
  | hop_up
  | hop_down
  | toggle_pin
  | pin_higher
  | pin_lower
  | ask
  | slot_in
  | slot_in_best
  | unplace
  | withdraw
  | rename_song
  | rewrite_song
  | change_voice
  | change_cost
  | change_limit
  | undo_and_redo
  | start_next
  | take_back
  | take_back_all

// `row` chooses the set list's selected row, and `pick` any other choice that the action has.
data Step { action: Action, row: u8, pick: u8 }

// What the leader would expect of the gig, going by the keys that were pressed.
data Expected {
  // The title and pin of each song, in order.
  songs: List<(Name, Key?)>,
  // The guest and title of each request, in any order.
  requests: List<(Name, Name)>,
  // What the cue sheet gives for each song that has been started.
  started: List<Text>,
}

fn sounds(screen: Screen) -> List<Text> {
  reading.sheet(cue_sheet.text(screen.state.plan.value)).sounds
}

fn Expected.of(screen: Screen) -> Expected {
  gig = screen.state.gig()
  Expected {
    started: copy sounds(screen)[..by_hand.started_count(gig)],
    songs: by_hand.entries(gig).map(entry => (entry.slot.song, entry.slot.pin)),
    requests: all_requests(gig).map(request => (request.guest, request.song)).sorted(),
  }
}

// Those that are waiting come first.
fn all_requests(gig: Gig) -> List<Request> {
  var requests = copy gig.lineup.waiting
  for entry in by_hand.entries(gig) {
    for guest in entry.slot.guests { requests.push(Request { guest, song: entry.slot.song }) }
  }

  requests
}

// These are in the same order.
fn statuses(gig: Gig) -> List<Text> {
  var found: List<Text> = gig.lineup.waiting.map(_ => "waiting")
  started = by_hand.started_count(gig)
  for at, entry in by_hand.entries(gig) {
    status = if at + 1 < started {
      "played"
    } else if at + 1 == started {
      "playing"
    } else {
      "placed"
    }

    for _ in entry.slot.guests { found.push(status) }
  }

  found
}

fn songs_above(gig: Gig, row: Size) -> Size {
  gig.lineup.rows.first_items(row).count(above => above is :song(_))
}

// Whole songs, with their guests, so that two rows with one title can be told apart.
fn sorted_slots(gig: Gig) -> List<Text> {
  by_hand.entries(gig).map(entry => "{entry.slot}").sorted()
}

fn since_started(title: Str) -> Text { "{title} has been started" }

fn edit_set_list(edit screen: Screen, edit expected: Expected, step: Step) {
  before = copy screen.state.gig()
  row = screen.state.row
  selected = before.lineup.rows.get(row)
  started = expected.started.size
  match step.action {
    :add => {
      song = before.songbook.songs[step.pick % before.songbook.songs.size]
      typed = "a{song.title}\r"
      at = songs_above(before, row + 1)
      if at < started {
        return screen.expect_refusal(typed, since_started(expected.songs[at].0))
      }

      screen.press(typed)
      if not by_hand.singable_keys(before.songbook, song).is_empty() {
        expected.songs.insert(at, (song.title, none))
      }
    }
    :remove => {
      some(:song(slot)) = selected else return screen.press("d")
      at = songs_above(before, row)
      if at < started { return screen.expect_refusal("d", since_started(slot.song)) }
      screen.press("d")
      expected.songs.remove(at)
    }
    :group => screen.press("mGroup\r")
    :rename_medley => if selected is some(:medley(_)) { screen.press("e{clear_line}Other\r") }
    else => {
      (typed, direction, stride) = match step.action {
        :step_up => ("K", Direction.up, Stride.step)
        :step_down => ("J", Direction.down, Stride.step)
        :hop_up => ("[", Direction.up, Stride.hop)
        else => ("]", Direction.down, Stride.hop)
      }

      var moved = copy before
      if selected is not none { _ = moved.lineup.move(row, direction, stride) }
      (was, now) = (by_hand.entries(before), by_hand.entries(moved))
      for at in 0..started {
        if now[at].slot != was[at].slot {
          return screen.expect_refusal(typed, since_started(was[at].slot.song))
        }
      }

      screen.press(typed)
      expect screen.state.gig() == moved and sorted_slots(moved) == sorted_slots(before)
      expected.songs = Expected.of(screen).songs
    }
  }
}

// The requests are expected to stay as they were, so none may follow the row to its new song.
fn swap_song(edit screen: Screen, edit expected: Expected, song: Song) {
  before = copy screen.state.gig()
  (row, changes) = (screen.state.row, screen.state.past.size)
  screen.press("s")
  some(:song(slot)) = before.lineup.rows.get(row) else {
    expect screen.state.picker is none
    return
  }

  typed = "{song.title}\r"
  at = songs_above(before, row)
  keys = by_hand.singable_keys(before.songbook, song)
  if song.title == slot.song {
    screen.expect_no_change(typed)
    expect screen.state.notice is none
  } else if at < expected.started.size {
    screen.expect_refusal(typed, since_started(slot.song))
  } else if not keys.any(key => slot.pin is none or slot.pin == key) {
    screen.expect_no_change(typed)
    expect screen.state.notice is some(:refused(message)) and message.contains(song.title)
  } else {
    screen.press(typed)
    expected.songs[at].0 = song.title
    var rows = copy before.lineup.rows
    rows[row] = :song(Slot { song: song.title, pin: slot.pin })
    expect screen.state.gig().lineup.rows == rows and screen.state.row == row
    expect screen.state.past.size == changes + 1
  }
}

fn edit_pin(edit screen: Screen, edit expected: Expected, action: Action) {
  before = copy screen.state.gig()
  at = songs_above(before, screen.state.row)
  shown = reading.screen_rows(screen.text).get(screen.state.row)?.line
  (typed, shift) = match action {
    :pin_higher => ("+", 1)
    :pin_lower => ("-", 11)
    else => ("p", 0)
  }

  some(:song(line)) = shown else return screen.press(typed)
  if at < expected.started.size {
    return screen.expect_refusal(typed, since_started(line.title))
  }

  screen.press(typed)
  entry = by_hand.entries(before)[at]
  wanted = Key { ..line.key, tonic: (line.key.tonic + shift) % 12 }
  if action is :toggle_pin and entry.slot.pin is not none {
    expected.songs[at].1 = none
  } else if by_hand.singable_keys(before.songbook, entry.song).has(wanted) {
    expected.songs[at].1 = wanted
  } else {
    expect screen.shows("Not changed. {line.title}, pinned to {wanted}, would leave")
  }
}

fn edit_request(edit screen: Screen, edit expected: Expected, step: Step) {
  before = copy screen.state.gig()
  waiting = before.lineup.waiting
  selected_row = by_hand.request_row(before, screen.state.row)
  selected = before.lineup.rows.get(selected_row)
  if expected.requests.is_empty() { return }
  index = step.pick
    % if step.action is :unplace or waiting.is_empty() {
      expected.requests.size
    } else {
      waiting.size
    }

  screen.state.request = index
  if step.action is :unplace and statuses(before)[index] is "played" | "playing" {
    return screen.expect_refusal("4w", since_started(all_requests(before)[index].song))
  }

  screen.press(match step.action {
    :slot_in => "4\r"
    :slot_in_best => "4b"
    :unplace => "4w"
    else => "4d"
  })

  after = screen.state.gig()
  request = waiting.get(index) else {
    sent_back = all_requests(before)[index]
    expect after.lineup.waiting
      == if step.action is :unplace { waiting + [sent_back] } else { waiting }
    return
  }

  song = before.songbook.song(request.song) else panic("drawn requests are for known songs")
  is_selected = selected is some(:song(entry))
    and entry.song == request.song
    and selected_row != by_hand.row_that_may_be_over(before)
  is_too_wide = by_hand.singable_keys(before.songbook, song).is_empty()
  if step.action is :withdraw {
    expected.requests.remove(
      expected.requests.find((request.guest, request.song)) else panic("no such request")
    )
  } else if step.action is :unplace or (is_too_wide and not is_selected) {
    expect after == before
  } else {
    row = screen.state.row
    expect after.lineup.waiting == waiting[..index] + waiting[index + 1..]
    expect after.lineup.rows[row] is :song(slot)
      and slot.song == request.song
      and slot.guests.has(request.guest)
    if is_selected {
      expect row == selected_row
      return
    }

    if step.action is :slot_in_best
        and by_hand.shared_row(before, request.song, selected_row) is some(shared) {
      expect row == shared
      return
    }

    if step.action is :slot_in { expect row == min(selected_row + 1, before.lineup.rows.size) }
    expected.songs.insert(songs_above(before, row), (request.song, none))
  }
}

fn rename_song(edit screen: Screen, edit expected: Expected, index: Size, to: Name) {
  from = copy screen.state.gig().songbook.songs[index].title
  screen.press("2e{clear_line}{to}\t\t\t\t\t\r")
  for edit song in expected.songs {
    if song.0 == from { song.0 = to }
  }

  for edit request in expected.requests {
    if request.1 == from { request.1 = to }
  }
}

// The first song from a position on that has no key, going by its pin and its singer's range.
fn first_with_no_key(gig: Gig, from: Size) -> Name? {
  stuck = by_hand.entries(gig)[from..].first_where(entry => {
    keys = by_hand.singable_keys(gig.songbook, entry.song)
    not keys.any(key => entry.slot.pin is none or entry.slot.pin == key)
  })

  stuck?.song.title
}

fn mark(edit screen: Screen, edit expected: Expected, action: Action) {
  started = expected.started.size
  if action is :start_next {
    before = sounds(screen)
    screen.press("n")
    expect sounds(screen) == before
    expected.started = copy before.first_items(started + 1)
    return
  }

  kept = if action is :take_back { max(started - 1, 0) } else { 0 }
  stuck = first_with_no_key(screen.state.gig(), kept)
  screen.press(if action is :take_back { "N" } else { "X" })
  title = stuck else return expected.started.truncate(kept)
  expect screen.shows("No key would keep {title}") or screen.shows("{title}, pinned to")
}

// Only a song that's still to come is a reason to refuse it.
fn change_voice(edit screen: Screen, singer: Size, voice: Range) {
  before = copy screen.state.gig()
  var changed = copy before
  changed.songbook.singers[singer].range = voice
  screen.press("3e\t{clear_line}{voice}\r{escape}")
  is_refused = first_with_no_key(changed, by_hand.started_count(before)) is not none
  expect screen.state.gig() == if is_refused { before } else { changed }
}

// The changes to songs and voices may be refused, which leaves their form open.
fn take_step(edit screen: Screen, edit expected: Expected, step: Step, number: Size) {
  before = copy screen.state.gig()
  pick = Int(step.pick)
  song = pick % before.songbook.songs.size
  screen.select(step.row % max(before.lineup.rows.size, 1))
  (screen.state.song, screen.state.singer) = (song, pick % 2)
  match step.action {
    :toggle_pin | :pin_higher | :pin_lower => edit_pin(edit screen, edit expected, step.action)
    :slot_in | :slot_in_best | :unplace | :withdraw =>
      edit_request(edit screen, edit expected, step)
    :ask => {
      (guest, title) = (drawn.guests[pick % 3], before.songbook.songs[song].title)
      screen.press("r{title}\r{guest}\r")
      expected.requests.push((guest, title))
    }
    :swap => swap_song(edit screen, edit expected, before.songbook.songs[song])
    :rename_song => rename_song(edit screen, edit expected, song, "Nova{number}")
    :rewrite_song => screen.press(
      "2e\t{clear_line}{costs.key_at(step.row % 24)}\t\t{clear_line}{100 + pick % 20}\t\t\r{escape}"
    )
    :change_voice =>
      change_voice(edit screen, pick % 2, range(["A3-D5", "F3-C5", "C3-G4"][pick % 3]))
    :start_next | :take_back | :take_back_all => mark(edit screen, edit expected, step.action)
    :change_cost => screen.press("5{"l".repeat(pick % 3)}e{clear_line}{pick % 100}\ra")
    :change_limit => screen.press("5t{clear_line}{pick % 20}\r")
    :undo_and_redo => if screen.state.past.size > 0 {
      screen.press("u")
      check_pages(edit screen)
      screen.press("U")
    }
    else => edit_set_list(edit screen, edit expected, step)
  }
}

// Reads the requests and then the set list, which is left on the screen.
fn check_pages(edit screen: Screen) {
  gig = copy screen.state.gig()
  var requests = List<Text>(), on_sheet = List<Text>()
  for at, request in all_requests(gig) {
    status = if at < gig.lineup.waiting.size { "waiting" } else { "placed" }
    on_sheet.push("{request.guest} {request.song} {status}")
    requests.push("{request.guest} {request.song} {statuses(gig)[at]}")
  }

  screen.press("4")
  expect reading.screen_requests(screen.text) == requests
  expect reading.sheet(cue_sheet.text(screen.state.plan.value)).requests.sorted()
    == on_sheet.sorted()

  screen.press("1")
  expect screen.shows("♥ {gig.lineup.waiting.size} waiting") == not gig.lineup.waiting.is_empty()
  check_set_list(screen, reading.screen_rows(screen.text))
}

test "a swap of any row for any song changes just that row, or nothing" (seed: u64, pick: u8) {
  set_time_limit(120s)
  gig = each(drawn.gig(seed), drawn.under_way(seed))
  for row in 0..gig.lineup.rows.size {
    var screen = Screen.of(gig, (80, 30)), expected = Expected.of(screen)
    take_step(edit screen, edit expected, Step { action: :swap, row: u8(row), pick }, 0)
    expect Expected.of(screen) == expected
    check_set_list(screen, reading.screen_rows(screen.text))
  }
}

test "through any run of keys, pins, requests and started songs change only as asked" (
  seed: u64,
  steps: [Step; 12],
) {
  set_time_limit(120s)
  var screen = Screen.of(each(drawn.gig(seed), drawn.under_way(seed)), (80, 60))
  for number, step in steps {
    var expected = Expected.of(screen)
    take_step(edit screen, edit expected, step, number)
    expected.requests.sort()
    expect Expected.of(screen) == expected
    check_pages(edit screen)
  }
}

test "however far the band has got, a request goes on a song that its guest can still hear" (
  seed: u64,
  pick: u8,
) {
  set_time_limit(120s)
  var screen = Screen.of(drawn.gig(seed), (80, 30))
  slot_in = each("\r", "b")
  for entry in by_hand.entries(screen.state.gig()) {
    screen.press("n")
    before = copy screen.state.gig()
    started = by_hand.started_count(before)
    goes_on = by_hand.entries(before).get(started)?.after is not none
    for row in [screen.state.row, pick % before.lineup.rows.size] {
      screen.select(row)
      screen.press("r{entry.song.title}\rAna\r{slot_in}")
      at = by_hand.entries(screen.state.gig()).find_where(now => now.slot.guests.has("Ana"))
        else panic("the request wasn't placed")
      expect at >= started or (at + 1 == started and goes_on)
      screen.press("uu")
    }
  }
}

// What an edit has to leave alone, once the band has started a song.
import ./lineup { Slot, slots_of }
import ./plan { Cue, Plan, leaves_started_songs_alone }
import ./refusal { Refusal }

// The first `count` songs have the same starts and pins. They have the same requests too, though
// the last of them may have taken more if the band goes straight on from it.
pub spec fn are_kept(earlier: [Slot], later: [Slot], count: Int, goes_on: Bool) -> Bool {
  count <= earlier.size
    and count <= later.size
    and every at in 0..count { is_kept(earlier[at], later[at], goes_on and at == count - 1) }
}

pub spec fn is_kept(was: Slot, now: Slot, takes_requests: Bool) -> Bool {
  now.start == was.start
    and now.pin == was.pin
    and now.guests.size >= was.guests.size
    and now.guests[..was.guests.size] == was.guests
    and (takes_requests or now.guests.size == was.guests.size)
}

// The harm that must never happen: one of the first `count` songs has another key or other notes.
pub spec fn sound_the_same(earlier: Plan, later: Plan, count: Int) -> Bool {
  count <= earlier.cues.size and count <= later.cues.size and every at in 0..count {
    later.cues[at].key() == earlier.cues[at].key()
      and sung_notes(later.cues[at]) == sung_notes(earlier.cues[at])
  }
}

pub spec fn sung_notes(cue: Cue) -> (Int, Int)? {
  singing = cue.song.singing else return none
  (singing.melody.low + cue.shift, singing.melody.high + cue.shift)
}

pub spec fn leaves_alone(earlier: Plan, later: Plan, count: Int) -> Bool {
  goes_on = earlier.cues.get(count) is some(next) and next.part.is_joined
  are_kept(slots_of(earlier.gig.lineup.rows), slots_of(later.gig.lineup.rows), count, goes_on)
    and sound_the_same(earlier, later, count)
}

// A song that keeps its start keeps its key and notes, since each plan holds it to those.
pub proof fn kept_songs_are_left_alone(earlier: Plan, later: Plan, count: Size) {
  require count <= earlier.cues.size
  require every at in 0..count { earlier.cues[at].slot.start is not none }
  require are_kept(
    earlier.cues[..count].map(cue => cue.slot),
    slots_of(later.gig.lineup.rows),
    count,
    earlier.goes_on_after(count),
  )

  claim leaves_alone(earlier, later, count)

  prove every at in 0..count {
    later.cues[at].key() == earlier.cues[at].key()
      and sung_notes(later.cues[at]) == sung_notes(earlier.cues[at])
  } by {
    leaves_started_songs_alone(earlier, at)

    // The later plan holds the song to the same start.
    leaves_started_songs_alone(later, at)
  }
}

// Fails unless the songs after an edit begin with the `started` ones. Each is known by its start,
// which has its number. So it's told from another row with that song, and its title may change.
pub fn check_kept(started: [Slot], later: [Slot], goes_on: Bool) {
  claim succeeds == are_kept(started, later, started.size, goes_on)

  for at, was in started {
    if not later[at..].any(slot => slot.start == was.start) {
      fail Refusal.removes_started(was.song)
    }

    now = later[at]
    if now.start != was.start { fail Refusal.overtakes_started(now.song, was.song) }
    if now.pin != was.pin { fail Refusal.pins_started(was.song) }
    takes_requests = goes_on and at == started.size - 1
    guests = if takes_requests { now.guests.first_items(was.guests.size) } else { now.guests[..] }
    if guests != was.guests { fail Refusal.changes_started_requests(was.song) }
  }
}

// All that the leader enters for one wedding. `Plan.of` checks it and chooses its keys.
import json { Json }
import ./costs { Costs }
import ./jolts { TempoLimit, usual_tempo_limit }
import ./lineup {
  Lineup, Request, Row, carries_requests, changes_only_guests, redirected, retitled,
  retitled_request, times_placed,
}
import ./names
import ./songbook { Name, Song, Songbook }

pub data Gig {
  songbook: Songbook = Songbook {},
  lineup: Lineup = Lineup.of([]),
  tempo_limit: TempoLimit = usual_tempo_limit,
  costs: Costs = Costs.usual(),
}

pub Gig is Json { is_saved = true }

pub fn Gig.to_json(self) -> Text { json.pretty(json.encode(self)) + "\n" }

// A field that's unknown is refused, because the next save would drop it.
pub fn Gig.from_json(bytes: [u8]) -> Gig { json.decode_saved<Gig>(bytes) }

// Adds a song to the songbook, or replaces one. The lineup follows any change of title.
pub fn Gig.put_song(edit self, replacing: Size?, song: Song) {
  claim if replacing is some(at) and (old @songbook).songs[at].title != song.title {
    was = (old @songbook).songs[at].title
    @lineup.rows == (old @lineup).rows.map(row => retitled(row, was, song.title))
      and @lineup.waiting
        == (old @lineup).waiting.map(request => redirected(request, old @songbook, was, song.title))
  } else {
    @lineup == old @lineup
  }

  if replacing is some(at) and @songbook.songs[at].title != song.title {
    old_title = @songbook.songs[at].title
    @lineup.respell_requests(@songbook, old_title)
    @lineup.rename_song(old_title, song.title)
  }

  @songbook.put_song(replacing, song)
}

// Adds a song that a guest asked for, perhaps by another title. It goes in under the guest's title
// and is then renamed, so that every request for it follows.
pub fn Gig.add_requested_song(edit self, asked_for: Name, song: Song) {
  @songbook.songs.push(Song { ..song, title: asked_for })
  @put_song(@songbook.songs.size - 1, song)
}

// The request at `index` has stopped waiting, and is on the song at the row `at`. No request is
// lost or doubled, though any for the same song now spell it as `title` does.
pub spec fn is_answered(
  earlier: Lineup,
  later: Lineup,
  index: Size,
  title: Name,
  at: Size,
) -> Bool {
  asked = earlier.waiting.get(index) else return false
  row = later.rows.get(at) else return false
  times_placed(row, Request { ..asked, song: title }) > 0
    and later.waiting
      == earlier.waiting.map(request => retitled_request(request, asked.song, title)).without(index)
    and carries_requests(earlier, later, asked.song, title)
}

// The row `at` is a new song with no pin or start, and the rest are as they were.
pub spec fn adds_one_song(earlier: [Row], later: [Row], at: Size) -> Bool {
  later.get(at) is some(:song(slot))
    and slot.pin is none
    and slot.start is none
    and later.without(at) == earlier
}

// Answers a waiting request with the song that has this title in the songbook. It's added at a row,
// unless `is_new` is false because it's there already.
// allow(slow-guard): respelling the request goes through the same rows anyway.
pub fn Gig.answer(edit self, index: Size, title: Name, at: Size, is_new: Bool) {
  require index < @lineup.waiting.size
  require names.are_alike(@lineup.waiting[index].song, title)

  // Or else respelling the request would turn a song of the set list into another.
  require @lineup.waiting[index].song == title or not @lineup.has_song(@lineup.waiting[index].song)

  claim is_answered(old @lineup, @lineup, index, title, at)

  // The songs that were there stay in order, with their pins.
  claim if is_new {
    adds_one_song((old @lineup).rows, @lineup.rows, at)
  } else {
    changes_only_guests((old @lineup).rows, @lineup.rows, at)
  }

  claim identical(self, Gig { ..old self, lineup: @lineup })

  @lineup.rename_song(copy @lineup.waiting[index].song, title)
  if is_new { @lineup.add_song(at, title) }
  @lineup.place(index, at)
}

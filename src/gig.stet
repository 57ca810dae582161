// All that the leader enters for one wedding. `Plan.of` checks it and chooses its keys.
import json { Json }
import ./costs { Costs }
import ./jolts { TempoLimit, usual_tempo_limit }
import ./lineup { Lineup }
import ./songbook { Name, Song, Songbook }

pub data Gig {
  songbook: Songbook = Songbook {},
  lineup: Lineup = Lineup.of([]),
  tempo_limit: TempoLimit = usual_tempo_limit,
  costs: Costs = Costs.usual(),
}

pub Gig is Json { is_saved = true }

pub fn Gig.to_json(self) -> Text { json.pretty(json.encode(self)) + "\n" }

// A field that's unknown is refused, because the next save would drop it.
pub fn Gig.from_json(bytes: [u8]) -> Gig { json.decode_saved<Gig>(bytes) }

// Adds a song to the songbook, or replaces one. The lineup follows any change of title.
pub fn Gig.put_song(edit self, replacing: Size?, song: Song) {
  if replacing is some(at) { @lineup.rename_song(@songbook.songs[at].title, song.title) }
  @songbook.put_song(replacing, song)
}

// Answers a waiting request with the song that has this title in the songbook. It's added at a row,
// unless `is_new` is false because it's there already.
pub fn Gig.answer(edit self, index: Size, title: Name, at: Size, is_new: Bool) {
  @lineup.rename_song(copy @lineup.waiting[index].song, title)
  if is_new { @lineup.add_song(at, title) }
  @lineup.place(index, at)
}

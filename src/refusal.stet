// Why a change can't be made, or a file can't be used.
import ./music { Key }

pub type Refusal =
  | repeated_singer(name: Text)
  | repeated_song(title: Text)
  | missing_singer(title: Text, name: Text)
  | missing_song(title: Text)
  | unpaired_medley
  | too_wide(title: Text, singer: Text)
  | pinned_out_of_range(title: Text, pin: Key, singer: Text)
  | pinned_in_other_mode(title: Text, pin: Key)
  | melody_off_scale(title: Text, key: Key)
  | started_out_of_turn(title: Text)
  | unlike_its_start(title: Text)
  | removes_started(title: Text)
  | swaps_started(title: Text)
  | overtakes_started(title: Text, started: Text)
  | pins_started(title: Text)
  | changes_started_requests(title: Text)
  | rewrites_started(title: Text)

// The song that a refusal says can't be played.
pub spec fn blamed_song(refusal: Refusal) -> Text? {
  match refusal {
    :missing_song(title) | :too_wide(title, _) | :unlike_its_start(title) => title
    :pinned_out_of_range(title, _, _) | :pinned_in_other_mode(title, _) => title
    else => none
  }
}

pub fn Refusal.message(self) -> Text {
  match self {
    :repeated_singer(name) => "There's already a singer called {name}."
    :repeated_song(title) => "There's already a song called {title}."
    :missing_singer(title, name) => "{title} needs its singer, {name}."
    :unpaired_medley => "Each medley needs one heading and one end."
    :missing_song(title) => "The set list needs the song {title}."
    :too_wide(title, singer) => "No key would keep {title} within {singer}'s range."
    :pinned_out_of_range(title, pin, singer) =>
      "{title}, pinned to {pin}, would leave {singer}'s range."
    :pinned_in_other_mode(title, pin) =>
      "{title} is pinned to {pin}, so it has to be {pin.mode.name}."
    :melody_off_scale(title, key) => "In {key}, the melody of {title} would pass C0 or B9."
    :started_out_of_turn(title) => "{title} is marked as started out of its turn."
    :unlike_its_start(title) => "{title} can't have the key and notes that it was started with."
    :removes_started(title) => "{title} has been started, so it can't be taken out."
    :swaps_started(title) => "{title} has been started, so it can't be swapped."
    :overtakes_started(title, started) =>
      "{started} has been started, so {title} can't go before it."
    :pins_started(title) => "{title} has been started, so it can't be pinned or unpinned."
    :changes_started_requests(title) => "{title} has been started, so it keeps its requests."
    :rewrites_started(title) => "{title} has been started, so it keeps its key, singer and melody."
  }
}

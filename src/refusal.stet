// Why a change can't be made, or a file can't be used.

pub type Refusal =
  | repeated_singer(name: Text)
  | repeated_song(title: Text)
  | missing_singer(title: Text, name: Text)
  | unpaired_medley

pub fn Refusal.message(self) -> Text {
  match self {
    :repeated_singer(name) => "There's already a singer called {name}."
    :repeated_song(title) => "There's already a song called {title}."
    :missing_singer(title, name) => "{title} needs its singer, {name}."
    :unpaired_medley => "Each medley needs one heading and one end."
  }
}

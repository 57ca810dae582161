// The gig in demo/wedding.json, which most tests start from.
import ./gig { Gig }

pub const file: [u8] = embed "../demo/wedding.json"

pub fn gig() -> Gig { Gig.from_json(file) }

// The keys that are chosen for its nine songs.
pub const keys = "Dm Dm F F#m Bm D A A A"

// The rows of its set list.
pub const welcome = 0
pub const zapevala = 1
pub const durdevdan = 2
pub const oj_moravo = 3
pub const end_of_welcome = 4
pub const first_dance = 5
pub const jovano = 6
pub const ajde_jano = 7
pub const makedonsko = 8
pub const kolos = 9
pub const uzicko_kolo = 11
pub const cacak = 12
pub const end_of_first_dance = 14

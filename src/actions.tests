// Whole things that a leader might do to the demo, for tests that draw a run of them.

// One that's gentle deletes no request, touches no pin, starts no song and writes no file.
pub table Action     | keys: Str             | is_gentle: Bool {
  select_down        | "1j"                  | true
  select_two_down    | "1jj"                 | true
  select_up          | "1k"                  | true
  select_last        | "1\x1b[F"             | true
  move_down          | "1J"                  | true
  move_up            | "1K"                  | true
  hop_down           | "1]"                  | true
  hop_up             | "1["                  | true
  group              | "1mMore\r"            | true
  add_song           | "1aniska\r"           | true
  remove             | "1d"                  | true
  toggle_pin         | "1p"                  | false
  pin_higher         | "1+"                  | false
  ask                | "rmoravac\rAna\r"     | true
  first_request      | "4\x1b[H"             | true
  slot_in            | "4\r\x1b"             | true
  slot_in_best       | "4b"                  | true
  unplace_next       | "4jw"                 | true
  unplace_last       | "4\x1b[Fw"            | true
  withdraw           | "4d"                  | false
  rename_song        | "2e!\t\t\t\t\t\r"     | true
  hoarse_singer      | "3e\t\x15A3-D5\r\x1b" | true
  very_hoarse_singer | "3e\t\x15A3-A4\r\x1b" | true
  dearer_change      | "5+++a"               | true
  dearer_next_change | "5jl+++a"             | true
  start_next         | "n"                   | false
  take_back          | "N"                   | false
  take_back_all      | "X"                   | false
  write_sheet        | "c"                   | false
  undo               | "u"                   | true
  redo               | "U"                   | true
}

// Reads a sketch such as "a[bc]", in which a letter is a song and brackets are a medley.
fn sketched(sketch: Str) -> Lineup {
  Lineup.of(sketch.char_list().map(char => match char {
    '[' => Row.medley("Medley")
    ']' => Row.end
    else => Row.song(Slot { song: "{char}" })
  }))
}

fn Lineup.sketch(self) -> Text {
  @rows
    .map(row => match row {
      :song(slot) => "{slot.song}"
      :medley(_) => "["
      :end => "]"
    })
    .join("")
}

fn moved(sketch: Str, at: Size, direction: Direction, stride: Stride = :step) -> Text {
  var lineup = sketched(sketch)
  now_at = lineup.move(at, direction, stride)
  "{lineup.sketch()} {now_at}"
}

test "a song steps into, through and out of a medley" {
  expect moved("a[b]", 0, :down) == "[ab] 1"
  expect moved("[ab]", 1, :down) == "[ba] 2"
  expect moved("[ba]", 2, :down) == "[b]a 3"
  expect moved("[b]a", 3, :down) == "[b]a 3"
  expect moved("[b]a", 3, :up) == "[ba] 2"
  expect moved("a[b]", 0, :up) == "a[b] 0"
}

test "a medley moves whole, into another or over it" {
  expect moved("[a][bc]", 0, :down) == "[[a]bc] 1"
  expect moved("[a][bc]", 0, :down, :hop) == "[bc][a] 4"
  expect moved("[a][b[c]]", 3, :up, :hop) == "[b[c]][a] 0"
  expect moved("[[a]bc]", 1, :up, :hop) == "[a][bc] 0"
}

test "moving a medley's end takes in or lets out a neighbor" {
  expect moved("[a]b", 2, :down) == "[ab] 3"
  expect moved("[a][b]", 2, :down) == "[a[b]] 5"
  expect moved("[a[b]]", 5, :up) == "[a][b] 2"
  expect moved("[]", 1, :up) == "[] 1"
  expect moved("[[a]]", 3, :down) == "[[a]] 3"
}

test "removing a medley leaves its songs" {
  var lineup = sketched("[a[b]]c")
  lineup.remove(each(0, 5))
  expect lineup.sketch() == "a[b]c"
  lineup.remove(2)
  expect lineup.sketch() == "a[]c"
}

test "headings and ends have to pair up" {
  expect sketched(each("[", "]", "][", "[[a]", "[a]]")).check() fails :unpaired_medley
}

type Edit = add | group | remove | move(Direction, Stride)

test "no edits unpair a medley, and a move reports where its row went" (edits: List<(u8, Edit)>) {
  var lineup = sketched("a[b[cd]e][f]")
  for (choice, step) in edits {
    if lineup.rows.is_empty() { return }
    at = Int(choice) % lineup.rows.size
    row = lineup.rows[at]
    (first, end) = lineup.span(at)
    match step {
      :add => lineup.add_song(at, "x")
      :group => lineup.add_medley(first, end, "Group")
      :remove => lineup.remove(at)
      :move(direction, stride) => {
        now_at = lineup.move(at, direction, stride)
        expect lineup.rows[now_at] == row
      }
    }

    lineup.check()
  }
}

fn Lineup.statuses(self) -> Text {
  @requests()
    .map(entry => match entry.status {
      :waiting(_) => "{entry.request.guest} waits for {entry.request.song}"
      :placed(row, _) => "{entry.request.guest} has {entry.request.song} at {row}"
    })
    .join(", ")
}

fn with_two_placed() -> Lineup {
  var lineup = sketched("[ab]")
  for guest in ["Kum", "Baba"] {
    lineup.ask(Request { guest, song: "b" })
    lineup.place(0, 2)
  }

  lineup.ask(Request { guest: "Teča", song: "z" })
  lineup
}

test "requests go where their song goes" {
  var lineup = with_two_placed()
  expect lineup.statuses() == "Teča waits for z, Kum has b at 2, Baba has b at 2"
  _ = lineup.move(2, :down, :step)
  expect lineup.statuses() == "Teča waits for z, Kum has b at 3, Baba has b at 3"
}

test "requests wait again when their song is taken out" {
  var lineup = with_two_placed()
  lineup.remove(2)
  expect lineup.statuses() == "Teča waits for z, Kum waits for b, Baba waits for b"
}

test "one request can be sent back to waiting, and then withdrawn" {
  var lineup = with_two_placed()
  lineup.unplace(2, 0)
  expect lineup.statuses() == "Teča waits for z, Kum waits for b, Baba has b at 2"
  lineup.withdraw(1)
  expect lineup.statuses() == "Teča waits for z, Baba has b at 2"
}

test "requests follow a song's new title" {
  var lineup = with_two_placed()
  lineup.rename_song("b", "c")
  lineup.rename_song("z", "y")
  expect lineup.statuses() == "Teča waits for y, Kum has c at 2, Baba has c at 2"
}

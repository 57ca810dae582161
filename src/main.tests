// These tests run the real main on a fake terminal. Time is simulated, so waiting takes no time.
import sockets { FakeSignals }
import system { FakeDisk, FakeEnv, FakeLog, FakeStdin, FakeStdout }
import unix { FakeTerminal }
import ./demo

with Env = FakeEnv { vars: Map(), arguments: ["gig.json"] },
  Fs, Disk, FileInfo, FileControl = FakeDisk.new(),
  Log = FakeLog.new(),
  Signals = FakeSignals.new(),
  Stdin = FakeStdin { input: [], stays_open: true },
  Stdout, Console = FakeStdout.new(),
  Terminal = FakeTerminal.new()

test "q quits, and the terminal is put back" {
  // If the q were lost, the program would rightly keep running.
  run_as_written()
  Stdin.after(2s, "q")
  expect main() == 0 and Terminal.mode is :normal
  expect Stdout.out.contains("Set list")
}

test "Ctrl-C isn't a success" {
  run_as_written()
  Stdin.after(1s, "\x03")
  expect main() == 130
}

test "the terminal is put back after SIGTERM" {
  run_as_written()  // If the signal were lost, the program would rightly keep running.
  Signals.after(1s, :term)
  _ = main()
  expect Terminal.mode is :normal and Signals.exit_signal == :term
}

test "the program says so if there's no terminal" {
  Terminal.attached = false
  expect main() == 1 and Log.lines.any(line => line.contains("can't use the terminal"))
}

test "--print prints the cue sheet, and needs no terminal" {
  Terminal.attached = false
  Env.arguments.push("--print")
  Fs.files["gig.json"] = copy demo.file
  expect main() == 0 and Stdout.out.contains("== First dance ==")
}

test "--print says what's wrong with the file" {
  Env.arguments.push("--print")
  expect main() == 1 and Log.lines.any(line => line.contains("there's no such file"))
  Fs.files["gig.json"] = copy `{"lineup": {"rows": [{"song": {"song": "Waltz"}}]}}`.bytes
  expect main() == 1 and Log.lines.any(line => line.contains("needs the song Waltz"))
}

fn saved_row_count() -> Size? { (try gig_file.load("gig.json")).plan.gig.lineup.rows.size }

test "changes are saved, however the program ends" {
  run_as_written()
  Fs.files["gig.json"] = copy demo.file
  Stdin.after(1s, "jd")
  match each("q", "\x03", "signal") {
    "signal" => Signals.after(1100ms, :term)
    key => Stdin.after(1100ms, key)
  }

  _ = main()
  expect saved_row_count() == 14
}

test "a file isn't rewritten or made unless something changes" {
  run_as_written()
  if each(true, false) { Fs.files["gig.json"] = copy demo.file }
  before = copy Fs.files
  Stdin.after(1s, "jjq")
  expect main() == 0 and Fs.files == before
}

test "a gig that can't be saved is printed at the end" {
  run_as_written()
  Fs.files["gig.json"] = copy demo.file
  Fs.free_bytes = 0
  Stdin.after(1s, "jd")
  Stdin.after(2s, "q")
  expect main() == 1 and Fs.files["gig.json"] == demo.file
  expect Stdout.out.contains("NOT SAVED") and Stdout.out.contains(`{"songbook":`)
}

test "a file that isn't a gig is left alone" {
  run_as_written()
  Fs.files["gig.json"] = copy "shopping list".bytes
  expect main() == 1 and Fs.files["gig.json"] == "shopping list"
}

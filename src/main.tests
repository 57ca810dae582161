// These tests run the real main on a fake terminal. Time is simulated, so waiting takes no time.
import file_details
import sockets { FakeSignals }
import system { FakeDisk, FakeEnv, FakeLog, FakeStdin, FakeStdout }
import unix { FakeTerminal }
import ./demo

with Env = FakeEnv { vars: Map(), arguments: ["gig.json"] },
  Fs, Disk, FileInfo, FileControl = FakeDisk.new(),
  Log = FakeLog.new(),
  Signals = FakeSignals.new(),
  Stdin = FakeStdin { input: [], stays_open: true },
  Stdout, Console = FakeStdout.new(),
  Terminal = FakeTerminal.new()

test "q quits, and the terminal is put back" {
  // If the q were lost, the program would rightly keep running.
  run_as_written()
  Stdin.after(2s, "q")
  expect main() == 0 and Terminal.mode is :normal
  expect Stdout.out.contains("Set list")
}

test "Ctrl-C isn't a success" {
  run_as_written()
  Stdin.after(1s, "\x03")
  expect main() == 130
}

test "the terminal is put back after SIGTERM" {
  run_as_written()  // If the signal were lost, the program would rightly keep running.
  Signals.after(1s, :term)
  _ = main()
  expect Terminal.mode is :normal and Signals.exit_signal == :term
}

test "it says so if there's no terminal" {
  Terminal.attached = false
  expect main() == 1 and Log.lines.any(line => line.contains("can't use the terminal"))
}

test "--print prints the cue sheet, and needs no terminal" {
  Terminal.attached = false
  Env.arguments.push("--print")
  Fs.files["gig.json"] = copy demo.file
  expect main() == 0 and Stdout.out.contains("== First dance ==")
}

test "--print says what's wrong with the file" {
  Env.arguments.push("--print")
  expect main() == 1 and Log.lines.any(line => line.contains("there's no such file"))
  Fs.files["gig.json"] = copy `{"lineup": {"rows": [{"song": {"song": "Waltz"}}]}}`.bytes
  expect main() == 1 and Log.lines.any(line => line.contains("needs the song Waltz"))
}

fn saved_row_count() -> Size? { (try gig_file.load("gig.json")).0.gig.lineup.rows.size }

test "changes are saved, however the program ends" {
  run_as_written()
  Fs.files["gig.json"] = copy demo.file
  Stdin.after(1s, "jd")
  match each("q", "\x03", "signal") {
    "signal" => Signals.after(1100ms, :term)
    key => Stdin.after(1100ms, key)
  }

  _ = main()
  expect saved_row_count() == 14
}

test "a file isn't rewritten or made unless something changes" {
  run_as_written()
  if each(true, false) { Fs.files["gig.json"] = copy demo.file }
  before = copy Fs.files
  Stdin.after(1s, "jjq")
  expect main() == 0 and Fs.files == before
}

test "a gig that can't be saved is printed at the end" {
  run_as_written()
  Fs.files["gig.json"] = copy demo.file
  Fs.free_bytes = 0
  Stdin.after(1s, "jd")
  Stdin.after(2s, "q")
  expect main() == 1 and Fs.files["gig.json"] == demo.file
  expect Stdout.out.contains("NOT SAVED") and Stdout.out.contains(`{"songbook":`)
}

test "a file that isn't a gig is left alone" {
  run_as_written()
  Fs.files["gig.json"] = copy "shopping list".bytes
  expect main() == 1 and Fs.files["gig.json"] == "shopping list"
}

test "the cue sheet doesn't take the place of a gig that hasn't been saved yet" {
  run_as_written()
  Env.arguments.append(["--cues", "gig.json"])
  Stdin.after(1s, "cmDance\r")
  Stdin.after(2s, "q")
  expect main() == 0 and saved_row_count() == 2
}

// Another way for the cue sheet's name to lead to gig.json.
type Alias = same_name | other_path | other_case | sheet_is_link | gig_is_link

test "whatever leads the cue sheet to the gig's file, that file never holds a sheet" {
  run_as_written()
  alias: Alias = each(Alias.all)
  (sheet, real_file) = match alias {
    :same_name => ("gig.json", "gig.json")
    :other_path => ("/here/./gig.json", "gig.json")
    :other_case => ("GIG.json", "gig.json")
    :sheet_is_link => ("sheet.txt", "gig.json")
    :gig_is_link => ("sheet.txt", "sheet.txt")
  }

  Fs.ignores_case = alias is :other_case
  if alias is :sheet_is_link { file_details.make_symlink("gig.json", "sheet.txt") }
  if alias is :gig_is_link { file_details.make_symlink("sheet.txt", "gig.json") }
  is_new = each(true, false)
  if not is_new { Fs.files[real_file] = copy "\{}".bytes }
  Env.arguments.append(["--cues", sheet])
  Stdin.after(1s, each("cmDance\r", "mDance\rc"))
  Stdin.after(2s, "q")
  expect main() == 0 and saved_row_count() == 2
  expect not Stdout.out.contains("ready")
}

// Writing the cue sheet with c, on a simulated machine: what's written, which files are left alone,
// and when the screen says that the sheet is out of date.
import file_details
import server/scenarios { CommandResult, HostProcess, becomes_true, run_command, start_command }
import ./actions { Action }
import ./demo
import ./gig_file
import ./machine { press, saved_sheet, shows, start_editor, with_demo }
import ./samples { long_title }

test "c writes the cue sheet for the set as it is now" with scenarios {
  with_demo(() => {
    (options, sheet) = each(("", "cue-sheet.txt"), ("--cues stand.txt", "stand.txt"))
    app = start_editor(options)
    app.type_text("jdc")
    expect becomes_true(1s, () => shows(app, "The cue sheet is in {sheet}"))
    scenarios.wait(1s)
    expect scenarios.read_file(sheet) == saved_sheet() and saved_sheet().contains(" 1  Đurđevdan")
  })
}

test "c and --print give a long title whole, even from page 6" with scenarios {
  with_demo(() => {
    app = start_editor()
    app.type_text("2je\x15{long_title}\t\t\t\t\t\r6c")
    scenarios.wait(1s)
    expect saved_sheet().contains(" 9  {long_title}  A ")
    expect scenarios.read_file("cue-sheet.txt") == saved_sheet() and not shows(app, "out of date")
  })
}

test "c writes the sheet through a link to an empty or missing file, and keeps the link"
    with scenarios {
  with_demo(() => {
    if each(true, false) { scenarios.write_file("stand.txt", "") }
    file_details.make_symlink("stand.txt", "link")
    press(start_editor("--cues link"), "c")
    expect scenarios.read_file("stand.txt") == saved_sheet()
    expect file_details.link_target("link") == "stand.txt"
  })
}

test "--print prints the sheet and writes no file, even with --cues" with scenarios {
  with_demo(() => {
    expect run_command("gig.json --print --cues s.txt") == CommandResult { stdout: saved_sheet() }
    expect saved_sheet().starts_with("CUE SHEET\n") and scenarios.read_file("s.txt") is none
  })
}

test "the cue sheet never replaces the gig, and a failure to write it is shown" with scenarios {
  with_demo(() => {
    (sheet, complaint) = each(("gig.json", "gig's own file"), ("missing/sheet", "wasn't written"))
    app = start_editor("--cues {sheet}")
    app.type_text("c")
    expect becomes_true(1s, () => shows(app, complaint))
    expect scenarios.read_file_bytes("gig.json") is some(kept) and kept == demo.file
  })
}

// Types keys that make one empty medley and try to write the sheet, and expects just the medley.
fn expect_gig_and_no_sheet(sheet: Str, keys: Str) {
  app = start_command("gig.json --cues {sheet}", has_terminal: true)
  scenarios.wait(1s)
  app.type_text(keys)
  scenarios.wait(1s)
  expect shows(app, "gig's own file") == keys.ends_with("c")
  app.type_text("q")
  expect app.wait_for_exit(5s) == 0 and not app.terminal_output().contains("ready")
  expect gig_file.load("gig.json")?.plan.gig.lineup.rows.size == 2
}

test "the cue sheet doesn't take the place of a gig that hasn't been saved yet" with scenarios {
  with_demo(() => {
    scenarios.remove_file("gig.json")
    expect_gig_and_no_sheet("gig.json", "cmDance\r")
  })
}

// Another way for the cue sheet's name to lead to gig.json.
type Alias = same_name | other_path | other_case | sheet_is_link | gig_is_link

test "whatever leads the cue sheet to the gig's file, that file never holds a sheet"
    with scenarios {
  with_demo(() => {
    alias: Alias = each(Alias.all)
    (sheet, real_file) = match alias {
      :same_name => ("gig.json", "gig.json")
      :other_path => ("/here/./gig.json", "gig.json")
      :other_case => ("GIG.json", "gig.json")
      :sheet_is_link => ("sheet.txt", "gig.json")
      :gig_is_link => ("sheet.txt", "sheet.txt")
    }

    scenarios.remove_file("gig.json")
    scenarios.main_host().edit_disk(disk => disk.ignores_case = alias is :other_case)
    if alias is :sheet_is_link { file_details.make_symlink("gig.json", "sheet.txt") }
    if alias is :gig_is_link { file_details.make_symlink("sheet.txt", "gig.json") }
    is_new = each(true, false)
    if not is_new { scenarios.write_file(real_file, "\{}") }
    expect_gig_and_no_sheet(sheet, each("cmDance\r", "mDance\rc"))
  })
}

test "c leaves another gig alone, or half of one, even if it came after the start" with scenarios {
  with_demo(() => {
    other = demo.file[..each(demo.file.size, demo.file.size / 2)]
    is_there_at_start = each(true, false)
    if is_there_at_start { scenarios.write_file("old.json", other) }
    app = start_editor("--cues old.json")
    if not is_there_at_start { scenarios.write_file("old.json", other) }
    expect not shows(app, "out of date")
    press(app, "c")
    expect scenarios.read_file_bytes("old.json") == other
    expect shows(app, "old.json isn't a cue sheet") and not shows(app, "out of date")
  })
}

test "c replaces an empty file, or another gig's sheet" with scenarios {
  with_demo(() => {
    scenarios.write_file("old.json", each("", saved_sheet().replace("Welcome", "Dobrodošli")))
    app = start_editor("--cues old.json")
    press(app, "c")
    expect scenarios.read_file("old.json") == saved_sheet() and shows(app, "ready to print")
  })
}

// What a file may be made of. Most are close to a sheet's first line.
table Piece  | bytes: [u8] {
  heading    | "CUE SHEET"
  half       | "CUE"
  lower_case | "cue sheet"
  line_end   | "\n"
  crlf       | "\r\n"
  space      | " "
  gig        | demo.file
  not_text   | [0xff, 0xd8]
}

// What the file held before, or none if it was missing. The other file comes after the start.
type Earlier = itself | missing | empty | stale_sheet | written_sheet

test "c replaces a file just if it's then empty or a cue sheet, whatever it was before" (
  pieces: [Piece; 3],
  count: u8,
) with scenarios {
  set_time_limit(120s)
  start = each(List<u8>(), copy "CUE SHEET".bytes)
  other = start + pieces[..count % 4].flat_map(piece => copy piece.bytes)
  is_replaceable = other.is_empty()
    or other == "CUE SHEET"
    or other.starts_with("CUE SHEET\n")
    or other.starts_with("CUE SHEET\r\n")
  with_demo(() => {
    earlier: Earlier = each(Earlier.all)
    match earlier {
      :itself => scenarios.write_file("other", other)
      :empty => scenarios.write_file("other", "")
      :stale_sheet => scenarios.write_file("other", "CUE SHEET\n")
      :missing | :written_sheet => {}
    }

    app = start_editor("--cues other")
    if earlier is :itself and not is_replaceable { expect not shows(app, "out of date") }
    if earlier is :written_sheet { app.type_text("c") }
    press(app, "jd")
    scenarios.write_file("other", other)
    press(app, "c")
    expect scenarios.read_file_bytes("other")
      == if is_replaceable { saved_sheet().into_bytes() } else { other }
    expect shows(app, "other isn't a cue sheet") != is_replaceable
    expect not shows(app, "out of date")
  })
}

test "once a gig has taken the sheet's file, the screen still says if it differs from that sheet"
    with scenarios {
  with_demo(() => {
    app = start_editor()
    press(app, "c")
    scenarios.write_file("cue-sheet.txt", demo.file)
    press(app, "c")
    expect shows(app, "cue-sheet.txt isn't a cue sheet") and not shows(app, "differs")
    press(app, "jd")
    expect shows(app, "differs from the last cue sheet") and not shows(app, "out of date")
    scenarios.remove_file("cue-sheet.txt")
    press(app, "c")
    expect not shows(app, "differs")
    press(app, "u")
    expect shows(app, "Cue sheet out of date")
  })
}

const select_ajde_jano = "j".repeat(demo.ajde_jano)

fn warns(app: HostProcess) -> Bool { shows(app, "Cue sheet out of date") }

fn warns_after(app: HostProcess, keys: Str) -> Bool {
  press(app, keys)
  warns(app)
}

test "every page warns while the written sheet has other keys, even in a later run" with scenarios {
  with_demo(() => {
    app = start_editor()
    expect not warns_after(app, "{select_ajde_jano}+")
    expect not warns_after(app, "uc")
    written = scenarios.read_file("cue-sheet.txt")
    expect warns_after(app, "+")
    for page in 1..=6 {
      expect warns_after(app, "{page}") and shows(app, "2 waiting")
    }

    expect not warns_after(app, "u")
    expect warns_after(app, "U")
    app.type_text("q")
    expect app.wait_for_exit(5s) == 0 and scenarios.read_file("cue-sheet.txt") == written

    again = start_editor()
    expect warns(again)
    expect not warns_after(again, "c")
    expect not warns_after(again, "rMoravac\rAna\r") and shows(again, "3 waiting")
  })
}

test "a swap is saved, and puts the sheet out of date until it's undone" with scenarios {
  with_demo(() => {
    app = start_editor()
    press(app, "c")
    written = saved_sheet()
    expect warns_after(app, "{select_ajde_jano}jsNiška Banja\r")
    expect not warns_after(app, "u") and saved_sheet() == written
    app.type_text("Uq")
    expect app.wait_for_exit(5s) == 0 and warns(start_editor())
    expect saved_sheet().words().list().join(" ").contains("6 Niška Banja Am 9/8")
  })
}

test "the sheet's warning hides neither NOT SAVED nor the waiting requests" with scenarios {
  with_demo(() => {
    app = start_editor()
    press(app, "c")
    scenarios.set_disk_fault(:full)
    press(app, "{select_ajde_jano}+")
    for page in 1..=6 {
      expect warns_after(app, "{page}") and shows(app, "NOT SAVED") and shows(app, "2 waiting")
    }
  })
}

test "following the band to the last song never puts the sheet out of date" with scenarios {
  with_demo(() => {
    app = start_editor()
    press(app, "c")
    for _ in 0..10 { expect not warns_after(app, "n") and shows(app, "Now ") }
    expect shows(app, "last song") and scenarios.read_file("cue-sheet.txt") == saved_sheet()
  })
}

fn above_waiting(sheet: Str) -> Str { sheet.cut_text("REQUESTS STILL WAITING").0.trim_end() }

test "through any run of keys, the screen warns just when --print differs from the written sheet" (
  steps: [Action; 13],
) with scenarios {
  set_time_limit(120s)
  with_demo(() => {
    app = start_editor()
    press(app, "c")
    var written = saved_sheet()
    for action in steps {
      press(app, action.keys)
      now = saved_sheet()
      if action is :write_sheet { written = now }
      expect scenarios.read_file("cue-sheet.txt") == written
      expect warns(app) == (above_waiting(written) != above_waiting(now))
    }
  })
}

test "a sheet that's found at the start is out of date unless just its waiting requests differ"
    with scenarios {
  with_demo(() => {
    sheet = saved_sheet()
    (found, is_stale) = each(
      (sheet, false),
      (above_waiting(sheet) + "\n", false),
      (sheet + "    Tamo daleko, for Ana\n", false),
      (sheet.replace("Baba Rada", "Ana"), false),
      (sheet.replace("Kum Pera", "Ana"), true),
      (sheet.replace("F#m", "Gm "), true),
      (sheet + "10  Tamo daleko  Am\n", true),
      (copy sheet.first_bytes(200), true),
      (Text(), true),
    )

    (options, name) = each(("", "cue-sheet.txt"), ("--cues stand.txt", "stand.txt"))
    scenarios.write_file(name, found)
    expect warns(start_editor(options)) == is_stale
  })
}

test "a file that's no readable sheet is never called out of date" with scenarios {
  with_demo(() => {
    scenarios.write_file("picture", [0xff, 0xd8])
    scenarios.write_file("folder/notes.txt", "")
    app = start_editor("--cues {each("missing", "picture", "folder", "gig.json")}")
    expect not warns(app) and not warns_after(app, "{select_ajde_jano}+")
  })
}

test "after a c that fails, the warning goes by what's in the file" with scenarios {
  with_demo(() => {
    app = start_editor()
    press(app, "c{select_ajde_jano}+")

    // A save has two syncs, and the second comes after the new file is in place.
    scenarios.set_disk_fault(each(:full, :error, :error_after(0), :error_after(1)))
    press(app, "c")
    expect shows(app, "wasn't written")
    scenarios.set_disk_fault(:ok)
    for keys in ["", "u"] {
      expect warns_after(app, keys) == (scenarios.read_file("cue-sheet.txt") != saved_sheet())
    }
  })
}

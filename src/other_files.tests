// Runs the real main on a simulated machine, with --cues aimed at files that may not be cue sheets.
import file_details
import server/scenarios { CommandResult, run_command }
import ./demo
import ./saving { press, saved_sheet, shows, start_editor, with_demo }

test "c leaves another gig alone, or half of one, even if it came after the start" with scenarios {
  with_demo(() => {
    other = demo.file[..each(demo.file.size, demo.file.size / 2)]
    is_there_at_start = each(true, false)
    if is_there_at_start { scenarios.write_file("old.json", other) }
    app = start_editor("--cues old.json")
    if not is_there_at_start { scenarios.write_file("old.json", other) }
    expect not shows(app, "out of date")
    press(app, "c")
    expect scenarios.read_file_bytes("old.json") == other
    expect shows(app, "old.json isn't a cue sheet") and not shows(app, "out of date")
  })
}

test "c replaces an empty file, or another gig's sheet" with scenarios {
  with_demo(() => {
    scenarios.write_file("old.json", each("", saved_sheet().replace("Welcome", "Dobrodošli")))
    app = start_editor("--cues old.json")
    press(app, "c")
    expect scenarios.read_file("old.json") == saved_sheet() and shows(app, "ready to print")
  })
}

test "c writes the sheet through a link to an empty or missing file, and keeps the link"
    with scenarios {
  with_demo(() => {
    if each(true, false) { scenarios.write_file("stand.txt", "") }
    file_details.make_symlink("stand.txt", "link")
    press(start_editor("--cues link"), "c")
    expect scenarios.read_file("stand.txt") == saved_sheet()
    expect file_details.link_target("link") == "stand.txt"
  })
}

test "--print prints the sheet and writes no file, even with --cues" with scenarios {
  with_demo(() => {
    expect run_command("gig.json --print --cues s.txt") == CommandResult { stdout: saved_sheet() }
    expect saved_sheet().starts_with("CUE SHEET\n") and scenarios.read_file("s.txt") is none
  })
}

// What a file may be made of. Most are close to a sheet's first line.
table Piece  | bytes: [u8] {
  heading    | "CUE SHEET"
  half       | "CUE"
  lower_case | "cue sheet"
  line_end   | "\n"
  crlf       | "\r\n"
  space      | " "
  gig        | demo.file
  not_text   | [0xff, 0xd8]
}

// What the file held before, or none if it was missing. The other file comes after the start.
type Earlier = itself | missing | empty | stale_sheet | written_sheet

test "c replaces a file just if it's then empty or a cue sheet, whatever it was before" (
  pieces: [Piece; 3],
  count: u8,
) with scenarios {
  set_time_limit(120s)
  start = each(List<u8>(), copy "CUE SHEET".bytes)
  other = start + pieces[..count % 4].flat_map(piece => copy piece.bytes)
  is_replaceable = other.is_empty()
    or other == "CUE SHEET"
    or other.starts_with("CUE SHEET\n")
    or other.starts_with("CUE SHEET\r\n")
  with_demo(() => {
    earlier: Earlier = each(Earlier.all)
    match earlier {
      :itself => scenarios.write_file("other", other)
      :empty => scenarios.write_file("other", "")
      :stale_sheet => scenarios.write_file("other", "CUE SHEET\n")
      :missing | :written_sheet => {}
    }

    app = start_editor("--cues other")
    if earlier is :itself and not is_replaceable { expect not shows(app, "out of date") }
    if earlier is :written_sheet { app.type_text("c") }
    press(app, "jd")
    scenarios.write_file("other", other)
    press(app, "c")
    expect scenarios.read_file_bytes("other")
      == if is_replaceable { saved_sheet().into_bytes() } else { other }
    expect shows(app, "other isn't a cue sheet") != is_replaceable
    expect not shows(app, "out of date")
  })
}

test "once a gig has taken the sheet's file, the screen still says if it differs from that sheet"
    with scenarios {
  with_demo(() => {
    app = start_editor()
    press(app, "c")
    scenarios.write_file("cue-sheet.txt", demo.file)
    press(app, "c")
    expect shows(app, "cue-sheet.txt isn't a cue sheet") and not shows(app, "differs")
    press(app, "jd")
    expect shows(app, "differs from the last cue sheet") and not shows(app, "out of date")
    scenarios.remove_file("cue-sheet.txt")
    press(app, "c")
    expect not shows(app, "differs")
    press(app, "u")
    expect shows(app, "Cue sheet out of date")
  })
}

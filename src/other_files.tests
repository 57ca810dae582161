// Runs the real main on a simulated machine, with --cues aimed at files that may not be cue sheets.
import server/scenarios
import ./samples { demo_file }
import ./saving { saved_sheet, shows, start_editor, with_demo }

test "c leaves another gig alone, or half of one, even if it came after the start" with scenarios {
  with_demo(() => {
    other = demo_file[..each(demo_file.size, demo_file.size / 2)]
    is_there_at_start = each(true, false)
    if is_there_at_start { scenarios.write_file("old.json", other) }
    app = start_editor("--cues old.json")
    if not is_there_at_start { scenarios.write_file("old.json", other) }
    expect not shows(app, "out of date")
    app.type_text("c")
    scenarios.wait(1s)
    expect scenarios.read_file_bytes("old.json") == other
    expect shows(app, "old.json isn't a cue sheet") and not shows(app, "out of date")
  })
}

test "c replaces an empty file, or another gig's sheet" with scenarios {
  with_demo(() => {
    scenarios.write_file("old.json", each("", saved_sheet().replace("Welcome", "Dobrodošli")))
    app = start_editor("--cues old.json")
    app.type_text("c")
    scenarios.wait(1s)
    expect scenarios.read_file("old.json") == saved_sheet() and shows(app, "ready to print")
  })
}

// Runs the real main on a simulated machine, to see when it says that the cue sheet is out of date.
import server/scenarios { HostProcess }
import ./actions { Action }
import ./demo
import ./saving { press, saved_sheet, shows, start_editor, with_demo }

const select_ajde_jano = "j".repeat(demo.ajde_jano)

fn warns(app: HostProcess) -> Bool { shows(app, "Cue sheet out of date") }

fn warns_after(app: HostProcess, keys: Str) -> Bool {
  press(app, keys)
  warns(app)
}

test "every page warns while the written sheet has other keys, even in a later run" with scenarios {
  with_demo(() => {
    app = start_editor()
    expect not warns_after(app, "{select_ajde_jano}+")
    expect not warns_after(app, "uc")
    written = scenarios.read_file("cue-sheet.txt")
    expect warns_after(app, "+")
    for page in 1..=6 {
      expect warns_after(app, "{page}") and shows(app, "2 waiting")
    }

    expect not warns_after(app, "u")
    expect warns_after(app, "U")
    app.type_text("q")
    expect app.wait_for_exit(5s) == 0 and scenarios.read_file("cue-sheet.txt") == written

    again = start_editor()
    expect warns(again)
    expect not warns_after(again, "c")
    expect not warns_after(again, "rMoravac\rAna\r") and shows(again, "3 waiting")
  })
}

test "a swap is saved, and puts the sheet out of date until it's undone" with scenarios {
  with_demo(() => {
    app = start_editor()
    press(app, "c")
    written = saved_sheet()
    expect warns_after(app, "{select_ajde_jano}jsNiška Banja\r")
    expect not warns_after(app, "u") and saved_sheet() == written
    app.type_text("Uq")
    expect app.wait_for_exit(5s) == 0 and warns(start_editor())
    expect saved_sheet().words().list().join(" ").contains("6 Niška Banja Am 9/8")
  })
}

test "the warning hides neither NOT SAVED nor the waiting requests" with scenarios {
  with_demo(() => {
    app = start_editor()
    press(app, "c")
    scenarios.set_disk_fault(:full)
    press(app, "{select_ajde_jano}+")
    for page in 1..=6 {
      expect warns_after(app, "{page}") and shows(app, "NOT SAVED") and shows(app, "2 waiting")
    }
  })
}

test "following the band to the last song never puts the sheet out of date" with scenarios {
  with_demo(() => {
    app = start_editor()
    press(app, "c")
    for _ in 0..10 { expect not warns_after(app, "n") and shows(app, "Now ") }
    expect shows(app, "last song") and scenarios.read_file("cue-sheet.txt") == saved_sheet()
  })
}

fn above_waiting(sheet: Str) -> Str { sheet.cut_text("REQUESTS STILL WAITING").0.trim_end() }

test "through any run of keys, it warns just when --print differs from the written sheet" (
  steps: [Action; 13],
) with scenarios {
  set_time_limit(120s)
  with_demo(() => {
    app = start_editor()
    press(app, "c")
    var written = saved_sheet()
    for action in steps {
      press(app, action.keys)
      now = saved_sheet()
      if action is :write_sheet { written = now }
      expect scenarios.read_file("cue-sheet.txt") == written
      expect warns(app) == (above_waiting(written) != above_waiting(now))
    }
  })
}

test "a sheet that's found at the start is out of date unless just its waiting requests differ"
    with scenarios {
  with_demo(() => {
    sheet = saved_sheet()
    (found, is_stale) = each(
      (sheet, false),
      (above_waiting(sheet) + "\n", false),
      (sheet + "    Tamo daleko, for Ana\n", false),
      (sheet.replace("Baba Rada", "Ana"), false),
      (sheet.replace("Kum Pera", "Ana"), true),
      (sheet.replace("F#m", "Gm "), true),
      (sheet + "10  Tamo daleko  Am\n", true),
      (copy sheet.first_bytes(200), true),
      (Text(), true),
    )

    (options, name) = each(("", "cue-sheet.txt"), ("--cues stand.txt", "stand.txt"))
    scenarios.write_file(name, found)
    expect warns(start_editor(options)) == is_stale
  })
}

test "with no readable sheet there, nothing is said" with scenarios {
  with_demo(() => {
    scenarios.write_file("picture", [0xff, 0xd8])
    scenarios.write_file("folder/notes.txt", "")
    app = start_editor("--cues {each("missing", "picture", "folder", "gig.json")}")
    expect not warns(app) and not warns_after(app, "{select_ajde_jano}+")
  })
}

test "after a c that fails, the warning goes by what's in the file" with scenarios {
  with_demo(() => {
    app = start_editor()
    press(app, "c{select_ajde_jano}+")

    // A save has two syncs, and the second comes after the new file is in place.
    scenarios.set_disk_fault(each(:full, :error, :error_after(0), :error_after(1)))
    press(app, "c")
    expect shows(app, "wasn't written")
    scenarios.set_disk_fault(:ok)
    for keys in ["", "u"] {
      expect warns_after(app, keys) == (scenarios.read_file("cue-sheet.txt") != saved_sheet())
    }
  })
}

// Runs the real main on a simulated machine, to see when it says that the cue sheet is out of date.
import server/scenarios { HostProcess }
import ./saving { shows, start_editor, with_demo }

const select_ajde_jano = "jjjjjjj"

// Gives the program time to draw and to save.
fn press(app: HostProcess, keys: Str) {
  app.type_text(keys)
  scenarios.wait(300ms)
}

fn warns(app: HostProcess) -> Bool { shows(app, "Cue sheet out of date") }

fn warns_after(app: HostProcess, keys: Str) -> Bool {
  press(app, keys)
  warns(app)
}

test "every page warns while the written sheet has other keys, even in a later run" with scenarios {
  with_demo(() => {
    app = start_editor()
    expect not warns_after(app, "{select_ajde_jano}+")
    expect not warns_after(app, "uc")
    written = scenarios.read_file("cue-sheet.txt")
    expect warns_after(app, "+")
    for page in 1..=6 {
      expect warns_after(app, "{page}") and shows(app, "2 waiting")
    }

    expect not warns_after(app, "u")
    expect warns_after(app, "U")
    app.type_text("q")
    expect app.wait_for_exit(5s) == 0 and scenarios.read_file("cue-sheet.txt") == written

    again = start_editor()
    expect warns(again)
    expect not warns_after(again, "c")
    expect not warns_after(again, "rMoravac\rAna\r") and shows(again, "3 waiting")
  })
}

test "the warning hides neither NOT SAVED nor the waiting requests" with scenarios {
  with_demo(() => {
    app = start_editor()
    press(app, "c")
    scenarios.set_disk_fault(:full)
    press(app, "{select_ajde_jano}+")
    for page in 1..=6 {
      expect warns_after(app, "{page}") and shows(app, "NOT SAVED") and shows(app, "2 waiting")
    }
  })
}

// Saving the gig, on a simulated machine whose disk may fail and whose files others may change.
import json
import server/scenarios { DiskFault, becomes_true }
import ./demo
import ./gig { Gig }
import ./machine { press, saved_sheet, shows, start_editor, with_demo }
import ./samples { key }

test "a change survives a kill or a power cut a second later" with scenarios {
  with_demo(() => {
    app = start_editor()
    app.type_text("jd")
    scenarios.wait(1s)
    if each(true, false) { app.signal(:kill) } else { scenarios.power_loss() }
    expect saved_sheet().contains("Đurđevdan") and not saved_sheet().contains("Zapevala")
  })
}

test "a change is saved even while a dialog is open" with scenarios {
  with_demo(() => {
    app = start_editor()
    app.type_text("jd{each("a", "m", "?")}")
    scenarios.wait(300ms)
    app.signal(:kill)
    expect saved_sheet().contains(" 1  Đurđevdan")
  })
}

test "a change is saved before Ctrl-Z suspends the program" with scenarios {
  with_demo(() => {
    app = start_editor()
    app.type_text("jd\x1a")
    scenarios.wait(300ms)
    app.signal(:kill)
    expect saved_sheet().contains(" 1  Đurđevdan")
  })
}

test "a change is saved on time, whichever control key comes next" with scenarios {
  with_demo(() => {
    app = start_editor()
    app.type_text("jd")
    scenarios.wait(50ms)
    app.type_bytes([u8(each(0..32))])
    scenarios.wait(250ms)
    scenarios.power_loss()
    expect saved_sheet().contains(" 1  Đurđevdan")
  })
}

fn quit_during_faults(pause: Duration, replay: Str = "") {
  before = demo.gig()
  var after = copy before
  after.lineup.remove(demo.zapevala)
  with_demo(() => {
    app = start_editor()

    // The change has been made, but not saved yet.
    app.type_text("jd")
    scenarios.wait(50ms)
    expect not shows(app, "Zapevala") and scenarios.read_file_bytes("gig.json") == demo.file
    simulate(replay: replay, () => {
      scenarios.wait(pause)
      app.type_text("q")
      _ = app.wait_for_exit(30s)
    })

    scenarios.power_loss()
    saved = Gig.from_json(scenarios.read_file_bytes("gig.json") else panic("the file is gone"))
    expect saved == before or saved == after
    is_printed = app.terminal_output().contains(json.encode(after))
    match app.exit_code() {
      some(0) => expect saved == after
      some(1) => expect is_printed
      some(143) => expect saved == after or is_printed  // It ends by SIGTERM, saved or not.
      else => expect app.exit_code() == 137             // It was killed, or the power failed.
    }
  })
}

test "whatever fails, the file is whole, and a change isn't lost silently" with scenarios {
  quit_during_faults(each(0s, 1s))
}

test "a change isn't lost silently if a save panics before its last sync" with scenarios {
  quit_during_faults(1s, replay: "cancel(Disk.sync_yielding, 2), task_panic(Disk.sync, 1)")
}

// The demo with Zapevala sojka ptica pinned, which is what "jp" makes of it.
fn pinned_demo() -> Gig {
  var gig = demo.gig()
  gig.lineup.set_pin(demo.zapevala, key("Dm"))
  gig
}

fn saved_gig() -> Gig? { Gig.from_json(try scenarios.read_file_bytes("gig.json")) }

test "a file that's deleted after the last change is written again at the end" with scenarios {
  with_demo(() => {
    app = start_editor()
    app.type_text("jp")
    scenarios.wait(1s)
    scenarios.remove_file("gig.json")
    app.type_text("q")
    expect app.wait_for_exit(5s) == 0 and saved_gig() == pinned_demo()
  })
}

test "a file that's replaced after the last change is kept, and the gig is printed" with scenarios {
  with_demo(() => {
    app = start_editor()
    app.type_text("jp")
    scenarios.wait(1s)
    scenarios.write_file("gig.json", demo.file)
    app.type_text("q")
    expect app.wait_for_exit(5s) == 1 and app.terminal_output().contains(json.encode(pinned_demo()))
    expect scenarios.read_file_bytes("gig.json") == demo.file
  })
}

// What becomes of the gig's file while the program is running.
type Fate = kept | deleted | emptied | damaged | older_copy | other_gig | reformatted

fn meet(fate: Fate) {
  found = scenarios.read_file_bytes("gig.json") else panic("the file is gone")
  match fate {
    :kept => {}
    :deleted => scenarios.remove_file("gig.json")
    :emptied => scenarios.write_file("gig.json", "")
    :damaged => scenarios.write_file("gig.json", found[..found.size / 2])
    :older_copy => scenarios.write_file("gig.json", demo.file)
    :other_gig => scenarios.write_file("gig.json", "\{}")
    :reformatted => scenarios.write_file("gig.json", json.encode(Gig.from_json(found)))
  }
}

test "after any change, the gig ends up in its file or printed, whatever became of the file"
    with scenarios {
  set_time_limit(120s)
  with_demo(() => {
    app = start_editor()
    app.type_text("jp")
    scenarios.wait(1s)
    (typed, gig) = each(("", pinned_demo()), ("u", demo.gig()))
    app.type_text(typed)
    scenarios.wait(1s)
    meet(each(Fate.all))
    left = scenarios.read_file_bytes("gig.json")
    (ending, usual_code) = each(("q", 0), ("\x03", 130), ("signal", 143))
    if ending == "signal" { app.signal(:term) } else { app.type_text(ending) }

    code = app.wait_for_exit(5s)
    is_printed = app.terminal_output().contains(json.encode(gig))
    is_in_file = (saved_gig() catch _ { none }) == gig
    expect is_in_file != is_printed
    expect code == if is_printed and ending != "signal" { 1 } else { usual_code }
    if left is none {
      expect is_in_file
    } else {
      expect scenarios.read_file_bytes("gig.json") == left
    }
  })
}

test "a failed save whose change is undone isn't a failure at the end" with scenarios {
  with_demo(() => {
    app = start_editor()
    (fault, added) = each((DiskFault.ok, "\n"), (DiskFault.full, ""), (DiskFault.error, ""))
    left = concat([demo.file, added])
    scenarios.write_file("gig.json", left)
    scenarios.set_disk_fault(fault, optional: true)
    press(app, "jp")
    expect shows(app, "NOT SAVED")
    is_undone = each(true, false)
    app.type_text(if is_undone { "uq" } else { "q" })
    expect app.wait_for_exit(5s) == if is_undone { 0 } else { 1 }
    expect app.terminal_output().contains("songbook") != is_undone
    expect app.terminal_output().contains("can't save") != is_undone
    expect scenarios.read_file_bytes("gig.json") == left
  })
}

test "after a failed save, the gig is printed just if its file doesn't hold it" with scenarios {
  set_time_limit(120s)
  with_demo(() => {
    // The file may be in the program's own layout, so that a save has nothing to change.
    if each(true, false) { scenarios.write_file("gig.json", demo.gig().to_json()) }

    app = start_editor()
    meet(each(Fate.all))
    scenarios.set_disk_fault(each(:ok, :full), optional: true)
    press(app, "jp")
    (typed, gig) = each(("", pinned_demo()), (each("u", "p"), demo.gig()))
    app.type_text(typed)
    scenarios.wait(each(0s, 3s))
    app.type_text("q")
    code = app.wait_for_exit(5s)
    is_in_file = (saved_gig() catch _ { none }) == gig
    expect app.terminal_output().contains(json.encode(gig)) != is_in_file
    expect code == if is_in_file { 0 } else { 1 }
  })
}

// A save has two syncs, and the second comes after the new file is in place. So a failed one may
// leave the gig there to be read, but not to outlast a power cut.
test "a save that fails at its last step still counts as failed at the end" with scenarios {
  with_demo(() => {
    app = start_editor()
    scenarios.set_disk_fault(:error_after(1))
    press(app, "jp")
    expect shows(app, "NOT SAVED") and saved_gig() == pinned_demo()
    scenarios.wait(each(0s, 3s))
    app.type_text("q")
    expect app.wait_for_exit(5s) == 1 and app.terminal_output().contains(json.encode(pinned_demo()))
  })
}

test "a failed save that puts back the loaded bytes counts as failed at the end" with scenarios {
  with_demo(() => {
    loaded = demo.gig()
    scenarios.write_file("gig.json", loaded.to_json())
    app = start_editor()
    scenarios.set_disk_fault(:error_after(1))
    press(app, "jp")
    scenarios.set_disk_fault(:error_after(1))
    app.type_text("u")
    expect becomes_true(3s, () => saved_gig() == loaded)
    app.type_text("q")
    expect app.wait_for_exit(5s) == 1 and app.terminal_output().contains(json.encode(loaded))
  })
}

test "a run that changed nothing ends quietly, whatever became of the file" with scenarios {
  with_demo(() => {
    app = start_editor()
    app.type_text("jj")
    if each(true, false) {
      scenarios.write_file("gig.json", "\{}")
    } else {
      scenarios.remove_file("gig.json")
    }

    left = scenarios.read_file("gig.json")
    app.type_text("q")
    expect app.wait_for_exit(5s) == 0 and not app.terminal_output().contains("songbook")
    expect scenarios.read_file("gig.json") == left
  })
}

test "a change that's refused leaves the gig's file the same, byte for byte" with scenarios {
  with_demo(() => {
    app = start_editor()
    press(app, "4j\r\x15Moravac\rG\r2/4\r100\r\r\r")
    expect shows(app, "There's already a song called Moravac.")
    press(app, "\x1b")
    app.type_text("q")
    expect app.wait_for_exit(5s) == 0 and scenarios.read_file_bytes("gig.json") == demo.file
  })
}

test "a signal can't cut the last save short" with scenarios {
  with_demo(() => {
    app = start_editor()
    scenarios.set_disk_fault(:slow(700ms))
    app.type_text("jd")
    scenarios.wait(50ms)
    match each("q", "\x03", "signal") {
      "signal" => app.signal(:term)
      typed => app.type_text(typed)
    }

    scenarios.wait(300ms)
    app.signal(each(:int, :term, :hup))
    expect app.wait_for_exit(5s) is not none
    expect saved_sheet().contains(" 1  Đurđevdan")
  })
}

test "of two copies that edit one file at once, one saves and the other says it can't"
    with scenarios {
  with_demo(() => {
    first = start_editor()
    second = start_editor()
    first.type_text("jd")
    second.type_text("jjjd")
    scenarios.wait(5s)
    first_lost = shows(first, "NOT SAVED: another program has changed the file")
    expect shows(second, "NOT SAVED: another program has changed the file") == not first_lost
    expect saved_sheet().contains("Zapevala") == first_lost
    expect saved_sheet().contains("Moravo") == not first_lost
  })
}

test "saving carries on once the disk is mended" with scenarios {
  with_demo(() => {
    app = start_editor()

    // A save has two syncs, and the second comes after the new file is in place.
    scenarios.set_disk_fault(each(:full, :error, :error_after(0), :error_after(1)))
    app.type_text("jd")
    expect becomes_true(1s, () => shows(app, "NOT SAVED"))
    app.type_text("d")
    scenarios.set_disk_fault(:ok)
    expect becomes_true(5s, () => not shows(app, "NOT SAVED"))
    expect saved_sheet().contains(" 1  Oj, Moravo")
  })
}

test "starts are saved, and a later run goes on from the playing song" with scenarios {
  with_demo(() => {
    app = start_editor()
    app.type_text("nnnnnrMoravac\rAna\r\r")
    scenarios.wait(1s)
    if each(true, false) { app.signal(:kill) } else { app.type_text("q") }
    _ = app.wait_for_exit(5s)
    songs = saved_sheet()
      .lines()
      .filter(line => line.contains("/"))
      .filter(line => not line.contains("JOLT"))
      .map(line => "{line.split_text("  ").filter(cell => not cell.is_blank())[2].trim()}")
    expect songs.join(" ") == "Dm Dm F F#m Bm D D A A A"

    again = start_editor()
    expect shows(again, "▶ Ajde Jano") and shows(again, "Written in Dm. Mira sings A3-G4.")
  })
}

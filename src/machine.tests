// Runs the real main on a simulated machine, for the tests of what it does to files.
import extra/tui
import server/scenarios { HostProcess, becomes_true, run_command, start_command }
import ./demo
import ./main

pub fn with_demo(scene: fn()) {
  scenarios.run(main.main, autostart: false, files: [("gig.json", demo.file)], scene)
}

pub fn shows(app: HostProcess, text: Str) -> Bool {
  var pane = tui.Pane.new(80, 24, 0)
  _ = pane.push(app.terminal_output().bytes)
  pane.frame(0).text().contains(text)
}

pub fn start_editor(options: Str = "") -> HostProcess {
  app = start_command("gig.json {options}", has_terminal: true)
  expect becomes_true(1s, () => shows(app, "First dance"))
  app
}

// Gives the program time to draw and to save.
pub fn press(app: HostProcess, keys: Str) {
  app.type_text(keys)
  scenarios.wait(300ms)
}

pub fn saved_sheet() -> Text { run_command("gig.json --print").stdout }

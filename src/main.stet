// medley FILE
//
// Edits the gig in FILE on the terminal, and saves it as it changes.
import cli
import io
import json
import screen_io { ScreenIo }
import sockets
import system
import terminal
import extra/term_ui as ui
import ./app { App }
import ./cue_sheet
import ./gig_file { GigFile }
import ./plan { Plan }
import ./sheet_file
import ./view

// Nothing else writes a file, so nothing gets around the rules on these two.
claim never uses files except [files.read, GigFile.save, sheet_file.replace_sheet]

// Builds a wedding band's set list, and keeps it in FILE.
data Options {
  file: cli.File,
  cues: cli.File?,  // where the c key writes the cue sheet, in place of cue-sheet.txt
  print: Bool,      // print the cue sheet and stop
}

Options is cli.Cli { file as "FILE", cues as "--cues SHEET" }

// How long the program has to finish after a signal such as SIGTERM.
const time_to_stop = 5s

const save_delay = 250ms
const retry_delay = 2s

type Paths { gig: Path, cues: Path }
type State { app: App, file: GigFile }

// The dance won't wait for a full disk, so a failure is only shown, and editing goes on.
fn save(path: Path, edit state: State) {
  state.app.save_problem = none
  state.file.save(path, state.app.plan) catch e { state.app.save_problem = e.reason }
}

// Saves soon after a change, and keeps trying after a failure.
fn autosave(path: Path, edit state: State) {
  if state.file.has(state.app.plan) { return }
  if ui.every("save", if state.app.save_problem is none { save_delay } else { retry_delay }) {
    save(path, edit state)
  }

  // Ctrl-Z goes on to suspend the program, and that timer with it.
  ui.intercept_keys(event => {
    if event is :key(:char('z'), :ctrl) { save(path, edit state) }
    false
  })
}

fn write_cue_sheet(paths: Paths, edit state: State) {
  sheet = cue_sheet.text(state.app.plan.value)
  attempt = sheet_file.write(paths.cues, sheet, paths.gig, () => {
    state.file.forget_save()
    save(paths.gig, edit state)
  })

  if attempt.contents is some(contents) { state.app.learn_of_sheet(contents) }
  if attempt.problem is some(problem) { return state.app.refuse(problem) }
  state.app.notice = :done("The cue sheet is in {paths.cues.display()}, ready to print.")
}

// Takes over the terminal, runs the view until it ends, and then puts the terminal back.
fn run_on_screen(paths: Paths, edit state: State) -> ui.Ending {
  (ending, received) = terminal.full_screen(time_to_stop, screen => with ScreenIo = screen.io() {
    ui.run(edit state, (edit draft, edit provider) => with ui.View = edit provider {
      view.show(edit draft.app)
      if ui.is_pressed(:char('c')) { write_cue_sheet(paths, edit draft) }
      autosave(paths.gig, edit draft)
    })
  })

  // If a signal stopped the program, it exits by that signal once main has returned.
  if received is some(signal) { Signals.exit_with_signal(signal) }
  ending
}

fn edit_gig(paths: Paths, plan: Frozen<Plan>, file: GigFile) -> u8 {
  var state = State { app: App.new(plan), file }
  if sheet_file.load(paths.cues, paths.gig) is some(text) { state.app.learn_of_sheet(:sheet(text)) }
  exit_code: u8 = match run_on_screen(paths, edit state) {
    :quit => 0
    :interrupted => 130  // as a shell reports Ctrl-C
  } catch e {
    complain("can't use the terminal: {e}")
  }

  // The program is ending anyway, and a second Ctrl-C would take the last changes with it.
  sockets.ignore_signals(
    [:term, :int, :hup, :quit],
    () => save_at_exit(paths.gig, edit state, exit_code),
  )
}

// Returns the code to exit with.
fn save_at_exit(path: Path, edit state: State, exit_code: u8) -> u8 {
  // The gig is saved, or else it's printed and the exit code says so.
  claim state.file.has(state.app.plan) or (result == 1 and Console.print called)

  // After a change, an earlier save won't do. The file is written now, or is seen to hold the gig.
  claim if state.app.has_changed() {
    (result == 1 and Console.print called)
      or io.update returned _
      or any gig_file.load(from) returned loaded {
        from == path and loaded is some(found) and found.plan.gig == state.app.plan.gig
      }
  }

  if state.app.has_changed() or not state.file.has(state.app.plan) {
    state.file.recheck(path, state.app.plan)
  }

  state.file.save(path, state.app.plan) catch e {
    Console.print(json.encode(state.app.gig()))
    return complain("can't save the gig, so it's printed above: {e.reason}")
  }

  exit_code
}

fn print_cue_sheet(plan: Plan) -> u8 {
  io.write_stdout(cue_sheet.text(plan)) catch e {
    return complain("can't print the cue sheet: {e}")
  }

  0
}

fn complain(message: Str) -> u8 { io.report(1, "medley: {system.unquoted_line(message)}") }

fn main() -> u8 {
  options = cli.read<Options>("medley") catch e { return cli.report(e) }
  path = options.file.path()
  loaded = gig_file.load(path) catch e { return complain("can't read the gig: {e.reason}") }
  if options.print {
    found = loaded else return complain("there's no such file")
    return print_cue_sheet(found.plan.value)
  }

  (plan, file) = loaded.map(found => (found.plan, GigFile.of(found))) else gig_file.blank()
  cues: Path = if options.cues is some(named) { named.path() } else { "cue-sheet.txt" }
  edit_gig(Paths { gig: path, cues }, plan, file)
}

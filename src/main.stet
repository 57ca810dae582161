// medley FILE
//
// Shows a screen on the terminal until the user quits.
import cli
import io
import screen_io { ScreenIo }
import system
import terminal
import extra/term_ui as ui
import ./app { App }
import ./cue_sheet
import ./gig_file
import ./plan { Plan }
import ./view

// Builds a wedding band's set list.
data Options {
  file: cli.File,
  print: Bool,  // print the cue sheet and stop
}

Options is cli.Cli { file as "FILE" }

// How long the program has to finish after a signal such as SIGTERM.
const time_to_stop = 5s

// Takes over the terminal, runs the view until it ends, and then puts the terminal back.
fn run_on_screen(edit state: App) -> ui.Ending {
  (ending, received) = terminal.full_screen(time_to_stop, screen => with ScreenIo = screen.io() {
    ui.run(edit state, (edit draft, edit provider) => with ui.View = edit provider {
      view.show(edit draft)
    })
  })

  // If a signal stopped the program, it exits by that signal once main has returned.
  if received is some(signal) { Signals.exit_with_signal(signal) }
  ending
}

fn print_cue_sheet(saved: Plan?) -> u8 {
  sheet = cue_sheet.text(saved else return complain("there's no such file"))
  io.write_stdout(sheet) catch e { return complain("can't print the cue sheet: {e}") }
  0
}

fn complain(message: Str) -> u8 { io.report(1, "medley: {system.unquoted_line(message)}") }

fn main() -> u8 {
  options = cli.read<Options>("medley") catch e { return cli.report(e) }
  saved = gig_file.load(options.file.path()) catch e {
    return complain("can't read the gig: {e.reason}")
  }

  if options.print { return print_cue_sheet(saved) }

  var state = App.new(saved else Plan.empty())
  ending = run_on_screen(edit state) catch e { return complain("can't use the terminal: {e}") }
  match ending {
    :quit => 0
    :interrupted => 130  // as a shell reports Ctrl-C
  }
}

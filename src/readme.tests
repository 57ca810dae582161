// Runs README.md's example, and looks for each line that it shows.
import server/scenarios
import ./machine { press, saved_sheet, shows, start_editor, with_demo }

const readme: [u8] = embed "../README.md"
const indent = "       "

// The lines that are shown under one of the example's numbered steps.
fn shown_in_step(number: Int) -> List<Text> {
  text = readme.utf8() else panic("README.md isn't text")
  from_step = text.cut_text("\n{number}. ").1 else panic("there's no step {number}")
  step = from_step.cut_text("\n{number + 1}. ").0.cut_text("\n## ").0
  shown = step.lines().filter(line => line.starts_with(indent))
  expect not shown.is_empty()
  shown.map(line => "{line.trim_prefix(indent)}")
}

test "README.md's example runs as it's shown" with scenarios {
  with_demo(() => {
    app = start_editor()
    for (number, keys) in [(1, "n"), (2, "rtamo\rAna\r"), (3, "b"), (4, "c")] {
      press(app, keys)
      for line in shown_in_step(number) { expect shows(app, line) }
    }

    app.type_text("q")
    expect app.wait_for_exit(5s) == 0 and scenarios.read_file("cue-sheet.txt") == saved_sheet()
    printed = saved_sheet().lines().filter(line => not line.is_empty()).join("\n")
    expect printed.starts_with(shown_in_step(5).join("\n"))
  })
}

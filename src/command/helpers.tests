// Helpers for the tests in this folder, which run the real main on a simulated machine.
import csv
import io
import server/scenarios { CommandResult, read_file, run_command }
import ../main { with_tool }
import ../shorthand { scene_text }

// A run that fails has to save nothing.
fn expect_run(scene: Str, options: Str, expected: CommandResult) {
  with_tool(() => {
    names = io.list_names(".")
    expect run_command("- {options}", input: scene_text(scene)) == expected
    if expected.exit_code != 0 { expect io.list_names(".") == names }
  })
}

// Expects the report, and then the sheet.
pub fn expect_output(scene: Str, output: Str, options: Str = "") {
  expect_run(scene, options, CommandResult { stdout: output })
}

// Saves the sheet, so that only the report is printed.
pub fn expect_report(scene: Str, report: Str, options: Str = "") {
  expect_output(scene, report, "{options} --csv sheet.csv")
}

pub fn expect_mistake(scene: Str, message: Str) {
  expect_run(scene, "", CommandResult { exit_code: 2, stderr: "loopfit: {message}\n" })
}

// Expects the message for no fit, with these lines after its first.
pub fn expect_no_fit(scene: Str, limit: Str, lines: [Str], options: Str = "") {
  var stderr = "loopfit: no length up to {limit} fits everyone's allowed stretch\n"
  for line in lines { stderr.add("  {line}\n") }
  expect_run(scene, options, CommandResult { exit_code: 1, stderr })
}

pub const not_together = "Each layer fits by itself, but not all together. Try a longer limit, more stretch or a finer tick."

// Returns the rows of a saved sheet, with bars between their cells.
pub fn saved_rows(path: Str) -> List<Text> {
  text = read_file(path) else panic("the sheet wasn't saved")
  csv.rows(text, ',').map(row => row.join("|"))
}

// Helpers for the tests in this folder, which run the real main on a simulated machine.
import csv
import server/scenarios { read_file }

// Returns the rows of a saved sheet, with bars between their cells.
pub fn saved_rows(path: Str) -> List<Text> {
  text = read_file(path) else panic("the sheet wasn't saved")
  csv.rows(text, ',').map(row => row.join("|"))
}

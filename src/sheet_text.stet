// Writes out the combined sheet.
import csv
import unicode
import ./fit { Fit }
import ./scene { Scene }
import ./sheet { Row }
import ./span

const byte_order_mark = "\u{feff}"
const first_heading = "at tick"

// This many of a file's first bytes tell whether it's a sheet.
pub const longest_opening = byte_order_mark.size + "\"".size + first_heading.size

// A sheet that was saved again by a spreadsheet may have lost its mark, or gained quotes.
pub fn is_sheet(opening: [u8]) -> Bool {
  text = opening.strip_prefix(byte_order_mark) else opening
  (text.strip_prefix("\"") else text).starts_with(first_heading)
}

// Writes a table for the terminal. The widths are worked out first, so that no row has to be kept.
pub fn write_table<E>(scene: Scene, fitted: Fit, add: fn([u8]) fails E) {
  headings = column_headings(scene)
  var widths = widest_cells(scene, fitted)
  for at, heading in headings { widths[at] = max(widths[at], unicode.display_width(heading)) }

  add(aligned(headings, widths))
  sheet.each_row(fitted, row => add(aligned(cells(row, scene), widths)))
}

pub fn write_csv<E>(scene: Scene, fitted: Fit, add: fn([u8]) fails E) {
  add(byte_order_mark)  // Without this mark, Excel garbles the accents in layers' names.
  var writer = csv.Writer.for_people(',')
  writer.write_row(column_headings(scene))
  add(writer.take_text())
  sheet.each_row(fitted, row => {
    writer.write_row(cells(row, scene))
    add(writer.take_text())
  })
}

fn column_headings(scene: Scene) -> List<Text> {
  timing: List<Text> = [first_heading, "at ms", "for ticks", "for ms"]
  timing + scene.layers.map(layer => layer.name)
}

fn cells(row: Row, scene: Scene) -> List<Text> {
  timing: List<Text> = [
    "{row.start}",
    span.milliseconds_for_column(row.start, scene.tick),
    "{row.ticks}",
    span.milliseconds_for_column(row.ticks, scene.tick),
  ]

  timing + row.frames.map(frame => "{frame + 1}")
}

// Measures a row whose numbers are at least as large as any real row's.
fn widest_cells(scene: Scene, fitted: Fit) -> List<Int> {
  first = fitted.layers[0]
  longest_frame = (first.ticks + first.long_ticks).max() else panic("a loop has a frame")
  last_frames = fitted.layers.map(layer => Size(layer.ticks.size - 1))
  largest = Row { start: fitted.length, ticks: longest_frame, frames: last_frames }
  cells(largest, scene).map(cell => Int(cell.size))
}

fn aligned(row: [Text], widths: [Int]) -> Text {
  var line = ""
  for at, cell in row { line.add("  {unicode.pad_start(cell, widths[at])}") }
  line + "\n"
}

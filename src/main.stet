// loopfit SCENE [--tick TICK] [--limit TIME] [--uneven] [--csv FILE]
import cli
import io
import system { Disk }
import ./fit { Fit }
import ./no_fit { NoFit }
import ./report
import ./scene { Scene }
import ./scene_file
import ./sheet
import ./sheet_text
import ./units

// Finds small timing changes that make a scene's animation loops repeat together sooner.
data Options {
  scene: cli.FileOrDash,  // the scene file, or - for standard input
  tick: Text?,            // use this tick, such as 10ms or 60hz, and not the file's
  limit: Text?,           // use this limit, such as 8s or 2min, and not the file's
  uneven: Bool,           // let a loop's passes differ by a tick, unless it's locked
  csv: cli.File?,         // save the sheet to this file, and don't print it
}

Options is cli.Cli {
  scene as "SCENE", tick as "--tick TICK", limit as "--limit TIME", csv as "--csv FILE"
}

// The ways that a run can fail. Each one holds the message for the user.
type Failure = no_fit(Text) | bad_input(Text) | write_failed(Text)

fn read_source(file: cli.FileOrDash) -> List<u8> {
  io.reader_or_stdin(file.path()).read_all() catch e { fail Failure.bad_input("{e}") }
}

fn parse_scene(source: [u8]) -> Scene {
  scene_file.parse(source) catch mistake {
    place = if mistake.line is some(line) { "line {line}: " } else { "" }
    fail Failure.bad_input("{place}{mistake.message}")
  }
}

fn apply_options(edit scene: Scene, options: Options) {
  if options.tick is some(text) {
    scene.tick = units.parse_tick(text) catch e { fail Failure.bad_input("--tick: {e.message}") }
  }

  if options.limit is some(text) {
    scene.limit = units.parse_duration(text) catch e {
      fail Failure.bad_input("--limit: {e.message}")
    }
  }

  if options.uneven { scene = scene.with_uneven_passes() }
}

// Whether this is a symbolic link that a save doesn't follow, and so can't replace the file behind.
// Mostly that's /dev/stdout, /dev/stderr, /dev/fd/1 or a link to one, when the stream is redirected
// to a file, and the save then adds to that file. Any other such link makes the save fail.
//
// `Disk.save_target` is a low-level operation that Stet calls experimental, so a new release may
// change it, and test/run.sh would show that. Comparing with standard output's file wouldn't do:
// after `1< file`, that's open only for reading, and a save through a link does replace it.
fn is_unfollowed_link(path: Path) -> Bool {
  io.stat_no_follow(path)?.kind == :link and Disk.save_target(path) is :same
}

// Only a regular file is read, since a pipe or a terminal would wait for input, and isn't replaced.
fn may_save_to(path: Path) -> Bool {
  if io.stat(path)?.kind != :file or is_unfollowed_link(path) { return true }
  var file = io.reader(path)
  file.fill(sheet_text.longest_opening) == 0 or sheet_text.is_sheet(file.buffered())
}

fn refuse_to_destroy(csv: Path) {
  may_save = may_save_to(csv) catch e { fail Failure.write_failed("{e}") }
  if not may_save {
    fail Failure.bad_input("--csv: {csv} isn't a sheet, so it won't be replaced")
  }
}

fn write_fit(scene: Scene, fitted: Fit, csv: Path?) {
  if csv is some(path) {
    io.save_or_print(csv, add => {
      sheet_text.write_csv(scene, fitted, add)

      // The first check may be minutes old, and the file isn't replaced until this returns.
      refuse_to_destroy(path)
    })
  }

  io.with_stdout(add => {
    add(report.describe_fit(scene, fitted))
    if csv is none {
      add("\nWhich frames show when:\n")
      sheet_text.write_table(scene, fitted, add)
    }
  })
}

fn explain_no_fit(scene: Scene, reason: NoFit) -> Text {
  message = report.describe_no_fit(scene, reason)

  // Uneven passes give no layer a new period, so they can't help one that's blocked or rigid.
  if reason is not :layers_clash(_) { return message }
  uneven = scene.with_uneven_passes()
  if uneven == scene { return message }
  fitted = fit.fit(uneven) catch _ { return message }
  message + report.suggest_uneven(fitted.length, scene.tick)
}

fn run(options: Options) {
  // The report and the sheet are both of the fit that was found, and a run that succeeds plays
  // the whole sheet, once.
  claim before report.describe_fit(described, shown) {
    last fit.fit(solved) returned found and identical(solved, described) and identical(found, shown)
  }

  claim before sheet.each_row(shown, _) { last fit.fit returned found and identical(found, shown) }
  claim if succeeds { sheet.each_row returned _ and sheet.each_row.calls.size == 1 }

  // The sheet's times and names are from the scene that was fitted.
  claim before sheet_text.write_table(shown, _, _) {
    last fit.fit(solved) returned _ and identical(solved, shown)
  }

  claim before sheet_text.write_csv(shown, _, _) {
    last fit.fit(solved) returned _ and identical(solved, shown)
  }

  // No file is changed unless there's a fit, and the file has passed its check. A second fit,
  // which is only a suggestion, doesn't count.
  claim never uses files except [files.read, io.save_or_print]
  claim before io.save_or_print(saved, _) {
    fit.fit returned _
      and explain_no_fit never called
      and last may_save_to(checked) returned true
      and identical(saved, some(checked))
  }

  var scene = parse_scene(read_source(options.scene))
  apply_options(edit scene, options)
  csv = options.csv?.path()
  if csv is some(path) { refuse_to_destroy(path) }
  fitted = fit.fit(scene) catch reason { fail Failure.no_fit(explain_no_fit(scene, reason)) }

  write_fit(scene, fitted, csv) catch io.Error(e) { fail Failure.write_failed("{e}") }
}

fn report_error(exit_code: u8, message: Str) -> u8 {
  io.print_error("loopfit: {message}")
  exit_code
}

fn main() -> u8 {
  options = cli.read<Options>("loopfit") catch e { return cli.report(e) }
  run(options) catch failure {
    return match failure {
      :no_fit(message) => report_error(1, message)
      :bad_input(message) => report_error(2, message)
      :write_failed(message) => report_error(3, "can't write: {message}")
    }
  }

  0
}

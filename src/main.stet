// loopfit [SCENE]
import cli
import io
import ./fit
import ./report
import ./scene { Scene }
import ./scene_file
import ./sheet_text

// Finds small timing changes that make a scene's animation loops repeat together sooner.
data Options {
  scene: cli.File?,  // the scene file, or else standard input
}

Options is cli.Cli { scene as "SCENE" }

// The ways that a run can fail. Each one holds the message for the user.
type Failure = no_fit(Text) | bad_input(Text) | write_failed(Text)

fn read_scene(file: cli.File?) -> Scene {
  contents = io.reader_or_stdin(file?.path()).read_all() catch e { fail Failure.bad_input("{e}") }
  scene_file.parse(contents) catch mistake {
    place = if mistake.line is some(line) { "line {line}: " } else { "" }
    fail Failure.bad_input("{place}{mistake.message}")
  }
}

fn run(options: Options) {
  scene = read_scene(options.scene)
  fitted = fit.fit(scene) catch reason {
    fail Failure.no_fit(report.describe_no_fit(scene, reason))
  }

  io.with_stdout(add => {
    add(report.describe_fit(scene, fitted))
    add("\nWhich frames show when:\n")
    sheet_text.write_table(scene, fitted, add)
  }) catch e {
    fail Failure.write_failed("the output is incomplete: {e}")
  }
}

fn report_error(exit_code: u8, message: Str) -> u8 {
  io.print_error("loopfit: {message}")
  exit_code
}

fn main() -> u8 {
  options = cli.read<Options>("loopfit") catch e { return cli.report(e) }
  run(options) catch failure {
    return match failure {
      :no_fit(message) => report_error(1, message)
      :bad_input(message) => report_error(2, message)
      :write_failed(message) => report_error(3, message)
    }
  }

  0
}

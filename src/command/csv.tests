// What `--csv` saves, and which files it may replace.
import csv
import file_details
import io
import sim
import server/scenarios { CommandResult, check_all_or_nothing, read_file, run_command, write_file }
import ../main { pair, pair_report, with_tool }
import ../shorthand { scene_text }
import ./helpers { saved_rows }

with scenarios

const old_sheet = "at tick,at ms,for ticks,for ms,old\n"
const not_a_sheet = "isn't a sheet, so it won't be replaced\n"

test "--csv saves the sheet in place of printing it" {
  with_tool(() => {
    expect run_command("pair --csv sheet") == CommandResult { stdout: pair_report }
    expect saved_rows("sheet") == [
      "at tick|at ms|for ticks|for ms|mar|pássaro",
      "0|0|10|100|1|1",
      "10|100|10|100|2|2",
      "20|200|10|100|2|1",
      "30|300|10|100|1|2",
      "40|400|10|100|2|1",
      "50|500|10|100|2|2",
    ]
  })
}

test "a layer's name can't split a column or run as a formula" {
  with_tool(() => {
    expect run_command("- --csv sheet", input: pair.replace("mar", "=1,\"2\"")).exit_code == 0
    expect saved_rows("sheet")[0] == "at tick|at ms|for ticks|for ms|'=1,\"2\"|pássaro"
  })
}

test "numbers are written the English way, even if the scene's aren't" {
  input = """
    tick 2,5ms
    limit 20s
    layer a
      lengths 10 ms
      stretch 0,5%
    layer b
      lengths 4999 1 at 400hz
      locked
    """
  with_tool(() => {
    lines = run_command("- --csv sheet", input: input).stdout.lines()
    expect lines[1] == "Fitted, it repeats every 12.5 s (5,000 ticks of 2.5 ms)."
    expect lines[3] == "a: 1,250 loops of 10 ms (may stretch 0.5%)"
    expect lines[9] == "  1      12497.500  12497.500   4999"
    expect saved_rows("sheet")[1251] == "4999|12497.500|1|2.500|1|2"
  })
}

test "only the report's sentences separate thousands" {
  scene = """
    tick 10ms; limit 2min
    layer faísca; lengths 2x30 ms; stretch 0%
    layer lua; lengths 60000 15000 ms; locked
    """
  stdout = """
    As drawn, the scene repeats every 1 min 15 s.
    Fitted, it repeats every 1 min 15 s (7,500 ticks of 10 ms).

    faísca: 1,250 loops of 60 ms (may stretch 0%)
      frame  was ms  now ms  ticks  change
      1-2        30      30      3

    lua: 1 loop of 1 min 15 s (locked)
      frame  was ms  now ms  ticks  change
      1       60000   60000   6000
      2       15000   15000   1500

    """
  with_tool(() => {
    write_file("a.scene", scene_text(scene))
    expect run_command("a.scene --csv sheet.csv") == CommandResult { stdout }
    expect saved_rows("sheet.csv").last() == "7497|74970|3|30|2|2"
  })
}

test "a run that fails leaves the files alone" {
  with_tool(() => {
    write_file("sheet", old_sheet)
    expect run_command("- --csv sheet", input: pair.replace("5%", "1%")).exit_code == 1
    expect run_command("pair --csv ./pair").exit_code == 2
    expect run_command("pair --csv nowhere/sheet").exit_code == 3
    expect read_file("sheet") == old_sheet and read_file("pair") == pair
  })
}

test "a sheet in a folder that isn't there exits with 3, and nothing is printed or saved" {
  scene = "tick 10ms; limit 1s; layer luz; lengths 2x100 ms; locked"
  with_tool(() => {
    ended = run_command("- --csv nowhere/sheet.csv", input: scene_text(scene))
    expect ended.exit_code == 3 and ended.stderr.starts_with("loopfit: can't write: ")
    expect ended.stdout == "" and not io.exists("nowhere")
  })
}

test "a sheet in a folder that I may not enter exits with 3" {
  with_tool(() => {
    write_file("theirs/sheet", old_sheet)
    file_details.chmod("theirs", 0)
    expect run_command("pair --csv theirs/sheet") == CommandResult {
      exit_code: 3,
      stderr: "loopfit: can't write: \"theirs/sheet\": access is denied\n",
    }
  })
}

// The scene comes from standard input, so every call to the disk is for the sheet.
test "whichever call to the disk fails, the scene isn't blamed" {
  failing_call = each(0..30)
  with_tool(() => {
    write_file("sheet", old_sheet)
    scenarios.main_host().edit_disk(disk => { disk.failing_calls = [failing_call] })
    ended = run_command("- --csv sheet", input: pair)
    if ended.exit_code == 0 {
      expect saved_rows("sheet").size == 7
    } else {
      expect ended.exit_code == 3 and ended.stderr.contains("loopfit: can't write: ")
    }

    // The first call is reached, and the last is past the end of the run.
    if failing_call == 0 { expect ended.exit_code == 3 }
    if failing_call == 29 { expect ended.exit_code == 0 }
  })
}

test "whatever fails, the saved sheet is the old one or the new one" {
  with_tool(() => {
    write_file("sheet", old_sheet)
    check_all_or_nothing("pair --csv sheet")
  })
}

const one_fish = "tick 10ms\nlimit 5s\nlayer peixe\n  lengths 4x1 at 12fps\n  stretch 5%\n"

test "however the scene arrives, the sheet isn't saved over any name for it" {
  source = each("-", "pair", "./pair", "soft", "hard")
  target = each("pair", "./pair", "soft", "hard")
  with_tool(() => {
    file_details.make_symlink("pair", "soft")
    file_details.make_hard_link("pair", "hard")
    expect run_command("{source} --csv {target}", input: pair)
      == CommandResult { exit_code: 2, stderr: "loopfit: --csv: {target} {not_a_sheet}" }

    expect [io.read_text("pair"), io.read_text("soft"), io.read_text("hard")] == [pair, pair, pair]
  })
}

test "if I forget the sheet's name, my first scene isn't taken for it" {
  with_tool(() => {
    write_file("a.scene", one_fish)
    write_file("b.scene", "tick 10ms\nlimit 2s\nlayer farol\n  lengths 2x500 ms\n  locked\n")
    expect run_command("--csv a.scene b.scene")
      == CommandResult { exit_code: 2, stderr: "loopfit: --csv: a.scene {not_a_sheet}" }
    expect read_file("a.scene") == one_fish
  })
}

test "a scene that I change on its way through a pipe isn't replaced" {
  with_tool(() => {
    expect run_command("- --csv pair", input: pair.replace("1s", "30s"))
      == CommandResult { exit_code: 2, stderr: "loopfit: --csv: pair {not_a_sheet}" }
    expect read_file("pair") == pair
  })
}

test "an old sheet is replaced, even if its headings are in quotes" {
  stdout = """
    As drawn, the scene repeats every 333.333 ms.
    Fitted, it repeats every 320 ms (32 ticks of 10 ms).

    peixe: 1 loop of 320 ms, was 333.333 ms (-4.00%, may stretch 5%)
      frame  was ms  now ms  ticks  change
      1-4    83.333      80      8  -4.00%

    """
  headings = `"at tick","at ms","for ticks","for ms","'-fundo"`
  with_tool(() => {
    write_file("old.csv", "\u{feff}{headings}\r\n0,0,10,100,1\r\n")
    expect run_command("- --csv old.csv", input: one_fish) == CommandResult { stdout }
    expect saved_rows("old.csv")[0] == "at tick|at ms|for ticks|for ms|peixe"
  })
}

// A file that's made of these is often a sheet, or nearly one.
const pieces: List<Text> = ["", "\u{feff}", "\"", "'", " ", "\n", "at tic", "at tick", "At tick"]
const sheet_openings: List<Text> = ["at tick", "\"at tick", "\u{feff}at tick", "\u{feff}\"at tick"]

// Other files, of about the scene's size.
const fillers: List<Text> = List.filled_by(3, more => "x".repeat(pair.size - 1 + more))

fn expect_only_a_sheet_is_replaced(contents: [u8]) {
  source = each("pair", "-")
  target = each("file", "soft", "hard")
  with_tool(() => {
    write_file("file", contents)
    file_details.make_symlink("file", "soft")
    file_details.make_hard_link("file", "hard")
    ended = run_command("{source} --csv {target}", input: pair)
    if contents.is_empty() or sheet_openings.any(opening => contents.starts_with(opening)) {
      expect ended == CommandResult { stdout: pair_report }
      expect csv.rows(io.read_text("./{target}"), ',').size == 7
    } else {
      stderr = "loopfit: --csv: {target} {not_a_sheet}"
      expect ended == CommandResult { exit_code: 2, stderr }
      expect io.read("./{target}") == contents
    }
  })
}

test "however a file begins, it's replaced just if it's empty or a sheet" {
  openings = pieces.flat_map(a => pieces.flat_map(b => pieces.map(c => a + b + c)))
  expect_only_a_sheet_is_replaced(each(openings + fillers))
}

test "whatever bytes a file has, it's replaced just if it's empty or a sheet" (rest: List<u8>) {
  expect_only_a_sheet_is_replaced(concat([each("", "\u{feff}\"", "at tick"), rest]))
}

test "whichever call to the disk fails, my scene isn't replaced" {
  failing_call = each(0..30)
  target = each("pair", "soft")
  with_tool(() => {
    file_details.make_symlink("pair", "soft")
    scenarios.main_host().edit_disk(disk => { disk.failing_calls = [failing_call] })
    expect run_command("- --csv {target}", input: one_fish).exit_code is 2 | 3
    expect read_file("pair") == pair
  })
}

test "a file that isn't a sheet is refused before any fit is tried" {
  with_tool(() => {
    expect run_command("- --limit 1ms --csv pair", input: one_fish).exit_code == 2
  })
}

test "a file that I may write but not read is left alone" {
  contents = each("", old_sheet, pair)
  with_tool(() => {
    write_file("sheet", contents)
    file_details.chmod("sheet", 0o200)
    stderr = "loopfit: can't write: \"sheet\": access is denied\n"
    expect run_command("pair --csv sheet") == CommandResult { exit_code: 3, stderr }
    file_details.chmod("sheet", 0o600)
    expect read_file("sheet") == contents
  })
}

// A run can take minutes, and an editor doesn't wait for it. This layer's name is so long that
// the sheet takes more than one write.
test "a scene that I save under the sheet's name during a run isn't replaced" {
  input = pair.replace("mar", "m".repeat(300_000))
  operation = each(1..=50)
  has_old_sheet = each(false, true)
  with_tool(() => {
    if has_old_sheet { write_file("sheet", old_sheet) }
    (ended, was_in_time) = sim.pause_at_file_operation(
      operation,
      1m,
      () => run_command("- --csv sheet", input: input),
      _ => {
        is_in_time = not has_new_rows()
        write_file("sheet", one_fish)
        is_in_time
      },
    )

    if operation == 1 { expect was_in_time == true }
    if operation == 50 { expect was_in_time is none }
    if was_in_time == true {
      expect ended.exit_code == 2 and read_file("sheet") == one_fish
    }
  })
}

// The new sheet is written under a hidden name, and then renamed.
fn has_new_rows() -> Bool {
  names = io.list_names(".") catch _ { panic("the folder can be listed") }
  names.any(name => read_file(name) is some(text) and text.contains("for ms,mmm"))
}

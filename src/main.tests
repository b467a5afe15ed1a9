// These tests run the real main on a simulated machine.
import csv
import server/scenarios {
  CommandResult, check_all_or_nothing, read_file, run_command, start_command, write_file,
}

const pair = """
  tick 10ms
  limit 1s
  layer mar
    lengths 100 210 ms
    stretch 5%
  layer pássaro
    lengths 2x2 at 20fps
    locked
  """

const pair_report = """
  As drawn, the scene repeats every 6.2 s.
  Fitted, it repeats every 600 ms (60 ticks of 10 ms).

  mar: 2 loops of 300 ms, was 310 ms (-3.23%, may stretch 5%)
    frame  was ms  now ms  ticks  change
    1         100     100     10
    2         210     200     20  -4.76%

  pássaro: 3 loops of 200 ms (locked)
    frame  was ms  now ms  ticks  change
    1-2       100     100     10

  """

const pair_table = """

  Which frames show when:
    at tick  at ms  for ticks  for ms  mar  pássaro
          0      0         10     100    1        1
         10    100         10     100    2        2
         20    200         10     100    2        1
         30    300         10     100    1        2
         40    400         10     100    2        1
         50    500         10     100    2        2

  """

fn with_tool(steps: fn()) {
  scenarios.run(main, autostart: false, files: [("pair", pair)], steps)
}

test "a scene comes from a file or from standard input" with scenarios {
  with_tool(() => {
    expected = CommandResult { stdout: pair_report + pair_table }
    expect run_command("pair") == expected
    expect run_command("-", input: pair) == expected
  })
}

test "options replace the file's tick and limit" with scenarios {
  with_tool(() => {
    expect run_command("pair --limit 1min").stdout.contains("every 6.2 s (620 ticks of 10 ms)")
    expect run_command("pair --tick 60hz").stdout.contains("every 600 ms (36 ticks of 16.667 ms)")
    expect run_command("pair --tick 0ms") == CommandResult {
      exit_code: 2,
      stderr: "loopfit: --tick: the amount has to be more than zero\n",
    }

    expect run_command("pair --limit 60hz").exit_code == 2
  })
}

test "a scene that nothing fits exits with 1" with scenarios {
  with_tool(() => {
    stderr = """
      loopfit: no length up to 1 s fits everyone's allowed stretch
        Each layer fits by itself, but not all together. Try a longer limit, more stretch or a finer tick.

      """
    expect run_command("-", input: pair.replace("5%", "1%"))
      == CommandResult { exit_code: 1, stderr }
  })
}

test "input that can't be used exits with 2" with scenarios {
  with_tool(() => {
    expect run_command("x")
      == CommandResult { exit_code: 2, stderr: "loopfit: \"x\": no such file or folder\n" }
    expect run_command("-", input: "tick 1ms\nlayer")
      == CommandResult { exit_code: 2, stderr: "loopfit: line 2: the layer needs a name\n" }
    expect run_command("-", input: "tick 1ms\nlimit 1s")
      == CommandResult { exit_code: 2, stderr: "loopfit: the scene needs at least one layer\n" }
  })
}

test "a reader that goes away ends the tool with 141" with scenarios {
  with_tool(() => {
    process = start_command("pair")
    process.close_output()
    expect process.wait_for_exit(1m) == 141
  })
}

fn saved_rows(path: Str) -> List<Text> {
  text = read_file(path) else panic("the sheet wasn't saved")
  csv.rows(text, ',').map(row => row.join("|"))
}

test "--csv saves the sheet in place of printing it" with scenarios {
  with_tool(() => {
    expect run_command("pair --csv sheet") == CommandResult { stdout: pair_report }
    expect saved_rows("sheet") == [
      "at tick|at ms|for ticks|for ms|mar|pássaro",
      "0|0|10|100|1|1",
      "10|100|10|100|2|2",
      "20|200|10|100|2|1",
      "30|300|10|100|1|2",
      "40|400|10|100|2|1",
      "50|500|10|100|2|2",
    ]
  })
}

test "a layer's name can't split a column or run as a formula" with scenarios {
  with_tool(() => {
    expect run_command("- --csv sheet", input: pair.replace("mar", "=1,\"2\"")).exit_code == 0
    expect saved_rows("sheet")[0] == "at tick|at ms|for ticks|for ms|'=1,\"2\"|pássaro"
  })
}

test "a run that fails leaves the files alone" with scenarios {
  with_tool(() => {
    write_file("sheet", "old")
    expect run_command("- --csv sheet", input: pair.replace("5%", "1%")).exit_code == 1
    expect run_command("pair --csv ./pair").exit_code == 2
    expect run_command("pair --csv nowhere/sheet").exit_code == 3
    expect read_file("sheet") == "old" and read_file("pair") == pair
  })
}

test "whatever fails, the saved sheet is the old one or the new one" with scenarios {
  with_tool(() => {
    write_file("sheet", "old")
    check_all_or_nothing("pair --csv sheet")
  })
}

// The command's input, options and exit codes. These tests run the real main on a simulated
// machine, and so do those in command/, which has a file for each group of rules.
import random
import server/scenarios { CommandResult, run_command, start_command, write_file }
import ./command/helpers { expect_mistake }
import ./model

pub const pair = """
  tick 10ms
  limit 1s
  layer mar
    lengths 100 210 ms
    stretch 5%
  layer pássaro
    lengths 2x2 at 20fps
    locked
  """

pub const pair_report = """
  As drawn, the scene repeats every 6.2 s.
  Fitted, it repeats every 600 ms (60 ticks of 10 ms).

  mar: 2 loops of 300 ms, was 310 ms (-3.23%, may stretch 5%)
    frame  was ms  now ms  ticks  change
    1         100     100     10
    2         210     200     20  -4.76%

  pássaro: 3 loops of 200 ms (locked)
    frame  was ms  now ms  ticks  change
    1-2       100     100     10

  """

const pair_table = """

  Which frames show when:
    at tick  at ms  for ticks  for ms  mar  pássaro
          0      0         10     100    1        1
         10    100         10     100    2        2
         20    200         10     100    2        1
         30    300         10     100    1        2
         40    400         10     100    2        1
         50    500         10     100    2        2

  """

pub fn with_tool(steps: fn()) {
  scenarios.run(main, autostart: false, files: [("pair", pair)], steps)
}

test "a scene comes from a file or from standard input" with scenarios {
  with_tool(() => {
    expected = CommandResult { stdout: pair_report + pair_table }
    expect run_command("pair") == expected
    expect run_command("-", input: pair) == expected
  })
}

test "a scene from a Brazilian editor on Windows is read as it was meant" with scenarios {
  lines = """
    # Fim de tarde
    tick 29,97fps
    limit 1s

    layer pássaro azul  # da praia
      stretch 2,5%
      lengths 2x100 200 ms
    layer sol
      locked
      lengths 9 3 at 29.97 fps

    """
  stdout = """
    As drawn, the scene repeats every 6 min 40 s.
    Fitted, it repeats every 400.4 ms (12 ticks of 33.367 ms).

    pássaro azul: 1 loop of 400.4 ms, was 400 ms (+0.10%, may stretch 2.5%)
      frame  was ms   now ms  ticks  change
      1-2       100  100.100      3  +0.10%
      3         200  200.200      6  +0.10%

    sol: 1 loop of 400.4 ms (locked)
      frame   was ms   now ms  ticks  change
      1      300.300  300.300      9
      2      100.100  100.100      3

    Which frames show when:
      at tick    at ms  for ticks   for ms  pássaro azul  sol
            0    0.000          3  100.100             1    1
            3  100.100          3  100.100             2    1
            6  200.200          3  100.100             3    1
            9  300.300          3  100.100             3    2

    """
  with_tool(() => {
    write_file("a.scene", "\u{feff}" + lines.replace("\n", "\r\n"))
    expect run_command("a.scene") == CommandResult { stdout }
  })
}

test "options replace the file's tick and limit" with scenarios {
  with_tool(() => {
    expect run_command("pair --limit 1min").stdout.contains("every 6.2 s (620 ticks of 10 ms)")
    expect run_command("pair --tick 60hz").stdout.contains("every 600 ms (36 ticks of 16.667 ms)")
    expect run_command("pair --tick 0ms") == CommandResult {
      exit_code: 2,
      stderr: "loopfit: --tick: the amount has to be more than zero\n",
    }

    expect run_command("pair --limit 60hz").exit_code == 2
  })
}

test "input that can't be used exits with 2" with scenarios {
  with_tool(() => {
    expect run_command("x")
      == CommandResult { exit_code: 2, stderr: "loopfit: \"x\": no such file or folder\n" }
    expect run_command("-", input: "tick 1ms\nlayer")
      == CommandResult { exit_code: 2, stderr: "loopfit: line 2: the layer needs a name\n" }
    expect run_command("-", input: "tick 1ms\nlimit 1s")
      == CommandResult { exit_code: 2, stderr: "loopfit: the scene needs at least one layer\n" }
  })
}

test "a comment begins even in a layer's name" with scenarios {
  scene = """
    tick 10ms; limit 1s
    layer peixe #1; lengths 2x100 ms; locked
    layer peixe #2; lengths 2x200 ms; locked
    """
  expect_mistake(scene, `line 6: there's already a layer named "peixe"`)
}

test "a bad length can't turn my terminal's text invisible" with scenarios {
  with_tool(() => {
    ended = run_command("-", input: pair.replace("210", "\u{1b}[8m"))
    expect ended.exit_code == 2 and not ended.stderr.contains("\u{1b}")
  })
}

test "no control character is printed, wherever it is in the scene" with scenarios {
  control = each("\u{1b}[8m", "\u{7}", "\u{202e}")
  with_tool(() => {
    for at in 0..=pair.size {
      ended = run_command("-", input: concat([pair.bytes[..at], control, pair.bytes[at..]]))
      printed = ended.stdout + ended.stderr
      expect printed.char_list().all(c => c == '\n' or not c.is_unsafe_to_print())
    }
  })
}

test "a reader that goes away ends the tool with 141" with scenarios {
  with_tool(() => {
    process = start_command("pair")
    process.close_output()
    expect process.wait_for_exit(1m) == 141
  })
}

test "--uneven is suggested just when the model fits with it, and never loses a fit" {
  set_time_limit(120s)
  var rng = random.new(1), suggested = 0, hopeless = 0
  for round in 0..8000 {
    var sketch = if round >= 6000 {
      model.random_slack_sketch(edit rng)
    } else if round % 2 == 0 {
      model.random_sketch(edit rng)
    } else {
      model.random_uneven_sketch(edit rng)
    }

    drawn = scene_file.parse(sketch.file())
    for edit layer in sketch.layers { layer.is_uneven = layer.percent is not none }
    length = sketch.candidates().first()?.length
    _ = fit.fit(drawn) catch reason {
      added = if length is some(ticks) { report.suggest_uneven(ticks, drawn.tick) } else { "" }
      expect explain_no_fit(drawn, reason) == report.describe_no_fit(drawn, reason) + added
      if length is none { hopeless += 1 } else { suggested += 1 }
      continue
    }

    expect fit.fit(drawn.with_uneven_passes()).length == length
  }

  expect suggested >= 20 and hopeless >= 20
}

// These tests run the real main on a simulated machine.
import random
import server/scenarios { CommandResult, read_file, run_command, start_command }
import ./command/helpers { saved_rows }
import ./model

pub const pair = """
  tick 10ms
  limit 1s
  layer mar
    lengths 100 210 ms
    stretch 5%
  layer pássaro
    lengths 2x2 at 20fps
    locked
  """

pub const pair_report = """
  As drawn, the scene repeats every 6.2 s.
  Fitted, it repeats every 600 ms (60 ticks of 10 ms).

  mar: 2 loops of 300 ms, was 310 ms (-3.23%, may stretch 5%)
    frame  was ms  now ms  ticks  change
    1         100     100     10
    2         210     200     20  -4.76%

  pássaro: 3 loops of 200 ms (locked)
    frame  was ms  now ms  ticks  change
    1-2       100     100     10

  """

const pair_table = """

  Which frames show when:
    at tick  at ms  for ticks  for ms  mar  pássaro
          0      0         10     100    1        1
         10    100         10     100    2        2
         20    200         10     100    2        1
         30    300         10     100    1        2
         40    400         10     100    2        1
         50    500         10     100    2        2

  """

pub fn with_tool(steps: fn()) {
  scenarios.run(main, autostart: false, files: [("pair", pair)], steps)
}

test "a scene comes from a file or from standard input" with scenarios {
  with_tool(() => {
    expected = CommandResult { stdout: pair_report + pair_table }
    expect run_command("pair") == expected
    expect run_command("-", input: pair) == expected
  })
}

test "options replace the file's tick and limit" with scenarios {
  with_tool(() => {
    expect run_command("pair --limit 1min").stdout.contains("every 6.2 s (620 ticks of 10 ms)")
    expect run_command("pair --tick 60hz").stdout.contains("every 600 ms (36 ticks of 16.667 ms)")
    expect run_command("pair --tick 0ms") == CommandResult {
      exit_code: 2,
      stderr: "loopfit: --tick: the amount has to be more than zero\n",
    }

    expect run_command("pair --limit 60hz").exit_code == 2
  })
}

test "input that can't be used exits with 2" with scenarios {
  with_tool(() => {
    expect run_command("x")
      == CommandResult { exit_code: 2, stderr: "loopfit: \"x\": no such file or folder\n" }
    expect run_command("-", input: "tick 1ms\nlayer")
      == CommandResult { exit_code: 2, stderr: "loopfit: line 2: the layer needs a name\n" }
    expect run_command("-", input: "tick 1ms\nlimit 1s")
      == CommandResult { exit_code: 2, stderr: "loopfit: the scene needs at least one layer\n" }
  })
}

test "a bad length can't turn my terminal's text invisible" with scenarios {
  with_tool(() => {
    ended = run_command("-", input: pair.replace("210", "\u{1b}[8m"))
    expect ended.exit_code == 2 and not ended.stderr.contains("\u{1b}")
  })
}

test "no control character is printed, wherever it is in the scene" with scenarios {
  control = each("\u{1b}[8m", "\u{7}", "\u{202e}")
  with_tool(() => {
    for at in 0..=pair.size {
      ended = run_command("-", input: concat([pair.bytes[..at], control, pair.bytes[at..]]))
      printed = ended.stdout + ended.stderr
      expect printed.char_list().all(c => c == '\n' or not c.is_unsafe_to_print())
    }
  })
}

test "a reader that goes away ends the tool with 141" with scenarios {
  with_tool(() => {
    process = start_command("pair")
    process.close_output()
    expect process.wait_for_exit(1m) == 141
  })
}

test "a third of a second plays three times in a second of GIF" with scenarios {
  input = """
    tick 10ms
    limit 30s
    layer folhas
      lengths 2x1 at 8fps
      stretch 2%
    layer peixe
      lengths 4x1 at 12fps
      stretch 5%
      uneven
    """
  stdout = """
    As drawn, the scene repeats every 1 s.
    Fitted, it repeats every 1 s (100 ticks of 10 ms).

    folhas: 4 loops of 250 ms (may stretch 2%)
      frame  was ms  now ms  ticks  change
      1         125     130     13  +4.00%
      2         125     120     12  -4.00%

    peixe: 1 loop of 340 ms, was 333.333 ms (+2.00%, may stretch 5%)
      passes 1
      frame  was ms  now ms  ticks  change
      1      83.333      90      9  +8.00%
      2      83.333      80      8  -4.00%
      3      83.333      90      9  +8.00%
      4      83.333      80      8  -4.00%

    peixe: 2 loops of 330 ms, was 333.333 ms (-1.00%, may stretch 5%)
      passes 2-3
      frame  was ms  now ms  ticks  change
      1      83.333      90      9  +8.00%
      2-4    83.333      80      8  -4.00%

    Which frames show when:
      at tick  at ms  for ticks  for ms  folhas  peixe
            0      0          9      90       1      1
            9     90          4      40       1      2
           13    130          4      40       2      2
           17    170          8      80       2      3
           25    250          1      10       1      3
           26    260          8      80       1      4
           34    340          4      40       1      1
           38    380          5      50       2      1
           43    430          7      70       2      2
           50    500          1      10       1      2
           51    510          8      80       1      3
           59    590          4      40       1      4
           63    630          4      40       2      4
           67    670          8      80       2      1
           75    750          1      10       1      1
           76    760          8      80       1      2
           84    840          4      40       1      3
           88    880          4      40       2      3
           92    920          8      80       2      4

    """
  with_tool(() => {
    expect run_command("-", input: input) == CommandResult { stdout }
  })
}

test "it isn't enough that the mean pass is within the stretch" with scenarios {
  input = """
    tick 10ms
    limit 40s
    layer farol
      lengths 500 500 ms
      locked
    layer peixe
      lengths 4x1 at 12fps
      stretch 1%
      uneven
    """
  stdout = """
    As drawn, the scene repeats every 1 s.
    Fitted, it repeats every 33 s (3,300 ticks of 10 ms).
    Nothing as short as the drawn scene fits in whole ticks.

    farol: 33 loops of 1 s (locked)
      frame  was ms  now ms  ticks  change
      1-2       500     500     50

    peixe: 100 loops of 330 ms, was 333.333 ms (-1.00%, may stretch 1%)
      frame  was ms  now ms  ticks  change
      1      83.333      90      9  +8.00%
      2-4    83.333      80      8  -4.00%

    """
  with_tool(() => {
    expect run_command("- --csv sheet.csv", input: input) == CommandResult { stdout }
  })
}

test "in a tie, equal passes win, and otherwise the mean nearest the drawn loop" with scenarios {
  input = """
    tick 10ms
    limit 8s
    layer farol
      lengths 3150 3150 ms
      locked
    layer folhas
      lengths 2x1 at 8fps
      stretch 5%
      uneven
    layer vela
      lengths 3x75 ms
      stretch 10%
      uneven
    """
  stdout = """
    As drawn, the scene repeats every 31.5 s.
    Fitted, it repeats every 6.3 s (630 ticks of 10 ms).

    farol: 1 loop of 6.3 s (locked)
      frame  was ms  now ms  ticks  change
      1-2      3150    3150    315

    folhas: 5 loops of 260 ms, was 250 ms (+4.00%, may stretch 5%)
      passes 1 6 11 16 21
      frame  was ms  now ms  ticks  change
      1-2       125     130     13  +4.00%

    folhas: 20 loops of 250 ms (may stretch 5%)
      passes 2-5 7-10 12-15 17-20 22-25
      frame  was ms  now ms  ticks  change
      1         125     130     13  +4.00%
      2         125     120     12  -4.00%

    vela: 30 loops of 210 ms, was 225 ms (-6.67%, may stretch 10%)
      frame  was ms  now ms  ticks  change
      1-3        75      70      7  -6.67%

    """
  with_tool(() => {
    expect run_command("- --csv sheet.csv", input: input) == CommandResult { stdout }
  })
}

test "long passes are spread through the scene, and the sheet follows them" with scenarios {
  input = """
    tick 60hz
    limit 10s
    layer chama
      uneven
      lengths 110 130 ms
      stretch 5%
    layer farol
      lengths 36 36 at 60hz
      locked
    """
  stdout = """
    As drawn, the scene repeats every 1.2 s.
    Fitted, it repeats every 1.2 s (72 ticks of 16.667 ms).

    chama: 2 loops of 250 ms, was 240 ms (+4.17%, may stretch 5%)
      passes 1 3
      frame  was ms   now ms  ticks  change
      1         110  116.667      7  +6.06%
      2         130  133.333      8  +2.56%

    chama: 3 loops of 233.333 ms, was 240 ms (-2.78%, may stretch 5%)
      passes 2 4-5
      frame  was ms   now ms  ticks  change
      1         110  100.000      6  -9.09%
      2         130  133.333      8  +2.56%

    farol: 1 loop of 1.2 s (locked)
      frame   was ms   now ms  ticks  change
      1-2    600.000  600.000     36

    Which frames show when:
      at tick     at ms  for ticks   for ms  chama  farol
            0     0.000          7  116.667      1      1
            7   116.667          8  133.333      2      1
           15   250.000          6  100.000      1      1
           21   350.000          8  133.333      2      1
           29   483.333          7  116.667      1      1
           36   600.000          8  133.333      2      2
           44   733.333          6  100.000      1      2
           50   833.333          8  133.333      2      2
           58   966.667          6  100.000      1      2
           64  1066.667          8  133.333      2      2

    """
  with_tool(() => {
    expect run_command("-", input: input) == CommandResult { stdout }
  })
}

test "a locked layer can't be uneven" with scenarios {
  input = "tick 10ms\nlimit 5s\nlayer farol\n  uneven\n  lengths 500 500 ms\n  locked\n"
  stderr = "loopfit: line 6: a layer can't be both `locked` and `uneven`\n"
  with_tool(() => {
    expect run_command("-", input: input) == CommandResult { exit_code: 2, stderr }
  })
}

const beach = """
  tick 60hz
  limit 20s
  layer ondas
    lengths 310 310 420 310 370 ms
    stretch 5%
  layer gaivota
    lengths 2 2 3 2 2 at 12fps
    stretch 8%
  layer coqueiro
    lengths 4x31 at 60hz
    stretch 4%
  layer farol
    lengths 1000 500 ms
    locked
  """

test "--uneven is for every layer that isn't locked" with scenarios {
  stdout = """
    As drawn, the scene repeats every 12 h 13 min 9 s.
    Fitted, it repeats every 12 s (720 ticks of 16.667 ms).

    ondas: 6 loops of 1.717 s, was 1.72 s (-0.19%, may stretch 5%)
      passes 1-6
      frame  was ms   now ms  ticks  change
      1-2       310  316.667     19  +2.15%
      3         420  416.667     25  -0.79%
      4         310  300.000     18  -3.23%
      5         370  366.667     22  -0.90%

    ondas: 1 loop of 1.7 s, was 1.72 s (-1.16%, may stretch 5%)
      passes 7
      frame  was ms   now ms  ticks  change
      1         310  316.667     19  +2.15%
      2         310  300.000     18  -3.23%
      3         420  416.667     25  -0.79%
      4         310  300.000     18  -3.23%
      5         370  366.667     22  -0.90%

    gaivota: 5 loops of 933.333 ms, was 916.667 ms (+1.82%, may stretch 8%)
      passes 1 3 6 8 11
      frame   was ms   now ms  ticks  change
      1-2    166.667  166.667     10
      3      250.000  266.667     16  +6.67%
      4-5    166.667  166.667     10

    gaivota: 8 loops of 916.667 ms (may stretch 8%)
      passes 2 4-5 7 9-10 12-13
      frame   was ms   now ms  ticks  change
      1-2    166.667  166.667     10
      3      250.000  250.000     15
      4-5    166.667  166.667     10

    coqueiro: 6 loops of 2 s, was 2.067 s (-3.23%, may stretch 4%)
      frame   was ms   now ms  ticks  change
      1-4    516.667  500.000     30  -3.23%

    farol: 8 loops of 1.5 s (locked)
      frame  was ms    now ms  ticks  change
      1        1000  1000.000     60
      2         500   500.000     30

    """
  with_tool(() => {
    expect run_command("- --uneven --limit 12s --csv sheet.csv", input: beach)
      == CommandResult { stdout }
  })
}

test "if only uneven passes fit, I'm told their length, and nothing is saved" with scenarios {
  input = each(beach, beach.replace("5%", "5%\n  uneven"))
  stderr = """
    loopfit: no length up to 12 s fits everyone's allowed stretch
      Each layer fits by itself, but not all together. Try a longer limit, more stretch or a finer tick.
      With --uneven, it would repeat every 12 s.

    """
  with_tool(() => {
    for command in ["- --limit 12s", "- --limit 12s --csv sheet"] {
      expect run_command(command, input: input) == CommandResult { exit_code: 1, stderr }
    }

    expect read_file("sheet") is none
  })
}

test "--uneven is suggested just when the model fits with it, and never loses a fit" {
  set_time_limit(120s)
  var rng = random.new(1), suggested = 0, hopeless = 0
  for round in 0..8000 {
    var sketch = if round >= 6000 {
      model.random_slack_sketch(edit rng)
    } else if round % 2 == 0 {
      model.random_sketch(edit rng)
    } else {
      model.random_uneven_sketch(edit rng)
    }

    drawn = scene_file.parse(sketch.file())
    for edit layer in sketch.layers { layer.is_uneven = layer.percent is not none }
    length = sketch.candidates().first()?.length
    _ = fit.fit(drawn) catch reason {
      added = if length is some(ticks) { report.suggest_uneven(ticks, drawn.tick) } else { "" }
      expect explain_no_fit(drawn, reason) == report.describe_no_fit(drawn, reason) + added
      if length is none { hopeless += 1 } else { suggested += 1 }
      continue
    }

    expect fit.fit(drawn.with_uneven_passes()).length == length
  }

  expect suggested >= 20 and hopeless >= 20
}

test "a frog rests longer, and jumps as it was drawn" with scenarios {
  input = """
    tick 10ms
    limit 5s
    layer sapo
      lengths 4x100 600 ms
      stretch 10%
      slack 5
    layer farol
      lengths 2x550 ms
      locked
    """
  stdout = """
    As drawn, the scene repeats every 11 s.
    Fitted, it repeats every 1.1 s (110 ticks of 10 ms).

    sapo: 1 loop of 1.1 s, was 1 s (+10.00%, may stretch 10%)
      frame  was ms  now ms  ticks   change
      1-4       100     100     10
      5         600     700     70  +16.67%

    farol: 1 loop of 1.1 s (locked)
      frame  was ms  now ms  ticks  change
      1-2       550     550     55

    Which frames show when:
      at tick  at ms  for ticks  for ms  sapo  farol
            0      0         10     100     1      1
           10    100         10     100     2      1
           20    200         10     100     3      1
           30    300         10     100     4      1
           40    400         15     150     5      1
           55    550         55     550     5      2

    """
  with_tool(() => {
    expect run_command("-", input: input) == CommandResult { stdout }
  })
}

test "beside a slack frame, each frame gets its nearest ticks" with scenarios {
  input = """
    tick 10ms
    limit 2s
    layer gato
      slack 1
      lengths 8 3x1 at 12fps
      stretch 5%
    layer vela
      lengths 125 3 125 700 ms
      stretch 8%
      slack 4
    layer ondas
      lengths 3x150 ms
      stretch 5%
    """
  stdout = """
    As drawn, the scene repeats every 6 h 33 min 6.75 s.
    Fitted, it repeats every 920 ms (92 ticks of 10 ms).

    gato: 1 loop of 920 ms, was 916.667 ms (+0.36%, may stretch 5%)
      frame   was ms  now ms  ticks  change
      1      666.667     680     68  +2.00%
      2-4     83.333      80      8  -4.00%

    vela: 1 loop of 920 ms, was 953 ms (-3.46%, may stretch 8%)
      frame  was ms  now ms  ticks    change
      1         125     130     13    +4.00%
      2           3      10      1  +233.33%
      3         125     130     13    +4.00%
      4         700     650     65    -7.14%

    ondas: 2 loops of 460 ms, was 450 ms (+2.22%, may stretch 5%)
      frame  was ms  now ms  ticks  change
      1         150     160     16  +6.67%
      2-3       150     150     15

    Which frames show when:
      at tick  at ms  for ticks  for ms  gato  vela  ondas
            0      0         13     130     1     1      1
           13    130          1      10     1     2      1
           14    140          2      20     1     3      1
           16    160         11     110     1     3      2
           27    270          4      40     1     4      2
           31    310         15     150     1     4      3
           46    460         16     160     1     4      1
           62    620          6      60     1     4      2
           68    680          8      80     2     4      2
           76    760          1      10     3     4      2
           77    770          7      70     3     4      3
           84    840          8      80     4     4      3

    """
  with_tool(() => {
    expect run_command("-", input: input) == CommandResult { stdout }
  })
}

const fish = """
  tick 10ms
  limit 1s
  layer peixe
    lengths 4x1 at 12fps
    stretch 5%
    slack 4
  layer farol
    lengths 2x500 ms
    locked
  """

test "a slack frame takes the rest of long and short passes alike" with scenarios {
  stdout = """
    As drawn, the scene repeats every 1 s.
    Fitted, it repeats every 1 s (100 ticks of 10 ms).

    peixe: 1 loop of 340 ms, was 333.333 ms (+2.00%, may stretch 5%)
      passes 1
      frame  was ms  now ms  ticks   change
      1-3    83.333      80      8   -4.00%
      4      83.333     100     10  +20.00%

    peixe: 2 loops of 330 ms, was 333.333 ms (-1.00%, may stretch 5%)
      passes 2-3
      frame  was ms  now ms  ticks  change
      1-3    83.333      80      8  -4.00%
      4      83.333      90      9  +8.00%

    farol: 1 loop of 1 s (locked)
      frame  was ms  now ms  ticks  change
      1-2       500     500     50

    Which frames show when:
      at tick  at ms  for ticks  for ms  peixe  farol
            0      0          8      80      1      1
            8     80          8      80      2      1
           16    160          8      80      3      1
           24    240         10     100      4      1
           34    340          8      80      1      1
           42    420          8      80      2      1
           50    500          8      80      3      2
           58    580          9      90      4      2
           67    670          8      80      1      2
           75    750          8      80      2      2
           83    830          8      80      3      2
           91    910          9      90      4      2

    """
  with_tool(() => {
    expect run_command("- --uneven", input: fish) == CommandResult { stdout }
  })
}

test "--uneven is suggested for a layer with a slack frame too" with scenarios {
  stderr = """
    loopfit: no length up to 1 s fits everyone's allowed stretch
      Each layer fits by itself, but not all together. Try a longer limit, more stretch or a finer tick.
      With --uneven, it would repeat every 1 s.

    """
  with_tool(() => {
    expect run_command("-", input: fish) == CommandResult { exit_code: 1, stderr }
  })
}

test "a slack frame may end up several ticks from its equals" with scenarios {
  input = """
    tick 60hz
    limit 1s
    layer bandeira
      lengths 4x12 at 60hz
      stretch 10%
      slack 3
    layer farol
      lengths 30 21 at 60hz
      locked
    """
  stdout = """
    As drawn, the scene repeats every 13.6 s.
    Fitted, it repeats every 850 ms (51 ticks of 16.667 ms).

    bandeira: 1 loop of 850 ms, was 800 ms (+6.25%, may stretch 10%)
      frame   was ms   now ms  ticks   change
      1-2    200.000  200.000     12
      3      200.000  250.000     15  +25.00%
      4      200.000  200.000     12

    farol: 1 loop of 850 ms (locked)
      frame   was ms   now ms  ticks  change
      1      500.000  500.000     30
      2      350.000  350.000     21

    """
  with_tool(() => {
    expect run_command("- --csv a.csv", input: input) == CommandResult { stdout }
    expect saved_rows("a.csv")[1..] == [
      "0|0.000|12|200.000|1|1",
      "12|200.000|12|200.000|2|1",
      "24|400.000|6|100.000|3|1",
      "30|500.000|9|150.000|3|2",
      "39|650.000|12|200.000|4|2",
    ]
  })
}

test "the scene's length is chosen by the disruption that a slack frame gives" with scenarios {
  input = """
    tick 10ms
    limit 1500ms
    layer sapo
      lengths 7x100 300 ms
      stretch 10%
      slack 8
    layer ondas
      lengths 2x550 ms
      stretch 10%
    """
  stdout = """
    As drawn, the scene repeats every 11 s.
    Fitted, it repeats every 1.02 s (102 ticks of 10 ms).

    sapo: 1 loop of 1.02 s, was 1 s (+2.00%, may stretch 10%)
      frame  was ms  now ms  ticks  change
      1-7       100     100     10
      8         300     320     32  +6.67%

    ondas: 1 loop of 1.02 s, was 1.1 s (-7.27%, may stretch 10%)
      frame  was ms  now ms  ticks  change
      1-2       550     510     51  -7.27%

    Which frames show when:
      at tick  at ms  for ticks  for ms  sapo  ondas
            0      0         10     100     1      1
           10    100         10     100     2      1
           20    200         10     100     3      1
           30    300         10     100     4      1
           40    400         10     100     5      1
           50    500          1      10     6      1
           51    510          9      90     6      2
           60    600         10     100     7      2
           70    700         32     320     8      2

    """
  with_tool(() => {
    expect run_command("-", input: input) == CommandResult { stdout }
  })
}

const frog = "tick 10ms\nlimit 5s\nlayer sapo\n"

test "a slack frame has to be one of the layer's frames" with scenarios {
  input = "{frog}  slack 6\n  lengths 4x100 600 ms\n  stretch 10%\n"
  stderr = "loopfit: line 4: `slack` names frame 6, but the layer's last is 5\n"
  with_tool(() => {
    expect run_command("-", input: input) == CommandResult { exit_code: 2, stderr }
  })
}

test "a locked layer can't have a slack frame" with scenarios {
  input = "{frog}  lengths 4x100 600 ms\n  slack 5\n  locked\n"
  stderr = "loopfit: line 6: a `locked` layer can't have a `slack` frame\n"
  with_tool(() => {
    expect run_command("-", input: input) == CommandResult { exit_code: 2, stderr }
  })
}

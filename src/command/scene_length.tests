// Which length a scene gets: the drawn bound, and then ties.
import server/scenarios { run_command }
import ../main { with_tool }
import ../shorthand { scene_text }
import ./helpers { expect_no_fit, expect_output, expect_report, not_together }

with scenarios

test "a scene that fits as drawn isn't made longer for a gentler fit" {
  scene = """
    tick 10ms; limit 20s
    layer farol; lengths 500 500 ms; locked
    layer gaivota; lengths 6x1 at 12fps; stretch 5%
    """
  expect_output(scene, """
    As drawn, the scene repeats every 1 s.
    Fitted, it repeats every 1 s (100 ticks of 10 ms).

    farol: 1 loop of 1 s (locked)
      frame  was ms  now ms  ticks  change
      1-2       500     500     50

    gaivota: 2 loops of 500 ms (may stretch 5%)
      frame  was ms  now ms  ticks  change
      1      83.333      90      9  +8.00%
      2-3    83.333      80      8  -4.00%
      4      83.333      90      9  +8.00%
      5-6    83.333      80      8  -4.00%

    Which frames show when:
      at tick  at ms  for ticks  for ms  farol  gaivota
            0      0          9      90      1        1
            9     90          8      80      1        2
           17    170          8      80      1        3
           25    250          9      90      1        4
           34    340          8      80      1        5
           42    420          8      80      1        6
           50    500          9      90      2        1
           59    590          8      80      2        2
           67    670          8      80      2        3
           75    750          9      90      2        4
           84    840          8      80      2        5
           92    920          8      80      2        6

    """)
}

test "a fit may end exactly on the drawn bound" {
  scene = """
    tick 10ms; limit 30s
    layer vela; lengths 2x1 at 12fps; stretch 2%
    layer gaivota; lengths 6x1 at 12fps; stretch 5%
    """
  expect_output(scene, """
    As drawn, the scene repeats every 500 ms.
    Fitted, it repeats every 510 ms (51 ticks of 10 ms).

    vela: 3 loops of 170 ms, was 166.667 ms (+2.00%, may stretch 2%)
      frame  was ms  now ms  ticks  change
      1      83.333      90      9  +8.00%
      2      83.333      80      8  -4.00%

    gaivota: 1 loop of 510 ms, was 500 ms (+2.00%, may stretch 5%)
      frame  was ms  now ms  ticks  change
      1      83.333      90      9  +8.00%
      2      83.333      80      8  -4.00%
      3      83.333      90      9  +8.00%
      4      83.333      80      8  -4.00%
      5      83.333      90      9  +8.00%
      6      83.333      80      8  -4.00%

    Which frames show when:
      at tick  at ms  for ticks  for ms  vela  gaivota
            0      0          9      90     1        1
            9     90          8      80     2        2
           17    170          9      90     1        3
           26    260          8      80     2        4
           34    340          9      90     1        5
           43    430          8      80     2        6

    """)
}

test "a fit shorter than the drawn scene beats a gentler one past the bound" {
  scene = """
    tick 10ms; limit 30s
    layer vela; lengths 2x1 at 12fps; stretch 10%
    layer ondas; lengths 2x250 ms; stretch 10%
    """
  expect_output(scene, """
    As drawn, the scene repeats every 500 ms.
    Fitted, it repeats every 480 ms (48 ticks of 10 ms).

    vela: 3 loops of 160 ms, was 166.667 ms (-4.00%, may stretch 10%)
      frame  was ms  now ms  ticks  change
      1-2    83.333      80      8  -4.00%

    ondas: 1 loop of 480 ms, was 500 ms (-4.00%, may stretch 10%)
      frame  was ms  now ms  ticks  change
      1-2       250     240     24  -4.00%

    Which frames show when:
      at tick  at ms  for ticks  for ms  vela  ondas
            0      0          8      80     1      1
            8     80          8      80     2      1
           16    160          8      80     1      1
           24    240          8      80     2      2
           32    320          8      80     1      2
           40    400          8      80     2      2

    """)
}

test "with a locked layer, the drawn bound is the repeat time itself" {
  scene = """
    tick 10ms; limit 8s
    layer luz; lengths 2x100 ms; locked
    layer ondas; lengths 3x1 at 12fps; stretch 20%
    """
  expect_report(scene, """
    As drawn, the scene repeats every 1 s.
    Fitted, it repeats every 1 s (100 ticks of 10 ms).

    luz: 5 loops of 200 ms (locked)
      frame  was ms  now ms  ticks  change
      1-2       100     100     10

    ondas: 4 loops of 250 ms (may stretch 20%)
      frame  was ms  now ms  ticks  change
      1      83.333      90      9  +8.00%
      2-3    83.333      80      8  -4.00%

    """)
}

test "within the drawn bound, a gentler fit beats a shorter one" {
  scene = """
    tick 60hz; limit 10s
    layer rede; lengths 4x110 ms; stretch 10%
    """
  expect_output(scene, """
    As drawn, the scene repeats every 440 ms.
    Fitted, it repeats every 466.667 ms (28 ticks of 16.667 ms).

    rede: 1 loop of 466.667 ms, was 440 ms (+6.06%, may stretch 10%)
      frame  was ms   now ms  ticks  change
      1-4       110  116.667      7  +6.06%

    Which frames show when:
      at tick    at ms  for ticks   for ms  rede
            0    0.000          7  116.667     1
            7  116.667          7  116.667     2
           14  233.333          7  116.667     3
           21  350.000          7  116.667     4

    """)
}

test "a fit past the drawn bound says that nothing shorter fits" {
  scene = """
    tick 10ms; limit 30s
    layer folhas; lengths 2x1 at 8fps; stretch 2%
    layer peixe; lengths 4x1 at 12fps; stretch 5%
    """
  report = """
    As drawn, the scene repeats every 1 s.
    Fitted, it repeats every 8 s (800 ticks of 10 ms).
    Nothing as short as the drawn scene fits in whole ticks.

    folhas: 32 loops of 250 ms (may stretch 2%)
      frame  was ms  now ms  ticks  change
      1         125     130     13  +4.00%
      2         125     120     12  -4.00%

    peixe: 25 loops of 320 ms, was 333.333 ms (-4.00%, may stretch 5%)
      frame  was ms  now ms  ticks  change
      1-4    83.333      80      8  -4.00%

    """
  expect_report(scene, report)
  with_tool(() => {
    printed = run_command("-", input: scene_text(scene)).stdout
    expect printed.starts_with("{report}\nWhich frames show when:\n")
  })

  lines = [not_together, "With --uneven, it would repeat every 1 s."]
  expect_no_fit(scene, "1.5 s", lines, options: "--limit 1500ms")
}

test "a scene isn't a tick longer than one that's exactly as gentle" {
  scene = """
    tick 60hz; limit 1067ms
    layer vela; lengths 2 2 5 at 12fps; stretch 50%
    layer rede; lengths 6 4 3 at 12fps; stretch 50%
    """
  expect_report(scene, """
    As drawn, the scene repeats every 9.75 s.
    Fitted, it repeats every 850 ms (51 ticks of 16.667 ms).

    vela: 1 loop of 850 ms, was 750 ms (+13.33%, may stretch 50%)
      frame   was ms   now ms  ticks   change
      1-2    166.667  183.333     11  +10.00%
      3      416.667  483.333     29  +16.00%

    rede: 1 loop of 850 ms, was 1.083 s (-21.54%, may stretch 50%)
      frame   was ms   now ms  ticks   change
      1      500.000  383.333     23  -23.33%
      2      333.333  266.667     16  -20.00%
      3      250.000  200.000     12  -20.00%

    """)
}

test "a scene isn't half as long again as one that's exactly as gentle" {
  scene = """
    tick 20ms; limit 8s
    layer farol; lengths 25 25 2x5 at 50hz; stretch 25%
    layer gaivota; lengths 1 1 3x2 1 1 1 at 12fps; stretch 10%
    layer raio; lengths 200 80 4x3 ms; stretch 50%
    layer ondas; lengths 50 50 100 500 50 4x500 ms; stretch 5%
    """
  expect_report(scene, """
    As drawn, the scene repeats every 1 h 20 min 18 s.
    Fitted, it repeats every 5.4 s (270 ticks of 20 ms).

    farol: 5 loops of 1.08 s, was 1.2 s (-10.00%, may stretch 25%)
      frame  was ms  now ms  ticks   change
      1-2       500     460     23   -8.00%
      3-4       100      80      4  -20.00%

    gaivota: 6 loops of 900 ms, was 916.667 ms (-1.82%, may stretch 10%)
      frame   was ms  now ms  ticks  change
      1-2     83.333      80      4  -4.00%
      3      166.667     180      9  +8.00%
      4-5    166.667     160      8  -4.00%
      6-8     83.333      80      4  -4.00%

    raio: 15 loops of 360 ms, was 292 ms (+23.29%, may stretch 50%)
      frame  was ms  now ms  ticks    change
      1         200     200     10
      2          80      80      4
      3-6         3      20      1  +566.67%

    ondas: 2 loops of 2.7 s, was 2.75 s (-1.82%, may stretch 5%)
      frame  was ms  now ms  ticks   change
      1-2        50      40      2  -20.00%
      3         100     100      5
      4         500     500     25
      5          50      40      2  -20.00%
      6-8       500     500     25
      9         500     480     24   -4.00%

    """)
}

// Passes that differ by a tick.
import server/scenarios
import ./helpers { expect_mistake, expect_no_fit, expect_output, expect_report, not_together }

with scenarios

test "a third of a second plays three times in a second of GIF" {
  scene = """
    tick 10ms; limit 30s
    layer folhas; lengths 2x1 at 8fps; stretch 2%
    layer peixe; lengths 4x1 at 12fps; stretch 5%; uneven
    """
  expect_output(scene, """
    As drawn, the scene repeats every 1 s.
    Fitted, it repeats every 1 s (100 ticks of 10 ms).

    folhas: 4 loops of 250 ms (may stretch 2%)
      frame  was ms  now ms  ticks  change
      1         125     130     13  +4.00%
      2         125     120     12  -4.00%

    peixe: 1 loop of 340 ms, was 333.333 ms (+2.00%, may stretch 5%)
      passes 1
      frame  was ms  now ms  ticks  change
      1      83.333      90      9  +8.00%
      2      83.333      80      8  -4.00%
      3      83.333      90      9  +8.00%
      4      83.333      80      8  -4.00%

    peixe: 2 loops of 330 ms, was 333.333 ms (-1.00%, may stretch 5%)
      passes 2-3
      frame  was ms  now ms  ticks  change
      1      83.333      90      9  +8.00%
      2-4    83.333      80      8  -4.00%

    Which frames show when:
      at tick  at ms  for ticks  for ms  folhas  peixe
            0      0          9      90       1      1
            9     90          4      40       1      2
           13    130          4      40       2      2
           17    170          8      80       2      3
           25    250          1      10       1      3
           26    260          8      80       1      4
           34    340          4      40       1      1
           38    380          5      50       2      1
           43    430          7      70       2      2
           50    500          1      10       1      2
           51    510          8      80       1      3
           59    590          4      40       1      4
           63    630          4      40       2      4
           67    670          8      80       2      1
           75    750          1      10       1      1
           76    760          8      80       1      2
           84    840          4      40       1      3
           88    880          4      40       2      3
           92    920          8      80       2      4

    """)
}

test "it isn't enough that the mean pass is within the stretch" {
  scene = """
    tick 10ms; limit 40s
    layer farol; lengths 500 500 ms; locked
    layer peixe; lengths 4x1 at 12fps; stretch 1%; uneven
    """
  expect_report(scene, """
    As drawn, the scene repeats every 1 s.
    Fitted, it repeats every 33 s (3,300 ticks of 10 ms).
    Nothing as short as the drawn scene fits in whole ticks.

    farol: 33 loops of 1 s (locked)
      frame  was ms  now ms  ticks  change
      1-2       500     500     50

    peixe: 100 loops of 330 ms, was 333.333 ms (-1.00%, may stretch 1%)
      frame  was ms  now ms  ticks  change
      1      83.333      90      9  +8.00%
      2-4    83.333      80      8  -4.00%

    """)
}

test "long passes are spread through the scene, and the sheet follows them" {
  scene = """
    tick 60hz; limit 10s
    layer chama; uneven; lengths 110 130 ms; stretch 5%
    layer farol; lengths 36 36 at 60hz; locked
    """
  expect_output(scene, """
    As drawn, the scene repeats every 1.2 s.
    Fitted, it repeats every 1.2 s (72 ticks of 16.667 ms).

    chama: 2 loops of 250 ms, was 240 ms (+4.17%, may stretch 5%)
      passes 1 3
      frame  was ms   now ms  ticks  change
      1         110  116.667      7  +6.06%
      2         130  133.333      8  +2.56%

    chama: 3 loops of 233.333 ms, was 240 ms (-2.78%, may stretch 5%)
      passes 2 4-5
      frame  was ms   now ms  ticks  change
      1         110  100.000      6  -9.09%
      2         130  133.333      8  +2.56%

    farol: 1 loop of 1.2 s (locked)
      frame   was ms   now ms  ticks  change
      1-2    600.000  600.000     36

    Which frames show when:
      at tick     at ms  for ticks   for ms  chama  farol
            0     0.000          7  116.667      1      1
            7   116.667          8  133.333      2      1
           15   250.000          6  100.000      1      1
           21   350.000          8  133.333      2      1
           29   483.333          7  116.667      1      1
           36   600.000          8  133.333      2      2
           44   733.333          6  100.000      1      2
           50   833.333          8  133.333      2      2
           58   966.667          6  100.000      1      2
           64  1066.667          8  133.333      2      2

    """)
}

test "in a tie, equal passes win, and otherwise the mean nearest the drawn loop" {
  scene = """
    tick 10ms; limit 8s
    layer farol; lengths 3150 3150 ms; locked
    layer folhas; lengths 2x1 at 8fps; stretch 5%; uneven
    layer vela; lengths 3x75 ms; stretch 10%; uneven
    """
  expect_report(scene, """
    As drawn, the scene repeats every 31.5 s.
    Fitted, it repeats every 6.3 s (630 ticks of 10 ms).

    farol: 1 loop of 6.3 s (locked)
      frame  was ms  now ms  ticks  change
      1-2      3150    3150    315

    folhas: 5 loops of 260 ms, was 250 ms (+4.00%, may stretch 5%)
      passes 1 6 11 16 21
      frame  was ms  now ms  ticks  change
      1-2       125     130     13  +4.00%

    folhas: 20 loops of 250 ms (may stretch 5%)
      passes 2-5 7-10 12-15 17-20 22-25
      frame  was ms  now ms  ticks  change
      1         125     130     13  +4.00%
      2         125     120     12  -4.00%

    vela: 30 loops of 210 ms, was 225 ms (-6.67%, may stretch 10%)
      frame  was ms  now ms  ticks  change
      1-3        75      70      7  -6.67%

    """)
}

test "a locked layer can't be uneven" {
  scene = "tick 10ms; limit 5s; layer farol; uneven; lengths 500 500 ms; locked"
  expect_mistake(scene, "line 6: a layer can't be both `locked` and `uneven`")
}

const beach = """
  tick 60hz; limit 20s
  layer ondas; lengths 310 310 420 310 370 ms; stretch 5%
  layer gaivota; lengths 2 2 3 2 2 at 12fps; stretch 8%
  layer coqueiro; lengths 4x31 at 60hz; stretch 4%
  layer farol; lengths 1000 500 ms; locked
  """

test "--uneven is for every layer that isn't locked" {
  report = """
    As drawn, the scene repeats every 12 h 13 min 9 s.
    Fitted, it repeats every 12 s (720 ticks of 16.667 ms).

    ondas: 6 loops of 1.717 s, was 1.72 s (-0.19%, may stretch 5%)
      passes 1-6
      frame  was ms   now ms  ticks  change
      1-2       310  316.667     19  +2.15%
      3         420  416.667     25  -0.79%
      4         310  300.000     18  -3.23%
      5         370  366.667     22  -0.90%

    ondas: 1 loop of 1.7 s, was 1.72 s (-1.16%, may stretch 5%)
      passes 7
      frame  was ms   now ms  ticks  change
      1         310  316.667     19  +2.15%
      2         310  300.000     18  -3.23%
      3         420  416.667     25  -0.79%
      4         310  300.000     18  -3.23%
      5         370  366.667     22  -0.90%

    gaivota: 5 loops of 933.333 ms, was 916.667 ms (+1.82%, may stretch 8%)
      passes 1 3 6 8 11
      frame   was ms   now ms  ticks  change
      1-2    166.667  166.667     10
      3      250.000  266.667     16  +6.67%
      4-5    166.667  166.667     10

    gaivota: 8 loops of 916.667 ms (may stretch 8%)
      passes 2 4-5 7 9-10 12-13
      frame   was ms   now ms  ticks  change
      1-2    166.667  166.667     10
      3      250.000  250.000     15
      4-5    166.667  166.667     10

    coqueiro: 6 loops of 2 s, was 2.067 s (-3.23%, may stretch 4%)
      frame   was ms   now ms  ticks  change
      1-4    516.667  500.000     30  -3.23%

    farol: 8 loops of 1.5 s (locked)
      frame  was ms    now ms  ticks  change
      1        1000  1000.000     60
      2         500   500.000     30

    """
  expect_report(beach, report, options: "--uneven --limit 12s")
}

test "a tick of 20 ms with --uneven leaves a GIF no row of 10 ms" {
  scene = """
    tick 10ms; limit 5s
    layer peixe; lengths 4x1 at 12fps; stretch 5%
    layer farol; lengths 2x500 ms; locked
    """
  output = """
    As drawn, the scene repeats every 1 s.
    Fitted, it repeats every 1 s (50 ticks of 20 ms).

    peixe: 2 loops of 340 ms, was 333.333 ms (+2.00%, may stretch 5%)
      passes 1-2
      frame  was ms  now ms  ticks   change
      1      83.333     100      5  +20.00%
      2-4    83.333      80      4   -4.00%

    peixe: 1 loop of 320 ms, was 333.333 ms (-4.00%, may stretch 5%)
      passes 3
      frame  was ms  now ms  ticks  change
      1-4    83.333      80      4  -4.00%

    farol: 1 loop of 1 s (locked)
      frame  was ms  now ms  ticks  change
      1-2       500     500     25

    Which frames show when:
      at tick  at ms  for ticks  for ms  peixe  farol
            0      0          5     100      1      1
            5    100          4      80      2      1
            9    180          4      80      3      1
           13    260          4      80      4      1
           17    340          5     100      1      1
           22    440          3      60      2      1
           25    500          1      20      2      2
           26    520          4      80      3      2
           30    600          4      80      4      2
           34    680          4      80      1      2
           38    760          4      80      2      2
           42    840          4      80      3      2
           46    920          4      80      4      2

    """
  expect_output(scene, output, options: "--tick 20ms --uneven")
}

test "if only uneven passes fit, I'm told their length, and nothing is saved" {
  scene = each(beach, beach.replace("5%", "5%; uneven"))
  options = each("--limit 12s", "--limit 12s --csv sheet")
  lines = [not_together, "With --uneven, it would repeat every 12 s."]
  expect_no_fit(scene, "12 s", lines, options)
}

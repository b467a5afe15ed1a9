// A slack frame, which takes up its loop's change.
import server/scenarios { CommandResult, run_command }
import ../main { with_tool }
import ../shorthand { scene_text }
import ./helpers { expect_mistake, expect_no_fit, expect_output, not_together, saved_rows }

with scenarios

test "a frog rests longer, and jumps as it was drawn" {
  scene = """
    tick 10ms; limit 5s
    layer sapo; lengths 4x100 600 ms; stretch 10%; slack 5
    layer farol; lengths 2x550 ms; locked
    """
  expect_output(scene, """
    As drawn, the scene repeats every 11 s.
    Fitted, it repeats every 1.1 s (110 ticks of 10 ms).

    sapo: 1 loop of 1.1 s, was 1 s (+10.00%, may stretch 10%)
      frame  was ms  now ms  ticks   change
      1-4       100     100     10
      5         600     700     70  +16.67%

    farol: 1 loop of 1.1 s (locked)
      frame  was ms  now ms  ticks  change
      1-2       550     550     55

    Which frames show when:
      at tick  at ms  for ticks  for ms  sapo  farol
            0      0         10     100     1      1
           10    100         10     100     2      1
           20    200         10     100     3      1
           30    300         10     100     4      1
           40    400         15     150     5      1
           55    550         55     550     5      2

    """)
}

test "beside a slack frame, each frame gets its nearest ticks" {
  scene = """
    tick 10ms; limit 2s
    layer gato; slack 1; lengths 8 3x1 at 12fps; stretch 5%
    layer vela; lengths 125 3 125 700 ms; stretch 8%; slack 4
    layer ondas; lengths 3x150 ms; stretch 5%
    """
  expect_output(scene, """
    As drawn, the scene repeats every 6 h 33 min 6.75 s.
    Fitted, it repeats every 920 ms (92 ticks of 10 ms).

    gato: 1 loop of 920 ms, was 916.667 ms (+0.36%, may stretch 5%)
      frame   was ms  now ms  ticks  change
      1      666.667     680     68  +2.00%
      2-4     83.333      80      8  -4.00%

    vela: 1 loop of 920 ms, was 953 ms (-3.46%, may stretch 8%)
      frame  was ms  now ms  ticks    change
      1         125     130     13    +4.00%
      2           3      10      1  +233.33%
      3         125     130     13    +4.00%
      4         700     650     65    -7.14%

    ondas: 2 loops of 460 ms, was 450 ms (+2.22%, may stretch 5%)
      frame  was ms  now ms  ticks  change
      1         150     160     16  +6.67%
      2-3       150     150     15

    Which frames show when:
      at tick  at ms  for ticks  for ms  gato  vela  ondas
            0      0         13     130     1     1      1
           13    130          1      10     1     2      1
           14    140          2      20     1     3      1
           16    160         11     110     1     3      2
           27    270          4      40     1     4      2
           31    310         15     150     1     4      3
           46    460         16     160     1     4      1
           62    620          6      60     1     4      2
           68    680          8      80     2     4      2
           76    760          1      10     3     4      2
           77    770          7      70     3     4      3
           84    840          8      80     4     4      3

    """)
}

test "a slack frame may end up several ticks from its equals" {
  scene = """
    tick 60hz; limit 1s
    layer bandeira; lengths 4x12 at 60hz; stretch 10%; slack 3
    layer farol; lengths 30 21 at 60hz; locked
    """
  stdout = """
    As drawn, the scene repeats every 13.6 s.
    Fitted, it repeats every 850 ms (51 ticks of 16.667 ms).

    bandeira: 1 loop of 850 ms, was 800 ms (+6.25%, may stretch 10%)
      frame   was ms   now ms  ticks   change
      1-2    200.000  200.000     12
      3      200.000  250.000     15  +25.00%
      4      200.000  200.000     12

    farol: 1 loop of 850 ms (locked)
      frame   was ms   now ms  ticks  change
      1      500.000  500.000     30
      2      350.000  350.000     21

    """
  with_tool(() => {
    expect run_command("- --csv a.csv", input: scene_text(scene)) == CommandResult { stdout }
    expect saved_rows("a.csv")[1..] == [
      "0|0.000|12|200.000|1|1",
      "12|200.000|12|200.000|2|1",
      "24|400.000|6|100.000|3|1",
      "30|500.000|9|150.000|3|2",
      "39|650.000|12|200.000|4|2",
    ]
  })
}

// The comma is a decimal mark, so the limit is 1 s.
test "a slack frame may fall to one tick" {
  scene = """
    tick 10ms; limit 20s
    layer sapo; lengths 4x100 690 ms; stretch 20%; slack 1
    """
  output = """
    As drawn, the scene repeats every 1.09 s.
    Fitted, it repeats every 1 s (100 ticks of 10 ms).

    sapo: 1 loop of 1 s, was 1.09 s (-8.26%, may stretch 20%)
      frame  was ms  now ms  ticks   change
      1         100      10      1  -90.00%
      2-4       100     100     10
      5         690     690     69

    Which frames show when:
      at tick  at ms  for ticks  for ms  sapo
            0      0          1      10     1
            1     10         10     100     2
           11    110         10     100     3
           21    210         10     100     4
           31    310         69     690     5

    """
  expect_output(scene, output, options: "--limit 1,000s")
}

test "the scene's length is chosen by the disruption that a slack frame gives" {
  scene = """
    tick 10ms; limit 1500ms
    layer sapo; lengths 7x100 300 ms; stretch 10%; slack 8
    layer ondas; lengths 2x550 ms; stretch 10%
    """
  expect_output(scene, """
    As drawn, the scene repeats every 11 s.
    Fitted, it repeats every 1.02 s (102 ticks of 10 ms).

    sapo: 1 loop of 1.02 s, was 1 s (+2.00%, may stretch 10%)
      frame  was ms  now ms  ticks  change
      1-7       100     100     10
      8         300     320     32  +6.67%

    ondas: 1 loop of 1.02 s, was 1.1 s (-7.27%, may stretch 10%)
      frame  was ms  now ms  ticks  change
      1-2       550     510     51  -7.27%

    Which frames show when:
      at tick  at ms  for ticks  for ms  sapo  ondas
            0      0         10     100     1      1
           10    100         10     100     2      1
           20    200         10     100     3      1
           30    300         10     100     4      1
           40    400         10     100     5      1
           50    500          1      10     6      1
           51    510          9      90     6      2
           60    600         10     100     7      2
           70    700         32     320     8      2

    """)
}

const fish = """
  tick 10ms; limit 1s
  layer peixe; lengths 4x1 at 12fps; stretch 5%; slack 4
  layer farol; lengths 2x500 ms; locked
  """

test "a slack frame takes the rest of long and short passes alike" {
  output = """
    As drawn, the scene repeats every 1 s.
    Fitted, it repeats every 1 s (100 ticks of 10 ms).

    peixe: 1 loop of 340 ms, was 333.333 ms (+2.00%, may stretch 5%)
      passes 1
      frame  was ms  now ms  ticks   change
      1-3    83.333      80      8   -4.00%
      4      83.333     100     10  +20.00%

    peixe: 2 loops of 330 ms, was 333.333 ms (-1.00%, may stretch 5%)
      passes 2-3
      frame  was ms  now ms  ticks  change
      1-3    83.333      80      8  -4.00%
      4      83.333      90      9  +8.00%

    farol: 1 loop of 1 s (locked)
      frame  was ms  now ms  ticks  change
      1-2       500     500     50

    Which frames show when:
      at tick  at ms  for ticks  for ms  peixe  farol
            0      0          8      80      1      1
            8     80          8      80      2      1
           16    160          8      80      3      1
           24    240         10     100      4      1
           34    340          8      80      1      1
           42    420          8      80      2      1
           50    500          8      80      3      2
           58    580          9      90      4      2
           67    670          8      80      1      2
           75    750          8      80      2      2
           83    830          8      80      3      2
           91    910          9      90      4      2

    """
  expect_output(fish, output, options: "--uneven")
}

test "--uneven is suggested for a layer with a slack frame too" {
  expect_no_fit(fish, "1 s", [not_together, "With --uneven, it would repeat every 1 s."])
}

test "a slack frame has to be one of the layer's frames" {
  scene = "tick 10ms; limit 5s; layer sapo; slack 6; lengths 4x100 600 ms; stretch 10%"
  expect_mistake(scene, "line 4: `slack` names frame 6, but the layer's last is 5")
}

test "a locked layer can't have a slack frame" {
  scene = "tick 10ms; limit 5s; layer sapo; lengths 4x100 600 ms; slack 5; locked"
  expect_mistake(scene, "line 6: a `locked` layer can't have a `slack` frame")
}

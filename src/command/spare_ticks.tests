// Which frames get a pass's spare ticks.
import server/scenarios
import ./helpers { expect_output, expect_report }

with scenarios

test "two long frames don't play back to back at the seam" {
  scene = """
    tick 10ms; limit 5s
    layer passo; lengths 5x1 at 12fps; stretch 1%
    """
  expect_output(scene, """
    As drawn, the scene repeats every 416.667 ms.
    Fitted, it repeats every 420 ms (42 ticks of 10 ms).

    passo: 1 loop of 420 ms, was 416.667 ms (+0.80%, may stretch 1%)
      frame  was ms  now ms  ticks  change
      1      83.333      90      9  +8.00%
      2      83.333      80      8  -4.00%
      3      83.333      90      9  +8.00%
      4-5    83.333      80      8  -4.00%

    Which frames show when:
      at tick  at ms  for ticks  for ms  passo
            0      0          9      90      1
            9     90          8      80      2
           17    170          9      90      3
           26    260          8      80      4
           34    340          8      80      5

    """)
}

test "four spare ticks go to every third of twelve frames" {
  scene = """
    tick 10ms; limit 5s
    layer roda; lengths 12x1 at 12fps; stretch 0%
    """
  expect_report(scene, """
    As drawn, the scene repeats every 1 s.
    Fitted, it repeats every 1 s (100 ticks of 10 ms).

    roda: 1 loop of 1 s (may stretch 0%)
      frame  was ms  now ms  ticks  change
      1      83.333      90      9  +8.00%
      2-3    83.333      80      8  -4.00%
      4      83.333      90      9  +8.00%
      5-6    83.333      80      8  -4.00%
      7      83.333      90      9  +8.00%
      8-9    83.333      80      8  -4.00%
      10     83.333      90      9  +8.00%
      11-12  83.333      80      8  -4.00%

    """)
}

test "three spare ticks go to the first, third and sixth of eight frames" {
  scene = """
    tick 10ms; limit 5s
    layer corrida; lengths 8x1 at 12fps; stretch 0,5%
    """
  expect_report(scene, """
    As drawn, the scene repeats every 666.667 ms.
    Fitted, it repeats every 670 ms (67 ticks of 10 ms).

    corrida: 1 loop of 670 ms, was 666.667 ms (+0.50%, may stretch 0.5%)
      frame  was ms  now ms  ticks  change
      1      83.333      90      9  +8.00%
      2      83.333      80      8  -4.00%
      3      83.333      90      9  +8.00%
      4-5    83.333      80      8  -4.00%
      6      83.333      90      9  +8.00%
      7-8    83.333      80      8  -4.00%

    """)
}

test "when most frames are long, the short ones are spaced out" {
  scene = """
    tick 60hz; limit 5s
    layer chuva; lengths 7x112 ms; stretch 1%
    """
  expect_report(scene, """
    As drawn, the scene repeats every 784 ms.
    Fitted, it repeats every 783.333 ms (47 ticks of 16.667 ms).

    chuva: 1 loop of 783.333 ms, was 784 ms (-0.09%, may stretch 1%)
      frame  was ms   now ms  ticks   change
      1-3       112  116.667      7   +4.17%
      4         112  100.000      6  -10.71%
      5-6       112  116.667      7   +4.17%
      7         112  100.000      6  -10.71%

    """)
}

test "equal frames share their spare ticks, even if they aren't neighbors" {
  scene = """
    tick 10ms; limit 5s
    layer samba; lengths 2 1 1 2 1 1 1 2 1 at 12fps; stretch 0%
    """
  expect_report(scene, """
    As drawn, the scene repeats every 1 s.
    Fitted, it repeats every 1 s (100 ticks of 10 ms).

    samba: 1 loop of 1 s (may stretch 0%)
      frame   was ms  now ms  ticks  change
      1      166.667     170     17  +2.00%
      2       83.333      90      9  +8.00%
      3       83.333      80      8  -4.00%
      4      166.667     170     17  +2.00%
      5-7     83.333      80      8  -4.00%
      8      166.667     170     17  +2.00%
      9       83.333      80      8  -4.00%

    """)
}

test "a tick that's as gentle on either frame goes to the one that was drawn longer" {
  scene = """
    tick 10ms; limit 5s
    layer piscar; lengths 1 1 3 at 12fps; stretch 1%
    """
  expect_output(scene, """
    As drawn, the scene repeats every 416.667 ms.
    Fitted, it repeats every 420 ms (42 ticks of 10 ms).

    piscar: 1 loop of 420 ms, was 416.667 ms (+0.80%, may stretch 1%)
      frame   was ms  now ms  ticks  change
      1-2     83.333      80      8  -4.00%
      3      250.000     260     26  +4.00%

    Which frames show when:
      at tick  at ms  for ticks  for ms  piscar
            0      0          8      80       1
            8     80          8      80       2
           16    160         26     260       3

    """)
}

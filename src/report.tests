import ./scene_file

test "a report compares each frame with how it was drawn" {
  drawn = scene_file.parse("""
    tick 60hz
    limit 1s
    layer vento
      lengths 2x100 110 2x100 ms
      stretch 2,5%
    layer sol
      lengths 6 at 12fps
      locked
    """)
  expect describe_fit(drawn, fit.fit(drawn)) == """
    As drawn, the scene repeats every 25.5 s.
    Fitted, it repeats every 500 ms (30 ticks of 16.667 ms).

    vento: 1 loop of 500 ms, was 510 ms (-1.96%, may stretch 2.5%)
      frame  was ms  now ms  ticks  change
      1-2       100     100      6
      3         110     100      6  -9.09%
      4-5       100     100      6

    sol: 1 loop of 500 ms (locked)
      frame  was ms  now ms  ticks  change
      1         500     500     30

    """
}

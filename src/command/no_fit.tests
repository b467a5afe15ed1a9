// What the command says when nothing fits, and how soon.
import server/scenarios { run_command }
import ../main { pair, with_tool }
import ../shorthand { scene_text }
import ./helpers { expect_no_fit, not_together }

with scenarios

test "a scene that nothing fits exits with 1" {
  expect_no_fit(pair.replace("5%", "1%"), "1 s", [not_together])
}

test "every layer that can't fit by itself is named, in the scene's order" {
  scene = """
    tick 10ms; limit 1s
    layer farol; lengths 3 1 at 12fps; locked
    layer luz; lengths 100 ms; locked
    layer vela; lengths 105 ms; stretch 1%
    layer raio; lengths 10x5 ms; stretch 20%
    layer sapo; lengths 4x25 20 ms; stretch 5%; slack 5
    layer lua; lengths 2000 ms; stretch 5%
    """
  expect_no_fit(scene, "1 s", [
    "farol (locked): frame 2 lasts 83.333 ms, which can't be made of whole ticks of 10 ms. Try another tick.",
    "vela (may stretch 1%): its loop of 105 ms can't be made of whole ticks of 10 ms. Try a finer tick, or more stretch.",
    "raio (may stretch 20%): its loop of 50 ms has too few ticks of 10 ms to give one to each frame. Try a finer tick.",
    "sapo (may stretch 5%): once its other frames are made of whole ticks of 10 ms, slack frame 5 would get no tick. Try another slack frame, more stretch or a finer tick.",
    "lua (may stretch 5%): its loop of 2 s can't be played once within the limit.",
  ])
}

test "if the layers only fail together, the slack frames that hold theirs back are named" {
  scene = """
    tick 10ms; limit 1s
    layer farol; lengths 1000 ms; locked
    layer gato; lengths 450 460 ms; stretch 20%; slack 1
    layer rede; lengths 290 300 310 ms; stretch 20%; slack 2
    """
  expect_no_fit(scene, "1 s", [
    not_together,
    "gato (may stretch 20%): it can't use all of that stretch, since slack frame 1 would be longer than a frame that was drawn longer.",
    "rede (may stretch 20%): it can't use all of that stretch, since slack frame 2 would be shorter than a frame that was drawn shorter, or be longer than a frame that was drawn longer.",
  ])
}

test "a slack frame that keeps its loop from shrinking to the limit is named" {
  frog = "tick 10ms; limit 900ms; layer sapo; lengths 4x100 600 ms; stretch 20%; slack 1"
  expect_no_fit(frog, "900 ms", [
    "sapo (may stretch 20%): to fit within the limit, slack frame 1 would get no tick. Try another slack frame, or a longer limit.",
  ])
  jump = "tick 10ms; limit 500ms; layer pulo; lengths 4x110 160 ms; stretch 20%; slack 5"
  expect_no_fit(jump, "500 ms", [
    "pulo (may stretch 20%): to fit within the limit, slack frame 5 would be shorter than a frame that was drawn shorter. Try another slack frame, or a longer limit.",
  ])
}

test "a tick that keeps a loop from shrinking to the limit is named" {
  scene = "tick 50ms; limit 550ms; layer roda; lengths 12x50 ms; stretch 20%"
  expect_no_fit(scene, "550 ms", [
    "roda (may stretch 20%): the limit has too few ticks of 50 ms to give one to each frame. Try a finer tick, or a longer limit.",
  ])
}

test "when layers that can't stretch clash, another's slack frame isn't blamed" {
  scene = """
    tick 10ms; limit 20s
    layer ondas; lengths 1010 ms; stretch 0%
    layer farol; lengths 1000 ms; stretch 0%
    layer sapo; lengths 100 110 ms; stretch 20%; slack 1
    """
  expect_no_fit(scene, "20 s", [
    "The layers that can't stretch take 1 min 41 s to repeat. Raise the limit, or let one stretch.",
  ])
}

test "a loop that's just past the limit prints as a limit that would work" {
  scene = "tick 60hz; limit 1.033s; layer farol; lengths 62 at 60hz; locked"
  expect_no_fit(scene, "1.033 s", [
    "farol (locked): its loop of 1.034 s can't be played once within the limit.",
  ])
  with_tool(() => {
    expect run_command("- --limit 1.034s", input: scene_text(scene)).exit_code == 0
  })
}

// Trying each of these 3.6 billion lengths would take far more steps than a test may.
test "locked layers that take years to meet are refused at once" {
  scene = """
    tick 1ms; limit 1000h
    layer a; lengths 1009 ms; locked
    layer b; lengths 1013 ms; locked
    layer c; lengths 1019 ms; locked
    layer d; lengths 1021 ms; locked
    """
  expect_no_fit(scene, "41 days 16 h", [
    "The locked layers alone take 33 years 262 days 23 h 31 min 44.683 s to repeat. Raise the limit, or unlock one.",
  ])
}

// Two loops of this many ms, and of one more, take longer to meet than the longest limit.
type LongLoop = Int where 1_000_000 <= it < 1_000_000_000

// The limit has 10¹² ticks, and the last of the other layers has 10¹¹ lengths. So this never ends
// if anything is done for each of either, even to see whether --uneven would help.
test "if layers that can't stretch rule out every length, no limit makes me wait" (
  length: LongLoop,
) {
  first = each("locked", "stretch 0%", "stretch 0%; uneven", "stretch 0%; slack 1")
  second = each("locked", "stretch 0%")
  other = each(
    "",
    "layer c; lengths 100 110 ms; stretch 20%; slack 1",
    "layer c; lengths 100000000 at 1fps; stretch 50%",
  )
  blocked = each("", "layer d; lengths 1 at 3fps; locked")
  scene = """
    tick 1ms; limit 1000000000s; {other}
    layer a; lengths {length} ms; {first}
    layer b; lengths {length + 1} ms; {second}; {blocked}
    """
  reason = if not blocked.is_empty() {
    "d (locked): frame 1 lasts"
  } else if first == "locked" and second == "locked" {
    "The locked layers alone take"
  } else {
    "The layers that can't stretch take"
  }

  with_tool(() => {
    ended = run_command("-", input: scene_text(scene))
    expect ended.exit_code == 1 and ended.stderr.lines().size == 2
    expect ended.stderr.lines()[1].starts_with("  {reason}")
  })
}

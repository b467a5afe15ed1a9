test "frames keep their proportions" {
  expect share_out([100, 100, 200], 8) == [2, 2, 4]
  expect share_out([120, 80, 300], 52) == [13, 8, 31]
  expect share_out([7], 3) == [3]
}

test "a very short frame keeps a tick" {
  expect share_out([1, 1000, 1], 10) == [1, 8, 1]
  expect share_out([1, 1000, 1], 3) == [1, 1, 1]
}

test "spare ticks are spread along the loop" {
  expect share_out(List.filled(8, 100), 82) == [11, 10, 10, 10, 11, 10, 10, 10]
  expect share_out(List.filled(6, 100), 63) == [11, 10, 11, 10, 11, 10]
}

test "steps between spare ticks differ by one frame at most, also across the seam" {
  for size in 2..=40 {
    for spares in 1..size {
      ticks = share_out(List.filled(size, 1), 8 * size + spares)
      long = List.filled_by(2 * size, at => at).filter(at => ticks[at % size] == 9)
      steps = List.filled_by(spares, at => long[at + 1] - long[at]).sorted()
      expect long.size == 2 * spares and steps[spares - 1] - steps[0] <= 1
    }
  }
}

type Length = Int where 1 <= it <= 40
type Total = Int where 3 <= it <= 30

test "no other sharing changes the frames less" (a: Length, b: Length, c: Length, total: Total) {
  tick = each(1, 3, 10)
  dealt = share_out([a, b, c], total)
  least = change([a, b, c], dealt, tick)
  for first in 1..total {
    for second in 1..total - first {
      expect least <= change([a, b, c], [first, second, total - first - second], tick)
    }
  }
}

// The sum of (change in length)² / length, scaled by the product of the lengths to keep it whole.
fn change(lengths: [Int], ticks: [Int], tick: Int) -> Int {
  scale = lengths[0] * lengths[1] * lengths[2]
  var sum = 0
  for i, length in lengths { sum += (ticks[i] * tick - length).pow(2) * scale / length }
  sum
}

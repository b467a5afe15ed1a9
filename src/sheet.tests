fn rows_of(length: Int, layers: [List<Int>]) -> List<Row> {
  fitted = layers.map(ticks => FittedLayer { ticks, passes: length / ticks.sum() })
  var rows = List<Row>()
  each_row(Fit { length, layers: fitted }, row => rows.push(row))
  rows
}

test "a row lasts until any layer moves on" {
  expect rows_of(6, [[1, 2], [2, 4]]) == [
    Row { start: 0, ticks: 1, frames: [0, 0] },
    Row { start: 1, ticks: 1, frames: [1, 0] },
    Row { start: 2, ticks: 1, frames: [1, 1] },
    Row { start: 3, ticks: 1, frames: [0, 1] },
    Row { start: 4, ticks: 2, frames: [1, 1] },
  ]
}

test "each pass is played by its own timing" {
  uneven = FittedLayer { ticks: [1, 2], passes: 5, long_ticks: [1, 3], long_passes: 2 }
  var lengths = List<Int>()
  each_row(Fit { length: 17, layers: [uneven] }, row => lengths.push(row.ticks))
  expect lengths == [1, 3, 1, 2, 1, 3, 1, 2, 1, 2]
}

type Ticks = Int where 1 <= it <= 5

test "matches playing each layer a tick at a time" (
  a: (Ticks, Ticks, Ticks),
  b: (Ticks, Ticks),
  c: Ticks,
) {
  layers: List<List<Int>> = [[a.0, a.1, a.2], [b.0, b.1], [c]]
  length = layers[0].sum() * layers[1].sum() * c
  rows = rows_of(length, layers)
  for at, ticks in layers {
    var expected = List<Size>(), shown = List<Size>()
    while expected.size < length {
      for frame, count in ticks { expected.grow_by(count, frame) }
    }

    for row in rows {
      expect row.start == shown.size and row.ticks >= 1
      shown.grow_by(row.ticks, row.frames[at])
    }

    expect shown == expected
  }
}

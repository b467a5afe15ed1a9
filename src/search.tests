fn menu(shortest: Int, take scores: List<Score>) -> Menu { Menu { shortest, scores } }

test "a larger limit allows a gentler fit" {
  menus = [menu(6, [9, 0, 4]), menu(4, [0])]
  expect best_length(menus, 7, margin: 0) is none
  expect best_length(menus, 8, margin: 0) == 8
  expect best_length(menus, 27, margin: 0) == 8
  expect best_length(menus, 28, margin: 0) == 28
}

test "of equal scores, the shorter scene and the shorter period win" {
  expect best_length([menu(4, [1, 0, 1]), menu(2, [0])], 9, margin: 0) == 4
  expect menu(4, [1, 0, 1]).best_period(12, margin: 0) == 4
  expect menu(4, [1, 0, 1]).best_period(7, margin: 0) is none
}

test "the margin is measured from the least score, and not from the leader so far" {
  falling = menu(4, [3, 2, 1, 0])
  (margin, shortest) = each((0, 7), (1, 6), (2, 5), (3, 4))
  expect best_length([falling], 7, margin) == shortest
  expect falling.best_period(420, margin) == shortest
}

test "the search stops at a fit that can't be beaten" {
  expect best_length([menu(101, [0, 5]), menu(103, [2])], Int.max_value(), margin: 0) == 101 * 103
  expect best_length([menu(101, [])], Int.max_value(), margin: 0) is none
}

type SmallPeriod = Int where 1 <= it <= 9
type SmallScore = Int where 0 <= it <= 5
type SmallMenu = (SmallPeriod, SmallScore, SmallScore, SmallScore)
type Limit = Int where 0 <= it <= 90

test "matches a trial of every combination" (a: SmallMenu, b: SmallMenu, limit: Limit) {
  var fits = List<(Int, Int)>()
  for length in 1..=limit {
    for i, first_score in [a.1, a.2, a.3] {
      for j, second_score in [b.1, b.2, b.3] {
        if length % (a.0 + i) == 0 and length % (b.0 + j) == 0 {
          fits.push((first_score + second_score, length))
        }
      }
    }
  }

  menus = [menu(a.0, [a.1, a.2, a.3]), menu(b.0, [b.1, b.2, b.3])]
  margin = each<Score>(0, 1, 3)
  tied = fits.filter(fit => fits.all(rival => fit.0 <= rival.0 + margin))
  expect best_length_in_blocks(menus, limit, margin, each(1, 7, 100))
    == tied.map(fit => fit.1).min()
}

const valley = Menu { shortest: 4, scores: [90, 10, 40], evenness: :uneven(5) }

test "uneven passes score their mean, and each has to be on the menu" {
  expect valley.score(16, passes: 3) == 20
  expect valley.score(14, passes: 3) == 37
  expect valley.score(18, passes: 3) == 40
  expect valley.score(each(11, 19), passes: 3) is none
  expect Menu { ..valley, evenness: :equal }.score(16, passes: 3) is none
}

// A tiny slack frame in a long loop gives scores like these.
test "the mean of very many passes doesn't overflow, however much one tick disrupts" {
  rough: Score = 1_000_000_000_000_000_000_000_000_000
  steep = Menu { shortest: 3, scores: [rough, 0, rough], evenness: :uneven(4) }
  expect steep.score(each(3_750_000_000_000, 4_250_000_000_000), passes: 1_000_000_000_000)
    == rough / 4
}

test "equal passes are the best only if they tie with the uneven ones" {
  expect valley.best_period(16, margin: 69) is none
  expect valley.best_period(16, margin: 70) == 4
}

test "the least uneven score matches a trial of every number of passes" (
  shortest: SmallPeriod,
  falling: List<SmallScore>,
  rising: List<SmallScore>,
) {
  scores = (falling.sorted().reversed() + [0] + rising.sorted()).map(score => Score(score * 7))
  for at, score in scores {
    if score > 0 { continue }
    uneven = Menu { shortest, scores, evenness: :uneven(shortest + at) }
    for before, least in uneven.least_scores(1, 90) {
      tried =
        List.filled_by(91, passes => passes).filter_map(passes => uneven.score(before + 1, passes))
      expect least == tried.min()
    }
  }
}

// Why no number of passes scores less than `least_score`.
//
// The mean score of uneven passes lies on the straight line between the scores of their two
// periods. So it falls and rises with the mean pass, just as the menu's scores do with the period.
part of search

pub proof fn least_is_least(menu: Menu, length: Int, passes: Int) {
  require menu.has_valley(), length >= 1
  claim if score_of(menu, length, passes) is some(score) {
    least_score(menu, length) is some(least) and least <= score
  }

  if score_of(menu, length, passes) is not none {
    match menu.evenness {
      :equal => quotient_divides(length, passes)
      :uneven(gentlest) => if passes <= length / gentlest {
        shorter_is_gentler(menu, gentlest, length, passes, length / gentlest)
      } else {
        longer_is_gentler(menu, gentlest, length, length / gentlest + 1, passes)
      }
    }
  }
}

pub proof fn least_is_a_score(menu: Menu, length: Int, least: Int) {
  require length >= 1, least_score(menu, length) == least
  claim any passes in 1..=length { score_of(menu, length, passes) == least }

  match menu.evenness {
    :equal => {
      prove every at, score in menu.scores {
        if length % (menu.shortest + at) == 0 {
          any passes in 1..=length { score_of(menu, length, passes) == score }
        }
      } by {
        prove score_of(menu, length, length / (menu.shortest + at)) == score
      }
    }
    :uneven(gentlest) => {}
  }
}

proof fn quotient_divides(length: Int, divisor: Int) {
  require length >= 1, divisor >= 1, length % divisor == 0

  spec quotient = length / divisor
  claim 1 <= quotient <= length and length % quotient == 0 and length / quotient == divisor
}

proof fn shorter_is_gentler(menu: Menu, gentlest: Period, length: Int, fewer: Int, more: Int) {
  require menu.has_valley(), menu.evenness == :uneven(gentlest), length >= 1, 1 <= fewer <= more
  require length / more >= gentlest
  claim if score_of(menu, length, fewer) is some(rougher) {
    score_of(menu, length, more) is some(gentler) and gentler <= rougher
  }

  spec long = length / fewer - menu.shortest
  spec short = length / more - menu.shortest
  if score_of(menu, length, fewer) is some(rougher) {
    if short < long {
      // Both means are on the rising side, with a whole period between them.
      prove menu.scores[short] <= menu.scores[short + 1] <= menu.scores[long] <= rougher
    } else if length % fewer > 0 {
      mean_moves(
        menu.scores[short],
        menu.scores[short + 1],
        length % more,
        more,
        length % fewer,
        fewer,
      )
    }
  }
}

proof fn longer_is_gentler(menu: Menu, gentlest: Period, length: Int, fewer: Int, more: Int) {
  require menu.has_valley(), menu.evenness == :uneven(gentlest), length >= 1, 1 <= fewer <= more
  require length / fewer < gentlest
  claim if score_of(menu, length, more) is some(rougher) {
    score_of(menu, length, fewer) is some(gentler) and gentler <= rougher
  }

  spec long = length / fewer - menu.shortest
  spec short = length / more - menu.shortest
  if score_of(menu, length, more) is some(rougher) {
    if short < long {
      // Both means are on the falling side, with a whole period between them.
      prove rougher >= menu.scores[short + 1] >= menu.scores[long] >= menu.scores[long + 1]
    } else {
      mean_moves(
        menu.scores[short],
        menu.scores[short + 1],
        length % more,
        more,
        length % fewer,
        fewer,
      )
    }
  }
}

// A larger part of long passes moves the mean toward their score.
proof fn mean_moves(short: Int, long: Int, few: Int, of_many: Int, many: Int, of_few: Int) {
  require short >= 0, long >= 0, 0 <= few <= many < of_few <= of_many

  spec before = rounded_mean(short, long, few, of_many)
  spec after = rounded_mean(short, long, many, of_few)
  claim if short <= long { before <= after }
  claim if short >= long { before >= after }
}

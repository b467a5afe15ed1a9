// Why no number of passes scores less than `least_score`.
//
// The mean score of uneven passes lies on the straight line between the scores of their two
// periods. So it falls and rises with the mean pass, just as the menu's scores do with the period.
part of search

pub proof fn least_is_least(menu: Menu, length: Int, loops: Int) {
  require menu.has_valley(), length >= 1
  claim if score_of(menu, length, loops) is some(score) {
    least_score(menu, length) is some(least) and least <= score
  }

  if score_of(menu, length, loops) is not none {
    match menu.passes {
      :equal => {
        quotient_divides(length, loops)
        offer_has_score(menu, length, length / loops, menu.scores.size)
      }
      :uneven(gentlest) => if loops <= length / gentlest {
        shorter_is_gentler(menu, gentlest, length, loops, length / gentlest)
      } else {
        longer_is_gentler(menu, gentlest, length, length / gentlest + 1, loops)
      }
    }
  }
}

pub proof fn least_is_a_score(menu: Menu, length: Int, least: Int) {
  require length >= 1, least_score(menu, length) == least
  claim any loops in 1..=length { score_of(menu, length, loops) == least }

  match menu.passes {
    :equal => {
      prove every at, score in menu.scores {
        if length % (menu.shortest + at) == 0 {
          any loops in 1..=length { score_of(menu, length, loops) == score }
        }
      } by {
        quotient_divides(length, menu.shortest + at)
        prove score_of(menu, length, length / (menu.shortest + at)) == score
      }
    }
    :uneven(gentlest) => {
      prove score_of(menu, length, length / gentlest) == least
        or score_of(menu, length, length / gentlest + 1) == least
    }
  }
}

proof fn offer_has_score(menu: Menu, length: Int, period: Int, count: Int) {
  require menu.offers(period),
    length % period == 0,
    period - menu.shortest < count <= menu.scores.size
  claim least_equal_score(menu, length, count) is some(least)
    and least <= menu.scores[period - menu.shortest]

  if period - menu.shortest < count - 1 { offer_has_score(menu, length, period, count - 1) }
}

pub proof fn quotient_divides(length: Int, divisor: Int) {
  require length >= 1, divisor >= 1, length % divisor == 0

  spec quotient = length / divisor
  claim 1 <= quotient <= length and length % quotient == 0 and length / quotient == divisor
}

proof fn shorter_is_gentler(menu: Menu, gentlest: Period, length: Int, fewer: Int, more: Int) {
  require menu.has_valley(), menu.passes == :uneven(gentlest), length >= 1, 1 <= fewer <= more
  require length / more >= gentlest
  claim if score_of(menu, length, fewer) is some(rougher) {
    score_of(menu, length, more) is some(gentler) and gentler <= rougher
  }

  more_passes_are_shorter(length, fewer, more)
  spec long = length / fewer - menu.shortest
  spec short = length / more - menu.shortest
  if score_of(menu, length, fewer) is some(rougher) {
    if short < long {
      prove menu.scores[short] <= menu.scores[short + 1] <= menu.scores[long] <= rougher
    } else if length % fewer > 0 {
      prove menu.scores[short] <= menu.scores[short + 1]
      mean_moves(
        menu.scores[short],
        menu.scores[short + 1],
        length % more,
        more,
        length % fewer,
        fewer,
      )
    }
  }
}

proof fn longer_is_gentler(menu: Menu, gentlest: Period, length: Int, fewer: Int, more: Int) {
  require menu.has_valley(), menu.passes == :uneven(gentlest), length >= 1, 1 <= fewer <= more
  require length / fewer < gentlest
  claim if score_of(menu, length, more) is some(rougher) {
    score_of(menu, length, fewer) is some(gentler) and gentler <= rougher
  }

  more_passes_are_shorter(length, fewer, more)
  spec long = length / fewer - menu.shortest
  spec short = length / more - menu.shortest
  if score_of(menu, length, more) is some(rougher) {
    prove menu.scores[short] >= menu.scores[short + 1]
    if short < long {
      prove rougher >= menu.scores[short + 1] >= menu.scores[long] >= menu.scores[long + 1]
    } else {
      mean_moves(
        menu.scores[short],
        menu.scores[short + 1],
        length % more,
        more,
        length % fewer,
        fewer,
      )
    }
  }
}

pub proof fn more_passes_are_shorter(length: Int, fewer: Int, more: Int) {
  require length >= 1, 1 <= fewer <= more
  claim length / more <= length / fewer
  claim if length / more == length / fewer { length % more <= length % fewer }
}

// A larger part of long passes moves the mean toward their score.
proof fn mean_moves(short: Int, long: Int, few: Int, of_many: Int, many: Int, of_few: Int) {
  require short >= 0, long >= 0, 0 <= few <= many < of_few <= of_many

  spec before = rounded_mean(short, long, few, of_many)
  spec after = rounded_mean(short, long, many, of_few)
  claim if short <= long { before <= after }
  claim if short >= long { before >= after }

  prove few * of_few <= many * of_many
  spec first = 2 * (short * (of_many - few) + long * few) + of_many
  spec second = 2 * (short * (of_few - many) + long * many) + of_few
  prove second * of_many - first * of_few == 2 * (long - short) * (many * of_many - few * of_few)
  if short <= long { quotients_keep_order(first, 2 * of_many, second, 2 * of_few) }
  if short >= long { quotients_keep_order(second, 2 * of_few, first, 2 * of_many) }
}

proof fn quotients_keep_order(less: Int, divisor: Int, more: Int, other_divisor: Int) {
  require less >= 0, more >= 0, divisor >= 1, other_divisor >= 1
  require less * other_divisor <= more * divisor
  claim less / divisor <= more / other_divisor
}

// Finds the best length for a scene. Everything here is counted in ticks.
//
// Scores are rounded, so equally gentle fits may not score the same. Every score that's within a
// margin of the least ties with it, and the shortest of those fits wins.
part proofs/search

// How much a change disrupts. Less is better, and scores add up.
pub type Score = i128 where it >= 0

type Period = Int where it >= 1

// Whether a layer's passes all have one period, or may mix two neighboring ones. `gentlest` is a
// period that has the least score.
pub type Evenness = equal | uneven(gentlest: Period)

// The periods that one layer's loop may have. `scores[i]` is for the period `shortest + i`.
pub data Menu { shortest: Int, scores: List<Score>, evenness: Evenness = :equal }
  where shortest >= 1

pub spec fn Menu.offers(self, period: Int) -> Bool {
  @shortest <= period < @shortest + @scores.size
}

// The scores never fall once they've risen.
pub spec fn has_no_peak(scores: [Score]) -> Bool {
  every later in 0..scores.size {
    every middle in 0..later {
      every earlier in 0..middle { scores[middle] <= max(scores[earlier], scores[later]) }
    }
  }
}

// The search for uneven passes relies on this.
pub spec fn Menu.has_valley(self) -> Bool {
  :uneven(gentlest) = @evenness else return true
  @offers(gentlest)
    and has_no_peak(@scores)
    and every score in @scores { @scores[gentlest - @shortest] <= score }
}

// The mean score of `passes` passes that fill `length`, or none if the menu doesn't allow those.
pub spec fn score_of(menu: Menu, length: Int, passes: Int) -> Int? {
  if passes < 1 or not menu.offers(length / passes) { return none }
  at = length / passes - menu.shortest
  if length % passes == 0 { return menu.scores[at] }
  if menu.evenness is :equal or not menu.offers(length / passes + 1) { return none }
  rounded_mean(menu.scores[at], menu.scores[at + 1], length % passes, passes)
}

pub spec fn rounded_mean(short: Int, long: Int, long_passes: Int, passes: Int) -> Int {
  claim if short >= 0 and long >= 0 and 0 <= long_passes < passes {
    min(short, long) <= result <= max(short, long)
  }

  if passes < 1 { return 0 }
  (2 * (short * (passes - long_passes) + long * long_passes) + passes) / (2 * passes)
}

// The least score that any number of passes has. Scores only rise on either side of the gentlest
// period, so uneven passes do best with the nearest mean above that period, or the nearest below.
pub spec fn least_score(menu: Menu, length: Int) -> Int? {
  claim if result is some(least) {
    any score in menu.scores { score <= least }
  }

  :uneven(gentlest) = menu.evenness else return least_equal_score(menu, length, menu.scores.size)
  above = score_of(menu, length, length / gentlest)
  below = score_of(menu, length, length / gentlest + 1) else return above
  min(above else below, below)
}

// `period` divides `length`, and no number of passes beats it by more than `margin`.
pub spec fn Menu.ties_for_least(self, length: Int, margin: Int, period: Int) -> Bool {
  @offers(period)
    and length % period == 0
    and least_score(self, length) is some(least)
    and @scores[period - @shortest] <= least + margin
}

pub spec fn Menu.is_best(self, length: Int, margin: Int, period: Int) -> Bool {
  @ties_for_least(length, margin, period)
    and every shorter in @shortest..period { not @ties_for_least(length, margin, shorter) }
}

// The least score among the menu's first `count` periods that divide `length`.
spec fn least_equal_score(menu: Menu, length: Int, count: Int) -> Int? {
  claim if result is some(least) {
    any at, score in menu.scores { score == least and length % (menu.shortest + at) == 0 }
  }

  if count <= 0 or count > menu.scores.size { return none }
  earlier = least_equal_score(menu, length, count - 1)
  if length % (menu.shortest + count - 1) != 0 { return earlier }
  score = menu.scores[count - 1]
  if earlier is some(least) and least <= score { least } else { score }
}

// The sum of the least scores of the first `count` menus, or none if one can't divide `length`.
pub spec fn total_score(menus: [Menu], length: Int, count: Int) -> Int? {
  claim if 0 <= count <= menus.size {
    (result is not none) == every at in 0..count { least_score(menus[at], length) is not none }
  }

  if count <= 0 or count > menus.size { return 0 }
  menu = menus[count - 1]
  (try total_score(menus, length, count - 1)) + (try least_score(menu, length))
}

// `length` has a score, and no length up to `limit` beats it by more than `margin`.
pub spec fn ties_for_least(menus: [Menu], limit: Int, margin: Int, length: Int) -> Bool {
  1 <= length <= limit
    and total_score(menus, length, menus.size) is some(score)
    and every other in 1..=limit {
      if total_score(menus, other, menus.size) is some(rival) { score <= rival + margin }
    }
}

pub spec fn is_best(menus: [Menu], limit: Int, margin: Int, length: Int) -> Bool {
  ties_for_least(menus, limit, margin, length)
    and every shorter in 1..length { not ties_for_least(menus, limit, margin, shorter) }
}

pub spec fn has_no_length(menus: [Menu], limit: Int) -> Bool {
  every length in 1..=limit { total_score(menus, length, menus.size) is none }
}

// Of the periods that divide `length`, returns the shortest that ties for the least score, if any.
pub fn Menu.best_period(self, length: Int, margin: Score) -> Int? {
  require length >= 1
  claim match result {
    some(period) => @is_best(length, margin, period)
    none => every period: Int { not @ties_for_least(length, margin, period) }
  }

  least = try @least_scores(length, 1)[0]
  for at, score in @scores {
    if score - margin <= least and length % (@shortest + at) == 0 { return @shortest + at }
  }

  none
}

// Returns the shortest length up to `limit` that ties for the least total score. It skips the
// lengths up to `ruled_out`, none of which may fit.
pub fn best_length(menus: [Menu], limit: Int, margin: Score, ruled_out: Int = 0) -> Int? {
  proved require ruled_out >= 0 and has_no_length(menus, ruled_out)
  claim if result is some(length) {
    is_best(menus, limit, margin, length)
  } else {
    has_no_length(menus, limit)
  }

  // Each block costs a division for every period, so wide menus get larger blocks.
  widest = menus.map(menu => menu.scores.size).max() else 0
  best_length_in_blocks(menus, limit, margin, max(widest / 4, 8192), ruled_out)
}

data Candidate { length: Int, score: Score }

// Of the lengths up to `tried`, these are the ones that could still win.
spec fn are_leaders(leaders: [Candidate], menus: [Menu], margin: Int, tried: Int) -> Bool {
  lowest = leaders.last() else return has_no_length(menus, tried)
  is_in_order = every later in 0..leaders.size {
    every earlier in 0..later { leaders[earlier].length < leaders[later].length }
  }

  is_in_order
    and (every leader in leaders {
      1 <= leader.length <= tried
        and total_score(menus, leader.length, menus.size) == leader.score
        and leader.score <= lowest.score + margin
    })
    and every length in 1..=tried {
      if total_score(menus, length, menus.size) is some(score) {
        lowest.score <= score
          and (score > lowest.score + margin
            or any leader in leaders { leader.length <= length and leader.score <= score })
      }
    }
}

// Tries the lengths a block at a time, so that a large limit doesn't take more memory.
fn best_length_in_blocks(
  menus: [Menu],
  limit: Int,
  margin: Score,
  block_size: Size,
  ruled_out: Int = 0,
) -> Int? {
  require block_size >= 1
  proved require ruled_out >= 0 and has_no_length(menus, ruled_out)
  claim if result is some(length) {
    is_best(menus, limit, margin, length)
  } else {
    has_no_length(menus, limit)
  }

  unbeatable = try least_conceivable_score(menus)

  // Each leader scores less than every shorter length, and ties for the least so far. One isn't
  // enough, since a later length may beat the first by more than the margin, but not the second.
  var leaders = List<Candidate>(), tried = ruled_out
  while tried < limit {
    count = min(block_size, limit - tried)
    for at, total in total_scores(menus, tried + 1, count) {
      invariant are_leaders(leaders, menus, margin, tried + at)

      score = total else continue
      if leaders.last() is some(lowest) and lowest.score <= score { continue }
      leaders.retain(leader => leader.score - margin <= score)
      leaders.push(Candidate { length: tried + 1 + at, score })
    }

    if leaders.last()?.score == unbeatable { break }
    tried += count
  }

  leaders.first()?.length
}

// Returns the total if each layer got its favorite period, or none if a layer has no period at all.
fn least_conceivable_score(menus: [Menu]) -> Score? {
  claim every length: Int {
    if total_score(menus, length, menus.size) is some(score) {
      result is some(floor) and floor <= score
    }
  }

  var total: Score = 0
  for menu in menus { total += try menu.scores.min() }

  total
}

// Scores `count` lengths from `first` on. A length has no score if some layer can't divide it.
fn total_scores(menus: [Menu], first: Int, count: Size) -> List<Score?> {
  require first >= 1
  claim result.size == count
  claim every i in 0..count { result[i] == total_score(menus, first + i, menus.size) }

  var totals = List<Score?>.filled(count, 0)
  for menu in menus {
    for at, least in menu.least_scores(first, count) { totals[at] = add(totals[at], least) }
  }

  totals
}

fn add(a: Score?, b: Score?) -> Score? { (try a) + (try b) }

pub fn Menu.least_scores(self, first: Int, count: Size) -> List<Score?> {
  require first >= 1
  claim result.size == count
  claim every i in 0..count { result[i] == least_score(self, first + i) }

  if @evenness is :uneven(gentlest) {
    return List.filled_by(count, at => @least_uneven_score(first + at, gentlest))
  }

  // This is a sieve: each period visits only its own multiples.
  var least = List<Score?>.filled(count, none)
  for at, score in @scores { mark_multiples(edit least, first, @shortest + at, score) }

  least
}

fn Menu.least_uneven_score(self, length: Int, gentlest: Period) -> Score? {
  require length >= 1
  claim if @evenness == :uneven(gentlest) { result == least_score(self, length) }

  above = @score(length, length / gentlest)
  below = @score(length, length / gentlest + 1) else return above
  lower(above, below)
}

pub fn Menu.score(self, length: Int, passes: Int) -> Score? {
  require length >= 1
  claim result == score_of(self, length, passes)

  if passes < 1 { return none }
  at = length / passes - @shortest
  short = try @scores.get(at)
  long_passes = length % passes
  if long_passes == 0 { return short }
  if @evenness is :equal { return none }
  rise = (try @scores.get(at + 1)) - short
  if Int.of(rise) is none { return short + steep_rise(rise, long_passes, passes) }
  short + (2 * rise * long_passes + passes).floor_div(2 * i128(passes))
}

// One tick on a tiny slack frame can disrupt so much that `rise` times the passes would overflow.
// This avoids that, but is slower.
fn steep_rise(rise: i128, long_passes: Int, passes: Int) -> i128 {
  require 0 <= long_passes < passes
  claim -passes < 2 * (result * passes - rise * long_passes) <= passes

  halves = rise.mul_div(2 * i128(long_passes), passes, :floor)
    else panic("the mean is between the two scores")
  (halves + 1).floor_div(2)
}

fn mark_multiples(edit least: [Score?], first: Int, period: Int, score: Score) {
  require first >= 1, period >= 1
  claim every i in 0..least.size {
    least[i]
      == if (first + i) % period == 0 { lower((old least)[i], score) } else { (old least)[i] }
  }

  var at = (period - first % period) % period
  while at < least.size {
    invariant at >= 0 and (first + at) % period == 0

    least[at] = lower(least[at], score)
    at += period
  }
}

fn lower(so_far: Score?, score: Score) -> Score { min(so_far else score, score) }

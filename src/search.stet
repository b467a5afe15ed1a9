// Finds the best length for a scene. Everything here is counted in ticks.

// How much a change disrupts. Less is better, and scores add up.
pub type Score = i128 where it >= 0

// The periods that one layer's loop may have. `scores[i]` is for the period `shortest + i`.
pub data Menu { shortest: Int, scores: List<Score> } where shortest >= 1

pub spec fn Menu.offers(self, period: Int) -> Bool {
  @shortest <= period < @shortest + @scores.size
}

// Every shorter period that divides `length` has a worse score than `period`.
pub spec fn Menu.beats_shorter(self, period: Int, length: Int) -> Bool {
  @offers(period) and every at in 0..period - @shortest {
    if length % (@shortest + at) == 0 { @scores[at] > @scores[period - @shortest] }
  }
}

// The least score among the menu's first `count` periods that divide `length`.
pub spec fn least_score(menu: Menu, length: Int, count: Int) -> Int? {
  claim if result is some(least) { menu.scores.has(least) }

  if count <= 0 or count > menu.scores.size { return none }
  earlier = least_score(menu, length, count - 1)
  if length % (menu.shortest + count - 1) != 0 { return earlier }
  score = menu.scores[count - 1]
  if earlier is some(least) and least <= score { least } else { score }
}

// The sum of the least scores of the first `count` menus, or none if one can't divide `length`.
pub spec fn total_score(menus: [Menu], length: Int, count: Int) -> Int? {
  claim if 0 <= count <= menus.size {
    (result is not none) == every at in 0..count {
      least_score(menus[at], length, menus[at].scores.size) is not none
    }
  }

  if count <= 0 or count > menus.size { return 0 }
  menu = menus[count - 1]
  (try total_score(menus, length, count - 1)) + (try least_score(menu, length, menu.scores.size))
}

// `length` has a score, and no length up to `limit` has a smaller one, nor a shorter one the same.
pub spec fn is_best(menus: [Menu], limit: Int, length: Int) -> Bool {
  1 <= length <= limit
    and total_score(menus, length, menus.size) is some(score)
    and every other in 1..=limit {
      if total_score(menus, other, menus.size) is some(rival) {
        score < rival or (score == rival and length <= other)
      }
    }
}

pub spec fn has_no_length(menus: [Menu], limit: Int) -> Bool {
  every length in 1..=limit { total_score(menus, length, menus.size) is none }
}

// Returns the period with the least score among those that divide `length`. Of equals, it's the
// shortest.
pub fn Menu.best_period(self, length: Int) -> Int? {
  claim match result {
    some(period) => @offers(period)
      and length % period == 0
      and least_score(self, length, @scores.size) == @scores[period - @shortest]
    none => least_score(self, length, @scores.size) is none
  }

  claim if result is some(period) { @beats_shorter(period, length) }

  var best: Size? = none
  for at, score in @scores {
    if length % (@shortest + at) != 0 { continue }
    if best is some(so_far) and @scores[so_far] <= score { continue }
    best = at
  }

  best.map(at => @shortest + at)
}

// Returns the length up to `limit` for which the layers' best periods have the least total score.
// Of equals, it's the shortest. It skips the lengths up to `ruled_out`, none of which may fit.
pub fn best_length(menus: [Menu], limit: Int, ruled_out: Int = 0) -> Int? {
  proved require ruled_out >= 0 and has_no_length(menus, ruled_out)
  claim if result is some(length) {
    is_best(menus, limit, length)
  } else {
    has_no_length(menus, limit)
  }

  // Each block costs a division for every period, so wide menus get larger blocks.
  widest = menus.map(menu => menu.scores.size).max() else 0
  best_length_in_blocks(menus, limit, max(widest / 4, 8192), ruled_out)
}

data Candidate { length: Int, score: Score }

spec fn leads(best: Candidate?, menus: [Menu], tried: Int) -> Bool {
  leader = best else return has_no_length(menus, tried)
  is_best(menus, tried, leader.length)
    and total_score(menus, leader.length, menus.size) == leader.score
}

// Tries the lengths a block at a time, so that a large limit doesn't take more memory.
fn best_length_in_blocks(menus: [Menu], limit: Int, block_size: Size, ruled_out: Int = 0) -> Int? {
  require block_size >= 1
  proved require ruled_out >= 0 and has_no_length(menus, ruled_out)
  claim if result is some(length) {
    is_best(menus, limit, length)
  } else {
    has_no_length(menus, limit)
  }

  unbeatable = try least_conceivable_score(menus)
  var best: Candidate? = none, tried = ruled_out
  while tried < limit {
    // `best` is the answer for the lengths that have been tried so far.
    invariant leads(best, menus, tried)

    count = min(block_size, limit - tried)
    for at, total in total_scores(menus, tried + 1, count) {
      invariant leads(best, menus, tried + at)

      score = total else continue
      if best is some(so_far) and so_far.score <= score { continue }
      best = Candidate { length: tried + 1 + at, score }
    }

    if best is some(so_far) and so_far.score == unbeatable { break }
    tried += count
  }

  best?.length
}

// Returns the total if each layer got its favorite period, or none if a layer has no period at all.
fn least_conceivable_score(menus: [Menu]) -> Score? {
  claim every length: Int {
    if total_score(menus, length, menus.size) is some(score) {
      result is some(floor) and floor <= score
    }
  }

  var total: Score = 0
  for menu in menus { total += try menu.scores.min() }

  total
}

// Scores `count` lengths from `first` on. A length has no score if some layer can't divide it.
fn total_scores(menus: [Menu], first: Int, count: Size) -> List<Score?> {
  require first >= 1
  claim result.size == count
  claim every i in 0..count { result[i] == total_score(menus, first + i, menus.size) }

  var totals = List<Score?>.filled(count, 0)
  for menu in menus {
    for at, least in menu.least_scores(first, count) { totals[at] = add(totals[at], least) }
  }

  totals
}

fn add(a: Score?, b: Score?) -> Score? { (try a) + (try b) }

// This is a sieve: each period visits only its own multiples.
fn Menu.least_scores(self, first: Int, count: Size) -> List<Score?> {
  require first >= 1
  claim result.size == count
  claim every i in 0..count { result[i] == least_score(self, first + i, @scores.size) }

  var least = List<Score?>.filled(count, none)
  for at, score in @scores { mark_multiples(edit least, first, @shortest + at, score) }

  least
}

fn mark_multiples(edit least: [Score?], first: Int, period: Int, score: Score) {
  require first >= 1, period >= 1
  claim every i in 0..least.size {
    least[i]
      == if (first + i) % period == 0 { lower((old least)[i], score) } else { (old least)[i] }
  }

  var at = (period - first % period) % period
  while at < least.size {
    invariant at >= 0 and (first + at) % period == 0

    least[at] = lower(least[at], score)
    at += period
  }
}

fn lower(so_far: Score?, score: Score) -> Score { min(so_far else score, score) }

pub proof fn offer_has_score(menu: Menu, length: Int, period: Int, count: Int) {
  require menu.offers(period),
    length % period == 0,
    period - menu.shortest < count <= menu.scores.size
  claim least_score(menu, length, count) is some(least)
    and least <= menu.scores[period - menu.shortest]

  if period - menu.shortest < count - 1 { offer_has_score(menu, length, period, count - 1) }
}

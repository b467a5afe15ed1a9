// Finds the best length for a scene. Everything here is counted in ticks.

// How much a change disrupts. Less is better, and scores add up.
pub type Score = i128 where it >= 0

// The periods that one layer's loop may have. `scores[i]` is for the period `shortest + i`.
pub data Menu { shortest: Int, scores: List<Score> } where shortest >= 1

// Returns the period with the least score among those that divide `length`. Of equals, it's the
// shortest.
pub fn Menu.best_period(self, length: Int) -> Int? {
  var best: Size? = none
  for at, score in @scores {
    if length % (@shortest + at) != 0 { continue }
    if best is some(so_far) and @scores[so_far] <= score { continue }
    best = at
  }

  best.map(at => @shortest + at)
}

// Returns the length up to `limit` for which the layers' best periods have the least total score.
// Of equals, it's the shortest.
pub fn best_length(menus: [Menu], limit: Int) -> Int? {
  // Each block costs a division for every period, so wide menus get larger blocks.
  widest = menus.map(menu => menu.scores.size).max() else 0
  best_length_in_blocks(menus, limit, max(widest / 4, 8192))
}

data Candidate { length: Int, score: Score }

// Tries the lengths a block at a time, so that a large limit doesn't take more memory.
fn best_length_in_blocks(menus: [Menu], limit: Int, block_size: Size) -> Int? {
  require block_size >= 1

  unbeatable = try least_conceivable_score(menus)
  var best: Candidate? = none, tried = 0
  while tried < limit {
    count = min(block_size, limit - tried)
    for at, total in total_scores(menus, tried + 1, count) {
      score = total else continue
      if best is some(so_far) and so_far.score <= score { continue }
      best = Candidate { length: tried + 1 + at, score }
    }

    if best is some(so_far) and so_far.score == unbeatable { break }
    tried += count
  }

  best?.length
}

// Returns the total if each layer got its favorite period, or none if a layer has no period at all.
fn least_conceivable_score(menus: [Menu]) -> Score? {
  var total: Score = 0
  for menu in menus { total += try menu.scores.min() }
  total
}

// Scores `count` lengths from `first` on. A length has no score if some layer can't divide it.
fn total_scores(menus: [Menu], first: Int, count: Size) -> List<Score?> {
  require first >= 1

  var totals = List<Score?>.filled(count, 0)
  for menu in menus {
    for at, least in menu.least_scores(first, count) { totals[at] = add(totals[at], least) }
  }

  totals
}

fn add(a: Score?, b: Score?) -> Score? { (try a) + (try b) }

// This is a sieve: each period visits only its own multiples.
fn Menu.least_scores(self, first: Int, count: Size) -> List<Score?> {
  require first >= 1

  var least = List<Score?>.filled(count, none)
  for at, score in @scores { mark_multiples(edit least, first, @shortest + at, score) }
  least
}

fn mark_multiples(edit least: [Score?], first: Int, period: Int, score: Score) {
  require first >= 1, period >= 1

  var at = (period - first % period) % period
  while at < least.size {
    least[at] = if least[at] is some(so_far) { min(so_far, score) } else { score }
    at += period
  }
}

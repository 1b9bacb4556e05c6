// Finds which visits are on a best way. The visits before one and those after it can be chosen
// apart, so it's on one just if some pair of its neighbors brings it up to the best score.

part of choice

// What can be earned by visits that are far enough before a candidate, and far enough after it.
pub data Neighbors { before: Frontier, after: Frontier }

// The best score, and for each candidate, what can be earned by visits that are far enough after
// it.
pub data Prospects { best: Score, after: List<Frontier> }

// The best combination and its score, and the neighbors that each candidate has on the best ways.
pub data Ways { best: Combination, score: Score, neighbors: List<Neighbors> }

// Searches from the last candidate back to the first. With time to come, that keeps far fewer
// combinations than the other way, which has each choice of past visits with each of planned ones.
pub fn Problem.prospects(self) -> Prospects {
  claim @are_prospects(result)

  mirror = @mirrored()
  count = @candidates.size
  backward = mirror.frontiers(:all)
  finalists = backward[count]
  best = mirror.winner(finalists)
  prove every rival: [Size] {
    if mirror.allows(rival) { mirror.has_one_as_good(finalists, rival) }
  } by {
    some_finalist_is_as_good(mirror, finalists, :all, rival)
  }

  score = mirror.score(best.tally)
  proof mirror_has_the_same_best(self, mirror, best.picks, score)
  after = List.filled_by(count, at => {
    ready = mirror.predecessors(count - 1 - at)
    proof mirror_has_the_tails(self, mirror, at, Side { count: ready, frontier: backward[ready] })

    backward[ready]
  })

  Prospects { best: score, after }
}

// Returns the same problem with time running backward.
fn Problem.mirrored(self) -> Problem {
  claim result.mirrors(self)

  candidates =
    @candidates.reversed().map(one => Candidate { ..one, order: -one.order, day: -one.day })
  Problem { ..self, candidates }
}

// Its best combination is the one that `best` gives.
pub fn Problem.ways(self) -> Ways {
  claim @is_best(result.best.picks) and @adds_up(result.best.picks, result.best.tally)
  claim @scores(result.best.picks, result.score) and @is_best_score(result.score)
  claim result.neighbors.size == @candidates.size
  claim every at, neighbors in result.neighbors { @are_neighbors(at, neighbors) }

  prospects = @prospects()
  wanted = Wanted.on_a_best_way(prospects)
  forward = @frontiers(wanted)
  finalists = forward[@candidates.size]
  prove every rival: [Size] {
    if @allows(rival) { @has_one_as_good(finalists, rival) }
  } by {
    best_ways_are_enough(self, finalists, prospects, rival)
  }

  neighbors = List.filled_by(@candidates.size, at => {
    ready = @predecessors(at)
    pair = Neighbors { before: forward[ready], after: prospects.after[at] }
    proof frontiers_are_neighbors(self, prospects, at, ready, pair)
    pair
  })

  best = @winner(finalists)
  prove @is_a_best_way(best.picks)
  Ways { score: @score(best.tally), best, neighbors }
}

// Returns what can be earned before each candidate, with no planned visit.
pub fn Problem.made_before(self) -> List<Frontier> {
  forward = @frontiers(:made)
  List.filled_by(@candidates.size, at => forward[@predecessors(at)])
}

// Says that a visit, with a pair of its neighbors, meets as many targets as the best combination
// does, in as many planned visits.
pub fn Problem.ties(self, before: Tally, visit: Candidate, after: Tally, best: Score) -> Bool {
  claim result == @is_tie(before, visit, after, best)

  if before.planned + Int(visit.is_planned) + after.planned != best.planned { return false }
  var most = @goals.size
  for target, goal in @goals {
    // It's the most targets that could still turn out to be met.
    invariant most == @goals.size - @missed(before, visit, after, target)

    if before.earned[target] + visit.minutes[target] + after.earned[target] < goal { most -= 1 }
    if most < best.met { return false }
  }

  most >= best.met
}

// Adds up what the two earn for each target.
pub fn Tally.beside(self, other: Tally) -> List<Int> {
  List.filled_by(@earned.size, target => @earned[target] + other.earned[target])
}

// Says that the picks hold the candidate `at`, and that the rest of them earn these two tallies.
pub spec fn Problem.surrounds(self, picks: [Size], at: Size, before: Tally, after: Tally) -> Bool {
  @allows(picks)
    and picks.has(at)
    and @planned_in(picks) == before.planned + @planned_in([at]) + after.planned
    and before.earned.size == after.earned.size == @goals.size
    and every target, goal in @goals {
      min(@total(picks, target) - @minutes_of(at, target), goal)
        == min(before.earned[target] + after.earned[target], goal)
    }
}

pub spec fn Problem.can_surround(self, at: Size, before: Tally, after: Tally) -> Bool {
  any picks: [Size] { @surrounds(picks, at, before, after) }
}

pub spec fn Problem.has_pair_for(self, rival: [Size], at: Size, neighbors: Neighbors) -> Bool {
  any before in neighbors.before {
    any after in neighbors.after {
      any picks: [Size] {
        @surrounds(picks, at, before.tally, after.tally) and @is_as_good(picks, rival)
      }
    }
  }
}

// Says that each pair of a `before` and an `after` can be earned along with the candidate, and that
// for any best way that holds it, some pair does as well.
pub spec fn Problem.are_neighbors(self, at: Size, neighbors: Neighbors) -> Bool {
  opaque
  (every before in neighbors.before {
    every after in neighbors.after { @can_surround(at, before.tally, after.tally) }
  })
    and every rival: [Size] {
      if @is_a_best_way(rival) and rival.has(at) { @has_pair_for(rival, at, neighbors) }
    }
}

// Finds which visits are on a best way. The visits before one and those after it can be chosen
// apart, so it's on one just if some pair of its neighbors brings it up to the best score.

part of choice

// What can be earned by visits that are far enough before a candidate, and far enough after it.
pub data Neighbors { before: Frontier, after: Frontier }

// The best score, and for each candidate, what can be earned by visits that are far enough after
// it.
pub data Prospects { best: Score, after: List<Frontier> }

// The best combination and its score, and the neighbors that each candidate has on the best ways.
pub data Ways { best: Combination, score: Score, neighbors: List<Neighbors> }

// What a caller wants of a combination: at least this many targets, in just this many planned
// visits.
pub data Aim { met: Size, planned: Size }

// The combinations that reach the best score's aim are the best ways.
pub fn Score.aim(self) -> Aim { Aim { met: @met, planned: @planned } }

// What the other visits of a combination earn for each target, beside the one in question.
pub type Support = List<Int>

// Searches from the last candidate back to the first. With time to come, that keeps far fewer
// combinations than the other way, which has each choice of past visits with each of planned ones.
pub fn Problem.prospects(self) -> Prospects {
  claim @are_prospects(result)

  mirror = @mirrored()
  count = @candidates.size
  backward = mirror.frontiers(:all)
  finalists = backward[count]
  best = mirror.winner(finalists)
  prove every rival: [Size] {
    if mirror.allows(rival) { mirror.has_one_as_good(finalists, rival) }
  } by {
    some_finalist_is_as_good(mirror, finalists, :all, rival)
  }

  score = mirror.score(best.tally)
  proof mirror_has_the_same_best(self, mirror, best.picks, score)
  after = List.filled_by(count, at => {
    ready = mirror.predecessors(count - 1 - at)
    proof mirror_has_the_tails(self, mirror, at, Side { count: ready, frontier: backward[ready] })

    backward[ready]
  })

  Prospects { best: score, after }
}

// Returns the same problem with time running backward.
fn Problem.mirrored(self) -> Problem {
  claim result.mirrors(self)

  candidates =
    @candidates.reversed().map(one => Candidate { ..one, order: -one.order, day: -one.day })
  Problem { ..self, candidates }
}

// Its best combination is the one that `best` gives.
pub fn Problem.ways(self) -> Ways {
  claim @is_best(result.best.picks) and @adds_up(result.best.picks, result.best.tally)
  claim @scores(result.best.picks, result.score) and @is_best_score(result.score)
  claim result.neighbors.size == @candidates.size
  claim every at, neighbors in result.neighbors { @are_neighbors(at, neighbors) }

  prospects = @prospects()
  wanted = Wanted.on_a_best_way(prospects)
  forward = @frontiers(wanted)
  finalists = forward[@candidates.size]
  prove every rival: [Size] {
    if @allows(rival) { @has_one_as_good(finalists, rival) }
  } by {
    best_ways_are_enough(self, finalists, prospects, rival)
  }

  neighbors = List.filled_by(@candidates.size, at => {
    ready = @predecessors(at)
    pair = Neighbors { before: forward[ready], after: prospects.after[at] }
    proof frontiers_are_neighbors(self, prospects, at, ready, pair)
    pair
  })

  best = @winner(finalists)
  prove @is_a_best_way(best.picks)
  Ways { score: @score(best.tally), best, neighbors }
}

// Returns what can be earned before each candidate, with no planned visit.
pub fn Problem.made_before(self) -> List<Frontier> {
  forward = @frontiers(:made)
  List.filled_by(@candidates.size, at => forward[@predecessors(at)])
}

// Tries the visit between each `before` and each `after`, in order, and lists the support of each
// pair with which it reaches the aim.
pub fn Problem.supports(
  self,
  visit: Candidate,
  before: [Kept],
  after: [Kept],
  aim: Aim,
  stops_at_first: Bool = false,
) -> List<Support> {
  claim every support in result { @comes_from(support, visit, before, after, aim) }
  claim every head in before {
    if @can_reach(aim, head.tally, visit, after) { result.size > 0 }
  }

  var found = List<Support>()
  for head in before {
    spec count = found.size
    var tried = 0
    while @find_after(aim, head.tally, visit, after[tried..]) is some(skipped) {
      invariant found.size >= count and (found.size > 0 or tried == 0)

      found.push(head.tally.beside(after[tried + skipped].tally))
      if stops_at_first { return found }
      tried += skipped + 1
    }
  }

  found
}

// Finds the first `after` with which the visit and this `before` reach the aim.
fn Problem.find_after(self, aim: Aim, before: Tally, visit: Candidate, after: [Kept]) -> Size? {
  claim if result is some(at) {
    at < after.size and @is_reached(aim, before, visit, after[at].tally)
  } else {
    not @can_reach(aim, before, visit, after)
  }

  after.find_where(tail => @reaches(aim, before, visit, tail.tally))
}

fn Problem.reaches(self, aim: Aim, before: Tally, visit: Candidate, after: Tally) -> Bool {
  claim result == @is_reached(aim, before, visit, after)

  if before.planned + Int(visit.is_planned) + after.planned != aim.planned { return false }
  var most = @goals.size
  for target, goal in @goals {
    // It's the most targets that could still turn out to be met.
    invariant most == @goals.size - @missed(before, visit, after, target)

    if before.earned[target] + visit.minutes[target] + after.earned[target] < goal { most -= 1 }
    if most < aim.met { return false }
  }

  most >= aim.met
}

fn Tally.beside(self, other: Tally) -> Support {
  claim is_sum(result, self, other)

  List.filled_by(@earned.size, target => @earned[target] + other.earned[target])
}

spec fn is_sum(support: [Int], before: Tally, after: Tally) -> Bool {
  support.size == before.earned.size <= after.earned.size
    and every target, minutes in support { minutes == before.earned[target] + after.earned[target] }
}

pub spec fn Problem.can_reach(
  self,
  aim: Aim,
  before: Tally,
  visit: Candidate,
  after: [Kept],
) -> Bool {
  any tail in after { @is_reached(aim, before, visit, tail.tally) }
}

// Says that the support is that of a pair with which the visit reaches the aim.
pub spec fn Problem.comes_from(
  self,
  support: [Int],
  visit: Candidate,
  before: [Kept],
  after: [Kept],
  aim: Aim,
) -> Bool {
  any head in before {
    any tail in after {
      @is_reached(aim, head.tally, visit, tail.tally) and is_sum(support, head.tally, tail.tally)
    }
  }
}

// Says that the picks hold the candidate `at`, and that the rest of them earn these two tallies.
pub spec fn Problem.surrounds(self, picks: [Size], at: Size, before: Tally, after: Tally) -> Bool {
  @allows(picks)
    and picks.has(at)
    and @planned_in(picks) == before.planned + @planned_in([at]) + after.planned
    and before.earned.size == after.earned.size == @goals.size
    and every target, goal in @goals {
      min(@total(picks, target) - @minutes_of(at, target), goal)
        == min(before.earned[target] + after.earned[target], goal)
    }
}

pub spec fn Problem.can_surround(self, at: Size, before: Tally, after: Tally) -> Bool {
  any picks: [Size] { @surrounds(picks, at, before, after) }
}

pub spec fn Problem.has_pair_for(self, rival: [Size], at: Size, neighbors: Neighbors) -> Bool {
  any before in neighbors.before {
    any after in neighbors.after {
      any picks: [Size] {
        @surrounds(picks, at, before.tally, after.tally) and @is_as_good(picks, rival)
      }
    }
  }
}

// Says that each pair of a `before` and an `after` can be earned along with the candidate, and that
// for any best way that holds it, some pair does as well.
pub spec fn Problem.are_neighbors(self, at: Size, neighbors: Neighbors) -> Bool {
  opaque
  (every before in neighbors.before {
    every after in neighbors.after { @can_surround(at, before.tally, after.tally) }
  })
    and every rival: [Size] {
      if @is_a_best_way(rival) and rival.has(at) { @has_pair_for(rival, at, neighbors) }
    }
}

// Chooses the combination of a square's visits that meets the most targets.
//
// Taking the earliest or the longest visit can block a better pair, so this is an exact search. It
// goes through the visits in order, and keeps only the combinations that no other one outdoes.

import ./protocol { Length }
import ./sketch { Sketch }

part frontiers, proofs/choice, proofs/neighbors

// A visit that could be chosen, with what it earns for each target. A planned one has yet to be
// made. Two with the same `order` are versions of one visit, so at most one of them is chosen.
pub data Candidate { order: Int, day: Int, minutes: List<Size>, is_planned: Bool = false }

// `goals` has the minutes that each target needs.
pub data Problem { candidates: List<Candidate>, goals: List<Length>, days_apart: Size }
  where every candidate in candidates { candidate.minutes.size == goals.size },
    every at in 1..candidates.size {
      candidates[at - 1].order <= candidates[at].order
        and candidates[at - 1].day <= candidates[at].day
    }

// `earned` has the minutes for each target, which stop at its goal. `planned` counts visits.
pub data Tally { earned: List<Size>, planned: Size }

// Adds up what the two earn for each target.
pub fn Tally.beside(self, other: Tally) -> List<Int> {
  List.filled_by(@earned.size, target => @earned[target] + other.earned[target])
}

// `picks` has positions among the candidates.
pub data Combination { picks: List<Size>, tally: Tally }

// What can be earned by visits that are far enough before a candidate, and far enough after it.
pub data Neighbors { before: Frontier, after: Frontier }

// The best score, and for each candidate, what can be earned by visits that are far enough after
// it.
pub data Prospects { best: Score, after: List<Frontier> }

// A best combination, and the neighbors that each candidate has in any that does as well.
pub data Ways { best: Combination, neighbors: List<Neighbors> }

// More targets met is better, then fewer planned visits, and then more minutes.
pub data Score { met: Size, planned: Size, minutes: Size }

pub fn Score.is_at_least(self, other: Score) -> Bool {
  (@met, -@planned, @minutes) >= (other.met, -other.planned, other.minutes)
}

// Says that every two of the picks are different visits, at least the required days apart.
pub spec fn Problem.allows(self, picks: [Size]) -> Bool {
  (every pick in picks { pick < @candidates.size }) and every later in 0..picks.size {
    every earlier in 0..later {
      @are_apart(@candidates[picks[earlier]], @candidates[picks[later]])
    }
  }
}

pub spec fn Problem.are_apart(self, earlier: Candidate, later: Candidate) -> Bool {
  earlier.order < later.order and earlier.day + @days_apart <= later.day
}

pub spec fn Problem.total(self, picks: [Size], target: Int) -> Int {
  claim result >= 0

  picks.sum(pick => @minutes_of(pick, target))
}

pub spec fn Problem.minutes_of(self, pick: Int, target: Int) -> Int {
  candidate = @candidates.get(pick) else return 0
  candidate.minutes.get(target) else 0
}

pub spec fn Problem.planned_in(self, picks: [Size]) -> Int {
  picks.count(pick => pick < @candidates.size and @candidates[pick].is_planned)
}

// Says that the tally is just what the picks earn.
pub spec fn Problem.adds_up(self, picks: [Size], tally: Tally) -> Bool {
  tally.planned == @planned_in(picks)
    and tally.earned.size == @goals.size
    and every target, goal in @goals { tally.earned[target] == min(@total(picks, target), goal) }
}

pub spec fn Problem.met_by(self, picks: [Size]) -> Int {
  range_list(0, @goals.size).count(target => @meets(picks, target))
}

pub spec fn Problem.minutes_by(self, picks: [Size]) -> Int {
  range_list(0, @goals.size).sum(target => @earned_by(picks, target))
}

pub spec fn Problem.meets(self, picks: [Size], target: Int) -> Bool {
  @goals.get(target) is some(goal) and @total(picks, target) >= goal
}

pub spec fn Problem.earned_by(self, picks: [Size], target: Int) -> Int {
  min(@total(picks, target), @goals.get(target) else 0)
}

pub spec fn Problem.is_as_good(self, a: [Size], b: [Size]) -> Bool {
  if @met_by(a) != @met_by(b) { return @met_by(a) > @met_by(b) }
  if @planned_in(a) != @planned_in(b) { return @planned_in(a) < @planned_in(b) }
  @minutes_by(a) >= @minutes_by(b)
}

pub spec fn Problem.scores(self, picks: [Size], score: Score) -> Bool {
  score.met == @met_by(picks)
    and score.planned == @planned_in(picks)
    and score.minutes == @minutes_by(picks)
}

pub spec fn Problem.is_best(self, picks: [Size]) -> Bool {
  @allows(picks) and every rival: [Size] {
    if @allows(rival) { @is_as_good(picks, rival) }
  }
}

pub fn Problem.best(self) -> Combination {
  claim @is_best(result.picks) and @adds_up(result.picks, result.tally)

  frontiers = @frontiers(:all)
  finalists = frontiers[@candidates.size]
  prove every rival: [Size] {
    if @allows(rival) { @has_one_as_good(finalists, rival) }
  } by {
    some_finalist_is_as_good(self, finalists, :all, rival)
  }

  @winner(finalists)
}

// Returns the first that no other does better than.
fn Problem.winner(self, finalists: [Kept]) -> Combination {
  proved require @are_sound(finalists, @candidates.size)
  claim @is_sound(result, @candidates.size)
  claim every rival: [Size] {
    if @has_one_as_good(finalists, rival) { @is_as_good(result.picks, rival) }
  }

  var winner = 0
  for at, finalist in finalists {
    leader = @score(finalists[winner].tally)
    if not leader.is_at_least(@score(finalist.tally)) { winner = at }
  }

  finalists[winner]
}

// Says that no combination meets more targets, or as many with fewer planned visits.
pub spec fn Problem.is_a_best_way(self, picks: [Size]) -> Bool {
  opaque
  @allows(picks) and every rival: [Size] {
    if @allows(rival) {
      @met_by(rival) < @met_by(picks)
        or (@met_by(rival) == @met_by(picks) and @planned_in(rival) >= @planned_in(picks))
    }
  }
}

// Says that the picks hold the candidate `at`, and that the rest of them earn these two tallies.
pub spec fn Problem.surrounds(self, picks: [Size], at: Size, before: Tally, after: Tally) -> Bool {
  @allows(picks)
    and picks.has(at)
    and @planned_in(picks) == before.planned + @planned_in([at]) + after.planned
    and before.earned.size == after.earned.size == @goals.size
    and every target, goal in @goals {
      min(@total(picks, target) - @minutes_of(at, target), goal)
        == min(before.earned[target] + after.earned[target], goal)
    }
}

pub spec fn Problem.can_surround(self, at: Size, before: Tally, after: Tally) -> Bool {
  any picks: [Size] { @surrounds(picks, at, before, after) }
}

pub spec fn Problem.has_pair_for(self, rival: [Size], at: Size, neighbors: Neighbors) -> Bool {
  any before in neighbors.before {
    any after in neighbors.after {
      any picks: [Size] {
        @surrounds(picks, at, before.tally, after.tally) and @is_as_good(picks, rival)
      }
    }
  }
}

// Says that each pair of a `before` and an `after` can be earned along with the candidate, and that
// for any best way that holds it, some pair does as well.
pub spec fn Problem.are_neighbors(self, at: Size, neighbors: Neighbors) -> Bool {
  opaque
  (every before in neighbors.before {
    every after in neighbors.after { @can_surround(at, before.tally, after.tally) }
  })
    and every rival: [Size] {
      if @is_a_best_way(rival) and rival.has(at) { @has_pair_for(rival, at, neighbors) }
    }
}

// Searches from the last candidate back to the first. With time to come, that keeps far fewer
// combinations than the other way, which has each choice of past visits with each of planned ones.
pub fn Problem.prospects(self) -> Prospects {
  claim @are_prospects(result)

  mirror = @mirrored()
  count = @candidates.size
  backward = mirror.frontiers(:all)
  finalists = backward[count]
  best = mirror.winner(finalists)
  prove every rival: [Size] {
    if mirror.allows(rival) { mirror.has_one_as_good(finalists, rival) }
  } by {
    some_finalist_is_as_good(mirror, finalists, :all, rival)
  }

  score = mirror.score(best.tally)
  proof mirror_has_the_same_best(self, mirror, best.picks, score)
  after = List.filled_by(count, at => {
    ready = mirror.predecessors(count - 1 - at)
    proof mirror_has_the_tails(self, mirror, at, Side { count: ready, frontier: backward[ready] })

    backward[ready]
  })

  Prospects { best: score, after }
}

// Its best combination is the one that `best` gives.
pub fn Problem.ways(self) -> Ways {
  claim @is_best(result.best.picks) and @adds_up(result.best.picks, result.best.tally)
  claim result.neighbors.size == @candidates.size
  claim every at, neighbors in result.neighbors { @are_neighbors(at, neighbors) }

  prospects = @prospects()
  wanted = Wanted.on_a_best_way(prospects)
  forward = @frontiers(wanted)
  finalists = forward[@candidates.size]
  prove every rival: [Size] {
    if @allows(rival) { @has_one_as_good(finalists, rival) }
  } by {
    best_ways_are_enough(self, finalists, prospects, rival)
  }

  neighbors = List.filled_by(@candidates.size, at => {
    ready = @predecessors(at)
    pair = Neighbors { before: forward[ready], after: prospects.after[at] }
    proof frontiers_are_neighbors(self, prospects, at, ready, pair)
    pair
  })

  Ways { best: @winner(finalists), neighbors }
}

// Returns what can be earned before each candidate, with no planned visit.
pub fn Problem.made_before(self) -> List<Frontier> {
  forward = @frontiers(:made)
  List.filled_by(@candidates.size, at => forward[@predecessors(at)])
}

// Says that a visit, with a pair of its neighbors, meets as many targets as the best combination
// does, in as many planned visits.
pub fn Problem.ties(self, before: Tally, visit: Candidate, after: Tally, best: Score) -> Bool {
  claim result == @is_tie(before, visit, after, best)

  if before.planned + Int(visit.is_planned) + after.planned != best.planned { return false }
  var most = @goals.size
  for target, goal in @goals {
    // It's the most targets that could still turn out to be met.
    invariant most == @goals.size - @missed(before, visit, after, target)

    if before.earned[target] + visit.minutes[target] + after.earned[target] < goal { most -= 1 }
    if most < best.met { return false }
  }

  most >= best.met
}

// Returns the same problem with time running backward.
fn Problem.mirrored(self) -> Problem {
  claim result.mirrors(self)

  candidates =
    @candidates.reversed().map(one => Candidate { ..one, order: -one.order, day: -one.day })
  Problem { ..self, candidates }
}

pub fn Problem.score(self, tally: Tally) -> Score {
  claim every picks: [Size] {
    if @adds_up(picks, tally) { @scores(picks, result) }
  }

  @settled_score(tally, List.filled(@goals.size, true))
}

// Scores only the settled targets, which are those that no later candidate earns anything for.
fn Problem.settled_score(self, tally: Tally, is_settled: [Bool]) -> Score {
  claim result.planned == tally.planned
  claim result.met == settled_met(tally, @goals, is_settled, tally.earned.size)
  claim result.minutes == settled_minutes(tally, is_settled, tally.earned.size)

  var score = Score { met: 0, planned: tally.planned, minutes: 0 }
  for target, earned in tally.earned {
    if not is_settled[target] { continue }
    if earned >= @goals[target] { score.met += 1 }
    score.minutes += earned
  }

  score
}

// Chooses the combination of a square's visits that meets the most targets.
//
// Taking the earliest or the longest visit can block a better pair, so this is an exact search. It
// goes through the visits in order, and keeps only the combinations that no other one outdoes.

import ./protocol { Length }

part proofs/choice, proofs/neighbors

// A visit that could be chosen, with what it earns for each target. A planned one has yet to be
// made. Two with the same `order` are versions of one visit, so at most one of them is chosen.
pub data Candidate { order: Int, day: Int, minutes: List<Size>, is_planned: Bool = false }

// `goals` has the minutes that each target needs.
pub data Problem { candidates: List<Candidate>, goals: List<Length>, days_apart: Size }
  where every candidate in candidates { candidate.minutes.size == goals.size },
    every at in 1..candidates.size {
      candidates[at - 1].order <= candidates[at].order
        and candidates[at - 1].day <= candidates[at].day
    }

// `earned` has the minutes for each target, which stop at its goal. `planned` counts visits.
pub data Tally { earned: List<Size>, planned: Size }

// Adds up what the two earn for each target.
pub fn Tally.beside(self, other: Tally) -> List<Int> {
  List.filled_by(@earned.size, target => @earned[target] + other.earned[target])
}

// `picks` has positions among the candidates.
pub data Combination { picks: List<Size>, tally: Tally }

// What can be earned by visits that are far enough before a candidate, and far enough after it.
pub data Neighbors { before: List<Tally>, after: List<Tally> }

// More targets met is better, then fewer planned visits, and then more minutes.
pub data Score { met: Size, planned: Size, minutes: Size }

pub fn Score.is_at_least(self, other: Score) -> Bool {
  (@met, -@planned, @minutes) >= (other.met, -other.planned, other.minutes)
}

// Says that every two of the picks are different visits, at least the required days apart.
pub spec fn Problem.allows(self, picks: [Size]) -> Bool {
  (every pick in picks { pick < @candidates.size }) and every later in 0..picks.size {
    every earlier in 0..later {
      @are_apart(@candidates[picks[earlier]], @candidates[picks[later]])
    }
  }
}

pub spec fn Problem.are_apart(self, earlier: Candidate, later: Candidate) -> Bool {
  earlier.order < later.order and earlier.day + @days_apart <= later.day
}

pub spec fn Problem.total(self, picks: [Size], target: Int) -> Int {
  claim result >= 0

  picks.sum(pick => @minutes_of(pick, target))
}

pub spec fn Problem.minutes_of(self, pick: Int, target: Int) -> Int {
  candidate = @candidates.get(pick) else return 0
  candidate.minutes.get(target) else 0
}

pub spec fn Problem.planned_in(self, picks: [Size]) -> Int {
  picks.count(pick => pick < @candidates.size and @candidates[pick].is_planned)
}

// Says that the tally is just what the picks earn.
pub spec fn Problem.adds_up(self, picks: [Size], tally: Tally) -> Bool {
  tally.planned == @planned_in(picks)
    and tally.earned.size == @goals.size
    and every target, goal in @goals { tally.earned[target] == min(@total(picks, target), goal) }
}

pub spec fn Problem.met_by(self, picks: [Size]) -> Int {
  range_list(0, @goals.size).count(target => @meets(picks, target))
}

pub spec fn Problem.minutes_by(self, picks: [Size]) -> Int {
  range_list(0, @goals.size).sum(target => @earned_by(picks, target))
}

pub spec fn Problem.meets(self, picks: [Size], target: Int) -> Bool {
  @goals.get(target) is some(goal) and @total(picks, target) >= goal
}

pub spec fn Problem.earned_by(self, picks: [Size], target: Int) -> Int {
  min(@total(picks, target), @goals.get(target) else 0)
}

pub spec fn Problem.is_as_good(self, a: [Size], b: [Size]) -> Bool {
  if @met_by(a) != @met_by(b) { return @met_by(a) > @met_by(b) }
  if @planned_in(a) != @planned_in(b) { return @planned_in(a) < @planned_in(b) }
  @minutes_by(a) >= @minutes_by(b)
}

pub spec fn Problem.scores(self, picks: [Size], score: Score) -> Bool {
  score.met == @met_by(picks)
    and score.planned == @planned_in(picks)
    and score.minutes == @minutes_by(picks)
}

pub spec fn Problem.is_best(self, picks: [Size]) -> Bool {
  @allows(picks) and every rival: [Size] {
    if @allows(rival) { @is_as_good(picks, rival) }
  }
}

pub fn Problem.best(self) -> Combination {
  claim @is_best(result.picks) and @adds_up(result.picks, result.tally)

  frontiers = @frontiers()
  finalists = frontiers[@candidates.size]
  var winner = 0
  for at, finalist in finalists {
    invariant every done in 0..at { @is_as_good(finalists[winner].picks, finalists[done].picks) }

    if not @score(finalists[winner].tally).is_at_least(@score(finalist.tally)) { winner = at }
  }

  prove every rival: [Size] {
    if @allows(rival) {
      any finalist in finalists { @is_as_good(finalist.picks, rival) }
    }
  } by {
    some_finalist_is_as_good(self, frontiers, rival)
  }

  finalists[winner]
}

// Says that the picks hold the candidate `at`, and that the rest of them earn these two tallies.
pub spec fn Problem.surrounds(self, picks: [Size], at: Size, before: Tally, after: Tally) -> Bool {
  @allows(picks)
    and picks.has(at)
    and @planned_in(picks) == before.planned + @planned_in([at]) + after.planned
    and before.earned.size == after.earned.size == @goals.size
    and every target, goal in @goals {
      min(@total(picks, target) - @minutes_of(at, target), goal)
        == min(before.earned[target] + after.earned[target], goal)
    }
}

pub spec fn Problem.can_surround(self, at: Size, before: Tally, after: Tally) -> Bool {
  any picks: [Size] { @surrounds(picks, at, before, after) }
}

pub spec fn Problem.has_pair_for(self, rival: [Size], at: Size, neighbors: Neighbors) -> Bool {
  any before in neighbors.before {
    any after in neighbors.after {
      any picks: [Size] {
        @surrounds(picks, at, before, after) and @is_as_good(picks, rival)
      }
    }
  }
}

// Says that each pair of a `before` and an `after` can be earned along with the candidate, and that
// for any combination that holds it, some pair does as well.
pub spec fn Problem.are_neighbors(self, at: Size, neighbors: Neighbors) -> Bool {
  opaque
  (every before in neighbors.before {
    every after in neighbors.after { @can_surround(at, before, after) }
  })
    and every rival: [Size] {
      if @allows(rival) and rival.has(at) { @has_pair_for(rival, at, neighbors) }
    }
}

// Returns each candidate's neighbors.
pub fn Problem.neighbors(self) -> List<Neighbors> {
  claim result.size == @candidates.size
  claim every at, neighbors in result { @are_neighbors(at, neighbors) }

  mirror = @mirrored()
  (forward, backward) = (@frontiers(), mirror.frontiers())
  List.filled_by(@candidates.size, at => {
    ready = @predecessors(at)
    ready_after = mirror.predecessors(@candidates.size - 1 - at)
    neighbors = Neighbors {
      before: forward[ready].map(combination => combination.tally),
      after: backward[ready_after].map(combination => combination.tally),
    }

    proof frontiers_are_neighbors(
      self,
      mirror,
      at,
      Side { count: ready, frontier: forward[ready] },
      Side { count: ready_after, frontier: backward[ready_after] },
      neighbors,
    )
    neighbors
  })
}

// Counts the targets that a candidate meets along with a pair of its neighbors.
pub fn Problem.met_around(self, at: Size, before: Tally, after: Tally) -> Size {
  claim every picks: [Size] {
    if @surrounds(picks, at, before, after) { result == @met_by(picks) }
  }

  minutes = @candidates[at].minutes
  var met = 0
  for target, goal in @goals {
    invariant every picks: [Size] {
      if @surrounds(picks, at, before, after) { met == @met_among(picks, target) }
    }

    if before.earned[target] + minutes[target] + after.earned[target] >= goal { met += 1 }
  }

  met
}

// Returns the same problem with time running backward.
fn Problem.mirrored(self) -> Problem {
  claim result.mirrors(self)

  candidates =
    @candidates.reversed().map(one => Candidate { ..one, order: -one.order, day: -one.day })
  Problem { ..self, candidates }
}

pub fn Problem.score(self, tally: Tally) -> Score {
  claim every picks: [Size] {
    if @adds_up(picks, tally) { @scores(picks, result) }
  }

  @settled_score(tally, List.filled(@goals.size, true))
}

// Scores only the settled targets, which are those that no later candidate earns anything for.
fn Problem.settled_score(self, tally: Tally, is_settled: [Bool]) -> Score {
  claim result.planned == tally.planned
  claim result.met == settled_met(tally, @goals, is_settled, tally.earned.size)
  claim result.minutes == settled_minutes(tally, is_settled, tally.earned.size)

  var score = Score { met: 0, planned: tally.planned, minutes: 0 }
  for target, earned in tally.earned {
    if not is_settled[target] { continue }
    if earned >= @goals[target] { score.met += 1 }
    score.minutes += earned
  }

  score
}

// Item n of the result has the combinations of the first n candidates that are worth building on.
fn Problem.frontiers(self) -> List<List<Combination>> {
  claim result.size == @candidates.size + 1
  claim @loses_nothing(result)
  claim every count, frontier in result {
    every kept in frontier { @is_sound(kept, count) }
  }

  settled_after = @settled_after()
  nothing = Combination {
    picks: [],
    tally: Tally { earned: List.filled(@goals.size, 0), planned: 0 },
  }

  var frontiers: List<List<Combination>> = [[nothing]]
  for at in 0..@candidates.size {
    // Each frontier so far has a match for every combination that was left out of it.
    invariant @loses_nothing(frontiers)
    invariant every count, done in frontiers {
      every kept in done { @is_sound(kept, count) }
    }

    is_settled = settled_after.map(last => last <= at)
    prove @are_settled(is_settled, at + 1)
    ready = @predecessors(at)
    var frontier = frontiers[at]
    for done, base in frontiers[ready] {
      // The new frontier has a match for each way without this candidate, and each way with it.
      invariant every kept in frontiers[at] { @has_match(frontier, kept.picks, at + 1) }
      invariant every earlier in 0..done {
        @has_match(frontier, frontiers[ready][earlier].picks + [at], at + 1)
      }

      invariant every kept in frontier { @is_sound(kept, at + 1) }

      newcomer = @extended(base, at)
      spec entrants = frontier + [newcomer]
      prove every entrant in entrants { @is_sound(entrant, at + 1) }
      @admit(edit frontier, newcomer, is_settled)
      proof pruning_keeps_matches(self, entrants, frontier, is_settled, at + 1)
      proof frontier_matches_itself(self, entrants, at + 1)

      prove @has_match(entrants, entrants[entrants.size - 1].picks, at + 1)
    }

    prove every rival: [Size] {
      if @is_among_first(rival, at + 1) { @has_match(frontier, rival, at + 1) }
    } by {
      next_frontier_loses_nothing(self, frontiers, frontier, at, ready, rival)
    }

    frontiers.push(frontier)
  }

  frontiers
}

// Returns the position of the last candidate that earns for each target, or -1 if none does.
fn Problem.settled_after(self) -> List<Int> {
  List.filled_by(@goals.size, target => {
    @candidates.find_last_where(candidate => candidate.minutes[target] > 0) else -1
  })
}

fn Problem.may_follow(self, earlier: Candidate, later: Candidate) -> Bool {
  earlier.order < later.order and later.day - earlier.day >= @days_apart
}

// Counts the candidates that this one may follow, which are the first ones.
fn Problem.predecessors(self, at: Size) -> Size {
  require at < @candidates.size
  claim result <= at
  claim every other, candidate in @candidates {
    @are_apart(candidate, @candidates[at]) == (other < result)
  }

  var count = at
  while count > 0 and not @may_follow(@candidates[count - 1], @candidates[at]) { count -= 1 }
  count
}

fn Problem.extended(self, base: Combination, at: Size) -> Combination {
  claim result.picks == base.picks + [at]
  claim if @adds_up(base.picks, base.tally) { @adds_up(result.picks, result.tally) }

  candidate = @candidates[at]
  earned: List<Size> = List.filled_by(
    @goals.size,
    target => min(base.tally.earned[target] + candidate.minutes[target], @goals[target]),
  )
  planned = base.tally.planned + if candidate.is_planned { 1 } else { 0 }
  Combination { picks: base.picks + [at], tally: Tally { earned, planned } }
}

// A tie keeps the combination that's already there, whose last visit is the earlier one.
fn Problem.admit(
  self,
  edit frontier: List<Combination>,
  take newcomer: Combination,
  is_settled: [Bool],
) {
  spec entrants = old frontier + [old newcomer]
  claim every kept in frontier { entrants.has(kept) }
  claim every entrant in entrants {
    any kept in frontier {
      kept == entrant or @dominates(kept.tally, entrant.tally, is_settled)
    }
  }

  if frontier.any(kept => @outdoes(kept.tally, newcomer.tally, is_settled)) { return }
  frontier.retain(kept => not @outdoes(newcomer.tally, kept.tally, is_settled))
  frontier.push(newcomer)
}

// Says that `a` will score at least as well as `b`, whichever later visits are added to both.
// Settled targets are compared in total, so that past seasons don't multiply the combinations.
fn Problem.outdoes(self, a: Tally, b: Tally, is_settled: [Bool]) -> Bool {
  require a.earned.size == b.earned.size == is_settled.size == @goals.size
  claim if result { @dominates(a, b, is_settled) }

  for target in 0..@goals.size {
    if not is_settled[target] and a.earned[target] < b.earned[target] { return false }
  }

  @settled_score(a, is_settled).is_at_least(@settled_score(b, is_settled))
}

// Chooses the combination of a square's visits that meets the most targets.
//
// Taking the earliest or the longest visit can block a better pair, so this is an exact search. One
// pass of it (frontiers.stet) takes the visits one at a time, and keeps only the combinations that
// no other one outdoes. A "best way" is any combination that meets the most targets in the fewest
// planned visits. The "best" combination is a best way that also earns the most minutes.
//
// There are four questions to ask of a Problem. The last three are answered in neighbors.stet.
//
// - `best` goes forward, and gives the best combination. That's a square's progress.
// - `prospects` goes backward, and gives the best score and what can be earned after each visit.
//   The rota uses it for the most that a square can reach, and to look ahead for its trips.
// - `ways` finds the prospects, and then goes forward only along the best ways. It gives the best
//   combination, and what can be earned on both sides of each visit. The outlook uses it, and so
//   does the rota where it can't look ahead.
// - `made_before` goes forward with no planned visits, and gives what's already earned before each
//   visit. With the prospects, that tells the rota which trip to take next.

import ./protocol { Length }
import ./sketch { Sketch }

part frontiers, neighbors, proofs/choice, proofs/neighbors

// A visit that could be chosen, with what it earns for each target. A planned one has yet to be
// made. Two with the same `order` are versions of one visit, so at most one of them is chosen.
pub data Candidate { order: Int, day: Int, minutes: List<Size>, is_planned: Bool = false }

// `goals` has the minutes that each target needs.
pub data Problem { candidates: List<Candidate>, goals: List<Length>, days_apart: Size }
  where every candidate in candidates { candidate.minutes.size == goals.size },
    every at in 1..candidates.size {
      candidates[at - 1].order <= candidates[at].order
        and candidates[at - 1].day <= candidates[at].day
    }

// `earned` has the minutes for each target, which stop at its goal. `planned` counts visits.
pub data Tally { earned: List<Size>, planned: Size }

// `picks` has positions among the candidates.
pub data Combination { picks: List<Size>, tally: Tally }

// More targets met is better, then fewer planned visits, and then more minutes.
pub data Score { met: Size, planned: Size, minutes: Size }

pub fn Score.is_at_least(self, other: Score) -> Bool {
  (@met, -@planned, @minutes) >= (other.met, -other.planned, other.minutes)
}

// Says that every two of the picks are different visits, at least the required days apart.
pub spec fn Problem.allows(self, picks: [Size]) -> Bool {
  (every pick in picks { pick < @candidates.size }) and every later in 0..picks.size {
    every earlier in 0..later {
      @are_apart(@candidates[picks[earlier]], @candidates[picks[later]])
    }
  }
}

pub spec fn Problem.are_apart(self, earlier: Candidate, later: Candidate) -> Bool {
  earlier.order < later.order and earlier.day + @days_apart <= later.day
}

pub spec fn Problem.total(self, picks: [Size], target: Int) -> Int {
  claim result >= 0

  picks.sum(pick => @minutes_of(pick, target))
}

pub spec fn Problem.minutes_of(self, pick: Int, target: Int) -> Int {
  candidate = @candidates.get(pick) else return 0
  candidate.minutes.get(target) else 0
}

pub spec fn Problem.planned_in(self, picks: [Size]) -> Int {
  picks.count(pick => pick < @candidates.size and @candidates[pick].is_planned)
}

// Says that the tally is just what the picks earn.
pub spec fn Problem.adds_up(self, picks: [Size], tally: Tally) -> Bool {
  tally.planned == @planned_in(picks)
    and tally.earned.size == @goals.size
    and every target, goal in @goals { tally.earned[target] == min(@total(picks, target), goal) }
}

pub spec fn Problem.met_by(self, picks: [Size]) -> Int {
  range_list(0, @goals.size).count(target => @meets(picks, target))
}

pub spec fn Problem.minutes_by(self, picks: [Size]) -> Int {
  range_list(0, @goals.size).sum(target => @earned_by(picks, target))
}

pub spec fn Problem.meets(self, picks: [Size], target: Int) -> Bool {
  @goals.get(target) is some(goal) and @total(picks, target) >= goal
}

pub spec fn Problem.earned_by(self, picks: [Size], target: Int) -> Int {
  min(@total(picks, target), @goals.get(target) else 0)
}

pub spec fn Problem.is_as_good(self, a: [Size], b: [Size]) -> Bool {
  if @met_by(a) != @met_by(b) { return @met_by(a) > @met_by(b) }
  if @planned_in(a) != @planned_in(b) { return @planned_in(a) < @planned_in(b) }
  @minutes_by(a) >= @minutes_by(b)
}

pub spec fn Problem.scores(self, picks: [Size], score: Score) -> Bool {
  score.met == @met_by(picks)
    and score.planned == @planned_in(picks)
    and score.minutes == @minutes_by(picks)
}

pub spec fn Problem.is_best(self, picks: [Size]) -> Bool {
  @allows(picks) and every rival: [Size] {
    if @allows(rival) { @is_as_good(picks, rival) }
  }
}

// Says that no combination meets more targets, or as many with fewer planned visits.
pub spec fn Problem.is_a_best_way(self, picks: [Size]) -> Bool {
  opaque
  @allows(picks) and every rival: [Size] {
    if @allows(rival) {
      @met_by(rival) < @met_by(picks)
        or (@met_by(rival) == @met_by(picks) and @planned_in(rival) >= @planned_in(picks))
    }
  }
}

pub spec fn Problem.is_best_score(self, best: Score) -> Bool {
  any picks: [Size] { @is_a_best_way(picks) and @scores(picks, best) }
}

pub fn Problem.best(self) -> Combination {
  claim @is_best(result.picks) and @adds_up(result.picks, result.tally)

  frontiers = @frontiers(:all)
  finalists = frontiers[@candidates.size]
  prove every rival: [Size] {
    if @allows(rival) { @has_one_as_good(finalists, rival) }
  } by {
    some_finalist_is_as_good(self, finalists, :all, rival)
  }

  @winner(finalists)
}

// Returns the first that no other does better than.
fn Problem.winner(self, finalists: [Kept]) -> Combination {
  proved require @are_sound(finalists, @candidates.size)
  claim @is_sound(result, @candidates.size)
  claim every rival: [Size] {
    if @has_one_as_good(finalists, rival) { @is_as_good(result.picks, rival) }
  }

  var winner = 0
  for at, finalist in finalists {
    leader = @score(finalists[winner].tally)
    if not leader.is_at_least(@score(finalist.tally)) { winner = at }
  }

  finalists[winner]
}

pub fn Problem.score(self, tally: Tally) -> Score {
  claim every picks: [Size] {
    if @adds_up(picks, tally) { @scores(picks, result) }
  }

  @settled_score(tally, List.filled(@goals.size, true))
}

// Scores only the settled targets, which are those that no later candidate earns anything for.
fn Problem.settled_score(self, tally: Tally, is_settled: [Bool]) -> Score {
  claim result.planned == tally.planned
  claim result.met == settled_met(tally, @goals, is_settled, tally.earned.size)
  claim result.minutes == settled_minutes(tally, is_settled, tally.earned.size)

  var score = Score { met: 0, planned: tally.planned, minutes: 0 }
  for target, earned in tally.earned {
    if not is_settled[target] { continue }
    if earned >= @goals[target] { score.met += 1 }
    score.minutes += earned
  }

  score
}

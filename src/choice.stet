// Chooses the combination of a square's visits that meets the most targets.
//
// Taking the earliest or the longest visit can block a better pair, so this is an exact search. It
// goes through the visits in order, and keeps only the combinations that no other one outdoes.

import ./protocol { Length }

// A visit that could be chosen, with what it earns for each target. A planned one has yet to be
// made. Two with the same `order` are versions of one visit, so at most one of them is chosen.
pub data Candidate { order: Int, day: Int, minutes: List<Size>, is_planned: Bool = false }

// `goals` has the minutes that each target needs.
pub data Problem { candidates: List<Candidate>, goals: List<Length>, days_apart: Size }
  where every candidate in candidates { candidate.minutes.size == goals.size },
    every at in 1..candidates.size {
      candidates[at - 1].order <= candidates[at].order
        and candidates[at - 1].day <= candidates[at].day
    }

// `earned` has the minutes for each target, which stop at its goal. `planned` counts visits.
pub data Tally { earned: List<Size>, planned: Size }

// `picks` has positions among the candidates.
pub data Combination { picks: List<Size>, tally: Tally }

// What can be earned by visits that are far enough before a candidate, and far enough after it.
pub data Neighbors { before: List<Tally>, after: List<Tally> }

// More targets met is better, then fewer planned visits, and then more minutes.
pub data Score { met: Size, planned: Size, minutes: Size }

pub fn Score.is_at_least(self, other: Score) -> Bool {
  (@met, -@planned, @minutes) >= (other.met, -other.planned, other.minutes)
}

// Says that every two of the picks are different visits, at least the required days apart.
pub spec fn Problem.allows(self, picks: [Size]) -> Bool {
  (every pick in picks { pick < @candidates.size }) and every later in 0..picks.size {
    every earlier in 0..later {
      @are_apart(@candidates[picks[earlier]], @candidates[picks[later]])
    }
  }
}

pub spec fn Problem.are_apart(self, earlier: Candidate, later: Candidate) -> Bool {
  earlier.order < later.order and earlier.day + @days_apart <= later.day
}

pub spec fn Problem.total(self, picks: [Size], target: Int) -> Int {
  claim result >= 0

  picks.sum(pick => @minutes_of(pick, target))
}

pub spec fn Problem.minutes_of(self, pick: Int, target: Int) -> Int {
  candidate = @candidates.get(pick) else return 0
  candidate.minutes.get(target) else 0
}

pub spec fn Problem.planned_in(self, picks: [Size]) -> Int {
  picks.count(pick => pick < @candidates.size and @candidates[pick].is_planned)
}

// Says that the tally is just what the picks earn.
pub spec fn Problem.adds_up(self, picks: [Size], tally: Tally) -> Bool {
  tally.planned == @planned_in(picks)
    and tally.earned.size == @goals.size
    and every target, goal in @goals { tally.earned[target] == min(@total(picks, target), goal) }
}

spec fn Problem.is_sound(self, combination: Combination, count: Int) -> Bool {
  @allows(combination.picks)
    and @adds_up(combination.picks, combination.tally)
    and every pick in combination.picks { pick < count }
}

pub fn Problem.best(self) -> Combination {
  claim @allows(result.picks) and @adds_up(result.picks, result.tally)

  finalists = @frontiers().pop() else panic("there's always a first frontier")
  var winner = 0
  for at, finalist in finalists {
    if not @score(finalists[winner].tally).is_at_least(@score(finalist.tally)) { winner = at }
  }

  finalists[winner]
}

// Returns each candidate's neighbors. For any combination that holds the candidate, some pair of a
// `before` and an `after` does as well with it.
pub fn Problem.neighbors(self) -> List<Neighbors> {
  mirror = @mirrored()
  (forward, backward) = (@frontiers(), mirror.frontiers())
  List.filled_by(@candidates.size, at => Neighbors {
    before: forward[@predecessors(at)].map(combination => combination.tally),
    after: backward[mirror.predecessors(@candidates.size - 1 - at)].map(
      combination => combination.tally
    ),
  })
}

// Returns the same problem with time running backward.
fn Problem.mirrored(self) -> Problem {
  candidates =
    @candidates.reversed().map(one => Candidate { ..one, order: -one.order, day: -one.day })
  Problem { ..self, candidates }
}

pub fn Problem.score(self, tally: Tally) -> Score {
  @settled_score(tally, List.filled(@goals.size, true))
}

// Scores only the settled targets, which are those that no later candidate earns anything for.
fn Problem.settled_score(self, tally: Tally, is_settled: [Bool]) -> Score {
  var score = Score { met: 0, planned: tally.planned, minutes: 0 }
  for target, earned in tally.earned {
    if not is_settled[target] { continue }
    if earned >= @goals[target] { score.met += 1 }
    score.minutes += earned
  }

  score
}

// Item n of the result has the combinations of the first n candidates that are worth building on.
fn Problem.frontiers(self) -> List<List<Combination>> {
  claim result.size == @candidates.size + 1
  claim every count, frontier in result {
    every kept in frontier { @is_sound(kept, count) }
  }

  settled_after = @settled_after()
  nothing = Combination {
    picks: [],
    tally: Tally { earned: List.filled(@goals.size, 0), planned: 0 },
  }

  var frontiers: List<List<Combination>> = [[nothing]]
  for at in 0..@candidates.size {
    invariant frontiers.size == at + 1
    invariant every count, done in frontiers {
      every kept in done { @is_sound(kept, count) }
    }

    is_settled = settled_after.map(last => last <= at)
    var frontier = frontiers[at]
    for base in frontiers[@predecessors(at)] {
      invariant every kept in frontier { @is_sound(kept, at + 1) }

      @admit(edit frontier, @extended(base, at), is_settled)
    }

    frontiers.push(frontier)
  }

  frontiers
}

// Returns the position of the last candidate that earns for each target, or -1 if none does.
fn Problem.settled_after(self) -> List<Int> {
  List.filled_by(@goals.size, target => {
    @candidates.find_last_where(candidate => candidate.minutes[target] > 0) else -1
  })
}

fn Problem.may_follow(self, earlier: Candidate, later: Candidate) -> Bool {
  earlier.order < later.order and later.day - earlier.day >= @days_apart
}

// Counts the candidates that this one may follow, which are the first ones.
fn Problem.predecessors(self, at: Size) -> Size {
  require at < @candidates.size
  claim result <= at
  claim every other, candidate in @candidates {
    @are_apart(candidate, @candidates[at]) == (other < result)
  }

  var count = at
  while count > 0 and not @may_follow(@candidates[count - 1], @candidates[at]) { count -= 1 }
  count
}

fn Problem.extended(self, base: Combination, at: Size) -> Combination {
  claim result.picks == base.picks + [at]
  claim if @adds_up(base.picks, base.tally) { @adds_up(result.picks, result.tally) }

  candidate = @candidates[at]
  earned: List<Size> = List.filled_by(
    @goals.size,
    target => min(base.tally.earned[target] + candidate.minutes[target], @goals[target]),
  )
  planned = base.tally.planned + if candidate.is_planned { 1 } else { 0 }
  Combination { picks: base.picks + [at], tally: Tally { earned, planned } }
}

// A tie keeps the combination that's already there, whose last visit is the earlier one.
fn Problem.admit(
  self,
  edit frontier: List<Combination>,
  take newcomer: Combination,
  is_settled: [Bool],
) {
  if frontier.any(kept => @outdoes(kept.tally, newcomer.tally, is_settled)) { return }
  frontier.retain(kept => not @outdoes(newcomer.tally, kept.tally, is_settled))
  frontier.push(newcomer)
}

// Says that `a` will score at least as well as `b`, whichever later visits are added to both.
// Settled targets are compared in total, so that past seasons don't multiply the combinations.
fn Problem.outdoes(self, a: Tally, b: Tally, is_settled: [Bool]) -> Bool {
  for target in 0..@goals.size {
    if not is_settled[target] and a.earned[target] < b.earned[target] { return false }
  }

  @settled_score(a, is_settled).is_at_least(@settled_score(b, is_settled))
}

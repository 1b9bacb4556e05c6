import random

fn problem_of(goals: List<Length>, days_apart: Size, visits: [(Int, List<Size>)]) -> Problem {
  candidates = List.filled_by(visits.size, order => Candidate {
    order,
    day: visits[order].0,
    minutes: visits[order].1,
  })

  Problem { candidates, goals, days_apart }
}

test "visits exactly the required days apart add up, and closer ones don't" {
  expect problem_of([60], 7, [(0, [30]), (7, [40])]).best().picks == [0, 1]
  expect problem_of([60], 7, [(0, [30]), (6, [40])]).best().picks == [1]
}

test "the longest visit is passed over if it blocks a pair that meets the target" {
  expect problem_of([60], 7, [(0, [30]), (4, [59]), (8, [30])]).best().picks == [0, 2]
}

test "a target that's met is worth more than any number of minutes" {
  expect problem_of([600, 10], 7, [(0, [599, 0]), (1, [0, 10])]).best().picks == [1]
}

test "two visits of one day are both chosen only if no days are required between them" {
  expect problem_of([60, 60], 0, [(3, [60, 0]), (3, [0, 60])]).best().picks == [0, 1]
  expect problem_of([60, 60], 1, [(3, [60, 0]), (3, [0, 60])]).best().picks == [0]
}

test "a visit after the target is met isn't chosen" {
  expect problem_of([60], 7, [(0, [90]), (20, [120])]).best().picks == [0]
}

expect problem_of([60], 7, []).best().tally.earned == [0]

test "a visit is planned only if it meets another target" {
  made = Candidate { order: 0, day: 0, minutes: [20] }
  planned = Candidate { order: 1, day: 9, minutes: [40], is_planned: true }
  (goal, picks) = each((20, 1), (60, 2), (61, 1))
  expect Problem { candidates: [made, planned], goals: [goal], days_apart: 7 }.best().picks.size
    == picks
}

test "two versions of one visit don't add up" {
  so_far = Candidate { order: 0, day: 0, minutes: [20] }
  whole = Candidate { ..so_far, minutes: [40], is_planned: true }
  expect Problem { candidates: [so_far, whole], goals: [60], days_apart: 0 }.best().picks == [0]
}

fn tallies(frontier: Frontier) -> List<Tally> { frontier.map(kept => kept.tally) }

test "a candidate's neighbors leave out the visits that are too close to it" {
  problem = problem_of([99], 5, [(0, [1]), (4, [2]), (5, [4]), (9, [32]), (10, [16])])
  neighbors = problem.ways().neighbors[2]
  expect tallies(neighbors.before) == [Tally { earned: [1], planned: 0 }]
  expect tallies(neighbors.after) == [Tally { earned: [16], planned: 0 }]
}

type Few = Int where 0 <= it <= 4
type Drawn { days_later: Few, minutes: [Few; 3] }
type Draws = List<Drawn> where it.size <= 9

// Returns the targets met and the minutes earned, or none if two of the picks are too close.
fn plain_score(problem: Problem, picks: [Size]) -> (Int, Int)? {
  picked = picks.map(at => copy problem.candidates[at])
  for at, later in picked {
    if picked[..at].any(earlier => later.day - earlier.day < problem.days_apart) { return none }
  }

  var met = 0, minutes = 0
  for target, goal in problem.goals {
    total = picked.sum(candidate => candidate.minutes[target])
    if total >= goal { met += 1 }
    minutes += min(total, goal)
  }

  (met, minutes)
}

test "the search agrees with trying every subset" (draws: Draws, goals: [Few; 3], days_apart: Few) {
  var visits = List<(Int, List<Size>)>(), day = 0, subsets: List<List<Size>> = [[]]
  for at, drawn in draws {
    day += drawn.days_later
    visits.push((day, drawn.minutes.map(minutes => Size(minutes))))
    subsets.append(subsets.map(subset => subset + [at]))
  }

  problem = problem_of(goals.map(goal => Length(2 * goal + 1)), days_apart, visits)
  expect plain_score(problem, problem.best().picks)
    == subsets.filter_map(subset => plain_score(problem, subset)).max()
}

// A busy problem, in which the same few visits keep coming round, so that many combinations tie.
// Goals of up to 12 units are sometimes long enough for a minute's difference to be a small one.
fn drawn_problem(seed: u32) -> Problem {
  var rng = random.new(u64(seed)), candidates = List<Candidate>(), day = 0
  (unit, target_count) = ([1, 50][rng.below(2)], [1, 2, 3, 4, 5, 70][rng.below(6)])
  kinds = List.filled_by(1 + rng.below(6), _ => {
    List.filled_by(target_count, _ => {
      Size(if rng.below(2) == 0 { 0 } else { unit * rng.below(6) + rng.below(2) })
    })
  })

  (count, now) = (rng.below(16), rng.below(8))
  for order in 0..count {
    day += rng.below(3)
    for is_planned in [false, true] {
      if (is_planned == (order >= now)) == (rng.below(8) == 0) { continue }
      candidates.push(Candidate { order, day, minutes: kinds[rng.below(kinds.size)], is_planned })
    }
  }

  goals = List.filled_by(target_count, _ => Length(unit * (1 + rng.below(12))))
  Problem { candidates, goals, days_apart: rng.below(4) }
}

// The search with no short cuts. Which of several equal ways it keeps decides what's reported.
fn Problem.plain_frontiers(self) -> List<List<Combination>> {
  nothing = Tally { earned: List.filled(@goals.size, 0), planned: 0 }
  var frontiers: List<List<Combination>> = [[Combination { picks: [], tally: nothing }]]
  for at in 0..@candidates.size {
    is_settled = @settled_after().map(last => last <= at)
    var frontier = frontiers[at]
    for base in frontiers[@predecessors(at)] {
      newcomer = @extended(base, at)
      if frontier.any(kept => @outdoes(kept.tally, newcomer.tally, is_settled)) { continue }
      frontier.retain(kept => not @outdoes(newcomer.tally, kept.tally, is_settled))
      frontier.push(newcomer)
    }

    frontiers.push(frontier)
  }

  frontiers
}

fn Problem.plain_best(self) -> Combination {
  @plain_frontiers()[@candidates.size].min_by(finalist => {
    score = @score(finalist.tally)
    (-score.met, score.planned, -score.minutes)
  }) else panic("a frontier is never empty")
}

test "of several best combinations, the search gives the one that a plain search does" (seed: u32) {
  problem = drawn_problem(seed)
  expect problem.best() == problem.plain_best() == problem.ways().best
}

// Lists the pairs with which the candidate meets as many targets as `best`, in as many visits.
fn Problem.tying(
  self,
  at: Size,
  before: [Tally],
  after: [Tally],
  best: Score,
) -> List<(Tally, Tally)> {
  visit = @candidates[at]
  before.flat_map(one => after.map(other => (copy one, copy other))).filter(((one, other)) => {
    are_met = List.filled_by(@goals.size, target => {
      one.earned[target] + visit.minutes[target] + other.earned[target] >= @goals[target]
    })

    are_met.count(is_met => is_met) == best.met
      and one.planned + Int(visit.is_planned) + other.planned == best.planned
  })
}

test "each candidate is on the ways that a plain search finds, in the same order" (seed: u32) {
  problem = drawn_problem(seed)
  mirror = problem.mirrored()
  (forward, backward) = (problem.plain_frontiers(), mirror.plain_frontiers())
  best = problem.score(problem.plain_best().tally)
  expect problem.prospects().best == best
  for at, neighbors in problem.ways().neighbors {
    before = forward[problem.predecessors(at)].map(one => one.tally)
    after = backward[mirror.predecessors(problem.candidates.size - 1 - at)].map(one => one.tally)
    expect problem.tying(at, tallies(neighbors.before), tallies(neighbors.after), best)
      == problem.tying(at, before, after, best)
  }
}

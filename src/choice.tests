fn problem_of(goals: List<Length>, days_apart: Size, visits: [(Int, List<Size>)]) -> Problem {
  candidates = List.filled_by(visits.size, order => Candidate {
    order,
    day: visits[order].0,
    minutes: visits[order].1,
  })

  Problem { candidates, goals, days_apart }
}

test "visits exactly the required days apart add up, and closer ones don't" {
  expect problem_of([60], 7, [(0, [30]), (7, [40])]).best().picks == [0, 1]
  expect problem_of([60], 7, [(0, [30]), (6, [40])]).best().picks == [1]
}

test "the longest visit is passed over if it blocks a pair that meets the target" {
  expect problem_of([60], 7, [(0, [30]), (4, [59]), (8, [30])]).best().picks == [0, 2]
}

test "a target that's met is worth more than any number of minutes" {
  expect problem_of([600, 10], 7, [(0, [599, 0]), (1, [0, 10])]).best().picks == [1]
}

test "two visits of one day are both chosen only if no days are required between them" {
  expect problem_of([60, 60], 0, [(3, [60, 0]), (3, [0, 60])]).best().picks == [0, 1]
  expect problem_of([60, 60], 1, [(3, [60, 0]), (3, [0, 60])]).best().picks == [0]
}

test "a visit after the target is met isn't chosen" {
  expect problem_of([60], 7, [(0, [90]), (20, [120])]).best().picks == [0]
}

expect problem_of([60], 7, []).best().tally.earned == [0]

test "a visit is planned only if it meets another target" {
  made = Candidate { order: 0, day: 0, minutes: [20] }
  planned = Candidate { order: 1, day: 9, minutes: [40], is_planned: true }
  (goal, picks) = each((20, 1), (60, 2), (61, 1))
  expect Problem { candidates: [made, planned], goals: [goal], days_apart: 7 }.best().picks.size
    == picks
}

test "two versions of one visit don't add up" {
  so_far = Candidate { order: 0, day: 0, minutes: [20] }
  whole = Candidate { ..so_far, minutes: [40], is_planned: true }
  expect Problem { candidates: [so_far, whole], goals: [60], days_apart: 0 }.best().picks == [0]
}

test "a candidate's neighbors leave out the visits that are too close to it" {
  problem = problem_of([99], 5, [(0, [1]), (4, [2]), (5, [4]), (9, [32]), (10, [16])])
  expect problem.neighbors()[2] == Neighbors {
    before: [Tally { earned: [1], planned: 0 }],
    after: [Tally { earned: [16], planned: 0 }],
  }
}

type Few = Int where 0 <= it <= 4
type Drawn { days_later: Few, minutes: [Few; 3] }
type Draws = List<Drawn> where it.size <= 9

// Returns the targets met and the minutes earned, or none if two of the picks are too close.
fn plain_score(problem: Problem, picks: [Size]) -> (Int, Int)? {
  picked = picks.map(at => copy problem.candidates[at])
  for at, later in picked {
    if picked[..at].any(earlier => later.day - earlier.day < problem.days_apart) { return none }
  }

  var met = 0, minutes = 0
  for target, goal in problem.goals {
    total = picked.sum(candidate => candidate.minutes[target])
    if total >= goal { met += 1 }
    minutes += min(total, goal)
  }

  (met, minutes)
}

test "the search agrees with trying every subset" (draws: Draws, goals: [Few; 3], days_apart: Few) {
  var visits = List<(Int, List<Size>)>(), day = 0, subsets: List<List<Size>> = [[]]
  for at, drawn in draws {
    day += drawn.days_later
    visits.push((day, drawn.minutes.map(minutes => Size(minutes))))
    subsets.append(subsets.map(subset => subset + [at]))
  }

  problem = problem_of(goals.map(goal => Length(2 * goal + 1)), days_apart, visits)
  expect plain_score(problem, problem.best().picks)
    == subsets.filter_map(subset => plain_score(problem, subset)).max()
}

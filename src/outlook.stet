// When a volunteer could still complete a square.
//
// The search is run again as if the square were watched in every fair minute from now on. It may
// give up a visit that's chosen today, if that one blocks the only dates left for another target.

import time { Date }
import ./choice { Candidate, Neighbors, Problem, Score }
import ./survey { Square, Survey }
import ./times { Minute, Times, last_minute }

part proofs/outlook

// Watch for `minutes` within `hours`, for the target at this position in the protocol.
pub data Need { target: Size, minutes: Size, hours: Times }

// One visit that a volunteer could make.
pub data Opening { date: Date, needs: List<Need> }

pub data Outlook {
  // The most targets that the square can end up meeting.
  reachable: Size,
  // One way to meet that many in the fewest further visits.
  plan: List<Opening>,
  // Every visit that belongs to some such way, with the least that it would have to earn.
  openings: List<Opening>,
}

// Says that `later` could be all the fair watching that the square ends up with: it has just what
// was watched before now, and any minutes from now on that aren't in bad weather.
pub spec fn is_possible(later: Times, square: Square, now: Minute) -> Bool {
  every minute: Int {
    if minute < now {
      later.has(minute) == (square.was_watched(minute) and not square.bad_weather.has(minute))
    } else {
      not (later.has(minute) and square.bad_weather.has(minute))
    }
  }
}

// Counts the picked sessions in which someone has yet to watch.
pub spec fn further_visits(picks: [Size], later: Times, square: Square, now: Minute) -> Int {
  picks.count(order => square.survey.earns_from(now, later, order))
}

// Says that whatever is watched from now on, no choice of sessions meets more targets than this, or
// as many with fewer further visits.
pub spec fn cannot_be_beaten(targets: Int, visits: Int, square: Square, now: Minute) -> Bool {
  opaque
  every later: Times {
    every picks: [Size] {
      if is_possible(later, square, now) and square.survey.allows(picks) {
        met = square.survey.met_by(picks, later)
        met < targets or (met == targets and further_visits(picks, later, square, now) >= visits)
      }
    }
  }
}

pub fn Outlook.of(square: Square, now: Minute) -> Outlook {
  claim cannot_be_beaten(result.reachable, result.plan.size, square, now)

  forecast = Forecast(square, now)
  best = forecast.problem.best()
  score = forecast.problem.score(best.tally)
  proof best_cannot_be_beaten(forecast, best.picks)
  if score.planned == 0 {
    return Outlook { reachable: score.met, plan: [], openings: [] }
  }

  var openings = List<Opening>()
  for at, neighbors in forecast.problem.neighbors() {
    candidate = forecast.problem.candidates[at]
    if not candidate.is_planned { continue }
    if forecast.lightest_opening(candidate, neighbors, score) is some(opening) {
      openings.push(opening)
    }
  }

  Outlook { reachable: score.met, plan: forecast.plan(best.picks), openings }
}

// `hoped` is what will have been watched if no remaining minute is missed.
type Forecast {
  square: read Square,
  now: Minute,
  watched: Times,
  remaining: Times,
  hoped: Times,
  problem: Problem,
}

fn Forecast.new(square: Square, now: Minute) -> Forecast {
  claim identical(result.square, square) and result.now == now and result.is_faithful()

  survey = square.survey
  watched = square.watched_before(now)
  remaining = Times.between(now, last_minute).without(square.bad_weather)
  hoped = watched.union(remaining)
  (so_far, at_best) = (survey.problem(watched), survey.problem(hoped))

  // A session that's under way may be here twice: as it stands, and watched to its end.
  planned = at_best.candidates
    .filter(one => not survey.sessions[one.order].hours.intersection(remaining).is_empty())
    .map(one => Candidate { ..one, is_planned: true })
  candidates = worth_weighing(so_far.candidates + planned)
  Forecast { square, now, watched, remaining, hoped, problem: Problem { ..so_far, candidates } }
}

// Returns the candidates that earn something, in order.
fn worth_weighing(take candidates: List<Candidate>) -> List<Candidate> {
  claim every kept in result { (old candidates).has(kept) }
  claim every one in old candidates {
    if any earned in one.minutes { earned > 0 } { result.has(one) }
  }

  candidates.retain(candidate => candidate.minutes.any(earned => earned > 0))
  candidates.sort_by(candidate => candidate.order)
  candidates
}

// Returns none unless the visit, with some of its neighbors, does as well as the best combination.
fn Forecast.lightest_opening(
  self,
  visit: Candidate,
  neighbors: Neighbors,
  best: Score,
) -> Opening? {
  var ways = List<Opening>()
  for before in neighbors.before {
    for after in neighbors.after {
      if before.planned + 1 + after.planned != best.planned { continue }
      var met = 0
      for target, goal in @problem.goals {
        if before.earned[target] + visit.minutes[target] + after.earned[target] >= goal { met += 1 }
      }

      if met < best.met { continue }
      others =
        List.filled_by(visit.minutes.size, target => before.earned[target] + after.earned[target])
      ways.push(@opening(visit, @shares(visit, others)))
    }
  }

  ways.min_by(way => way.needs.sum(need => need.minutes))
}

// Cuts each planned visit down to what the rest leave for it. The last is cut first, so that the
// work is done early and there's time to make up for a washout.
fn Forecast.plan(self, picks: [Size]) -> List<Opening> {
  proved require @problem.allows(picks)
  claim result.size == @problem.planned_in(picks)

  var visits = picks.map(pick => copy @problem.candidates[pick]), plan = List<Opening>()
  for at in reverse 0..visits.size {
    invariant visits.size == picks.size and plan.size == @problem.planned_in(picks[at..])
    invariant every ahead in 0..at { visits[ahead] == @problem.candidates[picks[ahead]] }

    visit = visits[at]
    if not visit.is_planned { continue }
    others = List.filled_by(
      visit.minutes.size,
      target => visits.sum(one => one.minutes[target]) - visit.minutes[target],
    )
    shares = @shares(visit, others)
    plan.push(@opening(visit, shares))

    // A visit that's under way keeps what it has earned, however little more is asked of it.
    so_far = @square.survey.visit(visit.order, @watched).minutes()
    visits[at].minutes = List.filled_by(shares.size, target => max(shares[target], so_far[target]))
  }

  plan.reversed()
}

// Returns what the visit has to earn for each target, given what the other visits earn. That's 0
// if they meet the target without it, or can't even with it.
fn Forecast.shares(self, visit: Candidate, others: [Int]) -> List<Size> {
  List.filled_by(others.size, at => {
    target = @square.survey.rules.targets[at]
    missing = target.minutes - others[at]
    if 0 < missing <= visit.minutes[at] { max(missing, target.shortest_visit) } else { 0 }
  })
}

fn Forecast.opening(self, visit: Candidate, shares: [Size]) -> Opening {
  session = @square.survey.sessions[visit.order]
  var needs = List<Need>()
  for target, hours in session.target_hours {
    minutes = shares[target] - hours.intersection(@watched).minutes()
    if minutes > 0 {
      needs.push(Need { target, minutes, hours: hours.intersection(@remaining) })
    }
  }

  Opening { date: session.date, needs }
}

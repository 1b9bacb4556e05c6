// When a volunteer could still complete a square.
//
// The search is run again as if the square were watched in every fair minute from now on. It may
// give up a visit that's chosen today, if that one blocks the only dates left for another target.

import time { Date }
import ./choice { Candidate, Neighbors, Problem, Score }
import ./survey { Square }
import ./times { Minute, Times, last_minute }

// Watch for `minutes` within `hours`, for the target at this position in the protocol.
pub data Need { target: Size, minutes: Size, hours: Times }

// One visit that a volunteer could make.
pub data Opening { date: Date, needs: List<Need> }

pub data Outlook {
  // The most targets that the square can end up meeting.
  reachable: Size,
  // One way to meet that many in the fewest further visits.
  plan: List<Opening>,
  // Every visit that belongs to some such way, with the least that it would have to earn.
  openings: List<Opening>,
}

pub fn Outlook.of(square: Square, now: Minute) -> Outlook {
  forecast = Forecast(square, now)
  best = forecast.problem.best()
  score = forecast.problem.score(best.tally)
  if score.planned == 0 {
    return Outlook { reachable: score.met, plan: [], openings: [] }
  }

  var openings = List<Opening>()
  for at, neighbors in forecast.problem.neighbors() {
    candidate = forecast.problem.candidates[at]
    if not candidate.is_planned { continue }
    if forecast.lightest_opening(candidate, neighbors, score) is some(opening) {
      openings.push(opening)
    }
  }

  Outlook { reachable: score.met, plan: forecast.plan(best.picks), openings }
}

type Forecast { square: read Square, watched: Times, remaining: Times, problem: Problem }

fn Forecast.new(square: Square, now: Minute) -> Forecast {
  survey = square.survey
  watched = square.watched_before(now)
  remaining = Times.between(now, last_minute).without(square.bad_weather)
  so_far = survey.problem(watched)

  // A session that's under way may be here twice: as it stands, and watched to its end.
  var candidates = so_far.candidates
  for candidate in survey.problem(watched.union(remaining)).candidates {
    if not survey.sessions[candidate.order].hours.intersection(remaining).is_empty() {
      candidates.push(Candidate { ..candidate, is_planned: true })
    }
  }

  candidates.retain(candidate => candidate.minutes.any(earned => earned > 0))
  candidates.sort_by(candidate => candidate.order)
  Forecast { square, watched, remaining, problem: Problem { ..so_far, candidates } }
}

// Returns none unless the visit, with some of its neighbors, does as well as the best combination.
fn Forecast.lightest_opening(
  self,
  visit: Candidate,
  neighbors: Neighbors,
  best: Score,
) -> Opening? {
  var ways = List<Opening>()
  for before in neighbors.before {
    for after in neighbors.after {
      if before.planned + 1 + after.planned != best.planned { continue }
      var met = 0
      for target, goal in @problem.goals {
        if before.earned[target] + visit.minutes[target] + after.earned[target] >= goal { met += 1 }
      }

      if met < best.met { continue }
      others =
        List.filled_by(visit.minutes.size, target => before.earned[target] + after.earned[target])
      ways.push(@opening(visit, @shares(visit, others)))
    }
  }

  ways.min_by(way => way.needs.sum(need => need.minutes))
}

// Cuts each planned visit down to what the rest leave for it. The last is cut first, so that the
// work is done early and there's time to make up for a washout.
fn Forecast.plan(self, picks: [Size]) -> List<Opening> {
  var visits = picks.map(pick => copy @problem.candidates[pick]), plan = List<Opening>()
  for at in reverse 0..visits.size {
    visit = visits[at]
    if not visit.is_planned { continue }
    others = List.filled_by(
      visit.minutes.size,
      target => visits.sum(one => one.minutes[target]) - visit.minutes[target],
    )
    shares = @shares(visit, others)
    plan.push(@opening(visit, shares))

    // A visit that's under way keeps what it has earned, however little more is asked of it.
    so_far = @square.survey.visit(visit.order, @watched).minutes()
    visits[at].minutes = List.filled_by(shares.size, target => max(shares[target], so_far[target]))
  }

  plan.reversed()
}

// Returns what the visit has to earn for each target, given what the other visits earn. That's 0
// if they meet the target without it, or can't even with it.
fn Forecast.shares(self, visit: Candidate, others: [Int]) -> List<Size> {
  List.filled_by(others.size, at => {
    target = @square.survey.rules.targets[at]
    missing = target.minutes - others[at]
    if 0 < missing <= visit.minutes[at] { max(missing, target.shortest_visit) } else { 0 }
  })
}

fn Forecast.opening(self, visit: Candidate, shares: [Size]) -> Opening {
  session = @square.survey.sessions[visit.order]
  var needs = List<Need>()
  for target, hours in session.target_hours {
    minutes = shares[target] - hours.intersection(@watched).minutes()
    if minutes > 0 {
      needs.push(Need { target, minutes, hours: hours.intersection(@remaining) })
    }
  }

  Opening { date: session.date, needs }
}

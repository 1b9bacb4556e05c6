// Poses a square's future as a problem for the search, and turns a planned visit in its answer into
// what a volunteer is asked for. The plan and the openings are both made from these.

part of outlook

// `hoped` is what will have been watched if no remaining minute is missed.
type Forecast {
  square: read Square,
  now: Minute,
  watched: Times,
  remaining: Times,
  hoped: Times,
  problem: Problem,
}

fn Forecast.new(square: Square, now: Minute) -> Forecast {
  claim identical(result.square, square) and result.now == now and result.is_faithful()

  survey = square.survey
  watched = square.watched_before(now)
  remaining = Times.between(now, last_minute).without(square.bad_weather)
  hoped = watched.union(remaining)
  (so_far, at_best) = (survey.problem(watched), survey.problem(hoped))

  // A session that's under way may be here twice: as it stands, and watched to its end.
  planned = at_best.candidates
    .filter(one => not survey.sessions[one.order].hours.intersection(remaining).is_empty())
    .map(one => Candidate { ..one, is_planned: true })
  spec versions = planned
  candidates = worth_weighing(so_far.candidates + planned)
  forecast = Forecast {
    square,
    now,
    watched,
    remaining,
    hoped,
    problem: Problem { ..so_far, candidates },
  }

  // Without these steps, the search for a proof is long, and a change to Survey can lose it.
  prove every order, one in at_best.candidates {
    if forecast.has_time_in(order) and any earned in one.minutes { earned > 0 } {
      forecast.version_of(order, true) is not none
    }
  } by {
    prove versions.has(Candidate { ..one, is_planned: true })
    prove forecast.problem.candidates.has(Candidate { ..one, is_planned: true })
  }

  forecast
}

// Returns the candidates that earn something, in order.
fn worth_weighing(take candidates: List<Candidate>) -> List<Candidate> {
  claim every kept in result { (old candidates).has(kept) }
  claim every one in old candidates {
    if any earned in one.minutes { earned > 0 } { result.has(one) }
  }

  candidates.retain(candidate => candidate.minutes.any(earned => earned > 0))
  candidates.sort_by(candidate => candidate.order)
  candidates
}

// Returns what the visit has to earn for each target, given what the other visits earn. That's 0
// if they meet the target without it, or can't even with it.
fn Forecast.shares(self, visit: Candidate, others: [Int]) -> List<Size> {
  proved require @is_faithful(), @can_earn(visit, visit.minutes), others.size == visit.minutes.size
  claim @can_earn(visit, result) and @make_up_the_rest(result, visit, others)

  List.filled_by(others.size, at => @share(visit, at, others[at]))
}

fn Forecast.share(self, visit: Candidate, at: Size, others: Int) -> Size {
  target = @square.survey.rules.targets[at]
  missing = target.minutes - others
  if 0 < missing <= visit.minutes[at] { max(missing, target.shortest_visit) } else { 0 }
}

fn Forecast.opening(self, visit: Candidate, shares: [Size]) -> Opening {
  proved require @has_its_times(), @describes(visit), visit.is_planned, @can_earn(visit, shares)
  claim result.is_for(visit.order, @square, @now)
  claim @secures(result, visit.order, shares)

  session = @square.survey.sessions[visit.order]
  var opening = Opening { date: session.date, needs: [] }
  for target, hours in session.target_hours {
    invariant opening.is_for(visit.order, @square, @now)
    invariant every done in 0..target { @asks_enough(opening, visit.order, done, shares[done]) }

    minutes = shares[target] - @watched.intersection(hours).minutes()
    if minutes > 0 {
      need = Need { target, minutes, hours: hours.intersection(@remaining) }
      proof times.shares_split(@hoped, @watched, need.hours, hours, last_minute)
      opening.needs.push(need)
    }
  }

  proof asking_enough_secures(self, opening, visit, shares)
  opening
}

// Why no future does better than the outlook: each visit that it could hold has a candidate in the
// forecast that earns at least as much, and the search finds the best of those.

part of outlook

spec fn Forecast.has_its_times(self) -> Bool {
  @square.had_fair_watching(@watched, @now)
    and (every minute: Int {
      @remaining.has(minute)
        == (@now <= minute < last_minute and not @square.bad_weather.has(minute))
    })
    and every minute: Int {
      @hoped.has(minute) == (@watched.has(minute) or @remaining.has(minute))
    }
}

spec fn Forecast.has_its_date(self, candidate: Candidate) -> Bool {
  0 <= candidate.order < @square.survey.sessions.size
    and candidate.day == @square.survey.sessions[candidate.order].date.day_number()
}

// Says that the candidate is a session as it stands, or if it's planned, watched to its end.
spec fn Forecast.describes(self, candidate: Candidate) -> Bool {
  survey = @square.survey
  @has_its_date(candidate)
    and candidate.minutes.size == survey.rules.targets.size
    and every target, minutes in candidate.minutes {
      minutes
        == if candidate.is_planned {
          survey.earns(@hoped, candidate.order, target)
        } else {
          survey.earns(@watched, candidate.order, target)
        }
    }
}

spec fn Forecast.version_of(self, order: Int, is_planned: Bool) -> Size? {
  @problem.candidates.find_where(one => one.order == order and one.is_planned == is_planned)
}

spec fn Forecast.has_time_in(self, order: Int) -> Bool {
  @square.survey.sessions.get(order) is some(session)
    and any minute: Int { session.hours.has(minute) and @remaining.has(minute) }
}

spec fn Forecast.has_every_visit(self) -> Bool {
  opaque
  survey = @square.survey
  every order in 0..survey.sessions.size {
    every target in 0..survey.rules.targets.size {
      (survey.earns(@watched, order, target) == 0 or @version_of(order, false) is not none)
        and (survey.earns(@hoped, order, target) == 0
          or not @has_time_in(order)
          or @version_of(order, true) is not none)
    }
  }
}

spec fn Forecast.follows_the_survey(self) -> Bool {
  @problem.goals == @square.survey.rules.targets.map(target => target.minutes)
    and @problem.days_apart == @square.survey.rules.days_apart
    and every candidate in @problem.candidates { @has_its_date(candidate) }
}

spec fn Forecast.is_faithful(self) -> Bool {
  @has_its_times()
    and @follows_the_survey()
    and (every candidate in @problem.candidates { @describes(candidate) })
    and @has_every_visit()
}

// Returns the candidate that stands for a session in this future, if it earns anything.
spec fn Forecast.stand_in(self, order: Int, later: Times) -> Size? {
  @version_of(order, @square.survey.earns_from(@now, later, order))
}

proof fn stand_in_earns_as_much(forecast: Forecast, order: Size, later: Times) {
  spec survey = forecast.square.survey

  require forecast.is_faithful(), is_possible(later, forecast.square, forecast.now)
  require order < survey.sessions.size

  claim if survey.earns_from(forecast.now, later, order) {
    forecast.stand_in(order, later) is not none
  }

  claim every target in 0..survey.rules.targets.size {
    survey.earns(later, order, target)
      <= forecast.problem.minutes_of(forecast.stand_in(order, later) else -1, target)
  }

  prove every target in 0..survey.rules.targets.size {
    survey.earns(later, order, target) <= survey.earns(forecast.hoped, order, target)
  }

  // A session that earns nothing from now on is as it stands.
  if not survey.earns_from(forecast.now, later, order) {
    prove every target in 0..survey.rules.targets.size {
      if survey.earns(later, order, target) > 0 {
        survey.earns(later, order, target) <= survey.earns(forecast.watched, order, target)
      }
    }
  }
}

spec fn Forecast.stand_ins(self, orders: [Size], later: Times) -> [Size] {
  claim result.size <= orders.size

  last = orders.last() else return []
  before = @stand_ins(orders[..orders.size - 1], later)
  if @stand_in(last, later) is some(pick) { before + [pick] } else { before }
}

proof fn stand_ins_are_allowed(forecast: Forecast, orders: [Size], later: Times) {
  spec picks = forecast.stand_ins(orders, later)

  require forecast.is_faithful(), forecast.square.survey.allows(orders)

  claim forecast.problem.allows(picks)
  claim every pick in picks {
    any order in orders { forecast.problem.candidates[pick].order == order }
  }

  if orders.size > 0 {
    stand_ins_are_allowed(forecast, orders[..orders.size - 1], later)
  }
}

proof fn stand_ins_earn_as_much(forecast: Forecast, orders: [Size], later: Times) {
  spec survey = forecast.square.survey
  spec picks = forecast.stand_ins(orders, later)

  require forecast.is_faithful(), is_possible(later, forecast.square, forecast.now)
  require every order in orders { order < survey.sessions.size }

  claim forecast.problem.planned_in(picks)
    == further_visits(orders, later, forecast.square, forecast.now)
  claim every target in 0..survey.rules.targets.size {
    survey.total(orders, later, target) <= forecast.problem.total(picks, target)
  }

  if orders.last() is some(last) {
    stand_ins_earn_as_much(forecast, orders[..orders.size - 1], later)
    stand_in_earns_as_much(forecast, last, later)
  }
}

proof fn stand_ins_do_as_well(forecast: Forecast, orders: [Size], later: Times) {
  spec survey = forecast.square.survey
  spec picks = forecast.stand_ins(orders, later)

  require forecast.is_faithful(), is_possible(later, forecast.square, forecast.now)
  require survey.allows(orders)

  claim forecast.problem.allows(picks)
  claim forecast.problem.met_by(picks) >= survey.met_by(orders, later)
  claim forecast.problem.planned_in(picks)
    == further_visits(orders, later, forecast.square, forecast.now)

  stand_ins_are_allowed(forecast, orders, later)
  stand_ins_earn_as_much(forecast, orders, later)
}

proof fn best_cannot_be_beaten(forecast: Forecast, best: [Size]) {
  spec problem = forecast.problem
  spec square = forecast.square

  require forecast.is_faithful(), problem.is_best(best)

  claim cannot_be_beaten(problem.met_by(best), problem.planned_in(best), square, forecast.now)

  prove every later: Times {
    every picks: [Size] {
      if is_possible(later, square, forecast.now) and square.survey.allows(picks) {
        met = square.survey.met_by(picks, later)
        met < problem.met_by(best)
          or (met == problem.met_by(best)
            and further_visits(picks, later, square, forecast.now) >= problem.planned_in(best))
      }
    }
  } by {
    stand_ins_do_as_well(forecast, picks, later)
  }
}

// A later progress is one of the futures that the outlook weighed.
proof fn progress_is_a_future(
  square: Square,
  now: Minute,
  later: Square,
  then: Minute,
  progress: Progress,
  derivation: Derivation,
) {
  spec picks = derivation.picks
  spec watched = derivation.watched

  require continues(later, square, now), now <= then, derivation.explains(progress, later, then)

  claim later.had_fair_watching(watched, then) and is_possible(watched, square, now)
  claim square.survey.allows(picks) and progress.met == square.survey.met_by(picks, watched)
  claim progress.visits_from(now) == further_visits(picks, watched, square, now)
  claim every rival: [Size] {
    if square.survey.allows(rival) { square.survey.met_by(rival, watched) <= progress.met }
  } by {
    survey.problem_agrees(square.survey, derivation.problem, watched, rival)
  }

  survey.problem_agrees(square.survey, derivation.problem, watched, picks)
  prove every at, visit in progress.visits {
    visit.goes_on_from(now) == square.survey.earns_from(now, watched, picks[at])
  }
}

proof fn progress_stays_within(
  square: Square,
  now: Minute,
  outlook: Outlook,
  later: Square,
  then: Minute,
  progress: Progress,
) {
  require continues(later, square, now), now <= then
  require cannot_be_beaten(outlook.reachable, outlook.plan.size, square, now)
  require any derivation: Derivation { derivation.explains(progress, later, then) }
  claim progress.met <= outlook.reachable
    and (progress.met < outlook.reachable or progress.visits_from(now) >= outlook.plan.size)

  prove every derivation: Derivation {
    if derivation.explains(progress, later, then) {
      progress.met <= outlook.reachable
        and (progress.met < outlook.reachable or progress.visits_from(now) >= outlook.plan.size)
    }
  } by {
    progress_is_a_future(square, now, later, then, progress, derivation)
  }
}

proof fn progress_has_enough(
  square: Square,
  now: Minute,
  plan: [Opening],
  targets: Int,
  later: Square,
  then: Minute,
  progress: Progress,
) {
  require continues(later, square, now), now <= then
  require is_enough(plan, targets, square, now)
  require any derivation: Derivation { derivation.explains(progress, later, then) }
  claim if were_done(plan, later, then) { progress.met >= targets }

  prove every derivation: Derivation {
    if derivation.explains(progress, later, then) and were_done(plan, later, then) {
      progress.met >= targets
    }
  } by {
    progress_is_a_future(square, now, later, then, progress, derivation)
  }
}

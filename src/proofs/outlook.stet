// Why no future does better than the outlook: each visit that it could hold has a candidate in the
// forecast that earns at least as much, and the search finds the best of those.

part of outlook

spec fn Forecast.has_its_times(self) -> Bool {
  @square.had_fair_watching(@watched, @now)
    and (every minute: Int {
      @remaining.has(minute)
        == (@now <= minute < last_minute and not @square.bad_weather.has(minute))
    })
    and every minute: Int {
      @hoped.has(minute) == (@watched.has(minute) or @remaining.has(minute))
    }
}

// Says that the candidate is a session as it stands, or if it's planned, watched to its end.
spec fn Forecast.describes(self, candidate: Candidate) -> Bool {
  survey = @square.survey
  0 <= candidate.order < survey.sessions.size
    and candidate.day == survey.sessions[candidate.order].date.day_number()
    and candidate.minutes.size == survey.rules.targets.size
    and every target, minutes in candidate.minutes {
      minutes
        == if candidate.is_planned {
          survey.earns(@hoped, candidate.order, target)
        } else {
          survey.earns(@watched, candidate.order, target)
        }
    }
}

spec fn Forecast.version_of(self, order: Int, is_planned: Bool) -> Size? {
  @problem.candidates.find_where(one => one.order == order and one.is_planned == is_planned)
}

spec fn Forecast.has_time_in(self, order: Int) -> Bool {
  @square.survey.sessions.get(order) is some(session)
    and any minute: Int { session.hours.has(minute) and @remaining.has(minute) }
}

spec fn Forecast.has_every_visit(self) -> Bool {
  opaque
  survey = @square.survey
  every order in 0..survey.sessions.size {
    every target in 0..survey.rules.targets.size {
      (survey.earns(@watched, order, target) == 0 or @version_of(order, false) is not none)
        and (survey.earns(@hoped, order, target) == 0
          or not @has_time_in(order)
          or @version_of(order, true) is not none)
    }
  }
}

spec fn Forecast.is_faithful(self) -> Bool {
  @has_its_times()
    and @problem.goals == @square.survey.rules.targets.map(target => target.minutes)
    and @problem.days_apart == @square.survey.rules.days_apart
    and (every candidate in @problem.candidates { @describes(candidate) })
    and @has_every_visit()
}

// Returns the candidate that stands for a session in this future, if it earns anything.
spec fn Forecast.stand_in(self, order: Int, later: Times) -> Size? {
  @version_of(order, @square.survey.earns_from(@now, later, order))
}

proof fn stand_in_earns_as_much(forecast: Forecast, order: Size, later: Times) {
  spec survey = forecast.square.survey

  require forecast.is_faithful(), is_possible(later, forecast.square, forecast.now)
  require order < survey.sessions.size

  claim if survey.earns_from(forecast.now, later, order) {
    forecast.stand_in(order, later) is not none
  }

  claim every target in 0..survey.rules.targets.size {
    survey.earns(later, order, target)
      <= forecast.problem.minutes_of(forecast.stand_in(order, later) else -1, target)
  }

  prove every target in 0..survey.rules.targets.size {
    survey.earns(later, order, target) <= survey.earns(forecast.hoped, order, target)
  } by {
    times.shares_no_more(
      later,
      forecast.hoped,
      survey.sessions[order].target_hours[target],
      last_minute,
    )
  }

  if survey.earns_from(forecast.now, later, order) {
    sessions_hold_their_hours(survey)
    prove forecast.has_time_in(order)
    prove any target in 0..survey.rules.targets.size { survey.earns(later, order, target) > 0 }
  } else {
    prove every target in 0..survey.rules.targets.size {
      if survey.earns(later, order, target) > 0 {
        survey.earns(later, order, target) <= survey.earns(forecast.watched, order, target)
      }
    } by {
      times.shares_no_more(
        later,
        forecast.watched,
        survey.sessions[order].target_hours[target],
        last_minute,
      )
    }
  }
}

spec fn Forecast.stand_ins(self, orders: [Size], later: Times) -> [Size] {
  claim result.size <= orders.size

  last = orders.last() else return []
  before = @stand_ins(orders[..orders.size - 1], later)
  if @stand_in(last, later) is some(pick) { before + [pick] } else { before }
}

proof fn stand_ins_are_allowed(forecast: Forecast, orders: [Size], later: Times) {
  spec picks = forecast.stand_ins(orders, later)

  require forecast.is_faithful(), forecast.square.survey.allows(orders)

  claim forecast.problem.allows(picks)
  claim every pick in picks {
    any order in orders { forecast.problem.candidates[pick].order == order }
  }

  if orders.size > 0 {
    stand_ins_are_allowed(forecast, orders[..orders.size - 1], later)
  }
}

proof fn stand_ins_earn_as_much(forecast: Forecast, orders: [Size], later: Times) {
  spec survey = forecast.square.survey
  spec picks = forecast.stand_ins(orders, later)

  require forecast.is_faithful(), is_possible(later, forecast.square, forecast.now)
  require every order in orders { order < survey.sessions.size }

  claim forecast.problem.planned_in(picks)
    == further_visits(orders, later, forecast.square, forecast.now)
  claim every target in 0..survey.rules.targets.size {
    survey.total(orders, later, target) <= forecast.problem.total(picks, target)
  }

  if orders.last() is some(last) {
    stand_ins_earn_as_much(forecast, orders[..orders.size - 1], later)
    stand_in_earns_as_much(forecast, last, later)
  }
}

proof fn stand_ins_do_as_well(forecast: Forecast, orders: [Size], later: Times) {
  spec survey = forecast.square.survey
  spec picks = forecast.stand_ins(orders, later)

  require forecast.is_faithful(), is_possible(later, forecast.square, forecast.now)
  require survey.allows(orders)

  claim forecast.problem.allows(picks)
  claim forecast.problem.met_by(picks) >= survey.met_by(orders, later)
  claim forecast.problem.planned_in(picks)
    == further_visits(orders, later, forecast.square, forecast.now)

  stand_ins_are_allowed(forecast, orders, later)
  stand_ins_earn_as_much(forecast, orders, later)
}

proof fn best_cannot_be_beaten(forecast: Forecast, best: [Size]) {
  spec problem = forecast.problem
  spec square = forecast.square

  require forecast.is_faithful(), problem.is_best(best)

  claim cannot_be_beaten(problem.met_by(best), problem.planned_in(best), square, forecast.now)

  prove every later: Times {
    every picks: [Size] {
      if is_possible(later, square, forecast.now) and square.survey.allows(picks) {
        met = square.survey.met_by(picks, later)
        met < problem.met_by(best)
          or (met == problem.met_by(best)
            and further_visits(picks, later, square, forecast.now) >= problem.planned_in(best))
      }
    }
  } by {
    stand_ins_do_as_well(forecast, picks, later)
    prove problem.is_as_good(best, forecast.stand_ins(picks, later))
  }
}

proof fn sessions_hold_their_hours(survey: Survey) {
  claim every session in survey.sessions {
    every hours in session.target_hours {
      every minute: Int {
        if hours.has(minute) { session.hours.has(minute) }
      }
    }
  }
}

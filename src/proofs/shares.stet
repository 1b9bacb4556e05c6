// Why an opening delivers: its visit earns its shares if the volunteer does what's asked, and the
// shares make up what the other visits leave of each target.

part of outlook

spec fn total_of(visits: [Candidate], target: Int) -> Int {
  visits.sum(visit => visit.minutes.get(target) else 0)
}

// Says that each share is nothing, or long enough to count and within what the visit offers.
spec fn Forecast.can_earn(self, visit: Candidate, shares: [Size]) -> Bool {
  targets = @square.survey.rules.targets
  shares.size == visit.minutes.size == targets.size and every at, share in shares {
    share == 0 or targets[at].shortest_visit <= share <= visit.minutes[at]
  }
}

// Says that with what the others earn, the shares meet each target that the whole visit would.
spec fn Forecast.make_up_the_rest(self, shares: [Size], visit: Candidate, others: [Int]) -> Bool {
  shares.size == visit.minutes.size == others.size == @problem.goals.size
    and every target, goal in @problem.goals {
      if others[target] + visit.minutes[target] >= goal { others[target] + shares[target] >= goal }
    }
}

spec fn Forecast.watched_for(self, order: Int, target: Int) -> Int {
  session = @square.survey.sessions.get(order) else return 0
  hours = session.target_hours.get(target) else return 0
  shared_before(@watched, hours, last_minute)
}

spec fn Forecast.asks_enough(self, opening: Opening, order: Int, target: Int, share: Int) -> Bool {
  share <= @watched_for(order, target) or any need in opening.needs {
    need.target == target and share <= @watched_for(order, target) + need.minutes
  }
}

spec fn Forecast.earns_at_least(self, later: Times, order: Int, shares: [Size]) -> Bool {
  every target, share in shares { share <= @square.survey.earns(later, order, target) }
}

// Says that doing what the opening asks earns these shares in the session at `order`.
spec fn Forecast.secures(self, opening: Opening, order: Int, shares: [Size]) -> Bool {
  opaque
  every later: Times {
    if is_possible(later, @square, @now) and opening.is_done(later) {
      @earns_at_least(later, order, shares)
    }
  }
}

proof fn asking_enough_secures(
  forecast: Forecast,
  opening: Opening,
  visit: Candidate,
  shares: [Size],
) {
  require forecast.has_its_times(), forecast.can_earn(visit, shares)
  require opening.is_for(visit.order, forecast.square, forecast.now)
  require every target, share in shares {
    forecast.asks_enough(opening, visit.order, target, share)
  }

  claim forecast.secures(opening, visit.order, shares)
}

spec fn Forecast.orders_of(self, picks: [Size]) -> [Size] {
  picks.map(pick => Size.of(@problem.candidates.get(pick)?.order else 0) else 0)
}

proof fn orders_are_allowed(forecast: Forecast, picks: [Size]) {
  spec orders = forecast.orders_of(picks)

  require forecast.follows_the_survey(), forecast.problem.allows(picks)

  claim orders.size == picks.size and forecast.square.survey.allows(orders)
  claim every at, pick in picks { orders[at] == forecast.problem.candidates[pick].order }
}

proof fn earned_visits_add_up(
  forecast: Forecast,
  orders: [Size],
  visits: [Candidate],
  later: Times,
  target: Int,
) {
  require visits.size == orders.size
  require every at, visit in visits { forecast.earns_at_least(later, orders[at], visit.minutes) }
  claim total_of(visits, target) <= forecast.square.survey.total(orders, later, target)

  if visits.size > 0 {
    spec last = visits.size - 1
    earned_visits_add_up(forecast, orders[..last], visits[..last], later, target)
  }
}

// Says that the picks meet the same targets if the one at `at` earns only these shares.
spec fn Forecast.fill_in(self, picks: [Size], at: Int, shares: [Size]) -> Bool {
  shares.size == @problem.goals.size and every target, goal in @problem.goals {
    if @problem.meets(picks, target) {
      @problem.total(picks, target) - @problem.minutes_of(at, target) + shares[target] >= goal
    }
  }
}

// The other visits earn all that they offer, and the one at `position` earns its shares.
proof fn shares_meet_the_targets(
  forecast: Forecast,
  picks: [Size],
  position: Size,
  shares: List<Size>,
  later: Times,
) {
  spec problem = forecast.problem
  spec orders = forecast.orders_of(picks)

  require forecast.follows_the_survey(), problem.allows(picks), position < picks.size
  require forecast.fill_in(picks, picks[position], shares)
  require forecast.earns_at_least(later, problem.candidates[picks[position]].order, shares)
  require every at, pick in picks {
    at == position
      or forecast.earns_at_least(
        later,
        problem.candidates[pick].order,
        problem.candidates[pick].minutes,
      )
  }

  claim forecast.square.survey.met_by(orders, later) >= problem.met_by(picks)

  spec whole = picks.map(pick => problem.candidates[pick])
  spec visits = whole.with_item_at(position, Candidate { ..whole[position], minutes: shares })
  prove every target in 0..problem.goals.size {
    problem.total(picks, target) - problem.minutes_of(picks[position], target) + shares[target]
      <= forecast.square.survey.total(orders, later, target)
  } by {
    prove total_of(whole, target) == problem.total(picks, target)
    earned_visits_add_up(forecast, orders, visits, later, target)
  }
}

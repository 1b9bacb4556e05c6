// Why the plan delivers. After the first cut, its visits' shares still add up to each target that
// was met. When one is shortened again, it earns its new shares and the rest what they're sure to.

part of outlook

spec fn Forecast.is_secured(self, visit: Candidate, plan: [Opening]) -> Bool {
  (@describes(visit) and not visit.is_planned)
    or any opening in plan { @secures(opening, visit.order, visit.minutes) }
}

proof fn earnings_are_kept(
  forecast: Forecast,
  opening: Opening,
  order: Int,
  shares: [Size],
  kept: [Size],
) {
  spec survey = forecast.square.survey

  require forecast.has_its_times(), forecast.secures(opening, order, shares)
  require kept.size == shares.size
  require every target, share in shares {
    kept[target] == max(share, survey.earns(forecast.watched, order, target))
  }

  claim forecast.secures(opening, order, kept)
}

proof fn secured_visits_are_enough(
  forecast: Forecast,
  picks: [Size],
  visits: [Candidate],
  plan: [Opening],
) {
  spec problem = forecast.problem
  spec square = forecast.square

  require forecast.is_faithful(), problem.allows(picks), visits.size == picks.size
  require every at, visit in visits {
    visit.order == problem.candidates[picks[at]].order and forecast.is_secured(visit, plan)
  }

  require every target, goal in problem.goals {
    if problem.meets(picks, target) { total_of(visits, target) >= goal }
  }

  claim is_enough(plan, problem.met_by(picks), square, forecast.now)

  spec orders = forecast.orders_of(picks)
  orders_are_allowed(forecast, picks)
  prove every later: Times {
    if is_possible(later, square, forecast.now)
        and every opening in plan { opening.is_done(later) } {
      square.survey.met_by(orders, later) >= problem.met_by(picks)
    }
  } by {
    prove every visit in visits { forecast.earns_at_least(later, visit.order, visit.minutes) }

    prove every target in 0..problem.goals.size {
      total_of(visits, target) <= square.survey.total(orders, later, target)
    }
  }
}

spec fn Forecast.is_workable(self, plan: [Opening], targets: Int) -> Bool {
  is_enough(plan, targets, @square, @now)
    and every opening in plan { opening.can_be_done(@square, @now) }
}

// Says that these times earn the shares in the visit at `at`, and what's asked in each other one.
spec fn Forecast.earn_it_all(
  self,
  later: Times,
  shares: [Size],
  asked: [Candidate],
  at: Int,
) -> Bool {
  is_possible(later, @square, @now) and every other, visit in asked {
    if other == at {
      @earns_at_least(later, visit.order, shares)
    } else {
      @earns_at_least(later, visit.order, visit.minutes)
    }
  }
}

spec fn Forecast.are_enough(
  self,
  shares: [Size],
  asked: [Candidate],
  at: Int,
  targets: Int,
) -> Bool {
  opaque
  any orders: [Size] {
    @square.survey.allows(orders) and every later: Times {
      if @earn_it_all(later, shares, asked, at) { @square.survey.met_by(orders, later) >= targets }
    }
  }
}

proof fn opening_is_done_in_full(forecast: Forecast, opening: Opening) {
  require forecast.has_its_times(), opening.can_be_done(forecast.square, forecast.now)
  claim is_possible(forecast.hoped, forecast.square, forecast.now)
  claim opening.is_done(forecast.hoped)
}

proof fn shares_are_enough(
  forecast: Forecast,
  problem: Problem,
  picks: [Size],
  pick: Size,
  shares: List<Size>,
  asked: [Candidate],
  at: Size,
  targets: Int,
) {
  spec narrowed = Forecast { ..forecast, problem }

  require forecast.has_its_times(), narrowed.follows_the_survey()
  require every one in problem.candidates {
    asked.has(one) or (forecast.describes(one) and not one.is_planned)
  }

  require problem.allows(picks), picks.has(pick), problem.met_by(picks) >= targets
  require at < asked.size, problem.candidates[pick] == asked[at]
  require narrowed.fill_in(picks, pick, shares)

  claim forecast.are_enough(shares, asked, at, targets)

  if picks.find(pick) is some(position) {
    spec orders = narrowed.orders_of(picks)
    orders_are_allowed(narrowed, picks)
    prove every later: Times {
      if forecast.earn_it_all(later, shares, asked, at) {
        forecast.square.survey.met_by(orders, later) >= targets
      }
    } by {
      shares_meet_the_targets(narrowed, picks, position, shares, later)
    }
  }
}

proof fn shortened_plan_is_enough(
  forecast: Forecast,
  plan: [Opening],
  asked: [Candidate],
  at: Size,
  shares: [Size],
  targets: Int,
) {
  require forecast.are_enough(shares, asked, at, targets), at < asked.size == plan.size
  require forecast.secures(plan[at], asked[at].order, shares)
  require every other, visit in asked {
    other == at or forecast.secures(plan[other], visit.order, visit.minutes)
  }

  claim is_enough(plan, targets, forecast.square, forecast.now)
}

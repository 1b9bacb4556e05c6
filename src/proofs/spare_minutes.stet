// Why a shortened plan still delivers: the other visits earn what they're sure to, and the
// shortened one earns its shares.

part of outlook

spec fn Forecast.is_workable(self, plan: [Opening], targets: Int) -> Bool {
  is_enough(plan, targets, @square, @now)
    and every opening in plan { opening.can_be_done(@square, @now) }
}

// Says that these times earn the shares in the visit at `at`, and what's asked in each other one.
spec fn Forecast.earn_it_all(
  self,
  later: Times,
  shares: [Size],
  asked: [Candidate],
  at: Int,
) -> Bool {
  is_possible(later, @square, @now) and every other, visit in asked {
    if other == at {
      @earns_at_least(later, visit.order, shares)
    } else {
      @earns_at_least(later, visit.order, visit.minutes)
    }
  }
}

spec fn Forecast.are_enough(
  self,
  shares: [Size],
  asked: [Candidate],
  at: Int,
  targets: Int,
) -> Bool {
  opaque
  any orders: [Size] {
    @square.survey.allows(orders) and every later: Times {
      if @earn_it_all(later, shares, asked, at) { @square.survey.met_by(orders, later) >= targets }
    }
  }
}

proof fn opening_is_done_in_full(forecast: Forecast, opening: Opening) {
  require forecast.has_its_times(), opening.can_be_done(forecast.square, forecast.now)
  claim is_possible(forecast.hoped, forecast.square, forecast.now)
  claim opening.is_done(forecast.hoped)
}

proof fn shares_are_enough(
  forecast: Forecast,
  problem: Problem,
  picks: [Size],
  pick: Size,
  shares: List<Size>,
  asked: [Candidate],
  at: Size,
  targets: Int,
) {
  spec narrowed = Forecast { ..forecast, problem }

  require forecast.has_its_times(), narrowed.follows_the_survey()
  require every one in problem.candidates {
    asked.has(one) or (forecast.describes(one) and not one.is_planned)
  }

  require problem.allows(picks), picks.has(pick), problem.met_by(picks) >= targets
  require at < asked.size, problem.candidates[pick] == asked[at]
  require narrowed.fill_in(picks, pick, shares)

  claim forecast.are_enough(shares, asked, at, targets)

  if picks.find(pick) is some(position) {
    spec orders = narrowed.orders_of(picks)
    orders_are_allowed(narrowed, picks)
    prove every later: Times {
      if forecast.earn_it_all(later, shares, asked, at) {
        forecast.square.survey.met_by(orders, later) >= targets
      }
    } by {
      shares_meet_the_targets(narrowed, picks, position, shares, later)
    }
  }
}

proof fn shortened_plan_is_enough(
  forecast: Forecast,
  plan: [Opening],
  asked: [Candidate],
  at: Size,
  shares: [Size],
  targets: Int,
) {
  require forecast.are_enough(shares, asked, at, targets), at < asked.size == plan.size
  require forecast.secures(plan[at], asked[at].order, shares)
  require every other, visit in asked {
    other == at or forecast.secures(plan[other], visit.order, visit.minutes)
  }

  claim is_enough(plan, targets, forecast.square, forecast.now)
}

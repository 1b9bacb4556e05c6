// Why the openings are the right ones: each comes from a combination that ties with the best, and
// for any other that ties, some pair of a visit's neighbors ties too.

part of outlook

spec fn Forecast.is_planned(self, at: Int) -> Bool {
  @problem.candidates.get(at) is some(candidate) and candidate.is_planned
}

spec fn Forecast.is_needed(self, at: Int) -> Bool {
  @is_planned(at) and any picks: [Size] { @problem.is_a_best_way(picks) and picks.has(at) }
}

spec fn has_short_cut(short_cuts: [ShortCut], target: Int, after: Tally) -> Bool {
  any short_cut in short_cuts {
    short_cut.target == target
      and any later in short_cut.later { after.earned.get(target) == later }
  }
}

// Says that the visit is what would bring the target up to its length, between these others.
spec fn Forecast.falls_to(self, visit: Candidate, target: Int, before: Tally, later: Int) -> Bool {
  others = (before.earned.get(target) else 0) + later
  @square.survey.rules.targets.get(target) is some(goal)
    and others < goal.minutes <= others + (visit.minutes.get(target) else 0)
}

spec fn Forecast.has_a_need(self, at: Size, before: Tally, after: Tally) -> Bool {
  any target in 0..@problem.goals.size { @problem.is_needed_for(target, at, before, after) }
}

proof fn ties_have_a_need(
  forecast: Forecast,
  at: Size,
  before: Kept,
  neighbors: Neighbors,
  best: Score,
) {
  spec problem = forecast.problem

  require problem.is_best_score(best), forecast.is_planned(at)
  require problem.are_neighbors(at, neighbors), neighbors.before.has(before)

  claim every after in neighbors.after {
    if problem.is_reached(best.aim(), before.tally, problem.candidates[at], after.tally) {
      forecast.has_a_need(at, before.tally, after.tally)
    }
  } by {
    prove every picks: [Size] {
      if problem.surrounds(picks, at, before.tally, after.tally) {
        forecast.has_a_need(at, before.tally, after.tally)
      }
    } by {
      choice.parts_reach_alike(problem, picks, at, before.tally, after.tally, best.aim())

      // So the picks are a best way, which has no planned visit to spare.
      choice.best_ways_score_alike(problem, best, picks)
      choice.planned_visit_is_needed(problem, picks, at, before.tally, after.tally)
    }
  }
}

proof fn needed_visit_has_a_tie(forecast: Forecast, at: Size, neighbors: Neighbors, best: Score) {
  spec problem = forecast.problem

  require problem.is_best_score(best),
    problem.are_neighbors(at, neighbors),
    at < problem.candidates.size

  claim if forecast.is_needed(at) {
    any before in neighbors.before {
      problem.can_reach(best.aim(), before.tally, problem.candidates[at], neighbors.after)
    }
  }

  prove every before in neighbors.before {
    every after in neighbors.after {
      every picks: [Size] {
        if problem.surrounds(picks, at, before.tally, after.tally)
            and problem.is_a_best_way(picks) {
          problem.is_reached(best.aim(), before.tally, problem.candidates[at], after.tally)
        }
      }
    }
  } by {
    choice.parts_reach_alike(problem, picks, at, before.tally, after.tally, best.aim())
    choice.best_ways_score_alike(problem, best, picks)
  }
}

spec fn Forecast.is_opening_for(self, at: Int, opening: Opening, best: Score) -> Bool {
  @problem.candidates.get(at) is some(visit)
    and opening.is_for(visit.order, @square, @now)
    and opening.is_on_a_way(best.met, best.planned, @square, @now)
}

spec fn Forecast.is_listed(self, at: Int, openings: [Opening], best: Score) -> Bool {
  not @is_needed(at) or any opening in openings { @is_opening_for(at, opening, best) }
}

proof fn watching_out_earns_all(forecast: Forecast, visit: Candidate, later: Times) {
  require forecast.has_its_times(), forecast.describes(visit)
  require is_possible(later, forecast.square, forecast.now)
  require not visit.is_planned or is_watched_out(visit.order, later, forecast.square, forecast.now)

  claim forecast.earns_at_least(later, visit.order, visit.minutes)
}

proof fn shares_make_a_way(
  forecast: Forecast,
  picks: [Size],
  at: Size,
  shares: List<Size>,
  opening: Opening,
  best: Score,
) {
  spec problem = forecast.problem
  spec square = forecast.square

  require forecast.is_faithful(), forecast.is_planned(at), problem.allows(picks), picks.has(at)
  require problem.met_by(picks) >= best.met, problem.planned_in(picks) == best.planned
  require forecast.fill_in(picks, at, shares)
  require forecast.secures(opening, problem.candidates[at].order, shares)

  claim opening.is_on_a_way(best.met, best.planned, square, forecast.now)

  if picks.find(at) is some(position) {
    spec planned = picks.without(position).filter(pick => forecast.is_planned(pick))
    spec others = forecast.orders_of(planned)
    spec orders = forecast.orders_of(picks)
    orders_are_allowed(forecast, picks)
    prove others.size < best.planned
    prove every later: Times {
      if is_possible(later, square, forecast.now)
          and opening.is_done(later)
          and every order in others { is_watched_out(order, later, square, forecast.now) } {
        square.survey.met_by(orders, later) >= best.met
      }
    } by {
      prove every other, pick in picks {
        if other != position {
          forecast.earns_at_least(
            later,
            problem.candidates[pick].order,
            problem.candidates[pick].minutes,
          )
        }
      } by {
        prove if forecast.is_planned(pick) { planned.has(pick) }
        watching_out_earns_all(forecast, problem.candidates[pick], later)
      }

      shares_meet_the_targets(forecast, picks, position, shares, later)
    }

    prove opening.is_enough_with(others, best.met, square, forecast.now)
  }
}

proof fn support_makes_a_way(
  forecast: Forecast,
  at: Size,
  support: [Int],
  shares: List<Size>,
  opening: Opening,
  best: Score,
) {
  spec problem = forecast.problem

  require forecast.is_faithful(), forecast.is_planned(at), problem.can_give(at, support, best.aim())
  require forecast.make_up_the_rest(shares, problem.candidates[at], support)
  require forecast.secures(opening, problem.candidates[at].order, shares)

  claim opening.is_on_a_way(best.met, best.planned, forecast.square, forecast.now)

  prove every picks: [Size] {
    if problem.gives(picks, at, support, best.aim()) {
      opening.is_on_a_way(best.met, best.planned, forecast.square, forecast.now)
    }
  } by {
    shares_make_a_way(forecast, picks, at, shares, opening, best)
  }
}

proof fn stand_ins_have_each(forecast: Forecast, orders: [Size], later: Times, order: Size) {
  require orders.has(order)
  claim if forecast.stand_in(order, later) is some(pick) {
    forecast.stand_ins(orders, later).has(pick)
  }

  if orders[orders.size - 1] != order {
    stand_ins_have_each(forecast, orders[..orders.size - 1], later, order)
  }
}

proof fn further_visit_is_listed(
  forecast: Forecast,
  best: Score,
  openings: [Opening],
  later: Times,
  picks: [Size],
  order: Size,
) {
  spec square = forecast.square

  require forecast.is_faithful(), forecast.problem.is_best_score(best)
  require every at in 0..forecast.problem.candidates.size { forecast.is_listed(at, openings, best) }
  require is_possible(later, square, forecast.now), square.survey.allows(picks), picks.has(order)
  require square.survey.met_by(picks, later) == best.met
  require further_visits(picks, later, square, forecast.now) == best.planned
  require square.survey.earns_from(forecast.now, later, order)

  claim any opening in openings { opening.is_for(order, square, forecast.now) }

  stand_ins_do_as_well(forecast, picks, later)
  stand_in_earns_as_much(forecast, order, later)
  stand_ins_have_each(forecast, picks, later, order)

  // The stand-ins do at least as well as the best, so they're a best way.
  choice.best_ways_score_alike(forecast.problem, best, forecast.stand_ins(picks, later))
}

proof fn every_way_is_listed(forecast: Forecast, best: Score, outlook: Outlook) {
  spec square = forecast.square

  require forecast.is_faithful(), forecast.problem.is_best_score(best)
  require outlook.reachable == best.met, outlook.plan.size == best.planned
  require every at in 0..forecast.problem.candidates.size {
    forecast.is_listed(at, outlook.openings, best)
  }

  claim outlook.lists_every_way(square, forecast.now)

  prove every later: Times {
    every picks: [Size] {
      every order in picks {
        if is_possible(later, square, forecast.now)
            and square.survey.allows(picks)
            and square.survey.met_by(picks, later) == best.met
            and further_visits(picks, later, square, forecast.now) == best.planned
            and square.survey.earns_from(forecast.now, later, order) {
          any opening in outlook.openings { opening.is_for(order, square, forecast.now) }
        }
      }
    }
  } by {
    further_visit_is_listed(forecast, best, outlook.openings, later, picks, order)
  }
}

proof fn lone_openings_are_enough(
  square: Square,
  now: Minute,
  outlook: Outlook,
  later: Square,
  then: Minute,
  progress: Progress,
) {
  require continues(later, square, now), now <= then
  require every opening in outlook.openings {
    opening.is_on_a_way(outlook.reachable, outlook.plan.size, square, now)
  }

  require any derivation: Derivation { derivation.explains(progress, later, then) }
  claim every opening in outlook.openings {
    if outlook.plan.size == 1 and were_done([opening], later, then) {
      progress.met >= outlook.reachable
    }
  } by {
    progress_has_enough(square, now, [opening], outlook.reachable, later, then, progress)
  }
}

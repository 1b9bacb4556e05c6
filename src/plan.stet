// How the suggested way, an outlook's `plan`, is made. The search picks its visits, each watched in
// full, and those are cut down twice:
//
// 1. Target by target, a visit is asked for just what the other picks leave for it.
// 2. That may leave minutes to spare. What's asked for one target may count toward others, and a
//    past visit that wasn't picked may save more minutes than one that was. So each visit is
//    weighed again, in the square as it will stand once the rest of the plan has been carried out.
//
// Both cuts begin with the last visit, so that the work is done early and there's time to make up
// for a washout.

part of outlook

// `targets` is the number that the picks meet.
fn Forecast.plan(self, picks: [Size], targets: Size) -> List<Opening> {
  proved require @is_faithful(), @problem.allows(picks), targets == @problem.met_by(picks)
  claim result.size == @problem.planned_in(picks) and @is_workable(result, targets)

  var plan = @cut_by_target(picks)
  visits = picks.map(pick => copy @problem.candidates[pick]).filter(visit => visit.is_planned)

  // Shortening a visit never makes another's minutes spare, so one pass is enough.
  for at in reverse 0..plan.size { plan[at] = @without_spare_minutes(plan, visits, at, targets) }

  plan
}

fn Forecast.cut_by_target(self, picks: [Size]) -> List<Opening> {
  proved require @is_faithful(), @problem.allows(picks)
  claim result.size == @problem.planned_in(picks) and @is_workable(result, @problem.met_by(picks))

  var visits = picks.map(pick => copy @problem.candidates[pick]), plan = List<Opening>()
  for at in reverse 0..visits.size {
    invariant visits.size == picks.size and plan.size == @problem.planned_in(picks[at..])
    invariant every ahead in 0..at { visits[ahead] == @problem.candidates[picks[ahead]] }
    invariant every opening in plan { opening.can_be_done(@square, @now) }
    invariant every done, cut in visits {
      cut.order == @problem.candidates[picks[done]].order
        and cut.minutes.size == @problem.goals.size
    }

    // The visits still meet the same targets, and the plan makes sure of those that have been cut.
    invariant every target, goal in @problem.goals {
      if @problem.meets(picks, target) { total_of(visits, target) >= goal }
    }

    invariant every done in at..visits.size { @is_secured(visits[done], plan) }

    visit = visits[at]
    if not visit.is_planned { continue }
    others = List.filled_by(
      visit.minutes.size,
      target => visits.sum(one => one.minutes[target]) - visit.minutes[target],
    )
    prove every target, other in others {
      other == total_of(visits, target) - visit.minutes[target]
    }

    shares = @shares(visit, others)
    opening = @opening(visit, shares)

    // A visit that's under way keeps what it has earned, however little more is asked of it.
    so_far = @square.survey.visit(visit.order, @watched).minutes()
    kept: List<Size> = List.filled_by(shares.size, target => max(shares[target], so_far[target]))
    proof earnings_are_kept(self, opening, visit.order, shares, kept)
    plan.push(opening)
    visits[at].minutes = kept
  }

  in_order = plan.reversed()
  proof secured_visits_are_enough(self, picks, visits, in_order)
  in_order
}

// Returns the shortest opening that could take the place of the one at `at`, which is that one if
// none is shorter. `visits` has the planned visit for each opening.
fn Forecast.without_spare_minutes(
  self,
  plan: [Opening],
  visits: [Candidate],
  at: Size,
  targets: Size,
) -> Opening {
  proved require @is_faithful(), @is_workable(plan, targets), at < plan.size
  proved require every visit in visits { @describes(visit) and visit.is_planned }
  claim @is_workable(plan.with_item_at(at, result), targets)

  asked = List.filled_by(plan.size, other => @once_made(visits[other], plan[other]))
  hours = @square.survey.sessions[visits[at].order].hours
  var shortest = plan[at]
  for shares in @enough_shares(asked, at, targets) {
    invariant @is_workable(plan.with_item_at(at, shortest), targets)

    opening = @opening(visits[at], shares)
    spec shortened = plan.with_item_at(at, opening)
    proof shortened_plan_is_enough(self, shortened, asked, at, shares, targets)
    if sure_minutes(opening.needs, hours) < sure_minutes(shortest.needs, hours) {
      shortest = opening
    }
  }

  shortest
}

// Lists the shares of one visit that meet this many targets, beside the rest of `asked` and any
// choice of past visits.
fn Forecast.enough_shares(self, asked: [Candidate], at: Size, targets: Size) -> List<List<Size>> {
  proved require @is_faithful(), at < asked.size
  proved require every visit in asked { @has_its_date(visit) and @can_earn(visit, visit.minutes) }
  claim every shares in result {
    @can_earn(asked[at], shares) and @are_enough(shares, asked, at, targets)
  }

  made = @problem.candidates.filter(candidate => not candidate.is_planned)
  problem = Problem { ..@problem, candidates: worth_weighing(made + asked) }
  position = problem.candidates.find(asked[at]) else panic("each visit of a plan earns something")
  neighbors = problem.ways().neighbors[position]

  // Once the plan has been carried out, the targets have to be met with no further visit.
  aim = Aim { met: targets, planned: 0 }
  var found = List<List<Size>>()
  for support in problem.supports(asked[at], neighbors.before, neighbors.after, aim) {
    proof choice.support_can_be_given(problem, position, neighbors, support, aim)
    shares = @shares(asked[at], support)
    prove every picks: [Size] {
      if problem.gives(picks, position, support, aim) { @are_enough(shares, asked, at, targets) }
    } by {
      shares_are_enough(self, problem, picks, position, shares, asked, at, targets)
    }

    found.push(shares)
  }

  found
}

// Returns the past visit that a planned one will be, once the opening's needs are met and no more.
// If it were left as planned, the search would also try to do without it. That can't succeed, since
// the plan has the fewest visits, and it can take twice as long.
fn Forecast.once_made(self, visit: Candidate, opening: Opening) -> Candidate {
  proved require @is_faithful(), @describes(visit), visit.is_planned
  proved require opening.can_be_done(@square, @now)
  claim result.order == visit.order and result.day == visit.day and not result.is_planned
  claim @can_earn(visit, result.minutes) and @secures(opening, visit.order, result.minutes)

  minutes: List<Size> =
    List.filled_by(visit.minutes.size, target => @sure_earnings(opening, visit.order, target))

  proof opening_is_done_in_full(self, opening)
  Candidate { ..visit, minutes, is_planned: false }
}

// Returns the least that the session at `order` earns for a target, if the opening's needs are met.
fn Forecast.sure_earnings(self, opening: Opening, order: Int, target: Size) -> Size {
  proved require @has_its_times()
  claim result == 0 or result >= @square.survey.rules.targets[target].shortest_visit
  claim every later: Times {
    if is_possible(later, @square, @now) and opening.is_done(later) {
      result <= @square.survey.earns(later, order, target)
    }
  }

  hours = @square.survey.sessions[order].target_hours[target]
  left = hours.intersection(@remaining)
  prove every later: Times {
    if is_possible(later, @square, @now) {
      shared_before(later, hours, last_minute)
        == shared_before(@watched, hours, last_minute) + shared_before(later, left, last_minute)
    }
  } by {
    times.shares_split(later, @watched, left, hours, last_minute)
  }

  sure = @watched.intersection(hours).minutes() + sure_minutes(opening.needs, left)
  if sure >= @square.survey.rules.targets[target].shortest_visit { sure } else { 0 }
}

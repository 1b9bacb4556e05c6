// How the dates are listed. A planned visit is listed if it's on some best way, and asks for the
// least that any of those needs of it.

part of outlook

// Lists the planned visits that are in some combination which does as well as the best.
fn Forecast.openings(self, all_neighbors: [Neighbors], best: Score) -> List<Opening> {
  proved require @is_faithful(),
    @problem.is_best_score(best),
    all_neighbors.size == @problem.candidates.size
  proved require every at, neighbors in all_neighbors { @problem.are_neighbors(at, neighbors) }
  claim every opening in result {
    opening.can_be_done(@square, @now)
      and opening.is_on_a_way(best.met, best.planned, @square, @now)
  }

  claim every at in 0..@problem.candidates.size { @is_listed(at, result, best) }

  var openings = List<Opening>()
  if best.planned == 0 { return openings }
  for at, neighbors in all_neighbors {
    if not @problem.candidates[at].is_planned { continue }
    if @lightest_opening(at, neighbors, best) is some(opening) { openings.push(opening) }
  }

  openings
}

// Returns none unless the visit, with some of its neighbors, does as well as the best combination.
fn Forecast.lightest_opening(self, at: Size, neighbors: Neighbors, best: Score) -> Opening? {
  proved require @is_faithful(), @problem.is_best_score(best), @is_planned(at)
  proved require @problem.are_neighbors(at, neighbors)
  claim if result is some(opening) { @is_opening_for(at, opening, best) }
  claim if @is_needed(at) { result is not none }

  visit = @problem.candidates[at]
  sequels = @sequels(visit, neighbors.after)
  var lightest: Opening? = none
  for row, before in neighbors.before {
    invariant if lightest is some(found) { @is_opening_for(at, found, best) }
    invariant every done in neighbors.before[..row] {
      if @problem.can_reach(best.aim(), done.tally, visit, neighbors.after) { lightest is not none }
    }

    proof ties_have_a_need(self, at, before, neighbors, best)

    // Trying every pair would take most of the time, and few could be lighter than the first.
    floor = @least_need(visit, before.tally, sequels) else continue
    if lightest is some(found) and found.minutes() <= floor { continue }
    spec had_one = lightest is not none
    for tried, support in @problem.supports(visit, [before], neighbors.after, best.aim()) {
      invariant if lightest is some(found) {
        @is_opening_for(at, found, best)
      } else {
        not had_one and tried == 0
      }

      proof choice.support_can_be_given(@problem, at, neighbors, support, best.aim())
      shares = @shares(visit, support)
      opening = @opening(visit, shares)
      proof support_makes_a_way(self, at, support, shares, opening, best)
      if lightest is some(found) and found.minutes() <= opening.minutes() { continue }
      lightest = opening
    }
  }

  proof needed_visit_has_a_tie(self, at, neighbors, best)
  lightest
}

fn Opening.minutes(self) -> Int { @needs.sum(need => need.minutes) }

// For one of a visit's targets, `watched` is what the visit has had so far, and `later` has each
// different amount that the visits after it could earn.
data Sequel { target: Size, watched: Size, later: List<Size> }

fn Forecast.sequels(self, visit: Candidate, after: [Kept]) -> List<Sequel> {
  proved require @describes(visit)
  claim every target, minutes in visit.minutes {
    every kept in after { minutes == 0 or has_sequel(result, target, kept.tally) }
  }

  var sequels = List<Sequel>()
  for target, hours in @square.survey.sessions[visit.order].target_hours {
    if visit.minutes[target] == 0 { continue }
    var later = List<Size>()
    for at, kept in after {
      invariant every done in after[..at] {
        any amount in later { done.tally.earned.get(target) == amount }
      }

      later.push_unique(kept.tally.earned[target])
    }

    sequels.push(Sequel { target, watched: @watched.intersection(hours).minutes(), later })
  }

  sequels
}

// Returns the least that the visit could be asked for a target that needs it, whatever follows.
// That's none if no target could need it.
fn Forecast.least_need(self, visit: Candidate, before: Tally, sequels: [Sequel]) -> Int? {
  claim result is not none or every sequel in sequels {
    every later in sequel.later { not @falls_to(visit, sequel.target, before, later) }
  }

  var least: Int? = none
  for sequel in sequels {
    spec had_one = least is not none
    for column, later in sequel.later {
      invariant least is not none
        or (not had_one and every done in sequel.later[..column] {
          not @falls_to(visit, sequel.target, before, done)
        })

      share = @share(visit, sequel.target, before.earned[sequel.target] + later)
      if share == 0 { continue }
      need = share - sequel.watched
      least = min(need, least else need)
    }
  }

  least
}

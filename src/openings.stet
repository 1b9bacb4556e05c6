// How the dates are listed. A planned visit is listed if it's on some best way, and asks for the
// least that any of those needs of it.

part of outlook

fn Forecast.openings(self, all_neighbors: [Neighbors], best: Score) -> List<Opening> {
  proved require @is_faithful(),
    @problem.is_best_score(best),
    all_neighbors.size == @problem.candidates.size
  proved require every at, neighbors in all_neighbors { @problem.are_neighbors(at, neighbors) }
  claim every opening in result {
    opening.can_be_done(@square, @now)
      and opening.is_on_a_way(best.met, best.planned, @square, @now)
  }

  claim every at in 0..@problem.candidates.size { @is_listed(at, result, best) }

  var openings = List<Opening>()
  if best.planned == 0 { return openings }
  for at, neighbors in all_neighbors {
    if not @problem.candidates[at].is_planned { continue }
    if @lightest_opening(at, neighbors, best) is some(opening) { openings.push(opening) }
  }

  openings
}

// Returns none unless the visit is on a best way. Of equally light openings, it gives the first.
fn Forecast.lightest_opening(self, at: Size, neighbors: Neighbors, best: Score) -> Opening? {
  proved require @is_faithful(), @problem.is_best_score(best), @is_planned(at)
  proved require @problem.are_neighbors(at, neighbors)
  claim if result is some(opening) { @is_opening_for(at, opening, best) }
  claim if @is_needed(at) { result is not none }

  visit = @problem.candidates[at]
  short_cuts = @short_cuts(visit, neighbors.after)
  var lightest: Opening? = none
  for row, before in neighbors.before {
    invariant if lightest is some(found) { @is_opening_for(at, found, best) }
    invariant every done in neighbors.before[..row] {
      if @problem.can_reach(best.aim(), done.tally, visit, neighbors.after) { lightest is not none }
    }

    proof ties_have_a_need(self, at, before, neighbors, best)

    // Trying every pair would take most of the time, and few could be lighter than the first.
    floor = @short_cut_floor(visit, before.tally, short_cuts) else continue
    if lightest is some(found) and found.minutes() <= floor { continue }
    spec had_one = lightest is not none
    for tried, support in @problem.supports(visit, [before], neighbors.after, best.aim()) {
      invariant if lightest is some(found) {
        @is_opening_for(at, found, best)
      } else {
        not had_one and tried == 0
      }

      proof choice.support_can_be_given(@problem, at, neighbors, support, best.aim())
      shares = @shares(visit, support)
      opening = @opening(visit, shares)
      proof support_makes_a_way(self, at, support, shares, opening, best)
      if lightest is some(found) and found.minutes() <= opening.minutes() { continue }
      lightest = opening
    }
  }

  proof needed_visit_has_a_tie(self, at, neighbors, best)
  lightest
}

fn Opening.minutes(self) -> Int { @needs.sum(need => need.minutes) }

// The rest of this file is only a short cut. It lets `lightest_opening` skip a `before` that can't
// make the opening any lighter, and changes no answer.

// For one of a visit's targets, `watched` is what the visit has had so far, and `later` has each
// different amount that the visits after it could earn.
data ShortCut { target: Size, watched: Size, later: List<Size> }

fn Forecast.short_cuts(self, visit: Candidate, after: [Kept]) -> List<ShortCut> {
  proved require @describes(visit)
  claim every target, minutes in visit.minutes {
    every kept in after { minutes == 0 or has_short_cut(result, target, kept.tally) }
  }

  var short_cuts = List<ShortCut>()
  for target, hours in @square.survey.sessions[visit.order].target_hours {
    if visit.minutes[target] == 0 { continue }
    var later = List<Size>()
    for at, kept in after {
      invariant every done in after[..at] {
        any amount in later { done.tally.earned.get(target) == amount }
      }

      later.push_unique(kept.tally.earned[target])
    }

    short_cuts.push(ShortCut { target, watched: @watched.intersection(hours).minutes(), later })
  }

  short_cuts
}

// Returns the least that the visit could be asked for a target that needs it, whatever follows.
// That's none if no target could need it.
fn Forecast.short_cut_floor(self, visit: Candidate, before: Tally, short_cuts: [ShortCut]) -> Int? {
  claim result is not none or every short_cut in short_cuts {
    every later in short_cut.later { not @falls_to(visit, short_cut.target, before, later) }
  }

  var least: Int? = none
  for short_cut in short_cuts {
    spec had_one = least is not none
    for column, later in short_cut.later {
      invariant least is not none
        or (not had_one and every done in short_cut.later[..column] {
          not @falls_to(visit, short_cut.target, before, done)
        })

      share = @share(visit, short_cut.target, before.earned[short_cut.target] + later)
      if share == 0 { continue }
      need = share - short_cut.watched
      least = min(need, least else need)
    }
  }

  least
}

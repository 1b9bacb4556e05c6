// Takes the last spare minutes out of a plan that was cut target by target. What's asked for one
// target may count toward others, and a past visit that the plan gave up may save more minutes than
// the one that it kept.

part of outlook

// Shortening a visit never makes another's minutes spare, so one pass is enough.
fn Forecast.without_spare_minutes(
  self,
  take plan: List<Opening>,
  picks: [Size],
  targets: Size,
) -> List<Opening> {
  visits = picks.map(pick => copy @problem.candidates[pick]).filter(visit => visit.is_planned)
  for at in reverse 0..plan.size {
    asked = List.filled_by(plan.size, other => @as_asked(visits[other], plan[other]))
    hours = @square.survey.sessions[visits[at].order].hours
    for shares in @enough_shares(asked, at, targets) {
      opening = @opening(visits[at], shares)
      if sure_minutes(opening.needs, hours) < sure_minutes(plan[at].needs, hours) {
        plan[at] = opening
      }
    }
  }

  plan
}

// Returns the visit as it will have been made, if the opening's needs are met and no more.
fn Forecast.as_asked(self, visit: Candidate, opening: Opening) -> Candidate {
  session = @square.survey.sessions[visit.order]
  minutes: List<Size> = List.filled_by(session.target_hours.size, target => {
    hours = session.target_hours[target]
    sure = @watched.intersection(hours).minutes()
      + sure_minutes(opening.needs, hours.intersection(@remaining))
    if sure >= @square.survey.rules.targets[target].shortest_visit { sure } else { 0 }
  })

  Candidate { ..visit, minutes, is_planned: false }
}

// Lists the shares of one visit that meet this many targets, beside the rest of `asked` and any
// choice of past visits.
fn Forecast.enough_shares(self, asked: [Candidate], at: Size, targets: Size) -> List<List<Size>> {
  made = @problem.candidates.filter(candidate => not candidate.is_planned)
  problem = Problem { ..@problem, candidates: worth_weighing(made + asked) }
  position = problem.candidates.find(asked[at]) else panic("each visit of a plan earns something")
  neighbors = problem.ways().neighbors[position]
  goal = Score { met: targets, planned: 0, minutes: 0 }
  var found = List<List<Size>>()
  for before in neighbors.before.value {
    for after in neighbors.after.value {
      if problem.ties(before.combination.tally, asked[at], after.combination.tally, goal) {
        found.push(@shares(asked[at], before.combination.tally.beside(after.combination.tally)))
      }
    }
  }

  found
}

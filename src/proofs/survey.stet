// Why more watching never hurts: every visit earns at least what it did, and keeps its date.

part of survey

spec fn Square.extends(self, before: Square) -> Bool {
  @survey == before.survey and @bad_weather == before.bad_weather and every minute: Int {
    if before.was_watched(minute) { @was_watched(minute) }
  }
}

proof fn more_watching_never_hurts(
  before: Square,
  after: Square,
  former: Progress,
  latest: Progress,
  now: Minute,
) {
  require after.extends(before)
  require any first: Derivation { first.explains(former, before, now) }
  require any second: Derivation { second.explains(latest, after, now) }
  claim latest.is_as_complete_as(former)

  prove every first: Derivation {
    every second: Derivation {
      if first.explains(former, before, now) and second.explains(latest, after, now) {
        latest.is_as_complete_as(former)
      }
    }
  } by {
    more_watching_improves(
      before.survey, first.watched, second.watched, first.problem, second.problem,
    )
    choice.best_never_worsens(first.problem, second.problem, first.picks, second.picks)
  }
}

proof fn more_watching_improves(
  survey: Survey,
  fewer: Times,
  more: Times,
  first: Problem,
  second: Problem,
) {
  require every minute: Int {
    if fewer.has(minute) { more.has(minute) }
  }

  require survey.poses(first, fewer), survey.poses(second, more)
  claim second.improves_on(first)
}

// Each listed visit has the minutes of its pick, so the two add up alike.
proof fn listed_visits_add_up(
  survey: Survey,
  derivation: Derivation,
  tally: Tally,
  progress: Progress,
) {
  spec problem = derivation.problem
  spec picks = derivation.picks

  require survey.poses(problem, derivation.watched), problem.adds_up(picks, tally)
  require progress.visits.size == picks.size
  require every at, pick in picks { survey.yields(progress.visits[at], pick, derivation.watched) }
  require progress.earned == tally.earned, progress.met == problem.met_by(picks)

  claim progress.adds_up(survey.rules.targets)

  prove every target in 0..problem.goals.size {
    progress.listed_minutes(target) == problem.total(picks, target)
  }
}

// A minute in two listed visits would be one that the protocol is refused for.
proof fn listed_visits_share_nothing(survey: Survey, derivation: Derivation, progress: Progress) {
  spec picks = derivation.picks

  require survey.poses(derivation.problem, derivation.watched), derivation.problem.allows(picks)
  require progress.visits.size == picks.size
  require every at, pick in picks { survey.yields(progress.visits[at], pick, derivation.watched) }

  claim if survey.rules.days_apart >= 1 { progress.counts_no_minute_twice() }

  prove every later in 0..picks.size {
    every earlier in 0..later {
      every minute: Int {
        if survey.rules.days_apart >= 1 {
          not (progress.visits[earlier].parts.has(minute)
            and progress.visits[later].parts.has(minute))
        }
      }
    }
  } by {
    apart_sessions_share_nothing(survey, picks[earlier], picks[later], minute)
  }
}

proof fn apart_sessions_share_nothing(survey: Survey, earlier: Size, later: Size, minute: Int) {
  require earlier < survey.sessions.size, later < survey.sessions.size

  spec first = survey.sessions[earlier]
  spec second = survey.sessions[later]

  require survey.rules.days_apart >= 1
  require first.date.day_number() + survey.rules.days_apart <= second.date.day_number()

  claim every a in first.target_hours {
    every b in second.target_hours { not (a.has(minute) and b.has(minute)) }
  }

  prove every mine, a in first.target_hours {
    every theirs, b in second.target_hours {
      if a.has(minute) and b.has(minute) {
        SharedMinute {
          minute,
          earlier: Credit { date: first.date, target: mine },
          later: Credit { date: second.date, target: theirs },
        }.arises(survey.rules, survey.sun_table)
      }
    }
  }
}

proof fn sessions_have_the_open_minutes(survey: Survey) {
  claim every minute: Int {
    survey.is_open_at(minute) == any session in survey.sessions { session.hours.has(minute) }
  }

  claim every date: Date {
    every minute: Int {
      if survey.accepts(date, minute) { survey.is_open_at(minute) }
    }
  }
}

pub proof fn problem_agrees(survey: Survey, problem: Problem, watched: Times, picks: [Size]) {
  require survey.poses(problem, watched)
  claim problem.allows(picks) == survey.allows(picks)
  claim problem.met_by(picks) == survey.met_by(picks, watched)

  prove every target in 0..problem.goals.size {
    problem.total(picks, target) == survey.total(picks, watched, target)
  }
}

pub proof fn best_is_the_most(survey: Survey, problem: Problem, watched: Times, best: [Size]) {
  require survey.poses(problem, watched), problem.is_best(best)
  claim every targets: Int {
    survey.can_meet(watched, targets) == (targets <= problem.met_by(best))
  }

  problem_agrees(survey, problem, watched, best)
  prove every picks: [Size] {
    if survey.allows(picks) { survey.met_by(picks, watched) <= problem.met_by(best) }
  } by {
    problem_agrees(survey, problem, watched, picks)
  }
}

// Says that this is the most targets that the square's watching before `now` can meet.
pub spec fn Square.has_met(self, met: Int, now: Minute) -> Bool {
  any watched: Times {
    @had_fair_watching(watched, now)
      and every targets: Int { @survey.can_meet(watched, targets) == (targets <= met) }
  }
}

pub proof fn progress_is_the_most(square: Square, now: Minute, progress: Progress) {
  require any derivation: Derivation { derivation.explains(progress, square, now) }
  claim square.has_met(progress.met, now)

  prove every derivation: Derivation {
    if derivation.explains(progress, square, now) { square.has_met(progress.met, now) }
  } by {
    best_is_the_most(square.survey, derivation.problem, derivation.watched, derivation.picks)
  }
}

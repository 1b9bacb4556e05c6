// A square and its calendar, and what has counted there so far: the visits that are chosen, and
// each outing's valid part.

import time { Date }
import ./choice { Candidate, Problem, Tally }
import ./overlaps { Credit, SharedMinute, earliest_shared_minute, shares_no_minute }
import ./protocol { Protocol, SunTable, Target }
import ./sessions {
  MissingSun, Session, are_in_order, calendar, is_calendar, is_open, repeat_no_minute,
  waste_no_minute,
}
import ./times { Minute, Span, Times, first_minute, last_minute }
import ./visits { Visit, earnings, fair_watching, is_earning, visit_in }

part proofs/survey

// A protocol, laid out on the dates of one sun table.
pub type Survey {
  pub readonly rules: Protocol,
  pub readonly sun_table: SunTable,
  pub readonly sessions: List<Session>,
}
  claim every session in @sessions { session.target_hours.size == @rules.targets.size }
  claim is_calendar(@sessions, @rules, @sun_table)
  claim are_in_order(@sessions)
  claim repeat_no_minute(@sessions, @rules.days_apart)
  claim waste_no_minute(@sessions, @rules, @sun_table)
  claim shares_no_minute(@rules, @sun_table)

pub fn Survey.new(rules: Protocol, sun_table: SunTable) -> Survey fails MissingSun | SharedMinute {
  spec has_every_date = every date: Date {
    if rules.is_in_season(date) { sun_table.has(date) }
  }

  claim succeeds == (has_every_date and shares_no_minute(rules, sun_table))
  claim (fails MissingSun(_)) == not has_every_date
  claim if fails SharedMinute(found) { found.is_earliest(rules, sun_table) }

  claim if succeeds {
    result.rules == rules and identical(result.sun_table, sun_table)
  }

  sessions = calendar(rules, sun_table)
  if earliest_shared_minute(sessions, rules, sun_table) is some(found) { fail found }
  Survey { rules, sun_table, sessions }
}

pub spec fn Survey.accepts(self, date: Date, minute: Int) -> Bool {
  any session in @sessions {
    session.date == date and any hours in session.target_hours { hours.has(minute) }
  }
}

// Says that some target's season and window have this minute, going by the protocol alone.
pub spec fn Survey.is_open_at(self, minute: Int) -> Bool {
  any date: Date { is_open(@rules, @sun_table, date, minute) }
}

// Says that the picks are different sessions, in order, at least the required days apart.
pub spec fn Survey.allows(self, picks: [Size]) -> Bool {
  (every pick in picks { pick < @sessions.size }) and every later in 0..picks.size {
    every earlier in 0..later {
      picks[earlier] < picks[later]
        and @sessions[picks[earlier]].date.day_number() + @rules.days_apart
          <= @sessions[picks[later]].date.day_number()
    }
  }
}

// Returns what watching at these times earns for a target, in the session at `order`.
pub spec fn Survey.earns(self, watched: Times, order: Int, target: Int) -> Int {
  claim result >= 0

  if not (0 <= order < @sessions.size and 0 <= target < @rules.targets.size) { return 0 }
  earnings(watched, @sessions[order].target_hours[target], @rules.targets[target].shortest_visit)
}

pub spec fn Survey.total(self, picks: [Size], watched: Times, target: Int) -> Int {
  picks.sum(order => @earns(watched, order, target))
}

pub spec fn Survey.meets(self, picks: [Size], watched: Times, target: Int) -> Bool {
  @rules.targets.get(target) is some(goal) and @total(picks, watched, target) >= goal.minutes
}

// Counts the targets that these sessions meet, with watching at these times.
pub spec fn Survey.met_by(self, picks: [Size], watched: Times) -> Int {
  range_list(0, @rules.targets.size).count(target => @meets(picks, watched, target))
}

internal spec fn Survey.can_meet(self, watched: Times, targets: Int) -> Bool {
  opaque
  any picks: [Size] { @allows(picks) and @met_by(picks, watched) >= targets }
}

// Says that some minute from `now` on earns something in the session at `order`.
pub spec fn Survey.earns_from(self, now: Int, watched: Times, order: Int) -> Bool {
  session = @sessions.get(order) else return false
  any at, target in @rules.targets {
    any minute: Int {
      minute >= now and is_earning(minute, watched, session.target_hours[at], target.shortest_visit)
    }
  }
}

pub data Outing { observer: Text, span: Span }

pub spec fn Outing.has(self, minute: Int) -> Bool { @span.start <= minute < @span.end }

// Says that the span is all within one visit's windows.
pub spec fn Survey.is_in_one_visit(self, span: Span) -> Bool {
  any session in @sessions {
    any window in session.hours.spans { window.start <= span.start and span.end <= window.end }
  }
}

// Says that no visit has a minute of both spans.
pub spec fn Survey.keeps_apart(self, one: Span, other: Span) -> Bool {
  every session in @sessions {
    not (session.hours.touches(one) and session.hours.touches(other))
  }
}

// Squares that have the same sun table share one Survey.
pub data Square { name: Text, survey: Frozen<Survey>, outings: List<Outing>, bad_weather: Times }

// `minutes` has what the visit earns for each target, in the protocol's order.
pub data ChosenVisit { date: Date, parts: Times, minutes: List<Size> }

// `earned` has the minutes for each target, which stop at its length. `met` counts targets.
pub data Progress { visits: List<ChosenVisit>, earned: List<Size>, met: Size }

pub fn Progress.is_finished(self) -> Bool { @met == @earned.size }

pub spec fn Progress.counts(self, minute: Int) -> Bool {
  any visit in @visits { visit.parts.has(minute) }
}

// Says that no minute is in two of the listed visits, whatever their targets.
pub spec fn Progress.counts_no_minute_twice(self) -> Bool {
  every later in 0..@visits.size {
    every earlier in 0..later {
      every minute: Int {
        not (@visits[earlier].parts.has(minute) and @visits[later].parts.has(minute))
      }
    }
  }
}

// Counts the listed visits that have a minute from `now` on.
pub spec fn Progress.visits_from(self, now: Int) -> Int {
  @visits.count(visit => visit.goes_on_from(now))
}

pub spec fn ChosenVisit.goes_on_from(self, now: Int) -> Bool {
  any minute: Int { minute >= now and @parts.has(minute) }
}

// Adds up what the listed visits earn for one target.
pub spec fn Progress.listed_minutes(self, target: Int) -> Int {
  @visits.sum(visit => visit.minutes.get(target) else 0)
}

// Says that the score is just what the listed visits earn, target by target.
pub spec fn Progress.adds_up(self, targets: [Target]) -> Bool {
  @earned.size == targets.size
    and (every at, target in targets { @earned[at] == min(@listed_minutes(at), target.minutes) })
    and @met == range_list(0, targets.size).count(at => @meets(targets, at))
}

pub spec fn Progress.meets(self, targets: [Target], at: Int) -> Bool {
  targets.get(at) is some(target) and @listed_minutes(at) >= target.minutes
}

// Says that the visit has the date of the session at `order`, and all that its watching earns.
pub spec fn Survey.yields(self, visit: ChosenVisit, order: Int, watched: Times) -> Bool {
  session = @sessions.get(order) else return false
  visit.date == session.date
    and visit.minutes.size == @rules.targets.size
    and (every at, target in @rules.targets {
      visit.minutes[at] == earnings(watched, session.target_hours[at], target.shortest_visit)
    })
    and every minute: Int {
      visit.parts.has(minute) == any at, target in @rules.targets {
        is_earning(minute, watched, session.target_hours[at], target.shortest_visit)
      }
    }
}

pub spec fn Square.was_watched(self, minute: Int) -> Bool {
  any outing in @outings { outing.has(minute) }
}

// What lies behind a Progress. Only claims use it.
pub data Derivation { watched: Times, problem: Problem, picks: List<Size> }

// Says that the progress lists a best choice among the square's valid minutes, and what that earns.
pub spec fn Derivation.explains(self, progress: Progress, square: Square, now: Minute) -> Bool {
  opaque
  square.had_fair_watching(@watched, now)
    and square.survey.poses(@problem, @watched)
    and @problem.is_best(@picks)
    and progress.visits.size == @picks.size
    and (every at, pick in @picks { square.survey.yields(progress.visits[at], pick, @watched) })
    and progress.met == @problem.met_by(@picks)
    and progress.earned.sum() == @problem.minutes_by(@picks)
}

pub spec fn Square.had_fair_watching(self, watched: Times, now: Minute) -> Bool {
  every minute: Int {
    watched.has(minute) == (@was_watched(minute) and not @bad_weather.has(minute) and minute < now)
  }
}

// Chooses among the visits that were made before `now`.
pub fn Square.progress(self, now: Minute) -> Progress {
  claim any derivation: Derivation { derivation.explains(result, self, now) }
  claim result.adds_up(@survey.rules.targets)
  claim every at, later in result.visits {
    every earlier in result.visits[..at] {
      later.date.day_number() - earlier.date.day_number() >= @survey.rules.days_apart
    }
  }

  claim if @survey.rules.days_apart >= 1 { result.counts_no_minute_twice() }
  claim every visit in result.visits {
    every minute: Int {
      if visit.parts.has(minute) {
        @was_watched(minute)
          and not @bad_weather.has(minute)
          and minute < now
          and @survey.accepts(visit.date, minute)
      }
    }
  }

  watched = @watched_before(now)
  problem = @survey.problem(watched)
  best = problem.best()
  chosen = best.picks.map(pick => @survey.chosen_visit(pick, watched))

  spec derivation = Derivation { watched, problem, picks: best.picks }
  spec tally = best.tally
  proof choice.tally_sums_to_minutes(problem, best.picks, best.tally, problem.goals.size)
  progress = Progress {
    visits: chosen,
    earned: best.tally.earned,
    met: problem.score(best.tally).met,
  }

  proof listed_visits_add_up(@survey, derivation, tally, progress)
  proof listed_visits_share_nothing(@survey, derivation, progress)

  // This is the derivation that the first claim says there is.
  prove derivation.explains(progress, self, now)
  progress
}

pub proof fn finished_means_every_target_is_met(square: Square, now: Minute) {
  claim if square.progress(now) returns progress {
    progress.is_finished() == every at, target in square.survey.rules.targets {
      progress.listed_minutes(at) >= target.minutes
    }
  }
}

pub spec fn Progress.is_as_complete_as(self, other: Progress) -> Bool {
  @met > other.met or (@met == other.met and @earned.sum() >= other.earned.sum())
}

pub proof fn another_outing_never_hurts(before: Square, after: Square, now: Minute) {
  require after.survey == before.survey, after.bad_weather == before.bad_weather
  require every outing in before.outings { after.outings.has(outing) }
  claim if before.progress(now) returns former and after.progress(now) returns latest {
    latest.is_as_complete_as(former)
  } by {
    more_watching_never_hurts(before, after, before.progress(now), after.progress(now), now)
  }
}

// It makes no difference how many people watched each minute.
pub proof fn companions_add_nothing(alone: Square, together: Square, now: Minute) {
  require together.survey == alone.survey, together.bad_weather == alone.bad_weather
  require every minute: Int { together.was_watched(minute) == alone.was_watched(minute) }
  claim if alone.progress(now) returns one and together.progress(now) returns many {
    many.met == one.met and many.earned.sum() == one.earned.sum()
  } by {
    more_watching_never_hurts(alone, together, alone.progress(now), together.progress(now), now)
    more_watching_never_hurts(together, alone, together.progress(now), alone.progress(now), now)
  }
}

// `valid` is the part of an outing that's in season, in a window and in good weather. `counted` is
// the part of that which belongs to a chosen visit.
pub data TrimmedOuting { outing: Outing, valid: Times, counted: Times }

pub fn Square.trimmed_outings(self, now: Minute) -> List<TrimmedOuting> {
  claim is_permutation(result.map(one => one.outing), @outings)
  claim every one in result {
    every minute: Int {
      one.valid.has(minute)
        == (one.outing.has(minute)
          and minute < now
          and not @bad_weather.has(minute)
          and @survey.is_open_at(minute))
    }
  }

  claim if @progress(now) returns progress {
    every one in result {
      every minute: Int {
        one.counted.has(minute) == (one.outing.has(minute) and progress.counts(minute))
      }
    }
  }

  claim every one in result {
    every minute: Int {
      if one.counted.has(minute) { one.valid.has(minute) }
    }
  }

  proof sessions_have_the_open_minutes(@survey)
  valid = @watched_before(now).intersection(@survey.open_hours())
  counted = @progress(now).counted()
  in_order = @outings.sorted_by(outing => outing.span.start)
  trimmed = in_order.map(outing => outing.trimmed(valid, counted))
  prove trimmed.map(one => one.outing) == in_order
  trimmed
}

fn Outing.trimmed(self, valid: Times, counted: Times) -> TrimmedOuting {
  claim result.outing == self
  claim every minute: Int {
    result.valid.has(minute) == (@has(minute) and valid.has(minute))
  }

  claim every minute: Int {
    result.counted.has(minute) == (@has(minute) and counted.has(minute))
  }

  whole = Times.of([@span])
  TrimmedOuting {
    outing: self,
    valid: whole.intersection(valid),
    counted: whole.intersection(counted),
  }
}

fn Survey.open_hours(self) -> Times {
  claim every minute: Int { result.has(minute) == @is_open_at(minute) }

  proof sessions_have_the_open_minutes(self)
  Times.of(@sessions.flat_map(session => session.hours.spans))
}

fn Progress.counted(self) -> Times {
  claim every minute: Int { result.has(minute) == @counts(minute) }

  Times.of(@visits.flat_map(visit => visit.parts.spans))
}

internal fn Square.watched_before(self, now: Minute) -> Times {
  claim @had_fair_watching(result, now)

  fair_watching(@outings.map(outing => outing.span), @bad_weather)
    .intersection(Times.between(first_minute, now))
}

internal fn Survey.visit(self, order: Int, watched: Times) -> Visit {
  visit_in(@sessions[order], watched, @rules.targets)
}

fn Survey.chosen_visit(self, order: Int, watched: Times) -> ChosenVisit {
  claim @yields(result, order, watched)

  visit = @visit(order, watched)
  ChosenVisit { date: @sessions[order].date, parts: visit.parts(), minutes: visit.minutes() }
}

// There's a candidate for each session, in the same position, even if it earns nothing.
internal fn Survey.problem(self, watched: Times) -> Problem {
  claim @poses(result, watched)

  Problem {
    candidates: List.filled_by(@sessions.size, order => Candidate {
      order,
      day: @sessions[order].date.day_number(),
      minutes: @visit(order, watched).minutes(),
    }),
    goals: @rules.targets.map(target => target.minutes),
    days_apart: @rules.days_apart,
  }
}

// Says that the problem has the protocol's goals, and just what each session's watching earns.
internal spec fn Survey.poses(self, problem: Problem, watched: Times) -> Bool {
  problem.goals == @rules.targets.map(target => target.minutes)
    and problem.days_apart == @rules.days_apart
    and problem.candidates.size == @sessions.size
    and every order, candidate in problem.candidates {
      candidate.order == order
        and candidate.day == @sessions[order].date.day_number()
        and not candidate.is_planned
        and every at, target in @rules.targets {
          candidate.minutes[at]
            == earnings(watched, @sessions[order].target_hours[at], target.shortest_visit)
        }
    }
}

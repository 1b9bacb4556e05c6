// The library's entry point: describe a Square, and ask for its progress.

import time { Date }
import ./choice { Candidate, Problem }
import ./protocol { Protocol, SunTable }
import ./sessions { Session, calendar }
import ./times { Minute, Span, Times, first_minute }
import ./visits { Visit, fair_watching, visit_in }

// A protocol, laid out on the dates of one sun table.
pub type Survey { pub readonly rules: Protocol, pub readonly sessions: List<Session> }

pub fn Survey.new(rules: Protocol, sun_table: SunTable) -> Survey {
  Survey { rules, sessions: calendar(rules, sun_table) }
}

pub data Outing { observer: Text, span: Span }

// Squares that have the same sun table share one Survey.
pub data Square { name: Text, survey: Frozen<Survey>, outings: List<Outing>, bad_weather: Times }

// `minutes` has what the visit earns for each target, in the protocol's order.
pub data ChosenVisit { date: Date, parts: Times, minutes: List<Size> }

// `earned` has the minutes for each target, which stop at its length. `met` counts targets.
pub data Progress { visits: List<ChosenVisit>, earned: List<Size>, met: Size }

pub fn Progress.is_finished(self) -> Bool { @met == @earned.size }

// Chooses among the visits that were made before `now`.
pub fn Square.progress(self, now: Minute) -> Progress {
  watched = @watched_before(now)
  problem = @survey.problem(watched)
  best = problem.best()
  chosen = best.picks.map(pick => {
    visit = @survey.visit(pick, watched)
    ChosenVisit {
      date: @survey.sessions[pick].date,
      parts: visit.parts(),
      minutes: visit.minutes(),
    }
  })

  Progress { visits: chosen, earned: best.tally.earned, met: problem.score(best.tally).met }
}

// `valid` is the part of an outing that's in season, in a window and in good weather. `counted` is
// the part of that which belongs to a chosen visit.
pub data TrimmedOuting { outing: Outing, valid: Times, counted: Times }

pub fn Square.trimmed_outings(self, now: Minute) -> List<TrimmedOuting> {
  in_session = Times.of(@survey.sessions.flat_map(session => session.hours.spans))
  valid = @watched_before(now).intersection(in_session)
  counted = Times.of(@progress(now).visits.flat_map(visit => visit.parts.spans))
  @outings.sorted_by(outing => outing.span.start).map(outing => {
    whole = Times.of([outing.span])
    TrimmedOuting { outing, valid: whole.intersection(valid), counted: whole.intersection(counted) }
  })
}

internal fn Square.watched_before(self, now: Minute) -> Times {
  fair_watching(@outings.map(outing => outing.span), @bad_weather)
    .intersection(Times.between(first_minute, now))
}

fn Survey.visit(self, order: Int, watched: Times) -> Visit {
  visit_in(@sessions[order], watched, @rules.targets)
}

// There's a candidate for each session, in the same position, even if it earns nothing.
internal fn Survey.problem(self, watched: Times) -> Problem {
  Problem {
    candidates: List.filled_by(@sessions.size, order => Candidate {
      order,
      day: @sessions[order].date.day_number(),
      minutes: @visit(order, watched).minutes(),
    }),
    goals: @rules.targets.map(target => target.minutes),
    days_apart: @rules.days_apart,
  }
}

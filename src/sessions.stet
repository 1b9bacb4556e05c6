// The survey's calendar. A session is one chance to visit a square, such as the dawn of 3 April.
// Windows of one date that overlap or touch make one session, and no minute is in two sessions.

import time { Date }
import ./protocol { Protocol, SunTable }
import ./times { Times }

// `target_hours` has the part of `hours` that's valid for each target, in the protocol's order.
pub data Session { date: Date, hours: Times, target_hours: List<Times> }

pub data MissingSun { date: Date }

// Says that each target gets the minutes of the session that are in its season and windows.
pub spec fn Session.follows(self, rules: Protocol, sun_table: SunTable) -> Bool {
  sun = sun_table.get(@date) else return false
  @target_hours.size == rules.targets.size and every at, target in rules.targets {
    every minute: Int {
      @target_hours[at].has(minute) == (@hours.has(minute) and target.accepts(@date, sun, minute))
    }
  }
}

pub spec fn share_no_minute(sessions: [Session]) -> Bool {
  every later in 0..sessions.size {
    every earlier in 0..later {
      every minute: Int {
        not (sessions[earlier].hours.has(minute) and sessions[later].hours.has(minute))
      }
    }
  }
}

// Lists the sessions in order. It fails if the table lacks a date of some season, since leaving
// that date out would lose its outings unnoticed.
pub fn calendar(rules: Protocol, sun_table: SunTable) -> List<Session> {
  claim if succeeds {
    every session in result { session.follows(rules, sun_table) }
  }

  claim if succeeds { share_no_minute(result) }

  var sessions = List<Session>(), taken = Times.of([])
  for date in rules.dates() {
    invariant share_no_minute(sessions) and are_within(sessions, taken)

    sun = sun_table.get(date) else fail MissingSun { date }
    valid = rules.targets.map(target => target.hours(date, sun))
    for span in Times.of(valid.flat_map(hours => hours.spans)).spans {
      invariant every session in sessions { session.follows(rules, sun_table) }
      invariant share_no_minute(sessions) and are_within(sessions, taken)

      // In a short night, dusk may run into the next date's dawn, and then keeps those minutes.
      hours = Times.of([span]).without(taken)
      if hours.is_empty() { continue }
      taken = taken.union(hours)
      sessions.push(Session {
        date,
        hours,
        target_hours: valid.map(all => all.intersection(hours)),
      })
    }
  }

  sessions
}

spec fn are_within(sessions: [Session], taken: Times) -> Bool {
  every session in sessions {
    every minute: Int {
      if session.hours.has(minute) { taken.has(minute) }
    }
  }
}

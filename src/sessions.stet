// The survey's calendar. A session is one chance to visit a square, such as the dawn of 3 April.
// Windows of one date that overlap or touch make one session, and no minute is in two sessions.

import time { Date }
import ./protocol { Protocol, SunTable, Target }
import ./times { Times }

part proofs/sessions

// `target_hours` has the part of `hours` that's valid for each target, in the protocol's order.
pub data Session { date: Date, hours: Times, target_hours: List<Times> }

pub data MissingSun { date: Date }

// Says that the minute is valid for the target at this position in the protocol.
pub spec fn Session.offers(self, target: Int, minute: Int) -> Bool {
  @target_hours.get(target) is some(hours) and hours.has(minute)
}

// Says that each target gets the minutes of the session that are in its season and windows.
pub spec fn Session.follows(self, rules: Protocol, sun_table: SunTable) -> Bool {
  sun = sun_table.get(@date) else return false
  @target_hours.size == rules.targets.size and every at, target in rules.targets {
    every minute: Int {
      @target_hours[at].has(minute) == (@hours.has(minute) and target.accepts(@date, sun, minute))
    }
  }
}

pub spec fn share_no_minute(sessions: [Session]) -> Bool {
  every later in 0..sessions.size {
    every earlier in 0..later {
      every minute: Int {
        not (sessions[earlier].hours.has(minute) and sessions[later].hours.has(minute))
      }
    }
  }
}

// Says that the target is in season on this date, and one of its windows is open at that minute.
pub spec fn is_open_for(target: Target, sun_table: SunTable, date: Date, minute: Int) -> Bool {
  sun_table.get(date) is some(sun) and target.accepts(date, sun, minute)
}

// Says that nobody who keeps to a target's window watches in vain. Each minute earns for that
// target on the window's date, or else in a visit that's early enough to be chosen as well.
pub spec fn waste_no_minute(sessions: [Session], rules: Protocol, sun_table: SunTable) -> Bool {
  opaque
  every at, target in rules.targets {
    every date: Date {
      every minute: Int {
        if is_open_for(target, sun_table, date, minute) {
          any session in sessions {
            session.offers(at, minute)
              and (session.date == date
                or session.date.day_number() + rules.days_apart <= date.day_number())
          }
        }
      }
    }
  }
}

// Says that one of this date's windows is open at that minute, for a target that's in season.
pub spec fn is_open(rules: Protocol, sun_table: SunTable, date: Date, minute: Int) -> Bool {
  sun_table.get(date) is some(sun)
    and any target in rules.targets { target.accepts(date, sun, minute) }
}

// In a short night, dusk may run into the next date's dawn, and then keeps those minutes.
pub spec fn belongs_to(rules: Protocol, sun_table: SunTable, date: Date, minute: Int) -> Bool {
  is_open(rules, sun_table, date, minute) and every earlier: Date {
    if earlier < date { not is_open(rules, sun_table, earlier, minute) }
  }
}

pub spec fn stays_open(rules: Protocol, sun_table: SunTable, date: Date, a: Int, b: Int) -> Bool {
  every minute in a..=b { is_open(rules, sun_table, date, minute) }
}

// Says that the session is one visit, and all of it: two of a date's minutes are in it together
// just if its windows don't shut between them.
pub spec fn Session.is_one_visit(self, rules: Protocol, sun_table: SunTable) -> Bool {
  @hours.spans.size > 0
    and (every minute: Int {
      if @hours.has(minute) { belongs_to(rules, sun_table, @date, minute) }
    })
    and every mine: Int {
      every other: Int {
        if @hours.has(mine) and belongs_to(rules, sun_table, @date, other) {
          @hours.has(other)
            == stays_open(rules, sun_table, @date, min(mine, other), max(mine, other))
        }
      }
    }
}

// Says that no valid minute is left out, and that they're grouped as the protocol has it.
pub spec fn is_calendar(sessions: [Session], rules: Protocol, sun_table: SunTable) -> Bool {
  opaque
  (every session in sessions {
    session.follows(rules, sun_table) and session.is_one_visit(rules, sun_table)
  })
    and every date: Date {
      every minute: Int {
        if is_open(rules, sun_table, date, minute) {
          any session in sessions { session.hours.has(minute) }
        }
      }
    }
}

// Lists the sessions in order. It fails if the table lacks a date of some season, since leaving
// that date out would lose its outings unnoticed.
pub fn calendar(rules: Protocol, sun_table: SunTable) -> List<Session> {
  claim succeeds == every date: Date {
    if rules.is_in_season(date) { sun_table.has(date) }
  }

  claim if succeeds { is_calendar(result, rules, sun_table) }
  claim if succeeds {
    every session in result { session.follows(rules, sun_table) }
  }

  claim if succeeds { share_no_minute(result) }
  claim if succeeds { waste_no_minute(result, rules, sun_table) }

  dates = rules.dates()
  var sessions = List<Session>(), taken = Times.of([])
  for at, date in dates {
    invariant every minute: Int {
      taken.has(minute) == any done in dates[..at] { is_open(rules, sun_table, done, minute) }
    }

    invariant every session in sessions {
      session.follows(rules, sun_table) and session.is_one_visit(rules, sun_table)
    }

    invariant share_no_minute(sessions) and are_within(sessions, taken)
    invariant every minute: Int {
      if taken.has(minute) {
        any session in sessions { session.hours.has(minute) }
      }
    }

    sun = sun_table.get(date) else fail MissingSun { date }
    valid = rules.targets.map(target => target.hours(date, sun))
    open = Times.of(valid.flat_map(hours => hours.spans))
    prove every minute: Int { open.has(minute) == is_open(rules, sun_table, date, minute) }
    prove every minute: Int {
      belongs_to(rules, sun_table, date, minute) == (open.has(minute) and not taken.has(minute))
    }

    runs = open.runs_without(taken)
    today = runs.map(hours => Session {
      date,
      hours,
      target_hours: valid.map(all => all.intersection(hours)),
    })

    prove every session in today { session.follows(rules, sun_table) }
    prove every session in today { session.is_one_visit(rules, sun_table) } by {
      run_is_one_visit(session, rules, sun_table, open, taken)
    }

    sessions.append(today)
    taken = taken.union(open)
  }

  sessions
}

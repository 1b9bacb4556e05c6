// The survey's calendar. A session is one chance to visit a square, such as the dawn of 3 April.
// Windows of one date that overlap or touch make one session. Sessions of different dates may
// overlap, as when a night runs into the next dawn, but no target can earn a minute twice.

import time { Date }
import ./protocol { Protocol, SunTable, Target }
import ./times { Times }

part proofs/sessions

// `target_hours` has the part of `hours` that's valid for each target, in the protocol's order.
pub data Session { date: Date, hours: Times, target_hours: List<Times> }

pub data MissingSun { date: Date }

// Says that the minute is valid for the target at this position in the protocol.
pub spec fn Session.offers(self, target: Int, minute: Int) -> Bool {
  @target_hours.get(target) is some(hours) and hours.has(minute)
}

// Says that each target gets the minutes of the session that belong to its date.
pub spec fn Session.follows(self, rules: Protocol, sun_table: SunTable) -> Bool {
  @target_hours.size == rules.targets.size and every at, target in rules.targets {
    every minute: Int {
      @target_hours[at].has(minute)
        == (@hours.has(minute) and belongs_to(target, rules.days_apart, sun_table, @date, minute))
    }
  }
}

// Says that the dates never go back, and that the sessions of one date have no minute in common.
pub spec fn are_in_order(sessions: [Session]) -> Bool {
  every later in 0..sessions.size {
    every earlier in 0..later {
      sessions[earlier].date < sessions[later].date
        or (sessions[earlier].date == sessions[later].date and every minute: Int {
          not (sessions[earlier].hours.has(minute) and sessions[later].hours.has(minute))
        })
    }
  }
}

// Says that two sessions which could both be chosen never offer a target the same minute.
pub spec fn repeat_no_minute(sessions: [Session], days_apart: Int) -> Bool {
  opaque
  every later in 0..sessions.size {
    every earlier in 0..later {
      if sessions[earlier].date.day_number() + days_apart <= sessions[later].date.day_number() {
        every target: Int {
          every minute: Int {
            not (sessions[earlier].offers(target, minute)
              and sessions[later].offers(target, minute))
          }
        }
      }
    }
  }
}

// Says that the target is in season on this date, and one of its windows is open at that minute.
pub spec fn is_open_for(target: Target, sun_table: SunTable, date: Date, minute: Int) -> Bool {
  sun_table.get(date) is some(sun) and target.accepts(date, sun, minute)
}

// Says that nobody who keeps to a target's window watches in vain. Each minute earns for that
// target on the window's date, or else in a visit that's early enough to be chosen as well.
pub spec fn waste_no_minute(sessions: [Session], rules: Protocol, sun_table: SunTable) -> Bool {
  opaque
  every at, target in rules.targets {
    every date: Date {
      every minute: Int {
        if is_open_for(target, sun_table, date, minute) {
          any session in sessions {
            session.offers(at, minute)
              and (session.date == date
                or session.date.day_number() + rules.days_apart <= date.day_number())
          }
        }
      }
    }
  }
}

// Says that one of this date's windows is open at that minute, for a target that's in season.
pub spec fn is_open(rules: Protocol, sun_table: SunTable, date: Date, minute: Int) -> Bool {
  any target in rules.targets { is_open_for(target, sun_table, date, minute) }
}

// A date gives up a target's minute only to one that has it for the same target, and is early
// enough to be chosen as well.
pub spec fn belongs_to(
  target: Target,
  days_apart: Int,
  sun_table: SunTable,
  date: Date,
  minute: Int,
) -> Bool {
  is_open_for(target, sun_table, date, minute) and every earlier: Date {
    if earlier < date and earlier.day_number() + days_apart <= date.day_number() {
      not is_open_for(target, sun_table, earlier, minute)
    }
  }
}

pub spec fn stays_open(rules: Protocol, sun_table: SunTable, date: Date, a: Int, b: Int) -> Bool {
  every minute in a..=b { is_open(rules, sun_table, date, minute) }
}

// Says that the session is one visit, and all of it: two of a date's minutes are in it together
// just if its windows don't shut between them.
pub spec fn Session.is_one_visit(self, rules: Protocol, sun_table: SunTable) -> Bool {
  @hours.spans.size > 0
    and (every minute: Int {
      if @hours.has(minute) { is_open(rules, sun_table, @date, minute) }
    })
    and every mine: Int {
      every other: Int {
        if @hours.has(mine) {
          @hours.has(other)
            == stays_open(rules, sun_table, @date, min(mine, other), max(mine, other))
        }
      }
    }
}

// Says that no valid minute is left out, and that they're grouped as the protocol has it.
pub spec fn is_calendar(sessions: [Session], rules: Protocol, sun_table: SunTable) -> Bool {
  opaque
  (every session in sessions {
    session.follows(rules, sun_table) and session.is_one_visit(rules, sun_table)
  })
    and every date: Date {
      every minute: Int {
        if is_open(rules, sun_table, date, minute) {
          any session in sessions { session.date == date and session.hours.has(minute) }
        }
      }
    }
}

// Lists the sessions in order. It fails if the table lacks a date of some season, since leaving
// that date out would lose its outings unnoticed.
pub fn calendar(rules: Protocol, sun_table: SunTable) -> List<Session> {
  claim succeeds == every date: Date {
    if rules.is_in_season(date) { sun_table.has(date) }
  }

  claim if succeeds { is_calendar(result, rules, sun_table) }
  claim if succeeds {
    are_in_order(result) and repeat_no_minute(result, rules.days_apart)
  }

  claim if succeeds { waste_no_minute(result, rules, sun_table) }

  dates = rules.dates()
  if dates.first_where(one => not sun_table.has(one)) is some(date) { fail MissingSun { date } }
  by_target = rules.targets.map(target => own_hours(target, rules.days_apart, sun_table, dates))

  var sessions = List<Session>()
  for at, date in dates {
    invariant every session in sessions {
      session.follows(rules, sun_table) and session.is_one_visit(rules, sun_table)
    }

    invariant are_in_order(sessions) and every session in sessions { dates[..at].has(session.date) }
    invariant every done in dates[..at] { cover(sessions, rules, sun_table, done) }

    sessions.append(sessions_on(date, rules, sun_table, by_target.map(by_date => by_date[at])))
  }

  proof calendar_repeats_nothing(sessions, rules, sun_table)
  proof calendar_wastes_nothing(sessions, rules, sun_table)
  sessions
}

// `own` has the minutes that belong to this date, for each target.
fn sessions_on(date: Date, rules: Protocol, sun_table: SunTable, own: [Times]) -> List<Session> {
  proved require own.size == rules.targets.size
  proved require every at, target in rules.targets {
    every minute: Int {
      own[at].has(minute) == belongs_to(target, rules.days_apart, sun_table, date, minute)
    }
  }

  claim are_in_order(result) and cover(result, rules, sun_table, date)
  claim every session in result {
    session.date == date
      and session.follows(rules, sun_table)
      and session.is_one_visit(rules, sun_table)
  }

  valid = rules.targets.map(target => open_hours(target, sun_table, date))
  open = Times.of(valid.flat_map(hours => hours.spans))
  prove every minute: Int { open.has(minute) == is_open(rules, sun_table, date, minute) }

  sessions = open.spans.map(span => {
    hours = Times.between(span.start, span.end)
    Session { date, hours, target_hours: own.map(all => all.intersection(hours)) }
  })

  prove every at, session in sessions { session.is_one_visit(rules, sun_table) } by {
    run_is_one_visit(session, rules, sun_table, open, at)
  }

  sessions
}

// Returns the target's minutes that belong to each of the dates.
fn own_hours(target: Target, days_apart: Size, sun_table: SunTable, dates: [Date]) -> List<Times> {
  proved require every date: Date {
    if target.is_in_season(date) { dates.has(date) }
  }

  proved require every later in 0..dates.size {
    every earlier in 0..later { dates[earlier] < dates[later] }
  }

  claim result.size == dates.size
  claim every at, hours in result {
    every minute: Int {
      hours.has(minute) == belongs_to(target, days_apart, sun_table, dates[at], minute)
    }
  }

  // The first `ready` dates are early enough to be chosen as well, and `taken` has their minutes.
  var own = List<Times>(), ready = 0, taken = Times.of([])
  for at, date in dates {
    invariant own.size == at and 0 <= ready <= at
    invariant every done, hours in own {
      every minute: Int {
        hours.has(minute) == belongs_to(target, days_apart, sun_table, dates[done], minute)
      }
    }

    invariant every minute: Int {
      taken.has(minute)
        == any done in 0..ready { is_open_for(target, sun_table, dates[done], minute) }
    }

    while ready < at and time.days_between(dates[ready], date) >= days_apart {
      invariant 0 <= ready <= at
      invariant every minute: Int {
        taken.has(minute)
          == any done in 0..ready { is_open_for(target, sun_table, dates[done], minute) }
      }

      invariant every done in 0..ready {
        dates[done].day_number() + days_apart <= date.day_number()
      }

      taken = taken.union(open_hours(target, sun_table, dates[ready]))
      ready += 1
    }

    prove every other, earlier in dates {
      (other < ready) == (earlier < date and earlier.day_number() + days_apart <= date.day_number())
    }

    own.push(open_hours(target, sun_table, date).without(taken))
  }

  own
}

fn open_hours(target: Target, sun_table: SunTable, date: Date) -> Times {
  claim every minute: Int {
    result.has(minute) == is_open_for(target, sun_table, date, minute)
  }

  target.hours(date, sun_table.get(date) else panic("the calendar checked for every date"))
}

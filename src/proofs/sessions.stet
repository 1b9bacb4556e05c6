// Why each unbroken run of a date's windows is one visit, and each target gets a minute just once.

part of sessions

spec fn cover(sessions: [Session], rules: Protocol, sun_table: SunTable, date: Date) -> Bool {
  every minute: Int {
    if is_open(rules, sun_table, date, minute) {
      any session in sessions { session.date == date and session.hours.has(minute) }
    }
  }
}

proof fn run_is_one_visit(
  session: Session,
  rules: Protocol,
  sun_table: SunTable,
  open: Times,
  at: Size,
) {
  require at < open.spans.size, session.hours.spans == [open.spans[at]]
  require every minute: Int {
    open.has(minute) == is_open(rules, sun_table, session.date, minute)
  }

  claim session.is_one_visit(rules, sun_table)

  prove every mine: Int {
    every other: Int {
      if session.hours.has(mine) {
        session.hours.has(other)
          == stays_open(rules, sun_table, session.date, min(mine, other), max(mine, other))
      }
    }
  } by {
    times.one_span_joins(open, at, mine, other)
  }
}

proof fn calendar_repeats_nothing(sessions: [Session], rules: Protocol, sun_table: SunTable) {
  require are_in_order(sessions), every session in sessions { session.follows(rules, sun_table) }
  claim repeat_no_minute(sessions, rules.days_apart)
}

// A minute that a date gives up goes to an earlier one, and the earliest has nobody to give it to.
proof fn some_date_keeps(
  target: Target,
  days_apart: Size,
  sun_table: SunTable,
  date: Date,
  minute: Int,
) {
  require is_open_for(target, sun_table, date, minute)
  claim any keeper: Date {
    belongs_to(target, days_apart, sun_table, keeper, minute)
      and (keeper == date or keeper.day_number() + days_apart <= date.day_number())
  }

  if sun_table.keys()
        .filter(one => is_open_for(target, sun_table, one, minute))
        .min_by(one => one.day_number())
      is some(first) {
    prove belongs_to(target, days_apart, sun_table, first, minute)
  }
}

proof fn calendar_wastes_nothing(sessions: [Session], rules: Protocol, sun_table: SunTable) {
  require is_calendar(sessions, rules, sun_table)
  claim waste_no_minute(sessions, rules, sun_table)

  prove every at, target in rules.targets {
    every date: Date {
      every minute: Int {
        if is_open_for(target, sun_table, date, minute) {
          any session in sessions {
            session.offers(at, minute)
              and (session.date == date
                or session.date.day_number() + rules.days_apart <= date.day_number())
          }
        }
      }
    }
  } by {
    some_date_keeps(target, rules.days_apart, sun_table, date, minute)
  }
}

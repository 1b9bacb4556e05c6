// Why each unbroken run of a date's windows is one visit.

part of sessions

spec fn are_within(sessions: [Session], taken: Times) -> Bool {
  every session in sessions {
    every minute: Int {
      if session.hours.has(minute) { taken.has(minute) }
    }
  }
}

proof fn run_is_one_visit(
  session: Session,
  rules: Protocol,
  sun_table: SunTable,
  open: Times,
  taken: Times,
) {
  spec date = session.date

  require open.has_run(session.hours, taken)
  require every minute: Int { open.has(minute) == is_open(rules, sun_table, date, minute) }
  require every minute: Int {
    belongs_to(rules, sun_table, date, minute) == (open.has(minute) and not taken.has(minute))
  }

  claim session.is_one_visit(rules, sun_table)

  if open.spans.find_where(span => session.hours.is_rest_of(span, taken)) is some(at) {
    prove every mine: Int {
      every other: Int {
        if session.hours.has(mine) and belongs_to(rules, sun_table, date, other) {
          session.hours.has(other)
            == stays_open(rules, sun_table, date, min(mine, other), max(mine, other))
        }
      }
    } by {
      times.one_span_joins(open, at, mine, other)
    }
  }
}

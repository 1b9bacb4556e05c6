// Finds a minute that would count in two visits, although days are required between them. Giving it
// to either date would take it from someone who kept to the other's window, so only the organizer
// can say whose it is.

import time { Date }
import ./protocol { Protocol, SunTable }
import ./sessions { Session, belongs_to, is_calendar }
import ./times { Minute, Span }

part proofs/overlaps

// What a minute counts toward: a visit on this date, for the target at this position in the
// protocol.
pub data Credit { date: Date, target: Size }

pub data SharedMinute { minute: Minute, earlier: Credit, later: Credit }

// Says that the minute is valid for the credit's target on its date, going by the protocol alone.
pub spec fn Credit.is_due(self, minute: Int, rules: Protocol, sun_table: SunTable) -> Bool {
  rules.targets.get(@target) is some(target)
    and belongs_to(target, rules.days_apart, sun_table, @date, minute)
}

// Says that days are required between visits, and yet the minute is valid on two dates that could
// both be chosen.
pub spec fn SharedMinute.arises(self, rules: Protocol, sun_table: SunTable) -> Bool {
  rules.days_apart >= 1
    and @earlier.date.day_number() + rules.days_apart <= @later.date.day_number()
    and @earlier.is_due(@minute, rules, sun_table)
    and @later.is_due(@minute, rules, sun_table)
}

pub spec fn SharedMinute.is_earliest(self, rules: Protocol, sun_table: SunTable) -> Bool {
  @arises(rules, sun_table) and every other: SharedMinute {
    if other.arises(rules, sun_table) { @minute <= other.minute }
  }
}

pub spec fn shares_no_minute(rules: Protocol, sun_table: SunTable) -> Bool {
  every one: SharedMinute { not one.arises(rules, sun_table) }
}

// An unbroken run of minutes with the same credit.
data Stretch { credit: Credit, span: Span }

pub fn earliest_shared_minute(
  sessions: [Session],
  rules: Protocol,
  sun_table: SunTable,
) -> SharedMinute? {
  proved require is_calendar(sessions, rules, sun_table)
  claim if result is some(found) {
    found.is_earliest(rules, sun_table)
  } else {
    shares_no_minute(rules, sun_table)
  }

  if rules.days_apart == 0 { return none }
  in_order = stretches_of(sessions).sorted_by(one => one.span.start)

  // The stretches have just the valid minutes, so a clash between two is a shared minute.
  prove every credit: Credit {
    every minute: Int {
      credit.is_in(in_order, minute) == credit.is_due(minute, rules, sun_table)
    }
  }

  earliest_clash(in_order, rules.days_apart)
}

fn stretches_of(sessions: [Session]) -> List<Stretch> {
  claim every credit: Credit {
    every minute: Int {
      credit.is_in(result, minute) == credit.is_offered(sessions, minute)
    }
  }

  sessions.flat_map(session => stretches_in(session))
}

fn stretches_in(session: Session) -> List<Stretch> {
  claim every credit: Credit {
    every minute: Int {
      credit.is_in(result, minute)
        == (credit.date == session.date and session.offers(credit.target, minute))
    }
  }

  var stretches = List<Stretch>()
  for target, hours in session.target_hours {
    invariant every done: Credit {
      every minute: Int {
        done.is_in(stretches, minute)
          == (done.date == session.date
            and done.target < target
            and session.offers(done.target, minute))
      }
    }

    credit = Credit { date: session.date, target }
    stretches.append(hours.spans.map(span => Stretch { credit, span }))
  }

  stretches
}

// Two stretches first share the minute at which the second begins, so only starts are looked at.
fn earliest_clash(in_order: [Stretch], days_apart: Size) -> SharedMinute? {
  proved require days_apart >= 1
  proved require every later in 0..in_order.size {
    every earlier in 0..later { in_order[earlier].span.start <= in_order[later].span.start }
  }

  claim if result is some(found) { found.is_among(in_order, days_apart) }
  claim every other: SharedMinute {
    if other.is_among(in_order, days_apart) {
      result is some(found) and found.minute <= other.minute
    }
  }

  var open = List<Stretch>()
  for at, next in in_order {
    invariant every one in open { in_order[..at].has(one) }
    invariant every done in in_order[..at] {
      open.has(done) or every rest in in_order[at..] { done.span.end <= rest.span.start }
    }

    invariant every other: SharedMinute { not other.is_among(in_order[..at], days_apart) }

    minute = next.span.start
    open.retain(one => one.span.end > minute)
    for one in open {
      days = time.days_between(one.credit.date, next.credit.date)
      if days >= days_apart {
        return SharedMinute { minute, earlier: one.credit, later: next.credit }
      }

      if -days >= days_apart {
        return SharedMinute { minute, earlier: next.credit, later: one.credit }
      }
    }

    open.push(next)
  }

  none
}

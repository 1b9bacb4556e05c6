import ./model { Model, minutes_in }
import ./protocol { Sun, Target }
import ./samples { clock, date_of, dawn, daylight, dusk, hours_of, steady_sun, target_of }
import ./times { Span }
import ./worlds { World }

fn spans_of(take targets: List<Target>, sun_table: SunTable) -> List<Span> {
  calendar(Protocol { targets, days_apart: 0 }, sun_table).flat_map(session => session.hours.spans)
}

test "dawn and dusk are separate sessions, on each date of their seasons" {
  expect spans_of([target_of(dusk, 2, 2), target_of(dawn, 1, 2)], steady_sun(4))
    == [hours_of(1, 5, 8), hours_of(2, 5, 8), hours_of(2, 17, 19)]
}

test "windows that overlap make one session, in which each target keeps its own hours" {
  rules = Protocol { targets: [target_of(dawn, 0, 0), target_of(daylight, 0, 0)], days_apart: 0 }
  expect calendar(rules, steady_sun(1)) == [
    Session {
      date: date_of(0),
      hours: Times.of([hours_of(0, 5, 18)]),
      target_hours: [Times.of([hours_of(0, 5, 8)]), Times.of([hours_of(0, 6, 18)])],
    },
  ]
}

test "a dusk that runs into the next dawn takes only minutes that a target could earn twice" {
  var sun_table = steady_sun(2)
  sun_table[date_of(0)] = Sun { sunrise: clock(0, 1), sunset: clock(0, 23, 30) }
  sun_table[date_of(1)] = Sun { sunrise: clock(1, 1), sunset: clock(1, 23, 30) }
  either = Target { ..target_of(dusk, 0, 1), windows: [dusk, dawn] }
  (days_apart, start) = each((0, clock(1, 0, 30)), (1, clock(1, 0, 30)), (2, clock(1, 0)))

  sessions = calendar(Protocol { targets: [either, target_of(dawn, 1, 1)], days_apart }, sun_table)
  expect sessions[1].target_hours
    == [Times.between(clock(0, 22, 30), clock(1, 0, 30)), Times.of([])]
  expect sessions[2].target_hours
    == [Times.between(start, clock(1, 3)), Times.of([hours_of(1, 0, 3)])]
}

test "a date with no sunset has no dusk" {
  sun_table = Map.of_pairs([(date_of(0), Sun { sunrise: clock(0, 6), sunset: none })])
  expect spans_of([target_of(dawn, 0, 0), target_of(dusk, 0, 0)], sun_table) == [hours_of(0, 5, 8)]
}

test "the sun table has to cover every season" {
  expect spans_of([target_of(dawn, 0, 5)], steady_sun(3)) fails MissingSun {
    date: Date { day: 4, .. },
  }
}

test "the calendar agrees with the model" (seed: u32) {
  world = World.unfiltered(seed)
  (sessions, slots) = (calendar(world.rules, world.sun_table()), Model(world, 0).slots)
  expect sessions.map(session => session.date) == slots.map(slot => date_of(slot.day))
  for at, slot in slots {
    expect minutes_in(sessions[at].hours) == slot.minutes
    expect sessions[at].target_hours.map(hours => minutes_in(hours)) == slot.for_target
  }
}

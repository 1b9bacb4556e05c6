import ./model { Model }
import ./protocol { Edge, Sun, Target, Window }
import ./samples { clock, date_of, dawn, night, steady_sun, target_of }
import ./sessions { MissingSun }
import ./survey { Survey }
import ./worlds { World, refusal }

fn credit(day: Int, target: Size) -> Credit { Credit { date: date_of(day), target } }

const dawn_and_night = Protocol {
  targets: [target_of(dawn, 0, 9), target_of(night, 0, 9)],
  days_apart: 1,
}

test "a night that runs into the next dawn is refused, and not as a missing sun date" {
  expect refusal(dawn_and_night, steady_sun(10))
    == SharedMinute { minute: clock(1, 5), earlier: credit(0, 1), later: credit(1, 0) }
  expect Survey(dawn_and_night, steady_sun(9)) fails MissingSun(_)
}

test "the earliest minute is named, even if it's on the last dates" {
  var sun_table = steady_sun(10)
  sun_table[date_of(9)] = Sun { sunrise: clock(0, 22), sunset: none }
  expect refusal(dawn_and_night, sun_table)
    == SharedMinute { minute: clock(0, 21), earlier: credit(0, 1), later: credit(9, 0) }
}

test "the later date's target is one that the earlier date doesn't keep the minute for" {
  either = Target { ..target_of(dawn, 0, 9), windows: [dawn, night] }
  expect refusal(
    Protocol { targets: [either, target_of(dawn, 0, 9)], days_apart: 1 },
    steady_sun(10),
  ) == SharedMinute { minute: clock(1, 5), earlier: credit(0, 0), later: credit(1, 1) }
}

test "long windows can share a minute between dates that are two days apart" {
  // This opens at 06:00 on the date before, while the night before that is still open.
  vigil = Window { from: Edge { event: :sunrise, offset: -1440 }, to: Edge { event: :sunrise } }
  targets: List<Target> = [target_of(night, 0, 9), target_of(vigil, 0, 9)]
  expect refusal(Protocol { targets, days_apart: 2 }, steady_sun(10))
    == SharedMinute { minute: clock(1, 6), earlier: credit(0, 0), later: credit(2, 1) }
  expect refusal(Protocol { targets, days_apart: 3 }, steady_sun(10)) is none
}

test "a protocol is refused just if the model has a shared minute, and for its first" (seed: u32) {
  world = World.unfiltered(seed)
  (found, model) = (refusal(world.rules, world.sun_table()), Model(world, 0))
  expect found.map(one => Int(one.minute)) == model.first_shared_minute()
  if found is some(one) {
    expect time.days_between(one.earlier.date, one.later.date) >= world.rules.days_apart
    for named in [one.earlier, one.later] {
      expect model.targets_at(named.date.day_number(), one.minute).has(named.target)
    }
  }
}

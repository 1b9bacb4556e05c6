import time
import ./model { Day, HourOfDay, Stretch, World }
import ./samples { clock, dawn, hours_of, steady_sun, target_of }

test "progress agrees with the model" (world: World, today: Day, hour: HourOfDay) {
  now = each(today * 24 + hour, 999)
  progress = world.square().progress(now * 60)
  scores = world.combinations().map(picked => world.score(picked, at => world.was_watched(at, now)))
  expect scores.max() == (Int(progress.met), progress.earned.sum())
}

test "chosen visits are far enough apart, and hold the minutes that are reported" (world: World) {
  progress = world.square().progress(clock(9, 0))
  for at, later in progress.visits {
    for earlier in progress.visits[..at] {
      expect time.days_between(earlier.date, later.date) >= world.days_apart
      expect earlier.parts.intersection(later.parts).is_empty()
    }
  }

  for target, need in world.needs {
    total = progress.visits.sum(visit => visit.minutes[target])
    expect progress.earned[target] == min(total, need.hours * 60)
  }
}

test "another outing never makes a square less complete" (world: World, another: Stretch) {
  before = world.square().progress(clock(9, 0))
  after = World { ..world, outings: world.outings + [another] }.square().progress(clock(9, 0))
  expect (after.met, after.earned.sum()) >= (before.met, before.earned.sum())
}

test "a companion on every outing changes nothing, and nor does their order" (world: World) {
  in_pairs = World { ..world, outings: world.outings.reversed() + world.outings }
  expect in_pairs.square().progress(clock(9, 0)) == world.square().progress(clock(9, 0))
}

test "an outing is split into what's valid and what's counted" {
  rules = Protocol { targets: [target_of(dawn, 0, 9, 120)], days_apart: 7 }
  spans = [hours_of(2, 4, 9), hours_of(1, 7, 9), hours_of(3, 12, 13), hours_of(9, 5, 8)]
  square = Square {
    name: "A1",
    survey: Frozen.of(Survey(rules, steady_sun(10))),
    outings: spans.map(span => Outing { observer: "Ann", span }),
    bad_weather: Times.of([hours_of(2, 5, 6)]),
  }

  trimmed = square.trimmed_outings(clock(8, 0))
  expect trimmed.map(one => copy one.valid.spans)
    == [[hours_of(1, 7, 8)], [hours_of(2, 6, 8)], [], []]
  expect trimmed.map(one => one.counted.minutes()) == [0, 120, 0, 0]
}

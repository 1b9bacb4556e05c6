import time
import ./model { Model, minutes_in }
import ./samples { clock, date_of, dawn, hours_of, steady_sun, target_of }
import ./worlds { World, the_end }

test "progress agrees with the model" (seed: u32) {
  world = World.from_seed(seed)
  now = each(world.now, the_end)
  (progress, model) = (world.square().progress(now), Model(world, now))
  scores = model.combinations(false).map(stops => model.score(stops))
  expect scores.max() == (Int(progress.met), progress.earned.sum())
}

test "chosen visits are far enough apart, and hold the minutes that are reported" (seed: u32) {
  world = World.from_seed(seed)
  progress = world.square().progress(the_end)
  for at, later in progress.visits {
    for earlier in progress.visits[..at] {
      expect time.days_between(earlier.date, later.date) >= world.rules.days_apart
    }
  }

  for at, target in world.rules.targets {
    total = progress.visits.sum(visit => visit.minutes[at])
    expect progress.earned[at] == min(total, target.minutes)
  }
}

test "no minute is in two chosen visits for the same target" (seed: u32) {
  square = World.from_seed(seed).square()
  chosen = square.progress(the_end).visits
  for at in 0..square.survey.rules.targets.size {
    var counted = Times.of([])
    for visit in chosen.filter(one => one.minutes[at] > 0) {
      for session in square.survey.sessions.filter(one => one.date == visit.date) {
        counted = counted.union(visit.parts.intersection(session.target_hours[at]))
      }
    }

    expect chosen.sum(visit => visit.minutes[at]) == counted.minutes()
  }
}

test "if any days are required between visits, no minute is in two chosen visits" (seed: u32) {
  world = World.from_seed(seed)
  chosen = world.square().progress(the_end).visits
  if world.rules.days_apart == 0 { return }
  for at, later in chosen {
    for earlier in chosen[..at] { expect earlier.parts.intersection(later.parts).is_empty() }
  }
}

test "each chosen visit is all that was watched of one of the model's slots" (seed: u32) {
  world = World.from_seed(seed)
  model = Model(world, the_end)
  for visit in world.square().progress(the_end).visits {
    chance = model.chance_at(visit.date, visit.parts)
    expect visit.minutes.map(minutes => Int(minutes)) == model.stop(chance, false).earns

    var counted = Set<Int>()
    for target, minutes in chance.watched {
      if model.earning(target, minutes.size) > 0 { counted.extend(minutes) }
    }

    expect minutes_in(visit.parts) == counted.keys().sorted()
  }
}

test "another outing never makes a square less complete" (seed: u32) {
  world = World.from_seed(seed)
  square = world.square()
  after = square.progress(the_end)
  for at in 0..square.outings.size {
    var fewer = copy square
    fewer.outings.remove(at)
    before = fewer.progress(the_end)
    expect (after.met, after.earned.sum()) >= (before.met, before.earned.sum())
  }
}

test "a companion on every outing changes nothing, and nor does their order" (seed: u32) {
  world = World.from_seed(seed)
  in_pairs = World { ..world, outings: world.outings.reversed() + world.outings }
  expect in_pairs.square().progress(the_end) == world.square().progress(the_end)
}

test "an outing is split into what's valid and what's counted" {
  rules = Protocol { targets: [target_of(dawn, 0, 9, 120)], days_apart: 7 }
  spans = [hours_of(2, 4, 9), hours_of(1, 7, 9), hours_of(3, 12, 13), hours_of(9, 5, 8)]
  square = Square {
    name: "A1",
    survey: Frozen.of(Survey(rules, steady_sun(10))),
    outings: spans.map(span => Outing { observer: "Ann", span }),
    bad_weather: Times.of([hours_of(2, 5, 6)]),
  }

  trimmed = square.trimmed_outings(clock(8, 0))
  expect trimmed.map(one => copy one.valid.spans)
    == [[hours_of(1, 7, 8)], [hours_of(2, 6, 8)], [], []]
  expect trimmed.map(one => one.counted.minutes()) == [0, 120, 0, 0]
}

test "each outing is trimmed to the model's valid minutes, and to those of the chosen visits" (
  seed: u32,
) {
  world = World.from_seed(seed)
  now = each(world.now, the_end)
  square = world.square()
  valid = Set.of(Model(world, now).chances.flat_map(chance => chance.watched.flat_map(all => all)))
  counted = Set.of(square.progress(now).visits.flat_map(visit => minutes_in(visit.parts)))

  trimmed = square.trimmed_outings(now)
  expect trimmed.map(one => one.outing.span) == world.outings.sorted_by(span => span.start)
  for one in trimmed {
    whole = minutes_in(Times.of([one.outing.span]))
    expect minutes_in(one.valid) == whole.filter(minute => valid.has(minute))
    expect minutes_in(one.counted) == whole.filter(minute => counted.has(minute))
    expect one.counted.without(one.valid).is_empty()
  }
}

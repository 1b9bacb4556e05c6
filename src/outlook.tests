import ./model { Chance, Model, minutes_in }
import ./protocol { Edge, Target, Window }
import ./samples { clock, date_of, dawn, dusk, hours_of, night, out, square_of, target_of }
import ./survey { Outing }
import ./times { Span }
import ./worlds { World }

// Lists the day, the target and the minutes of each need.
fn summary(openings: [Opening]) -> List<(Int, Int, Int)> {
  openings.flat_map(
    opening => opening.needs.map(
      need => (Int(opening.date.day_number()), Int(need.target), Int(need.minutes))
    )
  )
}

test "a date too close to a short visit needs the whole length, and a later one only the rest" {
  square = square_of([target_of(dawn, 0, 4, 90)], 3, [out("Ann", 0, 6, 7)])
  expect summary(Outlook.of(square, clock(2, 0)).openings) == [(2, 0, 90), (3, 0, 30), (4, 0, 30)]
}

test "a date that would leave no room for another target isn't offered" {
  square = square_of([target_of(dawn, 0, 5), target_of(dusk, 6, 6)], 5, [])
  expect summary(Outlook.of(square, 0).openings) == [(0, 0, 60), (1, 0, 60), (6, 1, 60)]
}

test "a target is done again if its visit blocks the last date for another" {
  square = square_of([target_of(dawn, 0, 9), target_of(dusk, 2, 2)], 7, [out("Ann", 0, 6, 7)])
  expect summary(Outlook.of(square, clock(1, 0)).plan) == [(2, 1, 60), (9, 0, 60)]
}

test "a volunteer is never asked for less than the shortest visit that counts" {
  square = square_of([target_of(dawn, 0, 1, 70, 45)], 1, [out("Ann", 0, 6, 7)])
  expect summary(Outlook.of(square, clock(1, 0)).openings) == [(1, 0, 45)]
}

test "where past visits clash, each opening builds on its own, and the plan on just one" {
  targets: List<Target> = [target_of(dawn, 0, 1, 90), target_of(dusk, 0, 2, 90)]
  outlook =
    Outlook.of(square_of(targets, 1, [out("Ann", 0, 6, 7), out("Ann", 0, 17, 18)]), clock(1, 0))
  expect summary(outlook.openings) == [(1, 0, 30), (2, 1, 30)]

  // Keeping the dawn and keeping the dusk are equally good.
  expect summary(outlook.plan).map(need => need.2).sorted() == [30, 90]
}

test "a visit that's under way can be topped up" {
  square = square_of([target_of(dawn, 0, 0, 90, 90)], 0, [out("Ann", 0, 5, 6)])
  expect Outlook.of(square, clock(0, 7)).plan[0].needs
    == [Need { target: 0, minutes: 30, hours: Times.of([hours_of(0, 7, 8)]) }]
  expect Outlook.of(square, clock(0, 7, 31)) == Outlook { reachable: 0, plan: [], openings: [] }
}

test "the plan doesn't ask again for what a later date's visit has already earned" {
  // This opens at 07:00 on the date before, so day 1's visit is under way before day 0's dusk.
  vigil = Window { from: Edge { event: :sunrise, offset: -1380 }, to: Edge { event: :sunrise } }
  either = Target { ..target_of(dusk, 0, 1), windows: [dusk, vigil] }
  square =
    square_of([target_of(dusk, 0, 0), target_of(dawn, 1, 1), either], 1, [out("Ann", 0, 10, 11)])
  expect summary(Outlook.of(square, clock(0, 12)).plan) == [(0, 0, 60), (1, 1, 60)]
}

test "the minutes of a dawn and a dusk in one visit both count toward the whole day" {
  all_day = Window { from: dawn.from, to: dusk.to }
  targets: List<Target> = [
    target_of(dawn, 1, 1, 120),
    target_of(dusk, 1, 1, 45),
    target_of(all_day, 0, 1, 1000),
  ]
  expect summary(Outlook.of(square_of(targets, 1, []), 0).plan)
    == [(0, 2, 835), (1, 0, 120), (1, 1, 45), (1, 2, 160)]
}

test "the plan builds on the past visit that saves it minutes" {
  // The dusk is the longer of the two, but its target can't be met.
  targets: List<Target> = [target_of(dusk, 0, 0, 90), target_of(dawn, 0, 1, 120)]
  half_hour = Outing { observer: "Ann", span: Span { start: clock(0, 6), end: clock(0, 6, 30) } }
  square = square_of(targets, 1, [half_hour, out("Ann", 0, 17, 18)])
  expect summary(Outlook.of(square, clock(1, 0)).plan) == [(1, 1, 90)]
}

test "a dawn that's watched in full counts in full, though the night before runs into it" {
  targets: List<Target> = [target_of(dawn, 0, 9, 180), target_of(night, 0, 9, 600)]
  square = square_of(targets, each(0, 2, 7), [out("Ann", 1, 5, 8)])
  expect square.progress(clock(2, 0)).earned[0] == 180
}

test "a target with both of two windows that overlap earns each minute, and only once" {
  either = Target { ..target_of(dawn, 0, 9, 600), windows: [dawn, night] }
  square = square_of([either], each(0, 1, 2, 7), [out("Ann", 1, 5, 8)])
  expect square.progress(clock(2, 0)).earned == [180]
}

test "a square isn't given up because every night runs into the next dawn" {
  square = square_of([target_of(dawn, 0, 9, 120, 120), target_of(night, 0, 9)], 7, [])
  expect Outlook.of(square, clock(0, 12)).reachable == 2
}

test "the outlook agrees with the model" (seed: u32) {
  world = World.from_seed(seed)
  now = world.now
  (outlook, model) = (Outlook.of(world.square(), now), Model(world, now))
  ways = model.shortest_ways()
  expect outlook.reachable == model.score(ways[0]).0
  expect outlook.plan.size == ways[0].count(stop => stop.is_further)

  useful = Set.of(ways.flat_map(way => way.filter(stop => stop.is_further).map(stop => stop.slot)))
  expect outlook.openings.map(opening => model.chance_at(opening.date, opening.needs[0].hours).slot)
    == useful.keys().sorted()
}

// Finds the opening's slot, and checks that it has that date and offers all the hours that are
// left.
fn chance_for(model: Model, opening: Opening) -> Chance {
  chance = model.chance_at(opening.date, opening.needs[0].hours)
  expect opening.needs.map(need => need.target)
    == Set.of(opening.needs.map(need => need.target)).keys()
  for need in opening.needs {
    expect minutes_in(need.hours) == chance.left[need.target]
    expect 0 < need.minutes <= need.hours.minutes()
  }

  chance
}

// Returns the minutes that the opening asks for each target.
fn asked(model: Model, opening: Opening) -> List<Int> {
  var minutes = List.filled(model.world.rules.targets.size, 0)
  for need in opening.needs { minutes[need.target] = need.minutes }
  minutes
}

test "each listed date asks for minutes that some shortest way needs, and no way needs fewer" (
  seed: u32,
) {
  world = World.from_seed(seed)
  model = Model(world, world.now)
  ways = model.shortest_ways()
  for opening in Outlook.of(world.square(), world.now).openings {
    chance = chance_for(model, opening)
    choices = ways
      .filter(way => way.has(model.stop(chance, true)))
      .map(way => model.least_minutes(chance, way))
    expect choices.has(asked(model, opening))
    expect choices.map(minutes => minutes.sum()).min() == asked(model, opening).sum()
  }
}

test "the plan is first cut to a shortest way, with no minute to spare for any one target" (
  seed: u32,
) {
  world = World.from_seed(seed)
  model = Model(world, world.now)
  square = world.square()
  forecast = Forecast(square, world.now)
  plan = forecast.cut_by_target(forecast.problem.best().picks)
  chances = plan.map(opening => chance_for(model, opening))
  expect model.shortest_ways().any(way => {
    if way.filter(stop => stop.is_further) != chances.map(chance => model.stop(chance, true)) {
      return false
    }

    var cut = way.filter(stop => not stop.is_further)
    for at, opening in plan {
      cut.push(model.stop_after(chances[at], asked(model, opening)))
    }

    var is_tight = model.score(cut).0 == model.score(way).0
    for at, opening in plan {
      if model.least_minutes(chances[at], cut) != asked(model, opening) { is_tight = false }
    }

    is_tight
  })
}

test "no visit of the plan could be shorter, whichever past visits it builds on" (seed: u32) {
  world = World.from_seed(seed)
  model = Model(world, world.now)
  outlook = Outlook.of(world.square(), world.now)
  chances = outlook.plan.map(opening => chance_for(model, opening))
  lines = outlook.plan.map(opening => asked(model, opening))
  further = List.filled_by(chances.size, at => {
    model.stop_after(
      chances[at],
      chances[at].left.map(left => chances[at].sure_of(left, lines[at])),
    )
  })

  ways = model.shortest_ways()
    .filter(way => way.filter(stop => stop.is_further) == chances.map(one => model.stop(one, true)))
    .map(way => way.filter(stop => not stop.is_further) + further)
    .filter(way => model.score(way).0 == outlook.reachable)
  expect not ways.is_empty()
  for way in ways {
    for at, chance in chances {
      expect chance.length(lines[at]) == chance.length(model.least_minutes(chance, way))
    }
  }
}

// Sends a volunteer out for just the minutes that each opening asks for.
fn after_making(take square: Square, openings: [Opening], now: Minute) -> Square {
  for need in openings.flat_map(opening => opening.needs) {
    var left = Int(need.minutes)
    for span in need.hours.spans {
      expect span.start >= now
      if left == 0 { break }
      end = min(span.end, span.start + left)
      square.outings.push(Outing { observer: "Bo", span: Span { start: span.start, end } })
      left -= end - span.start
    }

    expect left == 0 and need.hours.intersection(square.bad_weather).is_empty()
  }

  square
}

test "volunteers who do what's asked get what's promised" (seed: u32) {
  world = World.from_seed(seed)
  (square, now) = (world.square(), world.now)
  outlook = Outlook.of(square, now)
  expect after_making(square, outlook.plan, now).progress(last_minute).met == outlook.reachable
  expect (outlook.plan + outlook.openings).all(opening => not opening.needs.is_empty())
  if outlook.plan.size == 1 {
    for opening in outlook.openings {
      expect after_making(square, [opening], now).progress(last_minute).met == outlook.reachable
    }
  }
}

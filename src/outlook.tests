import ./model { Model }
import ./protocol { Protocol, Target }
import ./samples { clock, dawn, dusk, hours_of, steady_sun, target_of }
import ./survey { Outing, Survey }
import ./times { Span }
import ./worlds { World }

fn square_of(take targets: List<Target>, days_apart: Size, outings: [Span]) -> Square {
  Square {
    name: "A1",
    survey: Frozen.of(Survey(Protocol { targets, days_apart }, steady_sun(20))),
    outings: outings.map(span => Outing { observer: "Ann", span }),
    bad_weather: Times.of([]),
  }
}

// Lists the day, the target and the minutes of each need.
fn summary(openings: [Opening]) -> List<(Int, Int, Int)> {
  openings.flat_map(
    opening => opening.needs.map(
      need => (Int(opening.date.day_number()), Int(need.target), Int(need.minutes))
    )
  )
}

test "a date too close to a short visit needs the whole length, and a later one only the rest" {
  square = square_of([target_of(dawn, 0, 4, 90)], 3, [hours_of(0, 6, 7)])
  expect summary(Outlook.of(square, clock(2, 0)).openings) == [(2, 0, 90), (3, 0, 30), (4, 0, 30)]
}

test "a date that would leave no room for another target isn't offered" {
  square = square_of([target_of(dawn, 0, 5), target_of(dusk, 6, 6)], 5, [])
  expect summary(Outlook.of(square, 0).openings) == [(0, 0, 60), (1, 0, 60), (6, 1, 60)]
}

test "a target is done again if its visit blocks the last date for another" {
  square = square_of([target_of(dawn, 0, 9), target_of(dusk, 2, 2)], 7, [hours_of(0, 6, 7)])
  expect summary(Outlook.of(square, clock(1, 0)).plan) == [(2, 1, 60), (9, 0, 60)]
}

test "a volunteer is never asked for less than the shortest visit that counts" {
  square = square_of([target_of(dawn, 0, 1, 70, 45)], 1, [hours_of(0, 6, 7)])
  expect summary(Outlook.of(square, clock(1, 0)).openings) == [(1, 0, 45)]
}

test "where past visits clash, each opening builds on its own, and the plan on just one" {
  targets: List<Target> = [target_of(dawn, 0, 1, 90), target_of(dusk, 0, 2, 90)]
  outlook = Outlook.of(square_of(targets, 1, [hours_of(0, 6, 7), hours_of(0, 17, 18)]), clock(1, 0))
  expect summary(outlook.openings) == [(1, 0, 30), (2, 1, 30)]

  // Keeping the dawn and keeping the dusk are equally good.
  expect summary(outlook.plan).map(need => need.2).sorted() == [30, 90]
}

test "a visit that's under way can be topped up" {
  square = square_of([target_of(dawn, 0, 0, 90, 90)], 0, [hours_of(0, 5, 6)])
  expect Outlook.of(square, clock(0, 7)).plan[0].needs
    == [Need { target: 0, minutes: 30, hours: Times.of([hours_of(0, 7, 8)]) }]
  expect Outlook.of(square, clock(0, 7, 31)) == Outlook { reachable: 0, plan: [], openings: [] }
}

test "the outlook agrees with the model" (seed: u32) {
  world = World.from_seed(seed)
  now = world.now
  (outlook, model) = (Outlook.of(world.square(), now), Model(world, now))
  ways = model.shortest_ways()
  expect outlook.reachable == model.score(ways[0]).0
  expect outlook.plan.size == ways[0].count(stop => stop.is_further)

  useful = Set.of(ways.flat_map(way => way.filter(stop => stop.is_further).map(stop => stop.slot)))
  expect outlook.openings.map(
    opening => model.chance_at(opening.needs[0].hours.spans[0].start).slot
  ) == useful.keys().sorted()
}

// Sends a volunteer out for just the minutes that each opening asks for.
fn after_making(take square: Square, openings: [Opening], now: Minute) -> Square {
  for need in openings.flat_map(opening => opening.needs) {
    var left = Int(need.minutes)
    for span in need.hours.spans {
      expect span.start >= now
      if left == 0 { break }
      end = min(span.end, span.start + left)
      square.outings.push(Outing { observer: "Bo", span: Span { start: span.start, end } })
      left -= end - span.start
    }

    expect left == 0 and need.hours.intersection(square.bad_weather).is_empty()
  }

  square
}

test "volunteers who do what's asked get what's promised" (seed: u32) {
  world = World.from_seed(seed)
  (square, now) = (world.square(), world.now)
  outlook = Outlook.of(square, now)
  expect after_making(square, outlook.plan, now).progress(last_minute).met == outlook.reachable
  expect (outlook.plan + outlook.openings).all(opening => not opening.needs.is_empty())
  if outlook.plan.size == 1 {
    for opening in outlook.openings {
      expect after_making(square, [opening], now).progress(last_minute).met == outlook.reachable
    }
  }
}

import ./protocol { Protocol }
import ./samples { clock, dawn, daylight, hours_of, steady_sun, target_of }
import ./sessions { calendar }

fn first_visit(targets: List<Target>, outings: [Span], bad_weather: [Span] = []) -> Visit {
  all = calendar(Protocol { targets, days_apart: 0 }, steady_sun(1))
  visit_in(all[0], fair_watching(outings, Times.of(bad_weather)), targets)
}

test "an outing is trimmed to the window, and loses its bad weather" {
  visit = first_visit([target_of(dawn, 0, 0)], [hours_of(0, 4, 10)], [hours_of(0, 6, 7)])
  expect visit.parts().spans == [hours_of(0, 5, 6), hours_of(0, 7, 8)]
  expect visit.minutes() == [120]
}

test "two people watching together earn the minutes once" {
  outings = [hours_of(0, 5, 6), Span { start: clock(0, 5, 30), end: clock(0, 6, 10) }]
  expect first_visit([target_of(dawn, 0, 0)], outings).minutes() == [70]
}

test "a visit earns for each target whose window it's in" {
  visit = first_visit([target_of(dawn, 0, 0), target_of(daylight, 0, 0)], [hours_of(0, 4, 11)])
  expect visit.minutes() == [180, 300]
  expect visit.parts().spans == [hours_of(0, 5, 11)]
}

test "a visit that's a minute too short earns nothing" {
  targets = [60, 61].map(shortest => target_of(dawn, 0, 0, 120, shortest))
  expect first_visit(targets, [hours_of(0, 7, 12)]).minutes() == [60, 0]
}

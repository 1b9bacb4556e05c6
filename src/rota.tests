import ./outlook { Outlook }
import ./rota_model { County, holds }
import ./samples { dawn, dusk, hours_of, out, square_of, target_of, trip_on }
import ./times { Span }
import ./worlds { the_end }

test "the square that's nearest to finished is served first, and the rest get what's left" {
  targets = [target_of(dawn, 0, 5), target_of(dusk, 0, 5)]
  squares = [
    square_of(targets, 1),
    square_of(targets, 1),
    square_of(targets, 1, [out("Bo", 5, 17, 18)]),
    square_of(targets, 1, [out("Bo", 0, 5, 6), out("Bo", 1, 17, 18)]),
  ]

  morning = hours_of(3, 0, 12)
  rota = Rota.of(
    squares,
    [FreeHours { square: none, observer: "Ann", span: morning }],
    morning.start,
    60,
  )
  expect rota.trips == [
    Trip { square: 2, observer: "Ann", span: hours_of(3, 5, 6) },
    Trip { square: 0, observer: "Ann", span: hours_of(3, 7, 8) },
  ]

  expect rota.standings == [
    Standing { square: 0, now: 0, booked: 0, with_trips: 1, possible: 2 },
    Standing { square: 1, now: 0, booked: 0, with_trips: 0, possible: 2 },
    Standing { square: 2, now: 0, booked: 1, with_trips: 2, possible: 2 },
  ]
}

expect Rota.of([], [], 0) == Rota { trips: [], standings: [] }

fn free_on(observer: Str, day: Int, from: Int, to: Int) -> FreeHours {
  FreeHours { square: none, observer, span: hours_of(day, from, to) }
}

test "a trip that's taken off isn't handed to someone else who's free" {
  squares = [square_of([target_of(dawn, 0, 5), target_of(dusk, 0, 5)], 1)]
  free = [free_on("Ann", 1, 5, 8), free_on("Bo", 1, 5, 8), free_on("Bo", 3, 17, 19)]
  expect Rota.without(["Ann"], squares, free, 0) == Rota {
    trips: [trip_on("Bo", 3, 17, 18)],
    standings: [Standing { square: 0, now: 0, booked: 0, with_trips: 1, possible: 2 }],
  }
}

test "a trip that's no use without the one that's taken off goes too" {
  squares = [square_of([target_of(dawn, 0, 5, 180)], 1)]
  free = [free_on("Ann", 1, 5, 7), free_on("Bo", 3, 5, 7)]
  expect Rota.of(squares, free, 0).trips == [trip_on("Ann", 1, 5, 7), trip_on("Bo", 3, 5, 6)]
  expect Rota.without([each("Ann", "Bo")], squares, free, 0).trips == []
}

test "a trip that served two targets keeps just the minutes for the one that's still met" {
  squares = [square_of([target_of(dawn, 0, 5, 180), target_of(dawn, 0, 5, 60)], 1)]
  free = [free_on("Ann", 1, 5, 7), free_on("Bo", 3, 5, 7)]
  expect Rota.of(squares, free, 0).trips == [trip_on("Ann", 1, 5, 7), trip_on("Bo", 3, 5, 6)]
  expect Rota.without(["Bo"], squares, free, 0).trips == [trip_on("Ann", 1, 5, 6)]
}

test "a trip that's spare with one volunteer off may be needed with two" {
  squares = [square_of([target_of(dawn, 0, 5, 180), target_of(dawn, 0, 5, 60)], 1)]
  free = [free_on("Ann", 1, 5, 6), free_on("Bo", 2, 5, 6), free_on("Cai", 3, 5, 6)]
  expect Rota.without(["Ann"], squares, free, 0).trips == [trip_on("Bo", 2, 5, 6)]
  expect Rota.without(["Ann", "Bo"], squares, free, 0).trips == [trip_on("Cai", 3, 5, 6)]
  expect Rota.without(["Bo", "Ann"], squares, free, 0).trips == [trip_on("Cai", 3, 5, 6)]
}

test "the first name that has no free hours is refused" {
  unknown: Text = each("ann", " Ann", "An", "")
  expect Rota.without(
    ["Ann", unknown, "Bo"],
    [],
    [free_on("Ann", 1, 5, 8)],
    0,
  ) fails UnknownVolunteer { name } and name == unknown
}

fn rota_for(county: County) -> Rota {
  Rota.of(county.squares([]), county.free, county.world.now, county.travel)
}

test "the trips are the model's, unless someone is free in two dates' windows at once" (seed: u32) {
  county = County.from_seed(seed)
  if not county.has_free_overlap() { expect rota_for(county).trips == county.trips() }
}

test "every trip can be made, and is the only one for its visit" (seed: u32) {
  county = County.from_seed(seed)
  trips = rota_for(county).trips
  for at, trip in trips {
    others = trips[..at] + trips[at + 1..]
    for minute in trip.span.start..trip.span.end {
      expect county.can_go(trip.observer, trip.square, minute, others)
    }

    touched = county.slots.filter(slot => slot.minutes.any(minute => holds(trip.span, minute)))
    expect touched.any(
      slot => slot.minutes.has(trip.span.start) and slot.minutes.has(trip.span.end - 1)
    )
    for other in others.filter(one => one.square == trip.square) {
      expect not touched.any(slot => slot.minutes.any(minute => holds(other.span, minute)))
    }
  }
}

test "keeping the rota meets just the targets that it shows" (seed: u32) {
  county = County.from_seed(seed)
  plan = rota_for(county)
  (booked, kept) = (county.squares([]), county.squares(plan.trips))
  for standing in plan.standings {
    at = standing.square
    expect standing.booked == booked[at].progress(the_end).met == county.met(at, [])
    expect standing.with_trips == kept[at].progress(the_end).met == county.met(at, plan.trips)
    expect standing.now <= standing.booked <= standing.with_trips <= standing.possible
    expect standing.possible == Outlook.of(booked[at], county.world.now).reachable
  }
}

fn expect_no_minute_to_spare(county: County, trips: [Trip]) {
  for at, trip in trips {
    Span { start: first, end: last } = trip.span
    for (start, end) in [(first + 1, last), (first, last - 1), (first, first)] {
      var fewer = trips[..at] + trips[at + 1..]
      if start < end { fewer.push(Trip { ..trip, span: Span { start, end } }) }
      expect county.met(trip.square, fewer) < county.met(trip.square, trips)
    }
  }
}

test "no trip can spare its first minute or its last" (seed: u32) {
  county = County.from_seed(seed)
  expect_no_minute_to_spare(county, rota_for(county).trips)
}

fn rota_without(names: [Text], county: County) -> Rota {
  Rota.without(names, county.squares([]), county.free, county.world.now, county.travel)
}

test "whoever is taken off, the rota is the model's, with no minute to spare" (seed: u32) {
  county = County.from_seed(seed)
  full = rota_for(county)
  expect rota_without([], county) == full
  for names in county.groups() {
    plan = rota_without(names, county)
    others = full.trips.filter(trip => not names.has(trip.observer))
    expect plan.trips == county.trips_without(names, full.trips)
    expect plan.standings
      == full.standings.map(one => Standing { ..one, with_trips: county.met(one.square, others) })
    expect rota_without(names.reversed() + names, county) == plan
    expect_no_minute_to_spare(county, plan.trips)
  }
}

test "in the generated counties, taking one volunteer off keeps cutting another's trips" {
  var cuts = 0
  for seed in 0..400 {
    county = County.drawn(u64(seed))
    sent = rota_for(county).trips
    gone = sent.last() else continue
    others = sent.filter(trip => trip.observer != gone.observer)
    if rota_without([gone.observer], county).trips != others { cuts += 1 }
  }

  expect cuts >= 16
}

type Hard = several_trips | held_up_by_travel | waits_out_a_storm | begins_now | in_two_dates

fn is_case_of(hard: Hard, trip: Trip, trips: [Trip], county: County) -> Bool {
  match hard {
    :several_trips => trips.count(other => other.square == trip.square) >= 2
    :held_up_by_travel => trips.any(other => {
      other.observer == trip.observer and other.span.end + county.travel == trip.span.start
    })
    :waits_out_a_storm => county.storms[trip.square].any(storm => holds(trip.span, storm.start))
    :begins_now => trip.span.start == county.world.now
    :in_two_dates => county.slots.count(slot => slot.minutes.has(trip.span.start)) >= 2
  }
}

test "the generated counties keep coming to the hard cases" {
  var counts = Map.of(Hard.all, hard => (hard, 0))
  for seed in 0..400 {
    county = County.drawn(u64(seed))
    trips = rota_for(county).trips
    for hard in Hard.all {
      if trips.any(trip => is_case_of(hard, trip, trips, county)) { counts.increment(hard) }
    }
  }

  expect counts.filter((_, count) => count < 16) == Map()
}

import ./protocol { Edge, Protocol, Target, Window }
import ./rota_model { County }
import ./samples { can_go, dawn, dusk, night, out, square_of, target_of, trip_on }

test "one long trip is preferred to two earlier ones, and is cut to its window" {
  square = square_of([target_of(dawn, 0, 5, 120)], 1)
  short = [can_go("Ann", 0, 5, 6), can_go("Ann", 1, 5, 6)]
  expect choose_trips(square, short) == [trip_on("Ann", 0, 5, 6), trip_on("Ann", 1, 5, 6)]
  expect choose_trips(square, short + [can_go("Bo", 2, 0, 12)]) == [trip_on("Bo", 2, 5, 8)]
}

test "of the trips that are enough, the earliest is chosen, and then the first listed" {
  square = square_of([target_of(dawn, 0, 5)], 1)
  available = [can_go("Ann", 0, 6, 8), can_go("Bo", 0, 5, 6), can_go("Cai", 0, 1, 8)]
  expect choose_trips(square, available) == [trip_on("Bo", 0, 5, 6)]
}

test "nobody is sent for minutes that meet no target, or two to one visit" {
  square = square_of([target_of(dawn, 0, 5, 120)], 1)
  expect choose_trips(square, [can_go("Ann", 0, 5, 6), can_go("Bo", 0, 6, 7)]).is_empty()
}

test "a trip tops up a booking, and earns nothing for the minutes that they share" {
  square = square_of([target_of(dawn, 0, 5, 120, 120)], 1, [out("Cai", 0, 5, 6)])
  expect choose_trips(square, [can_go("Ann", 0, 5, 6), can_go("Bo", 0, 6, 7)])
    == [trip_on("Bo", 0, 6, 7)]
}

test "a booking is given up if it blocks another target" {
  square = square_of([target_of(dawn, 0, 5), target_of(dusk, 0, 5)], 3, [out("Cai", 2, 5, 6)])
  available = [can_go("Ann", 0, 17, 18), can_go("Ann", 3, 5, 6)]
  expect choose_trips(square, available) == [trip_on("Ann", 0, 17, 18), trip_on("Ann", 3, 5, 6)]
}

test "trips go by their starts, even if a later date's window comes first" {
  // 12:00 to 13:00 on the date before.
  eve = Window {
    from: Edge { event: :sunrise, offset: -18 * 60 },
    to: Edge { event: :sunrise, offset: -17 * 60 },
  }

  square = square_of([Target { ..target_of(dusk, 0, 5), windows: [dusk, eve] }], 1)
  expect choose_trips(square, [can_go("Ann", 0, 0, 24)]) == [trip_on("Ann", 0, 12, 13)]
}

test "a trip in both a night and the next dawn is the only one for either" {
  square = square_of([target_of(night, 0, 0), target_of(dawn, 1, 2, 180)], 0)
  expect choose_trips(square, [can_go("Ann", 0, 0, 72)])
    == [trip_on("Ann", 0, 19, 31), trip_on("Ann", 2, 5, 8)]
}

test "the first search gives each trip that a new search would" (seed: u32) {
  county = County.from_seed(seed)
  square = county.squares([])[0]
  available =
    county.free.map(row => Availability { square: 0, observer: row.observer, span: row.span })
  var offers = offers_for(square, available)
  lookahead = Lookahead.of(square, offers) else return
  var trips = List<Trip>()
  while not offers.is_empty() {
    problem = problem_with(square, trips, offers)
    found = first_on_a_best_way(problem, offers)
    expect lookahead.first_on_a_best_way(problem, offers, trips.size) == found
    at = found else break
    taken = offers[at]
    trips.push(taken.trip)
    offers = offers[at + 1..].filter(offer => offer.visit.order != taken.visit.order)
  }
}

import ./samples { dawn, hours_of, square_of, target_of, trip_on }
import ./times { Times }

test "the last trip is shortened first, but not below the shortest visit" {
  trips = [trip_on("Ann", 0, 5, 8), trip_on("Bo", 1, 5, 8)]
  expect shortened(square_of([target_of(dawn, 0, 5, 240)], 1), trips)
    == [trip_on("Ann", 0, 5, 8), trip_on("Bo", 1, 5, 6)]
  expect shortened(square_of([target_of(dawn, 0, 5, 240, 120)], 1), trips)
    == [trip_on("Ann", 0, 5, 7), trip_on("Bo", 1, 5, 7)]
}

test "a trip waits out bad weather, but doesn't begin in it" {
  var square = square_of([target_of(dawn, 0, 5, 120)], 1)
  square.bad_weather = Times.of([hours_of(0, 6, 7), hours_of(1, 5, 6)])
  expect shortened(square, [trip_on("Ann", 0, 5, 8)]) == [trip_on("Ann", 0, 5, 8)]
  expect shortened(square, [trip_on("Ann", 1, 5, 8)]) == [trip_on("Ann", 1, 6, 8)]
}

test "a trip that isn't needed is left out" {
  square = square_of([target_of(dawn, 0, 5)], 1)
  expect shortened(square, [trip_on("Ann", 0, 5, 8), trip_on("Bo", 1, 5, 8)])
    == [trip_on("Ann", 0, 5, 6)]
}

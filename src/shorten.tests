import ./samples { dawn, hours_of, out, square_of, target_of }
import ./times { Times }

test "the last trip is shortened first, but not below the shortest visit" {
  trips = [out("Ann", 0, 5, 8), out("Bo", 1, 5, 8)]
  expect shortened(square_of([target_of(dawn, 0, 5, 240)], 1), trips)
    == [out("Ann", 0, 5, 8), out("Bo", 1, 5, 6)]
  expect shortened(square_of([target_of(dawn, 0, 5, 240, 120)], 1), trips)
    == [out("Ann", 0, 5, 7), out("Bo", 1, 5, 7)]
}

test "a trip waits out bad weather, but doesn't begin in it" {
  var square = square_of([target_of(dawn, 0, 5, 120)], 1)
  square.bad_weather = Times.of([hours_of(0, 6, 7), hours_of(1, 5, 6)])
  expect shortened(square, [out("Ann", 0, 5, 8)]) == [out("Ann", 0, 5, 8)]
  expect shortened(square, [out("Ann", 1, 5, 8)]) == [out("Ann", 1, 6, 8)]
}

test "a trip that isn't needed is left out" {
  square = square_of([target_of(dawn, 0, 5)], 1)
  expect shortened(square, [out("Ann", 0, 5, 8), out("Bo", 1, 5, 8)]) == [out("Ann", 0, 5, 6)]
}

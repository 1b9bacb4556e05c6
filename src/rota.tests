import ./samples { dawn, dusk, hours_of, out, square_of, target_of }

test "the square that's nearest to finished is served first, and the rest get what's left" {
  targets = [target_of(dawn, 0, 5), target_of(dusk, 0, 5)]
  squares = [
    square_of(targets, 1),
    square_of(targets, 1),
    square_of(targets, 1, [out("Bo", 5, 17, 18)]),
    square_of(targets, 1, [out("Bo", 0, 5, 6), out("Bo", 1, 17, 18)]),
  ]

  morning = hours_of(3, 0, 12)
  rota = Rota.of(
    squares,
    [FreeHours { square: none, observer: "Ann", span: morning }],
    morning.start,
    60,
  )
  expect rota.trips == [
    Trip { square: 2, observer: "Ann", span: hours_of(3, 5, 6) },
    Trip { square: 0, observer: "Ann", span: hours_of(3, 7, 8) },
  ]

  expect rota.standings == [
    Standing { square: 0, now: 0, booked: 0, with_trips: 1, possible: 2 },
    Standing { square: 1, now: 0, booked: 0, with_trips: 0, possible: 2 },
    Standing { square: 2, now: 0, booked: 1, with_trips: 2, possible: 2 },
  ]
}

expect Rota.of([], [], 0) == Rota { trips: [], standings: [] }

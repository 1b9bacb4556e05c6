import ./samples { can_go, clock, dawn, hours_of, out, square_of, target_of, trip_on }

fn free_for(square: Text?, observer: Str, from: Int, to: Int) -> FreeHours {
  FreeHours { square, observer, span: hours_of(0, from, to) }
}

test "one person's rows for a square join, from now on, and names go by character code" {
  free = [
    free_for("A", "ann", 1, 4),
    free_for(none, "ann", 4, 6),
    free_for("A", "ann", 5, 7),
    free_for("B", "ann", 7, 8),
    free_for("A", "Bo", 7, 9),
  ]

  expect Diaries([], free).available(0, "A", clock(0, 2), 60)
    == [can_go("Bo", 0, 7, 9), can_go("ann", 0, 2, 7)]
}

test "outings and trips take their own time, and travel too if they're elsewhere" {
  squares = [
    square_of([target_of(dawn, 0, 0)], 0, [out("Ann", 0, 6, 7), out("Bo", 0, 0, 24)]),
    square_of([target_of(dawn, 0, 0)], 0, [out("Ann", 0, 1, 2)]),
  ]

  var diaries = Diaries(squares, [free_for(none, "Ann", 0, 24)])
  diaries.add([trip_on("Ann", 0, 12, 13, square: 1)])
  expect diaries.available(0, "A", clock(0, 2), 60)
    == [can_go("Ann", 0, 3, 6), can_go("Ann", 0, 7, 11), can_go("Ann", 0, 14, 24)]
  expect diaries.available(1, "B", clock(0, 2), 60) == [
    can_go("Ann", 0, 2, 5, square: 1),
    can_go("Ann", 0, 8, 12, square: 1),
    can_go("Ann", 0, 13, 24, square: 1),
  ]
}

import ./samples { hours_of }

// Takes the minutes of each need, and the hours from and to which it's for.
fn sure_from_5_to_12(asked: [(Size, Int, Int)]) -> Size {
  needs = asked.map(((minutes, from, to)) => {
    Need { target: 0, minutes, hours: Times.of([hours_of(0, from, to)]) }
  })

  sure_minutes(needs, Times.of([hours_of(0, 5, 12)]))
}

expect sure_from_5_to_12([]) == 0

test "a need counts only if all of its hours are among those given" {
  expect sure_from_5_to_12([(30, 5, 12), (200, 4, 8), (200, 9, 13)]) == 30
}

test "needs add up if their hours only touch, and not if they overlap" {
  expect sure_from_5_to_12([(30, 5, 8), (40, 8, 9)]) == 70
  expect sure_from_5_to_12([(30, 5, 8), (40, 7, 9)]) == 40
}

test "a wide need counts in place of those inside it only if it asks for more" {
  (wide, sure) = each((69, 70), (71, 71))
  expect sure_from_5_to_12([(wide, 5, 12), (30, 5, 8), (40, 8, 9)]) == sure
  expect sure_from_5_to_12([(30, 5, 8), (40, 8, 9), (wide, 5, 12)]) == sure
}

test "a visit with many separate needs doesn't try every set of them" {
  needs = List.filled_by(60, at => {
    Need { target: at, minutes: 1, hours: Times.between(at, at + 1) }
  })

  expect sure_minutes(needs, Times.between(0, 60)) == 60
}

import ./protocol { Protocol }
import ./samples { clock, dawn, hours_of, steady_sun, target_of }
import ./survey { Survey }

fn free_for(square: Text?, observer: Str, from: Int, to: Int) -> FreeHours {
  FreeHours { square, observer, span: hours_of(0, from, to) }
}

fn out(observer: Str, from: Int, to: Int) -> Outing {
  Outing { observer, span: hours_of(0, from, to) }
}

fn square_with(name: Str, outings: [Outing]) -> Square {
  survey = Survey(Protocol { targets: [target_of(dawn, 0, 0)], days_apart: 0 }, steady_sun(1))
  Square { name, survey: Frozen.of(survey), outings, bad_weather: Times.of([]) }
}

test "one person's rows for a square join, from now on, and names go by character code" {
  free = [
    free_for("A", "ann", 1, 4),
    free_for(none, "ann", 4, 6),
    free_for("A", "ann", 5, 7),
    free_for("B", "ann", 7, 8),
    free_for("A", "Bo", 7, 9),
  ]

  expect Diaries([], free).available(0, "A", clock(0, 2), 60) == [out("Bo", 7, 9), out("ann", 2, 7)]
}

test "outings and trips take their own time, and travel too if they're elsewhere" {
  squares = [
    square_with("A", [out("Ann", 6, 7), out("Bo", 0, 24)]),
    square_with("B", [out("Ann", 1, 2)]),
  ]

  var diaries = Diaries(squares, [free_for(none, "Ann", 0, 24)])
  diaries.add(Trip { square: 1, observer: "Ann", span: hours_of(0, 12, 13) })
  expect diaries.available(0, "A", clock(0, 2), 60)
    == [out("Ann", 3, 6), out("Ann", 7, 11), out("Ann", 14, 24)]
  expect diaries.available(1, "B", clock(0, 2), 60)
    == [out("Ann", 2, 5), out("Ann", 8, 12), out("Ann", 13, 24)]
}

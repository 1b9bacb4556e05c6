// Few enough minutes that generated spans often overlap and touch.
type Small = Int where 0 <= it <= 20
type Drawn { start: Small, extra: Small }

fn times_of(drawn: [Drawn]) -> Times {
  Times.of(drawn.map(one => Span { start: one.start, end: one.start + one.extra + 1 }))
}

fn is_drawn(drawn: [Drawn], minute: Int) -> Bool {
  drawn.any(one => one.start <= minute <= one.start + one.extra)
}

fn expect_minutes(times: Times, is_wanted: fn(Int) -> Bool) {
  var count = 0
  for minute in -1..=42 {
    expect times.spans.any(span => span.start <= minute < span.end) == is_wanted(minute)
    if is_wanted(minute) { count += 1 }
  }

  expect times.minutes() == count
}

test "each operation agrees with counting minute by minute" (a: List<Drawn>, b: List<Drawn>) {
  (left, right) = (times_of(a), times_of(b))
  expect_minutes(left, minute => is_drawn(a, minute))
  expect_minutes(left.union(right), minute => is_drawn(a, minute) or is_drawn(b, minute))
  expect_minutes(left.intersection(right), minute => is_drawn(a, minute) and is_drawn(b, minute))
  expect_minutes(left.without(right), minute => is_drawn(a, minute) and not is_drawn(b, minute))
}

test "spans that touch become one" {
  joined = Times.of([Span { start: 30, end: 60 }, Span { start: 0, end: 30 }])
  expect joined == Times.between(0, 60)
}

expect Times.between(5, 5).is_empty()

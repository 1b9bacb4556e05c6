// Why adding up the lengths of separate spans counts each minute once.

part of times

spec fn length_before(spans: [Span], end: Int) -> Int {
  claim if end <= first_minute { result == 0 }
  claim if end >= last_minute { result == spans.sum(span => span.end - span.start) }

  last = spans.last() else return 0
  length_before(spans[..spans.size - 1], end) + min(last.end, end) - min(last.start, end)
}

proof fn minute_is_in_one_span(spans: [Span], end: Int) {
  require are_separate(spans)
  claim length_before(spans, end)
    == length_before(spans, end - 1) + if covers(spans, end - 1) { 1 } else { 0 }

  if spans.size > 0 { minute_is_in_one_span(spans[..spans.size - 1], end) }
}

proof fn lengths_count_minutes(spans: [Span], end: Int) {
  require are_separate(spans)
  claim covered_before(spans, end) == length_before(spans, end)
  decreases end - first_minute

  if end > first_minute {
    lengths_count_minutes(spans, end - 1)
    minute_is_in_one_span(spans, end)
  }
}

// Spans never touch, so two minutes are in the same one just if no minute between them is missing.
pub proof fn one_span_joins(times: Times, at: Size, a: Int, b: Int) {
  require at < times.spans.size, times.spans[at].start <= a < times.spans[at].end
  claim times.joins(a, b) == (times.spans[at].start <= b < times.spans[at].end)

  prove not times.has(times.spans[at].end) and not times.has(times.spans[at].start - 1)
}

// Compares what `all` has of the hours with what's in two parts of them that have no minute in
// common, `past` and `left`.
pub proof fn shares_split(all: Times, past: Times, left: Times, hours: Times, end: Int) {
  require every minute: Int {
    if past.has(minute) { all.has(minute) and not left.has(minute) }
  }

  require every minute: Int {
    if left.has(minute) { hours.has(minute) }
  }

  require every minute: Int {
    if all.has(minute) and hours.has(minute) { past.has(minute) or left.has(minute) }
  }

  claim shared_before(all, hours, end)
    == shared_before(past, hours, end) + shared_before(all, left, end)
  claim shared_before(all, left, end) <= covered_before(left.spans, end)
}

// What's shared with some hours is what's shared with each of their two parts.
pub proof fn parts_share_it_all(all: Times, hours: Times, one: Times, other: Times, end: Int) {
  require every minute: Int {
    hours.has(minute) == (one.has(minute) or other.has(minute))
      and not (one.has(minute) and other.has(minute))
  }

  claim shared_before(all, hours, end)
    == shared_before(all, one, end) + shared_before(all, other, end)
}

// Sets of minutes. Watching, windows and bad weather are all such sets, so a minute that's given
// twice is still there only once.

part proofs/times

// The years 0 to 9999 in every time zone, with room for a window to reach past either end.
pub const first_minute = -1_100_000_000
pub const last_minute = 4_300_000_000

// An instant, in whole minutes since 1970 began in UTC.
pub type Minute = Int where first_minute <= it <= last_minute

// The minutes from `start` up to, but not including, `end`.
pub data Span { start: Minute, end: Minute } where start < end

pub type Times { pub readonly spans: List<Span> }
  claim are_separate(@spans)

pub spec fn are_separate(spans: [Span]) -> Bool {
  every later in 0..spans.size {
    every earlier in 0..later { spans[earlier].end < spans[later].start }
  }
}

pub spec fn covers(spans: [Span], minute: Int) -> Bool {
  any span in spans { span.start <= minute < span.end }
}

pub spec fn Times.has(self, minute: Int) -> Bool { covers(@spans, minute) }

// Returns the minutes that are in any of the spans, which may overlap and be in any order.
pub fn Times.of(spans: [Span]) -> Times {
  claim every minute: Int { result.has(minute) == covers(spans, minute) }

  in_order = spans.sorted_by(span => span.start)
  var merged = List<Span>()
  for at, span in in_order {
    invariant every minute: Int { covers(merged, minute) == covers(in_order[..at], minute) }
    invariant every done in merged {
      every next in in_order[at..] { done.start <= next.start }
    }

    if merged.last() is some(last) and span.start <= last.end {
      merged[merged.size - 1] = Span { start: last.start, end: max(last.end, span.end) }
    } else {
      merged.push(span)
    }
  }

  Times { spans: merged }
}

// This is empty unless `start` is before `end`.
pub fn Times.between(start: Minute, end: Minute) -> Times {
  claim every minute: Int { result.has(minute) == (start <= minute < end) }

  Times { spans: if start < end { [Span { start, end }] } else { [] } }
}

pub fn Times.is_empty(self) -> Bool { @spans.is_empty() }

// Says that the set has at least one of the span's minutes.
pub fn Times.touches(self, span: Span) -> Bool {
  claim result == any minute in span.start..span.end { @has(minute) }

  prove every mine in @spans {
    if span.start < mine.end { @has(max(mine.start, span.start)) }
  }

  @spans.any(mine => mine.start < span.end and span.start < mine.end)
}

pub fn Times.minutes(self) -> Size {
  // Each minute is counted once.
  claim result == covered_before(@spans, last_minute)

  proof lengths_count_minutes(@spans, last_minute)
  @spans.sum(span => span.end - span.start)
}

// Goes through all the minutes before `end` one by one, and counts those that some span covers.
pub spec fn covered_before(spans: [Span], end: Int) -> Int {
  claim if spans.size == 0 { result == 0 }
  decreases end - first_minute

  if end <= first_minute { return 0 }
  covered_before(spans, end - 1) + if covers(spans, end - 1) { 1 } else { 0 }
}

// The same, for the minutes that are in both sets.
pub spec fn shared_before(a: Times, b: Times, end: Int) -> Int {
  claim result >= 0
  decreases end - first_minute

  if end <= first_minute { return 0 }
  shared_before(a, b, end - 1) + if a.has(end - 1) and b.has(end - 1) { 1 } else { 0 }
}

pub fn Times.union(take self, other: Times) -> Times {
  claim every minute: Int {
    result.has(minute) == ((old self).has(minute) or other.has(minute))
  }

  Times.of(@spans + other.spans)
}

pub fn Times.intersection(self, other: Times) -> Times {
  claim every minute: Int { result.has(minute) == (@has(minute) and other.has(minute)) }

  var common = List<Span>(), mine = 0, theirs = 0
  while mine < @spans.size and theirs < other.spans.size {
    invariant if mine < @spans.size and theirs < other.spans.size {
      every done in common {
        done.end < max(@spans[mine].start, other.spans[theirs].start)
      }
    }

    invariant every minute: Int {
      (@has(minute) and other.has(minute))
        == (covers(common, minute)
          or (covers(@spans[mine..], minute) and covers(other.spans[theirs..], minute)))
    }

    start = max(@spans[mine].start, other.spans[theirs].start)
    end = min(@spans[mine].end, other.spans[theirs].end)
    if start < end { common.push(Span { start, end }) }
    if @spans[mine].end == end { mine += 1 } else { theirs += 1 }
  }

  Times { spans: common }
}

pub fn Times.without(self, other: Times) -> Times {
  claim every minute: Int {
    result.has(minute) == (@has(minute) and not other.has(minute))
  }

  @intersection(other.complement())
}

// Says that the set has all of the minutes from `a` to `b`, whichever comes first.
pub spec fn Times.joins(self, a: Int, b: Int) -> Bool {
  every minute in min(a, b)..=max(a, b) { @has(minute) }
}

fn Times.complement(self) -> Times {
  claim every minute: Int {
    result.has(minute) == (first_minute <= minute < last_minute and not @has(minute))
  }

  var gaps = List<Span>(), start: Minute = first_minute
  for span in @spans {
    if start < span.start { gaps.push(Span { start, end: span.start }) }
    start = span.end
  }

  if start < last_minute { gaps.push(Span { start, end: last_minute }) }
  Times { spans: gaps }
}

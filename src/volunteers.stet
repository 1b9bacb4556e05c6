// When each volunteer could go to a square.

import ./survey { Square }
import ./times { Minute, Span, Times, first_minute, last_minute }
import ./trips { Travel, Trip }

// Hours when a volunteer could go to the square with this name, or to any if there's none.
pub data FreeHours { square: Text?, observer: Text, span: Span }

pub spec fn FreeHours.allows(self, observer: Str, name: Str, minute: Int) -> Bool {
  @observer == observer
    and (@square is none or @square == name)
    and @span.start <= minute < @span.end
}

// An unbroken time that a volunteer has left for the square at this position in the atlas. Nobody
// is asked for it until all or part of it is made a trip.
pub data Availability { square: Size, observer: Text, span: Span }

pub spec fn Availability.longest_trip(self) -> Trip {
  Trip { square: @square, observer: @observer, span: @span }
}

pub spec fn is_available(trip: Trip, available: [Availability]) -> Bool {
  any one in available { trip.is_part_of(one.longest_trip()) }
}

// Returns the time in which the trip keeps its volunteer from another in that square.
fn blocked_by(trip: Trip, square: Size, travel: Travel) -> Span {
  gap = if square == trip.square { 0 } else { travel }
  Span {
    start: max(trip.span.start - gap, first_minute),
    end: min(trip.span.end + gap, last_minute),
  }
}

// Each volunteer's free hours, and the outings and trips that they have already, by name.
pub type Diaries { pub readonly free: Map<Text, List<FreeHours>>, busy: Map<Text, List<Trip>> }

pub spec fn Diaries.has_trip(self, trip: Trip) -> Bool {
  @busy.get(trip.observer) is some(trips) and trips.has(trip)
}

pub spec fn Diaries.is_free(self, observer: Str, name: Str, minute: Int) -> Bool {
  @free.get(observer) is some(rows) and any row in rows { row.allows(row.observer, name, minute) }
}

pub fn Diaries.new(squares: [Square], free: [FreeHours]) -> Diaries {
  claim every at, square in squares {
    every outing in square.outings { result.has_trip(Trip.of(at, outing)) }
  }

  claim every observer, rows in result.free {
    every row in rows { row.observer == observer and free.has(row) }
  }

  var diaries = Diaries { free: free.group_by(row => copy row.observer), busy: Map() }
  for at, square in squares {
    diaries.add(square.outings.map(outing => Trip.of(at, outing)))
  }

  diaries
}

pub fn Diaries.add(edit self, take trips: List<Trip>) {
  claim every trip in old trips { @has_trip(trip) }
  claim every trip: Trip {
    if (old self).has_trip(trip) { @has_trip(trip) }
  }

  for trip in take trips { @busy.get_or_insert(trip.observer, []).push(trip) }
}

// Lists each unbroken time from now on that someone could spend in the square with this position
// and name, at its longest. They're in order of the volunteers' names.
pub fn Diaries.available(
  self,
  at: Size,
  name: Str,
  now: Minute,
  travel: Travel,
) -> List<Availability> {
  claim every one in result {
    one.square == at and every minute in one.span.start..one.span.end {
      minute >= now and @is_free(one.observer, name, minute)
    }
  }

  claim every one in result {
    every other: Trip {
      if @has_trip(other) { one.longest_trip().leaves_time_for(other, travel) }
    }
  }

  @free.keys().sorted().flat_map(observer => {
    @hours(observer, at, name, now, travel).spans
      .map(span => Availability { square: at, observer, span })
  })
}

fn Diaries.hours(self, observer: Str, at: Size, name: Str, now: Minute, travel: Travel) -> Times {
  claim every minute: Int {
    if result.has(minute) { minute >= now and @is_free(observer, name, minute) }
  }

  claim every span in result.spans {
    every other: Trip {
      if @has_trip(other) {
        Trip { square: at, observer, span }.leaves_time_for(other, travel)
      }
    }
  }

  rows = @free.get(observer) else return Times.of([])
  offered = rows.filter_map(row => if row.is_for(name) { row.span } else { none })
  free = Times.of(offered).intersection(Times.between(now, last_minute))
  if free.is_empty() { return free }
  trips = @busy.get(observer) else return free
  taken = Times.of(trips.map(trip => blocked_by(trip, at, travel)))
  left = free.without(taken)

  // Two spans that overlap share the minute at which the second begins.
  prove every span in left.spans {
    every other in trips {
      Trip { square: at, observer, span }.leaves_time_for(other, travel)
    }
  } by {
    spec blocked = blocked_by(other, at, travel)
    spec first = max(span.start, blocked.start)
    prove if first < span.end { left.has(first) }
    prove if first < blocked.end { taken.has(first) }
  }

  left
}

fn FreeHours.is_for(self, name: Str) -> Bool { @square is none or @square == name }

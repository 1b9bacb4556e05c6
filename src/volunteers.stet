// When each volunteer could go to a square.

import ./survey { Outing, Square }
import ./times { Minute, Span, Times, first_minute, last_minute }

// Hours when a volunteer could go to the square with this name, or to any if there's none.
pub data FreeHours { square: Text?, observer: Text, span: Span }

// The minutes that a volunteer needs between two squares.
pub type Travel = Int where 0 <= it <= 1440

// An unbroken time that a volunteer spends in the square at this position in the atlas.
pub data Trip { square: Size, observer: Text, span: Span }

internal fn Trip.of(square: Size, outing: Outing) -> Trip {
  Trip { square, observer: outing.observer, span: outing.span }
}

// Returns the time in which this trip keeps its volunteer from another in that square.
fn Trip.blocked(self, square: Size, travel: Travel) -> Span {
  gap = if square == @square { 0 } else { travel }
  Span { start: max(@span.start - gap, first_minute), end: min(@span.end + gap, last_minute) }
}

// Each volunteer's free hours, and the outings and trips that they have already, by name.
pub type Diaries { free: Map<Text, List<FreeHours>>, busy: Map<Text, List<Trip>> }

pub fn Diaries.new(squares: [Square], free: [FreeHours]) -> Diaries {
  var diaries = Diaries { free: free.group_by(row => copy row.observer), busy: Map() }
  for at, square in squares { diaries.add(at, square.outings) }
  diaries
}

pub fn Diaries.add(edit self, square: Size, outings: [Outing]) {
  for outing in outings {
    @busy.get_or_insert(outing.observer, []).push(Trip.of(square, outing))
  }
}

// Lists each unbroken time from now on that someone could spend in the square with this position
// and name, at its longest. They're in order of the volunteers' names.
pub fn Diaries.available(self, at: Size, name: Str, now: Minute, travel: Travel) -> List<Outing> {
  @free.keys().sorted().flat_map(observer => {
    @hours(observer, at, name, now, travel).spans.map(span => Outing { observer, span })
  })
}

fn Diaries.hours(self, observer: Str, at: Size, name: Str, now: Minute, travel: Travel) -> Times {
  rows = @free.get(observer) else return Times.of([])
  offered = rows.filter_map(row => if row.is_for(name) { row.span } else { none })
  free = Times.of(offered).intersection(Times.between(now, last_minute))
  if free.is_empty() { return free }
  trips = @busy.get(observer) else return free
  free.without(Times.of(trips.map(trip => trip.blocked(at, travel))))
}

fn FreeHours.is_for(self, name: Str) -> Bool { @square is none or @square == name }

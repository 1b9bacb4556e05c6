// Generated atlases with volunteers, and a slow, plain model of their rota. It works minute by
// minute, tries every way, and calls nothing of the library's.

import random
import ./model { Model, Slot }
import ./survey { Outing, Square }
import ./times { Span, Times }
import ./trips { Travel, Trip }
import ./volunteers { FreeHours }
import ./worlds { World, the_end }

// These are in order of character code.
const names: List<Text> = ["Ann", "Bo", "ann"]

// The squares share the world's protocol, sun and time. `storms` has an item for each.
pub data County {
  world: World,
  slots: List<Slot>,
  storms: List<List<Span>>,
  outings: List<Trip>,
  free: List<FreeHours>,
  travel: Travel,
}

// Each seed gives a batch of counties, and the test that calls this runs once for each.
pub fn County.from_seed(seed: u32) -> County { County.drawn(u64(seed) * 4 + u64(each(0..4))) }

pub fn County.drawn(seed: u64) -> County {
  world = World.drawn(seed)
  var rng = random.new(~seed)
  count = 1 + rng.below(3)
  County {
    world,
    slots: Model(world, the_end).slots,
    storms: List.filled_by(count, _ => {
      showers = List.filled_by(rng.below(8), _ => world.draw_span(edit rng).start)
      world.storms.filter(_ => rng.below(2) == 0)
        + showers.map(start => Span { start, end: start + 15 })
    }),
    outings: world.outings.first_items(6).map(span => {
      Trip { square: rng.below(count), observer: names[rng.below(names.size)], span }
    }),
    free: List.filled_by(4 + rng.below(16), _ => FreeHours {
      square: if rng.below(3) == 0 { "S{rng.below(count)}" } else { none },
      observer: names[rng.below(names.size)],
      span: world.draw_span(edit rng),
    }),
    travel: [0, 1, 30, 30, 61, 1440][rng.below(6)],
  }
}

// Builds the library's squares, with these trips among their outings.
pub fn County.squares(self, trips: [Trip]) -> List<Square> {
  survey = @world.square().survey
  List.filled_by(@storms.size, at => Square {
    name: "S{at}",
    survey,
    outings: @all_in(at, trips).map(one => Outing { observer: one.observer, span: one.span }),
    bad_weather: Times.of(@storms[at]),
  })
}

fn County.all_in(self, square: Size, trips: [Trip]) -> List<Trip> {
  (@outings + trips).filter(one => one.square == square)
}

pub fn holds(span: Span, minute: Int) -> Bool { span.start <= minute < span.end }

// Says that someone is free in a minute that's in two dates' windows.
pub fn County.has_free_overlap(self) -> Bool {
  minutes =
    @slots.flat_map(slot => slot.minutes.filter(one => @free.any(row => holds(row.span, one))))
  Set.of(minutes).size < minutes.size
}

// Says that the volunteer could spend this minute in the square, beside these other trips.
pub fn County.can_go(self, observer: Str, square: Size, minute: Int, others: [Trip]) -> Bool {
  minute >= @world.now
    and @free.any(row => {
      holds(row.span, minute)
        and row.observer == observer
        and (row.square is none or row.square == "S{square}")
    })
    and (@outings + others).all(other => {
      gap = if other.square == square { 0 } else { @travel }
      other.observer != observer
        or minute + 1 + gap <= other.span.start
        or other.span.end + gap <= minute
    })
}

// Counts the targets that the square meets, with all of its outings and these trips.
pub fn County.met(self, square: Size, trips: [Trip]) -> Int {
  spans = @all_in(square, trips).map(one => one.span)
  targets = @world.rules.targets

  // Each combination has the first day on which another visit may follow, and its totals.
  var combinations: List<(Int, List<Int>)> = [(0, List.filled(targets.size, 0))]
  for slot in @slots {
    near = spans.filter(
      span => slot.minutes[0] < span.end and span.start <= slot.minutes[slot.minutes.size - 1]
    )
    if near.is_empty() { continue }
    earns = List.filled_by(targets.size, at => {
      valid = slot.for_target[at].count(minute => {
        near.any(span => holds(span, minute))
          and not @storms[square].any(span => holds(span, minute))
      })

      if valid >= targets[at].shortest_visit { valid } else { 0 }
    })

    for (_, totals) in combinations.filter(one => one.0 <= slot.day) {
      combinations.push(
        (
          slot.day + @world.rules.days_apart,
          List.filled_by(targets.size, at => totals[at] + earns[at]),
        )
      )
    }
  }

  counts = combinations.map(((_, totals)) => {
    List.filled_by(targets.size, at => totals[at] >= targets[at].minutes).count(is_met => is_met)
  })

  counts.max() else panic("choosing nothing is a combination")
}

fn County.longest_trips(self, square: Size, slot: Slot, others: [Trip]) -> List<Trip> {
  var trips = List<Trip>()
  for observer in names {
    for run in slot.minutes.split_where(minute => not @can_go(observer, square, minute, others)) {
      if run.is_empty() { continue }
      trips.push(Trip { square, observer, span: Span { start: run[0], end: run[0] + run.size } })
    }
  }

  trips
}

// Two trips whose dates are too close are left out of the ways, since only one could count.
fn County.best_way(self, square: Size, others: [Trip]) -> List<Trip> {
  var ways: List<(Int, List<Trip>)> = [(0, [])]
  for slot in @slots {
    earlier = ways.filter(way => way.0 <= slot.day)
    for trip in @longest_trips(square, slot, others) {
      ways.append(earlier.map(way => (slot.day + @world.rules.days_apart, way.1 + [trip])))
    }
  }

  in_order = ways.map(way => way.1.sorted_by(trip => trip.span.start))
  in_order.min_by(way => {
    (-@met(square, way), way.size, way.map(trip => (trip.span.start, copy trip.observer)))
  }) else panic("making no trip is a way")
}

fn County.shorten(self, square: Size, edit way: List<Trip>) {
  targets = @met(square, way)
  for at in reverse 0..way.size {
    if @met(square, way[..at] + way[at + 1..]) == targets {
      _ = way.remove(at)
      continue
    }

    for (later, sooner) in [(0, 1), (1, 0)] {
      while way[at].span.end - way[at].span.start > 1 {
        span = way[at].span
        way[at].span = Span { start: span.start + later, end: span.end - sooner }
        if @met(square, way) < targets {
          way[at].span = span
          break
        }
      }
    }
  }
}

// This is only for a county in which nobody is free where two dates' windows overlap.
pub fn County.trips(self) -> List<Trip> {
  var trips = List<Trip>()
  for targets in reverse 0..=@world.rules.targets.size {
    for square in 0..@storms.size {
      if @met(square, []) != targets { continue }
      var way = @best_way(square, trips)
      @shorten(square, edit way)
      trips.append(way)
    }
  }

  trips.sorted_by(trip => (trip.span.start, trip.square))
}

// Takes these volunteers off a rota that has been sent out.
pub fn County.trips_without(self, gone: [Text], sent: [Trip]) -> List<Trip> {
  var trips = List<Trip>()
  for square in 0..@storms.size {
    var way = sent.filter(trip => trip.square == square and not gone.has(trip.observer))
    @shorten(square, edit way)
    trips.append(way)
  }

  trips.sorted_by(trip => (trip.span.start, trip.square))
}

// Lists every set of the volunteers who have free hours, starting with the empty one.
pub fn County.groups(self) -> List<List<Text>> {
  var groups: List<List<Text>> = [[]]
  for name in Set.of(@free.map(row => copy row.observer)) {
    groups.append(groups.map(group => group + [name]))
  }

  groups
}

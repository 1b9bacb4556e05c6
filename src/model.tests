// A slow, plain model of the rules, for generated squares. It works minute by minute, tries every
// combination, and calls nothing of the library's.

import time { Date }
import ./protocol { Target }
import ./samples { clock, date_of }
import ./times { Span, Times }
import ./worlds { World, day_count, the_end }

// One chance to visit. `for_target` has the part of `minutes` that each target accepts.
pub data Slot { day: Int, minutes: List<Int>, for_target: List<List<Int>> }

// What has been watched of a slot, and what's left, in good weather, for each target.
pub data Chance { slot: Size, day: Int, watched: List<List<Int>>, left: List<List<Int>> }

// A further visit is one that a volunteer has yet to make, or to go on with.
pub data Stop { slot: Size, day: Int, earns: List<Int>, is_further: Bool }

pub data Model { world: World, slots: List<Slot>, chances: List<Chance> }

// Spells out the library's answers, to compare them with the model's.
pub fn minutes_in(times: Times) -> List<Int> {
  var minutes = List<Int>()
  for span in times.spans {
    for minute in span.start..span.end { minutes.push(minute) }
  }

  minutes
}

fn is_in(spans: [Span], minute: Int) -> Bool { spans.any(span => span.start <= minute < span.end) }

fn open_spans(world: World, target: Target, day: Int) -> List<Span> {
  if not target.seasons.any(season => season.first <= date_of(day) <= season.last) { return [] }
  target.windows.filter_map(window => {
    Span { start: try world.time_of(day, window.from), end: try world.time_of(day, window.to) }
  })
}

// Each unbroken run of a day's open minutes is a slot. A target doesn't get the minutes that it has
// on an earlier day, if both days could be chosen.
fn slots_of(world: World) -> List<Slot> {
  var slots = List<Slot>()
  for day in 0..day_count {
    by_target = world.rules.targets.map(target => open_spans(world, target, day))
    taken = world.rules.targets.map(target => earlier_spans(world, target, day))
    open = by_target.flat_map(spans => spans)
    var run = List<Int>()
    for minute in clock(day - 1, 0)..clock(day + 2, 0) {
      if is_in(open, minute) {
        run.push(minute)
      } else if not run.is_empty() {
        for_target = List.filled_by(taken.size, at => {
          run.filter(one => is_in(by_target[at], one) and not is_in(taken[at], one))
        })

        slots.push(Slot { day, minutes: run, for_target })
        run = []
      }
    }
  }

  slots
}

fn earlier_spans(world: World, target: Target, day: Int) -> List<Span> {
  var spans = List<Span>()
  for earlier in 0..day {
    if day - earlier >= world.rules.days_apart { spans.append(open_spans(world, target, earlier)) }
  }

  spans
}

pub fn Model.new(world: World, now: Int) -> Model {
  slots = slots_of(world)
  chances = List.filled_by(slots.size, slot => {
    fair =
      slots[slot].for_target.map(minutes => minutes.filter(one => not is_in(world.storms, one)))
    Chance {
      slot,
      day: slots[slot].day,
      watched: fair.map(minutes => minutes.filter(one => one < now and is_in(world.outings, one))),
      left: fair.map(minutes => minutes.filter(one => one >= now)),
    }
  })

  Model { world, slots, chances }
}

// Lists the targets for which the minute is valid on this day.
pub fn Model.targets_at(self, day: Int, minute: Int) -> List<Int> {
  var targets = List<Int>()
  for slot in @slots.filter(one => one.day == day) {
    for at, minutes in slot.for_target {
      if minutes.has(minute) { targets.push(at) }
    }
  }

  targets
}

// Returns the first minute that's valid on two days which could both be chosen, if any days are
// required between visits. The protocol is refused just if there is one.
pub fn Model.first_shared_minute(self) -> Int? {
  if @world.rules.days_apart == 0 { return none }
  valid = @slots.map(slot => Set.of(slot.for_target.flat_map(minutes => minutes)))
  var both = List<Int>()
  for later, slot in @slots {
    for earlier, other in @slots {
      if slot.day - other.day >= @world.rules.days_apart {
        both.append(valid[earlier].intersection(valid[later]).keys())
      }
    }
  }

  both.min()
}

// Returns what one visit earns from this many valid minutes.
pub fn Model.earning(self, target: Int, minutes: Int) -> Int {
  if minutes >= @world.rules.targets[target].shortest_visit { minutes } else { 0 }
}

// Returns the visit after it has been watched for this many more minutes for each target.
pub fn Model.stop_after(self, chance: Chance, more: [Int]) -> Stop {
  earns = List.filled_by(more.size, at => @earning(at, chance.watched[at].size + more[at]))
  Stop { slot: chance.slot, day: chance.day, earns, is_further: more.sum() > 0 }
}

// A further visit is watched in every minute that's left.
pub fn Model.stop(self, chance: Chance, is_further: Bool) -> Stop {
  @stop_after(chance, chance.left.map(minutes => if is_further { Int(minutes.size) } else { 0 }))
}

// Lists every set of visits that are far enough apart, and each earn something.
pub fn Model.combinations(self, may_go_out: Bool) -> List<List<Stop>> {
  var all: List<List<Stop>> = [[]]
  for chance in @chances {
    var stops: List<Stop> = [@stop(chance, false)]
    if may_go_out and chance.left.any(minutes => not minutes.is_empty()) {
      stops.push(@stop(chance, true))
    }

    allowed =
      all.filter(picked => picked.all(other => chance.day - other.day >= @world.rules.days_apart))
    for stop in stops {
      if stop.earns.sum() > 0 { all.append(allowed.map(picked => picked + [stop])) }
    }
  }

  all
}

// Returns the targets that these visits meet, and the minutes that they earn.
pub fn Model.score(self, stops: [Stop]) -> (Int, Int) {
  var met = 0, minutes = 0
  for at, target in @world.rules.targets {
    total = stops.sum(stop => stop.earns[at])
    if total >= target.minutes { met += 1 }
    minutes += min(total, target.minutes)
  }

  (met, minutes)
}

// Lists the combinations that meet the most targets, in the fewest further visits.
pub fn Model.shortest_ways(self) -> List<List<Stop>> {
  ranked =
    @combinations(true).map(way => ((@score(way).0, -way.count(stop => stop.is_further)), copy way))
  best = ranked.map(one => one.0).max() else panic("choosing nothing is a way")
  ranked.filter(one => one.0 == best).map(one => copy one.1)
}

// Counts up to the fewest minutes of this chance that meet each target, beside the way's other
// visits. That's 0 if there are too few left.
pub fn Model.least_minutes(self, chance: Chance, way: [Stop]) -> List<Int> {
  List.filled_by(@world.rules.targets.size, at => {
    others = way.sum(stop => if stop.slot == chance.slot { 0 } else { stop.earns[at] })
    for more in 0..=chance.left[at].size {
      earned = others + @earning(at, chance.watched[at].size + more)
      if earned >= @world.rules.targets[at].minutes { return more }
    }

    0
  })
}

// Counts how many of these minutes are sure to be watched, if each target gets what's `asked` for
// it. It tries every set of targets whose hours are among them, and have no minute in common.
pub fn Chance.sure_of(self, minutes: [Int], asked: [Int]) -> Int {
  var groups: List<(Set<Int>, Int)> = [(Set.of(minutes), 0)]
  for at, left in @left {
    hours = Set.of(left)
    fits = groups.filter(((unused, _)) => asked[at] > 0 and unused.has_all(hours))
    groups.append(fits.map(((unused, sure)) => (unused.difference(hours), sure + asked[at])))
  }

  groups.map(group => group.1).max() else panic("no targets are a set")
}

// Returns how long a visit takes that does what's asked for each target.
pub fn Chance.length(self, asked: [Int]) -> Int {
  @sure_of(@left.flat_map(minutes => minutes), asked)
}

pub fn Model.chance_at(self, date: Date, hours: Times) -> Chance {
  found =
    @slots.find_where(slot => date_of(slot.day) == date and slot.minutes.has(hours.spans[0].start))
  @chances[found else panic("that's in no slot")]
}

type Hard =
  | past_midnight
  | shared_with_an_earlier_date
  | lost_to_an_earlier_date
  | split_by_an_earlier_date
  | no_sunset
  | too_short
  | visits_clash
  | three_visits_made
  | visit_under_way
  | two_further_visits
  | three_further_visits

// Tests each minute that a target loses from a slot, along with those that it keeps there.
fn Model.has_loss(self, is_wanted: fn(Int, [Int]) -> Bool) -> Bool {
  for slot in @slots {
    for at, kept in slot.for_target {
      target = @world.rules.targets[at]
      (open, taken) =
        (open_spans(@world, target, slot.day), earlier_spans(@world, target, slot.day))
      if slot.minutes.any(one => is_in(open, one) and is_in(taken, one) and is_wanted(one, kept)) {
        return true
      }
    }
  }

  false
}

fn Model.has(self, hard: Hard) -> Bool {
  way = @shortest_ways()[0]
  further = way.filter(stop => stop.is_further)
  match hard {
    :past_midnight => @slots.any(slot => slot.minutes.has(clock(slot.day + 1, 0)))
    :shared_with_an_earlier_date => @slots.any(slot => {
      slot.for_target.any(minutes => {
        minutes.first() is some(first)
          and @slots.any(other => other.day < slot.day and other.minutes.has(first))
      })
    })
    :lost_to_an_earlier_date => @has_loss((_, _) => true)
    :split_by_an_earlier_date =>
      @has_loss((lost, kept) => kept.size > 0 and kept[0] < lost < kept[kept.size - 1])
    :no_sunset => @world.suns.any(sun => sun.sunset is none)
    :too_short => @chances.any(chance => {
      chance.watched.map(minutes => Int(minutes.size)) != @stop(chance, false).earns
    })
    :visits_clash => @chances.count(chance => @stop(chance, false).earns.sum() > 0)
      > (@combinations(false).map(stops => stops.size).max() else 0)
    :three_visits_made => @combinations(false).any(stops => stops.size >= 3)
    :visit_under_way => further.any(stop => {
      @chances[stop.slot].watched.any(minutes => not minutes.is_empty())
    })
    :two_further_visits => further.size == 2
    :three_further_visits => further.size >= 3
  }
}

test "the generated worlds keep coming to the hard cases" {
  var counts = Map.of(Hard.all, hard => (hard, 0))
  for seed in 0..400 {
    world = World.drawn(u64(seed))
    model = Model(world, if seed % 4 == 0 { the_end } else { world.now })
    for hard in Hard.all {
      if model.has(hard) { counts.increment(hard) }
    }
  }

  expect counts.filter((_, count) => count < 16) == Map()
}

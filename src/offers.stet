// Chooses one square's trips, each at its longest.
//
// The search for the best visits also says which trips are part of some best way. The first of
// those is taken and counted as watched, and the question is asked again for the next. Unless two
// visits' windows overlap or are out of order, the first search answers it every time.

import ./choice { Aim, Candidate, Frontier, Problem, Prospects }
import ./survey { Square, Survey }
import ./times { Span, Times, covers }
import ./trips { Trip, has_a_visit_each, watched_with }
import ./volunteers { Availability, is_available }

// A trip that could be made, and what its visit would then earn in all.
data Offer { trip: Trip, visit: Candidate }

spec fn Offer.is_from(self, available: [Availability], survey: Survey) -> Bool {
  survey.is_in_one_visit(@trip.span) and is_available(@trip, available)
}

// Returns the fewest trips that meet the most targets, in order. Among equal ways, each starts as
// early as it can, and then comes from as early in `available` as it can.
pub fn choose_trips(square: Square, available: [Availability]) -> List<Trip> {
  claim every trip in result { is_available(trip, available) }
  claim has_a_visit_each(square.survey, result)

  var offers = offers_for(square, available), trips = List<Trip>()
  lookahead = Lookahead.of(square, offers)
  while not offers.is_empty() {
    invariant every offer in offers { offer.is_from(available, square.survey) }
    invariant every offer in offers {
      every done in trips { square.survey.keeps_apart(done.span, offer.trip.span) }
    }

    problem = problem_with(square, trips, offers)
    found = match lookahead {
      some(known) => known.first_on_a_best_way(problem, offers, trips.size)
      none => first_on_a_best_way(problem, offers)
    }

    at = found else break
    trip = offers[at].trip
    closed = visits_touched(square.survey, trip.span)
    offers = offers[at + 1..].filter(offer => not closed.touches(offer.trip.span))
    trips.push(trip)
  }

  trips
}

// Returns the hours of each session that the span has a minute of. That's more than one only where
// two dates' windows overlap.
fn visits_touched(survey: Survey, span: Span) -> Times {
  claim every other: Span { result.touches(other) or survey.keeps_apart(span, other) }

  var spans = List<Span>()
  for at, session in survey.sessions {
    invariant every done in survey.sessions[..at] {
      every minute: Int {
        if done.hours.touches(span) and done.hours.has(minute) { covers(spans, minute) }
      }
    }

    if session.hours.touches(span) { spans.extend(session.hours.spans) }
  }

  Times.of(spans)
}

// Lists the offers in order of preference.
fn offers_for(square: Square, available: [Availability]) -> List<Offer> {
  claim every offer in result { offer.is_from(available, square.survey) }

  booked = watched_with(square, [])
  var offers = List<Offer>()
  for order in 0..square.survey.sessions.size {
    offers.append(offers_in(square, order, booked, available))
  }

  offers.sorted_by(offer => offer.trip.span.start)
}

// Leaves out a trip that earns no more than the visit has already, or than one that's preferred.
fn offers_in(square: Square, order: Size, booked: Times, available: [Availability]) -> List<Offer> {
  claim every offer in result { offer.is_from(available, square.survey) }

  survey = square.survey
  session = survey.sessions[order]
  so_far = survey.visit(order, booked).minutes()
  fair = session.hours.without(square.bad_weather)
  var offers = List<Offer>()
  for trip in session.hours.spans.flat_map(window => trips_within(window, available)) {
    minutes = survey.visit(order, Times.of([trip.span]).intersection(fair).union(booked)).minutes()
    if not exceeds(minutes, so_far) { continue }
    if offers.all(offer => exceeds(minutes, offer.visit.minutes)) {
      visit = Candidate { order, day: session.date.day_number(), minutes, is_planned: true }
      offers.push(Offer { trip, visit })
    }
  }

  offers
}

// Returns the part of each available time that's in the window, in order of preference.
fn trips_within(window: Span, available: [Availability]) -> List<Trip> {
  claim every trip in result {
    window.start <= trip.span.start
      and trip.span.end <= window.end
      and is_available(trip, available)
  }

  var trips = List<Trip>()
  for one in available {
    (start, end) = (max(one.span.start, window.start), min(one.span.end, window.end))
    if start >= end { continue }

    // A trip that holds this one is preferred to it, and earns as much.
    if trips.any(trip => trip.span.start <= start and end <= trip.span.end) { continue }
    trips.push(Trip { square: one.square, observer: one.observer, span: Span { start, end } })
  }

  trips.sorted_by(trip => trip.span.start)
}

// Says that these minutes are more than the others for some target.
fn exceeds(minutes: [Size], others: [Size]) -> Bool {
  for target, earned in minutes {
    if earned > others[target] { return true }
  }

  false
}

// Poses the choice among the visits that are made, booked or among these trips, and the offers.
fn problem_with(square: Square, trips: [Trip], offers: [Offer]) -> Problem {
  so_far = square.survey.problem(watched_with(square, trips))
  made = so_far.candidates.filter(visit => visit.minutes.any(earned => earned > 0))
  Problem { ..so_far, candidates: (made + strongest(offers)).sorted_by(visit => visit.order) }
}

// Returns none if no trips would meet more targets than the visits so far.
fn first_on_a_best_way(problem: Problem, offers: [Offer]) -> Size? {
  ways = problem.ways()
  if ways.score.planned == 0 { return none }
  offers.find_where(offer => {
    neighbors = ways.neighbors[offer.version_in(problem)]
    offer.reaches(ways.score.aim(), problem, neighbors.before, neighbors.after)
  })
}

// The search with no trips taken yet.
type Lookahead { problem: Problem, prospects: Prospects }

// Returns none unless each visit's windows shut before the next one's open. Taking a trip then
// changes nothing that comes after it, and leaves no offer before it.
fn Lookahead.of(square: Square, offers: [Offer]) -> Lookahead? {
  if offers.is_empty() { return none }
  windows = square.survey.sessions.flat_map(session => session.hours.spans)
  for at in 1..windows.size {
    if windows[at].start < windows[at - 1].end { return none }
  }

  problem = problem_with(square, [], offers)
  Lookahead { prospects: problem.prospects(), problem }
}

// Gives the same answer as a new search would, once this many trips have been taken.
fn Lookahead.first_on_a_best_way(self, problem: Problem, offers: [Offer], taken: Size) -> Size? {
  aim = Aim { met: @prospects.best.met, planned: @prospects.best.planned - taken }
  if aim.planned == 0 { return none }

  // The first offer that's on a best way has no other before it.
  before = problem.made_before()
  offers.find_where(offer => {
    after = @prospects.after[offer.version_in(@problem)]
    offer.reaches(aim, problem, before[offer.version_in(problem)], after)
  })
}

// Finds a candidate for the same visit. Every version of a visit has the same neighbors.
fn Offer.version_in(self, problem: Problem) -> Size {
  problem.candidates.partition_point(visit => visit.order < @visit.order)
}

// Lists the offered visits that no other for the same session outdoes. The search needs only these.
fn strongest(offers: [Offer]) -> List<Candidate> {
  visits = offers.map(offer => copy offer.visit).sorted_by(visit => visit.order)
  visits.chunks_by(visit => visit.order).flat_map(rivals => {
    rivals.filter(one => rivals.all(other => other == one or exceeds(one.minutes, other.minutes)))
  })
}

fn Offer.reaches(self, aim: Aim, problem: Problem, before: Frontier, after: Frontier) -> Bool {
  not problem.supports(@visit, before, after, aim, stops_at_first: true).is_empty()
}

// When a volunteer could still complete a square.
//
// The search is run again as if the square were watched in every fair minute from now on. It may
// give up a visit that's chosen today, if that one blocks the only dates left for another target.

import time { Date }
import ./choice { Candidate, Kept, Neighbors, Problem, Score, Tally }
import ./needs { Need, are_met, sure_minutes }
import ./survey { Derivation, Progress, Square, Survey }
import ./times { Minute, Times, covered_before, last_minute, shared_before }

part spare_minutes, proofs/outlook, proofs/openings, proofs/spare_minutes

// One visit that a volunteer could make.
pub data Opening { date: Date, needs: List<Need> }

pub data Outlook {
  // The most targets that the square can end up meeting.
  reachable: Size,
  // One way to meet that many in the fewest further visits.
  plan: List<Opening>,
  // Every visit that belongs to some such way, with the least that it would have to earn.
  openings: List<Opening>,
}

// Says that `later` could be all the fair watching that the square ends up with: it has just what
// was watched before now, and any minutes from now on that aren't in bad weather.
pub spec fn is_possible(later: Times, square: Square, now: Minute) -> Bool {
  every minute: Int {
    if minute < now {
      later.has(minute) == (square.was_watched(minute) and not square.bad_weather.has(minute))
    } else {
      not (later.has(minute) and square.bad_weather.has(minute))
    }
  }
}

// Counts the picked sessions in which someone has yet to watch.
pub spec fn further_visits(picks: [Size], later: Times, square: Square, now: Minute) -> Int {
  picks.count(order => square.survey.earns_from(now, later, order))
}

// Says that whatever is watched from now on, no choice of sessions meets more targets than this, or
// as many with fewer further visits.
pub spec fn cannot_be_beaten(targets: Int, visits: Int, square: Square, now: Minute) -> Bool {
  opaque
  every later: Times {
    every picks: [Size] {
      if is_possible(later, square, now) and square.survey.allows(picks) {
        met = square.survey.met_by(picks, later)
        met < targets or (met == targets and further_visits(picks, later, square, now) >= visits)
      }
    }
  }
}

// Says that the opening is for the session at `order`, and can be done: each need offers just the
// fair minutes that are left of its target's hours, and asks for some, but no more than there are.
pub spec fn Opening.is_for(self, order: Int, square: Square, now: Minute) -> Bool {
  session = square.survey.sessions.get(order) else return false
  @date == session.date and every need in @needs {
    0 < need.minutes <= covered_before(need.hours.spans, last_minute)
      and session.target_hours.get(need.target) is some(hours)
      and every minute: Int {
        need.hours.has(minute)
          == (hours.has(minute) and minute >= now and not square.bad_weather.has(minute))
      }
  }
}

pub spec fn Opening.can_be_done(self, square: Square, now: Minute) -> Bool {
  opaque
  any order in 0..square.survey.sessions.size { @is_for(order, square, now) }
}

pub spec fn Opening.is_done(self, later: Times) -> Bool { are_met(@needs, later) }

// Says that if all that's asked is done, some choice of sessions meets this many targets.
pub spec fn is_enough(plan: [Opening], targets: Int, square: Square, now: Minute) -> Bool {
  opaque
  any picks: [Size] {
    square.survey.allows(picks) and every later: Times {
      if is_possible(later, square, now) and every opening in plan { opening.is_done(later) } {
        square.survey.met_by(picks, later) >= targets
      }
    }
  }
}

// Says that these times have every fair minute that's left of the session at `order`.
pub spec fn is_watched_out(order: Int, later: Times, square: Square, now: Minute) -> Bool {
  square.survey.sessions.get(order) is some(session) and every minute: Int {
    if session.hours.has(minute) and minute >= now and not square.bad_weather.has(minute) {
      later.has(minute)
    }
  }
}

// Says that doing what the opening asks, and watching out the `others`, meets this many targets.
pub spec fn Opening.is_enough_with(
  self,
  others: [Size],
  targets: Int,
  square: Square,
  now: Minute,
) -> Bool {
  any picks: [Size] {
    square.survey.allows(picks) and every later: Times {
      if is_possible(later, square, now)
          and @is_done(later)
          and every order in others { is_watched_out(order, later, square, now) } {
        square.survey.met_by(picks, later) >= targets
      }
    }
  }
}

// Says that the opening is one of at most this many further visits that meet this many targets.
pub spec fn Opening.is_on_a_way(
  self,
  targets: Int,
  visits: Int,
  square: Square,
  now: Minute,
) -> Bool {
  opaque
  any others: [Size] {
    others.size < visits and @is_enough_with(others, targets, square, now)
  }
}

// Says that any way to do as well as the plan has all of its further visits among the openings.
pub spec fn Outlook.lists_every_way(self, square: Square, now: Minute) -> Bool {
  opaque
  every later: Times {
    every picks: [Size] {
      every order in picks {
        if is_possible(later, square, now)
            and square.survey.allows(picks)
            and square.survey.met_by(picks, later) == @reachable
            and further_visits(picks, later, square, now) == @plan.size
            and square.survey.earns_from(now, later, order) {
          any opening in @openings { opening.is_for(order, square, now) }
        }
      }
    }
  }
}

pub fn Outlook.of(square: Square, now: Minute) -> Outlook {
  claim cannot_be_beaten(result.reachable, result.plan.size, square, now)
  claim is_enough(result.plan, result.reachable, square, now)
  claim every opening in result.plan { opening.can_be_done(square, now) }
  claim every opening in result.openings {
    opening.can_be_done(square, now)
      and opening.is_on_a_way(result.reachable, result.plan.size, square, now)
  }

  claim result.lists_every_way(square, now)

  forecast = Forecast(square, now)
  ways = forecast.problem.ways()
  best = ways.best
  score = forecast.problem.score(best.tally)
  outlook = Outlook {
    reachable: score.met,
    plan: forecast.without_spare_minutes(forecast.plan(best.picks), best.picks, score.met),
    openings: forecast.openings(ways.neighbors, score),
  }

  proof best_cannot_be_beaten(forecast, best.picks)
  proof every_way_is_listed(forecast, score, outlook)
  outlook
}

// Returns the outlook's `reachable`, without finding any dates.
internal fn most_reachable(square: Square, now: Minute) -> Size {
  Forecast(square, now).problem.prospects().best.met
}

// Says that `later` is the same square, after any outings from now on.
pub spec fn continues(later: Square, square: Square, now: Minute) -> Bool {
  identical(later.survey, square.survey)
    and later.bad_weather == square.bad_weather
    and every minute: Int {
      if minute < now { later.was_watched(minute) == square.was_watched(minute) }
    }
}

pub proof fn no_square_is_given_up(square: Square, now: Minute, later: Square, then: Minute) {
  require continues(later, square, now), now <= then
  claim if Outlook.of(square, now) returns outlook and later.progress(then) returns progress {
    progress.met <= outlook.reachable
      and (progress.met < outlook.reachable or progress.visits_from(now) >= outlook.plan.size)
  } by {
    progress_stays_within(square, now, Outlook.of(square, now), later, then, later.progress(then))
  }
}

pub proof fn the_plan_keeps_its_promise(square: Square, now: Minute, later: Square, then: Minute) {
  require continues(later, square, now), now <= then
  claim if Outlook.of(square, now) returns outlook and later.progress(then) returns progress {
    if were_done(outlook.plan, later, then) { progress.met == outlook.reachable }
  } by {
    progress_stays_within(square, now, Outlook.of(square, now), later, then, later.progress(then))
    progress_has_enough(
      square,
      now,
      Outlook.of(square, now).plan,
      Outlook.of(square, now).reachable,
      later,
      then,
      later.progress(then),
    )
  }
}

// If one visit is enough, any of the openings will do.
pub proof fn any_one_will_do(square: Square, now: Minute, later: Square, then: Minute) {
  require continues(later, square, now), now <= then
  claim if Outlook.of(square, now) returns outlook and later.progress(then) returns progress {
    every opening in outlook.openings {
      if outlook.plan.size == 1 and were_done([opening], later, then) {
        progress.met == outlook.reachable
      }
    }
  } by {
    no_square_is_given_up(square, now, later, then)
    lone_openings_are_enough(
      square,
      now,
      Outlook.of(square, now),
      later,
      then,
      later.progress(then),
    )
  }
}

pub spec fn were_done(openings: [Opening], square: Square, now: Minute) -> Bool {
  every watched: Times {
    if square.had_fair_watching(watched, now) {
      every opening in openings { opening.is_done(watched) }
    }
  }
}

// There's a plan just if it meets more targets than the square has met already.
pub proof fn nobody_is_sent_for_nothing(square: Square, now: Minute) {
  claim if Outlook.of(square, now) returns outlook and square.progress(now) returns progress {
    (outlook.plan.size > 0) == (outlook.reachable > progress.met)
  } by {
    no_square_is_given_up(square, now, square, now)
    the_plan_keeps_its_promise(square, now, square, now)
  }
}

// `hoped` is what will have been watched if no remaining minute is missed.
type Forecast {
  square: read Square,
  now: Minute,
  watched: Times,
  remaining: Times,
  hoped: Times,
  problem: Problem,
}

fn Forecast.new(square: Square, now: Minute) -> Forecast {
  claim identical(result.square, square) and result.now == now and result.is_faithful()

  survey = square.survey
  watched = square.watched_before(now)
  remaining = Times.between(now, last_minute).without(square.bad_weather)
  hoped = watched.union(remaining)
  (so_far, at_best) = (survey.problem(watched), survey.problem(hoped))

  // A session that's under way may be here twice: as it stands, and watched to its end.
  planned = at_best.candidates
    .filter(one => not survey.sessions[one.order].hours.intersection(remaining).is_empty())
    .map(one => Candidate { ..one, is_planned: true })
  spec versions = planned
  candidates = worth_weighing(so_far.candidates + planned)
  forecast = Forecast {
    square,
    now,
    watched,
    remaining,
    hoped,
    problem: Problem { ..so_far, candidates },
  }

  // Without these steps, the search for a proof is long, and a change to Survey can lose it.
  prove every order, one in at_best.candidates {
    if forecast.has_time_in(order) and any earned in one.minutes { earned > 0 } {
      forecast.version_of(order, true) is not none
    }
  } by {
    prove versions.has(Candidate { ..one, is_planned: true })
    prove forecast.problem.candidates.has(Candidate { ..one, is_planned: true })
  }

  forecast
}

// Returns the candidates that earn something, in order.
fn worth_weighing(take candidates: List<Candidate>) -> List<Candidate> {
  claim every kept in result { (old candidates).has(kept) }
  claim every one in old candidates {
    if any earned in one.minutes { earned > 0 } { result.has(one) }
  }

  candidates.retain(candidate => candidate.minutes.any(earned => earned > 0))
  candidates.sort_by(candidate => candidate.order)
  candidates
}

// Lists the planned visits that are in some combination which does as well as the best.
fn Forecast.openings(self, all_neighbors: [Neighbors], best: Score) -> List<Opening> {
  proved require @is_faithful(), @is_top(best), all_neighbors.size == @problem.candidates.size
  proved require every at, neighbors in all_neighbors { @problem.are_neighbors(at, neighbors) }
  claim every opening in result {
    opening.can_be_done(@square, @now)
      and opening.is_on_a_way(best.met, best.planned, @square, @now)
  }

  claim every at in 0..@problem.candidates.size { @is_listed(at, result, best) }

  var openings = List<Opening>()
  if best.planned == 0 { return openings }
  for at, neighbors in all_neighbors {
    if not @problem.candidates[at].is_planned { continue }
    if @lightest_opening(at, neighbors, best) is some(opening) { openings.push(opening) }
  }

  openings
}

// Returns none unless the visit, with some of its neighbors, does as well as the best combination.
fn Forecast.lightest_opening(self, at: Size, neighbors: Neighbors, best: Score) -> Opening? {
  proved require @is_faithful(), @is_top(best), @is_planned(at)
  proved require @problem.are_neighbors(at, neighbors)
  claim if result is some(opening) { @is_opening_for(at, opening, best) }
  claim if @is_needed(at, best) { result is not none }

  visit = @problem.candidates[at]
  sequels = @sequels(visit, neighbors.after.value)
  var lightest: Opening? = none
  for row, head in neighbors.before.value {
    invariant every done in neighbors.before.value[..row] {
      every tail in neighbors.after.value {
        if @ties(at, done.combination.tally, tail.combination.tally, best) { lightest is not none }
      }
    }

    before = head.combination.tally
    prove every tail in neighbors.after.value {
      if @ties(at, before, tail.combination.tally, best) {
        @has_a_need(at, before, tail.combination.tally)
      }
    } by {
      tie_has_a_need(self, at, before, tail.combination.tally, best)
    }

    // Trying every pair would take most of the time, and few could be lighter than the first.
    floor = @least_need(visit, before, sequels) else continue
    if lightest is some(found) and found.minutes() <= floor { continue }
    spec had_one = lightest is not none
    for column, tail in neighbors.after.value {
      invariant if lightest is some(found) { @is_opening_for(at, found, best) } else { not had_one }
      invariant every done in neighbors.after.value[..column] {
        if @ties(at, before, done.combination.tally, best) { lightest is not none }
      }

      opening = @opening_between(at, before, tail.combination.tally, best) else continue
      if lightest is some(found) and found.minutes() <= opening.minutes() { continue }
      lightest = opening
    }
  }

  proof needed_visit_has_a_tie(self, at, neighbors, best)
  lightest
}

fn Opening.minutes(self) -> Int { @needs.sum(need => need.minutes) }

// For one of a visit's targets, `watched` is what the visit has had so far, and `later` has each
// different amount that the visits after it could earn.
data Sequel { target: Size, watched: Size, later: List<Size> }

fn Forecast.sequels(self, visit: Candidate, after: [Kept]) -> List<Sequel> {
  proved require @describes(visit)
  claim every target, minutes in visit.minutes {
    every kept in after {
      minutes == 0 or has_sequel(result, target, kept.combination.tally)
    }
  }

  var sequels = List<Sequel>()
  for target, hours in @square.survey.sessions[visit.order].target_hours {
    if visit.minutes[target] == 0 { continue }
    var later = List<Size>()
    for at, kept in after {
      invariant every done in after[..at] {
        any amount in later { done.combination.tally.earned.get(target) == amount }
      }

      later.push_unique(kept.combination.tally.earned[target])
    }

    sequels.push(Sequel { target, watched: @watched.intersection(hours).minutes(), later })
  }

  sequels
}

// Returns the least that the visit could be asked for a target that needs it, whatever follows.
// That's none if no target could need it.
fn Forecast.least_need(self, visit: Candidate, before: Tally, sequels: [Sequel]) -> Int? {
  claim result is not none or every sequel in sequels {
    every later in sequel.later { not @falls_to(visit, sequel.target, before, later) }
  }

  var least: Int? = none
  for sequel in sequels {
    spec had_one = least is not none
    for column, later in sequel.later {
      invariant least is not none
        or (not had_one and every done in sequel.later[..column] {
          not @falls_to(visit, sequel.target, before, done)
        })

      share = @share(visit, sequel.target, before.earned[sequel.target] + later)
      if share == 0 { continue }
      need = share - sequel.watched
      least = min(need, least else need)
    }
  }

  least
}

// Returns none unless the visit, with this pair of its neighbors, does as well as the best.
fn Forecast.opening_between(self, at: Size, before: Tally, after: Tally, best: Score) -> Opening? {
  proved require @is_faithful(), @is_planned(at), @problem.can_surround(at, before, after)
  claim if result is some(opening) { @is_opening_for(at, opening, best) }
  claim if @ties(at, before, after, best) { result is not none }

  visit = @problem.candidates[at]
  prove every picks: [Size] {
    if @problem.surrounds(picks, at, before, after) {
      @problem.is_tie(before, visit, after, best)
        == (@problem.planned_in(picks) == best.planned and @problem.met_by(picks) >= best.met)
    }
  } by {
    choice.tie_is_as_good(@problem, picks, at, before, after, best)
  }

  if not @problem.ties(before, visit, after, best) { return none }
  shares = @shares(visit, before.beside(after))
  opening = @opening(visit, shares)
  prove every picks: [Size] {
    if @problem.surrounds(picks, at, before, after) {
      opening.is_on_a_way(best.met, best.planned, @square, @now)
    }
  } by {
    shares_make_a_way(self, picks, at, shares, opening, best)
  }

  opening
}

// Cuts each planned visit down to what the rest leave for it, target by target. The last is cut
// first, so that the work is done early and there's time to make up for a washout.
fn Forecast.plan(self, picks: [Size]) -> List<Opening> {
  proved require @is_faithful(), @problem.allows(picks)
  claim result.size == @problem.planned_in(picks)
  claim is_enough(result, @problem.met_by(picks), @square, @now)
  claim every opening in result { opening.can_be_done(@square, @now) }

  var visits = picks.map(pick => copy @problem.candidates[pick]), plan = List<Opening>()
  for at in reverse 0..visits.size {
    invariant visits.size == picks.size and plan.size == @problem.planned_in(picks[at..])
    invariant every ahead in 0..at { visits[ahead] == @problem.candidates[picks[ahead]] }
    invariant every opening in plan { opening.can_be_done(@square, @now) }
    invariant every done, cut in visits {
      cut.order == @problem.candidates[picks[done]].order
        and cut.minutes.size == @problem.goals.size
    }

    // The visits still meet the same targets, and the plan makes sure of those that have been cut.
    invariant every target, goal in @problem.goals {
      if @problem.meets(picks, target) { total_of(visits, target) >= goal }
    }

    invariant every done in at..visits.size { @is_secured(visits[done], plan) }

    visit = visits[at]
    if not visit.is_planned { continue }
    others = List.filled_by(
      visit.minutes.size,
      target => visits.sum(one => one.minutes[target]) - visit.minutes[target],
    )
    prove every target, other in others {
      other == total_of(visits, target) - visit.minutes[target]
    }

    shares = @shares(visit, others)
    opening = @opening(visit, shares)

    // A visit that's under way keeps what it has earned, however little more is asked of it.
    so_far = @square.survey.visit(visit.order, @watched).minutes()
    kept: List<Size> = List.filled_by(shares.size, target => max(shares[target], so_far[target]))
    proof earnings_are_kept(self, opening, visit.order, shares, kept)
    plan.push(opening)
    visits[at].minutes = kept
  }

  in_order = plan.reversed()
  proof secured_visits_are_enough(self, picks, visits, in_order)
  in_order
}

// Returns what the visit has to earn for each target, given what the other visits earn. That's 0
// if they meet the target without it, or can't even with it.
fn Forecast.shares(self, visit: Candidate, others: [Int]) -> List<Size> {
  proved require @is_faithful(), @can_earn(visit, visit.minutes), others.size == visit.minutes.size
  claim @can_earn(visit, result)
  claim every target, goal in @problem.goals {
    if others[target] + visit.minutes[target] >= goal { others[target] + result[target] >= goal }
  }

  List.filled_by(others.size, at => @share(visit, at, others[at]))
}

fn Forecast.share(self, visit: Candidate, at: Size, others: Int) -> Size {
  target = @square.survey.rules.targets[at]
  missing = target.minutes - others
  if 0 < missing <= visit.minutes[at] { max(missing, target.shortest_visit) } else { 0 }
}

fn Forecast.opening(self, visit: Candidate, shares: [Size]) -> Opening {
  proved require @has_its_times(), @describes(visit), visit.is_planned, @can_earn(visit, shares)
  claim result.is_for(visit.order, @square, @now)
  claim @secures(result, visit.order, shares)

  session = @square.survey.sessions[visit.order]
  var opening = Opening { date: session.date, needs: [] }
  for target, hours in session.target_hours {
    invariant opening.is_for(visit.order, @square, @now)
    invariant every done in 0..target { @asks_enough(opening, visit.order, done, shares[done]) }

    minutes = shares[target] - @watched.intersection(hours).minutes()
    if minutes > 0 {
      need = Need { target, minutes, hours: hours.intersection(@remaining) }
      proof times.shares_split(@hoped, @watched, need.hours, hours, last_minute)
      opening.needs.push(need)
    }
  }

  proof asking_enough_secures(self, opening, visit, shares)
  opening
}

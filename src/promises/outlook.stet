// What an outlook promises: first the terms of the claims on `Outlook.of`, and then what those mean
// for the square's later progress.

part of outlook

// Says that `later` could be all the fair watching that the square ends up with: it has just what
// was watched before now, and any minutes from now on that aren't in bad weather.
pub spec fn is_possible(later: Times, square: Square, now: Minute) -> Bool {
  every minute: Int {
    if minute < now {
      later.has(minute) == (square.was_watched(minute) and not square.bad_weather.has(minute))
    } else {
      not (later.has(minute) and square.bad_weather.has(minute))
    }
  }
}

// Counts the picked sessions in which someone has yet to watch.
pub spec fn further_visits(picks: [Size], later: Times, square: Square, now: Minute) -> Int {
  picks.count(order => square.survey.earns_from(now, later, order))
}

// Says that whatever is watched from now on, no choice of sessions meets more targets than this, or
// as many with fewer further visits.
pub spec fn cannot_be_beaten(targets: Int, visits: Int, square: Square, now: Minute) -> Bool {
  opaque
  every later: Times {
    every picks: [Size] {
      if is_possible(later, square, now) and square.survey.allows(picks) {
        met = square.survey.met_by(picks, later)
        met < targets or (met == targets and further_visits(picks, later, square, now) >= visits)
      }
    }
  }
}

// Says that the opening is for the session at `order`, and can be done: each need offers just the
// fair minutes that are left of its target's hours, and asks for some, but no more than there are.
pub spec fn Opening.is_for(self, order: Int, square: Square, now: Minute) -> Bool {
  session = square.survey.sessions.get(order) else return false
  @date == session.date and every need in @needs {
    0 < need.minutes <= covered_before(need.hours.spans, last_minute)
      and session.target_hours.get(need.target) is some(hours)
      and every minute: Int {
        need.hours.has(minute)
          == (hours.has(minute) and minute >= now and not square.bad_weather.has(minute))
      }
  }
}

pub spec fn Opening.can_be_done(self, square: Square, now: Minute) -> Bool {
  opaque
  any order in 0..square.survey.sessions.size { @is_for(order, square, now) }
}

pub spec fn Opening.is_done(self, later: Times) -> Bool { are_met(@needs, later) }

// Says that if all that's asked is done, some choice of sessions meets this many targets.
pub spec fn is_enough(plan: [Opening], targets: Int, square: Square, now: Minute) -> Bool {
  opaque
  any picks: [Size] {
    square.survey.allows(picks) and every later: Times {
      if is_possible(later, square, now) and every opening in plan { opening.is_done(later) } {
        square.survey.met_by(picks, later) >= targets
      }
    }
  }
}

// Says that these times have every fair minute that's left of the session at `order`.
pub spec fn is_watched_out(order: Int, later: Times, square: Square, now: Minute) -> Bool {
  square.survey.sessions.get(order) is some(session) and every minute: Int {
    if session.hours.has(minute) and minute >= now and not square.bad_weather.has(minute) {
      later.has(minute)
    }
  }
}

// Says that doing what the opening asks, and watching out the `others`, meets this many targets.
pub spec fn Opening.is_enough_with(
  self,
  others: [Size],
  targets: Int,
  square: Square,
  now: Minute,
) -> Bool {
  any picks: [Size] {
    square.survey.allows(picks) and every later: Times {
      if is_possible(later, square, now)
          and @is_done(later)
          and every order in others { is_watched_out(order, later, square, now) } {
        square.survey.met_by(picks, later) >= targets
      }
    }
  }
}

// Says that the opening is one of at most this many further visits that meet this many targets.
pub spec fn Opening.is_on_a_way(
  self,
  targets: Int,
  visits: Int,
  square: Square,
  now: Minute,
) -> Bool {
  opaque
  any others: [Size] {
    others.size < visits and @is_enough_with(others, targets, square, now)
  }
}

// Says that any way to do as well as the plan has all of its further visits among the openings.
pub spec fn Outlook.lists_every_way(self, square: Square, now: Minute) -> Bool {
  opaque
  every later: Times {
    every picks: [Size] {
      every order in picks {
        if is_possible(later, square, now)
            and square.survey.allows(picks)
            and square.survey.met_by(picks, later) == @reachable
            and further_visits(picks, later, square, now) == @plan.size
            and square.survey.earns_from(now, later, order) {
          any opening in @openings { opening.is_for(order, square, now) }
        }
      }
    }
  }
}

// Says that `later` is the same square, after any outings from now on.
pub spec fn continues(later: Square, square: Square, now: Minute) -> Bool {
  identical(later.survey, square.survey)
    and later.bad_weather == square.bad_weather
    and every minute: Int {
      if minute < now { later.was_watched(minute) == square.was_watched(minute) }
    }
}

pub spec fn were_done(openings: [Opening], square: Square, now: Minute) -> Bool {
  every watched: Times {
    if square.had_fair_watching(watched, now) {
      every opening in openings { opening.is_done(watched) }
    }
  }
}

pub proof fn no_square_is_given_up(square: Square, now: Minute, later: Square, then: Minute) {
  require continues(later, square, now), now <= then
  claim if Outlook.of(square, now) returns outlook and later.progress(then) returns progress {
    progress.met <= outlook.reachable
      and (progress.met < outlook.reachable or progress.visits_from(now) >= outlook.plan.size)
  } by {
    progress_stays_within(square, now, Outlook.of(square, now), later, then, later.progress(then))
  }
}

pub proof fn the_plan_keeps_its_promise(square: Square, now: Minute, later: Square, then: Minute) {
  require continues(later, square, now), now <= then
  claim if Outlook.of(square, now) returns outlook and later.progress(then) returns progress {
    if were_done(outlook.plan, later, then) { progress.met == outlook.reachable }
  } by {
    progress_stays_within(square, now, Outlook.of(square, now), later, then, later.progress(then))
    progress_has_enough(
      square,
      now,
      Outlook.of(square, now).plan,
      Outlook.of(square, now).reachable,
      later,
      then,
      later.progress(then),
    )
  }
}

// If one visit is enough, any of the openings will do.
pub proof fn any_one_will_do(square: Square, now: Minute, later: Square, then: Minute) {
  require continues(later, square, now), now <= then
  claim if Outlook.of(square, now) returns outlook and later.progress(then) returns progress {
    every opening in outlook.openings {
      if outlook.plan.size == 1 and were_done([opening], later, then) {
        progress.met == outlook.reachable
      }
    }
  } by {
    no_square_is_given_up(square, now, later, then)
    lone_openings_are_enough(
      square,
      now,
      Outlook.of(square, now),
      later,
      then,
      later.progress(then),
    )
  }
}

// There's a plan just if it meets more targets than the square has met already.
pub proof fn nobody_is_sent_for_nothing(square: Square, now: Minute) {
  claim if Outlook.of(square, now) returns outlook and square.progress(now) returns progress {
    (outlook.plan.size > 0) == (outlook.reachable > progress.met)
  } by {
    no_square_is_given_up(square, now, square, now)
    the_plan_keeps_its_promise(square, now, square, now)
  }
}

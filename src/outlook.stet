// When a volunteer could still complete a square.
//
// The search is run again as if the square were watched in every fair minute from now on. It may
// give up a visit that's chosen today, if that one blocks the only dates left for another target.
//
// forecast.stet poses that search. From its answer, plan.stet makes the suggested way and
// openings.stet lists the dates. promises/outlook.stet says what a caller can rely on.

import time { Date }
import ./choice { Aim, Candidate, Kept, Neighbors, Problem, Score, Tally, Ways }
import ./needs { Need, are_met, sure_minutes }
import ./survey { Derivation, Progress, Square, Survey }
import ./times { Minute, Times, covered_before, last_minute, shared_before }

part forecast, openings, plan, promises/outlook
part proofs/outlook, proofs/shares, proofs/openings, proofs/plan

// One visit that a volunteer could make.
pub data Opening { date: Date, needs: List<Need> }

pub data Outlook {
  // The most targets that the square can end up meeting.
  reachable: Size,
  // One way to meet that many in the fewest further visits.
  plan: List<Opening>,
  // Every visit that belongs to some such way, with the least that it would have to earn.
  openings: List<Opening>,
}

pub fn Outlook.of(square: Square, now: Minute) -> Outlook {
  claim cannot_be_beaten(result.reachable, result.plan.size, square, now)
  claim is_enough(result.plan, result.reachable, square, now)
  claim every opening in result.plan { opening.can_be_done(square, now) }
  claim every opening in result.openings {
    opening.can_be_done(square, now)
      and opening.is_on_a_way(result.reachable, result.plan.size, square, now)
  }

  claim result.lists_every_way(square, now)

  forecast = Forecast(square, now)
  Ways { best, score, neighbors } = forecast.problem.ways()
  outlook = Outlook {
    reachable: score.met,
    plan: forecast.plan(best.picks, score.met),
    openings: forecast.openings(neighbors, score),
  }

  proof best_cannot_be_beaten(forecast, best.picks)
  proof every_way_is_listed(forecast, score, outlook)
  outlook
}

// Returns the outlook's `reachable`, without finding any dates.
internal fn most_reachable(square: Square, now: Minute) -> Size {
  Forecast(square, now).problem.prospects().best.met
}

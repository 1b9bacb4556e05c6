// Why a candidate's neighbors lose nothing: the forward search has a match for whatever comes
// before it on a best way, and the search of the mirrored problem has one for whatever comes after.

part of choice

spec fn Problem.mirrors(self, other: Problem) -> Bool {
  @goals == other.goals
    and @days_apart == other.days_apart
    and @candidates.size == other.candidates.size
    and every at, candidate in @candidates {
      twin = other.candidates[@candidates.size - 1 - at]
      candidate.order == -twin.order
        and candidate.day == -twin.day
        and candidate.minutes == twin.minutes
        and candidate.is_planned == twin.is_planned
    }
}

// Returns the same visits as picks of the mirrored problem.
spec fn Problem.flipped(self, picks: [Size]) -> [Size] {
  claim result.size == picks.size
  claim every at, pick in result {
    pick == max(@candidates.size - 1 - picks[picks.size - 1 - at], 0)
  }

  last = picks.last() else return []
  [Size.of(@candidates.size - 1 - last) else 0] + @flipped(picks[..picks.size - 1])
}

spec fn Problem.earns_alike(self, picks: [Size], other: Problem, theirs: [Size]) -> Bool {
  @planned_in(picks) == other.planned_in(theirs)
    and every target in 0..@goals.size { @total(picks, target) == other.total(theirs, target) }
}

proof fn flipping_keeps_earnings(problem: Problem, mirror: Problem, picks: [Size]) {
  require mirror.mirrors(problem), every pick in picks { pick < problem.candidates.size }
  claim problem.earns_alike(picks, mirror, problem.flipped(picks))

  if picks.size > 0 {
    flipping_keeps_earnings(problem, mirror, picks[..picks.size - 1])
  }
}

proof fn flipping_keeps_distance(problem: Problem, mirror: Problem, picks: [Size]) {
  require mirror.mirrors(problem), problem.allows(picks)
  claim mirror.allows(problem.flipped(picks))
}

proof fn alike_picks_score_alike(problem: Problem, picks: [Size], other: Problem, theirs: [Size]) {
  require problem.goals == other.goals, problem.earns_alike(picks, other, theirs)
  claim problem.met_by(picks) == other.met_by(theirs)
  claim problem.minutes_by(picks) == other.minutes_by(theirs)
}

proof fn rising_picks_fit(problem: Problem, picks: [Size], count: Size) {
  require problem.allows(picks), count <= problem.candidates.size
  require every pick in picks { pick >= count }
  claim problem.could_come_after(picks, count)

  if picks.size > 0 { rising_picks_fit(problem, picks[1..], picks[0] + 1) }
}

// The candidates that may come before some candidate are the first `count`, which have this
// frontier.
spec data Side { count: Size, frontier: List<Kept> }

spec fn Problem.leads_to(self, at: Int, side: Side, wanted: Wanted) -> Bool {
  0 <= side.count <= at < @candidates.size
    and (every other, candidate in @candidates {
      @are_apart(candidate, @candidates[at]) == (other < side.count)
    })
    and @covers_all(side.frontier, side.count, wanted)
    and @are_sound(side.frontier, side.count)
}

spec fn Problem.is_tail(self, at: Size, tail: [Size], tally: Tally) -> Bool {
  @allows([at] + tail) and @adds_up(tail, tally)
}

spec fn Problem.can_follow(self, at: Size, tally: Tally) -> Bool {
  any tail: [Size] { @is_tail(at, tail, tally) }
}

spec fn Problem.has_tail_for(self, head: [Size], at: Size, tail: [Size], after: [Kept]) -> Bool {
  any kept in after {
    any other: [Size] {
      @is_tail(at, other, kept.tally) and @is_as_good(head + [at] + other, head + [at] + tail)
    }
  }
}

// Says that each tally can be earned after the candidate, and one does as well as anything that
// can.
spec fn Problem.are_tails(self, at: Size, after: [Kept]) -> Bool {
  opaque
  (every kept in after { @can_follow(at, kept.tally) }) and every head: [Size] {
    every tail: [Size] {
      if @allows(head + [at]) and @allows([at] + tail) { @has_tail_for(head, at, tail, after) }
    }
  }
}

spec fn Problem.are_prospects(self, prospects: Prospects) -> Bool {
  opaque
  @is_best_score(prospects.best)
    and prospects.after.size == @candidates.size
    and every at, after in prospects.after { @are_tails(at, after) }
}

// Counts the targets among the first `count` that the three don't meet together.
spec fn Problem.missed(self, before: Tally, visit: Candidate, after: Tally, count: Int) -> Int {
  claim every fewer in 0..count { @missed(before, visit, after, fewer) <= result }

  if count <= 0 { return 0 }
  last = count - 1
  earned = (before.earned.get(last) else 0)
    + (visit.minutes.get(last) else 0)
    + (after.earned.get(last) else 0)
  @missed(before, visit, after, last) + if earned < (@goals.get(last) else 0) { 1 } else { 0 }
}

pub spec fn Problem.is_reached(
  self,
  aim: Aim,
  before: Tally,
  visit: Candidate,
  after: Tally,
) -> Bool {
  before.planned + Int(visit.is_planned) + after.planned == aim.planned
    and @goals.size - @missed(before, visit, after, @goals.size) >= aim.met
}

// The same, for a whole combination.
pub spec fn Problem.is_reached_by(self, aim: Aim, picks: [Size]) -> Bool {
  @planned_in(picks) == aim.planned and @met_by(picks) >= aim.met
}

proof fn the_rest_are_met(
  problem: Problem,
  picks: [Size],
  at: Size,
  before: Tally,
  after: Tally,
  count: Size,
) {
  require problem.surrounds(picks, at, before, after), count <= problem.goals.size
  claim problem.met_among(picks, count)
    == count - problem.missed(before, problem.candidates[at], after, count)

  if count > 0 {
    the_rest_are_met(problem, picks, at, before, after, count - 1)
  }
}

pub proof fn parts_reach_alike(
  problem: Problem,
  picks: [Size],
  at: Size,
  before: Tally,
  after: Tally,
  aim: Aim,
) {
  require problem.surrounds(picks, at, before, after)
  claim problem.is_reached(aim, before, problem.candidates[at], after)
    == problem.is_reached_by(aim, picks)

  the_rest_are_met(problem, picks, at, before, after, problem.goals.size)
}

// Says that the picks hold the candidate `at` and reach the aim, and the rest of them earn the
// support.
pub spec fn Problem.gives(self, picks: [Size], at: Size, support: [Int], aim: Aim) -> Bool {
  @allows(picks)
    and picks.has(at)
    and @is_reached_by(aim, picks)
    and support.size == @goals.size
    and every target, goal in @goals {
      min(@total(picks, target) - @minutes_of(at, target), goal) == min(support[target], goal)
    }
}

pub spec fn Problem.can_give(self, at: Size, support: [Int], aim: Aim) -> Bool {
  any picks: [Size] { @gives(picks, at, support, aim) }
}

pub proof fn support_can_be_given(
  problem: Problem,
  at: Size,
  neighbors: Neighbors,
  support: [Int],
  aim: Aim,
) {
  require at < problem.candidates.size, problem.are_neighbors(at, neighbors)
  require problem.comes_from(
    support,
    problem.candidates[at],
    neighbors.before,
    neighbors.after,
    aim,
  )
  claim problem.can_give(at, support, aim)

  prove every head in neighbors.before {
    every tail in neighbors.after {
      every picks: [Size] {
        if problem.surrounds(picks, at, head.tally, tail.tally)
            and problem.is_reached(aim, head.tally, problem.candidates[at], tail.tally)
            and is_sum(support, head.tally, tail.tally) {
          problem.gives(picks, at, support, aim)
        }
      }
    }
  } by {
    parts_reach_alike(problem, picks, at, head.tally, tail.tally, aim)
  }
}

pub proof fn best_ways_score_alike(problem: Problem, best: Score, picks: [Size]) {
  require problem.is_best_score(best), problem.allows(picks)
  claim problem.is_a_best_way(picks) == problem.is_reached_by(best.aim(), picks)
}

proof fn parts_add_up(problem: Problem, head: [Size], at: Size, tail: [Size]) {
  claim problem.planned_in(head + [at] + tail)
    == problem.planned_in(head) + problem.planned_in([at]) + problem.planned_in(tail)
  claim every target: Int {
    problem.total(head + [at] + tail, target)
      == problem.total(head, target) + problem.minutes_of(at, target) + problem.total(tail, target)
  }
}

proof fn parts_are_allowed(problem: Problem, head: [Size], at: Size, tail: [Size]) {
  require problem.allows(head), problem.allows(tail), at < problem.candidates.size
  require every pick in head {
    problem.are_apart(problem.candidates[pick], problem.candidates[at])
  }

  require every pick in tail {
    problem.are_apart(problem.candidates[at], problem.candidates[pick])
  }

  claim problem.allows(head + [at] + tail)
}

proof fn parts_of_allowed(problem: Problem, head: [Size], at: Size, tail: [Size]) {
  spec picks = head + [at] + tail

  require problem.allows(picks)

  claim problem.allows(head) and problem.allows(head + [at])
  claim problem.allows(tail) and problem.allows([at] + tail)
  claim at < problem.candidates.size and picks.size <= problem.candidates.size
  claim every pick in head {
    problem.are_apart(problem.candidates[pick], problem.candidates[at])
  }

  claim every pick in tail {
    at < pick and problem.are_apart(problem.candidates[at], problem.candidates[pick])
  }

  rising_picks_fit(problem, picks, 0)
}

proof fn pair_surrounds(problem: Problem, head: Combination, at: Size, tail: [Size], after: Tally) {
  require problem.can_lead(head, at), problem.is_tail(at, tail, after)
  claim problem.surrounds(head.picks + [at] + tail, at, head.tally, after)
  claim (head.picks + [at] + tail).size <= problem.candidates.size

  rising_picks_fit(problem, head.picks + [at] + tail, 0)
}

// Swapping the picks before a candidate for their match does no harm.
proof fn match_replaces_head(
  problem: Problem,
  at: Size,
  count: Size,
  kept: [Size],
  head: [Size],
  tail: [Size],
) {
  require count <= at, problem.stays_ahead(kept, head, count), problem.allows([at] + tail)
  claim problem.is_as_good(kept + [at] + tail, head + [at] + tail)

  rising_picks_fit(problem, [at] + tail, count)
}

proof fn mirror_scores_alike(
  problem: Problem,
  mirror: Problem,
  at: Size,
  head: [Size],
  tail: [Size],
  their_head: [Size],
  their_tail: [Size],
) {
  spec picks = head + [at] + tail
  spec twin = problem.candidates.size - 1 - at

  require mirror.mirrors(problem), at < problem.candidates.size
  require problem.earns_alike(head, mirror, their_tail),
    problem.earns_alike(tail, mirror, their_head)

  claim problem.met_by(picks) == mirror.met_by(their_head + [twin] + their_tail)
  claim problem.planned_in(picks) == mirror.planned_in(their_head + [twin] + their_tail)
  claim problem.minutes_by(picks) == mirror.minutes_by(their_head + [twin] + their_tail)

  alike_picks_score_alike(problem, picks, mirror, their_head + [twin] + their_tail)
}

// The same, for the picks after it.
proof fn match_replaces_tail(
  problem: Problem,
  mirror: Problem,
  at: Size,
  side: Side,
  kept: [Size],
  head: [Size],
  tail: [Size],
) {
  spec twin = problem.candidates.size - 1 - at

  require mirror.mirrors(problem), mirror.leads_to(twin, side, :all)
  require mirror.stays_ahead(kept, problem.flipped(tail), side.count)
  require problem.allows(head + [at]), problem.allows(tail), mirror.allows(kept)

  claim problem.is_as_good(head + [at] + mirror.flipped(kept), head + [at] + tail)

  spec rest = problem.flipped(head)
  flipping_keeps_distance(problem, mirror, head + [at])
  match_replaces_head(mirror, twin, side.count, kept, problem.flipped(tail), rest)
  flipping_keeps_earnings(mirror, problem, kept)
  mirror_scores_alike(problem, mirror, at, head, tail, problem.flipped(tail), rest)
  mirror_scores_alike(problem, mirror, at, head, mirror.flipped(kept), kept, rest)
}

proof fn flipped_match_is_a_tail(
  problem: Problem,
  mirror: Problem,
  at: Size,
  side: Side,
  kept: Combination,
) {
  require mirror.mirrors(problem), mirror.leads_to(problem.candidates.size - 1 - at, side, :all)
  require mirror.is_sound(kept, side.count)
  claim problem.is_tail(at, mirror.flipped(kept.picks), kept.tally)

  flipping_keeps_distance(mirror, problem, kept.picks)
  flipping_keeps_earnings(mirror, problem, kept.picks)
  parts_are_allowed(problem, [], at, mirror.flipped(kept.picks))
}

proof fn tail_has_a_match(
  problem: Problem,
  mirror: Problem,
  at: Size,
  side: Side,
  head: [Size],
  tail: [Size],
) {
  require mirror.mirrors(problem), mirror.leads_to(problem.candidates.size - 1 - at, side, :all)
  require problem.allows(head + [at]), problem.allows([at] + tail)
  claim problem.has_tail_for(head, at, tail, side.frontier)

  parts_of_allowed(problem, [], at, tail)
  flipping_keeps_distance(problem, mirror, tail)
  prove mirror.is_among_first(problem.flipped(tail), side.count)
  if side.frontier.first_where(
    one => mirror.stays_ahead(one.picks, problem.flipped(tail), side.count)
  ) is some(kept) {
    match_replaces_tail(problem, mirror, at, side, kept.picks, head, tail)
    flipped_match_is_a_tail(problem, mirror, at, side, kept)
  }
}

proof fn mirror_has_the_tails(problem: Problem, mirror: Problem, at: Size, side: Side) {
  require mirror.mirrors(problem), mirror.leads_to(problem.candidates.size - 1 - at, side, :all)
  claim problem.are_tails(at, side.frontier)

  prove every kept in side.frontier { problem.can_follow(at, kept.tally) } by {
    flipped_match_is_a_tail(problem, mirror, at, side, kept)
  }

  prove every head: [Size] {
    every tail: [Size] {
      if problem.allows(head + [at]) and problem.allows([at] + tail) {
        problem.has_tail_for(head, at, tail, side.frontier)
      }
    }
  } by {
    tail_has_a_match(problem, mirror, at, side, head, tail)
  }
}

proof fn flipping_keeps_the_score(problem: Problem, mirror: Problem, picks: [Size]) {
  spec flipped = problem.flipped(picks)

  require mirror.mirrors(problem), problem.allows(picks)

  claim mirror.allows(flipped) and mirror.met_by(flipped) == problem.met_by(picks)
  claim mirror.planned_in(flipped) == problem.planned_in(picks)
  claim mirror.minutes_by(flipped) == problem.minutes_by(picks)

  flipping_keeps_distance(problem, mirror, picks)
  flipping_keeps_earnings(problem, mirror, picks)
  alike_picks_score_alike(problem, picks, mirror, flipped)
}

proof fn mirror_has_the_same_best(problem: Problem, mirror: Problem, picks: [Size], best: Score) {
  require mirror.mirrors(problem), mirror.is_best(picks), mirror.scores(picks, best)
  claim problem.is_best_score(best)

  flipping_keeps_the_score(mirror, problem, picks)
  prove every rival: [Size] {
    if problem.allows(rival) { problem.is_as_good(mirror.flipped(picks), rival) }
  } by {
    flipping_keeps_the_score(problem, mirror, rival)
  }

  prove problem.is_a_best_way(mirror.flipped(picks))
}

spec fn Problem.has_tie(self, before: Tally, at: Size, after: [Kept], best: Score) -> Bool {
  @candidates.get(at) is some(visit) and @can_reach(best.aim(), before, visit, after)
}

proof fn tail_makes_a_tie(
  problem: Problem,
  best: Score,
  base: Combination,
  at: Size,
  tail: [Size],
  after: [Kept],
) {
  require problem.is_best_score(best), problem.are_tails(at, after), problem.can_lead(base, at)
  require problem.is_a_best_way(base.picks + [at] + tail)
  claim problem.has_tie(base.tally, at, after, best)

  parts_of_allowed(problem, base.picks, at, tail)
  prove problem.has_tail_for(base.picks, at, tail, after)
  prove every kept in after {
    every other: [Size] {
      if problem.is_tail(at, other, kept.tally)
          and problem.is_as_good(base.picks + [at] + other, base.picks + [at] + tail) {
        problem.is_reached(best.aim(), base.tally, problem.candidates[at], kept.tally)
      }
    }
  } by {
    pair_surrounds(problem, base, at, other, kept.tally)
    parts_reach_alike(problem, base.picks + [at] + other, at, base.tally, kept.tally, best.aim())
  }
}

// This is why the forward search can drop a combination that ties with nothing after it.
proof fn best_way_has_a_tie(problem: Problem, prospects: Prospects, base: Combination, at: Size) {
  require problem.are_prospects(prospects), problem.can_lead(base, at)
  claim at < prospects.after.size
  claim if problem.begins_a_best_way(base.picks + [at]) {
    problem.has_tie(base.tally, at, prospects.after[at], prospects.best)
  }

  prove every tail: [Size] {
    if problem.is_a_best_way(base.picks + [at] + tail) {
      problem.has_tie(base.tally, at, prospects.after[at], prospects.best)
    }
  } by {
    tail_makes_a_tie(problem, prospects.best, base, at, tail, prospects.after[at])
  }
}

proof fn head_has_pair(
  problem: Problem,
  neighbors: Neighbors,
  kept: Kept,
  head: [Size],
  at: Size,
  tail: [Size],
) {
  spec start = kept

  require neighbors.before.has(kept), problem.can_lead(start, at)
  require problem.are_tails(at, neighbors.after), problem.allows([at] + tail)
  require problem.is_as_good(start.picks + [at] + tail, head + [at] + tail)

  claim problem.has_pair_for(head + [at] + tail, at, neighbors)

  parts_of_allowed(problem, [], at, tail)
  prove problem.has_tail_for(start.picks, at, tail, neighbors.after)
  prove every end in neighbors.after {
    every other: [Size] {
      if problem.is_tail(at, other, end.tally)
          and problem.is_as_good(start.picks + [at] + other, start.picks + [at] + tail) {
        problem.has_pair_for(head + [at] + tail, at, neighbors)
      }
    }
  } by {
    pair_surrounds(problem, start, at, other, end.tally)
    prove problem.is_as_good(start.picks + [at] + other, head + [at] + tail)
  }
}

proof fn rival_has_pair(
  problem: Problem,
  prospects: Prospects,
  at: Size,
  count: Size,
  neighbors: Neighbors,
  rival: [Size],
) {
  spec before = neighbors.before

  require problem.leads_to(at, Side { count, frontier: before }, :on_a_best_way(prospects))
  require problem.are_tails(at, neighbors.after), problem.is_a_best_way(rival), rival.has(at)

  claim problem.has_pair_for(rival, at, neighbors)

  if rival.find(at) is some(position) {
    spec head = rival[..position]
    spec tail = rival[position + 1..]
    parts_of_allowed(problem, head, at, tail)
    prove problem.begins_a_best_way(head) and problem.is_among_first(head, count)
    prove problem.has_match(before, head, count)
    if before.first_where(one => problem.stays_ahead(one.picks, head, count)) is some(kept) {
      match_replaces_head(problem, at, count, kept.picks, head, tail)
      head_has_pair(problem, neighbors, kept, head, at, tail)
    }
  }
}

proof fn frontiers_are_neighbors(
  problem: Problem,
  prospects: Prospects,
  at: Size,
  count: Size,
  neighbors: Neighbors,
) {
  spec before = neighbors.before

  require problem.leads_to(at, Side { count, frontier: before }, :on_a_best_way(prospects))
  require problem.are_tails(at, neighbors.after)

  claim problem.are_neighbors(at, neighbors)

  prove every head in before {
    every end in neighbors.after { problem.can_surround(at, head.tally, end.tally) }
  } by {
    prove every tail: [Size] {
      if problem.is_tail(at, tail, end.tally) { problem.can_surround(at, head.tally, end.tally) }
    } by {
      pair_surrounds(problem, head, at, tail, end.tally)
    }
  }

  prove every rival: [Size] {
    if problem.is_a_best_way(rival) and rival.has(at) { problem.has_pair_for(rival, at, neighbors) }
  } by {
    rival_has_pair(problem, prospects, at, count, neighbors, rival)
  }
}

// Says that the visit is what brings the target up to its goal.
pub spec fn Problem.is_needed_for(self, target: Int, at: Int, before: Tally, after: Tally) -> Bool {
  others = (before.earned.get(target) else 0) + (after.earned.get(target) else 0)
  @goals.get(target) is some(goal) and others < goal <= others + @minutes_of(at, target)
}

// Otherwise the way would do as well without it.
pub proof fn planned_visit_is_needed(
  problem: Problem,
  picks: [Size],
  at: Size,
  before: Tally,
  after: Tally,
) {
  require problem.is_a_best_way(picks), problem.surrounds(picks, at, before, after)
  require problem.candidates[at].is_planned
  claim any target in 0..problem.goals.size { problem.is_needed_for(target, at, before, after) }

  if picks.find(at) is some(position) {
    spec head = picks[..position]
    spec tail = picks[position + 1..]
    prove picks == head + [at] + tail
    parts_add_up(problem, head, at, tail)
    prove problem.allows(head + tail)
    prove problem.planned_in(head + tail) < problem.planned_in(picks)
    prove problem.met_by(head + tail) < problem.met_by(picks)
    prove any target in 0..problem.goals.size {
      problem.meets(picks, target) and not problem.meets(head + tail, target)
    }

    prove every target in 0..problem.goals.size {
      problem.total(head + tail, target)
        == problem.total(picks, target) - problem.minutes_of(at, target)
    } by {
      totals_add(problem, head, tail, target)
    }
  }
}

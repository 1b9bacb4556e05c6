// Why a candidate's neighbors lose nothing: the forward search has a match for whatever comes
// before it, and the search of the mirrored problem has one for whatever comes after.

part of choice

spec fn Problem.mirrors(self, other: Problem) -> Bool {
  @goals == other.goals
    and @days_apart == other.days_apart
    and @candidates.size == other.candidates.size
    and every at, candidate in @candidates {
      twin = other.candidates[@candidates.size - 1 - at]
      candidate.order == -twin.order
        and candidate.day == -twin.day
        and candidate.minutes == twin.minutes
        and candidate.is_planned == twin.is_planned
    }
}

// Returns the same visits as picks of the mirrored problem.
spec fn Problem.flipped(self, picks: [Size]) -> [Size] {
  claim result.size == picks.size
  claim every at, pick in result {
    pick == max(@candidates.size - 1 - picks[picks.size - 1 - at], 0)
  }

  last = picks.last() else return []
  [Size.of(@candidates.size - 1 - last) else 0] + @flipped(picks[..picks.size - 1])
}

spec fn Problem.earns_alike(self, picks: [Size], other: Problem, theirs: [Size]) -> Bool {
  @planned_in(picks) == other.planned_in(theirs)
    and every target in 0..@goals.size { @total(picks, target) == other.total(theirs, target) }
}

proof fn flipping_keeps_earnings(problem: Problem, mirror: Problem, picks: [Size]) {
  require mirror.mirrors(problem), every pick in picks { pick < problem.candidates.size }
  claim problem.earns_alike(picks, mirror, problem.flipped(picks))

  if picks.size > 0 {
    flipping_keeps_earnings(problem, mirror, picks[..picks.size - 1])
  }
}

proof fn flipping_keeps_distance(problem: Problem, mirror: Problem, picks: [Size]) {
  require mirror.mirrors(problem), problem.allows(picks)
  claim mirror.allows(problem.flipped(picks))
}

proof fn alike_picks_score_alike(problem: Problem, picks: [Size], other: Problem, theirs: [Size]) {
  require problem.goals == other.goals, problem.earns_alike(picks, other, theirs)
  claim problem.met_by(picks) == other.met_by(theirs)
  claim problem.minutes_by(picks) == other.minutes_by(theirs)
}

proof fn rising_picks_fit(problem: Problem, picks: [Size], count: Size) {
  require problem.allows(picks), count <= problem.candidates.size
  require every pick in picks { pick >= count }
  claim problem.could_come_after(picks, count)

  if picks.size > 0 { rising_picks_fit(problem, picks[1..], picks[0] + 1) }
}

// The candidates that may come before some candidate are the first `count`, which have this
// frontier.
spec data Side { count: Size, frontier: List<Kept> }

spec fn Problem.leads_to(self, at: Int, side: Side) -> Bool {
  0 <= side.count <= at < @candidates.size
    and (every other, candidate in @candidates {
      @are_apart(candidate, @candidates[at]) == (other < side.count)
    })
    and @matches_all(side.frontier, side.count)
    and @are_sound(side.frontier, side.count)
}

spec fn Problem.has_sides(self, mirror: Problem, at: Int, before: Side, after: Side) -> Bool {
  mirror.mirrors(self)
    and @leads_to(at, before)
    and mirror.leads_to(@candidates.size - 1 - at, after)
}

proof fn parts_add_up(problem: Problem, head: [Size], at: Size, tail: [Size]) {
  claim problem.planned_in(head + [at] + tail)
    == problem.planned_in(head) + problem.planned_in([at]) + problem.planned_in(tail)
  claim every target: Int {
    problem.total(head + [at] + tail, target)
      == problem.total(head, target) + problem.minutes_of(at, target) + problem.total(tail, target)
  }
}

proof fn parts_are_allowed(problem: Problem, head: [Size], at: Size, tail: [Size]) {
  require problem.allows(head), problem.allows(tail), at < problem.candidates.size
  require every pick in head {
    problem.are_apart(problem.candidates[pick], problem.candidates[at])
  }

  require every pick in tail {
    problem.are_apart(problem.candidates[at], problem.candidates[pick])
  }

  claim problem.allows(head + [at] + tail)
}

proof fn pair_surrounds(
  problem: Problem,
  mirror: Problem,
  at: Size,
  before: Side,
  after: Side,
  head: Combination,
  tail: Combination,
) {
  spec picks = head.picks + [at] + mirror.flipped(tail.picks)

  require problem.has_sides(mirror, at, before, after)
  require problem.is_sound(head, before.count), mirror.is_sound(tail, after.count)

  claim problem.surrounds(picks, at, head.tally, tail.tally)
  claim picks.size <= problem.candidates.size

  flipping_keeps_distance(mirror, problem, tail.picks)
  flipping_keeps_earnings(mirror, problem, tail.picks)
  parts_are_allowed(problem, head.picks, at, mirror.flipped(tail.picks))
  parts_add_up(problem, head.picks, at, mirror.flipped(tail.picks))
  rising_picks_fit(problem, picks, 0)
}

// Swapping the picks before a candidate for their match does no harm.
proof fn match_replaces_head(
  problem: Problem,
  at: Size,
  side: Side,
  kept: [Size],
  head: [Size],
  tail: [Size],
) {
  require problem.leads_to(at, side), problem.stays_ahead(kept, head, side.count)
  require problem.allows([at] + tail)
  claim problem.is_as_good(kept + [at] + tail, head + [at] + tail)

  rising_picks_fit(problem, [at] + tail, side.count)
}

proof fn mirror_scores_alike(
  problem: Problem,
  mirror: Problem,
  at: Size,
  head: [Size],
  tail: [Size],
  their_head: [Size],
  their_tail: [Size],
) {
  spec picks = head + [at] + tail
  spec twin = problem.candidates.size - 1 - at

  require mirror.mirrors(problem), at < problem.candidates.size
  require problem.earns_alike(head, mirror, their_tail),
    problem.earns_alike(tail, mirror, their_head)

  claim problem.met_by(picks) == mirror.met_by(their_head + [twin] + their_tail)
  claim problem.planned_in(picks) == mirror.planned_in(their_head + [twin] + their_tail)
  claim problem.minutes_by(picks) == mirror.minutes_by(their_head + [twin] + their_tail)

  alike_picks_score_alike(problem, picks, mirror, their_head + [twin] + their_tail)
}

// The same, for the picks after it.
proof fn match_replaces_tail(
  problem: Problem,
  mirror: Problem,
  at: Size,
  side: Side,
  kept: [Size],
  head: [Size],
  tail: [Size],
) {
  spec twin = problem.candidates.size - 1 - at

  require mirror.mirrors(problem), mirror.leads_to(twin, side)
  require mirror.stays_ahead(kept, problem.flipped(tail), side.count)
  require problem.allows(head + [at]), problem.allows(tail), mirror.allows(kept)

  claim problem.is_as_good(head + [at] + mirror.flipped(kept), head + [at] + tail)

  spec rest = problem.flipped(head)
  flipping_keeps_distance(problem, mirror, head + [at])
  match_replaces_head(mirror, twin, side, kept, problem.flipped(tail), rest)
  flipping_keeps_earnings(mirror, problem, kept)
  mirror_scores_alike(problem, mirror, at, head, tail, problem.flipped(tail), rest)
  mirror_scores_alike(problem, mirror, at, head, mirror.flipped(kept), kept, rest)
}

proof fn rival_splits(
  problem: Problem,
  mirror: Problem,
  before: Side,
  after: Side,
  rival: [Size],
  position: Size,
) {
  spec tail = rival[position + 1..]

  require position < rival.size, problem.allows(rival)
  require problem.has_sides(mirror, rival[position], before, after)

  claim problem.has_match(before.frontier, rival[..position], before.count)
  claim mirror.has_match(after.frontier, problem.flipped(tail), after.count)
  claim problem.allows(tail) and problem.allows([rival[position]] + tail)

  prove problem.is_among_first(rival[..position], before.count)
  flipping_keeps_distance(problem, mirror, tail)
  prove mirror.is_among_first(problem.flipped(tail), after.count)
}

spec fn Neighbors.are_from(self, earlier: Side, later: Side) -> Bool {
  @before.value == earlier.frontier and @after.value == later.frontier
}

proof fn rival_has_pair(
  problem: Problem,
  mirror: Problem,
  at: Size,
  before: Side,
  after: Side,
  neighbors: Neighbors,
  rival: [Size],
) {
  require problem.has_sides(mirror, at, before, after), neighbors.are_from(before, after)
  require problem.allows(rival), rival.has(at)
  claim problem.has_pair_for(rival, at, neighbors)

  if rival.find(at) is some(position) {
    spec head = rival[..position]
    spec tail = rival[position + 1..]
    rival_splits(problem, mirror, before, after, rival, position)
    if before.frontier.find_where(
      one => problem.stays_ahead(one.combination.picks, head, before.count)
    ) is some(first)
        and after.frontier.find_where(
          one => mirror.stays_ahead(one.combination.picks, problem.flipped(tail), after.count)
        ) is some(second) {
      spec start = before.frontier[first].combination.value
      spec end = after.frontier[second].combination.value
      spec picks = start.picks + [at] + mirror.flipped(end.picks)
      match_replaces_head(problem, at, before, start.picks, head, tail)
      match_replaces_tail(problem, mirror, at, after, end.picks, start.picks, tail)
      pair_surrounds(problem, mirror, at, before, after, start, end)
      prove problem.surrounds(picks, at, start.tally, end.tally)
        and problem.is_as_good(picks, rival)
    }
  }
}

proof fn frontiers_are_neighbors(
  problem: Problem,
  mirror: Problem,
  at: Size,
  before: Side,
  after: Side,
  neighbors: Neighbors,
) {
  require problem.has_sides(mirror, at, before, after), neighbors.are_from(before, after)
  claim problem.are_neighbors(at, neighbors)

  prove every head in before.frontier {
    every tail in after.frontier {
      problem.can_surround(at, head.combination.tally, tail.combination.tally)
    }
  } by {
    pair_surrounds(
      problem, mirror, at, before, after, head.combination.value, tail.combination.value,
    )
  }

  prove every rival: [Size] {
    if problem.allows(rival) and rival.has(at) { problem.has_pair_for(rival, at, neighbors) }
  } by {
    rival_has_pair(problem, mirror, at, before, after, neighbors, rival)
  }
}

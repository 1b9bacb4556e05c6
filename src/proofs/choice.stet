// Why the search finds a best combination: whatever could be picked from the first n candidates,
// frontier n has a match for it, which stays ahead whichever later candidates are added to both.

part of choice

spec fn Problem.is_among_first(self, picks: [Size], count: Int) -> Bool {
  @allows(picks) and every pick in picks { pick < count }
}

spec fn Problem.is_sound(self, combination: Combination, count: Int) -> Bool {
  @is_among_first(combination.picks, count) and @adds_up(combination.picks, combination.tally)
}

spec fn Problem.are_sound(self, frontier: [Kept], count: Int) -> Bool {
  every kept in frontier { @is_sound(kept.combination.value, count) }
}

spec fn Problem.could_come_after(self, picks: [Size], count: Int) -> Bool {
  count + picks.size <= @candidates.size and every pick in picks { pick >= count }
}

spec fn Problem.stays_ahead(self, a: [Size], b: [Size], count: Int) -> Bool {
  opaque
  every rest: [Size] {
    if @could_come_after(rest, count) { @is_as_good(a + rest, b + rest) }
  }
}

spec fn Problem.has_match(self, frontier: [Kept], picks: [Size], count: Int) -> Bool {
  any kept in frontier { @stays_ahead(kept.combination.picks, picks, count) }
}

spec fn Problem.matches_all(self, frontier: [Kept], count: Int) -> Bool {
  opaque
  every rival: [Size] {
    if @is_among_first(rival, count) { @has_match(frontier, rival, count) }
  }
}

spec fn Problem.loses_nothing(self, frontiers: [Frontier]) -> Bool {
  every count, frontier in frontiers { @matches_all(frontier.value, count) }
}

spec fn Problem.are_settled(self, is_settled: [Bool], count: Int) -> Bool {
  every target, settled in is_settled {
    every pick: Int {
      if settled and pick >= count { @minutes_of(pick, target) == 0 }
    }
  }
}

// These two score the settled targets among the first `count`.
spec fn settled_met(tally: Tally, goals: [Length], is_settled: [Bool], count: Int) -> Int {
  if count <= 0 { return 0 }
  last = count - 1
  is_met =
    is_settled.get(last) == true and (tally.earned.get(last) else 0) >= (goals.get(last) else 1)
  settled_met(tally, goals, is_settled, last) + if is_met { 1 } else { 0 }
}

spec fn settled_minutes(tally: Tally, is_settled: [Bool], count: Int) -> Int {
  if count <= 0 { return 0 }
  last = count - 1
  earned = if is_settled.get(last) == true { tally.earned.get(last) else 0 } else { 0 }
  settled_minutes(tally, is_settled, last) + earned
}

spec fn Problem.is_ahead_where_open(self, a: Tally, b: Tally, is_settled: [Bool]) -> Bool {
  a.earned.size == b.earned.size == is_settled.size == @goals.size
    and every target in 0..@goals.size {
      is_settled[target] or a.earned[target] >= b.earned[target]
    }
}

spec fn Problem.dominates(self, a: Tally, b: Tally, is_settled: [Bool]) -> Bool {
  if not @is_ahead_where_open(a, b, is_settled) { return false }
  all = @goals.size
  lead = settled_met(a, @goals, is_settled, all) - settled_met(b, @goals, is_settled, all)
  if lead != 0 { return lead > 0 }
  if a.planned != b.planned { return a.planned < b.planned }
  settled_minutes(a, is_settled, all) >= settled_minutes(b, is_settled, all)
}

spec fn Problem.met_among(self, picks: [Size], count: Int) -> Int {
  claim result == range_list(0, count).count(target => @meets(picks, target))

  if count <= 0 { return 0 }
  @met_among(picks, count - 1) + if @meets(picks, count - 1) { 1 } else { 0 }
}

spec fn Problem.minutes_among(self, picks: [Size], count: Int) -> Int {
  claim result == range_list(0, count).sum(target => @earned_by(picks, target))

  if count <= 0 { return 0 }
  @minutes_among(picks, count - 1) + @earned_by(picks, count - 1)
}

// Later visits leave the lead in settled targets as it is, and can't reverse one in an open target.
proof fn lead_is_kept(
  problem: Problem,
  a: Combination,
  b: Combination,
  is_settled: [Bool],
  rest: [Size],
  count: Size,
) {
  require problem.adds_up(a.picks, a.tally), problem.adds_up(b.picks, b.tally)
  require problem.is_ahead_where_open(a.tally, b.tally, is_settled), count <= problem.goals.size
  require every target, settled in is_settled {
    if settled { problem.total(rest, target) == 0 }
  }

  claim problem.met_among(a.picks + rest, count) - problem.met_among(b.picks + rest, count)
    >= settled_met(a.tally, problem.goals, is_settled, count)
      - settled_met(b.tally, problem.goals, is_settled, count)
  claim problem.minutes_among(a.picks + rest, count) - problem.minutes_among(b.picks + rest, count)
    >= settled_minutes(a.tally, is_settled, count) - settled_minutes(b.tally, is_settled, count)

  if count > 0 {
    lead_is_kept(problem, a, b, is_settled, rest, count - 1)
    totals_add(problem, a.picks, rest, count - 1)
  }
}

proof fn totals_add(problem: Problem, picks: [Size], rest: [Size], target: Int) {
  claim problem.total(picks + rest, target)
    == problem.total(picks, target) + problem.total(rest, target)
}

proof fn dominant_is_as_good(
  problem: Problem,
  a: Combination,
  b: Combination,
  is_settled: [Bool],
  count: Int,
  rest: [Size],
) {
  require problem.adds_up(a.picks, a.tally), problem.adds_up(b.picks, b.tally)
  require problem.dominates(a.tally, b.tally, is_settled), problem.are_settled(is_settled, count)
  require problem.could_come_after(rest, count)
  claim problem.is_as_good(a.picks + rest, b.picks + rest)

  lead_is_kept(problem, a, b, is_settled, rest, problem.goals.size)
}

proof fn dominant_stays_ahead(
  problem: Problem,
  a: Combination,
  b: Combination,
  is_settled: [Bool],
  count: Int,
  picks: [Size],
) {
  require problem.adds_up(a.picks, a.tally), problem.adds_up(b.picks, b.tally)
  require problem.are_settled(is_settled, count)
  require problem.dominates(a.tally, b.tally, is_settled),
    problem.stays_ahead(b.picks, picks, count)
  claim problem.stays_ahead(a.picks, picks, count)

  prove every rest: [Size] {
    if problem.could_come_after(rest, count) { problem.is_as_good(a.picks + rest, b.picks + rest) }
  } by {
    dominant_is_as_good(problem, a, b, is_settled, count, rest)
  }
}

proof fn frontier_matches_itself(problem: Problem, frontier: [Kept], count: Int) {
  claim every kept in frontier { problem.has_match(frontier, kept.combination.picks, count) }
}

proof fn pruning_keeps_matches(
  problem: Problem,
  entrants: [Kept],
  frontier: [Kept],
  is_settled: [Bool],
  count: Int,
) {
  require problem.are_settled(is_settled, count)
  require every entrant in entrants {
    problem.adds_up(entrant.combination.picks, entrant.combination.tally)
  }

  require every kept in frontier {
    problem.adds_up(kept.combination.picks, kept.combination.tally)
  }

  require every entrant in entrants {
    any kept in frontier {
      kept == entrant
        or problem.dominates(kept.combination.tally, entrant.combination.tally, is_settled)
    }
  }

  claim every picks: [Size] {
    if problem.has_match(entrants, picks, count) { problem.has_match(frontier, picks, count) }
  } by {
    if entrants.find_where(one => problem.stays_ahead(one.combination.picks, picks, count))
          is some(lost)
        and frontier.find_where(
          one => problem.dominates(
            one.combination.tally,
            entrants[lost].combination.tally,
            is_settled,
          )
        ) is some(won) {
      dominant_stays_ahead(
        problem,
        frontier[won].combination.value,
        entrants[lost].combination.value,
        is_settled,
        count,
        picks,
      )
    }
  }
}

proof fn extension_stays_ahead(problem: Problem, a: [Size], b: [Size], ready: Size, at: Size) {
  require problem.stays_ahead(a, b, ready), ready <= at
  claim problem.stays_ahead(a, b, at + 1)
  claim problem.stays_ahead(a + [at], b + [at], at + 1)

  prove every rest: [Size] {
    if problem.could_come_after(rest, at + 1) {
      problem.is_as_good(a + [at] + rest, b + [at] + rest)
    }
  } by {
    prove problem.could_come_after([at] + rest, ready)
  }
}

// A rival either leaves candidate `at` out, or adds it to picks from among its predecessors.
proof fn next_frontier_loses_nothing(
  problem: Problem,
  frontiers: [Frontier],
  next: [Kept],
  at: Size,
  ready: Size,
  rival: [Size],
) {
  require ready <= at < frontiers.size,
    at < problem.candidates.size,
    problem.loses_nothing(frontiers)
  require every other, candidate in problem.candidates {
    if problem.are_apart(candidate, problem.candidates[at]) { other < ready }
  }

  require every kept in frontiers[at].value {
    problem.has_match(next, kept.combination.picks, at + 1)
  }

  require every base in frontiers[ready].value {
    problem.has_match(next, base.combination.picks + [at], at + 1)
  }

  require problem.is_among_first(rival, at + 1)
  claim problem.has_match(next, rival, at + 1)

  if rival.find(at) is some(position) {
    spec start = rival[..rival.size - 1]
    prove position == rival.size - 1
    if frontiers[ready].value.first_where(
      one => problem.stays_ahead(one.combination.picks, start, ready)
    ) is some(base) {
      extension_stays_ahead(problem, base.combination.picks, start, ready, at)
      match_passes_on(problem, next, base.combination.picks + [at], rival, at + 1)
    }
  } else {
    if frontiers[at].value.first_where(one => problem.stays_ahead(one.combination.picks, rival, at))
        is some(kept) {
      extension_stays_ahead(problem, kept.combination.picks, rival, at, at)
    }
  }
}

proof fn match_passes_on(problem: Problem, frontier: [Kept], a: [Size], b: [Size], count: Int) {
  require problem.has_match(frontier, a, count), problem.stays_ahead(a, b, count)
  claim problem.has_match(frontier, b, count)
}

proof fn some_finalist_is_as_good(problem: Problem, frontiers: [Frontier], rival: [Size]) {
  spec all = problem.candidates.size

  require frontiers.size == all + 1, problem.loses_nothing(frontiers), problem.allows(rival)

  claim any finalist in frontiers[all].value {
    problem.is_as_good(finalist.combination.picks, rival)
  }

  if frontiers[all].value.first_where(one => problem.stays_ahead(one.combination.picks, rival, all))
      is some(finalist) {
    prove problem.could_come_after([], all)
  }
}

// Says that the problems are the same, except that candidates may earn more in this one.
pub spec fn Problem.improves_on(self, other: Problem) -> Bool {
  @goals == other.goals
    and @days_apart == other.days_apart
    and @candidates.size == other.candidates.size
    and every at, candidate in @candidates {
      candidate.order == other.candidates[at].order
        and candidate.day == other.candidates[at].day
        and every target in 0..@goals.size {
          candidate.minutes[target] >= other.candidates[at].minutes[target]
        }
    }
}

proof fn same_picks_earn_more(before: Problem, after: Problem, picks: [Size]) {
  require after.improves_on(before), before.allows(picks)
  claim after.allows(picks)
  claim after.met_by(picks) >= before.met_by(picks)
  claim after.minutes_by(picks) >= before.minutes_by(picks)

  prove every target in 0..after.goals.size {
    after.total(picks, target) >= before.total(picks, target)
  }
}

pub proof fn tally_sums_to_minutes(problem: Problem, picks: [Size], tally: Tally, count: Size) {
  require problem.adds_up(picks, tally), count <= problem.goals.size
  claim tally.earned[..count].sum()
    == range_list(0, count).sum(target => problem.earned_by(picks, target))

  if count > 0 { tally_sums_to_minutes(problem, picks, tally, count - 1) }
}

// The picks that were best before are still allowed and earn no less, and the new best ones do at
// least as well as those.
pub proof fn best_never_worsens(before: Problem, after: Problem, former: [Size], picks: [Size]) {
  require after.improves_on(before), before.allows(former), after.is_best(picks)
  require every candidate in after.candidates { not candidate.is_planned }
  claim after.met_by(picks) >= before.met_by(former)
  claim after.met_by(picks) > before.met_by(former)
    or after.minutes_by(picks) >= before.minutes_by(former)

  same_picks_earn_more(before, after, former)
  prove after.is_as_good(picks, former)
}

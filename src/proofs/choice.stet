// Why the search finds a best combination: whatever's wanted that could be picked from the first n
// candidates, frontier n has a match for it, which stays ahead whichever later ones are added to
// both.

part of choice

spec fn Problem.is_among_first(self, picks: [Size], count: Int) -> Bool {
  @allows(picks) and every pick in picks { pick < count }
}

spec fn Problem.is_sound(self, combination: Combination, count: Int) -> Bool {
  @is_among_first(combination.picks, count) and @adds_up(combination.picks, combination.tally)
}

spec fn Problem.are_sound(self, frontier: [Kept], count: Int) -> Bool {
  every kept in frontier { @is_sound(kept, count) }
}

spec fn Problem.could_come_after(self, picks: [Size], count: Int) -> Bool {
  count + picks.size <= @candidates.size and every pick in picks { pick >= count }
}

spec fn Problem.stays_ahead(self, a: [Size], b: [Size], count: Int) -> Bool {
  opaque
  every rest: [Size] {
    if @could_come_after(rest, count) { @is_as_good(a + rest, b + rest) }
  }
}

spec fn Problem.has_match(self, frontier: [Kept], picks: [Size], count: Int) -> Bool {
  any kept in frontier { @stays_ahead(kept.picks, picks, count) }
}

spec fn Problem.has_all_matches_of(self, frontier: [Kept], other: [Kept], count: Int) -> Bool {
  every picks: [Size] {
    if @has_match(other, picks, count) { @has_match(frontier, picks, count) }
  }
}

// Says that the frontier is sound, and has lost none of the former one's matches.
spec fn Problem.carries_on(self, frontier: [Kept], former: [Kept], count: Int) -> Bool {
  @are_sound(frontier, count) and @has_all_matches_of(frontier, former, count)
}

spec fn kept_in(contenders: [Contender]) -> [Kept] { contenders.map(one => one.kept) }

spec fn Problem.begins_a_best_way(self, picks: [Size]) -> Bool {
  opaque
  any tail: [Size] { @is_a_best_way(picks + tail) }
}

// Nothing is claimed of a search for what's made.
spec fn Problem.wants(self, wanted: Wanted, picks: [Size]) -> Bool {
  match wanted {
    :all => true
    :made => false
    :on_a_best_way(_) => @begins_a_best_way(picks)
  }
}

spec fn Problem.can_tell(self, wanted: Wanted) -> Bool {
  if wanted is :on_a_best_way(prospects) { @are_prospects(prospects) } else { true }
}

spec fn Problem.covers(self, frontier: [Kept], picks: [Size], count: Int, wanted: Wanted) -> Bool {
  not @wants(wanted, picks) or @has_match(frontier, picks, count)
}

spec fn Problem.covers_all(self, frontier: [Kept], count: Int, wanted: Wanted) -> Bool {
  opaque
  every rival: [Size] {
    if @is_among_first(rival, count) { @covers(frontier, rival, count, wanted) }
  }
}

spec fn Problem.loses_nothing(self, frontiers: [Frontier], wanted: Wanted) -> Bool {
  every count, frontier in frontiers { @covers_all(frontier, count, wanted) }
}

// Says that the candidate at this position may follow the combination.
spec fn Problem.can_lead(self, base: Combination, at: Size) -> Bool {
  at < @candidates.size
    and @is_sound(base, at)
    and every pick in base.picks { @are_apart(@candidates[pick], @candidates[at]) }
}

// Says that some picks from before `at` stay ahead of these with that candidate.
spec fn Problem.has_substitute(self, picks: [Size], at: Size) -> Bool {
  opaque
  any other: [Size] {
    @is_among_first(other, at) and @stays_ahead(other, picks + [at], at + 1)
  }
}

spec fn Problem.are_settled(self, is_settled: [Bool], count: Int) -> Bool {
  every target, settled in is_settled {
    every pick: Int {
      if settled and pick >= count { @minutes_of(pick, target) == 0 }
    }
  }
}

// These two score the settled targets among the first `count`.
spec fn settled_met(tally: Tally, goals: [Length], is_settled: [Bool], count: Int) -> Int {
  if count <= 0 { return 0 }
  last = count - 1
  is_met =
    is_settled.get(last) == true and (tally.earned.get(last) else 0) >= (goals.get(last) else 1)
  settled_met(tally, goals, is_settled, last) + if is_met { 1 } else { 0 }
}

spec fn settled_minutes(tally: Tally, is_settled: [Bool], count: Int) -> Int {
  if count <= 0 { return 0 }
  last = count - 1
  earned = if is_settled.get(last) == true { tally.earned.get(last) else 0 } else { 0 }
  settled_minutes(tally, is_settled, last) + earned
}

spec fn Problem.is_ahead_where_open(self, a: Tally, b: Tally, is_settled: [Bool]) -> Bool {
  a.earned.size == b.earned.size == is_settled.size == @goals.size
    and every target in 0..@goals.size {
      is_settled[target] or a.earned[target] >= b.earned[target]
    }
}

spec fn Problem.dominates(self, a: Tally, b: Tally, is_settled: [Bool]) -> Bool {
  if not @is_ahead_where_open(a, b, is_settled) { return false }
  all = @goals.size
  lead = settled_met(a, @goals, is_settled, all) - settled_met(b, @goals, is_settled, all)
  if lead != 0 { return lead > 0 }
  if a.planned != b.planned { return a.planned < b.planned }
  settled_minutes(a, is_settled, all) >= settled_minutes(b, is_settled, all)
}

spec fn Problem.met_among(self, picks: [Size], count: Int) -> Int {
  claim result == range_list(0, count).count(target => @meets(picks, target))

  if count <= 0 { return 0 }
  @met_among(picks, count - 1) + if @meets(picks, count - 1) { 1 } else { 0 }
}

spec fn Problem.minutes_among(self, picks: [Size], count: Int) -> Int {
  claim result == range_list(0, count).sum(target => @earned_by(picks, target))

  if count <= 0 { return 0 }
  @minutes_among(picks, count - 1) + @earned_by(picks, count - 1)
}

// Later visits leave the lead in settled targets as it is, and can't reverse one in an open target.
proof fn lead_is_kept(
  problem: Problem,
  a: Combination,
  b: Combination,
  is_settled: [Bool],
  rest: [Size],
  count: Size,
) {
  require problem.adds_up(a.picks, a.tally), problem.adds_up(b.picks, b.tally)
  require problem.is_ahead_where_open(a.tally, b.tally, is_settled), count <= problem.goals.size
  require every target, settled in is_settled {
    if settled { problem.total(rest, target) == 0 }
  }

  claim problem.met_among(a.picks + rest, count) - problem.met_among(b.picks + rest, count)
    >= settled_met(a.tally, problem.goals, is_settled, count)
      - settled_met(b.tally, problem.goals, is_settled, count)
  claim problem.minutes_among(a.picks + rest, count) - problem.minutes_among(b.picks + rest, count)
    >= settled_minutes(a.tally, is_settled, count) - settled_minutes(b.tally, is_settled, count)

  if count > 0 {
    lead_is_kept(problem, a, b, is_settled, rest, count - 1)
    totals_add(problem, a.picks, rest, count - 1)
  }
}

proof fn totals_add(problem: Problem, picks: [Size], rest: [Size], target: Int) {
  claim problem.total(picks + rest, target)
    == problem.total(picks, target) + problem.total(rest, target)
}

proof fn dominant_is_as_good(
  problem: Problem,
  a: Combination,
  b: Combination,
  is_settled: [Bool],
  count: Int,
  rest: [Size],
) {
  require problem.adds_up(a.picks, a.tally), problem.adds_up(b.picks, b.tally)
  require problem.dominates(a.tally, b.tally, is_settled), problem.are_settled(is_settled, count)
  require problem.could_come_after(rest, count)
  claim problem.is_as_good(a.picks + rest, b.picks + rest)

  lead_is_kept(problem, a, b, is_settled, rest, problem.goals.size)
}

proof fn dominant_stays_ahead(
  problem: Problem,
  a: Combination,
  b: Combination,
  is_settled: [Bool],
  count: Int,
  picks: [Size],
) {
  require problem.adds_up(a.picks, a.tally), problem.adds_up(b.picks, b.tally)
  require problem.are_settled(is_settled, count)
  require problem.dominates(a.tally, b.tally, is_settled),
    problem.stays_ahead(b.picks, picks, count)
  claim problem.stays_ahead(a.picks, picks, count)

  prove every rest: [Size] {
    if problem.could_come_after(rest, count) { problem.is_as_good(a.picks + rest, b.picks + rest) }
  } by {
    dominant_is_as_good(problem, a, b, is_settled, count, rest)
  }
}

proof fn pruning_keeps_matches(
  problem: Problem,
  entrants: [Kept],
  frontier: [Kept],
  is_settled: [Bool],
  count: Int,
) {
  require problem.are_settled(is_settled, count)
  require every entrant in entrants { problem.adds_up(entrant.picks, entrant.tally) }

  require every kept in frontier { problem.adds_up(kept.picks, kept.tally) }

  require every entrant in entrants {
    any kept in frontier {
      kept == entrant or problem.dominates(kept.tally, entrant.tally, is_settled)
    }
  }

  claim every picks: [Size] {
    if problem.has_match(entrants, picks, count) { problem.has_match(frontier, picks, count) }
  } by {
    if entrants.find_where(one => problem.stays_ahead(one.picks, picks, count)) is some(lost)
        and frontier.find_where(
          one => problem.dominates(one.tally, entrants[lost].tally, is_settled)
        ) is some(won) {
      dominant_stays_ahead(problem, frontier[won], entrants[lost], is_settled, count, picks)
    }
  }
}

proof fn extension_stays_ahead(problem: Problem, a: [Size], b: [Size], ready: Size, at: Size) {
  require problem.stays_ahead(a, b, ready), ready <= at
  claim problem.stays_ahead(a, b, at + 1)
  claim problem.stays_ahead(a + [at], b + [at], at + 1)

  prove every rest: [Size] {
    if problem.could_come_after(rest, at + 1) {
      problem.is_as_good(a + [at] + rest, b + [at] + rest)
    }
  } by {
    prove problem.could_come_after([at] + rest, ready)
  }
}

// Picks that are at least as far in every target, with no more planned visits, stay ahead.
proof fn further_stays_ahead(problem: Problem, a: [Size], b: [Size], count: Int) {
  require problem.planned_in(a) <= problem.planned_in(b)
  require every target, goal in problem.goals {
    problem.total(a, target) >= min(problem.total(b, target), goal)
  }

  claim problem.stays_ahead(a, b, count)

  prove every rest: [Size] { problem.is_as_good(a + rest, b + rest) } by {
    further_is_as_good(problem, a, b, rest)
  }
}

proof fn further_is_as_good(problem: Problem, a: [Size], b: [Size], rest: [Size]) {
  require problem.planned_in(a) <= problem.planned_in(b)
  require every target, goal in problem.goals {
    problem.total(a, target) >= min(problem.total(b, target), goal)
  }

  claim problem.is_as_good(a + rest, b + rest)

  prove every target, goal in problem.goals {
    problem.total(a + rest, target) >= min(problem.total(b + rest, target), goal)
  }
}

spec fn Problem.earns_as_much(self, one: Candidate, other: Candidate) -> Bool {
  (other.is_planned or not one.is_planned) and every target, goal in @goals {
    (one.minutes.get(target) else 0) >= min(other.minutes.get(target) else 0, goal)
  }
}

spec fn Problem.adds_nothing(self, candidate: Candidate, tally: Tally) -> Bool {
  every target, goal in @goals {
    (candidate.minutes.get(target) else 0) == 0 or (tally.earned.get(target) else 0) >= goal
  }
}

proof fn twin_substitutes(problem: Problem, base: Combination, at: Size, twin: Size, count: Size) {
  require problem.can_lead(base, at),
    twin < at,
    base.picks.size == 0 or base.picks[base.picks.size - 1] < count
  require problem.earns_as_much(problem.candidates[twin], problem.candidates[at])
  require every other, candidate in problem.candidates {
    problem.are_apart(candidate, problem.candidates[twin]) == (other < count)
  }

  claim problem.has_substitute(base.picks, at)

  further_stays_ahead(problem, base.picks + [twin], base.picks + [at], at + 1)
  prove every pick in base.picks { pick < count }
  rising_picks_fit(problem, base.picks + [twin], 0)
}

proof fn base_substitutes(problem: Problem, base: Combination, at: Size) {
  require problem.can_lead(base, at), problem.adds_nothing(problem.candidates[at], base.tally)
  claim problem.has_substitute(base.picks, at)

  further_stays_ahead(problem, base.picks, base.picks + [at], at + 1)
}

// Whatever may follow the candidate may follow picks that end no later.
proof fn best_way_passes_on(problem: Problem, a: [Size], head: [Size], at: Size, tail: [Size]) {
  require problem.is_among_first(a, at + 1), problem.stays_ahead(a, head + [at], at + 1)
  require problem.is_a_best_way(head + [at] + tail)
  claim problem.begins_a_best_way(a)

  parts_of_allowed(problem, head, at, tail)
  rising_picks_fit(problem, tail, at + 1)
  prove problem.is_as_good(a + tail, head + [at] + tail)

  prove problem.is_a_best_way(a + tail)
}

proof fn cover_passes_on(
  problem: Problem,
  frontier: [Kept],
  a: [Size],
  head: [Size],
  at: Size,
  wanted: Wanted,
) {
  require problem.is_among_first(a, at + 1), problem.stays_ahead(a, head + [at], at + 1)
  require problem.covers(frontier, a, at + 1, wanted)
  claim problem.covers(frontier, head + [at], at + 1, wanted)

  prove every tail: [Size] {
    if problem.is_a_best_way(head + [at] + tail) { problem.begins_a_best_way(a) }
  } by {
    best_way_passes_on(problem, a, head, at, tail)
  }
}

proof fn cover_is_kept(
  problem: Problem,
  former: [Kept],
  next: [Kept],
  base: Combination,
  at: Size,
  wanted: Wanted,
) {
  require problem.can_lead(base, at), problem.has_all_matches_of(next, former, at + 1)
  require problem.covers(former, base.picks + [at], at + 1, wanted)
  claim problem.covers(next, base.picks + [at], at + 1, wanted)

  rising_picks_fit(problem, base.picks + [at], 0)
}

proof fn head_is_wanted(problem: Problem, head: [Size], at: Size, wanted: Wanted) {
  require problem.wants(wanted, head + [at])
  claim problem.wants(wanted, head)

  prove every tail: [Size] {
    if problem.is_a_best_way(head + [at] + tail) { problem.begins_a_best_way(head) }
  } by {
    parts_of_allowed(problem, head, at, tail)
  }
}

proof fn earlier_rival_is_covered(
  problem: Problem,
  last: [Kept],
  next: [Kept],
  at: Size,
  wanted: Wanted,
  rival: [Size],
) {
  require problem.covers_all(last, at, wanted), problem.has_all_matches_of(next, last, at + 1)
  require problem.is_among_first(rival, at)
  claim problem.covers(next, rival, at + 1, wanted)

  if last.first_where(one => problem.stays_ahead(one.picks, rival, at)) is some(kept) {
    extension_stays_ahead(problem, kept.picks, rival, at, at)
  }
}

// Says that `next` covers each way without the candidate `at`, and each base with it.
spec fn Problem.is_next(self, next: [Kept], bases: [Kept], at: Size, wanted: Wanted) -> Bool {
  (every rival: [Size] {
    if @is_among_first(rival, at) { @covers(next, rival, at + 1, wanted) }
  })
    and every base in bases {
      @can_lead(base, at)
        and (@has_substitute(base.picks, at) or @covers(next, base.picks + [at], at + 1, wanted))
    }
}

proof fn later_rival_is_covered(
  problem: Problem,
  bases: [Kept],
  next: [Kept],
  at: Size,
  ready: Size,
  wanted: Wanted,
  head: [Size],
) {
  require ready <= at, problem.covers_all(bases, ready, wanted), problem.is_among_first(head, ready)
  require problem.is_next(next, bases, at, wanted), problem.wants(wanted, head + [at])
  claim problem.covers(next, head + [at], at + 1, wanted)

  head_is_wanted(problem, head, at, wanted)
  if bases.first_where(one => problem.stays_ahead(one.picks, head, ready)) is some(base) {
    spec picks = base.picks
    prove every other: [Size] {
      if problem.is_among_first(other, at) and problem.stays_ahead(other, picks + [at], at + 1) {
        problem.covers(next, picks + [at], at + 1, wanted)
      }
    } by {
      cover_passes_on(problem, next, other, picks, at, wanted)
    }

    extension_stays_ahead(problem, picks, head, ready, at)
    cover_passes_on(problem, next, picks + [at], head, at, wanted)
  }
}

// A rival either leaves candidate `at` out, or adds it to picks from among its predecessors.
proof fn next_frontier_loses_nothing(
  problem: Problem,
  frontiers: [Frontier],
  next: [Kept],
  at: Size,
  ready: Size,
  wanted: Wanted,
) {
  require ready <= at < frontiers.size, at < problem.candidates.size
  require problem.loses_nothing(frontiers, wanted)
  require every other, candidate in problem.candidates {
    if problem.are_apart(candidate, problem.candidates[at]) { other < ready }
  }

  require problem.has_all_matches_of(next, frontiers[at], at + 1)
  require every base in frontiers[ready] {
    problem.can_lead(base, at)
      and (problem.has_substitute(base.picks, at)
        or problem.covers(next, base.picks + [at], at + 1, wanted))
  }

  claim problem.covers_all(next, at + 1, wanted)

  prove every rival: [Size] {
    if problem.is_among_first(rival, at) { problem.covers(next, rival, at + 1, wanted) }
  } by {
    earlier_rival_is_covered(problem, frontiers[at], next, at, wanted, rival)
  }

  prove every rival: [Size] {
    if problem.is_among_first(rival, at + 1) { problem.covers(next, rival, at + 1, wanted) }
  } by {
    if rival.find(at) is some(position) and problem.wants(wanted, rival) {
      prove position == rival.size - 1
      later_rival_is_covered(problem, frontiers[ready], next, at, ready, wanted, rival[..position])
    }
  }
}

spec fn Problem.has_one_as_good(self, finalists: [Kept], rival: [Size]) -> Bool {
  any finalist in finalists { @is_as_good(finalist.picks, rival) }
}

proof fn some_finalist_is_as_good(
  problem: Problem,
  finalists: [Kept],
  wanted: Wanted,
  rival: [Size],
) {
  spec all = problem.candidates.size

  require problem.covers_all(finalists, all, wanted),
    problem.allows(rival),
    problem.wants(wanted, rival)

  claim problem.has_one_as_good(finalists, rival)

  if finalists.first_where(one => problem.stays_ahead(one.picks, rival, all)) is some(finalist) {
    prove problem.could_come_after([], all)
  }
}

// A rival that isn't a best way does worse than any that is.
proof fn best_ways_are_enough(
  problem: Problem,
  finalists: [Kept],
  prospects: Prospects,
  rival: [Size],
) {
  spec wanted = Wanted.on_a_best_way(prospects)

  require problem.are_prospects(prospects), problem.allows(rival)
  require problem.covers_all(finalists, problem.candidates.size, wanted)

  claim problem.has_one_as_good(finalists, rival)

  prove every way: [Size] {
    if problem.is_a_best_way(way) { problem.has_one_as_good(finalists, way) }
  } by {
    some_finalist_is_as_good(problem, finalists, wanted, way)
  }
}

// Says that the problems are the same, except that candidates may earn more in this one.
pub spec fn Problem.improves_on(self, other: Problem) -> Bool {
  @goals == other.goals
    and @days_apart == other.days_apart
    and @candidates.size == other.candidates.size
    and every at, candidate in @candidates {
      candidate.order == other.candidates[at].order
        and candidate.day == other.candidates[at].day
        and every target in 0..@goals.size {
          candidate.minutes[target] >= other.candidates[at].minutes[target]
        }
    }
}

proof fn same_picks_earn_more(before: Problem, after: Problem, picks: [Size]) {
  require after.improves_on(before), before.allows(picks)
  claim after.allows(picks)
  claim after.met_by(picks) >= before.met_by(picks)
  claim after.minutes_by(picks) >= before.minutes_by(picks)

  prove every target in 0..after.goals.size {
    after.total(picks, target) >= before.total(picks, target)
  }
}

pub proof fn tally_sums_to_minutes(problem: Problem, picks: [Size], tally: Tally, count: Size) {
  require problem.adds_up(picks, tally), count <= problem.goals.size
  claim tally.earned[..count].sum()
    == range_list(0, count).sum(target => problem.earned_by(picks, target))

  if count > 0 { tally_sums_to_minutes(problem, picks, tally, count - 1) }
}

// The picks that were best before are still allowed and earn no less, and the new best ones do at
// least as well as those.
pub proof fn best_never_worsens(before: Problem, after: Problem, former: [Size], picks: [Size]) {
  require after.improves_on(before), before.allows(former), after.is_best(picks)
  require every candidate in after.candidates { not candidate.is_planned }
  claim after.met_by(picks) >= before.met_by(former)
  claim after.met_by(picks) > before.met_by(former)
    or after.minutes_by(picks) >= before.minutes_by(former)

  same_picks_earn_more(before, after, former)
  prove after.is_as_good(picks, former)
}

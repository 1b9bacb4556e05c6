// The search itself. A frontier has the combinations of the first candidates that are worth
// building on, in the order in which they were found.

part of choice

// Item n of the result has the combinations of the first n candidates that are worth building on.
fn Problem.frontiers(self) -> List<List<Combination>> {
  claim result.size == @candidates.size + 1
  claim @loses_nothing(result)
  claim every count, frontier in result {
    every kept in frontier { @is_sound(kept, count) }
  }

  settled_after = @settled_after()
  nothing = Combination {
    picks: [],
    tally: Tally { earned: List.filled(@goals.size, 0), planned: 0 },
  }

  var frontiers: List<List<Combination>> = [[nothing]]
  for at in 0..@candidates.size {
    // Each frontier so far has a match for every combination that was left out of it.
    invariant @loses_nothing(frontiers)
    invariant every count, done in frontiers {
      every kept in done { @is_sound(kept, count) }
    }

    is_settled = settled_after.map(last => last <= at)
    prove @are_settled(is_settled, at + 1)
    ready = @predecessors(at)
    var frontier = frontiers[at]
    for done, base in frontiers[ready] {
      // The new frontier has a match for each way without this candidate, and each way with it.
      invariant every kept in frontiers[at] { @has_match(frontier, kept.picks, at + 1) }
      invariant every earlier in 0..done {
        @has_match(frontier, frontiers[ready][earlier].picks + [at], at + 1)
      }

      invariant every kept in frontier { @is_sound(kept, at + 1) }

      newcomer = @extended(base, at)
      spec entrants = frontier + [newcomer]
      prove every entrant in entrants { @is_sound(entrant, at + 1) }
      @admit(edit frontier, newcomer, is_settled)
      proof pruning_keeps_matches(self, entrants, frontier, is_settled, at + 1)
      proof frontier_matches_itself(self, entrants, at + 1)

      prove @has_match(entrants, entrants[entrants.size - 1].picks, at + 1)
    }

    prove every rival: [Size] {
      if @is_among_first(rival, at + 1) { @has_match(frontier, rival, at + 1) }
    } by {
      next_frontier_loses_nothing(self, frontiers, frontier, at, ready, rival)
    }

    frontiers.push(frontier)
  }

  frontiers
}

// Returns the position of the last candidate that earns for each target, or -1 if none does.
fn Problem.settled_after(self) -> List<Int> {
  List.filled_by(@goals.size, target => {
    @candidates.find_last_where(candidate => candidate.minutes[target] > 0) else -1
  })
}

fn Problem.may_follow(self, earlier: Candidate, later: Candidate) -> Bool {
  earlier.order < later.order and later.day - earlier.day >= @days_apart
}

// Counts the candidates that this one may follow, which are the first ones.
fn Problem.predecessors(self, at: Size) -> Size {
  require at < @candidates.size
  claim result <= at
  claim every other, candidate in @candidates {
    @are_apart(candidate, @candidates[at]) == (other < result)
  }

  var count = at
  while count > 0 and not @may_follow(@candidates[count - 1], @candidates[at]) { count -= 1 }
  count
}

fn Problem.extended(self, base: Combination, at: Size) -> Combination {
  claim result.picks == base.picks + [at]
  claim if @adds_up(base.picks, base.tally) { @adds_up(result.picks, result.tally) }

  candidate = @candidates[at]
  earned: List<Size> = List.filled_by(
    @goals.size,
    target => min(base.tally.earned[target] + candidate.minutes[target], @goals[target]),
  )
  planned = base.tally.planned + if candidate.is_planned { 1 } else { 0 }
  Combination { picks: base.picks + [at], tally: Tally { earned, planned } }
}

// A tie keeps the combination that's already there, whose last visit is the earlier one.
fn Problem.admit(
  self,
  edit frontier: List<Combination>,
  take newcomer: Combination,
  is_settled: [Bool],
) {
  spec entrants = old frontier + [old newcomer]
  claim every kept in frontier { entrants.has(kept) }
  claim every entrant in entrants {
    any kept in frontier {
      kept == entrant or @dominates(kept.tally, entrant.tally, is_settled)
    }
  }

  if frontier.any(kept => @outdoes(kept.tally, newcomer.tally, is_settled)) { return }
  frontier.retain(kept => not @outdoes(newcomer.tally, kept.tally, is_settled))
  frontier.push(newcomer)
}

// Says that `a` will score at least as well as `b`, whichever later visits are added to both.
// Settled targets are compared in total, so that past seasons don't multiply the combinations.
fn Problem.outdoes(self, a: Tally, b: Tally, is_settled: [Bool]) -> Bool {
  require a.earned.size == b.earned.size == is_settled.size == @goals.size
  claim if result { @dominates(a, b, is_settled) }

  for target in 0..@goals.size {
    if not is_settled[target] and a.earned[target] < b.earned[target] { return false }
  }

  @settled_score(a, is_settled).is_at_least(@settled_score(b, is_settled))
}

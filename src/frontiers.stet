// One pass of the search. A frontier has the combinations of the first candidates that are worth
// building on, in the order in which they were found.

part of choice

// A frontier shares most of its combinations with the one before, and is often the same one.
pub type Kept = Frozen<Combination>
pub type Frontier = Frozen<List<Kept>>

// A combination of the latest frontier, which each new one is compared with. Its sketch is for the
// targets that are settled there.
data Contender { kept: Kept, sketch: Sketch }

// Which combinations a search builds on. With `:made`, it's those that have no planned visit. With
// `:on_a_best_way`, it's those that some later visits would bring up to the best score. No other
// outdoes one of those, so the same ones of them are kept as with `:all`, in the same order.
type Wanted = all | made | on_a_best_way(Prospects)

// Item n of the result has the combinations of the first n candidates that are worth building on.
fn Problem.frontiers(self, wanted: Wanted) -> List<Frontier> {
  proved require @can_tell(wanted)
  claim result.size == @candidates.size + 1
  claim @loses_nothing(result, wanted)
  claim every count, frontier in result { @are_sound(frontier, count) }

  settled_after = @settled_after()
  nothing = Combination {
    picks: [],
    tally: Tally { earned: List.filled(@goals.size, 0), planned: 0 },
  }

  var is_settled = settled_after.map(last => last < 0)
  var latest: List<Contender> = [@contender(Frozen.of(nothing), is_settled)]
  var frontiers: List<Frontier> = [frontier_of(latest)]
  for at in 0..@candidates.size {
    // Each frontier so far has a match for every wanted combination that was left out of it.
    invariant frontiers.size == at + 1 and @loses_nothing(frontiers, wanted)
    invariant every count, done in frontiers { @are_sound(done, count) }
    invariant @are_settled(is_settled, at) and kept_in(latest) == frontiers[at].value

    var frontier = frontiers[at]
    if settled_after.has(at) {
      is_settled = settled_after.map(last => last <= at)
      latest = @contenders(frontier, is_settled)
    }

    ready = @predecessors(at)
    bases = @untried_bases(frontiers[ready], at)
    if not bases.is_empty() {
      latest = @grown(latest, bases, at, is_settled, wanted)
      frontier = frontier_of(latest)
    }

    proof next_frontier_loses_nothing(self, frontiers, frontier, at, ready, wanted)
    frontiers.push(frontier)
  }

  frontiers
}

fn frontier_of(contenders: [Contender]) -> Frontier {
  claim result.value == kept_in(contenders)

  Frozen.of(contenders.map(one => one.kept))
}

fn Problem.contenders(self, frontier: [Kept], is_settled: [Bool]) -> List<Contender> {
  claim kept_in(result) == frontier

  frontier.map(kept => @contender(kept, is_settled))
}

fn Problem.contender(self, take kept: Kept, is_settled: [Bool]) -> Contender {
  claim result.kept == old kept

  score = @settled_score(kept.tally, is_settled)
  rank = score.met * (@candidates.size + 1) - score.planned
  Contender { sketch: Sketch(kept.tally.earned, @goals, is_settled, rank), kept }
}

// Returns the contenders after each base has been tried with the candidate.
fn Problem.grown(
  self,
  take latest: List<Contender>,
  bases: [Kept],
  at: Size,
  is_settled: [Bool],
  wanted: Wanted,
) -> List<Contender> {
  proved require @can_tell(wanted), @are_settled(is_settled, at + 1)
  proved require @are_sound(kept_in(latest), at + 1), every base in bases { @can_lead(base, at) }
  claim @carries_on(kept_in(result), kept_in(old latest), at + 1)
  claim every base in bases { @covers(kept_in(result), base.picks + [at], at + 1, wanted) }

  var next = latest
  for done, base in bases {
    // The new frontier has a match for each way without this candidate.
    invariant @carries_on(kept_in(next), kept_in(old latest), at + 1)

    // It also has one for each way that's been tried with it.
    invariant every earlier in 0..done {
      @covers(kept_in(next), bases[earlier].picks + [at], at + 1, wanted)
    }

    spec former = kept_in(next)
    @admit(edit next, base, at, is_settled, wanted)
    prove every earlier in 0..done {
      @covers(kept_in(next), bases[earlier].picks + [at], at + 1, wanted)
    } by {
      cover_is_kept(self, former, kept_in(next), bases[earlier], at, wanted)
    }
  }

  next
}

// A tie keeps the combination that's already there, whose last visit is the earlier one.
fn Problem.admit(
  self,
  edit latest: List<Contender>,
  base: Combination,
  at: Size,
  is_settled: [Bool],
  wanted: Wanted,
) {
  proved require @can_tell(wanted), @are_settled(is_settled, at + 1)
  proved require @are_sound(kept_in(latest), at + 1), @can_lead(base, at)
  claim @carries_on(kept_in(latest), kept_in(old latest), at + 1)
  claim @covers(kept_in(latest), base.picks + [at], at + 1, wanted)

  newcomer = @contender(Frozen.of(@extended(base, at)), is_settled)
  spec entrants = kept_in(latest) + [newcomer.kept]

  // The last to come in are the likeliest to outdo it.
  if latest.last_where(one => @displaces(one, newcomer, is_settled)) is none {
    if not @is_wanted(wanted, base, at) { return }
    @drop_displaced(edit latest, newcomer, is_settled)
    latest.push(newcomer)
  }

  proof pruning_keeps_matches(self, entrants, kept_in(latest), is_settled, at + 1)
}

// A newcomer displaces few, so finding each one is faster than `retain`, which moves the rest
// singly.
fn Problem.drop_displaced(
  self,
  edit latest: List<Contender>,
  newcomer: Contender,
  is_settled: [Bool],
) {
  claim every one in latest { (old latest).has(one) }
  claim every one in old latest {
    latest.has(one) or @dominates(newcomer.kept.tally, one.kept.tally, is_settled)
  }

  var end = latest.size
  while latest[..end].find_last_where(one => @displaces(newcomer, one, is_settled)) is some(at) {
    _ = latest.remove(at)
    end = at
  }
}

// Leaves out each base that the candidate adds nothing to, or that an earlier candidate which earns
// as much has been added to. A season's dawns are mostly alike, so few are left after its first
// weeks.
fn Problem.untried_bases(self, bases: [Kept], at: Size) -> List<Kept> {
  proved require every base in bases { @can_lead(base, at) }
  claim every base in result { bases.has(base) }
  claim every base in bases { result.has(base) or @has_substitute(base.picks, at) }

  candidate = @candidates[at]
  twin = @candidates[..at].find_last_where(earlier => @can_stand_in(earlier, candidate))
  tried = twin.map(position => @predecessors(position))
  prove every base in bases {
    if tried is some(count) and base.ends_before(count) { @has_substitute(base.picks, at) }
  } by {
    twin_substitutes(self, base, at, twin else 0, tried else 0)
  }

  prove every base in bases {
    if @adds_nothing(candidate, base.tally) { @has_substitute(base.picks, at) }
  } by {
    base_substitutes(self, base, at)
  }

  bases.filter(base => {
    if tried is some(count) and base.ends_before(count) { return false }
    @adds_to(candidate, base.tally)
  })
}

fn Combination.ends_before(self, count: Size) -> Bool {
  last = @picks.last() else return true
  last < count
}

fn Problem.can_stand_in(self, one: Candidate, other: Candidate) -> Bool {
  claim if result { @earns_as_much(one, other) }

  for target, goal in @goals {
    if one.minutes[target] < min(other.minutes[target], goal) { return false }
  }

  other.is_planned or not one.is_planned
}

fn Problem.adds_to(self, candidate: Candidate, tally: Tally) -> Bool {
  claim result or @adds_nothing(candidate, tally)

  for target, goal in @goals {
    if candidate.minutes[target] > 0 and tally.earned[target] < goal { return true }
  }

  false
}

// Returns the position of the last candidate that earns for each target, or -1 if none does.
fn Problem.settled_after(self) -> List<Int> {
  List.filled_by(@goals.size, target => {
    @candidates.find_last_where(candidate => candidate.minutes[target] > 0) else -1
  })
}

fn Problem.may_follow(self, earlier: Candidate, later: Candidate) -> Bool {
  earlier.order < later.order and later.day - earlier.day >= @days_apart
}

// Counts the candidates that this one may follow, which are the first ones.
fn Problem.predecessors(self, at: Size) -> Size {
  require at < @candidates.size
  claim result <= at
  claim every other, candidate in @candidates {
    @are_apart(candidate, @candidates[at]) == (other < result)
  }

  var count = at
  while count > 0 and not @may_follow(@candidates[count - 1], @candidates[at]) { count -= 1 }
  count
}

fn Problem.extended(self, base: Combination, at: Size) -> Combination {
  claim result.picks == base.picks + [at]
  claim if @adds_up(base.picks, base.tally) { @adds_up(result.picks, result.tally) }

  candidate = @candidates[at]
  earned: List<Size> = List.filled_by(
    @goals.size,
    target => min(base.tally.earned[target] + candidate.minutes[target], @goals[target]),
  )
  planned = base.tally.planned + if candidate.is_planned { 1 } else { 0 }
  Combination { picks: base.picks + [at], tally: Tally { earned, planned } }
}

fn Problem.is_wanted(self, wanted: Wanted, base: Combination, at: Size) -> Bool {
  proved require @can_tell(wanted), @can_lead(base, at)
  claim result or not @wants(wanted, base.picks + [at]) by {
    if wanted is :on_a_best_way(prospects) { best_way_has_a_tie(self, prospects, base, at) }
  }

  match wanted {
    :all => true
    :made => not @candidates[at].is_planned
    :on_a_best_way(prospects) => {
      @find_after(prospects.best.aim(), base.tally, @candidates[at], prospects.after[at])
        is not none
    }
  }
}

fn Problem.displaces(self, a: Contender, b: Contender, is_settled: [Bool]) -> Bool {
  claim if result { @dominates(a.kept.tally, b.kept.tally, is_settled) }

  a.sketch.may_outdo(b.sketch) and @outdoes(a.kept.tally, b.kept.tally, is_settled)
}

// Says that `a` will score at least as well as `b`, whichever later visits are added to both.
// Settled targets are compared in total, so that past seasons don't multiply the combinations.
fn Problem.outdoes(self, a: Tally, b: Tally, is_settled: [Bool]) -> Bool {
  require a.earned.size == b.earned.size == is_settled.size == @goals.size
  claim if result { @dominates(a, b, is_settled) }

  for target in 0..@goals.size {
    if not is_settled[target] and a.earned[target] < b.earned[target] { return false }
  }

  @settled_score(a, is_settled).is_at_least(@settled_score(b, is_settled))
}

type Goal = Int where 1 <= it <= 700
data Drawn { goal: Goal, more: u16, less: u16, is_settled: Bool }

test "a sketch never rules out a tally that's at least as far in every open target" (
  drawn: List<Drawn>,
  rank: i32,
  lead: u8,
) {
  targets = List.filled(each(1, 20), drawn).flat_map(all => all)
  ahead = targets.map(one => Size(Int(one.more) % (one.goal + 1)))
  behind = List.filled_by(targets.size, at => {
    most = if targets[at].is_settled { Int(targets[at].goal) } else { Int(ahead[at]) }
    Size(Int(targets[at].less) % (most + 1))
  })

  (goals, is_settled) = (targets.map(one => Length(one.goal)), targets.map(one => one.is_settled))
  expect Sketch(ahead, goals, is_settled, Int(rank) + lead)
    .may_outdo(Sketch(behind, goals, is_settled, rank))
}

test "a sketch rules out a tally that's well behind in one open target, or in rank" {
  (goals, is_settled) = (List.filled(2, Length(120)), [false, false])
  leader = Sketch([60, 60], goals, is_settled, 0)
  expect not Sketch([120, 50], goals, is_settled, 0).may_outdo(leader)
  expect not Sketch([120, 120], goals, is_settled, -1).may_outdo(leader)
}

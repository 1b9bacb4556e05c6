// A rough copy of a tally, which fits beside it in a list. Nearly every tally that doesn't outdo
// another can be told by their sketches, and that comparison is where the search spends its time.

import ./protocol { Length }

// In `gauges`, each target that's still open has a few bits, which fill up as it nears its goal.
// `rank` is higher for more settled targets met, and then for fewer planned visits.
pub type Sketch { gauges: u64, rank: Int }

pub fn Sketch.new(earned: [Size], goals: [Length], is_settled: [Bool], rank: Int) -> Sketch {
  // With 64 open targets or more, there's no room, and only the rank tells sketches apart.
  width = 63 / max(is_settled.count(settled => not settled), 1)
  var gauges: u64 = 0
  for target, goal in goals {
    if is_settled[target] { continue }
    level = earned[target] * width / goal
    gauges = (gauges << width) | ((u64(1) << level) - 1)
  }

  Sketch { gauges, rank }
}

// This is false only if the other is ahead in an open target, or in rank.
pub fn Sketch.may_outdo(self, other: Sketch) -> Bool {
  (other.gauges & ~@gauges) == 0 and @rank >= other.rank
}

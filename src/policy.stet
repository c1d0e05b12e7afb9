// What a workload is run under: a table of slices, an allowance, a boost and the cost of a switch.
import ./accounts { Limits }
import ./counts { Count }
import ./queues { max_levels }
import ./times { Span, Time }

// The slice of each level, from the top down.
pub type Slices = List<Span> where 1 <= it.size <= max_levels

// An allowance and a boost. Each pair that `tune` is given gets a search of its own for slices.
pub data Pair { slices_per_allowance: Count, boost_period: Span }

// The one that wins a tie comes first.
pub type Pairs = List<Pair> where it.size > 0

pub data Policy { slices: Slices, pair: Pair, switch_cost: Time }

// An ordinary kernel's policy, which a cheater is likely to be cut to fit. Unlike the tuner's
// textbook table, it doesn't depend on the search.
pub fn Policy.stock(switch_cost: Time) -> Policy {
  claim result.switch_cost == switch_cost

  Policy {
    slices: [10_000, 20_000, 40_000, 80_000],
    pair: Pair { slices_per_allowance: 2, boost_period: 1_000_000 },
    switch_cost,
  }
}

// A level's allowance came out above `times.max_time`.
pub data AllowanceTooLong {}

pub spec fn Policy.has_levels(self, levels: [Limits]) -> Bool {
  levels.size == @slices.size and every level, limits in levels {
    limits.slice == @slices[level]
      and limits.allowance == @slices[level] * @pair.slices_per_allowance
  }
}

pub fn Policy.levels(self) -> List<Limits> {
  claim if succeeds { @has_levels(result) }

  @slices.map(slice => {
    allowance = slice.checked_mul(@pair.slices_per_allowance) else fail AllowanceTooLong {}
    Limits { slice, allowance: Span.of(allowance) else fail AllowanceTooLong {} }
  })
}

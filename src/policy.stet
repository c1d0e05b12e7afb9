// The choices that a kernel's designer makes: a table of slices, and the settings around it.
import ./accounts { Limits }
import ./counts { Count }
import ./queues { max_levels }
import ./times { Span, Time }

// The slice of each level, from the top down.
pub type Slices = List<Span> where 1 <= it.size <= max_levels

// The part of a policy that stays the same during one search for slices.
pub data Settings { slices_per_allowance: Count, boost_period: Span, switch_cost: Time }

// The settings to choose among, with the one that wins a tie first.
pub type Choices = List<Settings> where it.size > 0

pub data Policy { slices: Slices, settings: Settings }

// An ordinary kernel's policy, which a cheater is likely to be cut to fit. Unlike the tuner's
// textbook table, it doesn't depend on the search.
pub fn Policy.stock(switch_cost: Time) -> Policy {
  claim result.settings.switch_cost == switch_cost

  Policy {
    slices: [10_000, 20_000, 40_000, 80_000],
    settings: Settings { slices_per_allowance: 2, boost_period: 1_000_000, switch_cost },
  }
}

// A level's allowance came out above `times.max_time`.
pub data AllowanceTooLong {}

pub spec fn Policy.has_levels(self, levels: [Limits]) -> Bool {
  levels.size == @slices.size and every level, limits in levels {
    limits.slice == @slices[level]
      and limits.allowance == @slices[level] * @settings.slices_per_allowance
  }
}

pub fn Policy.levels(self) -> List<Limits> {
  claim if succeeds { @has_levels(result) }

  @slices.map(slice => {
    allowance = slice.checked_mul(@settings.slices_per_allowance) else fail AllowanceTooLong {}
    Limits { slice, allowance: Span.of(allowance) else fail AllowanceTooLong {} }
  })
}

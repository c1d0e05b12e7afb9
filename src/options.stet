// The command line. The comments on these types' fields and cases are its help.
import cli
import ./counts { Count }
import ./policy { Pair, Pairs, Slices }
import ./times { Span, Time }
import ./tuner { LevelCount, Search }

// Runs a workload under multilevel feedback queues, and tunes their slices, allowance and boost.
// Each line of the workload is a task, such as "audio: start 1s, run 2ms, wait 8ms, repeat 100,
// deadline 5ms". The best policy has the least total lateness, and then the least slowdown.
pub data Options {
  // how many slices' worth a task may use on a level before it drops;
  // tune takes a list, as in 1,2,4
  allowance: AllowanceList = AllowanceList { counts: [2] },

  // the time between boosts; tune takes a list, as in 50ms,100ms,1s
  boost: BoostList = BoostList { periods: [1_000_000] },

  switch_cost: Cost = Cost { micros: 10 },  // the time that it takes to switch tasks
  command: Command,
}
  where command is :tune(_, _) or allowance.counts.size == 1,
    "only tune takes a list for --allowance",
    command is :tune(_, _) or boost.periods.size == 1, "only tune takes a list for --boost"

pub type Command =
  | run(workload: cli.FileOrDash, Run)    // run one table of slices, and print its figures
  | tune(workload: cli.FileOrDash, Tune)  // try many tables, and print the best one found

pub data Run {
  slices: SliceList,  // each level's slice, from the top down, as in 2ms,8ms,32ms
  trace: Bool,        // print each event before the figures
}

pub data Tune {
  levels: LevelCount = 4,                        // how many queues there are
  shortest: Length = Length { micros: 100 },     // the shortest slice to try
  longest: Length = Length { micros: 200_000 },  // the longest slice to try
  tick: Length = Length { micros: 1 },           // round each slice to whole timer ticks this long
  tries: Count = 1000,                           // tables to try per allowance and boost
  top: Count = 5,                                // how many of the best tables to list
} where shortest.micros <= longest.micros, "--shortest is above --longest"

pub Options is cli.Cli {
  allowance as "--allowance N",
  boost as "--boost TIME",
  switch_cost as "--switch-cost TIME",
  command as "COMMAND"
}

pub Run is cli.Cli { slices as "--slices TIMES" }

pub Tune is cli.Cli {
  shortest as "--shortest TIME", longest as "--longest TIME", tick as "--tick TIME"
}

// Pairs each allowance with each boost. A repeated value counts once, in its first place. For `run`
// there's just one pair.
pub fn Options.pairs(self) -> Pairs {
  claim every pair: Pair {
    result.has(pair)
      == (@allowance.counts.has(pair.slices_per_allowance)
        and @boost.periods.has(pair.boost_period))
  }

  periods = Set.of(@boost.periods).keys()
  Set.of(@allowance.counts)
    .keys()
    .flat_map(slices_per_allowance => periods.map(boost_period => Pair {
      slices_per_allowance,
      boost_period,
    }))
}

pub fn Tune.search(self, switch_cost: Cost) -> Search {
  Search {
    levels: @levels,
    shortest: @shortest.micros,
    longest: @longest.micros,
    tries: @tries,
    tick: @tick.micros,
    switch_cost: switch_cost.micros,
  }
}

// These are used in place of Duration so that every time is read by `times.parse`, as a workload's
// are. std/cli would refuse a Duration that's finer than a microsecond.
pub data Length { micros: Span }
pub data Cost { micros: Time }

pub Length is Shown {
  fn text(self) -> Text { times.format(@micros) }
}

pub Length is FromText {
  misfit = "has to be a time of at least 1us, such as 250us, 1.5ms or 2s"

  fn read(text: Str) -> Length? { Length { micros: try Span.of(try times.parse(text)) } }
}

pub Cost is Shown {
  fn text(self) -> Text { times.format(@micros) }
}

pub Cost is FromText {
  misfit = "has to be a time that isn't negative, such as 0us, 10us or 1.5ms"

  fn read(text: Str) -> Cost? { Cost { micros: try times.parse(text) } }
}

pub data SliceList { slices: Slices }

pub SliceList is Shown {
  fn text(self) -> Text { times.format_list(@slices) }
}

pub SliceList is FromText {
  misfit = "has to be 1 to 64 times of at least 1us, with commas between them"

  fn read(text: Str) -> SliceList? { SliceList { slices: try Slices.of(try read_lengths(text)) } }
}

fn read_lengths(text: Str) -> List<Span>? {
  var lengths = List<Span>()
  for word in text.split(',') { lengths.push((try Length.read(word)).micros) }
  lengths
}

// These keep their repeated values, so that `run` can refuse any list.
pub data AllowanceList { counts: List<Count> } where counts.size > 0
pub data BoostList { periods: List<Span> } where periods.size > 0

pub AllowanceList is Shown {
  fn text(self) -> Text { @counts.map(count => "{count}").join(",") }
}

pub AllowanceList is FromText {
  misfit = "has to be a whole number of at least 1, or for tune a list such as 1,2,4"

  fn read(text: Str) -> AllowanceList? {
    var allowances = List<Count>()
    for word in text.split(',') { allowances.push(try counts.parse(word)) }
    AllowanceList { counts: allowances }
  }
}

pub BoostList is Shown {
  fn text(self) -> Text { times.format_list(@periods) }
}

pub BoostList is FromText {
  misfit = "has to be a time of at least 1us, or for tune a list such as 250us,1.5ms,2s"

  fn read(text: Str) -> BoostList? { BoostList { periods: try read_lengths(text) } }
}

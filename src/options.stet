// The command line. The comments on these types' fields and cases are its help.
import cli
import ./policy { Settings, Slices }
import ./report
import ./times { Span }
import ./tuner { LevelCount, Search }

type AtLeastOne = Int where it >= 1
type Length = Duration where it >= 1us, "has to be at least 1us"
type Cost = Duration where it >= 0us, "can't be negative"

// Runs a workload under multilevel feedback queues, and tunes their time slices. Each line of the
// workload is a task, such as "editor: start 1s, run 2ms, wait 60ms, repeat 100".
pub data Options {
  allowance: AtLeastOne = 2,  // how many slices' worth a task may use on a level before it drops
  boost: Length = 1s,         // the time between boosts
  switch_cost: Cost = 10us,   // the time that it takes to switch tasks
  command: Command,
}

pub type Command =
  | run(workload: cli.FileOrDash, Run)    // run one table of slices, and print its figures
  | tune(workload: cli.FileOrDash, Tune)  // try many tables, and print the best one found

pub data Run {
  slices: SliceList,  // each level's slice, from the top down, as in 2ms,8ms,32ms
  trace: Bool,        // print each event before the figures
}

pub data Tune {
  levels: LevelCount = 4,    // how many queues there are
  shortest: Length = 100us,  // the shortest slice to try
  longest: Length = 200ms,   // the longest slice to try
  tries: AtLeastOne = 1000,  // how many tables to try
  top: AtLeastOne = 5,       // how many of the best tables to list
} where shortest <= longest, "--shortest is above --longest"

pub Options is cli.Cli { command as "COMMAND" }
pub Run is cli.Cli { slices as "--slices TIMES" }
pub Tune is cli.Cli

pub fn Options.settings(self) -> Settings {
  Settings {
    slices_per_allowance: @allowance,
    boost_period: @boost.micros(),
    switch_cost: @switch_cost.micros(),
  }
}

pub fn Tune.search(self) -> Search {
  Search {
    levels: @levels,
    shortest: @shortest.micros(),
    longest: @longest.micros(),
    tries: @tries,
  }
}

pub data SliceList { slices: Slices }

pub SliceList is Shown {
  fn text(self) -> Text { report.slices_text(@slices) }
}

pub SliceList is FromText {
  misfit = "has to be 1 to 64 times of at least 1us, with commas between them"

  fn read(text: Str) -> SliceList? {
    var slices = List<Span>()
    for word in text.split(',') { slices.push(try Span.of(try times.parse(word))) }
    SliceList { slices: try Slices.of(slices) }
  }
}

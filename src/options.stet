// The command line. The comments on these types' fields and cases are its help.
import cli
import ./policy { Settings, Slices }
import ./report
import ./times { Span, Time }
import ./tuner { LevelCount, Search }

type AtLeastOne = Int where it >= 1

// Runs a workload under multilevel feedback queues, and tunes their time slices. Each line of the
// workload is a task, such as "editor: start 1s, run 2ms, wait 60ms, repeat 100".
pub data Options {
  allowance: AtLeastOne = 2,  // how many slices' worth a task may use on a level before it drops
  boost: Length = Length { micros: 1_000_000 },  // the time between boosts
  switch_cost: Cost = Cost { micros: 10 },  // the time that it takes to switch tasks
  command: Command,
}

pub type Command =
  | run(workload: cli.FileOrDash, Run)    // run one table of slices, and print its figures
  | tune(workload: cli.FileOrDash, Tune)  // try many tables, and print the best one found

pub data Run {
  slices: SliceList,  // each level's slice, from the top down, as in 2ms,8ms,32ms
  trace: Bool,        // print each event before the figures
}

pub data Tune {
  levels: LevelCount = 4,                        // how many queues there are
  shortest: Length = Length { micros: 100 },     // the shortest slice to try
  longest: Length = Length { micros: 200_000 },  // the longest slice to try
  tries: AtLeastOne = 1000,                      // how many tables to try
  top: AtLeastOne = 5,                           // how many of the best tables to list
} where shortest.micros <= longest.micros, "--shortest is above --longest"

pub Options is cli.Cli {
  boost as "--boost TIME", switch_cost as "--switch-cost TIME", command as "COMMAND"
}

pub Run is cli.Cli { slices as "--slices TIMES" }
pub Tune is cli.Cli { shortest as "--shortest TIME", longest as "--longest TIME" }

pub fn Options.settings(self) -> Settings {
  Settings {
    slices_per_allowance: @allowance,
    boost_period: @boost.micros,
    switch_cost: @switch_cost.micros,
  }
}

pub fn Tune.search(self) -> Search {
  Search { levels: @levels, shortest: @shortest.micros, longest: @longest.micros, tries: @tries }
}

// These are used in place of Duration so that every time is read by `times.parse`, as a workload's
// are. std/cli would refuse a Duration that's finer than a microsecond.
pub data Length { micros: Span }
pub data Cost { micros: Time }

pub Length is Shown {
  fn text(self) -> Text { times.format(@micros) }
}

pub Length is FromText {
  misfit = "has to be a time of at least 1us, such as 250us, 1.5ms or 2s"

  fn read(text: Str) -> Length? { Length { micros: try Span.of(try times.parse(text)) } }
}

pub Cost is Shown {
  fn text(self) -> Text { times.format(@micros) }
}

pub Cost is FromText {
  misfit = "has to be a time that isn't negative, such as 0us, 10us or 1.5ms"

  fn read(text: Str) -> Cost? { Cost { micros: try times.parse(text) } }
}

pub data SliceList { slices: Slices }

pub SliceList is Shown {
  fn text(self) -> Text { report.slices_text(@slices) }
}

pub SliceList is FromText {
  misfit = "has to be 1 to 64 times of at least 1us, with commas between them"

  fn read(text: Str) -> SliceList? {
    var slices = List<Span>()
    for word in text.split(',') { slices.push((try Length.read(word)).micros) }
    SliceList { slices: try Slices.of(slices) }
  }
}

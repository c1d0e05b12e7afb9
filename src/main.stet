// mlfq: runs a workload under multilevel feedback queues, and tunes their policy.
//
// It exits with 1 for a workload that can't be run, 2 for a wrong option or a file that can't be
// read, and 3 if output was lost.
import cli
import io
import system
import ./options { Options }
import ./output
import ./policy { AllowanceTooLong, Policy }
import ./simulation
import ./timeline
import ./times { TooLong }
import ./tuner
import ./workload { BadLine, NoTasks, Workload }

// Only `execute` prints, apart from the help.
claim never uses Stdout except [execute, print_help, cli.read, cli.report]
claim before print_help(_) { not execute called }

data Unreadable { reason: io.Error }

fn load(file: cli.FileOrDash) -> Workload {
  contents = io.reader_or_stdin(file.path()).read_all() catch reason { fail Unreadable { reason } }
  workload.parse(contents)
}

fn print_help(lines: [LogLine]) {
  io.write_stdout(lines.map(line => "{line.unquoted()}\n").join(""))
}

fn print_timeline(tasks: Workload, policy: Policy) {
  io.with_stdout(add => {
    simulation.run(tasks, policy, (at, event) => add(timeline.line(tasks, at, event)))
    add("\n")
  })
}

fn execute(given: Options) {
  // `run` prints the report of the given table, under the given options.
  claim before io.write_stdout(text) {
    if given.command is :run(_, run) {
      any load(_) returned tasks {
        text
          == output.of_run(tasks, Policy {
            slices: run.slices.slices,
            pair: given.pairs()[0],
            switch_cost: given.switch_cost.micros,
          }).bytes
      }
    }
  }

  // `tune` scores tables under the given options, and ends with the same report of the winner.
  claim before io.write_stdout(text) {
    if given.command is :tune(_, tune) {
      any tuner.tune(tasks, pairs, search) returned tuning {
        (any load(_) returned loaded { loaded == tasks })
          and pairs == given.pairs()
          and search == tune.search(given.switch_cost)
          and text == output.of_tuning(tasks, tuning, tune.top).bytes
          and text.ends_with(output.of_run(tasks, tuning.ranking[0].policy))
      }
    }
  }

  // The winner's switch cost, which the stock policy is judged with too, is the given one.
  claim every tuner.tune(_, _, _) returned tuning {
    tuning.ranking[0].policy.switch_cost == given.switch_cost.micros
  }

  // Every table in that report is in whole ticks of --tick.
  claim if given.command is :tune(_, tune) {
    every tuner.tune(_, _, _) returned tuning {
      every trial in tuning.ranking { trial.is_in_ticks(tune.tick.micros) }
    }
  }

  // Nothing is printed after the report.
  claim never uses Stdout except [io.write_stdout, print_timeline]
  claim before print_timeline(_, _) { not io.write_stdout called }

  claim tuner.tune.calls.size <= 1 and load.calls.size <= 1
  claim if succeeds { io.write_stdout.calls.size == 1 }

  match given.command {
    :run(file, run) => {
      policy = Policy {
        slices: run.slices.slices,
        pair: given.pairs()[0],
        switch_cost: given.switch_cost.micros,
      }

      tasks = load(file)

      // This comes first, so that a run that fails prints nothing.
      text = output.of_run(tasks, policy)
      if run.trace { print_timeline(tasks, policy) }
      io.write_stdout(text)
    }
    :tune(file, tune) => {
      tasks = load(file)
      tuning = tuner.tune(tasks, given.pairs(), tune.search(given.switch_cost))
      io.write_stdout(output.of_tuning(tasks, tuning, tune.top))
    }
  }
}

fn complain(exit_code: u8, message: Str) -> u8 {
  io.report(exit_code, "mlfq: {system.unquoted_line(message)}")
}

fn complain_of_lost_output(reason: io.Error) -> u8 { complain(3, "output was lost: {reason}") }

fn main() -> u8 {
  // Lost output exits with 3.
  claim if print_timeline failed io.Error or io.write_stdout failed _ { result == 3 }

  // So nothing is printed through the Console, which exits with 101 if it can't write.
  claim never uses Stdout except [io.write_stdout, io.with_stdout, cli.read, cli.report]
  claim before cli.read(prints_help: prints_help) { not prints_help }
  claim before cli.report(stop) { stop.reason is not :help }

  given = cli.read<Options>("mlfq", prints_help: false) catch e {
    if e.reason is not :help { return cli.report(e) }
    print_help(e.help) catch reason { return complain_of_lost_output(reason) }
    return 0
  }

  execute(given) catch e {
    return match e {
      BadLine(line) => complain(1, "line {line.number}: {line.problem.message}")
      NoTasks(_) => complain(1, "the workload has no tasks")
      TooLong(_) => complain(1, "the run is too long for the clock, which stops at 2^60us")
      AllowanceTooLong(_) =>
        complain(2, "--allowance times a slice is too long for the clock, which stops at 2^60us")
      Unreadable(file) => complain(2, "{file.reason}")
      io.Error(reason) => complain_of_lost_output(reason)
    }
  }

  0
}

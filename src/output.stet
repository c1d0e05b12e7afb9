// What each command prints. This runs the simulations that a report needs, and has them laid out.
import ./cheating
import ./counts { Count }
import ./figures
import ./policy { Policy }
import ./run_report
import ./tune_report
import ./tuner { Tuning }
import ./warnings
import ./workload { Workload }

// Runs the workload, and describes what happened.
pub fn of_run(tasks: Workload, policy: Policy) -> Text {
  // The figures and the signs come from this very workload and policy, which is the one printed.
  claim before figures.measure(measured, under) { measured == tasks and under == policy }
  claim before cheating.watch(watched, under) { watched == tasks and under == policy }
  claim if succeeds {
    result.starts_with(run_report.summary(policy, figures.measure(tasks, policy)))
  }

  signs = cheating.watch(tasks, policy)
  run_report.text(tasks, policy, figures.measure(tasks, policy), signs)
}

// Lists the best tables, and ends with just what `run` prints for the best of all.
pub fn of_tuning(tasks: Workload, tuning: Tuning, top: Count) -> Text {
  // The first in the ranking is the one that's recommended, and the one whose figures are printed.
  claim if succeeds { result.starts_with(tune_report.headline(tuning)) }

  claim if succeeds { result.ends_with(of_run(tasks, tuning.ranking[0].policy)) }

  // The warnings are found with the signs that `run` finds under it.
  claim if succeeds {
    result.contains(
      tune_report.warnings_text(
        warnings.find(tasks, tuning, cheating.watch(tasks, tuning.ranking[0].policy))
      )
    )
  }

  // This doesn't call `of_run`, which would simulate for the signs a second time.
  best = tuning.best().policy
  signs = cheating.watch(tasks, best)
  [
    tune_report.text(tuning, top, warnings.find(tasks, tuning, signs)),
    run_report.text(tasks, best, figures.measure(tasks, best), signs),
  ].join("\n")
}

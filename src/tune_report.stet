// Lays out what `tune` prints before the winner's figures: the recommendation, the ranking and any
// warnings.
import unicode
import ./counts { Count }
import ./figures { Score }
import ./policy { Pair, Policy }
import ./run_report { queue_options_text, score_text }
import ./times
import ./tuner { Trial, Tuning }
import ./warnings { Warnings }

pub fn text(tuning: Tuning, top: Count, warned: Warnings) -> Text {
  [
    headline(tuning),
    ranking_table(tuning, top) + warnings_text(warned),
    "To get these figures again, give `mlfq run` this workload and the policy's options.\n",
  ].join("\n")
}

pub fn headline(tuning: Tuning) -> Text {
  // It's all about the first in the ranking.
  claim result
    == "Tried {tuning.ranking.size.with_noun("table", "tables")}, and recommend "
      + times.format_list(tuning.ranking[0].policy.slices)
      + (if tuning.has_several_pairs { pair_text(tuning.ranking[0].policy.pair) } else { "" })
      + ".\n"
      + lateness_notice(tuning.ranking[0].score)

  Trial { policy, score } = tuning.best()
  tables = tuning.ranking.size.with_noun("table", "tables")
  slices = times.format_list(policy.slices)
  pair = if tuning.has_several_pairs { pair_text(policy.pair) } else { "" }
  "Tried {tables}, and recommend {slices}{pair}.\n{lateness_notice(score)}"
}

fn pair_text(pair: Pair) -> Text {
  " with allowance {pair.slices_per_allowance} and boost {times.format(pair.boost_period)}"
}

// No table has less lateness than the best one, so if that misses a run, they all do.
fn lateness_notice(best: Score) -> Str {
  if best.has_misses() { "No table that was tried meets every deadline.\n" } else { "" }
}

// Lists the first `top` trials, and the textbook one.
fn ranking_table(tuning: Tuning, top: Count) -> Text {
  var headings: List<Text> = ["Rank", "Score"]
  if tuning.has_several_pairs { headings += ["Allowance", "Boost"] }

  var rows: List<List<Text>> = [headings + ["Slices"]]
  for at, trial in tuning.ranking {
    if at >= top and trial != tuning.textbook { continue }
    Policy { slices, pair, .. } = trial.policy
    var row: List<Text> = ["{at + 1}", score_text(trial.score)]
    if tuning.has_several_pairs {
      row += ["{pair.slices_per_allowance}", times.format(pair.boost_period)]
    }

    note = if trial == tuning.textbook { " (the textbook table)" } else { "" }
    rows.push(row + [times.format_list(slices) + note])
  }

  unicode.format_table(rows, List.filled(headings.size, unicode.Align.right))
}

pub fn warnings_text(warned: Warnings) -> Text {
  warning("the textbook table", warned.hidden.textbook)
    + warning("the stock policy ({queue_options_text(warned.stock_policy)})", warned.hidden.stock)
}

fn warning(judge: Str, names: [Text]) -> Text {
  if names.is_empty() { return "" }
  "\nSuspected under {judge}, but not the recommended one: {names.join(", ")}\n"
}

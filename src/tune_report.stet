// Lays out what `tune` prints before the winner's figures: the recommendation, the ranking and any
// warnings.
import unicode
import ./counts { Count }
import ./policy { Policy }
import ./run_report { queue_options_text, score_text }
import ./times
import ./tuner { Trial, Tuning }
import ./warnings { Warnings }

pub fn text(tuning: Tuning, top: Count, shows_misses: Bool, warned: Warnings) -> Text {
  [
    headline(tuning.ranking.size, tuning.ranking[0], has_several_pairs(tuning)),
    ranking_table(tuning, top, shows_misses) + warnings_text(warned),
    "To get these figures again, give `mlfq run` this workload and the policy's options.\n",
  ].join("\n")
}

pub fn headline(tries: Size, best: Trial, names_pair: Bool) -> Text {
  var choice = times.format_list(best.policy.slices)
  if names_pair {
    settings = best.policy.settings
    choice += " with allowance {settings.slices_per_allowance}"
    choice += " and boost {times.format(settings.boost_period)}"
  }

  // No table has less lateness than the best one, and any lateness is a miss.
  "Tried {tries.with_noun("table", "tables")}, and recommend {choice}.\n"
    + if best.score.lateness > 0 { "No table that was tried meets every deadline.\n" } else { "" }
}

pub fn has_several_pairs(tuning: Tuning) -> Bool {
  tuning.ranking.any(trial => trial.policy.settings != tuning.textbook.policy.settings)
}

// Lists the first `top` trials, and the textbook one.
fn ranking_table(tuning: Tuning, top: Count, shows_misses: Bool) -> Text {
  shows_pairs = has_several_pairs(tuning)
  var headings: List<Text> = ["Rank", "Score"]
  if shows_pairs { headings += ["Allowance", "Boost"] }

  var rows: List<List<Text>> = [headings + ["Slices"]]
  for at, trial in tuning.ranking {
    if at >= top and trial != tuning.textbook { continue }
    Policy { slices, settings } = trial.policy
    var row: List<Text> = ["{at + 1}", score_text(trial.score, trial.missed, shows_misses)]
    if shows_pairs {
      row += ["{settings.slices_per_allowance}", times.format(settings.boost_period)]
    }

    note = if trial == tuning.textbook { " (the textbook table)" } else { "" }
    rows.push(row + [times.format_list(slices) + note])
  }

  unicode.format_table(rows, List.filled(headings.size, unicode.Align.right))
}

pub fn warnings_text(warned: Warnings) -> Text {
  warning("the textbook table", warned.hidden.textbook)
    + warning("the stock policy ({queue_options_text(warned.stock_policy)})", warned.hidden.stock)
}

fn warning(judge: Str, names: [Text]) -> Text {
  if names.is_empty() { return "" }
  "\nSuspected under {judge}, but not the recommended one: {names.join(", ")}\n"
}

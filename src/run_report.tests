import ./model
import ./output
import ./samples { SmallPolicy, SmallWorkload }
import ./simulation { Event }

data PlainTurn { level: Int, time: Int, is_dodged: Bool = false }

// Lists a task's turns from the plain version's events, without those that a boost cut short.
fn plain_turns(events: [(Int, Event)], id: Int) -> List<PlainTurn> {
  var turns = List<PlainTurn>(), current: PlainTurn? = none
  for (_, event) in events {
    match event {
      :boosted => current = none
      :ran(task, level, _) if task == id => current = PlainTurn {
        level,
        time: (current?.time else 0) + 1,
      }
      :turn_ended(task) | :dropped(task, _) | :finished(task) if task == id => if current.take()
          is some(turn) {
        turns.push(turn)
      }
      :yielded(task, details) if task == id => if current.take() is some(turn) {
        is_late = 10 * details.turn_left <= turn.time + details.turn_left
        turns.push(PlainTurn { ..turn, is_dodged: is_late and details.wait < turn.time })
      }
      else => {}
    }
  }

  turns
}

fn are_suspicious(turns: [PlainTurn]) -> Bool {
  dodged = turns.filter(turn => turn.is_dodged)
  dodged.size >= 5 and 2 * dodged.sum(turn => turn.time) >= turns.sum(turn => turn.time)
}

fn plain_verdict(turns: [PlainTurn]) -> Text {
  var levels = List<Text>()
  for level in Set.of(turns.map(turn => turn.level)).keys().sorted() {
    if are_suspicious(turns.filter(turn => turn.level == level)) { levels.push("{level}") }
  }

  if levels.size > 1 { return "SUSPECT on levels {levels.join(", ")}" }
  if levels.size == 1 { return "SUSPECT on level {levels[0]}" }
  if are_suspicious(turns) { "SUSPECT across levels" } else { "not suspected" }
}

// Reads a task's verdict from a report. One that isn't listed under the signs isn't suspected.
fn printed_verdict(report: Str, name: Str) -> Text {
  (_, signs) = report.cut_text("Signs of cheating")
  for line in (signs else "").lines() {
    if line.starts_with("{name} ") { return line.words().list()[4..].join(" ") }
  }

  "not suspected"
}

test "every printed verdict agrees with the plain version's" (
  rivals: SmallWorkload,
  small: SmallPolicy,
) {
  policy = small.dodgeable_policy()

  // The first is near the line in its number of dodges, and the second in their share of its time.
  tasks = workload.parse(
    "short: run {each(80, 130)}us, dodge 1us\nfitted: run {policy.slices[0] - 1}us, repeat 12"
  ) + rivals.tasks()

  report = output.of_run(tasks, policy)
  events = model.events(tasks, policy)
  for id, task in tasks {
    expect printed_verdict(report, task.name) == plain_verdict(plain_turns(events, id))
  }
}

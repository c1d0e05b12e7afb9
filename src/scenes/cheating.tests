// The signs of cheating in a report, and their verdicts.
import server/scenarios { run_command }
import ../main { with_tool }

test "run exposes cheaters" with scenarios {
  input = """
    dodger: run 990us, dodge 1us
    fitted: start 1s, run 99us, wait 1us, repeat 7
    typist: start 2s, run 99us, wait 1s, repeat 7
    hog: start 9s, run 1ms
    """

  signs = """
    Signs of cheating  Yields  Late  Dodges  Verdict
    dodger                  9     9       9  SUSPECT on level 0
    fitted                  6     6       6  SUSPECT on level 0
    typist                  6     6       0  not suspected
    A late yield is in a turn's last tenth. It's a dodge if the task then waits less than it ran.
    A suspect has at least 5 dodges, in turns that took at least half of its time, on a level or overall.

    """

  with_tool(() => {
    expect run_command("run - --slices 100us --allowance 50", input: input).stdout.ends_with(signs)
    expect run_command("run - --slices 1ms,2ms --boost 20ms", input: "a: run 1s, dodge 1us").stdout
      .contains("SUSPECT on levels 0, 1\n")
  })
}

test "yields, late ones and dodges each have their own column" with scenarios {
  input = "mixed: run 5us, run 99us, wait 1s, run 99us, run 1us"
  with_tool(() => {
    output = run_command("run - --slices 100us --allowance 50", input: input).stdout
    expect output.contains("\nmixed                   3     2       1  not suspected\n")
  })
}

test "a cheater whose dodges are spread over the levels is a suspect" with scenarios {
  arguments = "run - --slices 10ms,20ms,40ms,80ms,160ms,320ms --boost 5s"
  with_tool(() => {
    output = run_command(arguments, input: "miner: run 1.2s, dodge 20us").stdout
    expect output.contains("\nminer                  16    11      11  SUSPECT across levels\n")
  })
}

test "a suspect across levels needs five dodges in all" with scenarios {
  input = "five: run 8.5ms, dodge 20us\nfour: run 4.5ms, dodge 20us\nlong: run 40ms, dodge 20us"
  signs = """
    five                    7     5       5  SUSPECT across levels
    four                    6     4       4  not suspected
    long                   19    13      13  SUSPECT on level 2

    """

  with_tool(() => {
    expect run_command("run - --slices 1ms,1ms,4ms", input: input).stdout.contains(signs)
  })
}

test "a suspect across levels needs half of all its time in dodged turns" with scenarios {
  bursts = "run 950us, run 950us, run 950us, run 150us, run 950us, run 950us"
  input = "half: {bursts}, run 4.6ms\nunder: {bursts}, run 4.601ms"
  signs = """
    half                    6     5       5  SUSPECT across levels
    under                   6     5       5  not suspected

    """

  with_tool(() => {
    expect run_command("run - --slices 1ms,1ms --allowance 3", input: input).stdout.contains(signs)
  })
}

test "a suspect on one level isn't cleared by its totals" with scenarios {
  input = "top: {"run 950us, ".repeat(5)}run 100ms"
  with_tool(() => {
    output = run_command("run - --slices 1ms,8ms --allowance 5", input: input).stdout
    expect output.contains("\ntop                     5     5       5  SUSPECT on level 0\n")
  })
}

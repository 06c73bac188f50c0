// Checks that no second of a drag through the raft, or of a meeting with a stone, takes over three
// times the work of the calm second before it. `stet eval` counts the work, so a busy machine
// doesn't matter.
import exec
import json { Json }

const most_times_calm = 3.0

// Each case gives a voyage's work so far, from a second before a trial to 8 seconds into it.
const totals_per_trial = 10

data Report is Json { lines: List<Line> }
data Line is Json { cases: List<Case>, is_complete: Bool }
data Case is Json { choices: List<Text>, work: Int }

const command: exec.Command =
  "stet eval site/src/workload.tests --cost --json --for 8m play_each_trial()"

fn main() -> u8 {
  ran = exec.run(command)
  printed = ran.output_if_ok() else {
    Console.print("A trial panicked or took far too long. To see which, run this without --json:")
    Console.print(command.words().join(" "))
    return 1
  }

  [measured] = json.decode<Report>(printed).lines else panic("there's one line")
  cases = measured.cases
  if not measured.is_complete or cases.is_empty() { panic("every case is measured") }

  var has_passed = true
  for trial in 0..cases.size / totals_per_trial {
    // The work only grows as a voyage goes on, so this puts the totals in order of time.
    totals = cases.filter(case => case.choices[0] == "{trial}").map(case => case.work).sorted()
    calm = F64(totals[1] - totals[0])
    var worst = 0.0
    for k in 2..totals_per_trial { worst = max(worst, F64(totals[k] - totals[k - 1]) / calm) }
    Console.print("Trial {trial} took up to {worst.to_fixed(2)} times the work of a calm raft.")
    has_passed = has_passed and worst <= most_times_calm
  }

  if has_passed { 0 } else { 1 }
}

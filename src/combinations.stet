// Solves every combination of valve settings, where there are few enough.
import parallel
import ./balance { Curves, Setting, all_flowing }
import ./network { Network }
import ./plan { Plan }
import ./platform { Platform }
import ./survey { lowest_steps }

// README.md promises the most oil up to this many.
const most_combinations = 5000

// For each well, the steps that it may be given.
pub type Choices = List<List<Size>>

// Shut, and each step from a well's lowest to its `highest`. Returns none if those make too many
// combinations.
pub fn every_choice(platform: Platform, highest: [Size]) -> Choices? {
  lowest = platform.wells.map(well => lowest_steps(platform, well))
  counts = List.filled_by(highest.size, well => 1 + max(highest[well] - lowest[well] + 1, 0))
  if not make_at_most(counts, most_combinations) { return none }
  List.filled_by(counts.size, well => {
    List.filled_by(counts[well], at => if at == 0 { Size(0) } else { Size(lowest[well] + at - 1) })
  })
}

// Whether wells with these numbers of choices make at most `most` combinations.
pub fn make_at_most(counts: [Int], most: Int) -> Bool {
  var product = 1
  for count in counts {
    if count > most / product { return false }
    product *= count
  }

  true
}

// Every way to make one choice for each well.
pub fn combinations(choices: Choices) -> List<List<Size>> {
  var made: List<List<Size>> = [[]]
  for own in choices {
    made = made.flat_map(start => own.map(steps => start + [steps]))
  }

  made
}

// The plan for each combination that's within the gas, and whose open wells all flow. They haven't
// been checked against the rules.
pub fn outcomes(network: Network, gas: Int, choices: Choices) -> List<Plan> {
  step = network.platform.valve_step_sm3d
  var curves = Curves()
  for well, own in choices {
    within = own.filter(steps => steps * step <= gas)
    curves.prepare(network, within.map(steps => Setting { well, steps }))
  }

  affordable = combinations(choices).filter(steps => steps.sum() * step <= gas)
  parallel
    .map(affordable, steps => all_flowing(network, curves, steps))
    .filter_map(plan => copy plan)
}

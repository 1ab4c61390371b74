// Solves every combination of valve settings, where there are few enough.
import parallel
import ./balance { Curves, Setting, all_flowing }
import ./network { Network }
import ./plan { Plan }
import ./platform { Platform, Well }
import ./survey { lowest_steps }

// README.md promises the most oil up to this many.
const most_combinations = 5000

// For each well, the steps that it may be given.
pub type Choices = List<List<Size>>

// How many combinations there are, if each well may be shut or have any step above its minimum, up
// to its `highest`.
pub spec fn combination_count(platform: Platform, highest: [Size]) -> Int {
  product(range_list(0, min(highest.size, platform.wells.size)).map(well => {
    1 + max(highest[well] - platform.wells[well].min_injection_sm3d / platform.valve_step_sm3d, 0)
  }))
}

spec fn product(counts: [Int]) -> Int {
  last = counts.last() else return 1
  product(counts[..counts.size - 1]) * last
}

spec fn is_choice(platform: Platform, well: Well, top: Int, steps: Int) -> Bool {
  steps == 0 or (steps * platform.valve_step_sm3d > well.min_injection_sm3d and steps <= top)
}

spec fn is_combination(platform: Platform, highest: [Size], steps: [Size]) -> Bool {
  steps.size == highest.size == platform.wells.size and every well, own in steps {
    is_choice(platform, platform.wells[well], highest[well], own)
  }
}

spec fn is_chosen(choices: [List<Size>], steps: [Size]) -> Bool {
  steps.size == choices.size and every well, own in steps { choices[well].has(own) }
}

// The plan that the solver gives for these steps, if they're a combination that's within the gas.
pub spec fn outcome(network: Network, gas: Int, highest: [Size], steps: List<Size>) -> Plan? {
  platform = network.platform
  if not is_combination(platform, highest, steps) { return none }
  if steps.sum() * platform.valve_step_sm3d > gas { return none }
  all_flowing(network, curves_within(network, gas, highest), steps)
}

// The plan for each combination that's within the gas, and whose open wells all flow. They haven't
// been checked against the rules. Returns none if there are too many combinations.
pub fn every_outcome(network: Network, gas: Int, highest: [Size]) -> List<Plan>? {
  proved require highest.size == network.platform.wells.size
  claim (result is none) == (combination_count(network.platform, highest) > 5000)
  claim if result is some(plans) {
    every steps: List<Size> {
      if outcome(network, gas, highest, steps) is some(plan) { plans.has(plan) }
    }
  }

  choices = try every_choice(network.platform, highest)
  curves = curves_within(network, gas, highest)
  affordable =
    combinations(choices).filter(steps => steps.sum() * network.platform.valve_step_sm3d <= gas)
  parallel
    .map(affordable, steps => all_flowing(network, curves, steps))
    .filter_map(plan => copy plan)
}

fn curves_within(network: Network, gas: Int, highest: [Size]) -> Curves {
  platform = network.platform
  var curves = Curves()
  for well, top in highest {
    own = choices_of(platform, platform.wells[well], min(top, gas / platform.valve_step_sm3d))
    curves.prepare(network, own.map(steps => Setting { well, steps }))
  }

  curves
}

// Shut, and each step from the well's lowest to `top`.
fn choices_of(platform: Platform, well: Well, top: Int) -> List<Size> {
  claim every steps: Size {
    if is_choice(platform, well, top, steps) { result.has(steps) }
  }

  var choices: List<Size> = [0]
  for steps in lowest_steps(platform, well)..top + 1 { choices.push(steps) }
  choices
}

// Each well's choices up to its `highest`. Returns none if they make too many combinations.
pub fn every_choice(platform: Platform, highest: [Size]) -> Choices? {
  proved require highest.size == platform.wells.size
  claim (result is none) == (combination_count(platform, highest) > 5000)
  claim if result is some(choices) {
    every steps: List<Size> {
      if is_combination(platform, highest, steps) { is_chosen(choices, steps) }
    }
  }

  counts = List.filled_by(highest.size, well => {
    1 + max(highest[well] - lowest_steps(platform, platform.wells[well]) + 1, 0)
  })

  if not make_at_most(counts, most_combinations) { return none }
  List.filled_by(highest.size, well => choices_of(platform, platform.wells[well], highest[well]))
}

// Whether wells with these numbers of choices make at most `most` combinations.
pub fn make_at_most(counts: [Int], most: Int) -> Bool {
  claim if most >= 1 and counts.all(count => count >= 1) { result == (product(counts) <= most) }

  var so_far = 1
  for at, count in counts {
    if count > most / so_far {
      proof product_grows(counts, at + 1)
      return false
    }

    so_far *= count
  }

  true
}

proof fn product_grows(counts: [Int], size: Int) {
  require 0 <= size <= counts.size
  claim if counts.all(count => count >= 1) { 1 <= product(counts[..size]) <= product(counts) }

  if counts.size > 0 {
    product_grows(counts[..counts.size - 1], min(size, counts.size - 1))
  }
}

// Every way to make one choice for each well.
pub fn combinations(choices: Choices) -> List<List<Size>> {
  claim every steps: List<Size> {
    if is_chosen(choices, steps) { result.has(steps) }
  }

  var made: List<List<Size>> = [[]]
  for well, own in choices {
    invariant every steps: List<Size> {
      if is_chosen(choices[..well], steps) { made.has(steps) }
    }

    longer = made.flat_map(start => own.map(steps => start + [steps]))
    prove every steps: List<Size> {
      if is_chosen(choices[..well + 1], steps) {
        is_chosen(choices[..well], steps[..well])
          and steps == steps[..well] + [steps[well]]
          and made.has(steps[..well])
          and longer.has(steps)
      }
    }

    made = longer
  }

  made
}

// Solves every combination of valve settings, where there are few enough.
import parallel
import ./balance { Curves, Setting, all_flowing }
import ./leeway { Leeway, unbound }
import ./network { Network }
import ./plan { Plan }
import ./platform { Platform, Well }
import ./survey { lowest_steps }

// README.md promises the most oil up to this many.
const most_combinations = 5000

// For each well, the steps that it may be given.
pub type Choices = List<List<Size>>

// How many of one well's choices take no turn, and how many take one.
pub data Count { staying: Int, turning: Int = 0 }

// How many combinations the leeway allows, if each well may be shut or have any step above its
// minimum, up to its `highest`.
pub spec fn combination_count(platform: Platform, highest: [Size], leeway: Leeway) -> Int {
  if highest.size != platform.wells.size { return 0 }
  ways(counts_of(platform, highest, leeway), leeway.max_turns)
}

// How many ways there are to make a choice for each well, with at most this many turns.
spec fn ways(counts: [Count], turns: Int) -> Int {
  if turns < 0 { return 0 }
  last = counts.last() else return 1
  rest = counts[..counts.size - 1]
  ways(rest, turns) * last.staying + ways(rest, turns - 1) * last.turning
}

spec fn is_choice(platform: Platform, well: Well, top: Int, steps: Int) -> Bool {
  steps == 0 or (steps * platform.valve_step_sm3d > well.min_injection_sm3d and steps <= top)
}

spec fn is_combination(platform: Platform, highest: [Size], leeway: Leeway, steps: [Size]) -> Bool {
  steps.size == highest.size == platform.wells.size
    and leeway.allows(steps)
    and every well, own in steps {
      is_choice(platform, platform.wells[well], highest[well], own)
    }
}

spec fn is_chosen(choices: [List<Size>], steps: [Size]) -> Bool {
  steps.size == choices.size and every well, own in steps { choices[well].has(own) }
}

// The plan that the solver gives for these steps, if they're a combination that's within the gas.
pub spec fn outcome(
  network: Network,
  gas: Int,
  highest: [Size],
  leeway: Leeway,
  steps: List<Size>,
) -> Plan? {
  platform = network.platform
  if not is_combination(platform, highest, leeway, steps) { return none }
  if steps.sum() * platform.valve_step_sm3d > gas { return none }
  all_flowing(network, curves_within(network, gas, highest, leeway), steps)
}

// The plan for each combination that's within the gas, and whose open wells all flow. They haven't
// been checked against the rules. Returns none if there are too many combinations.
pub fn every_outcome(network: Network, gas: Int, highest: [Size], leeway: Leeway) -> List<Plan>? {
  proved require highest.size == network.platform.wells.size
  claim (result is none) == (combination_count(network.platform, highest, leeway) > 5000)
  claim if result is some(plans) {
    every steps: List<Size> {
      if outcome(network, gas, highest, leeway, steps) is some(plan) { plans.has(plan) }
    }
  }

  choices = try every_choice(network.platform, highest, leeway)
  curves = curves_within(network, gas, highest, leeway)
  affordable = combinations(choices, leeway)
    .filter(steps => steps.sum() * network.platform.valve_step_sm3d <= gas)
  parallel
    .map(affordable, steps => all_flowing(network, curves, steps))
    .filter_map(plan => copy plan)
}

fn curves_within(network: Network, gas: Int, highest: [Size], leeway: Leeway) -> Curves {
  proved require highest.size == network.platform.wells.size

  platform = network.platform
  var curves = Curves(), settings = List<Setting>()
  for well, own in every_choice(platform, highest, leeway) else [] {
    settings.extend(own.map(steps => Setting { well, steps }))
  }

  curves.prepare(network, settings.filter(each => each.steps * platform.valve_step_sm3d <= gas))
  curves
}

// Shut, and each step from the well's lowest to `top`.
fn choices_of(platform: Platform, well: Well, top: Int) -> List<Size> {
  claim every steps: Size {
    if is_choice(platform, well, top, steps) { result.has(steps) }
  }

  var choices: List<Size> = [0]
  for steps in lowest_steps(platform, well)..top + 1 { choices.push(steps) }
  choices
}

fn counts_of(platform: Platform, highest: [Size], leeway: Leeway) -> List<Count> {
  proved require highest.size == platform.wells.size

  // The count in the promise rests on these, so they're given again in README.md's terms.
  claim result.size == highest.size and every index, well in platform.wells {
    count = result[index]
    all = 1 + max(highest[index] - well.min_injection_sm3d / platform.valve_step_sm3d, 0)
    if leeway.valves.get(index) is some(valve) {
      count.staying
          == (if is_choice(platform, well, highest[index], valve.steps_now) { 1 } else { 0 })
        and count.turning == if valve.is_held { 0 } else { all - count.staying }
    } else {
      count.staying == all and count.turning == 0
    }
  }

  List.filled_by(highest.size, well => {
    lowest = lowest_steps(platform, platform.wells[well])
    all = 1 + max(highest[well] - lowest + 1, 0)
    valve = leeway.valves.get(well) else return Count { staying: all }
    staying = if valve.steps_now == 0 or lowest <= valve.steps_now <= highest[well] { 1 } else { 0 }
    Count { staying, turning: if valve.is_held { 0 } else { all - staying } }
  })
}

// Each well's choices up to its `highest`. Returns none if they make too many combinations.
pub fn every_choice(platform: Platform, highest: [Size], leeway: Leeway = unbound) -> Choices? {
  proved require highest.size == platform.wells.size
  claim (result is none) == (combination_count(platform, highest, leeway) > 5000)
  claim if result is some(choices) {
    every steps: List<Size> {
      if is_combination(platform, highest, leeway, steps) { is_chosen(choices, steps) }
    }
  }

  counts = counts_of(platform, highest, leeway)
  if not make_at_most(counts, leeway.max_turns, most_combinations) { return none }

  // A valve that can't be turned may have millions of steps, so those aren't listed.
  spare_turns = leeway.max_turns - counts.count(count => count.staying == 0)
  if spare_turns < 0 or counts.has(Count { staying: 0 }) { return List.filled(counts.size, []) }
  List.filled_by(counts.size, well => {
    if leeway.valves.get(well) is some(valve)
        and (valve.is_held or (spare_turns == 0 and counts[well].staying > 0)) {
      [valve.steps_now]
    } else {
      choices_of(platform, platform.wells[well], highest[well])
    }
  })
}

// Whether wells with these numbers of choices make at most `most` combinations.
pub fn make_at_most(counts: [Count], max_turns: Size, most: Size) -> Bool {
  claim if are_counts(counts) { result == (ways(counts, max_turns) <= most) }

  // The ways so far with at most each number of turns, counted only until they're too many.
  too_many = most + 1
  var so_far = List.filled(max_turns + 1, 1)
  for at, count in counts {
    invariant if are_counts(counts) {
      every turns, own in so_far { 0 <= own == min(ways(counts[..at], turns), too_many) }
    }

    so_far = List.filled_by(max_turns + 1, turns => {
      staying = so_far[turns] * min(count.staying, too_many)
      turning = if turns == 0 { 0 } else { so_far[turns - 1] * min(count.turning, too_many) }
      min(staying + turning, too_many)
    })
  }

  so_far[max_turns] <= most
}

spec fn are_counts(counts: [Count]) -> Bool {
  counts.all(count => count.staying >= 0 and count.turning >= 0)
}

// Every way to make one choice for each well, with no more turns than the leeway has.
pub fn combinations(choices: Choices, leeway: Leeway = unbound) -> List<List<Size>> {
  claim every steps: List<Size> {
    if is_chosen(choices, steps) and leeway.allows(steps) { result.has(steps) }
  }

  // Turns are kept back for the later wells that need one, so that no start is a dead end.
  must_turn = List.filled_by(choices.size, well => {
    choices[well].all(steps => leeway.is_turn(well, steps))
  })

  var made: List<List<Size>> = [[]]
  for well, own in choices {
    invariant every steps: List<Size> {
      if is_chosen(choices, steps) and leeway.allows(steps) { made.has(steps[..well]) }
    }

    room = leeway.max_turns - must_turn[well + 1..].count(must => must)
    longer = made.flat_map(start => {
      left = room - leeway.turns(start)
      own
        .filter(steps => left >= if leeway.is_turn(well, steps) { 1 } else { 0 })
        .map(steps => start + [steps])
    })

    prove every steps: List<Size> {
      if is_chosen(choices, steps) and leeway.allows(steps) { longer.has(steps[..well + 1]) }
    } by {
      prove if is_chosen(choices, steps) {
        every at, must in must_turn {
          if must { leeway.is_turn(at, steps[at]) }
        }
      }

      turns_add_up(leeway, must_turn, steps, well + 1)
      prove if is_chosen(choices, steps) {
        steps[..well + 1] == steps[..well] + [steps[well]]
          and leeway.turns(steps[..well + 1])
            == leeway.turns(steps[..well]) + if leeway.is_turn(well, steps[well]) { 1 } else { 0 }
      }
    }

    made = longer
  }

  made
}

proof fn turns_add_up(leeway: Leeway, must_turn: [Bool], steps: [Size], size: Int) {
  claim if 0 <= size <= steps.size == must_turn.size and every at, must in must_turn {
    if must { leeway.is_turn(at, steps[at]) }
  } {
    leeway.turns(steps[..size]) + must_turn[size..].count(must => must) <= leeway.turns(steps)
  }

  decreases steps.size - size

  if 0 <= size < steps.size { turns_add_up(leeway, must_turn, steps, size + 1) }
}

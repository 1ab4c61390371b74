import ./balance { Curves, all_flowing }
import ./cutback { cutbacks }
import ./platform { Compressor, Well }
import ./samples { case_file, drawn_with_today, example_json, platform_of, set_today, tired_well }

fn planned(platform: Platform) -> List<Size> { best_plan(Network(platform)).steps() }

fn twins_at(steps: [Size]) -> Platform {
  set_today(platform_of([tired_well("A"), tired_well("B")]), steps)
}

test "a held valve stays, open or shut" {
  steps = Size(each(0, 3))
  var twins = twins_at([steps, 3])
  twins.wells[0].hold = true
  expect planned(twins) == [steps, 10]
}

test "the turns go to the valves that gain the most" {
  (max_turns, steps) =
    each<(Size, List<Size>)>((0, [8, 3]), (1, [8, 10]), (2, [10, 10]), (1 << 50, [10, 10]))
  expect planned(Platform { ..twins_at([8, 3]), max_turns }) == steps
}

test "of plans with the same oil, the one with the fewest turns is chosen" {
  compressors: List<Compressor> = [Compressor { name: "K", capacity_sm3d: 150_000 }]
  expect planned(Platform { ..twins_at([7, 3]), compressors }) == [7, 8]
  expect planned(Platform { ..twins_at([8, 3]), compressors }) == [8, 7]
  expect planned(set_today(platform_of([Well { ..tired_well(), water_fraction: 1 }]), [9])) == [9]
}

test "there's no plan if a valve that breaks a rule can't be turned" {
  var twins = twins_at([each(1, 11), 5])
  expect planned(Platform { ..twins, max_turns: 1 }) == [10, 5]
  expect planned(Platform { ..twins, max_turns: 0 }) fails NoPlan { .. }
  twins.wells[0].hold = true
  expect planned(twins) fails NoPlan { .. }
}

test "a cutback with nothing to cut stays empty, though turning down a held valve would add oil" {
  choked = Well { ..tired_well(), tubing_mm: 50.0, max_injection_sm3d: none, hold: true }
  compressors = ["K1", "K2"].map(name => Compressor { name, capacity_sm3d: 200_000 })
  network = Network(set_today(Platform { ..platform_of([choked]), compressors }, [20]))
  plan = best_plan(network)
  expect plan.steps() == [20]
  expect cutbacks(network, plan).map(cutback => cutback.stages.size) == [0, 0]
}

// The plan's oil, and how many valves it turns. Returns none if it turns any that it mustn't.
fn score(platform: Platform, plan: Plan) -> (Int, Int)? {
  var turns = 0
  for index, well in platform.wells {
    if well.steps_now == plan.points[index].steps { continue }
    if well.hold { return none }
    turns += 1
  }

  if turns > (platform.max_turns else turns) { none } else { (plan.oil(platform), turns) }
}

// The best score of any allowed plan, found by trying every valve at 0 to 4 steps.
fn best_score(network: Network) -> (Int, Int)? {
  platform = network.platform
  wells = platform.wells.size
  var curves = Curves(), scores = List<(Int, Int)>()
  curves.prepare(network, List.filled_by(5 * wells, at => Setting { well: at / 5, steps: at % 5 }))
  for number in 0..Int(5).pow(wells) {
    steps = List.filled_by(wells, well => Size(number / Int(5).pow(well) % 5))
    plan = all_flowing(network, curves, steps) else continue
    if score(platform, plan) is some(own) and is_allowed(network, platform.gas_capacity(), plan) {
      scores.push(own)
    }
  }

  scores.max_by(((oil, turns)) => (oil, -turns))
}

test "with few combinations, the plan is the best that trying everything finds, or there's none" {
  set_time_limit(120s)
  network = Network(drawn_with_today(u64(each(0..60)), 3))
  plan = best_plan(network) catch _ {
    expect best_score(network) is none
    return
  }

  expect score(network.platform, plan) is some(own) and own == best_score(network)
}

fn example_at(steps: [Size]) -> Platform { set_today(platform.parse(example_json), steps) }

test "with too many combinations, the turns still go to the valves that gain the most" {
  two_turns = Platform { ..example_at([20, 0, 22, 12, 0, 0, 0, 0]), max_turns: 2 }
  expect every_choice(two_turns, highest_steps(two_turns), leeway_of(two_turns)) is none

  // Trying all of them gives the same.
  expect planned(two_turns) == [20, 0, 22, 12, 0, 22, 14, 0]
}

test "with too many combinations, settings that keep the rules are kept or bettered" {
  set_time_limit(120s)
  coarse = drawn_with_today(u64(each(0..9)), 4)
  steps = planned(Platform { ..coarse, max_turns: none }) catch _ { return }
  var fine = set_today(coarse, steps.map(each => each * 50))
  fine.valve_step_sm3d /= 50
  network = Network(fine)
  today = todays_plan(network) else panic("every well has steps_now")
  plan = best_plan(network)
  expect score(fine, plan) is not none
  expect plan.oil(fine) > today.oil(fine) or plan == today
}

// What the climbs find by themselves, which is all that a large platform gets.
fn climbed_score(network: Network) -> (Int, Int)? {
  platform = network.platform
  limits = Limits {
    gas: platform.gas_capacity(),
    highest: highest_steps(platform),
    leeway: leeway_of(platform),
  }

  today = todays_plan(network) else panic("every well has steps_now")
  score(platform, try climbs_from(network, limits, today))
}

test "the climbs find a plan wherever trying everything does, and lose little oil" {
  set_time_limit(120s)
  var found = 0, possible = 0
  for seed in 0..45 {
    network = Network(drawn_with_today(u64(seed), 4))
    (climbed, best) = (climbed_score(network), best_score(network))
    expect (climbed is none) == (best is none)
    found += climbed?.0 else 0
    possible += best?.0 else 0
  }

  expect found * 1000 >= possible * 995
}

test "a plan is found where no well on a riser flows today, and there are just enough turns" {
  set_time_limit(120s)
  dead = platform.parse(case_file("dead_riser.json"))
  expect score(dead, best_plan(Network(dead))) is not none
}

test "a turn goes to the best of the valves that could have it, though their effects don't add up" {
  var crowded = Platform {
    ..example_at([5, 19, 8, 8, 8, 5, 0, 0]),
    max_turns: 2,
    water_limit_sm3d: 2179,
    compressors: [Compressor { name: "K", capacity_sm3d: 200_000 }],
  }

  crowded.wells[6].hold = true

  // Trying every combination gives the same.
  expect planned(crowded) == [11, 0, 8, 8, 8, 5, 0, 0]
}

test "with too many combinations, like wells aren't turned just to swap their settings" {
  steps: List<Size> = each([50, 51, 50, 51, 20], [20, 51, 51, 50, 50], [51, 50, 20, 50, 51])
  like = Platform {
    ..set_today(platform_of(List.filled(5, tired_well())), steps),
    valve_step_sm3d: 1000,
    compressors: [Compressor { name: "K", capacity_sm3d: 252_000 }],
  }

  expect planned(like) == steps.map(own => max(own, 50))
}

test "an open well gives way to a better one, where a held neighbor can't stand both" {
  // Trying every combination gives the same.
  expect planned(platform.parse(case_file("crowded_out.json"))) == [12, 0, 4, 0]
}

import random
import ./platform { Compressor, Platform, Well }
import ./samples {
  deep_water_platform, platform_of, random_platform, set_today, tired_well, weak_wells_platform,
}
import ./search { best_plan }
import ./today { todays_plan }

fn steps_of(plan: Plan) -> List<Size> { plan.points.map(point => point.steps) }

fn solved(platform: Platform, steps: [Size]) -> Plan {
  todays_plan(Network(set_today(platform, steps))) else panic("every well has steps_now")
}

fn stages_between(platform: Platform, from: [Size], to: [Size]) -> List<List<Size>> {
  route = route_to(Network(platform), solved(platform, from), solved(platform, to))
  route.stages.map(stage => steps_of(stage))
}

fn triplets() -> Platform { platform_of(["A", "B", "C"].map(name => tired_well(name))) }

test "there's nothing to turn if the plan is today's settings" {
  expect stages_between(triplets(), [5, 0, 7], [5, 0, 7]) == []
}

test "the turn that leaves the most oil goes first, and a tie goes to the first in the file" {
  expect stages_between(triplets(), [4, 4, 0], [6, 6, 5]) == [[4, 4, 5], [6, 4, 5], [6, 6, 5]]
}

test "a turn up waits until there's gas for it" {
  expect stages_between(triplets(), [0, 10, 10], [6, 7, 7]) == [[0, 7, 10], [0, 7, 7], [6, 7, 7]]
}

test "turns are gathered, those that go down first, only until the rules are kept" {
  described = Platform {
    ..platform_of(["A", "B", "C", "D"].map(name => tired_well(name))),
    compressors: [Compressor { name: "K", capacity_sm3d: 240_000 }],
  }

  expect stages_between(described, [0, 10, 10, 10], [6, 6, 6, 6])
    == [[0, 6, 6, 10], [0, 6, 6, 6], [6, 6, 6, 6]]
}

test "a valve below its range is turned up in the same stage as the turns down" {
  expect stages_between(triplets(), [1, 10, 10], [6, 7, 7]) == [[6, 7, 7]]
  expect stages_between(triplets(), [1, 0, 11], [6, 7, 7]) == [[6, 0, 7], [6, 7, 7]]
}

// Returns none if these steps break a rule.
fn oil_at(platform: Platform, steps: [Size]) -> Int? {
  plan = solved(platform, steps)
  if is_allowed(Network(platform), platform.gas_capacity(), plan) {
    plan.oil(platform)
  } else {
    none
  }
}

// The next stage, in the ticket's words.
fn plain_next(platform: Platform, now: [Size], planned: [Size]) -> List<Size> {
  var best = List<Size>(), most = -1
  for well, steps in planned {
    var alone = copy now
    alone[well] = steps
    if steps != now[well] and oil_at(platform, alone) is some(oil) and oil > most {
      (best, most) = (alone, oil)
    }
  }

  if most >= 0 { return best }
  var together = copy now
  for goes_down in [true, false] {
    for well, steps in planned {
      if steps == now[well] or (steps < now[well]) != goes_down { continue }
      together[well] = steps
      if oil_at(platform, together) is not none { return together }
    }
  }

  panic("the plan keeps the rules")
}

test "on drawn platforms, from any settings, the order is the one that the ticket describes" {
  set_time_limit(120s)
  seed = u64(each(0..12))
  drawn =
    each(random_platform(seed, 5, 4), deep_water_platform(seed, 4), weak_wells_platform(seed, 4))
  planned = steps_of(best_plan(Network(drawn)))
  var rng = random.new(seed), now = planned.map(_ => Size(rng.between(0, 5)))
  for stage in stages_between(drawn, copy now, planned) {
    expect stage == plain_next(drawn, now, planned)
    now = stage
  }

  expect now == planned
}

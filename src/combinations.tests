import random
import ./leeway { leeway_of }
import ./platform { Well }
import ./samples { platform_of, set_today, tired_well }

test "a well's choices are shut, and each step above its minimum" {
  platform = platform_of([tired_well(), Well { ..tired_well(), min_injection_sm3d: 20_000 }])
  expect every_choice(platform, [4, 4]) == [[0, 2, 3, 4], [0, 3, 4]]
  expect every_choice(platform, [0, 2]) == [[0], [0]]
}

test "5,000 combinations are few enough, and 5,001 aren't" {
  platform = platform_of([tired_well(), tired_well()])
  expect every_choice(platform, [50, 100]) is some(choices) and combinations(choices).size == 5000
  expect every_choice(platform, [3, 1667]) is none
}

test "the count doesn't overflow with many wells or fine valves" {
  expect every_choice(platform_of(List.filled(100, tired_well())), List.filled(100, 1 << 40))
    is none
}

test "a combination has one choice for each well" {
  expect combinations([]) == [[]]
  expect combinations([[0, 2], [0], [0, 5]]) == [[0, 0, 0], [0, 0, 5], [2, 0, 0], [2, 0, 5]]
}

fn listed(platform: Platform, highest: [Size]) -> List<List<Size>>? {
  leeway = leeway_of(platform)
  combinations(try every_choice(platform, highest, leeway), leeway)
}

test "just the combinations that respect the holds and max_turns are counted and listed" {
  var rng = random.new(u64(each(0..200)))
  var drawn = platform_of(List.filled(4, tired_well()))
  for edit well in drawn.wells {
    well.steps_now = rng.between(0, 5)
    well.hold = rng.chance(0.2)
  }

  drawn.max_turns = if rng.chance(0.2) { none } else { rng.between(0, 5) }
  highest = drawn.wells.map(_ => Size(rng.between(1, 5)))
  expected = combinations(every_choice(drawn, highest) else panic("there are few"))
    .filter(steps => {
      turned = [0, 1, 2, 3].filter(well => drawn.wells[well].steps_now != steps[well])
      turned.size <= (drawn.max_turns else 4) and not turned.any(well => drawn.wells[well].hold)
    })

  expect listed(drawn, highest) == expected
  leeway = leeway_of(drawn)
  most = max(expected.size + each(-1, 0), 0)
  expect make_at_most(counts_of(drawn, highest, leeway), leeway.max_turns, most)
    == (expected.size <= most)
}

test "with one turn, the wells' choices add up to the limit, and don't multiply" {
  twins = Platform { ..set_today(platform_of([tired_well(), tired_well()]), [2, 0]), max_turns: 1 }
  expect listed(twins, [2500, 2501])?.size == 5000
  expect listed(twins, [2501, 2501]) is none
}

test "valves that can't be turned cost nothing to list, however many and however fine" {
  var highest = List.filled(100, Size(1 << 40))
  var many = set_today(platform_of(List.filled(100, tired_well())), List.filled(100, 5))
  expect listed(Platform { ..many, max_turns: 0 }, highest) == [List.filled(100, Size(5))]

  // These are below their minimum, so they use up the turns.
  for well in 94..100 { many.wells[well].steps_now = 1 }
  highest[94..].fill(2)
  expect listed(Platform { ..many, max_turns: 6 }, highest)?.size == 64
  expect listed(Platform { ..many, max_turns: 5 }, highest)?.size == 0

  many.wells[99].hold = true
  expect listed(many, highest)?.size == 0
}

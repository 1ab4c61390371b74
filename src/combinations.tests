import ./platform { Well }
import ./samples { platform_of, tired_well }

test "a well's choices are shut, and each step above its minimum" {
  platform = platform_of([tired_well(), Well { ..tired_well(), min_injection_sm3d: 20_000 }])
  expect every_choice(platform, [4, 4]) == [[0, 2, 3, 4], [0, 3, 4]]
  expect every_choice(platform, [0, 2]) == [[0], [0]]
}

test "5,000 combinations are few enough, and 5,001 aren't" {
  platform = platform_of([tired_well(), tired_well()])
  expect every_choice(platform, [50, 100]) is some(choices) and combinations(choices).size == 5000
  expect every_choice(platform, [3, 1667]) is none
}

test "the count doesn't overflow with many wells or fine valves" {
  expect every_choice(platform_of(List.filled(100, tired_well())), List.filled(100, 1 << 40))
    is none
}

test combinations {
  []                    => [[]]
  [[0, 2], [0], [0, 5]] => [[0, 0, 0], [0, 0, 5], [2, 0, 0], [2, 0, 5]]
}

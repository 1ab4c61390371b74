fn settings(steps: [Size]) -> List<Setting> { steps.map(each => Setting { well: 0, steps: each }) }

test "each well gets as many settings as the budget allows, from its first to its last" {
  live: List<List<Setting>> = [settings([2, 3, 4, 5, 6]), settings([7])]
  expect few_choices(live, 5) is none
  expect few_choices(live, 6) == [[0, 2, 6], [0, 7]]
  expect few_choices(live, 9) == [[0, 2, 4, 6], [0, 7]]
  expect few_choices(live, 1000) == [[0, 2, 3, 4, 5, 6], [0, 7]]
}

test "a combination with too much gas is turned down, one well at a time, to just fit" {
  choices: Choices = [[0, 2, 8], [0, 6, 8], [0, 1, 8]]
  expect within_room(choices, [8, 8, 0], 16) == [[8, 8, 0]]
  expect within_room(choices, [8, 8, 0], 14) == [[6, 8, 0], [8, 6, 0]]
  expect within_room(choices, [8, 8, 0], 13) == [[5, 8, 0]]
  expect within_room(choices, [8, 8, 0], 9) == []
}

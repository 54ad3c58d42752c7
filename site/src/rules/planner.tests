import ./helpers { three_tempers }

test "there's a picture for every second of the cycle and every gap" {
  expect possible_pictures(three_tempers()).size == 12 * 4
}

test "a plan is as short as it can be" {
  choices = possible_pictures(three_tempers())
  expect shortest_plan(choices, [])?.size == 0
  expect shortest_plan(choices, [:well(0), :well(1), :well(2)])?.size == 1
}

test "there's no plan to make a dog smile who never does" {
  expect shortest_plan(possible_pictures(three_tempers()), [:together(0, 1)]) is none
}

expect wait_for(Press { second: 41, gap: 0 }, 50) == 36 + 3

const one_swing: Stillness = Stillness { swings: 1, max_spread: 10 }

test "the reading comes from the first whole swing that's small enough" {
  samples = [900, 500, 300, 500, 504, 500, 496, 500, 501, 500, 499, 500]
  expect settle(samples, one_swing) == Reading { value: 500, uncertainty: 6 }
  expect settle(samples, Stillness { swings: 1, max_spread: 2 })
    == Reading { value: 500, uncertainty: 3 }
}

test "a pan that pauses as it turns hasn't settled" {
  expect settle([600, 600, 400, 400, 600, 600, 400, 400], one_swing) is none
}

test "less than a swing gives no reading" {
  expect settle([], one_swing) is none
  expect settle([500, 500, 500], one_swing) is none
}

test "half a step rounds up as often as down" {
  expect reading_between(500, 501).value == 500
  expect reading_between(501, 502).value == 502
}

import ./samples { round_stone }

type PanWeight = Int where 200 <= it <= 800_000  // From the lightest stone to two of the heaviest.

// One stone of this weight, or two if it's too much for one.
fn load_of(weight: Weight) -> Load {
  weights: List<Weight> = if weight <= 400_000 {
    [weight]
  } else {
    [weight / 2, weight - weight / 2]
  }

  Load { stones: weights.map(round_stone), noise_seed: 0 }
}

test "the truth is within a reading's uncertainty" (weight: PanWeight, pass: Pass, seed: Int) {
  var rng = random.new(seed)
  measured = measure(load_of(weight), pass, edit rng) else return
  expect (measured.weight.value - weight).abs() <= measured.weight.uncertainty
  expect (measured.color.value - 400).abs() <= measured.color.uncertainty
  expect measured.weight.uncertainty <= if pass is :quick { 17 } else { 5 }
}

test "the balance nearly always settles, and its errors cancel out" {
  (weight, pass) = (each(200, 800_000), each(Pass.all))
  var rng = random.new(1), errors = List<Weight>()
  for _ in 0..2_000 {
    if measure(load_of(weight), pass, edit rng) is some(measured) {
      errors.push(measured.weight.value - weight)
    }
  }

  expect 1_920 <= errors.size < 2_000
  expect errors.sum().abs() < 400
}

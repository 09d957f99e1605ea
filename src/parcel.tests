import ./samples { measured, standard }

// A parcel whose label says two stones and two carats, with stones of these weights in its trays.
fn parcel_with(weights: [Weight]) -> Parcel {
  var parcel = Parcel("P1", Tally { stones: 2, weight: 2 * carat }, standard())
  for weight in weights {
    _ = parcel.add_stone(Inspected { measured: measured(weight, 100), was_remeasured: false })
  }

  parcel
}

fn sorted_parcel(weights: [Weight]) -> Parcel {
  var parcel = parcel_with(weights)
  parcel.finish_sorting()
  parcel
}

test "each stone lands in its grade's tray, or in the one for review" {
  parcel = parcel_with([3_000, 5_001, 7_000, 8_000])
  expect parcel.trays.map(tray => (tray.stones, tray.weight))
    == [(1, 3_000), (2, 15_000), (0, 0), (1, 5_001)]
  expect List.filled_by(4, tray => parcel.tray_name(tray)) == ["small", "white", "tinted", "review"]
  expect parcel.difference() == Tally { stones: 2, weight: 3_001 }
}

test "the weight may be off by the tolerance, either way, and no more" {
  expect sorted_parcel([carat, carat + 120]).status() is :reconciled
  expect sorted_parcel([carat, carat - 120]).status() is :reconciled
  expect sorted_parcel([carat, carat + 121]).status() is :held
  expect sorted_parcel([carat, carat - 121]).status() is :held
}

test "the right weight doesn't make up for a wrong count" {
  expect sorted_parcel([2 * carat]).status() is :held
  expect sorted_parcel([carat, carat / 2, carat / 2]).status() is :held
}

test "trays that match the label mean nothing while stones are still coming" {
  expect parcel_with([carat, carat]).status() is :sorting
}

expect [1, 100, 10_000, 100_000].map(tolerance_for) == [120, 300, 2_100, 6_420]

fn sign_off_for(parcel: Parcel) -> SignOff {
  SignOff { supervisor: "neo", difference: parcel.difference(), reason: "why", at: Moment.epoch() }
}

test "only a held parcel can be signed for, and only once" {
  var unfinished = parcel_with([carat])
  var whole = sorted_parcel([carat, carat])
  var short = sorted_parcel([carat])
  expect unfinished.sign(sign_off_for(unfinished)) fails :sorting
  expect whole.sign(sign_off_for(whole)) fails :cleared
  short.sign(sign_off_for(short))
  expect short.sign(sign_off_for(short)) fails :cleared
}

test "each set exercise has its own loss" (seed: Int) {
  expect draw(:single_trip, seed).loss() == 480
  expect draw(:runback, seed).loss() == 610
  expect draw(:short_notice, seed).loss() == 540
}

test "an unannounced loss has one tripped unit, and the reserves can cover it" (seed: Int) {
  incident = draw(:unannounced, seed)
  expect incident.meters.count(meter => meter.after == 0) == 1
  expect 420 <= incident.loss() <= Reserve.all.sum(reserve => reserve.limit)
}

test "a misheard amount is always too low, and never nothing" {
  expect mishearings(160) == [116, 106, 60, 150]
  for reserve in Reserve.all {
    expect mishearings(reserve.limit).all(amount => 0 < amount < reserve.limit)
  }
}

test "about one first readback in four is wrong" {
  var slips = 0
  for seed in 0..200 { slips += draw(:single_trip, seed).slips.size }

  // That's of 1,200 readbacks.
  expect 250 < slips < 350
}

import ./rehearsal { begin, order, run }

test "the power decides whether a recovery was in time, however late it's declared" {
  (hesitation, expected) = each((300, Outcome.in_time), (301, Outcome.late))
  var drill = begin(:single_trip)
  drill.act(:confirm_loss(480))
  run(edit drill, hesitation)
  for reserve in [Reserve.aldermoor, :brackwater, :corran] { order(edit drill, reserve) }
  run(edit drill, 2000)
  drill.act(:declare)
  expect outcome(drill) == expected
  expect findings(drill).all(finding => finding.is_good) == (expected == :in_time)
}

test "each kind of mistake gets a finding" {
  var drill = begin(:single_trip, slips: [(:aldermoor, 116), (:corran, 104)])
  drill.act(:confirm_loss(48))
  drill.act(:confirm_loss(480))
  for (reserve, delay) in [(Reserve.corran, 40), (Reserve.brackwater, 1160)] {
    drill.act(:call(reserve))
    run(edit drill, delay)
    drill.act(:correct_readback)
    run(edit drill, 40)
    drill.act(:confirm_readback)
  }

  order(edit drill, :aldermoor)
  drill.act(:abandon)
  expect outcome(drill) == :ended and catches(drill) == (1, 2)
  expect summary(drill) == "At 2:13.0, 325 MW of the 480 MW loss was still uncovered."
  expect findings(drill).map(finding => finding.text) == [
    "You misread the loss as 48 MW.",
    "You caught Corran reading back 104 MW for 140.",
    "You made Brackwater repeat a readback that was right.",
    "You missed Aldermoor reading back 116 MW for 160.",
    "You called Brackwater in time, but confirmed too late for it to deliver in full.",
    "You called Aldermoor 98.0 s after its last call.",
    "Prompt calls to Aldermoor, Brackwater and Corran would have met the deadline for $15,600.",
  ]
}

import ./rehearsal { begin, order_unchecked_in_5s, run }

test "each tick goes to what she was doing at the time" {
  var drill = begin(:single_trip, slips: [(:aldermoor, 116)])
  run(edit drill, 70)
  drill.act(:confirm_loss(480))
  run(edit drill, 30)
  drill.act(:call(:aldermoor))
  run(edit drill, 65)
  drill.act(:correct_readback)
  run(edit drill, 45)
  drill.act(:confirm_readback)
  order_unchecked_in_5s(edit drill, [:brackwater, :corran])

  // Aldermoor is the last to reach its limit, at 160 seconds.
  run(edit drill, 1310)
  expect drill.journal.time_of(:covered) == 1600
  spent = Activity.all.map(activity => drill.journal.spent_on(activity))
  expect spent == [70, 30, 120, 50, 40, 1290, 20]
}

test "only an uncalled reserve is noted as expired, and a missed deadline is noted once" {
  var drill = begin(:short_notice)
  drill.act(:confirm_loss(540))
  run(edit drill, 250)
  drill.act(:call(:corran))
  run(edit drill, 2000)
  expect drill.journal.entries.map(entry => (entry.at, entry.event)) == [
    (0, :loss_confirmed(540)),
    (50, :expired(:brackwater)),
    (250, :called(:corran)),
    (290, :read_back(:corran, 140)),
    (550, :expired(:dunmere)),
    (850, :expired(:eastgate)),
    (1200, :expired(:fennick)),
    (1400, :deadline_missed),
  ]
}

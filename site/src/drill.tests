import ./rehearsal { begin, order_unchecked_in_5s, run }

test "nobody can be called until the right loss is confirmed" {
  var drill = begin(:runback)
  drill.act(:confirm_loss(420))
  expect not drill.allows(:call(:corran))
  drill.act(:confirm_loss(610))
  expect drill.allows(:call(:corran))
}

test "a plant that's left on the line gives nothing, and blocks other calls" {
  var drill = begin(:single_trip)
  drill.act(:confirm_loss(480))
  drill.act(:call(:fennick))
  run(edit drill, 39)
  expect not drill.allows(:confirm_readback)
  run(edit drill, 1)
  expect drill.allows(:confirm_readback)
  run(edit drill, 600)
  expect drill.delivered(drill.now) == 0 and not drill.allows(:call(:corran))

  drill.act(:confirm_readback)
  run(edit drill, 10)
  expect drill.delivered(drill.now) == 260
  expect drill.allows(:call(:corran)) and not drill.allows(:call(:fennick))
}

test "a wrong amount is delivered unless it's corrected" (is_corrected: Bool) {
  var drill = begin(:single_trip, slips: [(:dunmere, 115)])
  drill.act(:confirm_loss(480))
  drill.act(:call(:dunmere))
  run(edit drill, 40)
  if is_corrected { drill.act(:correct_readback) }
  expect drill.has_readback() == not is_corrected
  run(edit drill, 40)
  drill.act(:confirm_readback)

  // Either way, the start delay runs from the first call.
  expect drill.delivered(560) == 50
  expect drill.delivered(1800) == if is_corrected { 1500 } else { 1150 }
}

test "only a plant that's still wrong can be called back, and only on a free, running line" {
  var drill = begin(:single_trip, slips: [(:fennick, 30)])
  drill.act(:confirm_loss(480))
  order_unchecked_in_5s(edit drill, [:fennick])
  drill.act(:call(:corran))
  expect not drill.allows(:call(:fennick))
  run(edit drill, 400)
  drill.act(:confirm_readback)
  drill.act(:pause)
  expect not drill.allows(:call(:fennick))
  drill.act(:resume)
  expect drill.allows(:call(:fennick)) and not drill.allows(:call(:corran))
  order_unchecked_in_5s(edit drill, [:fennick])
  expect not drill.allows(:call(:fennick))
}

test "a call back can be corrected like any other, and changes nothing until it's confirmed" {
  var drill = begin(:single_trip, slips: [(:fennick, 30)])
  drill.act(:confirm_loss(480))
  order_unchecked_in_5s(edit drill, [:fennick])
  drill.act(:call(:fennick))
  run(edit drill, 40)
  drill.act(:correct_readback)
  run(edit drill, 410)
  expect drill.delivered(9000) == 300 and drill.journal.spent_on(:repeating) == 80
  drill.act(:confirm_readback)
  expect [500, 501, 9000].map(at => drill.delivered(at)) == [300, 326, 1300]
}

test "recovery can be declared from the very tick that the loss is covered" {
  var drill = begin(:single_trip)
  run(edit drill, 300)
  drill.act(:confirm_loss(480))
  order_unchecked_in_5s(edit drill, [:aldermoor, :brackwater, :corran])
  run(edit drill, 1349)
  drill.act(:declare)
  expect not drill.is_closed()

  drill.tick()
  drill.act(:pause)
  drill.act(:declare)
  expect drill.now == 1800 and drill.stage == :declared
}

test "a pause holds a readback that's on its way" {
  var drill = begin(:single_trip)
  drill.act(:confirm_loss(480))
  drill.act(:call(:corran))
  drill.act(:pause)
  run(edit drill, 100)
  drill.act(:resume)
  expect drill.now == 0 and not drill.has_readback()
}

test "a plant that's left on the line fails to start only as it's confirmed" {
  failure = Failure { reserve: :fennick, amount: 0 }
  var drill = begin(:single_trip, failure: failure)
  drill.act(:confirm_loss(480))
  drill.act(:call(:fennick))
  run(edit drill, 400)
  expect drill.failure() is none
  drill.act(:confirm_readback)
  expect drill.failure() == failure and drill.journal.time_of(:failed(failure)) == 400
}

test "the part of a step that a failure cuts off doesn't cover the loss" {
  var drill =
    begin(:single_trip, slips: [(:corran, 119)], failure: Failure { reserve: :fennick, amount: 40 })
  drill.act(:confirm_loss(480))
  order_unchecked_in_5s(edit drill, [:corran, :dunmere, :eastgate])
  run(edit drill, 1200)
  order_unchecked_in_5s(edit drill, [:fennick])

  // The others give 439 MW, and Fennick's sixteenth step would have taken it to 41.6.
  run(edit drill, 200)
  expect drill.delivered(drill.now) == 4790 and drill.journal.time_of(:covered) is none
}

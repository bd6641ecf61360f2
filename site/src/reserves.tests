test "the last calls for a deadline of three minutes" {
  expect Reserve.all.map(reserve => reserve.last_call(1800)) == [300, 450, 650, 950, 1250, 1600]
}

test "a plant waits out its delay, ramps and levels off" {
  order = Order { reserve: :dunmere, called_at: 100, confirmed_at: 160, amount: 150 }
  expect [650, 651, 750, 950, 9000].map(at => order.output(at)) == [0, 5, 500, 1500, 1500]
  expect order.levels_at() == 950
}

test "a late confirmation holds the ramp back" {
  order = Order { reserve: :fennick, called_at: 0, confirmed_at: 400, amount: 130 }
  expect [399, 400, 401, 450].map(at => order.output(at)) == [0, 0, 26, 1300]
}

test "a plant stops at the amount that was confirmed, or else at its limit" {
  order = Reserve.fennick.order_at(0)
  expect Order { ..order, amount: 113 }.output(9000) == 1130
  expect Order { ..order, amount: 113 }.levels_at() == 194
  expect Order { ..order, amount: 310 }.output(9000) == 1300
}

const misheard = Order { reserve: :aldermoor, called_at: 50, confirmed_at: 90, amount: 106 }

test "a plant that's put right before it levels off ramps as if nothing was wrong" {
  order = Order { ..misheard, put_right_at: each(130, 750, 1000, 1280) }
  expect [750, 751, 1281, 1549, 9000].map(at => order.output(at)) == [0, 2, 1062, 1598, 1600]
  expect order.bends() == [750, 1550]
}

test "a plant that's put right later climbs on from the wrong amount" {
  order = Order { ..misheard, put_right_at: 1500 }
  expect [1280, 1500, 1501, 1550, 9000].map(at => order.output(at))
    == [1060, 1060, 1062, 1160, 1600]
  expect order.bends() == [750, 1280, 1500, 1770]
}

test "a plant fails as it gets to its stuck amount, and its last step stops short there" {
  order = Order { reserve: :brackwater, called_at: 90, confirmed_at: 130, amount: 180 }
  expect order.fails_at(0) == 840 and order.fails_at(100) == 1174
  expect Order { ..order, confirmed_at: 1000 }.fails_at(0) == 1000

  stuck = Order { ..order, stuck_amount: 100 }
  expect [840, 1173, 1174, 9000].map(at => stuck.output(at)) == [0, 999, 1000, 1000]
  expect stuck.bends() == [840, 1174]
}

test "a plant that's misheard at or below its stuck amount fails only after a call back" {
  low = Order { ..misheard, amount: 60 }
  expect low.fails_at(50) == 1000 and low.fails_at(60) is none and low.fails_at(70) is none

  put_right = Order { ..low, put_right_at: 1500 }
  expect put_right.fails_at(60) == 1500 and put_right.fails_at(70) == 1550
  expect Order { ..low, put_right_at: 130 }.fails_at(60) == 1050
  expect Order { ..put_right, stuck_amount: 70 }.bends() == [750, 1050, 1500, 1550]
}

test "a call back adds nothing to a plant that has failed" {
  stuck = Order { ..misheard, stuck_amount: 60 }
  late = Order { ..stuck, put_right_at: 1500 }
  expect not stuck.is_misheard() and late.output(9000) == 600 and late.bends() == [750, 1050]
}

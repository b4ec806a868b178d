const limits = Limits { rest: 10, window: 1000, allowance: 250 }

test "a pulse is refused until the rest is over" {
  var coil = Coil(limits)
  expect coil.fire(0, 100) == 100
  expect coil.fire(109, 100) is none
  expect coil.fire(110, 100) == 100
}

test "the allowance narrows a pulse, then refuses them until the first leaves the window" {
  var coil = Coil(limits)
  expect coil.fire(0, 100) == 100 and coil.fire(200, 100) == 100
  expect coil.fire(400, 100) == 50
  expect coil.fire(999, 100) is none
  expect coil.fire(1000, 120) == 100
}

test "the window slides, and doesn't start afresh on a boundary" {
  var coil = Coil(limits)
  expect coil.fire(700, 250) == 250
  expect coil.fire(1000, 1) is none and coil.fire(1699, 1) is none
  expect coil.fire(1700, 250) == 250
}

test "there's room to remember the densest pulses that the limits allow" {
  rest = each(0, 1, 2, 6)
  allowance = each(1, 5, 100)
  var coil = Coil(Limits { rest, window: 20, allowance }), fired = 0
  for start in 0..20 { fired += coil.fire(start, 1) else 0 }
  for start in 20..100 { _ = coil.fire(start, 1) }
  expect fired == min(allowance, 19 / (rest + 1) + 1)
}

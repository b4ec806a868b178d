const limits = Limits { rest: 10, window: 1000, allowance: 250 }

test "a pulse is refused until the rest is over" {
  var coil = Coil(limits, 3)
  expect coil.fire(0, 100) == 100
  expect coil.fire(109, 100) is none
  expect coil.fire(110, 100) == 100
}

test "the allowance narrows a pulse, then refuses them until the first leaves the window" {
  var coil = Coil(limits, 3)
  expect coil.fire(0, 100) == 100 and coil.fire(200, 100) == 100
  expect coil.fire(400, 100) == 50
  expect coil.fire(999, 100) is none
  expect coil.fire(1000, 120) == 100
}

test "the window slides, and doesn't start afresh on a boundary" {
  var coil = Coil(limits, 3)
  expect coil.fire(700, 250) == 250
  expect coil.fire(1000, 1) is none and coil.fire(1699, 1) is none
  expect coil.fire(1700, 250) == 250
}

test "a pulse is refused if it's too wide, unless the allowance narrows it enough" {
  var coil = Coil(limits, 3)
  expect coil.fire(0, 200, widest: 199) is none and coil.fire(0, 200, widest: 200) == 200
  expect coil.fire(400, 100, widest: 49) is none and coil.fire(400, 100, widest: 50) == 50
}

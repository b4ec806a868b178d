const limits = Limits { rest: 10, window: 1000, allowance: 250 }

fn Coil.spare_heat_at(edit self, now: Int) -> Size {
  @cool_until(now)
  @spare_heat()
}

fn coil_after(pulses: [(Int, Width)]) -> Coil {
  var coil = Coil(limits, 3)
  for (start, width) in pulses {
    expect coil.spare_heat_at(start) >= width
    coil.fire(width)
  }

  coil
}

test "a coil is ready as soon as a pulse's rest is over" {
  expect coil_after([(0, 100)]).ready == 110
  expect coil_after([(0, 100), (110, 100)]).ready == 220
}

test "the allowance has room for part of a pulse, then none until the first leaves the window" {
  var coil = coil_after([(0, 100), (200, 100)])
  expect coil.spare_heat_at(400) == 50
  coil.fire(50)
  expect coil.spare_heat_at(999) == 0 and coil.spare_heat_at(1000) == 100
}

test "the window slides, and doesn't start afresh on a boundary" {
  var coil = coil_after([(700, 250)])
  expect coil.spare_heat_at(1000) == 0 and coil.spare_heat_at(1699) == 0
  expect coil.spare_heat_at(1700) == 250
}

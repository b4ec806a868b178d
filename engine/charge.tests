const supply = Supply { reserve: 1000, recharge: 100 }

test "pulses have full strength until the reserve is half empty, and then sag" {
  var charge = Charge(supply)
  expect List.filled_by(5, _ => charge.draw(:melody, 250)) == [1000, 1000, 1000, 500, 250]
}

test "a pulse that's larger than the reserve gets only what's there" {
  var charge = Charge(supply)
  expect charge.draw(:melody, 4000) == 250 and charge.draw(:melody, 1) == 0
}

test "accompaniment isn't recharged until the melody's reserve is full" {
  var charge = Charge(supply)
  expect charge.draw(:accompaniment, 1000) == 1000 and charge.draw(:melody, 100) == 1000
  charge.wait(1000)
  expect charge.melody == 1_000_000 and charge.accompaniment == 0
  charge.wait(1000)
  expect charge.draw(:accompaniment, 10) == 200
}

test "accompaniment sags with the melody, and pays only for what it gets" {
  var charge = Charge(supply)
  expect charge.draw(:melody, 800) == 1000 and charge.draw(:accompaniment, 100) == 400
  expect charge.melody == 200_000 and charge.accompaniment == 960_000
}

test "the longest silence fills the fastest supply, and no more" {
  fast = Supply { reserve: 60_000_000, recharge: 60_000_000 }
  var charge = Charge(fast)
  _ = charge.draw(:accompaniment, 10_000)
  charge.wait(1 << 46)
  expect charge == Charge(fast)
}

fn apple_after(tilt: F64, seconds: Int) -> Bit {
  var apple = Bit { kind: :apple, x: -400.0, y: -5.0, life: 14.0 }
  for _ in 0..50 * seconds { apple.advance(tilt, 0.02) }
  apple
}

test "an apple lies still at the tilt that a harvest survives, and rolls at any more" {
  expect apple_after(6.0, 2).x == -400.0
  expect apple_after(7.0, 2).x > -300.0
}

test "a hard burn rolls an apple down the street and into the pond" {
  apple = apple_after(20.0, 4)
  expect pond.near_bank < apple.x < pond.far_bank and apple.life < 0.0
}

test "spills don't pile up for ever" {
  var tumble = Tumble()
  for _ in 0..100 { tumble.throw(:plate, 9, (0.0, -200.0), 100.0) }
  expect tumble.bits.size == most_bits
  for _ in 0..100 { tumble.advance(0.0, 0.05) }
  expect tumble.bits.size <= windfalls
}

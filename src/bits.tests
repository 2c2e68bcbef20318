test "bytes give their bits from the highest down, and then run out" {
  var bits = ByteBits([0b1011_0000, 0b0000_0001]), drawn = ""
  for _ in 0..16 {
    drawn.add(if bits.next_bit() { "1" } else { "0" })
  }

  expect drawn == "1011000000000001"
  expect bits.next_bit() fails OutOfBits {}
  expect bits.used == 16
}

test "a generator gives about as many ones as zeros" {
  var rng = random.new(1), ones = 0
  for _ in 0..10_000 {
    if rng.next_bit() { ones += 1 }
  }

  expect 4800 <= ones <= 5200
}

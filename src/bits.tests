test "bytes give their bits from the highest down, and then run out" {
  var bits = ByteBits([0b1011_0000, 0b0000_0001]), drawn = ""
  for _ in 0..16 {
    drawn.add(if bits.next_bit() { "1" } else { "0" })
  }

  expect drawn == "1011000000000001"
  expect bits.next_bit() fails OutOfBits {}
  expect bits.used == 16
}

test "a generator gives about as many ones as zeros" {
  var rng = random.new(1), ones = 0
  for _ in 0..10_000 {
    if rng.next_bit() { ones += 1 }
  }

  expect 4800 <= ones <= 5200
}

test "a generator's bit says which half its next number is in" (seed: Int) {
  var rng = random.new(seed), twin = random.new(seed)
  for _ in 0..1000 { expect rng.next_bit() == (twin.next() > u64.max_value() / 2) }
}

test "each run of four bits from a generator is as common as any other" {
  var rng = random.new(1), counts = List.filled(16, 0)
  for _ in 0..320_000 {
    var run = 0
    for _ in 0..4 {
      run = 2 * run + if rng.next_bit() { 1 } else { 0 }
    }

    counts[run] += 1
  }

  // The limit is 4.4 standard deviations. With 49% ones, 0000 would be off by 12.
  expect counts.all(count => (count - 20_000).abs() <= 600)
}

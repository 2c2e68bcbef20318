import ./bits { ByteBits }

fn coins_of(chances: [Int], scale: Int) -> Coins {
  var coins = Coins(Integer.from_int(scale))
  for chance in chances { _ = coins.add(Integer.from_int(chance)) }
  coins
}

fn heads(coin: Size) -> Side { Side { coin, is_heads: true } }

fn tails(coin: Size) -> Side { Side { coin, is_heads: false } }

test "a coin that's certain has already landed" {
  expect coins_of([0, 10], 10).results() == [false, true]
}

test "a gamble moves its sides together, until one of them is certain" {
  var coins = coins_of([2, 3, 5], 10)
  gamble = coins.gamble_on([heads(0), tails(1)])
  expect gamble.rise.to_int() == 3 and gamble.fall.to_int() == 2

  (is_won, chances) = each((true, [5, 0, 5]), (false, [0, 5, 5]))
  coins.settle(gamble, is_won)
  expect coins == coins_of(chances, 10)
}

test "of all 256 bytes, just enough win a gamble to make it fair" {
  gamble = coins_of([3, 11], 16).gamble_on([heads(0), heads(1)])
  var gain = 0
  for byte in 0..256 {
    var bits = ByteBits([u8(byte)])
    gain += if gamble.play(edit bits) { 5 } else { -3 }
  }

  expect gain == 0
}

test "coupled sides come up together, through any number of couplings" (is_won: Bool) {
  var coins = coins_of([3, 7, 3, 7], 10)
  pair = coins.couple(tails(3), heads(2))
  three = coins.couple(tails(1), pair)
  four = coins.couple(three, heads(0))
  coins.settle(coins.gamble_on([four]), is_won)
  expect coins.results() == [is_won, not is_won, is_won, not is_won]
}

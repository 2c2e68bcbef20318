// Lemmas that follow a coin's chance through its couplings.

part of coins

proof fn odds_are_kept(before: Coins, after: Coins) {
  require after.scale == before.scale, after.count() >= before.count()
  require every coin in 0..before.count() { is_kept_or_fairly_coupled(before, after, coin) }
  claim after.keeps_odds_of(before)
}

spec fn is_kept_or_fairly_coupled(before: Coins, after: Coins, coin: Int) -> Bool {
  require 0 <= coin < before.count() <= after.count()

  if after.coins[coin] == before.coins[coin] { return true }
  :coupled(leader) = after.coins[coin] else return false
  led = before.chance(leader.coin)
  before.chance(coin) == if leader.is_heads { led } else { before.scale.value() - led }
}

// Whether the couplings are the same, and each other coin has gained for each of its sides in the
// list.
spec fn are_raised(after: [Coin], before: [Coin], scale: Int, sides: [Side], gain: Int) -> Bool {
  after.size == before.size and every at, coin in before {
    if coin is :coupled(_) {
      after[at] == coin
    } else {
      after[at] is not :coupled(_)
        and own_chance(after[at], scale) == own_chance(coin, scale) + own_stake(sides, at) * gain
    }
  }
}

proof fn couplings_pass_on_gains(
  before: Coins,
  after: Coins,
  gamble: Gamble,
  gain: Int,
  coin: Int,
) {
  require after.scale == before.scale, 0 <= coin < before.count()
  require are_raised(after.coins, before.coins, before.scale.value(), gamble.sides, gain)
  decreases coin
  claim after.chance(coin) == before.chance(coin) + before.stake(gamble, coin) * gain

  if before.coins[coin] is :coupled(leader) {
    couplings_pass_on_gains(before, after, gamble, gain, leader.coin)
  }
}

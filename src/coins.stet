// Weighted coins that haven't landed yet. Their odds can only change by a fair gamble, so each one
// lands heads with just the chance that it started with, however the gambles are chosen.

part proofs/coins

import big { Integer }
import ./bits { BitSource, is_spelled_by }
import ./ratio { Ratio }
import ./threshold { Threshold }

// Every chance is a whole number out of `scale`, so that changing one never takes a gcd.
pub type Coins { pub readonly scale: Integer, coins: List<Coin> }
  claim @scale.value() > 0
  claim couplings_lead_back(@coins)

// A spinning coin has its chance of heads. A coupled one lands heads just when an earlier coin
// shows that side.
type Coin = spinning(Integer) | landed(Bool) | coupled(Side)

// One side of one coin. Coins are numbered from 0, in the order that they're added.
pub data Side { coin: Size, is_heads: Bool }

pub fn Side.opposite(self) -> Side { Side { coin: @coin, is_heads: not @is_heads } }

pub fn Coins.new(take scale: Integer) -> Coins {
  proved require scale.value() > 0
  claim result.scale == old scale

  Coins { scale, coins: [] }
}

// Adds a coin that has this chance of heads, and returns that side of it.
pub fn Coins.add(edit self, take chance: Integer) -> Side {
  claim @keeps_odds_of(old self)
  claim result.coin < @count() and @chance(result.coin) == (old chance).value()

  heads = Side { coin: @coins.size, is_heads: true }
  @coins.push(coin_with(chance, @scale))
  heads
}

fn coin_with(take chance: Integer, scale: Integer) -> Coin {
  claim result is not :coupled(_) and own_chance(result, scale.value()) == (old chance).value()

  if chance.is_zero() { return :landed(false) }
  if chance.compare(scale) == 0 { :landed(true) } else { :spinning(chance) }
}

pub fn Coins.has_landed(self, side: Side) -> Bool { @coins[side.coin] is :landed(_) }

// Makes two sides that have the same chance come up together or not at all. Returns the one that
// stands for both from now on.
pub fn Coins.couple(edit self, first: Side, second: Side) -> Side {
  claim @keeps_odds_of(old self)

  if first.coin == second.coin or @chance_of(first).compare(@chance_of(second)) != 0 {
    panic("a coupling is between two coins, and changes the odds of neither")
  }

  (leader, follower) = if first.coin < second.coin { (first, second) } else { (second, first) }
  @coins[follower.coin] = :coupled(if follower.is_heads { leader } else { leader.opposite() })
  proof odds_are_kept(old self, self)
  leader
}

fn Coins.chance_of(self, side: Side) -> Integer {
  :spinning(heads) = @coins[side.coin] else panic("a coin that's landed or coupled is left alone")
  if side.is_heads { heads } else { @scale.sub(heads) }
}

// If it's won, the chances of some sides all rise by `rise`, and otherwise they all fall by `fall`.
pub type Gamble { sides: List<Side>, pub readonly rise: Integer, pub readonly fall: Integer }
  where rise.sign() > 0 and fall.sign() > 0

// Returns the largest gamble that these sides have room for, so that either way a coin lands.
pub fn Coins.gamble_on(self, take sides: List<Side>) -> Gamble {
  var least = copy @scale, most = Integer.from_int(0)
  for side in sides {
    chance = @chance_of(side)
    if chance.compare(least) < 0 { least = chance }
    if chance.compare(most) > 0 { most = chance }
  }

  Gamble { sides, rise: @scale.sub(most), fall: least }
}

// Wins with a chance of fall / (rise + fall), at which the two outcomes cancel out on average.
pub fn Gamble.play<B: BitSource>(self, edit bits: B) -> Bool fails B.Failure {
  claim if succeeds {
    every number: Ratio {
      if is_spelled_by(number, old bits) { result == number.is_below(@chance_to_win()) }
    }
  }

  var threshold = Threshold()
  threshold.is_below_quotient(@fall, @rise.add(@fall), edit bits)
}

pub fn Coins.settle(edit self, gamble: Gamble, is_won: Bool) {
  claim @is_outcome_of(old self, gamble, is_won)

  gain = if is_won { gamble.rise } else { gamble.fall.neg() }
  for at, side in gamble.sides {
    invariant are_raised(@coins, old @coins, @scale.value(), gamble.sides[..at], gain.value())

    :spinning(heads) = @coins[side.coin] else panic("a gamble is on coins that are spinning")
    chance = if side.is_heads { heads.add(gain) } else { heads.sub(gain) }
    @coins[side.coin] = coin_with(chance, @scale)
  }

  prove every coin in 0..@count() {
    @chance(coin) == (old self).chance(coin) + (old self).stake(gamble, coin) * gamble.gain(is_won)
  } by {
    couplings_pass_on_gains(old self, self, gamble, gain.value(), coin)
  }
}

// Returns whether each coin came up heads.
pub fn Coins.results(self) -> List<Bool> {
  claim result.size == @count()
  claim every coin, is_heads in result {
    @chance(coin) == if is_heads { @scale.value() } else { 0 }
  }

  var results = List<Bool>()
  for coin in @coins {
    results.push(match coin {
      :landed(is_heads) => is_heads
      :coupled(leader) => results[leader.coin] == leader.is_heads
      :spinning(_) => panic("results are only read once every coin has landed")
    })
  }

  results
}

// The claims above are written in terms of these definitions, which are never compiled.

pub spec fn Coins.count(self) -> Int { @coins.size }

// A coin's chance of heads, out of `scale`.
pub spec fn Coins.chance(self, coin: Int) -> Int {
  decreases coin

  if not 0 <= coin < @coins.size { return 0 }
  :coupled(leader) = @coins[coin] else return own_chance(@coins[coin], @scale.value())
  if leader.is_heads { @chance(leader.coin) } else { @scale.value() - @chance(leader.coin) }
}

spec fn own_chance(coin: Coin, scale: Int) -> Int {
  match coin {
    :spinning(heads) => heads.value()
    :landed(is_heads) => if is_heads { scale } else { 0 }
    :coupled(_) => 0
  }
}

spec fn couplings_lead_back(coins: [Coin]) -> Bool {
  every at, coin in coins {
    if coin is :coupled(leader) { leader.coin < at }
  }
}

// Whether all of the earlier coins are still here, with the same chances.
pub spec fn Coins.keeps_odds_of(self, earlier: Coins) -> Bool {
  @scale == earlier.scale
    and @count() >= earlier.count()
    and every coin in 0..earlier.count() { @chance(coin) == earlier.chance(coin) }
}

pub spec fn Coins.is_outcome_of(self, earlier: Coins, gamble: Gamble, is_won: Bool) -> Bool {
  @scale == earlier.scale and @count() == earlier.count() and every coin in 0..@count() {
    @chance(coin) == earlier.chance(coin) + earlier.stake(gamble, coin) * gamble.gain(is_won)
  }
}

// How many times a gamble's gain is added to a coin's chance of heads, whether it's won or lost.
pub spec fn Coins.stake(self, gamble: Gamble, coin: Int) -> Int {
  decreases coin

  if not 0 <= coin < @coins.size { return 0 }
  :coupled(leader) = @coins[coin] else return own_stake(gamble.sides, coin)
  if leader.is_heads { @stake(gamble, leader.coin) } else { -@stake(gamble, leader.coin) }
}

spec fn own_stake(sides: [Side], coin: Int) -> Int {
  last = sides.last() else return 0
  own_stake(sides[..sides.size - 1], coin)
    + if last.coin != coin { 0 } else if last.is_heads { 1 } else { -1 }
}

pub spec fn Gamble.gain(self, is_won: Bool) -> Int {
  if is_won { @rise.value() } else { -@fall.value() }
}

pub spec fn Gamble.chance_to_win(self) -> Ratio {
  Ratio { top: @fall.value(), bottom: @rise.value() + @fall.value() }
}

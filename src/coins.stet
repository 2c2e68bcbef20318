// Weighted coins that haven't landed yet. Their odds can only change by a fair gamble, so each one
// lands heads with just the chance that it started with, however the gambles are chosen.

import big { Integer }
import ./bits { BitSource }
import ./threshold { Threshold }

// Every chance is a whole number out of `scale`, so that changing one never takes a gcd.
pub type Coins { pub readonly scale: Integer, coins: List<Coin> }

// A spinning coin has its chance of heads. A tied one lands heads just when an earlier coin shows
// that side.
type Coin = spinning(Integer) | landed(Bool) | tied(Side)

// One side of one coin. Coins are numbered from 0, in the order that they're added.
pub data Side { coin: Size, is_heads: Bool }

pub fn Side.opposite(self) -> Side { Side { coin: @coin, is_heads: not @is_heads } }

pub fn Coins.new(take scale: Integer) -> Coins { Coins { scale, coins: [] } }

// Adds a coin that has this chance of heads, and returns that side of it.
pub fn Coins.add(edit self, take chance: Integer) -> Side {
  heads = Side { coin: @coins.size, is_heads: true }
  @coins.push(coin_with(chance, @scale))
  heads
}

fn coin_with(take chance: Integer, scale: Integer) -> Coin {
  if chance.is_zero() { return :landed(false) }
  if chance.compare(scale) == 0 { :landed(true) } else { :spinning(chance) }
}

pub fn Coins.has_landed(self, side: Side) -> Bool { @coins[side.coin] is :landed(_) }

// Makes two sides that have the same chance come up together or not at all. Returns the one that
// stands for both from now on.
pub fn Coins.tie(edit self, first: Side, second: Side) -> Side {
  if first.coin == second.coin or @chance_of(first).compare(@chance_of(second)) != 0 {
    panic("a tie is between two coins, and changes the odds of neither")
  }

  (leader, follower) = if first.coin < second.coin { (first, second) } else { (second, first) }
  @coins[follower.coin] = :tied(if follower.is_heads { leader } else { leader.opposite() })
  leader
}

fn Coins.chance_of(self, side: Side) -> Integer {
  :spinning(heads) = @coins[side.coin] else panic("a coin that's landed or tied is left alone")
  if side.is_heads { heads } else { @scale.sub(heads) }
}

// If it's won, the chances of some sides all rise by `rise`, and otherwise they all fall by `fall`.
pub type Gamble { sides: List<Side>, pub readonly rise: Integer, pub readonly fall: Integer }
  where rise.sign() > 0 and fall.sign() > 0

// Returns the largest gamble that these sides have room for, so that either way a coin lands.
pub fn Coins.gamble_on(self, take sides: List<Side>) -> Gamble {
  var least = copy @scale, most = Integer.from_int(0)
  for side in sides {
    chance = @chance_of(side)
    if chance.compare(least) < 0 { least = chance }
    if chance.compare(most) > 0 { most = chance }
  }

  Gamble { sides, rise: @scale.sub(most), fall: least }
}

// Wins with a chance of fall / (rise + fall), at which the two outcomes cancel out on average.
pub fn Gamble.play<B: BitSource>(self, edit bits: B) -> Bool fails B.Failure {
  var threshold = Threshold()
  threshold.is_below_quotient(@fall, @rise.add(@fall), edit bits)
}

pub fn Coins.settle(edit self, gamble: Gamble, is_won: Bool) {
  gain = if is_won { gamble.rise } else { gamble.fall.neg() }
  for side in gamble.sides { @raise(side, gain) }
}

fn Coins.raise(edit self, side: Side, gain: Integer) {
  :spinning(heads) = @coins[side.coin] else panic("a gamble is on coins that are spinning")
  @coins[side.coin] =
    coin_with(if side.is_heads { heads.add(gain) } else { heads.sub(gain) }, @scale)
}

// Returns whether each coin came up heads.
pub fn Coins.results(self) -> List<Bool> {
  var results = List<Bool>()
  for coin in @coins {
    results.push(match coin {
      :landed(is_heads) => is_heads
      :tied(leader) => results[leader.coin] == leader.is_heads
      :spinning(_) => panic("results are only read once every coin has landed")
    })
  }

  results
}

// A tour of the package. The seed is fixed, so it prints the same each time.

import dither { EvenGrid, FloatGrid, Fraction, Grid, ListedGrid, Nested, OutOfRange, Sequence }
import random

fn main() {
  var rng = random.new(2027)
  keep_tiny_updates(edit rng)
  pick_a_coin(edit rng)
  bill_by_the_cent(edit rng)
  share_out_seats(edit rng)
}

// Near 2048, a 16-bit float's steps are 2 apart, so rounding to the nearest would never move it.
fn keep_tiny_updates(edit rng: random.Rng) {
  grid = FloatGrid.binary16()
  var weight = Fraction(2048)
  for _ in 0..10_000 { weight = grid.round(weight.add(Fraction(1, 10)), edit rng) }
  Console.print("2048 plus 10,000 tenths, in 16-bit floats: {weight}")
}

fn pick_a_coin(edit rng: random.Rng) {
  coins = ListedGrid([1, 5, 10, 25].map(cents => Fraction(cents)))
  for cents in [10, 13, 40] {
    value = Fraction(cents)
    coin = coins.round(value, edit rng) catch OutOfRange(problem) {
      Console.print("{problem}")
      continue
    }

    Console.print(
      "{value} cents as one coin: {coin} (chance of going up: {coins.neighbors(value).chance_up})"
    )
  }
}

fn bill_by_the_cent(edit rng: random.Rng) {
  var bill = Sequence(EvenGrid(Fraction(1, 100))), charges = List<Text>()
  for _ in 0..7 {
    charge = bill.round(Fraction(10, 7), edit rng)
    charges.push(charge.to_decimal(2) else panic("a charge is a whole number of cents"))
  }

  Console.print("$10 over a week: {charges.join(" ")} (drift: {bill.drift()})")
}

fn share_out_seats(edit rng: random.Rng) {
  regions = [[340, 230, 160], [125, 145]].map(
    towns => Nested.group_of(towns.map(votes => Fraction(votes, 50)))
  )
  quotas: Nested = :group(regions)
  Console.print("Quotas: {outline(quotas)}")
  Console.print("Seats: {outline(quotas.round(EvenGrid(Fraction(1)), edit rng))}")
}

fn outline(nested: Nested) -> Text {
  total = nested.total().to_float() else panic("there are only 20 seats")
  match nested {
    :value(_) => "{total}"
    :group(members) => "{total} ({members.map(outline).join(" + ")})"
  }
}

// A lemma about the digits that a generator gives.

part of bits

proof fn generates_digits_in_turn(rng: random.Rng) {
  claim every number: Ratio {
    if rng.spells(number) {
      first_digit(number) == (drawn_from(rng).0 >= 1 << 63)
        and drawn_from(rng).1.spells(later_digits(number))
    }
  }

  prove every number: Ratio {
    every count: Whole {
      if rng.spells(number) {
        first_digit(number) == (drawn_from(rng).0 >= 1 << 63)
          and generates_digits(drawn_from(rng).1, later_digits(number), count.value)
      }
    }
  } by {
    one_more = Whole { value: max(count.value, 0) + 1 }
    prove generates_digits(rng, number, one_more.value)
  }
}

// Lemmas about the digits of a value's own number.

part of batch_bytes

// One digit moves the comparison on to the later ones, which settles it unless that limit is
// between 0 and 1.
proof fn digit_is_compared(place: Int, at: Int, count: Int, digit: Int, limit: Ratio, rest: Ratio) {
  require 0 <= at < count, place >= 0, rest == shifted(limit, 256, digit)
  claim every number: Ratio {
    is_below = own_digits_from(place, number, at, count).is_below(limit)
    if number.is_in_unit() and digit == byte_at(number, source_place(place, at, count)) {
      is_below == own_digits_from(place + 1, number, at, count).is_below(rest)
        and (if rest.top <= 0 { not is_below })
        and if rest.top >= rest.bottom { is_below }
    }
  } by {
    (own, later) =
      (own_digits_from(place, number, at, count), own_digits_from(place + 1, number, at, count))
    later_digits_decide(own, digit, later, limit)
  }
}

proof fn later_digits_decide(number: Ratio, digit: Int, later: Ratio, limit: Ratio) {
  spec rest = shifted(limit, 256, digit)

  require later.is_in_unit()
  require later == shifted(number, 256, digit)
    or number == Ratio { top: digit * later.bottom + later.top, bottom: 256 * later.bottom }

  claim number.is_below(limit) == later.is_below(rest)
  claim if rest.top <= 0 { not later.is_below(rest) }
  claim if rest.top >= rest.bottom { later.is_below(rest) }
}

// A value's number starts with its own byte, so that settles all but a tie.
pub proof fn own_byte_comes_first(at: Int, count: Int, limit: Ratio) {
  require 0 <= at < count
  claim every number: Ratio {
    (byte, is_below) = (byte_at(number, at), own_number(number, at, count).is_below(limit))
    if number.is_in_unit() {
      (if whole(byte + 1).is_at_most(whole(256).times(limit)) { is_below })
        and if whole(256).times(limit).is_at_most(whole(byte)) { not is_below }
    }
  } by {
    own_byte = byte_at(number, at)
    digit_is_compared(0, at, count, own_byte, limit, shifted(limit, 256, own_byte))
  }
}

// A value's number never has one of the source's bytes twice, so it's as fair as they are.
pub proof fn no_byte_is_read_twice(first: Whole, second: Whole, at: Size, count: Size) {
  require at < count, 0 <= first.value < second.value
  claim source_place(first.value, at, count) >= 0
  claim source_place(first.value, at, count) != source_place(second.value, at, count)
}

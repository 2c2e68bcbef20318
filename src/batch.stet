// Rounds a batch of values that each have their own byte. Only Grid's module can give it a method,
// so this file is a part of that.

part of grid

import ./batch_bytes { BatchBytes, own_number }

// Rounds each value with a byte of its own, so that with the same bits, changing one value never
// changes another's result. The odds are exact: if a byte ties with them, the batch's other bytes
// decide, and more are only drawn if those all tie too. Nothing is promised of the totals.
//
// It fails for the first value that's out of range, before it draws any bits.
pub fn Grid.round_batch<B: BitSource>(self, values: [Fraction], edit bits: B) -> List<Fraction>
    fails OutOfRange | B.Failure {
  claim (fails OutOfRange) == any value in values { not @covers(value.exact()) }
  claim if fails OutOfRange(problem) {
    @refuses_first(values, problem) and identical(bits, old bits)
  }

  claim if succeeds {
    result.size == values.size and every at, value in values { @may_become(value, result[at]) }
  }

  // A value goes up just when its own number is below its chance. No other value has a say in that.
  claim if succeeds {
    every number: Ratio {
      if is_spelled_by(number, old bits) {
        every at, value in values {
          result[at] == @neighbors(value).chosen_by(own_number(number, at, values.size))
        }
      }
    }
  }

  choices = @all_neighbors(values)
  var bytes = BatchBytes.draw(values.size, edit bits), results = List<Fraction>()
  for at, neighbors in choices {
    invariant results.size == at and every i in 0..at { @may_become(values[i], results[i]) }
    invariant bytes.count == values.size and every number: Ratio {
      if is_spelled_by(number, old bits) {
        bytes.spells(bits, number) and every i in 0..at {
          results[i] == choices[i].chosen_by(own_number(number, i, values.size))
        }
      }
    }

    is_up = bytes.is_below(at, neighbors.chance_up, edit bits)
    results.push(if is_up { neighbors.above } else { neighbors.below })
  }

  results
}

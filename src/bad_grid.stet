// The failure that every kind of grid's `new` shares.

import ./floating { float_limit }
import ./fraction { Fraction }

// Why a grid couldn't be made.
pub type BadGrid =
  | no_values
  | step_not_positive
  | end_between_steps(Fraction)
  | radix_below_two
  | too_many_digits
  | exponents_too_high
  | exponents_too_low

BadGrid is Shown {
  fn text(self) -> Text {
    limit = float_limit.with_commas()
    match self {
      :no_values => "a grid needs at least one value"
      :step_not_positive => "a grid's step must be more than 0"
      :end_between_steps(end) => "the grid can't end at {end}, which is between two of its steps"
      :radix_below_two => "a grid's radix must be at least 2"
      :too_many_digits => "a float grid can't have more than {limit} digits"
      :exponents_too_high => "a float grid's lowest exponent can't be above {limit}"
      :exponents_too_low => "a float grid's highest exponent can't be below -{limit}"
    }
  }
}

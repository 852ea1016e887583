// The unit that a promise is rounded to, and the multiples of it that are closest to an amount.

must only panic explicitly

pub type Unit = Int where it >= 1

// The unit was below 1.
pub data BadUnit { unit: Int }

BadUnit is Shown {
  fn text(self) -> Text { "the unit is {@unit}, and should be at least 1" }
}

pub fn checked_unit(unit: Int) -> Unit fails BadUnit { Unit.of(unit) else fail BadUnit { unit } }

// The multiple at or below the amount and the next one up, with the closer first, or the higher if
// they're as close. Either may be outside an Int.
pub fn multiples_around(amount: Int, unit: Unit) -> [i128; 2] {
  past = amount.floor_mod(unit)
  below = i128(amount) - past
  if past < unit - past { [below, below + unit] } else { [below + unit, below] }
}

// The unit that a promise is rounded to, and how an amount is rounded to it.

must only panic explicitly

pub type Unit = Int where it >= 1

// The unit was below 1.
pub data BadUnit { unit: Int }

BadUnit is Shown {
  fn text(self) -> Text { "the unit is {@unit}, and should be at least 1" }
}

pub fn checked_unit(unit: Int) -> Unit fails BadUnit { Unit.of(unit) else fail BadUnit { unit } }

// The closest multiple that fits in an Int, and isn't below the amount unless it may go down. If
// there's no such multiple, it's the amount itself.
pub fn round_to(unit: Unit, amount: Int, may_go_down: Bool) -> Int {
  claim result == rounded_to(unit, amount, may_go_down)

  for multiple in multiples_around(amount, unit) {
    figure = Int.of(multiple) else continue
    if may_go_down or figure >= amount { return figure }
  }

  amount
}

// The multiple at or below the amount and the next one up, with the closer first, or the higher if
// they're as close. Either may be outside an Int.
fn multiples_around(amount: Int, unit: Unit) -> [i128; 2] {
  past = amount.floor_mod(unit)
  below = i128(amount) - past
  if past < unit - past { [below, below + unit] } else { [below + unit, below] }
}

pub spec fn rounded_to(unit: Int, amount: Int, may_go_down: Bool) -> Int {
  if unit < 1 { return amount }
  down = amount - amount.floor_mod(unit)
  up = if down == amount { amount } else { down + unit }
  can_go_up = up <= Int.max_value()
  if may_go_down and down >= Int.min_value() {
    if can_go_up and up - amount <= amount - down { up } else { down }
  } else {
    if can_go_up { up } else { amount }
  }
}

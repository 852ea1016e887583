// Chances and risks, which are in whole millionths, and the checks on those that a user gives.

must only panic explicitly

pub const million = 1_000_000

pub type Millionths = Int where 0 <= it <= million

// Why some chances, or an accepted risk, were refused.
pub type BadChance =
  | wrong_count(given: Int, expected: Int)
  | chance_out_of_range(element: Int, chance: Int)
  | risk_out_of_range(Int)

BadChance is Shown {
  fn text(self) -> Text {
    match self {
      :wrong_count(given, expected) => "the number of chances is {given}, and should be {expected}"
      :chance_out_of_range(element, chance) =>
        "element {element} has a chance of {chance}, which isn't from 0 to 1,000,000"
      :risk_out_of_range(risk) => "the accepted risk is {risk}, which isn't from 0 to 1,000,000"
    }
  }
}

// There's a chance for each of the `count` estimates, and each is in range.
pub spec fn are_chances(count: Int, chances: [Int]) -> Bool {
  chances.size == count and every chance in chances { 0 <= chance <= million }
}

pub fn check_chances(count: Size, chances: [Int]) fails BadChance {
  claim succeeds == are_chances(count, chances)

  if chances.size != count { fail :wrong_count(chances.size, count) }
  if chances.find_where(chance => not 0 <= chance <= million) is some(element) {
    fail :chance_out_of_range(element, chances[element])
  }
}

pub fn checked_risk(accepted: Int) -> Millionths fails BadChance {
  Millionths.of(accepted) else fail :risk_out_of_range(accepted)
}

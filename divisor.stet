// The greatest common divisor of some overruns, which is the largest unit that they can be counted
// in.

must only panic explicitly

part proofs/divisor

// This is 0 if they're all 0.
pub fn find(numbers: [Int]) -> Int {
  proved require every number in numbers { number >= 0 }
  claim result == common_divisor(numbers)

  var divisor = 0
  for number in numbers {
    proof euclid_gives_the_gcd(divisor, number)
    divisor = divisor.gcd(number)
  }

  divisor
}

pub spec fn common_divisor(numbers: [Int]) -> Int {
  last = numbers.last() else return 0
  euclid(common_divisor(numbers[..numbers.size - 1]), last)
}

// This can't call `gcd`, which only takes numbers that code can hold.
spec fn euclid(a: Int, b: Int) -> Int {
  decreases max(b, 0)

  if b <= 0 { a } else { euclid(b, a.floor_mod(b)) }
}

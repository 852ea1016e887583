// The lemmas about a common divisor.

part of divisor

pub spec fn divides(divisor: Int, number: Int) -> Bool {
  opaque

  if divisor == 0 { number == 0 } else { number % divisor == 0 }
}

proof fn euclid_divides(a: Int, b: Int) {
  require a >= 0, b >= 0
  claim euclid(a, b) >= 0 and divides(euclid(a, b), a) and divides(euclid(a, b), b)
  decreases b

  if b > 0 { euclid_divides(b, a.floor_mod(b)) }
}

proof fn euclid_gives_the_gcd(a: Int, b: Int) {
  require 0 <= a <= Int.max_value(), 0 <= b <= Int.max_value()
  claim a.gcd(b) == euclid(a, b)
}

pub proof fn it_divides_each(numbers: [Int], at: Int) {
  require every number in numbers { number >= 0 }
  claim common_divisor(numbers) >= 0
  claim if 0 <= at < numbers.size { divides(common_divisor(numbers), numbers[at]) }

  if numbers.last() is some(last) {
    earlier = numbers[..numbers.size - 1]
    it_divides_each(earlier, at)
    euclid_divides(common_divisor(earlier), last)
  }
}

proof fn euclid_scales(a: Int, b: Int, factor: Int) {
  require a >= 0, b >= 0, factor >= 1
  claim euclid(factor * a, factor * b) == factor * euclid(a, b)
  decreases b

  if b > 0 { euclid_scales(b, a.floor_mod(b), factor) }
}

pub proof fn it_scales(numbers: [Int], scaled: [Int], factor: Int) {
  require factor >= 1, scaled.size == numbers.size
  require every at, number in numbers { number >= 0 and scaled[at] == factor * number }
  claim common_divisor(scaled) == factor * common_divisor(numbers)

  if numbers.last() is some(last) {
    earlier = numbers[..numbers.size - 1]
    it_scales(earlier, scaled[..earlier.size], factor)
    it_divides_each(earlier, 0)
    euclid_scales(common_divisor(earlier), last, factor)
  }
}

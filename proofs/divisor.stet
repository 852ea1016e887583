// The lemmas about a common divisor.

part of divisor

pub spec fn divides(divisor: Int, number: Int) -> Bool {
  opaque

  if divisor == 0 { number == 0 } else { number % divisor == 0 }
}

proof fn multiples_add_up(divisor: Int, a: Int, times: Int, b: Int) {
  require divides(divisor, a), divides(divisor, b)
  claim divides(divisor, a * times + b)

  if divisor != 0 {
    count = a / divisor * times + b / divisor
    prove a == a / divisor * divisor and b == b / divisor * divisor
    prove a * times + b == count * divisor
    prove count * divisor % divisor == 0
  }
}

proof fn dividing_is_transitive(a: Int, b: Int, c: Int) {
  require divides(a, b), divides(b, c)
  claim divides(a, c)

  if b != 0 {
    prove c == b * (c / b)
    multiples_add_up(a, b, c / b, 0)
  }
}

proof fn euclid_divides(a: Int, b: Int) {
  require a >= 0, b >= 0
  claim euclid(a, b) >= 0 and divides(euclid(a, b), a) and divides(euclid(a, b), b)
  decreases b

  if b > 0 {
    euclid_divides(b, a.floor_mod(b))
    multiples_add_up(euclid(a, b), b, a / b, a.floor_mod(b))
  }
}

proof fn euclid_is_greatest(a: Int, b: Int, divisor: Int) {
  require a >= 0, b >= 0, divides(divisor, a), divides(divisor, b)
  claim divides(divisor, euclid(a, b))
  decreases b

  if b > 0 {
    multiples_add_up(divisor, b, -(a / b), a)
    euclid_is_greatest(b, a.floor_mod(b), divisor)
  }
}

proof fn euclid_gives_the_gcd(a: Int, b: Int) {
  require 0 <= a <= Int.max_value(), 0 <= b <= Int.max_value()
  claim a.gcd(b) == euclid(a, b)

  euclid_divides(a, b)
  if a > 0 or b > 0 {
    euclid_is_greatest(a, b, a.gcd(b))
    prove 0 < euclid(a, b) <= max(a, b)
    prove a.gcd(b) % euclid(a, b) == 0 and euclid(a, b) % a.gcd(b) == 0
  }
}

pub proof fn it_divides_each(numbers: [Int], at: Int) {
  require every number in numbers { number >= 0 }
  claim common_divisor(numbers) >= 0
  claim if 0 <= at < numbers.size { divides(common_divisor(numbers), numbers[at]) }

  if numbers.last() is some(last) {
    earlier = numbers[..numbers.size - 1]
    it_divides_each(earlier, at)
    euclid_divides(common_divisor(earlier), last)
    if 0 <= at < earlier.size {
      dividing_is_transitive(common_divisor(numbers), common_divisor(earlier), numbers[at])
    }
  }
}

proof fn euclid_scales(a: Int, b: Int, factor: Int) {
  require a >= 0, b >= 0, factor >= 1
  claim euclid(factor * a, factor * b) == factor * euclid(a, b)
  decreases b

  if b > 0 {
    prove (factor * a).floor_mod(factor * b) == factor * a.floor_mod(b)
    euclid_scales(b, a.floor_mod(b), factor)
  }
}

pub proof fn it_scales(numbers: [Int], scaled: [Int], factor: Int) {
  require factor >= 1, scaled.size == numbers.size
  require every at, number in numbers { number >= 0 and scaled[at] == factor * number }
  claim common_divisor(scaled) == factor * common_divisor(numbers)

  if numbers.last() is some(last) {
    earlier = numbers[..numbers.size - 1]
    it_scales(earlier, scaled[..earlier.size], factor)
    it_divides_each(earlier, 0)
    euclid_scales(common_divisor(earlier), last, factor)
  }
}

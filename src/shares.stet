// What one person's backing counts for: 1, then 1/2, then 1/3, and so on.
//
// Floats would break ties that are really there, since six sixths add up to less than 1.0. So
// weights are whole numbers, on a scale where every share divides evenly. That takes big integers,
// as the scale outgrows an Int after 20 answers.
import big { Integer }

// `whole` stands for a weight of 1, and `shares[n]` is the share of someone who has had n answers.
pub type Scale { pub readonly whole: Integer, pub readonly shares: List<Integer> }
  claim @whole.value() > 0
  claim every answers, share in @shares { share.value() * (answers + 1) == @whole.value() }

pub fn Scale.up_to(most_answers: Size) -> Scale {
  claim result.shares.size == most_answers + 1

  whole = factorial(most_answers + 1)
  Scale { whole, shares: List.filled_by(most_answers + 1, answers => part_of(whole, answers + 1)) }
}

spec fn divides(divisor: Int, n: Int) -> Bool { divisor > 0 and n > 0 and n % divisor == 0 }

fn factorial(n: Int) -> Integer {
  claim result.value() > 0 and every divisor in 1..=n { divides(divisor, result.value()) }

  var product = Integer.from_int(1)
  for factor in 1..=n { product = product.mul_int(factor) }

  product
}

fn part_of(whole: Integer, parts: Int) -> Integer {
  proved require divides(parts, whole.value())
  claim result.value() * parts == whole.value()

  division =
    whole.div_rem_truncated(Integer.from_int(parts)) else panic("there's at least one part")
  division.quotient
}

pub proof fn divides_evenly(scale: Scale, answers: Int) {
  require 0 <= answers < scale.shares.size
  claim scale.whole.value() % (answers + 1) == 0

  big.division_is_unique(scale.whole.value(), answers + 1, scale.shares[answers].value(), 0)
}

// This is rounded, so it's for showing a weight, and never for comparing two.
pub fn Scale.to_float(self, weight: Integer) -> F64 {
  weight.divide_to_float(@whole) else panic("a weight is at most its number of backers")
}

expect Scale.up_to(3).shares.map(share => share.decimal()) == ["24", "12", "8", "6"]

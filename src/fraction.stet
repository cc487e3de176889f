// Exact fractions of any size, which are the coefficients of terms.
import big { Integer, Nat }
import system

pub type Sign = plus | minus

pub fn Sign.times(self, other: Sign) -> Sign {
  claim (result is :minus) == ((self is :minus) != (other is :minus))

  if self == other { :plus } else { :minus }
}

pub spec fn Sign.value(self) -> Int {
  if self is :minus { -1 } else { 1 }
}

// A Fraction is kept in lowest terms, so that `==` compares values.
pub type Fraction { numerator: Integer, denominator: Nat }
  claim @denominator.value() > 0

pub spec fn Fraction.top(self) -> Int { @numerator.value() }
pub spec fn Fraction.bottom(self) -> Int { @denominator.value() }

// Says that this is a + b, without dividing.
pub spec fn Fraction.is_sum_of(self, a: Fraction, b: Fraction) -> Bool {
  @top() * (a.bottom() * b.bottom()) == (a.top() * b.bottom() + b.top() * a.bottom()) * @bottom()
}

pub spec fn Fraction.is_product_of(self, a: Fraction, b: Fraction) -> Bool {
  @top() * (a.bottom() * b.bottom()) == a.top() * b.top() * @bottom()
}

// Says that this is `whole` times `other`.
pub spec fn Fraction.is_multiple_of(self, other: Fraction, whole: Int) -> Bool {
  @top() * other.bottom() == whole * other.top() * @bottom()
}

pub fn Fraction.new(whole: Int) -> Fraction {
  claim result.top() == whole and result.bottom() == 1

  Fraction { numerator: Integer.from_int(whole), denominator: Nat.from_u64(1) }
}

pub fn Fraction.from_digits(digits: Str) -> Fraction? {
  whole = try Nat.parse_decimal(digits, system.no_limit)
  Fraction { numerator: whole.to_integer(), denominator: Nat.from_u64(1) }
}

fn in_lowest_terms(take numerator: Integer, take denominator: Nat) -> Fraction {
  proved require denominator.value() > 0
  claim result.top() * (old denominator).value() == (old numerator).value() * result.bottom()

  if denominator.to_u64() == 1 { return Fraction { numerator, denominator } }

  common = numerator.magnitude.gcd(denominator)
  magnitude = divide_exactly(numerator.magnitude, common)
  Fraction {
    numerator: Integer.from_sign_and_magnitude(numerator.negative, magnitude),
    denominator: divide_exactly(denominator, common),
  }
}

// The library's gcd isn't proved, so this checks that it leaves no remainder.
fn divide_exactly(number: Nat, divisor: Nat) -> Nat {
  claim divisor.value() > 0 and result.value() * divisor.value() == number.value()

  division = number.div_rem(divisor) else panic("a common divisor is zero")
  if not division.remainder.is_zero() { panic("a common divisor leaves a remainder") }
  division.quotient
}

pub fn Fraction.is_zero(self) -> Bool {
  claim result == (@top() == 0)

  @numerator.is_zero()
}

pub fn Fraction.sign(self) -> Sign {
  claim (result is :minus) == (@top() < 0)

  if @numerator.sign() < 0 { :minus } else { :plus }
}

pub fn Fraction.plus(self, other: Fraction) -> Fraction {
  claim result.is_sum_of(self, other)

  left = @numerator.mul(other.denominator.to_integer())
  right = other.numerator.mul((copy @denominator).to_integer())
  in_lowest_terms(left.add(right), @denominator.mul(other.denominator))
}

pub fn Fraction.times(self, other: Fraction) -> Fraction {
  claim result.is_product_of(self, other)

  in_lowest_terms(@numerator.mul(other.numerator), @denominator.mul(other.denominator))
}

pub proof fn times_whole(product: Fraction, left: Fraction, right: Fraction, whole: Int) {
  require product.is_product_of(left, right), right.top() == whole * right.bottom()
  claim product.is_multiple_of(left, whole)
}

pub proof fn cancels(a: Int, b: Int, common: Int) {
  require common > 0, a * common == b * common
  claim a == b
}

pub fn Fraction.times_sign(self, sign: Sign) -> Fraction {
  claim result.top() == if sign is :minus { -@top() } else { @top() }
  claim result.bottom() == @bottom()

  if sign is :plus { return self }
  Fraction { numerator: @numerator.neg(), denominator: @denominator }
}

pub fn Fraction.inverse(self) -> Fraction? {
  claim (result is none) == (@top() == 0)
  claim if result is some(inverse) { inverse.top() * @top() == inverse.bottom() * @bottom() }

  if @is_zero() { return none }
  Fraction {
    numerator: Integer.from_sign_and_magnitude(@numerator.negative, @denominator),
    denominator: @numerator.magnitude,
  }
}

pub Fraction is Shown {
  fn text(self) -> Text {
    if @denominator.to_u64() == 1 { "{@numerator}" } else { "{@numerator}/{@denominator}" }
  }
}

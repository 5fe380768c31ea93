// Exact fractions, and how they're rounded for reading.
import big { Integer, Nat }

// Percentages have four decimal places, so they're counted in millionths.
const per_percent = 10_000
const per_whole = 100 * per_percent

pub type Fraction { pub readonly numerator: Integer, pub readonly denominator: Nat }
  claim @denominator.value() > 0

// Returns none if `whole` is zero.
pub fn Fraction.of(take part: Nat, take whole: Nat) -> Fraction? {
  claim (result is none) == (old whole.value() == 0)
  claim if result is some(made) {
    made.numerator.value() == old part.value() and made.denominator.value() == old whole.value()
  }

  if whole.is_zero() { return none }
  Fraction { numerator: part.to_integer(), denominator: whole }
}

pub fn Fraction.minus(self, other: Fraction) -> Fraction {
  claim result.denominator.value() == @denominator.value() * other.denominator.value()
  claim result.numerator.value()
    == @numerator.value() * other.denominator.value()
      - other.numerator.value() * @denominator.value()

  left = @numerator.mul(other.denominator.to_integer())
  right = other.numerator.mul(@denominator.to_integer())
  Fraction { numerator: left.sub(right), denominator: @denominator.mul(other.denominator) }
}

// Returns the fraction in lowest terms, as in "5/21" or "1".
pub fn Fraction.exact_text(self) -> Text {
  common = @numerator.magnitude.gcd(@denominator)
  above = divide_exactly(@numerator.magnitude, common)
  below = divide_exactly(@denominator, common)
  sign = if @numerator.negative { "-" } else { "" }
  if below.to_u64() == 1 { "{sign}{above}" } else { "{sign}{above}/{below}" }
}

fn divide_exactly(dividend: Nat, divisor: Nat) -> Nat {
  claim result.value() * divisor.value() == dividend.value()

  division = dividend.div_rem(divisor) else panic("a denominator's factor isn't zero")
  if not division.remainder.is_zero() { panic("a common factor leaves no remainder") }
  division.quotient
}

// A little power and no power mustn't look alike, and nor must nearly all of it and all of it.
type Rounded = millionths(Int) | almost_nothing | almost_all

// Rounds the size of a fraction that's from -1 to 1.
fn Fraction.rounded(self) -> Rounded {
  spec part = @numerator.magnitude.value()
  spec whole = @denominator.value()
  claim if result is :millionths(n) { -whole < 2 * (n * whole - part * per_whole) <= whole }
  claim (result is :millionths(0)) == (part == 0)
  claim (result is :almost_nothing) == (0 < 2 * part * per_whole < whole)
  claim (result is :almost_all) == (0 < 2 * (whole - part) * per_whole <= whole)

  size = @numerator.magnitude
  scaled = size.to_integer().mul_int(per_whole)
  nearest = scaled.div_rounded(@denominator.to_integer(), :half_up) else panic("it isn't over zero")
  millionths = nearest.to_int() else panic("a share is at most one")
  if millionths == 0 and not size.is_zero() { return :almost_nothing }
  if millionths == per_whole and size.compare(@denominator) < 0 { return :almost_all }
  :millionths(millionths)
}

// Returns the fraction's size as a percentage, with no sign and no % after it.
pub fn Fraction.percent_text(self) -> Text {
  claim (result == "0.0000") == (@numerator.value() == 0)

  match @rounded() {
    :millionths(n) => "{n / per_percent}.{(n % per_percent).zero_pad(4)}"
    :almost_nothing => "<0.0001"
    :almost_all => ">99.9999"
  }
}

// Returns the percentage with + or - before it, unless it's exactly zero.
pub fn Fraction.signed_percent_text(self) -> Text {
  sign = if @numerator.is_zero() { "" } else if @numerator.negative { "-" } else { "+" }
  "{sign}{@percent_text()}"
}

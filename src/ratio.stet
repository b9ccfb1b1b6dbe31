// Exact fractions of any size. A release is found by dividing by what each stretch lets through, so
// no fixed number of decimal places could hold it.
import big { Integer, Nat }

// A fraction is kept in its lowest terms, so `==` compares values.
pub type Ratio { pub readonly numerator: Integer, pub readonly denominator: Integer }
  claim @denominator.value() > 0

pub spec fn Ratio.top(self) -> Int { @numerator.value() }
pub spec fn Ratio.bottom(self) -> Int { @denominator.value() }

// Whether this is the fraction `top / bottom`.
pub spec fn Ratio.equals(self, top: Int, bottom: Int) -> Bool { @top() * bottom == top * @bottom() }

pub spec fn Ratio.is_at_most(self, other: Ratio) -> Bool {
  @top() * other.bottom() <= other.top() * @bottom()
}

pub proof fn order_is_transitive(low: Ratio, middle: Ratio, high: Ratio) {
  claim if low.is_at_most(middle) and middle.is_at_most(high) { low.is_at_most(high) }
}

pub proof fn same_fraction(value: Ratio, a: Int, b: Int, c: Int, d: Int) {
  require value.equals(a, b), value.equals(c, d)
  claim a * d == c * b
}

// A sum is the same if its second part is written as c / d.
pub proof fn same_sum(sum: Ratio, first: Ratio, second: Ratio, c: Int, d: Int) {
  require second.equals(c, d)
  require sum.equals(
    first.top() * second.bottom() + second.top() * first.bottom(),
    first.bottom() * second.bottom(),
  )
  claim sum.equals(first.top() * d + c * first.bottom(), first.bottom() * d)
}

// If a / b is c / d, and that's at most e / f, then a / b is at most e / f.
pub proof fn cross_multiply(a: Int, b: Int, c: Int, d: Int, e: Int, f: Int) {
  require b >= 0, d > 0, a * d == c * b, c * f <= e * d
  claim a * f <= e * b
}

pub fn whole(number: Int) -> Ratio {
  claim result.top() == number and result.bottom() == 1

  Ratio { numerator: Integer.from_int(number), denominator: Integer.from_int(1) }
}

pub fn zero() -> Ratio { whole(0) }
pub fn one() -> Ratio { whole(1) }

pub fn fraction(top: Integer, bottom: Integer) -> Ratio {
  require not bottom.is_zero()
  claim result.equals(top.value(), bottom.value())

  common = Integer.from_sign_and_magnitude(bottom.negative, top.magnitude.gcd(bottom.magnitude))
  Ratio { numerator: divide_exactly(top, common), denominator: divide_exactly(bottom, common) }
}

pub fn divide_exactly(dividend: Integer, divisor: Integer) -> Integer {
  claim result.value() * divisor.value() == dividend.value()
  claim divisor.value() != 0

  division = dividend.div_rem_truncated(divisor) else panic("the divisor is zero")
  if not division.remainder.is_zero() { panic("the division isn't exact") }
  division.quotient
}

pub fn Ratio.is_zero(self) -> Bool { @numerator.is_zero() }
pub fn Ratio.is_negative(self) -> Bool { @numerator.negative }
pub fn Ratio.is_positive(self) -> Bool { not @is_negative() and not @is_zero() }

pub fn Ratio.is_below(self, other: Ratio) -> Bool {
  claim result == not other.is_at_most(self)

  @numerator.mul(other.denominator).compare(other.numerator.mul(@denominator)) < 0
}

pub fn least(values: [Ratio]) -> Ratio? {
  claim (result is none) == values.is_empty()
  claim if result is some(lowest) {
    values.has(lowest) and every value in values { lowest.is_at_most(value) }
  }

  var lowest = try values.first()
  for value in values {
    if value.is_below(lowest) { lowest = value }
  }

  lowest
}

// Returns the least number that makes all of these whole, if they're multiplied by it.
pub fn common_denominator(values: [Ratio]) -> Nat {
  claim result.value() > 0

  var common = Nat.from_u64(1)
  for value in values {
    missing = fraction((copy common).to_integer(), value.denominator).denominator.magnitude
    common = common.mul(missing)
  }

  common
}

// Multiplies these by their common denominator.
pub fn made_whole(values: [Ratio]) -> List<Integer> {
  common = common_denominator(values).to_integer()
  values.map(value => divide_exactly(common, value.denominator).mul(value.numerator))
}

pub fn Ratio.negated(self) -> Ratio {
  claim result.top() == -@top() and result.bottom() == @bottom()

  Ratio { numerator: @numerator.neg(), denominator: copy @denominator }
}

pub fn Ratio.plus(self, other: Ratio) -> Ratio {
  claim result.equals(@top() * other.bottom() + other.top() * @bottom(), @bottom() * other.bottom())

  if @is_zero() { return other }
  if other.is_zero() { return self }

  // Only a factor that the denominators share can cancel.
  unshared = fraction(@denominator, other.denominator)
  top = @numerator.mul(unshared.denominator).add(other.numerator.mul(unshared.numerator))
  sum = fraction(top, divide_exactly(@denominator, unshared.numerator))
  Ratio {
    numerator: sum.numerator,
    denominator: sum.denominator.mul(unshared.numerator).mul(unshared.denominator),
  }
}

pub fn Ratio.minus(self, other: Ratio) -> Ratio {
  claim result.equals(@top() * other.bottom() - other.top() * @bottom(), @bottom() * other.bottom())

  @plus(other.negated())
}

pub fn Ratio.times(self, other: Ratio) -> Ratio {
  claim result.equals(@top() * other.top(), @bottom() * other.bottom())

  if @is_zero() or other.is_zero() { return zero() }

  // It's much quicker to cancel before multiplying, while the numbers are small.
  first = fraction(@numerator, other.denominator)
  second = fraction(other.numerator, @denominator)
  Ratio {
    numerator: first.numerator.mul(second.numerator),
    denominator: first.denominator.mul(second.denominator),
  }
}

pub fn Ratio.over(self, other: Ratio) -> Ratio {
  require not other.is_zero()
  claim result.equals(@top() * other.bottom(), @bottom() * other.top())

  if other.is_negative() {
    @times(Ratio { numerator: other.denominator.neg(), denominator: other.numerator.neg() })
  } else {
    @times(Ratio { numerator: other.denominator, denominator: other.numerator })
  }
}

fn power_of_ten(places: Size) -> Integer { Integer.from_int(10).pow(places) }

// Reads digits with an optional decimal point, such as 12 or 0.25. There's no sign or exponent.
pub fn parse_decimal(text: Str) -> Ratio? {
  (before, after) = text.cut('.')
  if before.is_empty() or after == "" { return none }
  places = after else ""
  digits = try Nat.parse_decimal("{before}{places}", max_digits: text.size)
  fraction(digits.to_integer(), power_of_ten(places.size))
}

// Returns the value as a whole number of tenths, hundredths or whatever `places` says.
fn Ratio.shifted(self, places: Size, rounding: Round) -> Integer {
  @numerator.mul(power_of_ten(places)).div_rounded(@denominator, rounding)
    else panic("a denominator is never zero")
}

pub fn Ratio.rounded(self, places: Size, rounding: Round) -> Ratio {
  fraction(@shifted(places, rounding), power_of_ten(places))
}

pub fn Ratio.rounded_down(self, places: Size) -> Ratio {
  claim result.is_at_most(self)

  @rounded(places, :floor)
}

// Two, or as many as a small number needs so that it doesn't look like nothing.
pub fn Ratio.decimal_places(self) -> Size {
  claim result >= 2

  var places = 2
  while not @is_zero() and @rounded(places - 1, :down).is_zero() { places += 1 }
  places
}

// Whether this is at least the other, and less than a hundredth more.
pub spec fn Ratio.is_just_above(self, other: Ratio) -> Bool {
  0 <= (@top() * other.bottom() - other.top() * @bottom()) * 100 < @bottom() * other.bottom()
}

// Whether this is at least a hundredth more than the other.
pub fn Ratio.is_well_above(self, other: Ratio) -> Bool {
  claim result == (other.is_at_most(self) and not @is_just_above(other))

  gap = @numerator.mul(other.denominator).sub(other.numerator.mul(@denominator))
  gap.mul_int(100).compare(@denominator.mul(other.denominator)) >= 0
}

pub fn Ratio.rounded_up(self, places: Size) -> Ratio {
  require places >= 2
  claim result.is_just_above(self)

  found = @rounded(places, :ceiling)
  spec count = @shifted(places, :ceiling).value()
  spec per_one = power_of_ten(places).value()
  proof ceiling_is_just_above(self, found, count, per_one)
  found
}

proof fn ceiling_is_just_above(value: Ratio, rounded: Ratio, count: Int, per_one: Int) {
  require per_one >= 100, rounded.equals(count, per_one)

  spec error = count * value.bottom() - value.top() * per_one

  require 0 <= error < value.bottom()

  claim rounded.is_just_above(value)
}

// Whether this is a whole number of steps.
pub spec fn Ratio.is_multiple_of(self, step: Ratio) -> Bool {
  any count: Integer { @equals(count.value() * step.top(), step.bottom()) }
}

// Rounds up to a whole number of steps.
pub fn Ratio.rounded_up_to(self, step: Ratio) -> Ratio {
  require step.is_positive()
  claim result.is_multiple_of(step) and @is_at_most(result)
  claim every other: Ratio {
    if other.is_multiple_of(step) and @is_at_most(other) { result.is_at_most(other) }
  }

  count = @numerator.mul(step.denominator).div_rounded(@denominator.mul(step.numerator), :ceiling)
    else panic("a step is never zero")
  found = fraction(count.mul(step.numerator), step.denominator)
  prove every other: Ratio {
    every others: Integer {
      if other.equals(others.value() * step.top(), step.bottom()) and @is_at_most(other) {
        found.is_at_most(other)
      }
    }
  } by {
    ceiling_is_least(self, step, found, count.value(), other, others.value())
  }

  found
}

// If one step fewer than `low` is below the value, any steps that reach it come to at least `low`.
proof fn ceiling_is_least(value: Ratio, step: Ratio, low: Ratio, m: Int, high: Ratio, n: Int) {
  require step.top() > 0, (m - 1) * step.top() * value.bottom() < value.top() * step.bottom()
  require low.equals(m * step.top(), step.bottom()), high.equals(n * step.top(), step.bottom())
  require value.is_at_most(high)
  claim low.is_at_most(high)

  prove value.top() * step.bottom() <= n * step.top() * value.bottom()
  prove m * step.top() * high.bottom() <= high.top() * step.bottom()
}

// Writes the nearest number that has this many decimal places, such as 1234.50.
pub fn Ratio.to_fixed(self, places: Size) -> Text {
  count = @shifted(places, :half_up)
  var digits = count.magnitude.decimal().pad_start(places + 1, '0')
  if places > 0 { digits.insert(digits.size - places, ".") }
  if count.negative { "-{digits}" } else { digits }
}

// Writes the exact value, as 7 or 22/7.
pub Ratio is Shown {
  fn text(self) -> Text {
    if @denominator.to_int() == 1 { "{@numerator}" } else { "{@numerator}/{@denominator}" }
  }
}

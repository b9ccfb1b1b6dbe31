type Small = Int where -1000 <= it <= 1000
type Divisor = Int where -1000 <= it <= 1000 and it != 0

fn of(top: Int, bottom: Int) -> Ratio { fraction(Integer.from_int(top), Integer.from_int(bottom)) }

test "arithmetic gives school fractions" (a: Small, b: Divisor, c: Divisor, d: Divisor) {
  expect of(a, b).plus(of(c, d)) == of(a * d + c * b, b * d)
  expect of(a, b).minus(of(c, d)) == of(a * d - c * b, b * d)
  expect of(a, b).times(of(c, d)) == of(a * c, b * d)
  expect of(a, b).over(of(c, d)) == of(a * d, b * c)
  expect of(a, b).is_below(of(c, d)) == of(a, b).minus(of(c, d)).is_negative()
}

// `==` depends on this. Small numbers share factors in every way, and often cancel to nothing.
test "every answer is in its lowest terms" {
  for a in -6..=6 {
    for c in -6..=6 {
      for (b, d) in [1, 2, 3, 4, 6, 12].flat_map(b => [1, 2, 4, 5, 6, 9].map(d => (b, d))) {
        expect of(a, b).plus(of(c, d)) == of(a * d + c * b, b * d)
        expect of(a, b).times(of(c, d)) == of(a * c, b * d)
        if c != 0 { expect of(a, b).over(of(c, d)) == of(a * d, b * c) }
      }
    }
  }
}

test "a fraction is written in its lowest terms" {
  expect "{of(6, -4)} {of(0, -5)} {of(14, 7)}" == "-3/2 0 2"
}

test "decimals are read exactly" {
  expect parse_decimal("12") == whole(12)
  expect parse_decimal("0.10") == of(1, 10)
  expect parse_decimal("007.25") == of(29, 4)
  expect parse_decimal(each("", ".", "1.", ".5", "-1", "+1", "1e3", "1.2.3", "1 2", "½")) is none
}

test "rounding" {
  expect of(2, 3).to_fixed(2) == "0.67"
  expect of(-1, 200).to_fixed(2) == "-0.01"
  expect of(-1, 300).to_fixed(2) == "0.00"
  expect of(2469, 2).to_fixed(0) == "1235"
  expect of(1, 3).rounded(2, :ceiling) == of(34, 100)
  expect of(1, 4).rounded(2, :ceiling) == of(1, 4)
  expect of(1, 3).rounded_up(of(1, 3).decimal_places()) == of(34, 100)
  expect of(1, 3000).rounded_up(of(1, 3000).decimal_places()) == of(34, 100_000)
  expect of(1, 3).rounded_up(4) == of(3334, 10_000)
}

test "rounding up to a whole number of steps" {
  expect of(1000, 9).rounded_up_to(of(5, 2)) == of(225, 2)
  expect of(225, 2).rounded_up_to(of(5, 2)) == of(225, 2)
  expect of(1, 1000).rounded_up_to(whole(50)) == whole(50)
  expect zero().rounded_up_to(whole(50)) == zero()
}

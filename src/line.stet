// A quantity that changes in a straight line with the release.
import ./ratio { Ratio }

pub data Line { base: Ratio, slope: Ratio }

pub fn constant(value: Ratio) -> Line { Line { base: value, slope: ratio.zero() } }

// The release itself.
pub fn release() -> Line { Line { base: ratio.zero(), slope: ratio.one() } }

// The line's value at a release is `top_at` over `bottom_at`.
pub spec fn Line.top_at(self, release: Ratio) -> Int {
  @base.top() * @slope.bottom() * release.bottom() + @slope.top() * release.top() * @base.bottom()
}

pub spec fn Line.bottom_at(self, release: Ratio) -> Int {
  claim result > 0

  @base.bottom() * @slope.bottom() * release.bottom()
}

pub spec fn Line.reaches(self, value: Ratio, release: Ratio) -> Bool {
  value.top() * @bottom_at(release) <= @top_at(release) * value.bottom()
}

pub spec fn Line.stays_within(self, value: Ratio, release: Ratio) -> Bool {
  @top_at(release) * value.bottom() <= value.top() * @bottom_at(release)
}

pub proof fn stays_within_more(line: Line, release: Ratio, low: Ratio, high: Ratio) {
  claim if line.stays_within(low, release) and low.is_at_most(high) {
    line.stays_within(high, release)
  }
}

pub fn Line.at(self, release: Ratio) -> Ratio {
  claim result.equals(@top_at(release), @bottom_at(release))

  rise = @slope.times(release)
  value = @base.plus(rise)
  proof ratio.same_sum(
    value,
    @base,
    rise,
    @slope.top() * release.top(),
    @slope.bottom() * release.bottom(),
  )
  value
}

// This is much quicker than `at`, since it has no fraction to reduce.
pub fn Line.sign_at(self, release: Ratio) -> Int {
  claim (result < 0) == (@top_at(release) < 0) and (result == 0) == (@top_at(release) == 0)

  fixed = @base.numerator.mul(@slope.denominator).mul(release.denominator)
  fixed.add(@slope.numerator.mul(release.numerator).mul(@base.denominator)).sign()
}

pub fn Line.is_enough_at(self, value: Ratio, release: Ratio) -> Bool {
  claim result == @reaches(value, release)

  not @at(release).is_below(value)
}

pub fn Line.plus(self, other: Line) -> Line {
  Line { base: @base.plus(other.base), slope: @slope.plus(other.slope) }
}

pub fn Line.negated(self) -> Line { Line { base: @base.negated(), slope: @slope.negated() } }

pub fn Line.times(self, factor: Ratio) -> Line {
  Line { base: @base.times(factor), slope: @slope.times(factor) }
}

// Returns the release at which the line has this value.
pub fn Line.crossing(self, value: Ratio) -> Ratio {
  require not @slope.is_zero()
  claim value.equals(@top_at(result), @bottom_at(result))

  rise = value.minus(@base)
  found = rise.over(@slope)
  proof ratio.same_fraction(
    rise,
    @slope.top() * found.top(),
    @slope.bottom() * found.bottom(),
    value.top() * @base.bottom() - @base.top() * value.bottom(),
    value.bottom() * @base.bottom(),
  )
  found
}

// How far the line is above the value, times a positive number that clears the denominators.
spec fn Line.surplus(self, value: Ratio, release: Ratio) -> Int {
  @top_at(release) * value.bottom() - value.top() * @bottom_at(release)
}

proof fn signs_follow(after: Int, before: Int, p: Int, q: Int, slope: Int, scale: Int, gap: Int) {
  require p > 0, q > 0, scale > 0, after * p - before * q == slope * scale * gap
  claim if before == 0 and slope > 0 { (after >= 0) == (gap >= 0) }
  claim if slope <= 0 and gap >= 0 and after >= 0 { before >= 0 }
  claim if slope >= 0 and gap >= 0 and before >= 0 { after >= 0 }
}

// A rising line reaches a value from where it crosses it. A line that doesn't rise never starts to,
// and one that doesn't fall never stops.
pub proof fn reaching_follows_slope(line: Line, value: Ratio, from: Ratio, to: Ratio) {
  claim if line.slope.top() > 0 and value.equals(line.top_at(from), line.bottom_at(from)) {
    line.reaches(value, to) == from.is_at_most(to)
  }

  claim if line.slope.top() <= 0 and from.is_at_most(to) and line.reaches(value, to) {
    line.reaches(value, from)
  }

  claim if line.slope.top() >= 0 and from.is_at_most(to) and line.reaches(value, from) {
    line.reaches(value, to)
  }

  // From one release to the other, the surplus changes by the slope times the gap between them.
  signs_follow(
    line.surplus(value, to),
    line.surplus(value, from),
    from.bottom(),
    to.bottom(),
    line.slope.top(),
    line.base.bottom() * value.bottom(),
    to.top() * from.bottom() - from.top() * to.bottom(),
  )
}

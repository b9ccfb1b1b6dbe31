// A quantity that changes in a straight line with the release.
import ./ratio { Ratio }

pub data Line { base: Ratio, slope: Ratio }

pub fn constant(value: Ratio) -> Line { Line { base: value, slope: ratio.zero() } }

// The release itself.
pub fn release() -> Line { Line { base: ratio.zero(), slope: ratio.one() } }

pub fn Line.at(self, release: Ratio) -> Ratio { @base.plus(@slope.times(release)) }

pub fn Line.plus(self, other: Line) -> Line {
  Line { base: @base.plus(other.base), slope: @slope.plus(other.slope) }
}

pub fn Line.times(self, factor: Ratio) -> Line {
  Line { base: @base.times(factor), slope: @slope.times(factor) }
}

// Returns the release at which the line has this value.
pub fn Line.crossing(self, value: Ratio) -> Ratio {
  require not @slope.is_zero()

  value.minus(@base).over(@slope)
}

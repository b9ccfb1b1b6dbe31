// Rivers whose outlet is a hair from the release, so that rounding it either way matters.
import ../plan
import ../samples { Sample }

// From a few places, to more than any figure gets.
pub type Places = Size where 2 <= it <= 16

// Returns the sample twice. Its outlet passes the release that it would need with no limit, rounded
// down in the first and up in the second.
pub fn with_close_outlets(sample: Sample, places: Places) -> List<Sample> {
  release = plan.make(sample.with_outlet(none).river()).release.exact
  [Round.floor, :ceiling].map(direction => sample.with_outlet(release.rounded(places, direction)))
}

import ./relation
import ./samples

// Joins these corners, each a release and an arrival, and then goes on at the given slope.
fn through(corners: [(Int, Int)], last_slope: Int) -> List<Segment> {
  List.filled_by(corners.size, index => {
    (release, arrival) = corners[index]
    next = corners.get(index + 1)
    slope = match next {
      some((to, then)) => ratio.whole(then - arrival).over(ratio.whole(to - release))
      none => ratio.whole(last_slope)
    }

    Segment {
      start: ratio.whole(release),
      end: next.map(corner => ratio.whole(corner.0)),
      arrival: Line { base: ratio.whole(arrival).minus(slope.times(ratio.whole(release))), slope },
      takes: [],
      spilling: [],
    }
  })
}

// It's flat, rises, stays flat, dips, and then climbs past where it was.
fn hilly(last_slope: Int) -> List<Segment> {
  through([(0, 1), (10, 1), (20, 4), (30, 4), (40, 2), (80, 6)], last_slope)
}

test "the smallest release is where the curve first gets to the target" {
  releases = [0, 1, 2, 4, 5, 6, 7].map(target => smallest_release(hilly(0), ratio.whole(target)))
  expect releases.map(found => found.map(release => "{release}") else "none")
    == ["0", "0", "40/3", "20", "70", "80", "none"]
  expect smallest_release(hilly(1), ratio.whole(1006)) == ratio.whole(1080)
}

fn shown_ranges(segments: [Segment]) -> List<Text> {
  useless_ranges(segments).map(range => {
    "{range.start} to {range.end.map(end => "{end}") else "any"} {range.segments}"
  })
}

test "a useless range lasts until the arrival beats its best" {
  expect shown_ranges(hilly(0)) == ["0 to 10 [0]", "20 to 60 [2, 3, 4]", "80 to any [5]"]
  expect shown_ranges(hilly(1)) == ["0 to 10 [0]", "20 to 60 [2, 3, 4]"]
  expect shown_ranges(through([(0, 0)], 1)) == []
}

test "the curve stops at the most that the dam can release" {
  expect shown_ranges(up_to(hilly(0), ratio.whole(50))) == ["0 to 10 [0]", "20 to 50 [2, 3, 4]"]
  expect shown_ranges(up_to(hilly(0), ratio.whole(20))) == ["0 to 10 [0]"]
  expect shown_ranges(up_to(hilly(0), ratio.zero())) == []
  expect [0, 50, 70, 900].map(most => "{highest_arrival(up_to(hilly(0), ratio.whole(most)))}")
    == ["1", "4", "5", "6"]
}

fn expect_right_ranges(segments: [Segment], releases: [Ratio]) {
  ranges = useless_ranges(segments)
  for release in releases {
    arrival = segment_at(segments, release).arrival.at(release)
    smaller_would_do = smallest_release(segments, arrival) != release
    expect smaller_would_do == ranges.any(range => {
      range.start.is_below(release) and not (range.end is some(end) and end.is_below(release))
    })
  }
}

type Height = Int where 0 <= it <= 4

test "a release is called useless just if a smaller one would do" (
  heights: [Height; 6],
  rises: Bool,
) {
  segments = through(List.filled_by(6, index => (index * 12, Int(heights[index]))), Int(rises))
  expect_right_ranges(segments, List.filled_by(120, release => ratio.whole(release)))
}

test "on random rivers, a release is called useless just if a smaller one would do" (seed: u32) {
  segments = relation.trace_curve(samples.draw(seed).river(), :whole)
  grid = List.filled_by(60, release => ratio.whole(release))
  expect_right_ranges(segments, grid + segments.map(segment => segment.start))
}

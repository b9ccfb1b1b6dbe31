// Joins these corners, each a release and an arrival, and then goes on at the given slope.
fn through(corners: [(Int, Int)], last_slope: Int) -> List<Segment> {
  List.filled_by(corners.size, index => {
    (release, arrival) = corners[index]
    next = corners.get(index + 1)
    slope = match next {
      some((to, then)) => ratio.whole(then - arrival).over(ratio.whole(to - release))
      none => ratio.whole(last_slope)
    }

    Segment {
      start: ratio.whole(release),
      end: next.map(corner => ratio.whole(corner.0)),
      arrival: Line { base: ratio.whole(arrival).minus(slope.times(ratio.whole(release))), slope },
      takes: [],
      spilling: [],
    }
  })
}

// It's flat, rises, stays flat, dips, and then climbs past where it was.
fn hilly(last_slope: Int) -> List<Segment> {
  through([(0, 1), (10, 1), (20, 4), (30, 4), (40, 2), (80, 6)], last_slope)
}

test "the smallest release is where the curve first gets to the target" {
  releases = [0, 1, 2, 4, 5, 6, 7].map(target => smallest_release(hilly(0), ratio.whole(target)))
  expect releases.map(found => found.map(release => "{release}") else "none")
    == ["0", "0", "40/3", "20", "70", "80", "none"]
  expect smallest_release(hilly(1), ratio.whole(1006)) == ratio.whole(1080)
}

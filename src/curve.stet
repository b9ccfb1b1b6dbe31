// The relation between release and arrival, as straight segments that join end to end.
import ./line { Line }
import ./ratio { Ratio }
import ./river { GateStep }

// Both ends belong to a segment, and one with no end goes on forever.
pub data Segment {
  start: Ratio,
  end: Ratio?,
  arrival: Line,
  takes: List<Frozen<Line>>,  // for each of `River.users`
  spilling: List<Size>,       // the positions in `River.stretches` where extra water spills
  // Whether the water does just what it did in the segment before, and only counts toward another
  // licence, or none.
  is_continuation: Bool = false,
}

pub spec fn Segment.spans(self, release: Ratio) -> Bool {
  @start.is_at_most(release) and if @end is some(end) { release.is_at_most(end) }
}

pub spec fn Segment.delivers(self, target: Ratio, release: Ratio) -> Bool {
  @spans(release) and @arrival.reaches(target, release)
}

pub spec fn is_endless(segments: [Segment]) -> Bool {
  segments.last() is some(last) and last.end is none
}

pub fn Segment.includes(self, release: Ratio) -> Bool {
  claim result == @spans(release)

  not release.is_below(@start) and not (@end is some(end) and end.is_below(release))
}

pub fn segment_at(segments: [Segment], release: Ratio) -> read Segment {
  segments.first_where(segment => segment.includes(release))
    else panic("the segments include every release that the dam can make")
}

pub fn is_enough(segments: [Segment], target: Ratio, release: Ratio) -> Bool {
  claim result == any segment in segments { segment.delivers(target, release) }

  segments.any(
    segment => segment.includes(release) and segment.arrival.is_enough_at(target, release)
  )
}

pub fn Segment.smallest_release(self, target: Ratio) -> Ratio? {
  claim if result is some(found) { @delivers(target, found) }
  claim every other: Ratio {
    if @delivers(target, other) { result is some(found) and found.is_at_most(other) }
  }

  if @arrival.is_enough_at(target, @start) {
    return if @includes(@start) { @start } else { none }
  }

  if not @arrival.slope.is_positive() {
    prove every other: Ratio { not @delivers(target, other) } by {
      line.reaching_follows_slope(@arrival, target, @start, other)
    }

    return none
  }

  crossing = @arrival.crossing(target)
  prove every other: Ratio {
    @arrival.reaches(target, other) == crossing.is_at_most(other)
  } by {
    line.reaching_follows_slope(@arrival, target, crossing, other)
  }

  prove every other: Ratio {
    if @delivers(target, other) { @spans(crossing) }
  } by {
    if @end is some(end) { ratio.order_is_transitive(crossing, other, end) }
  }

  if @includes(crossing) { crossing } else { none }
}

proof fn delivers_between(segment: Segment, target: Ratio, low: Ratio, middle: Ratio, high: Ratio) {
  require segment.delivers(target, low), segment.delivers(target, high)
  require low.is_at_most(middle), middle.is_at_most(high)
  claim segment.delivers(target, middle)

  line.reaching_follows_slope(segment.arrival, target, low, middle)
  line.reaching_follows_slope(segment.arrival, target, middle, high)
}

// Returns the smallest release in this segment that's enough, and is a whole number of steps.
pub fn Segment.smallest_setting(self, target: Ratio, step: GateStep) -> Ratio? {
  claim if result is some(found) { found.is_multiple_of(step) and @delivers(target, found) }
  claim every other: Ratio {
    if other.is_multiple_of(step) and @delivers(target, other) {
      result is some(found) and found.is_at_most(other)
    }
  }

  release = try @smallest_release(target)
  setting = release.rounded_up_to(step)
  prove every other: Ratio {
    if other.is_multiple_of(step) and @delivers(target, other) { @delivers(target, setting) }
  } by {
    delivers_between(self, target, release, setting, other)
  }

  if @includes(setting) and @arrival.is_enough_at(target, setting) { setting } else { none }
}

// Reads the curve backward, from an arrival to a release. It needn't rise all the way.
pub fn smallest_release(segments: [Segment], target: Ratio) -> Ratio? {
  claim if result is some(found) {
    any segment in segments { segment.delivers(target, found) }
  }

  // No smaller release would do, and if there's no answer then no release would.
  claim every segment in segments {
    every other: Ratio {
      if segment.delivers(target, other) { result is some(found) and found.is_at_most(other) }
    }
  }

  candidates = segments.filter_map(segment => segment.smallest_release(target))
  lowest = ratio.least(candidates)
  prove every segment in segments {
    every other: Ratio {
      if segment.delivers(target, other) { lowest is some(found) and found.is_at_most(other) }
    }
  } by {
    if segment.smallest_release(target) is some(own) and lowest is some(found) {
      ratio.order_is_transitive(found, own, other)
    }
  }

  lowest
}

// Cuts the curve off at the most that the dam can release.
pub fn up_to(segments: [Segment], most: Ratio) -> List<Segment> {
  var kept = List<Segment>()
  for segment in segments {
    if segment.includes(most) { return kept + [Segment { ..segment, end: most }] }
    kept.push(segment)
  }

  panic("the curve gets to the outlet's limit")
}

// The curve has to end or level off.
pub fn highest_arrival(segments: [Segment]) -> Ratio {
  claim every segment in segments {
    if segment.end is some(end) { segment.arrival.stays_within(result, end) }
  }

  var highest = segments[0].arrival.at(segments[0].start)
  for index, segment in segments {
    invariant every done in segments[..index] {
      if done.end is some(end) { done.arrival.stays_within(highest, end) }
    }

    end = segment.end else continue
    arrival = segment.arrival.at(end)
    prove every done in segments[..=index] {
      if done.end is some(bend) {
        done.arrival.stays_within(if highest.is_at_most(arrival) { arrival } else { highest }, bend)
      }
    } by {
      if done.end is some(bend) { line.stays_within_more(done.arrival, bend, highest, arrival) }
      line.stays_within_more(segment.arrival, end, arrival, highest)
    }

    if highest.is_below(arrival) { highest = arrival }
  }

  highest
}

// Every release above `start`, up to and including `end`, delivers no more than `start` does.
pub data UselessRange { start: Ratio, end: Ratio?, segments: List<Size> }

// After a dip, extra water is still useless until the arrival is back to the best so far.
pub fn useless_ranges(segments: [Segment]) -> List<UselessRange> {
  var ranges = List<UselessRange>(), best = segments[0].arrival.at(segments[0].start)
  for index, segment in segments {
    var end = segment.end
    if segment.arrival.slope.is_positive() and segment.smallest_release(best) is some(recovery) {
      end = recovery
      if segment.end is some(top) { best = segment.arrival.at(top) }
    }

    if end == segment.start { continue }
    if edit ranges.last() is some(range) and range.end == segment.start {
      range.end = end
      range.segments.push(index)
    } else {
      ranges.push(UselessRange { start: segment.start, end, segments: [index] })
    }
  }

  ranges
}

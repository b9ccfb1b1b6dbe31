import ./accounts
import ./description
import ./model
import ./ratio { Ratio }
import ./samples { peaked_description }

// Returns each segment's start, and the takes and the arrival there.
fn bends_of(text: Str) -> List<Text> {
  trace_curve(description.read(text), :whole).map(segment => {
    takes = segment.takes.map(each => each.at(segment.start))
    "{segment.start}: {takes} {segment.arrival.at(segment.start)}"
  })
}

fn bends(lines: Str) -> List<Text> { bends_of("dam D\nwetland W: needs 1\n{lines}") }

test "a threshold bends the curve" {
  described = description.read(
    "dam D\nwetland W: needs 1\nstretch s: from D, to W, spills 50% above 100, loses 10%"
  )
  expect trace_curve(described, :whole)
      .map(each => "{each.start} {each.arrival.slope} {each.spilling}")
    == ["0 9/10 []", "100 9/20 [0]"]
}

test "a junior upstream leaves water for a senior downstream, and for the loss on the way" {
  expect bends("""
    stretch a: from D, to A, loses 50%
    stretch b: from A, to W
    user junior: at D, rank 2, takes up to 30
    user senior: at A, rank 1, takes up to 10
    """)
    == ["0: [0, 0] 0", "20: [10, 0] 0", "50: [10, 30] 0"]
}

test "a junior may take what would spill before it reached the senior" {
  expect bends("""
    stretch a: from D, to A, spills 100% above 4
    stretch b: from A, to W
    user junior: at D, rank 2, takes up to 30
    user senior: at A, rank 1, takes up to 10
    """)
    == ["0: [0, 0] 0", "4: [4, 0] 0", "34: [4, 30] 0"]
}

test "a junior on another branch isn't held back" {
  expect bends("""
    stretch a: from D, to A, carries 50%
    stretch b: from D, to B
    stretch c: from B, to W
    end A
    user senior: at A, rank 1, takes up to 100
    user junior: at B, rank 2, takes up to 10
    """)
    == ["0: [0, 0] 0", "20: [10, 10] 0", "200: [100, 10] 90"]
}

test "a senior has first call on what a junior returns" {
  // Only the farm's drain feeds B, where the town comes before the orchard.
  expect bends("""
    stretch a: from D, to W
    end B
    user town: at B, rank 1, takes up to 3
    user farm: at D, rank 2, takes up to 10, returns 50% to B
    user orchard: at B, rank 3, takes up to 10
    """)
    == ["0: [0, 0, 0] 0", "6: [3, 6, 0] 0", "10: [3, 10, 2] 0"]
}

test "a junior goes out of turn if their drain is the best way to supply someone more senior" {
  // Down the river, the town would need all of a release of 100, and leave the orchard nothing.
  expect bends("""
    stretch a: from D, to A, loses 90%
    stretch b: from A, to W
    user town: at A, rank 1, takes up to 10
    user orchard: at D, rank 2, takes up to 100
    user farm: at D, rank 3, takes up to 20, returns 50% to A
    """)
    == ["0: [0, 0, 0] 0", "20: [10, 0, 20] 0", "120: [10, 100, 20] 0"]
}

test "more release can mean less arrival" {
  expect bends_of(peaked_description(needs: "1"))
    == ["0: [0, 0] 0", "40: [30, 0] 10", "60: [30, 30] 0", "200: [30, 100] 0"]
}

test "a junior leaves water for a licence, and for the loss on the way" {
  expect bends("""
    stretch a: from D, to W, loses 50%
    user junior: at D, rank 3, takes up to 30
    licence reserve: rank 2
    user senior: at D, rank 1, takes up to 10
    """)
    == ["0: [0, 0, 0] 0", "10: [10, 0, 0] 0", "12: [10, 1, 0] 1", "42: [10, 1, 30] 1"]
}

test "a licence that's short doesn't hold back water that could never reach it" {
  expect bends("""
    stretch a: from D, to W, spills 100% above 0.5
    licence reserve: rank 1
    user junior: at D, rank 2, takes up to 30
    """)
    == ["0: [0, 0] 0", "1/2: [1/2, 0] 1/2", "61/2: [1/2, 30] 1/2"]
}

// Returns the segment's ends, and a release between them. An endless one is tried far out.
fn probes(segment: Segment) -> List<Ratio> {
  end = segment.end else segment.start.plus(ratio.whole(1_000_000))
  [segment.start, segment.start.plus(end.minus(segment.start).over(ratio.whole(3))), end]
}

test "the takes and the arrival match the model's, all along the curve" (seed: u32) {
  set_time_limit(120s)
  sample = each(samples.draw(seed), samples.draw_licensed(seed))
  described = sample.river()
  segments = trace_curve(described, :whole)
  expect segments[0].start.is_zero()
  for index, segment in segments {
    expect segment.end == segments.get(index + 1)?.start
    for release in probes(segment) {
      expect segment.includes(release)
      var takes = Map<Text, Ratio>(), gets = Map<Text, Ratio>()
      for at, user in described.users {
        edit shares = if user.is_licence { gets } else { takes }
        shares[user.name] = segment.takes[at].at(release)
      }

      expect model.outcome(sample, release)
        == model.Outcome { takes, gets, arrival: segment.arrival.at(release) }
    }
  }
}

test "the river can really supply those takes, and then delivers that arrival" (seed: u32) {
  sample = each(samples.draw(seed), samples.draw_licensed(seed)).river()
  for segment in trace_curve(sample, :whole) {
    for release in probes(segment) {
      takes = segment.takes.map(each => each.at(release))
      found = accounts.follow(sample, release, takes.map(each => each))
      expect found.uses.map(use => found.in_units(use.taken)) == takes
      expect found.in_units(found.delivered) == segment.arrival.at(release)
      for stretch in sample.stretches { expect found.outflows[stretch.from].is_zero() }
    }
  }
}

test "nobody loses water because a junior joins the river" (seed: u32) {
  sample = samples.draw(seed).river()
  if sample.users.is_empty() { return }
  seniors = sample.users[..sample.users.size - 1]
  before = trace_curve(River { ..sample, users: seniors }, :whole)
  for segment in trace_curve(sample, :whole) {
    for release in probes(segment) {
      // A junior's drain may help someone, so the most senior user who notices has to gain.
      for index, had in curve.segment_at(before, release).takes {
        gain = segment.takes[index].at(release).minus(had.at(release))
        expect not gain.is_negative()
        if gain.is_positive() { break }
      }
    }
  }
}

test "licences cost nothing to a user who outranks them all, or to the wetland" (seed: u32) {
  set_time_limit(120s)
  sample = each(samples.draw(seed), samples.draw(seed, max_places: 16, max_users: 16))
  licensed = sample.with_licences(seed).river()
  seniors = licensed.users.find_where(user => user.is_licence) else panic("there's a licence")
  (curve_with, curve_without) = (trace_curve(licensed, :whole), trace_curve(sample.river(), :whole))
  for release in (curve_with + curve_without).flat_map(segment => probes(segment)) {
    now = curve.segment_at(curve_with, release)
    before = curve.segment_at(curve_without, release)
    expect not now.arrival.at(release).is_below(before.arrival.at(release))
    for user in 0..seniors {
      expect now.takes[user].at(release) == before.takes[user].at(release)
    }
  }
}

// This has bends at releases of 100, 200 and 300.
fn three_spills(target: Str) -> River {
  description.read("""
    dam D
    wetland W: needs {target}
    stretch a: from D, to A, spills 50% above 300
    stretch b: from A, to B, spills 50% above 200
    stretch c: from B, to W, spills 50% above 100
    """)
}

test "a curve to a release and the target stops once it's past both" {
  (release, target, count) = each(
    (100, "99.99", 1),
    (100, "99.991", 2),  // This could be rounded up to the bend.
    (101, "0", 2),
    (0, "160", 3),
    (0, "1000", 4),
  )
  extent = Extent.to_release_and_target(ratio.whole(release))
  expect trace_curve(three_spills(target), extent).size == count
}

test "a curve to a release alone stops there, whatever the target" {
  (release, count) = each((0, 1), (100, 1), (101, 2), (301, 4))
  extent = Extent.to_release(ratio.whole(release))
  expect trace_curve(three_spills(each("0", "1000")), extent).size == count
}

test "a curve that stops early is the start of the whole one" (seed: u32, at_least: u8) {
  drawn = samples.draw(seed, max_places: 16, max_users: 16)
  sample = each(drawn, drawn.with_licences(seed), samples.draw_peaked(seed, false)).river()
  release = ratio.whole(at_least)
  whole = trace_curve(sample, :whole)
  for extent in [Extent.to_release(release), :to_release_and_target(release)] {
    start = trace_curve(sample, extent)
    expect start == whole[..start.size]
  }
}

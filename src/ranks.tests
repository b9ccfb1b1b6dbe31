import random
import ./curve
import ./description
import ./relation
import ./samples

fn accepts(lines: Str, release: Int, takes: [Int]) -> Bool {
  described = description.read("dam D\nwetland W: needs 1\n{lines}")
  books = accounts.follow(described, ratio.whole(release), takes.map(each => ratio.whole(each)))
  verify(books, described, ratio.whole(release))
}

test "a junior may only take what a senior downstream doesn't need" {
  lines = """
    stretch a: from D, to A, loses 50%
    stretch b: from A, to W
    user junior: at D, rank 2, takes up to 30
    user senior: at A, rank 1, takes up to 10
    """
  expect accepts(lines, 30, [10, 10])
  expect not accepts(lines, 30, [10, 12])  // The senior gets only 9.
  expect not accepts(lines, 30, [10, 8])   // The junior could have more, at no cost to the senior.
  expect not accepts(lines, 30, [0, 0])
}

test "of equal ranks, the user who's listed first has to be served first" {
  lines = """
    stretch s: from D, to W
    user first: at D, rank 1, takes up to 10
    user second: at D, rank 1, takes up to 10
    """
  expect accepts(lines, 12, [10, 2])
  expect not accepts(lines, 12, each([6, 6], [2, 10]))
}

test "a junior whose drain supplies a senior has to take their water" {
  lines = """
    stretch a: from D, to W
    end B
    user town: at B, rank 1, takes up to 3
    user farm: at D, rank 2, takes up to 4, returns 50% to B
    """
  expect accepts(lines, 10, [2, 4])
  expect not accepts(lines, 10, [1, 2])
}

test "a junior may only take what a licence doesn't need, and isn't held back for more" {
  lines = """
    stretch a: from D, to W, loses 50%
    licence reserve: rank 1
    user junior: at D, rank 2, takes up to 30
    """
  expect accepts(lines, 10, [1, 8])
  expect not accepts(lines, 10, each([1, 10], [1, 7], [0, 8]))
}

// These rivers are too large for the slow model.
test "the ranks are honored all along the curve, on large rivers" (seed: u32) {
  set_time_limit(120s)
  (max_places, max_users) = each((16, 16), (8, 30))
  drawn = samples.draw(seed, max_places, max_users)
  sample = each(drawn, drawn.with_licences(seed)).river()
  for segment in relation.trace_curve(sample, :whole) {
    end = segment.end else segment.start.plus(ratio.whole(1000))
    for release in [segment.start, segment.start.plus(end).over(ratio.whole(2))] {
      books = accounts.follow(sample, release, segment.takes.map(each => each.at(release)))
      expect verify(books, sample, release)
      expect books.in_units(books.delivered) == segment.arrival.at(release)
    }
  }
}

test "no other way of sharing is accepted" (seed: u32) {
  sample = each(samples.draw(seed), samples.draw_licensed(seed)).river()
  var rng = random.new(seed)
  release = ratio.whole(rng.below(30))
  fair = curve.segment_at(relation.trace_curve(sample, :whole), release).takes
    .map(each => each.at(release))
  for changed, user in sample.users {
    for allowance in [ratio.zero(), fair[changed].over(ratio.whole(2)), user.entitlement] {
      allowances = List.filled_by(fair.size, at => if at == changed { allowance } else { fair[at] })
      books = accounts.follow(sample, release, allowances.map(each => each))
      expect verify(books, sample, release)
        == (books.uses.map(use => books.in_units(use.taken)) == fair)
    }
  }
}

import ./description

// Returns each segment's start, and the takes and the arrival there.
fn bends(lines: Str) -> List<Text> {
  trace_curve(description.read("dam D\nwetland W: needs 1\n{lines}")).map(segment => {
    takes = segment.takes.map(each => each.at(segment.start))
    "{segment.start}: {takes} {segment.arrival.at(segment.start)}"
  })
}

test "a threshold bends the curve" {
  described = description.read(
    "dam D\nwetland W: needs 1\nstretch s: from D, to W, spills 50% above 100, loses 10%"
  )
  expect trace_curve(described).map(each => "{each.start} {each.arrival.slope} {each.spilling}")
    == ["0 9/10 []", "100 9/20 [0]"]
}

test "a junior upstream leaves water for a senior downstream, and for the loss on the way" {
  expect bends("""
    stretch a: from D, to A, loses 50%
    stretch b: from A, to W
    user junior: at D, rank 2, takes up to 30
    user senior: at A, rank 1, takes up to 10
    """)
    == ["0: [0, 0] 0", "20: [10, 0] 0", "50: [10, 30] 0"]
}

test "a junior may take what would spill before it reached the senior" {
  expect bends("""
    stretch a: from D, to A, spills 100% above 4
    stretch b: from A, to W
    user junior: at D, rank 2, takes up to 30
    user senior: at A, rank 1, takes up to 10
    """)
    == ["0: [0, 0] 0", "4: [4, 0] 0", "34: [4, 30] 0"]
}

test "a junior on another branch isn't held back" {
  expect bends("""
    stretch a: from D, to A, carries 50%
    stretch b: from D, to B
    stretch c: from B, to W
    end A
    user senior: at A, rank 1, takes up to 100
    user junior: at B, rank 2, takes up to 10
    """)
    == ["0: [0, 0] 0", "20: [10, 10] 0", "200: [100, 10] 90"]
}

test "a senior has first call on what a junior returns" {
  // Only the farm's drain feeds B, where the town comes before the orchard.
  expect bends("""
    stretch a: from D, to W
    end B
    user town: at B, rank 1, takes up to 3
    user farm: at D, rank 2, takes up to 10, returns 50% to B
    user orchard: at B, rank 3, takes up to 10
    """)
    == ["0: [0, 0, 0] 0", "6: [3, 6, 0] 0", "10: [3, 10, 2] 0"]
}

test "more release can mean less arrival" {
  // The town needs both branches at first. As its own branch grows, the farm may drain the other.
  expect bends("""
    stretch a: from D, to Town, carries 50%
    stretch b: from D, to Farm
    stretch c: from Farm, to Town, carries 50%
    stretch d: from Farm, to W
    end Town
    user town: at Town, rank 1, takes up to 30
    user farm: at Farm, rank 2, takes up to 100
    """)
    == ["0: [0, 0] 0", "40: [30, 0] 10", "60: [30, 30] 0", "200: [30, 100] 0"]
}

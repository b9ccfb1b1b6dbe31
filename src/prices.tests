import ./description

// Returns the price of water that arrives at each place, where the dam's is 1.
fn relative_prices(lines: Str, release: Int, user: Size) -> List<Text> {
  described = description.read("dam D\nwetland W: needs 1\n{lines}")
  places = Market(described, ratio.whole(release)).prices_for(described, user).places
  at_dam = (copy places[described.dam].arriving).to_integer()
  described.flow_order.map(place => {
    price = ratio.fraction((copy places[place].arriving).to_integer(), at_dam)
    "{described.places[place]} {price}"
  })
}

test "water is dearer below a loss or a spill, and worth nothing below the user" {
  lines = """
    stretch a: from D, to A, loses 50%
    stretch b: from A, to B, spills 75% above 10
    stretch c: from B, to W
    user town: at B, rank 1, takes up to 100
    """
  expect relative_prices(lines, 10, 0) == ["D 1", "A 2", "B 2", "W 0"]
  expect relative_prices(lines, 30, 0) == ["D 1", "A 2", "B 8", "W 0"]
}

test "a junior's prices count what a senior downstream needs" {
  lines = """
    stretch a: from D, to A, loses 50%
    stretch b: from A, to W
    user junior: at D, rank 2, takes up to 30
    user senior: at A, rank 1, takes up to 10
    """
  expect relative_prices(lines, 25, 1) == ["D 1", "A 2", "W 0"]
}

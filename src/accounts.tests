import ./description

const marshes: Str = embed "../examples/marshes.river"

fn amounts(numbers: [Int]) -> List<Amount> { numbers.map(number => ratio.whole(number)) }

fn Accounts.figures(self, drops: [Nat]) -> Text { drops.map(each => "{@in_units(each)}").join(" ") }

test "a release is followed down the example, as it was by hand" {
  found = follow(description.read(marshes), ratio.whole(4000), amounts([100, 60, 700, 300]))

  // Dubbo gets 3840 + 150 and sends on 3230. Warren gets 2907 and sends on 2607.
  expect found.uses.map(use => found.figures([use.taken, use.returned, use.consumed]))
    == ["100 40 60", "60 0 60", "700 0 700", "300 60 240"]
  expect found.passages.map(each => found.figures([each.entered, each.spilled, each.lost])) == [
    "4000 0 160",
    "3230 0 323",
    "2607/5 0 2607/20",
    "10428/5 13284/25 9714/125",
    "192066/125 0 0",
  ]
  expect found.figures([found.delivered]) == "192066/125"
  expect found.figures(found.outflows.filter(each => not each.is_zero())) == "6621/20"
}

test "a user takes the least of allowance, entitlement and what's there" {
  described = description.read("""
    dam D
    wetland W: needs 1
    stretch s: from D, to W
    user a: at D, rank 1, takes up to 10, returns 100%
    user b: at D, rank 2, takes up to 10
    user c: at D, rank 3, takes up to 10
    """)
  found = follow(described, ratio.whole(20), amounts([99, 3, 10]))
  expect found.figures(found.uses.map(use => use.taken)) == "10 3 7"
  expect found.figures([found.delivered]) == "10"
}

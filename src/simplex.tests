// Builds `base + slope * release + weights[0] * u0 + …`.
fn formula(base: Int, slope: Int, weights: [Int]) -> Formula {
  var built = known(Line { base: ratio.whole(base), slope: ratio.whole(slope) })
  for index, weight in weights { built.add_times(unknown(index), ratio.whole(weight)) }
  built
}

fn shown(pieces: [Piece]) -> List<Text> {
  pieces.map(piece => {
    "from {piece.start}: " + piece.unknowns.map(each => "{each.base} + {each.slope}r").join(", ")
  })
}

test "with nothing to satisfy, every unknown is zero" {
  expect shown(solve(0, [])) == ["from 0: "]
  expect shown(solve(1, [formula(1, 1, [1])])) == ["from 0: 0 + 0r"]
}

test "a shortage falls on the last unknown first" {
  // u0 + u1 >= 10 - 3r, and u1 <= 4.
  expect shown(solve(2, [formula(-10, 3, [1, 1]), formula(4, 0, [0, -1])]))
    == ["from 0: 6 + -3r, 4 + 0r", "from 2: 0 + 0r, 10 + -3r", "from 10/3: 0 + 0r, 0 + 0r"]
}

test "the multipliers name the formulas that hold an unknown up" {
  // u0 + 2 u1 >= 10 - r, and u1 <= 4. At 0, u0 is 2 plus the first formula and twice the second.
  formulas = [formula(-10, 1, [1, 2]), formula(4, 0, [0, -1])]
  expect "{solve_at(2, formulas, ratio.zero()).multipliers(0).sorted_by(each => each.0)}"
    == "[(0, 1), (1, 2)]"
  expect "{solve_at(2, formulas, ratio.whole(6)).multipliers(1)}" == "[(0, 1/2)]"
  expect solve_at(2, formulas, ratio.whole(20)).multipliers(1).is_empty()
}

test "formulas that bind at the same release make one bend" {
  same = [formula(5, -1, [1]), formula(10, -2, [2]), formula(5, -1, [2])]
  expect shown(solve(1, same)) == ["from 0: 0 + 0r", "from 5: -5 + 1r"]
}

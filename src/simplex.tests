// Builds `base + slope * release + weights[0] * u0 + …`.
fn formula(base: Int, slope: Int, weights: [Int]) -> Formula {
  var built = known(Line { base: ratio.whole(base), slope: ratio.whole(slope) })
  for index, weight in weights { built.add_times(value_at(index), ratio.whole(weight)) }
  built
}

fn problem(unknown_count: Size, formulas: [Formula], ceilings: [Int] = []) -> Problem {
  Problem { unknown_count, formulas, ceilings: ceilings.map(each => ratio.whole(each)) }
}

// Returns the unknowns in each piece.
fn shown(given: Problem) -> List<Text> {
  var basis = Basis(given), pieces = List<Text>(), start = ratio.zero()
  loop {
    piece = basis.piece_from(start)
    unknowns = piece.values[..given.unknown_count].map(each => "{each.base} + {each.slope}r")
    pieces.push("from {piece.start}: {unknowns.join(", ")}")
    start = piece.end else return pieces
  }
}

test "with nothing to satisfy, every unknown is zero" {
  expect shown(problem(0, [])) == ["from 0: "]
  expect shown(problem(1, [formula(1, 1, [1])])) == ["from 0: 0 + 0r"]
}

test "a shortage falls on the last unknown first" {
  // u0 + u1 >= 10 - 3r, and u1 <= 4.
  expect shown(problem(2, [formula(-10, 3, [1, 1]), formula(4, 0, [0, -1])]))
    == ["from 0: 6 + -3r, 4 + 0r", "from 2: 0 + 0r, 10 + -3r", "from 10/3: 0 + 0r, 0 + 0r"]
}

test "the multipliers name the formulas that hold an unknown up" {
  // u0 + 2 u1 >= 10 - r, and u1 <= 4. At 0, u0 is 2 plus the first formula and twice the second.
  formulas = [formula(-10, 1, [1, 2]), formula(4, 0, [0, -1])]
  given = problem(2, formulas, ceilings: [100, 100])
  expect "{multipliers_at(given, ratio.zero())[0]}" == "[(0, 1), (1, 2)]"
  expect "{multipliers_at(given, ratio.whole(6))[1]}" == "[(0, 1)]"  // for twice u1
  expect multipliers_at(given, ratio.whole(20))[1].is_empty()
}

test "formulas that bind at the same release make one bend" {
  same = [formula(5, -1, [1]), formula(10, -2, [2]), formula(5, -1, [2])]
  expect shown(problem(1, same)) == ["from 0: 0 + 0r", "from 5: -5 + 1r"]
}

test "a ceiling holds an unknown as a formula would" {
  given = problem(2, [formula(-10, 3, [1, 1])], ceilings: [6, 4])
  expect shown(given)
    == ["from 0: 6 + -3r, 4 + 0r", "from 2: 0 + 0r, 10 + -3r", "from 10/3: 0 + 0r, 0 + 0r"]
  expect "{multipliers_at(given, ratio.one())}" == "[[(0, 1)], [(0, 1)]]"
}

test "a formula may use an earlier one" {
  // f = 5 - r + u0, and 2f >= 4.
  expect shown(problem(1, [formula(5, -1, [1]), formula(-4, 0, [0, 2])]))
    == ["from 0: 0 + 0r", "from 3: -3 + 1r"]
}

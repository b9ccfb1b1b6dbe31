import random

fn system_of(rows: [List<Int>]) -> System {
  var columns = List.filled(rows.size, List<Term>())
  for index, row in rows {
    for variable, weight in row {
      if weight != 0 {
        columns[variable].push(Term { index, weight: ratio.whole(weight) })
      }
    }
  }

  System(columns)
}

test "a system and its transpose" {
  // 2y = 1 and 3x + y = 2, or else 3y = 1 and 2x + y = 2.
  system = system_of([[0, 2], [3, 1]])
  expect "{system.solve([ratio.one(), ratio.whole(2)])}" == "[1/2, 1/2]"
  expect "{system.transposed().solve([ratio.one(), ratio.whole(2)])}" == "[5/6, 1/3]"
  expect system_of([]).solve([]).is_empty()
}

type Count = Size where 1 <= it <= 12

test "both give back the variables that made their totals" (seed: u32, size: Count, gaps: Count) {
  var rng = random.new(seed), rows = List.filled(size, List.filled(size, 0))
  for index, edit row in rows {
    for edit weight in row {
      if rng.below(gaps) == 0 { weight = rng.below(5) - 2 }
    }

    // One weight outweighs the rest of its row, so no equation follows from the others.
    row[index] = 1 + row.sum(weight => weight.abs())
  }

  rng.shuffle(edit rows)
  values = List.filled_by(size, _ => rng.below(5) - 2)
  var across = List.filled(size, 0), down = List.filled(size, 0)
  for index, row in rows {
    for variable, weight in row {
      across[index] += weight * values[variable]
      down[variable] += weight * values[index]
    }
  }

  expected = values.map(each => ratio.whole(each))
  expect system_of(rows).solve(across.map(each => ratio.whole(each))) == expected
  expect system_of(rows).transposed().solve(down.map(each => ratio.whole(each))) == expected
}

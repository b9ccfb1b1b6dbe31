// Solves as many linear equations as there are variables, exactly, by Gaussian elimination.
import ./ratio { Ratio }

// The weight of one variable, or the weight that a variable has in one equation.
pub data Term { index: Size, weight: Ratio }

// One equation was solved for one variable, which was then taken out of the equations still left.
type Elimination {
  equation: Size,
  variable: Size,
  weight: Ratio,
  other_variables: List<Term>,  // the rest of that equation
  other_equations: List<Term>,  // where the variable was taken out
}

pub type System { eliminations: List<Elimination> }

// A weight of zero is left out.
pub fn add_weight(edit weights: Map<Size, Ratio>, index: Size, weight: Ratio) {
  sum = if weights.get(index) is some(had) { had.plus(weight) } else { weight }
  if sum.is_zero() { _ = weights.swap_remove(index) } else { weights[index] = sum }
}

// There's nearly always one with a single variable, which saves looking at the rest.
fn find_shortest(equations: [Size], rows: [Map<Size, Ratio>]) -> Size? {
  equations.find_where(equation => rows[equation].size == 1)
    else equations.find_min_by(equation => rows[equation].size)
}

// Each column gives one variable's weights in the equations, none of which may follow from the
// rest.
//
// The shortest equation always goes next. A river's then hardly have to be combined at all, which
// keeps their weights as small as they began.
pub fn System.new(columns: [List<Term>]) -> System {
  var rows = List.filled(columns.size, Map<Size, Ratio>())
  for variable, column in columns {
    for term in column { add_weight(edit rows[term.index], variable, term.weight) }
  }

  var mentions = columns.map(column => column.map(term => term.index))
  var unsolved = List.filled_by(rows.size, equation => Size(equation))
  var eliminations = List<Elimination>()
  while find_shortest(unsolved, rows) is some(shortest) {
    equation = unsolved.remove(shortest)
    var row = replace(edit rows[equation], Map()).map((index, weight) => Term { index, weight })
    rarest = row.find_min_by(term => mentions[term.index].size)
      else panic("no equation follows from the rest")
    Term { index: variable, weight } = row.swap_remove(rarest)

    var other_equations = List<Term>()
    for other in replace(edit mentions[variable], []) {
      had = rows[other].swap_remove(variable) else continue
      for term in row {
        add_weight(edit rows[other], term.index, term.weight.times(had).over(weight).negated())
        mentions[term.index].push_unique(other)
      }

      other_equations.push(Term { index: other, weight: had })
    }

    eliminations.push(Elimination {
      equation,
      variable,
      weight,
      other_variables: row,
      other_equations,
    })
  }

  System { eliminations }
}

// Returns the variables for which the equations come to these totals.
pub fn System.solve(self, take totals: List<Ratio>) -> List<Ratio> {
  var rest = totals, values = List.filled(@eliminations.size, ratio.zero())
  for each in @eliminations {
    if rest[each.equation].is_zero() { continue }
    value = rest[each.equation].over(each.weight)
    for term in each.other_equations {
      rest[term.index] = rest[term.index].minus(term.weight.times(value))
    }

    values[each.variable] = value
  }

  for each in reverse @eliminations {
    for term in each.other_variables {
      if values[term.index].is_zero() { continue }
      part = term.weight.over(each.weight).times(values[term.index])
      values[each.variable] = values[each.variable].minus(part)
    }
  }

  values
}

// Returns the system in which the equations and the variables have changed places.
pub fn System.transposed(take self) -> System {
  var eliminations = take @eliminations
  for edit each in eliminations {
    swap(edit each.equation, edit each.variable)
    swap(edit each.other_variables, edit each.other_equations)
  }

  System { eliminations }
}

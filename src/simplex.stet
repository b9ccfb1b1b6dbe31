// Solves a linear program exactly, for every release from zero up.
//
// There are some unknowns, and some formulas in them. No unknown or formula may be negative. Within
// that, the first unknown is made as small as it can be, then the second, and so on. This is the
// lexicographic dual simplex method, with the release as a parameter.
import ./line { Line }
import ./ratio { Ratio }

// The fixed part, plus each unknown times its weight. A weight of zero is left out.
pub type Formula { fixed: Line, weights: Map<Size, Ratio> }

pub fn known(value: Line) -> Formula { Formula { fixed: value, weights: Map() } }
pub fn constant(value: Ratio) -> Formula { known(line.constant(value)) }

pub fn unknown(index: Size) -> Formula {
  Formula { fixed: line.constant(ratio.zero()), weights: Map.of_pairs([(index, ratio.one())]) }
}

fn Formula.weight(self, index: Size) -> Ratio { @weights.get(index) else ratio.zero() }

pub fn Formula.add_times(edit self, other: Formula, factor: Ratio) {
  @fixed = @fixed.plus(other.fixed.times(factor))
  for index, weight in other.weights {
    term = weight.times(factor)
    sum = if @weights.get(index) is some(had) { had.plus(term) } else { term }
    if sum.is_zero() { _ = @weights.swap_remove(index) } else { @weights[index] = sum }
  }
}

pub fn Formula.times(self, factor: Ratio) -> Formula {
  var product = constant(ratio.zero())
  product.add_times(self, factor)
  product
}

pub fn Formula.minus(take self, other: Formula) -> Formula {
  var difference = self
  difference.add_times(other, ratio.whole(-1))
  difference
}

pub fn Formula.given(self, unknowns: [Frozen<Line>]) -> Line {
  var value = @fixed
  for index, weight in @weights { value = value.plus(unknowns[index].times(weight)) }
  value
}

// The best unknowns for the releases from `start` to where the next piece starts, and what the
// formulas then come to. Few of them change from one piece to the next, so the rest are shared.
pub data Piece { start: Ratio, unknowns: List<Frozen<Line>>, formulas: List<Frozen<Line>> }

// Some of the unknowns and formulas are held at zero, and each of those has a column. Each unknown
// has a row, which gives it in terms of the columns, so its fixed part is its value. The first
// weight in each column is positive, which says that nothing held could be let go without making
// the answer worse.
//
// Most of those rows have just one weight. A formula's row may have one for every column, so it's
// only worked out when it's needed.
//
// A position counts through the unknowns, and then on through the formulas.
pub type Tableau {
  rows: List<Formula>,
  formulas: List<Formula>,     // in terms of the unknowns
  values: List<Frozen<Line>>,  // for each position
  held: List<Size>,            // the position that each column stands for
}

fn Tableau.new(unknown_count: Size, formulas: [Formula]) -> Tableau {
  rows = List.filled_by(unknown_count, i => unknown(i))
  values = (rows + formulas).map(formula => Frozen.of(formula.fixed))
  Tableau { rows, formulas, values, held: List.filled_by(unknown_count, i => i) }
}

// Returns an unknown or a formula in terms of the columns.
fn Tableau.row(self, position: Size) -> Formula {
  if position < @rows.size { return @rows[position] }

  formula = @formulas[position - @rows.size]
  var row = known(formula.fixed)
  for index, weight in formula.weights { row.add_times(@rows[index], weight) }
  row
}

// Each pivot makes the answer strictly worse just after the release, so this can't go in circles.
fn Tableau.settle(edit self, release: Ratio) {
  while @values.find_where(value => is_negative_just_after(value, release)) is some(position) {
    @hold(position)
  }
}

// Some choice of the unknowns has to satisfy the formulas at every release.
pub fn solve(unknown_count: Size, formulas: [Formula]) -> List<Piece> {
  var tableau = Tableau(unknown_count, formulas), pieces = List<Piece>(), start = ratio.zero()
  loop {
    tableau.settle(start)
    unknowns = tableau.values[..unknown_count]
    is_unchanged = pieces.last() is some(last) and last.unknowns == unknowns
    if not is_unchanged {
      pieces.push(Piece { start, unknowns, formulas: tableau.values[unknown_count..] })
    }

    start = tableau.next_bend() else return pieces
  }
}

pub fn solve_at(unknown_count: Size, formulas: [Formula], release: Ratio) -> Tableau {
  var tableau = Tableau(unknown_count, formulas)
  tableau.settle(release)
  tableau
}

// Shows why an unknown can't be smaller unless an earlier one is larger. Its row, plus enough of
// the earlier ones, is a sum of held rows with no negative weight. This returns the formulas among
// those, by their positions, each with its weight.
pub fn Tableau.multipliers(self, index: Size) -> List<(Size, Ratio)> {
  var sum = copy @rows[index]
  for earlier in reverse @rows[..index] {
    for column, weight in earlier.weights {
      if weight.is_positive() and sum.weights.get(column) is some(had) and had.is_negative() {
        sum.add_times(earlier, had.negated().over(weight))
      }
    }
  }

  sum.weights.filter_map((column, weight) => (try Size.of(@held[column] - @rows.size), copy weight))
}

fn is_negative_just_after(value: Line, release: Ratio) -> Bool {
  if value.slope.is_zero() { return value.base.is_negative() }
  sign = value.sign_at(release)
  sign < 0 or (sign == 0 and value.slope.is_negative())
}

// Returns the first release at which a value falls to zero.
fn Tableau.next_bend(self) -> Ratio? {
  falling = @values.filter(value => value.slope.is_negative())
  ratio.least(falling.map(value => value.crossing(ratio.zero())))
}

// Of the columns that could raise this row, returns the one that costs the earliest unknowns least.
fn Tableau.cheapest_column(self, raising: Formula) -> Size {
  var columns = Set.of(raising.weights.keys())
  columns.retain(column => raising.weight(column).is_positive())
  for earlier in @rows {
    if columns.size <= 1 { break }

    // The columns that aren't in this row cost nothing.
    priced = earlier.weights.keys().filter(column => columns.has(column))
    costs = priced.map(column => earlier.weight(column).over(raising.weight(column)))
    lowest = ratio.least(costs) else continue
    if lowest.is_positive() and priced.size < columns.size {
      for column in priced { _ = columns.swap_remove(column) }
    } else {
      columns = Set()
      for index, column in priced {
        if costs[index] == lowest { columns.add(column) }
      }
    }
  }

  columns.keys().first() else panic("the formulas can always be satisfied")
}

// Pivots, to hold this position at zero in place of the one whose column is cheapest.
fn Tableau.hold(edit self, position: Size) {
  row = @row(position)
  column = @cheapest_column(row)
  change = unknown(column).minus(row).times(ratio.one().over(row.weight(column)))

  var moved = List<(Size, Ratio)>()  // each unknown that has the column, and its weight there
  for index, edit each_row in @rows {
    if not each_row.weights.has(column) { continue }
    weight = each_row.weight(column)
    each_row.add_times(change, weight)
    @values[index] = Frozen.of(each_row.fixed)
    moved.push((index, weight))
  }

  for at, formula in @formulas {
    var weight = ratio.zero()
    for (index, rate) in moved {
      if formula.weights.get(index) is some(own) { weight = weight.plus(own.times(rate)) }
    }

    if weight.is_zero() { continue }
    edit value = @values[@rows.size + at]
    value = Frozen.of(value.plus(change.fixed.times(weight)))
  }

  @held[column] = position
}

// Solves a linear program exactly, for every release from zero up.
//
// There are some unknowns, and some formulas in them. No unknown or formula may be negative. Within
// that, the first unknown is made as small as it can be, then the second, and so on. This is the
// lexicographic dual simplex method, with the release as a parameter.
import ./line { Line }
import ./ratio { Ratio }

// The fixed part, plus each unknown times its weight. A weight of zero is left out.
pub type Formula { fixed: Line, weights: Map<Size, Ratio> }

pub fn known(value: Line) -> Formula { Formula { fixed: value, weights: Map() } }
pub fn constant(value: Ratio) -> Formula { known(line.constant(value)) }

pub fn unknown(index: Size) -> Formula {
  Formula { fixed: line.constant(ratio.zero()), weights: Map.of_pairs([(index, ratio.one())]) }
}

fn Formula.weight(self, index: Size) -> Ratio { @weights.get(index) else ratio.zero() }

pub fn Formula.add_times(edit self, other: Formula, factor: Ratio) {
  @fixed = @fixed.plus(other.fixed.times(factor))
  for index, weight in other.weights {
    term = weight.times(factor)
    sum = if @weights.get(index) is some(had) { had.plus(term) } else { term }
    if sum.is_zero() { _ = @weights.swap_remove(index) } else { @weights[index] = sum }
  }
}

pub fn Formula.times(self, factor: Ratio) -> Formula {
  var product = constant(ratio.zero())
  product.add_times(self, factor)
  product
}

pub fn Formula.minus(take self, other: Formula) -> Formula {
  var difference = self
  difference.add_times(other, ratio.whole(-1))
  difference
}

pub fn Formula.given(self, unknowns: [Line]) -> Line {
  var value = @fixed
  for index, weight in @weights { value = value.plus(unknowns[index].times(weight)) }
  value
}

// The best unknowns for the releases from `start` to where the next piece starts.
pub data Piece { start: Ratio, unknowns: List<Line> }

// The first rows are the unknowns, and the rest are the formulas. Each is written in terms of the
// rows that are now held at zero, so its fixed part is its value. The first weight in each column
// is positive, which says that no held row could be let go without making the answer worse.
pub type Tableau {
  unknown_count: Size,
  rows: List<Formula>,
  held: List<Size>,  // the row that each column stands for
}

fn Tableau.new(unknown_count: Size, formulas: [Formula]) -> Tableau {
  var rows = List.filled_by(unknown_count, i => unknown(i))
  rows.extend(formulas)
  Tableau { unknown_count, rows, held: List.filled_by(unknown_count, i => i) }
}

// Each pivot makes the answer strictly worse just after the release, so this can't go in circles.
fn Tableau.settle(edit self, release: Ratio) {
  while @rows.find_where(row => is_negative_just_after(row.fixed, release)) is some(row) {
    @pivot(row, @cheapest_column(row))
  }
}

// Some choice of the unknowns has to satisfy the formulas at every release.
pub fn solve(unknown_count: Size, formulas: [Formula]) -> List<Piece> {
  var tableau = Tableau(unknown_count, formulas), pieces = List<Piece>(), start = ratio.zero()
  loop {
    tableau.settle(start)
    unknowns = tableau.rows[..unknown_count].map(row => row.fixed)
    is_unchanged = pieces.last() is some(last) and last.unknowns == unknowns
    if not is_unchanged { pieces.push(Piece { start, unknowns }) }
    start = tableau.next_bend() else return pieces
  }
}

pub fn solve_at(unknown_count: Size, formulas: [Formula], release: Ratio) -> Tableau {
  var tableau = Tableau(unknown_count, formulas)
  tableau.settle(release)
  tableau
}

// Shows why an unknown can't be smaller unless an earlier one is larger. Its row, plus enough of
// the earlier ones, is a sum of held rows with no negative weight. This returns the formulas among
// those, by their positions, each with its weight.
pub fn Tableau.multipliers(self, index: Size) -> List<(Size, Ratio)> {
  var sum = copy @rows[index]
  for earlier in reverse @rows[..index] {
    for column, weight in earlier.weights {
      if weight.is_positive() and sum.weights.get(column) is some(had) and had.is_negative() {
        sum.add_times(earlier, had.negated().over(weight))
      }
    }
  }

  sum.weights.filter_map(
    (column, weight) => (try Size.of(@held[column] - @unknown_count), copy weight)
  )
}

fn is_negative_just_after(value: Line, release: Ratio) -> Bool {
  sign = value.sign_at(release)
  sign < 0 or (sign == 0 and value.slope.is_negative())
}

// Returns the first release at which a row falls to zero.
fn Tableau.next_bend(self) -> Ratio? {
  falling = @rows.filter(row => row.fixed.slope.is_negative())
  ratio.least(falling.map(row => row.fixed.crossing(ratio.zero())))
}

// Of the columns that could raise this row, returns the one that costs the earliest unknowns least.
fn Tableau.cheapest_column(self, row: Size) -> Size {
  raising = @rows[row]
  var columns = raising.weights.keys().filter(column => raising.weight(column).is_positive())
  for earlier in @rows[..@unknown_count] {
    if columns.size <= 1 { break }

    // They all cost nothing.
    if not columns.any(column => earlier.weights.has(column)) { continue }
    costs = columns.map(column => earlier.weight(column).over(raising.weight(column)))
    lowest = ratio.least(costs)
    var cheapest = List<Size>()
    for index, column in columns {
      if costs[index] == lowest { cheapest.push(column) }
    }

    columns = cheapest
  }

  columns.first() else panic("the formulas can always be satisfied")
}

// Holds this row at zero, in place of the one that the column stood for.
fn Tableau.pivot(edit self, row: Size, column: Size) {
  change = unknown(column).minus(@rows[row]).times(ratio.one().over(@rows[row].weight(column)))
  for edit each_row in @rows {
    if each_row.weights.has(column) { each_row.add_times(change, each_row.weight(column)) }
  }

  @held[column] = row
}

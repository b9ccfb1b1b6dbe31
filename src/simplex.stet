// Solves a linear program exactly, for every release from zero up.
//
// There are some unknowns, and some formulas in them. No unknown or formula may be negative, and no
// unknown may be above its ceiling. Within that, the first unknown is made as small as it can be,
// then the second, and so on. This is the lexicographic dual simplex method, in its revised form,
// with the release as a parameter.
import big { Integer }
import ./equations { System, Term }
import ./line { Line }
import ./ratio { Ratio }

// The fixed part, plus the value at each position times its weight. A weight of zero is left out.
pub type Formula { fixed: Line, weights: Map<Size, Ratio> }

pub fn known(value: Line) -> Formula { Formula { fixed: value, weights: Map() } }
pub fn constant(value: Ratio) -> Formula { known(line.constant(value)) }

pub fn value_at(position: Size) -> Formula {
  Formula { fixed: line.constant(ratio.zero()), weights: Map.of_pairs([(position, ratio.one())]) }
}

pub fn Formula.term_count(self) -> Size { @weights.size }

pub fn Formula.add_times(edit self, other: Formula, factor: Ratio) {
  @fixed = @fixed.plus(other.fixed.times(factor))
  for index, weight in other.weights {
    equations.add_weight(edit @weights, index, weight.times(factor))
  }
}

pub fn Formula.times(self, factor: Ratio) -> Formula {
  var product = constant(ratio.zero())
  product.add_times(self, factor)
  product
}

pub fn Formula.minus(take self, other: Formula) -> Formula {
  var difference = self
  difference.add_times(other, ratio.whole(-1))
  difference
}

pub fn Formula.given(self, values: [Frozen<Line>]) -> Line {
  var value = @fixed
  for index, weight in @weights { value = value.plus(values[index].times(weight)) }
  value
}

// A position counts through the unknowns, and then on through the formulas.
pub data Problem {
  unknown_count: Size,
  ceilings: List<Ratio>,    // for the first unknowns
  formulas: List<Formula>,  // each in terms of earlier positions
}

// The best answer for the releases from `start` to `end`, or forever. Few of the values change
// from one piece to the next, so the rest are shared.
pub data Piece {
  start: Ratio,
  end: Ratio?,
  values: List<Frozen<Line>>,     // for each position
  headrooms: List<Frozen<Line>>,  // how far each unknown that has a ceiling is below it
}

type Hold = at_zero | at_ceiling
type State = held(Hold) | free(variable: Size)

// One position's weights in the equations. The whole ones are the same, but for a positive factor.
type Column { terms: List<Term>, whole_weights: List<Integer> }

// Each formula is an equation, between its own position and earlier ones. So just as many positions
// are free as there are formulas, and their values follow from the rest, which are held.
//
// If a held position is let go, the first unknown that moves is its lead, and always rises. That
// says that nothing could be let go without making the answer worse.
//
// Each free position may move with every held one, so a table of those rates would be slow to keep.
// The equations are short, and are solved afresh for the few rates that a pivot needs.
pub type Basis {
  problem: read Problem,
  columns: List<Column>,  // for each position
  states: List<State>,    // for each position
  leads: List<Size>,      // for each position that's held
  free: List<Size>,       // the position of each variable in the equations
  totals: List<Line>,     // what each equation's variables have to come to
  transposed: System,     // the equations, for `blend_for`
  values: List<Frozen<Line>>,
  headrooms: List<Frozen<Line>>,
}

// Some choice of the unknowns has to satisfy the formulas at every release.
pub fn Basis.new(problem: Problem) -> Basis {
  free = List.filled_by(problem.formulas.size, at => Size(problem.unknown_count + at))
  var terms = List.filled(problem.unknown_count + free.size, List<Term>())
  for index, formula in problem.formulas {
    terms[free[index]].push(Term { index, weight: ratio.whole(-1) })
    for position, weight in formula.weights { terms[position].push(Term { index, weight }) }
  }

  var basis = Basis {
    problem,
    columns: terms.map(each => {
      Column { terms: each, whole_weights: ratio.made_whole(each.map(term => term.weight)) }
    }),
    states: List.filled(problem.unknown_count, State.held(:at_zero))
      + List.filled_by(free.size, variable => State.free(variable)),
    leads: List.filled_by(terms.size, position => position),
    free,
    totals: problem.formulas.map(formula => formula.fixed.negated()),
    transposed: System([]),
    values: List.filled(terms.size, Frozen.of(line.constant(ratio.zero()))),
    headrooms: problem.ceilings.map(ceiling => Frozen.of(line.constant(ceiling))),
  }

  basis.find_free_values()
  basis
}

fn Basis.set_value(edit self, position: Size, take value: Line) {
  if value.base == @values[position].base and value.slope == @values[position].slope { return }
  if @problem.ceilings.get(position) is some(ceiling) {
    @headrooms[position] = Frozen.of(line.constant(ceiling).plus(value.negated()))
  }

  @values[position] = Frozen.of(value)
}

fn Basis.find_free_values(edit self) {
  system = System(@free.map(position => @columns[position].terms))
  bases = system.solve(@totals.map(total => total.base))
  slopes = system.solve(@totals.map(total => total.slope))
  for variable, base in take bases {
    @set_value(@free[variable], Line { base, slope: slopes[variable] })
  }

  @transposed = system.transposed()
}

// Returns how much of each equation to add up, to give a multiple of this variable in terms of the
// held positions. They're whole numbers, so that no rate has a fraction to reduce.
fn Basis.blend_for(self, variable: Size) -> List<Integer> {
  var totals = List.filled(@free.size, ratio.zero())
  totals[variable] = ratio.whole(-1)
  ratio.made_whole(@transposed.solve(totals))
}

// Returns how fast a blend rises as this position is let go, but for the column's factor.
fn Basis.rate(self, blend: [Integer], held: Size) -> Integer {
  column = @columns[held]
  var sum = Integer.from_int(0)
  for at, term in column.terms {
    if blend[term.index].is_zero() { continue }
    sum = sum.add(blend[term.index].mul(column.whole_weights[at]))
  }

  if @states[held] is :held(:at_ceiling) { sum.neg() } else { sum }
}

fn is_negative_just_after(value: Line, release: Ratio) -> Bool {
  if value.slope.is_zero() { return value.base.is_negative() }
  sign = value.sign_at(release)
  sign < 0 or (sign == 0 and value.slope.is_negative())
}

// Returns the first position that's out of bounds just after the release, and where to hold it.
fn Basis.first_breach(self, release: Ratio) -> (Size, Hold)? {
  for position in @free.sorted() {
    if is_negative_just_after(@values[position], release) { return (position, :at_zero) }
    if @headrooms.get(position) is some(headroom) and is_negative_just_after(headroom, release) {
      return (position, :at_ceiling)
    }
  }

  none
}

// Each pivot makes the answer strictly worse just after the release, so this can't go in circles.
fn Basis.settle(edit self, release: Ratio) {
  while @first_breach(release) is some((position, hold)) { @pivot(position, hold) }
}

// Returns the first release at which a value falls to zero, or rises to its ceiling.
fn Basis.next_bend(self) -> Ratio? {
  falling = (@values + @headrooms).filter(value => value.slope.is_negative())
  ratio.least(falling.map(value => value.crossing(ratio.zero())))
}

// Returns the answer from this release to the next bend. It's quickest where the last piece ended.
pub fn Basis.piece_from(edit self, start: Ratio) -> Piece {
  @settle(start)
  var piece = Piece { start, end: @next_bend(), values: @values, headrooms: @headrooms }

  // A pivot may change what's held, and yet no value.
  while piece.end is some(bend) {
    @settle(bend)
    if @values != piece.values { break }
    piece.end = @next_bend()
  }

  piece
}

// Returns all but the candidates that raise this variable least, for what they gain.
fn Basis.dearer_for(self, variable: Size, gains: Map<Size, Integer>) -> List<Size> {
  blend = @blend_for(variable)
  var cheapest = List<Size>(), dearer = List<Size>(), lowest = Integer.from_int(0)
  for held, gain in gains {
    cost = @rate(blend, held)
    order = cheapest.last().map(best => cost.mul(gains[best]).compare(lowest.mul(gain))) else 0
    if order > 0 {
      dearer.push(held)
      continue
    }

    if order < 0 { dearer.append(replace(edit cheapest, [])) }
    cheapest.push(held)
    lowest = cost
  }

  dearer
}

// Of these held positions, which all have this lead, chooses the one that costs the earliest
// unknowns least for what it gains. After the pivot, each of the others has the lead at which it
// lost.
fn Basis.choose_cheapest(edit self, lead: Size, take candidates: Map<Size, Integer>) -> Size {
  var gains = candidates
  for index in lead..@problem.unknown_count {
    if gains.size == 1 { break }
    dearer: List<Size> = match @states[index] {
      :free(variable) => @dearer_for(variable, gains)
      :held(_) if not gains.has(index) => continue
      :held(:at_zero) => [index]
      :held(:at_ceiling) => gains.keys().filter(held => held != index)
    }

    for held in dearer {
      _ = gains.swap_remove(held)
      @leads[held] = index
    }
  }

  gains.keys()[0]
}

// Moves a position's ceiling into the equations' totals, or with a sign of 1, back out of them.
fn Basis.shift_totals(edit self, position: Size, sign: Int) {
  change = line.constant(@problem.ceilings[position].times(ratio.whole(sign)))
  for term in @columns[position].terms {
    @totals[term.index] = @totals[term.index].plus(change.times(term.weight))
  }
}

// Holds a position that's out of bounds, and lets go of whichever brings it back most cheaply.
fn Basis.pivot(edit self, position: Size, hold: Hold) {
  :free(variable) = @states[position] else panic("only a free position is out of bounds")
  blend = @blend_for(variable)
  var gains = Map<Size, Integer>()
  for held, state in @states {
    if state is :free(_) { continue }
    rate = @rate(blend, held)
    if not rate.is_zero() {
      gains[held] = if hold is :at_zero { rate } else { rate.neg() }
    }
  }

  // The later a position's lead, the less it costs. Each that moves this variable will now move the
  // chosen one, and so its lead too.
  lead = gains.filter_map((held, gain) => if gain.sign() > 0 { @leads[held] } else { none }).max()
    else panic("the formulas can always be satisfied")
  for held, _ in gains { @leads[held] = min(@leads[held], lead) }
  gains.retain((held, gain) => gain.sign() > 0 and @leads[held] == lead)
  chosen = @choose_cheapest(lead, gains)

  if @states[chosen] is :held(:at_ceiling) { @shift_totals(chosen, sign: 1) }
  if hold is :at_ceiling { @shift_totals(position, sign: -1) }
  level = if hold is :at_ceiling { @problem.ceilings[position] } else { ratio.zero() }
  @set_value(position, line.constant(level))
  @states[position] = :held(hold)
  @leads[position] = lead
  @states[chosen] = :free(variable)
  @free[variable] = chosen
  @find_free_values()
}

// Formulas that are held, by their indexes in `Problem.formulas`, each with a positive weight.
pub type Multipliers = List<(Size, Ratio)>

// For each unknown that has a ceiling, shows why it can't be smaller unless an earlier one is
// larger. A multiple of it, plus enough of the earlier ones, doesn't fall when anything is let go.
// Its multipliers are the rates at which that sum rises with the formulas.
pub fn multipliers_at(problem: Problem, release: Ratio) -> List<Multipliers> {
  var basis = Basis(problem), found = List<Multipliers>()
  basis.settle(release)

  // This one sum stands for all the earlier unknowns. It rises with whatever a free one leads.
  var earlier = List.filled(problem.formulas.size, Integer.from_int(0))
  for state in basis.states[..problem.ceilings.size] {
    match state {
      :held(:at_zero) => found.push([])
      :held(:at_ceiling) => found.push(basis.multipliers(earlier))
      :free(variable) => {
        var blend = basis.blend_for(variable)
        factor = basis.factor_to_offset(blend, earlier)
        for at, edit amount in blend {
          amount = amount.add(earlier[at].mul(factor))
          earlier[at] = earlier[at].add(amount)
        }

        found.push(basis.multipliers(blend))
      }
    }
  }

  found
}

// Returns how much of the earlier blend makes up for this one's falls, wherever the earlier rises.
fn Basis.factor_to_offset(self, blend: [Integer], earlier: [Integer]) -> Integer {
  var factor = Integer.from_int(0)
  for held, state in @states {
    if state is :free(_) { continue }
    fall = @rate(blend, held).neg()
    if fall.sign() <= 0 { continue }

    // If the earlier blend doesn't rise, this is an earlier unknown, which makes up for itself.
    needed = fall.div_rounded(@rate(earlier, held), :ceiling) else continue
    if factor.compare(needed) < 0 { factor = needed }
  }

  factor
}

fn Basis.multipliers(self, blend: [Integer]) -> Multipliers {
  var found = List<(Size, Ratio)>()
  for formula, column in @columns[@problem.unknown_count..] {
    var rate = ratio.zero()
    for term in column.terms {
      rate = rate.plus(term.weight.times(ratio.fraction(blend[term.index], Integer.from_int(1))))
    }

    if not rate.is_zero() { found.push((formula, rate)) }
  }

  found
}

// Works out what each user takes and what reaches the wetland, for every release.
//
// A junior's take can reach a senior by any branch or drain, so the users can't be settled one
// place at a time. The whole river is stated as a linear program instead. Its unknowns are how far
// each user falls short, from the most senior down, and then how much each stretch spills, going
// downstream. To make those least in that order is to honor the ranks, and to spill only what must.
import ./curve { Segment }
import ./line
import ./ratio { Ratio }
import ./river { Place, River }
import ./simplex { Basis, Formula, Multipliers, Piece, Problem }

// What a formula that can't be negative stands for.
type Bound = water_left(Place) | spill_share(stretch: Size)

type Program {
  problem: Problem,  // A user's entitlement is their ceiling, so their take is their headroom.
  spilling_stretches: List<Size>,  // the stretch for each unknown after the users'
  bounds: List<Bound>,  // for each formula
  arrival: Formula,
}

fn state_program(river: River) -> Program {
  takes = List.filled_by(river.users.size, index => {
    simplex.constant(river.users[index].entitlement).minus(simplex.value_at(index))
  })

  unknown_count = takes.size + river.stretches.count(stretch => stretch.spill is not none)
  var formulas = List<Formula>(), bounds = List<Bound>(), spilling_stretches = List<Size>()

  var flows = List.filled(river.places.size, simplex.constant(ratio.zero()))
  flows[river.dam] = simplex.known(line.release())
  for inflow in river.inflows {
    flows[inflow.at].add_times(simplex.constant(inflow.amount), ratio.one())
  }

  for place in river.flow_order {
    users = river.users_at(place)
    for user in users { flows[place].add_times(takes[user], ratio.whole(-1)) }

    // What's below is stated in terms of what's left here, so no formula grows with the river.
    // Where there's no user, that's only worth an equation once the formula has a few terms.
    if not users.is_empty() or flows[place].term_count() > 3 {
      left = simplex.value_at(unknown_count + formulas.size)
      formulas.push(replace(edit flows[place], left))
      bounds.push(:water_left(place))
    }

    for user in users {
      flows[river.users[user].returns_to].add_times(takes[user], river.users[user].returned)
    }

    for index in river.stretches_from(place) {
      stretch = river.stretches[index]
      var flow = flows[place].times(stretch.share)
      if stretch.spill is some(spill) {
        spilled = simplex.value_at(takes.size + spilling_stretches.size)
        spilling_stretches.push(index)
        excess = flow.minus(simplex.constant(spill.threshold))
        formulas.push(spilled.minus(excess.times(spill.share)))
        bounds.push(:spill_share(index))
        flow = flow.minus(spilled)
      }

      flows[stretch.to].add_times(flow, ratio.one().minus(stretch.loss))
    }
  }

  Program {
    problem: Problem {
      unknown_count,
      ceilings: river.users.map(user => user.entitlement),
      formulas,
    },
    spilling_stretches,
    bounds,
    arrival: flows[river.wetland],
  }
}

// Whether every user's take and every spill is the same in both pieces.
fn differ_only_in_licences(river: River, problem: Problem, one: Piece, other: Piece) -> Bool {
  every at in 0..problem.unknown_count {
    one.values[at] == other.values[at] or (river.users.get(at)?.is_licence else false)
  }
}

fn Program.segment(self, river: River, piece: Piece, before: Piece?) -> Segment {
  var spilling = List<Size>()
  for at, stretch in @spilling_stretches {
    if piece.values[river.users.size + at].slope.is_positive() { spilling.push(stretch) }
  }

  Segment {
    start: piece.start,
    end: piece.end,
    arrival: @arrival.given(piece.values),
    takes: piece.headrooms,
    spilling,
    is_continuation: before is some(last) and differ_only_in_licences(river, @problem, last, piece),
  }
}

// How much of the curve is needed. A long river may have hundreds of bends that are of no use.
pub type Extent = whole | to_release(Ratio) | to_release_and_target(Ratio)

// Whether a curve with this end goes so far past a release that delivers the target that rounding
// can't take that release off it.
spec fn passes_target(segments: [Segment], end: Ratio, target: Ratio) -> Bool {
  any segment in segments {
    any enough: Ratio {
      segment.delivers(target, enough) and enough.is_at_most(end) and not end.is_just_above(enough)
    }
  }
}

// A curve that goes on forever is enough for any extent.
pub spec fn goes_far_enough(segments: [Segment], extent: Extent, target: Ratio) -> Bool {
  last = segments.last() else return false
  end = last.end else return true
  match extent {
    :whole => false
    :to_release(release) => release.is_at_most(end)
    :to_release_and_target(release) =>
      release.is_at_most(end) and passes_target(segments, end, target)
  }
}

// Starts from a release of zero, and takes no notice of the dam's outlet.
pub fn trace_curve(river: River, extent: Extent) -> List<Segment> {
  claim goes_far_enough(result, extent, river.target)

  program = state_program(river)
  var basis = Basis(program.problem), segments = List<Segment>()
  var start = ratio.zero(), before: Piece? = none, needed: Ratio? = none
  loop {
    invariant if needed is some(enough) {
      any segment in segments { segment.delivers(river.target, enough) }
    }

    piece = basis.piece_from(start)
    segment = program.segment(river, piece, before)
    segments.push(segment)
    before = piece
    end = segment.end else return segments
    is_far_enough = match extent {
      :whole => false
      :to_release(release) => not end.is_below(release)
      :to_release_and_target(release) => {
        if needed is none { needed = segment.smallest_release(river.target) }
        needed is some(enough) and end.is_well_above(enough) and not end.is_below(release)
      }
    }

    if is_far_enough { return segments }
    start = end
  }
}

// The program, solved afresh for one release, to say what keeps each user short.
pub type Shortages { bounds: List<Bound>, multipliers: List<Multipliers> }

pub fn Shortages.new(river: River, release: Ratio) -> Shortages {
  program = state_program(river)
  Shortages {
    bounds: program.bounds,
    multipliers: simplex.multipliers_at(program.problem, release),
  }
}

// What one more drop would be worth to a user and their seniors.
pub data Scarcity {
  premiums: Map<Place, Ratio>,  // how much more above a place's users than below them
  tolls: Map<Size, Ratio>,      // how much less above a stretch's spill than below it
}

pub fn Shortages.scarcity_for(self, river: River, user: Size) -> Scarcity {
  var scarcity = Scarcity { premiums: Map(), tolls: Map() }
  for (formula, weight) in @multipliers[user] {
    match @bounds[formula] {
      :water_left(place) => scarcity.premiums[place] = weight
      :spill_share(stretch) => {
        spill = river.stretches[stretch].spill else panic("this stretch spills")
        scarcity.tolls[stretch] = weight.times(spill.share)
      }
    }
  }

  scarcity
}

// Works out what each user takes and what reaches the wetland, for every release.
//
// A junior's take can reach a senior by any branch or drain, so the users can't be settled one
// place at a time. The whole river is stated as a linear program instead. Its unknowns are how far
// each user falls short, from the most senior down, and then how much each stretch spills, going
// downstream. To make those least in that order is to honor the ranks, and to spill only what must.
import ./curve { Segment }
import ./line
import ./ratio { Ratio }
import ./river { Place, River }
import ./simplex { Formula, Piece }

// What a formula that can't be negative stands for.
type Bound = some_take | water_left(Place) | spill_share(stretch: Size)

type Program {
  user_count: Size,
  spilling_stretches: List<Size>,  // the stretch for each unknown after the users'
  never_negative: List<Formula>,   // The users' takes come first.
  bounds: List<Bound>,             // for each of those
  arrival: Formula,
}

fn Program.unknown_count(self) -> Size { @user_count + @spilling_stretches.size }

fn state_program(river: River) -> Program {
  takes = List.filled_by(river.users.size, index => {
    simplex.constant(river.users[index].entitlement).minus(simplex.unknown(index))
  })

  var never_negative = copy takes, spilling_stretches = List<Size>()
  var bounds = List.filled(takes.size, Bound.some_take)

  var flows = List.filled(river.places.size, simplex.constant(ratio.zero()))
  flows[river.dam] = simplex.known(line.release())
  for inflow in river.inflows {
    flows[inflow.at].add_times(simplex.constant(inflow.amount), ratio.one())
  }

  for place in river.flow_order {
    users = river.users_at(place)
    for user in users { flows[place].add_times(takes[user], ratio.whole(-1)) }
    if not users.is_empty() {
      never_negative.push(flows[place])
      bounds.push(:water_left(place))
    }

    for user in users {
      flows[river.users[user].returns_to].add_times(takes[user], river.users[user].returned)
    }

    for index in river.stretches_from(place) {
      stretch = river.stretches[index]
      var flow = flows[place].times(stretch.share)
      if stretch.spill is some(spill) {
        spilled = simplex.unknown(takes.size + spilling_stretches.size)
        spilling_stretches.push(index)
        excess = flow.minus(simplex.constant(spill.threshold))
        never_negative.push(spilled.minus(excess.times(spill.share)))
        bounds.push(:spill_share(index))
        flow = flow.minus(spilled)
      }

      flows[stretch.to].add_times(flow, ratio.one().minus(stretch.loss))
    }
  }

  Program {
    user_count: takes.size,
    spilling_stretches,
    never_negative,
    bounds,
    arrival: flows[river.wetland],
  }
}

// Whether every user's take and every spill is the same in both pieces.
fn differ_only_in_licences(river: River, one: Piece, other: Piece) -> Bool {
  every at, unknown in one.unknowns {
    unknown == other.unknowns[at] or (river.users.get(at)?.is_licence else false)
  }
}

// Covers every release from zero up, whatever the dam's outlet allows.
pub fn trace_curve(river: River) -> List<Segment> {
  program = state_program(river)
  pieces = simplex.solve(program.unknown_count(), program.never_negative)

  List.filled_by(pieces.size, index => {
    unknowns = pieces[index].unknowns
    var spilling = List<Size>()
    for at, stretch in program.spilling_stretches {
      if unknowns[program.user_count + at].slope.is_positive() { spilling.push(stretch) }
    }

    Segment {
      start: pieces[index].start,
      end: pieces.get(index + 1)?.start,
      arrival: program.arrival.given(unknowns),
      takes: pieces[index].formulas[..program.user_count],
      spilling,
      is_continuation: index > 0
        and differ_only_in_licences(river, pieces[index - 1], pieces[index]),
    }
  })
}

// The program, solved afresh for one release, to say what keeps each user short.
pub type Shortages { bounds: List<Bound>, tableau: simplex.Tableau }

pub fn Shortages.new(river: River, release: Ratio) -> Shortages {
  program = state_program(river)
  tableau = simplex.solve_at(program.unknown_count(), program.never_negative, release)
  Shortages { bounds: program.bounds, tableau }
}

// What one more drop would be worth to a user and their seniors.
pub data Scarcity {
  premiums: Map<Place, Ratio>,  // how much more above a place's users than below them
  tolls: Map<Size, Ratio>,      // how much less above a stretch's spill than below it
}

pub fn Shortages.scarcity_for(self, river: River, user: Size) -> Scarcity {
  var scarcity = Scarcity { premiums: Map(), tolls: Map() }
  for (formula, weight) in @tableau.multipliers(user) {
    match @bounds[formula] {
      :some_take => {}
      :water_left(place) => scarcity.premiums[place] = weight
      :spill_share(stretch) => {
        spill = river.stretches[stretch].spill else panic("this stretch spills")
        scarcity.tolls[stretch] = weight.times(spill.share)
      }
    }
  }

  scarcity
}

// Works out what each user takes and what reaches the wetland, for every release.
//
// A junior's take can reach a senior by any branch or drain, so the users can't be settled one
// place at a time. The whole river is stated as a linear program instead. Its unknowns are how far
// each user falls short, from the most senior down, and then how much each stretch spills, going
// downstream. To make those least in that order is to honor the ranks, and to spill only what must.
import ./curve { Segment }
import ./line
import ./ratio
import ./river { River }
import ./simplex { Formula }

type Program {
  takes: List<Formula>,
  spilling_stretches: List<Size>,  // the stretch for each unknown after the users'
  never_negative: List<Formula>,
  arrival: Formula,
}

fn state_program(river: River) -> Program {
  takes = List.filled_by(river.users.size, index => {
    simplex.constant(river.users[index].entitlement).minus(simplex.unknown(index))
  })

  var never_negative = copy takes, spilling_stretches = List<Size>()

  var flows = List.filled(river.places.size, simplex.constant(ratio.zero()))
  flows[river.dam] = simplex.known(line.release())
  for inflow in river.inflows {
    flows[inflow.at].add_times(simplex.constant(inflow.amount), ratio.one())
  }

  for place in river.flow_order {
    users = river.users_at(place)
    for user in users { flows[place].add_times(takes[user], ratio.whole(-1)) }
    if not users.is_empty() { never_negative.push(flows[place]) }
    for user in users {
      flows[river.users[user].returns_to].add_times(takes[user], river.users[user].returned)
    }

    for index in river.stretches_from(place) {
      stretch = river.stretches[index]
      var flow = flows[place].times(stretch.share)
      if stretch.spill is some(spill) {
        spilled = simplex.unknown(takes.size + spilling_stretches.size)
        spilling_stretches.push(index)
        excess = flow.minus(simplex.constant(spill.threshold))
        never_negative.push(spilled.minus(excess.times(spill.share)))
        flow = flow.minus(spilled)
      }

      flows[stretch.to].add_times(flow, ratio.one().minus(stretch.loss))
    }
  }

  Program { takes, spilling_stretches, never_negative, arrival: flows[river.wetland] }
}

// Covers every release from zero up, whatever the dam's outlet allows.
pub fn trace_curve(river: River) -> List<Segment> {
  program = state_program(river)
  user_count = program.takes.size
  pieces = simplex.solve(user_count + program.spilling_stretches.size, program.never_negative)

  List.filled_by(pieces.size, index => {
    unknowns = pieces[index].unknowns
    var spilling = List<Size>()
    for at, stretch in program.spilling_stretches {
      if unknowns[user_count + at].slope.is_positive() { spilling.push(stretch) }
    }

    Segment {
      start: pieces[index].start,
      end: pieces.get(index + 1)?.start,
      arrival: program.arrival.given(unknowns),
      takes: program.takes.map(formula => formula.given(unknowns)),
      spilling,
    }
  })
}

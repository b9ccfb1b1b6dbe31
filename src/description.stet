// Reads a river's description. README.md gives the format.
import graph
import unicode
import ./laws
import ./ratio
import ./river { Amount, Inflow, Place, River, Share, Spill, GateStep, Stretch, User }
import ./statement { Mistake, Statement, mistake }

// A licence as its line gives it. Its cover depends on the target and on the other licences.
type Licence {
  name: Text,
  rank: Int,
  protects: Amount?,
  position: Size,  // how many users and licences have earlier lines
}

// What the lines have said so far.
type Draft {
  unit: Text? = none,
  places: List<Text> = [],
  places_by_key: Map<Text, Place> = Map(),
  names: Set<(Text, Text)> = Set(),  // each keyword and name that has had a line
  dam: (Place, Amount?)? = none,
  gate_step: GateStep? = none,
  wetland: (Place, Amount)? = none,
  ends: Set<Place> = Set(),
  stretches: List<Stretch> = [],
  unshared: List<Size> = [],  // the stretches that don't say what they carry
  inflows: List<Inflow> = [],
  users: List<User> = [],
  licences: List<Licence> = [],
}

pub fn read(text: Str) -> River {
  claim if succeeds { not laws.has_way_out(result, result.wetland) }

  var draft = Draft {}
  for index, line in text.trim_prefix("\u{feff}").lines() {
    draft.add_line(line) catch e { fail mistake("line {index + 1}: {e.message}") }
  }

  draft.settle_shares()
  draft.settle_licences()
  described = draft.finish()
  check_dam_and_wetland(described)
  check_places(described, draft.ends)
  described
}

// A place exists from the first time that it's mentioned.
fn Draft.place(edit self, name: Str) -> Place {
  key = unicode.name_key(name)
  if @places_by_key.get(key) is some(known) { return known }
  @places_by_key[key] = @places.size
  @places.push(name)
  @places.size - 1
}

fn Draft.add_line(edit self, text: Str) {
  var line = statement.parse(text) else return
  match line.keyword {
    "unit" => {
      if @unit is not none { fail mistake("there can be only one unit") }
      @unit = line.name
    }
    "dam" => {
      if @dam is not none { fail mistake("there can be only one dam") }
      @dam =
        (@place(line.name), line.optional("releases at most").map(most => statement.amount(most)))
      @gate_step = line.optional("opens in steps of").map(step => statement.gate_step(step))
    }
    "wetland" => {
      if @wetland is not none { fail mistake("there can be only one wetland") }
      @wetland = (@place(line.name), statement.amount(line.required("needs")))
    }
    "end" => @ends.add(@place(line.name))
    "stretch" => @add_stretch(edit line)
    "inflow" => @add_inflow(edit line)
    "user" => @add_user(edit line)
    "licence" => @add_licence(edit line)
    else => fail mistake(
      "expected unit, dam, wetland, stretch, end, inflow, user or licence, not \"{line.keyword}\""
    )
  }

  line.finish()
  if not @names.add((line.keyword, unicode.name_key(line.name))) {
    fail mistake("{line.keyword} {line.name} is listed twice")
  }
}

fn read_spill(text: Str) -> Spill {
  (share, some(threshold)) =
    text.cut_text(" above ") else fail mistake("expected a spill such as \"spills 60% above 1200\"")
  Spill { share: statement.percentage(share), threshold: statement.amount(threshold) }
}

fn Draft.add_stretch(edit self, edit line: Statement) {
  from = @place(line.required("from"))
  to = @place(line.required("to"))
  carries = line.optional("carries")
  share = statement.percentage(carries else "0%")
  spill = line.optional("spills").map(text => read_spill(text))
  loss = statement.percentage(line.optional("loses") else "0%")

  if carries is none { @unshared.push(@stretches.size) }
  @stretches.push(Stretch { name: line.name, from, to, share, spill, loss })
}

fn Draft.add_inflow(edit self, edit line: Statement) {
  at = @place(line.required("at"))
  amount = statement.amount(line.required("brings"))
  @inflows.push(Inflow { name: line.name, at, amount })
}

fn Draft.add_user(edit self, edit line: Statement) {
  at = @place(line.required("at"))
  rank = statement.rank(line.required("rank"))
  entitlement = statement.amount(line.required("takes up to"))
  returns = line.optional("returns") else "0%"
  (share, destination) = returns.cut_text(" to ")
  returned = statement.percentage(share)
  returns_to = if destination is some(name) { @place(name) } else { at }
  @users.push(User { name: line.name, at, rank, entitlement, returned, returns_to })
}

fn Draft.add_licence(edit self, edit line: Statement) {
  rank = statement.rank(line.required("rank"))
  protects = line.optional("protects").map(text => statement.amount(text))
  position = @users.size + @licences.size
  @licences.push(Licence { name: line.name, rank, protects, position })
}

// Returns each licence's cover, by its position. The most senior has first call on the target.
fn covers(licences: [Licence], target: Amount) -> Map<Size, Amount> {
  var found = Map<Size, Amount>(), uncovered = copy target
  for licence in licences.sorted_by(each => each.rank) {
    protected = licence.protects else target
    cover = if protected.is_below(uncovered) { protected } else { uncovered }
    found[licence.position] = cover
    uncovered = uncovered.minus(cover)
  }

  found
}

const everything: Share = ratio.one()

// Puts the licences among the users, in the order of their lines.
fn Draft.settle_licences(edit self) {
  (wetland, target) = @wetland else return  // `finish` refuses this.
  covered = covers(@licences, target)
  for licence in @licences {
    @users.insert(licence.position, User {
      name: licence.name,
      at: wetland,
      rank: licence.rank,
      entitlement: covered[licence.position],
      returned: everything,
      returns_to: wetland,
      is_licence: true,
    })
  }
}

// Gives each stretch that didn't name its share whatever the others from that place leave.
fn Draft.settle_shares(edit self) {
  var rest = List.filled(@places.size, ratio.one())
  for stretch in @stretches { rest[stretch.from] = rest[stretch.from].minus(stretch.share) }

  var settled = Set<Place>()
  for index in @unshared {
    from = @stretches[index].from
    if not settled.add(from) {
      fail mistake("all but one of the stretches from {@places[from]} must say what they carry")
    }

    if Share.of(rest[from]) is some(share) {
      @stretches[index].share = share
      rest[from] = ratio.zero()
    }
  }

  if @stretches.first_where(stretch => not rest[stretch.from].is_zero()) is some(stretch) {
    fail mistake("the stretches from {@places[stretch.from]} must carry 100% between them")
  }
}

fn Draft.flow_order(self) -> List<Place> {
  var sources = @stretches.map(stretch => (stretch.to, stretch.from))
  for user in @users {
    if user.returns_to != user.at { sources.push((user.returns_to, user.at)) }
  }

  match graph.dependency_order(@places_by_key.values(), sources) {
    :sorted(order) => order
    :cycle(circle) => {
      names = circle.reversed().map(place => @places[place]).join(", ")
      fail mistake("water flows in a circle through {names}")
    }
  }
}

fn Draft.finish(self) -> River {
  // The users are just those that were listed, and equal ranks stay in the order that they had.
  claim if succeeds {
    keeps_ties(result.users, @users, (one, other) => one.rank < other.rank)
  }

  // Nobody comes before a user who has a lower rank.
  claim if succeeds {
    every at, user in result.users {
      every senior in result.users[..at] { senior.rank <= user.rank }
    }
  }

  (dam, max_release) = @dam else fail mistake("there's no dam")
  (wetland, target) = @wetland else fail mistake("there's no wetland")

  River {
    unit: @unit else "ML/day",
    places: @places,
    flow_order: @flow_order(),
    dam,
    max_release,
    gate_step: @gate_step,
    wetland,
    target,
    stretches: @stretches,
    inflows: @inflows,
    users: @users.sorted_by(user => user.rank),  // The sort is stable, which settles equal ranks.
  }
}

fn check_dam_and_wetland(river: River) {
  // Water that flows into a dam is stored. To count it as released would make the release too
  // small.
  if river.stretches.any(stretch => stretch.to == river.dam)
      or river.inflows.any(inflow => inflow.at == river.dam)
      or river.users.any(user => user.returns_to == river.dam and user.at != river.dam) {
    fail mistake("nothing can flow into the dam, so have it join at a place below")
  }

  if river.stretches.any(stretch => stretch.from == river.wetland)
      or river.users.any(user => user.at == river.wetland and not user.is_licence) {
    fail mistake("the wetland keeps what reaches it, so no stretch or user can draw from it")
  }

  if river.wetland == river.dam or not river.below_dam().has(river.wetland) {
    fail mistake("no stretches lead from the dam to the wetland")
  }
}

// Every place needs a way in and a way out, which catches a name that's misspelled.
fn check_places(river: River, ends: Set<Place>) {
  var fed = Set.of([river.dam])
  fed.extend(river.stretches.map(stretch => stretch.to))
  fed.extend(river.inflows.map(inflow => inflow.at))
  fed.extend(river.users.filter(user => user.returns_to != user.at).map(user => user.returns_to))
  drained = Set.of(river.stretches.map(stretch => stretch.from))

  for place, name in river.places {
    if not fed.has(place) { fail mistake("no water flows to {name}. Is it misspelled?") }
    if ends.has(place) and drained.has(place) {
      fail mistake("{name} is called an end, but a stretch leaves it")
    }

    if not (drained.has(place) or ends.has(place) or place == river.wetland) {
      fail mistake("no stretch leaves {name}. If the river ends there, add the line \"end {name}\"")
    }
  }
}

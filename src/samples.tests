// Small rivers for the tests. Random figures come from short lists, so that ties are common.
import random
import ./description
import ./ratio { Ratio }
import ./river { Inflow, Place, River, Spill, Stretch, User }

pub data Licence { name: Text, rank: Int, protects: Ratio? }

// A river as it was drawn, and its description. The model works from the first and the program from
// the second, so a description that's misread makes them differ.
//
// Water only flows to later places, so the dam is the first and the wetland is the last.
pub data Sample {
  place_count: Size,
  max_release: Ratio?,
  gate_step: Ratio? = none,
  target: Ratio,
  stretches: List<Stretch> = [],
  inflows: List<Inflow> = [],
  users: List<User> = [],        // in no order
  licences: List<Licence> = [],  // in no order
  text: Text = "",
}

pub fn Sample.wetland(self) -> Place { @place_count - 1 }
pub fn Sample.river(self) -> River { description.read(@text) }

pub fn Sample.allows(self, release: Ratio) -> Bool {
  not (@max_release is some(most) and most.is_below(release))
}

const percentages: List<Text> = ["0", "10", "12.5", "20", "50", "50", "75", "100"]
const amounts: List<Text> = ["0", "1", "2", "2.5", "4", "5", "8", "10", "20"]

fn pick(edit rng: random.Rng, choices: [Text]) -> Ratio {
  ratio.parse_decimal(choices[rng.below(choices.size)]) else panic("the choices are numbers")
}

fn pick_rank(edit rng: random.Rng) -> Int { [1, 2, 3, 10][rng.below(4)] }
fn pick_share(edit rng: random.Rng) -> Ratio { pick(edit rng, percentages).over(ratio.whole(100)) }

fn Sample.place_from(self, edit rng: random.Rng, first: Place) -> Place {
  first + rng.below(@place_count - first)
}

// Divides all that leaves a place among stretches to these others.
fn Sample.add_branches(edit self, edit rng: random.Rng, from: Place, destinations: [Place]) {
  var rest = ratio.one()
  for at, to in reverse destinations {
    share = if at == 0 { rest } else { rest.times(pick_share(edit rng)) }
    rest = rest.minus(share)

    var spill: Spill? = none
    if rng.below(3) == 0 {
      spilled = if rng.below(2) == 0 { ratio.one() } else { pick_share(edit rng) }
      spill = Spill { share: spilled, threshold: pick(edit rng, amounts) }
    }

    loss = if rng.below(2) == 0 { pick_share(edit rng) } else { ratio.zero() }
    @stretches.push(Stretch { name: "S{@stretches.size}", from, to, share, spill, loss })
  }
}

fn Sample.add_inflow(edit self, edit rng: random.Rng, at: Place) {
  @inflows.push(Inflow { name: "I{@inflows.size}", at, amount: pick(edit rng, amounts) })
}

fn Sample.add_user(edit self, edit rng: random.Rng) {
  at = rng.below(@wetland())
  @users.push(User {
    name: "U{@users.size}",
    at,
    rank: pick_rank(edit rng),
    entitlement: pick(edit rng, amounts),
    returned: pick_share(edit rng),
    returns_to: @place_from(edit rng, at),
  })
}

fn decimal(value: Ratio) -> Text { value.to_fixed(20).without_trailing_zeros() }
fn percent(share: Ratio) -> Text { "{decimal(share.times(ratio.whole(100)))}%" }

fn dam_line(max_release: Ratio?, gate_step: Ratio?) -> Text {
  var details = List<Text>()
  if max_release is some(most) { details.push("releases at most {decimal(most)}") }
  if gate_step is some(step) { details.push("opens in steps of {decimal(step)}") }
  if details.is_empty() { "dam P0" } else { "dam P0: {details.join(", ")}" }
}

fn stretch_line(stretch: Stretch, names_share: Bool) -> Text {
  var line = "stretch {stretch.name}: from P{stretch.from}, to P{stretch.to}"
  if names_share { line.add(", carries {percent(stretch.share)}") }
  if stretch.spill is some(spill) {
    line.add(", spills {percent(spill.share)} above {decimal(spill.threshold)}")
  }

  if not stretch.loss.is_zero() { line.add(", loses {percent(stretch.loss)}") }
  line
}

fn user_line(user: User, names_own_place: Bool) -> Text {
  start = "user {user.name}: at P{user.at}, rank {user.rank}, "
    + "takes up to {decimal(user.entitlement)}, returns {percent(user.returned)}"
  if names_own_place or user.returns_to != user.at {
    "{start} to P{user.returns_to}"
  } else {
    start
  }
}

// Writes the lines in any order, and leaves out some of what may be left out.
fn Sample.describe(self, edit rng: random.Rng) -> Text {
  var lines: List<Text> = [
    dam_line(@max_release, @gate_step),
    "wetland P{@wetland()}: needs {decimal(@target)}",
  ]
  for place in 0..@wetland() {
    branches = @stretches.filter(stretch => stretch.from == place)
    if branches.is_empty() { lines.push("end P{place}") }
    unnamed = rng.below(branches.size + 1)
    for at, stretch in branches {
      lines.push(stretch_line(stretch, names_share: at != unnamed))
    }
  }

  for inflow in @inflows {
    lines.push("inflow {inflow.name}: at P{inflow.at}, brings {decimal(inflow.amount)}")
  }

  for user in @users {
    lines.push(user_line(user, names_own_place: rng.below(2) == 0))
  }

  rng.shuffle(edit lines)
  lines.join("\n")
}

// A stem runs from the dam to the wetland. Each place that's off it is an end, a side channel or
// part of a tributary.
fn Sample.add_stretches(edit self, edit rng: random.Rng) {
  var on_stem = 0
  for place in 0..@wetland() {
    var destinations = List<Place>()
    if place == on_stem {
      on_stem = min(place + [1, 1, 1, 2, 3][rng.below(5)], @wetland())
      destinations.push(on_stem)
    } else if rng.below(2) == 0 {
      continue
    } else {
      destinations.push(@place_from(edit rng, place + 1))
    }

    for _ in 0..[0, 0, 0, 1, 1, 2][rng.below(6)] {
      destinations.push(@place_from(edit rng, place + 1))
    }

    @add_branches(edit rng, place, destinations)
  }
}

fn Sample.add_inflows(edit self, edit rng: random.Rng) {
  for place in 1..@place_count {
    is_fed = @stretches.any(stretch => stretch.to == place)
      or @users.any(user => user.returns_to == place and user.at != place)
    if not is_fed { @add_inflow(edit rng, place) }
    if rng.below(4) == 0 { @add_inflow(edit rng, place) }
  }
}

// The default size is as much as the model can manage.
pub fn draw(seed: u32, max_places: Size = 7, max_users: Size = 6) -> Sample {
  var rng = random.new(seed)
  max_release: Ratio? = if rng.below(3) == 0 { pick(edit rng, amounts) } else { none }
  place_count = 2 + max(rng.below(max_places - 1), rng.below(max_places - 1))
  var sample = Sample { place_count, max_release, target: pick(edit rng, amounts) }
  sample.add_stretches(edit rng)
  for _ in 0..rng.below(max_users + 1) { sample.add_user(edit rng) }
  sample.add_inflows(edit rng)
  sample.text = sample.describe(edit rng)
  sample
}

fn licence_line(licence: Licence) -> Text {
  protects = licence.protects.map(amount => ", protects {decimal(amount)}") else ""
  "licence {licence.name}: rank {licence.rank}{protects}"
}

// Adds one to three licences, anywhere among the other lines.
pub fn Sample.with_licences(self, seed: u32) -> Sample {
  var rng = random.new(~seed), lines = @text.lines().map(line => "{line}")
  var licences = List<Licence>()
  for number in 0..=rng.below(3) {
    protects: Ratio? = if rng.below(3) == 0 { none } else { pick(edit rng, amounts) }
    licence = Licence { name: "L{number}", rank: pick_rank(edit rng), protects }
    lines.insert(rng.below(lines.size + 1), licence_line(licence))
    licences.push(licence)
  }

  Sample { ..self, licences, text: lines.join("\n") }
}

// The licences are one more unknown for the model, so there's one user fewer.
pub fn draw_licensed(seed: u32) -> Sample { draw(seed, max_users: 5).with_licences(seed) }

pub fn Sample.with_outlet(self, max_release: Ratio?) -> Sample {
  text = @text.replace(dam_line(@max_release, @gate_step), dam_line(max_release, @gate_step))
  Sample { ..self, max_release, text }
}

pub fn Sample.with_step(self, gate_step: Ratio) -> Sample {
  text = @text.replace(dam_line(@max_release, @gate_step), dam_line(@max_release, gate_step))
  Sample { ..self, gate_step, text }
}

pub fn Sample.with_target(self, target: Ratio) -> Sample {
  text = @text.replace("needs {decimal(@target)}", "needs {decimal(target)}")
  Sample { ..self, target, text }
}

fn Sample.add_stretch(edit self, from: Place, to: Place, share: Ratio, loss: Ratio = ratio.zero()) {
  @stretches.push(Stretch { name: "S{@stretches.size}", from, to, share, spill: none, loss })
}

fn consumer(name: Str, at: Place, rank: Int, entitlement: Ratio) -> User {
  User { name, at, rank, entitlement, returned: ratio.zero(), returns_to: at }
}

// A river whose arrival peaks. The town needs both branches of the fork at first, so the wetland
// gets a share of the farm's branch. As the town's own branch grows, the orchard drains the other.
// If that one is choked, the arrival never recovers.
//
// With the usual figures, 10 arrives from a release of 40, and nothing from 60 to 200.
pub fn peaked_description(
  needs: Str,
  dam: Str = "",
  gorge_loses: Str = "0%",
  town_takes: Str = "30",
  orchard_rank: Int = 2,
  is_choked: Bool = false,
) -> Text {
  choke = if is_choked { ", spills 100% above 40" } else { "" }
  """
    dam Top Dam: {dam}
    wetland Marsh: needs {needs}
    stretch Gorge: from Top Dam, to Fork, loses {gorge_loses}
    stretch Town branch: from Fork, to Town, carries 50%
    stretch Farm branch: from Fork, to Farm{choke}
    stretch Cut: from Farm, to Town, carries 50%
    stretch Tail: from Farm, to Marsh
    end Town
    user Town supply: at Town, rank 1, takes up to {town_takes}
    user Orchard: at Farm, rank {orchard_rank}, takes up to 100
    """
}

// `draw` seldom makes an arrival that peaks, so this draws figures for the river above. The target
// is the peak's tip.
pub fn draw_peaked(seed: u32, is_choked: Bool) -> Sample {
  var rng = random.new(seed)
  (dam, fork, farm, town, wetland) = (0, 1, 2, 3, 4)
  shares: List<Text> = ["0.125", "0.2", "0.35", "0.5", "0.75"]
  peak_at_fork = pick(edit rng, ["0.004", "0.9", "7.777", "13.332", "40", "2345.67"])
  to_farm = pick(edit rng, shares)
  to_wetland = pick(edit rng, shares)
  peak = peak_at_fork.times(to_farm).times(to_wetland)

  var sample = Sample { place_count: 5, max_release: none, target: peak }
  sample.add_stretch(dam, fork, ratio.one(), loss: pick(edit rng, ["0", "0.1", "0.2", "0.3"]))
  sample.add_stretch(fork, farm, to_farm)
  sample.add_stretch(fork, town, ratio.one().minus(to_farm))
  sample.add_stretch(farm, wetland, to_wetland)
  sample.add_stretch(farm, town, ratio.one().minus(to_wetland))
  if is_choked {
    sample.stretches[1].spill = Spill { share: ratio.one(), threshold: peak_at_fork }
  }

  sample.users = [
    consumer("Town", at: town, rank: 1, entitlement: peak_at_fork.minus(peak)),
    consumer("Farm", at: farm, rank: 2, entitlement: peak_at_fork.times(ratio.whole(10))),
  ]
  sample.text = sample.describe(edit rng)
  sample
}

fn is_common(has_feature: fn(Sample) -> Bool) -> Bool {
  List.filled_by(200, seed => draw(u32(seed))).count(sample => has_feature(sample)) >= 10
}

test "every kind of river is drawn often" {
  expect is_common(sample => sample.users.size == 6)
  expect is_common(sample => sample.inflows.any(inflow => inflow.at == sample.wetland()))
  expect is_common(sample => not sample.text.starts_with("dam"))

  // A place divides three ways.
  expect is_common(sample => {
    sample.stretches.any(one => sample.stretches.count(other => other.from == one.from) == 3)
  })

  // A tributary has a stretch of its own.
  expect is_common(sample => {
    sample.stretches.any(
      one => one.from > 0 and sample.stretches.all(other => other.to != one.from)
    )
  })
}

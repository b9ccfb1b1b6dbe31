// Writes a plan out for the manager.
import big { Nat }
import unicode
import ./comparison { Comparison }
import ./curve { Segment }
import ./gates { Advice }
import ./limits { Limit }
import ./plan { Plan }
import ./ratio { Ratio }
import ./river { River }
import ./rounding { Release }

pub type Precision = rounded | exact

type Report {
  river: read River,
  plan: read Plan,
  precision: Precision,
  has_rough_release: Bool = false,  // whether any release so far was written as "about"
}

pub fn write(
  river: River,
  answer: Plan,
  advice: Advice?,
  compared: Comparison?,
  precision: Precision,
) -> Text {
  var report = Report { river, plan: answer, precision }
  var opening = report.headline()
  if advice is some(found) { opening.add(report.gate_setting(found)) }
  if compared is some(found) { opening.add(report.outlook(found)) }

  sections = [
    opening,
    report.balance(),
    report.users(),
    report.licences(),
    compared.map(found => report.changed_takes(found)) else "",
    report.relation(),
    report.useless_ranges(),
    report.footnote(),
  ]
  sections.filter(section => not section.is_empty()).join("\n")
}

fn Report.figure(self, value: Ratio) -> Text {
  match @precision {
    :rounded => value.to_fixed(value.decimal_places()).with_commas()
    :exact => "{value}"
  }
}

fn Report.figure_rounded_down(self, value: Ratio) -> Text {
  @figure(if @precision is :exact { value } else { value.rounded_down(value.decimal_places()) })
}

fn Report.figure_of_drops(self, drops: Nat) -> Text { @figure(@plan.accounts.in_units(drops)) }

// Writes a decimal with all of its places, whatever the report's precision.
fn figure_in_full(decimal: Ratio, min_places: Size = 0) -> Text {
  var places = min_places
  while decimal.rounded(places, :down) != decimal { places += 1 }
  digits = decimal.to_fixed(places)

  // A release that the manager acts on has to be the very number that was checked.
  if ratio.parse_decimal(digits) != decimal { panic("a figure in full reads back as itself") }
  digits.with_commas()
}

// A figure is a bare number. A sentence puts the unit after it, and a table has it in its title.
fn Report.with_unit(self, figure: Str) -> Text { "{figure} {@river.unit}" }

// Every release in the opening lines is written here, so the footnote knows of each rough one.
fn Report.release(edit self, release: Release) -> Text {
  if @precision is :exact { return @with_unit(@figure(release.exact)) }
  if release.safe_figure is some(figure) {
    return @with_unit(figure_in_full(figure, figure.decimal_places()))
  }

  @has_rough_release = true
  "about {@with_unit(@figure_rounded_down(release.exact))} (exactly {release.exact})"
}

fn Report.limit(self, limit: Limit) -> Text {
  stretch = @river.stretches[limit.stretch]
  reason = match limit.blockage {
    :carries_nothing => "carries none of the river's water"
    :loses_everything => "loses all that enters it"
    :full(threshold) => "spills everything above {@with_unit(figure_in_full(threshold))}"
  }

  course = "from {@river.places[stretch.from]} to {@river.places[stretch.to]}"
  "Limiting stretch: {stretch.name}, {course}, {reason}.\n"
}

fn Report.outlet_limit(self, remedy: Str) -> Text {
  dam = @river.places[@river.dam]
  most = @river.max_release else panic("only an outlet with a limit is too small")
  passed = @with_unit(figure_in_full(most))
  "Limiting stretch: the outlet of {dam} passes at most {passed}, and {remedy}.\n"
}

fn Report.headline(edit self) -> Text {
  dam = @river.places[@river.dam]
  wetland = @river.places[@river.wetland]
  target = @with_unit(figure_in_full(@river.target))
  release = @release(@plan.release)
  causes = match @plan.verdict {
    :reached if @plan.release.exact.is_zero() =>
      return "No release is needed: {wetland} gets its {target} without one.\n"
    :reached => return "Release {release} from {dam} to get {target} to {wetland}.\n"
    :river_too_small(found, capacity) => {
      var lines = found.map(limit => @limit(limit))
      if @plan.goal.is_below(capacity) {
        more = @with_unit(@figure_rounded_down(capacity))
        lines.push(@outlet_limit("a larger one could deliver {more}"))
      }

      lines.join("")
    }
    :outlet_too_small(needed) => {
      remedy = "it would take {@release(needed)}"
      @outlet_limit(remedy)
    }
  }

  most = @with_unit(@figure_rounded_down(@plan.goal))
  "The target of {target} at {wetland} can't be reached.\n{causes}"
    + "The most that can arrive is {most}, from a release of {release}.\n"
}

// What's said to arrive at a gate setting. The target is a decimal, so its own places are enough.
fn promised_arrival(arrival: Ratio, target: Ratio) -> Ratio {
  require not arrival.is_below(target)
  claim target.is_at_most(result) and result.is_at_most(arrival)

  var places = arrival.decimal_places()
  while arrival.rounded_down(places).is_below(target) { places += 1 }
  arrival.rounded_down(places)
}

fn Report.gate_setting(self, advice: Advice) -> Text {
  :set_to(setting, arrival) = advice else return "No gate setting meets the target.\n"
  promised = match @precision {
    :rounded => figure_in_full(promised_arrival(arrival, @river.target), arrival.decimal_places())
    :exact => @figure(arrival)
  }

  "Set the gates to {@with_unit(figure_in_full(setting))} to meet the target: "
    + "{@with_unit(promised)} will arrive.\n"
}

fn Report.outlook(edit self, compared: Comparison) -> Text {
  outcome = match compared.outlook {
    :would_take(needed) => "it would take {@release(needed)}"
    :out_of_reach => "no release would reach it"
    :would_deliver(most) => "the most that can arrive is {@with_unit(@figure_rounded_down(most))}"
  }

  "Without licences, {outcome}.\n"
}

fn section(title: Str, rows: [List<Text>], alignments: [unicode.Align]) -> Text {
  lines = unicode.format_table(rows, alignments).lines().map(row => "  {row}\n")
  "{title}\n{lines.join("")}"
}

fn Report.water_in(self) -> List<(Text, Nat)> {
  var entries: List<(Text, Nat)> = [
    ("Released from {@river.places[@river.dam]}", @plan.accounts.released),
  ]
  for index, inflow in @river.inflows {
    entries.push(("Flowing in from {inflow.name}", @plan.accounts.inflows[index]))
  }

  entries
}

fn Report.water_out(self) -> List<(Text, Nat)> {
  books = @plan.accounts
  var entries = books.uses_downstream(@river)
    .map(use => ("Consumed by {@river.users[use.user].name}", use.consumed))
  for passage in books.passages_downstream(@river) {
    name = @river.stretches[passage.stretch].name
    entries.push(("Spilled from {name}", passage.spilled))
    entries.push(("Lost along {name}", passage.lost))
  }

  for place, outflow in books.outflows {
    entries.push(("Lost past the end at {@river.places[place]}", outflow))
  }

  entries.retain(((_, drops)) => not drops.is_zero())
  entries.insert(0, ("Delivered to {@river.places[@river.wetland]}", books.delivered))
  entries
}

fn Report.totaled(self, entries: [(Text, Nat)], total_label: Str) -> List<List<Text>> {
  var rows = List<List<Text>>(), total = Nat.zero()
  for (label, drops) in entries {
    rows.push(["  {label}", @figure_of_drops(drops)])
    total = total.add(drops)
  }

  rows.push([total_label, @figure_of_drops(total)])
  rows
}

fn Report.balance(self) -> Text {
  rows = @totaled(@water_in(), "Total in") + @totaled(@water_out(), "Total out")
  section("Where the water goes ({@river.unit})", rows, [:left, :right])
}

fn Report.users(self) -> Text {
  if @river.users.all(user => user.is_licence) { return "" }

  var rows: List<List<Text>> = [["Rank", "User", "Entitlement", "Takes", "Returns"]]
  for use in @plan.accounts.uses {
    user = @river.users[use.user]
    if user.is_licence { continue }
    rows.push([
      "{user.rank}",
      user.name,
      @figure(user.entitlement),
      @figure_of_drops(use.taken),
      @figure_of_drops(use.returned),
    ])
  }

  section("Users ({@river.unit})", rows, [:right, :left, :right, :right, :right])
}

fn Report.licences(self) -> Text {
  if not @river.has_licences() { return "" }

  var rows: List<List<Text>> = [["Rank", "Licence", "Covers", "Gets"]]
  for use in @plan.accounts.uses {
    licence = @river.users[use.user]
    if not licence.is_licence { continue }
    rows.push([
      "{licence.rank}",
      licence.name,
      @figure(licence.entitlement),
      @figure_of_drops(use.taken),
    ])
  }

  section("Licences ({@river.unit})", rows, [:right, :left, :right, :right])
}

fn Report.changed_takes(self, compared: Comparison) -> Text {
  if compared.changes.is_empty() { return "The licences change no user's take.\n" }

  var rows: List<List<Text>> = [["User", "Without", "With"]]
  for change in compared.changes {
    rows.push([change.name, @figure(change.without_licences), @figure(change.with_licences)])
  }

  section("Takes that the licences change ({@river.unit})", rows, [:left, :right, :right])
}

fn Report.span(self, start: Ratio, end: Ratio?) -> Text {
  match end {
    some(last) => "{@figure(start)} to {@figure(last)}"
    none => "{@figure(start)} and up"
  }
}

// Says which users and spills grow with the release, anywhere in these segments.
fn Report.growing_demands(self, segments: [Size]) -> List<Text> {
  var users = Set<Text>(), stretches = Set<Text>()
  for index in segments {
    segment = @plan.segments[index]
    for at, user in @river.users {
      if segment.takes[at].slope.is_positive() and not user.is_licence { users.add(user.name) }
    }

    for stretch in segment.spilling { stretches.add(@river.stretches[stretch].name) }
  }

  var demands = List<Text>()
  if not users.is_empty() { demands.push("taken by {users.keys().join(", ")}") }
  if not stretches.is_empty() { demands.push("spilled from {stretches.keys().join(", ")}") }
  demands
}

fn Report.arrivals(self, start: Ratio, segment: Segment) -> Text {
  first = segment.arrival.at(start)
  if segment.arrival.slope.is_zero() { return @figure(first) }
  @span(first, segment.end.map(end => segment.arrival.at(end)))
}

fn Report.relation(self) -> Text {
  var rows: List<List<Text>> = [["Release", "Arrival", "Gain", "Some of the extra is"]]
  var start = ratio.zero()
  for index, segment in @plan.segments {
    // A segment shares its row with those that continue it.
    if not segment.is_continuation { start = segment.start }
    if @plan.segments.get(index + 1) is some(next) and next.is_continuation { continue }
    rows.push([
      @span(start, segment.end),
      @arrivals(start, segment),
      "{@figure(segment.arrival.slope.times(ratio.whole(100)))}%",
      @growing_demands([index]).join("; "),
    ])
  }

  title = "Release and arrival ({@river.unit}). Gain is the share of extra water that arrives."
  section(title, rows, [:right, :right, :right, :left])
}

fn Report.useless_ranges(self) -> Text {
  ranges = curve.useless_ranges(@plan.segments)
  if ranges.is_empty() {
    return "There's no range where extra water achieves nothing.\n"
  }

  var rows: List<List<Text>> = [["Release", "Arrival", "Extra water is"]]
  for range in ranges {
    level = @figure(@plan.segments[range.segments[0]].arrival.at(range.start))
    dips = range.segments.any(index => @plan.segments[index].arrival.slope.is_negative())
    demands = @growing_demands(range.segments)
    rows.push([
      @span(range.start, range.end),
      if dips { "falls below {level}" } else { "stays at {level}" },
      if demands.is_empty() { "lost on the way" } else { demands.join("; ") },
    ])
  }

  section("Where extra water achieves nothing ({@river.unit})", rows, [:right])
}

fn Report.footnote(self) -> Text {
  if @precision is :exact { return "" }

  direction = if @has_rough_release {
    "a release after \"about\" is rounded down"
  } else {
    "the release at the top is rounded up"
  }

  "Figures are rounded, and {direction}. --exact gives fractions.\n"
}

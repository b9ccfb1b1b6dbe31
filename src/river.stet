// A river as the manager describes it: places, joined by stretches, in steady flow.
import graph
import ./ratio { Ratio }

pub type Amount = Ratio where not it.is_negative()
pub type GateStep = Ratio where it.is_positive()
pub type Share = Ratio where not it.is_negative() and not ratio.one().is_below(it)

// A position in `River.places`.
pub type Place = Size

// Once the flow is above the threshold, this share of the excess leaves the river for good.
pub data Spill { share: Share, threshold: Amount }

pub data Stretch {
  name: Text,
  from: Place,
  to: Place,
  share: Share,  // of all that leaves `from`
  spill: Spill?,
  loss: Share,  // of what hasn't spilled
}

pub data Inflow { name: Text, at: Place, amount: Amount }

// Water that's returned to the user's own place comes back below everyone who draws there.
//
// A licence is served in the same way as a user, and in the same order. It draws at the wetland, is
// entitled to its cover, and returns all that it gets. So it has a call on water, but uses none.
pub data User {
  name: Text,
  at: Place,
  rank: Int,
  entitlement: Amount,
  returned: Share,
  returns_to: Place,
  is_licence: Bool = false,
}

pub data River {
  unit: Text,
  places: List<Text>,
  flow_order: List<Place>,
  dam: Place,
  max_release: Amount?,
  gate_step: GateStep?,  // The gates only open by whole numbers of this.
  wetland: Place,
  target: Amount,
  stretches: List<Stretch>,
  inflows: List<Inflow>,
  users: List<User>,  // and the licences among them. The most senior is first.
}
  where is_in_rank_order(users),
    lists_each_place_once(flow_order, places.size),
    every stretch in stretches { is_upstream(flow_order, stretch.from, stretch.to) },
    every user in users {
      user.at < places.size
        and (user.returns_to == user.at or is_upstream(flow_order, user.at, user.returns_to))
    },
    every user in users { not user.is_licence or leaves_all_at(user, wetland) }

fn leaves_all_at(user: User, place: Place) -> Bool {
  user.at == place and user.returns_to == place and user.returned == ratio.one()
}

fn is_in_rank_order(users: [User]) -> Bool {
  every at in 1..users.size { users[at - 1].rank <= users[at].rank }
}

fn lists_each_place_once(order: [Place], place_count: Size) -> Bool {
  order.size == place_count
    and every place in 0..place_count { order.has(place) }
    and every at, place in order { place < place_count and order.find(place) == at }
}

fn is_upstream(order: [Place], upper: Place, lower: Place) -> Bool {
  order.find(upper) is some(first) and order.find(lower) is some(second) and first < second
}

// How many places come before this one in the flow order.
pub fn River.stage_of(self, place: Place) -> Size { @flow_order.find(place) else @flow_order.size }

pub fn River.has_licences(self) -> Bool { @users.any(user => user.is_licence) }

fn positions_where<T>(items: [T], matches: fn(T) -> Bool) -> List<Size> {
  var positions = List<Size>()
  for position, item in items {
    if matches(item) { positions.push(position) }
  }

  positions
}

pub fn River.users_at(self, place: Place) -> List<Size> {
  positions_where(@users, user => user.at == place)
}

pub fn River.stretches_from(self, place: Place) -> List<Size> {
  positions_where(@stretches, stretch => stretch.from == place)
}

// Returns the start, and every place that links lead to from there.
pub fn reachable(start: Place, links: [(Place, Place)]) -> Set<Place> {
  claim result.has(start)
  claim every link in links {
    if result.has(link.0) { result.has(link.1) }
  }

  graph.reachable([start], place => links.filter(link => link.0 == place).map(link => link.1))
}

// Returns the dam, and every place that stretches lead to from there.
pub fn River.below_dam(self) -> Set<Place> {
  claim result.has(@dam)
  claim every stretch in @stretches {
    if result.has(stretch.from) { result.has(stretch.to) }
  }

  reachable(@dam, @stretches.map(stretch => (stretch.from, stretch.to)))
}

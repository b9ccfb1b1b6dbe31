// Puts a price on the water in every part of the river, to show why one user can't have more.
//
// A price says what one more drop there would be worth to that user and to their seniors. Nothing
// here has to be trusted, since `ranks` checks the prices against the river and its accounts.
import big { Nat }
import ./accounts { scale, without }
import ./ratio { Ratio }
import ./relation { Shortages }
import ./river { River, User }

// Water is worth more above a place's users than below them only if they have drawn it dry.
pub data PlacePrices { arriving: Nat, leaving: Nat }

pub data StretchPrices {
  in_channel: Nat,  // of a drop that hasn't spilled
  entering: Nat,
  branch: Nat,  // of this stretch's share of a drop that leaves its top
}

// The lists are in the same order as the river's.
pub data Prices {
  places: List<PlacePrices>,
  stretches: List<StretchPrices>,
  returns: List<Nat>,  // for each user, of what comes back from a drop that they take
}

// Returns the price of a drop where this user returns it.
pub fn at_drain(places: [PlacePrices], user: User) -> read Nat {
  if user.returns_to == user.at {
    places[user.at].leaving
  } else {
    places[user.returns_to].arriving
  }
}

pub type Market { shortages: Shortages, unit: Nat }

pub fn Market.new(river: River, release: Ratio) -> Market {
  // Prices are whole numbers, so the unit has to go through every percentage that one may meet.
  var unit = ratio.common_denominator(river.users.map(user => user.returned))
  for stretch in river.stretches {
    unit = unit.mul(stretch.share.denominator.magnitude).mul(stretch.loss.denominator.magnitude)
  }

  Market { shortages: Shortages(river, release), unit }
}

// Works upstream, since water is worth what it will be worth further down, and a premium for each
// shortage on its way.
pub fn Market.prices_for(self, river: River, user: Size) -> Prices {
  scarcity = @shortages.scarcity_for(river, user)
  unit = @unit.mul(ratio.common_denominator(scarcity.premiums.values() + scarcity.tolls.values()))

  nothing = Nat.zero()
  var places = List.filled(river.places.size, PlacePrices { arriving: nothing, leaving: nothing })
  var stretches = List.filled(river.stretches.size, StretchPrices {
    in_channel: nothing,
    entering: nothing,
    branch: nothing,
  })

  for place in reverse river.flow_order {
    var leaving = Nat.zero()
    for index in river.stretches_from(place) {
      stretch = river.stretches[index]
      at_foot = places[stretch.to].arriving
      in_channel = without(at_foot, scale(at_foot, stretch.loss))
      toll = scarcity.tolls.get(index).map(each => scale(unit, each)) else Nat.zero()
      entering = without(in_channel, toll)
      branch = scale(entering, stretch.share)
      leaving = leaving.add(branch)
      stretches[index] = StretchPrices { in_channel, entering, branch }
    }

    premium = scarcity.premiums.get(place).map(each => scale(unit, each)) else Nat.zero()
    places[place] = PlacePrices { arriving: leaving.add(premium), leaving }
  }

  returns = river.users.map(each => scale(at_drain(places, each), each.returned))
  Prices { places, stretches, returns }
}

// Names the stretches that keep a river from delivering more, however much is released.
part proofs/limits

import ./accounts { Accounts, Passage }
import ./laws
import ./ratio { Ratio }
import ./river { Amount, Place, River, Stretch, reachable }

// Why a stretch passes on no more water, however much more comes to its top.
pub type Blockage = carries_nothing | loses_everything | full(Amount)

pub data Limit { stretch: Size, blockage: Blockage }

spec fn is_all(share: Ratio) -> Bool { share.equals(1, 1) }

// Whether the reason that's given is true of the stretch.
pub spec fn is_true_of(blockage: Blockage, stretch: Stretch) -> Bool {
  match blockage {
    :carries_nothing => stretch.share.top() == 0
    :loses_everything => is_all(stretch.loss)
    :full(level) =>
      stretch.spill is some(spill) and is_all(spill.share) and spill.threshold == level
  }
}

// The reason is true, and a stretch that's called full has reached its threshold in the flood.
spec fn is_blocked(river: River, flood: Accounts, limit: Limit) -> Bool {
  stretch = river.stretches.get(limit.stretch) else return false
  is_true_of(limit.blockage, stretch)
    and if limit.blockage is :full(level) {
      flood.passages.get(limit.stretch) is some(passage)
        and laws.excess(passage.entered, level, flood.drops_per_unit) >= 0
    }
}

// No release, however it's shared, gets more through this stretch than the flood does.
pub spec fn holds_back(river: River, flood: Accounts, stretch: Size) -> Bool {
  every other: Accounts {
    every release: Ratio {
      if laws.are_kept(other, river, release) {
        passed_by(other, stretch) * flood.drops_per_unit.value()
          <= passed_by(flood, stretch) * other.drops_per_unit.value()
      }
    }
  }
}

spec fn passed_by(books: Accounts, stretch: Size) -> Int {
  books.passages.get(stretch)?.passed.value() else 0
}

// Whether these stretches, one after another, lead from the dam to this place.
spec fn leads_to(river: River, route: [Size], place: Place) -> Bool {
  last = route.last() else return place == river.dam
  river.stretches.get(last) is some(stretch)
    and stretch.to == place
    and leads_to(river, route[..route.size - 1], stretch.from)
}

// Some stretch is named, each holds the water back for the reason given, and there's no way around
// them.
pub spec fn are_true(named: [Limit], river: River, flood: Accounts) -> Bool {
  named.size > 0
    and every limit in named {
      is_blocked(river, flood, limit) and holds_back(river, flood, limit.stretch)
    }
    and every route: List<Size> {
      if leads_to(river, route, river.wetland) {
        any limit in named { route.has(limit.stretch) }
      }
    }
}

fn blockage(river: River, flood: Accounts, passage: Passage) -> Blockage? {
  claim if result is some(found) {
    is_blocked(river, flood, Limit { stretch: passage.stretch, blockage: found })
  }

  stretch = river.stretches[passage.stretch]
  if stretch.share.is_zero() { return :carries_nothing }
  if stretch.loss == ratio.one() { return :loses_everything }

  spill = try stretch.spill
  entered = flood.in_units(flood.passages[passage.stretch].entered)
  if spill.share == ratio.one() and not entered.is_below(spill.threshold) {
    :full(spill.threshold)
  } else {
    none
  }
}

// Walks up from the wetland to the first blockage on each way to the dam. One that's further up
// isn't the limit, since whatever more got past it would be stopped below.
//
// The flood has to be so large that no more release would change what arrives.
pub fn find(river: River, flood: Accounts, release: Ratio) -> List<Limit> {
  proved require laws.are_kept(flood, river, release)
  claim are_true(result, river, flood)

  blocked = flood.passages_downstream(river).filter_map(passage => {
    Limit { stretch: passage.stretch, blockage: try blockage(river, flood, passage) }
  })

  open_to_wetland = places_open_to_wetland(river, blocked)
  below_dam = river.below_dam()
  named = blocked.filter(limit => {
    stretch = river.stretches[limit.stretch]
    below_dam.has(stretch.from)
      and open_to_wetland.has(stretch.to)
      and not open_to_wetland.has(stretch.from)
  })

  if named.is_empty() or open_to_wetland.has(river.dam) {
    panic("an open way to the wetland would reach any target")
  }

  prove every limit in named { holds_back(river, flood, limit.stretch) } by {
    blockage_holds_back(river, flood, release, limit)
  }

  prove every route: List<Size> {
    if leads_to(river, route, river.wetland) {
      any limit in named { route.has(limit.stretch) }
    }
  } by {
    route_is_cut(river, below_dam, open_to_wetland, named, route, river.wetland)
  }

  named
}

// Returns the places from which water can get to the wetland without meeting a blockage.
fn places_open_to_wetland(river: River, blocked: [Limit]) -> Set<Place> {
  claim result.has(river.wetland)
  claim every index, stretch in river.stretches {
    if result.has(stretch.to) and not result.has(stretch.from) {
      any limit in blocked { limit.stretch == index }
    }
  }

  var upstream = List<(Place, Place)>()
  for index, stretch in river.stretches {
    invariant every done, above in river.stretches[..index] {
      upstream.has((above.to, above.from)) or any limit in blocked { limit.stretch == done }
    }

    if not blocked.any(limit => limit.stretch == index) {
      upstream.push((stretch.to, stretch.from))
    }
  }

  reachable(river.wetland, upstream)
}

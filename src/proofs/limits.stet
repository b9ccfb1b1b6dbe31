// Why a blockage holds the water back, and why there's no way around those that are named.
part of limits

// What's left in a full stretch's channel is just its threshold, and no flow leaves more.
proof fn threshold_is_a_ceiling(
  river: River,
  books: Accounts,
  release: Ratio,
  index: Size,
  level: Amount,
) {
  require laws.are_kept(books, river, release), index < river.stretches.size
  require is_true_of(:full(level), river.stretches[index])

  spec loss = river.stretches[index].loss
  spec passed = passed_by(books, index) * (loss.bottom() * level.bottom())
  spec most = (loss.bottom() - loss.top()) * level.top() * books.drops_per_unit.value()
  claim passed <= most
  claim if laws.excess(books.passages[index].entered, level, books.drops_per_unit) >= 0 {
    passed == most
  }

  passage = books.passages[index]
  excess = laws.excess(passage.entered, level, books.drops_per_unit)
  in_channel = passage.entered.value() - passage.spilled.value()
  prove laws.is_true_passage(passage, river.stretches[index], books.drops_per_unit)
  prove loss.top() <= loss.bottom()
  prove passage.spilled.value() * level.bottom() == max(0, excess)
  prove passed_by(books, index) * loss.bottom() == (loss.bottom() - loss.top()) * in_channel
  prove passed - most == (loss.bottom() - loss.top()) * min(0, excess)
}

proof fn passes_no_more(
  river: River,
  flood: Accounts,
  release: Ratio,
  other: Accounts,
  other_release: Ratio,
  limit: Limit,
) {
  require laws.are_kept(flood, river, release), laws.are_kept(other, river, other_release)
  require is_blocked(river, flood, limit)
  claim passed_by(other, limit.stretch) * flood.drops_per_unit.value()
    <= passed_by(flood, limit.stretch) * other.drops_per_unit.value()

  stretch = river.stretches[limit.stretch]
  if limit.blockage is :full(level) {
    threshold_is_a_ceiling(river, flood, release, limit.stretch, level)
    threshold_is_a_ceiling(river, other, other_release, limit.stretch, level)
    ratio.cross_multiply(
      -passed_by(flood, limit.stretch),
      flood.drops_per_unit.value(),
      -(stretch.loss.bottom() - stretch.loss.top()) * level.top(),
      stretch.loss.bottom() * level.bottom(),
      -passed_by(other, limit.stretch),
      other.drops_per_unit.value(),
    )
  } else {
    prove laws.is_true_passage(other.passages[limit.stretch], stretch, other.drops_per_unit)
    prove laws.takes_its_share(other.passages[limit.stretch], stretch, other.junctions)
    prove passed_by(other, limit.stretch) == 0
  }
}

proof fn blockage_holds_back(river: River, flood: Accounts, release: Ratio, limit: Limit) {
  require laws.are_kept(flood, river, release), is_blocked(river, flood, limit)
  claim holds_back(river, flood, limit.stretch)

  prove every other: Accounts {
    every other_release: Ratio {
      if laws.are_kept(other, river, other_release) {
        passed_by(other, limit.stretch) * flood.drops_per_unit.value()
          <= passed_by(flood, limit.stretch) * other.drops_per_unit.value()
      }
    }
  } by {
    passes_no_more(river, flood, release, other, other_release, limit)
  }
}

// A route starts outside the open places, so it can only come into them by a named stretch.
proof fn route_is_cut(
  river: River,
  below_dam: Set<Place>,
  open: Set<Place>,
  named: [Limit],
  route: [Size],
  place: Place,
) {
  require below_dam.has(river.dam), not open.has(river.dam), leads_to(river, route, place)
  require every index, stretch in river.stretches {
    if below_dam.has(stretch.from) {
      below_dam.has(stretch.to)
        and if open.has(stretch.to) and not open.has(stretch.from) {
          any limit in named { limit.stretch == index }
        }
    }
  }

  claim below_dam.has(place)
  claim if open.has(place) {
    any limit in named { route.has(limit.stretch) }
  }

  if route.last() is some(last) {
    route_is_cut(river, below_dam, open, named, route[..route.size - 1], river.stretches[last].from)
  }
}

// What's true of the ledger as the water is followed downstream.
part of accounts

spec fn Use.is_blank(self) -> Bool {
  @taken.value() == 0 and @returned.value() == 0 and @consumed.value() == 0
}

spec fn Passage.is_blank(self) -> Bool {
  @entered.value() == 0 and @spilled.value() == 0 and @lost.value() == 0 and @passed.value() == 0
}

spec fn Ledger.total(self) -> Int {
  total(@pools) + total_consumed(@uses) + total_lost(@passages)
}

// The entries of the first `count` users at this place are filled in, as are all those upstream.
spec fn Ledger.has_uses(self, river: River, stage: Int, count: Int) -> Bool {
  @uses.size == river.users.size and every index, user in river.users {
    @uses[index].user == index
      and if river.stage_of(user.at) < stage + Int(index < count) {
        laws.is_true_use(@uses[index], user, @drops_per_unit)
      } else {
        @uses[index].is_blank()
      }
  }
}

spec fn Ledger.has_passages(self, river: River, stage: Int, count: Int) -> Bool {
  @passages.size == river.stretches.size and every index, stretch in river.stretches {
    @passages[index].stretch == index
      and if river.stage_of(stretch.from) < stage + Int(index < count) {
        laws.is_true_passage(@passages[index], stretch, @drops_per_unit)
          and laws.takes_its_share(@passages[index], stretch, @junctions)
      } else {
        @passages[index].is_blank()
      }
  }
}

// The part of a place's pool that the users there and upstream don't explain.
spec fn Ledger.apart_from_uses(self, river: River, place: Int) -> Int {
  (@pools.get(place)?.value() else 0)
    + laws.taken_at(river, @uses, place)
    - laws.drained_to(river, @uses, place)
    - laws.put_back_at(river, @uses, place)
}

// What a user takes is either consumed or put back in a pool, and nothing changes upstream.
spec fn Ledger.has_only_served(
  self,
  before: Ledger,
  river: River,
  place: Place,
  left: Nat,
) -> Bool {
  @total() == before.total()
    and @pools.size == before.pools.size
    and place < @pools.size
    and left.value() + laws.taken_at(river, @uses, place)
      == before.pools[place].value() + laws.taken_at(river, before.uses, place)
    and every other in 0..@pools.size {
      @apart_from_uses(river, other) == before.apart_from_uses(river, other)
        and if other != place {
          laws.taken_at(river, @uses, other) == laws.taken_at(river, before.uses, other)
            and laws.put_back_at(river, @uses, other) == laws.put_back_at(river, before.uses, other)
        }
        and if river.stage_of(other) <= river.stage_of(place) {
          laws.drained_to(river, @uses, other) == laws.drained_to(river, before.uses, other)
        }
    }
}

spec fn Ledger.apart_from_passages(self, river: River, place: Int) -> Int {
  (@pools.get(place)?.value() else 0)
    + laws.sent_from(river, @passages, place)
    - laws.passed_to(river, @passages, place)
}

spec fn Ledger.has_only_sent(self, before: Ledger, river: River, place: Place) -> Bool {
  @total() == before.total()
    and @pools.size == before.pools.size
    and every other in 0..@pools.size {
      @apart_from_passages(river, other) == before.apart_from_passages(river, other)
        and if other != place {
          laws.sent_from(river, @passages, other) == laws.sent_from(river, before.passages, other)
        }
        and if river.stage_of(other) <= river.stage_of(place) {
          laws.passed_to(river, @passages, other) == laws.passed_to(river, before.passages, other)
        }
    }
}

// The places before this stage keep the laws, and nothing has yet been taken from the others.
spec fn Ledger.has_places(self, river: River, supplies: [Nat], stage: Int) -> Bool {
  @pools.size == river.places.size
    and @junctions.size == @pools.size
    and supplies.size == @pools.size
    and every place, junction in @junctions {
      pool = @pools[place].value()
      supplied = supplies[place].value()
      sent = laws.sent_from(river, @passages, place)
      if river.stage_of(place) < stage {
        laws.is_true_junction(junction, river, supplied, @uses, @passages, place)
          and pool + sent == junction.leaving.value()
          and if laws.has_way_out(river, place) { pool == 0 } else { sent == 0 }
      } else {
        pool
            == supplied
              + laws.passed_to(river, @passages, place)
              + laws.drained_to(river, @uses, place)
          and sent == 0
          and laws.taken_at(river, @uses, place) == 0
          and laws.put_back_at(river, @uses, place) == 0
      }
    }
}

spec fn Ledger.is_done_above(self, river: River, supplies: [Nat], stage: Int) -> Bool {
  @has_uses(river, stage, 0)
    and @has_passages(river, stage, 0)
    and @has_places(river, supplies, stage)
    and @total() == total(supplies)
}

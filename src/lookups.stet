// The indexes on breakdowns, and the questions about a carcass that they answer.
part of state

pub data BreakdownIndexes {
  carcass: store.Index<Text>,
  standing: store.Index<Text>,  // by carcass too, but without those that are void
  big_loss: store.Index<Text>,  // by carcass too, but only the big losses
  status: store.Index<Text>,
}

pub BreakdownIndexes is store.Indexes<Text, Breakdown> {
  fn add_keys(edit self, _id: Text, entry: Breakdown) {
    // The rules and the routes both trust these indexes, so only these claims would notice a slip.
    claim every key: Text {
      @standing.has(key)
        == ((old @standing).has(key) or key == entry.carcass_id and entry.voided is none)
    }

    claim every key: Text {
      @big_loss.has(key)
        == ((old @big_loss).has(key) or key == entry.carcass_id and entry.is_big_loss())
    }

    @carcass.add(entry.carcass_id)
    @status.add(entry.status().name)
    if entry.voided is none { @standing.add_unique(entry.carcass_id) }
    if entry.is_big_loss() { @big_loss.add(entry.carcass_id) }
  }
}

// Returns the carcass's breakdown that isn't void, with its id.
pub fn State.breakdown_of(self, carcass_id: Str) -> (Text, Breakdown)? {
  claim if result is some((id, entry)) {
    @breakdowns.row(id) == entry and entry.carcass_id == carcass_id and entry.voided is none
  }

  claim if result is none {
    every id: Text {
      if @breakdowns.row(id) is some(entry) and entry.carcass_id == carcass_id {
        entry.voided is not none
      }
    }
  }

  @breakdowns.find(it => it.standing, carcass_id)
}

// Whether the carcass is in the book and isn't void, and any breakdowns that it has are void.
pub spec fn State.is_uncut(self, carcass_id: Str) -> Bool {
  @carcasses.row(carcass_id) is some(carcass) and carcass.voided is none and every id: Text {
    if @breakdowns.row(id) is some(entry) and entry.carcass_id == carcass_id {
      entry.voided is not none
    }
  }
}

// Whether the carcass has ever had a big loss, even one that's now void.
pub fn State.had_big_loss(self, carcass_id: Str) -> Bool {
  claim result == any id: Text {
    @breakdowns.row(id) is some(entry) and entry.carcass_id == carcass_id and entry.is_big_loss()
  }

  @breakdowns.count_by(it => it.big_loss, carcass_id) > 0
}

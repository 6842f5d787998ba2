// The rock that closed rounds have taken. It's saved twice: each proposal has its own cuts, and
// `granted` has each round's total. The `granted_width` functions read that table, and the
// `cut_width` functions read the cuts.
part of state

// The width that all the closed rounds have taken from a core at one depth.
pub spec fn State.granted_width_on_core(self, core: Str, depth: Int) -> Int {
  @granted.entries().sum(row => if row.0.0 == core { width_taken(row.1.cuts, depth) } else { 0 })
}

// The width that's on record as taken by one round, at one depth.
pub spec fn State.granted_width_in_round(self, round: Str, depth: Int) -> Int {
  @granted.entries().sum(row => if row.0.1 == round { width_taken(row.1.cuts, depth) } else { 0 })
}

// The width that one round's pending and sawn cuts take, at one depth.
pub spec fn State.cut_width_in_round(self, round: Str, depth: Int) -> Int {
  @progresses.entries()
    .sum(row => if row.0.0 == round { cut_width_in_row(row.1, depth) } else { 0 })
}

// The same for one proposal.
pub spec fn cut_width_in_row(stored: Private<Progress>, depth: Int) -> Int {
  progress = stored.read(private_rows.read_as(stored.owner)) else return 0
  progress.width_at(depth)
}

// What all the closed rounds have taken from a core.
pub fn State.granted_on(self, core: Str) -> List<Cut> {
  claim every depth: Int {
    width_taken(result, depth) == @granted_width_on_core(core, depth)
  }

  rows = @granted.all().under(core).to_list()
  spec saved = @granted.entries().filter(row => row.0.0 == core)
  proof same_members_sorted(rows, saved, (a, b) => a.0.1 < b.0.1)
  var cuts = List<Cut>()
  for done, (_, granted) in rows {
    invariant every depth: Int {
      width_taken(cuts, depth) == rows[..done].sum(row => width_taken(row.1.cuts, depth))
    }

    cuts += granted.cuts
  }

  cuts
}

// Records what a round has taken from its core.
pub fn State.grant(edit self, core: Str, round: Str, cuts: [Cut]) {
  claim identical(self, State { ..old self, granted: @granted })
  claim every id: Text, depth: Int {
    @granted_width_on_core(id, depth) - (old self).granted_width_on_core(id, depth)
      == if id == core { width_taken(cuts, depth) } else { 0 }
  }

  claim every id: Text, depth: Int {
    @granted_width_in_round(id, depth) - (old self).granted_width_in_round(id, depth)
      == if id == round { width_taken(cuts, depth) } else { 0 }
  }

  granted = Granted.of(cuts)
  @granted.insert((core, round), granted)
}

// Replaces what a closed round has taken from its core.
pub fn State.regrant(edit self, core: Str, round: Str, earlier: [Cut], later: [Cut]) {
  claim identical(self, State { ..old self, granted: @granted })
  claim @granted.differs_only_at(old @granted, (core, round))
  claim (old @granted).row((core, round)) is not none
  claim @granted.row((core, round)) is some(row)
    and every depth: Int { width_taken(row.cuts, depth) == width_taken(later, depth) }

  claim every id: Text, depth: Int {
    @granted_width_on_core(id, depth) - (old self).granted_width_on_core(id, depth)
      == if id == core { width_taken(later, depth) - width_taken(earlier, depth) } else { 0 }
  }

  claim every id: Text, depth: Int {
    @granted_width_in_round(id, depth) - (old self).granted_width_in_round(id, depth)
      == if id == round { width_taken(later, depth) - width_taken(earlier, depth) } else { 0 }
  }

  (was, now) = (Granted.of(earlier), Granted.of(later))
  if @granted.get((core, round)) != was { panic("a round has taken just its own cuts") }
  prove every depth: Int { width_taken(was.cuts, depth) == width_taken(earlier, depth) }
  prove every depth: Int { width_taken(now.cuts, depth) == width_taken(later, depth) }
  if now != was { @granted.put((core, round), now) }
}

// Saves a proposal's progress, in place of any that it had.
pub fn State.put_progress(edit self, key: ProposalKey, take stored: Private<Progress>) {
  claim identical(self, State { ..old self, progresses: @progresses })
  claim @progresses.differs_only_at(old @progresses, key)
    and identical(@progresses.row(key), some(old stored))
  claim every round: Text, depth: Int {
    earlier = if (old @progresses).row(key) is some(was) { cut_width_in_row(was, depth) } else { 0 }
    @cut_width_in_round(round, depth) - (old self).cut_width_in_round(round, depth)
      == if round == key.0 { cut_width_in_row(old stored, depth) - earlier } else { 0 }
  }

  @progresses.put(key, stored)
}

// The stored data. This file has the tables, and its parts have what reads and guards them.
part state/invariants, state/queries, state/rock_taken, state/rules

import error
import server/private_rows { Private }
import server/saved_state { Tx }
import server/store
import ./access
import ./progress { cuts_held, Progress }
import ./ranking { Grade, most_reviewers }
import ./reserve { is_missing, width_taken }
import ./rock { Core, Cut }
import ./series { Award, cuts_of, Series }

pub type Name = Text where 1 <= it.char_count() <= 200
pub type Purpose = Text where it.char_count() <= 4_000

// `revision` counts the surveys, so that one curator can't overwrite another's by accident.
pub data CatalogEntry { name: Name, revision: Int, survey: Core }

pub type Stage = open | reviewing | closed

pub data Reviewer { id: Text, name: Text }
pub type Reviewers = List<Reviewer> where it.size <= most_reviewers

// One competition for one core.
pub data Round { core: Text, title: Name, stage: Stage = :open, reviewers: Reviewers = [] }

pub fn Round.has_reviewer(self, member: Str) -> Bool {
  claim result == any reviewer in @reviewers { reviewer.id == member }

  @reviewers.any(reviewer => reviewer.id == member)
}

// A core has one unfinished round at most, or a reviewer of one could use what they read in
// another.
pub data RoundIndexes { unfinished: store.Index<Text> }

pub RoundIndexes is store.Indexes<Text, Round> {
  fn add_keys(edit self, _id: Text, round: Round) {
    if round.stage is not :closed { @unfinished.add_unique(round.core) }
  }
}

// `researcher` is the author's name.
pub data Proposal { researcher: Text, title: Name, purpose: Purpose, series: Series }

// A round's id and a proposal's. Ids are in the order that they were made.
pub type ProposalKey = (Text, Text)

pub data ProposalIndexes { author: store.Index<(Text, Text)> }

pub ProposalIndexes is store.Indexes<ProposalKey, Private<Proposal>> {
  fn add_keys(edit self, key: ProposalKey, stored: Private<Proposal>) {
    @author.add((key.0, stored.owner))
  }
}

// The rock of one round's pending and sawn cuts, with nothing to say who got it.
pub data Granted { cuts: List<Cut> }

pub fn Granted.of(cuts: [Cut]) -> Granted {
  claim is_permutation(result.cuts, cuts)

  Granted { cuts: cuts.sorted_by(cut => (cut.top_mm, cut.bottom_mm, cut.width_mm)) }
}

pub type State {
  pub cores: store.Table<Text, CatalogEntry> = store.Table(),
  pub rounds: store.Table<Text, Round, store.InMemory, RoundIndexes> = store.Table(),
  pub proposals: store.Table<ProposalKey, Private<Proposal>, store.InMemory, ProposalIndexes> =
    store.Table(),
  // by round, proposal and reviewer
  pub grades: store.Table<(Text, Text, Text), Grade> = store.Table(),
  pub progresses: store.Table<ProposalKey, Private<Progress>> = store.Table(),
  pub granted: store.Table<(Text, Text), Granted> = store.Table(),  // by core and round
}

// That table was named before cuts had states, when a row was just the award.
pub State is store.Tables { progresses as "awards" }

pub const database = saved_state.Database<State>.new()

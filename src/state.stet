// The stored data, and the rules that every change to it has to pass.
import error
import server/saved_state { Tx }
import server/store
import ./access
import ./rock { Core }

pub type Name = Text where 1 <= it.char_count() <= 200

// `revision` counts the surveys, so that one curator can't overwrite another's by accident.
pub data CatalogEntry { name: Name, revision: Int, survey: Core }

pub type Stage = open | reviewing | closed

// One competition for one core.
pub data Round { core: Text, title: Name, stage: Stage = :open }

// A core has one unfinished round at most, or a reviewer of one could use what they read in
// another.
pub data RoundIndexes { unfinished: store.Index<Text> }

pub RoundIndexes is store.Indexes<Text, Round> {
  fn add_keys(edit self, _id: Text, round: Round) {
    if round.stage is not :closed { @unfinished.add_unique(round.core) }
  }
}

pub type State {
  pub cores: store.Table<Text, CatalogEntry> = store.Table(),
  pub rounds: store.Table<Text, Round, store.InMemory, RoundIndexes> = store.Table(),
}

pub State is store.Tables

pub const database = saved_state.Database<State>.new()

// Returns the round, which has to be at this stage.
pub fn State.round_at(self, id: Str, stage: Stage) -> Round {
  round = error.found(@rounds.get(id))
  if round.stage == stage { return round }
  fail match round.stage {
    :open => error.conflict("the round is still taking proposals", code: "round_open")
    :reviewing => error.conflict("the round is in review", code: "round_in_review")
    :closed => error.conflict("the round is closed", code: "round_closed")
  }
}

// None stands for a round that doesn't exist.
table may_follow(earlier: Stage?, later: Stage?) -> Bool {
  none             | some(:open)                       => true
  some(:open)      | some(:reviewing)                  => true
  some(:reviewing) | some(:reviewing) or some(:closed) => true
  _                | _                                 => false
}

pub State is saved_state.Stored {
  keeps_members = true

  fn rules(before: State, after: State, edit tx: Tx) {
    // A new table won't compile until it's listed here.
    State { cores, rounds } = after
    is_curator = tx.role >= access.curator_role

    by_curator = cores.all_changes(before.cores, (_, _, entry) => is_curator and entry is not none)
    tx.guard_rule("only a curator surveys a core, and none is removed", by_curator)

    moves_forward = rounds.all_changes(before.rounds, (_, earlier, later) => {
      is_curator
        and may_follow(earlier?.stage, later?.stage)
        and (earlier is none or earlier?.core == later?.core)
    })

    tx.guard_rule("only a curator moves a round on, and a closed one never changes", moves_forward)
  }
}

// The stored data, and the rules that every change to it has to pass.
import server/saved_state { Tx }
import server/store
import ./access
import ./rock { Core }

pub type Name = Text where 1 <= it.char_count() <= 200

// `revision` counts the surveys, so that one curator can't overwrite another's by accident.
pub data CatalogEntry { name: Name, revision: Int, survey: Core }

pub type State { pub cores: store.Table<Text, CatalogEntry> = store.Table() }
pub State is store.Tables

pub const database = saved_state.Database<State>.new()

pub State is saved_state.Stored {
  keeps_members = true

  fn rules(before: State, after: State, edit tx: Tx) {
    // A new table won't compile until it's listed here.
    State { cores } = after
    is_curator = tx.role >= access.curator_role

    by_curator = cores.all_changes(before.cores, (_, _, entry) => is_curator and entry is not none)
    tx.guard_rule("only a curator surveys a core, and none is removed", by_curator)
  }
}

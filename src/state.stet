// The stored data, and the rules that every change to it has to pass.
import server/saved_state { Tx }
import server/store
import ./core/titles { Title, Topic }

pub const operator_role = 1

pub type State {
  pub topics: store.Table<Text, Topic> = store.Table(),
  pub titles: store.Table<Text, Title> = store.Table(),
}

pub State is store.Tables

pub const database = saved_state.Database<State>.new()

pub State is saved_state.Stored {
  keeps_members = true

  fn rules(before: State, after: State, edit tx: Tx) {
    // A new table won't compile until it's listed here.
    State { topics, titles } = after

    // Limits and bookmarks refer to the catalog, so nothing is ever removed from it.
    is_operator = tx.role >= operator_role
    by_operator = topics.all_changes(before.topics, (id, _, _) => is_operator and topics.has(id))
      and titles.all_changes(before.titles, (id, _, _) => is_operator and titles.has(id))
    tx.guard_rule("only the operator edits the catalog, and removes nothing", by_operator)
  }
}

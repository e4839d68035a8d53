// The stored data, and the rules that every change to it has to pass.
import time
import server/saved_state { Tx }
import server/store
import ./core/bands { Policy }
import ./core/titles { Title, Topic }

pub const operator_role = 1

pub type State {
  pub policy: Policy = Policy {},
  pub topics: store.Table<Text, Topic> = store.Table(),
  pub titles: store.Table<Text, Title> = store.Table(),
}

pub State is store.Tables

pub const database = saved_state.Database<State>.new()

pub State is saved_state.Stored {
  keeps_members = true

  fn rules(before: State, after: State, edit tx: Tx) {
    // A new table won't compile until it's listed here.
    State { policy, topics, titles } = after

    // Limits and bookmarks refer to the catalog, so nothing is ever removed from it.
    is_operator = tx.role >= operator_role
    by_operator = topics.all_changes(before.topics, (id, _, _) => is_operator and topics.has(id))
      and titles.all_changes(before.titles, (id, _, _) => is_operator and titles.has(id))
    tx.guard_rule("only the operator edits the catalog, and removes nothing", by_operator)

    today = time.date(tx.now)
    keeps_handovers = policy == before.policy
      or is_operator and policy == before.policy.with_plan(policy.plan, today)
    tx.guard_rule("only the operator changes the bands, and undoes no handover", keeps_handovers)
  }
}

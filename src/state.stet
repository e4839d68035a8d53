// The stored data, and the rules that every change to it has to pass.
import time { Date }
import server/saved_state { Tx }
import server/store
import ./core/bands { Policy }
import ./core/titles { Name, Title, Topic }

pub const operator_role = 1

// A reader's account, under the id of their own login.
pub data Account { name: Name, born: Date }

pub type State {
  pub policy: Policy = Policy {},
  pub topics: store.Table<Text, Topic> = store.Table(),
  pub titles: store.Table<Text, Title> = store.Table(),
  pub accounts: store.Table<Text, Account> = store.Table(),
}

pub State is store.Tables

pub const database = saved_state.Database<State>.new()

pub State is saved_state.Stored {
  keeps_members = true

  fn rules(before: State, after: State, edit tx: Tx) {
    // A new table won't compile until it's listed here.
    State { policy, topics, titles, accounts } = after

    // Limits and bookmarks refer to the catalog, so nothing is ever removed from it.
    is_operator = tx.role >= operator_role
    by_operator = topics.all_changes(before.topics, (id, _, _) => is_operator and topics.has(id))
      and titles.all_changes(before.titles, (id, _, _) => is_operator and titles.has(id))
    tx.guard_rule("only the operator edits the catalog, and removes nothing", by_operator)

    today = time.date(tx.now)
    keeps_handovers = policy == before.policy
      or is_operator and policy == before.policy.with_plan(policy.plan, today)
    tx.guard_rule("only the operator changes the bands, and undoes no handover", keeps_handovers)

    // A new birth date could skip the limits, or undo a handover.
    own_account = accounts.all_changes(before.accounts, (reader, was, is_now) => {
      reader == tx.user_id and (was is none or is_now is none)
    })

    tx.guard_rule("only its reader opens or closes an account, and nobody edits one", own_account)
  }
}

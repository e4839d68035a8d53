// Who the operator is. That changes only as the server starts, before anything is served.
import settings
import server/members { Members }
import server/rules
import server/saved_state { Tx }
import ./state { database, operator_role }

const page_size = 1_000

// Adds the operator that OPERATOR_NAME names, if the name is new. If it's then an operator's, every
// other operator becomes an ordinary member.
pub fn appoint() {
  operators = operator_ids(database.members())

  // This is one change, so that no crash leaves the new operator beside an old one.
  members.add_admin_from_env_with(
    "OPERATOR_NAME",
    "OPERATOR_PASSWORD",
    database,
    role: operator_role,
    (draft, _) => retire(edit draft.tx, operators),
  )

  // An earlier release may have left several.
  if operators.size < 2 { return }
  name = settings.text("OPERATOR_NAME") else return
  named = database.members().by_name(name)?.id else return
  if operators.has(named) {
    database.change(
      rules.no_caller(),
      (_, tx) => retire(edit tx, operators.filter(id => id != named)),
    )
  }
}

// This goes by pages, since a list of all the members may not fit in memory.
fn operator_ids(everyone: Members) -> List<Text> {
  var ids = List<Text>(), after = Text("")
  loop {
    page = everyone.list(after, page_size)
    ids += page.items.filter(member => member.role >= operator_role).map(member => member.id)
    after = page.next else return ids
  }
}

fn retire(edit tx: Tx, ids: [Text]) {
  tx.allow_when_full()
  for id in ids {
    members.set_role(edit tx, id, 0, members.allowed_by_app(), database)
  }
}

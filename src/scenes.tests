// Steps that the scenes share. A scene runs the real server on a simulated network, disk and clock,
// and begins on 2027-03-01.
import json
import server/scenarios { Reply, TestClient, anonymous, as_user }
import ./core/ages { Age }
import ./core/bands { Band, Control, Plan, View, first_plan }
import ./main

pub fn with_server(scene: fn()) {
  settings: List<Text> = ["OPERATOR_NAME=operator", "OPERATOR_PASSWORD=operator password"]
  scenarios.run(main.main, settings: settings, scene)
}

pub fn signed_up(name: Str) -> TestClient {
  as_user(name).with_login(anonymous().post("/join", "name={name}&password={name}+password", :form))
}

pub fn logged_in(name: Str) -> TestClient {
  as_user(name)
    .with_login(anonymous().post("/login", "name={name}&password={name}+password", :form))
}

pub fn put_title(operator: TestClient, id: Str, name: Str, level: Int, topics: List<Text>) {
  sent = json.object().put("name", name).put("level", level).put("topics", topics).finish()
  expect operator.put("/titles/{id}", sent).status() == 204
}

// Fills the catalog, and returns the operator.
pub fn stock_catalog() -> TestClient {
  operator = logged_in("operator")
  for topic in ["animals", "ghosts", "horror", "war"] {
    expect operator.put("/topics/{topic}", json.object().put("name", topic).finish()).status()
      == 204
  }

  for (id, title) in [
    ("bears", `{"name":"Three Bears","level":1,"topics":["animals"]}`),
    ("castle", `{"name":"The Haunted Castle","level":3,"topics":["ghosts"]}`),
    ("horse", `{"name":"A Horse at War","level":5,"topics":["animals","war"]}`),
    ("vampire", `{"name":"The Vampire","level":9,"topics":["horror"]}`),
  ] {
    expect operator.put("/titles/{id}", title).status() == 204
  }

  operator
}

// A smaller catalog, whose titles have no topics. Returns the operator.
pub fn stock_two_titles() -> TestClient {
  operator = logged_in("operator")
  expect operator.put("/topics/war", `{"name":"War"}`).status() == 204
  put_title(operator, "bears", "Three Bears", 2, [])
  put_title(operator, "castle", "The Castle", 6, [])
  operator
}

// One field of each item in a list, as in `each_text(reply, "items", "id")`.
pub fn each_text(reply: Reply, list: Str, field: Str) -> List<Text> {
  List.filled_by(reply.int_at("{list}.size"), i => reply.text_at("{list}.{i}.{field}"))
}

// Opens an account for this login, and returns its path.
pub fn opened_account(reader: TestClient, born: Str) -> Text {
  sent = json.object().put("name", "{reader.name} the reader").put("born", born).finish()
  "/readers/{reader.post("/readers", sent).text_at("id")}"
}

// `inviter` invites `guardian`, who accepts.
pub fn add_guardian(account: Str, inviter: TestClient, guardian: TestClient) {
  expect invite_guardian(account, inviter, guardian.name).status() == 204
  expect guardian.post("{account}/guardians", "").status() == 204
}

pub fn invite_guardian(account: Str, inviter: TestClient, name: Str) -> Reply {
  inviter.put("{account}/invitation", json.object().put("member", name).finish())
}

// A reader's login, and the path of their account.
pub data Reader { client: TestClient, account: Text }

pub fn new_reader(name: Str, born: Str) -> Reader {
  client = signed_up(name)
  Reader { client, account: opened_account(client, born) }
}

pub fn Reader.open(self, title: Str) -> Reply {
  @client.post("{@account}/readings", json.object().put("title", title).finish())
}

// The titles in the history that `viewer` is shown, newest first.
pub fn Reader.history(self, viewer: TestClient) -> List<Text> {
  each_text(viewer.get("{@account}/history"), "items", "title")
}

pub fn Reader.set_private_time(self, is_on: Bool) -> Reply {
  @client.put("{@account}/private-time", json.object().put("is_on", is_on).finish())
}

// Kit, the path of Kit's account, and a guardian from each household.
pub data Family { kit: TestClient, account: Text, ann: TestClient, bo: TestClient }

pub fn family(born: Str) -> Family {
  (kit, ann, bo) = (signed_up("kit"), signed_up("ann"), signed_up("bo"))
  account = opened_account(kit, born)
  add_guardian(account, kit, ann)
  add_guardian(account, ann, bo)
  Family { kit, account, ann, bo }
}

pub fn Family.reader(self) -> Reader { Reader { client: @kit, account: @account } }

// These three are short for Kit's commonest steps.
pub fn Family.open(self, title: Str) -> Reply { @reader().open(title) }
pub fn Family.history(self, viewer: TestClient) -> List<Text> { @reader().history(viewer) }
pub fn Family.set_private_time(self, is_on: Bool) -> Reply { @reader().set_private_time(is_on) }

// The ids of the titles that Kit may open.
pub fn Family.shelf(self) -> List<Text> { each_text(@kit.get("{@account}/shelf"), "items", "id") }

pub fn delete_login(client: TestClient) -> Int {
  client.call("DELETE", "/me", json.object().put("password", "{client.name} password").finish())
    .status()
}

pub fn save_plan(operator: TestClient, plan: Plan) {
  expect operator.put("/bands", json.encode(plan)).status() == 204
}

// The same band for every age, with these views and controls.
pub fn plan_showing(views: [View], controls: [Control] = Control.all) -> Plan {
  band = Band { name: "All", from_age: 0, controls: copy controls, views: copy views }
  Plan { bands: [band], handover_age: 18 }
}

// The default bands that begin before this age.
pub fn plan_until(handover_age: Age) -> Plan {
  Plan { bands: first_plan.bands.filter(band => band.from_age < handover_age), handover_age }
}

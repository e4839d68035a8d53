// Steps that the scenes share. A scene runs the real server on a simulated network, disk and clock,
// and begins on 2027-03-01.
import server/scenarios { TestClient, anonymous, as_user }
import ./main

pub fn with_server(scene: fn()) {
  settings: List<Text> = ["OPERATOR_NAME=operator", "OPERATOR_PASSWORD=operator password"]
  scenarios.run(main.main, settings: settings, scene)
}

pub fn signed_up(name: Str) -> TestClient {
  as_user(name).with_login(anonymous().post("/join", "name={name}&password={name}+password", :form))
}

pub fn logged_in(name: Str) -> TestClient {
  as_user(name)
    .with_login(anonymous().post("/login", "name={name}&password={name}+password", :form))
}

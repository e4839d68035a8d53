// These scenes start the server on data folders that earlier releases wrote on 2027-03-01. The
// scripts in fixtures/ have the steps that filled them.
import server/scenarios { becomes_true, day, kill, move_clock, start, write_file }
import ./main
import ./scenes {
  Family, add_guardian, each_text, logged_in, opened_account, plan_until, save_plan, signed_up,
}

with scenarios

const default_bands = embed "../fixtures/first-release/default-bands/"

// The same, after the handover age was lowered to 16 and then raised to 21.
const changed_bands = embed "../fixtures/first-release/changed-bands/"

// Kit asked for the castle, the trench, the horse and the vampire, and then opened the castle. The
// horse was opened before that, and the vampire in private.
const before_was_opened = embed "../fixtures/before-was-opened/"

// The server was started with `operator` and then with `olive`, and both kept the role.
const two_operators = embed "../fixtures/two-operators/"

fn with_old_data(files: [(Str, [u8])], scene: fn()) {
  scenarios.run(main.main, autostart: false, () => {
    for (name, contents) in files { write_file("data/{name}", contents) }
    move_clock(1h)
    start([])
    scene()
  })
}

fn account_of(name: Str) -> Text {
  reply = scenarios.anonymous().post("/login", "name={name}&password={name}+password", :form)
  "/readers/{reply.text_at("id")}"
}

fn saved_family() -> Family {
  Family {
    kit: logged_in("kit"),
    account: account_of("kit"),
    ann: logged_in("ann"),
    bo: logged_in("bo"),
  }
}

// Ann was the guardian of Joe, who is 18 tomorrow, Lee, who is 16 today, and Max, who is 16
// tomorrow.
fn expect_handed_over(names: [Str]) {
  ann = logged_in("ann")
  for name in ["joe", "lee", "max"] {
    (reader, account) = (logged_in(name), account_of(name))
    expect reader.get(account).json_at("is_handed_over") == "{names.has(name)}"
    expect reader.get("{account}/bookmarks").int_at("items.0.page") == 4
    expect ann.get(account).status() == if names.has(name) { 404 } else { 200 }
    expect ann.put("{account}/limits", `{}`).status() == if names.has(name) { 404 } else { 204 }
  }
}

test "accounts that were saved under the default bands are handed over at 18, and for good" {
  with_old_data(default_bands, () => {
    expect_handed_over([])
    move_clock(day)
    expect_handed_over(["joe"])
    save_plan(logged_in("operator"), plan_until(21))
    expect_handed_over(["joe"])
  })
}

test "accounts that the first release handed over stay so, and no other is handed over" {
  with_old_data(changed_bands, () => {
    expect logged_in("operator").get("/bands").int_at("handover_age") == 21
    expect_handed_over(["joe", "lee"])

    // The journal now has both releases' changes.
    move_clock(day)
    save_plan(logged_in("operator"), plan_until(25))
    kill()
    start([])
    expect_handed_over(["joe", "lee"])
  })
}

test "the first release's bands hand over only the accounts that it saved" {
  with_old_data(changed_bands, () => {
    // Pat was born on the same day as Lee, and joined once the age was 21.
    expect logged_in("pat").get(account_of("pat")).json_at("is_handed_over") == "true"

    noa = signed_up("noa")
    account = opened_account(noa, "2011-03-01")
    expect noa.get(account).json_at("is_handed_over") == "false"
    add_guardian(account, noa, logged_in("bo"))
  })
}

test "a child's limits, relatives and private reading are as the first release saved them" {
  with_old_data(each(default_bands, changed_bands), () => {
    home = saved_family()
    expect home.shelf() == ["bears", "castle", "horse"]
    expect home.open("horse").json_at("is_private") == "true"
    expect each_text(home.kit.get("{home.account}/readings"), "items", "title")
      == ["horse", "castle", "bears"]
    for viewer in [home.ann, home.bo, logged_in("gran")] {
      expect home.history(viewer) == ["bears"]
    }

    expect logged_in("uncle").get("{home.account}/history").status() == 404
  })
}

test "a refusal that the first release saved hides the earlier reading once it ends" {
  with_old_data(default_bands, () => {
    (account, uncle) = (account_of("kit"), logged_in("uncle"))
    expect logged_in("bo").delete("{account}/relatives/uncle").status() == 204
    expect uncle.get("{account}/history").int_at("items.size") == 0
    expect logged_in("gran").get("{account}/history").int_at("items.size") == 1
  })
}

test "a reader whom the first release saved has no requests, and can make one" {
  with_old_data(default_bands, () => {
    (account, kit, ann) = (account_of("kit"), logged_in("kit"), logged_in("ann"))
    expect kit.get("{account}/requests").int_at("items.size") == 0
    expect ann.put("{account}/limits", `{"max_level":1}`).status() == 204
    expect kit.put("{account}/requests/vampire", "").status() == 204
    expect each_text(ann.get("/inbox"), "items", "title") == ["vampire"]
  })
}

fn expect_opened(home: Family, expected: [Text]) {
  for guardian in [home.ann, home.bo] {
    list = guardian.get("{home.account}/requests")
    expect each_text(list, "items", "title") == ["castle", "trench", "horse", "vampire"]
    expect each_text(list, "items", "was_opened") == expected
  }
}

test "was_opened counts an earlier release's openings, if they were later and shared" {
  with_old_data(before_was_opened, () => {
    home = saved_family()
    expect_opened(home, ["true", "false", "false", "false"])
    expect home.open("trench").status() == 201
    kill()
    start([])
    expect_opened(home, ["true", "true", "false", "false"])
  })
}

fn is_serving() -> Bool { scenarios.anonymous().get("/healthz").end is :status(200) }

test "whatever fails as the server first starts, an earlier release's openings are marked" {
  set_time_limit(5m)

  // A power failure would undo `write_file`, so the disk has these from the beginning.
  paths = before_was_opened.map(((name, _)) => Text("data/{name}"))
  files = List.filled_by(paths.size, at => (paths[at][..], before_was_opened[at].1))
  scenarios.run(main.main, autostart: false, files: files, () => {
    move_clock(1h)
    simulate(() => {
      start([])

      // Here, a scene's first start doesn't wait for the server to listen.
      _ = becomes_true(1m, is_serving)
    })

    expect_opened(saved_family(), ["true", "false", "false", "false"])
  })
}

test "only the first start goes by times, so a clock that's set back later marks nothing" {
  with_old_data(before_was_opened, () => {
    home = saved_family()
    expect home.ann.delete("{home.account}/approvals/castle").status() == 204
    expect home.kit.delete("{home.account}/requests/castle").status() == 204
    move_clock(-2h)
    expect home.kit.put("{home.account}/requests/castle", "").status() == 204
    kill()
    start([])
    expect_opened(home, ["false", "false", "false", "false"])
  })
}

test "of two operators whom an earlier release saved, the one who is named replaces the other" {
  (named, other) = each(("olive", "operator"), ("operator", "olive"))
  with_old_data(two_operators, () => {
    // This first start named nobody.
    for name in [named, other] { save_plan(logged_in(name), plan_until(18)) }

    start(["OPERATOR_NAME={named}", "OPERATOR_PASSWORD={named} password"])
    save_plan(logged_in(named), plan_until(18))
    former = logged_in(other)
    expect former.put("/bands", former.get("/bands").body).status() == 403
  })
}

import json
import tasks
import server/scenarios {
  Reply, TestClient, anonymous, as_user, day, kill, move_clock, power_loss, start, wait,
}
import /src/scenes {
  add_guardian, delete_login, family, invite_guardian, logged_in, opened_account, signed_up,
  stock_catalog, with_server,
}

with scenarios

test "a new password signs every other device out" {
  with_server(() => {
    (own_device, other_device) = (signed_up("kit"), logged_in("kit"))
    wrong = `{"old_password":"just a guess","new_password":"known only to kit"}`
    expect own_device.put("/me/password", wrong).status() == 403

    right = `{"old_password":"kit password","new_password":"known only to kit"}`
    renewed = as_user("kit").with_login(own_device.put("/me/password", right))
    expect other_device.post("/logout", "").status() == 401
    expect renewed.post("/logout", "").status() == 204
  })
}

fn join_as(name: Str) -> Reply {
  sent = json.object().put("name", name).put("password", "a long password")
  anonymous().post("/join", sent.finish())
}

test "an email address is refused as a name, since nobody could invite it" {
  with_server(() => {
    refused = join_as("dad@example.com")
    expect refused.status() == 400 and refused.text_at("error") == "bad_name"
    expect anonymous()
        .post("/login", "name=dad@example.com&password=a+long+password", :form)
        .status()
      == 401
  })
}

test "whoever can join can be invited and refused by their name" {
  with_server(() => {
    (kit, ann) = (signed_up("kit"), signed_up("ann"))
    account = opened_account(kit, "2020-06-15")
    add_guardian(account, kit, ann)
    var joined = 0
    for mark in ` !"#$%&'()*+,-./:;<=>?@[\]^_{|}~Zéßİ＠😀`.chars {
      for name in ["{mark}", "{mark}{mark}", "{mark}x", "x{mark}", "x{mark}x.org"] {
        reply = join_as(name)
        if reply.status() == 400 { continue }
        expect reply.status() == 200
        joined += 1

        relative = "{account}/relatives/{name.percent_encode()}"
        expect ann.put(relative, `{"days":7}`).status() == 204
        expect as_user("joiner").with_login(reply).get("{account}/history").status() == 200
        expect ann.put("{relative}/refusal", "").status() == 204
        expect ann.delete(relative).status() == 204
        expect invite_guardian(account, ann, name).status() == 204
      }
    }

    expect joined > 150
  })
}

test "nobody joins under the name of a deleted login" {
  with_server(() => {
    home = family("2015-06-15")
    for name in ["gran", "Émile"] { expect delete_login(signed_up(name)) == 204 }
    in_use = join_as("ann")
    expect in_use.text_at("error") == "taken"
    for restarts in [false, true] {
      if restarts {
        kill()
        start([])
      }

      for name in ["gran", "GRAN", "éMILE"] {
        reply = join_as(name)
        expect reply.status() == 409 and reply.body == in_use.body
      }
    }

    invited = home.ann.put("{home.account}/relatives/gran", `{"days":7}`)
    expect invited.status() == 404 and invited.text_at("error") == "no_member"
    expect join_as("gran2").status() == 200

    wait(day * 4_000)
    expect join_as("gran").status() == 409
  })
}

// What each route that looks a name up says to this one.
fn answers_for(name: Str, account: Str, guardian: TestClient) -> List<(Int, Text)> {
  relative = "{account}/relatives/{name.percent_encode()}"
  replies = [
    guardian.put(relative, `{"days":7}`),
    guardian.put("{relative}/refusal", ""),
    guardian.delete(relative),
    invite_guardian(account, guardian, name),
    anonymous().post("/login", "name={name}&password={name}+password", :form),
  ]
  replies.map(reply => (reply.status(), reply.body))
}

// Ways of ignoring case disagree about which names in each group are the same.
const look_alikes: List<List<Text>> = [
  ["gran", "GRAN", "gr\u{430}n"],
  ["Émile", "éMILE", "E\u{301}mile", "emile"],
  ["groß", "GROẞ", "gross"],
  ["İpek", "ipek", "Ipek", "ıpek"],
  ["ΟΔΟΣ", "οδος", "οδοσ"],
  ["\u{212a}aſ", "kas"],
]

test "a deleted name is taken just as one in use is, and otherwise as unknown as any" {
  set_time_limit(2m)
  names = each(look_alikes)
  (first, second) = (each(names), each(names))
  with_server(() => {
    (kit, ann) = (signed_up("kit"), signed_up("ann"))
    account = opened_account(kit, "2020-06-15")
    add_guardian(account, kit, ann)
    _ = signed_up("here-{first}")
    expect delete_login(signed_up("gone-{first}")) == 204

    (in_use, deleted) = (join_as("here-{second}"), join_as("gone-{second}"))
    expect deleted.status() == in_use.status()
    if in_use.status() != 200 { expect deleted.body == in_use.body }

    // This is the other way to add a login.
    start(["OPERATOR_NAME=gone-{second}"])
    expect answers_for("gone-{first}", account, ann) == answers_for("nobody", account, ann)
    expect logged_in("operator").put("/topics/war", `{"name":"War"}`).status() == 204
  })
}

test "whatever fails as a login is deleted, its name is never free" {
  set_time_limit(5m)
  with_server(() => {
    gran = signed_up("gran")
    (_, joins) = simulate(
      () => tasks.all(
        () => gran.call("DELETE", "/me", `{"password":"gran password"}`),
        () => [join_as("gran"), join_as("Gran")],
      )
    )

    expect joins.all(reply => reply.end is not :status(200))
    expect join_as("gran").status() == 409
  })
}

test "a token lasts for 90 days after its last use" {
  set_time_limit(2m)
  crashes = each(false, true)
  with_server(() => {
    _ = stock_catalog()
    home = family("2015-06-15")
    for today in 1..=400 {
      move_clock(day)
      wait(2s)
      if today % 20 == 0 { expect home.open("bears").status() == 201 }
      if today == 88 { expect home.ann.get(home.account).status() == 200 }
      if today == 92 { expect home.bo.get(home.account).status() == 401 }
      if today == 110 {
        if crashes { power_loss() }
        start([])
      }

      // A read counts as a use.
      if today == 88 + 89 { expect home.ann.get(home.account).status() == 200 }
      if today == 88 + 89 + 91 { expect home.ann.get(home.account).status() == 401 }
    }

    passwords = `{"old_password":"kit password","new_password":"known only to kit"}`
    expect home.kit.put("/me/password", passwords).status() == 200
    expect home.open("bears").status() == 401
  })
}

type TokenSource = joining | login | new_password

test "a token that's kept in use ends 3,650 days after its login" {
  set_time_limit(2m)
  source = each(TokenSource.all)
  with_server(() => {
    joined = signed_up("kit")
    passwords = `{"old_password":"kit password","new_password":"known only to kit"}`
    kit = match source {
      :joining => joined
      :login => logged_in("kit")
      :new_password => as_user("kit").with_login(joined.put("/me/password", passwords))
    }

    // This comes to day 3,649.
    for _ in 0..41 {
      move_clock(day * 89)
      expect kit.get("/bands").status() == 200
      start([])  // A clean stop saves that use.
    }

    move_clock(day + 1m)
    expect kit.get("/bands").status() == 401
  })
}

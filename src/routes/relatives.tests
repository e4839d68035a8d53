import server/scenarios { TestClient, day, kill, move_clock, start }
import /src/core/bands { Band, Plan, first_plan }
import /src/scenes {
  Family, add_guardian, delete_login, each_text, family, invite_guardian, logged_in, opened_account,
  save_plan, signed_up, stock_catalog, stock_two_titles, with_server,
}

with scenarios

test "a relative sees what's read in the open while they're invited, and nothing else" {
  with_server(() => {
    _ = stock_catalog()
    (home, gran) = (family("2016-06-15"), signed_up("gran"))
    invitation = "{home.account}/relatives/gran"
    _ = home.open("bears")
    expect home.kit.put(invitation, `{"days":7}`).status() == 403
    expect home.ann.put(invitation, each(`{"days":0}`, `{"days":367}`)).status() == 400
    expect home.ann.put("{home.account}/relatives/bo", `{"days":7}`).contains("in_family")
    expect home.ann.put(invitation, `{"days":7}`).status() == 204
    _ = home.open("castle")
    _ = home.set_private_time(true)
    _ = home.open("vampire")
    _ = home.set_private_time(false)
    expect home.history(gran) == ["castle"]
    expect each_text(home.kit.get("{home.account}/relatives"), "relatives", "member") == ["gran"]

    for route in [
      "", "/choices", "/shelf", "/shelf/bears", "/relatives", "/transitions", "/bookmarks",
      "/readings",
    ] {
      expect gran.get("{home.account}{route}").status() == 403
    }

    expect gran.put(invitation, `{"days":366}`).status() == 403
    expect gran.put("{home.account}/invitation", `{"member":"gran"}`).status() == 403
  })
}

test "an invitation ends by itself, and one that follows a gap starts afresh" {
  with_server(() => {
    _ = stock_catalog()
    (home, gran) = (family("2016-06-15"), signed_up("gran"))
    invitation = "{home.account}/relatives/gran"
    _ = home.ann.put(invitation, `{"days":2}`)
    _ = home.open("bears")
    move_clock(day)
    _ = home.ann.put(invitation, `{"days":2}`)
    move_clock(day * 2 - 1m)
    expect home.history(gran) == ["bears"]

    move_clock(1m)
    expect gran.get("{home.account}/history").status() == 404
    expect home.ann.get("{home.account}/relatives").int_at("relatives.size") == 0
    _ = home.open("castle")
    _ = home.ann.put(invitation, `{"days":2}`)
    expect home.history(gran).is_empty()
  })
}

test "one guardian's refusal outweighs the other's invitation" {
  ann_invites = each(true, false)
  with_server(() => {
    (home, gran) = (family("2016-06-15"), signed_up("gran"))
    (inviter, refuser) = if ann_invites { (home.ann, home.bo) } else { (home.bo, home.ann) }
    (invitation, history) = ("{home.account}/relatives/gran", "{home.account}/history")
    _ = inviter.put(invitation, `{"days":7}`)
    expect refuser.put("{invitation}/refusal", "").status() == 204
    expect inviter.delete(invitation).status() == 204
    expect inviter.put(invitation, `{"days":7}`).status() == 204
    expect gran.get(history).status() == 404
    expect not inviter.get("{home.account}/relatives").contains(`"is_reading_along":true`)

    expect refuser.delete(invitation).status() == 204
    expect gran.get(history).status() == 200
  })
}

type RefusalEnd = takes_back | invites | steps_down | deletes_login

// Bo ends his refusal of Gran.
fn end_refusal(home: Family, how: RefusalEnd) {
  status = match how {
    :takes_back => home.bo.delete("{home.account}/relatives/gran").status()
    :invites => home.bo.put("{home.account}/relatives/gran", `{"days":1}`).status()
    :steps_down => home.bo.delete("{home.account}/guardians/me").status()
    :deletes_login => delete_login(home.bo)
  }

  expect status == 204
}

test "however a refusal ends, the relative sees only what's read afterward" {
  how = each(RefusalEnd.all)
  with_server(() => {
    _ = stock_catalog()
    (home, gran) = (family("2015-06-15"), signed_up("gran"))
    invitation = "{home.account}/relatives/gran"
    expect home.ann.put(invitation, `{"days":366}`).status() == 204
    expect home.open("bears").status() == 201
    expect home.bo.put("{invitation}/refusal", "").status() == 204
    expect home.open("castle").status() == 201
    expect gran.get("{home.account}/history").status() == 404

    end_refusal(home, how)
    expect home.history(gran).is_empty()
    expect not home.ann.get("{home.account}/relatives").contains(`"is_refused":true`)
    expect home.open("horse").status() == 201
    expect home.history(gran) == ["horse"]
    expect home.history(home.ann) == ["horse", "castle", "bears"]

    expect home.ann.put(invitation, `{"days":366}`).status() == 204
    kill()
    start([])
    expect home.history(gran) == ["horse"]
    move_clock(day * 2)
    expect home.history(gran) == ["horse"]
  })
}

test "a refusal hides just what was read before it ended, even within one millisecond" {
  how = each(RefusalEnd.all)
  with_server(() => {
    _ = stock_catalog()
    (home, gran) = (family("2015-06-15"), signed_up("gran"))
    expect home.ann.put("{home.account}/relatives/gran", `{"days":7}`).status() == 204
    move_clock(1m)
    expect home.bo.put("{home.account}/relatives/gran/refusal", "").status() == 204

    move_clock(-30s)  // The store's time stands still until the clock has caught up.
    hidden_at = home.open("castle").text_at("at")
    end_refusal(home, how)
    expect home.open("horse").text_at("at") == hidden_at
    expect home.history(gran) == ["horse"]
  })
}

test "someone who was refused sees that time's shared reading only while they're a guardian" {
  with_server(() => {
    (_, home, gran) = (stock_two_titles(), family("2015-06-15"), signed_up("gran"))
    expect home.bo.put("{home.account}/relatives/gran", `{"days":30}`).status() == 204
    expect home.ann.put("{home.account}/relatives/gran/refusal", "").status() == 204
    expect home.open("bears").status() == 201
    expect home.set_private_time(true).status() == 204
    expect home.open("castle").status() == 201

    expect home.ann.delete("{home.account}/guardians/me").status() == 204
    expect gran.get("{home.account}/history").status() == 200 and home.history(gran).is_empty()
    add_guardian(home.account, home.bo, gran)
    expect home.history(gran) == ["bears"]
    expect gran.delete("{home.account}/guardians/me").status() == 204
    expect gran.get("{home.account}/history").status() == 200 and home.history(gran).is_empty()
  })
}

test "a relative who was never refused loses nothing when the other guardian changes their mind" {
  with_server(() => {
    _ = stock_catalog()
    (home, gran, _) = (family("2015-06-15"), signed_up("gran"), signed_up("uncle"))
    expect home.ann.put("{home.account}/relatives/gran", `{"days":7}`).status() == 204
    expect home.open("bears").status() == 201
    for (method, path, body) in [
      ("PUT", "relatives/gran", `{"days":7}`),
      ("DELETE", "relatives/gran", ""),
      ("DELETE", "relatives/gran", ""),
      ("PUT", "relatives/uncle/refusal", ""),
      ("DELETE", "relatives/uncle", ""),
      ("DELETE", "guardians/me", ""),
    ] {
      expect home.bo.call(method, "{home.account}/{path}", body).status() == 204
      expect home.history(gran) == ["bears"]
    }
  })
}

// Bo refuses this many new members.
fn fill_list(home: Family, count: Int) {
  for n in 0..count {
    member = signed_up("member{n}")
    expect home.bo.put("{home.account}/relatives/{member.name}/refusal", "").status() == 204
  }
}

test "a guardian whose list is full can still refuse someone whom the other household invites" {
  with_server(() => {
    _ = stock_catalog()
    (home, gran, _) = (family("2015-06-15"), signed_up("gran"), signed_up("uncle"))
    (relatives, history) = ("{home.account}/relatives", "{home.account}/history")
    fill_list(home, 100)
    expect home.ann.put("{relatives}/gran", `{"days":7}`).status() == 204
    expect home.bo.put("{relatives}/gran/refusal", "").status() == 204
    expect gran.get(history).status() == 404

    expect home.bo.put("{relatives}/uncle/refusal", "").status() == 409
    expect home.bo.put("{relatives}/uncle", `{"days":7}`).status() == 409
    expect home.bo.put("{home.account}/limits", `{"max_level":3}`).status() == 204
    expect home.bo.put("{home.account}/approvals/bears", "").status() == 204

    expect home.ann.delete("{relatives}/gran").status() == 204
    expect home.ann.put("{relatives}/gran", `{"days":7}`).status() == 204
    expect gran.get(history).status() == 404
    expect home.bo.delete("{relatives}/member0").status() == 204
  })
}

// What a guardian can say about Gran. A short invitation has run out by the next day.
type Said = withdraws | invites | invites_briefly | refuses

fn say(home: Family, guardian: TestClient, said: Said) -> Int {
  path = "{home.account}/relatives/gran"
  reply = match said {
    :withdraws => guardian.delete(path)
    :invites => guardian.put(path, `{"days":7}`)
    :invites_briefly => guardian.put(path, `{"days":1}`)
    :refuses => guardian.put("{path}/refusal", "")
  }

  reply.status()
}

test "a refusal that has ended counts toward no quota" {
  with_server(() => {
    (home, _) = (family("2015-06-15"), signed_up("gran"))
    fill_list(home, 100)
    expect say(home, home.bo, :invites) == 409
    expect home.bo.delete("{home.account}/relatives/member0").status() == 204
    expect say(home, home.bo, :invites) == 204
    expect home.bo.get("{home.account}/relatives").int_at("relatives.size") == 100
  })
}

test "a refusal of a login that's been deleted isn't listed, and counts toward no quota" {
  with_server(() => {
    (_, home, _) = (stock_two_titles(), family("2015-06-15"), signed_up("gran"))
    relatives = "{home.account}/relatives"
    fill_list(home, 100)
    expect say(home, home.bo, :invites) == 409

    expect delete_login(logged_in("member0")) == 204
    expect home.bo.get(relatives).int_at("relatives.size") == 99
    expect say(home, home.bo, :invites) == 204
    expect home.bo.get(relatives).int_at("relatives.size") == 100
  })
}

test "the quota stops only a request that adds someone, and never a refusal of who's invited" {
  set_time_limit(2m)
  (others, bo_said) = (each(99, 100, 101), each(Said.all))
  with_server(() => {
    (home, _, _) = (family("2015-06-15"), signed_up("gran"), signed_up("uncle"))
    fill_list(home, others - 1)
    expect home.ann.put("{home.account}/relatives/uncle", `{"days":7}`).status() == 204
    expect home.bo.put("{home.account}/relatives/uncle/refusal", "").status() == 204
    for ann_said in Said.all {
      for request in Said.all {
        // The first two steps put Gran on Bo's list, however long it is.
        expect say(home, home.ann, :invites) == 204 and say(home, home.bo, :refuses) == 204
        expect say(home, home.ann, ann_said) == 204 and say(home, home.bo, bo_said) == 204
        move_clock(day)
        expect home.bo.put("{home.account}/limits", `{}`).status() == 204

        adds_her = request is not :withdraws and bo_said is :withdraws | :invites_briefly
        is_stopped =
          adds_her and others >= 100 and not (request is :refuses and ann_said is :invites)
        expect say(home, home.bo, request) == if is_stopped { 409 } else { 204 }
      }
    }
  })
}

test "an invitation ends with its guardian, or with the control" {
  with_server(() => {
    (home, gran) = (family("2014-03-02"), signed_up("gran"))
    (invitation, history) = ("{home.account}/relatives/gran", "{home.account}/history")
    _ = home.bo.put(invitation, `{"days":7}`)
    _ = home.bo.delete("{home.account}/guardians/me")
    expect gran.get(history).status() == 404

    _ = home.ann.put(invitation, `{"days":7}`)
    expect gran.get(history).status() == 200
    move_clock(day)
    expect gran.get(history).status() == 404
    expect home.ann.put(invitation, `{"days":7}`).contains("control_ended")
  })
}

test "an invitation works again when its control comes back, and can be refused only then" {
  with_server(() => {
    (operator, home, gran) = (stock_two_titles(), family("2015-06-15"), signed_up("gran"))
    (relatives, history) = ("{home.account}/relatives", "{home.account}/history")
    expect home.bo.put("{relatives}/gran", `{"days":30}`).status() == 204
    expect home.open("bears").status() == 201

    bands = first_plan.bands.map(band => {
      Band { ..band, controls: band.controls.filter(control => control is not :read_along) }
    })

    save_plan(operator, Plan { ..first_plan, bands })
    expect gran.get(history).status() == 404
    expect home.ann.get(relatives).int_at("relatives.size") == 0
    refused = home.ann.put("{relatives}/gran/refusal", "")
    expect refused.status() == 403 and refused.text_at("error") == "control_ended"

    save_plan(operator, first_plan)
    expect home.history(gran) == ["bears"]
    expect home.ann.put("{relatives}/gran/refusal", "").status() == 204
    expect gran.get(history).status() == 404
  })
}

test "an invitation can be taken back from a relative who has become a guardian" {
  with_server(() => {
    (kit, ann, gran) = (signed_up("kit"), signed_up("ann"), signed_up("gran"))
    account = opened_account(kit, "2016-06-15")
    add_guardian(account, kit, ann)
    expect ann.put("{account}/relatives/gran", `{"days":366}`).status() == 204
    add_guardian(account, ann, gran)
    expect ann.delete("{account}/relatives/gran").status() == 204

    expect gran.delete("{account}/guardians/me").status() == 204
    expect gran.get("{account}/history").status() == 404
  })
}

// Any of these may be a guardian at one time, and a relative at another.
type Adult = ann | bo | gran
type Step = invites(Adult, Adult) | refuses(Adult, Adult) | adds(Adult, Adult) | steps_down(Adult)
type Steps = List<Step> where it.size <= 12

// Ann is the first guardian. The server refuses many of the steps, which does no harm.
fn take_everything_back_after(steps: [Step]) {
  with_server(() => {
    (kit, adults) = (signed_up("kit"), Adult.all.map(it => signed_up(it.name)))
    account = opened_account(kit, "2016-06-15")
    add_guardian(account, kit, adults[0])
    relatives = "{account}/relatives"
    for step in steps {
      _ = match step {
        :invites(by, whom) => adults[Int(by)].put("{relatives}/{whom.name}", `{"days":7}`)
        :refuses(by, whom) => adults[Int(by)].put("{relatives}/{whom.name}/refusal", "")
        :adds(by, whom) => {
          _ = invite_guardian(account, adults[Int(by)], whom.name)
          adults[Int(whom)].post("{account}/guardians", "")
        }
        :steps_down(who) => adults[Int(who)].delete("{account}/guardians/me")
      }
    }

    listed = kit.get(relatives)
    members = each_text(listed, "relatives", "member")
    for at, name in each_text(listed, "relatives", "guardian") {
      guardian = adults.first_where(it => it.name == name) else panic("a guardian is an adult")
      expect guardian.delete("{relatives}/{members[at]}").status() == 204
    }

    expect kit.get(relatives).int_at("relatives.size") == 0
    guardians = each_text(kit.get(account), "guardians", "member")
    for adult in adults {
      expect adult.get("{account}/history").status()
        == if guardians.has(adult.name) { 200 } else { 404 }
    }
  })
}

test "each invitation and refusal that's listed can be taken back, whoever has come or gone" (
  steps: Steps,
) {
  set_time_limit(5m)
  take_everything_back_after(steps)
}

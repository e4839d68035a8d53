import tasks
import server/scenarios { day, move_clock }
import /src/scenes {
  Family, add_guardian, each_text, family, invite_guardian, logged_in, opened_account, signed_up,
  with_server,
}

with scenarios

test "a guardian joins by accepting an invitation" {
  with_server(() => {
    (kit, ann, eve) = (signed_up("kit"), signed_up("ann"), signed_up("eve"))
    account = opened_account(kit, "2020-06-15")
    expect invite_guardian(account, kit, "kit").status() == 409
    expect invite_guardian(account, kit, "nobody").contains("no_member")
    expect invite_guardian(account, eve, "eve").status() == 404
    expect invite_guardian(account, kit, "ann").status() == 204

    expect each_text(ann.get("/invitations"), "items", "born") == ["2020-06-15"]
    expect ann.get(account).status() == 404
    expect eve.post("{account}/guardians", "").status() == 404
    expect ann.post("{account}/guardians", "").status() == 204
    expect ann.get(account).text_at("role") == "guardian"
    expect ann.get("/invitations").int_at("items.size") == 0

    // From now on, only Ann can invite the other household.
    expect invite_guardian(account, kit, "eve").status() == 403
    expect invite_guardian(account, ann, "eve").status() == 204
    expect kit.get(account).text_at("invited") == "eve"
    expect kit.delete("{account}/invitation").status() == 403
    expect eve.delete("{account}/invitation").status() == 204
    expect eve.post("{account}/guardians", "").status() == 404
  })
}

test "there are at most two guardians, and one who steps down loses access" {
  with_server(() => {
    Family { kit, account, ann, bo } = family("2020-06-15")
    eve = signed_up("eve")
    expect each_text(kit.get(account), "guardians", "member").sorted() == ["ann", "bo"]
    expect invite_guardian(account, ann, "eve").contains("has_two_guardians")
    expect kit.delete("{account}/guardians/me").status() == 403
    expect bo.delete("{account}/guardians/me").status() == 204
    expect bo.get(account).status() == 404

    // An invitation ends with the guardian who sent it.
    expect invite_guardian(account, ann, "eve").status() == 204
    expect ann.delete("{account}/guardians/me").status() == 204
    expect eve.post("{account}/guardians", "").status() == 404
    add_guardian(account, kit, bo)
  })
}

test "an invitation to be a guardian never runs out" {
  with_server(() => {
    Family { account, ann, bo, .. } = family("2015-06-15")
    expect bo.delete("{account}/guardians/me").status() == 204
    expect invite_guardian(account, ann, "bo").status() == 204
    for _ in 0..10 {
      move_clock(day * 80)
      expect each_text(bo.get("/invitations"), "items", "name") == ["kit the reader"]
    }

    expect bo.post("{account}/guardians", "").status() == 204
    expect bo.get(account).status() == 200
  })
}

test "an invitation that's replaced while it's being accepted gives no third guardian" {
  with_server(() => {
    Family { account, ann, bo, .. } = family("2020-06-15")
    eve = signed_up("eve")
    expect bo.delete("{account}/guardians/me").status() == 204
    expect invite_guardian(account, ann, "bo").status() == 204
    (by_bo, by_ann, by_eve) = simulate(
      only: [],
      () => tasks.all(
        () => bo.post("{account}/guardians", "").status(),
        () => invite_guardian(account, ann, "eve").status(),
        () => eve.post("{account}/guardians", "").status(),
      ),
    )
    expect (by_bo, by_ann, by_eve) is (204, 409, 404) | (404, 204, 204) | (404, 204, 404)
  })
}

test "at the handover, guardians and invitations end for good" {
  with_server(() => {
    Family { kit, account, ann, bo } = family("2009-03-02")
    expect bo.delete("{account}/guardians/me").status() == 204
    expect invite_guardian(account, ann, "bo").status() == 204
    move_clock(day)

    operator = logged_in("operator")
    later = operator.get("/bands").body.replace(`"handover_age":18`, `"handover_age":21`)
    expect operator.put("/bands", later).status() == 204

    expect ann.get(account).status() == 404
    expect bo.get("/invitations").int_at("items.size") == 0
    expect bo.post("{account}/guardians", "").status() == 404
    expect kit.get(account).int_at("guardians.size") == 0
    expect kit.get(account).json_at("invited") == "null"
    expect invite_guardian(account, kit, "bo").contains("handed_over")
  })
}

import server/scenarios
import /src/scenes {
  add_guardian, each_text, family, opened_account, signed_up, stock_catalog, with_server,
}

with scenarios

test "the shelf follows the band, the catalog and the operator's changes" {
  with_server(() => {
    (operator, home) = (stock_catalog(), family("2023-06-15"))
    shelf = "{home.account}/shelf"
    expect home.shelf() == ["bears", "castle"]
    expect home.kit.get("{shelf}/bears").body == `{"may_open":true,"refusal":null}`
    expect home.kit.get("{shelf}/horse").body == `{"may_open":false,"refusal":"band_level"}`
    expect home.ann.get("{shelf}/horse").body
      == `{"may_open":false,"refusal":"band_level","held_by":[]}`
    expect home.kit.get("{shelf}/unknown").status() == 404
    expect signed_up("eve").get(shelf).status() == 404

    no_ghosts =
      operator.get("/bands").body.replace(`"blocked_topics":[]`, `"blocked_topics":["ghosts"]`)
    expect operator.put("/bands", no_ghosts).status() == 204
    expect operator.put("/titles/horse", `{"name":"Horse","level":2,"topics":[]}`).status() == 204
    expect home.shelf() == ["bears", "horse"]
    expect home.kit.get("{shelf}/castle").text_at("refusal") == "band_topic"
  })
}

test "a guardian is told who holds a title up and why, and the reader isn't" {
  with_server(() => {
    (operator, home) = (stock_catalog(), family("2019-06-15"))
    (limits, verdict) = ("{home.account}/limits", "{home.account}/shelf/siege")
    siege = `{"name":"The Siege","level":5,"topics":["war","animals","ghosts","war"]}`
    expect operator.put("/titles/siege", siege).status() == 204
    expect home.bo.get(verdict).body == `{"may_open":true,"refusal":null,"held_by":[]}`

    expect home.ann.put(limits, `{"max_level":4}`).status() == 204
    expect home.bo.put(limits, `{"blocked_topics":["war","horror","ghosts"]}`).status() == 204
    for guardian in [home.ann, home.bo] {
      expect guardian.get(verdict).json_at("held_by")
        == `[{"member":"ann","level":true,"topics":[],"has_declined":false},`
          + `{"member":"bo","level":false,"topics":["ghosts","war"],"has_declined":false}]`
    }

    expect home.kit.get(verdict).body == `{"may_open":false,"refusal":"guardian_level"}`
    expect home.ann.put("{home.account}/approvals/siege", "").status() == 204
    expect each_text(home.ann.get(verdict), "held_by", "member") == ["bo"]
  })
}

test "those who hold a title up are in order of name, whoever joined first" {
  with_server(() => {
    _ = stock_catalog()
    (kit, zed, ann) = (signed_up("kit"), signed_up("Zed"), signed_up("ann"))
    account = opened_account(kit, "2019-06-15")
    for (inviter, guardian) in [(kit, zed), (zed, ann)] {
      add_guardian(account, inviter, guardian)
      expect guardian.put("{account}/limits", `{"max_level":1}`).status() == 204
    }

    expect each_text(zed.get("{account}/shelf/horse"), "held_by", "member") == ["ann", "Zed"]
  })
}

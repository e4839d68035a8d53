import server/scenarios { day, move_clock }
import /src/scenes {
  add_guardian, each_text, family, logged_in, opened_account, signed_up, with_server,
}

with scenarios

test "a login opens one account, whose birth date can't be changed" {
  with_server(() => {
    kit = signed_up("kit")
    expect kit.post("/readers", `{"name":"Kit","born":"2027-03-02"}`).contains("not_born")
    expect kit.post("/readers", `{"name":"Kit","born":"2021-02-29"}`).status() == 400

    account = opened_account(kit, "2020-06-15")
    expect kit.post("/readers", `{"name":"Kit","born":"1990-01-01"}`).status() == 409
    expect kit.get(account).text_at("born") == "2020-06-15"
    expect kit.get(account).text_at("band.name") == "Young readers"
  })
}

test "neither a stranger nor the operator sees an account" {
  with_server(() => {
    account = opened_account(signed_up("kit"), "2020-06-15")
    for outsider in [signed_up("eve"), logged_in("operator")] {
      expect outsider.get(account).status() == 404
      expect outsider.get("{account}/transitions").status() == 404
    }
  })
}

test "an account is handed over on the birthday" {
  with_server(() => {
    kit = signed_up("kit")
    account = opened_account(kit, "2009-03-02")
    expect kit.get(account).json_at("is_handed_over") == "false"
    move_clock(day)
    expect kit.get(account).json_at("is_handed_over") == "true"
    expect kit.get(account).json_at("band") == "null"
  })
}

test "before a birthday, the reader and the guardians are told what will end" {
  with_server(() => {
    home = family("2014-03-02")
    for viewer in [home.kit, home.ann] {
      shown = viewer.get(home.account)
      expect shown.text_at("next_transition.on") == "2027-03-02"
      expect shown.json_at("next_transition.controls_ending") == `["level","read_along"]`
      expect shown.json_at("next_transition.views_ending") == `["times"]`
    }

    move_clock(day)
    listed = home.bo.get("{home.account}/transitions")
    expect each_text(listed, "transitions", "on") == ["2030-03-02", "2032-03-02"]
    expect listed.json_at("transitions.1.is_handover") == "true"
  })
}

test "a member lists each account that they have a part in, once" {
  with_server(() => {
    (home, gran, teen) = (family("2020-06-15"), signed_up("gran"), signed_up("teen"))
    add_guardian(opened_account(teen, "2009-03-02"), teen, home.ann)
    for guardian in [home.ann, home.bo] {
      expect guardian.put("{home.account}/relatives/gran", `{"days":1}`).status() == 204
    }

    expect each_text(home.ann.get("/readers"), "items", "next_transition.on").sorted()
      == ["2027-03-02", "2030-06-15"]
    expect each_text(gran.get("/readers"), "items", "role") == ["relative"]
    expect not gran.get("/readers").contains("next_transition")

    move_clock(day)
    expect each_text(home.ann.get("/readers"), "items", "name") == ["kit the reader"]
    expect gran.get("/readers").int_at("items.size") == 0
  })
}

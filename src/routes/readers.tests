import server/scenarios { day, move_clock }
import /src/scenes { logged_in, opened_account, signed_up, with_server }

with scenarios

test "a login opens one account, whose birth date can't be changed" {
  with_server(() => {
    kit = signed_up("kit")
    expect kit.post("/readers", `{"name":"Kit","born":"2027-03-02"}`).contains("not_born")
    expect kit.post("/readers", `{"name":"Kit","born":"2021-02-29"}`).status() == 400

    account = opened_account(kit, "2020-06-15")
    expect kit.post("/readers", `{"name":"Kit","born":"1990-01-01"}`).status() == 409
    expect kit.get(account).text_at("born") == "2020-06-15"
    expect kit.get(account).text_at("band.name") == "Young readers"
  })
}

test "neither a stranger nor the operator sees an account" {
  with_server(() => {
    account = opened_account(signed_up("kit"), "2020-06-15")
    expect signed_up("eve").get(account).status() == 404
    expect logged_in("operator").get(account).status() == 404
  })
}

test "an account is handed over on the birthday" {
  with_server(() => {
    kit = signed_up("kit")
    account = opened_account(kit, "2009-03-02")
    expect kit.get(account).json_at("is_handed_over") == "false"
    move_clock(day)
    expect kit.get(account).json_at("is_handed_over") == "true"
    expect kit.get(account).json_at("band") == "null"
  })
}

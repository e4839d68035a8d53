import server/scenarios { as_user }
import /src/scenes { logged_in, signed_up, with_server }

with scenarios

test "a new password signs every other device out" {
  with_server(() => {
    (own_device, other_device) = (signed_up("kit"), logged_in("kit"))
    wrong = `{"old_password":"just a guess","new_password":"known only to kit"}`
    expect own_device.put("/me/password", wrong).status() == 403

    right = `{"old_password":"kit password","new_password":"known only to kit"}`
    renewed = as_user("kit").with_login(own_device.put("/me/password", right))
    expect other_device.post("/logout", "").status() == 401
    expect renewed.post("/logout", "").status() == 204
  })
}

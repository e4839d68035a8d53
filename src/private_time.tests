// What a change of bands does to private time.
import server/scenarios { TestClient, kill, start }
import ./core/bands { Plan, first_plan }
import ./scenes {
  add_guardian, each_text, family, opened_account, plan_showing, save_plan, signed_up,
  stock_catalog, with_server,
}

with scenarios

data Reader { client: TestClient, account: Text }

fn new_reader(name: Str, born: Str) -> Reader {
  client = signed_up(name)
  Reader { client, account: opened_account(client, born) }
}

fn Reader.is_on(self) -> Bool {
  @client.get("{@account}/private-time").json_at("is_on") == "true"
}

// The default bands, with the view `titles` added from age 16.
fn titles_at_16() -> Plan {
  var bands = copy first_plan.bands
  bands[4].views = [:titles]
  Plan { ..first_plan, bands }
}

test "a reader whose band gains the view of titles is in private time until they end it" {
  with_server(() => {
    (operator, home) = (stock_catalog(), family("2010-06-15"))
    (kit, lee) =
      (Reader { client: home.kit, account: home.account }, new_reader("lee", "2012-06-15"))
    expect home.open("bears").status() == 201
    save_plan(operator, titles_at_16())
    expect kit.is_on() and not lee.is_on() and not new_reader("max", "2010-06-15").is_on()

    kill()
    start([])
    expect home.open("castle").json_at("is_private") == "true"
    expect home.history(home.ann).is_empty()

    expect home.set_private_time(false).status() == 204
    save_plan(operator, titles_at_16())
    expect not kit.is_on()
    expect home.open("horse").status() == 201
    expect home.history(home.ann) == ["horse"]
  })
}

test "a reader whose band gains `all_reading` has no private time to turn on" {
  with_server(() => {
    (operator, home) = (stock_catalog(), family("2015-06-15"))
    (kit, pip) =
      (Reader { client: home.kit, account: home.account }, new_reader("pip", "2018-06-15"))
    add_guardian(pip.account, pip.client, home.ann)
    save_plan(operator, plan_showing([]))
    save_plan(operator, first_plan)
    expect kit.is_on() and not pip.is_on()

    expect home.open("bears").status() == 201
    expect pip.client.post("{pip.account}/readings", `{"title":"bears"}`).status() == 201
    expect each_text(home.ann.get("{pip.account}/history"), "items", "title") == ["bears"]
    expect home.history(home.ann).is_empty()
  })
}

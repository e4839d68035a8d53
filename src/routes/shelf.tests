import server/scenarios
import /src/scenes { family, signed_up, stock_catalog, with_server }

with scenarios

test "the shelf follows the band, the catalog and the operator's changes" {
  with_server(() => {
    (operator, home) = (stock_catalog(), family("2023-06-15"))
    shelf = "{home.account}/shelf"
    expect home.shelf() == ["bears", "castle"]
    expect home.kit.get("{shelf}/bears").body == `{"may_open":true,"refusal":null}`
    expect home.ann.get("{shelf}/horse").body == `{"may_open":false,"refusal":"band_level"}`
    expect home.kit.get("{shelf}/unknown").status() == 404
    expect signed_up("eve").get(shelf).status() == 404

    no_ghosts =
      operator.get("/bands").body.replace(`"blocked_topics":[]`, `"blocked_topics":["ghosts"]`)
    expect operator.put("/bands", no_ghosts).status() == 204
    expect operator.put("/titles/horse", `{"name":"Horse","level":2,"topics":[]}`).status() == 204
    expect home.shelf() == ["bears", "horse"]
    expect home.kit.get("{shelf}/castle").text_at("refusal") == "band_topic"
  })
}

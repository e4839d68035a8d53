import server/scenarios { day, move_clock, power_loss, start }
import /src/scenes { each_text, family, logged_in, stock_catalog, with_server }

with scenarios

test "bookmarks are the reader's alone" {
  with_server(() => {
    _ = stock_catalog()
    home = family("2019-06-15")
    bookmarks = "{home.account}/bookmarks"
    expect home.kit.put("{bookmarks}/bears", `{"page":4}`).status() == 204
    expect home.kit.put("{bookmarks}/bears", `{"page":9}`).status() == 204
    expect home.kit.put("{bookmarks}/bears", `{"page":-1}`).status() == 400
    expect home.kit.put("{bookmarks}/unknown", `{"page":1}`).status() == 404

    expect home.ann.get(bookmarks).status() == 403
    expect home.ann.put("{bookmarks}/bears", `{"page":1}`).status() == 403
    expect home.ann.delete("{bookmarks}/bears").status() == 403
    expect home.kit.get(bookmarks).int_at("items.0.page") == 9

    expect home.kit.delete("{bookmarks}/bears").status() == 204
    expect home.kit.get(bookmarks).int_at("items.size") == 0
  })
}

test "every bookmark stays, from picture books to the handover" {
  with_server(() => {
    _ = stock_catalog()
    home = family("2023-06-15")
    bookmarks = "{home.account}/bookmarks"
    for title in ["bears", "castle"] {
      expect home.open(title).status() == 201
      expect home.kit.put("{bookmarks}/{title}", `{"page":4}`).status() == 204
    }

    saved = home.kit.get(bookmarks)
    expect each_text(saved, "items", "title") == ["bears", "castle"]
    expect home.ann.put("{home.account}/limits", `{"max_level":0}`).status() == 204
    expect home.shelf().is_empty()

    move_clock(day * 365 * 15)
    power_loss()
    start([])
    (kit, ann) = (logged_in("kit"), logged_in("ann"))
    expect kit.get(bookmarks).body == saved.body
    expect kit.get("{home.account}/readings").int_at("items.size") == 2
    expect kit.get("{home.account}/shelf").int_at("items.size") == 4
    for route in ["", "/history", "/choices", "/shelf", "/bookmarks", "/readings"] {
      expect ann.get("{home.account}{route}").status() == 404
    }

    expect ann.put("{home.account}/limits", `{}`).status() == 404
  })
}

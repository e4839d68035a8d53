// The reader's place in each title. Bookmarks are never shared, since a page number could give away
// private reading.
import error
import json { Json }
import server/http { Request, Response, SignedIn }
import server/private_rows { Private }
import server/verbs { Verbs }
import /src/access
import /src/core/titles { PageNumber, Slug }
import /src/settled
import /src/state { Bookmark, State, database }
import ./paging { Page, Wanted, page_of }

pub fn add_routes(edit router: http.Router<Text>) {
  router.write("PUT /readers/:reader/bookmarks/:title", put_bookmark)
  router.write("DELETE /readers/:reader/bookmarks/:title", remove_bookmark)
  router.read("GET /readers/:reader/bookmarks", list_bookmarks)
}

data NewBookmark is Json { page: PageNumber }

// The title needn't be on the shelf, so a limit that's set while it's open loses nobody's place.
fn put_bookmark(
  caller: SignedIn<Text>,
  request: Request,
  reader: Str,
  title: Slug,
  sent: NewBookmark,
) -> Response {
  database.write(request, caller, (state, tx) => {
    access.visit_to_change(state, tx, reader).permit_reader()
    _ = error.found(state.titles.get(title))
    state.bookmarks.put((reader, title), Private(reader, Bookmark { page: sent.page, at: tx.now }))
    http.empty(204)
  })
}

fn remove_bookmark(caller: SignedIn<Text>, request: Request, reader: Str, title: Slug) -> Response {
  database.write(request, caller, (state, tx) => {
    access.visit_to_change(state, tx, reader).permit_reader()
    state.bookmarks.remove((reader, title))
    http.empty(204)
  })
}

pub data BookmarkView is Json { title: Text, page: PageNumber, at: Moment }

fn list_bookmarks(
  caller: SignedIn<Text>,
  request: Request,
  reader: Str,
  wanted: Wanted,
) -> Page<BookmarkView> {
  now = settled.now()
  database.read(request, state => bookmarks_reply(state, caller, reader, wanted, now))
}

pub fn bookmarks_reply(
  state: State,
  caller: SignedIn<Text>,
  reader: Str,
  wanted: Wanted,
  now: Moment,
) -> Page<BookmarkView> {
  key = access.visit(state, caller, reader, now).private_key()
  own_page(state, reader, key, wanted)
}

// This is apart from `bookmarks_reply`, whose code a claim would hide from the proofs in
// privacy.stet.
fn own_page(
  state: State,
  reader: Str,
  key: private_rows.Reader,
  wanted: Wanted,
) -> Page<BookmarkView> {
  claim every item in result.items { state.bookmarks.row((reader, item.title)) is not none }

  rows = state.bookmarks.all().under(reader)
  page_of(rows.page(wanted.from, wanted.limit, ((_, title), stored) => {
    bookmark = stored.read(key) else panic("a bookmark belongs to its reader")
    BookmarkView { title, page: bookmark.page, at: bookmark.at }
  }))
}

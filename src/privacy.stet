// Proofs about what each GET gives away. Nothing calls this code. It takes on trust that a handler
// passes its own inputs to its reply function, and sends what that returns.
import error
import json { Json }
import server/http { SignedIn }
import server/members { Members }
import ./core/titles { Slug, Title }
import ./routes/bookmarks
import ./routes/catalog
import ./routes/controls
import ./routes/guardians
import ./routes/inbox
import ./routes/paging { Wanted }
import ./routes/private_time
import ./routes/readers
import ./routes/reading
import ./routes/relatives
import ./routes/request_list
import ./routes/shared_history
import ./routes/shelf
import ./state { State }

// Every GET that reads a table. A test fails if the server has one that isn't here.
pub table Get  | path: Str {
  topics       | "/topics"
  titles       | "/titles"
  accounts     | "/readers"
  invitations  | "/invitations"
  inbox        | "/inbox"
  account      | "/readers/:reader"
  transitions  | "/readers/:reader/transitions"
  shelf        | "/readers/:reader/shelf"
  verdict      | "/readers/:reader/shelf/:title"
  requests     | "/readers/:reader/requests"
  choices      | "/readers/:reader/choices"
  relatives    | "/readers/:reader/relatives"
  history      | "/readers/:reader/history"
  readings     | "/readers/:reader/readings"
  private_time | "/readers/:reader/private-time"
  bookmarks    | "/readers/:reader/bookmarks"
}

// One request. Its route ignores the inputs that it doesn't have.
pub data Asked { get: Get, reader: Text, title: Slug, wanted: Wanted, now: Moment }

type Outcome = replied(Text) | refused(error.Error)

fn reply_to(state: State, everyone: Members, caller: SignedIn<Text>, asked: Asked) -> Text {
  Asked { get, reader, title, wanted, now } = asked
  match get {
    :topics => json.encode(catalog.topics_reply(state, wanted))
    :titles => json.encode(catalog.titles_reply(state, wanted))
    :accounts => json.encode(readers.accounts_reply(state, caller, wanted, now))
    :invitations => json.encode(guardians.invitations_reply(state, caller, wanted, now))
    :inbox => json.encode(inbox.inbox_reply(state, everyone, caller, wanted, now))
    :account => json.encode(readers.account_reply(state, everyone, caller, reader, now))
    :transitions => json.encode(readers.transitions_reply(state, caller, reader, now))
    :shelf => json.encode(shelf.shelf_reply(state, caller, reader, wanted, now))
    :verdict => json.encode(shelf.verdict_reply(state, everyone, caller, reader, title, now))
    :requests =>
      json.encode(request_list.requests_reply(state, everyone, caller, reader, wanted, now))
    :choices => json.encode(controls.choices_reply(state, everyone, caller, reader, now))
    :relatives => json.encode(relatives.relatives_reply(state, everyone, caller, reader, now))
    :history => json.encode(shared_history.history_reply(state, caller, reader, wanted, now))
    :readings => json.encode(reading.readings_reply(state, caller, reader, wanted, now))
    :private_time => json.encode(private_time.private_time_reply(state, caller, reader, now))
    :bookmarks => json.encode(bookmarks.bookmarks_reply(state, caller, reader, wanted, now))
  }
}

fn outcome_of(state: State, everyone: Members, caller: SignedIn<Text>, asked: Asked) -> Outcome {
  :replied(reply_to(state, everyone, caller, asked) catch refusal { return :refused(refusal) })
}

// Replacing every reader's own history, private time and bookmarks with any others makes no
// difference to a reply or a refusal, unless the caller is asking for their own.
pub fn private_tables_change_no_reply(
  edit state: State,
  other: State,
  everyone: Members,
  caller: SignedIn<Text>,
  asked: Asked,
) -> ProofOnly<Bool> fails nothing {
  claim result

  if asked.get is :readings | :private_time | :bookmarks and asked.reader == caller.id {
    return proof_only(true)
  }

  before = outcome_of(state, everyone, caller, asked)
  state.readings = copy other.readings
  state.private_time = copy other.private_time
  state.moved_readers = copy other.moved_readers
  state.private_time_ends = copy other.private_time_ends
  state.bookmarks = copy other.bookmarks
  proof_only(identical(before, outcome_of(state, everyone, caller, asked)))
}

// Whether a GET is under /readers/:reader.
fn Get.is_of_one_account(self) -> Bool {
  self is not :topics | :titles | :accounts | :invitations | :inbox
}

// A stranger is told of an account just what they'd be told if it didn't exist. So is a guardian or
// a relative after the handover, and a relative who has been refused or whose invitation is over.
pub proof fn outsiders_find_nothing(
  state: State,
  everyone: Members,
  caller: SignedIn<Text>,
  asked: Asked,
) {
  require asked.get.is_of_one_account(), caller.id != asked.reader
  require not state.is_child(asked.reader, asked.now)
    or not state.guardians.has((asked.reader, caller.id))
      and state.reading_along_since(asked.reader, caller.id, asked.now) is none
  claim outcome_of(state, everyone, caller, asked) is :refused(refusal)
    and identical(refusal, error.not_found())
}

// Anyone outside the family, as a relative is, gets nothing of an account but its history.
pub proof fn relatives_get_only_history(
  state: State,
  everyone: Members,
  caller: SignedIn<Text>,
  asked: Asked,
) {
  require asked.get.is_of_one_account(), asked.get is not :history
  require caller.id != asked.reader, not state.guardians.has((asked.reader, caller.id))
  claim if outcome_of(state, everyone, caller, asked) returns outcome { outcome is :refused(_) }
}

// The reader is never refused their own history and bookmarks, before the handover or after it.
pub proof fn reader_keeps_access(
  state: State,
  everyone: Members,
  caller: SignedIn<Text>,
  asked: Asked,
) {
  require asked.get is :readings | :bookmarks,
    caller.id == asked.reader,
    state.accounts.has(caller.id)
  claim if outcome_of(state, everyone, caller, asked) returns outcome { outcome is :replied(_) }
}

// The proof about private tables leaves out a reader who asks for their own, and a guardian can be
// a reader too. `Private` hides neither private time nor a bookmark's title, which is in its key.
pub proof fn own_private_time_is_shown(state: State, caller: SignedIn<Text>, asked: Asked) {
  claim if private_time.private_time_reply(state, caller, asked.reader, asked.now) returns shown {
    shown.is_on == state.is_in_private_time(caller.id)
  }
}

pub proof fn only_own_bookmarks_are_listed(state: State, caller: SignedIn<Text>, asked: Asked) {
  claim if bookmarks.bookmarks_reply(
    state, caller, asked.reader, asked.wanted, asked.now,
  ) returns page {
    every item in page.items { state.bookmarks.has((caller.id, item.title)) }
  }
}

// The reader is never told who holds a title up, and gets no `was_opened`.
pub proof fn reader_gets_no_holds(
  state: State,
  everyone: Members,
  caller: SignedIn<Text>,
  asked: Asked,
) {
  claim if shelf.verdict_reply(
    state, everyone, caller, caller.id, asked.title, asked.now,
  ) returns verdict {
    verdict.held_by is none
  }

  claim if request_list.requests_reply(
    state, everyone, caller, caller.id, asked.wanted, asked.now,
  ) returns page {
    every item in page.items { item.held_by is none and item.was_opened is none }
  }
}

// An inbox has nothing of a child whom its owner doesn't guard now.
pub proof fn inbox_is_of_own_readers(
  state: State,
  everyone: Members,
  caller: SignedIn<Text>,
  asked: Asked,
) {
  claim if inbox.inbox_reply(state, everyone, caller, asked.wanted, asked.now) returns page {
    every item in page.items {
      state.is_child(item.reader, asked.now) and state.guardians.has((item.reader, caller.id))
    }
  }
}

// Each guardian is told that a title was opened just if its request is marked, and the band shows
// titles today. The rules on the data say when a request is marked.
pub proof fn was_opened_is_the_mark(
  state: State,
  everyone: Members,
  caller: SignedIn<Text>,
  asked: Asked,
) {
  claim if caller.id != asked.reader
      and request_list.requests_reply(
        state, everyone, caller, asked.reader, asked.wanted, asked.now,
      ) returns page {
    every item in page.items {
      item.shows_mark(state, asked.reader, state.band(asked.reader, asked.now))
    }
  }

  claim if inbox.inbox_reply(state, everyone, caller, asked.wanted, asked.now) returns page {
    every item in page.items {
      item.request.value.shows_mark(state, item.reader, state.band(item.reader, asked.now))
    }
  }
}

// Replacing every request with any others makes no difference to what may be opened.
pub fn requests_open_nothing(
  edit state: State,
  other: State,
  asked: Asked,
  title: Title,
) -> ProofOnly<Bool> {
  claim result

  before = state.why_closed(asked.reader, asked.title, title, asked.now)
  state.requests = copy other.requests
  proof_only(before == state.why_closed(asked.reader, asked.title, title, asked.now))
}

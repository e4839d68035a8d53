// Runs drawn steps on the server and on a plain model of one family, which is written from the
// spec and calls none of the server's code. The proofs start from what's stored, so this checks
// that each route stores what it was sent, and drops nothing else.
import json
import server/scenarios { day, kill, move_clock, start }
import ./scenes { Family, add_guardian, each_text, family, signed_up, stock_catalog, with_server }

with scenarios

table Book | level: Int | topic: Str {
  castle   | 3          | "ghosts"
  horse    | 5          | "war"
  vampire  | 9          | "horror"
}

type Parent = ann | bo
type Relative = gran | uncle
type Said = invites | refuses | withdraws

// A level or a topic is given as the book that has it, so that steps often meet.
type Step =
  | limit(Parent, level: Book?, topic: Book?)
  | approve(Parent, Book, Bool)
  | accept(Parent, title: Book?, level: Book?, topic: Book?)
  | say(Parent, Relative, Said)
  | rejoin(Parent)
  | ask(Book)
  | decline(Parent, Book)
  | withdraw(Book)
  | private_time(Bool)
  | next_day
  | crash

type Steps = List<Step> where it.size <= 12

data Household {
  level: Book? = none,
  topic: Book? = none,
  approved: Set<Book> = Set(),
  accepted: (Book?, Book?, Book?) = (none, none, none),
  declined: Set<Book> = Set(),
  refused: Set<Relative> = Set(),

  // How many readings had been shared when the invitation began, and the day on which it ends.
  invited: Map<Relative, (Size, Int)> = Map(),
}

data Model {
  homes: List<Household> = [Household {}, Household {}],
  shared: List<Text> = [],
  asked: List<Book> = [],  // oldest first

  // How many readings had been shared when each request was made.
  asked_after: Map<Book, Size> = Map(),

  // How many readings had been shared when each relative was last kept out by a refusal.
  refused_through: Map<Relative, Size> = Map(),
  is_private: Bool = false,
  today: Int = 0,
}

// Kit turns 13 on day 3, which ends the limits on levels and reading along.
fn Model.is_teen(self) -> Bool { @today >= 3 }

fn Model.may_open(self, book: Book) -> Bool {
  if @homes.all(home => home.accepted.0 == book) { return true }
  takes_level = @is_teen() or @homes.all(home => (home.accepted.1?.level else 0) >= book.level)
  takes_topic = @homes.all(home => home.accepted.2 == book)
  @homes.all(home => {
    home.approved.has(book)
      or (takes_level or (home.level?.level else 10) >= book.level)
        and (takes_topic or home.topic != book)
  })
}

// Whether this household's level limit closes a book, and whether its blocked topic does.
fn Model.objections(self, own: Household, book: Book) -> (Bool, Bool) {
  if own.approved.has(book) or @homes.all(home => home.accepted.0 == book) { return (false, false) }
  takes_level = @is_teen() or @homes.all(home => (home.accepted.1?.level else 0) >= book.level)
  takes_topic = @homes.all(home => home.accepted.2 == book)
  (
    not takes_level and (own.level?.level else 10) < book.level,
    not takes_topic and own.topic == book,
  )
}

fn Model.holds_up(self, own: Household, book: Book) -> Bool {
  @objections(own, book) != (false, false)
}

fn Model.status(self, book: Book) -> Text {
  if @may_open(book) { return "open" }
  is_declined = @homes.any(home => home.declined.has(book) and @holds_up(home, book))
  if is_declined { "declined" } else { "waiting" }
}

fn Model.held_by(self, book: Book) -> Text {
  entries = Parent.all.filter_map(parent => {
    own = @homes[Int(parent)]
    if not @holds_up(own, book) { return none }
    (level, topic) = @objections(own, book)
    entry = json.object()
      .put("member", parent.name)
      .put("level", level)
      .put("topics", topics_of(if topic { book } else { none }))
      .put("has_declined", own.declined.has(book))
    Text(entry.finish())
  })

  "[{entries.join(",")}]"
}

fn Model.was_opened(self, book: Book) -> Text {
  since = @asked_after.get(book) else panic("it was asked for")
  "{@shared[since..].has(book.name)}"
}

fn Model.is_refused(self, relative: Relative) -> Bool {
  @homes.any(home => home.refused.has(relative))
}

// Newest first, or none if they aren't let in.
fn Model.history_for(self, relative: Relative) -> List<Text>? {
  if @is_teen() or @is_refused(relative) { return none }
  invited_at = try @homes.filter_map(home => home.invited.get(relative)?.0).min()
  @shared[max(invited_at, @refused_through.get(relative) else 0)..].reversed()
}

fn topics_of(book: Book?) -> List<Text> {
  if book is some(it) { [it.topic] } else { [] }
}

fn take_step(edit model: Model, home: Family, step: Step) {
  clients = [home.ann, home.bo]
  match step {
    :limit(parent, level, topic) => {
      sent = json.object().put("max_level", level?.level).put("blocked_topics", topics_of(topic))
      status = clients[Int(parent)].put("{home.account}/limits", sent.finish()).status()
      if model.is_teen() and level is not none {
        expect status == 403
        return
      }

      expect status == 204
      model.homes[Int(parent)].level = level
      model.homes[Int(parent)].topic = topic
    }
    :approve(parent, book, approves) => {
      method = if approves { "PUT" } else { "DELETE" }
      expect clients[Int(parent)].call(method, "{home.account}/approvals/{book.name}", "").status()
        == 204
      edit approved = model.homes[Int(parent)].approved
      if approves { _ = approved.add(book) } else { _ = approved.swap_remove(book) }
    }
    :accept(parent, title, level, topic) => {
      titles: List<Text> = if title is some(book) { [book.name] } else { [] }
      sent = json.object()
        .put("titles", titles)
        .put("max_level", level?.level)
        .put("topics", topics_of(topic))
      expect clients[Int(parent)].put("{home.account}/exceptions", sent.finish()).status() == 204
      model.homes[Int(parent)].accepted = (title, level, topic)
    }
    :say(parent, relative, said) => {
      (client, path) = (clients[Int(parent)], "{home.account}/relatives/{relative.name}")
      reply = match said {
        :invites => client.put(path, `{"days":2}`)
        :refuses => client.put("{path}/refusal", "")
        :withdraws => client.delete(path)
      }

      expect reply.status() == if model.is_teen() { 403 } else { 204 }
      (shared, today) = (model.shared.size, model.today)
      edit own = model.homes[Int(parent)]
      first = own.invited.swap_remove(relative)?.0 else shared
      _ = own.refused.swap_remove(relative)
      if said is :invites { own.invited[relative] = (first, today + 2) }
      if said is :refuses { own.refused.add(relative) }
    }
    :rejoin(parent) => {
      expect clients[Int(parent)].delete("{home.account}/guardians/me").status() == 204
      add_guardian(home.account, clients[1 - Int(parent)], clients[Int(parent)])
      model.homes[Int(parent)] = Household {}
    }
    :ask(book) => {
      is_taken = model.asked.has(book) or not model.may_open(book)
      expect home.kit.put("{home.account}/requests/{book.name}", "").status()
        == if is_taken { 204 } else { 409 }
      if is_taken and not model.asked.has(book) {
        model.asked.push(book)
        model.asked_after[book] = model.shared.size
      }
    }
    :decline(parent, book) => {
      reply = clients[Int(parent)].put("{home.account}/requests/{book.name}/decline", "")
      if not model.asked.has(book) {
        expect reply.status() == 404
      } else if not model.holds_up(model.homes[Int(parent)], book) {
        expect reply.status() == 409
      } else {
        expect reply.status() == 204
        model.homes[Int(parent)].declined.add(book)
      }
    }
    :withdraw(book) => {
      is_declined = model.status(book) == "declined"
      expect home.kit.delete("{home.account}/requests/{book.name}").status()
        == if is_declined { 409 } else { 204 }
      if is_declined { return }
      model.asked.retain(it => it != book)
      for edit own in model.homes { _ = own.declined.swap_remove(book) }
    }
    :private_time(is_on) => {
      expect home.set_private_time(is_on).status() == 204
      model.is_private = is_on
    }
    :next_day => {
      move_clock(day)
      model.today += 1
      today = model.today
      for edit own in model.homes { own.invited.retain((_, (_, ends)) => today < ends) }
    }
    :crash => {
      kill()
      start([])
    }
  }
}

fn compare_requests(model: Model, home: Family) {
  list = home.kit.get("{home.account}/requests")
  expect each_text(list, "items", "title") == model.asked.map(book => Text(book.name))
  expect each_text(list, "items", "status") == model.asked.map(book => model.status(book))
  for at, guardian in [home.ann, home.bo] {
    waiting = model.asked.filter(
      it => model.status(it) == "waiting" and model.holds_up(model.homes[at], it)
    )
    inbox = guardian.get("/inbox")
    expect each_text(inbox, "items", "title") == waiting.map(it => Text(it.name))
    expect each_text(inbox, "items", "was_opened") == waiting.map(it => model.was_opened(it))
    expect each_text(guardian.get("{home.account}/requests"), "items", "was_opened")
      == model.asked.map(it => model.was_opened(it))
  }

  shown = home.bo.get("{home.account}/requests")
  for at, book in model.asked {
    expect shown.json_at("items.{at}.held_by") == model.held_by(book)
  }
}

// After each step, Kit tries every book, and everyone looks at the requests and the history.
fn compare(steps: [Step]) {
  with_server(() => {
    _ = stock_catalog()
    (home, relatives) = (family("2014-03-04"), Relative.all.map(it => signed_up(it.name)))
    var model = Model {}
    for step in steps {
      move_clock(1s)
      take_step(edit model, home, step)
      move_clock(1s)
      shelf = home.shelf()
      for book in Book.all {
        expect shelf.has(book.name) == model.may_open(book)
        expect home.open(book.name).status() == if model.may_open(book) { 201 } else { 403 }
        if model.may_open(book) and not model.is_private { model.shared.push(book.name) }
      }

      compare_requests(model, home)
      for guardian in [home.ann, home.bo] {
        expect home.history(guardian) == model.shared.reversed()
      }

      for relative in Relative.all {
        client = relatives[Int(relative)]
        if model.is_refused(relative) { model.refused_through[relative] = model.shared.size }
        if model.history_for(relative) is some(titles) {
          expect home.history(client) == titles
        } else {
          expect client.get("{home.account}/history").status() == 404
        }
      }
    }
  })
}

test "what's opened and who sees it agree with a plain model" (steps: Steps) {
  set_time_limit(5m)
  compare(steps)
}

// Ann's invitation is running, so it's only Bo's steps that keep anything from Gran.
test "whatever the other household does, a relative sees nothing from before a refusal ended" {
  set_time_limit(5m)
  options = Said.all.map(said => Step.say(:bo, :gran, said)) + [Step.rejoin(:bo)]
  compare([:say(:ann, :gran, :invites), each(options), each(options), each(options)])
}

// Both households hold the horse up, and Ann has declined it.
test "whatever follows a decline, requests agree with the model" {
  set_time_limit(5m)
  options: List<Step> = [
    :approve(:ann, :horse, true),
    :limit(:ann, none, :horse),
    :accept(:ann, :horse, none, none),
    :accept(:ann, none, :horse, :horse),
    :decline(:bo, :horse),
    :rejoin(:ann),
    :withdraw(:horse),
  ]
  compare([
    :limit(:ann, :castle, none),
    :limit(:bo, :castle, :horse),
    :accept(:bo, :horse, :horse, none),
    :ask(:horse),
    :ask(:vampire),
    :decline(:ann, :horse),
    each(options),
    each(options),
    :ask(:horse),
    :approve(:ann, :horse, false),
  ])
}

// Kit opens the horse after each step, if it's open.
test "whatever follows a request, was_opened agrees with the model" {
  set_time_limit(5m)
  options: List<Step> = [
    :approve(:ann, :horse, true),
    :approve(:ann, :horse, false),
    :private_time(true),
    :withdraw(:horse),
  ]
  compare([
    :limit(:ann, none, :horse),
    :ask(:horse),
    each(options),
    each(options),
    each(options),
    :ask(:horse),
    :private_time(false),
  ])
}

// Drawn steps seldom line up like this.
test "a limit and a refusal outlast every other choice, and a restart" {
  compare([
    :limit(:bo, :castle, :castle),
    :say(:bo, :gran, :refuses),
    :say(:ann, :gran, :invites),
    :approve(:ann, :castle, true),
    :accept(:ann, :vampire, :horse, :castle),
    :approve(:bo, :vampire, false),
    :accept(:bo, none, :vampire, :castle),
    :next_day,
    :say(:bo, :uncle, :invites),
    :crash,
    :say(:bo, :gran, :withdraws),
    :rejoin(:ann),
    :next_day,
    :next_day,
  ])
}

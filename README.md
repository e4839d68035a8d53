# Reading accounts that grow

This is the HTTP service behind a children's reading app. It tells the app which titles a child may
open. Guardians' controls loosen as the child grows, until the account is the reader's alone.

Everyone who uses it is a *member*, with a login of their own:
- The **reader** is the child who owns an account. They open titles, keep bookmarks, and ask for
  titles that are closed to them.
- Up to two **guardians**, one from each household, limit the reading level, block topics and approve
  single titles. The stricter choice holds, unless both accept an exception.
- A **relative** is invited by a guardian to follow the child's reading for a while.
- The **operator** runs the service, and sets the catalog and the age bands.

## Age bands

A reader's age puts them in a band. The band may have limits of its own, which guardians can't lift
even if both agree. It also gives the guardians their *controls* and their *views* of the reading
history. The service lists in advance what each birthday will end. At the *handover*, all access by
guardians and relatives ends. These bands apply until the operator sets others:

| From age | Highest level | Controls | Views |
|-|-|-|-|
| 0 | 3 | `level`, `topics`, `approvals`, `read_along` | `titles`, `times`, `all_reading` |
| 6 | 7 | the same | the same |
| 10 | 9 | the same | `titles`, `times` |
| 13 | any | `topics`, `approvals` | `titles` |
| 16 | any | none | none |
| 18 | handover | | |

The controls let guardians limit the level, block topics, approve titles and invite relatives. The
views `titles` and `times` show what was opened, and when. In a band without `all_reading`, the reader
may turn on *private time*, which hides what they read meanwhile. In one without `titles`, all reading
is private. Reading that isn't private is *shared*.

## Trying it

Build and start the server:

```sh
stet build
OPERATOR_NAME=operator OPERATOR_PASSWORD='a long password' DATA=$(mktemp -d) tmp/main
```

Then run this in another shell. Ann blocks ghost stories, Kit asks for one, and Ann approves it.

```sh
call() { curl -s -X "$2" "127.0.0.1:8080$3" -H "Authorization: Bearer $1" ${4:+--json} ${4:+"$4"} | awk 1; }
field() { sed "s/.*\"$1\":\"\([^\"]*\)\".*/\1/"; }
enter() { curl -s "127.0.0.1:8080/$1" -d "name=$2&password=a+long+password" | field token; }
operator=$(enter login operator) kit=$(enter join kit) ann=$(enter join ann)

call $operator PUT /topics/ghosts '{"name":"Ghosts"}'
call $operator PUT /titles/castle '{"name":"The Haunted Castle","level":3,"topics":["ghosts"]}'

# Kit's app opens the account, and invites the first guardian.
account=/readers/$(call $kit POST /readers '{"name":"Kit","born":"2020-06-15"}' | field id)
call $kit PUT $account/invitation '{"member":"ann"}'
call $ann POST $account/guardians

call $ann PUT $account/limits '{"blocked_topics":["ghosts"]}'
call $kit GET $account/shelf/castle
call $kit PUT $account/requests/castle '{"note":"For book club"}'
call $ann GET /inbox | field note
call $ann PUT $account/approvals/castle
call $kit GET $account/shelf/castle
call $kit POST $account/readings '{"title":"castle"}'
call $ann GET $account/history
```

It prints the four GETs and the opening, with your own times. The other writes have empty replies.

```text
{"may_open":false,"refusal":"guardian_topic"}
For book club
{"may_open":true,"refusal":null}
{"title":"castle","at":"2027-01-08T09:30:00.125Z","is_private":false}
{"items":[{"title":"castle","at":"2027-01-08T09:30:00.125Z"}],"next":null}
```

## Routes

Bodies are JSON, and an error is `{"error": code, "message": …}`. A list of `items` takes `limit`,
and `from`, which is the `next` of the page before. A write may have an `idempotency-key` header.
NOTES.md has the finer rules, such as the quotas and how long tokens, requests and readings last.

| Route | Who | What |
|-|-|-|
| `POST /join`, `POST /login` | anyone | `{name, password}`. Replies with `id` and a bearer `token`. A new name can't be an email address |
| `POST /logout` | member | Ends the caller's token |
| `PUT /me/password` | member | `{old_password, new_password}`. Replies with a new `token` |
| `DELETE /me` | member | `{password}`. Deletes the login and its data, but not its name. The operator gets 409 `is_operator` |
| `PUT /topics/:topic` | operator | `{name}` |
| `PUT /titles/:title` | operator | `{name, level, topics}` |
| `PUT /bands` | operator | `{bands, handover_age}`. A band has a `name`, a `from_age`, `controls`, `views`, and an optional `max_level` and `blocked_topics` |
| `GET /topics`, `/titles`, `/bands` | member | |
| `POST /readers` | member | `{name, born}`. Opens the caller's own account, whose id is their login's |
| `GET /readers` | member | The accounts of which the caller is a guardian or a relative |
| `GET /invitations` | member | The accounts that have invited the caller to be a guardian |
| `GET /inbox` | member | The `waiting` requests that the caller holds up, oldest first, each with `held_by`, `was_opened`, `reader` and `reader_name` |

These are under `/readers/:id`. The family is the reader and the guardians. Anyone with no part in
the account gets 404, and so does the operator.

| Route | Who | What |
|-|-|-|
| `GET` | family | The band, the guardians and the next transition |
| `GET /transitions` | family | Each birthday to come, with its `controls_ending` and `views_ending` |
| `GET /shelf`, `/shelf/:title` | family | What may be opened, or why one title may not. A guardian also gets that title's `held_by` |
| `PUT /requests/:title` | reader | An optional `{note}` of up to 400 bytes. Asks for a closed title, or gets 409 `already_open` or `beyond_band`. Asking again changes nothing |
| `DELETE /requests/:title` | reader | Withdraws a request, or gets 409 `declined` |
| `PUT /requests/:title/decline` | guardian | Says no, or gets 409 `not_holding`. To say yes, approve the title |
| `GET /requests` | family | `{title, name, note, at, status}`, oldest first. A guardian also gets `held_by` and `was_opened` |
| `PUT`, `DELETE /invitation` | guardian, or a reader with none | `{member}`, a login's name. The invitee declines by `DELETE` |
| `POST /guardians` | invitee | Accepts |
| `DELETE /guardians/me` | guardian | Steps down |
| `PUT /limits` | guardian | `{max_level, blocked_topics}`. Replaces the caller's own, and each is optional |
| `PUT`, `DELETE /approvals/:title` | guardian | Lets a title past the caller's own limits |
| `PUT /exceptions` | guardian | `{titles, topics, max_level}`. Replaces those that the caller accepts. Each holds while both do |
| `GET /choices` | guardian | Both guardians' limits, approvals and exceptions, without those whose control the band lacks today |
| `PUT /relatives/:name` | guardian | `{days}`. Invites a member to read along |
| `PUT /relatives/:name/refusal` | guardian | Overrides the other guardian's invitation |
| `DELETE /relatives/:name` | guardian | Takes back the caller's invitation or refusal. |
| `GET /relatives` | family | Both guardians' invitations and refusals |
| `GET /history` | family, relative | The readings that were shared, newest first. A later page gets 409 `history_changed` if the caller's view now starts elsewhere, as when the earlier of two invitations ends |
| `POST`, `GET /readings` | reader | `{title}`. Opens a title, or gets 403. Lists their readings, private or not |
| `PUT`, `GET /private-time` | reader | `{is_on}` |
| `PUT`, `DELETE /bookmarks/:title`, `GET /bookmarks` | reader | `{page}` |

### Requests for titles

A guardian *holds a title up* while their own limits close it, given today's controls, their own
approval and the exceptions that all guardians accept. `held_by` lists those guardians as
`{member, level, topics, has_declined}`, where `level` says whether their level limit closes it, and
`topics` has their blocked topics that do.

A request's `status` is the first of these that applies now:
1. `open`: the title may be opened.
2. `beyond_band`: the band rules it out.
3. `declined`: a guardian who holds it up has declined it.
4. `waiting`.

`was_opened` becomes true with the first shared reading of the title since the request, even in a band
that hides times. It stays so until the request ends or is withdrawn, whatever its status, and even if
the history drops that reading. It's shown as false while the band lacks `titles`, and private reading
never counts, so a guardian may take back an approval that's in use.

## Running the service

The server listens on `HOST` and `PORT` (127.0.0.1:8080). It keeps its data in memory, and saves each
change in the folder `DATA` (data/).

### Changing the bands

No band may be stricter than a younger one. A change applies at once, with no notice. It can bring back
a control or a view, but never reading or times that were hidden. Lowering `handover_age` hands over
the accounts whose readers have reached it, and raising it again takes none back.

Take care when you move readers out of a band without `titles`. If their new band has `titles` and
lacks `all_reading`, their private time comes on until they turn it off. If it has `all_reading`, their
guardians see the next title that they open, with no warning, unless private time was already on.

### Replacing the operator

Restart with an `OPERATOR_NAME` that no login has had, and the new operator's `OPERATOR_PASSWORD`.
Before anything is served, every other operator becomes an ordinary member for good, and keeps their
login and their part in any account. Then check that the new operator can save a topic. If the name is
unset or an ordinary member's, or the login can't be added, as with too short a password, the server
still starts and nobody's role changes. `OPERATOR_PASSWORD` is only used to add the login, so change a
password with `PUT /me/password`.

### Memory

Memory is limited by `STET_MEMORY`, or else by the container or the machine, and is full at 75% of
that. At `128M`, that's about 350,000 shared readings in all. When the log warns that half is used,
restart with more, as in `STET_MEMORY=2G`.

Once it's full, a write that adds data may get 507, and that includes opening a title. Turning private
time on or off still works, and so does refusing someone whom the other guardian is inviting. Those use
a reserve that ends at about 77%, and then they may get 507 too. Logins, the operator's edits and
removals with an `idempotency-key` share the reserve.

### Data from earlier releases

The server upgrades older data as it starts, and earlier releases may refuse it from then on.
- An account that was handed over stays so, even if today's rule wouldn't have handed it over. Its
  reader can delete their login and open a new account.
- If there are several operators, all keep the role until `OPERATOR_NAME` names one of them or a new one.
- An old token may still end on day 30, and a name that was deleted before names were kept is still free.
- A login under an email address still works, but can't be invited, so its owner has to join again.
- An old change of bands turns on nobody's private time, and a refusal whose end wasn't recorded hides
  nothing from the relative.
- For requests from before there was `was_opened`, the first start looks for the openings before it
  serves. One counts if the shared history still has it, with a later time than the request's.

## What's proved, and what's only tested

`stet prove --thorough` checks the proofs, and `stet test --thorough --scripts` runs the tests.
slow/full_history.stet is run by hand, as its first lines say.

**What may be opened.** It's proved that a title is open exactly if the band and every guardian's
choices allow it, that the shelf lists only open titles, and that no route saves a reading of a closed
one or lets one guardian change the other's choices. It's only tested that every open title is on the
shelf.

**Growing up.** It's proved that, with the bands as they are, growing older never closes a title, and
whatever a birthday ends is in the list of transitions beforehand. It's also proved that no route undoes
a handover, and that every GET under the account then gives 404 to all but the reader. It's only tested
that the routes send that list, and that no reply shows a handover that bands being saved then prevent.

**Private reading and bookmarks.** It's proved that no route shares private reading, and that no reply
to anyone else's GET depends on a reader's own list of readings, private time or bookmarks. It's also
proved that a change of bands keeps reading private unless the new band has `all_reading`, and that only
the reader moves or removes a bookmark. It's only tested that replies to writes give nothing away, and
that a reader's own lists are complete. Nothing checks what a reply's timing gives away.

**Strangers and relatives.** It's proved that a stranger gets 404 from every GET under an account, and
that of those a relative gets only the history, only while invited and not refused, and only from the
start of their invitation. It's only tested that all that was read during a refusal stays hidden after
it ends, and that whoever is invited can be refused.

**Requests.** It's proved that requests never change what may be opened, that the reader gets no
`held_by`, and that only a later, shared reading of the title makes `was_opened` true. It's only tested
that the replies have the right `status` and `held_by`, and that nothing else tells the reader which
household said no.

**Where the proofs stop.** They cover calls that don't panic, and trust sign-in, the library's store
and a clock that doesn't go back. They go by what's stored, and by the function that makes each GET's
reply. So it's only tested that a write stores what it was sent, that a handler sends that reply, and
that the routes look up the reader's band for today. Paging, logins, replacing the operator, starting on
old data, and surviving crashes, disk faults and full memory are only tested too. The quotas of
approvals, relatives and requests, the limit of two guardians, and that only the operator edits the
catalog and bands are checked on every change.

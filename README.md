# Reading accounts that grow

An HTTP service for a children's reading app. The operator sets age bands, a guardian from each
household sets limits, and the service tells the child's app what may be opened. Controls and views
of the reading history end birthday by birthday, with notice, until the account is the reader's
alone. NOTES.md has the rules.

## Running it

    stet build
    OPERATOR_NAME=operator OPERATOR_PASSWORD='a long password' tmp/main

It listens on `HOST` and `PORT` (127.0.0.1:8080), keeps its data in memory, and saves each change in
the folder `DATA` (data/). In another shell:

```sh
call() { curl -s -X "$2" "127.0.0.1:8080$3" -H "Authorization: Bearer $1" ${4:+--json "$4"}; }
field() { sed "s/.*\"$1\":\"\([^\"]*\)\".*/\1/"; }
enter() { curl -s "127.0.0.1:8080/$1" -d "name=$2&password=a+long+password" | field token; }
operator=$(enter login operator) kit=$(enter join kit) ann=$(enter join ann)

call $operator PUT /topics/ghosts '{"name":"Ghosts"}'
call $operator PUT /titles/castle '{"name":"The Haunted Castle","level":3,"topics":["ghosts"]}'

# Kit's app opens the account, and invites the first guardian.
account=/readers/$(call $kit POST /readers '{"name":"Kit","born":"2020-06-15"}' | field id)
call $kit PUT $account/invitation '{"member":"ann"}'
call $ann POST $account/guardians

call $ann PUT $account/limits '{"blocked_topics":["ghosts"]}'
call $kit GET $account/shelf/castle    # {"may_open":false,"refusal":"guardian_topic"}
call $kit PUT $account/requests/castle '{"note":"For book club"}'
call $ann GET /inbox                   # the requests that wait for her
call $ann PUT $account/approvals/castle
call $kit POST $account/readings '{"title":"castle"}'
call $ann GET $account/history
call $ann GET $account/transitions     # what ends on each birthday to come
```

**Memory** is limited by `STET_MEMORY`, or else by the container or the machine, and is full at 75% of
that. At `128M`, that's about 350,000 shared openings in all. To raise the limit, restart with more, as
in `STET_MEMORY=2G`, and do so when the log warns that half is used. Once it's full, a write that adds
data may get 507, and that includes opening a title. Turning private time on or off still works, and so
does refusing someone for whom the other guardian has a running invitation. Those use a reserve that
ends at about 77%, and that logins and the operator's edits share. From 70%, a new `idempotency-key` on
private time or a refusal isn't remembered, so a repeat of that request is done again.

**To replace the operator,** restart with an `OPERATOR_NAME` that no login has had, and the new
operator's `OPERATOR_PASSWORD`. Before anything is served, every other operator becomes an ordinary
member for good, and keeps their login and their part in any account. Then check that the new operator
can save a topic. If the name is unset or an ordinary member's, or the login can't be added, as with too
short a password, the server still starts and nobody's role changes. `OPERATOR_PASSWORD` is only used to
add the login, so change a password with `PUT /me/password`.

## Routes

Bodies are JSON, and an error is `{"error": code, "message": …}`. A list of `items` takes `limit`,
and `from`, which is the `next` of the page before. A write may have an `idempotency-key` header.

| Route | Who | What |
|-|-|-|
| `POST /join`, `POST /login` | anyone | `{name, password}`. Replies with `id` and a bearer `token`. A new name can't be an email address |
| `POST /logout` | member | |
| `PUT /me/password` | member | `{old_password, new_password}`. Replies with a new `token` |
| `DELETE /me` | member | `{password}`. Deletes the login and its data, but not its name. The operator gets 409 `is_operator` |
| `PUT /topics/:topic` | operator | `{name}` |
| `PUT /titles/:title` | operator | `{name, level, topics}` |
| `PUT /bands` | operator | `{bands, handover_age}` (below) |
| `GET /topics`, `/titles`, `/bands` | member | |
| `POST /readers` | member | `{name, born}`. Opens the caller's own account, whose id is their login's |
| `GET /readers` | member | The accounts of which the caller is a guardian or a relative |
| `GET /invitations` | member | The accounts that have invited the caller to be a guardian |
| `GET /inbox` | member | The `waiting` requests that the caller holds up, oldest first, each with `held_by`, `was_opened`, `reader` and `reader_name` |

These are under `/readers/:id`. The family is the reader and the guardians. Anyone with no part in
the account gets 404, and so does the operator.

| Route | Who | What |
|-|-|-|
| `GET` | family | The band, the guardians and the next transition |
| `GET /transitions` | family | Each birthday to come, with its `controls_ending` and `views_ending` |
| `GET /shelf`, `/shelf/:title` | family | What may be opened, or why one title may not. A guardian also gets that title's `held_by` |
| `PUT /requests/:title` | reader | An optional `{note}` of up to 400 bytes. Asks for a closed title, or gets 409 `already_open` or `beyond_band`. Asking again changes nothing |
| `DELETE /requests/:title` | reader | Withdraws a request, or gets 409 `declined` |
| `PUT /requests/:title/decline` | guardian | Says no, or gets 409 `not_holding`. To say yes, approve the title |
| `GET /requests` | family | `{title, name, note, at, status}`, oldest first. A guardian also gets `held_by` and `was_opened` |
| `PUT`, `DELETE /invitation` | guardian, or a reader with none | `{member}`, a login's name. The invitee declines by `DELETE` |
| `POST /guardians` | invitee | Accepts |
| `DELETE /guardians/me` | guardian | Steps down |
| `PUT /limits` | guardian | `{max_level, blocked_topics}`. Replaces the caller's own, and each is optional |
| `PUT`, `DELETE /approvals/:title` | guardian | Lets a title past the caller's own limits |
| `PUT /exceptions` | guardian | `{titles, topics, max_level}`. Replaces those that the caller accepts. Each holds while both do |
| `GET /choices` | guardian | Both guardians' limits, approvals and exceptions, without those whose control the band lacks today |
| `PUT /relatives/:name` | guardian | `{days}`. Invites a member to read along |
| `PUT /relatives/:name/refusal` | guardian | Overrides the other guardian's invitation, even if the caller's list is full |
| `DELETE /relatives/:name` | guardian | Takes back the caller's invitation or refusal. After a refusal, the relative sees only what's read from then on |
| `GET /relatives` | family | |
| `GET /history` | family, relative | The newest 200,000 readings that were shared, newest first. A later page gets 409 `history_changed` if the caller's view now starts elsewhere, as when the earlier of two invitations ends |
| `POST`, `GET /readings` | reader | `{title}`. Opens a title, or gets 403. Lists their newest 200,000 readings, private or not |
| `PUT`, `GET /private-time` | reader | `{is_on}` |
| `PUT`, `DELETE /bookmarks/:title`, `GET /bookmarks` | reader | `{page}` |

## Logins

A token ends 90 days after its last use, or 3,650 days after its login. Logging out ends it at once, and
a new password or deleting the login ends all of that member's. A member has up to 20, and one more ends
the one that was used least recently. A use is saved within about a minute, so after a crash in that
time the 90 days count from the use before. A token from an earlier release may still end on day 30.

Names that differ only in case are the same name. Names that only look alike, such as `ann` and `аnn`
with a Cyrillic а, are different members, so get a name from its owner before you invite it.

A deleted login's name is kept for good, as it was typed, under a new id from which the time of the
deletion can be read. Its password, its old id and its reading account aren't kept with it. Joining
under that name gets the same 409 `taken` as for one in use, even for its former owner, and inviting it
gets 404 `no_member`. `OPERATOR_NAME` can't take it either. Earlier releases kept no names, so those
that were deleted under them are still free.

## Requests

A guardian *holds a title up* while their own limits close it, given today's controls, their own
approval and the exceptions that all guardians accept. `held_by` lists them as
`{member, level, topics, has_declined}`, where `level` says whether their level limit closes it, and
`topics` has their blocked topics that do. The reader never gets it.

A request's `status` is the first of these that applies now:
1. `open`: the title may be opened.
2. `beyond_band`: the band rules it out.
3. `declined`: a guardian who holds it up has declined it.
4. `waiting`.

A guardian also gets `was_opened`, which is true once the reader has opened the title since making
the request, whatever its status becomes. Like the history, it leaves out private reading, and shows
nothing while the band lacks the view `titles`. On data from before there was `was_opened`, the first
start looks up the earlier openings before it serves. Earlier releases then refuse that data.

A reader may have 50 requests. Each ends 30 days after it was made or last got a new decline. In a
band without `approvals`, and after the handover, none is listed, and asking, declining or withdrawing
gets 403 `control_ended`.

## Age bands

A band has a `name`, a `from_age`, the operator's own optional `max_level` and `blocked_topics`, and
the `controls` and `views` that guardians have. No band may be stricter than a younger one. The views
are `titles`, `times` and `all_reading`. Without `all_reading` the reader may turn on private time,
and without `titles` all reading is private. These apply until the operator sets others:

| From age | Highest level | Controls | Views |
|-|-|-|-|
| 0 | 3 | `level`, `topics`, `approvals`, `read_along` | `titles`, `times`, `all_reading` |
| 6 | 7 | the same | the same |
| 10 | 9 | the same | `titles`, `times` |
| 13 | any | `topics`, `approvals` | `titles` |
| 16 | any | none | none |
| 18 | handover | | |

Lowering `handover_age` at once hands over the accounts whose readers have reached it, and raising it
again takes none back. Bands that were replaced before an account was opened have no bearing on it.

If a change of bands moves a reader from a band without `titles` to one that has `titles` and lacks
`all_reading`, their private time is on from then until they turn it off. Guardians aren't told.

**Operators, take care with `all_reading`.** A band that has it has no private time to turn on. If you
move readers into it from a band without `titles`, their guardians see the next title that they open,
with no warning to the reader, unless their private time was already on.

## What's proved, and what's tested

The numbers are those of the rules in NOTES.md. "No route" covers routes that are added later.

The proofs go by what's stored. It's only tested that a write stores what it was sent, and leaves the
caller's other settings alone. That includes setting a limit, refusing a relative, inviting one for a
number of days, turning private time on or off and saving a bookmark.

**What may be opened (1, 2, 9, 11).** It's proved that:
- A title is open exactly if it fits the reader's band and no guardian's limit closes it. A limit
  doesn't count if its control has ended, its guardian approved the title, or all the guardians
  accepted an exception. Adding a second guardian never opens what the first one's choices close.
- No route saves a reading unless its title is open at that moment. The shelf lists only open titles,
  and the verdict on one title says whether it's open. A request that repeats an `idempotency-key`
  saves nothing, and gets the first reply even if the title has closed since.
- The function that saves a reading accepts any title that's open to the reader, whatever is in their
  history. No route takes a history past 200,000 readings. Until the account is closed, a reading is
  dropped only as the 200,000th after it is added to that same history.
- No route lets one guardian change the other's choices, or lets a child close an account that has a
  guardian. After the handover, a guardian can't change their own choices either, except by leaving.
- Guardians are shown only limits whose control they have today. A choice whose control has ended
  makes no difference to what may be opened.

It's only tested that guardians are shown every choice that still counts, that limits can be sent back
as shown, that an open title is on the shelf, and that a reading that's accepted is then saved and
answered with 201. slow/full_history.stet fills real histories, and is run by hand.

**Requests (13, 14, 15).** It's proved that:
- The reader gets no `held_by`, in a verdict or in their list. The functions that decide a title's
  refusal and a request's status give the same answers if two guardians swap their choices and declines.
- The functions that decide who holds a title up, and a request's status, do as "Requests" says above.
- A waiting request is held up by some guardian, and its title is open once all of those have approved
  it. The requests that are gathered for an inbox are exactly the waiting ones that its owner holds up,
  and no page of it has a child whom they don't guard now.
- What may be opened doesn't depend on the stored requests. No route that changes a request also
  changes the bands, a title, an account or a guardian's choices, unless its caller is leaving.
- No route lets anyone but the reader make or remove a request. A guardian can't reword one, or add or
  remove the other's decline. A decline restarts the 30 days only if it's new, and stays until its
  guardian leaves or the request is gone.

It's only tested that a `declined` request can't be withdrawn, and that asking, declining and
withdrawing are otherwise refused when they should be. It's also only tested that each reply has the
right `status` and `held_by`, that the rest of the reader's replies are the same after a swap, and that
the pages are in order and skip nothing.

**Whether a title was opened (16, 17).** A shared reading puts a mark on the stored request for its
title. It's proved that:
- In both lists, a guardian's `was_opened` is true exactly if the request is marked as opened and the
  band shows titles today. The reader's list doesn't have it.
- A new request is unmarked. Nothing marks one but a shared reading of that title by that reader,
  which is being saved then or, at the upgrade, has a later time than the request.
- No route saves a shared reading and leaves the request for its title unmarked, or takes the mark
  from a request that still lasts.
- No route that saves a reading makes or removes a request, or changes anything in one but its mark.
  Nor does it change the bands, a title, an account or a guardian's choices, which decide a status.

It's only tested that an opening outside a private period is shared, and that the upgrade finds every
earlier opening and happens once.

**Private reading and bookmarks (3, 5, 19).** It's proved that:
- No route adds to the shared history anything but a copy of the reading that it's saving, outside
  private time, in a band that shows it.
- Whichever route changes the bands, reading that was private stays so unless the reader's new band has
  `all_reading`. Private time comes on for just the readers that "Age bands" says, and goes off for none.
- A reader's change to private reading, private time or a bookmark changes no table that others see,
  unless they're closing their account.
- No reply to a GET, and no refusal of one, depends on anyone's full history, private time or
  bookmarks, except when a reader asks for their own. Then it lists nobody else's titles, and shows
  nobody else's private time.
- The history shows a time only if the band showed times then and does now.
- No route lets anyone but the reader move or remove a bookmark, and a reader of any age is never
  refused the list of their own.

It's only tested that the replies to writes give none of that away, that nothing else in a reply
gives away a hidden time, and that a reader's own lists are complete. Nothing checks how long a reply
takes. Even if a shared title's time is hidden, someone who keeps asking for the history can see
roughly when it's added, and `was_opened` says that it came after the request.

**Strangers and relatives (7, 10).** It's proved that:
- A relative is let in exactly while the band has `read_along`, some guardian's invitation is running
  and no guardian has refused them. No route dates an invitation back, or more than 366 days ahead.
- Of the GETs under an account, a relative gets only the history, and in it only the reading since
  their invitation began. Anyone with no part in the account gets 404 from all of them, as if it
  didn't exist. It's in their lists only as an invitation to be its guardian.
- Whenever a refusal ends, a point in the shared history is recorded, and the relative gets no reading
  from before it. Only the end of a later refusal moves that point, and only closing the account
  removes it.

It's only tested that this point comes after all that was read during the refusal. It's also only
tested that a relative gets all the later reading and can't count the earlier, that the pages of a
history repeat and skip nothing, that whoever joins can be invited, that whoever is invited can be
refused, that an invitation or a refusal can be taken back, and that writes tell a stranger nothing.

**Growing up (4, 6, 8, 12).** It's proved that:
- A new account is handed over exactly when its reader reaches the handover age in force, whatever
  bands came before. After a change of bands, it's handed over exactly if it already was, or when the
  reader reaches the new age. Upgrading the saved bands changes no older account's handover.
- No route takes back an account that's handed over. From then on, every GET under it gives 404 to
  all but the reader.
- Growing older never closes a title by itself.
- With the bands as they are, no control or view ends before the next transition, and those that end
  on that day are just the ones that it lists. Each control or view that will end, and the handover,
  is in the list of transitions for that day or an earlier one.

It's only tested that no reply shows a handover that bands being saved then prevent, that the routes
send those transitions, and that accounts keep their standing when the server starts on data that the
first release wrote.

**Logins (18, 20).** It's only tested that a start leaves one operator and never gives the role back,
that a deleted name stays taken, and when a token ends. The compiler checks that only src/operator.stet
sets a role, and that only src/routes/logins.stet removes a login.

**Where the proofs stop.** They take on trust sign-in, the library's store, and a clock that doesn't
go back. If it's set back past a handover birthday, the guardians are let in again until that day
comes round.

Which band fits a birth date on a given day is proved, but it's only tested that the routes look up
that band for the reader today.

The proofs cover calls that don't panic. Those about a GET are about the function that makes its reply,
and it's only tested that the handler passes it the request and sends what it returns. A test fails if
there's a GET that src/privacy.stet doesn't list, other than `/bands` and `/healthz`.

That acknowledged changes survive crashes and disk faults is only tested, and so is what works when
memory is full. The quotas, the limit of two guardians, and that only the operator edits the catalog and
bands are checked on every change.

# Reviews

The owner has since decided all fifteen points below. Points 1 and 7 to 10 were fixed, apart from
look-alike names and the invitation that never runs out. NOTES.md lists the rest as settled.

## 2027-01-07, at 2bf2433

**No bug found.**

### What was tried
On the built server:
- 18,000 random steps by two readers, four adults and the operator, with kills and changes of bands.
  After each, the shelf, both histories, the requests, the inboxes and `was_opened` were read in
  pages, and agreed with a separate model. Strangers and relatives got no more than they should.
- 100,000 titles, full quotas of approvals and requests, and a history of 200,000 readings, all written
  by the previous release and then upgraded. No page that was timed took over 50 ms. That reader was
  then handed over, kept their bookmark, and deleted their login just before a kill.
- A guardian of 1,100 readers, with 17,400 requests, deleting their login.
- Five kills during writes, one idempotency key sent 32 times, and declines racing withdrawals.
- Odd names, birth dates, bodies and cursors, and README.md's example.
- A data folder that's linked, in use, opened by the previous release, or cut short. A journal that's
  cut in half is refused after a clean stop. After a kill, the library takes the cut for a torn write,
  logs that, and starts with what's left.

On a simulated clock: midnight of the 10th, 13th, 16th and 18th birthdays, and a request's last minute.

### For the owner to decide
README.md or NOTES.md names each of these, but none is listed as settled, and each could hurt someone.
All were seen.

1. **A change of bands can end a reader's privacy without telling them.** Kit is 16, so all reading is
   private. The operator gives that age the view `titles`. The next title that Kit opens is in Ann's
   history, with no warning first. Should a view that comes back wait for notice?
2. **A clock that's set back undoes a handover.** Just after midnight on Kit's 18th birthday, Ann gets
   404. With the clock set back five minutes, she gets 200, and Kit is shown as not handed over. The
   clock is settled as trusted, but rules 4 and 12 make no exception. Should a handover be saved?
3. **An approval outlasts a correction of the catalog.** Ann blocks `war`, and approves a level 6 title
   with no topics. The operator corrects it to level 9 and `war`. Kit still opens it, and Ann isn't told.
4. **An exception that was only proposed takes effect when the other guardian leaves.** Ann's highest
   level is 5. She accepts an exception up to level 9, and Bo doesn't, so a level 6 title is closed. Bo
   steps down, and it's open at once, though they never both accepted.
5. **The log shows when a reader read in private.** It has a line with Kit's id and the time for setting
   private time, and one for each opening, with no title. That matters if a guardian can read the log.
6. **`was_opened` is false for an approval that was used in private,** so a guardian may take back a
   book that's being read. This is NOTES.md's first open question. Its answer there follows SPEC.md.

## 2027-01-07, at fd3426c

**No bug found.** This review looked where the one above didn't.

### What was tried
On the built server:
- Twelve upgrades from the first release, most by way of later ones, with 25,000 random steps and some
  kills. Every account, shelf, history, bookmark and list of relatives read the same after each.
- 6,000 openings from eight connections, while private time and a refusal each went on and off 200
  times and the relative kept reading. Nothing private or refused was shown, and the order held.
- A new password racing logins with the old one, and accepting an invitation while the guardian or the
  child deletes their login.
- A guardian with 3,000 refusals and 2,000 approvals stepping down, and one of 1,200 readers, with long
  limits and exceptions for each, deleting their login. No reply that was timed took over 0.5 s.
- Memory that's full, and a restart then. A plan of 150 bands. A new operator's name or password.
- Idempotency keys on logins and across members, the cursors that a refused relative gets, look-alike
  names, and empty, repeated or mistyped fields in a guardian's limits.

On a simulated clock: a reader born on February 29 turning 16 and 18, and a 366-day invitation running
out and being sent again.

### For the owner to decide
All were seen, and the numbers go on from the list above. No document mentions these four:

7. **When memory is full, a guardian can't refuse a relative.** With `STET_MEMORY` at 128 MiB, four
   strangers' logins filled it in three minutes by opening titles. Ann's refusal of Gran, whom Bo had
   invited, then got 507, and Gran still got the history. Kit got 507 for turning on private time, and
   for opening a title on the shelf. That's how the library holds off writes, so it isn't counted as a
   bug, but rules 10 and 11 make no exception. Should a refusal and private time work even then?
8. **An operator can't be removed.** After a start with a new `OPERATOR_NAME`, the old operator still
   set `handover_age` to 1, which ended Ann's access for good. A new `OPERATOR_PASSWORD` is ignored,
   and the old one still works.
9. **An invitation goes to whoever has the name.** Gran deletes her login, a stranger joins as `gran`,
   and Ann's next invitation lets the stranger in. `ann` and `аnn`, with a Cyrillic а, can both join. An
   invitation to be a guardian, who can't be removed, was still accepted after two years.
10. **A token ends 30 days after its login,** even if it's used daily. So a small child's app has to
    keep the password, or someone has to remember it, since there's no reset.

README.md or NOTES.md names these, but not as settled:

11. **A child can wipe the history that guardians see.** Pip is 8, and has no private time. Pip opens
    `castle`, and then a script opens `bears` 200,000 times, in 50 s. Ann's history has no `castle`.
12. **A refusal ends when its guardian leaves.** Ann refuses an uncle whom Bo invited. She steps down,
    and he reads along at once. Bo then makes him a guardian, and he sees what was read while he was
    refused. Rule 10 covers only relatives.
13. **A request that's made in private time is shown to both guardians,** with its note. A child who
    has turned it on may not expect that.
14. **A refusal that ended under the first release hides nothing.** After the upgrade, Gran sees what
    was read while Ann refused her.
15. **A child can take `was_opened` away.** Ann approves Kit's request, and Kit opens the title and
    withdraws the request. Ann's list is empty, though the opening is still in the history.

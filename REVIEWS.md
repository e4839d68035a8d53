# Reviews

## 2027-01-07, at 2bf2433

**No bug found.**

### What was tried
On the built server:
- 18,000 random steps by two readers, four adults and the operator, with kills and changes of bands.
  After each, the shelf, both histories, the requests, the inboxes and `was_opened` were read in
  pages, and agreed with a separate model. Strangers and relatives got no more than they should.
- 100,000 titles, full quotas of approvals and requests, and a history of 200,000 readings, all written
  by the previous release and then upgraded. No page that was timed took over 50 ms. That reader was
  then handed over, kept their bookmark, and deleted their login just before a kill.
- A guardian of 1,100 readers, with 17,400 requests, deleting their login.
- Five kills during writes, one idempotency key sent 32 times, and declines racing withdrawals.
- Odd names, birth dates, bodies and cursors, and README.md's example.
- A data folder that's linked, in use, opened by the previous release, or cut short. A journal that's
  cut in half is refused after a clean stop. After a kill, the library takes the cut for a torn write,
  logs that, and starts with what's left.

On a simulated clock: midnight of the 10th, 13th, 16th and 18th birthdays, and a request's last minute.

### For the owner to decide
README.md or NOTES.md names each of these, but none is listed as settled, and each could hurt someone.
All were seen.

1. **A change of bands can end a reader's privacy without telling them.** Kit is 16, so all reading is
   private. The operator gives that age the view `titles`. The next title that Kit opens is in Ann's
   history, with no warning first. Should a view that comes back wait for notice?
2. **A clock that's set back undoes a handover.** Just after midnight on Kit's 18th birthday, Ann gets
   404. With the clock set back five minutes, she gets 200, and Kit is shown as not handed over. The
   clock is settled as trusted, but rules 4 and 12 make no exception. Should a handover be saved?
3. **An approval outlasts a correction of the catalog.** Ann blocks `war`, and approves a level 6 title
   with no topics. The operator corrects it to level 9 and `war`. Kit still opens it, and Ann isn't told.
4. **An exception that was only proposed takes effect when the other guardian leaves.** Ann's highest
   level is 5. She accepts an exception up to level 9, and Bo doesn't, so a level 6 title is closed. Bo
   steps down, and it's open at once, though they never both accepted.
5. **The log shows when a reader read in private.** It has a line with Kit's id and the time for setting
   private time, and one for each opening, with no title. That matters if a guardian can read the log.
6. **`was_opened` is false for an approval that was used in private,** so a guardian may take back a
   book that's being read. This is NOTES.md's first open question. Its answer there follows SPEC.md.

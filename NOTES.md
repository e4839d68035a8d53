# Notes

## Rules that must always hold

### What may be opened
1. My child can't open a title that their age band rules out.
2. A limit that I set holds, whatever the other household chooses, unless I approved the title
   myself or we both accepted an exception.
3. Every limit that I'm shown is one whose control I have today, and I can send my limits back as
   shown.
4. If my shelf says that I may open a title, I can open it, however much I've read, unless the
   server's memory is full.

### Growing up
5. Growing older never takes a title away from me, and whatever ends on a birthday is listed before.
6. My account is handed over exactly when, at some moment since it was opened, I had reached the
   handover age in force at that moment, so two readers with one birth date may differ. From then on,
   no guardian or relative can see or control it, whatever bands are saved later. Once any reply has
   shown it as handed over, no later reply shows otherwise.

### Private reading and bookmarks
7. What I read while it was private is never shown to a guardian or a relative, then or later. If my
   reading is private, a change of bands that still allows me private time leaves it private.
8. Nobody but me moves or removes my bookmarks, and they're all still there after the handover.

### Strangers and relatives
9. A stranger sees nothing of my child's account, and a relative sees it only while invited.
10. A relative is never shown what was read while I refused them, and I can always refuse someone
    whom the other household is inviting. But a refusal may get 507 once the server's memory is full
    and its reserve is gone too.

### Requests
11. My child's replies never say which household holds a title up or declined it. They'd be the same
    if we had swapped our choices and answers.
12. A waiting request is in some guardian's inbox, and the title opens once all who have it there
    approve.
13. Asking, declining and withdrawing never change what may be opened.
14. `was_opened` is never true unless my child opened that title after making that request.
15. Opening a title never changes a request's status, its place in a list, or when it ends.

### Logins
16. An operator who has been replaced can never change the bands or the catalog again.
17. Once I've deleted my login, an invitation to my name never reaches anyone else.

## Other rules

### The clock
- A birthday begins at midnight UTC, and someone born on February 29 has theirs on March 1 in other
  years. The server's clock is trusted, by rule 6 too, so setting it back undoes a handover until that
  birthday comes round again.
- A change of bands counts from when it's made. If midnight passes while it's being saved, reads of
  any account wait for it, and get 504 if that takes 30 s. If the disk fails and leaves it unknown
  whether the change was saved, they do so until the disk works again.
- In rule 6, a reply isn't "later" if its request began first, or repeats one that did. So a guardian's
  write from just before midnight can be acknowledged after a read has shown the handover.

### Guardians
- Nobody vouches for a birth date or a guardian. The child's app gives the date and invites the first
  guardian, who sees the date before accepting. It can't be changed afterward.
- An invitation to be a guardian never runs out.
- Neither guardian can remove the other, and nor can the operator, so a dispute over custody has no
  answer here.
- A guardian who leaves takes along their limits, invitations, refusals and declines. One with very
  many readers who deletes their login leaves those accounts over a moment or two. Until then their
  limits and declines hold, though `held_by` and the inboxes don't show them.

### Limits, approvals and exceptions
- A child with no guardian has only their band's limits.
- A lone guardian's exceptions hold by themselves, so one that was only proposed takes effect when the
  other guardian leaves. They stop when a second joins, until that one accepts them too.
- Nothing is ever removed from the catalog, and limits can name only the topics that are in it.
- Approvals and exceptions for a title stay if the operator changes its level or topics, and guardians
  aren't told.
- A choice whose control has ended is kept until its guardian replaces it, as they do by sending back
  the limits or exceptions that they're shown. Exceptions and approvals can't be changed in a band
  without `approvals`. If the control comes back, what was kept holds and is shown again.

### Reading, private time and bookmarks
- A reading is the moment that a title is opened, by the server's clock, so an app can't upload
  reading that was done offline.
- The reader's own list and the shared history each keep their own newest 200,000 readings, so a child
  can push readings out of the guardians' history. A private reading never drops a shared one, so the
  shared history may hold one that the reader's list has dropped. The pages of either repeat nothing,
  and skip nothing that's still kept. If all that was left has been dropped, the next page is empty.
- When a view ends, it ends for the older reading too. Until then, a guardian also sees the shared
  reading from before they joined.
- A hidden time doesn't delay the title, so someone who keeps asking for the history can tell when each
  shared title was opened.
- Private time stays on until the reader turns it off, even if their band stops allowing it.
  Guardians aren't told that it's on. They can work out that a change of bands turned it on, but not
  whether it still is.
- The server's log shows when each reader opened a title, even in private, moved a bookmark or set
  private time. It doesn't name the title.
- A reader has one bookmark in each title, and keeps it even if the title is closed to them.

### Relatives and refusals
- A relative needn't accept. They see the reader's name and the shared reading, for up to 366 days at
  a time. If both guardians invite them, either invitation is enough.
- A relative's view starts when the earliest of their running invitations began, or when the last
  refusal of them ended, whichever is later. Renewing an invitation doesn't move it. They aren't told
  how much was read before.
- A refusal ends when its guardian takes it back, replaces it with an invitation, steps down or deletes
  their login, and the other guardian's invitation then works at once. It also ends, with no notice,
  when the refused login is deleted, so that person can join under another name and be invited afresh.
  One that has ended isn't listed, and counts toward no quota.
- A guardian can't be invited or refused as a relative. An invitation or a refusal from before they
  became one stays listed until it's taken back, and counts again if they step down. While they're a
  guardian they see what was read during a refusal, since rule 10 covers only relatives.
- In a band without `read_along`, no invitation lets anyone in, and refusing gets 403 `control_ended`.
  If the control comes back, an invitation that hasn't run out works again at once, until it's refused.

### Requests
- Both guardians see a request and its note, even if it's made in a private period.
- A request ends 30 days after it was made or last got a new decline, even if that decline no longer
  counts or its guardian has left. Its note stays in the stored data until the reader next makes a
  request or closes their account.
- A decline counts again if its guardian takes back an approval, and declining again then isn't a new
  decline. Withdrawing a request removes its declines, and leaves any opening in the history.
- In a band without `approvals`, and after the handover, requests are kept but not listed, and their
  time runs on. If the control comes back, they're listed again.
- Asking, declining and withdrawing refuse a bad body first, and then a stranger or a relative. Next
  comes 403 `control_ended`, in a band without `approvals` or after the handover, and last the wrong
  member of the family.
- A child may be able to work out who said no when a guardian leaves, or when they have only one. No
  reply names the household, which is all that rule 11 asks.
- `held_by` is in order of name, ignoring the case of A to Z.

### Logins
- Whoever has the reader's password is the reader, even a guardian. There's no reset for a lost
  password, since whoever could reset one could read what's private.
- A token ends 90 days after its last use, or 3,650 days after its login. A new password or deleting
  the login ends all of that member's. A member has up to 20, and one more ends the one that was used
  least recently. A use is saved within about a minute, so after a crash in that time the 90 days count
  from the use before.
- Names that differ only in case are the same name. Names that only look alike, such as `ann` and `аnn`
  with a Cyrillic а, are different members, so get a name from its owner before you invite it.
- A name with an @ after its first character counts as an email address, which nothing here confirms.
- A deleted login's name is kept for good, as it was typed, under a new id from which the time of the
  deletion can be read. Its password and its old id aren't kept with it. Joining under that name gets
  the same 409 `taken` as for one in use, even for its former owner, and inviting it gets 404
  `no_member`.
- A child can't delete their login while they have a guardian, and a guardian can't delete it.

### Quotas and repeated writes
- The quotas are 2,000 approvals and 100 relatives for a guardian of one reader, and 50 requests for a
  reader. A guardian with 2,000 approvals has to take one back to say yes to a request. A list in a
  guardian's limits or exceptions has up to 500 ids, and a body up to 64 KiB.
- Refusing someone for whom the other guardian has a running invitation may take a list of relatives
  past 100, and that refusal outlasts the invitation like any other. Any other request that would add
  a person to a list of 100 or more gets 409. Being past the quota stops nothing else.
- A page's `limit` is from 1 to 200, and is 50 if it's left out.
- For a day, a write that repeats an `idempotency-key` saves nothing and gets the first reply, even a
  201 for a title that has closed since. So an app has to use a new key each time that a title is
  opened. A member who has used 100,000 keys in a day gets 429 for a new one.
- From 70% of memory, a new key on private time or a refusal isn't remembered, so a repeat of that
  write is done again.

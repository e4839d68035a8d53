# Notes

## Rules that must always hold
1. My child can't open a title that their age band rules out.
2. A limit that I set holds, whatever the other household chooses, unless I approved the title
   myself or we both accepted an exception.
3. What I read while it was private is never shown to a guardian or a relative, then or later.
4. Once my account is handed over, no guardian or relative can see or control it, ever again,
   whatever bands are saved later.
5. Nobody but me moves or removes my bookmarks, and they're all still there after the handover.
6. Growing older never takes a title away from me, and whatever ends on a birthday is listed before.
7. A stranger sees nothing of my child's account, and a relative sees it only while invited.
8. My child's account is handed over exactly when, at some moment since it was opened, they had
   reached the handover age in force at that moment. So two readers with one birth date may differ.
9. Every limit that I'm shown is one whose control I have today, and I can send my limits back as
   shown.
10. A relative is never shown what was read while I refused them, and I can always refuse someone
    whom the other household is inviting. But a refusal may get 507 once the server's memory is full
    and its reserve is gone too.
11. If my shelf says that I may open a title, I can open it, however much I've read, unless the
    server's memory is full.
12. Once any reply has shown my account as handed over, no later reply shows otherwise.
13. My child's replies never say which household holds a title up or declined it. They'd be the same
    if we had swapped our choices and answers.
14. A waiting request is in some guardian's inbox, and the title opens once all who have it there
    approve.
15. Asking, declining and withdrawing never change what may be opened.
16. `was_opened` is never true unless my child opened that title after making that request.
17. Opening a title never changes a request's status, its place in a list, or when it ends.
18. An operator who has been replaced can never change the bands or the catalog again.
19. If my reading is private, a change of bands that still allows me private time leaves it private.
20. Once I've deleted my login, an invitation to my name never reaches anyone else.

## Other rules
The owner has settled these, which SPEC.md leaves open:
- **A band is a ceiling.** Guardians can't lift its limits, even if both agree.
- **A period is private** if the reader's band gives guardians no view of reading, or the reader has
  turned on private time, which a band may allow.
- **There are at most two guardians,** one for each household. Neither can remove the other, and the
  operator can't remove one, so a dispute over custody has no answer here.
- **Nobody vouches for a birth date or a guardian.** The child's app gives the date and invites the
  first guardian, who sees the date before accepting. It can't be changed afterward.
- **Whoever has the reader's password is the reader,** even a guardian. The reader can change it,
  which signs every other device out. There's no reset for a lost password, since whoever could reset
  one could read what's private.
- **A birthday begins at midnight UTC,** by the server's clock, which is trusted. Someone born on
  February 29 has theirs on March 1 in other years.
- **A refusal doesn't outlast the refused login.** Someone who deletes their login and joins again,
  which takes another name, can be invited afresh, and whoever refused them isn't told.
- **A repeated request gets its first reply.** For a day, a request with the same `idempotency-key`
  gets the first 201, even if a guardian has closed the title since. So an app has to use a new key
  each time that a title is opened.
- **A hidden time doesn't delay the title,** so a guardian who keeps asking for the history can tell
  when each shared title was opened.
- **Nobody joins under an email address,** since nothing here confirms one. A new name can't have an @
  after its first character. An older login with such a name still works, but can't be invited, so its
  owner has to join under another.
- **A reply isn't "later" if its request began first,** in rule 12. A guardian's write that's made just
  before midnight can be acknowledged after a read has shown the handover, and a repeated request gets
  its first reply.
- **A guardian can't refuse someone in a band without `read_along`.** They get 403 `control_ended`,
  since no invitation lets anyone in then. If a change of bands brings the control back, an invitation
  that hasn't run out works again at once, until it's refused.
- **A child may be able to work out who said no** when a guardian leaves, or when they have only one.
  No reply names the household, which is all that rule 13 asks.
- **A clock that's set back undoes a handover** until that birthday comes round again. Rules 4 and 12
  trust the clock.
- **An approval outlasts a correction of the catalog.** Approvals and exceptions for a title stay if the
  operator changes its level or topics, and guardians aren't told.
- **A lone guardian's exceptions hold by themselves,** so one that was only proposed takes effect when
  the other guardian leaves. They stop when a second joins, until that one accepts them too.
- **The server's log shows when a reader read in private.** It shows when each reader opened a title,
  moved a bookmark or set private time. It doesn't name the title.
- **`was_opened` counts only a shared opening,** since rule 3 comes first. False means "not that you may
  know of", and a guardian may take back an approval that was used in private.
- **`was_opened` doesn't outlast the view of titles.** It's false for every request while the band has
  `approvals` and lacks `titles`, and comes back with the view.
- **A child can push readings out of the guardians' history,** by opening 200,000 more in the open.
- **A refusal ends when its guardian leaves.** The other guardian's invitation then works at once. If the
  refused person is made a guardian, they see what was read meanwhile, since rule 10 covers only relatives.
- **Both guardians see a request for a title, and its note,** even if it's made in a private period.
- **A refusal that ended under an earlier release hides nothing,** if that release kept no record of it.
- **A child can take `was_opened` away** by withdrawing the request. The opening stays in the history.
- **An invitation to be a guardian never runs out.**

The rest:
- A child with no guardian has only their band's limits.
- A change of bands applies at once, with no notice. It can bring back a control or a view, but never
  reading that was private, times that were hidden, or an account that was handed over.
- A change of bands counts from when it's made. If midnight passes while it's being saved, reads of
  any account wait for it, and get 504 if that takes 30 s. If the disk fails and leaves it unknown
  whether the change was saved, they do so until the disk works again.
- An account that an earlier release handed over stays so, even if rule 8 wouldn't have handed it
  over. Its reader can delete their login and open a new account.
- A choice whose control has ended is kept until its guardian replaces it, as they do by sending back
  the limits or exceptions that they're shown. Exceptions and approvals can't be changed in a band
  without `approvals`. If a change of bands brings the control back, what was kept holds and is shown
  again.
- When a view ends, it ends for the older reading too. Until then, a guardian also sees the shared
  reading from before they joined.
- Private time stays on until the reader turns it off, even if their band stops allowing it.
  Guardians aren't told that it's on. They can work out that a change of bands turned it on, but not
  whether it still is. A change that an earlier release saved turns on nobody's.
- A reading is the moment that a title is opened, by the server's clock, so an app can't upload
  reading that was done offline.
- A reader has one bookmark in each title, and keeps it even if the title is closed to them.
- Nothing is ever removed from the catalog, and limits can name only the topics that are in it.
- A guardian who leaves takes along their limits, invitations, refusals and declines.
- A relative needn't accept. They see the reader's name and the shared reading, for up to 366 days at
  a time. If both guardians invite them, either invitation is enough.
- A relative's view starts when the earliest of their running invitations began, or when the last
  refusal of them ended, whichever is later. Renewing an invitation doesn't move it. They aren't told
  how much was read before.
- A refusal ends when its guardian takes it back, replaces it with an invitation, steps down or
  deletes their login. It's then not listed, and counts toward no quota.
- A guardian can't be invited or refused as a relative. An invitation or a refusal from before they
  became one stays listed until it's taken back, and counts again if they step down.
- A child can't delete their login while they have a guardian, and a guardian can't delete it.
- If an earlier release left several operators, they all keep the role until `OPERATOR_NAME` names
  one of them or a new one.
- The reader's own list keeps its newest 200,000 readings, and the shared history keeps its own newest
  200,000. A private reading never drops a shared one, so the shared history may hold a reading that
  the reader's own list has dropped. The pages of either repeat nothing, and skip nothing that's still
  kept. If all that was left has been dropped, the next page is empty.
- `held_by` is in order of name, ignoring the case of A to Z.
- `was_opened` is shown in a band that hides times too, though it tells a guardian that the opening
  came after the request. It stays true when the shared history drops that reading.
- For a request that was saved before there was `was_opened`, an earlier release's opening counts if
  the shared history still had it at the upgrade, with a later time than the request's.
- A request ends 30 days after it was made or last got a new decline, even if that decline no longer
  counts or its guardian has left. Its note stays in the stored data until the reader next makes a
  request or closes their account.
- A decline counts only while its guardian holds the title up. So it counts again if they take back
  an approval, and declining again then doesn't restart the 30 days.
- A guardian of very many readers who deletes their login leaves those accounts over a moment or two.
  Until then their limits and declines hold, though `held_by` and the inboxes don't show them.
- A reader can withdraw any request that isn't `declined`, and its declines go with it.
- In a band without `approvals`, and after the handover, requests are kept but not listed, and their
  30 days run on. If a change of bands brings the control back, they're listed again.
- Asking, declining and withdrawing refuse a bad body first, then a stranger or a relative, then
  anyone in a band without `approvals`, and then the wrong member of the family.
- The quotas are 2,000 approvals and 100 relatives for a guardian of one reader, and 50 requests for a
  reader. A guardian with 2,000 approvals has to take one back to say yes to a request. A list in a
  guardian's limits or exceptions has up to 500 ids, and a body up to 64 KiB. A member who has used
  100,000 idempotency keys in a day gets 429 for a new one.
- Refusing someone for whom the other guardian has a running invitation may take a list of relatives
  past 100, and that refusal outlasts the invitation like any other. Any other request that would add
  a person to a list of 100 or more gets 409. Being past the quota stops nothing else.

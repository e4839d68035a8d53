# Notes

## Open questions
SPEC.md leaves these open. Each has the answer that the program gives today.

- **Can guardians lift an age band's limits?** No. The band is a ceiling, even if both agree.
- **What makes a period private?** Either the reader's band gives guardians no view of reading, or
  the reader has turned on private time, which a band may allow.
- **How many guardians are there?** At most two, one for each household. Neither can remove the
  other, and the operator can't remove one, so a dispute over custody has no answer here.
- **Who vouches for a birth date or a guardian?** Nobody. The child's app gives the date and invites
  the first guardian, who sees the date before accepting. It can't be changed afterward.
- **What if a guardian knows the reader's password?** Whoever has it is the reader, as far as the
  service can tell. The reader can change it, which signs every other device out. There's no reset
  for a lost password, since whoever could reset one could read what's private.
- **When does a birthday begin?** At midnight UTC, by the server's clock, which is trusted. Someone
  born on February 29 has theirs on March 1 in other years.

## Rules that must always hold
1. My child can't open a title that their age band rules out.
2. A limit that I set holds, whatever the other household chooses, unless I approved the title
   myself or we both accepted an exception.
3. What I read while it was private is never shown to a guardian or a relative, then or later.
4. Once I reach the handover age, no guardian or relative can see or control my account, ever again.
5. Nobody but me moves or removes my bookmarks, and they're all still there after the handover.
6. Growing older never takes a title away from me, and whatever ends on a birthday is listed before.
7. A stranger sees nothing of my child's account, and a relative sees it only while invited.

# Notes

## What must always hold
1. A plan is saved only when its activities fill the period exactly, and a refusal tells me how many minutes I'm over or short.
2. Nobody but me changes or deletes my plan, whatever a borrower edits or updates.
3. Nobody else sees my private plans, and nobody outside my department sees the ones that I share. An update tells a borrower nothing of an original that they may not see.
4. My first edit of a borrowed plan gives me one copy of my own, which credits the original for good. Later edits go to that copy.
5. A refused edit, restore or update changes nothing. It leaves no stray copy behind, and the history and the base stay as they were.
6. Only an administrator sets period lengths and assigns teachers to departments.
7. Once I'm told that something is saved, it's still there after a restart, a crash or an upgrade. Every saved account logs in, and every saved plan can be read, forked, restored and updated, whatever its titles.
8. A kept revision reads exactly as I saved it, and only I can see my history.
9. An update keeps whatever I've changed since the base unless I prefer theirs, and whatever the owner has changed unless I prefer mine. Notes have "changed" if they differ from the base's at the same title and place, even if both of us have added or dropped an activity with that title.
10. A search changes nothing. Paging through it gives me every match once, in the list's usual order, and each reads exactly as it does in the whole list.

## Other rules
- Anyone can join, under any free name that README.md allows, even one that looks like another's. Until the administrator assigns them to a department, they can't write, share or browse plans. So the administrator should ask a teacher for the id that `GET /me` gives them, and not go by the name.
- A teacher is in one department at most. One who moves keeps their plans and forks, and one who is unassigned can still read and delete them.
- Accounts and departments are never deleted, the administrator can't end an account's tokens, and there's no reset for a forgotten password.
- Wrong guesses at one name's password are slowed. Logins aren't limited by address.
- An administrator isn't a teacher, and can't read plans. One who teaches joins with a second account.
- `ADMIN_NAME` is taken as it's typed, so it can't have white space other than plain spaces inside it. Its only limit in length is 254 bytes.
- Two periods, or two departments, can't have names that differ only in case.
- Minutes are whole numbers: 1 to 1,440 for a period, and 1 to 1,000,000 for an activity. A period's or a department's name has up to 100 characters, a title 200, and a request 64 KiB.
- In a title, the invisible characters are those that Unicode calls default ignorable, the blank Braille cell, and the marks that lay out annotations and hieroglyphs. An edit that sends back an old title is checked like any other.
- A teacher has at most 2,000 plans, counting forks, and 2,000 borrowed plans.
- A plan whose period has changed or been removed stays as it was written, is marked `"fits_period": false`, and can still be read, shared and borrowed.
- Every accepted edit makes a revision, even if it sends what was already there or restores the current one. Sharing isn't an edit. Of two edits to the same part, the later wins.
- A history's limits go by the order of the edits, even if the clock has been set back. An edit that meets both limits drops only its own plan's oldest revision. A fork has only its own history.
- A fork credits the plan that was borrowed, even if that was itself a fork. The credit doesn't have that plan's title, which may since have become private.
- Giving a plan back keeps the fork, which can never be updated again, even if the plan is borrowed again. Deleting a fork makes its loan follow the original again.
- A fork keeps its base even if the owner's history has dropped that revision. Restoring the fork doesn't move the base back.
- If both sides add the same activity, and only one gives it notes, the update clashes.
- An update's 64 KiB are 65,536 bytes of UTF-8. A clash is reported before that limit, and that limit before a result that doesn't fit its period.
- A plan saved before histories were kept has one that starts at its revision of that time, with a null `saved_at`. A fork from then has no base, so its `newer` goes by its credit's revision, and in its first update every part that differs clashes.
- A search compares text as periods' names are compared. So "STRASSE" finds "Straße", "αι" finds "ᾳ", and an accented letter is the same whether it's typed as one character or two.
- Any white space at either end of `q` is dropped, including tabs and no-break spaces. Its 200 characters are counted as a title's are.

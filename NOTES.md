# Notes

## Open questions
- **Should notes be compared with the base's by place when both sides have added or dropped an activity with that title?** The ticket counts only the fork's and the original's, so for now they are. If both drop a first quiz that had no notes, and one clears the second one's, the update sees no change there and brings the old notes back. The alternative is that such notes clash whenever the two sides differ.

## What must always hold
1. A plan is saved only when its activities fill the period exactly, and a refusal tells me how many minutes I'm over or short.
2. Nobody but me changes or deletes my plan, whatever a borrower does.
3. Nobody else sees my private plans, and nobody outside my department sees the ones that I share.
4. My first edit of a borrowed plan gives me one copy of my own, which credits the original for good. Later edits go to that copy.
5. A rejected edit changes nothing, and leaves no stray copy behind.
6. Only an administrator sets period lengths and assigns teachers to departments.
7. Once I'm told that something is saved, it's still there after a restart or a crash.
8. A kept revision reads exactly as I saved it, and only I can see my history.
9. An update never loses a change of mine unless I prefer theirs, never alters the original, and tells me nothing of an original that I may not see.
10. A refused restore or update changes nothing, including the history and the base.
11. Paging through a search gives me every match once, in the list's usual order, and each reads exactly as it does in the whole list.
12. Searching changes nothing, and a list without `q` is the whole list.
13. Unless I say whose I prefer, an update that succeeds has every note that either of us changed since the base.
14. What's already saved still works: every account logs in, and every plan can be read, forked, restored and updated, whatever its titles.

## Other rules
- Anyone can join, under any free name that README.md allows, even one that looks like another's. Until the administrator assigns them to a department, they can't write, share or browse plans. So the administrator should ask a teacher for the id that `GET /me` gives them, and not go by the name.
- A teacher who is unassigned can still read and delete their own plans. Accounts and departments are never deleted, the administrator can't end an account's tokens, and there's no reset for a forgotten password.
- Wrong guesses at one name's password are slowed. Logins aren't limited by address.
- An administrator isn't a teacher, and can't read plans. One who teaches joins with a second account.
- `ADMIN_NAME` is taken as it's typed, so it can't have white space other than plain spaces inside it. Its only limit in length is 254 bytes.
- A teacher is in one department at most. One who moves keeps their plans and forks, which all become private. They may share them with the new department, even a fork whose original has been withdrawn.
- A plan whose period has changed or been removed stays as it was written, is marked `"fits_period": false`, and can still be read, shared and borrowed. An edit, including a borrower's first, has to fit a period as it is now.
- Giving a plan back keeps the fork, which can then no longer be updated. Borrowing it again allows a new one. Deleting a fork makes its loan follow the original again.
- A fork credits the plan that was borrowed, even if that was itself a fork. The credit has that plan's id, author and revision, but not its title, which may since have become private.
- Every accepted edit adds one to a plan's revision, even if it sends what was already there. A new plan or fork starts at 1, and sharing doesn't count as an edit.
- An edit that sends no parts is refused, so it doesn't fork. Of two edits to the same part, the later wins.
- Two periods, or two departments, can't have names that differ only in case.
- Minutes are whole numbers: 1 to 1,440 for a period, and 1 to 1,000,000 for an activity. A period's or a department's name has up to 100 characters, a title 200, and a request 64 KiB.
- In a title, the invisible characters are those that Unicode calls default ignorable, the blank Braille cell, and the marks that lay out annotations and hieroglyphs. An edit that sends back an old title is checked like any other.
- A teacher has at most 2,000 plans, counting forks, and 2,000 borrowed plans.
- A plan keeps 20 earlier revisions, and a teacher 2,000 in all. Past a limit, that plan or teacher loses the one replaced longest ago, even if the clock has been set back. An edit that meets both limits drops only its own plan's oldest.
- Deleting a plan deletes its history, and a fork has only its own. The current revision can be restored like any other.
- A fork's base is the original as it was at the fork or the last update, even if the owner's history has dropped that revision. Restoring doesn't move it back.
- If both sides add the same activity, and only one gives it notes, the update clashes.
- An update's 64 KiB are 65,536 bytes of UTF-8. A clash is reported before that limit, and that limit before a result that doesn't fit its period.
- A plan saved before histories were kept has one that starts at its revision of that time, with a null `saved_at`. A fork from then has no base, so its `newer` goes by its credit's revision, and in its first update every part that differs clashes.
- A search compares text as periods' names are compared. So "STRASSE" finds "Straße", "αι" finds "ᾳ", and an accented letter is the same whether it's typed as one character or two.
- In a search of `/borrowed`, an original that the borrower may not see has no title to match, and no old title is stored.
- Any white space at either end of `q` is dropped, including tabs and no-break spaces. Its 200 characters are counted as a title's are. Lists other than `/plans`, `/shared` and `/borrowed` ignore `q`.
- The server doesn't check at startup that its saved tables are in step.

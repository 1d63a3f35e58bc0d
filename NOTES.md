# Notes

## Open questions
- **What should happen to saved plans when a period's length changes?** For now they stay as they were written, and are marked `"fits_period": false`. Their next edit has to fill the new length.
- **Can a teacher be in two departments?** The spec says "their department", so for now they're in one at most.
- **May the administrator read plans?** The spec doesn't say so, so for now they can't.
- **May a fork be shared with another department?** For now it's the borrower's own plan. So one who moves can share it with their new department, which then sees the original's words and author, even if the author has withdrawn it. The alternative is to share a fork only in the department that it came from.
- **Should anyone be able to join?** For now they can, even as "аnn" with a Cyrillic а, which looks like "ann" in the administrator's list. The administrator can't remove an account or end its tokens, so a stolen one keeps its private plans. The alternative is invitations, and a route that disables an account.
- **Should wrong logins be limited by address?** For now only guesses at one name are slowed. A flood of logins delays the others from the same address, which may be the whole school's. A limit would end the flood, but would let one pupil shut that address out.
- **Should the server refuse to start if its tables are out of step?** For now it doesn't look. Only a build that skipped `stet prove` could save such data. A loan whose fork is missing then gives its borrower's list a 500, until they give it back.

## What must always hold
1. A plan is saved only when its activities fill the period exactly, and a refusal tells me how many minutes I'm over or short.
2. Nobody but me changes or deletes my plan, whatever a borrower does.
3. Nobody else sees my private plans, and nobody outside my department sees the ones that I share.
4. My first edit of a borrowed plan gives me one copy of my own, which credits the original for good. Later edits go to that copy.
5. A rejected edit changes nothing, and leaves no stray copy behind.
6. Only an administrator sets period lengths and assigns teachers to departments.
7. Once I'm told that something is saved, it's still there after a restart or a crash.

## Other rules
- Anyone can join, under any free name. Until the administrator assigns them to a department, they can't write, share or browse plans. So the administrator should ask a teacher for the id that `GET /me` gives them, and not go by the name.
- A teacher who is unassigned can still read and delete their own plans. Accounts and departments are never deleted, and there's no reset for a forgotten password.
- An administrator isn't a teacher. One who teaches joins with a second account.
- A teacher who moves keeps their plans and forks, which all become private. They may share them with the new department.
- A plan whose period has changed or been removed can still be read, shared and borrowed. An edit, including a borrower's first, has to fit a period as it is now.
- Giving a plan back keeps the fork, and borrowing it again allows a new one. Deleting a fork makes its loan follow the original again.
- A fork credits the plan that was borrowed, even if that was itself a fork. The credit has that plan's id, author and revision, but not its title, which may since have become private.
- Every accepted edit adds one to a plan's revision, even if it sends what was already there. A new plan or fork starts at 1, and sharing doesn't count as an edit.
- An edit that sends no parts is refused, so it doesn't fork. Of two edits to the same part, the later wins.
- Two periods, or two departments, can't have names that differ only in case.
- Minutes are whole numbers: 1 to 1,440 for a period, and 1 to 1,000,000 for an activity. A name has up to 100 characters, a title 200, and a request 64 KiB.
- A teacher has at most 2,000 plans, counting forks, and 2,000 borrowed plans.

# Notes

## Open questions
- **What should happen to saved plans when a period's length changes?** For now they stay as they were written, and are marked `"fits_period": false`. Their next edit has to fill the new length.
- **Can a teacher be in two departments?** The spec says "their department", so for now they're in one at most.
- **May the administrator read plans?** The spec doesn't say so, so for now they can't.

## What must always hold
1. A plan is saved only when its activities fill the period exactly, and a refusal tells me how many minutes I'm over or short.
2. Nobody but me changes or deletes my plan, whatever a borrower does.
3. Nobody else sees my private plans, and nobody outside my department sees the ones that I share.
4. My first edit of a borrowed plan gives me one copy of my own, which credits the original for good. Later edits go to that copy.
5. A rejected edit changes nothing, and leaves no stray copy behind.
6. Only an administrator sets period lengths and assigns teachers to departments.
7. Once I'm told that something is saved, it's still there after a restart or a crash.

## Other rules
- Anyone can join, under any free name. Until the administrator assigns them to a department, they can't write, share or browse plans. So the administrator should confirm who an account belongs to before assigning it.
- A teacher who is unassigned can still read and delete their own plans. Accounts and departments are never deleted, and there's no reset for a forgotten password.
- An administrator isn't a teacher. One who teaches joins with a second account.
- A teacher who moves keeps their plans and forks, which all become private. They may share them with the new department.
- A plan whose period has changed or been removed can still be read, shared and borrowed. An edit, including a borrower's first, has to fit a period as it is now.
- Giving a plan back keeps the fork, and borrowing it again allows a new one. Deleting a fork makes its loan follow the original again.
- A fork credits the plan that was borrowed, even if that was itself a fork. The credit has that plan's id, author and revision, but not its title, which may since have become private.
- Every accepted edit adds one to a plan's revision, even if it sends what was already there. A new plan or fork starts at 1, and sharing doesn't count as an edit.
- An edit that sends no parts is refused, so it doesn't fork. Of two edits to the same part, the later wins.
- Two periods, or two departments, can't have names that differ only in case.
- Minutes are whole numbers: 1 to 1,440 for a period, and 1 to 1,000,000 for an activity. A name has up to 100 characters, a title 200, and a request 64 KiB.
- A teacher has at most 2,000 plans, counting forks, and 2,000 borrowed plans.

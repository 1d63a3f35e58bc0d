# Notes

## Open questions
- **What should happen to saved plans when a period's length changes?** For now they stay as they were written, and are marked `"fits_period": false`. Their next edit has to fill the new length.
- **Can a teacher be in two departments?** The spec says "their department", so for now they're in one at most.
- **May the administrator read plans?** The spec doesn't say so, so for now they can't.

## What must always hold
1. A plan is saved only when its activities fill the period exactly, and a refusal tells me how many minutes I'm over or short.
2. Nobody but me changes or deletes my plan, whatever a borrower does.
3. Nobody else sees my private plans, and nobody outside my department sees the ones that I share.
4. My first edit of a borrowed plan gives me one copy of my own, which credits the original for good. Later edits go to that copy.
5. A rejected edit changes nothing, and leaves no stray copy behind.
6. Only an administrator sets period lengths and assigns teachers to departments.
7. Once I'm told that something is saved, it's still there after a restart or a crash.

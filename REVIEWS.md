# Reviews

## 2027-01-06, of 33fc975

I found two small bugs. Neither loses data or shows anyone a plan that they may not see.

### Bugs

1. **A search ignores some accents.**
   - Input: Ann saves plans titled "तेज़" (its last letter is ज with the dot U+093C) and "ba᷄" (a with the tone accent U+1DC4). She searches `GET /plans` for "तेज" and for "ba".
   - Right answer: no items. The ticket says "Accents count", and NOTES.md that "An accent also counts on a letter that has no single character for it". As periods' names, each title and its query are accepted as different.
   - What it did: each search gave the plan. Likewise "F" finds "F⃗ = ma" (U+20D7), and "α" and "ι" each find "ᾳ" (U+1FB3). But "ba" rightly doesn't find "bā", nor "F" "F̄ = ma".
2. **`/join` refuses names that are well within the stated limit.**
   - Input: `POST /join` with a good password and the free name "सुब्रमण्यम वेंकटरामन अय्यर" (26 characters), or "Александра Константиновна Рождественская" (40).
   - Right answer: 201. NOTES.md says that anyone can join "under any free name", and that "A name has up to 100 characters". If that's meant only of periods and departments, no page gives a teacher's limit.
   - What it did: 400 `bad_name`, "that isn't a valid name", with no hint that it's too long. Both are accepted without their last word. It takes "x" 64 times but not 65, and "王" 21 times but not 22.

### For the owner to decide

I saw each of these. They follow the tickets or the notes, but could hurt someone.

- **Repeated activity titles can misplace notes in an update, with no clash.** Bo forks Lab 40, Quiz 10, and gives Quiz the notes "On the lab". Ann makes hers Quiz 10, Lab 30, Quiz 10. His update with `{}` succeeds, and moves his notes to the quiz before the lab. And if Bo drops the first of two quizzes, his update silently leaves out Ann's correction to the second one's notes.
- **Removing a period makes its revisions unrestorable.** The administrator deletes "Single" and adds it again, with the same 50 minutes. Restoring a revision from before gets 422 `no_such_period`. The teacher has to read it and send it again.
- **An update can make a fork too large to send back.** One with 65,536 bytes of titles and notes is accepted, and a `PATCH` of those same activities then gets 413. So Bo can't change a minute without cutting his notes.
- **Giving a plan back cuts its fork off for good.** After Bo borrows it again, his update gets 409 `not_forked`.
- **A loan isn't found by a withdrawn original's title,** even the one that the borrower knew it by. This is the open question in NOTES.md. It does keep a new, private title from being found.
- **Password guesses are slowed only for each name.** One address tried a password against 200 made-up names in 2.4 s, and got no 429. By NOTES.md, the administrator can't end a stolen account's tokens or reset its password.

### What I tried

All of this was over HTTP on the built program. It was right but for the above, and nothing panicked.

- **Searches:** some 60 queries in several scripts, malformed and repeated parameters, and 200 and 201 characters. I paged searches of all three lists, with 2,000 or more items each and some loans forked or withdrawn, and compared them with the whole lists.
- **Strangers:** all 13 routes that take a plan's id, for a shared, a private and a missing plan. I called them as a colleague, another department's teacher, an unassigned one, the administrator and with no token. I also tried ended tokens, and moving a teacher.
- **Input and limits:** odd minutes, revisions and JSON, both quotas, the limit of 2,000 revisions, an update of 1,440 activities, and both sides of its 64 KiB. Refused first edits left no fork.
- **Updates:** 3,000 random ones, in chains of ten, against a merge of my own.
- **Repeats and races:** keys sent again with the same and another body, path or caller. In 20 rounds of 16 first edits at once and then 16 updates, each round made one fork and one update.
- **Storage:** five kills during writes lost nothing that was acknowledged. The older data opens, and so does data behind a link. A second server on the same data, or one whose file was cut short, refuses to start. With memory full it gives 507, restarts, and saves again after deletions.

I didn't try a full disk or setting the clock back.

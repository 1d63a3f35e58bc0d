# Reviews

## 2027-01-06, of 33fc975

I found two small bugs. Neither loses data or shows anyone a plan that they may not see.

### Bugs

1. **A search ignores some accents.**
   - Input: Ann saves plans titled "तेज़" (its last letter is ज with the dot U+093C) and "ba᷄" (a with the tone accent U+1DC4). She searches `GET /plans` for "तेज" and for "ba".
   - Right answer: no items. The ticket says "Accents count", and NOTES.md that "An accent also counts on a letter that has no single character for it". As periods' names, each title and its query are accepted as different.
   - What it did: each search gave the plan. Likewise "F" finds "F⃗ = ma" (U+20D7), and "α" and "ι" each find "ᾳ" (U+1FB3). But "ba" rightly doesn't find "bā", nor "F" "F̄ = ma".
2. **`/join` refuses names that are well within the stated limit.**
   - Input: `POST /join` with a good password and the free name "सुब्रमण्यम वेंकटरामन अय्यर" (26 characters), or "Александра Константиновна Рождественская" (40).
   - Right answer: 201. NOTES.md says that anyone can join "under any free name", and that "A name has up to 100 characters". If that's meant only of periods and departments, no page gives a teacher's limit.
   - What it did: 400 `bad_name`, "that isn't a valid name", with no hint that it's too long. Both are accepted without their last word. It takes "x" 64 times but not 65, and "王" 21 times but not 22.

### For the owner to decide

I saw each of these. They follow the tickets or the notes, but could hurt someone.

- **Repeated activity titles can misplace notes in an update, with no clash.** Bo forks Lab 40, Quiz 10, and gives Quiz the notes "On the lab". Ann makes hers Quiz 10, Lab 30, Quiz 10. His update with `{}` succeeds, and moves his notes to the quiz before the lab. And if Bo drops the first of two quizzes, his update silently leaves out Ann's correction to the second one's notes.
- **Removing a period makes its revisions unrestorable.** The administrator deletes "Single" and adds it again, with the same 50 minutes. Restoring a revision from before gets 422 `no_such_period`. The teacher has to read it and send it again.
- **An update can make a fork too large to send back.** One with 65,536 bytes of titles and notes is accepted, and a `PATCH` of those same activities then gets 413. So Bo can't change a minute without cutting his notes.
- **Giving a plan back cuts its fork off for good.** After Bo borrows it again, his update gets 409 `not_forked`.
- **A loan isn't found by a withdrawn original's title,** even the one that the borrower knew it by. This is the open question in NOTES.md. It does keep a new, private title from being found.
- **Password guesses are slowed only for each name.** One address tried a password against 200 made-up names in 2.4 s, and got no 429. By NOTES.md, the administrator can't end a stolen account's tokens or reset its password.

### What I tried

All of this was over HTTP on the built program. It was right but for the above, and nothing panicked.

- **Searches:** some 60 queries in several scripts, malformed and repeated parameters, and 200 and 201 characters. I paged searches of all three lists, with 2,000 or more items each and some loans forked or withdrawn, and compared them with the whole lists.
- **Strangers:** all 13 routes that take a plan's id, for a shared, a private and a missing plan. I called them as a colleague, another department's teacher, an unassigned one, the administrator and with no token. I also tried ended tokens, and moving a teacher.
- **Input and limits:** odd minutes, revisions and JSON, both quotas, the limit of 2,000 revisions, an update of 1,440 activities, and both sides of its 64 KiB. Refused first edits left no fork.
- **Updates:** 3,000 random ones, in chains of ten, against a merge of my own.
- **Repeats and races:** keys sent again with the same and another body, path or caller. In 20 rounds of 16 first edits at once and then 16 updates, each round made one fork and one update.
- **Storage:** five kills during writes lost nothing that was acknowledged. The older data opens, and so does data behind a link. A second server on the same data, or one whose file was cut short, refuses to start. With memory full it gives 507, restarts, and saves again after deletions.

I didn't try a full disk or setting the clock back.

## 2027-01-06, a second review, of 664c31c

I looked where the first review didn't, and found one more small bug. It loses no data and leaks no plan. The code hasn't changed, so the two above are still open.

### Bugs

1. **`/join` refuses a name that has a full-width or no-break space.**
   - Input: `POST /join` with a good password and the free name `"山田\u3000太郎"`, whose space is the one that a Japanese keyboard types. Or `"Mme\u00a0Dupont"`, as pasted from a document.
   - Right answer: 201. NOTES.md says that anyone can join "under any free name, even one that looks like another's". Both are far below the 64 bytes of the earlier bug, and the first is accepted as a department's name.
   - What it did: 400 `bad_name`, "that isn't a valid name", with no hint of what's wrong. Both are accepted with a plain space. "Ann " gets the same refusal for the space at its end.

The first review's bug with accents also shows in Hebrew, Arabic and half-width kana: "ש" finds "שָׁלוֹם", "ع" finds "عِلم", and "ｶ" finds "ｶﾞｽ", though "カ" doesn't find "ガス".

### For the owner to decide

I saw each of these. No ticket or note rules them out, but they could hurt someone.

- **A borrower may never hear of a correction made just before their first edit.** Bo reads the plan, Ann gives Lab the notes "Goggles", and Bo sends the activities that he read, retimed. His fork lacks "Goggles", but its base is the revision that he never saw. So `newer` is null, and his update gets 409 `up_to_date`. An edit can't say which revision it's of: a `revision` field gets 400, and `If-Match` is ignored.
- **Renaming an activity makes an update leave out the owner's notes for it.** Bo renames "Lab" to "Lab work", and Ann gives hers "Goggles". His update gets 200 without them, and `newer` becomes null. That happens even if he only added a space to its title and prefers theirs.
- **Saves that change nothing use up the history.** Ann overwrites her notes by mistake, and her client sends that same plan 20 more times, as an autosave would. Restoring the good revision gets 404.
- **A search misses some titles that a teacher would expect it to find.** "iklim" and "İKLİM" don't find the Turkish "İklim", nor "ışık" "Işık ve gölge". "Newton's" doesn't find "Newton’s laws", with a curly apostrophe, and a plain space doesn't match a no-break one.
- **Replacing a lost administrator leaves the old one in charge too.** Starting with a new `ADMIN_PASSWORD` changes nothing, and the log doesn't say so. A new `ADMIN_NAME` adds a second administrator, while the first one's token and password still work.
- **Neither README.md nor NOTES.md says that tokens end by themselves.** One ends 30 days after its login, even if it's in use, and a 21st login ends the one that was used longest ago.

### What I tried

All but the clock was over HTTP on the built program. It was right but for the above, and I saw no panic.

- **The life of a loan:** 20,000 random saves, shares, loans, forks, updates, restores, deletions and moves among four teachers, with 40 kills between them. I compared each status with a model of my own, and after every 20 also the plans, credits, histories and lists.
- **No room:** with a limit on file size standing in for a full disk, a save and a first edit get 507 and leave no fork. Withdrawing and logging in still work, and nothing acknowledged is lost. With memory full of forks' bases, it restarts with all of them.
- **Damaged data:** I removed, replaced, overwrote or moved the journal or its folder while in use. With the server stopped, I removed each file and flipped bits in the journal. Overwriting the journal in place isn't noticed until the next start, which refuses, and one more save goes to a folder that has been moved. Otherwise it refuses to write or to start, or has all of the data.
- **Going back a build:** the build from before histories opens the data until a plan is saved, and then refuses it and leaves it whole. Its idempotency keys still work after the upgrade.
- **The clock,** in a scene that I didn't commit: set back by a year across a power failure, which ended the token that I tried. Lists, histories and updates kept their order. A key lasts a day.
- **Keys and accounts:** odd keys, the limit of 10,000 across a kill, odd names and passwords, and taking the administrator's name first. I raced joins, new passwords and new periods, logged 80 teachers in at once, and logged in beside a guesser. The log had no title, notes, query, token or password.
- **Searches:** 3,745 letters, each in both cases and decomposed. One through 40,000 of the longest titles takes 1.5 s. Of 60 of those at once, 21 got 429, and a save meanwhile took 8 ms.
- **Requests:** misspelled and repeated fields, bad UTF-8, other content types, odd ids and `HEAD`.

I didn't try a disk that's really full, or a proxy in front of it.

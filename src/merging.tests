import ./timeline { Timeline }

// Reads a lesson that's written as "Cells in single: Quiz 10 Oral, Lab 40". "Oral" is Quiz's notes.
fn lesson(text: Str) -> Lesson {
  (heading, rest) = text.cut(':')
  (title, period) = heading.cut_text(" in ")
  activities = (rest else "").split(',').map(part => {
    words = part.words().list()
    minutes = words[1].to_int() else panic("the second word is the minutes")
    Activity { title: words[0], minutes, notes: words.get(2) else "" }
  })

  length = activities.sum(activity => activity.minutes)
  timeline = Timeline(length, activities) catch _ { panic("it fits") }
  Lesson { title, period: period else "single", timeline }
}

// Returns the merged lesson, written in the same way, or else the parts that clash.
fn merged(base: Str?, mine: Str, theirs: Str, prefer: Side? = none) -> Text {
  old_lesson = base.map(text => lesson(text))
  draft = merge(old_lesson, lesson(mine), lesson(theirs), prefer) catch clash {
    return "clash: {clash.parts.join(" ")}"
  }

  activities = draft.activities.map(it => copy "{it.title} {it.minutes} {it.notes}".trim())
  period = if draft.period == "single" { "" } else { " in {draft.period}" }
  "{draft.title}{period}: {activities.join(", ")}"
}

test "a part that only one side changed takes that change, whichever side is preferred" {
  (base, prefer) = ("A: Quiz 10 x, Lab 40", each(none, some(Side.mine), some(Side.theirs)))
  (one, other, both) = each(
    ("B: Quiz 10 x, Lab 40", "A: Lab 30, Quiz 20 x", "B: Lab 30, Quiz 20 x"),
    ("A: Quiz 10, Lab 40", "A: Quiz 10 x, Lab 40 y", "A: Quiz 10, Lab 40 y"),
    ("A: Quiz 10 x, Lab 40 y", "A: Lab 40, Quiz 10 x", "A: Lab 40 y, Quiz 10 x"),
    ("A: Quiz 10 y, Lab 40", "A in other: Quiz 10 x, Lab 40", "A in other: Quiz 10 y, Lab 40"),
    ("B: Quiz 10 x, Lab 40", "A: Lab 40, Game 10 z", "B: Lab 40, Game 10 z"),
    ("B: Lab 50 y", "B: Lab 50 y", "B: Lab 50 y"),
  )
  expect merged(base, one, other, prefer) == both and merged(base, other, one, prefer) == both
}

test "clashes are named in order, and by their place in the fork" {
  (base, mine) = ("A: Quiz 10, Lab 30, Recap 10", "B: Recap 5 m, Quiz 15, Lab 30 m")
  theirs = "C: Lab 40 t, Quiz 5 t, Recap 5 t"
  expect merged(base, mine, theirs)
    == "clash: title outline activities[0].notes activities[2].notes"
  expect merged(base, mine, theirs, :mine) == "B: Recap 5 m, Quiz 15 t, Lab 30 m"
  expect merged(base, mine, theirs, :theirs) == theirs
}

test "a new period clashes with new minutes" {
  expect merged("A: Quiz 10, Lab 40", "A in other: Quiz 10, Lab 40", "A: Quiz 20, Lab 30")
    == "clash: outline"
}

test "activities match by exact title, a second with a second" {
  base = "A: Quiz 10, Lab 30, Quiz 10"
  expect merged(base, "A: Quiz 10, Lab 30, Quiz 10 m", "A: Lab 30, Quiz 5 t, Quiz 15")
    == "A: Lab 30, Quiz 5 t, Quiz 15 m"
  expect merged(base, "A: Quiz 10, Lab 30, Quiz 10 m", "A: Lab 30, Quiz 20") == "clash: outline"
  expect merged(base, "A: Quiz 10, Lab 30 m, Quiz 10", "A: Quiz 10, lab 30, Quiz 10")
    == "clash: outline"
}

test "dropping an activity clashes only if it would lose the other side's notes" {
  (base, dropped) = ("A: Lab 40, Recap 10 x", "A: Lab 50")
  changed = each("A: Lab 40, Recap 10 y", "A: Lab 40, Recap 10")
  (mine, theirs) = each((changed, dropped), (dropped, changed))
  expect merged(base, mine, theirs) == "clash: outline"
  expect merged(base, mine, theirs, :mine) == mine
  expect merged(base, mine, theirs, :theirs) == theirs
  expect merged(base, dropped, base) == dropped and merged(base, base, dropped) == dropped
}

test "unmatched activities keep their own side's notes, which never clash" {
  (base, added) = ("A: Lab 40, Quiz 10 x", "A: Quiz 10 t, Lab 30, Quiz 10 x")
  expect merged(base, base, added) == added and merged(base, added, base) == added

  (was, changed) = (each(some(base), none), "A: Lab 40, Quiz 10 m")
  (mine, theirs) = each((changed, added), (added, changed))
  expect merged(was, mine, theirs) == "clash: outline"
  expect merged(was, mine, theirs, :mine) == mine and merged(was, mine, theirs, :theirs) == theirs
}

// README.md warns of each of these.
test "among equally many activities with a title, notes go by place alone" {
  // The owner replaces the closing quiz with an opening one.
  expect merged("A: Lab 40, Quiz 10", "A: Lab 40, Quiz 10 m", "A: Quiz 5, Lab 45")
    == "A: Quiz 5 m, Lab 45"

  // The owner swaps two quizzes.
  expect merged("A: Quiz 5, Quiz 45", "A: Quiz 5, Quiz 45 m", "A: Quiz 45, Quiz 5")
    == "A: Quiz 45, Quiz 5 m"

  // Both drop the first quiz, and the owner clears the second one's notes.
  expect merged("A: Quiz 5, Quiz 45 x", "A: Quiz 50 x", "A: Quiz 50") == "A: Quiz 50 x"
}

test "an activity that both sides added clashes if its notes differ, even if one has none" {
  (noted, other) = ("A: Lab 40, Game 10 m", each("A: Lab 40, Game 10 t", "A: Lab 40, Game 10"))
  expect merged("A: Lab 50", noted, other) == "clash: activities[1].notes"
  expect merged("A: Lab 50", other, noted) == "clash: activities[1].notes"
}

test "with no base, every part that differs clashes" {
  (mine, theirs) = ("A: Quiz 10 m, Lab 30, Recap 10 m", "B: Quiz 10 m, Lab 40 t")
  expect merged(none, mine, theirs) == "clash: title outline activities[1].notes"
  expect merged(none, mine, theirs, :mine) == mine and merged(none, mine, theirs, :theirs) == theirs
  expect merged(none, mine, mine) == mine
}

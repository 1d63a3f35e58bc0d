// A slow, plain merge, which is written from the rules under "Catching up" in README.md and calls
// none of the server's code.
import random
import ./helpers { SentActivity }
import ./locker/state { Lesson }
import ./merging { Side }
import ./timeline { Activity, Timeline }

pub data ModelLesson { title: Text, period: Text, activities: List<SentActivity> }

// `lesson` takes the borrower's side of any clash, unless theirs is preferred.
pub data Merged { lesson: ModelLesson, clashes: List<Text> }

fn outline_of(lesson: ModelLesson) -> Text {
  "{lesson.period} {lesson.activities.map(activity => "{activity.title}/{activity.minutes}")}"
}

// The notes that `lesson` has for the activity that's at that place in `other`.
fn notes_for(lesson: ModelLesson, other: ModelLesson, at: Int) -> Text? {
  title = other.activities[at].title
  nth = other.activities[..at].count(activity => activity.title == title)
  lesson.activities.filter(activity => activity.title == title).get(nth)?.notes
}

fn is_matched(mine: ModelLesson, theirs: ModelLesson, title: Str) -> Bool {
  mine.activities.count(it => it.title == title) == theirs.activities.count(it => it.title == title)
}

// Whether only `outliner` changed the outline, and `other` changed an unmatched activity's notes.
fn strands_notes(base: ModelLesson, outliner: ModelLesson, other: ModelLesson) -> Bool {
  outline_of(outliner) != outline_of(base)
    and outline_of(other) == outline_of(base)
    and any at, activity in other.activities {
      not is_matched(outliner, other, activity.title)
        and notes_for(base, other, at) != activity.notes
    }
}

data Part { was: Text?, mine: Text, theirs: Text }

fn Part.clashes(self) -> Bool { @was != @mine and @was != @theirs and @mine != @theirs }

fn Part.takes_theirs(self, prefers_theirs: Bool) -> Bool {
  if @clashes() { prefers_theirs } else { @was != @theirs }
}

// The three versions of the notes of a matched activity, which is at that place in `side`.
fn notes_part(
  base: ModelLesson?,
  mine: ModelLesson,
  theirs: ModelLesson,
  side: ModelLesson,
  at: Int,
) -> Part {
  Part {
    was: if base is some(earlier) { notes_for(earlier, side, at) } else { none },
    mine: notes_for(mine, side, at) else panic("it's matched"),
    theirs: notes_for(theirs, side, at) else panic("it's matched"),
  }
}

pub fn plain_merge(
  base: ModelLesson?,
  mine: ModelLesson,
  theirs: ModelLesson,
  prefers_theirs: Bool,
) -> Merged {
  title = Part { was: base?.title, mine: mine.title, theirs: theirs.title }
  outline = Part {
    was: base.map(it => outline_of(it)),
    mine: outline_of(mine),
    theirs: outline_of(theirs),
  }

  var clashes = List<Text>()
  for at, activity in mine.activities {
    if not is_matched(mine, theirs, activity.title) { continue }
    if notes_part(base, mine, theirs, mine, at).clashes() { clashes.push("activities[{at}].notes") }
  }

  drops_notes =
    base is some(was) and (strands_notes(was, mine, theirs) or strands_notes(was, theirs, mine))
  if outline.clashes() or drops_notes { clashes.insert(0, "outline") }
  if title.clashes() { clashes.insert(0, "title") }

  has_their_outline = if drops_notes {
    prefers_theirs
  } else {
    outline.takes_theirs(prefers_theirs)
  }

  chosen = if has_their_outline { theirs } else { mine }
  var lesson = copy chosen
  lesson.title = if title.takes_theirs(prefers_theirs) { theirs.title } else { mine.title }
  for at in 0..chosen.activities.size {
    if not is_matched(mine, theirs, chosen.activities[at].title) { continue }
    notes = notes_part(base, mine, theirs, chosen, at)
    lesson.activities[at].notes = if notes.takes_theirs(prefers_theirs) {
      notes.theirs
    } else {
      notes.mine
    }
  }

  Merged { lesson, clashes }
}

// Makes a few small edits, from so few words that two sides often make the same one.
fn varied(edit rng: random.Rng, from: ModelLesson, edit_count: Int) -> ModelLesson {
  var lesson = copy from
  for _ in 0..edit_count {
    (at, word) = (rng.below(lesson.activities.size), ["a", "b", "c"][rng.below(3)])
    match rng.below(10) {
      0 => lesson.title = word
      1 => lesson.period = word
      2 => lesson.activities[at].minutes = 1 + rng.below(2)
      3 => lesson.activities.swap(0, at)
      4 => if lesson.activities.size > 1 { _ = lesson.activities.remove(at) }
      5 => lesson.activities.insert(at, SentActivity { title: word, minutes: 1, notes: "" })
      6 => lesson.activities[at].notes = ""
      else => lesson.activities[at].notes = word
    }
  }

  lesson
}

fn saved(lesson: ModelLesson) -> Lesson {
  activities =
    lesson.activities.map(it => Activity { title: it.title, minutes: it.minutes, notes: it.notes })
  timeline = Timeline(activities.sum(it => it.minutes), activities) catch _ { panic("it fits") }
  Lesson { title: lesson.title, period: lesson.period, timeline }
}

test "a merge agrees with the plain one" (seed: u8) {
  var rng = random.new(seed)
  activities = ["a", "b", "a"].map(title => SentActivity { title, minutes: 1, notes: "" })
  for _ in 0..200 {
    start = varied(edit rng, ModelLesson { title: "a", period: "a", activities }, 3)
    mine = varied(edit rng, start, rng.below(5))
    theirs = varied(edit rng, start, rng.below(5))
    base = if rng.below(8) == 0 { none } else { some(start) }
    for prefer in [none, some(Side.mine), some(Side.theirs)] {
      expected = plain_merge(base, mine, theirs, prefer == :theirs)
      draft = merging.merge(
        base.map(it => saved(it)),
        saved(mine),
        saved(theirs),
        prefer,
      ) catch clash {
        expect prefer is none and clash.parts == expected.clashes
        continue
      }

      expect prefer is not none or expected.clashes == []
      expect draft.title == expected.lesson.title and draft.period == expected.lesson.period
      expect draft.activities == saved(expected.lesson).timeline.activities
    }
  }
}

// Every note that's written here is different, so this needs no rule for matching activities.
test "a merge has every note that a side wrote, unless the other side is preferred" (seed: u8) {
  var rng = random.new(seed)
  activities = ["a", "b", "a"].map(title => SentActivity { title, minutes: 1, notes: "" })
  for _ in 0..200 {
    base = varied(edit rng, ModelLesson { title: "a", period: "a", activities }, 3)
    var mine = varied(edit rng, base, rng.below(3)), theirs = varied(edit rng, base, rng.below(3))
    mine.activities[rng.below(mine.activities.size)].notes = "mine"
    theirs.activities[rng.below(theirs.activities.size)].notes = "theirs"
    for prefer in [none, some(Side.mine), some(Side.theirs)] {
      draft = merging.merge(saved(base), saved(mine), saved(theirs), prefer) catch _ { continue }
      expect prefer == :theirs or draft.activities.any(it => it.notes == "mine")
      expect prefer == :mine or draft.activities.any(it => it.notes == "theirs")
    }
  }
}

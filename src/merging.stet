// Combines what a borrower and an owner have each changed since a fork's base, by the rules under
// "Catching up" in README.md.
import json { Json }
import ./lessons { Draft }
import ./locker/state { Lesson }
import ./matching { has_notes, Key, key_at, Version }
import ./timeline { Activity }

// `mine` is the borrower's fork, and `theirs` is the owner's original.
pub type Side = mine | theirs
pub Side is Json

// The names of the parts that clash.
pub data Clash { parts: List<Text> }

// Fails with a Clash if any part clashes and no side is preferred. With no base, every part that
// differs clashes. The result isn't yet known to fit its period.
pub fn merge(base: read Lesson?, mine: Lesson, theirs: Lesson, prefer: Side?) -> Draft {
  claim if prefer is not none { succeeds }
  claim if succeeds and prefer != :theirs { keeps_changes(result, base, mine) }
  claim if succeeds and prefer != :mine { keeps_changes(result, base, theirs) }

  versions = Versions(base, mine, theirs)
  (title_winner, outline_winner) = (versions.title_winner(), versions.outline_winner())

  var parts = List<Text>()
  if title_winner is none { parts.push("title") }
  if outline_winner is none { parts.push("outline") }
  parts.append(versions.clashing_notes())
  if prefer is none and not parts.is_empty() { fail Clash { parts } }

  proof no_notes_are_lost(versions, prefer)
  outline_side = settle(outline_winner, prefer)
  Draft {
    title: versions.of(settle(title_winner, prefer)).lesson.title,
    period: versions.of(outline_side).lesson.period,
    activities: versions.merged_activities(outline_side, prefer),
  }
}

// A part that only one side changed takes that change. One that both changed, differently, clashes,
// and has no winner.
fn winner<T: Equal>(base: T?, mine: T, theirs: T) -> Side? {
  if mine == theirs or base == theirs { :mine } else if base == mine { :theirs } else { none }
}

// The preference settles every clash, and nothing else.
fn settle(won_by: Side?, prefer: Side?) -> Side {
  if (won_by else prefer) == :theirs { :theirs } else { :mine }
}

data Versions { base: Version?, mine: Version, theirs: Version }

fn Versions.new(base: read Lesson?, mine: Lesson, theirs: Lesson) -> Versions {
  Versions {
    base: if base is some(lesson) { Version(lesson) } else { none },
    mine: Version(mine),
    theirs: Version(theirs),
  }
}

fn Versions.of(self, side: Side) -> read Version {
  if side == :mine { @mine } else { @theirs }
}

fn Versions.title_winner(self) -> Side? {
  winner(@base?.lesson.title, @mine.lesson.title, @theirs.lesson.title)
}

// A lesson's period, and its activities' titles and minutes.
data Outline { period: Text, slots: List<(Text, Int)> }

fn outline(lesson: Lesson) -> Outline {
  slots: List<(Text, Int)> =
    lesson.timeline.activities.map(activity => (activity.title, activity.minutes))
  Outline { period: lesson.period, slots }
}

// The outline also clashes if only one side changed it, and the other changed the notes of an
// unmatched activity, which would have no place in it.
fn Versions.outline_winner(self) -> Side? {
  side =
    try winner(@base.map(it => outline(it.lesson)), outline(@mine.lesson), outline(@theirs.lesson))
  other = if side == :mine { @theirs } else { @mine }
  loses_notes = other.notes.any((key, notes) => not @is_matched(key) and @base_notes(key) != notes)
  if loses_notes { none } else { side }
}

// If one side has more activities with a title than the other, there's no telling which is which.
fn Versions.is_matched(self, key: Key) -> Bool {
  @mine.title_counts.get(key.0) == @theirs.title_counts.get(key.0)
}

fn Versions.base_notes(self, key: Key) -> read Text? { (try @base).notes.get(key) }

// An unmatched activity keeps the notes of its own side, which never clash.
fn Versions.notes_winner(self, key: Key, own: Side) -> Side? {
  if @is_matched(key) {
    winner(@base_notes(key), @mine.notes[key], @theirs.notes[key])
  } else {
    own
  }
}

// Names the notes that clash, by their place among the borrower's activities.
fn Versions.clashing_notes(self) -> List<Text> {
  spec mine = @mine.lesson.timeline.activities
  claim if result.is_empty() {
    every at in 0..mine.size { @notes_winner(key_at(mine, at), :mine) is not none }
  }

  var parts = List<Text>()
  for at, key in @mine.keys {
    if @notes_winner(key, :mine) is none { parts.push("activities[{at}].notes") }
  }

  parts
}

// Returns the activities of the side `own`, each with the notes that it takes.
fn Versions.merged_activities(self, own: Side, prefer: Side?) -> List<Activity> {
  spec outlined = @of(own).lesson.timeline.activities
  claim are_timed_alike(outlined, result)
  claim every title: Text { have_as_many(result, outlined, title) }
  claim every at, activity in result {
    key = key_at(outlined, at)
    key_at(result, at) == key
      and @of(settle(@notes_winner(key, own), prefer)).notes.get(key) == activity.notes
  }

  activities = @of(own).lesson.timeline.activities
  var merged = List<Activity>()
  for at, key in @of(own).keys {
    notes = @of(settle(@notes_winner(key, own), prefer)).notes[key]
    merged.push(Activity { ..activities[at], notes })
  }

  merged
}

// The rest of this file is what's claimed of a merge, and why it holds. None of it runs.

// Each part of one side's lesson is either as it was in the base, or still in the merged lesson.
pub spec fn keeps_changes(merged: Draft, base: Lesson?, side: Lesson) -> Bool {
  (base?.title == side.title or merged.title == side.title)
    and (has_outline(merged, side)
      or (base is some(was) and has_outline(lessons.draft_of(was), side)))
    and keeps_notes(merged.activities, base, side.timeline.activities)
}

spec fn has_outline(draft: Draft, lesson: Lesson) -> Bool {
  lesson.period == draft.period and are_timed_alike(lesson.timeline.activities, draft.activities)
}

spec fn are_timed_alike(one: [Activity], other: [Activity]) -> Bool {
  one.size == other.size and every at in 0..one.size {
    one[at].title == other[at].title and one[at].minutes == other[at].minutes
  }
}

// Notes only count as kept if they're in the same place, among as many activities with that title.
spec fn keeps_notes(merged: [Activity], base: Lesson?, side: [Activity]) -> Bool {
  every at, activity in side {
    key = key_at(side, at)
    (has_notes(merged, key, activity.notes) and have_as_many(merged, side, activity.title))
      or (base is some(was) and has_notes(was.timeline.activities, key, activity.notes))
  }
}

spec fn have_as_many(one: [Activity], other: [Activity], title: Str) -> Bool {
  one.count(it => it.title == title) == other.count(it => it.title == title)
}

proof fn no_notes_are_lost(versions: Versions, prefer: Side?) {
  require prefer is not none
    or (versions.outline_winner() is not none and versions.clashing_notes().is_empty())

  spec chosen = settle(versions.outline_winner(), prefer)
  spec merged = versions.merged_activities(chosen, prefer)
  spec mine = versions.mine.lesson.timeline.activities
  spec theirs = versions.theirs.lesson.timeline.activities
  claim if prefer != :theirs { keeps_notes(merged, versions.base?.lesson, mine) }
  claim if prefer != :mine { keeps_notes(merged, versions.base?.lesson, theirs) }

  spec outlined = versions.of(chosen).lesson.timeline.activities

  // Notes that the borrower changed are taken, and the outline that's chosen has their activity.
  prove every at, activity in mine {
    key = key_at(mine, at)
    if prefer != :theirs and versions.base_notes(key) != activity.notes {
      settle(versions.notes_winner(key, chosen), prefer) == :mine
        and have_as_many(outlined, mine, activity.title)
        and any place in 0..outlined.size { key_at(outlined, place) == key }
    }
  }

  // So are the owner's, unless the borrower's are the same.
  prove every key, text in versions.theirs.notes {
    if prefer != :mine and versions.base_notes(key) != text {
      (chosen == :theirs or versions.is_matched(key))
        and versions.of(settle(versions.notes_winner(key, chosen), prefer)).notes.get(key) == text
    }
  } by {
    prove if versions.is_matched(key) { versions.mine.notes.has(key) }
    prove if versions.is_matched(key) and prefer is none {
      versions.notes_winner(key, :mine) is not none
    }
  }

  prove every at, activity in theirs {
    key = key_at(theirs, at)
    if prefer != :mine and versions.base_notes(key) != activity.notes {
      have_as_many(outlined, theirs, activity.title)
        and any place in 0..outlined.size { key_at(outlined, place) == key }
    }
  }
}

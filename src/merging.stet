// Combines what a borrower and an owner have each changed since a fork's base.
import json { Json }
import ./lessons { Draft }
import ./locker/state { Lesson }
import ./timeline { Activity }

// `mine` is the borrower's fork, and `theirs` is the owner's original.
pub type Side = mine | theirs
pub Side is Json

// The names of the parts that clash.
pub data Clash { parts: List<Text> }

// Each part of one side's lesson is either as it was in the base, or still in the merged lesson.
// Notes only count as kept if they're in the same place, among as many activities with that title.
pub spec fn keeps_changes(
  base: Lesson?,
  side: Lesson,
  title: Str,
  period: Str,
  activities: [Activity],
) -> Bool {
  (base?.title == side.title or title == side.title)
    and (has_outline(side, period, activities)
      or (base is some(was) and has_outline(side, was.period, was.timeline.activities)))
    and every at, activity in side.timeline.activities {
      key = key_at(side.timeline.activities, at)
      (has_notes(activities, key, activity.notes)
          and have_as_many(activities, side.timeline.activities, activity.title))
        or (base is some(was) and has_notes(was.timeline.activities, key, activity.notes))
    }
}

spec fn have_as_many(one: [Activity], other: [Activity], title: Str) -> Bool {
  one.count(it => it.title == title) == other.count(it => it.title == title)
}

spec fn has_outline(lesson: Lesson, period: Str, activities: [Activity]) -> Bool {
  lesson.period == period and are_timed_alike(lesson.timeline.activities, activities)
}

spec fn are_timed_alike(one: [Activity], other: [Activity]) -> Bool {
  one.size == other.size and every at in 0..one.size {
    one[at].title == other[at].title and one[at].minutes == other[at].minutes
  }
}

spec fn has_notes(activities: [Activity], key: Key, notes: Str) -> Bool {
  any at in 0..activities.size {
    key_at(activities, at) == key and activities[at].notes == notes
  }
}

// Fails with a Clash if any part clashes and no side is preferred. With no base, every part that
// differs clashes. The result isn't yet known to fit its period.
pub fn merge(base: read Lesson?, mine: Lesson, theirs: Lesson, prefer: Side?) -> Draft {
  claim if prefer is not none { succeeds }
  claim if succeeds and prefer != :theirs {
    keeps_changes(base, mine, result.title, result.period, result.activities)
  }

  claim if succeeds and prefer != :mine {
    keeps_changes(base, theirs, result.title, result.period, result.activities)
  }

  notes = Notes {
    base: if base is some(lesson) { notes_by_key(lesson.timeline.activities) } else { Map() },
    mine: notes_by_key(mine.timeline.activities),
    theirs: notes_by_key(theirs.timeline.activities),
    my_counts: count_titles(mine.timeline.activities),
    their_counts: count_titles(theirs.timeline.activities),
  }

  title_side = winner(base?.title, mine.title, theirs.title)
  var outline_side = winner(base.map(lesson => outline(lesson)), outline(mine), outline(theirs))
  if outline_side is some(side) and notes.outline_drops_a_change(side) { outline_side = none }

  var parts = List<Text>()
  if title_side is none { parts.push("title") }
  if outline_side is none { parts.push("outline") }
  parts.append(notes.clashes(mine.timeline.activities))
  if prefer is none and not parts.is_empty() { fail Clash { parts } }

  title = if (title_side else prefer) == :theirs { theirs.title } else { mine.title }
  chosen: Side = if (outline_side else prefer) == :theirs { :theirs } else { :mine }
  outlined = if chosen == :theirs { theirs } else { mine }
  activities = notes.fill(outlined.timeline.activities, chosen, prefer)

  // Notes that the borrower changed are taken, and the outline that's chosen has their activity.
  prove every at, activity in mine.timeline.activities {
    key = key_at(mine.timeline.activities, at)
    if prefer != :theirs and notes.base.get(key) != activity.notes {
      (notes.side(key, chosen) else prefer) != :theirs
        and have_as_many(outlined.timeline.activities, mine.timeline.activities, activity.title)
        and any place in 0..activities.size { key_at(outlined.timeline.activities, place) == key }
    }
  }

  // So are the owner's, unless the borrower's are the same.
  prove every key, text in notes.theirs {
    if prefer != :mine and notes.base.get(key) != text {
      (chosen == :theirs or notes.is_matched(key))
        and ((notes.side(key, chosen) else prefer) == :theirs or notes.mine.get(key) == text)
    }
  } by {
    prove if notes.is_matched(key) { notes.mine.has(key) }
    prove if notes.is_matched(key) and prefer is none { notes.side(key, :mine) is not none }
  }

  prove every at, activity in theirs.timeline.activities {
    key = key_at(theirs.timeline.activities, at)
    if prefer != :mine and notes.base.get(key) != activity.notes {
      have_as_many(outlined.timeline.activities, theirs.timeline.activities, activity.title)
        and any place in 0..activities.size { key_at(outlined.timeline.activities, place) == key }
    }
  }

  Draft { title, period: outlined.period, activities }
}

// The side whose version of a part is taken, or none if they clash.
fn winner<T: Equal>(base: T?, mine: T, theirs: T) -> Side? {
  if mine == theirs or base == theirs { :mine } else if base == mine { :theirs } else { none }
}

// A lesson's period, and its activities' titles and minutes.
data Outline { period: Text, slots: List<(Text, Int)> }

fn outline(lesson: Lesson) -> Outline {
  slots: List<(Text, Int)> =
    lesson.timeline.activities.map(activity => (activity.title, activity.minutes))
  Outline { period: lesson.period, slots }
}

// An activity's title, and how many before it have the same one.
type Key = (Text, Int)

spec fn key_at(activities: [Activity], at: Int) -> Key {
  require 0 <= at < activities.size

  (activities[at].title, activities[..at].count(it => it.title == activities[at].title))
}

spec fn has_key(activities: [Activity], key: Key) -> Bool {
  0 <= key.1 < activities.count(it => it.title == key.0)
}

proof fn keys_differ(activities: [Activity], first: Int, second: Int) {
  require 0 <= first < second < activities.size
  claim key_at(activities, first) != key_at(activities, second)

  prove activities[..second] == activities[..first] + activities[first..second]
}

fn keys_of(activities: [Activity]) -> List<Key> {
  claim result.size == activities.size
  claim every at, key in result { key == key_at(activities, at) }

  var keys = List<Key>(), seen = Map<Text, Int>()
  for at, activity in activities {
    invariant every title: Text {
      (seen.get(title) else 0) == activities[..at].count(it => it.title == title)
    }

    earlier = seen.get(activity.title) else 0
    keys.push((activity.title, earlier))
    seen[activity.title] = earlier + 1
  }

  keys
}

fn notes_by_key(activities: [Activity]) -> Map<Key, Text> {
  claim every at, activity in activities { result.get(key_at(activities, at)) == activity.notes }
  claim every key, text in result { has_notes(activities, key, text) }
  claim every key: Key { result.has(key) == has_key(activities, key) }

  var notes = Map<Key, Text>()
  for at, key in keys_of(activities) {
    prove every done in 0..at { key_at(activities, done) != key } by {
      keys_differ(activities, done, at)
    }

    notes[key] = activities[at].notes
  }

  notes
}

fn count_titles(activities: [Activity]) -> Map<Text, Int> {
  claim every title: Text {
    (result.get(title) else 0) == activities.count(it => it.title == title)
  }

  var counts = Map<Text, Int>()
  for activity in activities { counts.increment(activity.title) }
  counts
}

data Notes {
  base: Map<Key, Text>,
  mine: Map<Key, Text>,
  theirs: Map<Key, Text>,
  my_counts: Map<Text, Int>,
  their_counts: Map<Text, Int>,
}

// If one side has more activities with a title than the other, there's no telling which is which.
fn Notes.is_matched(self, key: Key) -> Bool { @my_counts.get(key.0) == @their_counts.get(key.0) }

// Whose notes an activity of the side `own` takes, or none if they clash.
fn Notes.side(self, key: Key, own: Side) -> Side? {
  if @is_matched(key) { winner(@base.get(key), @mine[key], @theirs[key]) } else { own }
}

// Names the notes that clash, by their place among the borrower's activities.
fn Notes.clashes(self, activities: [Activity]) -> List<Text> {
  claim if result.is_empty() {
    every at in 0..activities.size { @side(key_at(activities, at), :mine) is not none }
  }

  var parts = List<Text>()
  for at, key in keys_of(activities) {
    if @side(key, :mine) is none { parts.push("activities[{at}].notes") }
  }

  parts
}

// Whether the other side changed notes that would have no place in this side's outline.
fn Notes.outline_drops_a_change(self, side: Side) -> Bool {
  other = if side == :mine { @theirs } else { @mine }
  other.any((key, notes) => not @is_matched(key) and @base.get(key) != notes)
}

// Returns the activities of the side `own`, each with the notes that it takes.
fn Notes.fill(self, activities: [Activity], own: Side, prefer: Side?) -> List<Activity> {
  claim are_timed_alike(activities, result)
  claim every title: Text { have_as_many(result, activities, title) }
  claim every at, activity in result {
    key = key_at(activities, at)
    taken = if (@side(key, own) else prefer) == :theirs { @theirs.get(key) } else { @mine.get(key) }
    key_at(result, at) == key and taken == activity.notes
  }

  var filled = List<Activity>()
  for at, key in keys_of(activities) {
    notes = if (@side(key, own) else prefer) == :theirs { @theirs[key] } else { @mine[key] }
    filled.push(Activity { ..activities[at], notes })
  }

  filled
}

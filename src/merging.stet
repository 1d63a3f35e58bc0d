// Combines what a borrower and an owner have each changed since a fork's base.
import json { Json }
import ./lessons { Draft }
import ./locker/state { Lesson }
import ./timeline { Activity }

// `mine` is the borrower's fork, and `theirs` is the owner's original.
pub type Side = mine | theirs
pub Side is Json

// The names of the parts that clash.
pub data Clash { parts: List<Text> }

// Fails with a Clash if any part clashes and no side is preferred. With no base, every part that
// differs clashes. The result isn't yet known to fit its period.
pub fn merge(base: read Lesson?, mine: Lesson, theirs: Lesson, prefer: Side?) -> Draft {
  notes = Notes {
    base: if base is some(lesson) { notes_by_key(lesson.timeline.activities) } else { Map() },
    mine: notes_by_key(mine.timeline.activities),
    theirs: notes_by_key(theirs.timeline.activities),
  }

  title_side = winner(base?.title, mine.title, theirs.title)
  var outline_side = winner(base.map(lesson => outline(lesson)), outline(mine), outline(theirs))
  if outline_side == :theirs and notes.theirs_drops_a_change() { outline_side = none }

  var parts = List<Text>()
  if title_side is none { parts.push("title") }
  if outline_side is none { parts.push("outline") }
  for at, key in keys_of(mine.timeline.activities) {
    if notes.side(key) is none { parts.push("activities[{at}].notes") }
  }

  if prefer is none and not parts.is_empty() { fail Clash { parts } }

  title = if (title_side else prefer) == :theirs { theirs.title } else { mine.title }
  outlined = if (outline_side else prefer) == :theirs { theirs } else { mine }
  Draft {
    title,
    period: outlined.period,
    activities: notes.fill(outlined.timeline.activities, prefer),
  }
}

// The side whose version of a part is taken, or none if they clash.
fn winner<T: Equal>(base: T?, mine: T, theirs: T) -> Side? {
  if mine == theirs or base == theirs { :mine } else if base == mine { :theirs } else { none }
}

// A lesson's period, and its activities' titles and minutes.
data Outline { period: Text, slots: List<(Text, Int)> }

fn outline(lesson: Lesson) -> Outline {
  slots: List<(Text, Int)> =
    lesson.timeline.activities.map(activity => (activity.title, activity.minutes))
  Outline { period: lesson.period, slots }
}

// An activity's title, and how many before it have the same one. Activities match if these do.
type Key = (Text, Int)

fn keys_of(activities: [Activity]) -> List<Key> {
  var keys = List<Key>(), seen = Map<Text, Int>()
  for activity in activities {
    earlier = seen.get(activity.title) else 0
    keys.push((activity.title, earlier))
    seen[activity.title] = earlier + 1
  }

  keys
}

fn notes_by_key(activities: [Activity]) -> Map<Key, Text> {
  var notes = Map<Key, Text>()
  for at, key in keys_of(activities) { notes[key] = activities[at].notes }
  notes
}

data Notes { base: Map<Key, Text>, mine: Map<Key, Text>, theirs: Map<Key, Text> }

// An activity that only one side has keeps that side's notes.
fn Notes.side(self, key: Key) -> Side? {
  mine = @mine.get(key) else return :theirs
  theirs = @theirs.get(key) else return :mine
  winner(@base.get(key), mine, theirs)
}

fn Notes.theirs_drops_a_change(self) -> Bool {
  @mine.any((key, notes) => not @theirs.has(key) and @base.get(key) != notes)
}

// Returns one side's activities, each with the notes that it takes.
fn Notes.fill(self, activities: [Activity], prefer: Side?) -> List<Activity> {
  var filled = List<Activity>()
  for at, key in keys_of(activities) {
    notes = if (@side(key) else prefer) == :theirs { @theirs[key] } else { @mine[key] }
    filled.push(Activity { ..activities[at], notes })
  }

  filled
}

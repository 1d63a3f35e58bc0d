// Tells a lesson's activities apart, by their titles and places, so that a merge can match them.
import ./locker/state { Lesson }
import ./timeline { Activity }

// An activity's title, and how many before it have the same one.
pub type Key = (Text, Int)

pub spec fn key_at(activities: [Activity], at: Int) -> Key {
  require 0 <= at < activities.size

  (activities[at].title, activities[..at].count(it => it.title == activities[at].title))
}

spec fn are_keys_of(keys: [Key], activities: [Activity]) -> Bool {
  keys.size == activities.size and every at, key in keys { key == key_at(activities, at) }
}

pub spec fn has_notes(activities: [Activity], key: Key, notes: Str) -> Bool {
  any at in 0..activities.size {
    key_at(activities, at) == key and activities[at].notes == notes
  }
}

spec fn has_key(activities: [Activity], key: Key) -> Bool {
  0 <= key.1 < activities.count(it => it.title == key.0)
}

// One version of a lesson, with its activities ready to be looked up.
pub type Version {
  pub readonly lesson: read Lesson,
  pub readonly keys: List<Key>,
  pub readonly notes: Map<Key, Text>,
  pub readonly title_counts: Map<Text, Int>,
}
  claim are_keys_of(@keys, @lesson.timeline.activities)
  claim every at, activity in @lesson.timeline.activities {
    @notes.get(key_at(@lesson.timeline.activities, at)) == activity.notes
  }
  claim every key, text in @notes { has_notes(@lesson.timeline.activities, key, text) }
  claim every key: Key { @notes.has(key) == has_key(@lesson.timeline.activities, key) }
  claim every title: Text {
    (@title_counts.get(title) else 0) == @lesson.timeline.activities.count(it => it.title == title)
  }

pub fn Version.new(lesson: Lesson) -> Version {
  activities = lesson.timeline.activities
  keys = keys_of(activities)
  notes = notes_by_key(activities, keys)
  Version { lesson, keys, notes, title_counts: count_titles(activities) }
}

proof fn keys_differ(activities: [Activity], first: Int, second: Int) {
  require 0 <= first < second < activities.size
  claim key_at(activities, first) != key_at(activities, second)

  prove activities[..second] == activities[..first] + activities[first..second]
}

fn keys_of(activities: [Activity]) -> List<Key> {
  claim result.size == activities.size
  claim every at, key in result { key == key_at(activities, at) }

  var keys = List<Key>(), seen = Map<Text, Int>()
  for at, activity in activities {
    invariant every title: Text {
      (seen.get(title) else 0) == activities[..at].count(it => it.title == title)
    }

    earlier = seen.get(activity.title) else 0
    keys.push((activity.title, earlier))
    seen[activity.title] = earlier + 1
  }

  keys
}

fn notes_by_key(activities: [Activity], keys: [Key]) -> Map<Key, Text> {
  proved require are_keys_of(keys, activities)
  claim every at, activity in activities { result.get(key_at(activities, at)) == activity.notes }
  claim every key, text in result { has_notes(activities, key, text) }
  claim every key: Key { result.has(key) == has_key(activities, key) }

  var notes = Map<Key, Text>()
  for at, key in keys {
    prove every done in 0..at { key_at(activities, done) != key } by {
      keys_differ(activities, done, at)
    }

    notes[key] = activities[at].notes
  }

  notes
}

fn count_titles(activities: [Activity]) -> Map<Text, Int> {
  claim every title: Text {
    (result.get(title) else 0) == activities.count(it => it.title == title)
  }

  var counts = Map<Text, Int>()
  for activity in activities { counts.increment(activity.title) }
  counts
}

// Makes a lesson that fills its period, from a draft or by editing another lesson.
import error
import ./locker/state { Lesson, State }
import ./timeline { Activity, Misfit, Timeline }
import ./titles { Title }

// `period` is a period's id.
pub data Draft { title: Title, period: Text, activities: List<Activity> }

pub spec fn draft_of(lesson: Lesson) -> Draft {
  Draft { title: lesson.title, period: lesson.period, activities: lesson.timeline.activities }
}

// By how many minutes the activities run over the period, or if it's negative, short of it. It's
// none if there's no such period.
pub spec fn excess_of(state: State, period_id: Str, activities: [Activity]) -> Int? {
  period = state.periods.row(period_id) else return none
  activities.sum(activity => activity.minutes) - period.minutes
}

pub spec fn is_written_from(lesson: Lesson, draft: Draft) -> Bool {
  lesson.title == draft.title
    and lesson.period == draft.period
    and lesson.timeline.activities == draft.activities
}

// Fails with a Misfit unless the activities fill the period, at the length that it has now.
pub fn from_draft(state: State, draft: Draft) -> Lesson {
  spec planned = draft.activities.sum(activity => activity.minutes)
  claim if state.periods.row(draft.period) is some(period) {
    if planned > period.minutes {
      fails Misfit.over(by) and by == planned - period.minutes
    } else if planned < period.minutes {
      fails Misfit.short(by) and by == period.minutes - planned
    } else {
      succeeds and result.timeline.period_minutes == period.minutes
    }
  } else {
    fails
  }

  claim if succeeds { is_written_from(result, draft) }

  period = state.periods.get(draft.period)
    else fail error.new(422, "There's no such period.", code: "no_such_period")
  timeline = Timeline(period.minutes, draft.activities)
  Lesson { title: draft.title, period: draft.period, timeline }
}

// What's left out stays as it was, and `activities` replaces the whole sequence.
pub data Edits { title: Title? = none, period: Text? = none, activities: List<Activity>? = none }

// The edit that sends all of this lesson.
pub fn edits_to(lesson: Lesson) -> Edits {
  claim result.title == lesson.title
    and result.period == lesson.period
    and result.activities == lesson.timeline.activities

  Edits { title: lesson.title, period: lesson.period, activities: lesson.timeline.activities }
}

pub spec fn has_edits(after: Lesson, before: Lesson, edits: Edits) -> Bool {
  after.title == (edits.title else before.title)
    and after.period == (edits.period else before.period)
    and after.timeline.activities == (edits.activities else before.timeline.activities)
}

// The excess of the lesson as it would be after the edits, or none if they send nothing.
pub spec fn excess_after(state: State, lesson: Lesson, edits: Edits) -> Int? {
  if edits.title is none and edits.period is none and edits.activities is none { return none }
  excess_of(
    state,
    edits.period else lesson.period,
    edits.activities else lesson.timeline.activities,
  )
}

// The edited lesson has to fit as a whole, whichever parts were sent.
pub fn edited(state: State, lesson: Lesson, edits: Edits) -> Lesson {
  spec excess = excess_after(state, lesson, edits)
  claim succeeds == (excess == 0)
  claim if excess is some(minutes) and minutes != 0 {
    fails Misfit(misfit) and misfit.reports(minutes)
  }

  claim if succeeds { has_edits(result, lesson, edits) }

  if edits == Edits {} {
    fail error.bad_request("Send a title, a period or activities.", code: "empty_edit")
  }

  from_draft(state, Draft {
    title: edits.title else lesson.title,
    period: edits.period else lesson.period,
    activities: edits.activities else lesson.timeline.activities,
  })
}

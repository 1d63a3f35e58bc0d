// Turns what a teacher sends into a lesson that can be saved, or says why it can't be.
import error
import json { Json }
import server/http { Response }
import ./locker/state { Lesson, State }
import ./timeline { Activity, ActivityMinutes, Misfit, Timeline, Title }
import ./titles { SentTitle }

// `period` is a period's id.
pub data Draft { title: Title, period: Text, activities: List<Activity> }

pub spec fn draft_of(lesson: Lesson) -> Draft {
  Draft { title: lesson.title, period: lesson.period, activities: lesson.timeline.activities }
}

// By how many minutes the activities run over the period, or if it's negative, short of it. It's
// none if there's no such period.
pub spec fn excess_of(state: State, period_id: Str, activities: [Activity]) -> Int? {
  period = state.periods.row(period_id) else return none
  activities.sum(activity => activity.minutes) - period.minutes
}

pub spec fn is_written_from(lesson: Lesson, draft: Draft) -> Bool {
  lesson.title == draft.title
    and lesson.period == draft.period
    and lesson.timeline.activities == draft.activities
}

// Fails with a Misfit unless the activities fill the period, at the length that it has now.
pub fn from_draft(state: State, draft: Draft) -> Lesson {
  spec planned = draft.activities.sum(activity => activity.minutes)
  claim if state.periods.row(draft.period) is some(period) {
    if planned > period.minutes {
      fails Misfit.over(by) and by == planned - period.minutes
    } else if planned < period.minutes {
      fails Misfit.short(by) and by == period.minutes - planned
    } else {
      succeeds and result.timeline.period_minutes == period.minutes
    }
  } else {
    fails
  }

  claim if succeeds { is_written_from(result, draft) }

  period = state.periods.get(draft.period)
    else fail error.new(422, "There's no such period.", code: "no_such_period")
  timeline = Timeline(period.minutes, draft.activities)
  Lesson { title: draft.title, period: draft.period, timeline }
}

// What's left out stays as it was, and `activities` replaces the whole sequence.
pub data Edits { title: Title? = none, period: Text? = none, activities: List<Activity>? = none }

// A request is read into these, which check its titles. A Draft or Edits may have stored titles, as
// a restore's or an update's does, so neither can be read from JSON.
pub data ActivityInput { title: SentTitle, minutes: ActivityMinutes, notes: Text = "" }
pub data DraftInput is Json { title: SentTitle, period: Text, activities: List<ActivityInput> }

pub data EditsInput {
  title: SentTitle? = none,
  period: Text? = none,
  activities: List<ActivityInput>? = none,
}

pub EditsInput is Json { null_is_none = false }

pub fn DraftInput.to_draft(self) -> Draft {
  Draft { title: @title, period: @period, activities: to_activities(@activities) }
}

pub fn EditsInput.to_edits(self) -> Edits {
  Edits { title: @title, period: @period, activities: @activities.map(sent => to_activities(sent)) }
}

fn to_activities(sent: [ActivityInput]) -> List<Activity> {
  sent.map(it => Activity { title: it.title, minutes: it.minutes, notes: it.notes })
}

// The edit that sends all of this lesson.
pub fn edits_to(lesson: Lesson) -> Edits {
  claim result.title == lesson.title
    and result.period == lesson.period
    and result.activities == lesson.timeline.activities

  Edits { title: lesson.title, period: lesson.period, activities: lesson.timeline.activities }
}

pub spec fn has_edits(after: Lesson, before: Lesson, edits: Edits) -> Bool {
  after.title == (edits.title else before.title)
    and after.period == (edits.period else before.period)
    and after.timeline.activities == (edits.activities else before.timeline.activities)
}

// The excess of the lesson as it would be after the edits, or none if they send nothing.
pub spec fn excess_after(state: State, lesson: Lesson, edits: Edits) -> Int? {
  if edits.title is none and edits.period is none and edits.activities is none { return none }
  excess_of(
    state,
    edits.period else lesson.period,
    edits.activities else lesson.timeline.activities,
  )
}

// The edited lesson has to fit as a whole, whichever parts were sent.
pub fn edited(state: State, lesson: Lesson, edits: Edits) -> Lesson {
  spec excess = excess_after(state, lesson, edits)
  claim succeeds == (excess == 0)
  claim if excess is some(minutes) and minutes != 0 {
    fails Misfit(misfit) and misfit.reports(minutes)
  }

  claim if succeeds { has_edits(result, lesson, edits) }

  if edits == Edits {} {
    fail error.bad_request("Send a title, a period or activities.", code: "empty_edit")
  }

  from_draft(state, Draft {
    title: edits.title else lesson.title,
    period: edits.period else lesson.period,
    activities: edits.activities else lesson.timeline.activities,
  })
}

// An error's usual fields, and the minutes as a number too.
data Refusal is Json {
  error: Text,
  message: Text,
  minutes_over: Int? = none,
  minutes_short: Int? = none,
}

// The reply is a 422 whose JSON has the minutes over or short, and not both.
pub spec fn tells_excess(reply: Response, excess: Int) -> Bool {
  reply.status == 422 and reply.bytes() is some(body) and any refusal: Refusal {
    json.spells(body, refusal)
      and if excess > 0 {
        refusal.error == "runs_over"
          and refusal.minutes_over == excess
          and refusal.minutes_short is none
      } else {
        refusal.error == "runs_short"
          and refusal.minutes_short == -excess
          and refusal.minutes_over is none
      }
  }
}

pub fn refuse(misfit: Misfit) -> Response {
  claim result.status == 422
  claim every excess: Int {
    if misfit.reports(excess) { tells_excess(result, excess) }
  }

  refusal = match misfit {
    :over(minutes) => Refusal {
      error: "runs_over",
      message: "The activities run {minutes.with_noun("minute", "minutes")} over the period.",
      minutes_over: minutes,
    }
    :short(minutes) => Refusal {
      error: "runs_short",
      message: "The activities run {minutes.with_noun("minute", "minutes")} short of the period.",
      minutes_short: minutes,
    }
  }

  http.json(422, json.encode(refusal))
}

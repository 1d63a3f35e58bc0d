// A sequence of activities that fills a class period exactly.
import json { Json }
import server/store
import ./titles { Title }

pub type PeriodMinutes = Int where 1 <= it <= 1_440

// This goes far beyond the longest period, so that a typo is still told how far over it runs.
pub type ActivityMinutes = Int where 1 <= it <= 1_000_000

pub data Activity is Json { title: Title, minutes: ActivityMinutes, notes: Text = "" }

pub type Timeline {
  pub readonly period_minutes: PeriodMinutes,
  pub readonly activities: List<Activity>,
}
  claim @activities.sum(activity => activity.minutes) == @period_minutes

pub Timeline is store.Row, Equal

// By how many minutes some activities miss the end of their period.
pub type Misfit = over(Int) | short(Int)

// `excess` is the activities' total less the period's length, so it's negative if they're short.
pub spec fn Misfit.reports(self, excess: Int) -> Bool {
  match self {
    :over(minutes) => excess > 0 and minutes == excess
    :short(minutes) => excess < 0 and minutes == -excess
  }
}

pub fn Timeline.new(period_minutes: PeriodMinutes, activities: [Activity]) -> Timeline {
  spec planned = activities.sum(activity => activity.minutes)
  claim succeeds == (planned == period_minutes)
  claim if succeeds {
    result.period_minutes == period_minutes and result.activities == activities
  }

  claim if planned > period_minutes { fails Misfit.over(by) and by == planned - period_minutes }
  claim if planned < period_minutes { fails Misfit.short(by) and by == period_minutes - planned }

  var left: Int = period_minutes
  for activity in activities { left -= activity.minutes }
  if left < 0 { fail Misfit.over(-left) }
  if left > 0 { fail Misfit.short(left) }
  Timeline { period_minutes, activities }
}

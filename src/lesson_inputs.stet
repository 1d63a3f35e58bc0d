// Reads a request's draft or edits, and checks their titles. A Draft or Edits may have stored
// titles, as a restore's or an update's does, so neither can be read from JSON itself.
import json { Json }
import ./lessons { Draft, Edits }
import ./timeline { Activity, ActivityMinutes }
import ./titles { TitleInput }

pub data ActivityInput { title: TitleInput, minutes: ActivityMinutes, notes: Text = "" }
pub data DraftInput is Json { title: TitleInput, period: Text, activities: List<ActivityInput> }

pub data EditsInput {
  title: TitleInput? = none,
  period: Text? = none,
  activities: List<ActivityInput>? = none,
}

pub EditsInput is Json { null_is_none = false }

pub fn DraftInput.to_draft(self) -> Draft {
  Draft { title: @title, period: @period, activities: to_activities(@activities) }
}

pub fn EditsInput.to_edits(self) -> Edits {
  Edits { title: @title, period: @period, activities: @activities.map(sent => to_activities(sent)) }
}

fn to_activities(sent: [ActivityInput]) -> List<Activity> {
  sent.map(it => Activity { title: it.title, minutes: it.minutes, notes: it.notes })
}

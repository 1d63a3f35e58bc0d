// How plans are sent. These types are apart from the stored ones, so that a field that's added to a
// row isn't sent by accident.
import json { Json }
import ./locker/access { Visible }
import ./locker/state { State }
import ./timeline { Activity }

pub data Person is Json { id: Text, name: Text }

pub data CreditView is Json { plan: Text, author: Person, revision: Int }

pub data PlanView {
  id: Text,
  owner: Person,
  title: Text,
  period: Text,
  minutes: Int,
  fits_period: Bool,  // false if the period's length has since changed, or it was removed
  shared: Bool,
  revision: Int,
  credit: CreditView?,
  activities: List<Activity>? = none,  // Lists leave these out.
}

pub PlanView is Json

pub fn summary(state: State, visible: Visible) -> PlanView {
  lesson = visible.plan.lesson
  PlanView {
    id: visible.id,
    owner: person(state, visible.owner),
    title: lesson.title,
    period: lesson.period,
    minutes: lesson.timeline.period_minutes,
    fits_period: state.fits_period(lesson),
    shared: visible.is_shared,
    revision: visible.plan.revision,
    credit: visible.plan.credit.map(credit => CreditView {
      plan: credit.plan,
      author: person(state, credit.author),
      revision: credit.revision,
    }),
  }
}

pub fn whole(state: State, visible: Visible) -> PlanView {
  PlanView { ..summary(state, visible), activities: visible.plan.lesson.timeline.activities }
}

fn person(state: State, id: Str) -> Person {
  teacher = state.teachers.get(id) else panic("a teacher's record is never removed")
  Person { id, name: teacher.name }
}

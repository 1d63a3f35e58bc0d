// The earlier revisions of each plan, which only its owner may read.
import error
import ./access { Viewer }
import ./state {
  max_revisions_per_plan, max_revisions_per_teacher, Plan, Replaced, RevisionKey, Stamp, State,
}

// The plan as it was at that revision, if it's the teacher's and that one is current or still kept.
pub spec fn revision_at(state: State, teacher_id: Str, id: Str, number: Int) -> Plan? {
  if state.plans.row(id)?.owner != teacher_id { return none }
  if state.plan_at(id)?.revision == number { return state.plan_at(id) }
  state.history.row((teacher_id, id, number))?.plan
}

pub fn revision(state: State, viewer: Viewer, id: Str, number: Int) -> Plan {
  claim succeeds == (revision_at(state, viewer.id, id, number) is not none)
  claim if succeeds { revision_at(state, viewer.id, id, number) == result }

  current = current_revision(state, viewer, id)
  if number == current.revision { return current }
  state.history.get((viewer.id, id, number))?.plan
    else fail error.not_found("That revision isn't kept.")
}

// From the current one back.
pub fn revisions(state: State, viewer: Viewer, id: Str) -> List<Plan> {
  claim succeeds == (state.plans.row(id)?.owner == viewer.id)

  var found: List<Plan> = [current_revision(state, viewer, id)]
  for row in state.history.all().under((viewer.id, id)).reversed() { found.push(row.value().plan) }
  found
}

fn current_revision(state: State, viewer: Viewer, id: Str) -> Plan {
  access.own_plan(state, viewer, id, refusal: "Only its owner can see this plan's history.")
}

// The history has gained this revision and no other. Any that it has lost are the same owner's.
pub spec fn has_added(after: State, before: State, owner: Str, id: Str, plan: Plan) -> Bool {
  every key: RevisionKey {
    if key.0 == owner and key.1 == id and key.2 == plan.revision {
      after.history.row(key)?.plan == plan
    } else {
      after.history.row(key) == before.history.row(key)
        or (key.0 == owner and after.history.row(key) is none)
    }
  }
}

// Adds the revision that an edit replaces to its plan's history.
internal fn keep(edit state: State, viewer: Viewer, id: Str, take plan: Plan, stamp: Stamp) {
  state.history.remove((viewer.id, id, plan.revision - max_revisions_per_plan))

  // This comes second, since the plan's own limit may have just made room.
  if state.history.count_under(viewer.id) >= max_revisions_per_teacher {
    state.history.remove(replaced_longest_ago(state, viewer))
  }

  state.history.insert((viewer.id, id, plan.revision), Replaced { plan, order: stamp.order })
}

fn replaced_longest_ago(state: State, viewer: Viewer) -> RevisionKey {
  [oldest] = state.history.all_by(it => it.age).under(viewer.id).limit(1).keys()
    else panic("a full history isn't empty")
  oldest
}

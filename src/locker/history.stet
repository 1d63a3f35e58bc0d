// The earlier revisions of each plan, which only its owner may read.
import error
import ./access { Viewer }
import ./state {
  max_revisions_per_plan, max_revisions_per_teacher, Plan, Replaced, RevisionKey, Stamp, State,
}

// The plan as it was at that revision, if it's the teacher's and that one is current or still kept.
pub spec fn revision_at(state: State, teacher_id: Str, id: Str, number: Int) -> Plan? {
  if state.plans.row(id)?.owner != teacher_id { return none }
  if state.plan_at(id)?.revision == number { return state.plan_at(id) }
  state.history.row((teacher_id, id, number))?.plan
}

pub fn revision(state: State, viewer: Viewer, id: Str, number: Int) -> Plan {
  claim succeeds == (revision_at(state, viewer.id, id, number) is not none)
  claim if succeeds { revision_at(state, viewer.id, id, number) == result }

  current = current_revision(state, viewer, id)
  if number == current.revision { return current }
  state.history.get((viewer.id, id, number))?.plan
    else fail error.not_found("That revision isn't kept.")
}

// From the current one back.
pub fn revisions(state: State, viewer: Viewer, id: Str) -> List<Plan> {
  claim succeeds == (state.plans.row(id)?.owner == viewer.id)
  claim if succeeds {
    every plan in result {
      any number: Int { revision_at(state, viewer.id, id, number) == plan }
    }
  }

  current = current_revision(state, viewer, id)
  numbers = List.filled_by(max_revisions_per_plan, back => current.revision - 1 - back)
  earlier = numbers.map(number => state.history.get((viewer.id, id, number)))
  kept = earlier.filter_map(row => row?.plan)
  prove revision_at(state, viewer.id, id, current.revision) == current
  prove every back, row in earlier {
    revision_at(state, viewer.id, id, numbers[back]) == row?.plan
  }

  prove every plan in kept {
    any number: Int { revision_at(state, viewer.id, id, number) == plan }
  }

  [current] + kept
}

fn current_revision(state: State, viewer: Viewer, id: Str) -> Plan {
  access.own_plan(state, viewer, id, refusal: "Only its owner can see this plan's history.")
}

// The history has gained this revision and no other. Any that it has lost are the same owner's, and
// were past a limit.
pub spec fn has_added(after: State, before: State, owner: Str, id: Str, plan: Plan) -> Bool {
  every key: RevisionKey {
    if key.0 == owner and key.1 == id and key.2 == plan.revision {
      before.history.row(key) is none and after.history.row(key)?.plan == plan
    } else {
      after.history.row(key) == before.history.row(key)
        or (key.0 == owner
          and after.history.row(key) is none
          and is_past_a_limit(before, key, id, plan.revision))
    }
  }
}

// As revision `number` of the plan `id` is replaced, the one at `key` would be its 21st earlier
// one, or it's the oldest of a teacher who has 2,000.
spec fn is_past_a_limit(state: State, key: RevisionKey, id: Str, number: Int) -> Bool {
  (key.1 == id and key.2 == number - 20)
    or (state.history.count_in(:under(key.0)) >= 2_000
      and state.history.row(key) is some(lost)
      and every other: RevisionKey {
        if other.0 == key.0 and state.history.row(other) is some(kept) {
          lost.order <= kept.order or (other.1 == id and other.2 == number - 20)
        }
      })
}

// Adds the revision that an edit replaces to its plan's history.
internal fn keep(edit state: State, viewer: Viewer, id: Str, take plan: Plan, stamp: Stamp) {
  require not state.history.has((viewer.id, id, plan.revision))
  claim identical(state, State { ..old state, history: state.history })
  claim has_added(state, old state, viewer.id, id, old plan)

  state.history.remove((viewer.id, id, plan.revision - max_revisions_per_plan))

  // This comes second, since the plan's own limit may have just made room.
  if state.history.count_under(viewer.id) >= max_revisions_per_teacher {
    state.history.remove(replaced_longest_ago(state, viewer))
  }

  state.history.insert((viewer.id, id, plan.revision), Replaced { plan, order: stamp.order })
}

fn replaced_longest_ago(state: State, viewer: Viewer) -> RevisionKey {
  claim result.0 == viewer.id
  claim state.history.row(result) is some(oldest) and every other: RevisionKey {
    if other.0 == viewer.id and state.history.row(other) is some(kept) {
      oldest.order <= kept.order
    }
  }

  [key] = state.history.all_by(it => it.age).under(viewer.id).limit(1).keys()
    else panic("a full history isn't empty")
  key
}

internal fn delete(edit state: State, viewer: Viewer, id: Str) {
  claim identical(state, State { ..old state, history: state.history })
  claim every owner: Text, plan: Text, number: Int {
    identical(
      state.history.row((owner, plan, number)),
      if owner == viewer.id and plan == id {
        none
      } else {
        (old state).history.row((owner, plan, number))
      },
    )
  }

  _ = state.history.remove_range(:under((viewer.id, id)))
}

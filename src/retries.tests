// What the server keeps so that it can answer a write that's sent again under its idempotency key.
import server/scenarios { Call, stored_rows }
import ./helpers { School, SentActivity, activity, plan_json, with_school }

fn lab_with_notes(size: Int) -> List<SentActivity> { [activity("Lab", 50, "n".repeat(size))] }

fn stored_size() -> Int { stored_rows().sum(row => row.key.size + row.value.size) }

test "once its history is full, renaming a large plan doesn't store another copy each time"
    with scenarios {
  with_school(school => {
    id = school.write_plan(school.ann, "Cells", lab_with_notes(60_000))
    for _ in 0..20 {
      expect school.ann.patch("/plans/{id}", `{"title":"Cell"}`).status() == 200
    }

    before = stored_size()
    for key in 0..10 {
      ann = school.ann.with_header("idempotency-key", "{key}")
      expect ann.patch("/plans/{id}", `{"title":"Cell"}`).status() == 200
    }

    expect stored_size() - before < 60_000
  })
}

// Every write whose reply has a plan in it. The other replies are short whatever was sent.
type Save = create | revise | fork | revise_fork | restore | update
type Kilobytes = Int where 0 <= it <= 65

// Saves whatever has to come first, and returns the request, which has a key.
fn prepare(school: School, save: Save, activities: [SentActivity]) -> Call {
  ann = school.ann.with_header("idempotency-key", "once")
  bo = school.bo.with_header("idempotency-key", "once")
  rename = `{"title":"Cell"}`
  match save {
    :create => ann.new_request("POST", "/plans", plan_json("Cells", school.single, activities))
    :revise | :restore => {
      path = "/plans/{school.write_plan(school.ann, "Cells", activities)}"
      if save is :revise { return ann.new_request("PATCH", path, rename) }
      ann.new_request("POST", "{path}/restore", `{"revision":1}`)
    }
    :fork => bo.new_request("PATCH", "/borrowed/{school.lend_plan("Cells", activities)}", rename)
    :revise_fork | :update => {
      (id, _) = school.fork_cells(rename, base: activities)
      if save is :revise_fork { return bo.new_request("PATCH", "/borrowed/{id}", rename) }
      school.revise(id, rename)
      bo.new_request("POST", "/borrowed/{id}/update", `{}`)
    }
  }
}

// test/full_locker.stet checks how many keys a teacher may have, so the two bound what they can
// store.
test "a key keeps at most 16 KiB of reply, and its write is never done twice" (notes: Kilobytes)
    with scenarios {
  with_school(school => {
    request = prepare(school, each(Save.all), lab_with_notes(notes * 1_000))
    first = request.send()
    expect first.status() is 200 | 201

    // A row also has the key and a hash of the request, and is measured here as escaped JSON.
    [kept] = stored_rows("kit_keys_used") else panic("one key was sent")
    expect kept.value.size < 18_000

    plans = stored_rows("plans")
    again = request.send()
    expect not plans.is_empty() and stored_rows("plans") == plans
    if first.body.size <= 16_384 {
      expect again.status() == first.status() and again.body == first.body
    } else {
      expect again.status() == 409 and again.text_at("error") == "already_done"
    }
  })
}

// Runs actions on the server and on a plain model, which is written from the spec and README.md and
// calls none of the server's code. After each, everyone has to see the same in both.
import json { Json }
import random
import server/scenarios { Reply, TestClient, kill, start }
import ./helpers {
  School, SentActivity, created_id, id_of, period_json, set_department, with_school, send_restore,
  send_update,
}
import ./merge_model { ModelLesson, plain_merge }

type Who = ann | bo | cy
type Preference = mine | theirs
type Subject = science | history
type Pick = Int where 0 <= it < 4  // one of the plans or periods ever made, newest first

table Length | minutes: Int {
  usual      | 50
  reduced    | 45
}

// How some activities compare with the period that they're sent for.
table Timing | excess: Int {
  exact      | 0
  over       | 7
  short      | -3
}

// The parts that an edit sends. With no `timing`, `annotated` sends the activities as they were,
// but for new notes on that one.
data Parts {
  has_title: Bool = false,
  period: Pick? = none,
  timing: Timing? = none,
  annotated: Pick? = none,
}

type Action =
  | write(Who, Pick, Timing)
  | revise(Who, Pick, Parts)
  | restore(Who, Pick, back: Pick)
  | delete(Who, Pick)
  | share(Who, Pick)
  | withdraw(Who, Pick)
  | borrow(Who, Pick)
  | edit_borrowed(Who, Pick, Parts)
  | update(Who, Pick, Preference?)
  | give_back(Who, Pick)
  | assign(Who, Subject?)
  | add_period(Length)
  | set_period(Pick, Length)
  | remove_period(Pick)
  | crash

type Actions = List<Action> where it.size <= 16

// What the server is sent, and what it should send back.
data Body is Json {
  title: Text? = none,
  period: Text? = none,
  activities: List<SentActivity>? = none,
}

data Person is Json { id: Text, name: Text }
data ShownCredit is Json { plan: Text, author: Person, revision: Int }

data ShownPlan is Json {
  id: Text,
  owner: Person,
  title: Text,
  period: Text,
  minutes: Int,
  fits_period: Bool,
  shared: Bool,
  revision: Int,
  credit: ShownCredit?,
  activities: List<SentActivity>?,
}

data ShownLoan is Json { id: Text, status: Text, plan: ShownPlan?, newer: Int? }

data ShownRevision is Json {
  revision: Int,
  title: Text,
  period: Text,
  minutes: Int,
  fits_period: Bool,
  activities: List<SentActivity>?,
}

data ModelPlan {
  id: Text,
  owner: Who,
  lesson: ModelLesson,
  credit: ShownCredit? = none,
  revision: Int = 1,
  earlier: List<ModelLesson> = [],  // from revision 1, including those that are no longer kept
  is_shared: Bool = false,
  is_deleted: Bool = false,
}

// `original` and `own_copy` are positions in `plans`.
data ModelLoan { borrower: Who, original: Int, own_copy: Int? = none, base: ModelPlan? = none }

data ModelPeriod { id: Text, minutes: Int? }  // A period that was removed has no minutes.

data Model {
  people: List<Person>,
  periods: List<ModelPeriod>,
  subjects: List<Subject?> = [:science, :science, :history],
  plans: List<ModelPlan> = [],
  loans: List<ModelLoan> = [],
  steps: Int = 0,  // This makes each title and opener different from all before it.
}

fn client(school: School, who: Who) -> TestClient { [school.ann, school.bo, school.cy][Int(who)] }

fn Model.new(school: School) -> Model {
  Model {
    people: Who.all.map(who => Person { id: id_of(client(school, who)), name: who.name }),
    periods: [
      ModelPeriod { id: school.double, minutes: 100 },
      ModelPeriod { id: school.single, minutes: 50 },
    ],
  }
}

fn position(pick: Pick, size: Int) -> Int { size - 1 - pick % size }

fn Model.minutes_of(self, period_id: Str) -> Int? {
  @periods.first_where(period => period.id == period_id)?.minutes
}

fn Model.sees(self, who: Who, plan: ModelPlan) -> Bool {
  subject = @subjects[Int(who)]
  are_colleagues = subject is not none and subject == @subjects[Int(plan.owner)]
  not plan.is_deleted and (plan.owner == who or (plan.is_shared and are_colleagues))
}

fn Model.find_loan(self, who: Who, at: Int) -> Int? {
  @loans.find_where(loan => loan.borrower == who and loan.original == at)
}

fn Model.live_copy(self, loan: ModelLoan) -> Int? {
  at = try loan.own_copy
  if @plans[at].is_deleted { none } else { at }
}

fn Model.summary(self, plan: ModelPlan) -> ShownPlan {
  minutes = plan.lesson.activities.sum(activity => activity.minutes)
  ShownPlan {
    id: plan.id,
    owner: @people[Int(plan.owner)],
    title: plan.lesson.title,
    period: plan.lesson.period,
    minutes,
    fits_period: @minutes_of(plan.lesson.period) == minutes,
    shared: plan.is_shared,
    revision: plan.revision,
    credit: plan.credit,
    activities: none,
  }
}

fn Model.whole(self, plan: ModelPlan) -> ShownPlan {
  ShownPlan { ..@summary(plan), activities: plan.lesson.activities }
}

fn Model.shown_loan(self, loan: ModelLoan, describe: fn(ModelPlan) -> ShownPlan) -> ShownLoan {
  original = @plans[loan.original]
  if @live_copy(loan) is some(own) {
    is_behind = @sees(loan.borrower, original) and loan.base?.revision != original.revision
    newer = if is_behind { original.revision } else { none }
    ShownLoan { id: original.id, status: "forked", plan: describe(@plans[own]), newer }
  } else if @sees(loan.borrower, original) {
    ShownLoan { id: original.id, status: "following", plan: describe(original), newer: none }
  } else {
    ShownLoan { id: original.id, status: "withdrawn", plan: none, newer: none }
  }
}

// The activities are timed for the period that's sent, or else for the current one.
fn Model.body(self, parts: Parts, current: ModelLesson) -> Body {
  period = parts.period.map(pick => copy @periods[position(pick, @periods.size)].id)
  length = @minutes_of(period else current.period) else 50
  opener = 1 + @steps % 20
  annotated = parts.annotated.map(pick => {
    var activities = copy current.activities
    activities[position(pick, activities.size)].notes = "Notes {@steps}"
    activities
  })

  Body {
    title: if parts.has_title { "Title {@steps}" } else { none },
    period,
    activities: parts.timing.map(timing => [
      SentActivity { title: "Opener {@steps}", minutes: opener, notes: "Notes {@steps}" },
      SentActivity { title: "Task", minutes: length - opener + timing.excess, notes: "" },
    ]) else annotated,
  }
}

// Returns `is_due`. If that's true, the reply has to be this refusal.
fn refuses(reply: Reply, is_due: Bool, status: Int, code: Str) -> Bool {
  if is_due {
    expect reply.status() == status and reply.text_at("error") == code
  }

  is_due
}

// The next three return whether the request is allowed, and test a refusal.
fn Model.owns(self, who: Who, at: Int, reply: Reply) -> Bool {
  not refuses(reply, not @sees(who, @plans[at]), 404, "not_found")
    and not refuses(reply, @plans[at].owner != who, 403, "not_yours")
}

fn Model.is_assigned(self, who: Who, reply: Reply) -> Bool {
  not refuses(reply, @subjects[Int(who)] is none, 403, "no_department")
}

fn Model.fits(self, lesson: ModelLesson, reply: Reply) -> Bool {
  length = @minutes_of(lesson.period) else return not refuses(reply, true, 422, "no_such_period")
  excess = lesson.activities.sum(activity => activity.minutes) - length
  if refuses(reply, excess > 0, 422, "runs_over") { expect reply.int_at("minutes_over") == excess }
  if refuses(reply, excess < 0, 422, "runs_short") {
    expect reply.int_at("minutes_short") == -excess
  }

  excess == 0
}

// Returns none if the edit is refused.
fn Model.edited(self, lesson: ModelLesson, body: Body, reply: Reply) -> ModelLesson? {
  if refuses(reply, body == Body {}, 400, "empty_edit") { return none }
  edited = ModelLesson {
    title: body.title else lesson.title,
    period: body.period else lesson.period,
    activities: body.activities else lesson.activities,
  }

  if @fits(edited, reply) { edited } else { none }
}

fn expect_shown<T: Json + Equal + Owned>(reply: Reply, status: Int, expected: T) {
  expect reply.status() == status
  expect json.decode_strict<T>(reply.body) == expected
}

fn Model.write(edit self, teacher: TestClient, who: Who, period: Pick, timing: Timing) -> Reply {
  blank = ModelLesson { title: "", period: "", activities: [] }
  body = @body(Parts { has_title: true, period, timing }, blank)
  reply = teacher.post("/plans", json.encode(body))
  if not @is_assigned(who, reply) { return reply }

  lesson = @edited(blank, body, reply) else return reply
  plan = ModelPlan { id: created_id(reply), owner: who, lesson }
  expect_shown(reply, 201, @whole(plan))
  @plans.push(plan)
  reply
}

// Returns whether the edit is accepted.
fn Model.save_revision(edit self, who: Who, at: Int, body: Body, reply: Reply) -> Bool {
  if not @owns(who, at, reply) or not @is_assigned(who, reply) { return false }
  lesson = @edited(@plans[at].lesson, body, reply) else return false
  @plans[at].earlier.push(replace(edit @plans[at].lesson, lesson))
  @plans[at].revision += 1
  true
}

fn Model.revise(edit self, teacher: TestClient, who: Who, at: Int, parts: Parts) -> Reply {
  body = @body(parts, @plans[at].lesson)
  reply = teacher.patch("/plans/{@plans[at].id}", json.encode(body))
  if @save_revision(who, at, body, reply) { expect_shown(reply, 200, @whole(@plans[at])) }
  reply
}

// No run makes enough edits to reach a teacher's limit, so only a plan's is modeled.
fn ModelPlan.kept(self, revision: Int) -> ModelLesson? {
  if revision == @revision { return @lesson }
  if revision < @revision - 20 { none } else { @earlier.get(revision - 1) }
}

fn body_of(lesson: ModelLesson) -> Body {
  Body { title: lesson.title, period: lesson.period, activities: lesson.activities }
}

fn Model.restore(edit self, teacher: TestClient, who: Who, at: Int, back: Int) -> Reply {
  revision = @plans[at].revision - back
  reply = send_restore(teacher, @plans[at].id, revision)
  kept = @plans[at].kept(revision)
  if not @owns(who, at, reply) or refuses(reply, kept is none, 404, "not_found") { return reply }
  if kept is some(lesson) and @save_revision(who, at, body_of(lesson), reply) {
    expect_shown(reply, 200, @whole(@plans[at]))
  }

  reply
}

fn Model.update(edit self, teacher: TestClient, who: Who, at: Int, prefer: Preference?) -> Reply {
  (original, found) = (copy @plans[at], @find_loan(who, at))
  reply = send_update(teacher, original.id, prefer?.name)
  _ = refuses(reply, found is none, 404, "not_found")
  loan = found else return reply
  _ = refuses(reply, @live_copy(@loans[loan]) is none, 409, "not_forked")
  own = @live_copy(@loans[loan]) else return reply
  if refuses(reply, not @sees(who, original), 409, "withdrawn") { return reply }
  base = @loans[loan].base
  if refuses(reply, base?.revision == original.revision, 409, "up_to_date") { return reply }

  merged = plain_merge(base?.lesson, @plans[own].lesson, original.lesson, prefer == :theirs)
  if refuses(reply, prefer is none and merged.clashes != [], 409, "both_changed") {
    expect reply.json_at("parts") == json.encode(merged.clashes)
  } else if @save_revision(who, own, body_of(merged.lesson), reply) {
    @loans[loan].base = original
    expect_shown(reply, 200, @shown_loan(@loans[loan], plan => @whole(plan)))
  }

  reply
}

fn Model.edit_borrowed(edit self, teacher: TestClient, who: Who, at: Int, parts: Parts) -> Reply {
  (original, found) = (copy @plans[at], @find_loan(who, at))
  own_copy = if found is some(loan) { @live_copy(@loans[loan]) } else { none }
  body = @body(parts, @plans[own_copy else at].lesson)
  reply = teacher.patch("/borrowed/{original.id}", json.encode(body))
  _ = refuses(reply, found is none, 404, "not_found")
  loan = found else return reply

  if own_copy is some(own) {
    if not @save_revision(who, own, body, reply) { return reply }
  } else {
    if refuses(reply, not @sees(who, original), 409, "withdrawn") { return reply }
    lesson = @edited(original.lesson, body, reply) else return reply
    author = @people[Int(original.owner)]
    credit = ShownCredit { plan: original.id, author, revision: original.revision }
    @loans[loan].own_copy = @plans.size
    @loans[loan].base = original
    @plans.push(ModelPlan { id: reply.text_at("plan.id"), owner: who, lesson, credit })
  }

  status = if own_copy is none { 201 } else { 200 }
  expect_shown(reply, status, @shown_loan(@loans[loan], plan => @whole(plan)))
  reply
}

fn Model.assign(edit self, school: School, who: Who, subject: Subject?) -> Reply {
  id = @people[Int(who)].id
  reply = match subject {
    some(:science) => set_department(school.head, id, school.science)
    some(:history) => set_department(school.head, id, school.history)
    none => school.head.delete("/teachers/{id}/department")
  }

  expect reply.status() == 200
  if @subjects[Int(who)] != subject {
    for edit plan in @plans {
      if plan.owner == who { plan.is_shared = false }
    }
  }

  @subjects[Int(who)] = subject
  reply
}

// With no `minutes`, this removes the period.
fn Model.change_period(edit self, head: TestClient, pick: Pick, minutes: Int?) -> Reply {
  edit period = @periods[position(pick, @periods.size)]
  path = "/periods/{period.id}"
  (reply, status) = match minutes {
    some(length) => (head.put(path, period_json(period.id, length)), 200)
    none => (head.delete(path), 204)
  }

  if not refuses(reply, period.minutes is none, 404, "not_found") {
    expect reply.status() == status
    period.minutes = minutes
  }

  reply
}

// Returns the server's reply, unless the action is a crash.
fn Model.act(edit self, school: School, action: Action) -> Reply? {
  @steps += 1
  match action {
    :write(who, period, timing) => @write(client(school, who), who, period, timing)
    :revise(who, pick, parts) =>
      @revise(client(school, who), who, position(pick, @plans.size), parts)
    :restore(who, pick, back) =>
      @restore(client(school, who), who, position(pick, @plans.size), back)
    :update(who, pick, prefer) =>
      @update(client(school, who), who, position(pick, @plans.size), prefer)
    :delete(who, pick) => {
      at = position(pick, @plans.size)
      reply = client(school, who).delete("/plans/{@plans[at].id}")
      if @owns(who, at, reply) {
        expect reply.status() == 204
        @plans[at].is_deleted = true
      }

      reply
    }
    :share(who, pick) | :withdraw(who, pick) => {
      (at, shares) = (position(pick, @plans.size), action is :share(_, _))
      method = if shares { "PUT" } else { "DELETE" }
      reply = client(school, who).call(method, "/plans/{@plans[at].id}/share", "")
      if @owns(who, at, reply) and (not shares or @is_assigned(who, reply)) {
        expect reply.status() == 204
        @plans[at].is_shared = shares
      }

      reply
    }
    :borrow(who, pick) => {
      at = position(pick, @plans.size)
      reply = client(school, who).put("/borrowed/{@plans[at].id}", "")
      if refuses(reply, not @sees(who, @plans[at]), 404, "not_found") { return reply }
      if refuses(reply, @plans[at].owner == who, 409, "already_yours") { return reply }
      expect reply.status() == 204
      if @find_loan(who, at) is none { @loans.push(ModelLoan { borrower: who, original: at }) }
      reply
    }
    :edit_borrowed(who, pick, parts) =>
      @edit_borrowed(client(school, who), who, position(pick, @plans.size), parts)
    :give_back(who, pick) => {
      at = position(pick, @plans.size)
      reply = client(school, who).delete("/borrowed/{@plans[at].id}")
      expect reply.status() == if @find_loan(who, at) is none { 404 } else { 204 }
      @loans.retain(loan => loan.borrower != who or loan.original != at)
      reply
    }
    :assign(who, subject) => @assign(school, who, subject)
    :add_period(length) => {
      reply = school.head.post("/periods", period_json("Period {@steps}", length.minutes))
      @periods.push(ModelPeriod { id: created_id(reply), minutes: length.minutes })
      reply
    }
    :set_period(pick, length) => @change_period(school.head, pick, length.minutes)
    :remove_period(pick) => @change_period(school.head, pick, none)
    :crash => {
      kill()
      start([])
      none
    }
  }
}

// Reads a whole list, in pages that are small enough for it to need several. Only the last may be
// short, and only the first empty. `query` is added to each page's address.
fn read_list<T: Json + Owned>(teacher: TestClient, path: Str, query: Str = "") -> List<T> {
  var items = List<T>(), from: Text = ""
  loop {
    page = teacher.get("{path}?limit=2&from={from}{query}")
    size = page.int_at("items.size")
    expect size <= 2 and (size > 0 or items.is_empty())
    items.append(json.decode_strict<List<T>>(page.json_at("items")))
    if page.json_at("next") == "null" { return items }
    expect size == 2
    from = page.text_at("next")
  }
}

// No order is promised for a list.
fn Model.expect_listed(self, teacher: TestClient, path: Str, plans: [ModelPlan]) {
  expect read_list<ShownPlan>(teacher, path).sorted_by(plan => plan.id[..])
    == plans.map(plan => @summary(plan)).sorted_by(plan => plan.id[..])
}

// The search has to give the whole list's items that have these ids, in that list's order.
fn expect_found(teacher: TestClient, path: Str, q: Str, ids: [Text]) {
  whole = read_list<json.Tree>(teacher, path)
  expect read_list<json.Tree>(teacher, path, "&q={q.percent_encode()}")
    == whole.filter(item => ids.has(item.at("id").text()))
}

// The model's titles are all ASCII.
fn Model.is_found(self, who: Who, plan: ModelPlan, q: Str) -> Bool {
  @sees(who, plan) and plan.lesson.title.lower_ascii().contains(q.trim().lower_ascii())
}

// Each title is "Title" and a step's number, so these find all of them, some or none.
const phrases: List<Text> = ["TITLE", " e 1 ", "2", "tle 3", "4", "Task", "1"]

fn Model.compare_searches(self, teacher: TestClient, who: Who) {
  q = phrases[@steps % phrases.size]
  found = @plans.filter(plan => @is_found(who, plan, q))
  own = found.filter(plan => plan.owner == who)
  expect_found(teacher, "/plans", q, own.map(plan => plan.id))
  if @subjects[Int(who)] is not none {
    expect_found(teacher, "/shared", q, found.filter(plan => plan.is_shared).map(plan => plan.id))
  }

  loans = @loans.filter(loan => {
    by_fork = @live_copy(loan) is some(fork) and @is_found(who, @plans[fork], q)
    loan.borrower == who and (@is_found(who, @plans[loan.original], q) or by_fork)
  })

  expect_found(teacher, "/borrowed", q, loans.map(loan => @plans[loan.original].id))
}

// The model has no clock, so this leaves out `saved_at`.
fn Model.compare_history(self, teacher: TestClient, who: Who, at: Int) {
  path = "/plans/{@plans[at].id}/revisions"
  reply = teacher.get(path)
  if not @owns(who, at, reply) { return }

  var listed = List<ShownRevision>()
  for revision in reverse 1..=@plans[at].revision {
    lesson = @plans[at].kept(revision) else break
    minutes = lesson.activities.sum(activity => activity.minutes)
    summary = ShownRevision {
      revision,
      title: lesson.title,
      period: lesson.period,
      minutes,
      fits_period: @minutes_of(lesson.period) == minutes,
      activities: none,
    }

    expect json.decode<ShownRevision>(teacher.get("{path}/{revision}").body)
      == ShownRevision { ..summary, activities: lesson.activities }
    listed.push(summary)
  }

  expect json.decode<List<ShownRevision>>(reply.json_at("items")) == listed
}

fn Model.compare(self, teacher: TestClient, who: Who) {
  for at, plan in @plans {
    @compare_history(teacher, who, at)
    reply = teacher.get("/plans/{plan.id}")
    if not refuses(reply, not @sees(who, plan), 404, "not_found") {
      expect_shown(reply, 200, @whole(plan))
    }
  }

  visible = @plans.filter(plan => @sees(who, plan))
  @expect_listed(teacher, "/plans", visible.filter(plan => plan.owner == who))
  if @subjects[Int(who)] is none {
    expect teacher.get("/shared").text_at("error") == "no_department"
  } else {
    @expect_listed(teacher, "/shared", visible.filter(plan => plan.is_shared))
  }

  loans = @loans.filter(loan => loan.borrower == who)
  expect read_list<ShownLoan>(teacher, "/borrowed").sorted_by(loan => loan.id[..])
    == loans.map(loan => @shown_loan(loan, plan => @summary(plan))).sorted_by(loan => loan.id[..])
  for loan in loans {
    reply = teacher.get("/borrowed/{@plans[loan.original].id}")
    expect_shown(reply, 200, @shown_loan(loan, plan => @whole(plan)))
  }
}

fn Model.compare_all(self, school: School) {
  for who in Who.all {
    @compare(client(school, who), who)
    @compare_searches(client(school, who), who)
  }
}

// Random actions seldom get as far as a fork, so these come first.
const opening: List<Action> = [
  :write(:ann, 0, :exact),
  :share(:ann, 0),
  :borrow(:bo, 0),
  :edit_borrowed(:bo, 0, Parts { timing: :exact }),
  :share(:bo, 0),
  :borrow(:ann, 0),
]

fn after_opening(school: School) -> Model {
  var model = Model(school)
  for action in opening { _ = model.act(school, action) }
  model
}

test "the server agrees with a plain model" (actions: Actions) with scenarios {
  set_time_limit(5m)
  with_school(school => {
    var model = after_opening(school)
    for action in actions {
      _ = model.act(school, action)
      model.compare_all(school)
    }
  })
}

// Returns someone who has the right to act on the plan: a borrower, or else its owner. One time in
// five it's anyone.
fn Model.draw_actor(self, edit rng: random.Rng, pick: Pick, wants_borrower: Bool) -> Who {
  at = position(pick, @plans.size)
  anyone = Who.all[rng.below(3)]
  if rng.below(5) == 0 { return anyone }
  if not wants_borrower { return @plans[at].owner }
  @loans.first_where(loan => loan.original == at)?.borrower else anyone
}

// Generated actions are mostly refused. These are weighted so that plans get shared and forked.
fn Model.draw(self, edit rng: random.Rng) -> Action {
  (pick, period, anyone) = (rng.below(4), rng.below(2), Who.all[rng.below(3)])
  (owner, borrower) = (@draw_actor(edit rng, pick, false), @draw_actor(edit rng, pick, true))
  timing = if rng.below(3) > 0 { Timing.exact } else { Timing.all[rng.below(3)] }
  length = Length.all[rng.below(2)]
  parts = Parts {
    has_title: rng.below(2) == 0,
    period: if rng.below(3) == 0 { period } else { none },
    timing: if rng.below(3) > 0 { timing } else { none },
    annotated: if rng.below(2) == 0 { rng.below(2) } else { none },
  }

  match rng.below(56) {
    0..=1 => :write(anyone, period, timing)
    2..=6 => :revise(owner, pick, parts)
    7 => :delete(anyone, pick)
    8 => :delete(owner, pick)
    9..=13 => :share(owner, pick)
    14 => :withdraw(owner, pick)
    15..=20 => :borrow(anyone, pick)
    21..=30 => :edit_borrowed(borrower, pick, parts)
    31 => :give_back(borrower, pick)
    32..=33 => :assign(anyone, :science)
    34 => :assign(anyone, :history)
    35 => :assign(anyone, none)
    36 => :add_period(length)
    37 => :set_period(period, length)
    38 => :remove_period(period)
    39..=42 => :restore(owner, pick, rng.below(4))
    43..=45 => :revise(owner, pick, Parts { annotated: rng.below(2) })
    46..=54 => :update(
      borrower,
      pick,
      [none, none, some(Preference.mine), some(Preference.theirs)][rng.below(4)],
    )
    else => :crash
  }
}

// Returns the action's name and how it ended, as in "revise 200" or "revise runs_over".
fn ending(action: Action, reply: Reply) -> Text {
  name = copy "{action}".cut('(').0.trim_prefix(":")
  "{name} {if reply.status() < 400 { "{reply.status()}" } else { reply.text_at("error") }}"
}

const endings: List<(Text, Text)> = [
  ("write", "201 no_department no_such_period runs_over runs_short"),
  (
    "revise",
    "200 not_found not_yours no_department empty_edit no_such_period runs_over runs_short",
  ),
  ("delete", "204 not_found not_yours"),
  ("share", "204 not_found not_yours no_department"),
  ("withdraw", "204 not_found not_yours"),
  ("borrow", "204 not_found already_yours"),
  ("edit_borrowed", "201 200 not_found withdrawn no_department"),
  ("edit_borrowed", "empty_edit no_such_period runs_over runs_short"),
  ("restore", "200 not_found not_yours no_department no_such_period runs_over runs_short"),
  ("update", "200 not_found not_forked withdrawn up_to_date both_changed no_such_period runs_over"),
  ("give_back", "204 not_found"),
]

// Even weighted actions seldom update or restore a plan whose period has just changed.
const around_a_new_length: List<Action> = [
  :revise(:ann, 1, Parts { annotated: 0 }),
  :set_period(0, :reduced),
  :update(:bo, 1, none),
  :revise(:ann, 1, Parts { timing: :exact }),
  :set_period(0, :usual),
  :restore(:ann, 1, 0),
]

// A plain `stet test` gives the test above only a few inputs, but runs all of this one. It also
// fails if its actions stop reaching any of the ways that a request can end.
test "the server agrees with the model on every way that a request can end" with scenarios {
  set_time_limit(5m)
  var rng = random.new(1), reached = Set<Text>()
  for run in 0..=20 {
    with_school(school => {
      var model = after_opening(school)
      for step in 0..50 {
        scripted = if run == 20 { around_a_new_length.get(step) } else { none }
        action = scripted else model.draw(edit rng)
        if model.act(school, action) is some(reply) { reached.add(ending(action, reply)) }
        model.compare_all(school)
      }
    })
  }

  wanted = endings.flat_map(((name, ends)) => ends.words().map(end => "{name} {end}"))
  expect wanted.filter(end => not reached.has(end)) == []
}

// Runs generated actions on the server and on a plain model, which is written from the spec and
// README.md and calls none of the server's code. After each, everyone has to see the same in both.
import server/scenarios { Reply, TestClient, kill, start }
import ./helpers { School, id_of, period_json, plan_json, retimed, set_department, with_school }

type Who = ann | bo | cy
type Pick = Int where 0 <= it < 4  // one of the plans that have ever been made, newest first

table Length | minutes: Int {
  usual      | 50
  reduced    | 45
}

type Action =
  | write(Who, Length)
  | revise(Who, Pick, Length)
  | delete(Who, Pick)
  | share(Who, Pick)
  | withdraw(Who, Pick)
  | borrow(Who, Pick)
  | edit_borrowed(Who, Pick, Length)
  | give_back(Who, Pick)
  | move(Who, Bool)
  | set_period(Length)
  | crash

type Actions = List<Action> where it.size <= 16

data ModelPlan {
  id: Text,
  owner: Who,
  minutes: Int,
  copied_from: Text? = none,
  revision: Int = 1,
  is_shared: Bool = false,
  is_deleted: Bool = false,
}

// These are positions in `plans`.
data ModelLoan { borrower: Who, original: Int, own_copy: Int? = none }

data Model {
  plans: List<ModelPlan> = [],
  loans: List<ModelLoan> = [],
  teaches_science: List<Bool> = [true, true, false],
  period: Int = 50,
}

fn client(school: School, who: Who) -> TestClient { [school.ann, school.bo, school.cy][Int(who)] }

fn Model.position(self, pick: Pick) -> Int { @plans.size - 1 - pick % @plans.size }

fn Model.sees(self, who: Who, plan: ModelPlan) -> Bool {
  are_colleagues = @teaches_science[Int(who)] == @teaches_science[Int(plan.owner)]
  not plan.is_deleted and (plan.owner == who or (plan.is_shared and are_colleagues))
}

fn Model.find_loan(self, who: Who, at: Int) -> Int? {
  @loans.find_where(loan => loan.borrower == who and loan.original == at)
}

fn Model.live_copy(self, loan: ModelLoan) -> Int? {
  at = try loan.own_copy
  if @plans[at].is_deleted { none } else { at }
}

// The next two return whether the request is allowed, and test the reply against that.
fn Model.owns(self, who: Who, at: Int, reply: Reply) -> Bool {
  if not @sees(who, @plans[at]) {
    expect reply.status() == 404
    return false
  }

  expect (reply.status() == 403) == (@plans[at].owner != who)
  @plans[at].owner == who
}

fn Model.fits(self, minutes: Int, reply: Reply, success: Int) -> Bool {
  expect reply.status() == if minutes == @period { success } else { 422 }
  if minutes > @period { expect reply.int_at("minutes_over") == minutes - @period }
  if minutes < @period { expect reply.int_at("minutes_short") == @period - minutes }
  minutes == @period
}

fn Model.revise(edit self, at: Int, minutes: Int, reply: Reply) {
  if not @fits(minutes, reply, 200) { return }
  @plans[at].minutes = minutes
  @plans[at].revision += 1
}

fn Model.edit_borrowed(edit self, who: Who, at: Int, minutes: Int, reply: Reply) {
  loan = @find_loan(who, at) else {
    expect reply.status() == 404
    return
  }

  if @live_copy(@loans[loan]) is some(own) {
    @revise(own, minutes, reply)
  } else if not @sees(who, @plans[at]) {
    expect reply.status() == 409
  } else if @fits(minutes, reply, 201) {
    @loans[loan].own_copy = @plans.size
    id = reply.text_at("plan.id")
    @plans.push(ModelPlan { id, owner: who, minutes, copied_from: @plans[at].id })
  }
}

fn Model.act(edit self, school: School, action: Action) {
  match action {
    :write(who, length) => {
      reply = client(school, who).post("/plans", plan_json("Plan", school.single, [length.minutes]))
      if @fits(length.minutes, reply, 201) {
        @plans.push(ModelPlan { id: reply.text_at("id"), owner: who, minutes: length.minutes })
      }
    }
    :revise(who, pick, length) => {
      at = @position(pick)
      reply = client(school, who).patch("/plans/{@plans[at].id}", retimed([5, length.minutes - 5]))
      if @owns(who, at, reply) { @revise(at, length.minutes, reply) }
    }
    :delete(who, pick) => {
      at = @position(pick)
      reply = client(school, who).delete("/plans/{@plans[at].id}")
      if @owns(who, at, reply) { @plans[at].is_deleted = true }
    }
    :share(who, pick) | :withdraw(who, pick) => {
      at = @position(pick)
      method = if action is :share(_, _) { "PUT" } else { "DELETE" }
      reply = client(school, who).call(method, "/plans/{@plans[at].id}/share", "")
      if @owns(who, at, reply) { @plans[at].is_shared = method == "PUT" }
    }
    :borrow(who, pick) => {
      at = @position(pick)
      status = client(school, who).put("/borrowed/{@plans[at].id}", "").status()
      expect status
        == if not @sees(who, @plans[at]) {
          404
        } else if @plans[at].owner == who {
          409
        } else {
          204
        }

      if status == 204 and @find_loan(who, at) is none {
        @loans.push(ModelLoan { borrower: who, original: at })
      }
    }
    :edit_borrowed(who, pick, length) => {
      at = @position(pick)
      reply = client(school, who).patch("/borrowed/{@plans[at].id}", retimed([length.minutes]))
      @edit_borrowed(who, at, length.minutes, reply)
    }
    :give_back(who, pick) => {
      at = @position(pick)
      status = client(school, who).delete("/borrowed/{@plans[at].id}").status()
      expect status == if @find_loan(who, at) is none { 404 } else { 204 }
      @loans.retain(loan => loan.borrower != who or loan.original != at)
    }
    :move(who, to_science) => {
      department = if to_science { school.science } else { school.history }
      expect set_department(school.head, id_of(client(school, who)), department).status() == 200
      if @teaches_science[Int(who)] != to_science {
        for edit plan in @plans {
          if plan.owner == who { plan.is_shared = false }
        }
      }

      @teaches_science[Int(who)] = to_science
    }
    :set_period(length) => {
      period = period_json("Single", length.minutes)
      expect school.head.put("/periods/{school.single}", period).status() == 200
      @period = length.minutes
    }
    :crash => {
      kill()
      start([])
    }
  }
}

fn Model.compare(self, teacher: TestClient, who: Who) {
  for plan in @plans {
    reply = teacher.get("/plans/{plan.id}")
    expect reply.status() == if @sees(who, plan) { 200 } else { 404 }
    if not @sees(who, plan) { continue }
    expect reply.text_at("owner.name") == plan.owner.name
    expect reply.int_at("minutes") == plan.minutes and reply.int_at("revision") == plan.revision
    expect reply.json_at("shared") == "{plan.is_shared}"
    expect reply.json_at("fits_period") == "{plan.minutes == @period}"
    expect reply.body.contains("credit") == (plan.copied_from is not none)
    if plan.copied_from is some(id) { expect reply.text_at("credit.plan") == id }
  }

  visible = @plans.filter(plan => @sees(who, plan))
  expect teacher.get("/plans").int_at("items.size") == visible.count(plan => plan.owner == who)
  expect teacher.get("/shared").int_at("items.size") == visible.count(plan => plan.is_shared)

  loans = @loans.filter(loan => loan.borrower == who)
  expect teacher.get("/borrowed").int_at("items.size") == loans.size
  for loan in loans {
    reply = teacher.get("/borrowed/{@plans[loan.original].id}")
    plan = @plans[@live_copy(loan) else loan.original]
    if @sees(who, plan) {
      expect reply.text_at("plan.id") == plan.id
    } else {
      expect reply.json_at("plan") == "null"
    }
  }
}

// Random actions seldom get as far as a fork, so these come first.
const opening: List<Action> = [
  :write(:ann, :usual),
  :share(:ann, 0),
  :borrow(:bo, 0),
  :edit_borrowed(:bo, 0, :usual),
  :share(:bo, 0),
  :borrow(:ann, 0),
]

test "the server agrees with a plain model" (actions: Actions) with scenarios {
  set_time_limit(5m)
  with_school(school => {
    var model = Model {}
    for action in opening { model.act(school, action) }
    for action in actions {
      model.act(school, action)
      for who in Who.all { model.compare(client(school, who), who) }
    }
  })
}

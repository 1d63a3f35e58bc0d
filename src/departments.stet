// The school's departments, and the administrator's assignment of teachers to them.
import error
import json { Json }
import server/http { Created, Reply, Request, Response, SignedIn, Staff }
import server/verbs { Verbs }
import ./locker/access
import ./locker/changes
import ./paging { Listing, Wanted }
import ./locker/state { database, Department, Teacher }
import ./titles { NameInput }

pub fn add_routes(edit router: http.Router<Text>) {
  router.read("GET /departments", list)
  router.write("POST /departments", create)
  router.read("GET /teachers", list_teachers)
  router.write("PUT /teachers/:id/department", assign)
  router.write("DELETE /teachers/:id/department", unassign)
  router.read("GET /me", show_me)
}

data DepartmentInput is Json { name: NameInput }
data DepartmentView is Json { id: Text, name: Text }
data AssignmentInput is Json { department: Text }

data TeacherView { id: Text, name: Text, department: Text? }
TeacherView is Json { writes_null = true }

fn list(_: SignedIn<Text>, request: Request, wanted: Wanted) -> Listing<DepartmentView> {
  database.read(request, state => {
    paging.listing(state.departments.all().page(wanted.from, wanted.limit, (id, department) => {
      DepartmentView { id, name: department.name }
    }))
  })
}

fn create(caller: Staff<Text>, request: Request, input: DepartmentInput) -> Response {
  database.write(request, caller, (state, tx) => {
    access.check_admin(tx)
    (id, department) = (tx.new_id(), Department { name: input.name })
    if state.departments.has_conflict(id, department) {
      fail error.conflict("Another department has that name.", code: "taken")
    }

    state.departments.insert(id, department)
    Created(DepartmentView { id, name: input.name }).respond()
  })
}

fn list_teachers(_: Staff<Text>, request: Request, wanted: Wanted) -> Listing<TeacherView> {
  database.read(request, state => {
    rows = state.teachers.all()
    paging.listing(rows.page(wanted.from, wanted.limit, (id, teacher) => view(id, teacher)))
  })
}

fn assign(caller: Staff<Text>, request: Request, id: Str, input: AssignmentInput) -> Response {
  database.write(request, caller, (state, tx) => {
    access.check_admin(tx)
    if not state.departments.has(input.department) {
      fail error.new(422, "There's no such department.", code: "no_such_department")
    }

    http.json_of(200, view(id, changes.move_teacher(edit state, id, input.department)))
  })
}

fn unassign(caller: Staff<Text>, request: Request, id: Str) -> Response {
  database.write(request, caller, (state, tx) => {
    access.check_admin(tx)
    http.json_of(200, view(id, changes.move_teacher(edit state, id, none)))
  })
}

fn show_me(caller: SignedIn<Text>, request: Request) -> TeacherView {
  database.read(request, state => {
    teacher = state.teachers.get(caller.id)
      else fail error.not_found("An administrator has no teacher's record.")
    view(caller.id, teacher)
  })
}

fn view(id: Str, teacher: Teacher) -> TeacherView {
  TeacherView { id, name: teacher.name, department: teacher.department }
}

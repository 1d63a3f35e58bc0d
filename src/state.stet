// The stored data, and the rules that every change to it has to follow.
import unicode
import server/saved_state { Tx }
import server/store
import ./timeline { PeriodMinutes }

// The administrator's role. Everyone else has 0.
pub const admin_role = 1

pub type Name = Text
  where not unicode.trim(it).is_empty() and it.char_count() <= 100, "must have 1 to 100 characters"

// A kind of class period, such as a single or a double.
pub data Period { name: Name, minutes: PeriodMinutes }

pub data PeriodIndexes { name: store.Index<Text> }

pub PeriodIndexes is store.Indexes<Text, Period> {
  fn add_keys(edit self, _id: Text, period: Period) {
    @name.add_unique(unicode.name_key(period.name))
  }
}

pub data Department { name: Name }

pub data DepartmentIndexes { name: store.Index<Text> }

pub DepartmentIndexes is store.Indexes<Text, Department> {
  fn add_keys(edit self, _id: Text, department: Department) {
    @name.add_unique(unicode.name_key(department.name))
  }
}

// Everyone who signs up has one, under their account's id. An administrator doesn't.
pub data Teacher { name: Text, department: Text? = none }

pub type State {
  pub periods: store.Table<Text, Period, store.InMemory, PeriodIndexes> = store.Table(),
  pub departments: store.Table<Text, Department, store.InMemory, DepartmentIndexes> = store.Table(),
  pub teachers: store.Table<Text, Teacher> = store.Table(),
}

pub State is store.Tables

pub const database = saved_state.Database<State>.new()

pub State is saved_state.Stored {
  keeps_members = true

  fn rules(before: State, after: State, edit tx: Tx) {
    // A new table won't compile until it's listed here.
    State { periods, departments, teachers } = after
    is_admin = tx.role >= admin_role

    admin_sets_periods = periods.all_changes(before.periods, (_, _, _) => is_admin)
    kept_admin_sets_periods =
      tx.keeps_rule("only an administrator sets periods", admin_sets_periods)
    proved require kept_admin_sets_periods

    admin_assigns = departments.all_changes(before.departments, (_, _, _) => is_admin)
      and teachers.all_changes(before.teachers, (id, was, now) => {
        is_joining = id == tx.user_id and was is none and now?.department is none
        is_admin or is_joining
      })

    kept_admin_assigns =
      tx.keeps_rule("only an administrator sets departments and assigns teachers", admin_assigns)
    proved require kept_admin_assigns
  }
}

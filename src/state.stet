// The stored data, and the rules that every change to it has to follow.
import unicode
import server/saved_state { Tx }
import server/store

// The administrator's role. Everyone else has 0.
pub const admin_role = 1

pub type Name = Text
  where not unicode.trim(it).is_empty() and it.char_count() <= 100, "must have 1 to 100 characters"

pub type PeriodMinutes = Int where 1 <= it <= 1_440

// A kind of class period, such as a single or a double.
pub data Period { name: Name, minutes: PeriodMinutes }

pub data PeriodIndexes { name: store.Index<Text> }

pub PeriodIndexes is store.Indexes<Text, Period> {
  fn add_keys(edit self, _id: Text, period: Period) {
    @name.add_unique(unicode.name_key(period.name))
  }
}

pub type State {
  pub periods: store.Table<Text, Period, store.InMemory, PeriodIndexes> = store.Table(),
}

pub State is store.Tables

pub const database = saved_state.Database<State>.new()

pub State is saved_state.Stored {
  keeps_members = true

  fn rules(before: State, after: State, edit tx: Tx) {
    // A new table won't compile until it's listed here.
    State { periods } = after
    is_admin = tx.role >= admin_role

    admin_sets_periods = periods.all_changes(before.periods, (_, _, _) => is_admin)
    kept_admin_sets_periods =
      tx.keeps_rule("only an administrator sets periods", admin_sets_periods)
    proved require kept_admin_sets_periods
  }
}

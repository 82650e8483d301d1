// The stored data, and the rules that every change to it has to pass.
import server/saved_state { Tx }
import server/store
import ./van { Timetable }

pub type Name = Text where 1 <= it.size <= 200 and not it.is_blank(), "must have 1 to 200 bytes"

pub data Round { name: Name, weekdays: Timetable }

pub type State { pub rounds: store.Table<Text, Round> = store.Table() }
pub State is store.Tables

pub const database = saved_state.Database<State>.new()

pub State is saved_state.Stored {
  keeps_members = true

  fn rules(before: State, after: State, edit tx: Tx) {
    // A new table won't compile until it's listed here.
    State { rounds } = after

    // Bookings and quotes rest on a round's days.
    tx.guard_rule("a round never changes", rounds.all_old_rows(before.rounds, _ => false))
  }
}

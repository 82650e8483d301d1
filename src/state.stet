// The stored data, and the rules that every change to it has to pass.
import time { Date }
import server/saved_state { Tx }
import server/store
import ./access
import ./cloth { Loom, Metres }
import ./diary { Schedule }
import ./pace { DaysWorked }
import ./planning { Piece, Wanted }
import ./van { Timetable }

pub type Name = Text where 1 <= it.size <= 200 and not it.is_blank(), "must have 1 to 200 bytes"

pub data Round { name: Name, weekdays: Timetable }

pub type StartingPace = Metres where 0 < it <= 1_000

pub data Weaver {
  name: Text,
  round: Text,
  loom: Loom,
  starting_pace: StartingPace,  // The manager's guess, for use until there are enough returns.
  is_active: Bool = true,       // False once their account is closed.
}

pub data WeaverIndexes { active: store.Index<Text> }

pub WeaverIndexes is store.Indexes<Text, Weaver> {
  fn add_keys(edit self, id: Text, weaver: Weaver) {
    if weaver.is_active { @active.add(id) }
  }
}

// The days on which a weaver can work, in order, including those that are booked.
pub data Offer { days: List<Date> } where every i in 1..days.size { days[i - 1] < days[i] }

// `pieces` has a list for each of the wanted lengths.
pub data Order {
  customer: Name,
  cloth_name: Name,
  wanted: Wanted,
  pieces: List<List<Piece>>,
  quote: Date,
} where pieces.size == wanted.lengths.size

pub data Return { date: Date, days_worked: DaysWorked }

// One weaver's share of one order.
pub data Job { round: Text, metres: Metres, schedule: Schedule, returned: Return? = none }

pub type JobKey = (Text, Text)  // the order and the weaver

pub data JobIndexes {
  weaver: store.Index<(Text, Date)>,    // by weaver and day of collection
  loom_day: store.Index<(Text, Date)>,  // by weaver and each day that the warp is on the loom
  returns: store.Index<(Text, Date)>,   // by weaver and day of return
}

pub JobIndexes is store.Indexes<JobKey, Job> {
  fn add_keys(edit self, key: JobKey, job: Job) {
    (_, weaver) = key
    @weaver.add((weaver, job.schedule.collection))
    if job.returned is some(returned) {
      @returns.add((weaver, returned.date))
      return
    }

    // This makes the store refuse two jobs on one loom at once.
    for day in job.schedule.first_day().through(job.schedule.last_day()) {
      @loom_day.add_unique((weaver, day))
    }
  }
}

pub type State {
  pub rounds: store.Table<Text, Round> = store.Table(),
  pub weavers: store.Table<Text, Weaver, store.InMemory, WeaverIndexes> = store.Table(),
  pub offers: store.Table<Text, Offer> = store.Table(),  // by weaver
  pub orders: store.Table<Text, Order> = store.Table(),
  pub jobs: store.Table<JobKey, Job, store.InMemory, JobIndexes> = store.Table(),
}

pub State is store.Tables

pub fn State.active_weavers(self) -> List<(Text, Weaver)> {
  @weavers.all_by(it => it.active).map(row => (row.key(), row.value()))
}

pub fn State.offered_days(self, weaver: Str) -> List<Date> { @offers.get(weaver)?.days else [] }

pub const database = saved_state.Database<State>.new()

pub State is saved_state.Stored {
  keeps_members = true

  fn rules(before: State, after: State, edit tx: Tx) {
    // A new table won't compile until it's listed here.
    State { rounds, weavers, offers, orders: _, jobs: _ } = after

    // Bookings and quotes rest on a round's days.
    tx.guard_rule("a round never changes", rounds.all_old_rows(before.rounds, _ => false))

    is_on_a_round = weavers.all_changes(
      before.weavers,
      (_, _, row) => row is some(weaver) and rounds.has(weaver.round),
    )
    tx.guard_rule("a weaver is always on a round", is_on_a_round)

    are_own_days = offers.all_changes(
      before.offers,
      (weaver, _, _) => access.may_set_days(tx.user_id, tx.role, weaver),
    )
    tx.guard_rule("only a weaver or the manager changes their days", are_own_days)
  }
}

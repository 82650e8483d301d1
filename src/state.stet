// The stored data, and the ways to look it up. Every change to it has to pass src/rules.stet.
part rules

import time { Date }
import server/saved_state
import server/store
import ./cloth { Loom, Metres }
import ./diary { Schedule }
import ./pace { DaysWorked }
import ./planning { Wanted }
import ./van { Timetable }

pub type Name = Text where 1 <= it.size <= 200 and not it.is_blank(), "must have 1 to 200 bytes"

pub data Round { name: Name, weekdays: Timetable }

pub type StartingPace = Metres where 0 < it <= 1_000

pub data Weaver {
  name: Text,
  round: Text,
  loom: Loom,
  starting_pace: StartingPace,  // The manager's guess, for use until there are enough returns.
  is_active: Bool = true,       // False once their account is closed.
  away_until: Date? = none,     // The last day of their latest absence, which may have passed.
}

pub fn Weaver.is_away_on(self, day: Date) -> Bool { @away_until is some(last) and day <= last }

pub data WeaverIndexes { status: store.Index<Text> }

pub WeaverIndexes is store.Indexes<Text, Weaver> {
  fn add_keys(edit self, _id: Text, weaver: Weaver) {
    @status.add(if weaver.is_active { "active" } else { "closed" })
  }
}

// The days on which a weaver can work, in order, including those that are booked.
pub data Offer { days: List<Date> } where every i in 1..days.size { days[i - 1] < days[i] }

// The part of one length that's in one job.
pub data JobPiece { job: Text, metres: Metres }

// This was saved under another name when every job had its weaver's id.
pub JobPiece is store.Row { job as "weaver" }

// `pieces` has a list for each of the wanted lengths.
pub data Order {
  customer: Name,
  cloth_name: Name,
  wanted: Wanted,
  pieces: List<List<JobPiece>>,
  quote: Date,
  first_quote: Date? = none,  // None until it's requoted. Read it with `first_quoted`.
} where pieces.size == wanted.lengths.size

pub fn Order.first_quoted(self) -> Date { @first_quote else @quote }

pub data Return { date: Date, days_worked: DaysWorked }

// Some of one order's cloth, which one weaver weaves between two calls of the van.
pub data Job {
  round: Text,
  metres: Metres,
  schedule: Schedule,
  returned: Return? = none,
  rebooked_to: Text? = none,  // The weaver, if rebooking made this job. Read it with `weaver_of`.
}

// The van may leave at any hour of its day.
pub fn Job.has_yarn_left(self, today: Date) -> Bool { @schedule.delivery <= today }

pub type JobKey = (Text, Text)  // the ids of the order and the job

// The jobs that an order starts with have their weaver's id.
pub fn weaver_of(key: JobKey, job: Job) -> Text { job.rebooked_to else key.1 }

pub data JobIndexes {
  weaver: store.Index<(Text, Date)>,       // by weaver and day of collection
  open: store.Index<Text>,                 // those that aren't returned, by weaver
  due: store.Index<(Text, Date)>,          // the open jobs, by weaver and day of collection
  returns: store.Index<(Text, Date)>,      // those that set a pace, by weaver and day of return
  deliveries: store.Index<(Text, Date)>,   // the open jobs, by round and day
  collections: store.Index<(Text, Date)>,  // the same
}

pub JobIndexes is store.Indexes<JobKey, Job> {
  fn add_keys(edit self, key: JobKey, job: Job) {
    weaver = weaver_of(key, job)
    @weaver.add((weaver, job.schedule.collection))
    if job.returned is some(returned) {
      if job.metres >= pace.shortest_counted { @returns.add((weaver, returned.date)) }
      return
    }

    @open.add(weaver)
    @due.add((weaver, job.schedule.collection))
    @deliveries.add((job.round, job.schedule.delivery))
    @collections.add((job.round, job.schedule.collection))
  }
}

pub type State {
  pub rounds: store.Table<Text, Round> = store.Table(),
  pub weavers: store.Table<Text, Weaver, store.InMemory, WeaverIndexes> = store.Table(),
  pub offers: store.Table<Text, Offer> = store.Table(),  // by weaver
  pub orders: store.Table<Text, Order> = store.Table(),
  pub jobs: store.Table<JobKey, Job, store.InMemory, JobIndexes> = store.Table(),

  // Numbers the managers' accounts as they're added. The oldest may have no row.
  pub managers: store.Table<Text, Int> = store.Table(),
}

pub State is store.Tables

pub fn State.active_weavers(self) -> List<(Text, Weaver)> {
  claim every (id, weaver) in result { @weavers.row(id) == weaver and weaver.is_active }
  claim every id: Text {
    if @weavers.row(id) is some(weaver) and weaver.is_active { result.has((id, weaver)) }
  }

  claim every second in 0..result.size {
    every first in 0..second { result[first].0 != result[second].0 }
  }

  @weavers.all_with_key(it => it.status, "active").to_list()
}

// The first van after today on the job's round.
pub fn State.next_van_to(self, job: Job, today: Date) -> Date {
  weekdays = @rounds.get(job.round)?.weekdays else panic("a round is never removed")
  van.first_call_after(weekdays, today)
}

pub spec fn State.offers_day(self, weaver: Text, day: Date) -> Bool {
  @offers.row(weaver) is some(offer) and offer.days.has(day)
}

pub fn State.offered_days(self, weaver: Str) -> List<Date> {
  claim every day: Date { result.has(day) == @offers_day(weaver, day) }

  @offers.get(weaver)?.days else []
}

// The job with this key, if it's this weaver's.
pub spec fn State.own_job(self, key: JobKey, weaver: Str) -> Job? {
  if @jobs.row(key) is some(job) and weaver_of(key, job) == weaver { job } else { none }
}

pub spec fn State.metres_of(self, key: JobKey) -> Metres {
  if @jobs.row(key) is some(job) { job.metres } else { 0 }
}

pub spec fn State.open_job(self, key: JobKey, weaver: Str) -> Job? {
  if @own_job(key, weaver) is some(job) and job.returned is none { job } else { none }
}

// The jobs that a weaver hasn't returned, in the order of their keys.
pub fn State.open_jobs(self, weaver: Str) -> List<(JobKey, Job)> {
  claim every (key, job) in result { @open_job(key, weaver) == job }
  claim every key: JobKey {
    if @open_job(key, weaver) is some(job) { result.has((key, job)) }
  }

  claim every second in 0..result.size {
    every first in 0..second { result[first].0 < result[second].0 }
  }

  @jobs.all_with_key(it => it.open, weaver).to_list()
}

// The weaver still has cloth that the van should have collected before today.
pub spec fn State.is_overdue_spec(self, weaver: Str, today: Date) -> Bool {
  any key: JobKey {
    @open_job(key, weaver) is some(job) and job.schedule.collection < today
  }
}

pub fn State.is_overdue(self, weaver: Str, today: Date) -> Bool {
  claim result == @is_overdue_spec(weaver, today)

  due_first = @jobs.all_by(it => it.due).under(weaver).limit(1).to_list()
  prove every (key, job) in due_first { @open_job(key, weaver) == job }
  prove every key: JobKey {
    if @open_job(key, weaver) is some(job) {
      due_first.size == 1 and due_first[0].1.schedule.collection <= job.schedule.collection
    }
  }

  due_first.any(((_, job)) => job.schedule.collection < today)
}

pub const database = saved_state.Database<State>.new()

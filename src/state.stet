// The stored data, and the rules that every change to it has to pass.
import time { Date }
import server/saved_state { Tx }
import server/store
import ./access
import ./booking
import ./cloth { Loom, Metres }
import ./diary { Schedule }
import ./job_rules
import ./pace { DaysWorked }
import ./planning { Wanted }
import ./validity { are_due_in_time, is_valid }
import ./van { Timetable }

pub type Name = Text where 1 <= it.size <= 200 and not it.is_blank(), "must have 1 to 200 bytes"

pub data Round { name: Name, weekdays: Timetable }

pub type StartingPace = Metres where 0 < it <= 1_000

pub data Weaver {
  name: Text,
  round: Text,
  loom: Loom,
  starting_pace: StartingPace,  // The manager's guess, for use until there are enough returns.
  is_active: Bool = true,       // False once their account is closed.
  away_until: Date? = none,     // The last day of their latest absence, which may have passed.
}

pub fn Weaver.is_away_on(self, day: Date) -> Bool { @away_until is some(last) and day <= last }

pub data WeaverIndexes { status: store.Index<Text> }

pub WeaverIndexes is store.Indexes<Text, Weaver> {
  fn add_keys(edit self, _id: Text, weaver: Weaver) {
    @status.add(if weaver.is_active { "active" } else { "closed" })
  }
}

// The days on which a weaver can work, in order, including those that are booked.
pub data Offer { days: List<Date> } where every i in 1..days.size { days[i - 1] < days[i] }

// The part of one length that's in one job.
pub data JobPiece { job: Text, metres: Metres }

// This was saved under another name when every job had its weaver's id.
pub JobPiece is store.Row { job as "weaver" }

// `pieces` has a list for each of the wanted lengths.
pub data Order {
  customer: Name,
  cloth_name: Name,
  wanted: Wanted,
  pieces: List<List<JobPiece>>,
  quote: Date,
  first_quote: Date? = none,  // This is set once the order has been rebooked.
} where pieces.size == wanted.lengths.size

pub fn Order.first_quoted(self) -> Date { @first_quote else @quote }

pub data Return { date: Date, days_worked: DaysWorked }

// Some of one order's cloth, which one weaver weaves between two calls of the van.
pub data Job {
  round: Text,
  metres: Metres,
  schedule: Schedule,
  returned: Return? = none,
  rebooked_to: Text? = none,  // The weaver, if rebooking made this job. Read it with `weaver_of`.
}

// The van may leave at any hour of its day.
pub fn Job.has_yarn_left(self, today: Date) -> Bool { @schedule.delivery <= today }

pub type JobKey = (Text, Text)  // the ids of the order and the job

// The jobs that an order starts with have their weaver's id.
pub fn weaver_of(key: JobKey, job: Job) -> Text { job.rebooked_to else key.1 }

pub data JobIndexes {
  weaver: store.Index<(Text, Date)>,       // by weaver and day of collection
  open: store.Index<Text>,                 // those that aren't returned, by weaver
  due: store.Index<(Text, Date)>,          // the open jobs, by weaver and day of collection
  returns: store.Index<(Text, Date)>,      // those that set a pace, by weaver and day of return
  deliveries: store.Index<(Text, Date)>,   // the open jobs, by round and day
  collections: store.Index<(Text, Date)>,  // the same
}

pub JobIndexes is store.Indexes<JobKey, Job> {
  fn add_keys(edit self, key: JobKey, job: Job) {
    weaver = weaver_of(key, job)
    @weaver.add((weaver, job.schedule.collection))
    if job.returned is some(returned) {
      if job.metres >= pace.shortest_counted { @returns.add((weaver, returned.date)) }
      return
    }

    @open.add(weaver)
    @due.add((weaver, job.schedule.collection))
    @deliveries.add((job.round, job.schedule.delivery))
    @collections.add((job.round, job.schedule.collection))
  }
}

pub type State {
  pub rounds: store.Table<Text, Round> = store.Table(),
  pub weavers: store.Table<Text, Weaver, store.InMemory, WeaverIndexes> = store.Table(),
  pub offers: store.Table<Text, Offer> = store.Table(),  // by weaver
  pub orders: store.Table<Text, Order> = store.Table(),
  pub jobs: store.Table<JobKey, Job, store.InMemory, JobIndexes> = store.Table(),

  // Numbers the managers' accounts as they're added. The oldest may have no row.
  pub managers: store.Table<Text, Int> = store.Table(),
}

pub State is store.Tables

pub fn State.active_weavers(self) -> List<(Text, Weaver)> {
  claim every (id, weaver) in result { @weavers.row(id) == weaver and weaver.is_active }
  claim every id: Text {
    if @weavers.row(id) is some(weaver) and weaver.is_active { result.has((id, weaver)) }
  }

  claim every second in 0..result.size {
    every first in 0..second { result[first].0 != result[second].0 }
  }

  @weavers.all_with_key(it => it.status, "active").to_list()
}

pub spec fn State.offers_day(self, weaver: Text, day: Date) -> Bool {
  @offers.row(weaver) is some(offer) and offer.days.has(day)
}

pub fn State.offered_days(self, weaver: Str) -> List<Date> {
  claim every day: Date { result.has(day) == @offers_day(weaver, day) }

  @offers.get(weaver)?.days else []
}

// The job with this key, if it's this weaver's.
pub spec fn State.own_job(self, key: JobKey, weaver: Str) -> Job? {
  if @jobs.row(key) is some(job) and weaver_of(key, job) == weaver { job } else { none }
}

pub spec fn State.metres_of(self, key: JobKey) -> Metres {
  if @jobs.row(key) is some(job) { job.metres } else { 0 }
}

pub spec fn State.open_job(self, key: JobKey, weaver: Str) -> Job? {
  if @own_job(key, weaver) is some(job) and job.returned is none { job } else { none }
}

// The jobs that a weaver hasn't returned, in the order of their keys.
pub fn State.open_jobs(self, weaver: Str) -> List<(JobKey, Job)> {
  claim every (key, job) in result { @open_job(key, weaver) == job }
  claim every key: JobKey {
    if @open_job(key, weaver) is some(job) { result.has((key, job)) }
  }

  claim every second in 0..result.size {
    every first in 0..second { result[first].0 < result[second].0 }
  }

  @jobs.all_with_key(it => it.open, weaver).to_list()
}

// The weaver still has cloth that the van should have collected before today.
pub spec fn State.has_late_job(self, weaver: Str, today: Date) -> Bool {
  any key: JobKey {
    @open_job(key, weaver) is some(job) and job.schedule.collection < today
  }
}

pub fn State.is_overdue(self, weaver: Str, today: Date) -> Bool {
  claim result == @has_late_job(weaver, today)

  due_first = @jobs.all_by(it => it.due).under(weaver).limit(1).to_list()
  prove every (key, job) in due_first { @open_job(key, weaver) == job }
  prove every key: JobKey {
    if @open_job(key, weaver) is some(job) {
      due_first.size == 1 and due_first[0].1.schedule.collection <= job.schedule.collection
    }
  }

  due_first.any(((_, job)) => job.schedule.collection < today)
}

pub const database = saved_state.Database<State>.new()

pub State is saved_state.Stored {
  keeps_members = true

  fn rules(before: State, after: State, edit tx: Tx) {
    // A new table won't compile until it's listed here.
    State { rounds, weavers, offers, orders, jobs, managers } = after
    today = time.date(tx.now)

    managers_are_fixed = managers.all_old_rows(before.managers, _ => false)
    kept_managers_are_fixed = tx.keeps_rule("a manager's number never changes", managers_are_fixed)
    proved require kept_managers_are_fixed

    rounds_stay = rounds.all_changes(before.rounds, (_, _, row) => row is not none)
    kept_rounds_stay = tx.keeps_rule("a round is never removed", rounds_stay)
    proved require kept_rounds_stay

    is_same_work = orders.all_changes(before.orders, (_, _, _) => false)
      and jobs.all_changes(before.jobs, (_, _, _) => false)
    are_same_weavers = weavers.all_changes(before.weavers, (_, _, _) => false)
    change_alone = all_changed_rounds(before, after, (id, _) => {
      is_same_work
        and are_same_weavers
        and offers.all_changes(before.offers, (_, _, _) => false)
        and rounds.all_changes(before.rounds, (other, _, _) => other == id)
    })

    kept_change_alone = tx.keeps_rule("changing a round changes nothing else", change_alone)
    proved require kept_change_alone

    vans_stay = all_changed_rounds(
      before,
      after,
      (id, round) => job_rules.keeps_needed_vans(before, id, round.weekdays, today),
    )
    kept_vans_stay = tx.keeps_rule("a round keeps the vans that its overdue cloth needs", vans_stay)
    proved require kept_vans_stay

    is_on_a_round = weavers.all_changes(
      before.weavers,
      (_, _, row) => row is some(weaver) and rounds.has(weaver.round),
    )
    tx.guard_rule("a weaver is always on a round", is_on_a_round)

    are_own_days = offers.all_changes(
      before.offers,
      (weaver, _, _) => access.may_set_days(tx.user_id, tx.role, weaver),
    )
    kept_are_own_days =
      tx.keeps_rule("only a weaver or the manager changes their days", are_own_days)
    proved require kept_are_own_days

    // These four are only checked, since a proof doesn't know that `tx.role` is the route's
    // caller's.
    tx.guard_rule("only staff change orders and jobs", tx.role >= access.sales_role or is_same_work)

    is_same_mill = are_same_weavers and rounds.all_changes(before.rounds, (_, _, _) => false)
    tx.guard_rule(
      "only the manager changes weavers and rounds",
      tx.role >= access.manager_role or is_same_mill,
    )

    keeps_returns = jobs.all_changes(before.jobs, (_, old_job, new_job) => {
      old_job?.returned is none or new_job?.returned is not none
    })

    tx.guard_rule(
      "only the manager takes back a return",
      tx.role >= access.manager_role or keeps_returns,
    )

    rebooks_nothing = all_rebooked_orders(before, after, (_, _) => false)
    tx.guard_rule(
      "only the manager rebooks a job",
      tx.role >= access.manager_role or rebooks_nothing,
    )

    // The rules below look at an order as it's made or rebooked, and at a job as it's made or
    // opened again, which is enough given these two.
    orders_are_fixed = orders.all_changes(
      before.orders,
      (id, old_order, new_order) => match (old_order, new_order) {
        (some(was), some(order)) => order == Order {
          ..was,
          pieces: order.pieces,
          quote: order.quote,
          first_quote: was.first_quoted(),
        }
        (none, _) => new_order?.first_quote is none
        (some(_), none) => jobs.count_under(id) == 0
      },
    )
    kept_orders_are_fixed = tx.keeps_rule(
      "only an order's pieces and date change, and it's only removed with its jobs",
      orders_are_fixed,
    )
    proved require kept_orders_are_fixed

    jobs_are_fixed = jobs.all_changes(
      before.jobs,
      ((id, _), old_job, new_job) => match (old_job, new_job) {
        (some(was), some(job)) => job == Job { ..was, returned: job.returned }
          or (is_rebooked(before, after, id) and job_rules.is_cut_short(after, was, job, today))
        (none, _) => orders.has(id)
          and new_job?.returned is none
          and (not before.orders.has(id) or is_rebooked(before, after, id))
        (some(was), none) =>
          (not orders.has(id) and today < was.schedule.delivery) or is_rebooked(before, after, id)
      },
    )
    kept_jobs_are_fixed = tx.keeps_rule(
      "unless its order is rebooked, a job comes and goes with it, and only its return changes",
      jobs_are_fixed,
    )
    proved require kept_jobs_are_fixed

    others_stay = jobs.all_changes(before.jobs, (key, old_job, _) => {
      old_job is none
        or not is_rebooked(before, after, key.0)
        or jobs.all_changes(before.jobs, (other_key, other, _) => other is none or other_key == key)
    })

    kept_others_stay = tx.keeps_rule("rebooking one job never changes another", others_stay)
    proved require kept_others_stay

    add_up = all_new_orders(before, after, (id, order) => job_rules.adds_up(after, id, order))
      and all_new_jobs(
        before,
        after,
        (key, order, job) => before.orders.has(key.0) or job_rules.is_its_share(key.1, order, job),
      )
    kept_add_up = tx.keeps_rule("the assigned lengths add up to the order", add_up)
    proved require kept_add_up

    still_add_up = all_rebooked_orders(before, after, (id, order) => {
      job_rules.adds_up(after, id, order) and job_rules.jobs_have_their_shares(after, id, order)
    })

    tx.guard_rule("a rebooked order still adds up", still_add_up)

    sets_match = all_new_orders(before, after, (_, order) => job_rules.keeps_sets_together(order))
    kept_sets_match = tx.keeps_rule("a matching set is on one loom", sets_match)
    proved require kept_sets_match

    sets_still_match =
      all_rebooked_orders(before, after, (_, order) => job_rules.keeps_sets_together(order))
    tx.guard_rule("a rebooked matching set is in one job", sets_still_match)

    wait_for_cloth = all_rebooked_orders(
      before,
      after,
      (id, order) => job_rules.is_all_collected_by(after, id, order.quote, today),
    )
    kept_wait_for_cloth = tx.keeps_rule(
      "a new date is never before the van can collect all of the cloth",
      wait_for_cloth,
    )
    proved require kept_wait_for_cloth

    fit_the_van = all_new_jobs(
      before,
      after,
      (_, order, job) => job_rules.fits_the_van(after, order, job, today),
    )
    kept_fit_the_van = tx.keeps_rule(
      "weaving is between a delivery and a collection, by the quoted date",
      fit_the_van,
    )
    proved require kept_fit_the_van

    have_vans =
      all_opened_jobs(before, after, (_, _, job) => job_rules.has_coming_vans(after, job, today))
    kept_have_vans = tx.keeps_rule("a job is only opened if its coming vans still run", have_vans)
    proved require kept_have_vans

    are_collected = all_opened_jobs(before, after, (key, order, job) => {
      not before.jobs.has(key) or job_rules.is_collected_by(after, job, order.quote, today)
    })

    tx.guard_rule("a job is only opened again if it can be back by its order's date", are_collected)

    looms_suit = all_opened_jobs(
      before,
      after,
      (key, order, job) => weavers.get(weaver_of(key, job)) is some(weaver)
        and job_rules.suits(weaver, order, job),
    )
      and weavers.all_changes(
        before.weavers,
        (id, _, row) => row is some(weaver) and job_rules.suits_open_jobs(after, id, weaver),
      )
    tx.guard_rule("a job suits its weaver's loom and round", looms_suit)

    days_are_offered = all_opened_jobs(
      before,
      after,
      (key, _, job) => job_rules.offers_all_days(after, weaver_of(key, job), job),
    ) and offers.all_changes(before.offers, (id, _, _) => job_rules.offers_booked_days(after, id))
    tx.guard_rule("a booked day is on offer", days_are_offered)

    // Taking back a return puts the job's past days back on offer. It mustn't do that to the rest.
    were_offered = all_opened_jobs(before, after, (key, _, job) => {
      not before.jobs.has(key)
        or job_rules.offers_coming_days(before, weaver_of(key, job), job, today)
    })

    kept_were_offered =
      tx.keeps_rule("a job is only opened again if its coming days were on offer", were_offered)
    proved require kept_were_offered

    are_alone =
      all_opened_jobs(before, after, (key, _, job) => job_rules.has_loom_to_itself(after, key, job))
    tx.guard_rule("a loom has one job at a time", are_alone)

    // A later return may change the pace, but that doesn't move a booking.
    have_time = all_new_jobs(
      before,
      after,
      (key, _, job) => before.orders.has(key.0) or has_time(before, key, job),
    )
    kept_have_time = tx.keeps_rule("a job has enough days for its weaver's pace", have_time)
    proved require kept_have_time

    // Rebooking plans with the pace that's left once the old job has shrunk. This is only checked,
    // since a proof doesn't know that adding jobs leaves a walk over the returns as it was.
    still_have_time = all_new_jobs(
      before,
      after,
      (key, _, job) => not before.orders.has(key.0) or has_time(after, key, job),
    )
    tx.guard_rule("a job has enough days for its weaver's pace", still_have_time)

    are_active = all_new_jobs(
      before,
      after,
      (key, _, job) => weavers.get(weaver_of(key, job))?.is_active == true,
    )
    kept_are_active = tx.keeps_rule("a closed account gets no new work", are_active)
    proved require kept_are_active

    none_is_overdue = all_new_jobs(
      before,
      after,
      (key, _, job) => not before.is_overdue(weaver_of(key, job), today),
    )
    kept_none_is_overdue = tx.keeps_rule("an overdue weaver gets no new work", none_is_overdue)
    proved require kept_none_is_overdue

    none_is_away = all_new_jobs(
      before,
      after,
      (key, _, job) => weavers.get(weaver_of(key, job))?.away_until is not some(last)
        or job.schedule.days.all(day => last < day),
    )
    kept_none_is_away = tx.keeps_rule("a new job has no day when its weaver is away", none_is_away)
    proved require kept_none_is_away

    are_in_time = all_new_orders(before, after, (_, order) => job_rules.is_in_time(order))
    kept_are_in_time =
      tx.keeps_rule("an order is first quoted by the date that it's wanted", are_in_time)
    proved require kept_are_in_time

    // These rules' proofs rest on the rows that a change doesn't read.
    if not tx.skips_proof {
      proved require if is_valid(before) { is_valid(after) }
      proved require if is_valid(before) { is_on_a_round }
      proved require if is_valid(before) { looms_suit }
      proved require if is_valid(before) { days_are_offered }
      proved require if is_valid(before) { are_alone }
      proved require if is_valid(before) { still_add_up }
      proved require if is_valid(before) { sets_still_match }
      proved require if are_due_in_time(before) { are_due_in_time(after) }
      proved require if are_due_in_time(before) { are_collected }
    }
  }
}

fn has_time(state: State, key: JobKey, job: Job) -> Bool {
  claim result == booking.keeps_pace(state, key, job)

  id = weaver_of(key, job)
  state.weavers.get(id) is some(weaver)
    and job_rules.has_enough_days(job, booking.pace_of(state, id, weaver))
}

fn all_changed_rounds(before: State, after: State, rule: fn(Str, Round) -> Bool) -> Bool {
  after.rounds.all_changes(before.rounds, (id, old_round, new_round) => {
    (some(_), some(round)) = (old_round, new_round) else return true
    rule(id, round)
  })
}

fn all_new_orders(before: State, after: State, rule: fn(Str, Order) -> Bool) -> Bool {
  after.orders.all_changes(before.orders, (id, old_order, new_order) => {
    (none, some(order)) = (old_order, new_order) else return true
    rule(id, order)
  })
}

// An order only changes by being rebooked, or by getting a new date as a return is taken back. The
// rules count both as a rebooking.
fn is_rebooked(before: State, after: State, id: Str) -> Bool {
  before.orders.read(id, was => after.orders.read(id, order => order != was) == true) == true
}

fn all_rebooked_orders(before: State, after: State, rule: fn(Str, Order) -> Bool) -> Bool {
  after.orders.all_changes(before.orders, (id, old_order, new_order) => {
    (some(_), some(order)) = (old_order, new_order) else return true
    rule(id, order)
  })
}

// `rule` is given each new job's key, its order and the job.
fn all_new_jobs(before: State, after: State, rule: fn(JobKey, Order, Job) -> Bool) -> Bool {
  after.jobs.all_changes(before.jobs, (key, old_job, new_job) => {
    (none, some(job)) = (old_job, new_job) else return true
    after.orders.read(key.0, order => rule(key, order, job)) == true
  })
}

// The same for each job that's new, or whose return is taken back.
fn all_opened_jobs(before: State, after: State, rule: fn(JobKey, Order, Job) -> Bool) -> Bool {
  after.jobs.all_changes(before.jobs, (key, old_job, new_job) => {
    job = new_job else return true
    was_open = old_job is some(was) and was.returned is none
    was_open
      or job.returned is not none
      or after.orders.read(key.0, order => rule(key, order, job)) == true
  })
}

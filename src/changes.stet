// Picks out the rows that one change adds or edits, for src/rules.stet to check. Each `all_`
// function says whether `rule` is true of every such row, as it is after the change.
import ./state { Job, JobKey, Order, Round, State }

pub fn is_same_work(before: State, after: State) -> Bool {
  after.orders.all_changes(before.orders, (_, _, _) => false)
    and after.jobs.all_changes(before.jobs, (_, _, _) => false)
}

pub fn are_same_weavers(before: State, after: State) -> Bool {
  after.weavers.all_changes(before.weavers, (_, _, _) => false)
}

pub fn all_changed_rounds(before: State, after: State, rule: fn(Str, Round) -> Bool) -> Bool {
  after.rounds.all_changes(before.rounds, (id, old_round, new_round) => {
    (some(_), some(round)) = (old_round, new_round) else return true
    rule(id, round)
  })
}

pub fn all_new_orders(before: State, after: State, rule: fn(Str, Order) -> Bool) -> Bool {
  after.orders.all_changes(before.orders, (id, old_order, new_order) => {
    (none, some(order)) = (old_order, new_order) else return true
    rule(id, order)
  })
}

// An order is revised when one of its jobs is rebooked, or when it gets a new date as a return is
// taken back. Nothing else changes one.
pub fn is_revised(before: State, after: State, id: Str) -> Bool {
  before.orders.read(id, was => after.orders.read(id, order => order != was) == true) == true
}

pub fn all_revised_orders(before: State, after: State, rule: fn(Str, Order) -> Bool) -> Bool {
  after.orders.all_changes(before.orders, (id, old_order, new_order) => {
    (some(_), some(order)) = (old_order, new_order) else return true
    rule(id, order)
  })
}

// Both the new orders and the revised ones.
pub fn all_saved_orders(before: State, after: State, rule: fn(Str, Order) -> Bool) -> Bool {
  after.orders.all_changes(before.orders, (id, _, row) => row is not some(order) or rule(id, order))
}

// `rule` is given each new job's key, its order and the job.
pub fn all_new_jobs(before: State, after: State, rule: fn(JobKey, Order, Job) -> Bool) -> Bool {
  after.jobs.all_changes(before.jobs, (key, old_job, new_job) => {
    (none, some(job)) = (old_job, new_job) else return true
    after.orders.read(key.0, order => rule(key, order, job)) == true
  })
}

// The same for each job that's new, or whose return is taken back.
pub fn all_opened_jobs(before: State, after: State, rule: fn(JobKey, Order, Job) -> Bool) -> Bool {
  after.jobs.all_changes(before.jobs, (key, old_job, new_job) => {
    job = new_job else return true
    was_open = old_job is some(was) and was.returned is none
    was_open
      or job.returned is not none
      or after.orders.read(key.0, order => rule(key, order, job)) == true
  })
}

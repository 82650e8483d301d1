// The routes that record cloth coming back to the mill, and take back a wrong record.
import error
import json { Json }
import time { Date }
import server/http { Request, Response, Staff }
import server/verbs { Verbs }
import ./access { Manager }
import ./days
import ./job_rules
import ./pace { DaysWorked }
import ./requoting
import ./state { database, Job, JobKey, Return, State, weaver_of }
import ./validity

pub fn add_routes(edit router: http.Router<Text>) {
  router.write("PUT /orders/:id/jobs/:job/return", record)
  router.write("DELETE /orders/:id/jobs/:job/return", take_back)
}

data NewReturn is Json { days_worked: DaysWorked, date: Date? }

// A second call replaces the first, which is how a slip is corrected.
fn record(caller: Staff<Text>, request: Request, id: Str, job: Str, new: NewReturn) -> Response {
  key: JobKey = (id, job)
  database.write(request, caller, (state, tx) => {
    stored = error.found(state.jobs.get(key))
    today = time.date(tx.now)
    date = new.date else stored.returned?.date else today
    if date <= stored.schedule.delivery or date > today {
      fail error.conflict(
        "Cloth comes back after its yarn is delivered, and by today.",
        code: "bad_date",
      )
    }

    days_held = time.days_between(stored.schedule.delivery, date) + 1
    if new.days_worked.units > days_held * 100 {
      fail error.conflict(
        "The weaver only had the yarn for {days_held} days.",
        code: "too_many_days",
      )
    }

    state.jobs.put(key, Job { ..stored, returned: Return { date, days_worked: new.days_worked } })

    http.empty(204)
  })
}

fn cannot_reopen(why: error.Sentence) -> error.Error { error.conflict(why, code: "cannot_reopen") }

// A return frees the job's loom, days and vans, so any of them may have gone since.
fn check_reopening(state: State, key: JobKey, job: Job, today: Date) {
  order = state.orders.get(key.0) else panic("a job has an order")
  weaver = state.weavers.get(weaver_of(key, job)) else panic("a job has a weaver")
  if not job_rules.has_loom_to_itself(state, key, job) {
    fail cannot_reopen("Another job has the loom on this one's days.")
  }

  if not job_rules.offers_coming_days(state, weaver_of(key, job), job, today) {
    fail cannot_reopen("One of the job's coming days is no longer offered.")
  }

  if not job_rules.suits(weaver, order, job) {
    fail cannot_reopen("The weaver's round or loom no longer suits the job.")
  }

  if not job_rules.has_coming_vans(state, job, today) {
    fail cannot_reopen("The van no longer calls on a day that the job needs.")
  }
}

// Opens a returned job again. If that leaves it overdue, its order gets a new date.
fn reopen(edit state: State, key: JobKey, job: Job, today: Date) {
  proved require state.jobs.row(key) == job
  spec before = old state
  claim identical(state, State { ..before, orders: state.orders, jobs: state.jobs })
  claim state.jobs.differs_only_at(before.jobs, key)
    and state.jobs.row(key) == Job { ..job, returned: none }
  claim if today <= job.schedule.collection {
    identical(state.orders, before.orders)
  } else {
    requoting.is_requoted(state, before, key.0, today)
      and state.orders.row(key.0)?.pieces == before.orders.row(key.0)?.pieces
  }

  claim if validity.orders_add_up(before) { validity.orders_add_up(state) }
  claim if validity.is_valid(before) { validity.passes_the_checks(state, key.0) }

  proof if validity.is_valid(state) { validity.implies_the_checks(state, key.0) }
  state.jobs.put(key, Job { ..job, returned: none })
  if today <= job.schedule.collection { return }

  order = state.orders.get(key.0) else panic("a job has an order")
  requoting.requote(edit state, key.0, order, today)
}

fn take_back(manager: Manager, request: Request, id: Str, job: Str) -> Response {
  key: JobKey = (id, job)
  database.write(request, manager.caller, (state, tx) => {
    stored = error.found(state.jobs.get(key))
    if stored.returned is none { fail error.not_found() }

    today = time.date(tx.now)
    check_reopening(state, key, stored, today)
    reopen(edit state, key, stored, today)
    days.restore_booked(edit state, access.writer(tx), weaver_of(key, stored), today)
    http.empty(204)
  })
}

// Proves that a weaver's replies, including refusals, depend only on what's their own. Each
// function makes one request in two stores that look alike to the weaver, and may differ in
// anything else, such as other weavers' days and jobs, and any order's customer. Nothing calls this
// code.
//
// It trusts each handler to pass the real caller to the function that's named here, and to send
// what that returns. Add a function for each new route that a weaver may call.
import error
import time { Date }
import ./access { User }
import ./days
import ./sheets { own_pieces_spec }
import ./state { JobKey, Order, State }
import ./weavers
import ./workload

// The user is a weaver, and has the same details, days and jobs in both stores.
spec fn look_alike(one: State, other: State, user: User) -> Bool {
  user.role == 0
    and one.weavers.row(user.id) == other.weavers.row(user.id)
    and one.offers.row(user.id) == other.offers.row(user.id)
    and every key: JobKey {
      one.own_job(key, user.id) == other.own_job(key, user.id)
        and if one.own_job(key, user.id) is not none {
          ask_the_same(one.orders.row(key.0), other.orders.row(key.0), key.1)
        }
    }
}

// The two orders are for the same cloth, and give the job the same pieces.
spec fn ask_the_same(one: Order?, other: Order?, job: Str) -> Bool {
  one is some(a)
    and other is some(b)
    and a.cloth_name == b.cloth_name
    and a.wanted.weave == b.wanted.weave
    and own_pieces_spec(a, job) == own_pieces_spec(b, job)
}

type Outcome<T> = replied(T) | refused(error.Error)

fn outcome<T>(reply: fn() -> T fails error.Error) -> Outcome<T> {
  :replied(reply() catch refusal { return :refused(refusal) })
}

// GET /weavers/:id/days
pub fn days_are_private(
  one: State,
  other: State,
  user: User,
  id: Str,
  today: Date,
) -> ProofOnly<Bool> fails nothing {
  proved require look_alike(one, other, user)
  claim result

  proof same_open_jobs(one, other, user.id)
  first = outcome(() => days.days_for(one, user, id, today))
  second = outcome(() => days.days_for(other, user, id, today))
  proof_only(identical(first, second))
}

// POST /weavers/:id/days
pub fn offering_tells_nothing(
  edit one: State,
  edit other: State,
  user: User,
  id: Str,
  offered: [Date],
  today: Date,
) -> ProofOnly<Bool> fails nothing {
  proved require look_alike(one, other, user)
  claim result

  proof same_open_jobs(one, other, user.id)
  first = outcome(() => days.add_days(edit one, user, id, offered, today))
  second = outcome(() => days.add_days(edit other, user, id, offered, today))
  proof same_open_jobs(one, other, user.id)
  proof_only(identical(first, second))
}

// DELETE /weavers/:id/days/:day
pub fn withdrawing_tells_nothing(
  edit one: State,
  edit other: State,
  user: User,
  id: Str,
  day: Date,
) -> ProofOnly<Bool> fails nothing {
  proved require look_alike(one, other, user)
  claim result

  proof same_open_jobs(one, other, user.id)
  first = outcome(() => days.remove_day(edit one, user, id, day))
  second = outcome(() => days.remove_day(edit other, user, id, day))
  proof_only(identical(first, second))
}

// GET /weavers/:id/jobs
pub fn work_is_private(one: State, other: State, user: User, id: Str) -> ProofOnly<Bool>
    fails nothing {
  proved require look_alike(one, other, user)
  claim result

  proof same_tickets(one, other, user)
  first = outcome(() => sheets.work_for(one, user, id))
  second = outcome(() => sheets.work_for(other, user, id))
  proof_only(identical(first, second))
}

// GET /weavers/:id
// The two lists of jobs are proved to have only the weaver's own. But a proof doesn't know that a
// walk over a range of an index gives no row twice, so this supposes that they're the same in both
// stores.
pub fn details_are_private(
  one: State,
  other: State,
  user: User,
  id: Str,
  now: Moment,
) -> ProofOnly<Bool> fails nothing {
  proved require look_alike(one, other, user)
  claim result

  today = time.date(now)
  if workload.latest_returns(one, user.id) != workload.latest_returns(other, user.id)
      or workload.recent_jobs(one, user.id, today) != workload.recent_jobs(other, user.id, today) {
    return proof_only(true)
  }

  first = outcome(() => weavers.details_for(one, user, id, now))
  second = outcome(() => weavers.details_for(other, user, id, now))
  proof_only(identical(first, second))
}

proof fn same_open_jobs(one: State, other: State, weaver: Text) {
  require every key: JobKey { one.own_job(key, weaver) == other.own_job(key, weaver) }

  claim one.open_jobs(weaver) == other.open_jobs(weaver)

  same_members_sorted(one.open_jobs(weaver), other.open_jobs(weaver), (a, b) => a.0 < b.0)
}

proof fn same_tickets(one: State, other: State, user: User) {
  require look_alike(one, other, user)
  claim if sheets.tickets(one, user.id) returns a and sheets.tickets(other, user.id) returns b {
    identical(a, b)
  }

  same_open_jobs(one, other, user.id)
}

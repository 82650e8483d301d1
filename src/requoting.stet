// Gives an order a new finishing date, when a job is rebooked or a return is taken back.
import time { Date }
import ./job_rules { are_back_by_spec, is_back_by_spec }
import ./state { Job, JobKey, Order, State }
import ./van

// Saves the order with the first date by which the van can have collected all of its stored jobs.
// The caller may have given it other pieces.
pub fn requote(edit state: State, id: Text, take order: Order, today: Date) {
  proved require state.orders.row(id) is some(was)
    and order == Order { ..was, pieces: order.pieces }
  claim identical(state, State { ..old state, orders: state.orders })
  claim is_requoted(state, old state, id, today)
  claim state.orders.row(id) is some(saved) and identical(saved.pieces, order.pieces)

  quote = all_back_on(state, id, today)
  state.orders.put(id, Order { ..order, quote, first_quote: order.first_quoted() })
}

// Only this order has changed, and only in its pieces and date, which waits for all of its cloth.
pub spec fn is_requoted(after: State, before: State, id: Text, today: Date) -> Bool {
  after.orders.differs_only_at(before.orders, id)
    and before.orders.row(id) is some(was)
    and after.orders.row(id) is some(order)
    and order
      == Order { ..was, pieces: order.pieces, quote: order.quote, first_quote: was.first_quoted() }
    and are_back_by_spec(after, id, order.quote, today)
}

fn all_back_on(state: State, id: Str, today: Date) -> Date {
  claim every date: Date { are_back_by_spec(state, id, date, today) == (result <= date) }

  jobs = state.jobs.all().under(id).to_list()
  dates = jobs.map(((_, job)) => expected_on(state, job, today))
  last = dates.max() else panic("an order has a job")
  prove every (key, job) in jobs { key.0 == id and state.jobs.row(key) == job }

  prove every date: Date {
    if last <= date { are_back_by_spec(state, id, date, today) }
  } by {
    prove every key: JobKey {
      if key.0 == id and state.jobs.row(key) is some(job) { jobs.has((key, job)) }
    }
  }

  last
}

// Overdue cloth can't come back before the next van.
fn expected_on(state: State, job: Job, today: Date) -> Date {
  claim every date: Date { is_back_by_spec(state, job, date, today) == (result <= date) }

  is_overdue = job.returned is none and job.schedule.collection < today
  if is_overdue { state.next_van_to(job, today) } else { job.schedule.collection }
}

// What `State.rules` asks of orders and jobs. These look at the stored rows, so they also cover the
// code that feeds the planner and saves its answer, and any route that's added later.
import time { Date }
import ./cloth { Metres, Pace }
import ./planning
import ./state { Job, Order, State, Weaver }
import ./van

// Whether an order's pieces make up its lengths, and each has a job.
pub fn adds_up(state: State, id: Str, order: Order) -> Bool {
  every at, length in order.wanted.lengths {
    order.pieces[at].sum(piece => piece.metres) == length.metres
      and order.pieces[at].all(piece => state.jobs.has((id, piece.weaver)))
  }
}

// Whether a job is for some cloth, and for just its weaver's pieces.
pub fn is_their_share(weaver: Str, order: Order, job: Job) -> Bool {
  claim result == (job.metres > 0 and job.metres == planning.total_for(order.pieces, weaver))

  var share: Metres = 0
  for of_length in order.pieces {
    for piece in of_length {
      if piece.weaver == weaver { share += piece.metres }
    }
  }

  job.metres > 0 and job.metres == share
}

pub fn keeps_sets_together(order: Order) -> Bool {
  every a, one in order.wanted.lengths {
    one.matching_set is none or every b, other in order.wanted.lengths {
      one.matching_set != other.matching_set
        or (order.pieces[a].size == 1
          and order.pieces[b].size == 1
          and order.pieces[a][0].weaver == order.pieces[b][0].weaver)
    }
  }
}

// Whether one van brings the yarn before any weaving, and a later one collects the cloth by the
// quoted date.
pub fn fits_the_van(state: State, order: Order, job: Job, today: Date) -> Bool {
  round = state.rounds.get(job.round) else return false
  (delivery, collection) = (job.schedule.delivery, job.schedule.collection)
  van.calls_on(round.weekdays, delivery)
    and van.calls_on(round.weekdays, collection)
    and today < delivery
    and order.wanted.yarn_ready <= delivery
    and job.schedule.days.all(day => delivery < day < collection)
    and collection <= order.quote
}

// Whether a job is on the weaver's round, and is for cloth that their loom can weave.
pub fn suits(weaver: Weaver, order: Order, job: Job) -> Bool {
  job.round == weaver.round and weaver.loom.suits(order.wanted.width, order.wanted.weave)
}

// Whether a weaver with these details could still do each job that they haven't returned.
pub fn suits_open_jobs(state: State, id: Str, weaver: Weaver) -> Bool {
  state.open_jobs(id).all((((order_id, _), job)) => {
    state.orders.read(order_id, order => suits(weaver, order, job)) == true
  })
}

// Whether each of a job's days is among `offered`, which is in order.
pub fn is_on_offered_days(job: Job, offered: [Date]) -> Bool {
  job.schedule.days.all(day => offered.get(offered.partition_point(other => other < day)) == day)
}

// Whether no other job is on the weaver's loom from this stored job's first day to its last.
pub fn has_loom_to_itself(state: State, weaver: Str, job: Job) -> Bool {
  (first, last) = (job.schedule.first_day(), job.schedule.last_day())
  overlapping = state.open_jobs(weaver).count(
    ((_, other)) => other.schedule.first_day() <= last and first <= other.schedule.last_day()
  )
  overlapping == 1
}

// The days have to be in order, so that none counts twice, and the first and the last enclose them.
pub fn has_enough_days(job: Job, pace: Pace) -> Bool {
  days = job.schedule.days
  (every at in 1..days.size { days[at - 1] < days[at] }) and pace * days.size >= job.metres
}

pub fn is_in_time(order: Order) -> Bool {
  order.wanted.wanted_by is not some(day) or order.quote <= day
}

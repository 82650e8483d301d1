// What `State.rules` asks of orders and jobs. These look at the stored rows, so they also cover the
// code that feeds the planner and saves its answer, and any route that's added later.
import time { Date }
import ./cloth { Pace }
import ./state { Job, Order, State, Weaver }
import ./van

// Whether an order's pieces make up its lengths, and are what its jobs weave.
pub fn adds_up(state: State, id: Str, order: Order) -> Bool {
  var shares = Map<Text, Int>()
  for at, length in order.wanted.lengths {
    if order.pieces[at].sum(piece => piece.metres) != length.metres { return false }
    for piece in order.pieces[at] { shares.get_or_insert(piece.weaver, 0) += piece.metres.units }
  }

  state.jobs.count_under(id) == shares.size
    and shares.all((weaver, share) => state.jobs.get((id, weaver))?.metres.units == share)
}

pub fn keeps_sets_together(order: Order) -> Bool {
  var weavers = Map<Text, Text>()
  for at, length in order.wanted.lengths {
    name = length.matching_set else continue
    for piece in order.pieces[at] {
      if weavers.get_or_insert(name, piece.weaver) != piece.weaver { return false }
    }
  }

  true
}

// Whether one van brings the yarn before any weaving, and a later one collects the cloth by the
// quoted date.
pub fn fits_the_van(state: State, order: Order, job: Job, today: Date) -> Bool {
  round = state.rounds.get(job.round) else return false
  (delivery, collection) = (job.schedule.delivery, job.schedule.collection)
  van.calls_on(round.weekdays, delivery)
    and van.calls_on(round.weekdays, collection)
    and today < delivery
    and order.wanted.yarn_ready <= delivery
    and job.schedule.days.all(day => delivery < day < collection)
    and collection <= order.quote
}

// Whether a job is on the weaver's round, and is for cloth that their loom can weave.
pub fn suits(weaver: Weaver, order: Order, job: Job) -> Bool {
  job.round == weaver.round and weaver.loom.suits(order.wanted.width, order.wanted.weave)
}

// Whether a weaver with these details could still do each job that they haven't returned.
pub fn suits_open_jobs(state: State, id: Str, weaver: Weaver) -> Bool {
  state.open_jobs(id).all((((order_id, _), job)) => {
    state.orders.read(order_id, order => suits(weaver, order, job)) == true
  })
}

// Whether each of a job's days is among `offered`, which is in order.
pub fn is_on_offered_days(job: Job, offered: [Date]) -> Bool {
  job.schedule.days.all(day => offered.get(offered.partition_point(other => other < day)) == day)
}

// Whether no other job is on the weaver's loom from this stored job's first day to its last.
pub fn has_loom_to_itself(state: State, weaver: Str, job: Job) -> Bool {
  (first, last) = (job.schedule.first_day(), job.schedule.last_day())
  overlapping = state.open_jobs(weaver).count(
    ((_, other)) => other.schedule.first_day() <= last and first <= other.schedule.last_day()
  )
  overlapping == 1
}

// The days have to be in order, so that none counts twice, and the first and the last enclose them.
pub fn has_enough_days(job: Job, pace: Pace) -> Bool {
  days = job.schedule.days
  (every at in 1..days.size { days[at - 1] < days[at] }) and pace * days.size >= job.metres
}

pub fn is_in_time(order: Order) -> Bool {
  order.wanted.wanted_by is not some(day) or order.quote <= day
}

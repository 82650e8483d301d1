// Questions about stored orders and jobs, and whether a weaver's details, days or round still allow
// them. src/rules.stet asks these of every change, so they also cover the code that feeds the
// planner and saves its answer, and any route that's added later.
//
// The routes that change a weaver or a round, or take back a return, ask some of them first, so
// that they can refuse with a 409. Claims elsewhere use the spec functions.
import time { Date }
import ./cloth { Metres, Pace }
import ./diary { Schedule }
import ./state { Job, JobKey, JobPiece, Order, State, Weaver, weaver_of }
import ./van { Timetable }
import ./workload

pub spec fn is_all_in_jobs_spec(state: State, id: Str, order: Order) -> Bool {
  every at, length in order.wanted.lengths {
    order.pieces[at].sum(piece => piece.metres) == length.metres
      and every piece in order.pieces[at] { state.jobs.row((id, piece.job)) is not none }
  }
}

// Whether an order's pieces make up its lengths, and each has a job.
pub fn is_all_in_jobs(state: State, id: Str, order: Order) -> Bool {
  claim result == is_all_in_jobs_spec(state, id, order)

  every at, length in order.wanted.lengths {
    order.pieces[at].sum(piece => piece.metres) == length.metres
      and order.pieces[at].all(piece => state.jobs.has((id, piece.job)))
  }
}

pub spec fn part_of_spec(pieces: [JobPiece], job: Str) -> Metres {
  pieces.sum(piece => if piece.job == job { piece.metres } else { 0 })
}

pub spec fn share_of(pieces: [List<JobPiece>], job: Str) -> Metres {
  pieces.sum(of_length => part_of_spec(of_length, job))
}

// Whether a job is for some cloth, and for just its pieces.
pub fn is_its_share(id: Str, order: Order, job: Job) -> Bool {
  claim result == (job.metres > 0 and job.metres == share_of(order.pieces, id))

  var share: Metres = 0
  for of_length in order.pieces {
    for piece in of_length {
      if piece.job == id { share += piece.metres }
    }
  }

  job.metres > 0 and job.metres == share
}

pub spec fn jobs_have_their_shares_spec(state: State, id: Str, order: Order) -> Bool {
  every key: JobKey {
    if key.0 == id and state.jobs.row(key) is some(job) {
      job.metres > 0 and job.metres == share_of(order.pieces, key.1)
    }
  }
}

// `is_its_share` for each of an order's jobs, of which rebooking can make very many.
pub fn jobs_have_their_shares(state: State, id: Str, order: Order) -> Bool {
  claim result == jobs_have_their_shares_spec(state, id, order)

  var shares = Map<Text, Metres>()
  for at, of_length in order.pieces {
    invariant every job: Text {
      (shares.get(job) else 0) == share_of(order.pieces[..at], job)
    }

    for done, piece in of_length {
      invariant every job: Text {
        (shares.get(job) else 0)
          == share_of(order.pieces[..at], job) + part_of_spec(of_length[..done], job)
      }

      shares.get_or_insert(piece.job, 0) += piece.metres
    }
  }

  state.jobs.all()
    .under(id)
    .to_list()
    .all(((key, job)) => job.metres > 0 and shares.get(key.1) == job.metres)
}

pub fn keeps_sets_together(order: Order) -> Bool {
  every a, one in order.wanted.lengths {
    one.matching_set is none or every b, other in order.wanted.lengths {
      one.matching_set != other.matching_set
        or (order.pieces[a].size == 1
          and order.pieces[b].size == 1
          and order.pieces[a][0].job == order.pieces[b][0].job)
    }
  }
}

// Whether one van brings the yarn before any weaving, and a later one collects the cloth by the
// quoted date.
pub fn fits_the_van(state: State, order: Order, job: Job, today: Date) -> Bool {
  round = state.rounds.get(job.round) else return false
  (delivery, collection) = (job.schedule.delivery, job.schedule.collection)
  van.calls_on(round.weekdays, delivery)
    and van.calls_on(round.weekdays, collection)
    and today < delivery
    and order.wanted.yarn_ready <= delivery
    and job.schedule.days.all(day => delivery < day < collection)
    and collection <= order.quote
}

// Whether a job has only shrunk. An open one also gives up its days after today, and may go on an
// earlier van that's still to come.
pub fn is_cut_short(state: State, was: Job, job: Job, today: Date) -> Bool {
  if job != Job { ..was, metres: job.metres, schedule: job.schedule } or job.metres >= was.metres {
    return false
  }

  if was.returned is not none { return job.schedule == was.schedule }

  round = state.rounds.get(job.round) else return false
  Schedule { delivery, days, collection } = job.schedule
  delivery == was.schedule.delivery
    and days == was.schedule.days.filter(day => day <= today)
    and (collection == was.schedule.collection
      or (today < collection < was.schedule.collection
        and van.calls_on(round.weekdays, collection)))
}

// The job is due by `date`. If it's overdue, a van that's still to come calls by then.
pub spec fn is_back_by_spec(state: State, job: Job, date: Date, today: Date) -> Bool {
  if job.returned is not none or today <= job.schedule.collection {
    job.schedule.collection <= date
  } else {
    state.rounds.row(job.round) is some(round)
      and any day: Date { today < day <= date and van.calls_on(round.weekdays, day) }
  }
}

pub spec fn are_back_by_spec(state: State, id: Str, date: Date, today: Date) -> Bool {
  every key: JobKey {
    if key.0 == id and state.jobs.row(key) is some(job) { is_back_by_spec(state, job, date, today) }
  }
}

pub fn are_back_by(state: State, id: Str, date: Date, today: Date) -> Bool {
  claim result == are_back_by_spec(state, id, date, today)

  jobs = state.jobs.all().under(id).to_list()

  // The proof is much quicker when it's told that these are just the order's jobs.
  prove every (key, job) in jobs { key.0 == id and state.jobs.row(key) == job }
  prove if are_back_by_spec(state, id, date, today) {
    every (_, job) in jobs { is_back_by_spec(state, job, date, today) }
  }

  jobs.all(((_, job)) => is_back_by(state, job, date, today))
}

pub fn is_back_by(state: State, job: Job, date: Date, today: Date) -> Bool {
  claim result == is_back_by_spec(state, job, date, today)

  if job.returned is not none or today <= job.schedule.collection {
    return job.schedule.collection <= date
  }

  state.rounds.get(job.round) is some(round) and van.first_call_after(round.weekdays, today) <= date
}

// If a van that's dropped from today on could have fetched overdue cloth by the quoted date, then
// one after today still can.
spec fn keeps_its_vans_spec(
  schedule: Schedule,
  quote: Date,
  was: Timetable,
  weekdays: Timetable,
  today: Date,
) -> Bool {
  today <= schedule.collection or every day: Date {
    if today <= day <= quote and van.calls_on(was, day) and not van.calls_on(weekdays, day) {
      any other: Date { today < other <= quote and van.calls_on(weekdays, other) }
    }
  }
}

// Whether a round could change to these weekdays, and drop no van that overdue cloth needs.
pub fn keeps_needed_vans(state: State, id: Str, weekdays: Timetable, today: Date) -> Bool {
  claim result
    == (state.rounds.row(id) is some(was) and every key: JobKey {
      if state.jobs.row(key) is some(job) and job.round == id and job.returned is none {
        state.orders.row(key.0) is some(order)
          and keeps_its_vans_spec(job.schedule, order.quote, was.weekdays, weekdays, today)
      }
    })

  round = state.rounds.get(id) else return false
  jobs = state.jobs.all_by(it => it.collections).under(id).to_list()
  prove every (key, job) in jobs {
    state.jobs.row(key) == job and job.round == id and job.returned is none
  }

  prove every key: JobKey {
    if state.jobs.row(key) is some(job) and job.round == id and job.returned is none {
      jobs.has((key, job))
    }
  }

  jobs.all(((key, job)) => {
    state.orders.read(key.0, order => order.quote) is some(quote)
      and keeps_its_vans(job.schedule, quote, round.weekdays, weekdays, today)
  })
}

fn keeps_its_vans(
  schedule: Schedule,
  quote: Date,
  was: Timetable,
  weekdays: Timetable,
  today: Date,
) -> Bool {
  claim result == keeps_its_vans_spec(schedule, quote, was, weekdays, today)

  // Today's van may not have called yet. But it may have, so it can't stand in for a later one.
  today <= schedule.collection
    or van.first_call_after(weekdays, today) <= quote
    or today.through(quote).all(day => van.calls_on(weekdays, day) or not van.calls_on(was, day))
}

// Whether the job's round calls for its delivery and its collection, unless they've passed.
pub fn has_coming_vans(state: State, job: Job, today: Date) -> Bool {
  round = state.rounds.get(job.round) else return false
  (delivery, collection) = (job.schedule.delivery, job.schedule.collection)
  (delivery < today or van.calls_on(round.weekdays, delivery))
    and (collection < today or van.calls_on(round.weekdays, collection))
}

// Whether a job is on the weaver's round, and is for cloth that their loom can weave.
pub fn suits(weaver: Weaver, order: Order, job: Job) -> Bool {
  job.round == weaver.round and weaver.loom.suits(order.wanted.width, order.wanted.weave)
}

// Whether a weaver with these details could still do each job that they haven't returned.
pub fn suits_open_jobs(state: State, id: Str, weaver: Weaver) -> Bool {
  claim result == every key: JobKey {
    if state.open_job(key, id) is some(job) {
      state.orders.row(key.0) is some(order) and suits(weaver, order, job)
    }
  }

  state.open_jobs(id).all((((order_id, _), job)) => {
    state.orders.read(order_id, order => suits(weaver, order, job)) == true
  })
}

// Whether each of a job's days is among `offered`, which is in order.
fn is_on_offered_days(job: Job, offered: [Date]) -> Bool {
  proved require every i in 1..offered.size { offered[i - 1] < offered[i] }
  claim result == every day in job.schedule.days { offered.has(day) }

  prove every j in 0..offered.size {
    every i in 0..j { offered[i] < offered[j] }
  }

  job.schedule.days.all(day => offered.get(offered.partition_point(other => other < day)) == day)
}

pub fn offers_all_days(state: State, id: Str, job: Job) -> Bool {
  claim result == every day in job.schedule.days { state.offers_day(id, day) }

  is_on_offered_days(job, state.offered_days(id))
}

// Whether each job that a weaver hasn't returned is still on days that they offer.
pub fn offers_booked_days(state: State, id: Str) -> Bool {
  claim result == every key: JobKey {
    if state.open_job(key, id) is some(job) {
      every day in job.schedule.days { state.offers_day(id, day) }
    }
  }

  offered = state.offered_days(id)
  state.open_jobs(id).all(((_, job)) => is_on_offered_days(job, offered))
}

// Whether the weaver offers each of a job's days from today on.
pub fn offers_coming_days(state: State, id: Str, job: Job, today: Date) -> Bool {
  claim result == every day in job.schedule.days { day < today or state.offers_day(id, day) }

  offered = state.offered_days(id)
  job.schedule.days.all(day => day < today or offered.has(day))
}

pub spec fn are_apart(one: Schedule, other: Schedule) -> Bool {
  one.days[one.days.size - 1] < other.days[0] or other.days[other.days.size - 1] < one.days[0]
}

// Whether no other job is on the weaver's loom from this job's first day to its last.
pub fn has_loom_to_itself(state: State, key: JobKey, job: Job) -> Bool {
  claim result == every other_key: JobKey {
    if other_key != key and state.open_job(other_key, weaver_of(key, job)) is some(other) {
      are_apart(job.schedule, other.schedule)
    }
  }

  (first, last) = (job.schedule.first_day(), job.schedule.last_day())
  state.open_jobs(weaver_of(key, job)).all(((other_key, other)) => {
    other_key == key or other.schedule.last_day() < first or last < other.schedule.first_day()
  })
}

// The job has enough different days for the pace that its weaver has in this state.
pub spec fn keeps_pace_spec(state: State, key: JobKey, job: Job) -> Bool {
  (id, days) = (weaver_of(key, job), job.schedule.days)
  state.weavers.row(id) is some(weaver)
    and (every at in 1..days.size { days[at - 1] < days[at] })
    and job.metres.units <= days.size * workload.pace_of(state, id, weaver).units
}

pub fn keeps_pace(state: State, key: JobKey, job: Job) -> Bool {
  claim result == keeps_pace_spec(state, key, job)

  id = weaver_of(key, job)
  state.weavers.get(id) is some(weaver)
    and has_enough_days(job, workload.pace_of(state, id, weaver))
}

// The days have to be in order, so that none counts twice, and the first and the last enclose them.
fn has_enough_days(job: Job, pace: Pace) -> Bool {
  days = job.schedule.days
  (every at in 1..days.size { days[at - 1] < days[at] }) and pace * days.size >= job.metres
}

pub fn is_in_time(order: Order) -> Bool {
  order.wanted.wanted_by is not some(day) or order.quote <= day
}

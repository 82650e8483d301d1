// Turns the stored weavers and jobs into a plan's candidates, and a plan into stored jobs.
import time { Date }
import ./cloth { Metres, Pace }
import ./diary { Day, Diary }
import ./job_rules
import ./pace { Sample }
import ./planning { Booking, Candidate, Piece, Plan, Wanted }
import ./state { Job, JobKey, JobPiece, Name, Order, State, Weaver, weaver_of }
import ./validity { is_valid }
import ./van

// How far back work counts when deciding who has had little.
const recent_days = 90

pub fn recent_jobs(state: State, weaver: Str, today: Date) -> List<(JobKey, Job)> {
  claim every (key, job) in result { state.own_job(key, weaver) == job }

  since = van.days_after(today, -recent_days)
  state.jobs.all_by(it => it.weaver).under(weaver).from((weaver, since)).to_list()
}

// All the cloth that the weaver has had lately, or is booked to weave.
pub fn recent_work(state: State, weaver: Str, today: Date) -> Metres {
  recent_jobs(state, weaver, today).sum(((_, job)) => job.metres)
}

pub fn latest_returns(state: State, weaver: Str) -> List<(JobKey, Job)> {
  claim result.size <= 10
  claim every (key, job) in result {
    state.own_job(key, weaver) == job and job.returned is not none
  }

  claim every (_, job) in result { job.metres >= 5 }

  // A return of 5 m or more is only left out for ten that are at least as late.
  claim every key: JobKey {
    if state.own_job(key, weaver) is some(job)
        and job.metres >= 5
        and job.returned is some(returned)
        and not result.has((key, job)) {
      result.size == 10 and every (_, other) in result {
        other.returned is some(later) and returned.date <= later.date
      }
    }
  }

  state.jobs.all_by(it => it.returns).under(weaver).reversed().limit(pace.returns_counted).to_list()
}

pub fn pace_of(state: State, id: Str, weaver: Weaver) -> Pace {
  samples = latest_returns(state, id).map(((_, job)) => {
    returned = job.returned else panic("the index has only returned jobs")
    Sample { metres: job.metres, days: returned.days_worked }
  })

  pace.estimate(weaver.starting_pace, samples)
}

spec fn is_on_loom(job: Job, date: Date) -> Bool {
  job.schedule.days[0] <= date <= job.schedule.days[job.schedule.days.size - 1]
}

// The diary has just the days on offer, and each is taken just if an open job is on the loom then.
spec fn are_days_of(days: [Day], state: State, id: Str) -> Bool {
  days.map(day => day.date) == state.offered_days(id) and every day in days {
    day.is_taken == any key: JobKey {
      state.open_job(key, id) is some(job) and is_on_loom(job, day.date)
    }
  }
}

fn days_of(state: State, id: Str) -> List<Day> {
  claim are_days_of(result, state, id)

  var days = state.offered_days(id).map(date => Day { date, is_taken: false })
  proof diary.are_in_order(days)
  jobs = state.open_jobs(id)
  for done, (_, job) in jobs {
    invariant every day in days {
      day.is_taken == any j in 0..done { is_on_loom(jobs[j].1, day.date) }
    }

    start = days.partition_point(day => day.date < job.schedule.first_day())
    end = days.partition_point(day => day.date <= job.schedule.last_day())
    prove every i, day in days { (start <= i < end) == is_on_loom(job, day.date) }
    for at in start..end { days[at].is_taken = true }
  }

  days
}

// The candidate has the loom, the round and the pace of an active weaver, and has their days unless
// they count as overdue.
spec fn is_stored(candidate: Candidate, state: State, today: Date, still_overdue: Text?) -> Bool {
  state.weavers.row(candidate.weaver) is some(weaver)
    and weaver.is_active
    and candidate.loom == weaver.loom
    and state.rounds.row(weaver.round) is some(round)
    and candidate.diary.timetable == round.weekdays
    and candidate.diary.pace == pace_of(state, candidate.weaver, weaver)
    and if still_overdue == candidate.weaver or state.is_overdue(candidate.weaver, today) {
      candidate.diary.days.is_empty()
    } else {
      are_days_of(candidate.diary.days, state, candidate.weaver)
    }
}

fn candidate_for(
  state: State,
  id: Str,
  weaver: Weaver,
  today: Date,
  still_overdue: Text?,
) -> Candidate {
  proved require state.weavers.row(id) == weaver and weaver.is_active
  claim result.weaver == id and is_stored(result, state, today, still_overdue)

  round = state.rounds.get(weaver.round) else panic("a weaver is always on a round")
  Candidate {
    weaver: id,
    loom: weaver.loom,
    recent_work: recent_work(state, id, today),
    diary: Diary {
      timetable: round.weekdays,
      pace: pace_of(state, id, weaver),
      // Nobody knows when an overdue weaver's loom will be free.
      days: if still_overdue == id or state.is_overdue(id, today) {
        []
      } else {
        days_of(state, id)
      },
    },
  }
}

fn candidates(state: State, today: Date, still_overdue: Text?) -> List<Candidate> {
  claim planning.are_different(result)
    and every candidate in result { is_stored(candidate, state, today, still_overdue) }
  claim every id: Text {
    if state.weavers.row(id) is some(weaver) and weaver.is_active {
      any candidate in result { candidate.weaver == id }
    }
  }

  state.active_weavers()
    .map(((id, weaver)) => candidate_for(state, id, weaver, today, still_overdue))
}

// The stored weaver could keep this booking.
spec fn is_bookable(booking: Booking, wanted: Wanted, state: State) -> Bool {
  state.weavers.row(booking.weaver) is some(weaver)
    and weaver.is_active
    and weaver.loom.width == wanted.width
    and weaver.loom.weaves.has(wanted.weave)
    and state.rounds.row(weaver.round) is some(round)
    and van.calls_on(round.weekdays, booking.schedule.delivery)
    and van.calls_on(round.weekdays, booking.schedule.collection)
    and wanted.yarn_ready <= booking.schedule.delivery
    and (every day in booking.schedule.days {
      booking.schedule.delivery < day < booking.schedule.collection
    })
    and (every at in 1..booking.schedule.days.size {
      booking.schedule.days[at - 1] < booking.schedule.days[at]
    })
    and 0
      < booking.metres.units
      <= booking.schedule.days.size * pace_of(state, booking.weaver, weaver).units
}

// The booking's days are on offer, and are apart from those of the weaver's open jobs.
spec fn has_free_days(booking: Booking, state: State) -> Bool {
  (every day in booking.schedule.days { state.offers_day(booking.weaver, day) })
    and every key: JobKey {
      if state.open_job(key, booking.weaver) is some(job) {
        job_rules.are_apart(booking.schedule, job.schedule)
      }
    }
}

// If two jobs overlap, then one starts during the other. That day is on offer, so it's taken in the
// diary.
proof fn diary_shows_free_days(state: State, candidate: Candidate, booking: Booking) {
  require is_valid(state) and candidate.weaver == booking.weaver
  require are_days_of(candidate.diary.days, state, booking.weaver)
  require candidate.diary.has_time_for(booking.schedule, booking.metres)
  claim has_free_days(booking, state)

  days = candidate.diary.days
  prove every date: Date {
    state.offers_day(booking.weaver, date) == any day in days { day.date == date }
  }

  prove every j in 0..booking.schedule.days.size {
    booking.schedule.days[0] <= booking.schedule.days[j]
  }

  prove every key: JobKey {
    if state.open_job(key, booking.weaver) is some(job) {
      job_rules.are_apart(booking.schedule, job.schedule)
    }
  } by {
    if state.open_job(key, booking.weaver) is some(job) {
      prove state.offers_day(booking.weaver, job.schedule.days[0])
    }
  }
}

// Today's van may have left, so yarn waits until tomorrow even if it's ready.
pub fn first_yarn_day(ready: Date?, today: Date) -> Date {
  van.later(van.next_day(today), ready else today)
}

// `still_overdue` is a weaver who counts as overdue, though rebooking may have removed that job.
pub fn plan(state: State, wanted: Wanted, today: Date, still_overdue: Text? = none) -> Plan {
  claim before planning.plan(asked, given) {
    asked == wanted and identical(given, candidates(state, today, still_overdue))
  }

  claim if succeeds {
    result.adds_up(wanted.lengths) and result.keeps_sets_together(wanted.lengths)
  }

  claim if succeeds { result.quotes_the_last_collection() }
  claim if succeeds and wanted.wanted_by is some(day) { result.quote <= day }
  claim if succeeds {
    every booking in result.bookings { is_bookable(booking, wanted, state) }
  }

  claim if succeeds {
    every booking in result.bookings {
      still_overdue != booking.weaver and not state.is_overdue(booking.weaver, today)
    }
  }

  claim if succeeds and is_valid(state) {
    every booking in result.bookings { has_free_days(booking, state) }
  }

  all = candidates(state, today, still_overdue)
  made = planning.plan(wanted, all)
  prove every booking in made.bookings {
    every candidate in all {
      if is_valid(state) and candidate.can_keep(booking, wanted.yarn_ready) {
        has_free_days(booking, state)
      }
    }
  } by {
    diary_shows_free_days(state, candidate, booking)
  }

  made
}

spec fn is_job_for(booking: Booking, job: Job, state: State) -> Bool {
  job.metres == booking.metres
    and job.schedule == booking.schedule
    and job.returned is none
    and job.rebooked_to is none
    and state.weavers.row(booking.weaver) is some(weaver)
    and job.round == weaver.round
}

// The only jobs that differ are new ones, for this order's bookings.
spec fn only_adds(after: State, before: State, id: Str, bookings: [Booking]) -> Bool {
  every key: JobKey {
    identical(after.jobs.row(key), before.jobs.row(key))
      or (before.jobs.row(key) is none
        and key.0 == id
        and after.jobs.row(key) is some(job)
        and any booking in bookings {
          booking.weaver == key.1 and is_job_for(booking, job, before)
        })
  }
}

// The jobs that an order starts with have their weaver's id.
fn first_pieces(pieces: [List<Piece>]) -> List<List<JobPiece>> {
  pieces.map(of_length => of_length.map(piece => JobPiece {
    job: piece.weaver,
    metres: piece.metres,
  }))
}

pub fn save(
  edit state: State,
  id: Str,
  customer: Name,
  cloth_name: Name,
  wanted: Wanted,
  made: Plan,
) {
  claim (old state).orders.row(id) is none and state.orders.differs_only_at((old state).orders, id)
  claim state.orders.row(id) is some(order)
    and order.wanted == wanted
    and order.pieces == first_pieces(made.pieces)
    and order.quote == made.quote
  claim every booking in made.bookings { state.jobs.row((id, booking.weaver)) is not none }
  claim only_adds(state, old state, id, made.bookings)

  state.orders.insert(id, Order {
    customer,
    cloth_name,
    wanted,
    pieces: first_pieces(made.pieces),
    quote: made.quote,
  })

  for booking in made.bookings {
    weaver = state.weavers.get(booking.weaver) else panic("a plan books stored weavers")
    job = Job { round: weaver.round, metres: booking.metres, schedule: booking.schedule }
    state.jobs.insert((id, booking.weaver), job)
  }
}

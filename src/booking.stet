// Turns the stored weavers and jobs into a plan's candidates, and a plan into stored jobs.
import time { Date }
import ./cloth { Length, Metres, Pace }
import ./diary { Day, Diary }
import ./job_rules { share_of }
import ./pace { Sample }
import ./planning { Booking, Candidate, Lengths, Piece, Plan, Wanted }
import ./state { Job, JobKey, JobPiece, Name, Order, State, Weaver, weaver_of }
import ./validity { are_supported }
import ./van

// How far back work counts when deciding who has had little.
const recent_days = 90

pub fn recent_jobs(state: State, weaver: Str, today: Date) -> List<(JobKey, Job)> {
  claim every (key, job) in result { state.own_job(key, weaver) == job }

  since = van.days_after(today, -recent_days)
  state.jobs.all_by(it => it.weaver).under(weaver).from((weaver, since)).to_list()
}

// All the cloth that the weaver has had lately, or is booked to weave.
pub fn recent_work(state: State, weaver: Str, today: Date) -> Metres {
  recent_jobs(state, weaver, today).sum(((_, job)) => job.metres)
}

pub fn latest_returns(state: State, weaver: Str) -> List<(JobKey, Job)> {
  claim result.size <= 10
  claim every (key, job) in result {
    state.own_job(key, weaver) == job and job.returned is not none
  }

  claim every (_, job) in result { job.metres >= 5 }

  // A return of 5 m or more is only left out for ten that are at least as late.
  claim every key: JobKey {
    if state.own_job(key, weaver) is some(job)
        and job.metres >= 5
        and job.returned is some(returned)
        and not result.has((key, job)) {
      result.size == 10 and every (_, other) in result {
        other.returned is some(later) and returned.date <= later.date
      }
    }
  }

  state.jobs.all_by(it => it.returns).under(weaver).reversed().limit(pace.returns_counted).to_list()
}

pub fn pace_of(state: State, id: Str, weaver: Weaver) -> Pace {
  samples = latest_returns(state, id).map(((_, job)) => {
    returned = job.returned else panic("the index has only returned jobs")
    Sample { metres: job.metres, days: returned.days_worked }
  })

  pace.estimate(weaver.starting_pace, samples)
}

spec fn is_on_loom(job: Job, date: Date) -> Bool {
  job.schedule.days[0] <= date <= job.schedule.days[job.schedule.days.size - 1]
}

// The diary has just the days on offer, and each is taken just if the weaver is away or an open job
// is on the loom then.
spec fn are_days_of(days: [Day], state: State, id: Str, weaver: Weaver) -> Bool {
  days.map(day => day.date) == state.offered_days(id) and every day in days {
    day.is_taken
      == (weaver.is_away_on(day.date) or any key: JobKey {
        state.open_job(key, id) is some(job) and is_on_loom(job, day.date)
      })
  }
}

fn days_of(state: State, id: Str, weaver: Weaver) -> List<Day> {
  claim are_days_of(result, state, id, weaver)

  var days = state.offered_days(id).map(date => Day { date, is_taken: weaver.is_away_on(date) })
  proof diary.are_in_order(days)
  jobs = state.open_jobs(id)
  for done, (_, job) in jobs {
    invariant every day in days {
      day.is_taken
        == (weaver.is_away_on(day.date) or any j in 0..done { is_on_loom(jobs[j].1, day.date) })
    }

    start = days.partition_point(day => day.date < job.schedule.first_day())
    end = days.partition_point(day => day.date <= job.schedule.last_day())
    prove every i, day in days { (start <= i < end) == is_on_loom(job, day.date) }
    for at in start..end { days[at].is_taken = true }
  }

  days
}

// The candidate has the loom, the round and the pace of an active weaver, and has their days unless
// they count as overdue.
spec fn is_stored(candidate: Candidate, state: State, today: Date, still_overdue: Text?) -> Bool {
  state.weavers.row(candidate.weaver) is some(weaver)
    and weaver.is_active
    and candidate.loom == weaver.loom
    and state.rounds.row(weaver.round) is some(round)
    and candidate.diary.timetable == round.weekdays
    and candidate.diary.pace == pace_of(state, candidate.weaver, weaver)
    and if still_overdue == candidate.weaver or state.has_late_job(candidate.weaver, today) {
      candidate.diary.days.is_empty()
    } else {
      are_days_of(candidate.diary.days, state, candidate.weaver, weaver)
    }
}

fn candidate_for(
  state: State,
  id: Str,
  weaver: Weaver,
  today: Date,
  still_overdue: Text?,
) -> Candidate {
  proved require state.weavers.row(id) == weaver and weaver.is_active
  claim result.weaver == id and is_stored(result, state, today, still_overdue)

  round = state.rounds.get(weaver.round) else panic("a weaver is always on a round")
  Candidate {
    weaver: id,
    loom: weaver.loom,
    recent_work: recent_work(state, id, today),
    diary: Diary {
      timetable: round.weekdays,
      pace: pace_of(state, id, weaver),
      // Nobody knows when an overdue weaver's loom will be free.
      days: if still_overdue == id or state.is_overdue(id, today) {
        []
      } else {
        days_of(state, id, weaver)
      },
    },
  }
}

fn candidates(state: State, today: Date, still_overdue: Text?) -> List<Candidate> {
  claim planning.are_different(result)
    and every candidate in result { is_stored(candidate, state, today, still_overdue) }
  claim every id: Text {
    if state.weavers.row(id) is some(weaver) and weaver.is_active {
      any candidate in result { candidate.weaver == id }
    }
  }

  state.active_weavers()
    .map(((id, weaver)) => candidate_for(state, id, weaver, today, still_overdue))
}

// The stored weaver could keep this booking.
pub spec fn is_bookable(booking: Booking, wanted: Wanted, state: State) -> Bool {
  state.weavers.row(booking.weaver) is some(weaver)
    and weaver.is_active
    and weaver.loom.width == wanted.width
    and weaver.loom.weaves.has(wanted.weave)
    and state.rounds.row(weaver.round) is some(round)
    and van.calls_on(round.weekdays, booking.schedule.delivery)
    and van.calls_on(round.weekdays, booking.schedule.collection)
    and wanted.yarn_ready <= booking.schedule.delivery
    and (every day in booking.schedule.days {
      booking.schedule.delivery < day < booking.schedule.collection and not weaver.is_away_on(day)
    })
    and (every at in 1..booking.schedule.days.size {
      booking.schedule.days[at - 1] < booking.schedule.days[at]
    })
    and 0
      < booking.metres.units
      <= booking.schedule.days.size * pace_of(state, booking.weaver, weaver).units
}

// The job has enough different days for the pace that its weaver has in this state.
pub spec fn keeps_pace(state: State, key: JobKey, job: Job) -> Bool {
  (id, days) = (weaver_of(key, job), job.schedule.days)
  state.weavers.row(id) is some(weaver)
    and (every at in 1..days.size { days[at - 1] < days[at] })
    and job.metres.units <= days.size * pace_of(state, id, weaver).units
}

pub spec fn new_jobs_keep_pace(after: State, before: State) -> Bool {
  every key: JobKey {
    if before.jobs.row(key) is none and after.jobs.row(key) is some(job) {
      keeps_pace(before, key, job)
    }
  }
}

// The booking's days are on offer, and are apart from those of the weaver's open jobs.
pub spec fn has_free_days(booking: Booking, state: State) -> Bool {
  (every day in booking.schedule.days { state.offers_day(booking.weaver, day) })
    and every key: JobKey {
      if state.open_job(key, booking.weaver) is some(job) {
        job_rules.are_apart(booking.schedule, job.schedule)
      }
    }
}

// If two jobs overlap, then one starts during the other. That day is on offer, so it's taken in the
// diary.
proof fn diary_shows_free_days(state: State, candidate: Candidate, booking: Booking) {
  require are_supported(state) and candidate.weaver == booking.weaver
  require state.weavers.row(booking.weaver) is some(weaver)
    and are_days_of(candidate.diary.days, state, booking.weaver, weaver)
  require candidate.diary.has_time_for(booking.schedule, booking.metres)
  claim has_free_days(booking, state)

  days = candidate.diary.days
  prove every date: Date {
    state.offers_day(booking.weaver, date) == any day in days { day.date == date }
  }

  prove every j in 0..booking.schedule.days.size {
    booking.schedule.days[0] <= booking.schedule.days[j]
  }

  prove every key: JobKey {
    if state.open_job(key, booking.weaver) is some(job) {
      job_rules.are_apart(booking.schedule, job.schedule)
    }
  } by {
    if state.open_job(key, booking.weaver) is some(job) {
      prove state.offers_day(booking.weaver, job.schedule.days[0])
    }
  }
}

// Today's van may have left, so yarn waits until tomorrow even if it's ready.
pub fn first_yarn_day(ready: Date?, today: Date) -> Date {
  van.later(van.next_day(today), ready else today)
}

// `still_overdue` is a weaver who counts as overdue, though rebooking may have removed that job.
pub fn plan(state: State, wanted: Wanted, today: Date, still_overdue: Text? = none) -> Plan {
  claim before planning.plan(asked, given) {
    asked == wanted and identical(given, candidates(state, today, still_overdue))
  }

  claim if succeeds {
    result.adds_up(wanted.lengths) and result.keeps_sets_together(wanted.lengths)
  }

  claim if succeeds { result.quotes_the_last_collection() }
  claim if succeeds and wanted.wanted_by is some(day) { result.quote <= day }
  claim if succeeds {
    every booking in result.bookings { is_bookable(booking, wanted, state) }
  }

  claim if succeeds {
    every booking in result.bookings {
      still_overdue != booking.weaver and not state.has_late_job(booking.weaver, today)
    }
  }

  claim if succeeds and are_supported(state) {
    every booking in result.bookings { has_free_days(booking, state) }
  }

  all = candidates(state, today, still_overdue)
  made = planning.plan(wanted, all)
  prove every booking in made.bookings {
    every candidate in all {
      if are_supported(state) and candidate.can_keep(booking, wanted.yarn_ready) {
        has_free_days(booking, state)
      }
    }
  } by {
    diary_shows_free_days(state, candidate, booking)
  }

  prove every booking in made.bookings {
    state.weavers.row(booking.weaver) is some(weaver)
      and every day in booking.schedule.days { not weaver.is_away_on(day) }
  } by {
    validity.neighbors_suffice(booking.schedule.days)
    prove state.weavers.row(booking.weaver) is some(weaver)
      and not weaver.is_away_on(booking.schedule.days[0])
  }

  made
}

pub spec fn is_job_for(booking: Booking, key: JobKey, job: Job, state: State) -> Bool {
  weaver_of(key, job) == booking.weaver
    and job.metres == booking.metres
    and job.schedule == booking.schedule
    and job.returned is none
    and state.weavers.row(booking.weaver) is some(weaver)
    and job.round == weaver.round
}

// The only jobs that differ are new ones, for this order's bookings.
pub spec fn only_adds(
  after: State,
  before: State,
  order: Str,
  bookings: [Booking],
  ids: Map<Text, Text>,
) -> Bool {
  every key: JobKey {
    identical(after.jobs.row(key), before.jobs.row(key))
      or (before.jobs.row(key) is none
        and key.0 == order
        and after.jobs.row(key) is some(job)
        and any booking in bookings {
          ids.get(booking.weaver) == key.1 and is_job_for(booking, key, job, before)
        })
  }
}

pub proof fn are_booked_at_pace(
  after: State,
  before: State,
  order: Str,
  wanted: Wanted,
  bookings: [Booking],
  ids: Map<Text, Text>,
) {
  require only_adds(after, before, order, bookings, ids)
  require every booking in bookings { is_bookable(booking, wanted, before) }
  claim new_jobs_keep_pace(after, before)
}

pub spec fn are_new_jobs_alone(after: State, before: State) -> Bool {
  every key: JobKey {
    if before.jobs.row(key) is none and after.jobs.row(key) is some(job) {
      every other_key: JobKey {
        if other_key != key and after.open_job(other_key, weaver_of(key, job)) is some(other) {
          job_rules.are_apart(job.schedule, other.schedule)
        }
      }
    }
  }
}

pub proof fn stay_supported(
  after: State,
  before: State,
  id: Text,
  wanted: Wanted,
  bookings: [Booking],
  ids: Map<Text, Text>,
) {
  require are_supported(before) and only_adds(after, before, id, bookings, ids)
  require identical(after, State { ..before, orders: after.orders, jobs: after.jobs })
  require after.orders.differs_only_at(before.orders, id)
    and after.orders.row(id) is some(order)
    and order.wanted.width == wanted.width
    and order.wanted.weave == wanted.weave
    and (before.orders.row(id) is not some(was) or was.wanted == order.wanted)
  require every booking in bookings {
    is_bookable(booking, wanted, before) and has_free_days(booking, before)
  }

  claim are_supported(after)
  claim are_new_jobs_alone(after, before)

  prove every booking in bookings { validity.are_in_order(booking.schedule.days) } by {
    validity.neighbors_suffice(booking.schedule.days)
  }
}

// Saves a plan's jobs, and returns their pieces. `ids` has the id of each weaver's job.
pub fn add_jobs(
  edit state: State,
  order: Text,
  made: Plan,
  ids: Map<Text, Text>,
) -> List<List<JobPiece>> {
  claim identical(state, State { ..old state, jobs: state.jobs })
  claim only_adds(state, old state, order, made.bookings, ids)
  claim are_in_jobs(result, made.pieces, ids)
  claim every booking in made.bookings { is_saved(booking, state, old state, order, ids) }
  claim every lengths: Lengths {
    if made.adds_up(lengths) and made.keeps_sets_together(lengths) {
      validity.make_up(result, lengths) and every job: Text {
        share_of(result, job) == state.metres_of((order, job)) - (old state).metres_of((order, job))
      }
    }
  }

  for booking in made.bookings {
    weaver = state.weavers.get(booking.weaver) else panic("a plan books stored weavers")
    id = ids[booking.weaver]
    rebooked_to: Text? = if id == booking.weaver { none } else { booking.weaver }
    job = Job {
      round: weaver.round,
      metres: booking.metres,
      schedule: booking.schedule,
      rebooked_to,
    }

    state.jobs.insert((order, id), job)
  }

  pieces = in_jobs(made.pieces, ids)
  prove every lengths: Lengths {
    if made.adds_up(lengths) {
      every job: Text {
        share_of(pieces, job) == state.metres_of((order, job)) - (old state).metres_of((order, job))
      }
    }
  } by {
    prove every job: Text {
      share_of(pieces, job) == state.metres_of((order, job)) - (old state).metres_of((order, job))
    } by {
      has_its_share(state, old state, (order, job), made, lengths, ids, pieces)
    }
  }

  pieces
}

spec fn is_saved(
  booking: Booking,
  after: State,
  before: State,
  order: Text,
  ids: Map<Text, Text>,
) -> Bool {
  ids.get(booking.weaver) is some(id)
    and before.jobs.row((order, id)) is none
    and after.jobs.row((order, id)) is some(job)
    and is_job_for(booking, (order, id), job, before)
}

// Two weavers can't have been given the same id, since its job only has one of them.
proof fn has_its_share(
  after: State,
  before: State,
  key: JobKey,
  made: Plan,
  lengths: [Length],
  ids: Map<Text, Text>,
  pieces: [List<JobPiece>],
) {
  require made.adds_up(lengths) and are_in_jobs(pieces, made.pieces, ids)
  require only_adds(after, before, key.0, made.bookings, ids)
  require every booking in made.bookings { is_saved(booking, after, before, key.0, ids) }
  claim share_of(pieces, key.1) == after.metres_of(key) - before.metres_of(key)

  if made.bookings.first_where(booking => ids.get(booking.weaver) == key.1) is some(own) {
    prove every at, of_length in made.pieces {
      every i, piece in of_length { (pieces[at][i].job == key.1) == (piece.weaver == own.weaver) }
    }

    prove share_of(pieces, key.1) == planning.total_for(made.pieces, own.weaver)
  } else {
    prove every at, of_length in pieces {
      every i, piece in of_length { piece.job != key.1 }
    }
  }
}

spec fn are_in_jobs(named: [List<JobPiece>], pieces: [List<Piece>], ids: Map<Text, Text>) -> Bool {
  named.size == pieces.size and every at, of_length in named {
    of_length.size == pieces[at].size
      and of_length.sum(piece => piece.metres) == pieces[at].sum(piece => piece.metres)
      and every i, piece in of_length {
        piece.metres == pieces[at][i].metres and ids.get(pieces[at][i].weaver) == piece.job
      }
  }
}

fn in_jobs(pieces: [List<Piece>], ids: Map<Text, Text>) -> List<List<JobPiece>> {
  claim are_in_jobs(result, pieces, ids)

  pieces.map(of_length => of_length.map(piece => JobPiece {
    job: ids[piece.weaver],
    metres: piece.metres,
  }))
}

// The jobs that an order starts with have their weaver's id.
fn own_ids(made: Plan) -> Map<Text, Text> {
  claim every weaver: Text { result.get(weaver) is not some(id) or id == weaver }

  Map.of(made.bookings, booking => (booking.weaver, booking.weaver))
}

pub fn save(
  edit state: State,
  id: Str,
  customer: Name,
  cloth_name: Name,
  wanted: Wanted,
  made: Plan,
) {
  proved require made.adds_up(wanted.lengths) and made.keeps_sets_together(wanted.lengths)
  proved require every booking in made.bookings {
    is_bookable(booking, wanted, state)
      and if are_supported(state) { has_free_days(booking, state) }
  }

  claim identical(state, State { ..old state, orders: state.orders, jobs: state.jobs })
  claim (old state).orders.row(id) is none and state.orders.differs_only_at((old state).orders, id)
  claim state.orders.row(id) is some(order)
    and order.wanted == wanted
    and order.quote == made.quote
    and order.first_quote is none
    and are_in_jobs(order.pieces, made.pieces, own_ids(made))
    and validity.make_up(order.pieces, wanted.lengths)
    and job_rules.is_all_in_jobs(state, id, order)
    and every job: Text {
      share_of(order.pieces, job) == state.metres_of((id, job)) - (old state).metres_of((id, job))
    }

  claim every booking in made.bookings { state.jobs.row((id, booking.weaver)) is not none }
  claim only_adds(state, old state, id, made.bookings, own_ids(made))
  claim new_jobs_keep_pace(state, old state)
  claim every key: JobKey {
    if (old state).jobs.row(key) is none and state.jobs.row(key) is some(job) {
      state.weavers.row(weaver_of(key, job)) is some(weaver)
        and every day in job.schedule.days { not weaver.is_away_on(day) }
    }
  }

  claim if validity.is_valid(old state) {
    validity.is_valid(state) and are_new_jobs_alone(state, old state)
  }

  ids = own_ids(made)
  pieces = add_jobs(edit state, id, made, ids)
  state.orders.insert(id, Order { customer, cloth_name, wanted, pieces, quote: made.quote })
  proof if are_supported(old state) {
    stay_supported(state, old state, id, wanted, made.bookings, ids)
  }
}

// Turns the stored weavers and jobs into the planner's candidates, and plans with those.
import time { Date }
import ./diary { Day, Diary }
import ./job_rules
import ./planning { Booking, Candidate, Plan, Wanted }
import ./state { Job, JobKey, State, Weaver }
import ./validity { are_supported }
import ./van
import ./workload

// Today's van may have left, so yarn waits until tomorrow even if it's ready.
pub fn first_yarn_day(ready: Date?, today: Date) -> Date {
  van.later(van.next_day(today), ready else today)
}

// `still_overdue` is a weaver who counts as overdue, though rebooking may have removed that job.
pub fn plan(state: State, wanted: Wanted, today: Date, still_overdue: Text? = none) -> Plan {
  claim before planning.plan(asked, given) {
    asked == wanted and identical(given, all(state, today, still_overdue))
  }

  claim if succeeds {
    result.adds_up(wanted.lengths) and result.keeps_sets_together(wanted.lengths)
  }

  claim if succeeds { result.quotes_the_last_collection() }
  claim if succeeds and wanted.wanted_by is some(day) { result.quote <= day }
  claim if succeeds {
    every booking in result.bookings { is_bookable(booking, wanted, state) }
  }

  claim if succeeds {
    every booking in result.bookings {
      still_overdue != booking.weaver and not state.has_late_job(booking.weaver, today)
    }
  }

  claim if succeeds and are_supported(state) {
    every booking in result.bookings { has_free_days(booking, state) }
  }

  weavers = all(state, today, still_overdue)
  made = planning.plan(wanted, weavers)
  prove every booking in made.bookings {
    every candidate in weavers {
      if are_supported(state) and candidate.can_keep(booking, wanted.yarn_ready) {
        has_free_days(booking, state)
      }
    }
  } by {
    diary_shows_free_days(state, candidate, booking)
  }

  prove every booking in made.bookings {
    state.weavers.row(booking.weaver) is some(weaver)
      and every day in booking.schedule.days { not weaver.is_away_on(day) }
  } by {
    validity.neighbors_suffice(booking.schedule.days)
    prove state.weavers.row(booking.weaver) is some(weaver)
      and not weaver.is_away_on(booking.schedule.days[0])
  }

  made
}

fn all(state: State, today: Date, still_overdue: Text?) -> List<Candidate> {
  claim planning.are_different(result)
    and every candidate in result { is_stored(candidate, state, today, still_overdue) }
  claim every id: Text {
    if state.weavers.row(id) is some(weaver) and weaver.is_active {
      any candidate in result { candidate.weaver == id }
    }
  }

  state.active_weavers()
    .map(((id, weaver)) => candidate_for(state, id, weaver, today, still_overdue))
}

fn candidate_for(
  state: State,
  id: Str,
  weaver: Weaver,
  today: Date,
  still_overdue: Text?,
) -> Candidate {
  proved require state.weavers.row(id) == weaver and weaver.is_active
  claim result.weaver == id and is_stored(result, state, today, still_overdue)

  round = state.rounds.get(weaver.round) else panic("a weaver is always on a round")
  Candidate {
    weaver: id,
    loom: weaver.loom,
    recent_work: workload.recent_work(state, id, today),
    diary: Diary {
      timetable: round.weekdays,
      pace: workload.pace_of(state, id, weaver),
      // Nobody knows when an overdue weaver's loom will be free.
      days: if still_overdue == id or state.is_overdue(id, today) {
        []
      } else {
        days_of(state, id, weaver)
      },
    },
  }
}

fn days_of(state: State, id: Str, weaver: Weaver) -> List<Day> {
  claim are_days_of(result, state, id, weaver)

  var days = state.offered_days(id).map(date => Day { date, is_taken: weaver.is_away_on(date) })
  proof diary.are_in_order(days)
  jobs = state.open_jobs(id)
  for done, (_, job) in jobs {
    invariant every day in days {
      day.is_taken
        == (weaver.is_away_on(day.date) or any j in 0..done { is_on_loom(jobs[j].1, day.date) })
    }

    start = days.partition_point(day => day.date < job.schedule.first_day())
    end = days.partition_point(day => day.date <= job.schedule.last_day())
    prove every i, day in days { (start <= i < end) == is_on_loom(job, day.date) }
    for at in start..end { days[at].is_taken = true }
  }

  days
}

// ## Terms for the claims

// The candidate has the loom, the round and the pace of an active weaver, and has their days unless
// they count as overdue.
spec fn is_stored(candidate: Candidate, state: State, today: Date, still_overdue: Text?) -> Bool {
  state.weavers.row(candidate.weaver) is some(weaver)
    and weaver.is_active
    and candidate.loom == weaver.loom
    and state.rounds.row(weaver.round) is some(round)
    and candidate.diary.timetable == round.weekdays
    and candidate.diary.pace == workload.pace_of(state, candidate.weaver, weaver)
    and if still_overdue == candidate.weaver or state.has_late_job(candidate.weaver, today) {
      candidate.diary.days.is_empty()
    } else {
      are_days_of(candidate.diary.days, state, candidate.weaver, weaver)
    }
}

// The diary has just the days on offer, and each is taken just if the weaver is away or an open job
// is on the loom then.
spec fn are_days_of(days: [Day], state: State, id: Str, weaver: Weaver) -> Bool {
  days.map(day => day.date) == state.offered_days(id) and every day in days {
    day.is_taken
      == (weaver.is_away_on(day.date) or any key: JobKey {
        state.open_job(key, id) is some(job) and is_on_loom(job, day.date)
      })
  }
}

spec fn is_on_loom(job: Job, date: Date) -> Bool {
  job.schedule.days[0] <= date <= job.schedule.days[job.schedule.days.size - 1]
}

// The stored weaver could keep this booking.
pub spec fn is_bookable(booking: Booking, wanted: Wanted, state: State) -> Bool {
  state.weavers.row(booking.weaver) is some(weaver)
    and weaver.is_active
    and weaver.loom.width == wanted.width
    and weaver.loom.weaves.has(wanted.weave)
    and state.rounds.row(weaver.round) is some(round)
    and van.calls_on(round.weekdays, booking.schedule.delivery)
    and van.calls_on(round.weekdays, booking.schedule.collection)
    and wanted.yarn_ready <= booking.schedule.delivery
    and (every day in booking.schedule.days {
      booking.schedule.delivery < day < booking.schedule.collection and not weaver.is_away_on(day)
    })
    and (every at in 1..booking.schedule.days.size {
      booking.schedule.days[at - 1] < booking.schedule.days[at]
    })
    and 0
      < booking.metres.units
      <= booking.schedule.days.size * workload.pace_of(state, booking.weaver, weaver).units
}

// The booking's days are on offer, and are apart from those of the weaver's open jobs.
pub spec fn has_free_days(booking: Booking, state: State) -> Bool {
  (every day in booking.schedule.days { state.offers_day(booking.weaver, day) })
    and every key: JobKey {
      if state.open_job(key, booking.weaver) is some(job) {
        job_rules.are_apart(booking.schedule, job.schedule)
      }
    }
}

// ## Lemmas

// If two jobs overlap, then one starts during the other. That day is on offer, so it's taken in the
// diary.
proof fn diary_shows_free_days(state: State, candidate: Candidate, booking: Booking) {
  require are_supported(state) and candidate.weaver == booking.weaver
  require state.weavers.row(booking.weaver) is some(weaver)
    and are_days_of(candidate.diary.days, state, booking.weaver, weaver)
  require candidate.diary.has_time_for(booking.schedule, booking.metres)
  claim has_free_days(booking, state)

  days = candidate.diary.days
  prove every date: Date {
    state.offers_day(booking.weaver, date) == any day in days { day.date == date }
  }

  prove every j in 0..booking.schedule.days.size {
    booking.schedule.days[0] <= booking.schedule.days[j]
  }

  prove every key: JobKey {
    if state.open_job(key, booking.weaver) is some(job) {
      job_rules.are_apart(booking.schedule, job.schedule)
    }
  } by {
    if state.open_job(key, booking.weaver) is some(job) {
      prove state.offers_day(booking.weaver, job.schedule.days[0])
    }
  }
}

// Turns the stored weavers and jobs into the planner's candidates, and plans with those.
import time { Date }
import ./diary { Day, Diary }
import ./job_rules
import ./planning { Booking, Candidate, Plan, Wanted }
import ./state { Job, JobKey, State, Weaver }
import ./validity { are_supported }
import ./van
import ./workload

// Today's van may have left, so yarn waits until tomorrow even if it's ready.
pub fn first_yarn_day(ready: Date?, today: Date) -> Date {
  van.later(van.next_day(today), ready else today)
}

// Plans a new order.
pub fn plan(state: State, wanted: Wanted, today: Date) -> Plan {
  claim before planning.plan(asked, given) {
    asked == wanted and identical(given, all(state, today))
  }

  claim if succeeds { can_be_saved(result, wanted, state) }
  claim if succeeds and wanted.wanted_by is some(day) { result.quote <= day }
  claim if succeeds {
    every booking in result.bookings { not state.is_overdue_spec(booking.weaver, today) }
  }

  plan_among(state, wanted, all(state, today))
}

// The same, for a caller who has taken some of the candidates' days away.
pub fn plan_among(state: State, wanted: Wanted, weavers: [Candidate]) -> Plan {
  proved require are_the_weavers(weavers, state)
  claim if succeeds { can_be_saved(result, wanted, state) }
  claim if succeeds and wanted.wanted_by is some(day) { result.quote <= day }
  claim if succeeds {
    every booking in result.bookings {
      any candidate in weavers {
        candidate.weaver == booking.weaver and not candidate.diary.days.is_empty()
      }
    }
  }

  made = planning.plan(wanted, weavers)
  prove every booking in made.bookings {
    every candidate in weavers {
      if are_supported(state) and candidate.can_keep(booking, wanted.yarn_ready) {
        has_free_days(booking, state)
      }
    }
  } by {
    diary_shows_free_days(state, candidate, booking)
  }

  prove every booking in made.bookings {
    state.weavers.row(booking.weaver) is some(weaver)
      and every day in booking.schedule.days { not weaver.is_away_on(day) }
  } by {
    validity.neighbors_suffice(booking.schedule.days)
    prove state.weavers.row(booking.weaver) is some(weaver)
      and not weaver.is_away_on(booking.schedule.days[0])
  }

  made
}

pub fn all(state: State, today: Date) -> List<Candidate> {
  claim are_the_weavers(result, state)
  claim every candidate in result {
    has_days_unless(state.is_overdue_spec(candidate.weaver, today), candidate, state)
  }

  state.active_weavers().map(((id, weaver)) => candidate_for(state, id, weaver, today))
}

fn candidate_for(state: State, id: Str, weaver: Weaver, today: Date) -> Candidate {
  proved require state.weavers.row(id) == weaver and weaver.is_active
  claim result.weaver == id and is_stored(result, state)
  claim has_days_unless(state.is_overdue_spec(id, today), result, state)

  round = state.rounds.get(weaver.round) else panic("a weaver is always on a round")
  Candidate {
    weaver: id,
    loom: weaver.loom,
    recent_work: workload.recent_work(state, id, today),
    diary: Diary {
      timetable: round.weekdays,
      pace: workload.pace_of(state, id, weaver),
      // Nobody knows when an overdue weaver's loom will be free.
      days: if state.is_overdue(id, today) { [] } else { days_of(state, id, weaver) },
    },
  }
}

fn days_of(state: State, id: Str, weaver: Weaver) -> List<Day> {
  claim are_days_of(result, state, id, weaver)

  var days = state.offered_days(id).map(date => Day { date, is_taken: weaver.is_away_on(date) })
  proof diary.neighbors_suffice(days)
  jobs = state.open_jobs(id)
  for done, (_, job) in jobs {
    invariant every day in days {
      day.is_taken
        == (weaver.is_away_on(day.date) or any j in 0..done { is_on_loom(jobs[j].1, day.date) })
    }

    start = days.partition_point(day => day.date < job.schedule.first_day())
    end = days.partition_point(day => day.date <= job.schedule.last_day())
    prove every i, day in days { (start <= i < end) == is_on_loom(job, day.date) }
    for at in start..end { days[at].is_taken = true }
  }

  days
}

// ## Terms for the claims

// There's one candidate for each active weaver, and no other.
pub spec fn are_the_weavers(weavers: [Candidate], state: State) -> Bool {
  planning.are_different(weavers)
    and (every candidate in weavers { is_stored(candidate, state) })
    and every id: Text {
      if state.weavers.row(id) is some(weaver) and weaver.is_active {
        any candidate in weavers { candidate.weaver == id }
      }
    }
}

// The candidate has the loom, the round and the pace of an active weaver, and their days or none.
spec fn is_stored(candidate: Candidate, state: State) -> Bool {
  state.weavers.row(candidate.weaver) is some(weaver)
    and weaver.is_active
    and candidate.loom == weaver.loom
    and state.rounds.row(weaver.round) is some(round)
    and candidate.diary.timetable == round.weekdays
    and candidate.diary.pace == workload.pace_of(state, candidate.weaver, weaver)
    and (candidate.diary.days.is_empty()
      or are_days_of(candidate.diary.days, state, candidate.weaver, weaver))
}

// A candidate who counts as overdue has no days, and any other has their weaver's.
pub spec fn has_days_unless(is_overdue: Bool, candidate: Candidate, state: State) -> Bool {
  if is_overdue {
    candidate.diary.days.is_empty()
  } else {
    state.weavers.row(candidate.weaver) is some(weaver)
      and are_days_of(candidate.diary.days, state, candidate.weaver, weaver)
  }
}

// The diary has just the days on offer, and each is taken just if the weaver is away or an open job
// is on the loom then.
spec fn are_days_of(days: [Day], state: State, id: Str, weaver: Weaver) -> Bool {
  days.map(day => day.date) == state.offered_days(id) and every day in days {
    day.is_taken
      == (weaver.is_away_on(day.date) or any key: JobKey {
        state.open_job(key, id) is some(job) and is_on_loom(job, day.date)
      })
  }
}

spec fn is_on_loom(job: Job, date: Date) -> Bool {
  job.schedule.days[0] <= date <= job.schedule.days[job.schedule.days.size - 1]
}

// The plan is for just what's wanted, and the stored weavers could keep its bookings.
pub spec fn can_be_saved(made: Plan, wanted: Wanted, state: State) -> Bool {
  made.adds_up(wanted.lengths)
    and made.keeps_sets_together(wanted.lengths)
    and made.quotes_the_last_collection()
    and every booking in made.bookings {
      is_bookable(booking, wanted, state)
        and if are_supported(state) { has_free_days(booking, state) }
    }
}

// The stored weaver could keep this booking.
pub spec fn is_bookable(booking: Booking, wanted: Wanted, state: State) -> Bool {
  state.weavers.row(booking.weaver) is some(weaver)
    and weaver.is_active
    and weaver.loom.width == wanted.width
    and weaver.loom.weaves.has(wanted.weave)
    and state.rounds.row(weaver.round) is some(round)
    and van.calls_on(round.weekdays, booking.schedule.delivery)
    and van.calls_on(round.weekdays, booking.schedule.collection)
    and wanted.yarn_ready <= booking.schedule.delivery
    and (every day in booking.schedule.days {
      booking.schedule.delivery < day < booking.schedule.collection and not weaver.is_away_on(day)
    })
    and (every at in 1..booking.schedule.days.size {
      booking.schedule.days[at - 1] < booking.schedule.days[at]
    })
    and 0
      < booking.metres.units
      <= booking.schedule.days.size * workload.pace_of(state, booking.weaver, weaver).units
}

// The booking's days are on offer, and are apart from those of the weaver's open jobs.
pub spec fn has_free_days(booking: Booking, state: State) -> Bool {
  (every day in booking.schedule.days { state.offers_day(booking.weaver, day) })
    and every key: JobKey {
      if state.open_job(key, booking.weaver) is some(job) {
        job_rules.are_apart(booking.schedule, job.schedule)
      }
    }
}

// ## Lemmas

// If two jobs overlap, then one starts during the other. That day is on offer, so it's taken in the
// diary.
proof fn diary_shows_free_days(state: State, candidate: Candidate, booking: Booking) {
  require are_supported(state) and candidate.weaver == booking.weaver
  require state.weavers.row(booking.weaver) is some(weaver)
    and are_days_of(candidate.diary.days, state, booking.weaver, weaver)
  require candidate.diary.has_time_for(booking.schedule, booking.metres)
  claim has_free_days(booking, state)

  days = candidate.diary.days
  prove every date: Date {
    state.offers_day(booking.weaver, date) == any day in days { day.date == date }
  }

  prove every j in 0..booking.schedule.days.size {
    booking.schedule.days[0] <= booking.schedule.days[j]
  }

  prove every key: JobKey {
    if state.open_job(key, booking.weaver) is some(job) {
      job_rules.are_apart(booking.schedule, job.schedule)
    }
  } by {
    if state.open_job(key, booking.weaver) is some(job) {
      prove state.offers_day(booking.weaver, job.schedule.days[0])
    }
  }
}

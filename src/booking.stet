// Turns the stored weavers and jobs into a plan's candidates, and a plan into stored jobs.
import time { Date }
import ./cloth { Metres, Pace }
import ./diary { Day, Diary }
import ./pace { Sample }
import ./planning { Candidate, Plan, Wanted }
import ./state { Job, Name, Order, State, Weaver }
import ./van

// How far back work counts when deciding who has had little.
const recent_days = 90

// All the cloth that the weaver has had lately, or is booked to weave.
pub fn recent_work(state: State, weaver: Str, today: Date) -> Metres {
  since = van.days_after(today, -recent_days)
  jobs = state.jobs.all_by(it => it.weaver).under(weaver).from((weaver, since))
  jobs.map(row => row.value().metres).sum()
}

pub fn pace_of(state: State, id: Str, weaver: Weaver) -> Pace {
  latest = state.jobs.all_by(it => it.returns).under(id).reversed().limit(pace.returns_counted)
  samples = latest.values().map(job => {
    returned = job.returned else panic("the index has only returned jobs")
    Sample { metres: job.metres, days: returned.days_worked }
  })

  pace.estimate(weaver.starting_pace, samples)
}

fn diary_of(state: State, id: Str, weaver: Weaver) -> Diary {
  var days = state.offered_days(id).map(date => Day { date, is_taken: false })
  for (_, job) in state.open_jobs(id) {
    start = days.partition_point(day => day.date < job.schedule.first_day())
    end = days.partition_point(day => day.date <= job.schedule.last_day())
    for at in start..end { days[at].is_taken = true }
  }

  round = state.rounds.get(weaver.round) else panic("a weaver is always on a round")
  Diary { timetable: round.weekdays, pace: pace_of(state, id, weaver), days }
}

pub fn plan(state: State, wanted: Wanted, today: Date) -> Plan {
  candidates = state.active_weavers().map(((id, weaver)) => {
    Candidate {
      weaver: id,
      loom: weaver.loom,
      recent_work: recent_work(state, id, today),
      diary: diary_of(state, id, weaver),
    }
  })

  planning.plan(wanted, candidates)
}

pub fn save(
  edit state: State,
  id: Str,
  customer: Name,
  cloth_name: Name,
  wanted: Wanted,
  made: Plan,
) {
  state.orders.insert(id, Order {
    customer,
    cloth_name,
    wanted,
    pieces: made.pieces,
    quote: made.quote,
  })

  for booking in made.bookings {
    weaver = state.weavers.get(booking.weaver) else panic("a plan books stored weavers")
    job = Job { round: weaver.round, metres: booking.metres, schedule: booking.schedule }
    state.jobs.insert((id, booking.weaver), job)
  }
}

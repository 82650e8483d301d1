// Looks up what a weaver has had lately, and the pace that their returns show.
import time { Date }
import ./cloth { Metres, Pace }
import ./pace { Sample }
import ./state { Job, JobKey, State, Weaver }
import ./van

// How far back work counts when deciding who has had little.
const recent_days = 90

pub fn recent_jobs(state: State, weaver: Str, today: Date) -> List<(JobKey, Job)> {
  claim every (key, job) in result { state.own_job(key, weaver) == job }

  since = van.days_after(today, -recent_days)
  state.jobs.all_by(it => it.weaver).under(weaver).from((weaver, since)).to_list()
}

// All the cloth that the weaver has had lately, or is booked to weave.
pub fn recent_work(state: State, weaver: Str, today: Date) -> Metres {
  recent_jobs(state, weaver, today).sum(((_, job)) => job.metres)
}

pub fn latest_returns(state: State, weaver: Str) -> List<(JobKey, Job)> {
  // These write 10 and 5 as NOTES.md does, so that they also check the constants in src/pace.stet.
  claim result.size <= 10
  claim every (key, job) in result {
    state.own_job(key, weaver) == job and job.returned is not none
  }

  claim every (_, job) in result { job.metres >= 5 }

  // A return of 5 m or more is only left out for ten that are at least as late.
  claim every key: JobKey {
    if state.own_job(key, weaver) is some(job)
        and job.metres >= 5
        and job.returned is some(returned)
        and not result.has((key, job)) {
      result.size == 10 and every (_, other) in result {
        other.returned is some(later) and returned.date <= later.date
      }
    }
  }

  state.jobs.all_by(it => it.returns).under(weaver).reversed().limit(pace.returns_counted).to_list()
}

pub fn pace_of(state: State, id: Str, weaver: Weaver) -> Pace {
  samples = latest_returns(state, id).map(((_, job)) => {
    returned = job.returned else panic("the index has only returned jobs")
    Sample { metres: job.metres, days: returned.days_worked }
  })

  pace.estimate(weaver.starting_pace, samples)
}

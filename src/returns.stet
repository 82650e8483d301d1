// The route that records cloth coming back to the mill.
import error
import json { Json }
import time { Date }
import server/http { Request, Response, Staff }
import server/verbs { Verbs }
import ./pace { DaysWorked }
import ./state { database, Job, Return }

pub fn add_routes(edit router: http.Router<Text>) {
  router.write("PUT /orders/:id/jobs/:weaver/return", record)
}

data NewReturn is Json { days_worked: DaysWorked, date: Date? }

// A second call replaces the first, which is how a slip is corrected.
fn record(caller: Staff<Text>, request: Request, id: Str, weaver: Str, new: NewReturn) -> Response {
  database.write(request, caller, (state, tx) => {
    job = error.found(state.jobs.get((id, weaver)))
    today = time.date(tx.now)
    date = new.date else job.returned?.date else today
    if date <= job.schedule.delivery or date > today {
      fail error.conflict(
        "Cloth comes back after its yarn is delivered, and by today.",
        code: "bad_date",
      )
    }

    days_held = time.days_between(job.schedule.delivery, date) + 1
    if new.days_worked.units > days_held * 100 {
      fail error.conflict(
        "The weaver only had the yarn for {days_held} days.",
        code: "too_many_days",
      )
    }

    state.jobs.put((id, weaver), Job {
      ..job,
      returned: Return { date, days_worked: new.days_worked },
    })

    http.empty(204)
  })
}

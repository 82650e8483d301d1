// Makes every change to the days that a weaver offers. It has the routes that list, offer and
// withdraw them, and what other routes call to record an absence or put a job's days back on offer.
import error
import json { Json }
import time { Date }
import server/http { Request, Response, SignedIn }
import server/verbs { Verbs }
import ./access { User }
import ./state { database, JobKey, Offer, State, Weaver }
import ./validity { are_supported }

const max_days_ahead = 366

pub fn add_routes(edit router: http.Router<Text>) {
  router.read("GET /weavers/:id/days", list)
  router.write("POST /weavers/:id/days", offer)
  router.write("DELETE /weavers/:id/days/:day", withdraw)
}

pub data DaysView is Json { offered: List<Date>, booked: List<Date> }

spec fn is_booked_day(state: State, id: Str, day: Date) -> Bool {
  any key: JobKey {
    state.open_job(key, id) is some(job) and job.schedule.days.has(day)
  }
}

fn booked_days(state: State, id: Str) -> List<Date> {
  claim every day: Date { result.has(day) == is_booked_day(state, id, day) }

  state.open_jobs(id).flat_map(((_, job)) => job.schedule.days).sorted()
}

fn view(state: State, id: Str, today: Date) -> DaysView {
  DaysView {
    offered: state.offered_days(id).filter(day => day >= today),
    booked: booked_days(state, id).filter(day => day >= today),
  }
}

pub fn days_for(state: State, user: User, id: Str, today: Date) -> DaysView {
  _ = access.weaver_to_see(state, user, id)
  view(state, id, today)
}

fn list(caller: SignedIn<Text>, request: Request, id: Str) -> DaysView {
  today = time.date(Clock.now())
  database.read(request, state => days_for(state, access.reader(caller), id, today))
}

// Adds to the days that are already on offer, and forgets past ones that no open job has.
fn offer_with(state: State, id: Str, more: [Date], today: Date) -> Offer {
  claim every day: Date {
    result.days.has(day)
      == (more.has(day)
        or is_booked_day(state, id, day)
        or (day >= today and state.offers_day(id, day)))
  }

  var days = state.offered_days(id).filter(day => day >= today) + booked_days(state, id) + more
  spec unsorted = days
  days.sort()
  days.dedup()
  prove every day: Date { days.has(day) == unsorted.has(day) }
  Offer { days }
}

pub fn add_days(edit state: State, user: User, id: Str, days: [Date], today: Date) -> DaysView {
  access.require_own_days(state, user, id)
  if not days.all(day => 0 <= time.days_between(today, day) <= max_days_ahead) {
    fail error.bad_request("Offer days from today to {max_days_ahead} days ahead.", code: "bad_day")
  }

  state.offers.put(id, offer_with(state, id, days, today))
  view(state, id, today)
}

// An open job's days stay on offer, but a returned one's may have been forgotten or withdrawn. This
// puts them back when it's opened again.
pub fn restore_booked(edit state: State, user: User, id: Str, today: Date) {
  access.require_own_days(state, user, id)
  state.offers.put(id, offer_with(state, id, [], today))
}

data NewDays is Json { days: List<Date> }

fn offer(caller: SignedIn<Text>, request: Request, id: Str, new: NewDays) -> Response {
  database.write(request, caller, (state, tx) => {
    http.json_of(200, add_days(edit state, access.writer(tx), id, new.days, time.date(tx.now)))
  })
}

pub fn remove_day(edit state: State, user: User, id: Str, day: Date) {
  access.require_own_days(state, user, id)
  days = state.offered_days(id)
  if not days.has(day) { fail error.not_found() }
  if booked_days(state, id).has(day) { fail error.conflict("That day is booked.", code: "booked") }

  // allow(slow-guard): `Offer` checks its order in one pass, which costs no more than the filter.
  state.offers.put(id, Offer { days: days.filter(other => other != day) })
}

// Records that the weaver is away through `last`, and withdraws their days from today until then,
// apart from those that are booked.
pub fn set_away(edit state: State, user: User, id: Str, today: Date, last: Date) {
  claim identical(state, State { ..old state, weavers: state.weavers, offers: state.offers })
    and state.weavers.differs_only_at((old state).weavers, id)
    and state.offers.differs_only_at((old state).offers, id)

  // A manager is never refused. Their role is written out, so that this also checks its constant.
  claim if user.role >= 2 and (old state).weavers.row(id) is not none { succeeds }
  claim if succeeds {
    access.may_set_days(user.id, user.role, id)
      and (old state).weavers.row(id) is some(was)
      and state.weavers.row(id) == Weaver { ..was, away_until: last }
  } else {
    identical(state, old state)
  }

  claim every day: Date {
    if succeeds {
      state.offers_day(id, day)
        == ((old state).offers_day(id, day)
          and (is_booked_day(old state, id, day) or not (today <= day <= last)))
    }
  }

  claim if are_supported(old state) { are_supported(state) }

  access.require_own_days(state, user, id)
  booked = booked_days(state, id)
  days = state.offered_days(id).filter(day => day < today or last < day or booked.has(day))

  // allow(slow-guard): `Offer` checks its order in one pass, which costs no more than the filter.
  state.offers.put(id, Offer { days })
  _ = state.weavers.update(id, weaver => { weaver.away_until = last })
}

fn withdraw(caller: SignedIn<Text>, request: Request, id: Str, day: Date) -> Response {
  database.write(request, caller, (state, tx) => {
    remove_day(edit state, access.writer(tx), id, day)
    http.empty(204)
  })
}

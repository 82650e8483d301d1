// The routes that say what to do: a weaver's work list, and the van's sheet for one day.
import error
import json { Json }
import time { Date }
import server/http { Request, SignedIn, Staff }
import server/verbs { Verbs }
import ./access { User }
import ./cloth { Length, Metres, SetName, Weave }
import ./state { database, Job, JobKey, Order, State, weaver_of }
import ./van

pub fn add_routes(edit router: http.Router<Text>) {
  router.read("GET /weavers/:id/jobs", work_list)
  router.read("GET /rounds/:id/sheets/:day", van_sheet)
}

// This leaves out the customer, and the other weavers' shares.
pub data Ticket {
  order: Text,
  job: Text,
  cloth: Text,
  weave: Weave,
  metres: Metres,
  pieces: List<Length>,
  delivery: Date,
  days: List<Date>,
  collection: Date,
}

pub data WorkList is Json { jobs: List<Ticket> }

// The size and the matching set of each of a job's pieces.
pub spec fn own_pieces_spec(order: Order, job: Str) -> [(Metres, SetName?)] {
  range_list(0, order.pieces.size).flat_map(at => {
    order.pieces[at]
      .filter(piece => piece.job == job)
      .map(piece => (piece.metres, order.wanted.lengths[at].matching_set))
  })
}

fn own_pieces(order: Order, job: Str) -> List<Length> {
  claim result.map(piece => (piece.metres, piece.matching_set)) == own_pieces_spec(order, job)

  var found = List<Length>()
  for at, length in order.wanted.lengths {
    for piece in order.pieces[at] {
      if piece.job == job { found.push(Length { ..length, metres: piece.metres }) }
    }
  }

  found
}

fn ticket(key: JobKey, order: Order, job: Job) -> Ticket {
  Ticket {
    order: key.0,
    job: key.1,
    cloth: order.cloth_name,
    weave: order.wanted.weave,
    metres: job.metres,
    pieces: own_pieces(order, key.1),
    delivery: job.schedule.delivery,
    days: job.schedule.days,
    collection: job.schedule.collection,
  }
}

pub fn tickets(state: State, weaver: Str) -> List<Ticket> {
  spec jobs = state.open_jobs(weaver)
  claim result.size == jobs.size
  claim every at, found in result {
    state.orders.row(jobs[at].0.0) is some(order)
      and is_ticket_for(found, jobs[at].0, order, jobs[at].1)
  }

  state.open_jobs(weaver).map(((key, job)) => {
    ticket(key, state.orders.get(key.0) else panic("a job has an order"), job)
  })
}

pub spec fn is_ticket_for(found: Ticket, key: JobKey, order: Order, job: Job) -> Bool {
  found.order == key.0
    and found.job == key.1
    and found.cloth == order.cloth_name
    and found.weave == order.wanted.weave
    and found.metres == job.metres
    and found.pieces.map(piece => (piece.metres, piece.matching_set))
      == own_pieces_spec(order, key.1)
    and found.delivery == job.schedule.delivery
    and found.days == job.schedule.days
    and found.collection == job.schedule.collection
}

pub fn work_for(state: State, user: User, id: Str) -> WorkList {
  _ = access.weaver_to_see(state, user, id)
  WorkList { jobs: tickets(state, id).sorted_by(each => each.days[0]) }
}

fn work_list(caller: SignedIn<Text>, request: Request, id: Str) -> WorkList {
  database.read(request, state => work_for(state, access.reader(caller), id))
}

data Stop { weaver: Text, name: Text, order: Text, job: Text, cloth: Text, metres: Metres }

data Sheet is Json { deliver: List<Stop>, collect: List<Stop>, overdue: List<Stop> }

fn stops(state: State, jobs: [(JobKey, Job)]) -> List<Stop> {
  claim every key: JobKey {
    is_listed(key, result) == any each in jobs { each.0 == key }
  }

  jobs.map(((key, job)) => Stop {
    weaver: weaver_of(key, job),
    name: state.weavers.get(weaver_of(key, job))?.name else panic("a job has a weaver"),
    order: key.0,
    job: key.1,
    cloth: state.orders.read(key.0, row => copy row.cloth_name) else panic("a job has an order"),
    metres: job.metres,
  })
}

// The job with this key, if it's open and on this round.
spec fn job_on(state: State, key: JobKey, round: Str) -> Job? {
  if state.jobs.row(key) is some(job) and job.returned is none and job.round == round {
    job
  } else {
    none
  }
}

spec fn is_listed(key: JobKey, stops: [Stop]) -> Bool {
  any stop in stops { stop.order == key.0 and stop.job == key.1 }
}

// Cloth that should have come back on a van that has already run is listed as overdue.
fn sheet_for(state: State, id: Str, day: Date, today: Date) -> Sheet {
  // There's a sheet just on the round's weekdays, and for the calls that are booked.
  claim succeeds
    == (state.rounds.row(id) is some(round)
      and (van.calls_on(round.weekdays, day) or any key: JobKey {
        job_on(state, key, id) is some(job)
          and (job.schedule.delivery == day or job.schedule.collection == day)
      }))

  claim if succeeds {
    every key: JobKey {
      is_listed(key, result.deliver)
        == (job_on(state, key, id) is some(job) and job.schedule.delivery == day)
    }
  }

  claim if succeeds {
    every key: JobKey {
      is_listed(key, result.collect)
        == (job_on(state, key, id) is some(job) and job.schedule.collection == day)
    }
  }

  round = error.found(state.rounds.get(id))
  deliver = state.jobs.all_with_key(it => it.deliveries, (id, day)).to_list()
  collect = state.jobs.all_with_key(it => it.collections, (id, day)).to_list()
  prove every (key, job) in deliver {
    job_on(state, key, id) == job and job.schedule.delivery == day
  }

  prove every (key, job) in collect {
    job_on(state, key, id) == job and job.schedule.collection == day
  }

  prove every key: JobKey {
    if job_on(state, key, id) is some(job) {
      (job.schedule.delivery != day or deliver.has((key, job)))
        and (job.schedule.collection != day or collect.has((key, job)))
    }
  }

  prove deliver.is_empty() or job_on(state, deliver[0].0, id) == deliver[0].1
  prove collect.is_empty() or job_on(state, collect[0].0, id) == collect[0].1
  if not van.calls_on(round.weekdays, day) and deliver.is_empty() and collect.is_empty() {
    fail error.new(404, "The van doesn't make that round on that day.", code: "not_a_van_day")
  }

  overdue = state.jobs
    .all_by(it => it.collections)
    .under(id)
    .before((id, if day < today { day } else { today }))
  Sheet {
    deliver: stops(state, deliver),
    collect: stops(state, collect),
    overdue: stops(state, overdue.to_list()),
  }
}

fn van_sheet(_: Staff<Text>, request: Request, id: Str, day: Date) -> Sheet {
  today = time.date(Clock.now())
  database.read(request, state => sheet_for(state, id, day, today))
}

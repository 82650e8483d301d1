// The routes by which sales staff enter orders.
import error
import json { Json }
import time { Date }
import server/http { Created, Reply, Request, Response, Staff }
import server/verbs { Verbs }
import ./access { Manager }
import ./booking
import ./cloth { Metres, SetName, Weave, Width }
import ./diary { Schedule }
import ./planning { Lengths, Plan, Refusal, Wanted }
import ./rebooking { Rebooking }
import ./state { database, Name, Return, State, weaver_of }
import ./candidates

pub fn add_routes(edit router: http.Router<Text>) {
  router.read("GET /orders", list)
  router.read("GET /orders/:id", show)
  router.with(http.Options { cpu: 2s }, group => {
    group.read("POST /quotes", quote)
    group.write("POST /orders", create)
    group.write("DELETE /orders/:id", cancel)
    group.write("POST /orders/:id/jobs/:job/rebook", rebook)
  })
}

data PieceView { job: Text, weaver: Text, metres: Metres }
data LengthView { metres: Metres, matching_set: SetName?, pieces: List<PieceView> }

data JobView {
  job: Text,
  weaver: Text,
  metres: Metres,
  delivery: Date,
  days: List<Date>,
  collection: Date,
  returned: Return?,
}

data OrderView is Json {
  id: Text,
  customer: Text,
  cloth: Text,
  width: Width,
  weave: Weave,
  wanted_by: Date?,
  finishing_date: Date,
  first_quoted: Date,
  lengths: List<LengthView>,
  jobs: List<JobView>,
}

fn view(state: State, id: Str) -> OrderView {
  order = error.found(state.orders.get(id))
  oldest_first =
    state.jobs.all().under(id).to_list().sorted_by(((_, job)) => job.rebooked_to is not none)
  jobs = oldest_first.map(((key, job)) => {
    Schedule { delivery, days, collection } = job.schedule
    JobView {
      job: key.1,
      weaver: weaver_of(key, job),
      metres: job.metres,
      delivery,
      days,
      collection,
      returned: job.returned,
    }
  })

  weavers = Map.of(jobs, each => (each.job, each.weaver))
  lengths = List.filled_by(order.pieces.size, at => {
    length = order.wanted.lengths[at]
    LengthView {
      metres: length.metres,
      matching_set: length.matching_set,
      pieces: order.pieces[at].map(piece => PieceView {
        job: piece.job,
        weaver: weavers[piece.job],
        metres: piece.metres,
      }),
    }
  })

  OrderView {
    id,
    customer: order.customer,
    cloth: order.cloth_name,
    width: order.wanted.width,
    weave: order.wanted.weave,
    wanted_by: order.wanted.wanted_by,
    finishing_date: order.quote,
    first_quoted: order.first_quoted(),
    lengths,
    jobs,
  }
}

fn show(_: Staff<Text>, request: Request, id: Str) -> OrderView {
  database.read(request, state => view(state, id))
}

type PageSize = Int where 1 <= it <= 200
data PageWanted is http.Query { from: Text = "", limit: PageSize = 50 }

data OrderSummary {
  id: Text,
  customer: Text,
  cloth: Text,
  finishing_date: Date,
  first_quoted: Date,
  jobs_out: Int,
}

data OrderList is Json { orders: List<OrderSummary>, next: Text? }

fn list(_: Staff<Text>, request: Request, wanted: PageWanted) -> OrderList {
  database.read(request, state => {
    page = state.orders.all().reversed().page(wanted.from, wanted.limit, (id, order) => {
      jobs_out = state.jobs.all().under(id).values().count(job => job.returned is none)
      OrderSummary {
        id,
        customer: order.customer,
        cloth: order.cloth_name,
        finishing_date: order.quote,
        first_quoted: order.first_quoted(),
        jobs_out,
      }
    })

    OrderList { orders: page.items, next: page.next }
  })
}

data NewOrder is Json {
  customer: Name,
  cloth: Name,
  width: Width,
  weave: Weave,
  lengths: Lengths,
  yarn_ready: Date?,
  wanted_by: Date?,
}

fn NewOrder.wanted(self, today: Date) -> Wanted {
  yarn_ready = candidates.first_yarn_day(@yarn_ready, today)
  Wanted { width: @width, weave: @weave, lengths: @lengths, yarn_ready, wanted_by: @wanted_by }
}

// This has the shape of the server's other errors, and a date if the order could be woven later.
data RefusalView is Json { error: Text, message: Text, earliest: Date? }

fn code_and_message(refusal: Refusal) -> (error.Sentence, error.Sentence) {
  match refusal {
    :no_suitable_loom => ("no_suitable_loom", "No loom can weave that cloth.")
    :no_room => ("no_room", "No way was found to fit that into the weavers' free days.")
    :too_late(_) => ("too_late", "That can't be finished by the date that it's wanted.")
  }
}

// Quotes and new orders return this and don't fail, since an `error.Error` has no `earliest` field.
fn refuse(refusal: Refusal) -> Response {
  (code, message) = code_and_message(refusal)
  earliest: Date? = if refusal is :too_late(day) { day } else { none }
  http.json(409, json.encode(RefusalView { error: "{code}", message: "{message}", earliest }))
}

data Quote is Json { finishing_date: Date }

// Gives the date that the order would get now, and books nothing.
fn quote(_: Staff<Text>, request: Request, new: NewOrder) -> Response {
  today = time.date(Clock.now())
  database.read(request, state => {
    made = candidates.plan(state, new.wanted(today), today) catch refusal { return refuse(refusal) }
    http.json_of(200, Quote { finishing_date: made.quote })
  })
}

// The plan is made inside the change, so that two orders can't both be given the same free days.
fn create(caller: Staff<Text>, request: Request, new: NewOrder) -> Response {
  database.write(request, caller, (state, tx) => {
    (id, today) = (tx.new_id(), time.date(tx.now))
    wanted = new.wanted(today)
    made = candidates.plan(state, wanted, today) catch refusal { return refuse(refusal) }
    booking.save(edit state, id, new.customer, new.cloth, wanted, made)
    Created(view(state, id)).respond()
  })
}

// A refusal comes after the job has shrunk, so this fails and doesn't call `refuse`. The store
// would discard the edits either way, but the rules' proofs only know that of a failure. No
// `earliest` is lost, since a rebooking is never too late.
fn rebook(manager: Manager, request: Request, id: Str, job: Str, asked: Rebooking) -> Response {
  database.write(request, manager.caller, (state, tx) => {
    rebooking.rebook(edit state, edit tx, (id, job), asked) catch Refusal(refusal) {
      (code, message) = code_and_message(refusal)
      fail error.conflict(message, code)
    }

    http.json_of(200, view(state, id))
  })
}

fn cancel(caller: Staff<Text>, request: Request, id: Str) -> Response {
  database.write(request, caller, (state, tx) => {
    if not state.orders.has(id) { fail error.not_found() }
    if state.jobs.all().under(id).values().any(job => job.has_yarn_left(time.date(tx.now))) {
      fail error.conflict("Some of the yarn has already gone out.", code: "yarn_sent")
    }

    state.orders.remove(id)
    _ = state.jobs.remove_range(:under(id))
    http.empty(204)
  })
}

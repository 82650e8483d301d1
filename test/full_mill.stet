// Runs the built server at its limits: 500 weavers who offer a whole year, and orders of 200
// lengths. It prints how long each kind of request took.
import exec
import json { Json }
import settings
import tasks
import time { Date }
import web

const weaver_count = 500

type Metres = Decimal(2)

data Login is Json { name: Text, password: Text }
data Session is Json { token: Text }
data Made is Json { id: Text }
data Length is Json { metres: Metres, matching_set: Text? = none }

data Job {
  job: Text,
  weaver: Text,
  metres: Metres,
  delivery: Date,
  days: List<Date>,
  collection: Date,
}

data Order is Json { id: Text, finishing_date: Date, jobs: List<Job> }
data Stop { order: Text, job: Text }
data Sheet is Json { deliver: List<Stop>, collect: List<Stop> }
data Rebooking is Json { away_until: Date? }

const manager = Login { name: "boss", password: "a long password" }

// Starts the server, and waits until it says that it's ready.
fn start() -> exec.Child {
  program = settings.program("PROGRAM") else panic("PROGRAM isn't set")
  options = exec.Start {
    output: :pipe,
    error: :inherit,
    overrides: exec.any_environment(),
    settings: [
      exec.EnvVar { name: "MANAGER_NAME", value: "boss" },
      exec.EnvVar { name: "MANAGER_PASSWORD", value: "a long password" },
    ],
  }

  :started(server) = exec.start(program, options) else panic("the server didn't start")
  if Exec.stream(server, :output)?.next() is none { panic("the server didn't start") }
  server
}

fn timed<T: Owned, E>(what: Str, work: fn() -> T fails E) -> T fails E {
  began = Clock.monotonic()
  answer = work()
  Console.print("{what}: {(Clock.monotonic() - began).ms()} ms")
  answer
}

fn add_weaver(api: web.Client, number: Int, round: Str, days: [Date]) -> Text {
  details = json.object()
    .put("name", "weaver-{number}")
    .put("password", "a long password")
    .put("round", round)
    .object("loom", json.object().put("width", "double").put("weaves", ["twill"]))
    .put("starting_pace", 10)
  id = api.post_json<Made>("/weavers", details.finish()).id
  offer(api, id, days)
  id
}

fn offer(api: web.Client, id: Str, days: [Date]) {
  _ = api.post_json<json.RawJson>("/weavers/{id}/days", json.object().put("days", days).finish())
}

fn set_loom(api: web.Client, id: Str, round: Str, weave: Str, pace: Int) {
  details = json.object()
    .put("round", round)
    .object("loom", json.object().put("width", "double").put("weaves", [weave]))
    .put("starting_pace", pace)
  put(api, "/weavers/{id}", details.finish())
}

fn put(api: web.Client, path: Url, body: Str) {
  _ = api.request(path, web.Request { method: "PUT", body: :json(body) })
}

fn order_of(lengths: [Length]) -> Text {
  json.object()
    .put("customer", "c".repeat(200))
    .put("cloth", "c".repeat(200))
    .put("width", "double")
    .put("weave", "twill")
    .put("lengths", lengths)
    .finish()
}

fn place(api: web.Client, lengths: [Length]) -> Order {
  checked(api.post_json<Order>("/orders", order_of(lengths)), lengths)
}

// Rebooks the whole of an order's first job.
fn rebook(api: web.Client, order: Order, lengths: [Length], away_until: Date?) -> Order {
  (job, body) = (order.jobs[0].job, json.encode(Rebooking { away_until }))
  rebooked = api.post_json<Order>("/orders/{order.id}/jobs/{job}/rebook", body)
  if rebooked.jobs.any(other => other.job == job) { panic("the job is still there") }
  checked(rebooked, lengths)
}

fn checked(take order: Order, lengths: [Length]) -> Order {
  if order.jobs.sum(job => job.metres) != lengths.sum(length => length.metres) {
    panic("the jobs don't add up to the order")
  }

  if not order.jobs.all(
    job => job.days.all(day => job.delivery < day < job.collection <= order.finishing_date)
  ) {
    panic("a job doesn't fit the van")
  }

  order
}

fn cancel(api: web.Client, order: Order) {
  _ = api.request("/orders/{order.id}", web.Request { method: "DELETE" })
}

fn main() {
  url = settings.url("URL") else panic("URL isn't set")
  var api = web.Client { site: web.site(url) }, server = start()
  api.auth =
    web.bearer_from_secret(api.post_json<Session>("/login", json.encode(manager)).token, url)

  // Starting in four days keeps the yarn at the mill, even if midnight passes during the run.
  today = time.date(Clock.now())
  days = List.filled_by(363, at => today.plus_days(at + 4) else panic("that's a date"))
  round = api.post_json<Made>("/rounds", `{"name":"West Side","weekdays":["tuesday","friday"]}`).id
  weavers = timed("adding the weavers", () => {
    tasks.map_index(
      4,
      part => List.filled_by(weaver_count / 4, at => add_weaver(api, at * 4 + part, round, days)),
    )
  })

  sets = List.filled_by(200, at => Length {
    metres: Metres.units(100_000 + at * 701),
    matching_set: "set-{at}",
  })

  cancel(api, timed("200 matching sets", () => place(api, sets)))

  // This takes nearly every day of every loom.
  year = List.filled(200, Length { metres: 9_000 })
  whole_year = timed("the largest order", () => place(api, year))
  _ = timed("rebooking one of its jobs", () => rebook(api, whole_year, year, none))
  timed("canceling it", () => cancel(api, whole_year))

  // The largest job is a year on the fastest loom, which gets it while no other can weave twill.
  (all, huge) = (weavers.flat_map(part => part), List.filled(200, Length { metres: 1_750 }))
  set_loom(api, all[0], round, "twill", 1_000)
  for id in all[1..] { set_loom(api, id, round, "plain", 1) }
  one_job = place(api, huge)
  for id in all[1..] { set_loom(api, id, round, "twill", 2) }
  spread = timed("rebooking the largest job", () => rebook(api, one_job, huge, days.last()))
  if spread.jobs.size < 480 { panic("the job wasn't spread over the other looms") }
  cancel(api, spread)
  for id in all { set_loom(api, id, round, "twill", 10) }
  offer(api, all[0], days)

  // Twelve jobs on each loom, which later requests have to read.
  month = List.filled(200, Length { metres: 700 })
  timed("12 large orders", () => for _ in 0..12 { _ = place(api, month) })
  last = timed("a small order in a busy mill", () => place(api, [Length { metres: 60 }]))
  _ = timed("the weavers", () => api.get("/weavers"))
  _ = timed("the orders", () => api.get("/orders?limit=200"))
  _ = timed("a work list", () => api.get("/weavers/{weavers[0][0]}/jobs"))
  sheet_path: Url = "/rounds/{round}/sheets/{last.jobs[0].delivery}"
  sheet = timed("a van's sheet", () => api.get_json<Sheet>(sheet_path))
  changed = `{"name":"West","weekdays":["saturday"]}`
  timed("changing the round", () => put(api, "/rounds/{round}", changed))
  if timed("a last call's sheet", () => api.get_json<Sheet>(sheet_path)) != sheet {
    panic("a booked call is lost")
  }

  absence = json.object().put("away_until", days[days.size - 1]).finish()
  timed("a year's absence", () => put(api, "/weavers/{last.jobs[0].weaver}/away", absence))

  _ = exec.stop(server, :kill, 0s)
  server = timed("restarting", () => start())
  if api.get_json<Order>("/orders/{last.id}") != last { panic("the order is lost") }
  if exec.stop(server, :term, 10s) is not :exited(0) { panic("the server didn't stop cleanly") }
}

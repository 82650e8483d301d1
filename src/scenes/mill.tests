// What the scenes share. A scene runs the real server on a simulated network, disk and clock, and
// starts on Monday 2027-03-01, just after 09:00 UTC. A day that's an Int is counted as `march`
// does.
import json { Json }
import time { Date }
import server/scenarios { Reply, TestClient, anonymous, as_user }
import ../main
import ../samples { march }

// ## The server and its people

pub fn with_server(scene: fn()) {
  scenarios.run(main.main, settings: ["MANAGER_NAME=boss", "MANAGER_PASSWORD=boss password"], scene)
}

pub fn credentials(name: Str) -> Text {
  json.object().put("name", name).put("password", "{name} password").finish()
}

pub fn log_in(name: Str) -> TestClient {
  as_user(name).with_login(anonymous().post("/login", credentials(name)))
}

pub fn add_sales_staff(boss: TestClient, name: Str) -> TestClient {
  expect boss.post("/sales-staff", credentials(name)).status() == 201
  log_in(name)
}

pub fn round_body(name: Str, weekdays: [Text]) -> Text {
  json.object().put("name", name).put("weekdays", weekdays).finish()
}

// Returns the id of a new round, on which the van calls on Tuesdays and Fridays.
pub fn add_round(boss: TestClient) -> Text {
  boss.post("/rounds", `{"name":"West Side","weekdays":["tuesday","friday"]}`).text_at("id")
}

pub data HomeWeaver { id: Text, client: TestClient }

pub fn details(round: Str, width: Str) -> Text {
  `"round":"` + round + `","loom":{"width":"` + width + `","weaves":["twill"]},"starting_pace":10`
}

pub fn post_weaver(boss: TestClient, name: Str, round: Str, width: Str = "double") -> Reply {
  boss.post(
    "/weavers",
    "\{\"name\":\"{name}\",\"password\":\"{name} password\",{details(round, width)}}",
  )
}

// Adds someone who weaves 10 m of twill in a day.
pub fn add_weaver(boss: TestClient, name: Str, round: Str, width: Str = "double") -> HomeWeaver {
  id = post_weaver(boss, name, round, width).text_at("id")
  HomeWeaver { id, client: log_in(name) }
}

// Offers every day from `first` to `last`.
pub fn offer(weaver: HomeWeaver, first: Int, last: Int) -> Reply {
  body = json.object().put("days", march(first).through(march(last))).finish()
  weaver.client.post("/weavers/{weaver.id}/days", body)
}

// ## A mill that's ready for orders

pub data Mill { boss: TestClient, sam: TestClient, round: Text, ann: HomeWeaver, bo: HomeWeaver }

// Sam is in sales. Ann and Bo offer every day from March 1 to `last_day`, and their van calls on
// the 2nd, 5th, 9th, 12th, 16th and so on.
pub fn open_mill(last_day: Int = 31, bo_width: Str = "double") -> Mill {
  boss = log_in("boss")
  (round, sam) = (add_round(boss), add_sales_staff(boss, "sam"))
  (ann, bo) = (add_weaver(boss, "ann", round), add_weaver(boss, "bo", round, bo_width))
  for weaver in [ann, bo] { expect offer(weaver, 1, last_day).status() == 200 }
  Mill { boss, sam, round, ann, bo }
}

pub fn with_mill(scene: fn(Mill)) { with_server(() => scene(open_mill())) }

// Ann and Bo offer every day to the end of April.
pub fn with_long_mill(scene: fn(Mill)) {
  with_mill(mill => {
    for weaver in mill.weavers() { expect offer(weaver, 32, 61).status() == 200 }
    scene(mill)
  })
}

// Ann is the only weaver, and offers every day to the end of April.
pub fn with_ann_alone(scene: fn(Mill)) {
  with_mill(mill => {
    mill.close_bo()
    expect offer(mill.ann, 32, 61).status() == 200
    scene(mill)
  })
}

pub fn Mill.weavers(self) -> List<HomeWeaver> { [@ann, @bo] }

// Leaves Ann as the only weaver.
pub fn Mill.close_bo(self) { expect @boss.delete("/accounts/{@bo.id}").status() == 204 }

// ## Requests

// `more` has any other fields, each after a comma.
pub fn twill(lengths: Str, more: Str = "") -> Text {
  `{"customer":"Morrison","cloth":"Moss 12","width":"double","weave":"twill","lengths":`
    + lengths
    + more
    + "}"
}

pub fn plain_order(metres: Int, more: Str = "") -> Text { twill("[\{\"metres\":{metres}}]", more) }

pub fn return_path(order: Reply) -> Text {
  "/orders/{order.text_at("id")}/jobs/{order.text_at("jobs.0.job")}/return"
}

pub fn Mill.record_return(self, order: Reply, body: Str) -> Reply {
  @sam.put(return_path(order), body)
}

pub const away = `"away_until":"2027-03-21"`

pub fn rebook_path(order: Reply, job: Str) -> Text {
  "/orders/{order.text_at("id")}/jobs/{job}/rebook"
}

// Rebooks the order's first job.
pub fn Mill.rebook(self, order: Reply, fields: Str) -> Reply {
  @boss.post(rebook_path(order, order.text_at("jobs.0.job")), "\{{fields}}")
}

pub fn Mill.set_away(self, weaver: HomeWeaver, last: Int) -> Reply {
  @boss.put("/weavers/{weaver.id}/away", json.object().put("away_until", march(last)).finish())
}

pub fn Mill.change_round(self, weekdays: [Text], name: Str = "West") -> Reply {
  @boss.put("/rounds/{@round}", round_body(name, weekdays))
}

pub fn Mill.move_to_new_round(self, weaver: HomeWeaver, weekdays: [Text]) {
  round = @boss.post("/rounds", round_body("Ness", weekdays)).text_at("id")
  expect @boss.put("/weavers/{weaver.id}", "\{{details(round, "double")}}").status() == 200
}

// ## What the server shows

pub type Metres = Decimal(2)

pub data Piece { job: Text, weaver: Text, metres: Metres }
pub data Length { metres: Metres, matching_set: Text?, pieces: List<Piece> }

pub data Job {
  job: Text,
  weaver: Text,
  metres: Metres,
  delivery: Date,
  days: List<Date>,
  collection: Date,
}

pub data Order is Json {
  id: Text,
  finishing_date: Date,
  first_quoted: Date,
  lengths: List<Length>,
  jobs: List<Job>,
}

pub fn day_of(date: Date) -> Int { time.days_between(march(0), date) }

// Gives each job's weaver, pieces, first and last days and collection, and then the order's date.
pub fn Mill.outline(self, reply: Reply) -> Text {
  order = json.decode<Order>(reply.body)
  pieces = order.lengths.flat_map(length => length.pieces)
  jobs = order.jobs.map(job => {
    name = @sam.get("/weavers/{job.weaver}").text_at("name")
    metres = pieces
      .filter(piece => piece.job == job.job)
      .map(piece => piece.metres.text().without_trailing_zeros())
    days = "{day_of(job.days[0])}-{day_of(job.days[job.days.size - 1])}"
    "{name} {metres.join("+")} m on {days} for {day_of(job.collection)}"
  })

  "{jobs.join(", ")}, by {day_of(order.finishing_date)}"
}

pub fn Mill.is_as_it_was(self, order: Reply) -> Bool {
  @sam.get("/orders/{order.text_at("id")}").body == order.body
}

// Returns the finishing date, or the error if there's none.
pub fn Mill.quote_for(self, metres: Int) -> Text {
  reply = @sam.post("/quotes", plain_order(metres))
  reply.text_at(if reply.status() == 409 { "error" } else { "finishing_date" })
}

pub fn Mill.details_of(self, weaver: HomeWeaver) -> Reply { @sam.get("/weavers/{weaver.id}") }

// The date in a weaver's details, or "" if they show none. The list has to agree.
pub fn Mill.away_until(self, weaver: HomeWeaver) -> Text {
  shown = weaver.client.get("/weavers/{weaver.id}")
  expect @sam.get("/weavers").contains(shown.body)
  if shown.contains("away_until") { shown.text_at("away_until") } else { "" }
}

pub fn Mill.sheet(self, date: Int) -> Reply { @sam.get("/rounds/{@round}/sheets/{march(date)}") }

// ## What the server has saved

pub fn stored_work() -> List<scenarios.StoredRow> {
  ["orders", "jobs", "offers"].flat_map(name => scenarios.stored_rows(name))
}

pub fn Mill.expect_vans_are_needed(self, weekdays: [Text]) {
  rows = scenarios.stored_rows("rounds") + stored_work()
  refusal = @change_round(weekdays, "Refused")
  expect refusal.status() == 409 and refusal.text_at("error") == "has_jobs"
  expect scenarios.stored_rows("rounds") + stored_work() == rows
}

// These tests try every route of the real server, as strangers and with generated requests. Each
// feature's own scenes are in src/scenes/, and src/ledger.tests mixes them at random.
import json
import time
import server/access_test { Customer }
import server/request_search
import server/scenarios { day, wait }
import ./samples { march }
import ./scenes/mill {
  add_round, add_sales_staff, add_weaver, credentials, log_in, offer, plain_order, rebook_path,
  return_path, round_body, twill, with_server,
}

with scenarios

// Both tests keep weavers apart. Each weaver has a job that's been returned and rebooked, and one
// that hasn't.
fn set_up_weaver(name: Str) -> Customer {
  boss = log_in("boss")
  (round, sam) = (add_round(boss), add_sales_staff(boss, "sales-{name}"))
  forgetful = boss.post("/sales-staff", credentials("temp-{name}")).text_at("id")
  _ = boss.put("/accounts/{forgetful}/password", `{"password":"another password"}`)
  (weaver, spare) = (add_weaver(boss, name, round), log_in(name))
  today = time.days_between(march(0), time.date(Clock.now()))
  _ = offer(weaver, today, today + 20)
  _ = weaver.client.delete("/weavers/{weaver.id}/days/{march(today + 20)}")

  // This job starts late, so that its weaver isn't overdue when the test sends orders of its own.
  dates = ",\"yarn_ready\":\"{march(today + 11)}\",\"wanted_by\":\"{march(today + 20)}\""
  suit = twill(`[{"metres":12,"matching_set":"suit"},{"metres":8}]`, dates)
  for path in ["/quotes", "/orders"] { _ = sam.post(path, suit) }
  order = sam.post("/orders", plain_order(10))
  _ = sam.get("/rounds/{round}/sheets/{order.text_at("jobs.0.delivery")}")
  wait(day * 5)
  _ = sam.put(return_path(order), `{"days_worked":1}`)
  rest = json.object()
    .put("woven", [5])
    .put("away_until", march(today + 6))
    .put("yarn_ready", march(today + 11))
  expect boss.post(rebook_path(order, order.text_at("jobs.0.job")), rest.finish()).status() == 200
  absence = json.object().put("away_until", march(today + 7)).finish()
  expect boss.put("/weavers/{weaver.id}/away", absence).status() == 200
  changed = round_body("West", ["tuesday", "friday", "saturday"])
  expect boss.put("/rounds/{round}", changed).status() == 200
  Customer {
    people: [weaver.client],
    staff: [boss, sam],
    staff_only: [
      "/orders/*",
      "/quotes",
      "/accounts/*",
      "/sales-staff",
      "POST /rounds",
      "/rounds/:id/*",
      "PUT /rounds/:id",
      "/weavers",
      "PUT /weavers/:id",
      "PUT /weavers/:id/away",
    ],
    leavers: [(spare, spare.new_request("POST", "/logout", ""))],
  }
}

test "no route shows or changes another weaver's rows" {
  set_time_limit(10m)
  access_test.run(with_server, set_up_weaver, [:shared_reply("GET /rounds")])
}

test "no sequence of requests breaks a rule or gets a 500" (seed: request_search.Seed) {
  set_time_limit(5m)
  request_search.run(with_server, seed, set_up_weaver)
}

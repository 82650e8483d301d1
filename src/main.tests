// These tests run the real server on a simulated network, disk and clock. Each one starts on Monday
// 2027-03-01, just after 09:00 UTC.
import json
import tasks
import time
import server/access_test { Customer }
import server/request_search
import server/scenarios { anonymous, day, kill, move_clock, start, wait }
import ./samples { march }
import ./scenes/mill {
  Mill, add_round, add_sales_staff, add_weaver, away, credentials, details, log_in, offer,
  plain_order, rebook_path, return_path, round_body, stored_work, twill, with_ann_alone,
  with_long_mill, with_mill, with_server,
}

with scenarios

// ## Rounds

test "a round is checked, and outlasts a crash" {
  with_server(() => {
    boss = log_in("boss")
    id = add_round(boss)
    expect boss.post("/rounds", `{"name":"Ness","weekdays":[]}`).status() == 400
    expect boss.post("/rounds", `{"name":"Ness","weekdays":["someday"]}`).status() == 400

    kill()
    start([])
    rounds = boss.get("/rounds")
    expect rounds.int_at("rounds.size") == 1 and rounds.text_at("rounds.0.id") == id
    expect rounds.json_at("rounds.0.weekdays") == `["tuesday","friday"]`
    expect anonymous().get("/rounds").status() == 401
  })
}

// ## Rebooking

test "a job that hasn't started is removed, and goes to someone else" {
  with_long_mill(mill => {
    order = mill.sam.post("/orders", plain_order(60))
    expect mill.outline(order) == "ann 60 m on 3-8 for 9, by 9"
    for client in [mill.sam, mill.ann.client] {
      expect client.post(rebook_path(order, mill.ann.id), "\{{away}}").status() == 403
    }

    rebooked = mill.rebook(order, away)
    expect rebooked.status() == 200 and mill.outline(rebooked) == "bo 60 m on 3-8 for 9, by 9"
    expect rebooked.text_at("jobs.0.delivery") == "2027-03-02"
    expect not [mill.ann.id, mill.bo.id].has(rebooked.text_at("jobs.0.job"))

    kill()
    start([])
    expect mill.sam.get("/orders/{order.text_at("id")}").body == rebooked.body
    expect mill.sam.get("/weavers/{mill.ann.id}/jobs").int_at("jobs.size") == 0
    expect mill.details_of(mill.ann).json_at("recent_work") == "0.00"
    expect mill.sam.get("/weavers/{mill.ann.id}/days").text_at("offered.0") == "2027-03-22"
    expect mill.rebook(order, away).status() == 404
  })
}

test "an open job shrinks to what's woven, and goes on the next van" {
  with_long_mill(mill => {
    order = mill.sam.post("/orders", plain_order(100))
    move_clock(day)
    early = mill.rebook(order, `"woven":[25]`)
    expect early.status() == 409 and early.text_at("error") == "not_started"

    move_clock(day * 3)
    for woven in ["[100]", "[100.01]", "[25,0]", "[]", "[-0.01]"] {
      expect mill.rebook(order, "\"woven\":{woven}").status() == 400
    }

    rebooked = mill.rebook(order, `"woven":[25],` + away)
    expect mill.outline(rebooked) == "ann 25 m on 3-5 for 9, bo 75 m on 10-17 for 19, by 19"
    expect rebooked.text_at("first_quoted") == "2027-03-16"
    listed = mill.sam.get("/orders")
    expect listed.text_at("orders.0.first_quoted") == "2027-03-16"
    expect listed.text_at("orders.0.finishing_date") == "2027-03-19"

    sheet = mill.sheet(9)
    expect sheet.text_at("deliver.0.name") == "bo" and sheet.json_at("deliver.0.metres") == "75.00"
    expect sheet.text_at("deliver.0.job") == rebooked.text_at("jobs.1.job")
    expect sheet.text_at("collect.0.name") == "ann" and sheet.json_at("collect.0.metres") == "25.00"
    days = mill.sam.get("/weavers/{mill.ann.id}/days")
    expect days.text_at("offered.0") == "2027-03-05" and days.text_at("offered.1") == "2027-03-22"
  })
}

test "rebooking leaves no scrap with either weaver" {
  (woven, outline) = each(
    ("58", "ann 55 m on 3-8 for 9, bo 5 m on 10-10 for 12, by 12"),
    ("4.99", "bo 60 m on 10-15 for 16, by 16"),
  )
  with_long_mill(mill => {
    order = mill.sam.post("/orders", plain_order(60))
    move_clock(day * 7)
    expect mill.outline(mill.rebook(order, "\"woven\":[{woven}],{away}")) == outline
  })
}

test "a matching set that's unfinished is all woven again" {
  (woven, outline) = each(
    ("12,5,10", "ann 10 m on 3-5 for 9, bo 12+8+20 m on 10-13 for 16, by 16"),
    ("12,8,10", "ann 12+8+10 m on 3-5 for 9, bo 20 m on 10-11 for 12, by 12"),
  )
  with_long_mill(mill => {
    lengths =
      `[{"metres":12,"matching_set":"suit"},{"metres":8,"matching_set":"suit"},{"metres":30}]`
    order = mill.sam.post("/orders", twill(lengths))
    move_clock(day * 4)
    expect mill.outline(mill.rebook(order, "\"woven\":[{woven}],{away}")) == outline
  })
}

test "a short return is made up by a second job, which has its own pieces and return" {
  with_ann_alone(mill => {
    order = mill.sam.post("/orders", plain_order(60))
    move_clock(day * 8)
    expect mill.record_return(order, `{"days_worked":6}`).status() == 204
    rebooked = mill.rebook(order, `"woven":[48]`)
    expect mill.outline(rebooked) == "ann 48 m on 3-8 for 9, ann 12 m on 13-14 for 16, by 16"
    expect rebooked.text_at("jobs.0.returned.date") == "2027-03-09"
    expect mill.details_of(mill.ann).json_at("pace") == "8.00"

    (second, work) =
      (rebooked.text_at("jobs.1.job"), mill.ann.client.get("/weavers/{mill.ann.id}/jobs"))
    expect second != mill.ann.id
      and work.int_at("jobs.size") == 1
      and work.text_at("jobs.0.job") == second
    expect work.json_at("jobs.0.pieces") == `[{"metres":12.00}]`

    move_clock(day * 7)
    path = "/orders/{order.text_at("id")}/jobs/{second}/return"
    expect mill.sam.put(path, `{"days_worked":2}`).status() == 204
    expect mill.details_of(mill.ann).json_at("pace") == "7.50"
    expect mill.boss.delete(path).status() == 204
    expect mill.details_of(mill.ann).json_at("pace") == "8.00"
  })
}

test "the new date waits for a van to the cloth that's overdue" {
  with_long_mill(mill => {
    mill.move_to_new_round(mill.ann, ["tuesday"])
    mill.move_to_new_round(mill.bo, [
      "monday", "tuesday", "wednesday", "thursday", "friday", "saturday", "sunday",
    ])
    order = mill.sam.post("/orders", plain_order(20))
    move_clock(day * 9)
    expect mill.outline(mill.rebook(order, `"woven":[10]`))
      == "ann 10 m on 3-4 for 9, bo 10 m on 12-12 for 13, by 16"
    expect mill.details_of(mill.ann).json_at("overdue") == "true"
  })
}

test "an overdue weaver isn't given their own job again, and a refusal changes nothing" {
  (is_closed, code) = each((false, "no_room"), (true, "no_suitable_loom"))
  with_ann_alone(mill => {
    mill.move_to_new_round(mill.ann, ["tuesday"])
    order = mill.sam.post("/orders", plain_order(20))
    move_clock(day * 9)
    if is_closed {
      expect mill.boss.delete("/accounts/{mill.ann.id}").status() == 204
    }

    rows = stored_work()
    refusal = mill.rebook(order, away)
    expect refusal.status() == 409 and refusal.text_at("error") == code
    expect stored_work() == rows and mill.is_as_it_was(order)
  })
}

test "fairness doesn't take the rest past the order's date" {
  with_long_mill(mill => {
    expect offer(add_weaver(mill.boss, "cat", mill.round), 2, 61).status() == 200
    order = mill.sam.post("/orders", plain_order(60))
    expect mill.bo.client.delete("/weavers/{mill.bo.id}/days/2027-03-03").status() == 204
    expect mill.outline(mill.rebook(order, away))
      == "bo 50 m on 4-8 for 9, cat 10 m on 3-3 for 5, by 9"
  })
}

test "a closed account's job waits for fresh yarn, whenever it was wanted, and can be canceled" {
  with_long_mill(mill => {
    order = mill.sam.post("/orders", plain_order(60, `,"wanted_by":"2027-03-09"`))
    move_clock(day * 2)
    expect mill.boss.delete("/accounts/{mill.ann.id}").status() == 204
    rebooked = mill.rebook(order, `"yarn_ready":"2027-03-10"`)
    expect mill.outline(rebooked) == "bo 60 m on 13-18 for 19, by 19"
    expect rebooked.text_at("jobs.0.delivery") == "2027-03-12"
    expect mill.sheet(9).body == `{"deliver":[],"collect":[],"overdue":[]}`
    expect mill.sam.delete("/orders/{order.text_at("id")}").status() == 204
  })
}

test "a job can be rebooked again and again, each time under a new id" {
  with_ann_alone(mill => {
    var order = mill.sam.post("/orders", plain_order(20, `,"yarn_ready":"2027-03-09"`))
    var ids = Set.of([mill.ann.id])
    for (ready, date) in [(16, 19), (2, 12), (23, 26)] {
      order = mill.rebook(order, "\"yarn_ready\":\"{march(ready)}\"")
      expect order.text_at("finishing_date") == "{march(date)}"
      expect order.text_at("first_quoted") == "2027-03-12"
      ids.add(order.text_at("jobs.0.job"))
    }

    expect ids.size == 4
    for field in ["yarn_ready", "away_until"] {
      expect mill.rebook(order, "\"{field}\":\"9999-12-31\"").text_at("error") == "no_room"
    }
  })
}

test "being away leaves the days of a weaver's other jobs" {
  with_ann_alone(mill => {
    (order, other) =
      (mill.sam.post("/orders", plain_order(20)), mill.sam.post("/orders", plain_order(20)))
    expect mill.outline(mill.rebook(order, away)) == "ann 20 m on 22-23 for 26, by 26"
    expect mill.is_as_it_was(other)
    expect mill.sam.get("/weavers/{mill.ann.id}/days").json_at("offered")
      == json.encode([march(5), march(6)] + march(22).through(march(61)))
  })
}

test "a returned job that keeps nothing no longer sets a pace" {
  with_ann_alone(mill => {
    order = mill.sam.post("/orders", plain_order(20))
    move_clock(day * 7)
    expect mill.record_return(order, `{"days_worked":5}`).status() == 204
    expect mill.outline(mill.rebook(order, `"woven":[0]`)) == "ann 20 m on 10-11 for 12, by 12"
    expect mill.details_of(mill.ann).json_at("pace") == "10.00"
    expect mill.details_of(mill.ann).json_at("recent_work") == "20.00"
  })
}

test "a returned job isn't rebooked without `woven`" {
  with_ann_alone(mill => {
    order = mill.sam.post("/orders", plain_order(20))
    move_clock(day * 4)
    expect mill.record_return(order, `{"days_worked":2}`).status() == 204
    rows = stored_work()
    for fields in ["", away, `"woven":null`] {
      refusal = mill.rebook(order, fields)
      expect refusal.status() == 400 and refusal.text_at("error") == "bad_woven"
    }

    expect stored_work() == rows and mill.away_until(mill.ann) == ""
    expect mill.details_of(mill.ann).json_at("recent_work") == "20.00"
    expect mill.rebook(order, `"woven":[0]`).text_at("finishing_date") == "2027-03-12"
  })
}

test "a rebooking's refusals come in order" {
  with_ann_alone(mill => {
    order = mill.sam.post("/orders", plain_order(20))
    expect mill.boss.delete("/accounts/{mill.ann.id}").status() == 204
    expect mill.boss.post(rebook_path(order, mill.bo.id), `{"woven":[-1]}`).status() == 404
    expect mill.rebook(order, `"woven":[20]`).status() == 400
    expect mill.rebook(order, `"woven":[0.01]`).text_at("error") == "not_started"
    expect mill.rebook(order, `"woven":[0]`).text_at("error") == "no_suitable_loom"
  })
}

// ## Being away

test "an absence covers the days that another job gives up" {
  with_ann_alone(mill => {
    (first, second) =
      (mill.sam.post("/orders", plain_order(20)), mill.sam.post("/orders", plain_order(30)))
    expect mill.rebook(first, away).status() == 200 and mill.is_as_it_was(second)

    rebooked = mill.rebook(second, "")
    expect mill.outline(rebooked) == "ann 30 m on 24-26 for 30, by 30"
    expect rebooked.text_at("jobs.0.delivery") == "2027-03-23"
    expect mill.away_until(mill.ann) == "2027-03-21"
  })
}

test "an absence outlasts a canceled job, a day that's offered, new details and a restart" {
  with_ann_alone(mill => {
    (first, second) =
      (mill.sam.post("/orders", plain_order(20)), mill.sam.post("/orders", plain_order(30)))
    expect mill.rebook(first, away).status() == 200
    expect mill.sam.delete("/orders/{second.text_at("id")}").status() == 204
    expect offer(mill.ann, 10, 10).status() == 200
    edited = mill.boss.put("/weavers/{mill.ann.id}", "\{{details(mill.round, "double")}}")
    kill()
    start([])

    expect mill.quote_for(30) == "2027-03-30"
    expect mill.outline(mill.sam.post("/orders", plain_order(30)))
      == "ann 30 m on 24-26 for 30, by 30"
    expect mill.away_until(mill.ann) == "2027-03-21"
    expect edited.text_at("away_until") == "2027-03-21"

    expect mill.set_away(mill.ann, 0).status() == 200 and mill.away_until(mill.ann) == ""
    order = mill.sam.post("/orders", plain_order(40))
    expect order.json_at("jobs.0.days") == json.encode([5, 6, 7, 10].map(date => march(date)))
    expect order.text_at("finishing_date") == "2027-03-12"
  })
}

test "a rebooking with a past date ends an absence, but its withdrawn days stay withdrawn" {
  with_ann_alone(mill => {
    order = mill.rebook(mill.sam.post("/orders", plain_order(20)), away)
    expect offer(mill.ann, 10, 11).status() == 200
    again = mill.rebook(order, "")
    expect mill.outline(again) == "ann 20 m on 22-23 for 26, by 26"
    expect mill.outline(mill.rebook(again, `"away_until":"2027-02-28"`))
      == "ann 20 m on 10-11 for 12, by 12"
    expect mill.away_until(mill.ann) == ""
  })
}

test "an absence is recorded even if the work can't be moved" {
  with_mill(mill => {
    mill.close_bo()
    (order, until_28th) = (mill.sam.post("/orders", plain_order(60)), `"away_until":"2027-03-28"`)
    expect mill.rebook(order, until_28th).text_at("error") == "no_room"
    expect mill.away_until(mill.ann) == ""

    reply = mill.set_away(mill.ann, 28)
    expect reply.status() == 200 and reply.body == mill.details_of(mill.ann).body
    expect mill.is_as_it_was(order)
    expect mill.sam.get("/weavers/{mill.ann.id}/days").json_at("offered")
      == json.encode(march(3).through(march(8)) + march(29).through(march(31)))
    expect mill.outline(mill.sam.post("/orders", plain_order(20)))
      == "ann 20 m on 29-30 for 33, by 33"

    move_clock(day * 27)
    expect mill.away_until(mill.ann) == "2027-03-28"
    move_clock(day)
    expect mill.away_until(mill.ann) == ""
  })
}

test "only the manager records an absence, which needs a date and a weaver" {
  with_mill(mill => {
    (path, body) = ("/weavers/{mill.ann.id}/away", "\{{away}}")
    rows = scenarios.stored_rows("weavers") + stored_work()
    expect anonymous().put(path, body).status() == 401
    for client in [mill.ann.client, mill.bo.client, mill.sam] {
      expect client.put(path, body).status() == 403
    }

    for bad in [`{}`, `{"away_until":null}`, `{"away_until":"soon"}`] {
      expect mill.boss.put(path, bad).status() == 400
    }

    expect mill.boss.put("/weavers/nobody/away", body).status() == 404
    expect scenarios.stored_rows("weavers") + stored_work() == rows
  })
}

// ## Changing a round

test "a changed round keeps its id and weavers, and its new days count at once" {
  with_ann_alone(mill => {
    expect mill.quote_for(20) == "2027-03-05"
    changed = mill.change_round(["wednesday"])
    shown = json.object().put("id", mill.round).put("name", "West").put("weekdays", ["wednesday"])
    expect changed.status() == 200 and changed.body == shown.finish()
    expect mill.sam.get("/rounds").json_at("rounds") == "[{changed.body}]"
    expect mill.details_of(mill.ann).text_at("round") == mill.round

    expect mill.quote_for(20) == "2027-03-10"
    order = mill.sam.post("/orders", plain_order(20))
    expect mill.outline(order) == "ann 20 m on 4-5 for 10, by 10"
    expect order.text_at("jobs.0.delivery") == "2027-03-03"
    expect mill.sheet(3).text_at("deliver.0.order") == order.text_at("id")
    expect mill.sheet(-4).status() == 200
    for friday in [mill.sheet(5), mill.sheet(-2)] {
      expect friday.status() == 404 and friday.text_at("error") == "not_a_van_day"
    }
  })
}

test "an added day serves new orders, and moves no booked one" {
  with_ann_alone(mill => {
    order = mill.sam.post("/orders", plain_order(30))
    expect order.text_at("finishing_date") == "2027-03-09"
    rows = stored_work()
    expect mill.change_round(["tuesday", "friday", "saturday"]).status() == 200
    expect mill.is_as_it_was(order) and stored_work() == rows
    expect mill.sheet(6).body == `{"deliver":[],"collect":[],"overdue":[]}`
    expect mill.sheet(9).text_at("collect.0.order") == order.text_at("id")

    second = mill.sam.post("/orders", plain_order(70))
    expect mill.outline(second) == "ann 70 m on 6-12 for 13, by 13"
    expect second.text_at("jobs.0.delivery") == "2027-03-05"
  })
}

test "a returned job's days can be dropped, and it stays as it was" {
  with_ann_alone(mill => {
    order = mill.sam.post("/orders", plain_order(20))
    move_clock(day * 4)
    expect mill.record_return(order, `{"days_worked":2}`).status() == 204
    returned = mill.sam.get("/orders/{order.text_at("id")}")
    move_clock(day)
    expect mill.change_round(["monday"]).status() == 200
    expect mill.is_as_it_was(returned) and mill.details_of(mill.ann).json_at("pace") == "10.00"

    second = mill.sam.post("/orders", plain_order(20))
    expect second.text_at("jobs.0.delivery") == "2027-03-08"
    expect second.text_at("finishing_date") == "2027-03-15"
  })
}

test "changing a round leaves the others alone, and a rebooking goes by its new days" {
  with_long_mill(mill => {
    mill.move_to_new_round(mill.bo, ["thursday"])
    (order, rounds) = (mill.sam.post("/orders", plain_order(60)), mill.sam.get("/rounds"))
    expect mill.outline(order) == "ann 60 m on 3-8 for 9, by 9"
    east = mill.details_of(mill.bo).text_at("round")
    expect mill.boss.put("/rounds/{east}", round_body("East", ["wednesday"])).status() == 200
    expect mill.sam.get("/rounds").json_at("rounds.0") == rounds.json_at("rounds.0")
    expect mill.sheet(2).text_at("deliver.0.name") == "ann"

    rebooked = mill.rebook(order, away)
    expect mill.outline(rebooked) == "bo 60 m on 4-9 for 10, by 10"
    expect rebooked.text_at("jobs.0.delivery") == "2027-03-03"
  })
}

test "only the manager changes a round, which is checked as a new one is" {
  with_ann_alone(mill => {
    (path, body) = ("/rounds/{mill.round}", round_body("Ness", ["monday"]))
    rounds = mill.sam.get("/rounds")
    for client in [mill.sam, mill.ann.client] { expect client.put(path, body).status() == 403 }
    expect anonymous().put(path, body).status() == 401
    expect mill.boss.put("/rounds/nowhere", body).status() == 404
    for bad in [
      round_body(" ", ["monday"]),
      `{"weekdays":["monday"]}`,
      `{"name":"Ness"}`,
      round_body("Ness", []),
      round_body("Ness", ["someday"]),
    ] {
      expect mill.boss.put(path, bad).status() == 400
    }

    expect mill.sam.get("/rounds").body == rounds.body
  })
}

test "a round with work on it can be renamed, twice over, and that outlasts a crash" {
  with_ann_alone(mill => {
    order = mill.sam.post("/orders", plain_order(20))
    for _ in 0..2 {
      expect mill.change_round(["tuesday", "friday"], "Ness").status() == 200
    }

    kill()
    start([])
    expect mill.sam.get("/rounds").text_at("rounds.0.name") == "Ness" and mill.is_as_it_was(order)
  })
}

test "a busy round changes its days, and the van still makes the calls that are booked" {
  with_ann_alone(mill => {
    order = mill.sam.post("/orders", plain_order(20))
    expect mill.change_round(["wednesday"]).status() == 200 and mill.is_as_it_was(order)
    expect mill.sheet(2).text_at("deliver.0.order") == order.text_at("id")
    expect mill.sheet(5).text_at("collect.0.order") == order.text_at("id")
    expect mill.sheet(9).status() == 404 and mill.sheet(9).text_at("error") == "not_a_van_day"

    second = mill.sam.post("/orders", plain_order(20))
    expect mill.outline(second) == "ann 20 m on 5-6 for 10, by 10"
    expect second.text_at("jobs.0.delivery") == "2027-03-03"
  })
}

test "a rebooking goes by a busy round's new days, and can leave a last call unneeded" {
  with_ann_alone(mill => {
    order = mill.sam.post("/orders", plain_order(90))
    expect order.text_at("finishing_date") == "2027-03-12"
    expect mill.change_round(["wednesday"]).status() == 200 and mill.sheet(12).status() == 200

    move_clock(day * 3)
    rebooked = mill.rebook(order, `"woven":[20]`)
    expect mill.outline(rebooked) == "ann 20 m on 3-4 for 10, ann 70 m on 11-17 for 24, by 24"
    expect rebooked.text_at("jobs.1.delivery") == "2027-03-10"
    expect mill.sheet(12).status() == 404
  })
}

test "a dropped date keeps its usual sheet for as long as a job that's on it is open" {
  (is_closed, today) = (each(false, true), each(1..=6))
  with_ann_alone(mill => {
    (order, later) =
      (mill.sam.post("/orders", plain_order(20)), mill.sam.post("/orders", plain_order(30)))
    if is_closed {
      expect mill.boss.delete("/accounts/{mill.ann.id}").status() == 204
    }

    move_clock(day * (today - 1))
    sheets = [2, 5, 9].map(date => mill.sheet(date).body)
    expect mill.change_round(["monday"]).status() == 200 and mill.is_as_it_was(order)
    expect [2, 5, 9].map(date => mill.sheet(date).body) == sheets

    move_clock(day * (6 - today))
    for date in [8, 9] {
      expect mill.sheet(date).text_at("overdue.0.order") == order.text_at("id")
    }

    expect mill.record_return(order, `{"days_worked":2}`).status() == 204
    expect mill.sheet(5).text_at("error") == "not_a_van_day"
    expect mill.sheet(2).text_at("deliver.0.order") == later.text_at("id")
  })
}

test "a rebooked order's date keeps a van to its overdue cloth" {
  with_long_mill(mill => {
    mill.move_to_new_round(mill.bo, ["thursday", "saturday"])
    expect mill.change_round(["tuesday"]).status() == 200
    order = mill.sam.post("/orders", plain_order(20))
    move_clock(day * 9)
    rebooked = mill.rebook(order, `"woven":[10]`)
    expect mill.outline(rebooked) == "ann 10 m on 3-4 for 9, bo 10 m on 12-12 for 13, by 16"

    mill.expect_vans_are_needed(["wednesday"])
    expect mill.change_round(["monday"]).status() == 200 and mill.is_as_it_was(rebooked)
    expect mill.sheet(15).text_at("overdue.0.order") == order.text_at("id")
  })
}

// ## Faults, strangers and generated requests

test "a job that two calls rebook at once is only booked again once" {
  with_long_mill(mill => {
    order = mill.sam.post("/orders", plain_order(60))
    replies = simulate(only: [], () => tasks.map_index(2, _ => mill.rebook(order, away)))
    expect replies.map(reply => reply.status()).sorted() == [200, 404]
    expect mill.outline(mill.sam.get("/orders/{order.text_at("id")}"))
      == "bo 60 m on 3-8 for 9, by 9"
  })
}

test "a rebooking and an order at once don't share the same days" {
  with_long_mill(mill => {
    order = mill.sam.post("/orders", plain_order(60))
    replies = simulate(only: [], () => tasks.map_index(2, at => {
      if at == 0 {
        mill.rebook(order, `"away_until":"2027-04-30"`)
      } else {
        mill.sam.post("/orders", plain_order(60))
      }
    }))

    expect replies.map(reply => mill.outline(reply)).sorted()
      == ["bo 60 m on 3-8 for 9, by 9", "bo 60 m on 9-14 for 16, by 16"]
  })
}

test "an absence and an order at once leave the job booked first, or after the absence" {
  with_ann_alone(mill => {
    replies = simulate(only: [], () => tasks.map_index(2, at => {
      if at == 0 { mill.sam.post("/orders", plain_order(10)) } else { mill.set_away(mill.ann, 21) }
    }))

    outcome = (replies[0].text_at("jobs.0.days.0"), replies[1].json_at("recent_work"))
    expect outcome == ("2027-03-03", "10.00") or outcome == ("2027-03-22", "0.00")
  })
}

test "whatever fails, a rebooking is done whole, and a retry doesn't do it twice" {
  set_time_limit(5m)
  with_long_mill(mill => {
    order = mill.sam.post("/orders", plain_order(100))
    move_clock(day * 4)
    keyed = Mill { ..mill, boss: mill.boss.with_header("idempotency-key", "key") }
    reply = simulate(() => keyed.rebook(order, `"woven":[25],` + away))

    rebooked = "ann 25 m on 3-5 for 9, bo 75 m on 10-17 for 19, by 19"
    stored = mill.sam.get("/orders/{order.text_at("id")}")
    expect mill.outline(stored) == rebooked
      or (stored.body == order.body and reply.end is not :status(200))
    expect mill.outline(keyed.rebook(order, `"woven":[25],` + away)) == rebooked
  })
}

test "days that are dropped as an order comes in are either called on for it, or not used" {
  with_ann_alone(mill => {
    replies = simulate(only: [], () => tasks.map_index(2, at => {
      if at == 0 {
        mill.sam.post("/orders", plain_order(20))
      } else {
        mill.change_round(["wednesday"])
      }
    }))

    outcome = (replies[0].text_at("jobs.0.delivery"), replies[1].status())
    expect outcome == ("2027-03-02", 200) or outcome == ("2027-03-03", 200)
    sheet = mill.sam.get("/rounds/{mill.round}/sheets/{outcome.0}")
    expect sheet.text_at("deliver.0.order") == replies[0].text_at("id")
  })
}

// The next two tests keep weavers apart. Each has a job that's been returned and rebooked, and one
// that hasn't.
fn set_up_weaver(name: Str) -> Customer {
  boss = log_in("boss")
  (round, sam) = (add_round(boss), add_sales_staff(boss, "sales-{name}"))
  forgetful = boss.post("/sales-staff", credentials("temp-{name}")).text_at("id")
  _ = boss.put("/accounts/{forgetful}/password", `{"password":"another password"}`)
  (weaver, spare) = (add_weaver(boss, name, round), log_in(name))
  today = time.days_between(march(0), time.date(Clock.now()))
  _ = offer(weaver, today, today + 20)
  _ = weaver.client.delete("/weavers/{weaver.id}/days/{march(today + 20)}")

  // This job starts late, so that its weaver isn't overdue when the test sends orders of its own.
  dates = ",\"yarn_ready\":\"{march(today + 11)}\",\"wanted_by\":\"{march(today + 20)}\""
  suit = twill(`[{"metres":12,"matching_set":"suit"},{"metres":8}]`, dates)
  for path in ["/quotes", "/orders"] { _ = sam.post(path, suit) }
  order = sam.post("/orders", plain_order(10))
  _ = sam.get("/rounds/{round}/sheets/{order.text_at("jobs.0.delivery")}")
  wait(day * 5)
  _ = sam.put(return_path(order), `{"days_worked":1}`)
  rest = json.object()
    .put("woven", [5])
    .put("away_until", march(today + 6))
    .put("yarn_ready", march(today + 11))
  expect boss.post(rebook_path(order, order.text_at("jobs.0.job")), rest.finish()).status() == 200
  absence = json.object().put("away_until", march(today + 7)).finish()
  expect boss.put("/weavers/{weaver.id}/away", absence).status() == 200
  changed = round_body("West", ["tuesday", "friday", "saturday"])
  expect boss.put("/rounds/{round}", changed).status() == 200
  Customer {
    people: [weaver.client],
    staff: [boss, sam],
    staff_only: [
      "/orders/*",
      "/quotes",
      "/accounts/*",
      "/sales-staff",
      "POST /rounds",
      "/rounds/:id/*",
      "PUT /rounds/:id",
      "/weavers",
      "PUT /weavers/:id",
      "PUT /weavers/:id/away",
    ],
    leavers: [(spare, spare.new_request("POST", "/logout", ""))],
  }
}

test "no route shows or changes another weaver's rows" {
  set_time_limit(10m)
  access_test.run(with_server, set_up_weaver, [:shared_reply("GET /rounds")])
}

test "no sequence of requests breaks a rule or gets a 500" (seed: request_search.Seed) {
  set_time_limit(5m)
  request_search.run(with_server, seed, set_up_weaver)
}

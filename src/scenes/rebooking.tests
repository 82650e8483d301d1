// Rebooking a job.
import json
import tasks
import server/scenarios { day, kill, move_clock, start }
import ../samples { march }
import ./mill {
  Mill, add_weaver, away, offer, plain_order, rebook_path, stored_work, twill, with_ann_alone,
  with_long_mill,
}

with scenarios

test "a job that hasn't started is removed, and goes to someone else" {
  with_long_mill(mill => {
    order = mill.sam.post("/orders", plain_order(60))
    expect mill.outline(order) == "ann 60 m on 3-8 for 9, by 9"
    for client in [mill.sam, mill.ann.client] {
      expect client.post(rebook_path(order, mill.ann.id), "\{{away}}").status() == 403
    }

    rebooked = mill.rebook(order, away)
    expect rebooked.status() == 200 and mill.outline(rebooked) == "bo 60 m on 3-8 for 9, by 9"
    expect rebooked.text_at("jobs.0.delivery") == "2027-03-02"
    expect not [mill.ann.id, mill.bo.id].has(rebooked.text_at("jobs.0.job"))

    kill()
    start([])
    expect mill.sam.get("/orders/{order.text_at("id")}").body == rebooked.body
    expect mill.sam.get("/weavers/{mill.ann.id}/jobs").int_at("jobs.size") == 0
    expect mill.details_of(mill.ann).json_at("recent_work") == "0.00"
    expect mill.sam.get("/weavers/{mill.ann.id}/days").text_at("offered.0") == "2027-03-22"
    expect mill.rebook(order, away).status() == 404
  })
}

test "an open job shrinks to what's woven, and goes on the next van" {
  with_long_mill(mill => {
    order = mill.sam.post("/orders", plain_order(100))
    move_clock(day)
    early = mill.rebook(order, `"woven":[25]`)
    expect early.status() == 409 and early.text_at("error") == "not_started"

    move_clock(day * 3)
    for woven in ["[100]", "[100.01]", "[25,0]", "[]", "[-0.01]"] {
      expect mill.rebook(order, "\"woven\":{woven}").status() == 400
    }

    rebooked = mill.rebook(order, `"woven":[25],` + away)
    expect mill.outline(rebooked) == "ann 25 m on 3-5 for 9, bo 75 m on 10-17 for 19, by 19"
    expect rebooked.text_at("first_quoted") == "2027-03-16"
    listed = mill.sam.get("/orders")
    expect listed.text_at("orders.0.first_quoted") == "2027-03-16"
    expect listed.text_at("orders.0.finishing_date") == "2027-03-19"

    sheet = mill.sheet(9)
    expect sheet.text_at("deliver.0.name") == "bo" and sheet.json_at("deliver.0.metres") == "75.00"
    expect sheet.text_at("deliver.0.job") == rebooked.text_at("jobs.1.job")
    expect sheet.text_at("collect.0.name") == "ann" and sheet.json_at("collect.0.metres") == "25.00"
    days = mill.sam.get("/weavers/{mill.ann.id}/days")
    expect days.text_at("offered.0") == "2027-03-05" and days.text_at("offered.1") == "2027-03-22"
  })
}

test "rebooking leaves no scrap with either weaver" {
  (woven, outline) = each(
    ("58", "ann 55 m on 3-8 for 9, bo 5 m on 10-10 for 12, by 12"),
    ("4.99", "bo 60 m on 10-15 for 16, by 16"),
  )
  with_long_mill(mill => {
    order = mill.sam.post("/orders", plain_order(60))
    move_clock(day * 7)
    expect mill.outline(mill.rebook(order, "\"woven\":[{woven}],{away}")) == outline
  })
}

test "a matching set that's unfinished is all woven again" {
  (woven, outline) = each(
    ("12,5,10", "ann 10 m on 3-5 for 9, bo 12+8+20 m on 10-13 for 16, by 16"),
    ("12,8,10", "ann 12+8+10 m on 3-5 for 9, bo 20 m on 10-11 for 12, by 12"),
  )
  with_long_mill(mill => {
    lengths =
      `[{"metres":12,"matching_set":"suit"},{"metres":8,"matching_set":"suit"},{"metres":30}]`
    order = mill.sam.post("/orders", twill(lengths))
    move_clock(day * 4)
    expect mill.outline(mill.rebook(order, "\"woven\":[{woven}],{away}")) == outline
  })
}

test "a short return is made up by a second job, which has its own pieces and return" {
  with_ann_alone(mill => {
    order = mill.sam.post("/orders", plain_order(60))
    move_clock(day * 8)
    expect mill.record_return(order, `{"days_worked":6}`).status() == 204
    rebooked = mill.rebook(order, `"woven":[48]`)
    expect mill.outline(rebooked) == "ann 48 m on 3-8 for 9, ann 12 m on 13-14 for 16, by 16"
    expect rebooked.text_at("jobs.0.returned.date") == "2027-03-09"
    expect mill.details_of(mill.ann).json_at("pace") == "8.00"

    (second, work) =
      (rebooked.text_at("jobs.1.job"), mill.ann.client.get("/weavers/{mill.ann.id}/jobs"))
    expect second != mill.ann.id
      and work.int_at("jobs.size") == 1
      and work.text_at("jobs.0.job") == second
    expect work.json_at("jobs.0.pieces") == `[{"metres":12.00}]`

    move_clock(day * 7)
    path = "/orders/{order.text_at("id")}/jobs/{second}/return"
    expect mill.sam.put(path, `{"days_worked":2}`).status() == 204
    expect mill.details_of(mill.ann).json_at("pace") == "7.50"
    expect mill.boss.delete(path).status() == 204
    expect mill.details_of(mill.ann).json_at("pace") == "8.00"
  })
}

test "the new date waits for a van to the cloth that's overdue" {
  with_long_mill(mill => {
    mill.move_to_new_round(mill.ann, ["tuesday"])
    mill.move_to_new_round(mill.bo, [
      "monday", "tuesday", "wednesday", "thursday", "friday", "saturday", "sunday",
    ])
    order = mill.sam.post("/orders", plain_order(20))
    move_clock(day * 9)
    expect mill.outline(mill.rebook(order, `"woven":[10]`))
      == "ann 10 m on 3-4 for 9, bo 10 m on 12-12 for 13, by 16"
    expect mill.details_of(mill.ann).json_at("overdue") == "true"
  })
}

test "an overdue weaver isn't given their own job again, and a refusal changes nothing" {
  (is_closed, code) = each((false, "no_room"), (true, "no_suitable_loom"))
  with_ann_alone(mill => {
    mill.move_to_new_round(mill.ann, ["tuesday"])
    order = mill.sam.post("/orders", plain_order(20))
    move_clock(day * 9)
    if is_closed {
      expect mill.boss.delete("/accounts/{mill.ann.id}").status() == 204
    }

    rows = stored_work()
    refusal = mill.rebook(order, away)
    expect refusal.status() == 409 and refusal.text_at("error") == code
    expect stored_work() == rows and mill.is_as_it_was(order)
  })
}

test "fairness doesn't take the rest past the order's date" {
  with_long_mill(mill => {
    expect offer(add_weaver(mill.boss, "cat", mill.round), 2, 61).status() == 200
    order = mill.sam.post("/orders", plain_order(60))
    expect mill.bo.client.delete("/weavers/{mill.bo.id}/days/2027-03-03").status() == 204
    expect mill.outline(mill.rebook(order, away))
      == "bo 50 m on 4-8 for 9, cat 10 m on 3-3 for 5, by 9"
  })
}

test "a closed account's job waits for fresh yarn, whenever it was wanted, and can be canceled" {
  with_long_mill(mill => {
    order = mill.sam.post("/orders", plain_order(60, `,"wanted_by":"2027-03-09"`))
    move_clock(day * 2)
    expect mill.boss.delete("/accounts/{mill.ann.id}").status() == 204
    rebooked = mill.rebook(order, `"yarn_ready":"2027-03-10"`)
    expect mill.outline(rebooked) == "bo 60 m on 13-18 for 19, by 19"
    expect rebooked.text_at("jobs.0.delivery") == "2027-03-12"
    expect mill.sheet(9).body == `{"deliver":[],"collect":[],"overdue":[]}`
    expect mill.sam.delete("/orders/{order.text_at("id")}").status() == 204
  })
}

test "a job can be rebooked again and again, each time under a new id" {
  with_ann_alone(mill => {
    var order = mill.sam.post("/orders", plain_order(20, `,"yarn_ready":"2027-03-09"`))
    var ids = Set.of([mill.ann.id])
    for (ready, date) in [(16, 19), (2, 12), (23, 26)] {
      order = mill.rebook(order, "\"yarn_ready\":\"{march(ready)}\"")
      expect order.text_at("finishing_date") == "{march(date)}"
      expect order.text_at("first_quoted") == "2027-03-12"
      ids.add(order.text_at("jobs.0.job"))
    }

    expect ids.size == 4
    for field in ["yarn_ready", "away_until"] {
      expect mill.rebook(order, "\"{field}\":\"9999-12-31\"").text_at("error") == "no_room"
    }
  })
}

test "rebooking an open job again without `woven` gives up what was kept the first time" {
  with_ann_alone(mill => {
    order = mill.sam.post("/orders", plain_order(60))
    move_clock(day * 4)
    once = mill.rebook(order, `"woven":[20]`)
    expect mill.outline(once) == "ann 20 m on 3-5 for 9, ann 40 m on 10-13 for 16, by 16"

    twice = mill.rebook(once, "")
    expect mill.outline(twice) == "ann 40 m on 10-13 for 16, ann 20 m on 14-15 for 16, by 16"
    expect twice.json_at("jobs.0") == once.json_at("jobs.1")
    expect twice.text_at("jobs.1.job") != once.text_at("jobs.0.job")
    expect twice.text_at("jobs.1.delivery") == "2027-03-12"
    expect twice.text_at("first_quoted") == "2027-03-09"
  })
}

test "being away leaves the days of a weaver's other jobs" {
  with_ann_alone(mill => {
    (order, other) =
      (mill.sam.post("/orders", plain_order(20)), mill.sam.post("/orders", plain_order(20)))
    expect mill.outline(mill.rebook(order, away)) == "ann 20 m on 22-23 for 26, by 26"
    expect mill.is_as_it_was(other)
    expect mill.sam.get("/weavers/{mill.ann.id}/days").json_at("offered")
      == json.encode([march(5), march(6)] + march(22).through(march(61)))
  })
}

test "a returned job that keeps nothing no longer sets a pace" {
  with_ann_alone(mill => {
    order = mill.sam.post("/orders", plain_order(20))
    move_clock(day * 7)
    expect mill.record_return(order, `{"days_worked":5}`).status() == 204
    expect mill.outline(mill.rebook(order, `"woven":[0]`)) == "ann 20 m on 10-11 for 12, by 12"
    expect mill.details_of(mill.ann).json_at("pace") == "10.00"
    expect mill.details_of(mill.ann).json_at("recent_work") == "20.00"
  })
}

test "a returned job isn't rebooked without `woven`" {
  with_ann_alone(mill => {
    order = mill.sam.post("/orders", plain_order(20))
    move_clock(day * 4)
    expect mill.record_return(order, `{"days_worked":2}`).status() == 204
    rows = stored_work()
    for fields in ["", away, `"woven":null`] {
      refusal = mill.rebook(order, fields)
      expect refusal.status() == 400 and refusal.text_at("error") == "bad_woven"
    }

    expect stored_work() == rows and mill.away_until(mill.ann) == ""
    expect mill.details_of(mill.ann).json_at("recent_work") == "20.00"
    expect mill.rebook(order, `"woven":[0]`).text_at("finishing_date") == "2027-03-12"
  })
}

test "a rebooking's refusals come in order" {
  with_ann_alone(mill => {
    order = mill.sam.post("/orders", plain_order(20))
    expect mill.boss.delete("/accounts/{mill.ann.id}").status() == 204
    expect mill.boss.post(rebook_path(order, mill.bo.id), `{"woven":[-1]}`).status() == 404
    expect mill.rebook(order, `"woven":[20]`).status() == 400
    expect mill.rebook(order, `"woven":[0.01]`).text_at("error") == "not_started"
    expect mill.rebook(order, `"woven":[0]`).text_at("error") == "no_suitable_loom"
  })
}

// ## Races and faults

test "a job that two calls rebook at once is only booked again once" {
  with_long_mill(mill => {
    order = mill.sam.post("/orders", plain_order(60))
    replies = simulate(only: [], () => tasks.map_index(2, _ => mill.rebook(order, away)))
    expect replies.map(reply => reply.status()).sorted() == [200, 404]
    expect mill.outline(mill.sam.get("/orders/{order.text_at("id")}"))
      == "bo 60 m on 3-8 for 9, by 9"
  })
}

test "a rebooking and an order at once don't share the same days" {
  with_long_mill(mill => {
    order = mill.sam.post("/orders", plain_order(60))
    replies = simulate(only: [], () => tasks.map_index(2, at => {
      if at == 0 {
        mill.rebook(order, `"away_until":"2027-04-30"`)
      } else {
        mill.sam.post("/orders", plain_order(60))
      }
    }))

    expect replies.map(reply => mill.outline(reply)).sorted()
      == ["bo 60 m on 3-8 for 9, by 9", "bo 60 m on 9-14 for 16, by 16"]
  })
}

test "whatever fails, a rebooking is done whole, and a retry doesn't do it twice" {
  set_time_limit(5m)
  with_long_mill(mill => {
    order = mill.sam.post("/orders", plain_order(100))
    move_clock(day * 4)
    keyed = Mill { ..mill, boss: mill.boss.with_header("idempotency-key", "key") }
    reply = simulate(() => keyed.rebook(order, `"woven":[25],` + away))

    rebooked = "ann 25 m on 3-5 for 9, bo 75 m on 10-17 for 19, by 19"
    stored = mill.sam.get("/orders/{order.text_at("id")}")
    expect mill.outline(stored) == rebooked
      or (stored.body == order.body and reply.end is not :status(200))
    expect mill.outline(keyed.rebook(order, `"woven":[25],` + away)) == rebooked
  })
}

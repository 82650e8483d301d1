// Adding and changing the van's rounds.
import json
import tasks
import server/scenarios { anonymous, day, kill, move_clock, start }
import ./mill {
  add_round, away, log_in, plain_order, round_body, stored_work, with_ann_alone, with_long_mill,
  with_server,
}

with scenarios

test "a round is checked, and outlasts a crash" {
  with_server(() => {
    boss = log_in("boss")
    id = add_round(boss)
    expect boss.post("/rounds", `{"name":"Ness","weekdays":[]}`).status() == 400
    expect boss.post("/rounds", `{"name":"Ness","weekdays":["someday"]}`).status() == 400

    kill()
    start([])
    rounds = boss.get("/rounds")
    expect rounds.int_at("rounds.size") == 1 and rounds.text_at("rounds.0.id") == id
    expect rounds.json_at("rounds.0.weekdays") == `["tuesday","friday"]`
    expect anonymous().get("/rounds").status() == 401
  })
}

test "a changed round keeps its id and weavers, and its new days count at once" {
  with_ann_alone(mill => {
    expect mill.quote_for(20) == "2027-03-05"
    changed = mill.change_round(["wednesday"])
    shown = json.object().put("id", mill.round).put("name", "West").put("weekdays", ["wednesday"])
    expect changed.status() == 200 and changed.body == shown.finish()
    expect mill.sam.get("/rounds").json_at("rounds") == "[{changed.body}]"
    expect mill.details_of(mill.ann).text_at("round") == mill.round

    expect mill.quote_for(20) == "2027-03-10"
    order = mill.sam.post("/orders", plain_order(20))
    expect mill.outline(order) == "ann 20 m on 4-5 for 10, by 10"
    expect order.text_at("jobs.0.delivery") == "2027-03-03"
    expect mill.sheet(3).text_at("deliver.0.order") == order.text_at("id")
    expect mill.sheet(-4).status() == 200
    for friday in [mill.sheet(5), mill.sheet(-2)] {
      expect friday.status() == 404 and friday.text_at("error") == "not_a_van_day"
    }
  })
}

test "an added day serves new orders, and moves no booked one" {
  with_ann_alone(mill => {
    order = mill.sam.post("/orders", plain_order(30))
    expect order.text_at("finishing_date") == "2027-03-09"
    rows = stored_work()
    expect mill.change_round(["tuesday", "friday", "saturday"]).status() == 200
    expect mill.is_as_it_was(order) and stored_work() == rows
    expect mill.sheet(6).body == `{"deliver":[],"collect":[],"overdue":[]}`
    expect mill.sheet(9).text_at("collect.0.order") == order.text_at("id")

    second = mill.sam.post("/orders", plain_order(70))
    expect mill.outline(second) == "ann 70 m on 6-12 for 13, by 13"
    expect second.text_at("jobs.0.delivery") == "2027-03-05"
  })
}

test "a returned job's days can be dropped, and it stays as it was" {
  with_ann_alone(mill => {
    order = mill.sam.post("/orders", plain_order(20))
    move_clock(day * 4)
    expect mill.record_return(order, `{"days_worked":2}`).status() == 204
    returned = mill.sam.get("/orders/{order.text_at("id")}")
    move_clock(day)
    expect mill.change_round(["monday"]).status() == 200
    expect mill.is_as_it_was(returned) and mill.details_of(mill.ann).json_at("pace") == "10.00"

    second = mill.sam.post("/orders", plain_order(20))
    expect second.text_at("jobs.0.delivery") == "2027-03-08"
    expect second.text_at("finishing_date") == "2027-03-15"
  })
}

test "changing a round leaves the others alone, and a rebooking goes by its new days" {
  with_long_mill(mill => {
    mill.move_to_new_round(mill.bo, ["thursday"])
    (order, rounds) = (mill.sam.post("/orders", plain_order(60)), mill.sam.get("/rounds"))
    expect mill.outline(order) == "ann 60 m on 3-8 for 9, by 9"
    east = mill.details_of(mill.bo).text_at("round")
    expect mill.boss.put("/rounds/{east}", round_body("East", ["wednesday"])).status() == 200
    expect mill.sam.get("/rounds").json_at("rounds.0") == rounds.json_at("rounds.0")
    expect mill.sheet(2).text_at("deliver.0.name") == "ann"

    rebooked = mill.rebook(order, away)
    expect mill.outline(rebooked) == "bo 60 m on 4-9 for 10, by 10"
    expect rebooked.text_at("jobs.0.delivery") == "2027-03-03"
  })
}

test "only the manager changes a round, which is checked as a new one is" {
  with_ann_alone(mill => {
    (path, body) = ("/rounds/{mill.round}", round_body("Ness", ["monday"]))
    rounds = mill.sam.get("/rounds")
    for client in [mill.sam, mill.ann.client] { expect client.put(path, body).status() == 403 }
    expect anonymous().put(path, body).status() == 401
    expect mill.boss.put("/rounds/nowhere", body).status() == 404
    for bad in [
      round_body(" ", ["monday"]),
      `{"weekdays":["monday"]}`,
      `{"name":"Ness"}`,
      round_body("Ness", []),
      round_body("Ness", ["someday"]),
    ] {
      expect mill.boss.put(path, bad).status() == 400
    }

    expect mill.sam.get("/rounds").body == rounds.body
  })
}

test "a round with work on it can be renamed, twice over, and that outlasts a crash" {
  with_ann_alone(mill => {
    order = mill.sam.post("/orders", plain_order(20))
    for _ in 0..2 {
      expect mill.change_round(["tuesday", "friday"], "Ness").status() == 200
    }

    kill()
    start([])
    expect mill.sam.get("/rounds").text_at("rounds.0.name") == "Ness" and mill.is_as_it_was(order)
  })
}

test "a busy round changes its days, and the van still makes the calls that are booked" {
  with_ann_alone(mill => {
    order = mill.sam.post("/orders", plain_order(20))
    expect mill.change_round(["wednesday"]).status() == 200 and mill.is_as_it_was(order)
    expect mill.sheet(2).text_at("deliver.0.order") == order.text_at("id")
    expect mill.sheet(5).text_at("collect.0.order") == order.text_at("id")
    expect mill.sheet(9).status() == 404 and mill.sheet(9).text_at("error") == "not_a_van_day"

    second = mill.sam.post("/orders", plain_order(20))
    expect mill.outline(second) == "ann 20 m on 5-6 for 10, by 10"
    expect second.text_at("jobs.0.delivery") == "2027-03-03"
  })
}

test "a rebooking goes by a busy round's new days, and can leave a last call unneeded" {
  with_ann_alone(mill => {
    order = mill.sam.post("/orders", plain_order(90))
    expect order.text_at("finishing_date") == "2027-03-12"
    expect mill.change_round(["wednesday"]).status() == 200 and mill.sheet(12).status() == 200

    move_clock(day * 3)
    rebooked = mill.rebook(order, `"woven":[20]`)
    expect mill.outline(rebooked) == "ann 20 m on 3-4 for 10, ann 70 m on 11-17 for 24, by 24"
    expect rebooked.text_at("jobs.1.delivery") == "2027-03-10"
    expect mill.sheet(12).status() == 404
  })
}

test "a dropped date keeps its usual sheet for as long as a job that's on it is open" {
  (is_closed, today) = (each(false, true), each(1..=6))
  with_ann_alone(mill => {
    (order, later) =
      (mill.sam.post("/orders", plain_order(20)), mill.sam.post("/orders", plain_order(30)))
    if is_closed {
      expect mill.boss.delete("/accounts/{mill.ann.id}").status() == 204
    }

    move_clock(day * (today - 1))
    sheets = [2, 5, 9].map(date => mill.sheet(date).body)
    expect mill.change_round(["monday"]).status() == 200 and mill.is_as_it_was(order)
    expect [2, 5, 9].map(date => mill.sheet(date).body) == sheets

    move_clock(day * (6 - today))
    for date in [8, 9] {
      expect mill.sheet(date).text_at("overdue.0.order") == order.text_at("id")
    }

    expect mill.record_return(order, `{"days_worked":2}`).status() == 204
    expect mill.sheet(5).text_at("error") == "not_a_van_day"
    expect mill.sheet(2).text_at("deliver.0.order") == later.text_at("id")
  })
}

test "a rebooked order's date keeps a van to its overdue cloth" {
  with_long_mill(mill => {
    mill.move_to_new_round(mill.bo, ["thursday", "saturday"])
    expect mill.change_round(["tuesday"]).status() == 200
    order = mill.sam.post("/orders", plain_order(20))
    move_clock(day * 9)
    rebooked = mill.rebook(order, `"woven":[10]`)
    expect mill.outline(rebooked) == "ann 10 m on 3-4 for 9, bo 10 m on 12-12 for 13, by 16"

    mill.expect_vans_are_needed(["wednesday"])
    expect mill.change_round(["monday"]).status() == 200 and mill.is_as_it_was(rebooked)
    expect mill.sheet(15).text_at("overdue.0.order") == order.text_at("id")
  })
}

// ## Races

test "days that are dropped as an order comes in are either called on for it, or not used" {
  with_ann_alone(mill => {
    replies = simulate(only: [], () => tasks.map_index(2, at => {
      if at == 0 {
        mill.sam.post("/orders", plain_order(20))
      } else {
        mill.change_round(["wednesday"])
      }
    }))

    outcome = (replies[0].text_at("jobs.0.delivery"), replies[1].status())
    expect outcome == ("2027-03-02", 200) or outcome == ("2027-03-03", 200)
    sheet = mill.sam.get("/rounds/{mill.round}/sheets/{outcome.0}")
    expect sheet.text_at("deliver.0.order") == replies[0].text_at("id")
  })
}

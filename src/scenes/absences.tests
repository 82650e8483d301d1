// Recording that a weaver is away.
import json
import tasks
import server/scenarios { anonymous, day, kill, move_clock, start }
import ../samples { march }
import ./mill { away, details, offer, plain_order, stored_work, with_ann_alone, with_mill }

with scenarios

test "an absence covers the days that another job gives up" {
  with_ann_alone(mill => {
    (first, second) =
      (mill.sam.post("/orders", plain_order(20)), mill.sam.post("/orders", plain_order(30)))
    expect mill.rebook(first, away).status() == 200 and mill.is_as_it_was(second)

    rebooked = mill.rebook(second, "")
    expect mill.outline(rebooked) == "ann 30 m on 24-26 for 30, by 30"
    expect rebooked.text_at("jobs.0.delivery") == "2027-03-23"
    expect mill.away_until(mill.ann) == "2027-03-21"
  })
}

test "an absence outlasts a canceled job, a day that's offered, new details and a restart" {
  with_ann_alone(mill => {
    (first, second) =
      (mill.sam.post("/orders", plain_order(20)), mill.sam.post("/orders", plain_order(30)))
    expect mill.rebook(first, away).status() == 200
    expect mill.sam.delete("/orders/{second.text_at("id")}").status() == 204
    expect offer(mill.ann, 10, 10).status() == 200
    edited = mill.boss.put("/weavers/{mill.ann.id}", "\{{details(mill.round, "double")}}")
    kill()
    start([])

    expect mill.quote_for(30) == "2027-03-30"
    expect mill.outline(mill.sam.post("/orders", plain_order(30)))
      == "ann 30 m on 24-26 for 30, by 30"
    expect mill.away_until(mill.ann) == "2027-03-21"
    expect edited.text_at("away_until") == "2027-03-21"

    expect mill.set_away(mill.ann, 0).status() == 200 and mill.away_until(mill.ann) == ""
    order = mill.sam.post("/orders", plain_order(40))
    expect order.json_at("jobs.0.days") == json.encode([5, 6, 7, 10].map(date => march(date)))
    expect order.text_at("finishing_date") == "2027-03-12"
  })
}

test "a rebooking with a past date ends an absence, but its withdrawn days stay withdrawn" {
  with_ann_alone(mill => {
    order = mill.rebook(mill.sam.post("/orders", plain_order(20)), away)
    expect offer(mill.ann, 10, 11).status() == 200
    again = mill.rebook(order, "")
    expect mill.outline(again) == "ann 20 m on 22-23 for 26, by 26"
    expect mill.outline(mill.rebook(again, `"away_until":"2027-02-28"`))
      == "ann 20 m on 10-11 for 12, by 12"
    expect mill.away_until(mill.ann) == ""
  })
}

test "an absence is recorded even if the work can't be moved" {
  with_mill(mill => {
    mill.close_bo()
    (order, until_28th) = (mill.sam.post("/orders", plain_order(60)), `"away_until":"2027-03-28"`)
    expect mill.rebook(order, until_28th).text_at("error") == "no_room"
    expect mill.away_until(mill.ann) == ""

    reply = mill.set_away(mill.ann, 28)
    expect reply.status() == 200 and reply.body == mill.details_of(mill.ann).body
    expect mill.is_as_it_was(order)
    expect mill.sam.get("/weavers/{mill.ann.id}/days").json_at("offered")
      == json.encode(march(3).through(march(8)) + march(29).through(march(31)))
    expect mill.outline(mill.sam.post("/orders", plain_order(20)))
      == "ann 20 m on 29-30 for 33, by 33"

    move_clock(day * 27)
    expect mill.away_until(mill.ann) == "2027-03-28"
    move_clock(day)
    expect mill.away_until(mill.ann) == ""
  })
}

test "only the manager records an absence, which needs a date and a weaver" {
  with_mill(mill => {
    (path, body) = ("/weavers/{mill.ann.id}/away", "\{{away}}")
    rows = scenarios.stored_rows("weavers") + stored_work()
    expect anonymous().put(path, body).status() == 401
    for client in [mill.ann.client, mill.bo.client, mill.sam] {
      expect client.put(path, body).status() == 403
    }

    for bad in [`{}`, `{"away_until":null}`, `{"away_until":"soon"}`] {
      expect mill.boss.put(path, bad).status() == 400
    }

    expect mill.boss.put("/weavers/nobody/away", body).status() == 404
    expect scenarios.stored_rows("weavers") + stored_work() == rows
  })
}

test "the van may bring yarn during an absence, for a job that starts after it" {
  with_ann_alone(mill => {
    expect mill.set_away(mill.ann, 10).status() == 200
    order = mill.sam.post("/orders", plain_order(20))
    expect mill.outline(order) == "ann 20 m on 11-12 for 16, by 16"
    expect order.text_at("jobs.0.delivery") == "2027-03-09"
    expect mill.sheet(9).text_at("deliver.0.order") == order.text_at("id")
  })
}

test "an absence is recorded for a weaver who has left, and their job stays on the sheets" {
  with_ann_alone(mill => {
    order = mill.sam.post("/orders", plain_order(20))
    expect mill.boss.delete("/accounts/{mill.ann.id}").status() == 204
    reply = mill.set_away(mill.ann, 21)
    expect reply.status() == 200 and reply.text_at("away_until") == "2027-03-21"
    expect mill.sam.get("/weavers").int_at("weavers.size") == 0
    expect mill.is_as_it_was(order)
    expect mill.sheet(2).text_at("deliver.0.order") == order.text_at("id")
  })
}

// ## Races

test "an absence and an order at once leave the job booked first, or after the absence" {
  with_ann_alone(mill => {
    replies = simulate(only: [], () => tasks.map_index(2, at => {
      if at == 0 { mill.sam.post("/orders", plain_order(10)) } else { mill.set_away(mill.ann, 21) }
    }))

    outcome = (replies[0].text_at("jobs.0.days.0"), replies[1].json_at("recent_work"))
    expect outcome == ("2027-03-03", "10.00") or outcome == ("2027-03-22", "0.00")
  })
}

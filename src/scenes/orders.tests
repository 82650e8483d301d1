// Quoting, placing, listing and canceling orders.
import tasks
import server/scenarios { Reply, day, kill, start, wait }
import ./mill { Mill, add_round, details, offer, plain_order, twill, with_ann_alone, with_mill }

with scenarios

test "an order is divided, scheduled around the van, and kept through a crash" {
  with_mill(mill => {
    lengths = `[{"metres":12.5,"matching_set":"suit"},{"metres":17.25},{"metres":2.5,"matching_set":"suit"}]`
    order = mill.sam.post("/orders", twill(lengths, `,"wanted_by":"2027-03-05"`))
    expect order.status() == 201 and order.text_at("finishing_date") == "2027-03-05"
    expect order.text_at("lengths.0.pieces.0.weaver") == order.text_at("lengths.2.pieces.0.weaver")
    expect order.json_at("lengths.1.pieces.0.metres") == "5.00"
    expect order.json_at("lengths.1.pieces.1.metres") == "12.25"
    for job in 0..2 {
      expect order.text_at("jobs.{job}.delivery") == "2027-03-02"
      expect order.json_at("jobs.{job}.days") == `["2027-03-03","2027-03-04"]`
      expect order.text_at("jobs.{job}.collection") == "2027-03-05"
    }

    kill()
    start([])
    expect mill.is_as_it_was(order)
    expect mill.ann.client.get("/orders/{order.text_at("id")}").status() == 403
  })
}

test "yarn never goes on today's van, or before it's ready" {
  with_mill(mill => {
    wait(day)  // It's now Tuesday.
    at_once = mill.sam.post("/orders", plain_order(10, `,"yarn_ready":"2027-02-01"`))
    expect at_once.text_at("jobs.0.delivery") == "2027-03-05"
    later = mill.sam.post("/orders", plain_order(10, `,"yarn_ready":"2027-03-16"`))
    expect later.text_at("jobs.0.delivery") == "2027-03-16"
    expect later.text_at("finishing_date") == "2027-03-19"
  })
}

test "the next order goes to whoever has had less" {
  with_mill(mill => {
    weavers = [30, 10, 10, 20, 10].map(
      metres => mill.sam.post("/orders", plain_order(metres)).text_at("jobs.0.weaver")
    )
    (ann, bo) = (mill.ann.id, mill.bo.id)  // Ann joined first, so a tie goes to her.
    expect weavers == [ann, bo, bo, bo, ann]
  })
}

test "each weave goes to the loom that can weave it" {
  weave = each("plain", "herringbone", "check", "houndstooth", "barleycorn")
  with_mill(mill => {
    loom = "\{{details(mill.round, "double").replace("twill", weave)}}"
    expect mill.boss.put("/weavers/{mill.bo.id}", loom).status() == 200
    order = mill.sam.post("/orders", plain_order(40).replace("twill", weave))
    expect order.int_at("jobs.size") == 1 and order.text_at("jobs.0.weaver") == mill.bo.id
    expect mill.bo.client.get("/weavers/{mill.bo.id}/jobs").text_at("jobs.0.weave") == weave
  })
}

test "a day that's offered in the middle of a job isn't given to another" {
  with_mill(mill => {
    mill.close_bo()
    expect mill.ann.client.delete("/weavers/{mill.ann.id}/days/2027-03-04").status() == 204
    expect mill.sam.post("/orders", plain_order(20)).json_at("jobs.0.days")
      == `["2027-03-03","2027-03-05"]`
    _ = offer(mill.ann, 4, 4)
    expect mill.sam.post("/orders", plain_order(10)).json_at("jobs.0.days") == `["2027-03-06"]`
  })
}

test "an order that can't be woven is refused, and says why" {
  with_mill(mill => {
    expect mill.sam.post("/orders", plain_order(581)).text_at("error") == "no_room"
    expect mill.sam.post("/orders", plain_order(10).replace("twill", "plain")).text_at("error")
      == "no_suitable_loom"
    late = mill.sam.post("/orders", plain_order(41, `,"wanted_by":"2027-03-08"`))
    expect late.status() == 409 and late.text_at("error") == "too_late"
    expect late.text_at("earliest") == "2027-03-09"

    for lengths in [
      "[]",
      `[{"metres":0}]`,
      `[{"metres":1.001}]`,
      `[{"metres":1,"matching_set":"Suit"}]`,
    ] {
      expect mill.sam.post("/orders", twill(lengths)).status() == 400
    }

    expect mill.ann.client.post("/orders", plain_order(10)).status() == 403
    expect mill.sam.post("/orders", plain_order(580)).status() == 201
  })
}

test "what a job relies on can't be taken away" {
  with_mill(mill => {
    mill.close_bo()
    (path, east) = ("/weavers/{mill.ann.id}", add_round(mill.boss))
    order = mill.sam.post("/orders", plain_order(20))
    expect mill.ann.client.get("{path}/days").json_at("booked") == `["2027-03-03","2027-03-04"]`
    expect mill.ann.client.delete("{path}/days/2027-03-04").text_at("error") == "booked"
    expect mill.ann.client.delete("{path}/days/2027-03-05").status() == 204
    for changed in [details(east, "double"), details(mill.round, "single")] {
      expect mill.boss.put(path, "\{{changed}}").text_at("error") == "has_jobs"
    }

    wait(day * 4)
    expect offer(mill.ann, 5, 5).status() == 200  // The job's days have passed by now.
    expect mill.record_return(order, `{"days_worked":2}`).status() == 204
    expect mill.boss.put(path, "\{{details(east, "single")}}").status() == 200
  })
}

test "a quote books nothing, and orders are listed newest first" {
  with_mill(mill => {
    quoted = mill.sam.post("/quotes", plain_order(200)).text_at("finishing_date")
    expect mill.sam.post("/quotes", plain_order(581)).text_at("error") == "no_room"
    expect mill.sam.get("/orders").int_at("orders.size") == 0
    first = mill.sam.post("/orders", plain_order(200))
    expect first.text_at("finishing_date") == quoted and first.text_at("first_quoted") == quoted
    second = mill.sam.post("/orders", plain_order(10))

    page = mill.sam.get("/orders?limit=1")
    expect page.text_at("orders.0.id") == second.text_at("id")
    rest = mill.sam.get("/orders?from={page.text_at("next")}")
    expect rest.text_at("orders.0.id") == first.text_at("id")
      and rest.int_at("orders.0.jobs_out") == 1
    expect rest.text_at("orders.0.first_quoted") == quoted
  })
}

test "a page has 1 to 200 orders" {
  with_ann_alone(mill => {
    for (limit, status) in [(0, 400), (1, 200), (200, 200), (201, 400)] {
      expect mill.sam.get("/orders?limit={limit}").status() == status
    }
  })
}

test "canceling frees an order's days, until its yarn goes out" {
  with_mill(mill => {
    path = "/orders/{mill.sam.post("/orders", plain_order(580)).text_at("id")}"
    expect mill.sam.delete(path).status() == 204
    expect mill.sam.delete(path).status() == 404 and mill.sam.get(path).status() == 404

    again = mill.sam.post("/orders", plain_order(580))
    wait(day)
    expect mill.sam.delete("/orders/{again.text_at("id")}").text_at("error") == "yarn_sent"
  })
}

// ## Races and faults

test "three orders at once don't share the days that there are for two" {
  with_mill(mill => {
    body = plain_order(20, `,"wanted_by":"2027-03-05"`)
    replies = simulate(only: [], () => tasks.map_index(3, _ => mill.sam.post("/orders", body)))
    expect replies.count(reply => reply.status() == 201) == 2
    expect replies.count(reply => reply.status() == 409 and reply.text_at("error") == "too_late")
      == 1
  })
}

test "a day that's withdrawn as an order comes in is either booked or withdrawn" {
  with_mill(mill => {
    mill.close_bo()
    replies = simulate(only: [], () => tasks.map_index(2, at => {
      if at == 0 {
        mill.sam.post("/orders", plain_order(10))
      } else {
        mill.ann.client.delete("/weavers/{mill.ann.id}/days/2027-03-03")
      }
    }))

    outcome = (replies[0].text_at("jobs.0.days.0"), replies[1].status())
    expect outcome == ("2027-03-03", 409) or outcome == ("2027-03-04", 204)
  })
}

fn Mill.keyed_order(self, key: Int) -> Reply {
  @sam.with_header("idempotency-key", "key-{key}").post("/orders", plain_order(50))
}

test "whatever fails, an acknowledged order is kept and a retry doesn't book it twice" {
  set_time_limit(5m)
  with_mill(mill => {
    replies = simulate(() => tasks.map_index(2, key => mill.keyed_order(key)))
    for reply in replies {
      if reply.end is :status(201) { expect mill.is_as_it_was(reply) }
    }

    for key in 0..2 { expect mill.keyed_order(key).status() == 201 }
    expect mill.sam.get("/orders").int_at("orders.size") == 2
    for weaver in mill.weavers() {
      expect mill.sam.get("/weavers/{weaver.id}/days").int_at("booked.size") == 5
    }
  })
}

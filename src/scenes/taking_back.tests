// Taking back a return.
import json
import tasks
import server/scenarios { Reply, day, kill, move_clock, start }
import ../samples { march }
import ./mill {
  Mill, Order, add_round, day_of, details, offer, plain_order, rebook_path, return_path,
  stored_work, twill, with_ann_alone, with_long_mill,
}

with scenarios

fn Mill.take_back(self, order: Reply) -> Reply { @boss.delete(return_path(order)) }

fn Mill.expect_cannot_reopen(self, order: Reply) {
  rows = stored_work()
  refusal = @take_back(order)
  expect refusal.status() == 409 and refusal.text_at("error") == "cannot_reopen"
  expect not rows.is_empty()
  expect stored_work() == rows
}

// The order's finishing date and its first, counted as `march` does.
fn Mill.dates_of(self, order: Reply) -> (Int, Int) {
  shown = json.decode<Order>(@sam.get("/orders/{order.text_at("id")}").body)
  (day_of(shown.finishing_date), day_of(shown.first_quoted))
}

test "the manager takes back a return, and the job is open as it was booked" {
  with_ann_alone(mill => {
    (order, ann) = (mill.sam.post("/orders", plain_order(60)), "/weavers/{mill.ann.id}")
    work = mill.sam.get("{ann}/jobs")
    move_clock(day * 4)
    expect mill.record_return(order, `{"days_worked":3}`).status() == 204
    expect mill.details_of(mill.ann).json_at("pace") == "16.00"

    for client in [mill.sam, mill.ann.client] {
      expect client.delete(return_path(order)).status() == 403
    }

    expect mill.take_back(order).status() == 204
    kill()
    start([])
    expect mill.details_of(mill.ann).json_at("pace") == "10.00"
    expect mill.sam.get("{ann}/days").json_at("booked") == json.encode(march(5).through(march(8)))
    expect mill.sheet(9).text_at("collect.0.order") == order.text_at("id")
    expect mill.sam.get("{ann}/jobs").body == work.body
    expect mill.is_as_it_was(order)

    expect mill.take_back(order).status() == 404
    expect mill.boss.delete(return_path(order).replace(mill.ann.id, mill.bo.id)).status() == 404
  })
}

test "a return isn't taken back onto another job's days, or a day that's withdrawn" {
  with_ann_alone(mill => {
    order = mill.sam.post("/orders", plain_order(60))
    move_clock(day * 2)
    expect mill.record_return(order, `{"days_worked":1}`).status() == 204
    other = mill.sam.post("/orders", plain_order(10))
    expect other.json_at("jobs.0.days") == `["2027-03-06"]`
    mill.expect_cannot_reopen(order)

    expect mill.sam.delete("/orders/{other.text_at("id")}").status() == 204
    withdrawn = each(8, 3)  // The 3rd is today.
    expect mill.ann.client.delete("/weavers/{mill.ann.id}/days/{march(withdrawn)}").status() == 204
    mill.expect_cannot_reopen(order)

    expect offer(mill.ann, withdrawn, withdrawn).status() == 200
    expect mill.take_back(order).status() == 204
  })
}

test "taking back a return needs the loom and the round, but not the days that have passed" {
  with_ann_alone(mill => {
    (order, ann) = (mill.sam.post("/orders", plain_order(20)), "/weavers/{mill.ann.id}")
    move_clock(day * 4)
    expect mill.record_return(order, `{"days_worked":2}`).status() == 204
    move_clock(day * 3)
    expect offer(mill.ann, 62, 62).status() == 200  // This forgets the job's days.

    as_booked = details(mill.round, "double")
    for changed in [as_booked.replace("twill", "plain"), details(add_round(mill.boss), "double")] {
      expect mill.boss.put(ann, "\{{changed}}").status() == 200
      mill.expect_cannot_reopen(order)
    }

    expect mill.boss.put(ann, "\{{as_booked}}").status() == 200
    days = mill.sam.get("{ann}/days")
    expect mill.take_back(order).status() == 204
    expect mill.sheet(9).text_at("overdue.0.order") == order.text_at("id")
    expect mill.details_of(mill.ann).json_at("overdue") == "true"
    expect mill.sam.get("{ann}/days").body == days.body
    expect mill.ann.client.delete("{ann}/days/2027-03-20").status() == 204
  })
}

test "a return can be taken back after its weaver has left" {
  with_ann_alone(mill => {
    order = mill.sam.post("/orders", plain_order(60))
    move_clock(day * 4)
    expect mill.record_return(order, `{"days_worked":3}`).status() == 204
    expect mill.boss.delete("/accounts/{mill.ann.id}").status() == 204
    expect mill.take_back(order).status() == 204
    expect mill.sheet(9).int_at("collect.size") == 1
  })
}

// ## After a round has changed

test "another job's last call doesn't let a return be taken back" {
  with_ann_alone(mill => {
    orders = List.filled_by(2, _ => mill.sam.post("/orders", plain_order(10)))
    move_clock(day * 3)
    expect mill.record_return(orders[0], `{"days_worked":1}`).status() == 204
    expect mill.change_round(["monday"]).status() == 200 and mill.sheet(5).status() == 200
    mill.expect_cannot_reopen(orders[0])
  })
}

test "a return isn't taken back while its collection is to come on a day that's been dropped" {
  with_ann_alone(mill => {
    order = mill.sam.post("/orders", plain_order(20))
    move_clock(day * 3)
    expect mill.record_return(order, `{"days_worked":2}`).status() == 204
    expect mill.change_round(["monday"]).status() == 200
    for _ in 4..=5 {
      mill.expect_cannot_reopen(order)
      move_clock(day)
    }

    expect mill.take_back(order).status() == 204
    expect mill.sheet(8).text_at("overdue.0.order") == order.text_at("id")
  })
}

// ## The order's date

test "taking back a return only moves the order's date if it leaves that job overdue" {
  with_ann_alone(mill => {
    order = mill.sam.post("/orders", plain_order(20))
    move_clock(day * 4)
    expect mill.record_return(order, `{"days_worked":2}`).status() == 204
    expect mill.take_back(order).status() == 204 and mill.dates_of(order) == (5, 5)

    expect mill.record_return(order, `{"days_worked":2}`).status() == 204
    move_clock(day)
    expect mill.take_back(order).status() == 204 and mill.dates_of(order) == (9, 5)
  })
}

test "taking back a return moves the order's date to a van that its round still has" {
  with_long_mill(mill => {
    mill.move_to_new_round(mill.bo, ["tuesday", "thursday", "sunday"])
    lengths = `[{"metres":20,"matching_set":"a"},{"metres":10,"matching_set":"b"}]`
    order = mill.sam.post("/orders", twill(lengths, `,"wanted_by":"2027-03-05"`))
    expect mill.outline(order) == "ann 20 m on 3-4 for 5, bo 10 m on 3-3 for 4, by 5"

    move_clock(day * 5)
    path = "/orders/{order.text_at("id")}"
    expect mill.sam.put("{path}/jobs/{mill.bo.id}/return", `{"days_worked":1}`).status() == 204
    rebooked = mill.boss.post(rebook_path(order, mill.bo.id), `{"woven":[0]}`)
    expect mill.dates_of(order) == (9, 5)
    mill.expect_vans_are_needed(["friday"])

    expect mill.record_return(order, `{"days_worked":2}`).status() == 204
    expect mill.change_round(["friday"]).status() == 200
    expect mill.take_back(order).status() == 204
    expect mill.dates_of(order) == (12, 5)
    expect mill.sam.get(path).json_at("jobs") == rebooked.json_at("jobs")
  })
}

test "taking back a return can make the order's date sooner" {
  with_ann_alone(mill => {
    order = mill.sam.post("/orders", plain_order(20))
    move_clock(day * 5)
    expect mill.record_return(order, `{"days_worked":2}`).status() == 204
    expect mill.take_back(order).status() == 204 and mill.dates_of(order) == (9, 5)

    expect mill.record_return(order, `{"days_worked":2}`).status() == 204
    expect mill.change_round(["tuesday", "friday", "sunday"]).status() == 200
    expect mill.take_back(order).status() == 204 and mill.dates_of(order) == (7, 5)
  })
}

// ## Races

test "a return that's taken back as its days are wanted elsewhere gets them, or stays returned" {
  is_order = each(true, false)
  with_ann_alone(mill => {
    order = mill.sam.post("/orders", plain_order(60))
    move_clock(day * 2)
    expect mill.record_return(order, `{"days_worked":1}`).status() == 204
    replies = simulate(only: [], () => tasks.map_index(2, at => {
      if at == 0 {
        mill.take_back(order)
      } else if is_order {
        mill.sam.post("/orders", plain_order(10))
      } else {
        mill.ann.client.delete("/weavers/{mill.ann.id}/days/2027-03-06")
      }
    }))

    is_open = replies[0].status() == 204
    expect is_open or replies[0].text_at("error") == "cannot_reopen"
    if is_order {
      expect replies[1].text_at("jobs.0.days.0") == "{march(if is_open { 9 } else { 6 })}"
    } else {
      expect replies[1].status() == if is_open { 409 } else { 204 }
    }
  })
}

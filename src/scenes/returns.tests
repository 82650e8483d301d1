// Returns, the pace that they set, and cloth that hasn't come back.
import server/scenarios { day, move_clock, wait }
import ./mill { details, log_in, plain_order, post_weaver, twill, with_ann_alone, with_mill }

with scenarios

// ## Returns

test "a return sets the weaver's pace, and an early one frees their days" {
  with_mill(mill => {
    mill.close_bo()
    order = mill.sam.post("/orders", plain_order(120))
    expect order.int_at("jobs.0.days.size") == 12
    expect mill.record_return(order, `{"days_worked":1}`).text_at("error") == "bad_date"

    wait(day * 8)  // It's now Tuesday the 9th.
    expect mill.record_return(order, `{"days_worked":6,"date":"2027-03-10"}`).text_at("error")
      == "bad_date"
    expect mill.record_return(order, `{"days_worked":9}`).text_at("error") == "too_many_days"
    expect mill.record_return(order, `{"days_worked":0}`).status() == 400
    expect mill.record_return(order, `{"days_worked":8}`).status() == 204
    expect mill.details_of(mill.ann).json_at("pace") == "15.00"

    wait(day)
    expect mill.record_return(order, `{"days_worked":6}`).status() == 204
    expect mill.details_of(mill.ann).json_at("pace") == "20.00"
    expect mill.sam.get("/orders/{order.text_at("id")}").text_at("jobs.0.returned.date")
      == "2027-03-09"
    expect mill.sam.post("/orders", plain_order(40)).json_at("jobs.0.days")
      == `["2027-03-13","2027-03-14"]`
  })
}

test "correcting a return doesn't move a job that was booked at the wrong pace" {
  with_ann_alone(mill => {
    first = mill.sam.post("/orders", plain_order(60))
    move_clock(day * 8)
    expect mill.record_return(first, `{"days_worked":0.6}`).status() == 204
    expect mill.details_of(mill.ann).json_at("pace") == "20.80"
    second = mill.sam.post("/orders", plain_order(120))
    expect mill.outline(second) == "ann 120 m on 13-18 for 19, by 19"

    expect mill.record_return(first, `{"days_worked":6}`).status() == 204
    expect mill.details_of(mill.ann).json_at("pace") == "10.00" and mill.is_as_it_was(second)
  })
}

test "only the last ten returns and the last 90 days of work count" {
  with_mill(mill => {
    mill.close_bo()
    orders = List.filled_by(11, _ => mill.sam.post("/orders", plain_order(10)))
    move_clock(day * 25)
    expect mill.record_return(orders[0], `{"days_worked":4,"date":"2027-03-05"}`).status() == 204
    for order in orders[1..] {
      expect mill.record_return(order, `{"days_worked":0.5}`).status() == 204
    }

    expect mill.details_of(mill.ann).json_at("pace") == "20.00"

    move_clock(day * 69)  // It's now 90 days after the first two jobs' collection.
    expect log_in("sam").get("/weavers/{mill.ann.id}").json_at("recent_work") == "110.00"
    move_clock(day)
    expect log_in("sam").get("/weavers/{mill.ann.id}").json_at("recent_work") == "90.00"
  })
}

test "a job of under 5 m is recent work, but doesn't set a pace" {
  (metres, pace, quote) = each(
    ("1.00", "10.00", "2027-03-16"),
    ("4.99", "10.00", "2027-03-16"),
    ("5.00", "1.00", "2027-04-02"),
  )
  with_ann_alone(mill => {
    order = mill.sam.post("/orders", twill("[\{\"metres\":{metres}}]"))
    move_clock(day * 8)
    expect mill.record_return(order, `{"days_worked":5}`).status() == 204
    expect mill.details_of(mill.ann).json_at("pace") == pace
    expect mill.details_of(mill.ann).json_at("recent_work") == metres
    expect mill.quote_for(20) == quote
  })
}

// ## Overdue cloth

test "a weaver whose cloth missed the van is passed over" {
  with_mill(mill => {
    first = mill.sam.post("/orders", plain_order(20))
    expect first.text_at("jobs.0.weaver") == mill.ann.id
    expect mill.sam.post("/orders", plain_order(60)).text_at("jobs.0.weaver") == mill.bo.id
    move_clock(day * 5)  // Ann's cloth was due yesterday, and Bo's is due on the 9th.

    order = mill.sam.post("/orders", plain_order(20))
    expect order.text_at("jobs.0.weaver") == mill.bo.id
    expect order.text_at("jobs.0.delivery") == "2027-03-09"
    expect order.json_at("jobs.0.days") == `["2027-03-10","2027-03-11"]`
    expect order.text_at("jobs.0.collection") == "2027-03-12"
    expect mill.is_as_it_was(first)
  })
}

test "an overdue weaver has no free days until the cloth is back" {
  with_ann_alone(mill => {
    order = mill.sam.post("/orders", plain_order(20))
    move_clock(day * 4)
    expect mill.quote_for(20) == "2027-03-12"
    move_clock(day)
    expect mill.quote_for(20) == "no_room"
    expect mill.sam.post("/orders", plain_order(20)).text_at("error") == "no_room"
    expect mill.record_return(order, `{"days_worked":2}`).status() == 204
    expect mill.quote_for(20) == "2027-03-12"
  })
}

test "a weaver's details say whether they're overdue, wherever they're shown" {
  with_mill(mill => {
    for metres in [20, 60] {
      expect mill.sam.post("/orders", plain_order(metres)).status() == 201
    }

    move_clock(day * 4)
    expect mill.details_of(mill.ann).json_at("overdue") == "false"
    move_clock(day)
    expect mill.details_of(mill.ann).json_at("overdue") == "true"
    expect mill.details_of(mill.bo).json_at("overdue") == "false"

    all = mill.sam.get("/weavers")
    expect all.json_at("weavers.0.overdue") == "true"
    expect all.json_at("weavers.1.overdue") == "false"
    edited = mill.boss.put("/weavers/{mill.ann.id}", "\{{details(mill.round, "double")}}")
    expect edited.json_at("overdue") == "true"
    expect post_weaver(mill.boss, "cy", mill.round).json_at("overdue") == "false"
  })
}

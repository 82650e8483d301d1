// Weavers' work lists, and the van's sheets.
import server/scenarios { day, wait }
import ./mill { add_weaver, plain_order, twill, with_mill }

with scenarios

test "a weaver's work list has their pieces, and not the customer" {
  with_mill(mill => {
    mill.close_bo()
    _ = mill.sam.post("/orders", twill(`[{"metres":12.5,"matching_set":"suit"},{"metres":3}]`))
    work = mill.ann.client.get("/weavers/{mill.ann.id}/jobs")
    expect work.json_at("jobs.0.pieces")
      == `[{"metres":12.50,"matching_set":"suit"},{"metres":3.00}]`
    expect work.text_at("jobs.0.delivery") == "2027-03-02" and not work.contains("Morrison")
    expect add_weaver(mill.boss, "cy", mill.round).client
        .get("/weavers/{mill.ann.id}/jobs")
        .status()
      == 404
  })
}

test "a work list is in the order of the weaving, and not of the orders" {
  with_mill(mill => {
    mill.close_bo()
    later = mill.sam.post("/orders", plain_order(10, `,"yarn_ready":"2027-03-16"`))
    sooner = mill.sam.post("/orders", plain_order(10))
    work = mill.ann.client.get("/weavers/{mill.ann.id}/jobs")
    expect work.text_at("jobs.0.order") == sooner.text_at("id")
    expect work.text_at("jobs.1.order") == later.text_at("id")
  })
}

test "the van's sheet has the day's calls, and cloth that's overdue" {
  with_mill(mill => {
    mill.close_bo()
    order = mill.sam.post("/orders", plain_order(20))
    tuesday = mill.sheet(2)
    expect tuesday.text_at("deliver.0.name") == "ann" and tuesday.int_at("collect.size") == 0
    expect mill.sheet(5).text_at("collect.0.order") == order.text_at("id")
    expect mill.sheet(9).int_at("overdue.size") == 0
    expect mill.sheet(3).text_at("error") == "not_a_van_day"

    wait(day * 5)
    expect mill.sheet(9).int_at("overdue.size") == 1
    expect mill.record_return(order, `{"days_worked":2}`).status() == 204
    expect mill.sheet(9).int_at("overdue.size") == 0
  })
}

test "the jobs that an order starts with are shown with their weaver's id" {
  with_mill(mill => {
    order = mill.sam.post("/orders", plain_order(40, `,"wanted_by":"2027-03-05"`))
    sheet = mill.sheet(2)
    for at, weaver in mill.weavers() {
      for field in ["job", "weaver"] {
        expect order.text_at("jobs.{at}.{field}") == weaver.id
        expect order.text_at("lengths.0.pieces.{at}.{field}") == weaver.id
        expect sheet.text_at("deliver.{at}.{field}") == weaver.id
      }

      expect weaver.client.get("/weavers/{weaver.id}/jobs").text_at("jobs.0.job") == weaver.id
    }
  })
}

// What a weaver can't find out. Each scene runs in two worlds that differ only in a secret.
import server/scenarios { day, wait }
import server/two_worlds
import ../samples { march }
import ./mill { offer, open_mill, plain_order, with_server }

with scenarios

// In these tests Ann has a double loom and Bo a single one, on the same round. So they never share
// an order, and what each is booked for doesn't depend on the other.
fn single_order(metres: Int) -> Text { plain_order(metres).replace("double", "single") }

test "a weaver can't tell which days another has offered" {
  set_time_limit(5m)
  two_worlds.run(with_server, worlds => {
    mill = open_mill(last_day: 10, bo_width: "single")
    _ = worlds.secretly(
      owner: mill.ann.client,
      outsiders: [mill.bo.client],
      () => offer(mill.ann, 11, 12),
    )
    expect mill.sam.post("/orders", single_order(20)).status() == 201
    for date in [3, 11, 13] {
      _ = mill.bo.client.delete("/weavers/{mill.ann.id}/days/{march(date)}")
    }
  })
}

test "a weaver can't tell how much another has woven, or how fast" {
  set_time_limit(5m)
  two_worlds.run(with_server, worlds => {
    mill = open_mill(last_day: 10, bo_width: "single")
    expect mill.sam.post("/orders", single_order(20)).status() == 201
    _ = worlds.secretly(owner: mill.ann.client, outsiders: [mill.bo.client], () => {
      order = mill.sam.post("/orders", plain_order(30))
      wait(day * 4)
      mill.record_return(order, `{"days_worked":2}`)
    })

    expect mill.sam.post("/orders", single_order(10)).status() == 201
  })
}

test "a weaver can't tell who the customer is" {
  set_time_limit(5m)
  two_worlds.run(with_server, worlds => {
    mill = open_mill(last_day: 10, bo_width: "single")
    order = worlds.secretly_either(
      owner: mill.sam,
      outsiders: [mill.ann.client],
      () => mill.sam.post("/orders", plain_order(20)),
      () => mill.sam.post("/orders", plain_order(20).replace("Morrison", "MacLeod")),
    )

    path = "/orders/{order.text_at("id")}/jobs/{mill.ann.id}/return"
    expect mill.ann.client.put(path, `{"days_worked":1}`).status() == 403
  })
}

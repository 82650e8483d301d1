// Weavers' details, and the days that they offer.
import server/scenarios { anonymous, day, wait }
import ./mill {
  add_round, add_sales_staff, add_weaver, credentials, details, log_in, offer, post_weaver,
  with_ann_alone, with_server,
}

with scenarios

test "a weaver sees only their own details, and only the manager edits them" {
  with_server(() => {
    boss = log_in("boss")
    (round, sam) = (add_round(boss), add_sales_staff(boss, "sam"))
    (ann, bo) = (add_weaver(boss, "ann", round), add_weaver(boss, "bo", round))
    expect post_weaver(boss, "cy", "nowhere").text_at("field") == "round"
    expect post_weaver(sam, "cy", round).status() == 403

    single = "\{{details(round, "single")}}"
    expect ann.client.put("/weavers/{ann.id}", single).status() == 403
    expect boss.put("/weavers/{ann.id}", single).status() == 200
    expect ann.client.get("/weavers/{ann.id}").text_at("loom.width") == "single"
    expect bo.client.get("/weavers/{ann.id}").status() == 404
    expect bo.client.get("/weavers").status() == 403

    expect sam.get("/weavers").int_at("weavers.size") == 2
    expect boss.delete("/accounts/{bo.id}").status() == 204
    expect sam.get("/weavers").int_at("weavers.size") == 1
  })
}

test "a weaver loses access on logging out, and when their account is closed" {
  with_server(() => {
    boss = log_in("boss")
    ann = add_weaver(boss, "ann", add_round(boss))
    (path, spare) = ("/weavers/{ann.id}{each("", "/days", "/jobs")}", log_in("ann"))
    expect spare.get(path).status() == 200
    _ = spare.post("/logout", "")
    expect spare.get(path).status() == 401 and ann.client.get(path).status() == 200

    expect boss.delete("/accounts/{ann.id}").status() == 204
    expect ann.client.get(path).status() == 401
    expect anonymous().post("/login", credentials("ann")).status() == 403
  })
}

test "a mill has at most 500 weavers, not counting those who have left" {
  set_time_limit(120s)
  with_ann_alone(mill => {
    for number in 2..=500 {
      expect post_weaver(mill.boss, "weaver-{number}", mill.round).status() == 201
    }

    refusal = post_weaver(mill.boss, "cy", mill.round)
    expect refusal.status() == 409 and refusal.text_at("error") == "too_many_weavers"
    expect mill.boss.delete("/accounts/{mill.ann.id}").status() == 204
    expect post_weaver(mill.boss, "cy", mill.round).status() == 201
  })
}

test "a weaver offers and withdraws their own days" {
  with_server(() => {
    boss = log_in("boss")
    round = add_round(boss)
    (ann, bo) = (add_weaver(boss, "ann", round), add_weaver(boss, "bo", round))
    path = "/weavers/{ann.id}/days"
    _ = offer(ann, 3, 4)
    unsorted = ann.client.post(path, `{"days":["2027-03-04","2027-03-02","2027-03-02"]}`)
    expect unsorted.json_at("offered") == `["2027-03-02","2027-03-03","2027-03-04"]`
    expect offer(ann, 0, 1).status() == 400 and offer(ann, 368, 368).status() == 400
    expect offer(bo, 1, 367).status() == 200

    expect bo.client.get(path).status() == 404
    expect bo.client.delete("{path}/2027-03-03").status() == 404
    expect ann.client.delete("{path}/2027-03-03").status() == 204
    expect ann.client.delete("{path}/2027-03-03").status() == 404
    wait(day * 2)
    expect ann.client.get(path).json_at("offered") == `["2027-03-04"]`
  })
}

// Accounts, passwords, and replacing a manager.
import tasks
import server/scenarios { TestClient, anonymous, as_user, day, move_clock, start }
import ./mill { add_sales_staff, credentials, log_in, with_ann_alone, with_server }

with scenarios

test "only the manager opens, resets and closes accounts" {
  with_server(() => {
    boss = log_in("boss")
    sam = add_sales_staff(boss, "sam")
    id = boss.post("/sales-staff", credentials("sue")).text_at("id")
    reset = `{"password":"another password"}`
    expect sam.post("/sales-staff", credentials("eve")).status() == 403
    expect sam.put("/accounts/{id}/password", reset).status() == 403
    expect sam.delete("/accounts/{id}").status() == 403
    expect boss.post("/sales-staff", credentials("sue")).status() == 409

    expect boss.put("/accounts/{id}/password", reset).status() == 204
    expect anonymous().post("/login", credentials("sue")).status() == 401
    sue = as_user("sue")
      .with_login(anonymous().post("/login", `{"name":"sue","password":"another password"}`))
    expect sue.get("/rounds").status() == 200
    expect boss.delete("/accounts/{id}").status() == 204
    expect sue.get("/rounds").status() == 401
    expect boss.get("/accounts").int_at("accounts.size") == 3
    expect sam.get("/accounts").status() == 403
  })
}

test "resetting a password ends that person's sessions" {
  with_ann_alone(mill => {
    expect mill.ann.client.get("/rounds").status() == 200
    reset = `{"password":"another password"}`
    expect mill.boss.put("/accounts/{mill.ann.id}/password", reset).status() == 204
    expect mill.ann.client.get("/rounds").status() == 401
  })
}

test "changing a password takes the old one" {
  with_server(() => {
    sam = add_sales_staff(log_in("boss"), "sam")
    expect sam.post("/password", `{"password":"a guess","new_password":"my own secret"}`).status()
      == 403
    expect sam.post("/password", `{"password":"sam password","new_password":"my own secret"}`)
        .status()
      == 200
    expect anonymous().post("/login", `{"name":"sam","password":"my own secret"}`).status() == 200
  })
}

fn restart_with_manager(name: Str) {
  start(["MANAGER_NAME={name}", "MANAGER_PASSWORD={name} password"])
}

data Manager { account: Text, client: TestClient }

// Adds a manager if the name is new. `account` is the path of their account.
fn manager_named(name: Str) -> Manager {
  restart_with_manager(name)
  login = anonymous().post("/login", credentials(name))
  Manager { account: "/accounts/{login.text_at("id")}", client: as_user(name).with_login(login) }
}

fn is_shut_out(name: Str) -> Bool {
  login = anonymous().post("/login", credentials(name))
  login.status() == 403 and login.text_at("error") == "shut_out"
}

test "a manager closes the account of an earlier one, who doesn't come back" {
  with_server(() => {
    (boss, kate) = (manager_named("boss"), manager_named("kate"))
    sam = add_sales_staff(kate.client, "sam")
    expect boss.client.delete(kate.account).status() == 403
    expect kate.client.delete(kate.account).status() == 403
    expect sam.delete(boss.account).status() == 403
    expect kate.client.put("{boss.account}/password", `{"password":"another password"}`).status()
      == 403

    for _ in 0..2 { expect kate.client.delete(boss.account).status() == 204 }
    expect boss.client.get("/rounds").status() == 401 and is_shut_out("boss")
    for name in ["boss", "Boss"] {
      restart_with_manager(name)
      expect boss.client.get("/rounds").status() == 401 and is_shut_out("boss")
      expect kate.client.get("/accounts").int_at("accounts.size") == 3
    }
  })
}

test "only the order in which managers were added counts, even if the clock goes back" {
  (closer, closed) = (each(0..3), each(0..3))
  with_server(() => {
    managers = ["boss", "zoe", "amy"].map(name => {
      move_clock(day * -1)
      manager_named(name)
    })

    expect managers[closer].client.delete(managers[closed].account).status()
      == if closed < closer { 204 } else { 403 }
  })
}

test "managers who all close each other at once leave the newest" {
  with_server(() => {
    managers = ["boss", "kate", "lee"].map(name => manager_named(name))
    _ = simulate(only: [], () => tasks.map_index(9, at => {
      managers[at / 3].client.delete(managers[at % 3].account)
    }))

    expect is_shut_out("boss") and is_shut_out("kate")
    expect log_in("lee").get("/accounts").status() == 200
  })
}

test "two managers who close each other at once leave the later" {
  with_server(() => {
    managers = ["boss", "kate"].map(name => manager_named(name))
    replies = simulate(only: [], () => tasks.map_index(2, at => {
      managers[at].client.delete(managers[1 - at].account)
    }))

    expect replies[1].status() == 204 and is_shut_out("boss")
    expect log_in("kate").get("/accounts").status() == 200
  })
}

// These tests break each rule in `State.rules` on purpose. The routes never do, so nothing else
// would notice if a rule were weakened or removed.
import ./samples { march }

// Ann weaves twill on a round that's made on Tuesdays and Fridays, and offers March 1 to 20.
fn mill() -> State {
  var state = State {}
  state.rounds.put("west", Round { name: "West Side", weekdays: [:tuesday, :friday] })
  state.weavers.put("ann", weaver_on("west"))
  state.offers.put("ann", Offer { days: march(1).through(march(20)) })
  state
}

fn weaver_on(round: Str) -> Weaver {
  Weaver { name: "Ann", round, loom: Loom { width: :double, weaves: [:twill] }, starting_pace: 10 }
}

// Returns the name of the rule that an edit breaks on Monday, March 1, or "" if it breaks none.
fn broken_by(before: State, user_id: Str, role: Int, make_edit: fn(edit State)) -> Text {
  var after = copy before, tx = saved_state.fake_tx(user_id, march(1).start_of_day(), role)
  make_edit(edit after)
  saved_state.run_rules(before, after, edit tx)
  if tx.broken_rule is some(failure) { "{failure.text()}" } else { "" }
}

fn broken_by_manager(before: State, make_edit: fn(edit State)) -> Text {
  broken_by(before, "boss", access.manager_role, make_edit)
}

test "rounds are fixed, and every weaver is on one" {
  changed = Round { name: "West Side", weekdays: [:monday] }
  expect broken_by_manager(mill(), state => state.rounds.put("east", changed)) == ""
  expect broken_by_manager(mill(), state => state.rounds.put("west", changed))
    == "a round never changes"
  expect broken_by_manager(mill(), state => state.weavers.put("bo", weaver_on("east")))
    == "a weaver is always on a round"
}

test "only a weaver or the manager changes that weaver's days" {
  rule = "only a weaver or the manager changes their days"
  expect broken_by(mill(), "ann", 0, state => state.offers.remove("ann")) == ""
  expect broken_by_manager(mill(), state => state.offers.remove("ann")) == ""
  expect broken_by(mill(), "bo", 0, state => state.offers.remove("ann")) == rule
  expect broken_by(mill(), "sam", access.sales_role, state => state.offers.remove("ann")) == rule
}

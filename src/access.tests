test "managers who were saved without a number come first, in the order that they joined" {
  var state = State {}
  state.managers.put("lee", 0)
  accounts = ["lee", "boss", "kate"].map(name => Member { id: name, name, role: manager_role })
  (added, closer, closed) = (["boss", "kate", "lee"], each(0..3), each(0..3))
  expect is_earlier_manager(state, accounts, added[closer], added[closed]) == (closed < closer)
}

// These tests break each rule in `State.rules` on purpose. The routes never do, so nothing else
// would notice if a rule were weakened or removed.
import ./samples { march, marked, unmarked }

// Ann weaves 15 m of twill a day, and offers March 1 to 20. Her van calls on Tuesdays and Fridays.
fn mill() -> State {
  var state = State {}
  state.rounds.put("west", Round { name: "West Side", weekdays: [:tuesday, :friday] })
  state.weavers.put("ann", weaver_on("west"))
  state.offers.put("ann", Offer { days: march(1).through(march(20)) })
  state
}

fn weaver_on(round: Str) -> Weaver {
  Weaver { name: "Ann", round, loom: Loom { width: :double, weaves: [:twill] }, starting_pace: 15 }
}

// Returns the name of the rule that an edit breaks on Monday, March 1, or "" if it breaks none.
fn broken_by(before: State, user_id: Str, role: Int, make_edit: fn(edit State)) -> Text {
  var after = copy before, tx = saved_state.fake_tx(user_id, march(1).start_of_day(), role)
  make_edit(edit after)
  saved_state.run_rules(before, after, edit tx)
  if tx.broken_rule is some(failure) { "{failure.text()}" } else { "" }
}

fn broken_by_manager(before: State, make_edit: fn(edit State)) -> Text {
  broken_by(before, "boss", access.manager_role, make_edit)
}

test "a round is never removed, and every weaver is on one" {
  changed = Round { name: "West Side", weekdays: [:monday] }
  expect broken_by_manager(mill(), state => state.rounds.put("east", changed)) == ""
  expect broken_by_manager(mill(), state => state.rounds.put("west", changed)) == ""
  expect broken_by_manager(mill(), state => state.rounds.remove("west"))
    == "a round is never removed"
  expect broken_by_manager(mill(), state => state.weavers.put("bo", weaver_on("east")))
    == "a weaver is always on a round"
}

test "a manager keeps their place in the order" {
  var state = mill()
  state.managers.put("boss", 0)
  expect broken_by_manager(state, after => after.managers.put("kate", 1)) == ""
  expect broken_by_manager(state, after => after.managers.put("boss", 2))
    == "a manager's number never changes"
}

test "only a weaver or the manager changes that weaver's days" {
  rule = "only a weaver or the manager changes their days"
  expect broken_by(mill(), "ann", 0, state => state.offers.remove("ann")) == ""
  expect broken_by_manager(mill(), state => state.offers.remove("ann")) == ""
  expect broken_by(mill(), "bo", 0, state => state.offers.remove("ann")) == rule
  expect broken_by(mill(), "sam", access.sales_role, state => state.offers.remove("ann")) == rule
}

// A booking as it's about to be saved.
data Draft { order: Order, jobs: Map<Text, Job> }

fn job_of(metres: Metres) -> Job {
  Job {
    round: "west",
    metres,
    schedule: Schedule { delivery: march(2), days: [march(3), march(4)], collection: march(5) },
  }
}

// Ann weaves both lengths of a suit.
fn sound_draft() -> Draft {
  lengths = [marked(10, "suit"), marked(5, "suit")]
  wanted = Wanted { width: :double, weave: :twill, lengths, yarn_ready: march(1), wanted_by: none }
  pieces: List<List<JobPiece>> = [
    [JobPiece { job: "ann", metres: 10 }],
    [JobPiece { job: "ann", metres: 5 }],
  ]
  Draft {
    order: Order { customer: "Morrison", cloth_name: "Moss", wanted, pieces, quote: march(5) },
    jobs: Map.of_pairs([("ann", job_of(15))]),
  }
}

fn Draft.save(self, edit state: State, id: Str = "1") {
  state.orders.put(id, @order)
  for weaver, job in @jobs { state.jobs.put((id, weaver), job) }
}

fn broken_by_booking(spoil: fn(edit Draft)) -> Text {
  var draft = sound_draft()
  spoil(edit draft)
  broken_by_manager(mill(), state => draft.save(edit state))
}

test "the lengths have to add up, with each set on one loom" {
  rule = "the assigned lengths add up to the order"
  expect broken_by_booking(_ => {}) == ""
  expect broken_by_booking(draft => draft.jobs["ann"].metres = 14.99) == rule
  expect broken_by_booking(draft => draft.jobs["bo"] = job_of(1)) == rule
  expect broken_by_booking(draft => draft.jobs["bo"] = job_of(0)) == rule
  expect broken_by_booking(draft => draft.jobs["ann"].metres = 15.01) == rule
  expect broken_by_booking(draft => {
    draft.order.pieces[1][0].job = "bo"
    draft.jobs["ann"].metres = 10
  }) == rule

  expect broken_by_booking(draft => draft.order.wanted.lengths[0].metres = 10.01) == rule
  expect broken_by_booking(draft => {
    draft.order.pieces[1][0].job = "bo"
    draft.jobs = Map.of_pairs([("ann", job_of(10)), ("bo", job_of(5))])
  }) == "a matching set is in one job"
}

test "a job has to fit the van, the loom and the offered days" {
  rule = "weaving is between a delivery and a collection, by the quoted date"
  for day in [-2, 1, 5] {
    expect broken_by_booking(draft => draft.jobs["ann"].schedule.delivery = march(day)) == rule
  }

  expect broken_by_booking(draft => draft.jobs["ann"].schedule.days[0] = march(2)) == rule
  expect broken_by_booking(draft => draft.jobs["ann"].schedule.days[1] = march(5)) == rule
  expect broken_by_booking(draft => draft.order.wanted.yarn_ready = march(3)) == rule
  expect broken_by_booking(draft => draft.order.quote = march(4)) == rule
  expect broken_by_booking(draft => draft.order.wanted.weave = :check)
    == "a job suits its weaver's loom and round"
  expect broken_by_booking(draft => {
    draft.order.quote = march(23)
    draft.jobs["ann"].schedule = Schedule {
      delivery: march(19),
      days: [march(21)],
      collection: march(23),
    }
  }) == "a booked day is on offer"
}

test "what's booked stays booked" {
  var booked = mill()
  sound_draft().save(edit booked)
  order_rule = "only an order's pieces and date change, and it's only removed with its jobs"
  job_rule =
    "unless its order is revised, a job comes and goes with it, and only its return changes"
  expect broken_by_manager(booked, state => state.jobs.put(("1", "ann"), job_of(14))) == job_rule
  expect broken_by_manager(booked, state => state.jobs.put(("1", "bo"), job_of(1))) == job_rule
  expect broken_by_manager(booked, state => state.jobs.remove(("1", "ann"))) == job_rule
  expect broken_by_booking(draft => draft.jobs["ann"].returned = Return {
    date: march(5),
    days_worked: 2,
  }) == job_rule

  expect broken_by_manager(
    booked,
    state => _ = state.orders.update("1", order => order.quote = march(9)),
  ) == order_rule
  expect broken_by_manager(booked, state => state.orders.remove("1")) == order_rule
  expect broken_by_manager(booked, state => state.offers.remove("ann"))
    == "a booked day is on offer"
  expect broken_by_manager(
    booked,
    state => _ = state.weavers.update("ann", weaver => weaver.loom.width = :single),
  ) == "a job suits its weaver's loom and round"
}

fn draft_on(days: [Int]) -> Draft {
  var draft = sound_draft()
  draft.order.quote = march(12)
  draft.jobs["ann"].schedule = Schedule {
    delivery: march(2),
    days: days.map(day => march(day)),
    collection: march(12),
  }

  draft
}

test "a second job can't share a loom, even on the first one's day off" {
  var booked = mill()
  draft_on([5, 7]).save(edit booked)
  day = each(3..=9)
  expected = if 5 <= day <= 7 { "a loom has one job at a time" } else { "" }
  expect broken_by_manager(booked, state => draft_on([day]).save(edit state, "2")) == expected
}

fn mill_with_pace(starting_pace: StartingPace) -> State {
  var state = mill()
  state.weavers.put("ann", Weaver { ..weaver_on("west"), starting_pace })
  state
}

test "a job has to have enough different days for the pace" {
  rule = "a job has enough days for its weaver's pace"
  expect broken_by_manager(mill_with_pace(7.5), state => draft_on([3, 4]).save(edit state)) == ""
  expect broken_by_manager(mill_with_pace(7.49), state => draft_on([3, 4]).save(edit state)) == rule
  expect broken_by_manager(mill_with_pace(7.5), state => draft_on([3, 3]).save(edit state)) == rule
  expect broken_by_booking(draft => draft = draft_on([3, 8, 4])) == rule
}

test "the pace that counts is the one from the weaver's returns" {
  var slowed = mill()
  sound_draft().save(edit slowed)
  slowed.jobs.put(("1", "ann"), Job {
    ..job_of(15),
    returned: Return { date: march(9), days_worked: 5 },
  })

  expect broken_by_manager(slowed, state => draft_on([6, 7, 8, 9, 10]).save(edit state, "2")) == ""
  expect broken_by_manager(slowed, state => draft_on([6, 7, 8, 9]).save(edit state, "2"))
    == "a job has enough days for its weaver's pace"
}

test "a booking can't be late, or go to someone who has left" {
  expect broken_by_booking(draft => draft.order.wanted.wanted_by = march(5)) == ""
  expect broken_by_booking(draft => draft.order.wanted.wanted_by = march(4))
    == "an order is first quoted by the date that it's wanted"

  var closed = mill()
  closed.weavers.put("ann", Weaver { ..weaver_on("west"), is_active: false })
  expect broken_by_manager(closed, state => sound_draft().save(edit state))
    == "a closed account gets no new work"
}

test "a weaver gets no new work from the day after their cloth was due, until it's back" {
  var state = mill(), earlier = draft_on([-2])
  (due, is_back) = (each(-1..=2), each(false, true))
  earlier.jobs["ann"].schedule.collection = march(due)
  if is_back {
    earlier.jobs["ann"].returned = Return { date: march(1), days_worked: 1 }
  }

  earlier.save(edit state)
  expect broken_by_manager(state, after => sound_draft().save(edit after, "2"))
    == if due < 1 and not is_back { "an overdue weaver gets no new work" } else { "" }
}

test "a new job starts after its weaver's absence" {
  var state = mill()
  last = each(0..=8)
  state.weavers.put("ann", Weaver { ..weaver_on("west"), away_until: march(last) })
  expect broken_by_manager(state, after => draft_on([5, 7]).save(edit after))
    == if last >= 5 { "a new job has no day when its weaver is away" } else { "" }
}

test "an order can't be removed once its yarn may have left" {
  var booked = mill(), draft = sound_draft()
  day = each(0..=2)
  draft.jobs["ann"].schedule.delivery = march(day)
  draft.save(edit booked)
  broken = broken_by_manager(booked, state => {
    state.orders.remove("1")
    state.jobs.remove(("1", "ann"))
  })

  expect broken
    == if day > 1 {
      ""
    } else {
      "unless its order is revised, a job comes and goes with it, and only its return changes"
    }
}

test "a weaver can't change anyone's work, and sales staff can't change a weaver" {
  rule = "only staff change orders and jobs"
  expect broken_by(mill(), "sam", access.sales_role, state => sound_draft().save(edit state)) == ""
  expect broken_by(mill(), "bo", 0, state => sound_draft().save(edit state)) == rule

  var booked = mill()
  sound_draft().save(edit booked)
  returned = Job { ..job_of(15), returned: Return { date: march(5), days_worked: 2 } }
  expect broken_by(booked, "bo", 0, state => state.jobs.put(("1", "ann"), returned)) == rule

  managers_rule = "only the manager changes weavers and rounds"
  expect broken_by(
    mill(),
    "sam",
    access.sales_role,
    state => state.weavers.put("bo", weaver_on("west")),
  ) == managers_rule
  east = Round { name: "East Side", weekdays: [:monday] }
  expect broken_by(mill(), "sam", access.sales_role, state => state.rounds.put("east", east))
    == managers_rule
}

// Ann has returned a job that was booked for these days.
fn mill_with_return(days: [Int]) -> State {
  var state = mill(), draft = draft_on(days)
  draft.jobs["ann"].returned = Return { date: march(1), days_worked: 1 }
  draft.save(edit state)
  state
}

fn reopen(edit state: State) {
  _ = state.jobs.update(("1", "ann"), job => job.returned = none)
}

test "only the manager takes back a return, and the rest of the job stays as it was" {
  returned = mill_with_return([5, 7])
  expect broken_by_manager(returned, reopen) == ""
  expect broken_by(returned, "sam", access.sales_role, reopen)
    == "only the manager takes back a return"
  expect broken_by_manager(returned, state => state.jobs.put(("1", "ann"), job_of(15)))
    == "unless its order is revised, a job comes and goes with it, and only its return changes"
}

test "a job that's opened again can't share a loom, or be on one that doesn't suit it" {
  var returned = mill_with_return([5, 7])
  day = each(4..=8)
  draft_on([day]).save(edit returned, "2")
  expect broken_by_manager(returned, reopen)
    == if 5 <= day <= 7 { "a loom has one job at a time" } else { "" }

  _ = returned.weavers.update("ann", weaver => weaver.loom.width = :single)
  expect broken_by_manager(returned, reopen) == "a job suits its weaver's loom and round"
}

test "a job that's opened again can put its past days back on offer, but no others" {
  day = each(0..=2)
  var returned = mill_with_return([day, 7])
  returned.offers.put("ann", Offer { days: [march(7)] })
  expect broken_by_manager(returned, reopen) == "a booked day is on offer"

  broken = broken_by_manager(returned, state => {
    reopen(edit state)
    state.offers.put("ann", Offer { days: [march(day), march(7)] })
  })

  expect broken
    == if day < 1 {
      ""
    } else {
      "a job is only opened again if its coming days were on offer"
    }
}

test "a job with an id of its own is still held to its weaver's loom" {
  var booked = mill()
  draft_on([5, 7]).save(edit booked)
  day = each(4..=8)
  var draft = draft_on([day])
  for edit of_length in draft.order.pieces { of_length[0].job = "new" }
  draft.jobs = Map.of_pairs([("new", Job { ..draft.jobs["ann"], rebooked_to: "ann" })])
  expect broken_by_manager(booked, state => draft.save(edit state, "2"))
    == if 5 <= day <= 7 { "a loom has one job at a time" } else { "" }
}

// Ann is part of the way through a suit and a 45 m length, which are due on March 5. Bo has the
// same loom and days, and a 5 m length of the same order.
fn draft_under_way() -> Draft {
  var draft = sound_draft()
  draft.order = Order {
    ..draft.order,
    wanted: Wanted {
      ..draft.order.wanted,
      lengths: draft.order.wanted.lengths + [unmarked(45), unmarked(5)],
    },
    pieces: draft.order.pieces + [[piece_of("ann", 45)], [piece_of("bo", 5)]],
  }

  schedule = Schedule {
    delivery: march(-2),
    days: march(0).through(march(3)),
    collection: march(5),
  }

  draft.jobs = Map.of_pairs([("ann", Job { ..job_of(60), schedule }), ("bo", job_of(5))])
  draft
}

fn piece_of(job: Str, metres: Metres) -> JobPiece { JobPiece { job, metres } }

// Ann keeps the suit and 20 m, and Bo gets the other 25 m.
fn Draft.rebooked(self) -> Draft {
  var draft = copy self
  draft.order.pieces[2] = [piece_of("ann", 20), piece_of("new", 25)]
  (draft.order.first_quote, draft.order.quote) = (march(5), march(9))
  draft.jobs["ann"].metres = 35
  draft.jobs["ann"].schedule = Schedule {
    delivery: march(-2),
    days: [march(0), march(1)],
    collection: march(2),
  }

  schedule = Schedule { delivery: march(5), days: [march(6), march(7)], collection: march(9) }
  draft.jobs["new"] = Job { ..job_of(25), schedule, rebooked_to: "bo" }
  draft
}

fn broken_by_rebooking(
  spoil: fn(edit Draft),
  was: Draft = draft_under_way(),
  role: Int = access.manager_role,
) -> Text {
  var before = mill(), draft = was.rebooked()
  before.weavers.put("bo", weaver_on("west"))
  for weaver in ["ann", "bo"] {
    before.offers.put(weaver, Offer { days: march(0).through(march(20)) })
  }

  was.save(edit before)
  spoil(edit draft)
  broken_by(before, "boss", role, state => {
    _ = state.jobs.remove_range(:under("1"))
    draft.save(edit state)
  })
}

test "only the manager rebooks, and that changes just one job, the pieces and the date" {
  expect broken_by_rebooking(_ => {}) == ""
  expect broken_by_rebooking(_ => {}, role: access.sales_role)
    == "only the manager revises an order"
  expect broken_by_rebooking(draft => _ = draft.jobs.swap_remove("bo"))
    == "rebooking one job never changes another"

  rule = "only an order's pieces and date change, and it's only removed with its jobs"
  expect broken_by_rebooking(draft => draft.order.first_quote = none) == rule
  expect broken_by_rebooking(draft => draft.order.first_quote = march(9)) == rule
  expect broken_by_rebooking(draft => draft.order.wanted.lengths[2].metres = 44) == rule
  expect broken_by_booking(draft => draft.order.first_quote = march(2)) == rule
}

test "a rebooked job only gives up cloth and its coming days" {
  rule = "unless its order is revised, a job comes and goes with it, and only its return changes"
  expect broken_by_rebooking(draft => draft.jobs["ann"].metres = 60) == rule
  expect broken_by_rebooking(draft => draft.jobs["ann"].rebooked_to = "bo") == rule
  expect broken_by_rebooking(draft => draft.jobs["ann"].schedule.delivery = march(-5)) == rule
  expect broken_by_rebooking(draft => draft.jobs["ann"].schedule.days.push(march(2))) == rule
  for day in [-2, 1, 3, 9] {
    expect broken_by_rebooking(draft => draft.jobs["ann"].schedule.collection = march(day)) == rule
  }

  var returned = draft_under_way()
  returned.jobs["ann"].returned = Return { date: march(1), days_worked: 2 }
  expect broken_by_rebooking(_ => {}, returned) == rule
  expect broken_by_rebooking(
    draft => draft.jobs["ann"].schedule = returned.jobs["ann"].schedule,
    returned,
  ) == ""
}

test "a rebooked order still adds up, with each set in one job" {
  rule = "the assigned lengths add up to the order"
  expect broken_by_rebooking(draft => draft.order.pieces[2][1].metres = 24.99) == rule
  expect broken_by_rebooking(draft => draft.jobs["new"].metres = 24.99) == rule
  expect broken_by_rebooking(draft => draft.jobs["ann"].metres = 35.01) == rule
  expect broken_by_rebooking(draft => _ = draft.jobs.swap_remove("ann")) == rule
  expect broken_by_rebooking(draft => {
    draft.order.pieces[3][0].job = "new"
    draft.jobs["new"].metres = 30
  }) == rule

  expect broken_by_rebooking(draft => {
    draft.order.pieces[1][0].job = "new"
    for job in ["ann", "new"] { draft.jobs[job].metres = 30 }
  }) == "a matching set is in one job"
}

test "a new job is held to the rules of any other, and the new date waits for it" {
  expect broken_by_rebooking(draft => draft.order.quote = march(8))
    == "a new date is never before the van can collect all of the cloth"
  expect broken_by_rebooking(draft => draft.jobs["new"].schedule.days = [march(6)])
    == "a job has enough days for its weaver's pace"
  expect broken_by_rebooking(draft => draft.jobs["new"].schedule = job_of(25).schedule)
    == "a loom has one job at a time"
}

test "a new date waits for the next van to overdue cloth" {
  var state = mill(), draft = draft_on([-3])
  (due, is_back, date) = (each(0..=2), each(false, true), each(0..=2))
  draft.jobs["ann"].schedule.collection = march(due)
  if is_back {
    draft.jobs["ann"].returned = Return { date: march(1), days_worked: 1 }
  }

  draft.save(edit state)
  expect job_rules.are_back_by(state, "1", march(date), march(1))
    == (date >= if due < 1 and not is_back { 2 } else { due })
}

fn change_west(edit state: State, weekdays: Timetable) {
  state.rounds.put("west", Round { name: "West", weekdays })
}

test "only the manager changes a round, and nothing else changes with it" {
  expect broken_by(mill(), "sam", access.sales_role, state => change_west(edit state, [:monday]))
    == "only the manager changes weavers and rounds"

  broken = broken_by_manager(mill_with_return([5, 7]), state => {
    change_west(edit state, [:tuesday, :friday])
    match each(0..5) {
      0 => state.rounds.put("east", Round { name: "East", weekdays: [:monday] })
      1 => state.weavers.put("bo", weaver_on("west"))
      2 => state.offers.remove("ann")
      3 => _ = state.orders.update("1", order => order.first_quote = order.quote)
      else => reopen(edit state)
    }
  })

  expect broken == "changing a round changes nothing else"
}

const vans_rule = "a round keeps the vans that its overdue cloth needs"

// Ann's van calls on Mondays and Fridays, which include today and the 5th.
fn mill_with_job(delivery: Int, collection: Int, quote: Int) -> State {
  var state = mill(), draft = draft_on([delivery + 1])
  change_west(edit state, [:monday, :friday])
  state.offers.put("ann", Offer { days: [march(delivery + 1)] })
  draft.order.quote = march(quote)
  draft.jobs["ann"].schedule.delivery = march(delivery)
  draft.jobs["ann"].schedule.collection = march(collection)
  draft.save(edit state)
  state
}

test "a coming call's weekday can be dropped, but then its job can't be opened again" {
  (delivery, collection, needs_monday, needs_friday) = each(
    (-6, -2, false, false),
    (-2, 1, true, false),
    (-6, 5, false, true),
    (1, 5, true, true),
    (355, 362, false, true),
  )
  (kept, is_refused) = each((van.Weekday.friday, needs_monday), (van.Weekday.monday, needs_friday))
  var state = mill_with_job(delivery, collection, quote: max(collection, 8))
  expect broken_by_manager(state, after => change_west(edit after, [kept])) == ""

  returned = Return { date: march(1), days_worked: 1 }
  _ = state.jobs.update(("1", "ann"), job => job.returned = returned)
  expect broken_by_manager(state, after => change_west(edit after, [kept])) == ""
  change_west(edit state, [kept])
  expect broken_by_manager(state, reopen)
    == if is_refused { "a job is only opened if its coming vans still run" } else { "" }
}

test "a job is only opened again if its order's date waits for a van to it" {
  (due, quote) = (each(-2, 1, 5), each(0..=6))
  var state = mill_with_job(-6, due, quote)
  returned = Return { date: march(-2), days_worked: 1 }
  _ = state.jobs.update(("1", "ann"), job => job.returned = returned)

  // Today's van only counts for a job that's booked on it.
  is_too_soon = quote < if due == 1 { 1 } else { 5 }
  expect broken_by_manager(state, reopen)
    == if is_too_soon {
      "a job is only opened again if it can be back by its order's date"
    } else {
      ""
    }
}

fn broken_with_overdue_cloth(quote: Int, weekdays: Timetable) -> Text {
  broken_by_manager(mill_with_job(-6, -2, quote), state => change_west(edit state, weekdays))
}

test "overdue cloth keeps a van by its order's date, if it had one" {
  expect broken_with_overdue_cloth(5, [:thursday]) == ""
  expect broken_with_overdue_cloth(6, [:saturday]) == ""
  expect broken_with_overdue_cloth(5, [:saturday]) == vans_rule
  expect broken_with_overdue_cloth(0, [:saturday]) == ""

  // Today's van may or may not have called.
  expect broken_with_overdue_cloth(5, [:monday]) == vans_rule
  expect broken_with_overdue_cloth(1, [:friday]) == vans_rule
  expect broken_with_overdue_cloth(4, [:monday]) == ""
}

// Runs the server through weeks of random work, and compares its replies with a ledger: a plain
// record of what the mill has been told and has promised, kept from those replies alone. The ledger
// shares no code with the server. Days are counted as `march` does, and there's just one round.
import json { Json }
import random
import time { Date }
import server/scenarios { kill, move_clock, start }
import ./samples { march }
import ./scenes/mill { Job, Metres, Mill, Order, day_of, log_in, offer, twill, with_mill }

with scenarios

// ## The ledger

data Line is Json { metres: Metres, matching_set: Text? = none }
data Stop { order: Text, job: Text }
data Sheet is Json { deliver: Set<Stop>, collect: Set<Stop>, overdue: Set<Stop> }

data Return { order: Text, job: Job, days_worked: Int }

// A test makes too few returns for any but the last ten to drop out of a weaver's pace.
data Ledger {
  today: Int = 1,
  weekdays: List<Int> = [2, 5],  // the van's, where Monday is 1
  offered: Set<(Text, Date)> = Set(),
  away_until: Map<Text, Date> = Map(),  // by weaver
  open: List<(Text, Job)> = [],         // each with its order's id
  returns: List<Return> = [],
  yarn_ready: Map<Text, Int> = Map(),        // by order
  finishing_dates: Map<Text, Date> = Map(),  // the same
}

fn Ledger.is_van_day(self, date: Date) -> Bool { @weekdays.has(date.weekday()) }

// The jobs that the van's sheet has to deliver and to collect, or none if there's no sheet.
fn Ledger.sheet(self, date: Date) -> Sheet? {
  (deliver, collect) = (@calls(job => job.delivery == date), @calls(job => job.collection == date))
  if deliver.is_empty() and collect.is_empty() and not @is_van_day(date) { return none }
  overdue = @calls(job => job.collection < date and job.collection < march(@today))
  Sheet { deliver, collect, overdue }
}

fn Ledger.calls(self, is_listed: fn(Job) -> Bool) -> Set<Stop> {
  listed = @open.filter(((_, job)) => is_listed(job))
  Set.of(listed.map(((order, job)) => Stop { order, job: job.job }))
}

// Whether the van could call on these weekdays instead, and still fetch overdue cloth in time.
fn Ledger.could_change_to(self, weekdays: [Int]) -> Bool {
  today = march(@today)
  @open.all(((order, job)) => {
    if job.collection >= today { return true }

    in_time = today.through(@finishing_dates[order])
    had = in_time.filter(day => @is_van_day(day))
    left = in_time.filter(day => weekdays.has(day.weekday()))
    left.any(day => day > today) or had.all(day => left.has(day))
  })
}

// In centimetres a day, for a starting pace of 10 m.
fn Ledger.pace(self, weaver: Str) -> Int {
  own = @returns.filter(returned => returned.job.weaver == weaver and returned.job.metres >= 5)
  days = own.sum(returned => returned.days_worked)
  (own.sum(returned => returned.job.metres.units) + 1_000 * max(5 - days, 0)) / max(days, 5)
}

fn Ledger.booked(self, weaver: Str) -> List<Date> {
  @open.filter(((_, job)) => job.weaver == weaver).flat_map(((_, job)) => job.days).sorted()
}

fn Ledger.can_work(self, weaver: Str, date: Date) -> Bool {
  @offered.has((copy weaver, date)) and (@away_until.get(weaver) is not some(last) or last < date)
}

fn Ledger.is_loom_busy(self, weaver: Str, date: Date) -> Bool {
  @open.any(((_, job)) => {
    job.weaver == weaver and job.days.any(day => day <= date) and job.days.any(day => day >= date)
  })
}

// Whether a returned job could be open again, and keep rule 5.
fn Ledger.could_reopen(self, job: Job) -> Bool {
  span = job.days[0].through(job.days[job.days.size - 1])
  not span.any(day => @is_loom_busy(job.weaver, day))
    and job.days.all(day => day < march(@today) or @offered.has((job.weaver, day)))
    and [job.delivery, job.collection].all(day => day < march(@today) or @is_van_day(day))
}

fn Ledger.is_overdue(self, weaver: Str) -> Bool {
  @open.any(((_, job)) => job.weaver == weaver and job.collection < march(@today))
}

// The first day by which this weaver could have all of the cloth back, if they wove it alone.
fn Ledger.could_finish(self, weaver: Str, metres: Metres, yarn_ready: Int) -> Date? {
  if @is_overdue(weaver) { return none }

  var has_yarn = false, woven = 0
  for day in max(yarn_ready, @today + 1)..@today + 60 {
    date = march(day)
    if woven >= metres.units {
      if @is_van_day(date) { return date }
    } else if @is_loom_busy(weaver, date) {
      woven = 0
    } else if has_yarn and @can_work(weaver, date) {
      woven += @pace(weaver)
    }

    has_yarn = has_yarn or @is_van_day(date)
  }

  none
}

// Expects an order's reply to keep rules 1 and 2 in NOTES.md.
fn Order.expect_to_make_up(self, lines: [Line]) {
  expect @lines() == lines
  for length in @lengths {
    expect length.pieces.sum(piece => piece.metres) == length.metres
    expect length.pieces.size == 1 or length.pieces.all(piece => piece.metres >= 5)
    if length.matching_set is none { continue }
    same_set = @lengths.filter(other => other.matching_set == length.matching_set)
    expect same_set.all(other => other.pieces.all(piece => piece.job == length.pieces[0].job))
  }

  expect @jobs.sum(job => job.metres) == lines.sum(line => line.metres)
  for job in @jobs {
    expect job.metres == @pieces_of(job).sum(piece => piece.metres)
    expect @lengths.all(
      length => length.pieces.all(piece => piece.job != job.job or piece.weaver == job.weaver)
    )
  }
}

fn Order.lines(self) -> List<Line> {
  @lengths.map(length => Line { metres: length.metres, matching_set: length.matching_set })
}

fn Order.pieces_of(self, job: Job) -> List<Line> {
  @lengths.flat_map(
    length => length.pieces
      .filter(piece => piece.job == job.job)
      .map(piece => Line { metres: piece.metres, matching_set: length.matching_set })
  )
}

// Expects a new job to keep rules 3, 5 and 8, and records it.
fn Ledger.add_job(edit self, order: Str, job: Job, yarn_ready: Int) {
  expect not @is_overdue(job.weaver)
  expect @is_van_day(job.delivery) and @is_van_day(job.collection)
  expect job.delivery > march(@today) and job.delivery >= march(yarn_ready)
  expect job.days.all(day => job.delivery < day < job.collection and @can_work(job.weaver, day))
  expect Set.of(job.days).size == job.metres.units.ceil_div(@pace(job.weaver))
  span = job.days[0].through(job.days[job.days.size - 1])
  expect job.days.is_sorted() and not span.any(day => @is_loom_busy(job.weaver, day))
  @open.push((order, job))
}

fn Ledger.book(edit self, order: Order, lines: [Line], yarn_ready: Int) {
  order.expect_to_make_up(lines)
  expect order.jobs.map(job => job.collection).max() == order.finishing_date
  expect order.first_quoted == order.finishing_date
  for job in order.jobs { @add_job(order.id, job, yarn_ready) }
  @yarn_ready[order.id] = yarn_ready
  @finishing_dates[order.id] = order.finishing_date
}

fn Ledger.next_van(self) -> Date {
  march(@today + 1).through(march(@today + 7)).first_where(date => @is_van_day(date))
    else panic("the van calls every week")
}

// The pieces that a weaver keeps, given how much of each is woven.
fn kept_pieces(pieces: [Line], woven: [Metres]) -> List<Line> {
  var spoiled = Set<Text>(), kept = List<Line>()
  for at, piece in pieces {
    if piece.matching_set is some(name) and woven[at] < piece.metres { spoiled.add(name) }
  }

  for at, piece in pieces {
    if piece.matching_set is some(name) and spoiled.has(name) { continue }
    var metres = woven[at]
    if metres < piece.metres {
      while piece.metres - metres < 5 { metres -= 0.01 }
      if metres < 5 { continue }
    }

    kept.push(Line { ..piece, metres })
  }

  kept
}

// Shrinks a job, and returns what's left of it.
fn Ledger.shrink(edit self, order: Str, job: Job, metres: Metres) -> Job? {
  var shrunk = Job { ..job, metres }
  if @returns.find_where(each => each.order == order and each.job == job) is some(at) {
    @returns[at].job = shrunk
    if metres == 0 { _ = @returns.remove(at) }
  } else {
    shrunk.days.retain(day => day <= march(@today))
    if @next_van() < job.collection { shrunk.collection = @next_van() }
    @open.retain(((id, other)) => id != order or other != job)
    if metres > 0 { @open.push((order, shrunk)) }
  }

  if metres > 0 { shrunk } else { none }
}

fn Ledger.go_away(edit self, weaver: Str, last: Int) {
  @away_until[weaver] = march(last)
  (first, booked) = (march(@today), @booked(weaver))
  @offered.retain(
    ((id, day)) => id != weaver or not (first <= day <= march(last)) or booked.has(day)
  )
}

// Expects a rebooking's reply to keep the rules, and records and returns its new jobs.
fn Ledger.rebook(edit self, was: Order, order: Order, job: Job, yarn_ready: Int) -> List<Job> {
  order.expect_to_make_up(was.lines())
  expect order.first_quoted == was.first_quoted
  for other in was.jobs.filter(other => other != job) {
    expect order.jobs.has(other) and order.pieces_of(other) == was.pieces_of(other)
  }

  added = order.jobs.filter(new => was.jobs.all(other => other.job != new.job))
  for new in added { @add_job(order.id, new, yarn_ready) }

  @expect_new_date(order)
  added
}

// Expects an order's date to be the first by which the van can have collected all of its cloth, and
// records it.
fn Ledger.expect_new_date(edit self, order: Order) {
  collections = order.jobs.map(each => {
    is_overdue = @open.has((order.id, each)) and each.collection < march(@today)
    if is_overdue { @next_van() } else { each.collection }
  })

  expect collections.max() == order.finishing_date
  @finishing_dates[order.id] = order.finishing_date
}

// Records that a return was taken back, and expects its order to keep rule 4.
fn Ledger.reopen(edit self, was: Order, order: Order, job: Job) {
  @returns.retain(each => each.order != order.id or each.job != job)
  @open.push((order.id, job))
  expect order == Order { ..was, finishing_date: order.finishing_date }
  if job.collection < march(@today) {
    @expect_new_date(order)
  } else {
    expect job.collection <= order.finishing_date and order == was
  }
}

// ## A few weeks at the mill

// A session lasts 30 days.
fn Mill.log_in_again(edit self) {
  (@boss, @sam) = (log_in("boss"), log_in("sam"))
  (@ann.client, @bo.client) = (log_in("ann"), log_in("bo"))
}

// Orders up to three lengths. It's only refused if neither weaver could have done it alone.
fn Mill.order_something(self, edit ledger: Ledger, edit rng: random.Rng) {
  var lines = List<Line>()
  for _ in 0..=rng.below(3) {
    matching_set: Text? = if rng.below(3) == 0 { "suit" } else { none }
    lines.push(Line { metres: Metres.units(100 + rng.below(2_500)), matching_set })
  }

  (yarn_ready, wanted_by) = (ledger.today - 2 + rng.below(8), march(ledger.today + rng.below(25)))
  dates = ",\"yarn_ready\":\"{march(yarn_ready)}\",\"wanted_by\":\"{wanted_by}\""
  body = twill(json.encode(lines), dates)
  total = lines.sum(line => line.metres)
  alone = @weavers().filter_map(weaver => ledger.could_finish(weaver.id, total, yarn_ready)).min()

  (quote, reply) = (@sam.post("/quotes", body), @sam.post("/orders", body))
  if reply.status() != 201 {
    expect reply.status() == 409 and quote.body == reply.body
    expect alone is not some(date) or wanted_by < date
    return
  }

  order = json.decode<Order>(reply.body)
  expect quote.text_at("finishing_date") == "{order.finishing_date}"
  expect order.finishing_date <= wanted_by
  expect alone is not some(date) or time.days_between(date, order.finishing_date) <= 7
  ledger.book(order, lines, yarn_ready)
}

fn Mill.change_days(self, edit ledger: Ledger, edit rng: random.Rng) {
  (weaver, first) = (@weavers()[rng.below(2)], ledger.today + rng.below(14))
  date = march(first)
  if rng.below(2) == 0 {
    expect offer(weaver, first, first + 6).status() == 200
    for each_day in date.through(march(first + 6)) { ledger.offered.add((weaver.id, each_day)) }
    return
  }

  status = weaver.client.delete("/weavers/{weaver.id}/days/{date}").status()
  if ledger.booked(weaver.id).has(date) {
    expect status == 409
  } else {
    expect status == if ledger.offered.has((weaver.id, date)) { 204 } else { 404 }
    _ = ledger.offered.swap_remove((weaver.id, date))
  }
}

// Whatever is booked, an absence can be recorded, shortened or ended.
fn Mill.change_absence(self, edit ledger: Ledger, edit rng: random.Rng) {
  (weaver, last) = (@weavers()[rng.below(2)], ledger.today - 3 + rng.below(10))
  work = ["orders", "jobs"].flat_map(name => scenarios.stored_rows(name))
  expect @set_away(weaver, last).status() == 200
  expect ["orders", "jobs"].flat_map(name => scenarios.stored_rows(name)) == work
  ledger.go_away(weaver.id, last)
}

// Adds a weekday, drops one, or does both.
fn Mill.change_vans(self, edit ledger: Ledger, edit rng: random.Rng) {
  var weekdays = copy ledger.weekdays
  if rng.below(3) > 0 { _ = weekdays.remove(rng.below(weekdays.size)) }
  if weekdays.is_empty() or rng.below(3) > 0 { _ = weekdays.push_unique(1 + rng.below(7)) }

  names = ["monday", "tuesday", "wednesday", "thursday", "friday", "saturday", "sunday"]
  status = @change_round(weekdays.map(weekday => copy names[weekday - 1])).status()
  expect status == if ledger.could_change_to(weekdays) { 200 } else { 409 }
  if status == 200 { ledger.weekdays = weekdays }
}

// Returns a job if its weaver has had the yarn, and otherwise tries to cancel its order.
fn Mill.end_a_job(self, edit ledger: Ledger, edit rng: random.Rng) {
  if ledger.open.is_empty() or ledger.returns.size == 10 { return }
  at = rng.below(ledger.open.size)
  (id, job) = copy ledger.open[at]
  days_held = time.days_between(job.delivery, march(ledger.today))
  if days_held > 0 {
    days_worked = 1 + rng.below(days_held)
    body = json.object().put("days_worked", days_worked).finish()
    expect @sam.put("/orders/{id}/jobs/{job.job}/return", body).status() == 204
    ledger.returns.push(Return { order: id, job, days_worked })
    _ = ledger.open.remove(at)
    return
  }

  jobs = json.decode<Order>(@sam.get("/orders/{id}").body).jobs
  has_left = jobs.any(other => other.delivery <= march(ledger.today))
  expect @sam.delete("/orders/{id}").status() == if has_left { 409 } else { 204 }
  if not has_left { ledger.open.retain(((other, _)) => other != id) }
}

fn Mill.take_back_something(self, edit ledger: Ledger, edit rng: random.Rng) {
  if ledger.returns.is_empty() { return }
  Return { order, job, .. } = copy ledger.returns[rng.below(ledger.returns.size)]
  was = json.decode<Order>(@sam.get("/orders/{order}").body)
  status = @boss.delete("/orders/{order}/jobs/{job.job}/return").status()
  expect status == if ledger.could_reopen(job) { 204 } else { 409 }
  if status == 204 {
    ledger.reopen(was, json.decode<Order>(@sam.get("/orders/{order}").body), job)
  }
}

fn woven_at_random(pieces: [Line], edit rng: random.Rng) -> List<Metres> {
  pieces.map(piece => match rng.below(4) {
    0 => 0
    1 => piece.metres
    else => Metres.units(rng.below(piece.metres.units))
  })
}

// Rebooks an open or a returned job. There's only no room if neither weaver could do the rest
// alone.
fn Mill.rebook_something(self, edit ledger: Ledger, edit rng: random.Rng) {
  jobs: List<(Text, Job)> = ledger.open + ledger.returns.map(each => (each.order, each.job))
  (id, job) = rng.choice(jobs) else return
  was = json.decode<Order>(@sam.get("/orders/{id}").body)
  pieces = was.pieces_of(job)
  is_waiting = ledger.open.has((id, job)) and job.days[0] > march(ledger.today)
  gives_woven = rng.below(5) > 0
  woven = if not gives_woven or (is_waiting and rng.below(4) > 0) {
    pieces.map(_ => Metres.units(0))
  } else {
    woven_at_random(pieces, edit rng)
  }

  (away_until, yarn_ready) = (ledger.today - 3 + rng.below(8), ledger.today - 2 + rng.below(8))
  gives_absence = rng.below(3) > 0
  var body = json.object().put("yarn_ready", march(yarn_ready))
  if gives_woven { body = body.put("woven", woven) }
  if gives_absence { body = body.put("away_until", march(away_until)) }
  reply = @boss.post("/orders/{id}/jobs/{job.job}/rebook", body.finish())

  var then = copy ledger
  kept = kept_pieces(pieces, woven)
  shrunk = then.shrink(id, job, kept.sum(piece => piece.metres))
  if gives_absence { then.go_away(job.weaver, away_until) }
  (rest, ready) = (job.metres - (shrunk?.metres else 0), max(yarn_ready, ledger.yarn_ready[id]))
  able = @weavers().filter(weaver => not ledger.is_overdue(weaver.id))
  alone = able.filter_map(weaver => then.could_finish(weaver.id, rest, ready)).min()

  // Cloth that's back at the mill counts as good unless the manager says otherwise.
  is_all_good = if gives_woven { woven.sum() == job.metres } else { not ledger.open.has((id, job)) }
  if is_all_good {
    expect reply.status() == 400 and reply.text_at("error") == "bad_woven"
  } else if is_waiting and woven.sum() > 0 {
    expect reply.text_at("error") == "not_started"
  } else if reply.status() != 200 {
    expect reply.text_at("error") == "no_room" and alone is none
  } else {
    order = json.decode<Order>(reply.body)
    expect order.jobs.first_where(each => each.job == job.job) == shrunk
      and order.pieces_of(job) == kept
    for new in then.rebook(was, order, job, ready) {
      expect not ledger.is_overdue(new.weaver)
      if alone is some(date) {
        expect new.collection <= was.finishing_date or new.collection <= date
        expect time.days_between(date, new.collection) <= 7
      }
    }

    ledger = then
  }
}

fn Mill.expect_to_agree_with(self, ledger: Ledger) {
  today = march(ledger.today)
  for weaver in @weavers() {
    path = "/weavers/{weaver.id}"
    offered = ledger.offered.keys().filter(((id, date)) => id == weaver.id and date >= today)
    days = weaver.client.get("{path}/days")
    expect days.json_at("offered") == json.encode(offered.map(((_, date)) => date).sorted())
    expect days.json_at("booked")
      == json.encode(ledger.booked(weaver.id).filter(date => date >= today))
    shown = weaver.client.get(path)
    expect shown.json_at("pace") == "{Metres.units(ledger.pace(weaver.id))}"
    expect shown.json_at("overdue") == "{ledger.is_overdue(weaver.id)}"
    if ledger.away_until.get(weaver.id) is some(last) and last >= today {
      expect shown.text_at("away_until") == "{last}"
    } else {
      expect not shown.contains("away_until")
    }

    jobs =
      ledger.open.filter(((_, job)) => job.weaver == weaver.id).sorted_by(((_, job)) => job.days[0])
    work = weaver.client.get("{path}/jobs")
    expect work.int_at("jobs.size") == jobs.size
    for at, (id, job) in jobs {
      expect work.text_at("jobs.{at}.order") == id
        and work.json_at("jobs.{at}.metres") == "{job.metres}"
      expect work.text_at("jobs.{at}.job") == job.job
      expect work.json_at("jobs.{at}.days") == json.encode(job.days)
      expect work.text_at("jobs.{at}.delivery") == "{job.delivery}"
      expect work.text_at("jobs.{at}.collection") == "{job.collection}"
    }
  }

  calls = ledger.open.flat_map(((_, job)) => [job.delivery, job.collection])
  for date in Set.of(calls + today.through(march(ledger.today + 6))) {
    reply = @sheet(day_of(date))
    if ledger.sheet(date) is some(sheet) {
      expect json.decode<Sheet>(reply.body) == sheet
    } else {
      expect reply.text_at("error") == "not_a_van_day"
    }
  }
}

test "the replies agree with a plain ledger, as orders, returns, rebookings and vans go by" {
  set_time_limit(5m)
  var rng = random.new(each(0..12)), ledger = Ledger {}
  with_mill(opened => {
    var mill = copy opened
    for weaver in mill.weavers() {
      for date in march(1).through(march(31)) { ledger.offered.add((weaver.id, date)) }
    }

    for _ in 0..102 {
      match rng.below(17) {
        0..=3 => mill.order_something(edit ledger, edit rng)
        4 | 5 => mill.change_days(edit ledger, edit rng)
        6..=8 => mill.end_a_job(edit ledger, edit rng)
        9 => mill.take_back_something(edit ledger, edit rng)
        10..=12 => mill.rebook_something(edit ledger, edit rng)
        13 => mill.change_vans(edit ledger, edit rng)
        14 => mill.change_absence(edit ledger, edit rng)
        else => {
          move_clock(scenarios.day * 2)
          ledger.today += 2
          if ledger.today % 20 == 1 { mill.log_in_again() }
        }
      }

      mill.expect_to_agree_with(ledger)
    }

    kill()
    start([])
    mill.expect_to_agree_with(ledger)
  })
}

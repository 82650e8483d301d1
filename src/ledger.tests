// A plain record of what the mill has been told and has promised, kept from its replies alone. It
// shares no code with the server. Days are counted as `march` does, and there's just one round.
import json { Json }
import time { Date }
import ./samples { march }

pub type Metres = Decimal(2)

pub data Line is Json { metres: Metres, matching_set: Text? = none }
pub data Piece { job: Text, weaver: Text, metres: Metres }
pub data Length { metres: Metres, matching_set: Text?, pieces: List<Piece> }

pub data Job {
  job: Text,
  weaver: Text,
  metres: Metres,
  delivery: Date,
  days: List<Date>,
  collection: Date,
}

pub data Order is Json {
  id: Text,
  finishing_date: Date,
  first_quoted: Date,
  lengths: List<Length>,
  jobs: List<Job>,
}

pub data Stop { order: Text, job: Text }
pub data Sheet is Json { deliver: Set<Stop>, collect: Set<Stop>, overdue: Set<Stop> }

pub data Return { order: Text, job: Job, days_worked: Int }

// A test makes too few returns for any but the last ten to drop out of a weaver's pace.
pub data Ledger {
  today: Int = 1,
  weekdays: List<Int> = [2, 5],  // the van's, where Monday is 1
  offered: Set<(Text, Date)> = Set(),
  away_until: Map<Text, Date> = Map(),  // by weaver
  open: List<(Text, Job)> = [],         // each with its order's id
  returns: List<Return> = [],
  yarn_ready: Map<Text, Int> = Map(),        // by order
  finishing_dates: Map<Text, Date> = Map(),  // the same
}

fn Ledger.is_van_day(self, date: Date) -> Bool { @weekdays.has(date.weekday()) }

// The jobs that the van's sheet has to deliver and to collect, or none if there's no sheet.
pub fn Ledger.sheet(self, date: Date) -> Sheet? {
  (deliver, collect) = (@calls(job => job.delivery == date), @calls(job => job.collection == date))
  if deliver.is_empty() and collect.is_empty() and not @is_van_day(date) { return none }
  overdue = @calls(job => job.collection < date and job.collection < march(@today))
  Sheet { deliver, collect, overdue }
}

fn Ledger.calls(self, is_listed: fn(Job) -> Bool) -> Set<Stop> {
  listed = @open.filter(((_, job)) => is_listed(job))
  Set.of(listed.map(((order, job)) => Stop { order, job: job.job }))
}

// Whether the van could call on these weekdays instead, and still fetch overdue cloth in time.
pub fn Ledger.could_change_to(self, weekdays: [Int]) -> Bool {
  today = march(@today)
  @open.all(((order, job)) => {
    if job.collection >= today { return true }

    in_time = today.through(@finishing_dates[order])
    had = in_time.filter(day => @is_van_day(day))
    left = in_time.filter(day => weekdays.has(day.weekday()))
    left.any(day => day > today) or had.all(day => left.has(day))
  })
}

// In centimetres a day, for a starting pace of 10 m.
pub fn Ledger.pace(self, weaver: Str) -> Int {
  own = @returns.filter(returned => returned.job.weaver == weaver and returned.job.metres >= 5)
  days = own.sum(returned => returned.days_worked)
  (own.sum(returned => returned.job.metres.units) + 1_000 * max(5 - days, 0)) / max(days, 5)
}

pub fn Ledger.booked(self, weaver: Str) -> List<Date> {
  @open.filter(((_, job)) => job.weaver == weaver).flat_map(((_, job)) => job.days).sorted()
}

fn Ledger.can_work(self, weaver: Str, date: Date) -> Bool {
  @offered.has((copy weaver, date)) and (@away_until.get(weaver) is not some(last) or last < date)
}

fn Ledger.is_loom_busy(self, weaver: Str, date: Date) -> Bool {
  @open.any(((_, job)) => {
    job.weaver == weaver and job.days.any(day => day <= date) and job.days.any(day => day >= date)
  })
}

// Whether a returned job could be open again, and keep rule 5.
pub fn Ledger.could_reopen(self, job: Job) -> Bool {
  span = job.days[0].through(job.days[job.days.size - 1])
  not span.any(day => @is_loom_busy(job.weaver, day))
    and job.days.all(day => day < march(@today) or @offered.has((job.weaver, day)))
    and [job.delivery, job.collection].all(day => day < march(@today) or @is_van_day(day))
}

pub fn Ledger.is_overdue(self, weaver: Str) -> Bool {
  @open.any(((_, job)) => job.weaver == weaver and job.collection < march(@today))
}

// The first day by which this weaver could have all of the cloth back, if they wove it alone.
pub fn Ledger.could_finish(self, weaver: Str, metres: Metres, yarn_ready: Int) -> Date? {
  if @is_overdue(weaver) { return none }

  var has_yarn = false, woven = 0
  for day in max(yarn_ready, @today + 1)..@today + 60 {
    date = march(day)
    if woven >= metres.units {
      if @is_van_day(date) { return date }
    } else if @is_loom_busy(weaver, date) {
      woven = 0
    } else if has_yarn and @can_work(weaver, date) {
      woven += @pace(weaver)
    }

    has_yarn = has_yarn or @is_van_day(date)
  }

  none
}

// Expects an order's reply to keep rules 1 and 2 in NOTES.md.
fn Order.expect_to_make_up(self, lines: [Line]) {
  expect @lines() == lines
  for length in @lengths {
    expect length.pieces.sum(piece => piece.metres) == length.metres
    expect length.pieces.size == 1 or length.pieces.all(piece => piece.metres >= 5)
    if length.matching_set is none { continue }
    same_set = @lengths.filter(other => other.matching_set == length.matching_set)
    expect same_set.all(other => other.pieces.all(piece => piece.job == length.pieces[0].job))
  }

  expect @jobs.sum(job => job.metres) == lines.sum(line => line.metres)
  for job in @jobs {
    expect job.metres == @pieces_of(job).sum(piece => piece.metres)
    expect @lengths.all(
      length => length.pieces.all(piece => piece.job != job.job or piece.weaver == job.weaver)
    )
  }
}

fn Order.lines(self) -> List<Line> {
  @lengths.map(length => Line { metres: length.metres, matching_set: length.matching_set })
}

pub fn Order.pieces_of(self, job: Job) -> List<Line> {
  @lengths.flat_map(
    length => length.pieces
      .filter(piece => piece.job == job.job)
      .map(piece => Line { metres: piece.metres, matching_set: length.matching_set })
  )
}

// Expects a new job to keep rules 3, 5 and 8, and records it.
fn Ledger.add_job(edit self, order: Str, job: Job, yarn_ready: Int) {
  expect not @is_overdue(job.weaver)
  expect @is_van_day(job.delivery) and @is_van_day(job.collection)
  expect job.delivery > march(@today) and job.delivery >= march(yarn_ready)
  expect job.days.all(day => job.delivery < day < job.collection and @can_work(job.weaver, day))
  expect Set.of(job.days).size == job.metres.units.ceil_div(@pace(job.weaver))
  span = job.days[0].through(job.days[job.days.size - 1])
  expect job.days.is_sorted() and not span.any(day => @is_loom_busy(job.weaver, day))
  @open.push((order, job))
}

pub fn Ledger.book(edit self, order: Order, lines: [Line], yarn_ready: Int) {
  order.expect_to_make_up(lines)
  expect order.jobs.map(job => job.collection).max() == order.finishing_date
  expect order.first_quoted == order.finishing_date
  for job in order.jobs { @add_job(order.id, job, yarn_ready) }
  @yarn_ready[order.id] = yarn_ready
  @finishing_dates[order.id] = order.finishing_date
}

fn Ledger.next_van(self) -> Date {
  march(@today + 1).through(march(@today + 7)).first_where(date => @is_van_day(date))
    else panic("the van calls every week")
}

// The pieces that a weaver keeps, given how much of each is woven.
pub fn kept_pieces(pieces: [Line], woven: [Metres]) -> List<Line> {
  var spoiled = Set<Text>(), kept = List<Line>()
  for at, piece in pieces {
    if piece.matching_set is some(name) and woven[at] < piece.metres { spoiled.add(name) }
  }

  for at, piece in pieces {
    if piece.matching_set is some(name) and spoiled.has(name) { continue }
    var metres = woven[at]
    if metres < piece.metres {
      while piece.metres - metres < 5 { metres -= 0.01 }
      if metres < 5 { continue }
    }

    kept.push(Line { ..piece, metres })
  }

  kept
}

// Shrinks a job, and returns what's left of it.
pub fn Ledger.shrink(edit self, order: Str, job: Job, metres: Metres) -> Job? {
  var shrunk = Job { ..job, metres }
  if @returns.find_where(each => each.order == order and each.job == job) is some(at) {
    @returns[at].job = shrunk
    if metres == 0 { _ = @returns.remove(at) }
  } else {
    shrunk.days.retain(day => day <= march(@today))
    if @next_van() < job.collection { shrunk.collection = @next_van() }
    @open.retain(((id, other)) => id != order or other != job)
    if metres > 0 { @open.push((order, shrunk)) }
  }

  if metres > 0 { shrunk } else { none }
}

pub fn Ledger.go_away(edit self, weaver: Str, last: Int) {
  @away_until[weaver] = march(last)
  (first, booked) = (march(@today), @booked(weaver))
  @offered.retain(
    ((id, day)) => id != weaver or not (first <= day <= march(last)) or booked.has(day)
  )
}

// Expects a rebooking's reply to keep the rules, and records and returns its new jobs.
pub fn Ledger.rebook(edit self, was: Order, order: Order, job: Job, yarn_ready: Int) -> List<Job> {
  order.expect_to_make_up(was.lines())
  expect order.first_quoted == was.first_quoted
  for other in was.jobs.filter(other => other != job) {
    expect order.jobs.has(other) and order.pieces_of(other) == was.pieces_of(other)
  }

  added = order.jobs.filter(new => was.jobs.all(other => other.job != new.job))
  for new in added { @add_job(order.id, new, yarn_ready) }

  @expect_new_date(order)
  added
}

// Expects an order's date to be the first by which the van can have collected all of its cloth, and
// records it.
fn Ledger.expect_new_date(edit self, order: Order) {
  collections = order.jobs.map(each => {
    is_overdue = @open.has((order.id, each)) and each.collection < march(@today)
    if is_overdue { @next_van() } else { each.collection }
  })

  expect collections.max() == order.finishing_date
  @finishing_dates[order.id] = order.finishing_date
}

// Records that a return was taken back, and expects its order to keep rule 4.
pub fn Ledger.reopen(edit self, was: Order, order: Order, job: Job) {
  @returns.retain(each => each.order != order.id or each.job != job)
  @open.push((order.id, job))
  expect order == Order { ..was, finishing_date: order.finishing_date }
  if job.collection < march(@today) {
    @expect_new_date(order)
  } else {
    expect job.collection <= order.finishing_date and order == was
  }
}

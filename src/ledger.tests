// A plain record of what the mill has been told and has promised, kept from its replies alone. It
// shares no code with the server. Days are counted as `march` does, and the van calls on Tuesdays
// and Fridays.
import json { Json }
import time { Date }
import ./samples { march }

pub type Metres = Decimal(2)

pub data Line is Json { metres: Metres, matching_set: Text? = none }
pub data Piece { job: Text, weaver: Text, metres: Metres }
pub data Length { metres: Metres, matching_set: Text?, pieces: List<Piece> }

pub data Job {
  job: Text,
  weaver: Text,
  metres: Metres,
  delivery: Date,
  days: List<Date>,
  collection: Date,
}

pub data Order is Json { id: Text, finishing_date: Date, lengths: List<Length>, jobs: List<Job> }

pub data Return { order: Text, job: Job, days_worked: Int }

// A test makes too few returns for any but the last ten to drop out of a weaver's pace.
pub data Ledger {
  today: Int = 1,
  offered: Set<(Text, Date)> = Set(),
  open: List<(Text, Job)> = [],  // each with its order's id
  returns: List<Return> = [],
}

fn is_van_day(date: Date) -> Bool { date.weekday() == 2 or date.weekday() == 5 }

// In centimetres a day, for a starting pace of 10 m.
pub fn Ledger.pace(self, weaver: Str) -> Int {
  own = @returns.filter(returned => returned.job.weaver == weaver and returned.job.metres >= 5)
  days = own.sum(returned => returned.days_worked)
  (own.sum(returned => returned.job.metres.units) + 1_000 * max(5 - days, 0)) / max(days, 5)
}

pub fn Ledger.booked(self, weaver: Str) -> List<Date> {
  @open.filter(((_, job)) => job.weaver == weaver).flat_map(((_, job)) => job.days).sorted()
}

fn Ledger.is_loom_busy(self, weaver: Str, date: Date) -> Bool {
  @open.any(((_, job)) => {
    job.weaver == weaver and job.days.any(day => day <= date) and job.days.any(day => day >= date)
  })
}

// Whether a returned job could be open again, and keep rule 9.
pub fn Ledger.could_reopen(self, job: Job) -> Bool {
  span = job.days[0].through(job.days[job.days.size - 1])
  not span.any(day => @is_loom_busy(job.weaver, day))
    and job.days.all(day => day < march(@today) or @offered.has((job.weaver, day)))
}

pub fn Ledger.is_overdue(self, weaver: Str) -> Bool {
  @open.any(((_, job)) => job.weaver == weaver and job.collection < march(@today))
}

// The first day by which this weaver could have all of the cloth back, if they wove it alone.
pub fn Ledger.could_finish(self, weaver: Str, metres: Metres, yarn_ready: Int) -> Date? {
  if @is_overdue(weaver) { return none }

  var has_yarn = false, woven = 0
  for day in max(yarn_ready, @today + 1)..@today + 60 {
    date = march(day)
    if woven >= metres.units {
      if is_van_day(date) { return date }
    } else if @is_loom_busy(weaver, date) {
      woven = 0
    } else if has_yarn and @offered.has((copy weaver, date)) {
      woven += @pace(weaver)
    }

    has_yarn = has_yarn or is_van_day(date)
  }

  none
}

// Expects an order's reply to keep rules 1 to 5 and 8 in NOTES.md, and records its jobs.
pub fn Ledger.book(edit self, order: Order, lines: [Line], yarn_ready: Int) {
  expect order.lengths.map(length => Line {
    metres: length.metres,
    matching_set: length.matching_set,
  }) == lines

  for length in order.lengths {
    expect length.pieces.sum(piece => piece.metres) == length.metres
    if length.matching_set is none { continue }
    same_set = order.lengths.filter(other => other.matching_set == length.matching_set)
    expect same_set.all(other => other.pieces.all(piece => piece.weaver == length.pieces[0].weaver))
  }

  pieces = order.lengths.flat_map(length => length.pieces)
  expect order.jobs.sum(job => job.metres) == lines.sum(line => line.metres)
  expect order.jobs.map(job => job.collection).max() == order.finishing_date
  for job in order.jobs {
    expect job.metres
      == pieces.filter(piece => piece.weaver == job.weaver).sum(piece => piece.metres)
    expect not @is_overdue(job.weaver)
    expect is_van_day(job.delivery) and is_van_day(job.collection)
    expect job.delivery > march(@today) and job.delivery >= march(yarn_ready)
    expect job.days.all(
      day => job.delivery < day < job.collection and @offered.has((job.weaver, day))
    )
    expect Set.of(job.days).size == job.metres.units.ceil_div(@pace(job.weaver))
    span = job.days[0].through(job.days[job.days.size - 1])
    expect job.days.is_sorted() and not span.any(day => @is_loom_busy(job.weaver, day))
    @open.push((order.id, job))
  }
}

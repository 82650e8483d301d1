// Fits one job into one weaver's working days, between two calls of the van.
import time { Date }
import ./cloth { Metres, Pace }
import ./van { Timetable }

// A day that the weaver has offered. A loom holds one warp at a time, so a job takes every day from
// its first to its last.
pub data Day { date: Date, is_taken: Bool }

pub data Diary { timetable: Timetable, pace: Pace, days: List<Day> }
  where every i in 1..days.size { days[i - 1].date < days[i].date }

// The van may call at any hour, so nothing is woven on the day of the delivery or the collection.
pub data Schedule { delivery: Date, days: List<Date>, collection: Date } where days.size > 0

pub fn Schedule.first_day(self) -> Date { @days[0] }
pub fn Schedule.last_day(self) -> Date { @days[@days.size - 1] }

// One van brings the yarn once it's ready, and all the weaving is done before another collects it.
pub spec fn Diary.fits_the_van(self, schedule: Schedule, yarn_ready: Date) -> Bool {
  van.calls_on(@timetable, schedule.delivery)
    and van.calls_on(@timetable, schedule.collection)
    and yarn_ready <= schedule.delivery
    and every day in schedule.days { schedule.delivery < day < schedule.collection }
}

// The days are different ones that the weaver offered, with no other job among them, and there are
// enough of them at the weaver's pace.
pub spec fn Diary.has_time_for(self, schedule: Schedule, metres: Metres) -> Bool {
  (first, last) = (schedule.days[0], schedule.days[schedule.days.size - 1])
  (every at in 1..schedule.days.size { schedule.days[at - 1] < schedule.days[at] })
    and (every date in schedule.days {
      any day in @days { day.date == date }
    })
    and (every day in @days {
      if first <= day.date <= last { not day.is_taken }
    })
    and schedule.days.size * @pace.units >= metres.units
}

// The first day on which the van can bring yarn that may leave the mill on `yarn_ready`.
fn Diary.first_delivery(self, yarn_ready: Date) -> Date {
  van.first_call_after(@timetable, van.previous_day(yarn_ready))
}

// The most cloth that one job could have, if the van has to collect it by `deadline`.
pub fn Diary.room(self, yarn_ready: Date, deadline: Date) -> Metres {
  delivery = @first_delivery(yarn_ready)
  collection = van.last_call_before(@timetable, van.next_day(deadline))
  var run = 0, longest = 0
  for day in @days {
    run = if not day.is_taken and delivery < day.date < collection { run + 1 } else { 0 }
    longest = max(longest, run)
  }

  @pace * longest
}

// Returns the earliest schedule for this much cloth, or none if no free stretch is long enough. The
// yarn goes on the last van before the weaving starts, so the order can be canceled until then.
pub fn Diary.schedule(self, yarn_ready: Date, metres: Metres) -> Schedule? {
  require metres > 0
  claim if result is some(found) { @fits_the_van(found, yarn_ready) }
  claim if result is some(found) { @has_time_for(found, metres) }

  count = metres.units.ceil_div(@pace.units)
  start = try @first_free_stretch(@first_delivery(yarn_ready), count)
  days = @days[start..start + count].map(day => day.date)

  // The diary is in order, so a day outside the stretch can't fall between its first and its last.
  prove every at, day in @days {
    if at < start { day.date < days[0] }
  } by {
    is_earlier(@days, at, start)
  }

  prove every at, day in @days {
    if at >= start + count { days[count - 1] < day.date }
  } by {
    is_earlier(@days, start + count - 1, at)
  }

  Schedule {
    delivery: van.last_call_before(@timetable, days[0]),
    days,
    collection: van.first_call_after(@timetable, days[count - 1]),
  }
}

// Returns where the first `count` free days in a row start, among those that are later than
// `after`.
fn Diary.first_free_stretch(self, after: Date, count: Int) -> Int? {
  require count > 0
  claim if result is some(found) {
    0 <= found <= @days.size - count
      and every at in found..found + count { not @days[at].is_taken and after < @days[at].date }
  }

  var start = 0
  for at, day in @days {
    if day.is_taken or day.date <= after {
      start = at + 1
    } else if at + 1 - start == count {
      return start
    }
  }

  none
}

proof fn is_earlier(days: [Day], first: Int, second: Int) {
  require every i in 1..days.size { days[i - 1].date < days[i].date }
  claim if 0 <= first < second < days.size { days[first].date < days[second].date }

  if 0 <= first < second < days.size { is_earlier(days, first, second - 1) }
}

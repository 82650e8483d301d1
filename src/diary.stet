// Fits one job into one weaver's working days, between two calls of the van.
import time { Date }
import ./cloth { Metres, Pace }
import ./van { Timetable }

// A day that the weaver has offered. A loom holds one warp at a time, so a job takes every day from
// its first to its last.
pub data Day { date: Date, is_taken: Bool }

pub data Diary { timetable: Timetable, pace: Pace, days: List<Day> }
  where every i in 1..days.size { days[i - 1].date < days[i].date }

// The van may call at any hour, so nothing is woven on the day of the delivery or the collection.
pub data Schedule { delivery: Date, days: List<Date>, collection: Date } where days.size > 0

pub fn Schedule.first_day(self) -> Date { @days[0] }
pub fn Schedule.last_day(self) -> Date { @days[@days.size - 1] }

// The first day on which the van can bring yarn that may leave the mill on `yarn_ready`.
fn Diary.first_delivery(self, yarn_ready: Date) -> Date {
  van.first_call_after(@timetable, van.days_after(yarn_ready, -1))
}

// The most cloth that one job could have, if the van has to collect it by `deadline`.
pub fn Diary.room(self, yarn_ready: Date, deadline: Date) -> Metres {
  delivery = @first_delivery(yarn_ready)
  collection = van.last_call_before(@timetable, van.days_after(deadline, 1))
  var run = 0, longest = 0
  for day in @days {
    run = if not day.is_taken and delivery < day.date < collection { run + 1 } else { 0 }
    longest = max(longest, run)
  }

  @pace * longest
}

// Returns the earliest schedule for this much cloth, or none if no free stretch is long enough. The
// yarn goes on the last van before the weaving starts, so the order can be canceled until then.
pub fn Diary.schedule(self, yarn_ready: Date, metres: Metres) -> Schedule? {
  require metres > 0

  count = metres.units.ceil_div(@pace.units)
  start = try @first_free_stretch(@first_delivery(yarn_ready), count)
  days = @days[start..start + count].map(day => day.date)
  Schedule {
    delivery: van.last_call_before(@timetable, days[0]),
    days,
    collection: van.first_call_after(@timetable, days[count - 1]),
  }
}

// Returns where the first `count` free days in a row start, among those that are later than
// `after`.
fn Diary.first_free_stretch(self, after: Date, count: Int) -> Int? {
  require count > 0

  var start = 0
  for at, day in @days {
    if day.is_taken or day.date <= after {
      start = at + 1
    } else if at + 1 - start == count {
      return start
    }
  }

  none
}

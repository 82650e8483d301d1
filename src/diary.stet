// Fits one job into one weaver's working days, between two calls of the van.
import time { Date }
import ./cloth { Metres, Pace }
import ./van { Timetable }

// A day that the weaver has offered, which a job or an absence may have taken. A loom holds one
// warp at a time, so a job takes every day from its first to its last.
pub data Day { date: Date, is_taken: Bool }

pub data Diary { timetable: Timetable, pace: Pace, days: List<Day> }
  where every i in 1..days.size { days[i - 1].date < days[i].date }

// The van may call at any hour, so nothing is woven on the day of the delivery or the collection.
pub data Schedule { delivery: Date, days: List<Date>, collection: Date } where days.size > 0

pub fn Schedule.first_day(self) -> Date { @days[0] }
pub fn Schedule.last_day(self) -> Date { @days[@days.size - 1] }

// One van brings the yarn once it's ready, and all the weaving is done before another collects it.
pub spec fn Diary.fits_the_van(self, schedule: Schedule, yarn_ready: Date) -> Bool {
  van.calls_on(@timetable, schedule.delivery)
    and van.calls_on(@timetable, schedule.collection)
    and yarn_ready <= schedule.delivery
    and every day in schedule.days { schedule.delivery < day < schedule.collection }
}

// The days are different ones that the weaver offered, with no other job among them, and there are
// enough of them at the weaver's pace.
pub spec fn Diary.has_time_for(self, schedule: Schedule, metres: Metres) -> Bool {
  (first, last) = (schedule.days[0], schedule.days[schedule.days.size - 1])
  (every at in 1..schedule.days.size { schedule.days[at - 1] < schedule.days[at] })
    and (every date in schedule.days {
      any day in @days { day.date == date }
    })
    and (every day in @days {
      if first <= day.date <= last { not day.is_taken }
    })
    and schedule.days.size * @pace.units >= metres.units
}

// No other job has any of the days from position `first` to `last`, and they're later than `after`.
spec fn Diary.is_free(self, first: Int, last: Int, after: Date) -> Bool {
  0 <= first <= last < @days.size
    and after < @days[first].date
    and every at in first..=last { not @days[at].is_taken }
}

// There's some way to get the yarn here, weave this much cloth, and have it collected by
// `deadline`.
pub spec fn Diary.could_finish(self, yarn_ready: Date, metres: Metres, deadline: Date) -> Bool {
  any trip: Trip {
    @allows(trip, yarn_ready, metres) and trip.collection <= deadline
  }
}

// A job's two calls of the van, and the positions of its first and last days.
data Trip { delivery: Date, first: Int, last: Int, collection: Date }

spec fn Diary.allows(self, trip: Trip, yarn_ready: Date, metres: Metres) -> Bool {
  yarn_ready <= trip.delivery
    and van.calls_on(@timetable, trip.delivery)
    and @is_free(trip.first, trip.last, trip.delivery)
    and (trip.last + 1 - trip.first) * @pace.units >= metres.units
    and @days[trip.last].date < trip.collection
    and van.calls_on(@timetable, trip.collection)
}

// The job has no more days than it needs, and neither the yarn nor the cloth misses a van.
pub spec fn Diary.wastes_no_time(self, schedule: Schedule, metres: Metres) -> Bool {
  (first, last) = (schedule.days[0], schedule.days[schedule.days.size - 1])
  (schedule.days.size - 1) * @pace.units < metres.units
    and not van.calls_between(@timetable, schedule.delivery, first)
    and not van.calls_between(@timetable, last, schedule.collection)
}

// The first day on which the van can bring yarn that may leave the mill on `yarn_ready`.
fn Diary.first_delivery(self, yarn_ready: Date) -> Date {
  van.first_call_after(@timetable, van.previous_day(yarn_ready))
}

// The most cloth that one job could have, if the van has to collect it by `deadline`.
pub fn Diary.room(self, yarn_ready: Date, deadline: Date) -> Metres {
  claim result >= 0
  claim every metres: Metres {
    if metres > 0 {
      (metres <= result) == @could_finish(yarn_ready, metres, deadline)
    }
  }

  delivery = @first_delivery(yarn_ready)
  collection = van.last_call_before(@timetable, van.next_day(deadline))
  longest = @longest_free_stretch(delivery, collection)

  prove every metres: Metres {
    if 0 < metres.units <= longest * @pace.units { @could_finish(yarn_ready, metres, deadline) }
  } by {
    prove every first in 0..@days.size {
      if @is_free(first, first + longest - 1, delivery)
          and @days[first + longest - 1].date < collection {
        @allows(Trip { delivery, first, last: first + longest - 1, collection }, yarn_ready, metres)
      }
    }
  }

  prove every metres: Metres {
    every trip: Trip {
      if @allows(trip, yarn_ready, metres) and trip.collection <= deadline {
        metres.units <= longest * @pace.units
      }
    }
  } by {
    // Any trip's days are one of the free stretches, so they're no more than the longest.
    prove @is_free(trip.first, trip.last, delivery) and @days[trip.last].date < collection
    prove trip.last + 1 - trip.first <= longest
  }

  @pace * longest
}

// Returns the most free days in a row, among those between `after` and `before`.
fn Diary.longest_free_stretch(self, after: Date, before: Date) -> Size {
  claim result == 0 or any first in 0..@days.size {
    @is_free(first, first + result - 1, after) and @days[first + result - 1].date < before
  }

  claim every first in 0..@days.size {
    every last in first..@days.size {
      if @is_free(first, last, after) and @days[last].date < before { last + 1 - first <= result }
    }
  }

  proof neighbors_suffice(@days)
  var run = 0, longest = 0
  for at, day in @days {
    invariant 0 <= run <= longest <= at
    invariant every i in at - run..at { not @days[i].is_taken and after < @days[i].date < before }
    invariant run == at
      or not (not @days[at - run - 1].is_taken and after < @days[at - run - 1].date < before)
    invariant longest == 0 or any first in 0..@days.size {
      @is_free(first, first + longest - 1, after) and @days[first + longest - 1].date < before
    }

    invariant every first in 0..at {
      every last in first..at {
        if @is_free(first, last, after) and @days[last].date < before {
          last + 1 - first <= longest
        }
      }
    }

    run = if not day.is_taken and after < day.date < before { run + 1 } else { 0 }
    longest = max(longest, run)
  }

  longest
}

// Returns the earliest schedule for this much cloth, or none if no free stretch is long enough. The
// yarn goes on the last van before the weaving starts, so the order can be canceled until then.
pub fn Diary.schedule(self, yarn_ready: Date, metres: Metres) -> Schedule? {
  require metres > 0
  claim if result is some(found) { @fits_the_van(found, yarn_ready) }
  claim if result is some(found) { @has_time_for(found, metres) }
  claim if result is some(found) { @wastes_no_time(found, metres) }

  // Nothing that the diary allows would be woven or collected sooner.
  claim every trip: Trip {
    if @allows(trip, yarn_ready, metres) {
      result is some(found)
        and found.days[found.days.size - 1] <= @days[trip.last].date
        and found.collection <= trip.collection
    }
  }

  proof neighbors_suffice(@days)
  count = metres.units.ceil_div(@pace.units)
  delivery = @first_delivery(yarn_ready)
  prove every trip: Trip {
    if @allows(trip, yarn_ready, metres) {
      trip.first + count - 1 <= trip.last and @is_free(trip.first, trip.first + count - 1, delivery)
    }
  }

  start = try @first_free_stretch(delivery, count)
  days = @days[start..start + count].map(day => day.date)
  Schedule {
    delivery: van.last_call_before(@timetable, days[0]),
    days,
    collection: van.first_call_after(@timetable, days[count - 1]),
  }
}

// Returns where the first `count` free days in a row start, among those that are later than
// `after`.
fn Diary.first_free_stretch(self, after: Date, count: Int) -> Int? {
  require count > 0
  claim if result is some(found) { @is_free(found, found + count - 1, after) }
  claim every first in 0..@days.size {
    if @is_free(first, first + count - 1, after) { result is some(found) and found <= first }
  }

  var start = 0
  for at, day in @days {
    invariant 0 <= start <= at and at - start < count
    invariant every i in start..at { not @days[i].is_taken and after < @days[i].date }

    if day.is_taken or day.date <= after {
      start = at + 1
    } else if at + 1 - start == count {
      return start
    }
  }

  none
}

pub proof fn neighbors_suffice(days: [Day]) {
  require every i in 1..days.size { days[i - 1].date < days[i].date }
  claim every second in 0..days.size {
    every first in 0..second { days[first].date < days[second].date }
  }
}

// Waiting longer than a week after the last working day doesn't help.
pub proof fn finishes_within_a_week(
  diary: Diary,
  yarn_ready: Date,
  metres: Metres,
  last_day: Date,
  deadline: Date,
) {
  require every day in diary.days { day.date <= last_day }
  require deadline.day_number() >= last_day.day_number() + 7
  claim every day: Date {
    if diary.could_finish(yarn_ready, metres, day) {
      diary.could_finish(yarn_ready, metres, deadline)
    }
  }

  prove every trip: Trip {
    if diary.allows(trip, yarn_ready, metres) { diary.could_finish(yarn_ready, metres, deadline) }
  } by {
    van.calls_every_week(diary.timetable, last_day, deadline)
    prove every collection: Date {
      if last_day < collection and van.calls_on(diary.timetable, collection) {
        diary.allows(Trip { ..trip, collection }, yarn_ready, metres)
      }
    }
  }
}

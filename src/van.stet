// The van's fixed rounds, and when it calls.
import time { Date }

pub type Weekday = monday | tuesday | wednesday | thursday | friday | saturday | sunday

// The days of the week on which the van makes one round.
pub type Timetable = List<Weekday> where 1 <= it.size <= 7, "must have 1 to 7 days"

pub fn calls_on(timetable: Timetable, day: Date) -> Bool {
  timetable.any(weekday => Int(weekday) + 1 == day.weekday())
}

pub fn days_after(day: Date, count: Int) -> Date {
  day.plus_days(count) else panic("the mill's dates are far from the calendar's ends")
}

pub fn first_call_after(timetable: Timetable, day: Date) -> Date {
  var call = days_after(day, 1)
  while not calls_on(timetable, call) { call = days_after(call, 1) }
  call
}

pub fn last_call_before(timetable: Timetable, day: Date) -> Date {
  var call = days_after(day, -1)
  while not calls_on(timetable, call) { call = days_after(call, -1) }
  call
}

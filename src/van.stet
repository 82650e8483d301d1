// The van's fixed rounds, and when it calls.
import time { Date }

pub type Weekday = monday | tuesday | wednesday | thursday | friday | saturday | sunday

// The days of the week on which the van makes one round.
pub type Timetable = List<Weekday> where 1 <= it.size <= 7, "must have 1 to 7 days"

pub fn calls_on(timetable: Timetable, day: Date) -> Bool {
  timetable.any(weekday => Int(weekday) + 1 == day.weekday())
}

pub spec fn calls_between(timetable: Timetable, after: Date, before: Date) -> Bool {
  any day: Date { after < day < before and calls_on(timetable, day) }
}

pub fn days_after(day: Date, count: Int) -> Date {
  claim result.day_number() == day.day_number() + count

  day.plus_days(count) else panic("the mill's dates are far from the calendar's ends")
}

pub fn later(one: Date, other: Date) -> Date {
  if one < other { other } else { one }
}

pub fn next_day(day: Date) -> Date {
  claim day < result and every other: Date { other <= day or result <= other }

  days_after(day, 1)
}

pub fn previous_day(day: Date) -> Date {
  claim result < day and every other: Date { other <= result or day <= other }

  days_after(day, -1)
}

pub fn first_call_after(timetable: Timetable, day: Date) -> Date {
  claim result > day and calls_on(timetable, result)
  claim every other: Date {
    if day < other < result { not calls_on(timetable, other) }
  }

  var call = next_day(day)
  while not calls_on(timetable, call) { call = next_day(call) }

  call
}

pub fn last_call_before(timetable: Timetable, day: Date) -> Date {
  claim result < day and calls_on(timetable, result)
  claim every other: Date {
    if result < other < day { not calls_on(timetable, other) }
  }

  var call = previous_day(day)
  while not calls_on(timetable, call) { call = previous_day(call) }

  call
}

pub proof fn calls_every_week(timetable: Timetable, after: Date, through: Date) {
  require through.day_number() >= after.day_number() + 7
  claim any day: Date { after < day <= through and calls_on(timetable, day) }

  wait = (Int(timetable[0]) + 7 - after.weekday()) % 7 + 1
  prove after.plus_days(wait) is some(day)
    and day.weekday() == Int(timetable[0]) + 1
    and after < day <= through
}

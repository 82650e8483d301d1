// The van's fixed rounds, and when it next calls.

pub type Weekday = monday | tuesday | wednesday | thursday | friday | saturday | sunday

// The days of the week on which the van makes one round.
pub type Timetable = List<Weekday> where 1 <= it.size <= 7, "must have 1 to 7 days"

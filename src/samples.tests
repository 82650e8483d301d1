// Helpers that the tests share.
import time { Date }
import ./cloth { Length, OrderedMetres, SetName }

// A day counted from the start of March 2027, whose 1st is a Monday.
pub fn march(day: Int) -> Date {
  Date.of(2027, 3, 1)?.plus_days(day - 1) else panic("that's a date")
}

pub fn unmarked(metres: OrderedMetres) -> Length { Length { metres } }

pub fn marked(metres: OrderedMetres, name: SetName) -> Length {
  Length { metres, matching_set: name }
}

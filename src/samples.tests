// Helpers that the tests share.
import time { Date }

// A day counted from the start of March 2027, whose 1st is a Monday.
pub fn march(day: Int) -> Date {
  Date.of(2027, 3, 1)?.plus_days(day - 1) else panic("that's a date")
}

import ./samples { march }
import ./van { Weekday }

// Reads a picture of the days from Monday, March 1: `o` is free, `x` is taken and `.` isn't
// offered. The van calls on Tuesdays and Fridays, which are the 2nd, 5th, 9th, 12th and so on.
fn diary(picture: Str) -> Diary {
  var days = List<Day>()
  for at, mark in picture.bytes {
    if mark != '.' {
      days.push(Day { date: march(at + 1), is_taken: mark == 'x' })
    }
  }

  Diary { timetable: [:tuesday, :friday], pace: 10, days }
}

fn on(delivery: Int, days: [Int], collection: Int) -> Schedule {
  Schedule {
    delivery: march(delivery),
    days: days.map(day => march(day)),
    collection: march(collection),
  }
}

test "weaving starts the day after the van, and the cloth waits for the next one" {
  expect diary("oooooooooo").schedule(march(2), 20) == on(2, [3, 4], 5)
  expect diary("oooooooooo").schedule(march(2), 20.01) == on(2, [3, 4, 5], 9)
  expect diary("oooooooooo").schedule(march(3), 10) == on(5, [6], 9)
}

test "a job skips days off, but not another job" {
  expect diary("..o..o.o").schedule(march(2), 30) == on(2, [3, 6, 8], 9)
  expect diary("..oxxo.o").schedule(march(2), 10) == on(2, [3], 5)
  expect diary("..oxxo.o").schedule(march(2), 20) == on(5, [6, 8], 9)
  expect diary("..oxxo.o").schedule(march(2), 30) is none
  expect diary("").schedule(march(2), 1) is none
}

type Mark = free | taken | off
type MarchDay = Int where 1 <= it <= 30
type Amount = Metres where 0 < it <= 60

test "there's room by a deadline just when a schedule meets it" (
  marks: [Mark; 24],
  timetable: Timetable,
  ready: MarchDay,
  deadline: MarchDay,
  metres: Amount,
) {
  picture = marks
    .map(mark => match mark {
      :free => "o"
      :taken => "x"
      :off => "."
    })
    .join("")
  drawn = Diary { ..diary(picture), timetable }
  is_in_time =
    drawn.schedule(march(ready), metres) is some(found) and found.collection <= march(deadline)
  expect is_in_time == (metres <= drawn.room(march(ready), march(deadline)))
}

test "the van calls on the named day of the week" {
  names = ["monday", "tuesday", "wednesday", "thursday", "friday", "saturday", "sunday"]
  (weekday, at) = (each(Weekday.all), each(0..14))
  expect van.calls_on([weekday], march(at + 1)) == (weekday.name == names[at % 7])
}

import ./diary { Day }
import ./full_search
import ./samples { march, marked, unmarked }
import ./van { Timetable, Weekday }

// Someone who weaves 10 m of twill a day, every day from `first` to March 31. Their van calls on
// Tuesdays and Fridays, which are the 2nd, 5th, 9th, 12th, 16th and so on.
fn weaver(name: Str, recent_work: Metres, first: Int = 1) -> Candidate {
  days = march(first).through(march(31)).map(date => Day { date, is_taken: false })
  Candidate {
    weaver: name,
    loom: Loom { width: :double, weaves: [:twill] },
    recent_work,
    diary: Diary { timetable: [:tuesday, :friday], pace: 10, days },
  }
}

fn twill(take lengths: Lengths, wanted_by: Date? = none) -> Wanted {
  Wanted { width: :double, weave: :twill, lengths, yarn_ready: march(2), wanted_by }
}

fn summary(wanted: Wanted, candidates: [Candidate]) -> Text {
  made = plan(wanted, candidates)
  shares = made.bookings.map(booking => "{booking.weaver} {booking.metres}").join(", ")
  "{shares} by {made.quote}"
}

test "whoever has had least work goes first, if that costs no more than a week" {
  order = twill([unmarked(20)])
  expect summary(order, [weaver("ann", 100), weaver("bo", 0)]) == "bo 20.00 by 2027-03-05"
  expect summary(order, [weaver("ann", 100), weaver("bo", 0, 10)]) == "bo 20.00 by 2027-03-12"
  expect summary(order, [weaver("ann", 100), weaver("bo", 0, 11)])
    == "bo 10.00, ann 10.00 by 2027-03-12"
  expect summary(order, [weaver("ann", 100), weaver("bo", 0, 12)]) == "ann 20.00 by 2027-03-05"
  expect summary(order, [weaver("ann", 0), weaver("bo", 0)]) == "ann 20.00 by 2027-03-05"
}

test "the customer's date comes before fairness" {
  both = [weaver("ann", 100), weaver("bo", 0)]
  expect summary(twill([unmarked(40)]), both) == "bo 40.00 by 2027-03-09"
  expect summary(twill([unmarked(40)], march(5)), both) == "bo 20.00, ann 20.00 by 2027-03-05"
  expect plan(twill([unmarked(40)], march(4)), both) fails Refusal.too_late(march(5))
  expect plan(
    twill([marked(20, "suit"), marked(20, "suit")], march(5)),
    both,
  ) fails Refusal.too_late(march(9))
}

test "an order that nobody can weave is refused" {
  (order, ann) = (twill([unmarked(290)]), weaver("ann", 0))
  expect summary(order, [ann]) == "ann 290.00 by 2027-04-02"
  expect plan(twill([unmarked(290.01)]), [ann]) fails :no_room
  expect plan(Wanted { ..order, yarn_ready: Date { year: 9999, month: 12, day: 31 } }, [
    ann,
  ]) fails :no_room
  expect plan(Wanted { ..order, weave: :check }, [ann]) fails :no_suitable_loom
  expect plan(Wanted { ..order, width: :single }, [ann]) fails :no_suitable_loom
  expect plan(order, []) fails :no_suitable_loom
}

// The looms have room for 100 m, 95 m and so on down to 60 m. Only the first can take two bolts, so
// the longest bolt has to go elsewhere.
test "ten bolts are fitted on nine looms that have room to spare" {
  looms = List.filled_by(9, at => {
    var candidate = weaver("weaver {at}", 0, 27)
    candidate.diary.pace = Metres.units(2_000 - at * 100)
    candidate
  })

  bolts = [marked(60, "long")] + List.filled_by(9, at => marked(50, "bolt-{at}"))
  expect plan(twill(bolts), looms).quote == march(33)
}

type Amount = Metres where 0 < it <= 30
type Label = a | b
type Line { metres: Amount, set: Label? }
type Mark = free | also_free | taken | off
type Speed = Int where 5 <= it <= 20
type Home { recent_work: Amount, timetable: Timetable, pace: Speed, marks: [Mark; 30] }

fn Home.candidate(self, name: Str) -> Candidate {
  var days = List<Day>()
  for at, mark in @marks {
    if mark is not :off {
      days.push(Day { date: march(at + 1), is_taken: mark is :taken })
    }
  }

  diary = Diary { timetable: @timetable, pace: Metres.units(@pace * 100), days }
  Candidate { ..weaver(name, @recent_work), diary }
}

test "nobody who could have woven it all is passed over for someone busier" (
  lines: [Line; 3],
  homes: [Home; 4],
) {
  candidates = List.filled_by(4, at => homes[at].candidate("weaver {at}"))
  lengths = lines.map(line => if line.set is some(label) {
    marked(line.metres, label.name)
  } else {
    unmarked(line.metres)
  })

  total = lengths.sum(length => length.metres)
  made = plan(twill(lengths), candidates) catch _ {
    expect candidates.all(candidate => candidate.diary.schedule(march(2), total) is none)
    return
  }

  expect made.bookings.sum(booking => booking.metres) == total
  for able in candidates {
    alone = able.diary.schedule(march(2), total) else continue
    expect time.days_between(alone.collection, made.quote) <= 7
    if alone.collection > made.quote { continue }
    for busier in candidates.filter(other => other.recent_work > able.recent_work) {
      expect not made.bookings.any(booking => booking.weaver == busier.weaver)
    }
  }
}

// The most whole metres that one job could have, with yarn from March 2 that's back by `deadline`.
fn Home.most_by(self, deadline: Int) -> Int {
  calls = range_of(2, deadline).filter(day => @timetable.has(Weekday.all[(day - 1) % 7]))
  (delivery, collection) = (calls.first() else return 0, calls.last() else return 0)
  var most = 0
  for first in delivery + 1..collection {
    for last in first..min(collection, 31) {
      marks = @marks[first - 1..last]
      if not marks.has(:taken) {
        most = max(most, marks.count(mark => mark is not :off) * @pace)
      }
    }
  }

  most
}

fn range_of(first: Int, last: Int) -> List<Int> {
  List.filled_by(max(last + 1 - first, 0), at => first + at)
}

type WholeMetres = Int where 3 <= it <= 20
type MarchDay = Int where 1 <= it <= 20

test "the dates agree with a full search" (
  lines: [(WholeMetres, Label?); 3],
  homes: [Home; 3],
  wanted_by: MarchDay,
) {
  set_time_limit(120s)
  candidates = List.filled_by(3, at => homes[at].candidate("weaver {at}"))
  lengths = lines.map(((metres, label)) => Length {
    metres: Metres.units(metres * 100),
    matching_set: label?.name,
  })

  soonest = range_of(1, 37).first_where(day => {
    rooms = homes.map(home => home.most_by(day))
    full_search.fits(lengths, rooms)
  })

  earliest = soonest else {
    expect plan(twill(lengths, march(wanted_by)), candidates) fails :no_room
    return
  }

  expect plan(twill(lengths), candidates).quote <= march(earliest + 7)
  expect plan(twill(lengths, march(earliest)), candidates).quote == march(earliest)
  if wanted_by < earliest {
    expect plan(twill(lengths, march(wanted_by)), candidates) fails Refusal.too_late(
      march(earliest)
    )
  } else {
    expect plan(twill(lengths, march(wanted_by)), candidates).quote <= march(wanted_by)
  }
}

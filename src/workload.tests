import ./cloth { Loom }
import ./diary { Schedule }
import ./pace { Days }
import ./samples { march }
import ./state { Return }

type Centimetres = Int where 1 <= it <= 1_000
type WholeDays = Int where 1 <= it <= 30
type History = List<(Centimetres, WholeDays)> where it.size <= 30

// Ann starts at 10 m a day, and has returned these jobs, one a day.
fn pace_after(history: [(Centimetres, WholeDays)]) -> Pace {
  var state = State {}
  schedule = Schedule { delivery: march(2), days: [march(3)], collection: march(5) }
  for at, (centimetres, days) in history {
    returned = Return { date: march(40 + at), days_worked: Days.units(days * 100) }
    job = Job { round: "west", metres: Metres.units(centimetres), schedule, returned }
    state.jobs.put(("{at}", "ann"), job)
  }

  loom = Loom { width: :double, weaves: [:twill] }
  pace_of(state, "ann", Weaver { name: "Ann", round: "west", loom, starting_pace: 10 })
}

test "a pace comes from the last ten returns of 5 m or more, whatever is between them" (
  history: History,
) {
  counted = history.filter(((centimetres, _)) => centimetres >= 500)
  latest = counted.last_items(10)
  (woven, worked) = (latest.sum(job => Int(job.0)), latest.sum(job => Int(job.1)))
  expect pace_after(history).units == (woven + 1_000 * max(5 - worked, 0)) / max(worked, 5)
}

test "a run of samples doesn't push out the returns that count" {
  expect pace_after([(1_000, 5)] + List.filled(10, (499, 30))) == 2
}

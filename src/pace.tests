expect estimate(12.5, []) == 12.5
expect estimate(10, [Sample { metres: 100, days: 5 }]) == 20
expect estimate(10, [Sample { metres: 90, days: 9 }, Sample { metres: 20, days: 1 }]) == 11
expect estimate(10, [Sample { metres: 100, days: 6 }]) == 16.66
expect estimate(10, [Sample { metres: 30, days: 1.5 }]) == 13

test "one tiny job doesn't stop a weaver getting work" {
  expect estimate(10, [Sample { metres: 0.5, days: 1 }]) == 8.1
  expect estimate(10, [Sample { metres: 0.01, days: 30 }]) == 0.01
}

type Speed = Int where 1 <= it <= 60
type WholeDays = Int where 1 <= it <= 30

test "an estimate is between the slowest pace and the fastest" (
  start: Speed,
  jobs: [(Speed, WholeDays)],
) {
  samples = jobs.map(((speed, days)) => Sample {
    metres: Metres.units(speed * days * 100),
    days: Days.units(days * 100),
  })

  centimetres = estimate(Metres.units(start * 100), samples).units
  expect start * 100 <= centimetres or jobs.any(((speed, _)) => speed * 100 <= centimetres)
  expect start * 100 >= centimetres or jobs.any(((speed, _)) => speed * 100 >= centimetres)
}

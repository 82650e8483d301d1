// Estimates how much a weaver weaves in a working day.
import ./cloth { Metres, Pace }

// Only the latest returns count, so that the estimate follows a weaver who speeds up or slows down.
pub const returns_counted = 10

// A shorter job is mostly setting up the loom, so it says little about a weaver's pace.
pub const shortest_counted: Metres = 5

// Until their returns cover this many days, a weaver's starting pace stands in for the rest. That
// keeps one short, fiddly job from deciding their pace.
const days_to_trust: Days = 5

pub type Days = Decimal(2)
pub type DaysWorked = Days where 0 < it <= 1_000

pub data Sample { metres: Metres, days: DaysWorked } where metres > 0

// Divides all the cloth by all the days, so that a long job counts for more than a short one.
pub fn estimate(starting_pace: Pace, samples: [Sample]) -> Pace {
  // It's the cloth over the days, rounded down, where the starting pace makes up at least 5 days.
  // Those are written out, in hundredths, so that the claims also check `days_to_trust`.
  spec days = samples.sum(sample => sample.days.units)
  spec cloth =
    samples.sum(sample => sample.metres.units) * 100 + starting_pace.units * max(500 - days, 0)
  claim result.units == 1 or result.units * max(days, 500) <= cloth
  claim cloth < (result.units + 1) * max(days, 500)

  worked = samples.sum(sample => Int(sample.days.units))
  assumed = max(days_to_trust.units - worked, 0)
  woven = samples.sum(sample => sample.metres.units)

  // Both are in hundredths. Rounding down errs toward more time, and a centimetre is the least
  // pace.
  Metres.units(max((woven * 100 + starting_pace.units * assumed) / (worked + assumed), 1))
}

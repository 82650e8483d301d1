# Notes

## Open questions
SPEC.md is a short brief, so these are guesses that the owner should confirm.
- **What may fairness cost?** An order may finish up to 7 days later than it could have, so that
  its work goes to weavers who have had little. The order's `wanted_by` date cuts that short.
- **May an unmarked length be cut?** Yes, into pieces of at least 5 m. To keep a length whole, mark
  it as a matching set of its own.
- **What happens when a weaver falls ill, or a van doesn't run?** Nothing is rebooked. A booked day
  can't be withdrawn, and a quote never moves. Staff can cancel the order and enter it again, but
  only until its first yarn goes out.
- **What becomes of a job whose weaver has left?** It stays on the van's sheets, and its order keeps
  its quote. Once any of the order's yarn has gone out, only a false return clears the job. Staff
  could instead be allowed to take it back and have it booked again.
- **May a return be taken back?** Its date and days can be corrected, but one that's entered on the
  wrong job is final. That job leaves the van's sheets, and its days can be booked again.
- **How is a manager removed?** They can't be. Starting with a new `MANAGER_NAME` adds another, but
  neither can close the other's account or reset their password.
- **Is it enough to fit nearly every order?** One that would fill the looms to within a few percent
  can get a later date than it needs, or be refused. An exact search could hold up every other
  booking for far too long.
- **Can cloth come back short?** A return is of the whole job, at the length that was booked.
- **May a weaver guess how busy the others are?** No reply shows another's days or work. But work is
  shared out, so the jobs that a weaver gets, or doesn't, hint at the others' free days.

## Rules that must always hold
1. The lengths given to the weavers add up exactly to what the customer ordered.
2. A matching set is never woven on two looms.
3. I'm never booked to weave until the day after the van has brought my yarn.
4. The date that we quote is never before the van has collected all of the cloth.
5. I'm only booked on days that I offered, for one job at a time, and with enough days for my pace.
6. I'm only given cloth that my loom can weave.
7. No other weaver can see or change my days and my work.
8. I'm never given new work while cloth of mine is overdue.

## Other rules
- Days change at midnight UTC. The van may call at any hour, so yarn never goes on today's van, and
  nothing is booked on a job's own delivery or collection day.
- Yarn goes on the last van before the job's first day. A job takes whole days, as early as it can.
- A job holds its loom from its first day to its last, even over days off. An early return frees the
  days that are left.
- A weaver is overdue while they have an unreturned job whose collection day is before today. Orders
  and quotes treat them as having no free days. They still count as having a suitable loom, so the
  refusal is `no_room` or `too_late`. Their existing jobs don't move.
- "Little work" is the fewest metres due for collection in the last 90 days or later. That weaver is
  filled first, then the next, unless the order only fits when it's divided some other way. A tie
  goes to whoever joined first.
- Pace is the metres of the last 10 returns over their days worked, rounded down to a centimetre,
  and at least 1 cm. Until those cover 5 days, the starting pace stands in for the rest. A new pace
  doesn't move existing bookings.
- A job of under 5 m in all doesn't count toward a pace, and isn't one of the last 10 returns. It
  still counts as recent work.
- A return is dated after its delivery and no later than today, which is the default. Its days
  worked may be fractions, and can't be more than the weaver had the yarn. Sending it again corrects
  it, and keeps its date unless another is given.
- A matching set's name is lower-case letters, digits and hyphens, and only applies within its
  order.
- A canceled order is removed, and no longer counts as anyone's work.
- A round can't be changed or removed. A weaver can't move to another, or change their loom so that
  it no longer suits a job, until those jobs are returned.
- Closing a weaver's account is final. They get no new work, and their open jobs stay on the van's
  sheets.
- Weavers aren't shown the customer.
- A session ends 30 days after its login.
- Limits: 500 weavers, 1,000 rounds, days offered up to 366 days ahead, 200 lengths in an order,
  100,000 m in a length, a starting pace of 1,000 m, and 1,000 days worked on a job.

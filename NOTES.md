# Notes

## Open questions
- **Should the server refuse to start with no manager?** A new store that's started without
  `MANAGER_NAME` runs with no accounts at all, until it's started with one. Rule 10 is taken to
  apply from the first manager on.

## Rules that must always hold
1. The lengths given to the weavers add up exactly to what the customer ordered.
2. A matching set is never woven on two looms.
3. I'm never booked to weave until the day after the van has brought my yarn.
4. The date that we quote is never before the van has collected all of the cloth.
5. I'm only booked on days that I offered, for one job at a time, and with enough days for my pace.
6. I'm only given cloth that my loom can weave.
7. No other weaver can see or change my days and my work.
8. I'm never given new work while cloth of mine is overdue.
9. Taking back a return never puts two jobs on my loom at once, or books me on a coming day that I
   don't offer.
10. The mill always has a manager who can log in.

## Other rules
- Days change at midnight UTC. The van may call at any hour, so yarn never goes on today's van, and
  nothing is booked on a job's own delivery or collection day.
- Yarn goes on the last van before the job's first day. A job takes whole days, as early as it can.
- A job holds its loom from its first day to its last, even over days off. An early return frees the
  days that are left.
- A weaver is overdue while they have an unreturned job whose collection day is before today. Orders
  and quotes treat them as having no free days. They still count as having a suitable loom, so the
  refusal is `no_room` or `too_late`. Their existing jobs don't move.
- "Little work" is the fewest metres due for collection in the last 90 days or later. That weaver is
  filled first, then the next, unless the order only fits when it's divided some other way. A tie
  goes to whoever joined first.
- An order may finish up to 7 days later than it could have, so that its work goes to weavers who
  have had little. The order's `wanted_by` date cuts that short.
- An unmarked length may be cut, into pieces of at least 5 m. To keep a length whole, mark it as a
  matching set of its own.
- It's enough to fit nearly every order, with the limit that README.md gives.
- Pace is the metres of the last 10 returns over their days worked, rounded down to a centimetre,
  and at least 1 cm. Until those cover 5 days, the starting pace stands in for the rest. A new pace
  doesn't move existing bookings.
- A job of under 5 m in all doesn't count toward a pace, and isn't one of the last 10 returns. It
  still counts as recent work.
- A return is dated after its delivery and no later than today, which is the default. Its days
  worked may be fractions, and can't be more than the weaver had the yarn. Sending it again corrects
  it, and keeps its date unless another is given.
- A return is of the whole job, at the length that was booked.
- The manager may take back a return, even if the weaver's account is closed. The job is then open
  just as it was booked, and is no part of the pace. That's refused with `cannot_reopen` if another
  open job holds the loom on any day from its first to its last, if one of its days from today on is
  no longer offered, or if the weaver's round or loom no longer suits it.
- Nothing is rebooked for illness, a weaver who has left or a van that doesn't run. A booked day
  can't be withdrawn, and a quote never moves. Staff can cancel the order and enter it again, but
  only until its first yarn goes out.
- A matching set's name is lower-case letters, digits and hyphens, and only applies within its
  order.
- A canceled order is removed, and no longer counts as anyone's work.
- A round can't be changed or removed. A weaver can't move to another, or change their loom so that
  it no longer suits a job, until those jobs are returned.
- Closing a weaver's account is final. They get no new work, and their open jobs stay on the van's
  sheets.
- A manager may close the account of a manager who was added before them, but not their own or a
  later manager's. Nobody may reset a manager's password. Starting the server with a closed
  manager's name doesn't bring them back.
- The order in which managers are added is saved. Any who were saved without it come first, in the
  order that the clock gave them.
- Weavers aren't shown the customer. A weaver may guess from their own jobs how busy the others are.
- A session ends 30 days after its login.
- Limits: 500 weavers, 1,000 rounds, days offered up to 366 days ahead, 200 lengths in an order,
  100,000 m in a length, a starting pace of 1,000 m, and 1,000 days worked on a job.

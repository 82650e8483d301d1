# Notes

## Rules that must always hold
1. The lengths given to the weavers add up exactly to what the customer ordered, after any number of
   rebookings.
2. A matching set is always in one job, so it's never woven on two looms.
3. I'm never booked to weave until the day after the van has brought my yarn.
4. The date that we quote, at first or on rebooking, is never before the van can collect all of the
   cloth. After a return is taken back, it's never before the van can collect that cloth.
5. I'm only booked on days that I offered, for one job at a time, even when a return is taken back.
   A new job has enough days for my pace, and none on which I'm recorded as away.
6. I'm only given cloth that my loom can weave.
7. No other weaver can see or change my days and my work.
8. I'm never given new work while cloth of mine is overdue.
9. Once the mill has been given a manager, it always has one who can log in.
10. Rebooking one job never changes another, and a refused rebooking changes nothing.
11. Only the manager can change a round, and that changes no other round, and no order, job or
    offered day.
12. However a round changes, each delivery and collection of an open job is on the van's sheet for
    its date.

## Other rules
### Booking
- Days change at midnight UTC. The van may call at any hour, so yarn never goes on today's van, and
  nothing is booked on a job's own delivery or collection day.
- Yarn goes on the last van before the job's first day. A job takes whole days, as early as it can.
- A job holds its loom from its first day to its last, even over days off. An early return frees the
  days that are left.
- A weaver is overdue while they have an unreturned job whose collection day is before today. Orders
  and quotes treat them as having no free days. They still count as having a suitable loom, so the
  refusal is `no_room` or `too_late`.
- "Little work" is the fewest metres due for collection in the last 90 days or later. That weaver is
  filled first, then the next, unless the order only fits when it's divided some other way. A tie
  goes to whoever joined first.
- An order may finish up to 7 days later than it could have, so that its work goes to weavers who
  have had little. A new order's `wanted_by` date cuts that short.
- An unmarked length may be cut, into pieces of at least 5 m. To keep a length whole, mark it as a
  matching set of its own.
- A matching set's name is lower-case letters, digits and hyphens, and only applies within its
  order.
- The jobs that an order starts with have their weaver's id. One that's made by rebooking has an id
  that the order has never had, so a weaver may have several jobs on one order.
- A finishing date only moves when the manager rebooks a job or takes back a return, and
  `first_quoted` never does.
- A canceled order is removed, and no longer counts as anyone's work.

### Returns and pace
- Pace is the metres of the last 10 returns over their days worked, rounded down to a centimetre,
  and at least 1 cm. Until those cover 5 days, the starting pace stands in for the rest.
- A job of under 5 m in all isn't one of those returns, but it counts as recent work.
- A return is dated after its delivery and no later than today, which is the default. Its days
  worked may be fractions, and can't be more than the weaver had the yarn. A correction keeps
  its date unless another is given.
- A return is of the whole job, at the length that it has now.
- A job whose return is taken back is open with the length and dates that it has, and is no part of
  the pace. That's refused with `cannot_reopen` if another open job holds the loom on any day from
  its first to its last, if one of its days from today on is no longer offered, or if the weaver's
  round or loom no longer suits it. That includes a round that has dropped the day of its delivery
  or collection, from today on.
- If taking back a return leaves that job overdue, its order's `finishing_date` is worked out again
  as in a rebooking, so it may also come sooner.

### Being away
- The van may bring yarn during an absence, for a job that starts afterwards.
- A day in an absence can be offered, and one that a job gives up stays on offer. Neither is booked.
- A weaver's details show `away_until` through that day, and then leave it out.

### Rounds
- A round can't be removed. A weaver can't move to another, or change their loom so that it no
  longer suits a job, until those jobs are returned.
- Which dates have a sheet goes by the round's present weekdays, even for past dates. A last call on
  a dropped day isn't a van for anything else: nothing new is booked on it, and overdue cloth isn't
  expected on it.
- Overdue cloth has no booked van, and only needs one by its order's `finishing_date` (rule 4). So a
  van from today through that date can only be dropped if the round will still have one after today
  and by that date. A change that's refused for this doesn't rename the round either.

### Rebooking
- The weaver keeps a finished piece, but none of a matching set unless all of it is finished. Of any
  other unfinished piece they keep what's woven, less whatever it takes to leave 5 m to rebook, or
  none if that comes to under 5 m.
- `woven` is about the job as it is now, so rebooking an open job a second time without it gives up
  what was kept the first time. Zeros have a returned job all woven again.
- A job that keeps nothing is removed, along with any return, and counts toward nothing. Any other
  shrinks to what's kept, for pace and recent work too. A returned one keeps its dates. An open one
  gives up its days after today, and is collected by its round's first van after today, unless it
  was due sooner. What it keeps is already woven, so it needn't have enough days for the pace.
- `away_until` is recorded once the job has given up its days, and before the rest is planned.
- What's left of each piece is then planned as a length of a new order, and may go to the same
  weaver. Anyone who was overdue before the call still counts as overdue. A later rebooking doesn't
  remember this call's `yarn_ready`.
- Fairness never takes the rest past the order's present `finishing_date`. If that date can't be
  met, it finishes as early as it can. `wanted_by` plays no part.
- `finishing_date` becomes the last collection among the order's jobs, which may be sooner than it
  was. Overdue cloth counts as collected by its round's first van after today. Cloth that came back
  early still counts at its booked collection.
- A rebooked length lists the other jobs' pieces first, then what was kept, and then the new ones.
  An order lists the jobs that it started with first, and then the rest as they were made.

### Accounts
- Closing a weaver's account is final. They get no new work, and their open jobs stay on the van's
  sheets. The manager can still rebook those, take back their returns and record an absence.
- The order in which managers are added is saved. Any who were saved without it come first, in the
  order that the clock gave them.
- A new store that's started without `MANAGER_NAME` runs with no manager until it's given one.
- A session ends 30 days after its login.
- Weavers aren't shown the customer. A weaver may guess from their own jobs how busy the others are.

# Notes

## Open questions
SPEC.md is a short brief, so these are guesses that the owner should confirm.
- **What may fairness cost?** An order may finish up to 7 days later than it could have, so that
  its work goes to weavers who have had little. The order's `wanted_by` date cuts that short.
- **May an unmarked length be cut?** Yes, into pieces of at least 5 m. To keep a length whole, mark
  it as a matching set of its own.
- **What happens when a weaver falls ill, or a van doesn't run?** Nothing is rebooked. A booked day
  can't be withdrawn, and a quote never moves. Staff can cancel the order and enter it again, but
  only until its first yarn goes out.
- **Can cloth come back short?** A return is of the whole job, at the length that was booked.

## Rules that must always hold
1. The lengths given to the weavers add up exactly to what the customer ordered.
2. A matching set is never woven on two looms.
3. I'm never booked to weave until the day after the van has brought my yarn.
4. The date that we quote is never before the van has collected all of the cloth.
5. I'm only booked on days that I offered, for one job at a time, and with enough days for my pace.
6. I'm only given cloth that my loom can weave.
7. No other weaver can see or change my days and my work.

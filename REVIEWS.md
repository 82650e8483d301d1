# Reviews

## 2027-01-09, at 8aa1337
**No bug found.** The gaps below could hurt a user, and are for the owner to decide.

### What I tried
- **The built server:** the routes for orders, rounds, weavers and accounts as a stranger, a weaver
  and sales staff. Odd names, numbers and dates, misspelt fields, and repeats with an
  `Idempotency-Key`. Eight callers placed 500 orders through four kills, and none was lost or doubled.
- **Its data:** reached through a link, and opened by a second server, which was refused. With its
  journal cut in half, the store logged a torn end and started with the orders before the cut.
- **Its limits:** 500 weavers who offer a year, the largest order, and 480 random quotes of up to
  200 lengths. Each that I timed took under 0.1 s. Orders built from a known answer on 60 looms were
  all fitted with 10% to spare.
- **Time passing,** in a copy whose days were sped up: 12 runs of 300 days against a model of my
  own, with orders, returns, take-backs, rebookings, changed rounds and restarts. Dates, paces,
  fairness and sheets agreed, and nothing got a 500. Data saved by 4601414 opened correctly too.

### For the owner to decide
Worst first. I saw each in the program as it's committed. Unless it says otherwise, today is Monday
1 March, the van calls on Tuesdays and Fridays, and Ann, the only weaver, weaves 10 m a day and
offers every day to 30 April.

1. **Should a weaver be able to take two jobs of one new order?** They get one, so only their
   longest run of free days counts. Order 10 m with `yarn_ready` 16 March, which takes 17 March. Two
   lengths of 80 m are then quoted 6 April, though as two orders they're back on 12 and 26 March.
   If Ann only offers March, they get `no_room`, with 28 usable days free for 16 days' work. One
   warp for each order may be what the mill wants, but README.md called it proved that an order is
   never refused if one weaver could finish it. It now gives this limit.
2. **Should a weaver who's away be kept from all work until they're back?** Order 20 m, and then
   30 m, which takes 5 to 7 March. Rebook the first with `away_until` 21 March. Rebooking the second
   with `{}` books Ann on 5 to 7 March again, with no warning. So does canceling it and placing a
   new order. The absence isn't remembered, and days that another job held stay on offer.
3. **How should a busy round change with the season?** Order 20 m, and changing the round to
   Wednesdays gets 409 `has_jobs`, as does dropping just Fridays. The ticket doesn't have that
   refusal, but rules 3 and 4 need it. Nothing stops new orders from using the old days, so the
   manager may have to stop sales until the work has cleared. This is NOTES.md's open question.
4. **Should rebooking a returned job need `woven`?** Order 20 m, return it on 5 March, and rebook it
   with `{}`. The return and Ann's credit for it are erased, the cloth is booked again, and it can't
   be undone. Sales staff can then cancel the order, which leaves no record of the finished cloth.
5. **Should staff be warned of a quote that can no longer be met?** Order 20 m, quoted 5 March, and
   close Ann's account. The sheet for 2 March still sends her the yarn, and the order still shows
   5 March. Likewise, if her cloth is overdue, the sheets go on delivering her next job, and both
   orders keep their dates until the manager rebooks them.
6. **Should the sheets list yarn to fetch back?** With a second weaver, rebook that job on 3 March,
   after its yarn has gone out. The sheet for 5 March has no stop at Ann's.
7. **Should the manager be able to overrule a pace?** One return of 5 m that took 5 days sets Ann's
   pace to 1 m a day, and 60 m then gets `no_room`. The only remedy is to change that return.
8. **Is it enough to fit nearly every order?** On 60 looms with nothing to spare, over a third of
   150 orders that had a fit got `no_room`, much as README.md says.

# Reviews

## 2027-01-09, at 8aa1337
**No bug found.** The gaps below could hurt a user, and are for the owner to decide.

### What I tried
- **The built server:** the routes for orders, rounds, weavers and accounts as a stranger, a weaver
  and sales staff. Odd names, numbers and dates, misspelt fields, and repeats with an
  `Idempotency-Key`. Eight callers placed 500 orders through four kills, and none was lost or doubled.
- **Its data:** reached through a link, and opened by a second server, which was refused. With its
  journal cut in half, the store logged a torn end and started with the orders before the cut.
- **Its limits:** 500 weavers who offer a year, the largest order, and 480 random quotes of up to
  200 lengths. Each that I timed took under 0.1 s. Orders built from a known answer on 60 looms were
  all fitted with 10% to spare.
- **Time passing,** in a copy whose days were sped up: 12 runs of 300 days against a model of my
  own, with orders, returns, take-backs, rebookings, changed rounds and restarts. Dates, paces,
  fairness and sheets agreed, and nothing got a 500. Data saved by 4601414 opened correctly too.

### For the owner to decide
Worst first. I saw each in the program as it's committed. Unless it says otherwise, today is Monday
1 March, the van calls on Tuesdays and Fridays, and Ann, the only weaver, weaves 10 m a day and
offers every day to 30 April.

1. **Should a weaver be able to take two jobs of one new order?** They get one, so only their
   longest run of free days counts. Order 10 m with `yarn_ready` 16 March, which takes 17 March. Two
   lengths of 80 m are then quoted 6 April, though as two orders they're back on 12 and 26 March.
   If Ann only offers March, they get `no_room`, with 28 usable days free for 16 days' work. One
   warp for each order may be what the mill wants, but README.md called it proved that an order is
   never refused if one weaver could finish it. It now gives this limit.
2. **Should a weaver who's away be kept from all work until they're back?** Order 20 m, and then
   30 m, which takes 5 to 7 March. Rebook the first with `away_until` 21 March. Rebooking the second
   with `{}` books Ann on 5 to 7 March again, with no warning. So does canceling it and placing a
   new order. The absence isn't remembered, and days that another job held stay on offer.
3. **How should a busy round change with the season?** Order 20 m, and changing the round to
   Wednesdays gets 409 `has_jobs`, as does dropping just Fridays. The ticket doesn't have that
   refusal, but rules 3 and 4 need it. Nothing stops new orders from using the old days, so the
   manager may have to stop sales until the work has cleared. This is NOTES.md's open question.
4. **Should rebooking a returned job need `woven`?** Order 20 m, return it on 5 March, and rebook it
   with `{}`. The return and Ann's credit for it are erased, the cloth is booked again, and it can't
   be undone. Sales staff can then cancel the order, which leaves no record of the finished cloth.
5. **Should staff be warned of a quote that can no longer be met?** Order 20 m, quoted 5 March, and
   close Ann's account. The sheet for 2 March still sends her the yarn, and the order still shows
   5 March. Likewise, if her cloth is overdue, the sheets go on delivering her next job, and both
   orders keep their dates until the manager rebooks them.
6. **Should the sheets list yarn to fetch back?** With a second weaver, rebook that job on 3 March,
   after its yarn has gone out. The sheet for 5 March has no stop at Ann's.
7. **Should the manager be able to overrule a pace?** One return of 5 m that took 5 days sets Ann's
   pace to 1 m a day, and 60 m then gets `no_room`. The only remedy is to change that return.
8. **Is it enough to fit nearly every order?** On 60 looms with nothing to spare, over a third of
   150 orders that had a fit got `no_room`, much as README.md says.

## 2027-01-09, at ba011d4
**No bug found.** This review looked where the one above didn't, and has five more gaps.

### What I tried
- **Accounts,** in the built server: names that differ only in case or in how an accent is encoded,
  eight callers adding one name, resets and changes of password under open sessions, closed
  accounts, and starting with a name that's taken. One person's `Idempotency-Key` did nothing for
  another, and the log had no password.
- **The order list:** paging through 130 orders while others were placed and canceled missed none.
- **The clock and the disk,** in uncommitted scenario tests: a retry across midnight and a power
  cut, a clock that's three days slow or a year fast, and a session's thirtieth day. On a full disk,
  an order, a rebooking and closing an account each got 507 and saved nothing.
- **A nearly full year:** with 170,000 open jobs on 500 looms, an order took 0.15 s and a rebooking
  0.33 s, and 24 callers at once were all served. One order was rebooked 300 times.
- **Quotes against each other:** 779,000 quotes in 1,873 random mills were each given again with
  their own date as `wanted_by`. Calling the division code directly, one more day on a loom never
  lost a fit in 52,000 tries. Orders built from a known answer found gap 3.

### For the owner to decide
Worst first. I saw each in the program as it's committed, with the same day, van and Ann as above,
except that she only offers March.

1. **How should an order be stopped once some yarn has gone out?** Not even the manager can do it.
   Bo offers 17 to 31 March, and 350 m goes to Ann from 2 March and to Bo from 16 March. If the
   customer withdraws on 3 March, canceling gets `yarn_sent`, and the van is still to take Bo's yarn
   13 days later. Likewise, if the only suitable weaver leaves after her yarn has gone out,
   rebooking gets `no_suitable_loom`, and the job is still on the sheets as overdue a year later.
2. **Should an absence count even if the work can't be moved?** Order 60 m, and rebook it with
   `away_until` 28 March. That gets `no_room`, so by rule 11 none of her days is withdrawn. A new
   order for 20 m is then booked on 9 and 10 March, while she's ill, and quoted 12 March. The only
   other way to withdraw days is one call for each.
3. **Is it enough that an order with a third of the room to spare can be refused?** Eight weavers
   weave 9 m a day, and each offers one Wednesday, which makes 72 m. Four lengths of 10 m and four
   of 2 m, 48 m in all, get `no_room`. As four orders of 10 m and 2 m, they're all back that Friday.
   If each also offers a day three weeks on, the one order is quoted three weeks late. README.md
   says that a tight order can be missed, and each of these looms can take just one 5 m piece. But
   its trial's 10% isn't a limit: on like looms with little room, 40 of 10,416 orders that left
   every loom that much were missed. On mixed looms, none of 24,000 was.
4. **Should correcting a return show the jobs that were booked on its pace?** Order 60 m, and return
   it on 9 March with `days_worked` 0.6, a slip for 6. Ann's pace becomes 20.8, and an order for
   120 m gets six days and is quoted 19 March. Once the return is corrected she needs twelve, but
   the order keeps its days and its date, and nothing points it out.
5. **Should replacing a manager include resetting the passwords that they chose?** Nobody has to
   change the password that the manager gave them. After README.md's three steps, the old manager
   can still log in as a salesperson whose account they opened, and cancel an order.

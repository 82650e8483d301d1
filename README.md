# Home Looms and Van Days

An HTTP service that books a tweed mill's orders onto home weavers' looms. It divides each order
among the looms that can weave it, favors the weavers who have had little work, times the weaving
around the van's rounds, and quotes the day on which the last of the cloth is collected.

## Running it

    stet build
    MANAGER_NAME=boss MANAGER_PASSWORD='a long password' tmp/main

It listens on `HOST` and `PORT` (127.0.0.1:8080), and keeps its data in `DATA` (data/). The
manager's account is made at the first start. In another shell, with Python and GNU date:

```sh
field() { python3 -c "import json, sys; print(json.load(sys.stdin)['$1'])"; }
token=$(curl -s 127.0.0.1:8080/login --json '{"name": "boss", "password": "a long password"}' | field token)
post() { curl -s "127.0.0.1:8080$1" -H "Authorization: Bearer $token" --json "$2"; }

round=$(post /rounds '{"name": "West Side", "weekdays": ["tuesday", "friday"]}' | field id)
ann=$(post /weavers '{"name": "ann", "password": "her first password", "round": "'$round'",
  "loom": {"width": "double", "weaves": ["twill", "herringbone"]}, "starting_pace": 12}' | field id)
days=$(for n in $(seq 1 14); do date -u -d "+$n days" '+"%F"'; done | paste -sd,)
post /weavers/$ann/days '{"days": ['$days']}'

post /orders '{"customer": "Morrison", "cloth": "Moss 12", "width": "double", "weave": "twill",
  "lengths": [{"metres": 12.5, "matching_set": "suit"}, {"metres": 4, "matching_set": "suit"},
              {"metres": 30}]}'
```

The reply has the `finishing_date`, each length's `pieces`, and each job with its `delivery`,
`days` and `collection`. A job's id is shown as `job`, there and on work lists and the van's sheets.

### A weaver who's away
The manager sends `PUT /weavers/:id/away` with `away_until`. The weaver gets no new work through
that date, and their free days until then are withdrawn. Jobs that are booked stay where they are
until they're rebooked. A later call replaces the date, so one in the past ends the absence, but the
withdrawn days have to be offered again.

### Rebooking a job
If a weaver falls ill, leaves or returns cloth short, the manager can have the rest woven again:

    post /orders/$order/jobs/$job/rebook '{"woven": [12.5, 4, 10], "away_until": "2027-03-21"}'

| Field | What |
|-|-|
| `woven` | The good metres made of each of the job's pieces, in the order of the order's lengths. A returned job needs it. For an open one, the default is none |
| `away_until` | Records the weaver's absence, as above, unless the rebooking is refused |
| `yarn_ready` | Fresh yarn doesn't go out before this date, or before the order's own |

So `{}` rebooks the whole of an open job. The job shrinks to what its weaver keeps, or is removed,
and the rest joins the order as new jobs. NOTES.md has the rules. The reply is the order, with its
new `finishing_date`. Every order also shows `first_quoted`, in the list too, so staff can see which
customers to phone.

The refusals, in order, are 404 if there's no such job, 400 `bad_woven` if the figures are missing
for a returned job, don't fit the pieces or leave nothing to rebook, 409 `not_started` if anything
is woven on an open job whose first day is still to come, and 409 `no_suitable_loom` or `no_room`.

**Fetching unused yarn is left to staff.** No sheet lists it, and a job that's removed leaves the
van's sheets even if its yarn has gone out.

### Changing a round
The manager sends `PUT /rounds/:id` with both its `name` and its `weekdays`. It keeps its id and its
weavers. Quotes, orders and rebookings go by the new days at once, and what's already booked keeps
its dates.

So **the van still makes the calls that are booked on a day that's been dropped.** Such a date has
its usual sheet while an open job is delivered or collected on it, and any other dropped date gets
404 `not_a_van_day`. The change only gets 409 `has_jobs` if it drops the last van that could fetch
overdue cloth by its order's date.

### Replacing a manager
1. Restart the server on the same data, with a `MANAGER_NAME` that no account has ever had, and a
   new `MANAGER_PASSWORD`. That adds a second manager.
2. Log in as the new manager, and find the old one's `id` in `GET /accounts`.
3. Send `DELETE /accounts/:id`. Their sessions end, and starting the server with their name doesn't
   bring them back.

A manager can only close the account of one who was added before them, so the newest always stays.
Nobody can reset a manager's password, so replace one who has lost theirs in the same way.

## Routes
Bodies are JSON, lengths are metres to two places, and dates look like 2027-03-01. The manager may
do all that sales staff may. A write that repeats an `Idempotency-Key` header within a day is done
only once.

| Route | Who | What |
|-|-|-|
| `POST /login` | anyone | `name`, `password`. Returns a bearer `token` and the caller's `id` |
| `POST /logout`, `POST /password` | signed in | The second takes `password` and `new_password` |
| `POST /sales-staff` | manager | `name`, `password` |
| `GET /accounts`, `DELETE /accounts/:id` | manager | Lists the accounts, or closes one |
| `PUT /accounts/:id/password` | manager | `password` |
| `POST /rounds` | manager | `name`, `weekdays` |
| `PUT /rounds/:id` | manager | The same body. Returns the round, or gives 409 `has_jobs` |
| `GET /rounds` | signed in | The van's rounds |
| `GET /rounds/:id/sheets/:day` | sales | What to `deliver` and `collect`, and what's `overdue` |
| `POST /weavers` | manager | `name`, `password`, `round`, `loom`, `starting_pace` in metres a day |
| `PUT /weavers/:id` | manager | `round`, `loom`, `starting_pace` |
| `PUT /weavers/:id/away` | manager | `away_until`. Returns the weaver's details |
| `GET /weavers` | sales | Each weaver, with their `pace`, `recent_work`, whether they're `overdue`, and any `away_until` |
| `GET /weavers/:id`, and its `/days` and `/jobs` | that weaver, sales | Their details, days and open jobs |
| `POST /weavers/:id/days` | that weaver, manager | Offers more `days` |
| `DELETE /weavers/:id/days/:day` | that weaver, manager | Withdraws a day that isn't booked |
| `POST /orders` | sales | As above, and optionally `yarn_ready` and `wanted_by` |
| `POST /quotes` | sales | The same body. Returns the `finishing_date`, and books nothing |
| `GET /orders`, `GET /orders/:id` | sales | Newest first. Pass a page's `next` as `?from=` |
| `DELETE /orders/:id` | sales | Cancels an order whose yarn hasn't gone out |
| `PUT /orders/:id/jobs/:job/return` | sales | `days_worked`, and optionally the `date` |
| `DELETE /orders/:id/jobs/:job/return` | manager | Takes back a return, or gives 409 `cannot_reopen`. If the job is then overdue, the order gets a new `finishing_date` |
| `POST /orders/:id/jobs/:job/rebook` | manager | `woven`, `away_until` and `yarn_ready`, as above. Returns the order |
| `GET /healthz` | anyone | Whether the server is up |

A loom's `width` is `single` or `double`, and its `weaves` are among `plain`, `twill`,
`herringbone`, `check`, `houndstooth` and `barleycorn`. An order that can't be booked gets 409 with
the `error` `no_suitable_loom`, `no_room`, or `too_late` along with the `earliest` date.

A weaver's `pace` comes from their last 10 returns of 5 m or more. The manager can't overrule it:
once those returns cover 5 days, `starting_pace` has no effect. So one very slow job of 5 m or more
can keep work from a weaver, and the only remedy is to correct that return or take it back.

## What's proved, checked and tested
The rules are numbered as in NOTES.md. A proof covers the calls that return, so it doesn't rule out
a 500, and it takes the store library's word for what its tables do.

### Saved data
**Proved for every route,** and checked again on every write (`State.rules` in src/rules.stet):
- An order's pieces add up to its lengths, and its jobs are for just those pieces (rule 1).
- A matching set is in one job (2).
- The yarn goes on a van day after today, once it's ready. Every weaving day is after that, and
  before a van day that collects the cloth by the quoted date (3 and 4).
- When an order is rebooked, its date is no sooner than any of its jobs' collections, or than the
  next van to any of its cloth that's overdue (4).
- After a return is taken back, the order's date is no sooner than that job's collection, or than
  the next van if the job is overdue (4).
- A return is only taken back if the job's coming delivery and collection are van days (3 and 4).
- If a van could fetch overdue cloth by its order's date, changing the round leaves one that can (4).
- A job is on days that its weaver offered, and has the loom to itself. Each job that an order
  starts with has enough days at the pace that they had when it was booked (5). A job's days stay on
  offer while it's open.
- A job suits its weaver's loom and round while it's open (6). Only an active weaver gets a new one.
- A weaver gets no new job while an open one of theirs was due for collection before today (8).
- A new job has no day on or before its weaver's `away_until` (5).
- A return is only taken back if the job has the loom to itself, still suits that loom and round,
  and its days from today on were already on offer (5).
- The first quoted date is no later than `wanted_by`.
- A round is never removed, and changing one changes no other round, and no weaver, order, job or
  offered day (11).
- Nothing about an order changes but its pieces and its finishing date.
- Apart from rebooking, nothing about a job changes but its return, and it's only removed when its
  order is canceled, before its yarn has gone out.
- Rebooking changes no more than one of the jobs that were there (10). It removes that job or
  shrinks it, and an open one gives up just its days after today, and is due no later than it was.
- A weaver's days are only changed by that weaver or the manager (7).

The proofs about offered days, overlapping jobs, suiting the loom and round, the date after a return is taken back, and rules 1
and 2 after a rebooking suppose that the stored rows agree with each other (src/validity.stet).
That's proved of a new store and kept by every change, but nothing checks it of a store that was
written some other way.

**Only checked, on every write:** only staff change orders and jobs, and only the manager changes
weavers and rounds (11), takes back a return or rebooks a job.

### Plans
A plan gives each weaver at most one job, in one run of free days that no other job interrupts. An
overdue weaver gets none. Below, what a weaver "could" do, and what "fits", are within those limits.
So **an order can get a later date, or `no_room`, when it would fit on both sides of another job.**
Entering it as two orders can get around that.

**Proved of every plan,** as well as the above (`plan` in src/planning.stet):
- A length that's cut has no piece under 5 m.
- A job has no more days than its pace needs. Its yarn goes on the last van before it, and its
  weaver couldn't have had that cloth collected sooner. The quote is the last collection.
- `no_suitable_loom` is given just when no active weaver has the loom.
- `too_late` is only given if `wanted_by` is before its `earliest` date. Asking again for that date
  isn't refused, if nothing else has changed.
- If one weaver could finish the whole order as one job by some day, it doesn't get `no_room`,
  `earliest` is no later than that day, and the quote is at most a week after it.
- The planner is given every active weaver, with their stored loom, round and offered days, or no
  days if they count as overdue. A day is taken just when they're away or an open job has the loom.
- The formula for a pace is the one in NOTES.md. Looking up a weaver's returns finds just their
  last ten of 5 m or more.

That no loom is given more than its room is checked on every call, and the proofs of the quote's
limits rest on that check. This list is about the planner's answer. That the routes save and send
that answer, or that refusal, is only tested.

### Rebooking
**Proved** (src/keeping.stet and src/rebooking.stet), as well as the above:
- Given how much of each piece is woven, what a weaver keeps is just what NOTES.md says. Matching
  `woven`'s figures to the pieces, and shrinking the job by that answer, are only tested.
- Every other job still has its pieces (10).
- A returned job is never shrunk or removed unless `woven` was sent for it.
- Each new job has enough days at the pace that's left once the old job has shrunk (5). The store
  checks that again on every write.
- Its `away_until` is saved as that weaver's, and nothing else about any weaver changes.

**Only tested:** the refusals and their order, that a refusal changes nothing (10), that a job's id
is never given twice, that the yarn waits for the call's `yarn_ready`, that a shrunk job goes on the
next van, and that fairness stops at the order's date.

### Taking back a return
**Proved** (src/returns.stet): opening a job again changes no other job, and changes no order unless
that job is overdue. Then only its own order's date moves, to one by which the van can collect all
of the cloth. That it's the first such date, and that the route does no more to orders and jobs than
this, are only tested.

### Being away
**Proved** (src/days.stet): the manager's recording of an absence is never refused for a weaver who
exists. It saves the date, withdraws just the days from today through it that no open job has, and
changes nothing else. That the two routes ask for this with the date that was sent, and when a
weaver's details show it, are only tested.

### The van's sheets
**Proved** (src/sheets.stet), whatever the round's weekdays are now: a date has a sheet just if it's
a van day, or an open job of the round is delivered or collected on it. The sheet delivers and
collects just those jobs (12). The rest of each stop, and the `overdue` list, are only tested.

### Privacy
**Proved** (src/privacy.stet): what a weaver is told by `/weavers/:id/days` and `/weavers/:id/jobs`,
for any id, including refusals and the replies to writes, depends only on their own details, days
and jobs, and on each job's cloth and their pieces of it. So it doesn't depend on another weaver's
rows, or on the customer. `GET /weavers/:id` depends only on their own details, open jobs, recent
jobs and latest returns. The last two lists are proved to have nobody else's jobs. That they're the
same whatever other weavers do is only tested.

The proof trusts each handler to pass on the real caller, and says nothing of timing. Which jobs a
weaver is given does depend on the other weavers.

### Managers
**Proved** (src/access.stet): permission to close a manager's account is only given to a different
manager, whose own account is open (9). Which of two managers was added first, that the route asks
for that permission, and that a closed manager stays out are only tested.

### Only tested
- **Finding a fit when an order needs several looms,** and so its `earliest` date. Orders of up to
  five lengths on up to four looms are compared with a full search. Larger ones, up to 200 lengths
  on 500 looms, are built from a known answer. The search is bounded, so a tight order can get a
  later date than it needs, or be refused. In a trial of 10,800 orders at each margin, it missed
  none that left every loom 10% to spare, 1 in 500 at 5%, 1 in 45 at 2%, and a third with nothing
  to spare. The worst kind of order at 5%, which was 200 whole bolts, was missed 1 time in 15.
- Fairness, and adding up a weaver's recent work.
- Which dates are van days, and putting a weaver's returns into the formula for their pace. The
  planner and the store's rules share that code.
- Reading requests and writing replies. One test follows weeks of orders, returns, returns that are
  taken back, rebookings, absences and changes of weavers' and the van's days in a plain ledger.
- That offering or withdrawing a day saves just that change. The proofs of rule 5 go by the days
  that are saved.
- That changing a round saves what was sent, and only gets `has_jobs` if it drops a van that overdue
  cloth needs. Working out which those are is proved to follow NOTES.md (src/job_rules.stet).
- That taking back a return is only refused for the reasons in NOTES.md.
- Who may use each route, that closing an account makes its weaver inactive, the dates of returns,
  and surviving crashes and races.

test/full_mill.stet runs the built server with 500 weavers, where the largest order takes about
0.1 s, and rebooking the largest job onto nearly all the other looms about 0.2 s. With 85,000
jobs still open, an order took up to 0.4 s. Changing a round that had 180,000 took about 0.2 s.

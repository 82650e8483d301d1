# Home Looms and Van Days

This is an HTTP service for an island tweed mill, which sends yarn to weavers who work at home and
collects their cloth by van. Weavers offer their working days, and sales staff enter orders. The
service divides each order among the looms that can weave it, favors the weavers who have had little
work, times the weaving around the van's rounds, and quotes the day on which the last of the cloth
is collected. NOTES.md has the rules in detail, and AGENTS.md says how to work on the code.

## Running it

    stet build
    MANAGER_NAME=boss MANAGER_PASSWORD='a long password' tmp/main

It listens on `HOST` and `PORT` (127.0.0.1:8080), and keeps its data in `DATA` (data/). The
manager's account is made at the first start. Run the examples below in turn, in one other shell.
They need curl, Python and GNU date.

### Booking an order
This logs in, adds a van round and a weaver who offers the next four weeks, and places an order.

```sh
field() { python3 -c "import json, sys; print(json.load(sys.stdin)$1)"; }
token=$(curl -s 127.0.0.1:8080/login --json '{"name": "boss", "password": "a long password"}' |
  field "['token']")
call() { curl -s -X "$1" "127.0.0.1:8080$2" -H "Authorization: Bearer $token" ${3:+--json "$3"}; echo; }

round=$(call POST /rounds '{"name": "West Side", "weekdays": ["tuesday", "friday"]}' | field "['id']")
ann=$(call POST /weavers '{"name": "ann", "password": "her first password", "round": "'$round'",
  "loom": {"width": "double", "weaves": ["twill", "herringbone"]}, "starting_pace": 12}' | field "['id']")
days=$(for n in $(seq 1 28); do date -u -d "+$n days" '+"%F"'; done | paste -sd,)
call POST /weavers/$ann/days '{"days": ['$days']}'

order=$(call POST /orders '{"customer": "Morrison", "cloth": "Moss 12", "width": "double",
  "weave": "twill", "lengths": [{"metres": 12.5, "matching_set": "suit"},
  {"metres": 4, "matching_set": "suit"}, {"metres": 30}]}' | field "['id']")
call GET /orders/$order
```

The order has its `finishing_date`, each length's `pieces`, and its `jobs`. A job is one weaver's
share, with the `delivery` of its yarn, its weaving `days` and its `collection`. Its id is shown as
`job`, there and on work lists and the van's sheets.

### The van's sheet
The driver's sheet for a day says what to `deliver` and `collect`, and what's `overdue`. This gets
the sheet that takes Ann her yarn.

```sh
job=$(call GET /orders/$order | field "['jobs'][0]['job']")
delivery=$(call GET /orders/$order | field "['jobs'][0]['delivery']")
call GET /rounds/$round/sheets/$delivery
```

### Recording a return
When the cloth is back, sales staff record how many days it took, which goes into the weaver's pace.

```sh
call PUT /orders/$order/jobs/$job/return '{"days_worked": 4}'
```

Today that gets 409 `bad_date`, because Ann hasn't had her yarn yet. On her collection day it gets
204, and the job leaves the van's sheets. Sending it again corrects a slip, and the manager can take
it back with `DELETE` on the same path.

### Rebooking a job
If a weaver falls ill, leaves or returns cloth short, the manager can have the rest woven again.
Here Ann is ill for a week before she has started. She's the only weaver, so she gets the work again
after that.

```sh
call POST /orders/$order/jobs/$job/rebook '{"away_until": "'$(date -u -d '+7 days' +%F)'"}'
```

| Field | What |
|-|-|
| `woven` | The good metres made of each of the job's pieces, in the order of the order's lengths, such as `[12.5, 4, 10]`. A returned job needs it. For an open one, the default is none |
| `away_until` | Records the weaver's absence, as below, unless the rebooking is refused |
| `yarn_ready` | Fresh yarn doesn't go out before this date, or before the order's own |

So `{}` rebooks the whole of an open job. The job shrinks to what its weaver keeps, or is removed,
and the rest joins the order as new jobs. NOTES.md has the rules. The reply is the order, with its
new `finishing_date`. Every order also shows `first_quoted`, in the list too, so staff can see which
customers to phone.

The refusals, in order, are 404 if there's no such job, 400 `bad_woven` if the figures are missing
for a returned job, don't fit the pieces or leave nothing to rebook, 409 `not_started` if anything
is woven on an open job whose first day is still to come, and 409 `no_suitable_loom` or `no_room`.

### A weaver who's away
The manager sends `PUT /weavers/:id/away` with `away_until`. The weaver gets no new work through
that date, and their free days until then are withdrawn. Jobs that are booked stay where they are
until they're rebooked. A later call replaces the date, so one in the past ends the absence, but the
withdrawn days have to be offered again.

### Changing a round
The manager sends `PUT /rounds/:id` with both its `name` and its `weekdays`. It keeps its id and its
weavers. Quotes, orders and rebookings go by the new days at once, and what's already booked keeps
its dates.

So **the van still makes the calls that are booked on a day that's been dropped.** Such a date has
its usual sheet while an open job is delivered or collected on it, and any other dropped date gets
404 `not_a_van_day`. The change only gets 409 `has_jobs` if it drops the last van that could fetch
overdue cloth by its order's date.

### Replacing a manager
1. Restart the server on the same data, with a `MANAGER_NAME` that no account has ever had, and a
   new `MANAGER_PASSWORD`. That adds a second manager.
2. Log in as the new manager, and find the old one's `id` in `GET /accounts`.
3. Send `DELETE /accounts/:id`. Their sessions end, and starting the server with their name doesn't
   bring them back.
4. Reset the passwords that they chose for weavers and sales staff, with
   `PUT /accounts/:id/password`.

A manager can only close the account of one who was added before them, so the newest always stays.

## Limits that a manager has to know
- **Nothing warns of a date that's at risk,** as when a weaver leaves, is away or is overdue, or a
  pace is corrected. Booked jobs keep their days and dates, so the manager has to rebook those jobs.
- **An order can't be canceled once yarn has gone out** for one of its jobs. Rebooking those jobs
  with nothing woven allows it again, if there's room. A job that nobody can take over stays on the
  sheets.
- **Fetching unused yarn is left to staff.** No sheet lists it, and a job that's removed leaves the
  van's sheets even if its yarn has gone out.
- **An order can get a later date, or `no_room`, when it would fit on both sides of another job.**
  A plan gives each weaver at most one job, in one run of free days that no other job interrupts.
  Entering it as two orders can get around that.
- **A tight order can get a later date than it needs, or be refused,** because the search for a fit
  is bounded. In a trial of 10,800 orders at each margin, it missed none that left every loom 10% to
  spare, 1 in 500 at 5%, 1 in 45 at 2%, and a third with nothing to spare. The worst kind of order
  at 5%, which was 200 whole bolts, was missed 1 time in 15. That 10% is what one trial found, and
  no promise: four lengths of 10 m and four of 2 m get `no_room` on eight looms with room for 9 m
  each.
- **The manager can't overrule a pace.** It comes from the weaver's last 10 returns of 5 m or more,
  and once those cover 5 days, `starting_pace` has no effect. So one very slow job of 5 m or more
  can keep work from a weaver, and the only remedy is to correct that return or take it back.
- **Replacing a manager should end with resetting the passwords that they chose.** Nobody has to
  change a password that they were given, so until then the old manager may still be able to log in
  as someone else.
- **Nobody can reset a manager's password,** so replace one who has lost theirs.
- **Sizes are limited** to 500 weavers with open accounts, 1,000 rounds, days offered up to 366 days
  ahead, 200 lengths in an order, 100,000 m in a length, a starting pace of 1,000 m, and 1,000 days
  worked on a job.

## Routes
Bodies are JSON, lengths are metres to two places, and dates look like 2027-03-01. The manager may
do all that sales staff may. A write that repeats an `Idempotency-Key` header within a day is done
only once.

| Route | Who | What |
|-|-|-|
| `POST /login` | anyone | `name`, `password`. Returns a bearer `token` and the caller's `id` |
| `POST /logout`, `POST /password` | signed in | The second takes `password` and `new_password` |
| `POST /sales-staff` | manager | `name`, `password` |
| `GET /accounts`, `DELETE /accounts/:id` | manager | Lists the accounts, or closes one |
| `PUT /accounts/:id/password` | manager | `password` |
| `POST /rounds` | manager | `name`, `weekdays` |
| `PUT /rounds/:id` | manager | The same body. Returns the round, or gives 409 `has_jobs` |
| `GET /rounds` | signed in | The van's rounds |
| `GET /rounds/:id/sheets/:day` | sales | What to `deliver` and `collect`, and what's `overdue` |
| `POST /weavers` | manager | `name`, `password`, `round`, `loom`, `starting_pace` in metres a day |
| `PUT /weavers/:id` | manager | `round`, `loom`, `starting_pace` |
| `PUT /weavers/:id/away` | manager | `away_until`. Returns the weaver's details |
| `GET /weavers` | sales | Each weaver, with their `pace`, `recent_work`, whether they're `overdue`, and any `away_until` |
| `GET /weavers/:id`, and its `/days` and `/jobs` | that weaver, sales | Their details, days and open jobs |
| `POST /weavers/:id/days` | that weaver, manager | Offers more `days` |
| `DELETE /weavers/:id/days/:day` | that weaver, manager | Withdraws a day that isn't booked |
| `POST /orders` | sales | As above, and optionally `yarn_ready` and `wanted_by` |
| `POST /quotes` | sales | The same body. Returns the `finishing_date`, and books nothing |
| `GET /orders`, `GET /orders/:id` | sales | Newest first. Pass a page's `next` as `?from=` |
| `DELETE /orders/:id` | sales | Cancels an order whose yarn hasn't gone out |
| `PUT /orders/:id/jobs/:job/return` | sales | `days_worked`, and optionally the `date` |
| `DELETE /orders/:id/jobs/:job/return` | manager | Takes back a return, or gives 409 `cannot_reopen`. If the job is then overdue, the order gets a new `finishing_date` |
| `POST /orders/:id/jobs/:job/rebook` | manager | `woven`, `away_until` and `yarn_ready`, as above. Returns the order |
| `GET /healthz` | anyone | Whether the server is up |

A loom's `width` is `single` or `double`, and its `weaves` are among `plain`, `twill`,
`herringbone`, `check`, `houndstooth` and `barleycorn`. An order that can't be booked gets 409 with
the `error` `no_suitable_loom`, `no_room`, or `too_late` along with the `earliest` date.

## What's proved, checked and tested
`stet prove` runs the proofs, and `stet test --scripts` runs the tests. What's **proved** holds for
every call that returns, so a proof doesn't rule out a 500, and it takes the store library's word
for what its tables do. What's **checked** is tested on every write, which is refused if it fails.

The rules are numbered as in NOTES.md. Unless a row names another file, its proof covers what every
route saves, and is checked as well (src/rules.stet). A proof marked † supposes that the stored rows
agree with each other (src/validity.stet). That's proved of a new store and kept by every change,
but nothing checks it of a store that was written some other way.

| Rule | Proved | Not proved |
|-|-|-|
| 1. Lengths add up | An order's pieces make up its lengths and its jobs, when it's placed and after rebooking† | |
| 2. Matching sets | A set is in one job, when it's placed and after rebooking† | |
| 3. Yarn first | A new job's days are all after a van day that brings its yarn | Which dates are van days is only tested |
| 4. The quoted date | It waits for all of the cloth when an order is placed or rebooked, and for a job whose return is taken back†. If a van could fetch overdue cloth by that date, changing the round leaves one that can | Van days are only tested here too |
| 5. A weaver's days | An open job is on offered days†, and has the loom to itself†. A new job has no day in an absence. It has enough days for the pace, which for a rebooked one is proved in src/rebooking.stet, and checked | It's only tested that the routes save the days or absence that were sent, and that a weaver's returns are put into the pace's formula correctly |
| 6. Suitable looms | An open job suits its weaver's loom and round† | |
| 7. Privacy | Only a weaver or the manager changes that weaver's days. What a weaver is told by `/weavers/:id`, and its `/days` and `/jobs`, depends only on their own rows, and on each job's cloth and their pieces of it (src/privacy.stet) | That only staff change jobs is checked. It's only tested that handlers pass on the real caller, and that other weavers don't affect the lists behind `pace` and `recent_work`. Nothing covers timing |
| 8. Overdue cloth | An overdue weaver gets no new job | |
| 9. A manager stays | Permission to close a manager's account only goes to another manager, whose own is open (src/access.stet) | It's only tested which was added first, that the route asks for that permission, and that a closed manager stays out |
| 10. Rebooking | It changes no more than one of the jobs that were there | That a refusal changes nothing is only tested |
| 11. Changing a round | It changes no other round, and no weaver, order, job or offered day | That only the manager does it is checked |
| 12. The van's sheets | A date has a sheet just if it's a van day or has a booked call, and the sheet delivers and collects just that date's open jobs (src/sheets.stet) | The rest of each stop, and the `overdue` list, are only tested |

**The planner's answer is proved** to cut no piece under 5 m, to give a job no more days than it
needs, and to meet `wanted_by` (src/planning.stet). If one weaver could finish the whole order as
one job by some day, it doesn't get `no_room`, and the quote is at most a week after that day. That
proof rests on a check, on every call, that no loom is given more than its room. Also proved are the
formula for a pace, what a weaver keeps of a rebooked piece given how much is woven, and which days
an absence withdraws. `stet prove --list-claims` lists the rest.

**These are only tested:**
- Finding a fit when an order needs several looms, and so its `earliest` date. Small orders are
  compared with a full search, and large ones are built from a known answer.
- Fairness, and adding up a weaver's recent work.
- Reading requests and writing replies, including that a route saves and sends the planner's answer,
  and matching `woven`'s figures to a job's pieces. One test follows weeks of random work in a plain
  ledger (src/ledger.tests).
- Who may use each route, the dates of returns, and most refusals and their order.
- Surviving crashes and races.

test/full_mill.stet runs the built server with 500 weavers, where the largest order takes about
0.1 s, and rebooking the largest job onto nearly all the other looms about 0.2 s. With 85,000
jobs still open, an order took up to 0.4 s. Changing a round that had 180,000 took about 0.2 s.

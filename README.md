# Home Looms and Van Days

An HTTP service that books a tweed mill's orders onto home weavers' looms. It divides each order
among the looms that can weave it, favors the weavers who have had little work, times the weaving
around the van's rounds, and quotes the day on which the last of the cloth is collected.

## Running it

    stet build
    MANAGER_NAME=boss MANAGER_PASSWORD='a long password' tmp/main

It listens on `HOST` and `PORT` (127.0.0.1:8080), and keeps its data in `DATA` (data/). The
manager's account is made at the first start. In another shell, with Python and GNU date:

```sh
field() { python3 -c "import json, sys; print(json.load(sys.stdin)['$1'])"; }
token=$(curl -s 127.0.0.1:8080/login --json '{"name": "boss", "password": "a long password"}' | field token)
post() { curl -s "127.0.0.1:8080$1" -H "Authorization: Bearer $token" --json "$2"; }

round=$(post /rounds '{"name": "West Side", "weekdays": ["tuesday", "friday"]}' | field id)
ann=$(post /weavers '{"name": "ann", "password": "her first password", "round": "'$round'",
  "loom": {"width": "double", "weaves": ["twill", "herringbone"]}, "starting_pace": 12}' | field id)
days=$(for n in $(seq 1 14); do date -u -d "+$n days" '+"%F"'; done | paste -sd,)
post /weavers/$ann/days '{"days": ['$days']}'

post /orders '{"customer": "Morrison", "cloth": "Moss 12", "width": "double", "weave": "twill",
  "lengths": [{"metres": 12.5, "matching_set": "suit"}, {"metres": 4, "matching_set": "suit"},
              {"metres": 30}]}'
```

The reply has the `finishing_date`, each length's `pieces`, and each weaver's job with its
`delivery`, `days` and `collection`.

## Routes
Bodies are JSON, lengths are metres to two places, and dates look like 2027-03-01. The manager may
do all that sales staff may. A write that repeats an `Idempotency-Key` header is done only once.

| Route | Who | What |
|-|-|-|
| `POST /login` | anyone | `name`, `password`. Returns a bearer `token` and the caller's `id` |
| `POST /logout`, `POST /password` | signed in | The second takes `password` and `new_password` |
| `POST /sales-staff` | manager | `name`, `password` |
| `GET /accounts`, `DELETE /accounts/:id` | manager | Lists the accounts, or closes one |
| `PUT /accounts/:id/password` | manager | `password` |
| `POST /rounds` | manager | `name`, `weekdays` |
| `GET /rounds` | signed in | The van's rounds |
| `GET /rounds/:id/sheets/:day` | sales | What to `deliver` and `collect`, and what's `overdue` |
| `POST /weavers` | manager | `name`, `password`, `round`, `loom`, `starting_pace` in metres a day |
| `PUT /weavers/:id` | manager | `round`, `loom`, `starting_pace` |
| `GET /weavers` | sales | Each weaver, with their `pace` and `recent_work` |
| `GET /weavers/:id`, and its `/days` and `/jobs` | that weaver, sales | Their details, days and open jobs |
| `POST /weavers/:id/days` | that weaver, manager | Offers more `days` |
| `DELETE /weavers/:id/days/:day` | that weaver, manager | Withdraws a day that isn't booked |
| `POST /orders` | sales | As above, and optionally `yarn_ready` and `wanted_by` |
| `POST /quotes` | sales | The same body. Returns the `finishing_date`, and books nothing |
| `GET /orders`, `GET /orders/:id` | sales | Newest first. Pass a page's `next` as `?from=` |
| `DELETE /orders/:id` | sales | Cancels an order whose yarn hasn't gone out |
| `PUT /orders/:id/jobs/:weaver/return` | sales | `days_worked`, and optionally the `date` |
| `GET /healthz` | anyone | Whether the server is up |

A loom's `width` is `single` or `double`, and its `weaves` are among `plain`, `twill`,
`herringbone`, `check`, `houndstooth` and `barleycorn`. An order that can't be booked gets 409 with
the `error` `no_suitable_loom`, `no_room`, or `too_late` along with the `earliest` date.

## What's proved, checked and tested
**Proved of every plan that the planner returns,** for any order and any weavers that it's given:
- The pieces add up exactly to each length. Each piece's weaver is booked, for the total of their
  pieces.
- All of a matching set goes to one weaver.
- The yarn goes on a van day, once it's ready. Every weaving day is after that, and before the van
  day on which the cloth is collected.
- The quoted date is the day of the last collection.
- The loom has the order's width and weave. The days were offered, have no other job among them,
  and are enough at the weaver's pace.

It's also proved that the lookup behind a weaver's pages lets in only that weaver and staff.

**Checked on every write:** the store refuses a booking that breaks any of rules 1 to 6 in NOTES.md,
apart from having enough days for the pace. It also refuses to drop a booked day, or to let one
weaver change another's days.

**Only tested:** which dates are van days, reading the stored weavers into the planner, the pace
estimate, fairness, meeting `wanted_by`, who may use each route, the replies, and surviving crashes
and races. So is finding a plan at all: the search is bounded, and can miss a very tight fit.
test/full_mill.stet runs the built server with 500 weavers, where the largest order takes about
0.1 s. With 85,000 jobs still open, an order took up to 0.4 s.

// The routes for weavers and their looms.
import error
import json { Json }
import time { Date }
import server/http { Created, Reply, Request, Response, SignedIn, Staff }
import server/members
import server/verbs { Verbs }
import ./access { Manager, User }
import ./cloth { Loom, Metres, Pace }
import ./days
import ./job_rules
import ./state { database, StartingPace, State, Weaver }
import ./workload

const max_weavers = 500

pub fn add_routes(edit router: http.Router<Text>) {
  router.read("GET /weavers", list)
  router.read("GET /weavers/:id", show)
  router.write("PUT /weavers/:id", update)
  router.write("PUT /weavers/:id/away", set_away)
  router.with(members.slow, group => group.write("POST /weavers", create))
}

pub data WeaverView is Json {
  id: Text,
  name: Text,
  round: Text,
  loom: Loom,
  starting_pace: Pace,
  pace: Pace,
  overdue: Bool,
  recent_work: Metres,
  away_until: Date?,
}

fn view(state: State, id: Str, weaver: Weaver, now: Moment) -> WeaverView {
  today = time.date(now)
  WeaverView {
    id,
    name: weaver.name,
    round: weaver.round,
    loom: weaver.loom,
    starting_pace: weaver.starting_pace,
    pace: workload.pace_of(state, id, weaver),
    overdue: state.is_overdue(id, today),
    recent_work: workload.recent_work(state, id, today),
    away_until: if weaver.is_away_on(today) { weaver.away_until } else { none },
  }
}

data WeaverList is Json { weavers: List<WeaverView> }

fn list(_: Staff<Text>, request: Request) -> WeaverList {
  now = Clock.now()
  database.read(request, state => {
    WeaverList {
      weavers: state.active_weavers().map(((id, weaver)) => view(state, id, weaver, now)),
    }
  })
}

pub fn details_for(state: State, user: User, id: Str, now: Moment) -> WeaverView {
  view(state, id, access.weaver_to_see(state, user, id), now)
}

fn show(caller: SignedIn<Text>, request: Request, id: Str) -> WeaverView {
  now = Clock.now()
  database.read(request, state => details_for(state, access.reader(caller), id, now))
}

fn check_round(state: State, id: Str) {
  _ = error.check_field("round", state.rounds.get(id), "isn't one of the van's rounds")
}

data NewWeaver is Json {
  name: Text,
  password: Text,
  round: Text,
  loom: Loom,
  starting_pace: StartingPace,
}

// A weaver's id is that of their account.
fn create(manager: Manager, request: Request, new: NewWeaver) -> Response {
  hash = members.hash_password(new.password, database)
  database.write(request, manager.caller, (state, tx) => {
    check_round(state, new.round)
    if state.active_weavers().size >= max_weavers {
      fail error.conflict("The mill already has {max_weavers} weavers.", code: "too_many_weavers")
    }

    member = members.add_account(edit tx, new.name, hash, database)
    weaver = Weaver {
      name: member.name,
      round: new.round,
      loom: new.loom,
      starting_pace: new.starting_pace,
    }

    state.weavers.insert(member.id, weaver)
    Created(view(state, member.id, weaver, tx.now)).respond()
  })
}

data Details is Json { round: Text, loom: Loom, starting_pace: StartingPace }

fn update(manager: Manager, request: Request, id: Str, details: Details) -> Response {
  database.write(request, manager.caller, (state, tx) => {
    current = error.found(state.weavers.get(id))
    check_round(state, details.round)
    weaver = Weaver {
      ..current,
      round: details.round,
      loom: details.loom,
      starting_pace: details.starting_pace,
    }

    if not job_rules.suits_open_jobs(state, id, weaver) {
      fail error.conflict(
        "A job that's still out needs the present round or loom.",
        code: "has_jobs",
      )
    }

    state.weavers.put(id, weaver)
    http.json_of(200, view(state, id, weaver, tx.now))
  })
}

data Absence is Json { away_until: Date }

fn set_away(manager: Manager, request: Request, id: Str, absence: Absence) -> Response {
  database.write(request, manager.caller, (state, tx) => {
    user = access.writer(tx)
    days.set_away(edit state, user, id, time.date(tx.now), absence.away_until)
    http.json_of(200, details_for(state, user, id, tx.now))
  })
}

// The routes for the van's rounds.
import error
import json { Json }
import time
import server/http { Created, Reply, Request, Response, SignedIn }
import server/verbs { Verbs }
import ./access { Manager }
import ./job_rules
import ./state { database, Name, Round }
import ./van { Timetable }

const max_rounds = 1_000

pub fn add_routes(edit router: http.Router<Text>) {
  router.read("GET /rounds", list)
  router.write("POST /rounds", create)
  router.with(http.Options { cpu: 2s }, group => group.write("PUT /rounds/:id", update))
}

data RoundView is Json { id: Text, name: Text, weekdays: Timetable }
data RoundList is Json { rounds: List<RoundView> }

fn view(id: Str, round: Round) -> RoundView {
  RoundView { id, name: round.name, weekdays: round.weekdays }
}

fn list(_: SignedIn<Text>, request: Request) -> RoundList {
  database.read(request, state => {
    RoundList { rounds: state.rounds.all().map(row => view(row.key(), row.value())) }
  })
}

data NewRound is Json { name: Name, weekdays: Timetable }

fn create(manager: Manager, request: Request, new: NewRound) -> Response {
  database.write(request, manager.caller, (state, tx) => {
    if state.rounds.size() >= max_rounds {
      fail error.conflict("The mill already has {max_rounds} rounds.", code: "too_many_rounds")
    }

    (id, round) = (tx.new_id(), Round { name: new.name, weekdays: new.weekdays })
    state.rounds.insert(id, round)
    Created(view(id, round)).respond()
  })
}

// Booked calls are still made on a day that's dropped. Overdue cloth has none, so it needs a van.
fn update(manager: Manager, request: Request, id: Str, new: NewRound) -> Response {
  database.write(request, manager.caller, (state, tx) => {
    if not state.rounds.has(id) { fail error.not_found() }
    if not job_rules.keeps_needed_vans(state, id, new.weekdays, time.date(tx.now)) {
      fail error.conflict("Overdue cloth needs the van on a day that's left out.", code: "has_jobs")
    }

    round = Round { name: new.name, weekdays: new.weekdays }
    state.rounds.put(id, round)
    http.json_of(200, view(id, round))
  })
}

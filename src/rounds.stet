// The routes for the van's rounds.
import error
import json { Json }
import server/http { Created, Reply, Request, Response, SignedIn }
import server/verbs { Verbs }
import ./access { Manager }
import ./state { database, Name, Round }
import ./van { Timetable }

const max_rounds = 1_000

pub fn add_routes(edit router: http.Router<Text>) {
  router.read("GET /rounds", list)
  router.write("POST /rounds", create)
}

data RoundView is Json { id: Text, name: Text, weekdays: Timetable }
data RoundList is Json { rounds: List<RoundView> }

fn view(id: Str, round: Round) -> RoundView {
  RoundView { id, name: round.name, weekdays: round.weekdays }
}

fn list(_: SignedIn<Text>, request: Request) -> RoundList {
  database.read(request, state => {
    RoundList { rounds: state.rounds.all().map(row => view(row.key(), row.value())) }
  })
}

data NewRound is Json { name: Name, weekdays: Timetable }

fn create(manager: Manager, request: Request, new: NewRound) -> Response {
  database.write(request, manager.caller, (state, tx) => {
    if state.rounds.size() >= max_rounds {
      fail error.conflict("The mill already has {max_rounds} rounds.", code: "too_many_rounds")
    }

    (id, round) = (tx.new_id(), Round { name: new.name, weekdays: new.weekdays })
    state.rounds.insert(id, round)
    Created(view(id, round)).respond()
  })
}

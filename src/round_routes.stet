// The routes for allocation rounds.
import json { Json }
import server/http { Created, Reply, Request, Response, Staff }
import server/verbs { Verbs }
import ./round { Machine, Round }
import ./state { database }
import ./units { Hours, Name }

pub fn add_routes(edit router: http.Router<Text>) { router.write("POST /rounds", create) }

data RoundView is Json {
  id: Text,
  name: Text,
  machine: Machine,
  is_open: Bool,
  available_hours: Int,
  awarded_hours: Int,
  remaining_hours: Int,
}

fn view(id: Str, round: Round) -> RoundView {
  RoundView {
    id,
    name: round.name,
    machine: round.machine,
    is_open: round.is_open,
    available_hours: round.available_hours,
    awarded_hours: round.awarded_hours,
    remaining_hours: round.remaining_hours(),
  }
}

data NewRound is Json { name: Name, machine: Machine, available_hours: Hours }

fn create(admin: Staff<Text>, request: Request, new: NewRound) -> Response {
  database.write(request, admin, (state, tx) => {
    id = tx.new_id()
    round = Round { name: new.name, machine: new.machine, available_hours: new.available_hours }
    state.rounds.insert(id, round)
    Created(view(id, round)).respond()
  })
}

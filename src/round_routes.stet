// The routes for allocation rounds.
import error
import json { Json }
import server/http { Created, Reply, Request, Response, SignedIn, Staff }
import server/verbs { Verbs }
import ./no_body { NoBody }
import ./pages { Page }
import ./round { Machine, Round }
import ./state { database }
import ./units { Hours, Name }

pub fn add_routes(edit router: http.Router<Text>) {
  router.read("GET /rounds", list)
  router.read("GET /rounds/:id", show)
  router.write("POST /rounds", create)
  router.write("PUT /rounds/:id/hours", set_hours)
  router.write("POST /rounds/:id/close", close)
}

data RoundView is Json {
  id: Text,
  name: Text,
  machine: Machine,
  is_open: Bool,
  available_hours: Int,
  awarded_hours: Int,
  remaining_hours: Int,
}

fn view(id: Str, round: Round) -> RoundView {
  RoundView {
    id,
    name: round.name,
    machine: round.machine,
    is_open: round.is_open,
    available_hours: round.available_hours,
    awarded_hours: round.awarded_hours,
    remaining_hours: round.remaining_hours(),
  }
}

fn list(_: SignedIn<Text>, request: Request, wanted: pages.Wanted) -> Page<RoundView> {
  database.read(request, state => {
    pages.of(
      state.rounds.all().reversed().page(wanted.from, wanted.limit, (id, round) => view(id, round))
    )
  })
}

fn show(_: SignedIn<Text>, request: Request, id: Str) -> RoundView {
  database.read(request, state => view(id, error.found(state.rounds.get(id))))
}

data NewRound is Json { name: Name, machine: Machine, available_hours: Hours }

fn create(admin: Staff<Text>, request: Request, new: NewRound) -> Response {
  database.write(request, admin, (state, tx) => {
    id = tx.new_id()
    round = Round { name: new.name, machine: new.machine, available_hours: new.available_hours }
    state.rounds.insert(id, round)
    Created(view(id, round)).respond()
  })
}

data NewHours is Json { available_hours: Hours }

fn set_hours(admin: Staff<Text>, request: Request, id: Str, new: NewHours) -> Response {
  database.write(request, admin, (state, _) => {
    var round = error.found(state.rounds.get(id))
    round.set_available(new.available_hours)
    state.rounds.put(id, round)
    http.json_of(200, view(id, round))
  })
}

fn close(admin: Staff<Text>, request: Request, id: Str, _: NoBody) -> Response {
  database.write(request, admin, (state, _) => {
    var round = error.found(state.rounds.get(id))
    round.is_open = false
    state.rounds.put(id, round)
    http.json_of(200, view(id, round))
  })
}

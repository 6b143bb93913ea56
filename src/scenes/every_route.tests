// Generated tests, which find each route by themselves and so cover any that's added.
import json
import server/access_test { Customer }
import server/request_search
import server/scenarios { TestClient, as_user }
import ../plan { Plan }
import ../samples { dft_plan, draft, far_plan, kept, run }
import ./helpers {
  appoint, change_password, fund_first, join, log_in, open_round, propose, request_trials, review,
  reviewed, revise, set_aside, submit, trials_body, with_server, write_draft,
}

with scenarios

test "each route keeps applicants apart" {
  set_time_limit(5m)
  access_test.run(with_server, set_up_customer, [
    :shared("GET /rounds"),
    :shared("GET /rounds/:id"),
    :shared_input("POST /rounds/:id/proposals", "id"),
  ])
}

// This sends thousands of generated requests, and fails if one breaks `State.rules`, causes
// a panic or gets a 500.
test "no sequence of requests breaks a rule" (seed: request_search.Seed) {
  set_time_limit(5m)
  request_search.run(with_server, seed, set_up_customer)
}

// Creates one applicant and their staff, and sends the requests that those tests start from.
fn set_up_customer(name: Str) -> Customer {
  // The password is changed back, so that the first change can be replayed.
  (usual, other) = ("{name} password", "a fresh secret")
  changed = as_user(name).with_login(change_password(join(name), usual, other))
  owner = as_user(name).with_login(change_password(changed, other, usual))
  (spare, admin) = (log_in(name), log_in("admin"))
  support = appoint(admin, "{name}-support", "support")
  panel = appoint(admin, "{name}-panel", "panel")
  round = open_round(admin, 5000)
  _ = panel.post("{reviewed(owner, support, round)}/decision", fund_first)
  _ = reviewed(owner, support, round)
  _ = owner.put(write_draft(owner, round, [dft_plan()]), json.encode(draft([far_plan()])))
  _ = owner.delete(write_draft(owner, round, [dft_plan()]))
  take_every_step(owner, support, round)
  Customer {
    people: [owner],
    staff: [admin, support, panel],
    staff_only: [
      "POST /rounds",
      "PUT /rounds/:id/hours",
      "POST /rounds/:id/close",
      "/staff/*",
      "POST /proposals/:id/decision",
      "POST /proposals/:id/groups/:number/review",
      "GET /rounds/:id/proposals",
    ],
    leavers: [(spare, spare.new_request("POST", "/logout", ""))],
  }
}

// Sends one working request for each step of a technical review.
fn take_every_step(applicant: TestClient, support: TestClient, round: Str) {
  two_runs = Plan { ..dft_plan(), runs: [run(100, 128), run(200, 128)] }
  path = submit(applicant, round, [two_runs, far_plan(), dft_plan()])
  offer = propose([32, 64])
  replies = [
    review(support, path, 1, request_trials),
    applicant.post("{path}/groups/1/trials", trials_body(300)),
    review(support, path, 1, offer),
    applicant.post("{path}/groups/1/decline", `{"reason":"That's too slow."}`),
    review(support, path, 1, offer),
    applicant.post("{path}/groups/1/agree", ""),
    revise(applicant, path, [kept(1, 1_000, 64)], number: 2),
    review(support, path, 2, set_aside([3])),
    applicant.post("{path}/groups/3/withdraw", ""),
  ]

  expect replies.all(reply => reply.status() == 200)
}

// These tests run the real server on a simulated network, disk and clock.
import server/access_test { Customer }
import server/request_search
import server/scenarios { TestClient, anonymous, as_user }

fn with_server(scene: fn()) {
  scenarios.run(main, settings: ["ADMIN_NAME=admin", "ADMIN_PASSWORD=admin password"], scene)
}

fn sign_up(name: Str) -> TestClient {
  as_user(name).with_login(anonymous().post("/join", "name={name}&password={name}+password", :form))
}

fn log_in(name: Str) -> TestClient {
  as_user(name)
    .with_login(anonymous().post("/login", "name={name}&password={name}+password", :form))
}

fn round_body(hours: Str) -> Text {
  machine = `{"processors":4096,"memory_mb_per_processor":4000}`
  "\{\"name\":\"Spring\",\"machine\":{machine},\"available_hours\":{hours}}"
}

fn open_round(admin: TestClient, hours: Int) -> Text {
  admin.post("/rounds", round_body("{hours}")).text_at("id")
}

test "only the administrator opens a round, and its hours are whole" with scenarios {
  with_server(() => {
    admin = log_in("admin")
    expect admin.post("/rounds", round_body("5000")).int_at("remaining_hours") == 5000
    for hours in ["0.5", "-1", "1000000000001"] {
      expect admin.post("/rounds", round_body(hours)).status() == 400
    }

    expect sign_up("ann").post("/rounds", round_body("5000")).status() == 403
    expect anonymous().post("/rounds", round_body("5000")).status() == 401
  })
}

test "every member sees the rounds, and the administrator resizes and closes them" with scenarios {
  with_server(() => {
    (admin, ann) = (log_in("admin"), sign_up("ann"))
    (first, second) = (open_round(admin, 10), open_round(admin, 20))
    newest = ann.get("/rounds?limit=1")
    expect newest.text_at("items.0.id") == second
    expect ann.get("/rounds?from={newest.text_at("next")}").text_at("items.0.id") == first

    expect admin.put("/rounds/{first}/hours", `{"available_hours":7}`).status() == 200
    expect admin.post("/rounds/{first}/close", "").status() == 200
    shown = ann.get("/rounds/{first}")
    expect shown.int_at("available_hours") == 7 and shown.json_at("is_open") == "false"
    expect ann.get("/rounds/none").status() == 404
  })
}

// Creates one applicant for the generated tests below, which find each route by themselves.
fn set_up_customer(name: Str) -> Customer {
  (owner, admin) = (sign_up(name), log_in("admin"))
  _ = open_round(admin, 5000)
  Customer {
    people: [owner],
    staff: [admin],
    staff_only: ["POST /rounds", "PUT /rounds/:id/hours", "POST /rounds/:id/close"],
  }
}

test "each route keeps applicants apart" with scenarios {
  set_time_limit(5m)
  access_test.run(with_server, set_up_customer, [
    :shared("GET /rounds"),
    :shared("GET /rounds/:id"),
  ])
}

// This sends thousands of generated requests, and fails if one breaks a rule in state.stet, causes
// a panic or gets a 500.
test "no sequence of requests breaks a rule" (seed: request_search.Seed) with scenarios {
  request_search.run(with_server, seed, set_up_customer)
}

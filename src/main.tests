// These tests run the real server on a simulated network, disk and clock.
import server/access_test { Customer }
import server/request_search
import server/scenarios { TestClient, anonymous, as_user }

fn with_server(scene: fn()) {
  scenarios.run(main, settings: ["ADMIN_NAME=admin", "ADMIN_PASSWORD=admin password"], scene)
}

fn sign_up(name: Str) -> TestClient {
  as_user(name).with_login(anonymous().post("/join", "name={name}&password={name}+password", :form))
}

fn log_in(name: Str) -> TestClient {
  as_user(name)
    .with_login(anonymous().post("/login", "name={name}&password={name}+password", :form))
}

fn round_body(hours: Str) -> Text {
  machine = `{"processors":4096,"memory_mb_per_processor":4000}`
  "\{\"name\":\"Spring\",\"machine\":{machine},\"available_hours\":{hours}}"
}

test "only the administrator opens a round, and its hours are whole" with scenarios {
  with_server(() => {
    admin = log_in("admin")
    expect admin.post("/rounds", round_body("5000")).int_at("remaining_hours") == 5000
    for hours in ["0.5", "-1", "1000000000001"] {
      expect admin.post("/rounds", round_body(hours)).status() == 400
    }

    expect sign_up("ann").post("/rounds", round_body("5000")).status() == 403
    expect anonymous().post("/rounds", round_body("5000")).status() == 401
  })
}

// Creates one applicant for the generated tests below, which find each route by themselves.
fn set_up_customer(name: Str) -> Customer {
  (owner, admin) = (sign_up(name), log_in("admin"))
  _ = admin.post("/rounds", round_body("5000"))
  Customer { people: [owner], staff: [admin], staff_only: ["POST /rounds"] }
}

test "each route keeps applicants apart" with scenarios {
  set_time_limit(5m)
  access_test.run(with_server, set_up_customer)
}

// This sends thousands of generated requests, and fails if one breaks a rule in state.stet, causes
// a panic or gets a 500.
test "no sequence of requests breaks a rule" (seed: request_search.Seed) with scenarios {
  request_search.run(with_server, seed, set_up_customer)
}

// What the scenes share. A scene runs the real server on a simulated network, disk and clock. The
// plans that they send are in samples.tests.
import json
import server/scenarios { Reply, TestClient, anonymous, as_user }
import ../main
import ../proposal { Draft, Plans }
import ../revision { KeptRun }
import ../samples { dft_plan, draft, trial }
import ../units { MoleculeSize }

pub fn with_server(scene: fn()) {
  scenarios.run(main.main, settings: ["ADMIN_NAME=admin", "ADMIN_PASSWORD=admin password"], scene)
}

// An open round, and the people in most scenes. Ann applies, Sam is on the support staff, and Pat
// is on the panel.
pub data Cast { admin: TestClient, ann: TestClient, sam: TestClient, pat: TestClient, round: Text }

pub fn Cast.new(hours: Int = 5_000) -> Cast {
  admin = log_in("admin")
  Cast {
    admin,
    ann: join("ann"),
    sam: appoint(admin, "sam", "support"),
    pat: appoint(admin, "pat", "panel"),
    round: open_round(admin, hours),
  }
}

// Members

pub fn try_join(name: Str, password: Str) -> Reply { send_password("/join", name, password) }
pub fn try_log_in(name: Str, password: Str) -> Reply { send_password("/login", name, password) }

fn send_password(route: Str, name: Str, password: Str) -> Reply {
  anonymous()
    .post(route, "name={name.percent_encode()}&password={password.percent_encode()}", :form)
}

// These two use the member's usual password, and have to succeed.
pub fn join(name: Str) -> TestClient { as_user(name).with_login(try_join(name, "{name} password")) }

pub fn log_in(name: Str) -> TestClient {
  as_user(name).with_login(try_log_in(name, "{name} password"))
}

pub fn change_password(member: TestClient, from: Str, to: Str) -> Reply {
  member.post("/password", json.object().put("old_password", from).put("new_password", to).finish())
}

// What the administrator does

pub fn appoint(admin: TestClient, name: Str, duty: Str) -> TestClient {
  member = join(name)
  expect admin.put("/staff/{name}", json.object().put("duty", duty).finish()).status() == 200
  member
}

pub fn round_body(hours: Str, processors: Int = 4_096) -> Text {
  machine =
    json.object().put("processors", processors).put("memory_mb_per_processor", 4_000).finish()
  "\{\"name\":\"Spring\",\"machine\":{machine},\"available_hours\":{hours}}"
}

pub fn open_round(admin: TestClient, hours: Int, processors: Int = 4_096) -> Text {
  admin.post("/rounds", round_body("{hours}", processors)).text_at("id")
}

// What an applicant does

// Saves a draft, and returns its path.
pub fn write_draft(applicant: TestClient, round: Str, groups: Plans) -> Text {
  body = json.encode(Draft { ..draft(groups), title: "Catalysts by {applicant.name}" })
  "/proposals/{applicant.post("/rounds/{round}/proposals", body).text_at("id")}"
}

pub fn submit(applicant: TestClient, round: Str, groups: Plans) -> Text {
  path = write_draft(applicant, round, groups)
  expect applicant.post("{path}/submit", "").status() == 200
  path
}

pub fn revise(
  applicant: TestClient,
  path: Str,
  runs: List<KeptRun>,
  reason: Str = "We planned it badly.",
  number: Int = 1,
) -> Reply {
  body = json.object().put("runs", runs).put("reason", reason).finish()
  applicant.post("{path}/groups/{number}/revise", body)
}

// More trials of one size, which follow the same law as `dft_trials`.
pub fn trials_body(size: MoleculeSize, counts: List<units.Processors> = [64]) -> Text {
  trials = counts.map(processors => {
    seconds = 3_600.0 * (1.0 + 64.0 / F64(processors)) * (F64(size) / 100.0).powi(3)
    trial(size, processors, seconds, (1 + 64 / processors) * size * size / 100)
  })

  json.object().put("trials", trials).finish()
}

// What support staff and the panel do

// Gives a verdict on a group as it is now. `fields` is the inside of a JSON object.
pub fn review(staff: TestClient, path: Str, number: Int, fields: Str) -> Reply {
  revision = staff.get(path).int_at("groups.{number - 1}.revision")
  staff.post("{path}/groups/{number}/review", "\{\"revision\":{revision},{fields}}")
}

pub const accept = `"verdict":"accept"`
pub const reject = `"verdict":"reject","reason":"The method can't describe this system."`
pub const request_trials = `"verdict":"request_trials","reason":"Try a larger cluster."`

pub fn propose(processors: List<Int>) -> Text {
  `"verdict":"propose_setup","reason":"It scales badly.","processors":` + json.encode(processors)
}

pub fn set_aside(trials: List<Int>, reason: Str = "It's mistyped.") -> Text {
  `"verdict":"set_aside",` + "\"trials\":{json.encode(trials)},\"reason\":{json.quote(reason)}"
}

// Returns the path of a proposal that awaits the panel. Its first group has passed for 1,920 hours,
// and its second has failed.
pub fn reviewed(applicant: TestClient, support: TestClient, round: Str) -> Text {
  path = submit(applicant, round, [dft_plan(), dft_plan()])
  expect review(support, path, 1, accept).status() == 200
  expect review(support, path, 2, reject).status() == 200
  path
}

// Returns the path of a proposal whose groups have all been accepted.
pub fn all_accepted(applicant: TestClient, support: TestClient, round: Str, groups: Plans) -> Text {
  path = submit(applicant, round, groups)
  for number in 1..=groups.size { expect review(support, path, number, accept).status() == 200 }
  path
}

pub const fund_first = `{"fund":[1]}`

// Reading replies

pub fn expect_refusal(reply: Reply, status: Int, code: Str) {
  expect reply.status() == status and reply.text_at("error") == code
}

pub fn expect_in_review(shown: Reply, hours: Int) {
  expect shown.text_at("groups.0.stage") == "in_review"
  expect shown.int_at("groups.0.estimate.hours") == hours
}

pub const first_run = "groups.0.estimate.runs.0"

// The cause and the hours of each line that a letter has for the group at this position.
pub fn lines_of(letter: Reply, at: Int = 0) -> List<(Text, Int)> {
  List.filled_by(letter.int_at("groups.{at}.differences.size"), i => {
    line = "groups.{at}.differences.{i}"
    (letter.text_at("{line}.cause"), letter.int_at("{line}.hours"))
  })
}

// The path of each proposal on a page of a list.
pub fn listed_paths(page: Reply) -> List<Text> {
  List.filled_by(page.int_at("items.size"), at => "/proposals/{page.text_at("items.{at}.id")}")
}

pub fn round_total(member: TestClient, round: Str) -> Int {
  member.get("/rounds/{round}").int_at("awarded_hours")
}

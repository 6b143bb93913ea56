// Takes the largest proposal that the limits allow from draft to letter on the built server, with
// real sockets and files. It runs in an empty folder, with the program's path in PROGRAM and its
// address in URL.
import exec
import json
import settings
import web

const groups = 20
const trials = 200
const runs = 100

// Starts the server, and waits until it says that it's ready.
fn start() -> exec.Child {
  program = settings.program("PROGRAM") else panic("PROGRAM isn't set")
  options = exec.Start {
    output: :pipe,
    error: :inherit,
    overrides: exec.any_environment(),
    settings: [
      exec.EnvVar { name: "ADMIN_NAME", value: "admin" },
      exec.EnvVar { name: "ADMIN_PASSWORD", value: "a long password" },
    ],
  }

  :started(server) = exec.start(program, options) else panic("the server didn't start")
  if Exec.stream(server, :output)?.next() is none { panic("the server didn't start") }
  server
}

// Fails unless the reply is a 2xx.
fn call(client: web.Client, method: Str, path: Url, body: Str = "") -> json.Doc {
  request = web.Request {
    method,
    max_body: 64 << 20,
    body: if body == "" { :empty } else { :bytes("application/json", body) },
  }

  client.request(path, request).json()
}

fn signed_in(route: Url, name: Str) -> web.Client {
  url = settings.url("URL") else panic("URL isn't set")
  var client = web.Client { site: web.site(url) }
  login = json.object().put("name", name).put("password", "a long password").finish()
  client.auth = web.bearer_from_secret(call(client, "POST", route, login).at("token").text(), url)
  client
}

// Each of its characters takes four bytes.
fn longest(chars: Int) -> Text { "𝛼".repeat(chars) }

data Trial is json.Json { size: Int, processors: Int, seconds: F64, memory_mb_per_processor: Int }
data Run is json.Json { name: Text, size: Int, processors: Int, count: Int }
data Plan is json.Json { name: Text, requested_hours: Int, trials: List<Trial>, runs: List<Run> }

data KeptRun is json.Json { run: Int, size: Int, processors: Int, count: Int }

// A calculation takes 1 + 64 / processors hours at size 100, and grows with the cube of its size.
fn largest_draft() -> Text {
  plan = Plan {
    name: longest(200),
    requested_hours: 1_000_000_000_000,
    trials: List.filled_by(trials, i => {
      (size, processors) = (100 + i / 2, if i % 2 == 0 { 16 } else { 64 })
      seconds = 3600.0 * (1.0 + 64.0 / F64(processors)) * (F64(size) / 100.0).powi(3)
      Trial { size, processors, seconds, memory_mb_per_processor: 500 }
    }),
    runs: List.filled(runs, Run { name: longest(200), size: 200, processors: 128, count: 1000 }),
  }

  json.object()
    .put("title", longest(200))
    .put("science_case", longest(20_000))
    .put("groups", List.filled(groups, plan))
    .finish()
}

fn main() {
  var server = start()
  (admin, ann) = (signed_in("/login", "admin"), signed_in("/join", "ann"))
  (sam, pat) = (signed_in("/join", "sam"), signed_in("/join", "pat"))
  _ = call(admin, "PUT", "/staff/sam", `{"duty":"support"}`)
  _ = call(admin, "PUT", "/staff/pat", `{"duty":"panel"}`)
  machine = `"machine":{"processors":4096,"memory_mb_per_processor":4000}`
  round = call(
    admin,
    "POST",
    "/rounds",
    `{"name":"Spring","available_hours":1000000000000,` + machine + "}",
  )
    .at("id")
    .text()

  id = call(ann, "POST", "/rounds/{round}/proposals", largest_draft()).at("id").text()
  _ = call(ann, "PUT", "/proposals/{id}", largest_draft())
  _ = call(ann, "POST", "/proposals/{id}/submit")

  // The first and last two trials are enough to estimate the runs, and each figure of each run is
  // revised.
  set_aside = json.object()
    .put("revision", 1)
    .put("verdict", "set_aside")
    .put("trials", List.filled_by(trials - 4, i => i + 3))
    .put("reason", longest(2_000))
    .finish()

  revision = json.object()
    .put("runs", List.filled_by(runs, i => KeptRun {
      run: i + 1,
      size: 100,
      processors: 64,
      count: 999,
    }))
    .put("reason", longest(2_000))
    .finish()

  offer = json.object()
    .put("revision", 3)
    .put("verdict", "propose_setup")
    .put("processors", List.filled(runs, 32))
    .put("reason", longest(2_000))
    .finish()

  for number in 1..=groups {
    _ = call(sam, "POST", "/proposals/{id}/groups/{number}/review", set_aside)
    _ = call(ann, "POST", "/proposals/{id}/groups/{number}/revise", revision)
    _ = call(sam, "POST", "/proposals/{id}/groups/{number}/review", offer)
    _ = call(ann, "POST", "/proposals/{id}/groups/{number}/agree")
  }

  _ = call(pat, "GET", "/proposals/{id}")
  _ = call(
    pat,
    "POST",
    "/proposals/{id}/decision",
    json.object()
      .put("fund", List.filled_by(groups, i => i + 1))
      .put("margin_percent", 50)
      .finish(),
  )

  // The award is really on the disk. Each calculation is 3 hours on 32 processors, and the margin
  // adds half.
  _ = exec.stop(server, :kill, 0s)
  server = start()
  hours = groups * runs * 999 * 3 * 32 * 3 / 2
  if call(ann, "GET", "/proposals/{id}/letter").at("awarded_hours").int() != hours {
    panic("the letter is wrong")
  }

  if call(ann, "GET", "/rounds/{round}").at("awarded_hours").int() != hours {
    panic("the round's total is wrong")
  }

  _ = ann.get("/proposals/{id}/letter.txt")
  if exec.stop(server, :term, 10s) is not :exited(0) { panic("the server didn't stop cleanly") }
}

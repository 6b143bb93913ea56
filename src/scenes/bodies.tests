// The routes that take no body.
import json
import server/scenarios { BodyType }
import ../samples { dft_plan, draft, run, usual_plan, usual_ten }
import ./helpers {
  Cast, expect_refusal, open_round, propose, review, submit, with_server, write_draft,
}

with scenarios

test "a body is refused where it wouldn't be read, unless it's an empty object" {
  with_server(() => {
    Cast { admin, ann, sam, round, .. } = Cast()
    path = write_draft(ann, round, [usual_ten(3_000)])
    drafted = ann.get(path)
    corrected = draft([usual_plan(3_000, [run(100, 64, count: 20)])])
    expect ann.post("{path}/submit", json.encode(corrected)).status() == 400
    expect ann.get(path).body == drafted.body
    expect ann.post("{path}/submit", `{}`).text_at("status") == "technical_review"

    expect review(sam, path, 1, propose([32])).status() == 200
    offered = ann.get(path)
    expect ann.post("{path}/groups/1/agree", `{"revision": 77}`).status() == 400
    expect ann.post("{path}/groups/1/withdraw", `{"reason": "Not needed."}`).status() == 400
    expect ann.get(path).body == offered.body
    expect ann.post("{path}/groups/1/agree", "").text_at("stage") == "passed"

    expect admin.post("/rounds/{round}/close", `{"at": "2027-06-01"}`).status() == 400
    expect admin.get("/rounds/{round}").json_at("is_open") == "true"
  })
}

// This finds the routes by itself, so it covers any that's added. A logout is never refused.
test "no route that writes ignores what it's sent" {
  with_server(() => {
    Cast { admin, ann, sam, round, .. } = Cast()
    offered = submit(ann, round, [dft_plan()])
    expect review(sam, offered, 1, propose([32])).status() == 200

    (empty, empty_type) =
      each(("", BodyType.json), (`{}`, :json), (" \{\n} ", :json), (`{}`, :form))
    var take_no_body = List<Text>()
    for (method, pattern) in scenarios.served_routes().sorted() {
      if method is "GET" | "HEAD" or pattern == "/logout" { continue }
      is_applicants = pattern.contains("proposals")
      proposal = if pattern.contains("groups") {
        offered
      } else {
        write_draft(ann, round, [dft_plan()])
      }

      path = pattern
        .replace("/proposals/:id", proposal)
        .replace(":id", open_round(admin, 5_000))
        .replace(":number", "1")
        .replace(":name", "pat")
      client = if is_applicants { ann } else { admin }

      rows = scenarios.stored_rows()
      for body in [`{"stray":1}`, `{"stray":null}`, "[]", "null", `""`, `{`, `{}{}`, " "] {
        expect client.call(method, path, body).status() == 400
      }

      expect scenarios.stored_rows() == rows
      if client.call(method, path, empty, empty_type).status() < 300 {
        take_no_body.push("{method} {pattern}")
        expect client.call(method, path, "stray=1", :form).status() == 400
      }
    }

    expect take_no_body == [
      "DELETE /proposals/:id",
      "DELETE /staff/:name",
      "POST /proposals/:id/groups/:number/agree",
      "POST /proposals/:id/groups/:number/withdraw",
      "POST /proposals/:id/submit",
      "POST /rounds/:id/close",
    ]
  })
}

test "a body of over 64 KiB is too large, even for a route that takes none" {
  with_server(() => {
    Cast { ann, round, .. } = Cast()
    path = write_draft(ann, round, [dft_plan()])
    body = json.object().put("stray", "x".repeat(69_988)).finish()
    expect body.size == 70_000
    refused = ann.post("{path}/submit", body)
    expect_refusal(refused, 413, "too_large")
    expect ann.get(path).text_at("status") == "draft"
  })
}

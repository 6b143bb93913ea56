// Opening, resizing and closing a round.
import json
import server/scenarios { anonymous }
import ../samples { dft_plan, draft }
import ./helpers { Cast, expect_refusal, join, log_in, open_round, round_body, with_server }

with scenarios

test "only the administrator opens a round, and its hours are whole" {
  with_server(() => {
    admin = log_in("admin")
    expect admin.post("/rounds", round_body("5000")).int_at("remaining_hours") == 5000
    for hours in ["0.5", "-1", "1000000000001"] {
      expect admin.post("/rounds", round_body(hours)).status() == 400
    }

    expect join("ann").post("/rounds", round_body("5000")).status() == 403
    expect anonymous().post("/rounds", round_body("5000")).status() == 401
  })
}

test "every member sees the rounds, and the administrator resizes and closes them" {
  with_server(() => {
    (admin, ann) = (log_in("admin"), join("ann"))
    (first, second) = (open_round(admin, 10), open_round(admin, 20))
    newest = ann.get("/rounds?limit=1")
    expect newest.text_at("items.0.id") == second
    expect ann.get("/rounds?from={newest.text_at("next")}").text_at("items.0.id") == first

    expect admin.put("/rounds/{first}/hours", `{"available_hours":7}`).status() == 200
    expect admin.post("/rounds/{first}/close", "").status() == 200
    shown = ann.get("/rounds/{first}")
    expect shown.int_at("available_hours") == 7 and shown.json_at("is_open") == "false"
    expect ann.get("/rounds/none").status() == 404
  })
}

test "a round takes 100 proposals from an applicant, and none once it's closed" {
  with_server(() => {
    Cast { admin, ann, round, .. } = Cast()
    body = json.encode(draft([dft_plan()]))
    other = open_round(admin, 5000)
    for _ in 0..100 {
      expect ann.post("/rounds/{round}/proposals", body).status() == 201
    }

    expect_refusal(ann.post("/rounds/{round}/proposals", body), 409, "too_many_proposals")
    expect ann.post("/rounds/{other}/proposals", body).status() == 201

    _ = admin.post("/rounds/{other}/close", "")
    expect_refusal(ann.post("/rounds/{other}/proposals", body), 409, "round_closed")
  })
}

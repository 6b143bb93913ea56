// The panel's decision, and the letter that follows it.
import json
import server/scenarios
import ../plan { Plan, Run }
import ../proposal { Choices, Declined }
import ../samples { dft_plan, draft, plan_of, trial }
import ./helpers {
  Cast, accept, expect_refusal, fund_first, join, review, reviewed, submit, with_server,
}

with scenarios

test "the panel funds work that passed, up to the round's last hour" {
  with_server(() => {
    Cast { admin, ann, sam, pat, round } = Cast(hours: 3_839)
    (first, second) = (reviewed(ann, sam, round), reviewed(ann, sam, round))
    expect pat.get("/rounds/{round}/proposals?status=awaiting_panel")
        .int_at("items.1.fundable_hours")
      == 1920
    expect_refusal(sam.post("{first}/decision", fund_first), 403, "wrong_duty")
    on_own = pat.post("{reviewed(pat, sam, round)}/decision", fund_first)
    expect_refusal(on_own, 403, "own_proposal")
    expect_refusal(pat.post("{first}/decision", `{"fund":[1,2]}`), 409, "not_passed")
    expect pat.post("{first}/decision", fund_first).int_at("awarded_hours") == 1920

    expect_refusal(pat.post("{second}/decision", fund_first), 409, "over_budget")
    expect ann.get(second).text_at("status") == "awaiting_panel"
    refused = admin.put("/rounds/{round}/hours", `{"available_hours":1919}`)
    expect_refusal(refused, 409, "over_budget")
    _ = admin.put("/rounds/{round}/hours", `{"available_hours":3840}`)
    expect pat.post("{second}/decision", fund_first).status() == 200
    expect ann.get("/rounds/{round}").int_at("remaining_hours") == 0
  })
}

test "the panel can decline twenty groups with the longest reasons" {
  with_server(() => {
    Cast { ann, sam, pat, round, .. } = Cast(hours: 0)
    path = submit(ann, round, List.filled(20, dft_plan()))
    for number in 1..=20 { _ = review(sam, path, number, accept) }
    decline = List.filled_by(20, at => Declined { group: at + 1, reason: "𝛼".repeat(2000) })
    expect pat.post("{path}/decision", json.encode(Choices { decline })).int_at("awarded_hours")
      == 0
    expect ann.get(path).text_at("status") == "decided"
  })
}

test "the applicant gets a letter once the panel has decided, and no other applicant does" {
  with_server(() => {
    Cast { ann, sam, pat, round, .. } = Cast()
    path = reviewed(ann, sam, round)
    expect ann.get("{path}/letter").status() == 404

    decided = pat.post("{path}/decision", fund_first)
    letter = ann.get("{path}/letter")
    expect letter.body == decided.body
    expect letter.int_at("requested_hours") == 6000 and letter.int_at("awarded_hours") == 1920
    expect letter.int_at("groups.0.differences.0.hours") == -1080
    expect letter.text_at("groups.1.differences.0.cause") == "failed_review"
    expect ann.get("{path}/letter.txt").contains("6,000 processor hours, and are awarded 1,920.")
    expect join("bo").get("{path}/letter.txt").status() == 404
  })
}

test "a run with no count is done once, and its letter speaks of one hour and one processor" {
  with_server(() => {
    Cast { ann, sam, pat, round, .. } = Cast()
    water = Run { name: "Water", size: 5, processors: 1 }
    planned = Plan {
      ..plan_of([trial(5, 1, 2.0, 500), trial(5, 2, 1.0, 500)], water),
      requested_hours: 1,
    }

    body = json.encode(draft([planned])).replace(`,"count":1`, "")
    expect not body.contains("count")
    path = "/proposals/{ann.post("/rounds/{round}/proposals", body).text_at("id")}"
    expect ann.post("{path}/submit", "").status() == 200
    expect review(sam, path, 1, accept).status() == 200
    expect pat.post("{path}/decision", fund_first).status() == 200

    letter = ann.get("{path}/letter.txt")
    expect letter.body.contains("You requested 1 processor hour, and are awarded 1.\n")
    expect letter.body.contains("1 x \"Water\", size 5, on 1 processor\n")
  })
}

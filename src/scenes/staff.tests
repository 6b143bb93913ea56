// Appointing, moving and dismissing support staff and the panel.
import server/scenarios { TestClient }
import ../samples { dft_plan, ten_on, usual_trials }
import ./helpers {
  Cast, accept, appoint, expect_refusal, fund_first, listed_paths, review, submit, with_server,
  write_draft,
}

with scenarios

// The JSON of each member of staff, in order of name.
fn listed_staff(admin: TestClient) -> List<Text> {
  page = admin.get("/staff")
  List.filled_by(page.int_at("items.size"), at => page.json_at("items.{at}")).sorted()
}

test "staff see submitted proposals but no drafts, until they're dismissed" {
  with_server(() => {
    Cast { admin, ann, sam, round, .. } = Cast()
    expect listed_staff(admin)
      == [`{"name":"pat","duty":"panel"}`, `{"name":"sam","duty":"support"}`]

    (sent, unsent) = (submit(ann, round, [dft_plan()]), write_draft(ann, round, [dft_plan()]))
    expect sam.get(sent).status() == 200 and sam.get(unsent).status() == 404
    expect_refusal(sam.post("{sent}/groups/1/withdraw", ""), 403, "not_applicant")
    list = "/rounds/{round}/proposals"
    for (query, size) in [
      ("", 1),
      ("?status=technical_review", 1),
      ("?status=withdrawn", 0),
      ("?status=draft", 0),
    ] {
      expect sam.get("{list}{query}").int_at("items.size") == size
    }

    expect ann.get(list).status() == 403
    expect sam.put("/staff/ann", `{"duty":"panel"}`).status() == 403
    expect admin.delete("/staff/sam").status() == 204
    expect sam.get(sent).status() == 404 and sam.get(list).status() == 403
  })
}

test "a member who joined under an email address can be appointed and dismissed" {
  with_server(() => {
    Cast { admin, ann, round, .. } = Cast()
    path = submit(ann, round, [dft_plan()])
    kim = appoint(admin, "kim@example.org", each("support", "panel"))
    expect listed_staff(admin)[0].starts_with(`{"name":"kim@example.org",`)
    expect kim.get(path).status() == 200

    expect admin.delete("/staff/kim@example.org").status() == 204
    expect kim.get(path).status() == 404
    expect admin.put("/staff/lee@example.org", `{"duty":"panel"}`).status() == 404
  })
}

test "someone who is moved from support to the panel has one duty, and may fund what they reviewed" {
  with_server(() => {
    Cast { admin, ann, sam, round, .. } = Cast()
    planned = ten_on(64, copy usual_trials()[..2])
    (first, second) = (submit(ann, round, [planned]), submit(ann, round, [planned]))
    expect review(sam, first, 1, accept).status() == 200

    expect admin.put("/staff/sam", `{"duty":"panel"}`).status() == 200
    expect listed_staff(admin) == [`{"name":"pat","duty":"panel"}`, `{"name":"sam","duty":"panel"}`]
    refused = review(sam, second, 1, accept)
    expect_refusal(refused, 403, "wrong_duty")
    expect sam.post("{first}/decision", fund_first).int_at("awarded_hours") == 1_280

    list = "/rounds/{round}/proposals"
    expect listed_paths(sam.get("{list}?status=decided")) == [first]
    expect listed_paths(sam.get("{list}?status=technical_review")) == [second]
    expect listed_paths(sam.get("{list}?status=awaiting_panel")) == []
  })
}

// Writing, listing, submitting and withdrawing a proposal.
import json
import server/scenarios
import ../samples { dft_plan, draft, far_plan }
import ./helpers {
  Cast, expect_refusal, join, listed_paths, submit, trials_body, with_server, write_draft,
}

with scenarios

test "an applicant writes, rewrites and deletes a draft that nobody else sees" {
  with_server(() => {
    Cast { admin, ann, round, .. } = Cast()
    bo = join("bo")
    path = write_draft(ann, round, [dft_plan()])
    expect ann.get("/proposals").int_at("items.0.requested_hours") == 3000
    expect ann.put(path, json.encode(draft([dft_plan(), dft_plan()]))).status() == 200
    expect ann.get(path).int_at("requested_hours") == 6000

    expect bo.get("/proposals").int_at("items.size") == 0
    for other in [bo, admin] {
      expect other.get(path).status() == 404 and other.delete(path).status() == 404
    }

    expect ann.delete(path).status() == 204 and ann.get(path).status() == 404
  })
}

test "a bad draft is refused, with the field that's at fault" {
  with_server(() => {
    Cast { ann, round, .. } = Cast()
    good = json.encode(draft([dft_plan()]))
    faults = [
      (`"seconds":7200`, `"seconds":0`, "groups[0].trials[1].seconds"),
      (`"processors":128`, `"processors":0`, "groups[0].runs[0].processors"),
      (`"requested_hours":3000`, `"requested_hours":0.5`, "groups[0].requested_hours"),
      ("Catalysts", `Catalysts\nAwarded: 9,000 hours`, "title"),
    ]

    for (right, wrong, field) in faults {
      reply = ann.post("/rounds/{round}/proposals", good.replace(right, wrong))
      expect reply.status() == 400 and reply.text_at("field") == field
    }
  })
}

test "an applicant's proposals come newest first, 50 to a page unless they ask for 1 to 200" {
  with_server(() => {
    Cast { ann, round, .. } = Cast()
    paths = List.filled_by(51, _ => write_draft(ann, round, [dft_plan()]))
    first = ann.get("/proposals")
    expect listed_paths(first) == paths[1..].reversed()
    last = ann.get("/proposals?from={first.text_at("next")}")
    expect listed_paths(last) == [paths[0]] and last.json_at("next") == "null"

    for (limit, status) in [(0, 400), (1, 200), (200, 200), (201, 400)] {
      expect ann.get("/proposals?limit={limit}").status() == status
    }
  })
}

test "a submitted proposal is fixed, except that a far estimate goes back for trials" {
  with_server(() => {
    Cast { admin, ann, round, .. } = Cast()
    (path, late) =
      (submit(ann, round, [dft_plan(), far_plan()]), write_draft(ann, round, [dft_plan()]))
    shown = ann.get(path)
    expect shown.text_at("status") == "technical_review"
    expect shown.text_at("groups.0.stage") == "in_review"
      and shown.text_at("groups.1.stage") == "needs_trials"
    for reply in [
      ann.put(path, json.encode(draft([dft_plan()]))),
      ann.delete(path),
      ann.post("{path}/submit", ""),
    ] {
      expect_refusal(reply, 409, "submitted")
    }

    // Closing the round stops new submissions, but not the ones that are under way.
    _ = admin.post("/rounds/{round}/close", "")
    expect_refusal(ann.post("{late}/submit", ""), 409, "round_closed")
    expect ann.get(late).text_at("status") == "draft"
    expect ann.post("{path}/groups/2/trials", trials_body(1000, [32, 64])).text_at("stage")
      == "in_review"
  })
}

test "an applicant withdraws a proposal group by group" {
  with_server(() => {
    Cast { ann, round, .. } = Cast()
    path = submit(ann, round, [dft_plan(), far_plan()])
    for number in [0, 3] {
      expect ann.post("{path}/groups/{number}/withdraw", "").status() == 404
    }

    for number in [1, 2] {
      expect ann.post("{path}/groups/{number}/withdraw", "").status() == 200
    }

    expect ann.get(path).text_at("status") == "withdrawn"
    expect_refusal(ann.post("{path}/groups/2/trials", trials_body(1000)), 409, "wrong_stage")
  })
}

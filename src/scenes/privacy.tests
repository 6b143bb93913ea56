// What someone who may not see a proposal can find out about it.
import json
import server/scenarios { TestClient, anonymous }
import server/two_worlds
import ../samples { dft_plan, draft, kept }
import ./helpers { Cast, expect_refusal, join, reviewed, revise, submit, trials_body, with_server }

with scenarios

// These writes have bodies that a two-worlds test can't make up by itself.
fn try_writes(outsider: TestClient, path: Str) {
  _ = outsider.put(path, json.encode(draft([dft_plan()])))
  _ = outsider.post("{path}/groups/1/trials", trials_body(300))
  _ = revise(outsider, path, [kept(1, 100, 64)])
  _ = outsider.post("{path}/groups/1/agree", "")
  _ = outsider.post("{path}/groups/1/decline", `{"reason":"No."}`)
  _ = outsider.post("{path}/groups/1/review", `{"revision":0,"verdict":"accept"}`)
}

// This runs in two worlds, and Ann writes her draft in only one. The others then try every route.
test "nobody else can tell that Ann has a draft" {
  set_time_limit(5m)
  two_worlds.run(with_server, worlds => {
    Cast { ann, sam, round, .. } = Cast()
    bo = join("bo")
    body = json.encode(draft([dft_plan()]))
    created = worlds.secretly(owner: ann, outsiders: [bo, sam, anonymous()], () => {
      ann.post("/rounds/{round}/proposals", body)
    })

    for outsider in [bo, sam] { try_writes(outsider, "/proposals/{created.text_at("id")}") }
  })
}

// Neither proposal is funded, since every member may see a round's total.
test "no other applicant can tell that Ann's proposals were reviewed or declined" {
  set_time_limit(5m)
  two_worlds.run(with_server, worlds => {
    Cast { admin, ann, sam, pat, round } = Cast()
    bo = join("bo")
    shown = worlds.secretly(owner: ann, outsiders: [bo, anonymous()], () => {
      (_, declined) = (reviewed(ann, sam, round), reviewed(ann, sam, round))
      expect pat.post("{declined}/decision", `{"decline":[{"group":1,"reason":"No."}]}`).status()
        == 200
      ann.get(declined)
    })

    path = "/proposals/{shown.text_at("id")}"
    try_writes(bo, path)
    _ = bo.delete(path)
    _ = submit(bo, round, [dft_plan()])

    // Nor can the administrator, short of taking a duty.
    for route in [path, "{path}/letter", "{path}/letter.txt"] {
      expect admin.get(route).status() == 404
    }

    expect admin.get("/rounds/{round}/proposals").status() == 403
  })
}

test "a dismissed reviewer can't see a proposal by repeating an old verdict" {
  with_server(() => {
    Cast { admin, ann, sam, round, .. } = Cast()
    keyed = sam.with_header("idempotency-key", "first")
    route = "{submit(ann, round, [dft_plan()])}/groups/1/review"
    verdict = `{"revision":1,"verdict":"accept"}`
    for _ in 0..2 { expect keyed.post(route, verdict).text_at("name") == "DFT" }

    expect admin.delete("/staff/sam").status() == 204
    expect_refusal(keyed.post(route, verdict), 409, "already_done")
  })
}

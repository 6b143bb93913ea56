// The verdicts of support staff, and an applicant's answer to a leaner setup.
import server/scenarios
import ../plan { Trial }
import ../samples {
  dft_plan, far_plan, kept, plan_of, plan_with_trials, run, superlinear_plan, trial,
}
import ./helpers {
  Cast, accept, expect_in_review, expect_refusal, fund_first, lines_of, propose, reject,
  request_trials, review, revise, submit, trials_body, with_server,
}

with scenarios

test "a proposal reaches the panel once support staff have judged every group" {
  with_server(() => {
    Cast { ann, sam, pat, round, .. } = Cast()
    path = submit(ann, round, [dft_plan(), far_plan()])
    for other in [ann, pat] {
      expect_refusal(review(other, path, 1, accept), 403, "wrong_duty")
    }

    expect review(sam, path, 1, accept).int_at("approved_hours") == 1920
    expect_refusal(review(sam, path, 2, accept), 409, "wrong_stage")
    expect ann.get(path).text_at("status") == "technical_review"

    _ = ann.post("{path}/groups/2/trials", trials_body(1000, [32, 64]))
    expect review(sam, path, 2, `"verdict":"reject"`).status() == 400
    expect review(sam, path, 2, reject).text_at("stage") == "failed"
    expect ann.get(path).text_at("status") == "awaiting_panel"
  })
}

test "a verdict is refused if it's on old trials, or on the reviewer's own proposal" {
  with_server(() => {
    Cast { ann, sam, round, .. } = Cast()
    path = submit(ann, round, [dft_plan()])
    expect review(sam, path, 1, request_trials).text_at("history.1.note") == "Try a larger cluster."
    _ = ann.post("{path}/groups/1/trials", trials_body(300))
    stale = sam.post("{path}/groups/1/review", `{"revision":1,"verdict":"accept"}`)
    expect_refusal(stale, 409, "stale_revision")
    expect_refusal(review(sam, submit(sam, round, [dft_plan()]), 1, accept), 403, "own_proposal")
  })
}

test "staff can ask for a trial only if the group has room for one" {
  with_server(() => {
    Cast { ann, sam, round, .. } = Cast()
    path = submit(ann, round, [plan_with_trials(200), plan_with_trials(199)])
    expect_refusal(review(sam, path, 1, request_trials), 409, "too_many_trials")
    expect sam.post("{path}/groups/1/review", `{"revision":1,"verdict":"accept"}`).status() == 200

    expect review(sam, path, 2, request_trials).text_at("stage") == "needs_trials"
    expect ann.post("{path}/groups/2/trials", trials_body(200)).text_at("stage") == "in_review"
  })
}

test "staff can reject a group that waits on its applicant only once the round has closed" {
  with_server(() => {
    Cast { admin, ann, sam, round, .. } = Cast()
    path = submit(ann, round, [dft_plan(), far_plan()])
    expect review(sam, path, 1, propose([32])).status() == 200
    for number in [1, 2] {
      expect_refusal(review(sam, path, number, reject), 409, "wrong_stage")
    }

    _ = admin.post("/rounds/{round}/close", "")
    for number in [1, 2] {
      expect review(sam, path, number, reject).text_at("stage") == "failed"
    }
  })
}

test "an applicant sees what a leaner setup would need, and declines or agrees" {
  with_server(() => {
    Cast { ann, sam, round, .. } = Cast()
    path = submit(ann, round, [dft_plan()])
    expect review(sam, path, 1, propose([32])).text_at("stage") == "setup_proposed"
    shown = ann.get(path)
    expect shown.text_at("status") == "technical_review"
    expect shown.int_at("groups.0.leaner_setup.hours") == 960
    expect shown.int_at("groups.0.leaner_setup.estimate.runs.0.memory_mb_per_processor") == 300
    expect_refusal(sam.post("{path}/groups/1/agree", ""), 403, "not_applicant")
    expect ann.post("{path}/groups/1/decline", `{"reason":"Too slow."}`).text_at("stage")
      == "in_review"

    _ = review(sam, path, 1, propose([32]))
    expect ann.post("{path}/groups/1/agree", "").int_at("approved_hours") == 960
  })
}

test "a leaner setup, offered or suggested, rests on the run's near trials" {
  with_server(() => {
    Cast { ann, sam, round, .. } = Cast()
    trials: List<Trial> = [
      trial(100, 16, 18_000.0, 500),
      trial(100, 64, 7_200.0, 500),
      trial(800, 128, 2_764_800.0, 500),
      trial(800, 256, 2_304_000.0, 500),
    ]

    path = submit(ann, round, [plan_of(trials, run(800, 256))])
    expect_in_review(ann.get(path), 163_840)
    expect ann.get(path).int_at("groups.0.estimate.runs.0.suggested_processors") == 128
    expect_refusal(review(sam, path, 1, propose([32])), 409, "out_of_reach")
    expect review(sam, path, 1, propose([64])).int_at("leaner_setup.hours") == 65_536
  })
}

test "a count that was timed to cost more isn't leaner, and is awarded its hours if it's chosen" {
  with_server(() => {
    Cast { ann, sam, pat, round, .. } = Cast()
    path = submit(ann, round, [superlinear_plan()])
    submitted = ann.get(path)
    expect_in_review(submitted, 1_509)
    expect_refusal(review(sam, path, 1, propose([16])), 409, "not_leaner")
    expect ann.get(path).body == submitted.body
    expect review(sam, path, 1, propose([32])).int_at("leaner_setup.hours") == 1_509

    revised = revise(ann, path, [kept(1, 100, 16, count: 10)])
    expect revised.json_at("estimate.runs.0.seconds_each") == "40000"
    expect revised.int_at("estimate.hours") == 1_778
    expect review(sam, path, 1, accept).status() == 200
    expect lines_of(pat.post("{path}/decision", fund_first)) == [("revised", 269)]
  })
}

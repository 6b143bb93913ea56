// Setting trials aside, and revising runs.
import json
import server/scenarios
import ../plan { Plan, Run, Runs, Trial }
import ../revision { KeptRun }
import ../samples { kept, plan_of, run, ten_on, trial, usual_plan, usual_ten, usual_trials }
import ./helpers {
  Cast, accept, expect_in_review, expect_refusal, fund_first, join, lines_of, propose,
  request_trials, review, revise, set_aside, submit, with_server,
}

with scenarios

// Its third trial should be 57,600 seconds.
fn mistyped_plan() -> Plan {
  trials = usual_trials()[..2] + [trial(200, 64, 576_000.0, 500)]
  Plan { ..plan_of(trials, run(400, 64)), requested_hours: 8_000 }
}

// Only the last of its 200 trials is on a second processor count.
fn full_plan() -> Plan {
  plan_of(List.filled(199, usual_trials()[0]) + [usual_trials()[1]], run(100, 64))
}

test "a mistyped trial is set aside, and keeps its place beside the right one" {
  with_server(() => {
    Cast { admin, ann, sam, pat, round } = Cast(hours: 10_000)
    path = submit(ann, round, [mistyped_plan()])
    expect_in_review(ann.get(path), 819_200)
    expect ann.get(path).json_at("groups.0.set_aside") == "[]"
    if each(false, true) {
      expect admin.post("/rounds/{round}/close", "").status() == 200
    }

    sent_back = review(sam, path, 1, set_aside([3]))
    expect sent_back.text_at("stage") == "needs_trials"
    expect sent_back.text_at("trials_needed.0").contains("only support sizes 100 to 100")
    expect sent_back.text_at("history.1.event") == "trials_set_aside"
      and sent_back.text_at("history.1.by") == "sam"
      and sent_back.text_at("history.1.note") == "It's mistyped."
      and sent_back.text_at("history.2.event") == "sent_back"

    right = json.object().put("trials", [usual_trials()[2]]).finish()
    expect ann.post("{path}/groups/1/trials", right).status() == 200
    shown = ann.get(path)
    expect_in_review(shown, 8_192)
    expect shown.json_at("groups.0.trials")
      == json.encode(mistyped_plan().trials + [usual_trials()[2]])
    expect shown.json_at("groups.0.set_aside") == `[{"trial":3,"reason":"It's mistyped."}]`

    expect_refusal(review(sam, path, 1, set_aside([1, 3])), 409, "already_set_aside")
    expect_refusal(review(sam, path, 1, set_aside([3])), 409, "already_set_aside")
    bad_lists: List<List<Int>> = [[5], [], [0], [-1], [1, 1], [3, 5]]
    for trials in bad_lists {
      expect review(sam, path, 1, set_aside(trials)).status() == 400
    }

    expect ann.get(path).body == shown.body
    expect review(sam, path, 1, accept).int_at("approved_hours") == 8_192

    letter = pat.post("{path}/decision", fund_first)
    expect lines_of(letter) == [("trials_set_aside", 0), ("benchmarks", 192)]
    funded = ann.get(path)
    scenarios.kill()
    scenarios.start([])
    expect ann.get(path).body == funded.body and ann.get("{path}/letter").body == letter.body
  })
}

test "a trial that's set aside counts for no warning, waste, suggestion or offer" {
  with_server(() => {
    Cast { ann, sam, round, .. } = Cast()
    trials = [trial(100, 4, 1_000.0, 500)] + usual_trials()[..2]
    path = submit(ann, round, [ten_on(64, trials)])
    expect ann.get(path).json_at("groups.0.estimate.warnings").contains("slower_on_more_processors")

    shown = review(sam, path, 1, set_aside([1]))
    expect_in_review(ann.get(path), 1_280)
    expect shown.json_at("estimate.warnings") == "[]"
    expect shown.json_at("estimate.runs.0.waste_percent") == "37.5"
    expect shown.int_at("estimate.runs.0.suggested_processors") == 32
    expect_refusal(review(sam, path, 1, propose([4])), 409, "out_of_reach")
    expect review(sam, path, 1, propose([32])).int_at("leaner_setup.estimate.hours") == 960
    expect ann.post("{path}/groups/1/decline", `{"reason":"Too slow."}`).status() == 200

    emptied = review(sam, path, 1, set_aside([3, 2], "Old."))
    expect emptied.text_at("stage") == "needs_trials"
    expect emptied.json_at("set_aside")
      == `[{"trial":1,"reason":"It's mistyped."},{"trial":2,"reason":"Old."},`
        + `{"trial":3,"reason":"Old."}]`
  })
}

test "a molecule that's too large to time is dropped, even after the round has closed" {
  with_server(() => {
    Cast { admin, ann, sam, pat, round } = Cast()
    small = Run { name: "small", size: 100, processors: 64, count: 10 }
    runs: Runs = [small, Run { name: "big", size: 1_000, processors: 64 }]
    path = submit(ann, round, [usual_plan(3_000, runs)])
    expect ann.get(path).text_at("groups.0.stage") == "needs_trials"
    expect ann.get(path).json_at("groups.0.submitted_runs") == json.encode(runs)
    expect admin.post("/rounds/{round}/close", "").status() == 200

    revised = revise(ann, path, [kept(1, 100, 64, count: 10)])
    expect_in_review(ann.get(path), 1_280)
    expect revised.json_at("runs") == "[{json.encode(small)}]"
    expect revised.json_at("submitted_runs") == json.encode(runs)
    expect revised.int_at("requested_hours") == 3_000
    expect revised.text_at("history.2.event") == "revised"
      and revised.text_at("history.2.by") == "ann"
      and revised.text_at("history.2.note") == "We planned it badly."
    expect review(sam, path, 1, accept).int_at("approved_hours") == 1_280

    letter = pat.post("{path}/decision", fund_first)
    expect lines_of(letter) == [("revised", -1_720)]
    expect letter.json_at("groups.0.funded_runs") == "[{json.encode(small)}]"
    expect letter.text_at("groups.0.differences.0.explanation")
      == `You revised the runs (run 2 "big" was dropped), which puts them at 1,280 processor hours. `
        + "That's set against your request, since the submitted runs couldn't be estimated. "
        + "You wrote: We planned it badly."
  })
}

test "a run that needs more processors for its memory is revised to have them" {
  with_server(() => {
    Cast { ann, sam, pat, round, .. } = Cast()
    trials: List<Trial> = [trial(100, 16, 18_000.0, 8_000), trial(100, 64, 7_200.0, 2_000)]
    planned = Plan { ..ten_on(16, trials), requested_hours: 1_000 }
    path = submit(ann, round, [planned])
    expect_refusal(review(sam, path, 1, accept), 409, "does_not_fit")
    expect revise(ann, path, [kept(1, 100, 64, count: 10)]).int_at("estimate.hours") == 1_280
    expect review(sam, path, 1, propose([32])).status() == 200
    expect ann.post("{path}/groups/1/agree", "").int_at("approved_hours") == 960

    letter = pat.post("{path}/decision", fund_first)
    expect lines_of(letter) == [("benchmarks", -200), ("revised", 480), ("leaner_setup", -320)]
    expect letter.int_at("awarded_hours") == 960
    expect letter.text_at("groups.0.differences.1.explanation").contains("from 16 processors to 64")
    expect letter.text_at("groups.0.differences.2.explanation")
      .contains("32 processors instead of 64")

    funded = ann.get(path)
    scenarios.kill()
    scenarios.start([])
    expect ann.get(path).body == funded.body and ann.get("{path}/letter").body == letter.body
  })
}

test "a revision that costs no hours is in the letter, unless the group isn't funded" {
  with_server(() => {
    Cast { ann, sam, pat, round, .. } = Cast()
    trials: List<Trial> = [trial(100, 16, 3_600.0, 500), trial(100, 64, 900.0, 500)]
    planned = Plan { ..ten_on(64, trials), requested_hours: 160 }
    path = submit(ann, round, [planned, planned])
    for number in [1, 2] {
      expect revise(ann, path, [kept(1, 100, 32, count: 10)], number: number).status() == 200
      expect review(sam, path, number, accept).status() == 200
    }

    letter = pat.post("{path}/decision", `{"fund":[1],"decline":[{"group":2,"reason":"No."}]}`)
    expect lines_of(letter, 0) == [("revised", 0)]
    expect lines_of(letter, 1) == [("not_funded", -160)]
  })
}

test "a revision numbers the runs as they were submitted, and never adds work" {
  with_server(() => {
    Cast { ann, sam, pat, round, .. } = Cast()
    planned = usual_plan(3_328, [run(100, 64, count: 10), run(200, 64, count: 2)])
    path = submit(ann, round, [planned])
    (submitted, first, second) =
      (ann.get(path), kept(1, 100, 64, count: 10), kept(2, 200, 64, count: 2))
    for more in [kept(1, 100, 64, count: 11), kept(1, 101, 64, count: 10)] {
      expect_refusal(revise(ann, path, [more]), 409, "more_work")
    }

    bad_lists: List<List<KeptRun>> = [
      [],
      [kept(3, 100, 64)],
      [kept(0, 100, 64)],
      [first, first],
      [second, first],
      [kept(1, 101, 64), kept(3, 100, 64)],
    ]
    for runs in bad_lists { expect revise(ann, path, runs).status() == 400 }
    expect_refusal(revise(ann, path, [first, second]), 409, "unchanged")
    expect ann.get(path).body == submitted.body

    expect revise(ann, path, [kept(2, 200, 64)]).int_at("estimate.hours") == 1_024
    expect review(sam, path, 1, propose([32])).json_at("leaner_setup.processors") == "[32]"
    expect revise(ann, path, [first, second]).int_at("estimate.hours") == 3_328
    expect review(sam, path, 1, accept).status() == 200
    expect lines_of(pat.post("{path}/decision", fund_first)) == []
  })
}

test "an offer lapses with a revision, and each correction is for one side alone" {
  with_server(() => {
    Cast { admin, ann, sam, pat, round } = Cast()
    path = submit(ann, round, [usual_ten(3_000)])
    expect review(sam, path, 1, propose([32])).int_at("revision") == 2
    expect_refusal(review(sam, path, 1, set_aside([3])), 409, "wrong_stage")

    expect not revise(ann, path, [kept(1, 100, 64, count: 5)]).contains("leaner_setup")
    expect_in_review(ann.get(path), 640)
    expect_refusal(ann.post("{path}/groups/1/agree", ""), 409, "wrong_stage")
    for verdict in ["{accept}", set_aside([3])] {
      stale = sam.post("{path}/groups/1/review", "\{\"revision\":2,{verdict}}")
      expect_refusal(stale, 409, "stale_revision")
    }

    fewer: List<KeptRun> = [kept(1, 100, 64)]
    for staff in [sam, pat] {
      expect_refusal(revise(staff, path, fewer), 403, "not_applicant")
    }

    expect revise(join("bo"), path, fewer).status() == 404
    for other in [ann, pat] {
      expect_refusal(review(other, path, 1, set_aside([3])), 403, "wrong_duty")
    }

    expect admin.put("/staff/ann", `{"duty":"support"}`).status() == 200
    expect_refusal(review(ann, path, 1, set_aside([3])), 403, "own_proposal")

    expect review(sam, path, 1, accept).status() == 200
    expect_refusal(revise(ann, path, fewer), 409, "wrong_stage")
    expect_refusal(review(sam, path, 1, set_aside([3])), 409, "wrong_stage")
  })
}

test "a group isn't corrected if it would need a 201st" {
  with_server(() => {
    Cast { ann, sam, round, .. } = Cast()
    path = submit(ann, round, [full_plan()])
    submitted = ann.get(path)
    expect_refusal(review(sam, path, 1, set_aside([200])), 409, "too_many_trials")
    expect_refusal(revise(ann, path, [kept(1, 100, 256)]), 409, "too_many_trials")
    expect ann.get(path).body == submitted.body

    expect review(sam, path, 1, set_aside([1])).status() == 200
    expect_in_review(ann.get(path), 128)
    expect_refusal(review(sam, path, 1, request_trials), 409, "too_many_trials")
  })
}

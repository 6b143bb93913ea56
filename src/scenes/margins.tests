// The margin that the panel may add for failed jobs.
import server/scenarios
import ../plan { Plan, Trial }
import ../samples { kept, plan_of, run, trial, usual_plan, usual_ten }
import ../units
import ./helpers {
  Cast, accept, all_accepted, expect_refusal, fund_first, lines_of, propose, reject, review, revise,
  round_total, submit, with_server,
}

with scenarios

test "a margin is in every awarded total, and changes no estimate, approval or run" {
  with_server(() => {
    Cast { ann, sam, pat, round, .. } = Cast()
    path = all_accepted(ann, sam, round, [usual_ten(1_472)])
    passed = ann.get(path)
    expect passed.int_at("fundable_hours") == 1_280

    letter = pat.post("{path}/decision", `{"fund":[1],"margin_percent":15}`)
    expect lines_of(letter) == [("benchmarks", -192), ("margin", 192)]
    expect ann.get("{path}/letter.txt")
      .contains("+192  The panel added a margin of 15% for failed jobs.\n")
    funded = ann.get(path)
    expect letter.int_at("awarded_hours") == 1_472 and funded.int_at("awarded_hours") == 1_472
    expect round_total(ann, round) == 1_472
    for list in [ann.get("/proposals"), pat.get("/rounds/{round}/proposals")] {
      expect list.int_at("items.0.awarded_hours") == 1_472
    }

    expect funded.int_at("groups.0.approved_hours") == 1_280
    expect letter.int_at("groups.0.funded_runs.0.count") == 10
    for field in ["groups.0.estimate", "groups.0.runs"] {
      expect funded.json_at(field) == passed.json_at(field)
    }
  })
}

test "each group's margin is rounded up by itself" {
  with_server(() => {
    Cast { ann, sam, pat, round, .. } = Cast()
    path = all_accepted(ann, sam, round, List.filled(2, usual_plan(128, [run(100, 64)])))
    letter = pat.post("{path}/decision", `{"fund":[1,2],"margin_percent":1}`)
    expect letter.int_at("awarded_hours") == 260
    for at in 0..2 {
      expect lines_of(letter, at) == [("margin", 2)]
      expect letter.int_at("groups.{at}.awarded_hours") == 130
    }
  })
}

test "a margin is on the hours after a revision and a leaner setup, and outlasts a restart" {
  with_server(() => {
    Cast { ann, sam, pat, round, .. } = Cast()
    path = submit(ann, round, [usual_plan(3_000, [run(100, 128, count: 20)])])
    expect revise(ann, path, [kept(1, 100, 128, count: 10)]).status() == 200
    expect review(sam, path, 1, propose([32])).status() == 200
    expect ann.post("{path}/groups/1/agree", "").status() == 200

    letter = pat.post("{path}/decision", `{"fund":[1],"margin_percent":10}`)
    expect lines_of(letter)
      == [("benchmarks", 840), ("revised", -1_920), ("leaner_setup", -960), ("margin", 96)]
    expect letter.int_at("awarded_hours") == 1_056

    scenarios.kill()
    scenarios.start([])
    expect ann.get("{path}/letter").body == letter.body and round_total(ann, round) == 1_056
  })
}

// In floats, 1,600 * 0.07 is just over 112.
test "a margin that's a whole number of hours isn't rounded up" {
  with_server(() => {
    Cast { ann, sam, pat, round, .. } = Cast()
    trials: List<Trial> = [trial(100, 16, 3_600.0, 500), trial(100, 64, 900.0, 500)]
    planned = Plan { ..plan_of(trials, run(100, 64, count: 100)), requested_hours: 1_600 }
    path = all_accepted(ann, sam, round, [planned])
    letter = pat.post("{path}/decision", `{"fund":[1],"margin_percent":7}`)
    expect lines_of(letter) == [("margin", 112)] and letter.int_at("awarded_hours") == 1_712
  })
}

test "a group that's declined, rejected or withdrawn gets no margin" {
  with_server(() => {
    Cast { ann, sam, pat, round, .. } = Cast()
    path = submit(ann, round, List.filled(4, usual_ten(1_280)))
    for at, verdict in [accept, accept, reject] {
      expect review(sam, path, at + 1, verdict).status() == 200
    }

    expect ann.post("{path}/groups/4/withdraw", "").status() == 200
    choices = `{"fund":[1],"decline":[{"group":2,"reason":"No."}],"margin_percent":50}`
    letter = pat.post("{path}/decision", choices)
    expect letter.int_at("groups.0.awarded_hours") == 1_920
    expect ann.get(path).int_at("awarded_hours") == 1_920
    expect lines_of(letter, 1) == [("not_funded", -1_280)]
    expect lines_of(letter, 2) == [("failed_review", -1_280)]
    expect lines_of(letter, 3) == [("withdrawn", -1_280)]
  })
}

test "a margin is a whole number from 0 to 50, and is 0 if it's left out" {
  with_server(() => {
    Cast { ann, sam, pat, round, .. } = Cast()
    (first, second) = (
      all_accepted(ann, sam, round, [usual_ten(1_280)]),
      all_accepted(ann, sam, round, [usual_ten(1_280)]),
    )
    passed = ann.get(first)
    expect passed.text_at("status") == "awaiting_panel"
    for margin in ["51", "-1", "2.5"] {
      refused = pat.post("{first}/decision", "\{\"fund\":[1],\"margin_percent\":{margin}}")
      expect refused.status() == 400 and refused.text_at("field") == "margin_percent"
      expect ann.get(first).body == passed.body and round_total(ann, round) == 0
    }

    for letter in [
      pat.post("{first}/decision", `{"fund":[1],"margin_percent":0}`),
      pat.post("{second}/decision", fund_first),
    ] {
      expect letter.int_at("awarded_hours") == 1_280 and lines_of(letter) == []
    }
  })
}

test "a margin has to fit in the round too, to the hour" {
  with_server(() => {
    Cast { ann, sam, pat, round, .. } = Cast(hours: 100_000)
    path = all_accepted(ann, sam, round, [usual_plan(80_000, [run(100, 64, count: 625)])])
    passed = ann.get(path)
    refused = pat.post("{path}/decision", `{"fund":[1],"margin_percent":26}`)
    expect_refusal(refused, 409, "over_budget")
    expect ann.get(path).body == passed.body and round_total(ann, round) == 0

    expect pat.post("{path}/decision", `{"fund":[1],"margin_percent":25}`).status() == 200
    expect round_total(ann, round) == 100_000
  })
}

test "a margin that takes a group past a trillion hours is over any budget" {
  with_server(() => {
    Cast { ann, sam, pat, round, .. } = Cast(hours: units.max_hours)
    path = all_accepted(ann, sam, round, [usual_plan(0, [run(200, 64, count: 900_000_000)])])
    refused = pat.post("{path}/decision", `{"fund":[1],"margin_percent":50}`)
    expect_refusal(refused, 409, "over_budget")
    expect pat.post("{path}/decision", `{"fund":[1],"margin_percent":8}`).status() == 200
  })
}

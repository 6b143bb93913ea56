// A group's hours, and when its trials don't support an estimate.
import json
import server/scenarios
import ../plan { Plan, Trial, Trials }
import ../samples {
  dft_plan, far_plan, kept, plan_of, run, superlinear_plan, ten_on, trial, usual_plan, usual_trials,
}
import ./helpers {
  Cast, accept, expect_in_review, first_run, review, revise, set_aside, submit, with_server,
  write_draft,
}

with scenarios

// Only size 100 is timed on two processor counts.
fn trials_up_to_400() -> List<Trial> { usual_trials() + [trial(400, 64, 460_800.0, 500)] }

test "a draft shows each group's estimate, or the trial that it lacks" {
  with_server(() => {
    Cast { ann, round, .. } = Cast()
    shown = ann.get(write_draft(ann, round, [dft_plan(), far_plan()]))
    expect shown.int_at("groups.0.estimate.hours") == 1920
    expect shown.int_at("groups.0.estimate.wasted_hours") == 1120
    expect shown.json_at("groups.0.estimate.time_curve")
      == `{"size_exponent":3,"serial_percent":1.5385,"worst_miss_percent":0}`
    expect shown.json_at("groups.0.estimate.runs.0")
      == `{"name":"size 100","processors":128,"seconds_each":5400,"hours":1920,`
        + `"memory_mb_per_processor":150,"waste_percent":58.3,"wasted_hours":1120,`
        + `"warnings":["wasteful"],"suggested_processors":32}`

    expect not shown.json_at("groups.1").contains("estimate")
    expect shown.text_at("groups.1.trials_needed.0")
      .starts_with("Run 1 has size 2000, but the trials only support sizes 50 to 400.")
  })
}

// As in molecular dynamics, where one step is timed and a billion are planned.
test "many short calculations get the hours that their trials measured" {
  with_server(() => {
    Cast { ann, sam, round, .. } = Cast()
    steps = Plan {
      ..dft_plan(),
      trials: [trial(50_000, 32, 0.0028), trial(50_000, 64, 0.0014)],
      runs: [run(50_000, 64, count: 1_000_000_000)],
    }

    path = submit(ann, round, [steps])
    accepted = review(sam, path, 1, accept)
    expect accepted.int_at("approved_hours") == 24_889
    expect accepted.json_at("estimate.runs.0.seconds_each") == "0.0014"
  })
}

test "a run takes as long as the quickest of its own trials that isn't set aside" {
  with_server(() => {
    Cast { ann, sam, round, .. } = Cast()
    trials: Trials = superlinear_plan().trials + [trial(100, 16, 38_000.0, 500)]
    path = submit(ann, round, [ten_on(16, trials)])
    shown = ann.get(path)
    expect_in_review(shown, 1_689)
    expect shown.json_at("{first_run}.seconds_each") == "38000"

    corrected = review(sam, path, 1, set_aside([3]))
    expect corrected.int_at("estimate.hours") == 1_778
    expect corrected.json_at("estimate.runs.0.seconds_each") == "40000"
  })
}

test "each copy of a trial counts in the curves, with no warning" {
  with_server(() => {
    Cast { ann, round, .. } = Cast()
    for (copies, hours) in [(1, 14_703), (20, 15_872)] {
      trials = List.filled(copies, trial(100, 16, 36_000.0, 500)) + [trial(100, 64, 7_600.0, 500)]
      shown = ann.get(submit(ann, round, [plan_of(trials, run(100, 64, count: 100))]))
      expect_in_review(shown, hours)
      expect shown.json_at("groups.0.estimate.warnings") == "[]"
    }
  })
}

test "a group that no machine could run goes back, until it's revised" {
  with_server(() => {
    Cast { ann, round, .. } = Cast()
    path = submit(ann, round, [usual_plan(3_000, [run(400, 128, count: 1_000_000_000)])])
    shown = ann.get(path)
    expect shown.text_at("groups.0.stage") == "needs_trials"
    expect not shown.json_at("groups.0").contains("estimate")
    expect json.decode<List<Text>>(shown.json_at("groups.0.trials_needed"))
      == ["These trials predict more time or memory than any machine has. Check them and the runs."]

    expect revise(ann, path, [kept(1, 400, 128, count: 10)]).status() == 200
    expect_in_review(ann.get(path), 122_880)
  })
}

test "a small molecule's scaling doesn't vouch for a large one" {
  with_server(() => {
    Cast { ann, round, .. } = Cast()
    trials: List<Trial> = [
      trial(200, 16, 3_200.0),
      trial(200, 64, 800.0),
      trial(200, 512, 100.0),
      trial(500, 16, 50_000.0),
      trial(1_000, 16, 400_000.0),
    ]

    shown = ann.get(submit(ann, round, [plan_of(trials, run(2_000, 1_024))]))
    expect shown.text_at("groups.0.stage") == "needs_trials"
  })
}

test "a run's scaling has to be timed at a quarter of its size or more" {
  with_server(() => {
    Cast { ann, round, .. } = Cast()
    expect_in_review(
      ann.get(submit(ann, round, [plan_of(trials_up_to_400(), run(400, 64))])),
      8_192,
    )

    path = submit(ann, round, [plan_of(trials_up_to_400(), run(401, 64))])
    expect ann.get(path).text_at("groups.0.stage") == "needs_trials"
    expect json.decode<List<Text>>(ann.get(path).json_at("groups.0.trials_needed")) == [
      "Run 1 needs its scaling timed at size 101 or more. Time one such size on two processor "
        + "counts, one at least twice the other.",
    ]

    added = json.object().put("trials", [trial(200, 32, 86_400.0, 500)]).finish()
    expect ann.post("{path}/groups/1/trials", added).status() == 200
    expect_in_review(ann.get(path), 8_254)
  })
}

test "a run's processors have to be in reach of its near trials" {
  with_server(() => {
    Cast { ann, round, .. } = Cast()
    trials = trials_up_to_400() + [trial(200, 32, 86_400.0, 500)]
    expect_in_review(ann.get(submit(ann, round, [plan_of(trials, run(800, 16))])), 40_960)
    expect_in_review(ann.get(submit(ann, round, [plan_of(trials, run(400, 8))])), 4_608)

    shown = ann.get(submit(ann, round, [plan_of(trials, run(800, 15))]))
    expect shown.text_at("groups.0.stage") == "needs_trials"
    expect json.decode<List<Text>>(shown.json_at("groups.0.trials_needed")) == [
      "Run 1 uses 15 processors, but the trials of size 200 or more only support 16 to 128. Time "
        + "such a size on a count that's nearer to it.",
    ]
  })
}

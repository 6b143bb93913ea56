// An estimate's warnings and suggested processor counts.
import server/scenarios
import ../plan { Plan, Trial, Trials }
import ../proposal { Plans }
import ../samples { dft_plan, plan_of, run, superlinear_plan, ten_on, trial }
import ../units { Seconds }
import ./helpers {
  Cast, accept, expect_in_review, first_run, open_round, propose, review, submit, with_server,
}

with scenarios

test "a job that's only timed where it no longer scales gets a warning" {
  with_server(() => {
    Cast { ann, round, .. } = Cast()
    (warned, none_given) = (`["try_fewer_processors"]`, "[]")

    // At 2,880 s, half as many would save exactly 30%.
    cases: List<(Seconds, Str)> = [
      (3_600.0, warned),
      (2_900.0, warned),
      (2_880.0, none_given),
      (2_860.0, none_given),
      (1_800.0, none_given),
    ]
    for (seconds, warnings) in cases {
      trials: List<Trial> = [trial(100, 1_024, 3_600.0, 500), trial(100, 2_048, seconds, 500)]
      shown = ann.get(submit(ann, round, [ten_on(1_024, trials)]))
      expect shown.json_at("groups.0.estimate.warnings") == warnings
      expect_in_review(shown, 10_240)
      expect shown.int_at("groups.0.estimate.wasted_hours") == 0
    }

    serial = plan_of([trial(100, 1, 3_600.0, 500), trial(100, 2, 3_600.0, 500)], run(100, 1))
    expect ann.get(submit(ann, round, [serial])).json_at("groups.0.estimate.warnings") == "[]"
  })
}

test "a job that slows down on more processors gets a warning, and can still pass" {
  with_server(() => {
    Cast { ann, sam, round, .. } = Cast()
    trials: List<Trial> = [trial(100, 16, 10_000.0, 500), trial(100, 64, 14_000.0, 500)]
    plans: Plans = [ten_on(64, trials), ten_on(32, trials)]
    path = submit(ann, round, plans)
    shown = ann.get(path)
    expect shown.json_at("groups.0.estimate.warnings")
      == `["try_fewer_processors","slower_on_more_processors"]`
    expect shown.json_at("groups.0.estimate.runs.0.waste_percent") == "75"
    expect shown.int_at("groups.1.estimate.hours") == 1_052
    expect review(sam, path, 1, accept).int_at("approved_hours") == 2_489
  })
}

test "waste of exactly 30% is efficient, and a little more isn't" {
  with_server(() => {
    Cast { ann, round, .. } = Cast()
    trials: Trials = [trial(100, 32, 5_040.0, 500), trial(100, 64, 3_600.0, 500)]
    at_limit = ann.get(submit(ann, round, [ten_on(64, trials)]))
    expect_in_review(at_limit, 640)
    expect at_limit.json_at("{first_run}.warnings") == "[]"
    expect at_limit.json_at("groups.0.estimate.warnings") == "[]"
    expect not at_limit.contains("suggested_processors")
    wider = ann.get(submit(ann, round, [ten_on(128, trials)]))
    expect wider.int_at("{first_run}.suggested_processors") == 64

    over = ann.get(submit(ann, round, [ten_on(64, [trial(100, 32, 5_039.0, 500), trials[1]])]))
    expect over.json_at("{first_run}.warnings") == `["wasteful"]`
    expect over.int_at("{first_run}.suggested_processors") == 32
  })
}

test "a miss of exactly 20% gets no warning, and a little more does" {
  with_server(() => {
    Cast { ann, round, .. } = Cast()
    exact: Trials = [trial(100, 16, 2_880.0, 500), trial(100, 32, 1_000.0, 720)]
    at_limit = ann.get(submit(ann, round, [ten_on(32, exact)]))
    expect_in_review(at_limit, 107)
    expect at_limit.int_at("{first_run}.memory_mb_per_processor") == 720
    expect at_limit.json_at("groups.0.estimate.warnings") == "[]"

    worse: Trials = [trial(100, 16, 2_881.0, 500), trial(100, 32, 1_000.0, 721)]
    over = ann.get(submit(ann, round, [ten_on(32, worse)]))
    expect over.json_at("groups.0.estimate.warnings") == `["poor_time_fit","poor_memory_fit"]`
  })
}

test "staff can offer the suggested setup for a job that scales perfectly" {
  with_server(() => {
    Cast { ann, sam, round, .. } = Cast()
    too_wide = Plan {
      ..dft_plan(),
      trials: [trial(900, 2_048, 3_137.0), trial(900, 4_096, 1_531.0)],
      runs: [run(900, 8_192, count: 1_000)],
    }

    path = submit(ann, round, [too_wide])
    expect ann.get(path).int_at("groups.0.estimate.runs.0.suggested_processors") == 4_096
    expect review(sam, path, 1, propose([4_096])).status() == 200
  })
}

test "a count isn't suggested if it would cost more hours than the run" {
  with_server(() => {
    Cast { admin, ann, .. } = Cast()
    small = open_round(admin, 5_000, processors: 16)
    path = submit(ann, small, [superlinear_plan()])
    expect not ann.get(path).json_at(first_run).contains("suggested_processors")
  })
}

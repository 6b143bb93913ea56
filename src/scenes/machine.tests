// Runs that need more processors or memory than the round's machine has.
import server/scenarios
import ../plan { Plan, Trial, Trials }
import ../samples { ten_on, trial }
import ./helpers {
  Cast, accept, expect_in_review, expect_refusal, first_run, open_round, propose, review, set_aside,
  submit, with_server,
}

with scenarios

fn wider_than_machine() -> Plan {
  trials: List<Trial> = [trial(100, 2_048, 3_600.0, 500), trial(100, 4_096, 1_800.0, 500)]
  ten_on(8_192, trials)
}

test "a run on more processors than the machine has passes only in a setup that fits" {
  with_server(() => {
    Cast { ann, sam, round, .. } = Cast()
    path = submit(ann, round, [wider_than_machine()])
    submitted = ann.get(path)
    expect submitted.text_at("groups.0.stage") == "in_review"
    expect submitted.json_at("groups.0.estimate.runs.0.warnings")
      == `["more_processors_than_machine"]`
    for verdict in ["{accept}", propose([4_097])] {
      expect_refusal(review(sam, path, 1, verdict), 409, "does_not_fit")
      expect ann.get(path).body == submitted.body
    }

    expect review(sam, path, 1, propose([4_096])).int_at("leaner_setup.hours") == 20_480
  })
}

test "a run is held to its own round's machine, and gets no suggestion that wouldn't fit" {
  with_server(() => {
    Cast { admin, ann, sam, .. } = Cast()
    small = open_round(admin, 5_000, processors: 1024)
    path = submit(ann, small, [wider_than_machine()])
    expect not ann.get(path).json_at("groups.0.estimate.runs.0").contains("suggested_processors")
    expect_refusal(review(sam, path, 1, propose([2_048])), 409, "does_not_fit")
  })
}

test "a setup may need all of the machine's memory, and no more" {
  with_server(() => {
    Cast { ann, sam, round, .. } = Cast()
    trials: List<Trial> = [trial(100, 16, 18_000.0, 8_000), trial(100, 64, 7_200.0, 2_000)]
    path = submit(ann, round, [ten_on(64, trials)])
    refused = review(sam, path, 1, propose([31]))
    expect_refusal(refused, 409, "does_not_fit")
    expect refused.text_at("message")
      == "run 1 needs 31 processors with 4129 MB each, and the machine has 4096 with 4000 MB each"

    taken = review(sam, path, 1, propose([32]))
    expect taken.int_at("leaner_setup.estimate.runs.0.memory_mb_per_processor") == 4_000
    expect taken.int_at("leaner_setup.hours") == 960
  })
}

test "a run doesn't fit while a trial of its own used more memory than the machine has" {
  with_server(() => {
    Cast { ann, sam, round, .. } = Cast()
    trials: Trials = [
      trial(100, 16, 18_000.0, 3_500),
      trial(100, 64, 7_200.0, 4_500),
      trial(100, 64, 7_200.0, 4_000),
    ]

    path = submit(ann, round, [ten_on(64, trials)])
    shown = ann.get(path)
    expect_in_review(shown, 1_280)
    expect shown.int_at("{first_run}.memory_mb_per_processor") == 4_500
    expect shown.json_at("{first_run}.warnings") == `["wasteful","more_memory_than_machine"]`
    refused = review(sam, path, 1, accept)
    expect_refusal(refused, 409, "does_not_fit")
    expect refused.text_at("message")
      == "run 1 needs 64 processors with 4500 MB each, and the machine has 4096 with 4000 MB each"

    corrected = review(sam, path, 1, set_aside([2]))
    expect corrected.int_at("estimate.runs.0.memory_mb_per_processor") == 4_000
    expect corrected.json_at("estimate.runs.0.warnings") == `["wasteful"]`
    expect review(sam, path, 1, accept).int_at("approved_hours") == 1_280
  })
}

test "a count whose own trial used too much memory isn't suggested, and can't be offered" {
  with_server(() => {
    Cast { ann, sam, round, .. } = Cast()
    trials: Trials = [trial(100, 16, 18_000.0, 4_400), trial(100, 64, 14_000.0, 900)]
    path = submit(ann, round, [ten_on(64, trials)])
    shown = ann.get(path)
    expect_in_review(shown, 2_489)
    expect shown.int_at("{first_run}.memory_mb_per_processor") == 995
    expect shown.int_at("{first_run}.suggested_processors") == 32
    refused = review(sam, path, 1, propose([16]))
    expect_refusal(refused, 409, "does_not_fit")
    expect refused.text_at("message").contains("16 processors with 4400 MB each")

    taken = review(sam, path, 1, propose([32]))
    expect taken.int_at("leaner_setup.hours") == 1_363
    expect taken.int_at("leaner_setup.estimate.runs.0.memory_mb_per_processor") == 1_990
  })
}

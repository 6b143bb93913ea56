import ./advice
import ./approval { Setup }
import ./round { Machine }
import ./samples {
  closed, dft_plan, far_plan, kept, plan_of, revision_to, run, signed, spring, superlinear_plan,
  trial,
}
import ./units { Processors }

fn submitted(plan: Plan) -> Group {
  var group = Group(plan)
  group.submit(signed("ann"))
  group
}

test "a group that's in reach goes to the staff, and its trials are then fixed" {
  var group = submitted(dft_plan())
  expect group.stage is :in_review
  expect group.add_trials([trial(100, 16)], signed("ann")) fails error.Error { status: 409, .. }
  expect group.submit(signed("ann")) fails error.Error { status: 409, .. }
}

test "a group that's out of reach goes back until a trial is near enough" {
  var group = submitted(far_plan())
  expect group.stage is :needs_trials
  group.add_trials([trial(999, 32), trial(999, 64)], signed("ann"))
  expect group.stage is :needs_trials
  group.add_trials([trial(1000, 64)], signed("ann"))
  expect group.stage is :in_review and group.plan.trials.size == 6
  expect group.history.map(entry => entry.event)
    == [:submitted, :sent_back, :trials_added, :sent_back, :trials_added]
}

test "a group that's in reach goes back if no round could hold it" {
  huge = Plan { ..dft_plan(), runs: [run(400, 128, count: 1_000_000_000)] }
  expect reach.find_gaps(huge.trials, huge.runs) == []
  expect submitted(huge).stage is :needs_trials
}

test "a group holds 200 trials" {
  var group = submitted(far_plan())
  group.add_trials(List.filled(197, trial(100, 16)), signed("ann"))
  expect group.add_trials([trial(1000, 64)], signed("ann")) fails error.Error { status: 409, .. }
  expect group.plan.trials.size == 200
}

const why = Reason { reason: "The timings are from another machine." }

test "staff accept the estimate, ask for trials or reject" {
  var group = submitted(dft_plan())
  group.review(:request_trials(why), spring, signed("sam"))
  expect group.stage is :needs_trials and group.history[1].note == why.reason
  group.add_trials([trial(100, 32, 10_800.0, 300)], signed("ann"))

  var rejected = copy group
  rejected.review(:reject(why), spring, signed("sam"))
  expect rejected.stage == :failed(why.reason)
  expect rejected.review(:accept, spring, signed("sam")) fails error.Error { status: 409, .. }
  expect rejected.withdraw(signed("ann")) fails error.Error { status: 409, .. }

  group.review(:accept, spring, signed("sam"))
  expect group.stage is :passed(approval) and approval.hours() == 1920
}

test "staff can't accept a group that's waiting for trials, nor reject it while the round is open" {
  var group = submitted(far_plan())
  expect group.review(:accept, each(spring, closed), signed("sam")) fails error.Error {
    status: 409,
    ..,
  }

  expect group.review(:reject(why), spring, signed("sam")) fails error.Error { status: 409, .. }
  group.review(:reject(why), closed, signed("sam"))
  expect group.stage is :failed(_)
}

// Earlier releases let such a group through, and it may still be stored.
fn unsupported(stage: Stage) -> Group {
  trials = samples.dft_trials() + [trial(400, 64, 460_800.0, 3_200)]
  Group { plan: plan_of(trials, run(401, 64)), stage }
}

test "a group in review that isn't supported can be sent back or rejected, but not approved" {
  var group = unsupported(:in_review)
  expect group.review(each(Verdict.accept, offer([32])), spring, signed("sam")) fails error.Error(e)
    and e.client_code() == "out_of_reach"

  var rejected = copy group
  rejected.review(:reject(why), spring, signed("sam"))
  group.review(:request_trials(why), spring, signed("sam"))
  expect rejected.stage is :failed(_) and group.stage is :needs_trials
}

test "a stored offer stands though it isn't supported, unless it's declined" {
  setup = Setup { runs: [run(401, 32)], hours: 6_191, reason: "It scales badly." }
  approval = Approval { estimated_hours: 8_254, leaner: setup }
  var agreed = unsupported(:setup_proposed(approval)), declined = copy agreed
  agreed.agree_to_setup(signed("ann"))
  agreed.fund(signed("pat"))
  expect agreed.stage == :funded(approval)

  declined.decline_setup("Too slow.", signed("ann"))
  expect declined.stage is :needs_trials
}

fn offer(processors: List<Processors>) -> Verdict {
  :propose_setup(Offer { processors, reason: "It scales badly." })
}

test "a leaner setup passes only if the applicant agrees" {
  var group = submitted(dft_plan())
  group.review(offer([32]), spring, signed("sam"))
  expect group.review(:accept, spring, signed("sam")) fails error.Error { status: 409, .. }
  group.decline_setup("We need the answers within a day.", signed("ann"))
  expect group.stage is :in_review
  expect group.agree_to_setup(signed("ann")) fails error.Error { status: 409, .. }

  group.review(offer([64]), spring, signed("sam"))
  group.agree_to_setup(signed("ann"))
  expect group.stage is :passed(approval)
    and approval.estimated_hours == 1920
    and approval.hours() == 1280
}

test "an approval is priced from all the trials, including those that were added" {
  var group = submitted(dft_plan())
  group.review(:request_trials(why), spring, signed("sam"))

  // With a repeat of each trial that takes four times as long, the curve is twice as high.
  slower = dft_plan().trials.map(it => Trial { ..it, seconds: 4.0 * it.seconds })
  group.add_trials(slower, signed("ann"))
  group.review(offer([32]), spring, signed("sam"))
  expect group.stage is :setup_proposed(approval)
    and approval.estimated_hours == 3840
    and approval.hours() == 1920
}

test "a setup has to be leaner, cover each run and be in reach of the trials" {
  var group = submitted(Plan { ..dft_plan(), runs: [run(100, 128), run(100, 32)] })
  refusals: List<(List<Processors>, Text)> = [
    ([128, 32], "not_leaner"),
    ([16, 33], "not_leaner"),
    ([7, 32], "out_of_reach"),
    ([32], "wrong_run_count"),
  ]
  for (processors, code) in refusals {
    expect group.review(offer(processors), spring, signed("sam")) fails error.Error(e)
      and e.client_code() == code
  }

  group.review(offer([8, 32]), spring, signed("sam"))
  expect group.stage.approval()?.hours() == 72 + 96
}

type FewProcessors = Int where 1 <= it <= 140

// The trials support 8 processors or more, and each processor that's taken away saves time.
test "every offer that's leaner and in reach is taken" (
  first: FewProcessors,
  second: FewProcessors,
) {
  var group =
    submitted(Plan { ..dft_plan(), runs: [run(100, 128, count: 10), run(200, 32, count: 3)] })
  if 8 <= first <= 128 and 8 <= second <= 32 and (first, second) != (128, 32) {
    group.review(offer([first, second]), spring, signed("sam"))
    expect group.stage.approval()?.leaner is some(setup)
      and setup.runs == [run(100, first, count: 10), run(200, second, count: 3)]
  } else {
    expect group.review(offer([first, second]), spring, signed("sam")) fails error.Error {
      status: 409,
      ..,
    }
  }
}

type SmallMemory = Int where 100 <= it <= 1_000

fn round_on(processors: Processors, memory: units.Megabytes) -> Round {
  Round { ..spring, machine: Machine { processors, memory_mb_per_processor: memory } }
}

type InReach = Int where 8 <= it <= 128

// Each processor needs 100 + 6,400 / processors MB, to the nearest megabyte.
test "a plan or a setup is approved exactly when it fits the machine" (
  planned: InReach,
  approved: InReach,
  processors: FewProcessors,
  memory: SmallMemory,
) {
  var group = submitted(plan_of(samples.dft_trials(), run(100, max(planned, approved))))
  verdict = if approved < planned { offer([approved]) } else { Verdict.accept }
  round = round_on(processors, memory)
  if approved <= processors and (100.0 + 6_400.0 / F64(approved)).round() <= F64(memory) {
    expect group.review(verdict, round, signed("sam")) succeeds
  } else {
    expect group.review(verdict, round, signed("sam")) fails error.Error(e)
      and e.client_code() == "does_not_fit"
  }
}

test "the first run that doesn't fit is named, once no other refusal applies" {
  runs: plan.Runs = [run(100, 32), run(200, 32), run(100, 128)]
  var group = submitted(Plan { ..dft_plan(), runs })
  small = round_on(64, 1_000)
  expect group.review(:accept, small, signed("sam")) fails error.Error(e)
    and e.public_message()
      == "run 2 needs 32 processors with 1200 MB each, and the machine has 64 with 1000 MB each"

  refusals: List<(List<Processors>, Text)> = [
    ([32, 32], "wrong_run_count"),
    ([32, 32, 128], "not_leaner"),
    ([32, 32, 7], "out_of_reach"),
    ([32, 32, 64], "does_not_fit"),
  ]
  for (processors, code) in refusals {
    expect group.review(offer(processors), small, signed("sam")) fails error.Error(e)
      and e.client_code() == code
  }

  group.review(:reject(why), small, signed("sam"))
  expect group.review(:accept, small, signed("sam")) fails error.Error(e)
    and e.client_code() == "wrong_stage"
}

test "whatever the machine, a suggested count fits it and can be offered" (
  planned: InReach,
  processors: FewProcessors,
  memory: SmallMemory,
) {
  (trials, wanted, round) = (samples.dft_trials(), run(100, planned), round_on(processors, memory))
  :estimated(found) = estimate.assess(trials, [wanted]) else panic("the run is in reach")
  if advice.leaner_processors(wanted, trials, found, round.machine) is some(fewer) {
    expect fewer <= processors and (100.0 + 6_400.0 / F64(fewer)).round() <= F64(memory)
    var group = submitted(plan_of(trials, wanted))
    expect group.review(offer([fewer]), round, signed("sam")) succeeds
  }
}

test "a setup for a job that scales perfectly costs the same hours as the plan" {
  (seconds, hours) = each((0.1, 400), (0.1004, 402))
  trials = [trial(5, 2, 2.0 * seconds), trial(5, 4, seconds)]
  var group = submitted(Plan { ..dft_plan(), trials, runs: [run(5, 4, count: 3_600_000)] })
  group.review(offer([2]), spring, signed("sam"))
  expect group.stage is :setup_proposed(approval)
    and approval.estimated_hours == hours
    and approval.hours() == hours
}

test "an offer that costs more is refused after one that's out of reach, even if it doesn't fit" {
  var group =
    submitted(Plan { ..superlinear_plan(), runs: [run(100, 64, count: 10), run(100, 64)] })
  refusals: List<(List<Processors>, Text)> = [
    ([16, 7], "out_of_reach"),
    ([16, 64], "not_leaner"),
    ([32, 64], "does_not_fit"),
  ]
  for (processors, code) in refusals {
    expect group.review(offer(processors), round_on(32, 4_000), signed("sam")) fails error.Error(e)
      and e.client_code() == code
  }
}

test "an offer is judged by its hours in all, so one of its runs may cost more" {
  trials: plan.Trials = [
    trial(100, 16, 36_000.0),
    trial(100, 32, 3_600.0),
    trial(100, 64, 36_000.0),
  ]
  runs: plan.Runs = [run(100, 17), run(100, 64)]
  var group = submitted(Plan { ..dft_plan(), trials, runs })
  expect group.review(offer([16, 64]), spring, signed("sam")) fails error.Error(e)
    and e.client_code() == "not_leaner"
  expect group.review(offer([16, 32]), spring, signed("sam")) succeeds
}

// Earlier releases went by the curve alone.
test "a stored approval or offer keeps its hours, though its run's own trial calls for more" {
  slows = plan_of([trial(100, 16, 10_000.0), trial(100, 64, 14_000.0)], run(100, 64, count: 10))
  var accepted = Group { plan: slows, stage: :passed(Approval { estimated_hours: 2_104 }) }
  accepted.fund(signed("pat"))
  expect accepted.awarded_hours(0) == 2_104

  setup = Setup { runs: [run(100, 16, count: 10)], hours: 1_509, reason: "It needs fewer." }
  var offered = Group {
    plan: superlinear_plan(),
    stage: :setup_proposed(Approval { estimated_hours: 1_509, leaner: setup }),
  }

  offered.agree_to_setup(signed("ann"))
  offered.fund(signed("pat"))
  expect offered.awarded_hours(0) == 1_509
}

fn aside(trials: set_aside.TrialNumbers) -> Verdict {
  :set_aside(SetAside { trials, reason: "It's mistyped." })
}

fn each_stage() -> Stage {
  approval = Approval { estimated_hours: 1_920 }
  each(
    Stage.draft,
    :needs_trials,
    :in_review,
    :setup_proposed(approval),
    :passed(approval),
    :failed("No."),
    :withdrawn,
    :funded(approval),
    :not_funded(approval, "No."),
  )
}

test "trials are set aside only while a group is in review or sent back" {
  stage = each_stage()
  var group = Group { plan: dft_plan(), stage }
  if stage is :needs_trials | :in_review {
    group.review(aside([3]), each(spring, closed), signed("sam"))
    expect group.stage is :in_review
  } else {
    expect group.review(aside([3]), each(spring, closed), signed("sam")) fails error.Error(e)
      and e.client_code() == "wrong_stage"
  }
}

type TrialPlace = Int where 0 <= it <= 3

test "whatever a trial says, once it's set aside the group is priced as if it had never been run" (
  stray: Trial,
  at: TrialPlace,
) {
  var planned = dft_plan()
  planned.trials.insert(at, stray)
  var group = submitted(planned), clean = submitted(dft_plan())
  group.review(aside([at + 1]), spring, signed("sam"))
  expect group.plan.trials == planned.trials

  verdict = each(Verdict.accept, offer([32]))
  group.review(verdict, spring, signed("sam"))
  clean.review(verdict, spring, signed("sam"))
  expect group.stage == clean.stage
}

test "runs are revised only while a group is under review" {
  (stage, wanted) = (each_stage(), revision_to([kept(1, 100, 64)]))
  var group = Group { plan: dft_plan(), stage }
  if stage is :needs_trials | :in_review | :setup_proposed(_) {
    group.revise(wanted, signed("ann"))
    expect group.stage is :in_review and group.runs() == [run(100, 64)]
  } else {
    expect group.revise(wanted, signed("ann")) fails error.Error(e)
      and e.client_code() == "wrong_stage"
  }
}

test "a revision may swap a run for its twin, but not repeat itself" {
  var group = submitted(Plan { ..dft_plan(), runs: [run(100, 64), run(100, 64)] })
  for number in [1, 2] {
    wanted = revision_to([kept(number, 100, 64)])
    group.revise(wanted, signed("ann"))
    expect group.revised?.numbers == [number]
    expect group.revise(wanted, signed("ann")) fails error.Error(e)
      and e.client_code() == "unchanged"
  }
}

test "a group that's stuck with 200 trials is revised only to runs that they support" {
  var group = submitted(Plan { ..samples.plan_with_trials(200), runs: far_plan().runs })
  expect group.revise(revision_to([kept(1, 401, 64)]), signed("ann")) fails error.Error(e)
    and e.client_code() == "too_many_trials"
  group.revise(revision_to([kept(1, 400, 64)]), signed("ann"))
  expect group.stage is :in_review
}

import ./group { Reason }
import ./plan { Plan }
import ./pricing { Offer }
import ./proposal { Choices, Declined }
import ./samples { dft_plan, draft, kept, revision_to, run, signed, spring }
import ./set_aside { SetAside }
import ./units { Hours }

fn plan_for(name: Str, requested_hours: Hours) -> Plan {
  Plan { ..dft_plan(), name, requested_hours }
}

fn every_outcome() -> Proposal {
  two_runs = [run(100, 128, count: 10), run(200, 16)]
  var proposal = Proposal("spring", "ann", draft([
    plan_for("Exact", 1_920),
    plan_for("Too few", 1_000),
    Plan { ..plan_for("Wasteful", 3_000), runs: two_runs },
    plan_for("Unsound", 500),
    plan_for("Dropped", 600),
    plan_for("Routine", 700),
  ]))

  proposal.submit(signed("ann"))
  for number in [1, 2, 6] {
    proposal.change_group(number, group => group.review(:accept, spring, signed("sam")))
  }

  proposal.change_group(3, group => {
    group.review(
      :propose_setup(Offer { processors: [32, 16], reason: "It scales badly." }),
      spring,
      signed("sam"),
    )
    group.agree_to_setup(signed("ann"))
  })

  proposal.change_group(
    4,
    group => group.review(:reject(Reason { reason: "Wrong method." }), spring, signed("sam")),
  )
  proposal.change_group(5, group => group.withdraw(signed("ann")))
  proposal
}

test "the letter explains each kind of difference" {
  var proposal = every_outcome()
  expect write(proposal, "Spring") is none

  decline: List<Declined> = [Declined { group: 6, reason: "It's been done." }]
  proposal.decide(Choices { fund: [1, 2, 3], decline, comment: "Good luck." }, signed("pat"))
  expect write(proposal, "Spring")?.as_text() == """
    Spring, 1970-01-01

    Dear ann,

    The science panel has considered "Catalysts".
    You requested 7,720 processor hours, and are awarded 5,440.

    Group 1: Exact
             1,920  Requested
             1,920  Awarded
                    10 x "size 100", size 100, on 128 processors

    Group 2: Too few
             1,000  Requested
              +920  Your benchmarks put the planned runs at 1,920 processor hours.
             1,920  Awarded
                    10 x "size 100", size 100, on 128 processors

    Group 3: Wasteful
             3,000  Requested
              -440  Your benchmarks put the planned runs at 2,560 processor hours.
              -960  You agreed to a leaner setup ("size 100" on 32 processors instead of 128). Support staff wrote: It scales badly.
             1,600  Awarded
                    10 x "size 100", size 100, on 32 processors
                    1 x "size 200", size 200, on 16 processors

    Group 4: Unsound
               500  Requested
              -500  It failed technical review. Support staff wrote: Wrong method.
                 0  Awarded

    Group 5: Dropped
               600  Requested
              -600  You withdrew it.
                 0  Awarded

    Group 6: Routine
               700  Requested
              -700  The panel chose not to fund it, and wrote: It's been done.
                 0  Awarded

    The panel adds: Good luck.

    """
}

test "a letter gives its reasons even if they cost no hours, or cancel out" {
  var proposal = Proposal("spring", "ann", draft([plan_for("Even", 960), plan_for("Free", 0)]))
  proposal.submit(signed("ann"))
  proposal.change_group(1, group => {
    group.review(
      :propose_setup(Offer { processors: [32], reason: "Wasteful." }),
      spring,
      signed("sam"),
    )
    group.agree_to_setup(signed("ann"))
  })

  proposal.change_group(2, group => group.withdraw(signed("ann")))
  proposal.decide(Choices { fund: [1] }, signed("pat"))
  letter = write(proposal, "Spring") else panic("it has been decided")
  expect letter.groups.map(section => section.differences.map(it => "{it.cause} {it.hours}"))
    == [["benchmarks 960", "leaner_setup -960"], ["withdrawn 0"]]
}

// Has staff accept the proposal's only group and the panel fund it, and returns its lines.
fn funded_lines(take proposal: Proposal) -> List<Line> {
  proposal.change_group(1, group => group.review(:accept, spring, signed("sam")))
  proposal.decide(Choices { fund: [1] }, signed("pat"))
  letter = write(proposal, "Spring") else panic("it has been decided")
  letter.groups[0].differences
}

test "the letter gives the number and the reason of each trial that was set aside" {
  planned = Plan { ..samples.plan_with_trials(6), requested_hours: 1_920 }
  var proposal = Proposal("spring", "ann", draft([planned]))
  proposal.submit(signed("ann"))
  verdicts: List<SetAside> = [
    SetAside { trials: [4, 2], reason: "Repeats." },
    SetAside { trials: [6], reason: "Old code." },
  ]
  for verdict in verdicts {
    proposal.change_group(1, group => group.review(:set_aside(verdict), spring, signed("sam")))
  }

  explanation = `Support staff set aside trials 2, 4 ("Repeats."); trial 6 ("Old code.").`
  expect funded_lines(proposal) == [Line { cause: "trials_set_aside", hours: 0, explanation }]
}

test "the letter sets the latest revision against the submitted runs, figure by figure" {
  runs: plan.Runs = [run(100, 16), run(100, 16), run(200, 64, count: 1_000), run(100, 32)]
  var proposal = Proposal("spring", "ann", draft([Plan { ..plan_for("Mixed", 1_024_256), runs }]))
  proposal.submit(signed("ann"))
  latest = revision.Revision {
    runs: [kept(2, 100, 16), kept(3, 100, 32, count: 2), kept(4, 100, 32)],
    reason: "Smaller ones will do.",
  }

  for wanted in [revision_to([kept(1, 100, 64)]), latest] {
    proposal.change_group(1, group => group.revise(wanted, signed("ann")))
  }

  explanation =
    `You revised the runs (run 1 "size 100" was dropped; run 3 "size 200" went from size `
      + "200 to 100 and from 64 processors to 32 and from a count of 1,000 to 2), which puts them at "
      + "368 processor hours. You wrote: Smaller ones will do."
  expect funded_lines(proposal) == [Line { cause: "revised", hours: 368 - 1_024_256, explanation }]
}

// When the run is revised, the third trial still supports its submitted size of 200.
test "the submitted runs are estimated from the trials that count at the approval" {
  var proposal = Proposal("spring", "ann", draft([Plan { ..dft_plan(), runs: [run(200, 64)] }]))
  proposal.submit(signed("ann"))
  proposal.change_group(1, group => group.revise(revision_to([kept(1, 100, 64)]), signed("ann")))
  expect funded_lines(proposal).map(it => "{it.cause} {it.hours}")
    == ["benchmarks -1976", "revised -896"]

  verdict = SetAside { trials: [3], reason: "Old code." }
  proposal.change_group(1, group => group.review(:set_aside(verdict), spring, signed("sam")))
  expect funded_lines(proposal).map(it => "{it.cause} {it.hours}")
    == ["trials_set_aside 0", "revised -2872"]
}

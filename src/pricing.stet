// Works out the hours for a plan that staff accept or a setup that they offer, or refuses it.
import error
import ./approval { Approval, Setup, is_leaner }
import ./estimate { Estimate }
import ./estimate_spec
import ./plan { Plan, Run, Trial }
import ./reach
import ./round { Machine }
import ./units { Hours, Note, Processors }

pub data Offer { processors: List<Processors>, reason: Note }  // one count for each planned run

pub fn price_plan(trials: [Trial], runs: [Run], machine: Machine) -> Hours {
  claim succeeds
    == (estimate_spec.can_estimate(trials, runs)
      and estimate_spec.fits_machine(trials, runs, machine))
  claim if succeeds { is_priced(result, trials, runs) }

  found = estimate_for(trials, runs)
  check_fits(runs, found, machine)
  found.hours
}

pub fn price_offer(planned: Plan, offer: Offer, machine: Machine) -> Approval {
  claim succeeds == is_fair(offer, planned, machine)
  claim if succeeds {
    is_offered(result, offer)
      and result.leaner is some(setup)
      and is_leaner(setup.runs, planned.runs)
      and estimate_spec.fits_machine(planned.trials, setup.runs, machine)
  }

  claim if succeeds {
    is_priced(result.estimated_hours, planned.trials, planned.runs)
      and result.leaner is some(setup)
      and is_priced(setup.hours, planned.trials, setup.runs)
  }

  error.check(
    offer.processors.size == planned.runs.size,
    "give a processor count for each run",
    code: "wrong_run_count",
  )
  runs = List.filled_by(planned.runs.size, at => Run {
    ..planned.runs[at],
    processors: offer.processors[at],
  })

  not_leaner = error.conflict("that isn't leaner than the plan", code: "not_leaner")
  if runs == planned.runs { fail not_leaner }
  for at, run in runs {
    if run.processors > planned.runs[at].processors { fail not_leaner }
  }

  prove is_leaner(runs, planned.runs)
  prove is_fair(offer, planned, machine)
    == (estimate_spec.can_estimate(planned.trials, planned.runs)
      and estimate_spec.can_estimate(planned.trials, runs)
      and estimate_spec.needed_hours(planned.trials, runs)
        <= estimate_spec.needed_hours(planned.trials, planned.runs)
      and estimate_spec.fits_machine(planned.trials, runs, machine))

  // Fewer processors can cost more hours, where a run was timed on just that many.
  estimated_hours = estimate_for(planned.trials, planned.runs).hours
  offered = estimate_for(planned.trials, runs)
  if offered.hours > estimated_hours { fail not_leaner }
  check_fits(runs, offered, machine)
  Approval { estimated_hours, leaner: Setup { runs, hours: offered.hours, reason: offer.reason } }
}

fn estimate_for(trials: [Trial], runs: [Run]) -> Estimate {
  claim succeeds == estimate_spec.can_estimate(trials, runs)
  claim if succeeds { is_priced(result.hours, trials, runs) }
  claim if succeeds {
    every machine: Machine {
      has_room(machine, runs, result) == estimate_spec.fits_machine(trials, runs, machine)
    }
  }

  :estimated(found) = estimate.assess(trials, runs)
    else fail error.conflict("that's too far from the trials to estimate", code: "out_of_reach")
  found
}

fn check_fits(runs: [Run], found: Estimate, machine: Machine) {
  claim succeeds == has_room(machine, runs, found)

  for at, run in runs {
    memory = found.runs[at].memory_mb_per_processor
    if run.processors > machine.processors or memory > machine.memory_mb_per_processor {
      fail does_not_fit(at + 1, run.processors, memory, machine)
    }
  }
}

fn does_not_fit(number: Int, processors: Int, memory: Int, machine: Machine) -> error.Error {
  needs: error.Sentence = "run {number} needs {processors} processors with {memory} MB each"
  has: error.Sentence = "{machine.processors} with {machine.memory_mb_per_processor} MB each"
  error.conflict("{needs}, and the machine has {has}", code: "does_not_fit")
}

pub spec fn is_offered(approval: Approval, offer: Offer) -> Bool {
  approval.leaner is some(setup)
    and setup.reason == offer.reason
    and has_processors(setup.runs, offer.processors)
}

spec fn has_processors(runs: [Run], processors: [Processors]) -> Bool {
  runs.size == processors.size and every at, run in runs { run.processors == processors[at] }
}

// It only lowers processors, the trials give an estimate for both it and the plan, it costs no more
// hours, and it fits the machine. The plan needn't.
pub spec fn is_fair(offer: Offer, planned: Plan, machine: Machine) -> Bool {
  opaque

  if offer.processors.size != planned.runs.size { return false }
  runs = List.filled_by(planned.runs.size, at => Run {
    ..planned.runs[at],
    processors: offer.processors[at],
  })

  is_leaner(runs, planned.runs)
    and estimate_spec.can_estimate(planned.trials, planned.runs)
    and estimate_spec.can_estimate(planned.trials, runs)
    and estimate_spec.needed_hours(planned.trials, runs)
      <= estimate_spec.needed_hours(planned.trials, planned.runs)
    and estimate_spec.fits_machine(planned.trials, runs, machine)
}

// What Group's claims ask of any hours that are newly approved.
spec fn is_priced(hours: Int, trials: [Trial], runs: [Run]) -> Bool {
  reach.supports(trials, runs)
    and hours == estimate_spec.needed_hours(trials, runs)
    and hours >= estimate_spec.measured_hours(trials, runs)
}

// The machine has each run's processors, and the memory that this estimate gives it.
spec fn has_room(machine: Machine, runs: [Run], found: Estimate) -> Bool {
  opaque

  every at, run in runs {
    run.processors <= machine.processors
      and found.runs.get(at) is some(needs)
      and needs.memory_mb_per_processor <= machine.memory_mb_per_processor
  }
}

// What an estimate suggests that staff should look at. It's only advice: the verdict is theirs.
import json { Json }
import ./estimate { Estimate, RunEstimate, estimate_hours, estimate_memory }
import ./estimate_spec
import ./plan { Run, Trial }
import ./reach
import ./round { Machine }
import ./units { Processors }

const tolerable_waste = 0.3
const tolerable_miss = 0.2

// A share that's read from a curve can be off by a few millionths, if its trials are scattered.
const fit_error = 0.000_01

fn is_over(share: F64, limit: F64) -> Bool { share > limit + fit_error }

pub type FitWarning =
  | poor_time_fit
  | poor_memory_fit
  | faster_when_larger
  | try_fewer_processors
  | slower_on_more_processors

pub type RunWarning = wasteful | more_processors_than_machine | more_memory_than_machine
pub FitWarning is Json
pub RunWarning is Json

pub fn fit_warnings(trials: [Trial], estimate: Estimate) -> List<FitWarning> {
  FitWarning.all.filter(warning => match warning {
    :poor_time_fit => is_over(estimate.time.worst_miss, tolerable_miss)
    :poor_memory_fit => is_over(estimate.memory.worst_miss, tolerable_miss)
    :faster_when_larger => estimate.time.curve.exponent < -0.001  // and not just by rounding
    :try_fewer_processors => hides_waste(estimate)
    :slower_on_more_processors => slows_down(trials)
  })
}

// A run's waste is measured from the baseline, so it leaves out what's already lost there.
fn hides_waste(estimate: Estimate) -> Bool {
  if estimate.baseline < 2 { return false }
  saving = estimate.time.curve.waste(estimate.baseline / 2, estimate.baseline)
  is_over(saving, tolerable_waste)
}

// The curve can't rise as processors are added, so this goes by the trials themselves.
fn slows_down(trials: [Trial]) -> Bool {
  trials.any(few => trials.any(many => {
    many.size == few.size and many.processors > few.processors and many.seconds > few.seconds
  }))
}

pub fn run_warnings(run: Run, estimate: RunEstimate, machine: Machine) -> List<RunWarning> {
  RunWarning.all.filter(warning => match warning {
    :wasteful => is_over(estimate.waste, tolerable_waste)
    :more_processors_than_machine => run.processors > machine.processors
    :more_memory_than_machine => estimate.memory_mb_per_processor > machine.memory_mb_per_processor
  })
}

// Halves the processors until the run is efficient and fits the machine. It stops at the fewest
// among the run's near trials, or before each would need more memory than it has. Returns none if
// it can't or needn't go down at all, or if it stops at more than the machine has, or at a count
// that costs more hours than the run.
pub fn leaner_processors(
  run: Run,
  trials: [Trial],
  estimate: Estimate,
  machine: Machine,
) -> Processors? {
  claim if result is some(fewer) {
    fewer < run.processors
      and trials.any(trial => 4 * trial.size >= run.size and trial.processors <= fewer)
  }

  claim if result is some(fewer) and reach.supports_run(trials, run) {
    reach.supports_run(trials, Run { ..run, processors: fewer })
  }

  claim if result is some(fewer) {
    fewer <= machine.processors
      and estimate.memory.curve.at(run.size, fewer).round().to_int(0, 1_000_000_000) is some(needed)
      and needed <= machine.memory_mb_per_processor
  }

  claim if result is some(fewer) {
    leaner = Run { ..run, processors: fewer }
    estimate_spec.covers_measured_memory(machine.memory_mb_per_processor, trials, leaner)
  }

  claim if result is some(fewer) {
    estimate_hours(estimate.time.curve, trials, run) is some(planned)
      and estimate_hours(estimate.time.curve, trials, Run { ..run, processors: fewer })
        is some(hours)
      and hours <= planned
  }

  fewest = reach.near_counts(trials, run).min() else panic("an estimated run has near trials")
  var processors = run.processors
  while processors > fewest {
    waste = estimate.time.curve.waste(estimate.baseline, processors)
    if not is_over(waste, tolerable_waste) and processors <= machine.processors { break }

    fewer = max(processors / 2, fewest)
    memory =
      estimate_memory(estimate.memory.curve, trials, Run { ..run, processors: fewer }) else break
    if memory > machine.memory_mb_per_processor { break }
    processors = fewer
  }

  if processors == run.processors or processors > machine.processors { return none }
  planned =
    estimate_hours(estimate.time.curve, trials, run) else panic("an estimated run has hours")
  hours = try estimate_hours(estimate.time.curve, trials, Run { ..run, processors })
  if hours <= planned { processors } else { none }
}

// What an estimate has to be, as README.md defines it. These definitions are for claims, and never
// run. They repeat estimate.stet's arithmetic on purpose, so that one slip can't change both. Both
// use curve.stet, which is only tested, and is where the proofs stop.
import ./curve { Curve, Point }
import ./plan { Run, Trial }
import ./reach
import ./round { Machine }

// The only reasons not to estimate runs are that the trials don't support them, or that they'd need
// more than any round or machine could have.
pub spec fn can_estimate(trials: [Trial], runs: [Run]) -> Bool {
  opaque

  reach.supports(trials, runs)
    and runs.all(run => has_sane_time(trials, run))
    and runs.all(run => needed_milliseconds(trials, run) is not none)
    and runs.all(run => needed_megabytes(trials, run) is not none)
    and needed_hours(trials, runs) <= 1_000_000_000_000
}

// The machine has the processors for each run, and the memory that's estimated for each of those.
pub spec fn fits_machine(trials: [Trial], runs: [Run], machine: Machine) -> Bool {
  opaque

  every run in runs {
    run.processors <= machine.processors
      and needed_megabytes(trials, run) is some(needed)
      and needed <= machine.memory_mb_per_processor
  }
}

// `estimate.assess` is proved to give these hours.
pub spec fn needed_hours(trials: [Trial], runs: [Run]) -> Int {
  runs.sum(run => needed_run_hours(trials, run))
}

pub spec fn needed_run_hours(trials: [Trial], run: Run) -> Int {
  opaque

  claim result >= 0

  rounded = needed_milliseconds(trials, run) else return 0
  work = max(rounded, 1)
  (work - min(work / 1_000_000, 1_800_000)).ceil_div(3_600_000)
}

// This is over all of the run's processors and calculations. It's none if that would be absurd.
pub spec fn needed_milliseconds(trials: [Trial], run: Run) -> Int? {
  seconds = (try time_curve(trials)).total(run.size, run.processors) * F64(run.count)
  on_curve = try (1000.0 * seconds).round().to_int(0, 4_000_000_000_000_000_000)
  max(on_curve, try measured_milliseconds(trials, run))
}

pub spec fn time_curve(trials: [Trial]) -> Curve? {
  if trials.is_empty() { return none }
  curve.fit(trials.map(it => Point { size: it.size, processors: it.processors, value: it.seconds }))
}

pub spec fn has_sane_time(trials: [Trial], run: Run) -> Bool {
  time_curve(trials) is some(time) and time.at(run.size, run.processors) <= 1_000_000_000_000.0
}

pub spec fn is_needed_memory(megabytes: Int, trials: [Trial], run: Run) -> Bool {
  needed_megabytes(trials, run) is some(needed) and megabytes == max(needed, 1)
}

pub spec fn needed_megabytes(trials: [Trial], run: Run) -> Int? {
  if trials.is_empty() { return none }
  points = trials.map(it => Point {
    size: it.size,
    processors: it.processors,
    value: F64(it.memory_mb_per_processor),
  })

  on_curve = try curve.fit(points).at(run.size, run.processors).round().to_int(0, 1_000_000_000)
  own = trials.filter(it => it.size == run.size and it.processors == run.processors)
  measured = own.map(it => Int(it.memory_mb_per_processor)).max() else return on_curve
  max(on_curve, measured)
}

// What the quickest trial of each of these very runs calls for. It doesn't go by any curve.
pub spec fn measured_hours(trials: [Trial], runs: [Run]) -> Int {
  opaque

  runs.sum(run => measured_run_hours(trials, run))
}

pub spec fn measured_run_hours(trials: [Trial], run: Run) -> Int {
  opaque

  // An absurd time counts as more hours than can be approved.
  work = measured_milliseconds(trials, run) else return 1_000_000_000_001
  (work - min(work / 1_000_000, 1_800_000)).ceil_div(3_600_000)
}

spec fn measured_milliseconds(trials: [Trial], run: Run) -> Int? {
  own = trials.filter(it => it.size == run.size and it.processors == run.processors)
  quickest = own.map(it => F64(it.seconds)).min() else return 0
  seconds = quickest * F64(run.processors) * F64(run.count)
  (1000.0 * seconds).round().to_int(0, 4_000_000_000_000_000_000)
}

// No trial of this very run used more memory than that. It doesn't go by any curve or estimate.
pub spec fn covers_measured_memory(megabytes: Int, trials: [Trial], run: Run) -> Bool {
  opaque

  every trial in trials {
    if trial.size == run.size and trial.processors == run.processors {
      trial.memory_mb_per_processor <= megabytes
    }
  }
}

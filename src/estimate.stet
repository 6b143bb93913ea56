// Estimates the hours, memory and wasted capacity of a group's planned runs from its trials.
import ./curve { Curve, Point }
import ./plan { Count, Run, Trial }
import ./reach { Gap }
import ./units { Hours, Megabytes, Processors, max_megabytes }

pub type Assessment = estimated(Estimate) | needs_trials(List<Gap>)

// `runs` is in the plan's order, and `baseline` is the fewest processors that any trial used.
pub data Estimate {
  time: Fit,
  memory: Fit,
  baseline: Processors,
  runs: List<RunEstimate>,
  hours: Hours,
}

pub data Fit { curve: Curve, worst_miss: F64 }

// `milliseconds` is the wall time of one calculation, and `hours` is for all `count` of them.
pub data RunEstimate {
  milliseconds: Milliseconds,
  hours: Hours,
  memory_mb_per_processor: Megabytes,
  waste: F64,
}

const max_milliseconds = 1_000_000_000_000_000
const milliseconds_per_hour = 3_600_000

pub type Milliseconds = Int where 1 <= it <= max_milliseconds

// The only reasons not to estimate runs are that the trials don't support them, or that they'd need
// more than any round or machine could have.
pub spec fn can_estimate(trials: [Trial], runs: [Run]) -> Bool {
  reach.supports(trials, runs)
    and runs.all(run => wall_milliseconds(trials, run) is not none)
    and runs.all(run => megabytes_each(trials, run) is not none)
    and needed_hours(trials, runs) <= 1_000_000_000_000
}

// The hours as README.md defines them. `assess` is proved to give these.
pub spec fn needed_hours(trials: [Trial], runs: [Run]) -> Int {
  runs.sum(run => run_hours(trials, run))
}

spec fn run_hours(trials: [Trial], run: Run) -> Int {
  claim result >= 0

  milliseconds = wall_milliseconds(trials, run) else return 0
  (max(milliseconds, 1) * run.processors * run.count).ceil_div(3_600_000)
}

// These two are only for claims, and are where the proofs stop: `curve.fit` is only tested.
fn wall_milliseconds(trials: [Trial], run: Run) -> Int? {
  if trials.is_empty() { return none }
  points = trials.map(it => Point { size: it.size, processors: it.processors, value: it.seconds })
  seconds = curve.fit(points).at(run.size, run.processors)
  (1000.0 * seconds).round().to_int(0, 1_000_000_000_000_000)
}

fn megabytes_each(trials: [Trial], run: Run) -> Int? {
  if trials.is_empty() { return none }
  points = trials.map(it => Point {
    size: it.size,
    processors: it.processors,
    value: F64(it.memory_mb_per_processor),
  })

  curve.fit(points).at(run.size, run.processors).round().to_int(0, 1_000_000_000)
}

pub fn assess(trials: [Trial], runs: [Run]) -> Assessment {
  claim (result is :estimated(_)) == can_estimate(trials, runs)
  claim if result is :estimated(estimate) {
    reach.supports(trials, runs)
      and estimate.runs.size == runs.size
      and estimate.hours == estimate.runs.sum(run => run.hours)
      and estimate.hours == needed_hours(trials, runs)
      and every at, run in runs { estimate.runs[at].hours == run_hours(trials, run) }
  }

  claim if result is :needs_trials(gaps) { not gaps.is_empty() }

  gaps = reach.find_gaps(trials, runs)
  if not gaps.is_empty() { return :needs_trials(gaps) }

  time = fit(trials, trial => trial.seconds)
  memory = fit(trials, trial => F64(trial.memory_mb_per_processor))
  baseline = trials.map(trial => trial.processors).min() else panic("no trials would be a gap")
  var estimates = List<RunEstimate>()
  prove every run in runs {
    wall_milliseconds(trials, run)
      == (1000.0 * time.curve.at(run.size, run.processors)).round().to_int(0, 1_000_000_000_000_000)
  }

  for at, run in runs {
    invariant estimates.sum(it => it.hours) == needed_hours(trials, runs[..at])
    invariant estimates.size == at
    invariant every i in 0..at { wall_milliseconds(trials, runs[i]) is not none }
    invariant every i in 0..at { megabytes_each(trials, runs[i]) is not none }
    invariant every i in 0..at { estimates[i].hours == run_hours(trials, runs[i]) }

    prove run_hours(trials, run) <= needed_hours(trials, runs)
    estimates.push(estimate_run(time.curve, memory.curve, baseline, run)
      else return :needs_trials([:off_scale]))
  }

  hours = Hours.of(estimates.sum(run => run.hours)) else return :needs_trials([:off_scale])
  :estimated(Estimate { time, memory, baseline, runs: estimates, hours })
}

fn fit(trials: [Trial], measured: fn(Trial) -> F64) -> Fit {
  points = trials.map(trial => Point {
    size: trial.size,
    processors: trial.processors,
    value: measured(trial),
  })

  fitted = curve.fit(points)
  Fit { curve: fitted, worst_miss: fitted.worst_miss(points) }
}

// Returns none if the run would need more than any round or machine could have.
fn estimate_run(time: Curve, memory: Curve, baseline: Processors, run: Run) -> RunEstimate? {
  milliseconds = try nearest_whole(1000.0 * time.at(run.size, run.processors), max_milliseconds)
  RunEstimate {
    milliseconds,
    hours: try processor_hours(milliseconds, run.processors, run.count),
    memory_mb_per_processor: try nearest_whole(memory.at(run.size, run.processors), max_megabytes),
    waste: time.waste(baseline, run.processors),
  }
}

// No calculation is free, so what would round to 0 counts as 1.
fn nearest_whole(value: F64, most: Int) -> Int? {
  require most >= 1
  claim if result is some(whole) { 1 <= whole <= most }

  max(try value.round().to_int(0, most), 1)
}

// The fewest whole hours that cover the work. This starts from whole milliseconds so that a
// rounding error in the curve can't add an hour.
fn processor_hours(milliseconds: Milliseconds, processors: Processors, count: Count) -> Hours? {
  spec work = milliseconds * processors * count
  claim (result is none) == (work > 1_000_000_000_000 * 3_600_000)
  claim if result is some(hours) { (hours - 1) * 3_600_000 < work <= hours * 3_600_000 }

  Hours.of((try milliseconds.checked_mul(Int(processors) * count)).ceil_div(milliseconds_per_hour))
}

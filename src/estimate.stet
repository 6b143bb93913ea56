// Estimates the hours, memory and wasted capacity of a group's planned runs from its trials. Its
// claims hold it to the `needed_` and `measured_` figures, which estimate_spec.stet defines.
import ./curve { Curve, Point }
import ./estimate_spec {
  can_estimate, covers_measured_memory, has_sane_time, is_needed_memory, measured_hours,
  measured_run_hours, needed_hours, needed_megabytes, needed_milliseconds, needed_run_hours,
  time_curve,
}
import ./plan { Run, Trial }
import ./reach { Gap }
import ./units { Hours, Megabytes, Processors, max_megabytes }

pub type Assessment = estimated(Estimate) | needs_trials(List<Gap>)

// `runs` is in the plan's order, and `baseline` is the fewest processors that any trial used.
pub data Estimate {
  time: Fit,
  memory: Fit,
  baseline: Processors,
  runs: List<RunEstimate>,
  hours: Hours,
}

pub data Fit { curve: Curve, worst_miss: F64 }

// `seconds` is the wall time of one calculation, and `hours` is for all `count` of them.
pub data RunEstimate { seconds: F64, hours: Hours, memory_mb_per_processor: Megabytes, waste: F64 }

const max_seconds = 1_000_000_000_000.0
const milliseconds_per_hour = 3_600_000

// The milliseconds that a run takes, over all its processors and calculations. The limit is a
// little over the most hours that a round can have.
const max_milliseconds = 4_000_000_000_000_000_000
type Milliseconds = Int where 1 <= it <= max_milliseconds

pub fn assess(trials: [Trial], runs: [Run]) -> Assessment {
  require runs.size > 0
  claim (result is :estimated(_)) == can_estimate(trials, runs)
  claim if result is :estimated(estimate) {
    reach.supports(trials, runs)
      and estimate.runs.size == runs.size
      and estimate.hours == estimate.runs.sum(run => run.hours)
      and estimate.hours == needed_hours(trials, runs)
      and every at, run in runs { estimate.runs[at].hours == needed_run_hours(trials, run) }
  }

  claim if result is :estimated(estimate) {
    every at, run in runs {
      is_needed_memory(estimate.runs[at].memory_mb_per_processor, trials, run)
    }
  }

  // Whatever the curve, each run gets the hours that it was timed to need.
  claim if result is :estimated(estimate) {
    estimate.hours >= measured_hours(trials, runs)
      and every at, run in runs { estimate.runs[at].hours >= measured_run_hours(trials, run) }
  }

  claim if result is :needs_trials(gaps) { not gaps.is_empty() }

  gaps = reach.find_gaps(trials, runs)
  if not gaps.is_empty() { return :needs_trials(gaps) }

  time = fit_curve(trials, trial => trial.seconds)
  memory = fit_curve(trials, trial => F64(trial.memory_mb_per_processor))
  baseline = trials.map(trial => trial.processors).min() else panic("no trials would be a gap")
  var estimates = List<RunEstimate>()
  prove identical(time_curve(trials), some(time.curve))

  for at, run in runs {
    invariant estimates.sum(it => it.hours) == needed_hours(trials, runs[..at])
    invariant estimates.size == at
    invariant every i in 0..at { has_sane_time(trials, runs[i]) }
    invariant every i in 0..at { needed_milliseconds(trials, runs[i]) is not none }
    invariant every i in 0..at { needed_megabytes(trials, runs[i]) is not none }
    invariant every i in 0..at { estimates[i].hours == needed_run_hours(trials, runs[i]) }
    invariant every i in 0..at { estimates[i].hours >= measured_run_hours(trials, runs[i]) }
    invariant every i in 0..at {
      is_needed_memory(estimates[i].memory_mb_per_processor, trials, runs[i])
    }

    prove needed_run_hours(trials, run) <= needed_hours(trials, runs)
    estimates.push(
      estimate_run(time.curve, memory.curve, baseline, trials, run)
        else return :needs_trials([:off_scale])
    )
  }

  hours = Hours.of(estimates.sum(run => run.hours)) else return :needs_trials([:off_scale])
  :estimated(Estimate { time, memory, baseline, runs: estimates, hours })
}

fn fit_curve(trials: [Trial], measured: fn(Trial) -> F64) -> Fit {
  points = trials.map(trial => Point {
    size: trial.size,
    processors: trial.processors,
    value: measured(trial),
  })

  fitted = curve.fit(points)
  Fit { curve: fitted, worst_miss: fitted.worst_miss(points) }
}

// Returns none if the run would need more than any round or machine could have.
fn estimate_run(
  time: Curve,
  memory: Curve,
  baseline: Processors,
  trials: [Trial],
  run: Run,
) -> RunEstimate? {
  seconds = time.at(run.size, run.processors)
  if not (seconds <= max_seconds) { return none }

  RunEstimate {
    seconds: max(seconds, quickest_seconds(trials, run) else seconds),
    hours: try estimate_hours(time, trials, run),
    memory_mb_per_processor: try estimate_memory(memory, trials, run),
    waste: time.waste(baseline, run.processors),
  }
}

// The hours on the curve, or at the pace of the run's quickest own trial, whichever is greater.
// Returns none if that's more than any round could have.
pub fn estimate_hours(time: Curve, trials: [Trial], run: Run) -> Hours? {
  claim if result is some(hours) { hours >= measured_run_hours(trials, run) }
  claim if identical(time_curve(trials), some(time)) {
    match result {
      some(hours) =>
        needed_milliseconds(trials, run) is not none and hours == needed_run_hours(trials, run)
      none => needed_milliseconds(trials, run) is none
        or needed_run_hours(trials, run) > 1_000_000_000_000
    }
  }

  var work = try to_milliseconds(time.total(run.size, run.processors), run.count)
  if quickest_seconds(trials, run) is some(seconds) {
    work = max(work, try to_milliseconds(seconds * F64(run.processors), run.count))
  }

  to_whole_hours(work)
}

// The curve's memory, or the most that any of the run's own trials used, whichever is greater.
// Returns none if that's more than any machine could have.
pub fn estimate_memory(memory: Curve, trials: [Trial], run: Run) -> Megabytes? {
  claim if result is some(megabytes) { covers_measured_memory(megabytes, trials, run) }

  claim if result is some(megabytes) {
    memory.at(run.size, run.processors).round().to_int(0, 1_000_000_000) is some(needed)
      and needed <= megabytes
  }

  on_curve = try nearest_whole(memory.at(run.size, run.processors), max_megabytes)
  measured = own_trials(trials, run).map(trial => Int(trial.memory_mb_per_processor))
  max(on_curve, measured.max() else return on_curve)
}

// A curve can pass under these, but the run is known to need what they did.
fn own_trials(trials: [Trial], run: Run) -> List<Trial> {
  trials.filter(trial => trial.size == run.size and trial.processors == run.processors)
}

fn quickest_seconds(trials: [Trial], run: Run) -> F64? {
  own_trials(trials, run).map(trial => F64(trial.seconds)).min()
}

// Only the whole run is rounded, or its processors and its count would multiply the error.
fn to_milliseconds(processor_seconds_each: F64, count: Int) -> Milliseconds? {
  try nearest_whole(1000.0 * (processor_seconds_each * F64(count)), max_milliseconds)
}

// The fewest whole hours that cover the work. The curve isn't exact, and its error mustn't add an
// hour, so this lets off a millionth of the work, up to half an hour.
fn to_whole_hours(work: Milliseconds) -> Hours? {
  claim (result is none) == (work > 1_000_000_000_000 * 3_600_000 + 1_800_000)
  claim if result is some(hours) {
    uncovered = work - hours * 3_600_000
    -3_600_000 < uncovered <= 1_800_000 and 1_000_000 * uncovered <= work
  }

  let_off = min(work / 1_000_000, milliseconds_per_hour / 2)
  Hours.of((work - let_off).ceil_div(milliseconds_per_hour))
}

// No calculation is free, so what would round to 0 counts as 1.
fn nearest_whole(value: F64, most: Int) -> Int? {
  require most >= 1
  claim if result is some(whole) { 1 <= whole <= most }

  max(try value.round().to_int(0, most), 1)
}

// Decides whether a group's trials are close enough to its planned runs to estimate them.
import ./plan { Run, Trial }

// A reason to go back for another trial. `run` is a position in the plan.
pub type Gap =
  | size(run: Size, reach: Span)
  | no_scaling_pair(run: Size)
  | processors(run: Size, reach: Span)
  | off_scale

pub data Span { least: Int, most: Int }

fn Span.has(self, value: Int) -> Bool { @least <= value <= @most }

// The rule as README.md words it. `find_gaps` is proved to follow it.
pub spec fn supports(trials: [Trial], runs: [Run]) -> Bool {
  every run in runs { supports_run(trials, run) }
}

pub spec fn supports_run(trials: [Trial], run: Run) -> Bool {
  opaque

  near = trials.filter(trial => 4 * trial.size >= run.size)
  is_in_reach(trials.map(trial => Int(trial.size)), run.size)
    and shows_scaling(near)
    and is_in_reach(near.map(trial => Int(trial.processors)), run.processors)
}

spec fn shows_scaling(trials: [Trial]) -> Bool {
  any few in trials {
    any many in trials {
      few.size == many.size and many.processors >= 2 * few.processors
    }
  }
}

spec fn is_in_reach(measured: [Int], value: Int) -> Bool {
  least = measured.min() else return false
  most = measured.max() else return false
  value <= 2 * most
    and value * least <= most * most
    and least <= 2 * value
    and least * least <= value * most
}

pub fn find_gaps(trials: [Trial], runs: [Run]) -> List<Gap> {
  claim result.is_empty() == supports(trials, runs)

  if trials.is_empty() {
    return List.filled_by(runs.size, at => Gap.no_scaling_pair(at))
  }

  var gaps = List<Gap>()
  sizes = reach_of(trials.map(trial => Int(trial.size)))
  paired = paired_trials(trials)
  for at, run in runs {
    invariant gaps.is_empty() == every i in 0..at { supports_run(trials, runs[i]) }

    if not sizes.has(run.size) { gaps.push(:size(at, sizes)) }
    if not paired.any(trial => is_near(trial, run)) { gaps.push(:no_scaling_pair(at)) }

    counts = near_counts(trials, run)
    spec near = trials.filter(trial => 4 * trial.size >= run.size)
    prove paired.any(trial => is_near(trial, run)) == shows_scaling(near)
    prove counts == near.map(trial => Int(trial.processors))
    if counts.is_empty() { continue }
    processors = reach_of(counts)
    if not processors.has(run.processors) { gaps.push(:processors(at, processors)) }
  }

  gaps
}

// How a much smaller molecule scales says little about the run's.
pub fn least_near_size(run: Run) -> Int { Int(run.size).ceil_div(4) }

fn is_near(trial: Trial, run: Run) -> Bool { trial.size >= least_near_size(run) }

// The processor counts of the trials that are near the run.
pub fn near_counts(trials: [Trial], run: Run) -> List<Int> {
  trials.filter(trial => is_near(trial, run)).map(trial => Int(trial.processors))
}

// The trials whose size was also timed on at least twice the processors. Without such a pair, the
// effect of size can't be told from the effect of processors.
fn paired_trials(trials: [Trial]) -> List<Trial> {
  trials.filter(
    few => trials.any(many => few.size == many.size and many.processors >= 2 * few.processors)
  )
}

// A curve is trusted to a factor of two past each end of what was measured, but no further than the
// measurements themselves span. Otherwise noise between sizes 100 and 101 would set the cost
// of 200.
fn reach_of(measured: [Int]) -> Span {
  require measured.size > 0, measured.all(value => 1 <= value <= 1_000_000_000)
  claim every value: Int {
    (result.least <= value <= result.most) == is_in_reach(measured, value)
  }

  least = measured.min() else panic("something was measured")
  most = measured.max() else panic("something was measured")
  Span {
    least: max(least.ceil_div(2), (least * least).ceil_div(most)),
    most: min(2 * most, most * most / least),
  }
}

// The harm that the rule is there to prevent, stated without its arithmetic.
pub proof fn no_run_is_over_twice_every_trial(trials: [Trial], runs: [Run]) {
  require supports(trials, runs)
  claim every run in runs {
    any trial in trials { run.size <= 2 * trial.size }
  }

  claim every run in runs {
    any trial in trials { run.processors <= 2 * trial.processors }
  }
}

// Nor may a small molecule vouch for a large one.
pub proof fn scaling_was_timed_near_each_run(trials: [Trial], runs: [Run]) {
  require supports(trials, runs)
  claim every run in runs {
    any few in trials {
      any many in trials {
        run.size <= 4 * few.size and few.size == many.size and few.processors < many.processors
      }
    }
  }

  claim every run in runs {
    any trial in trials {
      run.size <= 4 * trial.size and run.processors <= 2 * trial.processors
    }
  }

  claim every run in runs {
    any trial in trials {
      run.size <= 4 * trial.size and trial.processors <= 2 * run.processors
    }
  }
}

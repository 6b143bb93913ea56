// Decides whether a group's trials are close enough to its planned runs to estimate them.
import ./plan { Run, Trial }

// A reason to go back for another trial. `run` is a position in the plan.
pub type Gap =
  | no_scaling_pair
  | size(run: Size, reach: Span)
  | processors(run: Size, reach: Span)
  | off_scale

pub data Span { least: Int, most: Int }

fn Span.has(self, value: Int) -> Bool { @least <= value <= @most }

// The rule as README.md words it. `find_gaps` is proved to follow it.
pub spec fn supports(trials: [Trial], runs: [Run]) -> Bool {
  shows_scaling(trials) and every run in runs {
    is_in_reach(trials.map(trial => Int(trial.size)), run.size)
      and is_in_reach(trials.map(trial => Int(trial.processors)), run.processors)
  }
}

spec fn shows_scaling(trials: [Trial]) -> Bool {
  any few in trials {
    any many in trials {
      few.size == many.size and many.processors >= 2 * few.processors
    }
  }
}

spec fn is_in_reach(measured: [Int], value: Int) -> Bool {
  least = measured.min() else return false
  most = measured.max() else return false
  value <= 2 * most
    and value * least <= most * most
    and least <= 2 * value
    and least * least <= value * most
}

pub fn find_gaps(trials: [Trial], runs: [Run]) -> List<Gap> {
  claim result.is_empty() == supports(trials, runs)

  var gaps = List<Gap>()
  if not has_scaling_pair(trials) { gaps.push(:no_scaling_pair) }
  if trials.is_empty() { return gaps }

  sizes = reach_of(trials.map(trial => Int(trial.size)))
  processors = reach_of(trials.map(trial => Int(trial.processors)))
  for at, run in runs {
    if not sizes.has(run.size) { gaps.push(:size(at, sizes)) }
    if not processors.has(run.processors) { gaps.push(:processors(at, processors)) }
  }

  gaps
}

// Unless one size is timed on two processor counts, the effect of size can't be told from the
// effect of processors.
fn has_scaling_pair(trials: [Trial]) -> Bool {
  claim result == shows_scaling(trials)

  trials.any(
    few => trials.any(many => few.size == many.size and many.processors >= 2 * few.processors)
  )
}

// A curve is trusted to a factor of two past each end of what was measured, but no further than the
// measurements themselves span. Otherwise noise between sizes 100 and 101 would set the cost
// of 200.
fn reach_of(measured: [Int]) -> Span {
  require measured.size > 0, measured.all(value => 1 <= value <= 1_000_000_000)
  claim every value: Int {
    (result.least <= value <= result.most) == is_in_reach(measured, value)
  }

  least = measured.min() else panic("something was measured")
  most = measured.max() else panic("something was measured")
  Span {
    least: max(least.ceil_div(2), (least * least).ceil_div(most)),
    most: min(2 * most, most * most / least),
  }
}

// The harm that the rule is there to prevent, stated without its arithmetic.
pub proof fn no_run_is_over_twice_every_trial(trials: [Trial], runs: [Run]) {
  require supports(trials, runs)
  claim every run in runs {
    any trial in trials { run.size <= 2 * trial.size }
  }

  claim every run in runs {
    any trial in trials { run.processors <= 2 * trial.processors }
  }
}

// Nor may a small molecule vouch for a large one.
pub proof fn scaling_was_timed_near_each_run(trials: [Trial], runs: [Run]) {
  require supports(trials, runs)
  claim every run in runs {
    any few in trials {
      any many in trials {
        run.size <= 4 * few.size and few.size == many.size and few.processors < many.processors
      }
    }
  }

  claim every run in runs {
    any trial in trials { run.size <= 4 * trial.size and run.processors <= 2 * trial.processors }
  }

  claim every run in runs {
    any trial in trials { run.size <= 4 * trial.size and trial.processors <= 2 * run.processors }
  }
}

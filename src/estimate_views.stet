// How an estimate, or the reasons that there isn't one, are shown. Runs are numbered from 1.
import json { Json }
import ./advice { FitWarning, RunWarning }
import ./estimate { Estimate, Fit }
import ./plan { Run, Trial }
import ./reach { Gap }
import ./round { Machine }

pub data EstimateView is Json {
  hours: Int,
  wasted_hours: Int,
  time_curve: CurveView,
  memory_curve: CurveView,
  warnings: List<FitWarning>,
  runs: List<RunView>,
}

pub data CurveView is Json { size_exponent: F64, serial_percent: F64, worst_miss_percent: F64 }

pub data RunView is Json {
  name: Text,
  processors: Int,
  seconds_each: F64,
  hours: Int,
  memory_mb_per_processor: Int,
  waste_percent: F64,
  wasted_hours: Int,
  warnings: List<RunWarning>,
  suggested_processors: Int?,
}

pub fn of_estimate(
  estimate: Estimate,
  trials: [Trial],
  runs: [Run],
  machine: Machine,
) -> EstimateView {
  require estimate.runs.size == runs.size

  shown = List.filled_by(runs.size, at => {
    (run, needs) = (runs[at], estimate.runs[at])
    RunView {
      name: run.name,
      processors: run.processors,
      seconds_each: rounded(needs.seconds, if needs.seconds < 1.0 { 6 } else { 3 }),
      hours: needs.hours,
      memory_mb_per_processor: needs.memory_mb_per_processor,
      waste_percent: rounded(100.0 * needs.waste, 1),
      wasted_hours: (needs.waste * F64(needs.hours)).round().to_int()
        else panic("waste is under 1"),
      warnings: advice.run_warnings(run, needs, machine),
      suggested_processors: advice.leaner_processors(run, trials, estimate, machine),
    }
  })

  EstimateView {
    hours: estimate.hours,
    wasted_hours: shown.sum(run => run.wasted_hours),
    time_curve: of_fit(estimate.time),
    memory_curve: of_fit(estimate.memory),
    warnings: advice.fit_warnings(trials, estimate),
    runs: shown,
  }
}

fn of_fit(fit: Fit) -> CurveView {
  CurveView {
    size_exponent: rounded(fit.curve.exponent, 2),
    serial_percent: rounded(100.0 * fit.curve.serial_share, 4),
    worst_miss_percent: rounded(100.0 * fit.worst_miss, 1),
  }
}

// Adding 0 turns -0 into 0.
fn rounded(value: F64, places: Int) -> F64 {
  scale = F64(10.pow(places))
  (value * scale).round() / scale + 0.0
}

// Tells the applicant which trial to run next.
pub fn describe_gap(gap: Gap, runs: [Run]) -> Text {
  match gap {
    :size(at, span) => "Run {at + 1} has size {runs[at].size}, but the trials only support sizes "
      + "{span.least} to {span.most}. Time a size that's nearer to it."
    :no_scaling_pair(at) =>
      "Run {at + 1} needs its scaling timed at size {reach.least_near_size(runs[at])} or more. "
        + "Time one such size on two processor counts, one at least twice the other."
    :processors(at, span) =>
      "Run {at + 1} uses {runs[at].processors} processors, but the trials of size "
        + "{reach.least_near_size(runs[at])} or more only support {span.least} to {span.most}. "
        + "Time such a size on a count that's nearer to it."
    :off_scale =>
      "These trials predict more time or memory than any machine has. Check them and the runs."
  }
}

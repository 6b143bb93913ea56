// Fits a scaling curve to measurements:
//
//     value = scale * size^exponent * (serial_share + (1 - serial_share) / processors)
//
// That's a power law in the molecule's size, times Amdahl's law. It suits wall time, where the
// serial share is the work that processors can't divide, and memory per processor, where it's the
// data that each of them holds a copy of.

pub data Point { size: Int, processors: Int, value: F64 }

pub data Curve {
  reference_size: Int,
  log_scale: F64,  // the logarithm of the value at the reference size, on one processor
  exponent: F64,
  serial_share: F64,
}

pub fn Curve.at(self, size: Int, processors: Int) -> F64 {
  @on_one_processor(size) * share_each(@serial_share, processors)
}

// The value for all the processors together. It never falls as they're added, even by rounding,
// which `at(size, processors) * processors` could.
pub fn Curve.total(self, size: Int, processors: Int) -> F64 {
  @on_one_processor(size) * total_work(@serial_share, processors)
}

fn Curve.on_one_processor(self, size: Int) -> F64 {
  (@log_scale + @exponent * log_ratio(size, @reference_size)).exp()
}

// The share of the processor time that's lost by running on `processors` instead of `baseline`.
pub fn Curve.waste(self, baseline: Int, processors: Int) -> F64 {
  if processors <= baseline { return 0.0 }
  1.0 - total_work(@serial_share, baseline) / total_work(@serial_share, processors)
}

// How far the curve is from the point that it misses most, as a share of that point's value.
pub fn Curve.worst_miss(self, points: [Point]) -> F64 {
  var worst = 0.0
  for point in points {
    worst = max(worst, (@at(point.size, point.processors) / point.value - 1.0).abs())
  }

  worst
}

// Finds the curve with the least squared error in the logarithms, so that a short trial counts as
// much as a long one. If the points all have one size, the exponent is 0.
//
// For a given serial share that's a straight line, so only the share has to be searched for. The
// search is over its log-odds, since a share of one in a million matters on a large machine.
pub fn fit(points: [Point]) -> Curve {
  require points.size > 0

  var best = F64(-widest_odds), least_error = F64.infinity()
  for odds in -widest_odds..=widest_odds {
    error = fit_with(points, F64(odds)).error
    if error < least_error {
      best = F64(odds)
      least_error = error
    }
  }

  var low = best - 1.0, high = best + 1.0
  for _ in 0..refinements {
    (left, right) = (low + (high - low) * 0.45, low + (high - low) * 0.55)
    if fit_with(points, left).error <= fit_with(points, right).error {
      high = right
    } else {
      low = left
    }
  }

  fit_with(points, (low + high) / 2.0).curve
}

const widest_odds = 40  // Past this, a share can't be told from 0 or 1.
const refinements = 40  // Each keeps 55% of the interval, which leaves under a billionth of it.

data Attempt { curve: Curve, error: F64 }

fn fit_with(points: [Point], serial_log_odds: F64) -> Attempt {
  require points.size > 0

  serial_share = 1.0 / (1.0 + (-serial_log_odds).exp())

  // Sizes are relative to the first, so that equal ones give exactly 0 and no made-up slope.
  reference_size = points[0].size
  xs = points.map(point => log_ratio(point.size, reference_size))
  ys = points.map(point => (point.value / share_each(serial_share, point.processors)).ln())
  (mean_x, mean_y) = (xs.sum() / F64(xs.size), ys.sum() / F64(ys.size))

  var spread = 0.0, trend = 0.0
  for i, x in xs {
    spread += (x - mean_x).powi(2)
    trend += (x - mean_x) * (ys[i] - mean_y)
  }

  exponent = if spread > 0.0 { trend / spread } else { 0.0 }
  log_scale = mean_y - exponent * mean_x
  var error = 0.0
  for i, x in xs { error += (ys[i] - log_scale - exponent * x).powi(2) }
  Attempt { curve: Curve { reference_size, log_scale, exponent, serial_share }, error }
}

fn log_ratio(size: Int, reference: Int) -> F64 { (F64(size) / F64(reference)).ln() }

// What all the processors do together, where a single one would do 1.
fn total_work(serial_share: F64, processors: Int) -> F64 {
  serial_share * F64(processors) + (1.0 - serial_share)
}

fn share_each(serial_share: F64, processors: Int) -> F64 {
  total_work(serial_share, processors) / F64(processors)
}

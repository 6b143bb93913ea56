// The law that the curve is meant to find, written out apart from the code.
fn law(exponent: F64, serial: F64, size: Int, processors: Int) -> F64 {
  0.01 * F64(size).pow(exponent) * (serial + (1.0 - serial) / F64(processors))
}

fn is_near(value: F64, wanted: F64) -> Bool { (value / wanted - 1.0).abs() < 0.000001 }
fn point(size: Int, processors: Int, value: F64) -> Point { Point { size, processors, value } }

type Tenths = Int where 0 <= it <= 70  // up to coupled cluster's seventh power
type Millionths = Int where 0 <= it <= 1_000_000

test "exact timings give back the law that made them" (tenths: Tenths, millionths: Millionths) {
  (exponent, serial) = (F64(tenths) / 10.0, F64(millionths) / 1_000_000.0)
  points = [(100, 16), (100, 64), (200, 64), (400, 256)].map(((size, processors)) => {
    point(size, processors, law(exponent, serial, size, processors))
  })

  curve = fit(points)
  expect is_near(curve.at(800, 512), law(exponent, serial, 800, 512))
  expect is_near(curve.at(50, 8), law(exponent, serial, 50, 8))
  expect curve.worst_miss(points) < 0.000001
}

test "repeated trials are averaged, and one size gives no slope" {
  points = [point(7, 1, 50.0), point(7, 1, 200.0), point(7, 2, 60.0)]
  curve = fit(points)
  expect curve.exponent == 0.0
  expect is_near(curve.at(7, 1), 100.0) and is_near(curve.at(7, 2), 60.0)
  expect is_near(curve.worst_miss(points), 1.0)
}

test "waste is the processor time that the baseline wouldn't have used" {
  curve = fit([point(7, 10, 100.0), point(7, 40, 50.0)])
  expect is_near(curve.waste(10, 40), 0.5)  // 2,000 processor seconds in place of 1,000
  expect curve.waste(10, 10) == 0.0 and curve.waste(10, 5) == 0.0
}

test "a job that more processors slow down is taken as all serial" {
  expect is_near(fit([point(7, 10, 100.0), point(7, 40, 150.0)]).serial_share, 1.0)
}

test "a job is never taken to scale better than perfectly" {
  curve = fit([point(7, 10, 100.0), point(7, 20, 30.0)])
  expect is_near(curve.at(7, 40), curve.at(7, 20) / 2.0)
}

type Noise = Int where -20 <= it <= 20

test "no share on a fine grid fits noisy timings better" (noise: [Noise; 5]) {
  shapes = [(100, 8), (100, 32), (150, 32), (300, 64), (300, 256)]
  points = List.filled_by(5, i => {
    (size, processors) = shapes[i]
    point(size, processors, law(3.0, 0.02, size, processors) * F64(100 + noise[i]) / 100.0)
  })

  curve = fit(points)
  error = points.map(it => (curve.at(it.size, it.processors) / it.value).ln().powi(2)).sum()
  for step in -150..=150 {
    expect error <= fit_with(points, F64(step) / 10.0).error + 1e-12
  }
}

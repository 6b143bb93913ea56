import ./plan { Count, Trials }
import ./samples { dft_trials, run, trial }

test "hours, memory and waste match a plan worked out by hand" {
  :estimated(estimate) = assess(dft_trials(), [run(400, 128, count: 10), run(100, 16)])
    else panic("the runs are in reach")

  // 64 times 1.5 hours on 128 processors, ten times over.
  large = estimate.runs[0]
  expect (1000.0 * large.seconds).round() == 96.0 * 3_600_000.0 and large.hours == 122_880
  expect large.memory_mb_per_processor == 2_400
  expect (large.waste - (1.0 - 80.0 / 192.0)).abs() < 0.000001

  expect estimate.runs[1].hours == 80 and estimate.runs[1].waste == 0.0
  expect estimate.hours == 122_960
}

test "a run's hours are rounded up once, and not for each calculation" {
  trials = [trial(5, 1, 2.0), trial(5, 2, 1.0)]
  for (count, hours) in [(1, 1), (1800, 1), (1801, 2)] {
    expect assess(trials, [run(5, 2, count)]) is :estimated(estimate) and estimate.hours == hours
  }
}

test "the curve's error adds no hour, but more than a millionth does" {
  expect to_whole_hours(3_600_003) == 1 and to_whole_hours(3_600_004) == 2

  million_hours = 1_000_000 * 3_600_000
  expect to_whole_hours(million_hours + 1_800_000) == 1_000_000
  expect to_whole_hours(million_hours + 1_800_001) == 1_000_001
}

type Microseconds = Int where 1_000 <= it <= 100_000_000_000
type Half = Int where 1 <= it <= 100_000
type SpeedUpPercent = Int where 100 <= it <= 200

// Two trials that a curve can pass through leave nothing to estimate.
test "a run that was itself timed gets the hours that were measured" (
  microseconds: Microseconds,
  half: Half,
  speed_up: SpeedUpPercent,
  count: Count,
) {
  seconds = F64(microseconds) / 1_000_000.0
  trials = [trial(5, half, seconds * F64(speed_up) / 100.0), trial(5, 2 * half, seconds)]
  measured = seconds * F64(2 * half) * F64(count) / 3_600.0
  match assess(trials, [run(5, 2 * half, count)]) {
    :estimated(estimate) =>
      expect 0.999_998 * measured <= F64(estimate.hours) <= 1.000_001 * measured + 1.0
    :needs_trials(_) => expect measured > 0.999_999e12
  }
}

type Doublings = Int where 0 <= it <= 2
type Figure = Int where 1 <= it <= 100_000
data Timed { is_large: Bool, doublings: Doublings, seconds: Figure, memory: Figure }
type Timings = List<Timed> where it.size <= 8

// With so few sizes and counts, a run often has several trials of its own, and often has none.
test "a run goes by the curve, unless its own trials took longer or used more" (drawn: Timings) {
  trials = dft_trials() + drawn.map(it => {
    trial(if it.is_large { 200 } else { 100 }, 16 << it.doublings, F64(it.seconds), it.memory)
  })

  (size, processors) = (each(100, 200), each(16, 32, 64))
  :estimated(found) =
    assess(trials, [run(size, processors, count: 10)]) else panic("the run is in reach")
  (on_curve, needs) = (found.time.curve.at(size, processors), found.runs[0])
  own = trials.filter(it => it.size == size and it.processors == processors)
  if own.is_empty() or own.any(it => it.seconds <= on_curve) {
    expect needs.seconds == on_curve
  } else {
    expect needs.seconds == own.sorted_by(it => it.seconds)[0].seconds
  }

  hours = needs.seconds * F64(processors) * 10.0 / 3_600.0
  expect 0.999_998 * hours <= F64(needs.hours) < hours + 1.0

  memories = [found.memory.curve.at(size, processors).round()]
    + own.map(it => F64(it.memory_mb_per_processor))
  expect memories.max() == F64(needs.memory_mb_per_processor)
}

type Reached = Int where 512 <= it <= 8_192

test "fewer processors cost more hours only where their own trial calls for that" (
  seconds: [units.Seconds; 2],
  processors: [Reached; 2],
  count: Count,
) {
  trials = [trial(5, 1_024, seconds[0]), trial(5, 4_096, seconds[1])]
  (fewer, more) = (min(processors[0], processors[1]), max(processors[0], processors[1]))
  :estimated(planned) = assess(trials, [run(5, more, count)]) else return
  timed = trials.first_where(it => it.processors == fewer).map(it => F64(it.seconds)) else 0.0
  measured = (timed * F64(fewer) * F64(count) / 3_600.0).ceil()
  match assess(trials, [run(5, fewer, count)]) {
    :estimated(leaner) => expect F64(leaner.hours) <= max(F64(planned.hours), measured)
    :needs_trials(_) => expect measured > 1e12
  }
}

test "a run that's out of reach gets no estimate" {
  expect assess(dft_trials(), [run(100, 16), run(401, 64)])
    is :needs_trials([:size(1, _), :no_scaling_pair(1)])
}

test "a plan that no round could hold gets no estimate" {
  trials = [trial(5, 1_000, 3_600.0), trial(5, 2_000, 1_800.0)]
  most = run(5, 1_000, count: 1_000_000_000)
  expect assess(trials, [most]) is :estimated(Estimate { hours: 1_000_000_000_000, .. })
  expect assess(trials, [most, run(5, 1_000)]) is :needs_trials([:off_scale])
  expect assess(trials, [run(5, 4_000, count: 1_000_000_000), most]) is :needs_trials([:off_scale])
}

test "a run that no machine has the memory for gets no estimate" {
  trials = [trial(5, 2, 2.0, 1_000_000_000), trial(5, 4, 1.0, 500_000_000)]
  expect assess(trials, [run(5, 2)]) is :estimated(_)
  expect assess(trials, [run(5, 1)]) is :needs_trials([:off_scale])
}

test "wild timings between neighboring sizes don't break the fit" {
  trials = [
    trial(999_999_998, 1, 0.001),
    trial(999_999_998, 2, 0.001),
    trial(999_999_999, 2, 100_000_000.0),
  ]

  expect assess(trials, [run(999_999_999, 2)]) is :estimated(Estimate { hours: 55_556, .. })
  expect assess(trials, [run(1_000_000_000, 2)]) is :needs_trials([:off_scale])
}

test "any trials give numbers that can be shown, or a reason why not" (extra: Trials) {
  // The largest size is near every run, so timing its scaling supports them all.
  drawn = dft_trials() + extra
  largest = drawn.max_by(it => it.size) else panic("there are trials")
  trials = drawn + [Trial { ..largest, processors: 1 }, Trial { ..largest, processors: 2 }]
  match assess(trials, trials.map(it => run(it.size, it.processors))) {
    :needs_trials(gaps) => expect gaps == [:off_scale]
    :estimated(estimate) => {
      expect estimate.runs.all(it => it.hours >= 1 and 0.0 <= it.waste < 1.0)
      for fitted in [estimate.time, estimate.memory] {
        expect fitted.worst_miss.is_finite() and fitted.curve.exponent.is_finite()
      }
    }
  }
}

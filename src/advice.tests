import ./plan { Trial }
import ./samples { dft_trials, run, trial }
import ./units { Megabytes }

fn estimate_of(trials: [Trial], planned: Run) -> Estimate {
  :estimated(found) = estimate.assess(trials, [planned]) else panic("the run is in reach")
  found
}

fn machine(processors: Processors, memory: Megabytes) -> Machine {
  Machine { processors, memory_mb_per_processor: memory }
}

fn warnings(planned: Run, on: Machine) -> List<RunWarning> {
  run_warnings(planned, estimate_of(dft_trials(), planned).runs[0], on)
}

fn warnings_on_fit(trials: [Trial], planned: Run) -> List<FitWarning> {
  fit_warnings(trials, estimate_of(trials, planned))
}

fn suggestion(planned: Run, on: Machine) -> Processors? {
  leaner_processors(planned, dft_trials(), estimate_of(dft_trials(), planned), on)
}

// On 128, 64 and 32 processors, size 100 wastes 58%, 38% and 17%, and needs 150, 200 and 300 MB.
test "a run is flagged if it's wasteful or doesn't fit the machine" {
  expect warnings(run(100, 32), machine(32, 300)) == []
  expect warnings(run(100, 64), machine(64, 300)) == [:wasteful]
  expect warnings(run(100, 32), machine(31, 299))
    == [:more_processors_than_machine, :more_memory_than_machine]
}

test "the suggestion is the first halving that's efficient and fits the machine" {
  expect suggestion(run(100, 128), machine(4096, 300)) == 32
  expect suggestion(run(100, 128), machine(20, 4000)) == 16
  expect suggestion(run(100, 32), machine(4096, 4000)) is none
}

test "the suggestion stops before memory runs out" {
  expect suggestion(run(100, 128), machine(4096, 299)) == 64
  expect suggestion(run(100, 128), machine(4096, 199)) is none
}

test "there's no suggestion if it stops at more processors than the machine has" {
  expect suggestion(run(100, 128), machine(15, 4000)) is none
  expect suggestion(run(100, 128), machine(63, 299)) is none
}

test "trials that the curves don't describe are flagged" {
  planned = run(100, 16)
  expect warnings_on_fit(dft_trials(), planned) == []

  slower = [trial(100, 16, 100.0), trial(100, 64, 300.0)]
  expect warnings_on_fit(slower, planned)
    == [:poor_time_fit, :try_fewer_processors, :slower_on_more_processors]

  hungrier = [trial(100, 16, 100.0, 100), trial(100, 64, 50.0, 300)]
  expect warnings_on_fit(hungrier, planned) == [:poor_memory_fit]

  backwards = [trial(100, 16, 100.0), trial(100, 64, 50.0), trial(200, 64, 40.0)]
  expect warnings_on_fit(backwards, planned) == [:faster_when_larger]
}

test "only a trial of the same size, on more processors and slower, shows a slowdown" {
  expect slows_down([trial(100, 65, 7_200.001)] + dft_trials())
  for other in [trial(100, 65, 7_200.0), trial(100, 64, 7_300.0), trial(101, 65, 20_000.0)] {
    expect not slows_down(dft_trials() + [other])
  }
}

type Fewest = Int where 1 <= it <= 2_000
type Part = Int where 1 <= it <= 100_000

// The job takes `serial + divisible / processors` seconds, so its true cost is known on any count.
test "staff are warned exactly when half the fewest timed processors would save over 30%" (
  fewest: Fewest,
  serial: Part,
  divisible: Part,
) {
  trials = [fewest, 2 * fewest].map(
    processors => trial(100, processors, F64(serial) + F64(divisible) / F64(processors))
  )

  (cost, cost_on_half) = (serial * fewest + divisible, serial * (fewest / 2) + divisible)
  given = warnings_on_fit(trials, run(100, 2 * fewest))

  // A saving that's over by under 0.002 of a percentage point may be put down to the fit's error.
  if fewest >= 2 and 0 < 5_000 * (7 * cost - 10 * cost_on_half) < cost { return }
  expect given.has(:try_fewer_processors) == (fewest >= 2 and 10 * cost_on_half < 7 * cost)
}

type Timing = Int where 1 <= it <= 100_000

test "the curve doesn't pass under the widest trial's time without a warning" (
  on_few: Timing,
  on_many: Timing,
) {
  trials = [trial(100, 16, F64(on_few)), trial(100, 64, F64(on_many))]
  found = estimate_of(trials, run(100, 64))
  if found.time.curve.at(100, 64) < 0.999_999 * F64(on_many) {
    expect fit_warnings(trials, found).has(:slower_on_more_processors)
  }
}

type Pairs = Int where 0 <= it <= 99
type ScatterPercent = Int where 101 <= it <= 300

// Doubling the processors wastes just this share of the hours. Each pair of repeats leaves the best
// curve where it was, but makes it harder to find exactly.
fn wasting(
  share: F64,
  fewest: Fewest,
  seconds: Timing,
  pairs: Pairs,
  scatter: ScatterPercent,
) -> List<Trial> {
  (on_fewest, factor) = (2.0 * (1.0 - share) * F64(seconds), F64(scatter) / 100.0)
  var trials: List<Trial> = [trial(100, fewest, on_fewest), trial(100, 2 * fewest, F64(seconds))]
  for _ in 0..pairs {
    trials.extend([trial(100, fewest, on_fewest * factor), trial(100, fewest, on_fewest / factor)])
  }

  trials
}

test "whatever the trials, 30% waste is efficient and 30.01% isn't" (
  fewest: Fewest,
  seconds: Timing,
  pairs: Pairs,
  scatter: ScatterPercent,
  is_over: Bool,
) {
  trials = wasting(if is_over { 0.300_1 } else { 0.3 }, fewest, seconds, pairs, scatter)
  (planned, roomy) = (run(100, 2 * fewest), machine(4096, 4000))
  found = estimate_of(trials, planned)
  expect run_warnings(planned, found.runs[0], roomy).has(:wasteful) == is_over
  expect (leaner_processors(planned, trials, found, roomy) is not none) == is_over
}

type Half = Int where 1 <= it <= 1_000

test "whatever the trials, a saving of 30% on half the processors gets no warning and 30.01% does" (
  half: Half,
  seconds: Timing,
  pairs: Pairs,
  scatter: ScatterPercent,
  is_over: Bool,
) {
  // Doubling the processors adds twice the hours that halving them saves.
  added = if is_over { 0.600_2 } else { 0.6 }
  trials = wasting(added / (1.0 + added), 2 * half, seconds, pairs, scatter)
  expect warnings_on_fit(trials, run(100, 2 * half)).has(:try_fewer_processors) == is_over
}

// The curves can't rise, so they're level at 1.2 or 1.2001 times the lower trial.
test "whatever the trials, a miss of 20% gets no warning and 20.01% does" (
  fewest: Fewest,
  scale: Timing,
  is_over: Bool,
) {
  low = 10_000 * (1 + scale / 2)
  high = if is_over { (low * 12_001 * 12_001).ceil_div(100_000_000) } else { low / 100 * 144 }
  trials = [
    trial(100, fewest, F64(low) / 1_000.0, low),
    trial(100, 2 * fewest, F64(high) / 1_000.0, high),
  ]
  given = warnings_on_fit(trials, run(100, fewest))
  expect given.has(:poor_time_fit) == is_over and given.has(:poor_memory_fit) == is_over
}

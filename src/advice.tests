import ./plan { Trial }
import ./samples { dft_trials, run, trial }
import ./units { Megabytes }

fn estimate_of(trials: [Trial], planned: Run) -> Estimate {
  :estimated(found) = estimate.assess(trials, [planned]) else panic("the run is in reach")
  found
}

fn machine(processors: Processors, memory: Megabytes) -> Machine {
  Machine { processors, memory_mb_per_processor: memory }
}

fn warnings(planned: Run, on: Machine) -> List<RunWarning> {
  run_warnings(planned, estimate_of(dft_trials(), planned).runs[0], on)
}

fn warnings_on_fit(trials: [Trial], planned: Run) -> List<FitWarning> {
  fit_warnings(trials, estimate_of(trials, planned))
}

fn suggestion(planned: Run, on: Machine) -> Processors? {
  leaner_processors(planned, dft_trials(), estimate_of(dft_trials(), planned), on)
}

// On 128, 64 and 32 processors, size 100 wastes 58%, 38% and 17%, and needs 150, 200 and 300 MB.
test "a run is flagged if it's wasteful or doesn't fit the machine" {
  expect warnings(run(100, 32), machine(32, 300)) == []
  expect warnings(run(100, 64), machine(64, 300)) == [:wasteful]
  expect warnings(run(100, 32), machine(31, 299))
    == [:more_processors_than_machine, :more_memory_than_machine]
}

test "the suggestion is the first halving that's efficient and fits the machine" {
  expect suggestion(run(100, 128), machine(4096, 300)) == 32
  expect suggestion(run(100, 128), machine(20, 4000)) == 16
  expect suggestion(run(100, 32), machine(4096, 4000)) is none
}

test "the suggestion stops before memory runs out" {
  expect suggestion(run(100, 128), machine(4096, 299)) == 64
  expect suggestion(run(100, 128), machine(4096, 199)) is none
}

test "there's no suggestion if it stops at more processors than the machine has" {
  expect suggestion(run(100, 128), machine(15, 4000)) is none
  expect suggestion(run(100, 128), machine(63, 299)) is none
}

test "trials that the curves don't describe are flagged" {
  planned = run(100, 16)
  expect warnings_on_fit(dft_trials(), planned) == []

  slower = [trial(100, 16, 100.0), trial(100, 64, 300.0)]
  expect warnings_on_fit(slower, planned)
    == [:poor_time_fit, :try_fewer_processors, :slower_on_more_processors]

  hungrier = [trial(100, 16, 100.0, 100), trial(100, 64, 50.0, 300)]
  expect warnings_on_fit(hungrier, planned) == [:poor_memory_fit]

  backwards = [trial(100, 16, 100.0), trial(100, 64, 50.0), trial(200, 64, 40.0)]
  expect warnings_on_fit(backwards, planned) == [:faster_when_larger]
}

test "only a trial of the same size, on more processors and slower, shows a slowdown" {
  expect slows_down([trial(100, 65, 7_200.001)] + dft_trials())
  for other in [trial(100, 65, 7_200.0), trial(100, 64, 7_300.0), trial(101, 65, 20_000.0)] {
    expect not slows_down(dft_trials() + [other])
  }
}

type Fewest = Int where 1 <= it <= 2_000
type Part = Int where 1 <= it <= 100_000

// The job takes `serial + divisible / processors` seconds, so its true cost is known on any count.
test "staff are warned exactly when half the fewest timed processors would save over 30%" (
  fewest: Fewest,
  serial: Part,
  divisible: Part,
) {
  trials = [fewest, 2 * fewest].map(
    processors => trial(100, processors, F64(serial) + F64(divisible) / F64(processors))
  )

  (cost, cost_on_half) = (serial * fewest + divisible, serial * (fewest / 2) + divisible)
  given = warnings_on_fit(trials, run(100, 2 * fewest))
  expect given.has(:try_fewer_processors) == (fewest >= 2 and 10 * cost_on_half < 7 * cost)
}

type Timing = Int where 1 <= it <= 100_000

test "the curve doesn't pass under the widest trial's time without a warning" (
  on_few: Timing,
  on_many: Timing,
) {
  trials = [trial(100, 16, F64(on_few)), trial(100, 64, F64(on_many))]
  found = estimate_of(trials, run(100, 64))
  if found.time.curve.at(100, 64) < 0.999_999 * F64(on_many) {
    expect fit_warnings(trials, found).has(:slower_on_more_processors)
  }
}

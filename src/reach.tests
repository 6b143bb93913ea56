import ./samples { run, trial }

fn wide() -> List<Trial> {
  [trial(400, 16), trial(400, 64), trial(100, 16), trial(100, 64)]
}

test "a run may be twice the largest trial or half the smallest, and no further" {
  expect find_gaps(wide(), [run(800, 128), run(50, 8), run(250, 32)]) == []

  (sizes, processors) = (Span { least: 50, most: 800 }, Span { least: 8, most: 128 })
  expect find_gaps(wide(), [run(800, 128), run(801, 128)]) == [:size(1, sizes)]
  expect find_gaps(wide(), [run(800, 129)]) == [:processors(0, processors)]
  expect find_gaps(wide(), [run(49, 7)]) == [:size(0, sizes), :processors(0, processors)]
}

test "trials that are close together reach only as far as they span" {
  close = [trial(100, 16), trial(100, 32), trial(110, 32)]
  expect find_gaps(close, [run(121, 32), run(91, 32)]) == []
  expect find_gaps(close, [run(122, 32)]) == [:size(0, Span { least: 91, most: 121 })]
}

test "trials of one size support only that size" {
  same = [trial(100, 16), trial(100, 32)]
  expect find_gaps(same, [run(100, 64)]) == []
  expect find_gaps(same, [run(each(99, 101), 64)]) == [:size(0, Span { least: 100, most: 100 })]
}

test "one size has to be timed on two processor counts, a factor of two apart" {
  expect find_gaps([], [run(100, 16)]) == [:no_scaling_pair(0)]
  expect find_gaps([trial(100, 16), trial(200, 32)], [run(100, 16)]) == [:no_scaling_pair(0)]
  expect find_gaps([trial(100, 16), trial(100, 31)], [run(100, 16)]) == [:no_scaling_pair(0)]
}

test "each run has its own near trials, which may be any amount larger" {
  trials = [trial(100, 16), trial(100, 64), trial(400, 64)]
  expect find_gaps(trials, [run(400, 8), run(401, 64), run(401, 63), run(1_601, 8)]) == [
    :no_scaling_pair(1),
    :no_scaling_pair(2),
    :processors(2, Span { least: 64, most: 64 }),
    :size(3, Span { least: 50, most: 800 }),
    :no_scaling_pair(3),
  ]

  expect find_gaps([trial(10, 16), trial(1_000, 16), trial(1_000, 32)], [run(10, 64)]) == []
}

test "a run that was itself measured is always in reach" (trials: plan.Trials) {
  runs = trials.map(it => run(it.size, it.processors))
  expect find_gaps(trials, runs).all(gap => gap is :no_scaling_pair(_))
}

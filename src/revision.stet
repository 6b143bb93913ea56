// How an applicant revises a group's runs. Each revision starts again from the runs as they were
// submitted, which are numbered from 1.
import error
import json { Json }
import ./plan { Count, Run, Runs }
import ./units { MoleculeSize, Note, Processors }

// What the applicant sends. Runs that it leaves out are dropped.
pub data Revision is Json { runs: KeptRuns, reason: Note }
pub data KeptRun is Json { run: Int, size: MoleculeSize, processors: Processors, count: Count }
pub type KeptRuns = List<KeptRun> where it.size > 0, "must have a run"

// `numbers` says which submitted run each of `runs` was.
pub data Revised { runs: Runs, numbers: List<Int>, reason: Note }

// Each run is a different submitted run, of no greater size or count.
pub spec fn adds_no_work(revised: Revised, submitted: [Run]) -> Bool {
  revised.numbers.size == revised.runs.size and every at, number in revised.numbers {
    at < number <= submitted.size
      and (every earlier in 0..at { revised.numbers[earlier] < number })
      and revised.runs[at].name == submitted[number - 1].name
      and revised.runs[at].size <= submitted[number - 1].size
      and revised.runs[at].count <= submitted[number - 1].count
  }
}

// Its numbers are known and rise, and it raises no size or count.
pub spec fn Revision.suits(self, submitted: [Run]) -> Bool {
  opaque

  every at, kept in @runs {
    1 <= kept.run <= submitted.size
      and (at == 0 or @runs[at - 1].run < kept.run)
      and kept.size <= submitted[kept.run - 1].size
      and kept.count <= submitted[kept.run - 1].count
  }
}

// The figures that were sent, under the names that were submitted. `suits` rules out "unknown".
pub spec fn Revision.runs_from(self, submitted: [Run]) -> [Run] {
  @runs.map(kept => Run {
    name: submitted.get(kept.run - 1)?.name else "unknown",
    size: kept.size,
    processors: kept.processors,
    count: kept.count,
  })
}

pub fn Revision.apply_to(self, submitted: Runs) -> Revised {
  claim succeeds == @suits(submitted)
  claim if succeeds {
    adds_no_work(result, submitted)
      and result.runs == @runs_from(submitted)
      and result.numbers == @runs.map(kept => kept.run)
      and result.reason == @reason
  }

  for at, kept in @runs {
    invariant every i in 0..at { i < @runs[i].run }

    error.check(1 <= kept.run <= submitted.size, "there's no run {kept.run}", code: "no_such_run")
    error.check(
      at == 0 or @runs[at - 1].run < kept.run,
      "the run numbers have to rise",
      code: "runs_out_of_order",
    )
  }

  for kept in @runs {
    original = submitted[kept.run - 1]
    if kept.size > original.size or kept.count > original.count {
      fail error.conflict(
        "run {kept.run} can have at most size {original.size} and count {original.count}",
        code: "more_work",
      )
    }
  }

  Revised {
    runs: @runs.map(kept => Run {
      name: submitted[kept.run - 1].name,
      size: kept.size,
      processors: kept.processors,
      count: kept.count,
    }),
    numbers: @runs.map(kept => kept.run),
    reason: @reason,
  }
}

// What an applicant has measured, and what they plan to run.
import json { Json }
import ./units { Hours, Megabytes, MoleculeSize, Name, Processors, Seconds }

pub const max_trials = 200
pub const max_runs = 100

// One timed benchmark, with its wall time and its peak memory.
pub data Trial is Json {
  size: MoleculeSize,
  processors: Processors,
  seconds: Seconds,
  memory_mb_per_processor: Megabytes,
}

pub type Count = Int where 1 <= it <= 1_000_000_000

// A calculation that's planned `count` times over.
pub data Run is Json { name: Name, size: MoleculeSize, processors: Processors, count: Count = 1 }

pub type Trials = List<Trial> where it.size <= max_trials, "can have at most 200 trials"
pub type Runs = List<Run> where 1 <= it.size <= max_runs, "must have 1 to 100 runs"

// One group of calculations. They share a program and a method, so one pair of curves fits them
// all.
pub data Plan is Json { name: Name, requested_hours: Hours, trials: Trials, runs: Runs }

// Plans that several files' tests share.
import ./plan { Run, Trial }
import ./units { Megabytes, MoleculeSize, Processors, Seconds }

pub fn trial(
  size: MoleculeSize,
  processors: Processors,
  seconds: Seconds = 1.0,
  memory: Megabytes = 1,
) -> Trial {
  Trial { size, processors, seconds, memory_mb_per_processor: memory }
}

pub fn run(size: MoleculeSize, processors: Processors, count: plan.Count = 1) -> Run {
  Run { name: "size {size}", size, processors, count }
}

// At size 100 this takes 1 + 64 / processors hours, and 100 + 6,400 / processors MB. Twice the size
// takes 8 times as long, and 4 times the memory.
pub fn dft_trials() -> List<Trial> {
  [trial(100, 16, 18_000.0, 500), trial(100, 64, 7_200.0, 200), trial(200, 64, 57_600.0, 800)]
}

// Plans that several files' tests share.
import ./plan { Run, Trial }
import ./units { Megabytes, MoleculeSize, Processors, Seconds }

pub fn trial(size: MoleculeSize, processors: Processors, seconds: Seconds = 1.0, memory: Megabytes = 1) -> Trial {
  Trial { size, processors, seconds, memory_mb_per_processor: memory }
}

pub fn run(size: MoleculeSize, processors: Processors, count: plan.Count = 1) -> Run {
  Run { name: "size {size}", size, processors, count }
}

// Plans that several files' tests share.
import ./history { Signature }
import ./plan { Plan, Run, Trial }
import ./proposal { Draft }
import ./revision { KeptRun, KeptRuns, Revision }
import ./round { Machine, Round }
import ./units { Megabytes, MoleculeSize, Processors, Seconds }

pub fn trial(
  size: MoleculeSize,
  processors: Processors,
  seconds: Seconds = 1.0,
  memory: Megabytes = 1,
) -> Trial {
  Trial { size, processors, seconds, memory_mb_per_processor: memory }
}

pub fn run(size: MoleculeSize, processors: Processors, count: plan.Count = 1) -> Run {
  Run { name: "size {size}", size, processors, count }
}

pub fn kept(
  number: Int,
  size: MoleculeSize,
  processors: Processors,
  count: plan.Count = 1,
) -> KeptRun {
  KeptRun { run: number, size, processors, count }
}

pub fn revision_to(runs: KeptRuns) -> Revision { Revision { runs, reason: "We planned it badly." } }

// At size 100 this takes 1 + 64 / processors hours, and 100 + 6,400 / processors MB. Twice the size
// takes 8 times as long, and 4 times the memory.
pub fn dft_trials() -> List<Trial> {
  [trial(100, 16, 18_000.0, 500), trial(100, 64, 7_200.0, 200), trial(200, 64, 57_600.0, 800)]
}

// This needs 1,920 hours on 128 processors, 1,280 on 64 and 960 on 32.
pub fn dft_plan() -> Plan {
  Plan {
    name: "DFT",
    requested_hours: 3_000,
    trials: dft_trials(),
    runs: [run(100, 128, count: 10)],
  }
}

// Its run is ten times the size of any trial.
pub fn far_plan() -> Plan { Plan { ..dft_plan(), name: "Enzyme", runs: [run(2000, 64)] } }

pub fn plan_of(trials: plan.Trials, planned: Run) -> Plan {
  Plan { ..dft_plan(), trials, runs: [planned] }
}

// Ten calculations of size 100.
pub fn ten_on(processors: Processors, trials: plan.Trials) -> Plan {
  plan_of(trials, run(100, processors, count: 10))
}

// Repeats `dft_plan`'s trials until there are this many.
pub fn plan_with_trials(count: Size) -> Plan {
  Plan { ..dft_plan(), trials: List.filled_by(count, at => dft_trials()[at % 3]) }
}

// These take as long as `dft_trials`, but need 500 MB at any size and on any count.
pub fn usual_trials() -> List<Trial> {
  dft_trials().map(timed => Trial { ..timed, memory_mb_per_processor: 500 })
}

pub fn usual_plan(requested_hours: units.Hours, runs: plan.Runs) -> Plan {
  Plan { ..dft_plan(), requested_hours, trials: usual_trials(), runs }
}

// This needs 1,280 hours.
pub fn usual_ten(requested_hours: units.Hours) -> Plan {
  usual_plan(requested_hours, [run(100, 64, count: 10)])
}

// No curve scales this well. The nearest gives 1,509 hours on any count, but 16 is timed at 1,778.
pub fn superlinear_plan() -> Plan {
  trials: List<Trial> = [trial(100, 16, 40_000.0, 500), trial(100, 64, 7_200.0, 500)]
  Plan { ..ten_on(64, trials), requested_hours: 1_509 }
}

pub const spring = Round {
  name: "Spring",
  machine: Machine { processors: 4096, memory_mb_per_processor: 4000 },
  available_hours: 5000,
}

pub const closed = Round { ..spring, is_open: false }

pub fn signed(by: Str) -> Signature { Signature { by, at: Moment.epoch() } }

pub fn draft(groups: proposal.Plans) -> Draft {
  Draft { title: "Catalysts", science_case: "Cheaper ammonia.", groups }
}

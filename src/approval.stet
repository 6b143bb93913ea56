// The hours that a group passes technical review with, and any leaner setup that they're for.
import ./plan { Run }
import ./units { Hours, MarginPercent, Note }

// What support staff have agreed that a group needs.
pub data Approval {
  estimated_hours: Hours,
  leaner: Setup? = none,
  submitted_hours: Hours? = none,  // for a revised group, if its submitted runs could be estimated
} where leaner is none or (leaner is some(setup) and setup.hours <= estimated_hours)

// The planned runs, in the same order, on fewer processors.
pub data Setup { runs: List<Run>, hours: Hours, reason: Note }

pub fn Approval.hours(self) -> Hours { @leaner?.hours else @estimated_hours }

pub fn Approval.margin_hours(self, percent: MarginPercent) -> Hours {
  // It covers that share of the approved hours, with less than an hour to spare.
  claim 100 * (result - 1) < @hours() * percent <= 100 * result

  (Int(@hours()) * percent).ceil_div(100)
}

pub fn Approval.runs(self, planned: [Run]) -> [Run] {
  if @leaner is some(setup) { setup.runs } else { planned }
}

pub spec fn is_leaner(runs: [Run], planned: [Run]) -> Bool {
  is_same_work(runs, planned) and any at, run in runs { run.processors < planned[at].processors }
}

// Each planned calculation is there, and none is on more processors.
pub spec fn is_same_work(runs: [Run], planned: [Run]) -> Bool {
  runs.size == planned.size and every at, run in runs {
    run.name == planned[at].name
      and run.size == planned[at].size
      and run.count == planned[at].count
      and run.processors <= planned[at].processors
  }
}

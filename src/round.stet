// An allocation round: the processor hours on offer, and the machine that they're for.
import error
import json { Json }
import ./units { Hours, Megabytes, Name, Processors }

pub data Machine is Json { processors: Processors, memory_mb_per_processor: Megabytes }

pub data Round {
  name: Name,
  machine: Machine,
  available_hours: Hours,
  awarded_hours: Hours = 0,
  is_open: Bool = true,
} where awarded_hours <= available_hours

// The part of a round that the administrator sets.
pub fn Round.terms(self) -> Round { Round { ..self, awarded_hours: 0 } }

pub fn Round.remaining_hours(self) -> Hours { @available_hours - @awarded_hours }

pub fn Round.set_available(edit self, hours: Hours) {
  claim fails == (hours < @awarded_hours)
  claim if succeeds { self == Round { ..old self, available_hours: hours } }

  if hours < @awarded_hours {
    fail error.conflict("{@awarded_hours} hours have already been awarded", code: "over_budget")
  }

  @available_hours = hours
}

pub fn Round.award(edit self, hours: Int) {
  require hours >= 0
  claim fails == (old @awarded_hours + hours > @available_hours)
  claim if succeeds { @awarded_hours == old @awarded_hours + hours }

  if hours > @remaining_hours() {
    fail error.conflict(
      "that needs {hours} hours, and the round has {@remaining_hours()} left",
      code: "over_budget",
    )
  }

  @awarded_hours += hours
}

pub fn Round.check_open(self) {
  if not @is_open {
    fail error.conflict("the round takes no more proposals", code: "round_closed")
  }
}

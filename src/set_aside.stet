// Trials that support staff have set aside. They stay in their group's plan, but count for nothing.
import error
import json { Json }
import ./plan { Trial }
import ./units { Note }

pub type TrialNumbers = List<Int> where it.size > 0, "must have a trial"

// One verdict. Trials are numbered from 1, by their place in the plan.
pub data SetAside is Json { trials: TrialNumbers, reason: Note }

// Returns the verdict that set this trial aside, or none if it still counts.
pub fn verdict_on(number: Int, verdicts: [SetAside]) -> read SetAside? {
  verdicts.first_where(verdict => verdict.trials.has(number))
}

pub spec fn is_set_aside(number: Int, verdicts: [SetAside]) -> Bool {
  any verdict in verdicts { verdict.trials.has(number) }
}

// The trials that no verdict names, in their order.
pub spec fn remaining(trials: [Trial], verdicts: [SetAside]) -> [Trial] {
  opaque

  range_list(0, trials.size).filter(at => not is_set_aside(at + 1, verdicts)).map(at => trials[at])
}

pub fn counted(trials: [Trial], verdicts: [SetAside]) -> List<Trial> {
  claim identical(result[..], remaining(trials, verdicts))

  var kept = List<Trial>()
  for at, trial in trials {
    if verdict_on(at + 1, verdicts) is none { kept.push(trial) }
  }

  kept
}

// Each number names a trial that still counts, and none is repeated.
pub spec fn are_valid(numbers: [Int], trial_count: Int, earlier: [SetAside]) -> Bool {
  opaque

  every at, number in numbers {
    1 <= number <= trial_count
      and not numbers[..at].has(number)
      and not is_set_aside(number, earlier)
  }
}

pub fn check_numbers(numbers: [Int], trial_count: Size, earlier: [SetAside]) {
  claim succeeds == are_valid(numbers, trial_count, earlier)

  for at, number in numbers {
    error.check(1 <= number <= trial_count, "there's no trial {number}", code: "no_such_trial")
    error.check(
      not numbers[..at].has(number),
      "trial {number} is named twice",
      code: "repeated_trial",
    )
  }

  for number in numbers {
    if verdict_on(number, earlier) is not none {
      fail error.conflict("trial {number} is already set aside", code: "already_set_aside")
    }
  }
}

// What a trial said makes no difference once it's set aside.
pub proof fn has_no_effect(trials: [Trial], others: [Trial], verdicts: [SetAside]) {
  require others.size == trials.size
  require every at, trial in trials {
    is_set_aside(at + 1, verdicts) or identical(others[at], trial)
  }

  claim identical(remaining(trials, verdicts), remaining(others, verdicts))
}

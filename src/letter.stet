// The award letter, as data and as plain text.
import json { Json }
import time
import ./approval { Approval, is_same_work }
import ./award { Cause, Difference }
import ./group { Group }
import ./plan { Run }
import ./proposal { Proposal }
import ./revision { Revised }
import ./set_aside { SetAside }
import ./stage { Stage }
import ./units { MarginPercent }

pub data Letter is Json {
  round: Text,
  applicant: Text,
  title: Text,
  decided_at: Moment,
  requested_hours: Int,
  awarded_hours: Int,
  groups: List<Section>,
  comment: Text?,
}

pub data Section {
  name: Text,
  requested_hours: Int,
  awarded_hours: Int,
  funded_runs: List<Run>,
  differences: List<Line>,
}

pub data Line { cause: Text, hours: Int, explanation: Text }

// Returns none until the panel has decided.
pub fn write(proposal: Proposal, round_name: Str) -> Letter? {
  claim (result is none) == (proposal.decision is none)
  claim if result is some(letter) {
    letter.groups.size == proposal.groups.size
      and letter.awarded_hours == proposal.awarded_hours()
      and letter.requested_hours == proposal.requested_hours()
      and letter.requested_hours == letter.groups.sum(section => section.requested_hours)
      and letter.requested_hours
          + letter.groups.sum(section => section.differences.sum(line => line.hours))
        == letter.awarded_hours
  }

  claim if result is some(letter) {
    proposal.decision is some(decided)
      and letter.comment == decided.comment
      and every at, section in letter.groups {
        describes(section, proposal.groups[at], decided.margin_percent)
      }
  }

  // Nobody is awarded hours for part of a group, or for runs that the letter doesn't list.
  claim if result is some(letter) {
    letter.awarded_hours == letter.groups.sum(section => section.awarded_hours)
      and every at, section in letter.groups {
        section.awarded_hours == 0 or is_same_work(section.funded_runs, proposal.groups[at].runs())
      }
  }

  // Nor, whatever was revised, for more or larger calculations than they submitted.
  claim if result is some(letter) {
    every at, section in letter.groups {
      is_within(section.funded_runs, proposal.groups[at].plan.runs)
    }
  }

  // Whatever the margin, it never cuts an award, inflates one, or pays for work that isn't funded.
  claim if result is some(letter) {
    every at, section in letter.groups {
      is_near_approval(section.awarded_hours, proposal.groups[at].stage)
    }
  }

  decision = try proposal.decision
  Letter {
    round: round_name,
    applicant: proposal.applicant_name,
    title: proposal.title,
    decided_at: decision.at,
    requested_hours: proposal.requested_hours(),
    awarded_hours: proposal.awarded_hours(),
    groups: proposal.groups.map(group => section_for(group, decision.margin_percent)),
    comment: decision.comment,
  }
}

// No less than was approved, and no more than half as much again, to a whole hour.
spec fn is_near_approval(awarded: Int, stage: Stage) -> Bool {
  :funded(approval) = stage else return awarded == 0
  approval.hours() <= awarded and 2 * awarded <= 3 * approval.hours() + 1
}

spec fn is_within(funded: [Run], submitted: [Run]) -> Bool {
  opaque

  funded.size <= submitted.size and every run in funded {
    any asked in submitted {
      run.name == asked.name and run.size <= asked.size and run.count <= asked.count
    }
  }
}

spec fn describes(section: Section, group: Group, margin_percent: MarginPercent) -> Bool {
  opaque

  section.name == group.plan.name
    and section.requested_hours == group.plan.requested_hours
    and section.awarded_hours == group.awarded_hours(margin_percent)
    and are_funded_runs(section.funded_runs, group)
    and accounts_for(section.differences, group, margin_percent)
}

spec fn are_funded_runs(runs: [Run], group: Group) -> Bool {
  match group.stage {
    :funded(Approval { leaner: some(setup), .. }) => runs == setup.runs
    :funded(_) => runs == group.runs()
    else => runs.is_empty()
  }
}

// There's one line for each cause that applied, with that cause's hours, and no other line.
spec fn accounts_for(lines: [Line], group: Group, margin_percent: MarginPercent) -> Bool {
  (requested, stage) = (group.plan.requested_hours, group.stage)
  :funded(approval) = stage
    else return lines.size == 1
      and lines[0].hours == -requested
      and says_why_unfunded(lines[0], stage)

  estimated = approval.estimated_hours
  submitted = if group.revised is none {
    estimated
  } else {
    approval.submitted_hours else requested
  }

  aside_lines = if group.set_aside.is_empty() { 0 } else { 1 }
  benchmark_lines = if submitted == requested { 0 } else { 1 }
  revised_lines = if group.revised is none { 0 } else { 1 }
  setup_lines = if approval.leaner is none { 0 } else { 1 }
  margin = approval.margin_hours(margin_percent)
  margin_lines = if margin == 0 { 0 } else { 1 }
  lines.size == aside_lines + benchmark_lines + revised_lines + setup_lines + margin_lines
    and (if aside_lines == 1 {
      names_cause(lines[0], "trials_set_aside", "Support staff set aside") and lines[0].hours == 0
    })
    and (if submitted != requested {
      line = lines[aside_lines]
      names_cause(line, "benchmarks", "Your benchmarks") and line.hours == submitted - requested
    })
    and (if group.revised is some(revised) {
      line = lines[aside_lines + benchmark_lines]
      names_cause(line, "revised", "You revised the runs")
        and line.explanation.ends_with(revised.reason)
        and line.hours == estimated - submitted
    })
    and (if approval.leaner is some(setup) {
      line = lines[aside_lines + benchmark_lines + revised_lines]
      names_cause(line, "leaner_setup", "You agreed to a leaner setup")
        and line.explanation.ends_with(setup.reason)
        and line.hours == setup.hours - estimated
    })
    and if margin != 0 {
      line = lines[lines.size - 1]
      names_cause(line, "margin", "The panel added a margin") and line.hours == margin
    }
}

spec fn says_why_unfunded(line: Line, stage: Stage) -> Bool {
  match stage {
    :failed(reason) => names_cause(line, "failed_review", "It failed technical review")
      and line.explanation.ends_with(reason)
    :not_funded(_, reason) => names_cause(line, "not_funded", "The panel chose not to fund it")
      and line.explanation.ends_with(reason)
    :withdrawn => names_cause(line, "withdrawn", "You withdrew it")
    else => false
  }
}

// The text of a letter has only the explanations, so those have to name the cause too.
spec fn names_cause(line: Line, cause: Str, opening: Str) -> Bool {
  line.cause == cause and line.explanation.starts_with(opening)
}

fn section_for(group: Group, margin_percent: MarginPercent) -> Section {
  claim describes(result, group, margin_percent)
  claim is_within(result.funded_runs, group.plan.runs)
  claim is_near_approval(result.awarded_hours, group.stage)
  claim result.requested_hours == group.plan.requested_hours
    and result.awarded_hours == group.awarded_hours(margin_percent)
  claim result.requested_hours + result.differences.sum(line => line.hours) == result.awarded_hours

  Section {
    name: group.plan.name,
    requested_hours: group.plan.requested_hours,
    awarded_hours: group.awarded_hours(margin_percent),
    funded_runs: if group.stage is :funded(approval) { approval.runs(group.runs()) } else { [] },
    differences: award.differences(group, margin_percent).map(difference => {
      (cause, explanation) = explain(difference.cause, group)
      Line { cause, hours: difference.hours, explanation }
    }),
  }
}

fn explain(cause: Cause, group: Group) -> (Text, Text) {
  match cause {
    :trials_set_aside(verdicts) => {
      listed = verdicts.map(verdict => trials_and_reason(verdict)).join("; ")
      ("trials_set_aside", "Support staff set aside {listed}.")
    }
    :benchmarks(estimated) =>
      ("benchmarks", "Your benchmarks put the planned runs at {hours(estimated)}.")
    :revised(revised, estimated, is_from_request) => {
      changes = run_changes(group.plan.runs, revised).join("; ")
      basis = if is_from_request {
        " That's set against your request, since the submitted runs couldn't be estimated."
      } else {
        ""
      }

      effect = "which puts them at {hours(estimated)}.{basis}"
      ("revised", "You revised the runs ({changes}), {effect} You wrote: {revised.reason}")
    }
    :leaner_setup(setup) => {
      moves = processor_changes(group.runs(), setup.runs).join("; ")
      (
        "leaner_setup",
        "You agreed to a leaner setup ({moves}). Support staff wrote: {setup.reason}",
      )
    }
    :margin(percent) => ("margin", "The panel added a margin of {percent}% for failed jobs.")
    :failed_review(reason) =>
      ("failed_review", "It failed technical review. Support staff wrote: {reason}")
    :withdrawn => ("withdrawn", "You withdrew it.")
    :not_funded(reason) => ("not_funded", "The panel chose not to fund it, and wrote: {reason}")
  }
}

// A reason is quoted once, however many trials it covers.
fn trials_and_reason(verdict: SetAside) -> Text {
  numbers = verdict.trials.sorted().map(number => "{number}").join(", ")
  "{if verdict.trials.size == 1 { "trial" } else { "trials" }} {numbers} (\"{verdict.reason}\")"
}

// Runs may share a name, so each is given its number as submitted too.
fn run_changes(submitted: [Run], revised: Revised) -> List<Text> {
  var changes = List<Text>()
  for at, run in submitted {
    named = "run {at + 1} \"{run.name}\""
    match revised.numbers.find(at + 1) {
      none => changes.push("{named} was dropped")
      some(place) => if revised.runs[place] != run {
        changes.push("{named} went {figure_changes(run, revised.runs[place]).join(" and ")}")
      }
    }
  }

  changes
}

fn figure_changes(was: Run, now: Run) -> List<Text> {
  var changes = List<Text>()
  if now.size != was.size {
    changes.push("from size {was.size.with_commas()} to {now.size.with_commas()}")
  }

  if now.processors != was.processors {
    changes.push("from {processors(was.processors)} to {now.processors.with_commas()}")
  }

  if now.count != was.count {
    changes.push("from a count of {was.count.with_commas()} to {now.count.with_commas()}")
  }

  changes
}

fn processor_changes(planned: [Run], leaner: [Run]) -> List<Text> {
  var changes = List<Text>()
  for at, run in planned {
    now = leaner[at].processors
    if now != run.processors {
      changes.push("\"{run.name}\" on {processors(now)} instead of {run.processors.with_commas()}")
    }
  }

  changes
}

pub fn Letter.as_text(self) -> Text {
  var lines: List<Text> = [
    "{@round}, {time.date(@decided_at)}",
    "",
    "Dear {@applicant},",
    "",
    "The science panel has considered \"{@title}\".",
    "You requested {hours(@requested_hours)}, and are awarded {@awarded_hours.with_commas()}.",
  ]

  for at, section in @groups {
    lines.extend([
      "",
      "Group {at + 1}: {section.name}",
      amount(section.requested_hours.with_commas(), "Requested"),
    ])
    for line in section.differences {
      sign = if line.hours > 0 { "+" } else { "" }
      lines.push(amount("{sign}{line.hours.with_commas()}", line.explanation))
    }

    lines.push(amount(section.awarded_hours.with_commas(), "Awarded"))
    for run in section.funded_runs {
      lines.push(
        amount(
          "",
          "{run.count.with_commas()} x \"{run.name}\", size {run.size.with_commas()}, on {processors(run.processors)}",
        )
      )
    }
  }

  if @comment is some(comment) { lines.extend(["", "The panel adds: {comment}"]) }
  lines.join("\n") + "\n"
}

fn amount(figure: Str, words: Str) -> Text { "{figure.pad_start(14)}  {words}" }
fn hours(count: Int) -> Text { count.with_noun("processor hour") }
fn processors(count: Int) -> Text { count.with_noun("processor") }

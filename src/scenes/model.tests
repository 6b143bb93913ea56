// The real server, beside a plain model of what it should do.
import json
import server/scenarios { Reply, TestClient }
import ../plan { Count, Plan, Run, Trial }
import ../proposal { Choices, Declined }
import ../samples { dft_plan, kept, run }
import ../units { Hours, MarginPercent, MoleculeSize, Processors }
import ./helpers {
  Cast, accept, expect_refusal, lines_of, propose, reject, request_trials, review, revise,
  round_total, set_aside, submit, trials_body, with_server,
}

with scenarios

// A plain model of one group, written from README.md and NOTES.md. It checks what the proofs leave
// out: that each route takes the step that was asked for, and that the replies say what's stored.
data Modeled {
  size: MoleculeSize,
  requested: Hours,
  stage: Text = "",
  trials: List<(Int, Int)> = [(100, 16), (100, 64), (200, 64)],  // sizes and processors
  is_leaner: Bool = false,
  revised: (MoleculeSize, Count)? = none,
  is_third_aside: Bool = false,
  margin_hours: Int = 0,
}

type Step =
  | accept
  | request_trials
  | propose
  | reject
  | add_small
  | add_large
  | agree
  | decline
  | withdraw
  | halve
  | shrink
  | restore
  | set_aside_third

fn Modeled.plan(self) -> Plan {
  Plan { ..dft_plan(), requested_hours: @requested, runs: [run(@size, 128, count: 10)] }
}

fn Modeled.run_on(self, processors: Processors) -> Run {
  Run { ..@plan().runs[0], size: @work().0, processors, count: @work().1 }
}

fn Modeled.processors(self) -> Processors {
  if @is_leaner { 32 } else { 128 }
}

// The size and the count of its run.
fn Modeled.work(self) -> (MoleculeSize, Count) { @revised else (@size, 10) }

// The size and the count that a revising step asks for.
fn Modeled.work_for(self, step: Step) -> (MoleculeSize, Count) {
  if step is :shrink {
    (100, 2)
  } else {
    (@size, if step is :halve { 5 } else { 10 })
  }
}

fn modeled_hours(size: Int, processors: Int, count: Int) -> Int {
  count * (64 + processors) * (size / 100).pow(3)
}

fn Modeled.hours_on(self, processors: Int) -> Int {
  modeled_hours(@work().0, processors, @work().1)
}

fn Modeled.fits_on(self, processors: Int) -> Bool {
  (100 + 6_400 / processors) * (Int(@work().0) / 100).pow(2) <= 4_000
}

fn Modeled.awarded(self) -> Int {
  if @stage == "funded" { @hours_on(@processors()) + @margin_hours } else { 0 }
}

fn Modeled.add_margin(edit self, percent: Int) {
  hundredths = @hours_on(@processors()) * percent
  @margin_hours = hundredths / 100 + if hundredths % 100 == 0 { 0 } else { 1 }
}

// Every size here is 100 or more, and near trials that show scaling reach 32 to 128 processors.
fn Modeled.supports(self, size: Int) -> Bool {
  var counted = copy @trials
  if @is_third_aside { _ = counted.remove(2) }
  near = counted.filter(trial => 4 * trial.0 >= size)
  shows_scaling = near.any(few => near.any(many => many.0 == few.0 and many.1 >= 2 * few.1))
  shows_scaling and (size == 100 or counted.any(trial => trial.0 > 100 and 2 * trial.0 >= size))
}

fn Modeled.send_on(edit self) {
  @stage = if @supports(@work().0) { "in_review" } else { "needs_trials" }
  @is_leaner = false
}

fn Modeled.allows(self, step: Step, is_open: Bool) -> Bool {
  is_waiting = @stage is "needs_trials" | "setup_proposed"
  match step {
    :accept => @stage == "in_review" and @fits_on(128)
    :propose => @stage == "in_review" and @fits_on(32)
    :request_trials => @stage == "in_review"
    :reject => @stage == "in_review" or (is_waiting and not is_open)
    :add_small | :add_large => @stage == "needs_trials"
    :agree | :decline => @stage == "setup_proposed"
    :withdraw => is_waiting or @stage is "in_review" | "passed"
    :halve | :shrink | :restore =>
      (is_waiting or @stage == "in_review") and @work_for(step) != @work()
    :set_aside_third => @stage is "needs_trials" | "in_review" and not @is_third_aside
  }
}

fn Modeled.apply(edit self, step: Step) {
  match step {
    :accept | :agree => @stage = "passed"
    :request_trials => @stage = "needs_trials"
    :propose => {
      @stage = "setup_proposed"
      @is_leaner = true
    }
    :reject => @stage = "failed"
    :add_small | :add_large => {
      @trials.push(if step is :add_small { (200, 32) } else { (300, 64) })
      @send_on()
    }
    :decline => @send_on()
    :withdraw => @stage = "withdrawn"
    :halve | :shrink | :restore => {
      @revised = if step is :restore { none } else { @work_for(step) }
      @send_on()
    }
    :set_aside_third => {
      @is_third_aside = true
      @send_on()
    }
  }
}

fn Modeled.differences(self) -> List<(Text, Int)> {
  if @stage == "failed" { return [("failed_review", -Int(@requested))] }
  if @stage != "funded" { return [(@stage, -Int(@requested))] }

  var lines = List<(Text, Int)>()
  if @is_third_aside { lines.push(("trials_set_aside", 0)) }
  submitted = if @supports(@size) { modeled_hours(@size, 128, 10) } else { Int(@requested) }
  if submitted != @requested { lines.push(("benchmarks", submitted - @requested)) }
  if @revised is not none { lines.push(("revised", @hours_on(128) - submitted)) }
  if @is_leaner { lines.push(("leaner_setup", @hours_on(32) - @hours_on(128))) }
  if @margin_hours != 0 { lines.push(("margin", @margin_hours)) }
  lines
}

fn send_step(
  applicant: TestClient,
  support: TestClient,
  path: Str,
  number: Int,
  group: Modeled,
  step: Step,
) -> Reply {
  route = "{path}/groups/{number}"
  match step {
    :accept => review(support, path, number, accept)
    :request_trials => review(support, path, number, request_trials)
    :propose => review(support, path, number, propose([32]))
    :reject => review(support, path, number, reject)
    :add_small => applicant.post("{route}/trials", trials_body(200, [32]))
    :add_large => applicant.post("{route}/trials", trials_body(300))
    :agree => applicant.post("{route}/agree", "")
    :decline => applicant.post("{route}/decline", `{"reason":"Too slow."}`)
    :withdraw => applicant.post("{route}/withdraw", "")
    :halve | :shrink | :restore => {
      (size, count) = group.work_for(step)
      revise(applicant, path, [kept(1, size, 128, count)], number: number)
    }
    :set_aside_third => review(support, path, number, set_aside([3]))
  }
}

fn expect_groups(shown: Reply, model: [Modeled]) {
  for at, group in model {
    expect shown.text_at("groups.{at}.stage") == group.stage
    trials = json.decode<List<Trial>>(shown.json_at("groups.{at}.trials"))
    expect trials.map(it => (Int(it.size), Int(it.processors))) == group.trials
    expect shown.int_at("groups.{at}.set_aside.size") == if group.is_third_aside { 1 } else { 0 }
    expect shown.json_at("groups.{at}.runs") == "[{json.encode(group.run_on(128))}]"
    expect shown.json_at("groups.{at}.submitted_runs") == json.encode(group.plan().runs)
  }

  expect shown.int_at("fundable_hours")
    == model.filter(it => it.stage == "passed").sum(it => it.hours_on(it.processors()))
}

fn expect_letter(letter: Reply, model: [Modeled]) {
  expect letter.int_at("awarded_hours") == model.sum(group => group.awarded())
  for at, group in model {
    expect lines_of(letter, at) == group.differences()
    expect letter.int_at("groups.{at}.awarded_hours") == group.awarded()
    funded_run = json.encode(group.run_on(group.processors()))
    expect letter.json_at("groups.{at}.funded_runs")
      == if group.stage == "funded" { "[{funded_run}]" } else { "[]" }
  }
}

type Place = Int where 0 <= it < 3
type Action = step(Place, Step) | close
type Actions = List<Action> where it.size <= 16

test "the server agrees with a plain model, from submission to letter" (
  actions: Actions,
  funds: [Bool; 3],
  margin_percent: MarginPercent,
) {
  set_time_limit(5m)
  compare_with_model(actions, funds, margin_percent)
}

// Drawn steps seldom do this.
test "the server agrees with the model when every group is withdrawn" {
  compare_with_model(List.filled_by(3, at => Action.step(at, :withdraw)), [true; 3], 0)
}

fn compare_with_model(actions: Actions, funds: [Bool; 3], margin_percent: MarginPercent) {
  with_server(() => {
    Cast { admin, ann, sam, pat, round } = Cast(hours: 1_000_000)
    var model = [
      Modeled { size: 100, requested: 1_920 },
      Modeled { size: 200, requested: 20_000 },
      Modeled { size: 500, requested: 3_000 },
    ]

    path = submit(ann, round, model.map(group => group.plan()))
    for edit group in model { group.send_on() }

    // The steps at the end take every group that's still under review on to the panel.
    var steps: List<Action> = copy actions, is_open = true
    for at in 0..3 {
      for step in [Step.add_small, :add_large, :agree, :accept, :shrink, :accept] {
        steps.push(:step(at, step))
      }
    }

    for action in steps {
      match action {
        :close => {
          expect admin.post("/rounds/{round}/close", "").status() == 200
          is_open = false
        }
        :step(at, step) => {
          is_allowed = model[at].allows(step, is_open)
          expect send_step(ann, sam, path, at + 1, model[at], step).status()
            == if is_allowed { 200 } else { 409 }
          if is_allowed { model[at].apply(step) }
        }
      }

      expect_groups(ann.get(path), model)
    }

    var choices = Choices { comment: "Good luck.", margin_percent }
    for at in 0..3 {
      if model[at].stage != "passed" { continue }
      model[at].stage = if funds[at] { "funded" } else { "not_funded" }
      if funds[at] {
        choices.fund.push(at + 1)
        model[at].add_margin(margin_percent)
      } else {
        choices.decline.push(Declined { group: at + 1, reason: "Routine." })
      }
    }

    decided = pat.post("{path}/decision", json.encode(choices))
    if model.all(group => group.stage == "withdrawn") {
      expect_refusal(decided, 409, "wrong_status")
      return
    }

    expect decided.text_at("comment") == "Good luck."
    expect_groups(ann.get(path), model)
    expect_letter(ann.get("{path}/letter"), model)
    expect round_total(ann, round) == model.sum(group => group.awarded())
  })
}

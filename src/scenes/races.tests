// Callers who act at once, and crashes and disk faults. `simulate(only: [])` runs many times with
// no faults, and changes the order of the server's tasks.
import tasks
import server/scenarios
import ../samples { dft_plan, kept, usual_ten }
import ./helpers {
  Cast, all_accepted, appoint, fund_first, propose, review, reviewed, revise, round_total, submit,
  with_server,
}

with scenarios

test "panel members who decide at once can't overspend the round, or fund a proposal twice" {
  with_server(() => {
    Cast { admin, ann, sam, pat, round } = Cast(hours: 4_000)
    pia = appoint(admin, "pia", "panel")
    paths = List.filled_by(3, _ => reviewed(ann, sam, round))
    statuses = simulate(only: [], () => tasks.map_index(6, i => {
      (if i < 3 { pat } else { pia }).post("{paths[i % 3]}/decision", fund_first).status()
    }))

    expect statuses.sorted() == [200, 200, 409, 409, 409, 409]
    expect paths.sum(path => ann.get(path).int_at("awarded_hours")) == 3840
    expect round_total(ann, round) == 3840
  })
}

// This is short enough to be run in more orders than the one above.
test "of two awards that race for the round's last hours, only one is saved" {
  with_server(() => {
    Cast { ann, sam, pat, round, .. } = Cast(hours: 1_920)
    paths = List.filled_by(2, _ => reviewed(ann, sam, round))
    statuses = simulate(
      only: [],
      () => tasks.map(paths, path => pat.post("{path}/decision", fund_first).status()),
    )
    expect statuses.sorted() == [200, 409]
  })
}

test "of two awards that race for a round with room for one margin, only one is saved" {
  with_server(() => {
    Cast { ann, sam, pat, round, .. } = Cast(hours: 1_472 + 1_280)
    paths = List.filled_by(2, _ => all_accepted(ann, sam, round, [usual_ten(1_472)]))
    statuses = simulate(only: [], () => tasks.map(paths, path => {
      pat.post("{path}/decision", `{"fund":[1],"margin_percent":15}`).status()
    }))

    expect statuses.sorted() == [200, 409] and round_total(ann, round) == 1_472
  })
}

test "of an award and a cut or a withdrawal that race, only one is saved" {
  with_server(() => {
    Cast { admin, ann, sam, pat, round } = Cast(hours: 4_000)
    (path, is_cut) = (reviewed(ann, sam, round), each(true, false))
    statuses = simulate(only: [], () => tasks.map_index(2, i => {
      if i == 0 { return pat.post("{path}/decision", fund_first).status() }
      if is_cut {
        return admin.put("/rounds/{round}/hours", `{"available_hours":1000}`).status()
      }

      ann.post("{path}/groups/1/withdraw", "").status()
    }))

    expect statuses.sorted() == [200, 409]
    expect round_total(ann, round) == if statuses[0] == 200 { 1920 } else { 0 }
  })
}

test "of a revision and an approval that race, only one is saved" {
  with_server(() => {
    Cast { ann, sam, round, .. } = Cast()
    path = submit(ann, round, [dft_plan()])
    is_offered = each(true, false)
    if is_offered { expect review(sam, path, 1, propose([32])).status() == 200 }
    statuses = simulate(only: [], () => tasks.map_index(2, i => {
      if i == 0 { return revise(ann, path, [kept(1, 100, 64)]).status() }
      if is_offered { return ann.post("{path}/groups/1/agree", "").status() }
      sam.post("{path}/groups/1/review", `{"revision":1,"verdict":"accept"}`).status()
    }))

    expect statuses.sorted() == [200, 409]
    shown = ann.get(path)
    expect (shown.text_at("groups.0.stage"), shown.int_at("groups.0.runs.0.count"))
      == if statuses[0] == 200 { ("in_review", 1) } else { ("passed", 10) }
  })
}

// Each run has a different fault: a crash, a power loss, a full disk or a failed sync.
test "whatever fails, an acknowledged award is kept and a retry doesn't count it twice" {
  with_server(() => {
    Cast { ann, sam, pat, round, .. } = Cast()
    keyed = pat.with_header("idempotency-key", "first")
    path = reviewed(ann, sam, round)
    reply = simulate(() => keyed.post("{path}/decision", fund_first))
    if reply.end is :status(200) { expect ann.get("{path}/letter").body == reply.body }
    expect round_total(ann, round) == ann.get(path).int_at("awarded_hours")

    expect keyed.post("{path}/decision", fund_first).status() == 200
    expect round_total(ann, round) == 1920
  })
}

# Chemistry Computing Proposal Review

An HTTP service that tests chemists' requests for supercomputer time against their own benchmarks,
before technical staff and a science panel may approve them.

1. An **applicant** submits groups of calculations, each with trial timings and planned runs.
2. The service fits scaling curves, and estimates each run's hours, memory and wasted capacity. A
   group that's too far from its trials goes straight back for another.
3. **Support staff** accept each estimate, ask for more trials, propose a leaner setup or reject it.
   Until it passes, they can set a bad trial aside, and the applicant can revise the runs.
4. The **panel** funds whole groups, and may add a margin for failed jobs. The award letter explains
   every difference from the request.

## Running it

    stet build
    ADMIN_NAME=admin ADMIN_PASSWORD='a long password' tmp/main

It listens on `HOST` (127.0.0.1) and `PORT` (8080), and keeps its data in the folder `DATA` (data).
The two `ADMIN_` settings create the administrator, who opens rounds and appoints staff. Anyone may
join as an applicant, under any name that's free. Nothing checks a name, even if it's an email
address, so ask someone which account is theirs before you appoint them.

`ADMIN_PASSWORD` only sets the first password, and a new value is ignored. Any member, including the
administrator, changes theirs with `POST /password`. **A forgotten password can't be reset.**

**Serve only a trusted network.** Joining is open and there's no quota in bytes, so anyone who can
reach the service can fill its memory and disk with drafts, which only they can delete. Revisions
are unlimited too, and each stays in its group's history, so an applicant can grow a proposal that's
under review without end.

## From request to letter

```sh
api() { curl -s "127.0.0.1:8080$3" -X "$2" -H "Authorization: Bearer $1" ${4:+--json} ${4:+"$4"}; }
field() { python3 -c "import json, sys; print(json.load(sys.stdin)['$1'])"; }
token() { curl -s "127.0.0.1:8080/$1" -d "name=$2" -d 'password=a long password' | field token; }
admin=$(token login admin) ann=$(token join ann) sam=$(token join sam) pat=$(token join pat)

api $admin PUT /staff/sam '{"duty": "support"}'
api $admin PUT /staff/pat '{"duty": "panel"}'
round=$(api $admin POST /rounds '{"name": "Spring 2027", "available_hours": 100000,
  "machine": {"processors": 4096, "memory_mb_per_processor": 4000}}' | field id)

id=$(api $ann POST /rounds/$round/proposals '{
  "title": "Iron catalysts", "science_case": "Cheaper ammonia.",
  "groups": [{"name": "DFT screening", "requested_hours": 3000,
    "trials": [
      {"size": 100, "processors": 16, "seconds": 18000, "memory_mb_per_processor": 500},
      {"size": 100, "processors": 64, "seconds": 7200, "memory_mb_per_processor": 200},
      {"size": 200, "processors": 64, "seconds": 57600, "memory_mb_per_processor": 800}],
    "runs": [{"name": "Fe4 clusters", "size": 100, "processors": 128, "count": 10}]}]}' | field id)
api $ann POST /proposals/$id/submit    # 1,920 hours, 58% wasted, and 32 processors suggested

api $sam POST /proposals/$id/groups/1/review \
  '{"revision": 1, "verdict": "propose_setup", "processors": [32], "reason": "It scales badly."}'
api $ann POST /proposals/$id/groups/1/agree
api $pat POST /proposals/$id/decision '{"fund": [1]}'
api $ann GET /proposals/$id/letter.txt
```

The letter ends:

    You requested 3,000 processor hours, and are awarded 960.

    Group 1: DFT screening
             3,000  Requested
            -1,080  Your benchmarks put the planned runs at 1,920 processor hours.
              -960  You agreed to a leaner setup ("Fe4 clusters" on 32 processors instead of 128). Support staff wrote: It scales badly.
               960  Awarded
                    10 x "Fe4 clusters", size 100, on 32 processors

## Routes

| Who | Route | Body, or what it does |
|-|-|-|
| Anyone | `POST /join`, `POST /login` | `name`, `password`. Returns a bearer `token` |
| | `GET /healthz` | |
| Any member | `POST /logout` | |
| | `POST /password` | `old_password`, `new_password`. Returns a new `token`, and ends all their earlier ones |
| | `GET /rounds`, `GET /rounds/:id` | Hours available, awarded and remaining |
| Administrator | `POST /rounds` | `name`, `available_hours`, `machine` |
| | `PUT /rounds/:id/hours` | `available_hours` |
| | `POST /rounds/:id/close` | Stops new submissions |
| | `GET /staff`, `PUT` or `DELETE /staff/:name` | `duty`: `support` or `panel` |
| Applicant | `POST /rounds/:id/proposals` | `title`, `science_case`, `groups`. Saves a draft |
| | `PUT` or `DELETE /proposals/:id` | Replaces or deletes a draft |
| | `POST /proposals/:id/submit` | |
| | `GET /proposals` | Their own |
| | `POST /proposals/:id/groups/:number/trials` | `trials`, for a group that was sent back |
| | `POST …/revise` | `reason`, and `runs`: `[{run, size, processors, count}]` |
| | `POST …/agree`, `POST …/decline` | Answers a leaner setup. To decline, give a `reason` |
| | `POST …/withdraw` | Takes the group out of the request |
| Applicant, support, panel | `GET /proposals/:id` | Each group's `stage`, `revision`, `history`, `submitted_runs`, `set_aside`, and its `estimate` or `trials_needed` |
| | `GET /proposals/:id/letter`, `…/letter.txt` | The award letter |
| Support, panel | `GET /rounds/:id/proposals?status=` | `technical_review`, `awaiting_panel`, `decided`, `withdrawn`, or all |
| Support | `POST /proposals/:id/groups/:number/review` | `revision` and a `verdict`: `accept`, `request_trials`, `propose_setup`, `set_aside` or `reject`. All but `accept` need a `reason`, `propose_setup` needs `processors` for each run, and `set_aside` needs `trials` |
| Panel | `POST /proposals/:id/decision` | `fund`: group numbers, `decline`: `[{group, reason}]`, and optionally `comment` and `margin_percent` |

Groups are numbered from 1. A list returns `items` and `next`, and takes `limit` and `from`, which is
the last page's `next`. A refusal is `{"error": code, "message": …}`. A write that's repeated with the
same `idempotency-key` header is done once.

`submit`, `agree`, `withdraw`, `close` and both `DELETE` routes take no body. They allow an empty JSON
object, and refuse any other body with 400, changing nothing.

A wrong `old_password` gets 403, and repeated guesses wait or get 429. After that, a `new_password` gets
400 if it's the old one, or if joining would refuse it, as when it's short, well known or the
member's name. A refusal keeps the password and every token.

## How estimates are made

Wall time, and memory per processor, are each fitted by least squares on their logarithms to

    value = scale * size^exponent * (serial + (1 - serial) / processors)

`size` is in basis functions, atoms or any other unit that the group keeps to. A run's hours are its
wall time, times its processors and its count, rounded up. So that the fit's own error can't add an
hour, a millionth of the total is let off first, up to half an hour. Its waste is the share of those
hours that it wouldn't need on the fewest processors that any trial used.

A run's **own trials** are those with just its size and processors, less any that are set aside. Its
memory is the curve's, or the most that any of them used, whichever is greater. Its wall time is the
curve's, or that of the quickest of them, whichever is greater. That goes for every estimate, so
fewer processors may cost more hours. The percentage of waste goes by the curve alone.

A group is estimated only if its trials **support** each of its runs. A trial is **near** a run if its
size is at least a quarter of the run's.
- The run's size is at most twice the largest trial's, and at least half the smallest's. If the
  trials span less than a factor of two, that smaller factor is the limit. So trials of 100 and 400
  support 50 to 800, trials of 100 and 110 support 91 to 121, and one size supports only itself.
- The same holds for its processor count, but among its near trials alone.
- Its near trials include one size on two processor counts, one at least twice the other.

Otherwise `trials_needed` names the run, and what to time. The curves and the waste use every trial
that isn't set aside.

Estimates have two limits.
- A run with no trial of its own goes by the curve alone, which a tiny trial or a much larger molecule
  can mislead.
- Each copy of a trial counts in the curves.

An estimate's `warnings` are about the fit. They come in this order, and block nothing.

| Warning | When |
|-|-|
| `poor_time_fit`, `poor_memory_fit` | The curve misses a trial by over 20% |
| `faster_when_larger` | By the time curve, larger molecules run faster |
| `try_fewer_processors` | The fewest processors that any trial used is at least 2, and by the time curve, half as many (rounded down) would save over 30% of the hours on that count. A run's waste doesn't show this |
| `slower_on_more_processors` | A trial took longer than one of the same size on fewer processors. The curve can't show that, so **the hours may be too few** for a run with no trial of its own |

A run's own `warnings` are `wasteful`, for over 30% waste, `more_processors_than_machine` and
`more_memory_than_machine`.

A figure that's exactly at its limit gets no warning, and 30% waste counts as efficient. A thousandth
of a percentage point is allowed for the fit's own error.

## What staff can't do

They can't accept a plan or offer a setup if one of its runs needs more processors than the round's
machine has, or more memory per processor, as the estimate shows it. That gets 409 `does_not_fit`,
which names the first such run. Such a plan still reaches them with its warnings, and they may offer
a setup that fits.

An offer that costs more hours in all than its plan gets 409 `not_leaner`. That comes after
`out_of_reach`, and before `does_not_fit`.

A group can have at most 200 trials. Once it has that many, staff can't ask for another, and get 409
`too_many_trials`.

Staff can't take back an acceptance or a rejection.

## Correcting a group

**The applicant revises its runs** while it's `needs_trials`, `in_review` or `setup_proposed`, and any
offer lapses. `run` is a run's number in `submitted_runs`, whose name it keeps, and all three figures
are required. Runs that are left out are dropped, and a later revision may bring them back. Processors
may go up or down. The group's `runs` become the revised ones, numbered afresh from 1, and its
requested hours stay.

**Support staff set trials aside**, by their numbers from 1, while it's `needs_trials` or `in_review`.
That's final. Such a trial keeps its place in `trials` and counts toward the 200, but for nothing else.

Both work in a closed round too, and go in the history with their reason. The group then goes to
review or back for trials, as at submission.

| Refusal | When |
|-|-|
| 400 | The list is empty, a number is unknown or repeated, or the run numbers don't rise |
| 409 `more_work` | A size or a count is above the submitted one |
| 409 `unchanged` | Those are the group's runs already |
| 409 `already_set_aside` | One of the trials is |
| 409 `too_many_trials` | The group has 200 trials, and would need another |

## Awards

A decision may give `margin_percent`, a whole number from 0 to 50, for jobs that fail and have to be
run again. It's 0 if it's left out, and any other number gets 400. Each funded group is awarded its
approved hours plus that percentage of them, rounded up for each group, even if that's more than it
requested. Every `awarded_hours` includes the margins, so they have to fit in the round too, or the
decision gets 409 `over_budget`. `approved_hours` and `fundable_hours` leave them out.

A funded group's letter has these lines, in this order, where they apply. Both estimates come from
the trials that count when staff approve, and are fixed then.

| Line | Its hours |
|-|-|
| `trials_set_aside` | 0. It gives the trials' numbers and the reasons |
| `benchmarks` | The submitted runs' estimate, less the request. It's left out if that's 0, or if they can't be estimated. They needn't fit the machine |
| `revised` | The revised runs' estimate less the submitted runs', or else less the request. It says what changed, and quotes the latest reason |
| `leaner_setup` | The setup's estimate, less that of the runs as revised |
| `margin` | The panel's margin, with its percentage. It's left out if that's 0 hours |

## What's proved, and what's only tested

The proofs take the library's store and sign-in on trust.

### Proved of each step
Two gaps apply to all of these rules.
- **The curves are only tested.** The proofs use whatever curve the fit gives, good or bad. So a run
  with no trial of its own may need more hours or memory than it's estimated to.
- **The routes are only tested.** Each step is proved, but not that its route takes it on the right
  group, with what the caller sent and the proposal's own round.

Here a group's trials are those that aren't set aside, and its runs are as last revised.

**Estimates**
- A group can be estimated exactly when its trials support its runs, and its hours, times and memory
  aren't absurd (NOTES.md).
- A run's hours are its processor time on the curve or in its quickest own trial, whichever is
  greater, rounded up as described above. A group's hours are the sum of its runs'.
- A run's memory is the curve's or the most that its own trials used, whichever is greater.
- When a group is submitted, corrected, gets more trials or has a setup declined, it goes to the staff
  if it can be estimated, and back for trials if it can't.
- A suggested processor count is under the run's own, is supported by the trials, and fits the machine.
  It costs no more hours than the run, and none of its own trials used more memory than the machine has.

**Technical review**
- Staff can't approve runs that the trials don't support, or that don't fit the round's machine. An
  offer of a leaner setup counts as approved when it's made, and isn't judged again when it's agreed to.
- The approved hours are the estimate from that group's trials, with or without a leaner setup.
- Staff can't approve a run if one of its own trials used more memory than the machine has.
- A new approval has at least the hours that its runs' quickest own trials call for.
- A leaner setup keeps every run's name, size and count, on the processors that staff offered. No run
  gets more processors, and at least one gets fewer.
- Each verdict moves the group to the stage that it should. While a group is in review, staff can:
  - always reject it
  - accept it exactly when it can be estimated and fits the machine
  - ask for trials exactly when it has under 200, counting any that are set aside
  - offer a setup exactly when that's leaner, costs no more hours in all and fits the machine, and both
    it and the plan can be estimated

**Corrections**
- A revision gives the runs just the figures that were sent. Each is a different submitted run, with
  the same name, and no greater size or count.
- Once a trial is set aside, its figures make no difference to the group's stage or hours.
- A correction is refused exactly at the wrong stage, or as the table in "Correcting a group" says. It
  then changes nothing.

**Decisions**
- Once a proposal awaits the panel, a decision has to name each group that passed once, and no other.
  Any such decision is valid, though its hours still have to fit in the round.
- A decision funds the groups that the panel chose, and declines the others that passed, with the
  panel's reasons. It changes no group's trials, runs or approval.
- A funded group is awarded its approved hours plus the panel's margin, rounded up for that group. So
  it never gets less than was approved, or more than half as much again, rounded up. Other groups get
  nothing.
- A round refuses an award, or a cut in its hours, exactly when it would then have awarded more than
  it has available.

**Letters**

These are about the letter's data. Writing that out, as JSON or as `letter.txt`, is only tested.
- The requested hours plus the listed differences equal the awarded hours, for each group and in all.
- Each cause that applied has one line, which names it, has its hours and quotes any reason. The
  numbers and reasons of trials that were set aside are only tested, and so are the figures inside
  any line's sentence.
- For a revised group, the `benchmarks` line goes by the estimate of the runs as submitted. There's no
  such line if the trials didn't support those.
- The runs that are listed are the ones that were funded. None has a greater size or count than was
  submitted.

### Proved of the stored data, for every route
These are also checked at each change. "Their own" goes by account, so it doesn't stop a member of
staff who applies under a second name.
- Only the administrator appoints staff or sets up a round. A round is never removed or reopened,
  and nothing is submitted to a closed one.
- Only its applicant can change a draft. Only they, support staff and the panel can change a
  submitted proposal.
- A submitted proposal's round, submitted runs and requested hours never change. Its trials are only
  added to, by the applicant, and only while the group is sent back.
- Only the applicant revises a group's runs, and only while it's under review. Any offer then lapses.
- Only support staff set a trial aside, never on their own proposal, and only while the group is in
  review or sent back. It stays set aside, with its reason.
- Only the applicant withdraws a group, or agrees to a leaner setup.
- Only support staff approve or reject a group, and only the panel decides. Neither can do so for
  their own proposal.
- Only a group that has passed is funded, as part of a decision, and for exactly its approved hours
  plus that decision's margin.
- A group that has failed or is withdrawn stays so, and a decided proposal never changes.
- A round's awarded hours are the sum of its awards.

### Proved of privacy
- A proposal is only opened for its applicant or, once it's submitted, for support staff and the panel.
- Anyone else who asks for it or its letter, or tries to change it, gets the same answer whether or
  not it exists, and whatever is in it.

That's proved of the code that looks a proposal up by its id. These are only tested: that each route
uses that code, that the lists hide the same proposals, and that someone who's dismissed can't see one
by repeating an old request. Nothing covers how long a reply takes. Every member can see a round's
awarded total, and so the size of each award as it's made.

### Checked at run time
- A round's awarded hours are never over what it has available. That's checked whenever it's changed
  or read from disk.

### Only tested
- The curve fits, and so the estimated times, memory and waste. They're tested against known scaling
  laws and a grid search, and not against real chemistry programs.
- That the wall time which a run shows is no less than its quickest own trial's.
- The warnings, whether a count is suggested and which, the wording of `trials_needed`, and which
  refusal a verdict or a revision gets.
- That the estimate which a group shows goes by its revised runs and the trials that count.
- That people who may use a route are let in, and that agreeing and withdrawing take effect.
- That only someone who knows a password can change it, and that it and earlier tokens then stop working.
- That a route which takes no body refuses one.
- That a submitted proposal's title and science case can't be rewritten.
- A group's `history`, and the refusal of a verdict on an old `revision`.
- The routes from submission to letter, against a plain model.
- The rest of the letter's wording, and the JSON that's sent.
- Races between callers, crashes and disk faults, and the largest proposal that the limits allow.

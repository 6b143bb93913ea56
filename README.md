# Chemistry Computing Proposal Review

Chemists often ask for far more processors than their calculations can use well. This HTTP service
tests their requests for supercomputer time against their own benchmarks, before technical staff and
a science panel may approve them.

An administrator opens a **round**, which offers some processor hours on one machine. Each proposal
then goes through four steps.

1. An **applicant** submits groups of calculations, each with trial timings and planned runs.
2. The service fits scaling curves, and estimates each run's hours, memory and wasted capacity. A
   group that's too far from its trials goes straight back for another.
3. **Support staff** accept each estimate, ask for more trials, propose a leaner setup or reject it.
   Until it passes, they can set a bad trial aside, and the applicant can revise the runs.
4. The **panel** funds whole groups, and may add a margin for failed jobs. The award letter explains
   every difference from the request.

## Running it

    stet build
    ADMIN_NAME=admin ADMIN_PASSWORD='a long password' tmp/main

It listens on `HOST` (127.0.0.1) and `PORT` (8080), and keeps its data in the folder `DATA` (data).
The two `ADMIN_` settings create the administrator, who opens rounds and appoints staff.
`ADMIN_PASSWORD` only sets the first password, and a new value is ignored. Any member, including the
administrator, changes theirs with `POST /password`.

Anyone may join as an applicant, so **serve only a trusted network**. Read the
[known limits](#known-limits) before you rely on the service.

## From request to letter

With the server running on an empty data folder, paste this into another Bash shell. It needs curl
and Python 3. Ann applies, Sam offers her a leaner setup, and Pat funds it.

```sh
api() { curl -s "127.0.0.1:8080$3" -X "$2" -H "Authorization: Bearer $1" ${4:+--json} ${4:+"$4"}; }
field() { python3 -c "import json, sys; print(json.load(sys.stdin)['$1'])"; }
token() { curl -s "127.0.0.1:8080/$1" -d "name=$2" -d 'password=a long password' | field token; }
admin=$(token login admin) ann=$(token join ann) sam=$(token join sam) pat=$(token join pat)

api $admin PUT /staff/sam '{"duty": "support"}'
api $admin PUT /staff/pat '{"duty": "panel"}'
round=$(api $admin POST /rounds '{"name": "Spring 2027", "available_hours": 100000,
  "machine": {"processors": 4096, "memory_mb_per_processor": 4000}}' | field id)

id=$(api $ann POST /rounds/$round/proposals '{
  "title": "Iron catalysts", "science_case": "Cheaper ammonia.",
  "groups": [{"name": "DFT screening", "requested_hours": 3000,
    "trials": [
      {"size": 100, "processors": 16, "seconds": 18000, "memory_mb_per_processor": 500},
      {"size": 100, "processors": 64, "seconds": 7200, "memory_mb_per_processor": 200},
      {"size": 200, "processors": 64, "seconds": 57600, "memory_mb_per_processor": 800}],
    "runs": [{"name": "Fe4 clusters", "size": 100, "processors": 128, "count": 10}]}]}' | field id)
api $ann POST /proposals/$id/submit    # 1,920 hours, 58% wasted, and 32 processors suggested

api $sam POST /proposals/$id/groups/1/review \
  '{"revision": 1, "verdict": "propose_setup", "processors": [32], "reason": "It scales badly."}'
api $ann POST /proposals/$id/groups/1/agree
api $pat POST /proposals/$id/decision '{"fund": [1]}'
api $ann GET /proposals/$id/letter.txt
```

The letter ends:

    You requested 3,000 processor hours, and are awarded 960.

    Group 1: DFT screening
             3,000  Requested
            -1,080  Your benchmarks put the planned runs at 1,920 processor hours.
              -960  You agreed to a leaner setup ("Fe4 clusters" on 32 processors instead of 128). Support staff wrote: It scales badly.
               960  Awarded
                    10 x "Fe4 clusters", size 100, on 32 processors

## What goes in a draft

A draft has a `title`, a `science_case` and 1 to 20 `groups`. A **group** is a set of calculations
that share a program and a method, and it's reviewed and funded as a whole.

| In each | Field | What it is |
|-|-|-|
| Group | `name` | What the letter calls it |
| | `requested_hours` | The whole processor hours that the applicant asks for |
| | `trials` | Up to 200 benchmarks that they have timed |
| | `runs` | 1 to 100 calculations that they plan |
| Trial | `size` | The molecule's size, in basis functions, atoms or any other unit that the group keeps to |
| | `processors` | How many it ran on |
| | `seconds` | Its wall time, which may have a fraction |
| | `memory_mb_per_processor` | Its peak memory on each processor |
| Run | `name` | What the letter calls it |
| | `size`, `processors` | The molecule's size, and how many processors it's to run on |
| | `count` | How many times it's to be run |

Every field is required except `count`, which is 1 if it's left out.

## Routes

| Who | Route | Body, or what it does |
|-|-|-|
| Anyone | `POST /join`, `POST /login` | `name`, `password`. Returns a bearer `token` |
| | `GET /healthz` | |
| Any member | `POST /logout` | |
| | `POST /password` | `old_password`, `new_password`. Returns a new `token`, and ends all their earlier ones |
| | `GET /rounds`, `GET /rounds/:id` | Hours available, awarded and remaining |
| Administrator | `POST /rounds` | `name`, `available_hours`, `machine` |
| | `PUT /rounds/:id/hours` | `available_hours` |
| | `POST /rounds/:id/close` | Stops new submissions |
| | `GET /staff`, `PUT` or `DELETE /staff/:name` | `duty`: `support` or `panel` |
| Applicant | `POST /rounds/:id/proposals` | `title`, `science_case`, `groups`. Saves a draft |
| | `PUT` or `DELETE /proposals/:id` | Replaces or deletes a draft |
| | `POST /proposals/:id/submit` | |
| | `GET /proposals` | Their own |
| | `POST /proposals/:id/groups/:number/trials` | `trials`, for a group that was sent back |
| | `POST …/revise` | `reason`, and `runs`: `[{run, size, processors, count}]` |
| | `POST …/agree`, `POST …/decline` | Answers a leaner setup. To decline, give a `reason` |
| | `POST …/withdraw` | Takes the group out of the request |
| Applicant, support, panel | `GET /proposals/:id` | Each group's `stage`, `revision`, `history`, `submitted_runs`, `set_aside`, and its `estimate` or `trials_needed` |
| | `GET /proposals/:id/letter`, `…/letter.txt` | The award letter |
| Support, panel | `GET /rounds/:id/proposals?status=` | `technical_review`, `awaiting_panel`, `decided`, `withdrawn`, or all |
| Support | `POST /proposals/:id/groups/:number/review` | `revision` and a `verdict`: `accept`, `request_trials`, `propose_setup`, `set_aside` or `reject`. All but `accept` need a `reason`, `propose_setup` needs `processors` for each run, and `set_aside` needs `trials` |
| Panel | `POST /proposals/:id/decision` | `fund`: group numbers, `decline`: `[{group, reason}]`, and optionally `comment` and `margin_percent` |

Groups are numbered from 1. A group's `revision` goes up with every step, and not only when its runs
are revised. A verdict that names an old one gets 409 `stale_revision`.

A list returns `items` and `next`. It takes `limit`, which is 1 to 200 and 50 by default, and `from`,
which is the last page's `next`. A refusal is `{"error": code, "message": …}`. A write that's repeated
with the same `idempotency-key` header is done once.

`submit`, `agree`, `withdraw`, `close` and both `DELETE` routes take no body. They allow an empty JSON
object, and refuse any other body with 400, changing nothing.

A wrong `old_password` gets 403, and repeated guesses wait or get 429. After that, a `new_password` gets
400 if it's the old one, or if joining would refuse it, as when it's short, well known or the
member's name. A refusal keeps the password and every token.

## How estimates are made

Wall time, and memory per processor, are each fitted by least squares on their logarithms to

    value = scale * size^exponent * (serial + (1 - serial) / processors)

A run's hours are its wall time, times its processors and its count, rounded up. So that the fit's own
error can't add an hour, a millionth of the total is let off first, up to half an hour. Its waste is
the share of those hours that it wouldn't need on the fewest processors that any trial used.

A run's **own trials** are those with just its size and processors, less any that are set aside. Its
memory is the curve's, or the most that any of them used, whichever is greater. Its wall time is the
curve's, or that of the quickest of them, whichever is greater. That goes for every estimate, so
fewer processors may cost more hours. The percentage of waste goes by the curve alone.

A group is estimated only if its trials **support** each of its runs. A trial is **near** a run if its
size is at least a quarter of the run's.
- The run's size is at most twice the largest trial's, and at least half the smallest's. If the
  trials span less than a factor of two, that smaller factor is the limit. So trials of 100 and 400
  support 50 to 800, trials of 100 and 110 support 91 to 121, and one size supports only itself.
- The same holds for its processor count, but among its near trials alone.
- Its near trials include one size on two processor counts, one at least twice the other.

Otherwise `trials_needed` names the run, and what to time. The curves and the waste use every trial
that isn't set aside.

An estimate's `warnings` are about the fit. They come in this order, and block nothing.

| Warning | When |
|-|-|
| `poor_time_fit`, `poor_memory_fit` | The curve misses a trial by over 20% |
| `faster_when_larger` | By the time curve, larger molecules run faster |
| `try_fewer_processors` | The fewest processors that any trial used is at least 2, and by the time curve, half as many (rounded down) would save over 30% of the hours on that count. A run's waste doesn't show this |
| `slower_on_more_processors` | A trial took longer than one of the same size on fewer processors. The curve can't show that, so **the hours may be too few** for a run with no trial of its own |

A run's own `warnings` are `wasteful`, for over 30% waste, `more_processors_than_machine` and
`more_memory_than_machine`.

A figure that's exactly at its limit gets no warning, and 30% waste counts as efficient. A thousandth
of a percentage point is allowed for the fit's own error.

## Technical review

Staff can't accept a plan or offer a setup if one of its runs needs more processors than the round's
machine has, or more memory per processor, as the estimate shows it. That gets 409 `does_not_fit`,
which names the first such run. Such a plan still reaches them with its warnings, and they may offer
a setup that fits.

An offer that costs more hours in all than its plan gets 409 `not_leaner`. That comes after
`out_of_reach`, and before `does_not_fit`.

A group can have at most 200 trials. Once it has that many, staff can't ask for another, and get 409
`too_many_trials`.

## Correcting a group

**The applicant revises its runs** while it's `needs_trials`, `in_review` or `setup_proposed`, and any
offer lapses. `run` is a run's number in `submitted_runs`, whose name it keeps, and all three figures
are required. Runs that are left out are dropped, and a later revision may bring them back. Processors
may go up or down. The group's `runs` become the revised ones, numbered afresh from 1, and its
requested hours stay.

**Support staff set trials aside**, by their numbers from 1, while it's `needs_trials` or `in_review`.
That's final. Such a trial keeps its place in `trials` and counts toward the 200, but for nothing else.

Both work in a closed round too, and go in the history with their reason. The group then goes to
review or back for trials, as at submission.

| Refusal | When |
|-|-|
| 400 | The list is empty, a number is unknown or repeated, or the run numbers don't rise |
| 409 `more_work` | A size or a count is above the submitted one |
| 409 `unchanged` | Those are the group's runs already |
| 409 `already_set_aside` | One of the trials is |
| 409 `too_many_trials` | The group has 200 trials, and would need another |

## Awards

A decision may give `margin_percent`, a whole number from 0 to 50, for jobs that fail and have to be
run again. It's 0 if it's left out, and any other number gets 400. Each funded group is awarded its
approved hours plus that percentage of them, rounded up for each group, even if that's more than it
requested. Every `awarded_hours` includes the margins, so they have to fit in the round too, or the
decision gets 409 `over_budget`. `approved_hours` and `fundable_hours` leave them out.

A funded group's letter has these lines, in this order, where they apply. Both estimates come from
the trials that count when staff approve, and are fixed then.

| Line | Its hours |
|-|-|
| `trials_set_aside` | 0. It gives the trials' numbers and the reasons |
| `benchmarks` | The submitted runs' estimate, less the request. It's left out if that's 0, or if they can't be estimated. They needn't fit the machine |
| `revised` | The revised runs' estimate less the submitted runs', or else less the request. It says what changed, and quotes the latest reason |
| `leaner_setup` | The setup's estimate, less that of the runs as revised |
| `margin` | The panel's margin, with its percentage. It's left out if that's 0 hours |

## Known limits

**Accounts**
- Nothing checks a name, even if it's an email address. Ask someone which account is theirs before
  you appoint them.
- "Their own proposal" goes by account. A member of staff who joins under a second name can review or
  fund what they submit under it.
- A forgotten password can't be reset.
- A new `ADMIN_NAME` adds a second administrator, and the first can't be removed. If a member already
  has that name, they aren't made an administrator.
- Every member can see a round's awarded total, and so the size of each award as it's made.

**Storage**
- There's no quota in bytes, so anyone who can reach the service can fill its memory and disk with
  drafts, which only they can delete.
- Revisions are unlimited, and each stays in its group's history, so an applicant can grow a proposal
  that's under review without end.
- Each revision rewrites the whole proposal on disk, so it costs far more than its size. In one test,
  1,505 revisions of 8 KB each grew the data folder to 14 GB, and the next start took 51 seconds.

**Estimates**
- A run with no trial of its own goes by the curve alone, so it may need more hours or memory than
  it's estimated to. A tiny trial that's all startup time can mislead the curve, and a much larger
  molecule can vouch for a run's scaling. Neither need get a warning.
- Each copy of a trial counts in the curves, so repeating one can move an award, with no warning.
  Sending the same trials twice without an `idempotency-key` adds copies too, if the group is still
  sent back.

**Technical review**
- Staff can't take back an acceptance or a rejection, even before the panel decides. If a mistyped
  trial is noticed after an acceptance, the panel can only fund all of those hours, or none.
- A correction sends a group to review if it can be estimated, even if staff had asked for a trial
  and none was added. They can ask again.

## What's proved, and what's only tested

`stet prove --thorough` proves the claims, and `stet test --thorough --scripts` runs the tests. The
proofs take the library's store and sign-in on trust.

### Proved of each step
These proofs use whatever curve the fit gives, good or bad, since **the curves are only tested**. They
cover each step, but **it's only tested that its route takes that step** on the right group, with what
the caller sent and the proposal's own round.

Here a group's trials are those that aren't set aside, and its runs are as last revised.

**Estimates**
- A group can be estimated exactly when its trials support its runs, and its hours, times and memory
  aren't absurd (NOTES.md).
- A run's hours and memory follow from the curves and its own trials, as "How estimates are made"
  says. A group's hours are the sum of its runs'.
- When a group is submitted, corrected, gets more trials or has a setup declined, it goes to the staff
  if it can be estimated, and back for trials if it can't.
- A suggested processor count is under the run's own, is supported by the trials, and fits the machine.
  It costs no more hours than the run, and none of its own trials used more memory than the machine has.

**Technical review**
- Each verdict moves the group to the stage that it should. Staff can always reject a group that's in
  review, and can ask it for trials exactly when it has under 200, counting any that are set aside.
- They can accept it exactly when it can be estimated and fits the round's machine.
- They can offer a setup exactly when that's leaner, costs no more hours in all and fits the machine,
  and both it and the plan can be estimated. An offer counts as approved when it's made, and isn't
  judged again when it's agreed to.
- A leaner setup keeps every run's name, size and count, on the processors that staff offered. No run
  gets more processors, and at least one gets fewer.
- A new approval's hours are the estimate from the group's trials, with or without a leaner setup.
- Whatever the curves say, a new approval has at least the hours that its runs' quickest own trials
  call for, and no approved run has an own trial that used more memory than the machine has.

**Corrections**
- A revision gives the runs just the figures that were sent. Each is a different submitted run, with
  the same name, and no greater size or count.
- Once a trial is set aside, its figures make no difference to the group's stage or hours.
- A correction is refused exactly at the wrong stage, or as the table in "Correcting a group" says. It
  then changes nothing.

**Decisions**
- Once a proposal awaits the panel, a decision has to name each group that passed once, and no other.
  Any such decision is valid, though its hours still have to fit in the round.
- A decision funds the groups that the panel chose, and declines the others that passed, with the
  panel's reasons. It changes no group's trials, runs or approval.
- A funded group is awarded its approved hours plus the panel's margin, rounded up for that group. So
  it never gets less than was approved, or more than half as much again, rounded up. Other groups get
  nothing.
- A round refuses an award, or a cut in its hours, exactly when it would then have awarded more than
  it has available.

**Letters**
- The requested hours plus the listed differences equal the awarded hours, for each group and in all.
- Each cause that applied has one line, which names it and has its hours. The line quotes the reason
  for a revision, a leaner setup, a rejection or the panel's refusal.
- For a revised group, the `benchmarks` line goes by the estimate of the runs as submitted. There's no
  such line if the trials didn't support those.
- The runs that are listed are the ones that were funded. None has a greater size or count than was
  submitted.

### Proved of the stored data, for every route
These are also checked at each change.
- Only the administrator appoints staff or sets up a round. A round is never removed or reopened,
  and nothing is submitted to a closed one.
- Only its applicant can change a draft. Only they, support staff and the panel can change a
  submitted proposal.
- A submitted proposal's round, submitted runs and requested hours never change. Its trials are only
  added to, by the applicant, and only while the group is sent back.
- Only the applicant withdraws a group, agrees to a leaner setup or revises the runs. Runs are only
  revised while the group is under review, and any offer then lapses.
- Only support staff approve or reject a group or set a trial aside, and only the panel decides.
  Neither can do so for their own proposal.
- A trial is only set aside while its group is in review or sent back. It stays so, with its reason.
- Only a group that has passed is funded, and only as part of a decision.
- A group that has failed or is withdrawn stays so, and a decided proposal never changes.
- A round's awarded hours are the sum of its awards.

### Proved of privacy
These are proved of the code that looks a proposal up by its id. Nothing covers how long a reply takes.
- A proposal is only opened for its applicant or, once it's submitted, for support staff and the panel.
- Anyone else who asks for it or its letter, or tries to change it, gets the same answer whether or
  not it exists, and whatever is in it.

### Checked at run time
A round's awarded hours are never over what it has available. That's checked whenever it's changed or
read from disk.

### Only tested
- **Estimates.** The curve fits, and so the estimated times, memory and waste, are tested against known
  scaling laws and a grid search, and not against real chemistry programs. Tests also check that a
  group shows the estimate for its revised runs and the trials that count, and that a run's wall time
  is no less than its quickest own trial's.
- **Advice.** Tests check the warnings, whether a count is suggested and which, and the wording of
  `trials_needed`.
- **Routes.** Those from submission to letter are compared with a plain model. Tests also check that
  people who may use a route are let in, that one which takes no body refuses one, and what JSON is sent.
- **Steps.** Tests check that agreeing and withdrawing take effect, what goes in a group's `history`,
  and which refusal a verdict or a revision gets, including that of an old `revision`. They also check
  that a submitted proposal's title and science case can't be rewritten.
- **Letters.** The proofs are about a letter's data. Tests check how that's written out, as JSON or as
  `letter.txt`, the figures inside each sentence, and the numbers and reasons of trials that were set aside.
- **Passwords.** Tests check that only someone who knows a password can change it, and that it and
  earlier tokens then stop working.
- **Privacy.** Tests check that each route uses the proved lookup, that the lists hide the same
  proposals, and that someone who's dismissed can't see one by repeating an old request.
- **Faults and size.** Tests try races between callers, crashes, disk faults, and the largest proposal
  that the limits allow.

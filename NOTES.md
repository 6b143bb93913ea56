# Notes

## Rules that must always hold
1. A group whose runs are too far from its trials always goes back for another trial. So no run is
   newly approved unless its scaling was timed at a quarter of its size or more.
2. A new approval's hours are the estimate from the group's trials, less any that are set aside. No
   run gets fewer hours than the quickest of its own trials calls for, rounded as any run's hours are.
3. No run is newly approved, and no processor count is suggested, unless the trials support it and it
   fits its round's machine. It doesn't fit if one of its own trials used more memory than the machine has.
4. A leaner setup keeps every current run's name, size and count, and only lowers processors.
5. A revision never adds work. Each funded run is a different submitted run, of no greater size or
   count, and the submitted runs stay on record.
6. A submitted trial is never changed or removed. Trials are added only by the applicant, and only
   while the group is sent back. One that's set aside stays on record, and affects no later estimate.
7. The panel can't fund work that hasn't passed technical review.
8. A group is funded whole or not at all, in whole processor hours.
9. Only a funded group gets a margin, and only by the panel's decision. A margin changes no estimate,
   no approval and no run.
10. A round's awards never total more than it has available.
11. The award letter explains every difference from the request, and never quotes an estimate that
    the trials didn't support.
12. Only the applicant changes a draft, revises or withdraws a group, or agrees to a setup. Only
    support staff approve, reject or set a trial aside, and only the panel decides. Neither does so
    for their own proposal.
13. One applicant can't see or change another's proposal.
14. Only someone who knows a password can change it, and then neither it nor an earlier token works.

## Other rules

### Members and rounds
- A member has at most one duty, support or panel. The administrator sees nobody else's proposals
  without one.
- Someone who is moved from support to the panel may fund what they reviewed.
- Accounts aren't deleted, since awards name them.
- Proposals that were submitted before their round closed go on to review and funding.

### Estimates
- An estimate of over a trillion hours, or of a time or memory that's as absurd, goes back for trials.
- The suggested processor count halves the plan's until the run is efficient and fits the machine.
  It stops at the fewest among the run's near trials, or before memory would run out, and is left out
  if it then doesn't fit, or costs more hours than the run. No earlier halving takes its place.

### Technical review
- Staff can reject a group that's waiting on its applicant only after the round has closed.
- `does_not_fit` comes after every other refusal of a verdict.
- A leaner setup may cost the same hours as its plan, and one of its runs may cost more.
- Agreeing to a setup names no `revision`, and takes the current offer.
- An applicant may withdraw a group until it has failed or the panel has decided.

### Corrections
- A revision is `unchanged` if it keeps the same submitted runs with the same figures. So it may swap
  a run for another that looks the same.
- A correction is checked for its stage, then for its numbers (400), then for `more_work`,
  `unchanged` or `already_set_aside`, and last for `too_many_trials`.
- A group whose 200 trials don't support it can't take another. It can be withdrawn or rejected, or
  corrected in one step that makes it fit for review.

### Decisions
- The panel decides a proposal once, when no group is still under review. If the groups that it funds
  don't fit in the round with their margins, nothing is saved. A margin is never trimmed to fit.
- A decision that funds no group may still give a margin, which then adds nothing.

### Groups that an earlier release stored
- An offer or an approval stands, with its hours, even if this release would estimate the group
  differently, or shows `trials_needed` in place of its estimate. Agreeing to an old offer isn't a
  new approval, so it isn't held to rules 1, 2 and 3.
- A group in review that's no longer supported can't be approved (`out_of_reach`), but can be
  corrected, rejected, or sent back if it has room for a trial.

### Requests
- An applicant may have 100 proposals in a round. Names are one line of 200 characters, reasons one
  line of 2,000, and a science case 20,000.
- A route that takes no body answers one of over 64 KiB with 413. `logout` ignores its body.

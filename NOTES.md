# Notes

## Open questions
- Should a member be able to "change" their password to the same one? It gets 400 for now, since
  otherwise the old password would still work after a change, against rule 21.

## Rules that must always hold
1. An estimate too far beyond the measured sizes always goes back for another trial.
2. The panel can't fund work that hasn't passed technical review.
3. A group is funded whole or not at all, in whole processor hours.
4. A round's awards never total more than it has available.
5. The award letter explains every difference from the request, and never quotes an estimate that
   the trials didn't support.
6. Nobody reviews or funds their own proposal.
7. One applicant can't see or change another's proposal.
8. An approval's hours are the estimate from the group's own trials, less any that are set aside.
9. A leaner setup keeps every current run's name, size and count, and only lowers processors.
10. Submitted trials can only be added to, by the applicant, and only while the group is sent back.
    Setting one aside (rule 16) doesn't remove or change it.
11. Only the applicant changes a draft, revises or withdraws a group, or agrees to a setup. Only
    support staff approve or reject, and only the panel decides.
12. No run is newly approved unless its scaling was timed at a quarter of its size or more.
13. No run is newly approved that needs more than its round's machine has.
14. A suggested count is one that the trials support, and that fits the machine.
15. A revision never adds work. Each funded run is a different submitted run, of no greater size or
    count, and the submitted runs stay on record.
16. Only support staff set a trial aside, never on their own proposal. It stays on record, and
    affects no later estimate.
17. Only a funded group gets a margin, and only by the panel's decision.
18. A margin changes no estimate, no approval and no run.
19. No run is newly approved, and no count is suggested, if one of its own trials used more memory
    than the machine has.
20. No run is newly approved for fewer hours than the quickest of its own trials calls for, rounded
    as any run's hours are.
21. Only someone who knows a password can change it, and then neither it nor an earlier token works.

## Other rules
- A member has at most one duty, support or panel. The administrator sees no proposals without one.
- Someone who is moved from support to the panel may fund what they reviewed.
- Once it's submitted, a proposal's round and requested hours are fixed. Its runs change only by a
  revision.
- Staff can reject a group that's waiting on its applicant only after the round has closed.
- A verdict on an old `revision` of a group is refused. Agreeing names none, and takes the current offer.
- A leaner setup gives no run more processors, and gives some run fewer. It never costs more hours
  in all, but may cost the same, and one of its runs may cost more.
- An offer or an approval stands, with its hours, even if a later release would estimate the group
  differently, or shows `trials_needed` in place of its estimate. Agreeing to an old offer isn't a
  new approval, so it isn't held to rules 12, 13, 19 and 20.
- A stored group in review that's no longer supported can't be approved (`out_of_reach`), but can be
  corrected, rejected, or sent back if it has room for a trial.
- A group whose 200 trials don't support it can't take another. It can be withdrawn or rejected, or
  corrected in one step that makes it fit for review.
- A correction sends a group to review if it can be estimated, even if staff had asked for a trial.
- A revision is `unchanged` if it keeps the same submitted runs with the same figures. So it may swap
  a run for another that looks the same.
- A correction is checked for its stage, then for its numbers (400), then for `more_work`,
  `unchanged` or `already_set_aside`, and last for `too_many_trials`.
- An applicant may withdraw a group until it has failed or the panel has decided. That's final.
- The panel decides a proposal once, when no group is still under review. It has to fund or decline
  each group that passed. If those it funds don't fit in the round with their margins, nothing is
  saved. A margin is never trimmed to fit.
- A decision that funds no group may still give a margin, which then adds nothing.
- An award may exceed its request, since a group gets the hours that its benchmarks say it needs,
  and any margin on top.
- Closing a round is final. Proposals that were already submitted go on to review and funding.
- A round's hours can be changed, but not to less than it has awarded.
- `does_not_fit` comes after every other refusal of a verdict.
- The suggested processor count halves the plan's until the run is efficient and fits the machine.
  It stops at the fewest among the run's near trials, or before memory would run out, and is left out
  if it then doesn't fit, or costs more hours than the run. No earlier halving takes its place.
- An estimate of over a trillion hours, or of a time or memory that's as absurd, goes back too.
- An applicant may have 100 proposals in a round, each of 20 groups, each of 200 trials and 100
  runs. Names are one line of 200 characters, reasons one line of 2,000, and a science case 20,000.
- A route that takes no body answers one of over 64 KiB with 413. `logout` ignores its body.
- Accounts aren't deleted, since awards name them.

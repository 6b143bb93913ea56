# Notes

## Open questions
- **How far is "too far beyond the measured sizes"?** SPEC.md gives no number. We allow a factor of
  two past either end of the trials, and less if the trials span less than a factor of two. The
  same goes for processor counts, since a guess about those is just as unsafe.
- **May an award be more than was requested?** We say yes. The panel funds whole groups, so a group
  gets the hours that its benchmarks say it needs, even if the applicant asked for too few.

## Rules that must always hold
1. An estimate too far beyond the measured sizes always goes back for another trial.
2. The panel can't fund work that hasn't passed technical review.
3. A group is funded whole or not at all, in whole processor hours.
4. A round's awards never total more than it has available.
5. The award letter explains every difference from the request.
6. Nobody reviews or funds their own proposal.
7. One applicant can't see or change another's proposal.

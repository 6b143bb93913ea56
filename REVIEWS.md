# Reviews

## 2027-01-08, of fb79d72
**No bug found.** There are six gaps for the owner to decide, below.

### What was tried, on the built server
- 250 random proposals through every step, checked against a separate model of support, curve fits,
  margins and letters. No refused step changed its group, and no stranger saw a proposal.
- The edges of the size range, of margins and of a round's hours. Absurd trials, odd JSON, odd names
  and paging.
- 24 decisions racing for a round with room for five, six times, each with a kill and retries. A key
  reused by another member, for another margin, and after a dismissal.
- A restart, a second server on the same folder, a linked folder, and a log that was cut short or
  damaged. The second server and both bad logs were refused at startup.
- The largest proposal from draft to letter (each timed request took under 0.4 s), and a list of 100 of them.

### Gaps for the owner to decide
Each was seen, and README.md or NOTES.md allows it. The worst is first. A trial is (size, processors,
seconds, MB each), and the machine has 4,096 processors with 4,000 MB each.

1. **Should a run be funded if its own trial used more memory than the machine has?** Only the
   estimate is held to the machine, and it can be under what was measured. NOTES.md's rules 13 and 14
   read as if this couldn't happen.
   - Trials (100, 16, 18,000, 3,500) and (100, 64, 7,200, **4,500**), for 10 of size 100 on 64. That's
     estimated at 3,969 MB, with no warning about memory, and was accepted and funded.
   - With 2,000 and **7,000** MB instead, it's estimated at 3,742 MB. That gets `poor_memory_fit`, but
     not `more_memory_than_machine`, and was accepted.
   - Trials (100, 16, 18,000, **4,400**) and (100, 64, 14,000, 900), for 10 of size 100 on 64, which
     fits. The service itself suggests 16 processors, and estimates 3,980 MB there with no warning about
     memory. That setup was offered, agreed to and funded.
2. **Should an award cover the time that the same run was measured to take?** Trials (100, 16, 40,000)
   and (100, 64, 7,200), for 10 of size 100 on 64, which took 128 hours each. A leaner setup on 16 was
   funded at 1,509 hours, with no warning. By its own trial it needs 1,778, so the applicant agreed to
   a setup that their award can't finish. The curve can't scale better than perfectly, and a miss of
   up to 20% gets no warning.
3. **Should a tiny trial, or a much larger molecule, vouch for a run?**
   - Trials (100, 16, 18,000) and (100, 64, 7,200) send 10 of size 200 on 64 back. With (1, 64, 60), a
     job that's all startup time, they're accepted at 2,632 hours, with no warning about the fit. With
     (200, 64, 57,600) in its place they need 10,240.
   - Trials (100, 1, 3,600), (1,000, 1,024, 3,600) and (1,000, 2,048, 1,850) support size 100 on 4,096
     processors, with 10.3% waste and no warning. That molecule was only timed on one processor.
4. **Should the size of a history be limited after all?** The owner kept revisions unlimited, but each
   one rewrites the whole proposal, so they cost far more than their size. One applicant sent 1,505 in
   under six minutes, each with a reason of 8 KB. The data folder went from 575 MB to **14 GB**, and
   each write to that proposal took half a second. The next start, after a kill, took 51 s, and the
   folder then fell to 187 MB.
5. **Should an applicant's account be vouched for?** "Their own proposal" goes by account, and joining
   is open. Sam, of the support staff, joined again as `sam2`, submitted a proposal and accepted it as
   `sam`. It was funded.
6. **Should a revision answer a request for a trial?** Staff asked for one for 10 of size 100 on 32. The
   applicant only revised the run to 128 processors, and it was back in review with no new trial, at
   1,920 hours instead of 960. Staff can ask again.

## 2027-01-08, of 2fffeb3
A second look at the same code, where the review above didn't go. **One small bug**, in the advice
alone, and four more gaps. A trial is (size, processors, seconds), with 500 MB unless a fourth figure
is given, and the machine is as above.

### Bug: a figure that's exactly at a warning's limit often counts as over it
README.md gives `wasteful` for "over 30% waste", and `poor_time_fit` and `poor_memory_fit` for a miss
of "over 20%". By NOTES.md, a suggested count halves only until the run is efficient.

| Trials | Run: 10 of size 100 | Right answer | What it did |
|-|-|-|-|
| (100, 32, 5,040), (100, 64, 3,600) | on 64 | No warning or suggestion, since it wastes 192 of 640 hours, exactly 30% | `wasteful`, and suggests 32 |
| The same | on 128 | Suggests 64, which is efficient | Suggests 32 |
| (100, 16, 2,880), (100, 32, 1,000, 720) | on 32 | No fit warning, since 1,200 s and 600 MB miss by exactly 20% at worst | `poor_time_fit` and `poor_memory_fit` |

The first row's timings on 16 and 32 processors, for a run on 32, rightly get no warning. Of 55 such
ties for each warning, 35 got `wasteful`, 35 `poor_time_fit` and 40 `poor_memory_fit`. Nothing is
blocked and the hours are right, but staff are advised to cut a run that's within the limit.

### What else was tried, on the built server
- Data written by four earlier releases (7f7ef01, 302ac67, 252fa20 and 56974bd), with groups at every
  stage, after a clean stop and after a kill. Letters, approvals, lists, sign-ins and a repeated
  decision were unchanged, and each open group's next step went as NOTES.md says. An older release
  then refused the folder, and left its data intact.
- 20 kills, each in the middle of 16 callers' decisions. No answered award was lost or made twice.
- 100 races each of a decision, a withdrawal and a cut in hours, of agreeing and revising, and of
  submitting, deleting and closing. 130 drafts racing for an applicant's 100 places.
- 4,000 groups with figures at the ends of their ranges. None panicked, and each of the 1,233 suggested
  setups could be offered. 1,500 ordinary groups kept their hours, memory and advice with their trials
  shuffled, all given twice, or in another unit of size.
- Working through a list while paging it, and another member's or a made-up `from`. Verdicts with
  another verdict's fields. Appointing and dismissing odd names. A logout across a restart.
- 24 of the largest proposals submitted at once, eight readers of a 40 MB proposal, 196 trials set aside
  one by one, and the longest revision and list of trials.

### More gaps for the owner to decide
Each was seen, and nothing in SPEC.md, README.md or NOTES.md rules it out. The worst is first.

7. **Should a leaked password be replaceable?** No route changes a password or removes an account.
   After a restart with a new `ADMIN_PASSWORD`, the old one still logged in and the new one got 401.
   A new `ADMIN_NAME` adds a second administrator, whose `DELETE /staff/admin` got 204, but the first
   could still appoint a panel member. README.md warns of none of this.
8. **Should staff be able to take back a verdict before the panel decides?**
   - Trials (100, 16, 18,000), (100, 64, 7,200) and a mistyped (200, 64, 576,000), for 1 of size 400 on
     64, were accepted at 819,200 hours on a request of 8,000. `set_aside`, `request_trials` and
     `reject` then each got `wrong_stage`. The panel can only fund all of that, or none.
   - A sound group that was rejected after its round closed couldn't be accepted, funded or sent again.
9. **Should a body that a route doesn't read be refused?** A draft for 10 calculations was submitted
   with a corrected draft, for 20, as the body of `POST …/submit`. That got 200 and submitted the 10,
   and revising to 20 then got `more_work`. `withdraw` drops a `reason` in the same way, and `agree` a
   wrong `revision`, though a verdict with a stray field gets 400.
10. **Should copies of one trial move an award?** Trials (100, 16, 36,000) and (100, 64, 7,600) put 100
    of size 100 on 64 at 14,703 hours. With the first listed 20 times, 15,872 were funded, with no
    warning. Sending `POST …/trials` twice without a key adds copies too, if the group is still sent back.

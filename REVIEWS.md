# Reviews

## 2027-01-08, of fb79d72
**No bug found.** There are six gaps for the owner to decide, below.

### What was tried, on the built server
- 250 random proposals through every step, checked against a separate model of support, curve fits,
  margins and letters. No refused step changed its group, and no stranger saw a proposal.
- The edges of the size range, of margins and of a round's hours. Absurd trials, odd JSON, odd names
  and paging.
- 24 decisions racing for a round with room for five, six times, each with a kill and retries. A key
  reused by another member, for another margin, and after a dismissal.
- A restart, a second server on the same folder, a linked folder, and a log that was cut short or
  damaged. The second server and both bad logs were refused at startup.
- The largest proposal from draft to letter (each timed request took under 0.4 s), and a list of 100 of them.

### Gaps for the owner to decide
Each was seen, and README.md or NOTES.md allows it. The worst is first. A trial is (size, processors,
seconds, MB each), and the machine has 4,096 processors with 4,000 MB each.

1. **Should a run be funded if its own trial used more memory than the machine has?** Only the
   estimate is held to the machine, and it can be under what was measured. NOTES.md's rules 13 and 14
   read as if this couldn't happen.
   - Trials (100, 16, 18,000, 3,500) and (100, 64, 7,200, **4,500**), for 10 of size 100 on 64. That's
     estimated at 3,969 MB, with no warning about memory, and was accepted and funded.
   - With 2,000 and **7,000** MB instead, it's estimated at 3,742 MB. That gets `poor_memory_fit`, but
     not `more_memory_than_machine`, and was accepted.
   - Trials (100, 16, 18,000, **4,400**) and (100, 64, 14,000, 900), for 10 of size 100 on 64, which
     fits. The service itself suggests 16 processors, and estimates 3,980 MB there with no warning about
     memory. That setup was offered, agreed to and funded.
2. **Should an award cover the time that the same run was measured to take?** Trials (100, 16, 40,000)
   and (100, 64, 7,200), for 10 of size 100 on 64, which took 128 hours each. A leaner setup on 16 was
   funded at 1,509 hours, with no warning. By its own trial it needs 1,778, so the applicant agreed to
   a setup that their award can't finish. The curve can't scale better than perfectly, and a miss of
   up to 20% gets no warning.
3. **Should a tiny trial, or a much larger molecule, vouch for a run?**
   - Trials (100, 16, 18,000) and (100, 64, 7,200) send 10 of size 200 on 64 back. With (1, 64, 60), a
     job that's all startup time, they're accepted at 2,632 hours, with no warning about the fit. With
     (200, 64, 57,600) in its place they need 10,240.
   - Trials (100, 1, 3,600), (1,000, 1,024, 3,600) and (1,000, 2,048, 1,850) support size 100 on 4,096
     processors, with 10.3% waste and no warning. That molecule was only timed on one processor.
4. **Should the size of a history be limited after all?** The owner kept revisions unlimited, but each
   one rewrites the whole proposal, so they cost far more than their size. One applicant sent 1,505 in
   under six minutes, each with a reason of 8 KB. The data folder went from 575 MB to **14 GB**, and
   each write to that proposal took half a second. The next start, after a kill, took 51 s, and the
   folder then fell to 187 MB.
5. **Should an applicant's account be vouched for?** "Their own proposal" goes by account, and joining
   is open. Sam, of the support staff, joined again as `sam2`, submitted a proposal and accepted it as
   `sam`. It was funded.
6. **Should a revision answer a request for a trial?** Staff asked for one for 10 of size 100 on 32. The
   applicant only revised the run to 128 processors, and it was back in review with no new trial, at
   1,920 hours instead of 960. Staff can ask again.

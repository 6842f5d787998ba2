# Reviews

## 2027-01-07, of 390f400

### Bugs

**1. Someone who signs up with an email address as their name can never be admitted, or appointed as
a reviewer.**
- Input: `POST /join` with `{"name": "ann@x.org", "password": "a long password"}`, which gets 200. She
  can log in. A curator then sends `PUT /researchers/ann@x.org`, or, with a round in review,
  `PUT /rounds/:id/reviewers/ann@x.org`.
- Right answer: 204 for each, or else the name is refused at sign-up. README.md says that anyone may
  sign up and that a curator admits a member by name, and its limits on names don't rule this one out.
  NOTES.md says that any member who has no proposal in the round may be appointed.
- What it did: both get 404 `not_found`, as if she had no account, and her proposals get
  `not_a_researcher`. Writing `%40`, or using her id, makes no difference, and an account can't be
  renamed. `Bo@Uni.edu` and `lab@mit` fail in the same way. `@cy`, `a b` and `O'Brien` work.

### For the owner to decide

README.md or NOTES.md names each of these gaps, so they aren't counted as bugs. Each could hurt a user.

1. **A cancellation can't be taken back while the cut's spot is spoiled.** This is the open question in
   NOTES.md. Ann has 1400, 1500 and 1600, with length 10, tolerance 5 and a minimum of 3. A survey finds
   1505 to 1506 missing, and the curator cancels all three, though relocating would have saved them.
   Restoring all three gets `cut_in_conflict`, restoring the two sound ones gets `below_minimum`, and
   relocating moves 0. She loses the series, though 1495 is free.
2. **When a search runs out, a whole series can lose to a worse grade.** The core runs from 0 to 510,000,
   60 wide with a reserve of 30. Five series each ask for 500 samples of length 10, from 2000 at a spacing
   of 1000. Four are graded 9, with width 7 and tolerance 2000. The fifth is graded 8, with width 30,
   tolerance 0 and a minimum of 500. Sliding the others by 10 mm would fit it, but all its samples get
   `search_limit`. A sixth, graded 1, asks for just the first of those samples, and gets it.
3. **A sawn cut that's also entered in `earlier_samples` counts twice, with no warning.** Two cuts of
   width 15 lie at 1400, with 30 to give. One is sawn, and the next survey records it. The other is then
   marked `archive_reserve`, which stops it being sawn.
4. **Relocating can move the better grade, and leave the worse one in place.** Two such cuts, graded 9
   and 1, both have tolerance 50. A survey finds 5 mm of width gone there. The one graded 9 moves to 1390,
   and the other keeps 1400.
5. **A curator whose password leaks keeps their access for good.** Another curator gets 403 `outranked`
   for removing them, and no password can be changed. They can read every proposal once review starts,
   and cancel any pending cut.

### What was tried, and held

All of it was through the built server.
- About 3,300 small cores, each with up to 40 steps of closing, surveying, sawing, cancelling, restoring
  and relocating over up to three rounds, with some 300 kills between requests. Every error, list, result
  and available width matched a model that was written for this review.
- About 22,000 random closings of up to 25 series. None panicked or failed its checks.
- Full rounds of six shapes, the slowest of which closed in 8 seconds. With twelve rounds of 100,000 cuts
  on one core, each request and a restart took under a second.
- 300 races of two restorations, a relocation and two closings of the next round. The rock was always
  given just once.
- Strangers, rivals, repeated idempotency keys, odd names, text and numbers, and README.md's example.
- Data from before cuts had states opened, and its cuts could be cancelled, restored and sawn. A second
  server on the same folder is refused.
- A data file that's cut short after a clean stop is refused. If it's cut short after a kill, the store
  takes that for a torn write, logs one line, and starts without the lost changes.

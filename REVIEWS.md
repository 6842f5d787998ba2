# Reviews

## 2027-01-07, of 390f400

### Bugs

**1. Someone who signs up with an email address as their name can never be admitted, or appointed as
a reviewer.**
- Input: `POST /join` with `{"name": "ann@x.org", "password": "a long password"}`, which gets 200. She
  can log in. A curator then sends `PUT /researchers/ann@x.org`, or, with a round in review,
  `PUT /rounds/:id/reviewers/ann@x.org`.
- Right answer: 204 for each, or else the name is refused at sign-up. README.md says that anyone may
  sign up and that a curator admits a member by name, and its limits on names don't rule this one out.
  NOTES.md says that any member who has no proposal in the round may be appointed.
- What it did: both get 404 `not_found`, as if she had no account, and her proposals get
  `not_a_researcher`. Writing `%40`, or using her id, makes no difference, and an account can't be
  renamed. `Bo@Uni.edu` and `lab@mit` fail in the same way. `@cy`, `a b` and `O'Brien` work.

### For the owner to decide

README.md or NOTES.md names each of these gaps, so they aren't counted as bugs. Each could hurt a user.

1. **A cancellation can't be taken back while the cut's spot is spoiled.** This is the open question in
   NOTES.md. Ann has 1400, 1500 and 1600, with length 10, tolerance 5 and a minimum of 3. A survey finds
   1505 to 1506 missing, and the curator cancels all three, though relocating would have saved them.
   Restoring all three gets `cut_in_conflict`, restoring the two sound ones gets `below_minimum`, and
   relocating moves 0. She loses the series, though 1495 is free.
2. **When a search runs out, a whole series can lose to a worse grade.** The core runs from 0 to 510,000,
   60 wide with a reserve of 30. Five series each ask for 500 samples of length 10, from 2000 at a spacing
   of 1000. Four are graded 9, with width 7 and tolerance 2000. The fifth is graded 8, with width 30,
   tolerance 0 and a minimum of 500. Sliding the others by 10 mm would fit it, but all its samples get
   `search_limit`. A sixth, graded 1, asks for just the first of those samples, and gets it.
3. **A sawn cut that's also entered in `earlier_samples` counts twice, with no warning.** Two cuts of
   width 15 lie at 1400, with 30 to give. One is sawn, and the next survey records it. The other is then
   marked `archive_reserve`, which stops it being sawn.
4. **Relocating can move the better grade, and leave the worse one in place.** Two such cuts, graded 9
   and 1, both have tolerance 50. A survey finds 5 mm of width gone there. The one graded 9 moves to 1390,
   and the other keeps 1400.
5. **A curator whose password leaks keeps their access for good.** Another curator gets 403 `outranked`
   for removing them, and no password can be changed. They can read every proposal once review starts,
   and cancel any pending cut.

### What was tried, and held

All of it was through the built server.
- About 3,300 small cores, each with up to 40 steps of closing, surveying, sawing, cancelling, restoring
  and relocating over up to three rounds, with some 300 kills between requests. Every error, list, result
  and available width matched a model that was written for this review.
- About 22,000 random closings of up to 25 series. None panicked or failed its checks.
- Full rounds of six shapes, the slowest of which closed in 8 seconds. With twelve rounds of 100,000 cuts
  on one core, each request and a restart took under a second.
- 300 races of two restorations, a relocation and two closings of the next round. The rock was always
  given just once.
- Strangers, rivals, repeated idempotency keys, odd names, text and numbers, and README.md's example.
- Data from before cuts had states opened, and its cuts could be cancelled, restored and sawn. A second
  server on the same folder is refused.
- A data file that's cut short after a clean stop is refused. If it's cut short after a kill, the store
  takes that for a torn write, logs one line, and starts without the lost changes.

## 2027-01-07, second review, of 7ca77ee

This one looked where the first didn't. That review's bug is still there: `a@b` can sign up, but
admitting them gets 404.

### Bugs

**1. A sign-up that's repeated under its idempotency key is told that the name is taken.** This is minor,
since the account is made just once, and its owner can log in.
- Input: `POST /join` with `{"name": "rep", "password": "a long password"}` and the header
  `idempotency-key: 0123456789abcdef0123`, sent twice, as by a client that lost the first reply.
- Right answer: the first response again. README.md says so of every write, above a table that begins
  with `/join`. If these routes are meant to differ, it should say that.
- What it did: 200, and then 409 `taken`, just as if someone else had the name. A repeated `/login` makes
  a second token, and a repeated `/logout` gets 401 after its 204.

### For the owner to decide

An owner could have wanted each of these, and README.md or NOTES.md names all but the last. Each could
hurt a user. The cores are 60 wide with a reserve of 30, and samples are 20 wide.

1. **Relocating can't save neighbors that are spoiled together.** Ann has 1400 and 1410, with length 10,
   tolerance 50 and a minimum of 2. A survey finds 1350 to 1415 missing. Relocating moves 0, however often
   it's sent, so neither can be sawn. Closing under that survey gives her 1415 and 1425.
2. **A round can be closed for good while its reviewers are still grading, with no warning.** Three are
   appointed. One proposal has 9, 7 and 7, and its rival has just the first reviewer's 8. Closing gets 200,
   and the rival wins, though the only reviewer who graded both put it second.
3. **Asking for less can get you less.** A better grade wants 1400, with length 20 and tolerance 10. Ann
   wants four samples from 1400, with spacing 10, length 10 and tolerance 0. With a minimum of 1 she gets
   two of them, and with a minimum of 3 she gets three.
4. **Nothing shows that the search for depths ran out.** Ann, graded 9, wants 100 samples from 1000, with
   spacing 10, length 10 and tolerance 100. A rival, graded 1, wants 10 mm at exactly 1100. Ann's first
   11 samples move up by 10, where step 3 would keep her first ten as requested and move the other 90.
   Nobody gets `search_limit`. The harm is small, but a reader can't tell which rounds follow step 3.
5. **A login can end before README.md's 30 days.** After 20 more logins to the same account, its token gets
   401. So a script that logs in on each run, as README.md's example does, can sign the curator out.

### What was tried, and held

All of it was through the built server.
- About 53,500 closings of 3 to 9 series, with up to 30 samples each and no `search_limit`, against an exact
  solver that was written for this review. All granted the same samples. Just 13 differed in their depths.
  Eight of those were run again on a scratch copy with 1,000 times the search, and all then matched.
- About 1,150 closings of extreme shapes, with up to 200 series and lengths from 1 mm to 2 m. None failed,
  and the slowest took 12 seconds. Of 280 rounds in which 6 to 30 proposals want the same few centimeters,
  two had a `search_limit`.
- Twelve slow closings at once, one while 60 callers polled, and one during SIGTERM. All were saved, with
  the same cuts.
- 1,200 cuts of a round of 100,000, sawn or cancelled one at a time, with kills. None was lost, and neither
  the data nor memory kept growing.
- A data file that can't grow gets 507, and a folder that's replaced while in use gets 503. Neither lost a
  change that had been acknowledged. A folder that's reached through a link works.
- A curator can't demote themselves. Nobody gains a role by sending one at sign-up, or by holding the name
  that `CURATOR_NAME` is later set to. A token stays logged out after a kill.
- Paging through 230 cores and rounds, misspelled and doubled fields, the longest title and purpose in
  emoji, and the largest survey, indented and repeated under its key.

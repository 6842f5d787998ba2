# Notes

## Open questions
None.

## Rules that must always hold
1. No cut overlaps missing rock, or runs off the end of the core.
2. No cut takes the remaining width below the archive reserve, counting all earlier sampling.
3. Every sample that I'm granted has the size I asked for, and lies within my tolerance, in whole
   millimeters. My samples keep their order, and don't overlap.
4. If my series can't reach its minimum, it takes no rock at all.
5. I never lose a sample to a proposal with a worse grade. If my search runs out, I still get as
   many as fit with no other cut moved, if that's my minimum or more.
6. My proposal is sealed: nobody else reads it while submissions are open, and no rival ever does.
   Once its round has closed, only I and the curators can read it.
7. A round closes once, and what it granted is never changed or forgotten.
8. The cutting list has just the granted cuts, each with the right researcher and sample.
9. The reason that I'm given for a refusal is true.
10. A series' unmarked cuts on the cutting list number either none or at least its minimum, and its
    researcher sees the same marks as the curator.
11. A closing never leaves my sample further from its depth than a spot that's free for it, with
    every other cut where it is and my series in order. That holds even if a search runs out.

## Other rules
- A series has to lie within the core as it's written, fit beside the reserve, and have a spacing of
  at least its length. Otherwise it's refused when it's submitted.
- Width is one number at each depth, and a sample's size has to include what the saw wastes.
- A series gets its shallowest samples, and not the most. Making room for one may push a rival onto
  two later ones, so a series can get fewer samples than it would have with a higher minimum.
- Reviewers can't reject a proposal. The lowest grade is served last, and gets rock if there's room.
- A round has no deadlines. It moves on only when a curator says so.
- A proposal can't be edited. Withdrawing it and submitting again loses its place in a tie.
- Curators can't propose, but may appoint themselves as reviewers. Any member who has no proposal in
  the round may be appointed.
- Reviewers see only their own grades, and researchers see none. One grade is enough for closing.
- Once a round has closed, its reviewers get the same replies as any other member, so a late grade
  gets 403 `not_a_reviewer`. A curator who reviewed it gets 409 `round_closed`.
- A dismissed reviewer's grades are deleted. A dismissed researcher's proposals still stand.
- Closing uses the survey as it is then. If the survey, the proposals or their order change while
  it's being planned, it gets 409 `round_changed`, and can be sent again.
- Granted cuts count as taken from the moment of closing, so they mustn't also be entered as
  `earlier_samples`. Nothing gives them back if they're never sawn.
- Every member can see the width that closed rounds have left, but not who took it.
- Cores and rounds are never deleted.

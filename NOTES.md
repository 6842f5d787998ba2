# Notes

## Open questions
- An earlier sample that the saved survey already has is let through, even if it's just like a sawn cut.
  What about a second copy of it? That's how the sawn cut would be recorded, and it would then count
  twice, so it gets `already_counted`.

## Rules that must always hold
1. No cut overlaps missing rock, or runs off the end of the core.
2. No cut takes the remaining width below the archive reserve, counting all earlier sampling.
3. Every sample that I'm granted has the size I asked for, and lies within my tolerance, in whole
   millimeters. My pending and sawn cuts keep their order, and don't overlap.
4. If my series can't reach its minimum at closing, it takes no rock at all. Later, it has a pending
   cut only while its pending and sawn cuts reach its minimum. Cuts that were sawn before it fell
   short stay taken.
5. At closing, I never lose a sample to a proposal with a worse grade. If my search runs out, I still
   get as many as fit with no other cut moved, if that's my minimum or more.
6. My proposal is sealed: nobody else reads it while submissions are open, and no rival ever does.
   Once its round has closed, only I and the curators can read it.
7. A round closes once, and what closing gave is never forgotten. After that, only a curator changes a
   cut, by sawing, cancelling or relocating it while it's pending, or by restoring it while it's
   cancelled. Refused samples stay refused.
8. The cutting list has just the pending and sawn cuts, each with the right researcher and sample.
9. The reason that I'm given for a refusal was true at closing.
10. A series has unmarked pending cuts only if they and its sawn cuts reach its minimum, and its
    researcher sees the same marks as the curator.
11. A closing never leaves my sample further from its depth than a spot that's free for it, with
    every other cut where it is and my series in order. That holds even if a search runs out.
12. A sawn cut never moves, is never cancelled, and its rock is never given out again.
13. The rock that rounds have taken is exactly their pending and sawn cuts, where the cutting lists
    show them.
14. A cut that has a conflict is never recorded as sawn, and a sawn cut never has one.
15. Relocating moves only pending cuts that meet missing rock or the reserve, and only to free spots.
16. Restoring moves no cut, and changes the state of none but those that it names.
17. A round never closes with an appointed reviewer's grade missing, unless the curator says so in
    that request.
18. An account that's locked out can never again read or change anything. No route lets one curator
    remove another.
19. Every name that signing up accepts can be admitted, appointed and dismissed.
20. A survey never gains an earlier sample with just the top, bottom and width of a sawn cut on its core.

## Other rules
- A series has to lie within the core as it's written, fit beside the reserve, and have a spacing of
  at least its length. Otherwise it's refused when it's submitted.
- Width is one number at each depth, and a sample's size has to include what the saw wastes.
- A series gets its shallowest samples, and not the most. Making room for one may push a rival onto
  two later ones, so a series can get fewer samples than it would have with a higher minimum.
- Reviewers can't reject a proposal. The lowest grade is served last, and gets rock if there's room.
- A round has no deadlines. It moves on only when a curator says so.
- A proposal can't be edited. Withdrawing it and submitting again loses its place in a tie.
- Curators can't propose, but may appoint themselves as reviewers. Any member who has no proposal in
  the round may be appointed.
- Reviewers see only their own grades, and researchers see none.
- A closing whose body is neither empty nor valid gets 400, whatever the state of its round.
- Once a round has closed, its reviewers get the same replies as any other member, so a late grade
  gets 403 `not_a_reviewer`. A curator who reviewed it gets 409 `round_closed`.
- A dismissed reviewer's grades are deleted. A dismissed researcher's proposals still stand.
- A reviewer who's locked out stays appointed, so closing waits for any grades that they owe.
- `LOCK_OUT` is looked up before `CURATOR_NAME` is added, and an empty one counts as not set.
- Closing uses the survey as it is then. If the survey, the proposals, their order or the rock that
  earlier rounds have taken change while it's being planned, it gets 409 `round_changed`, and can be
  sent again.
- Granted cuts count as taken from the moment of closing. A cut that's never sawn holds its rock until
  it's cancelled.
- A request to saw, cancel or restore is told that its round is unknown or not closed before it's told
  that its body is wrong. A sample number that the series doesn't have gets 404, like a refused sample.
- A cut whose spot is spoiled isn't restored, even if it was already spoiled when it was cancelled.
- A cut that's restored has no claim on rock that another cut has taken since, whatever their grades.
- A cut can be restored while others in its series are spoiled, and may then be marked `below_minimum`.
- If the survey or any round's cuts on the core change while a relocation is being planned, it's planned
  again, and isn't refused.
- A cut that's cancelled after it was relocated keeps its last depth and its `original_top_mm`.
- Every member can see the width that closed rounds have left, but not who took it.
- Cores and rounds are never deleted.

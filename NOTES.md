# Notes

## Rules that must always hold

**The rock**
1. No cut overlaps missing rock, or runs off the end of the core.
2. No cut takes the remaining width below the archive reserve, counting all earlier sampling.
3. The rock that rounds have taken is exactly their pending and sawn cuts. The cutting lists show just
   those cuts, each where it lies and with the right researcher and sample.
4. Sawing is final. A cut that has a conflict is never recorded as sawn. Once it's sawn, it never moves,
   is never cancelled and never has a conflict. Its rock is never given out again, and no survey of its
   core gains an earlier sample with just its top, bottom and width.

**A researcher's series**

5. Every granted sample has the size that was asked for, and lies within its tolerance, in whole
   millimeters. A series' pending and sawn cuts keep their order, and don't overlap.
6. A series that can't reach its minimum at closing takes no rock at all. Later, it has a pending cut
   only while its pending and sawn cuts reach its minimum, and an unmarked one only while its unmarked
   and sawn cuts do. Its researcher sees the same marks as the curator.
7. A proposal is sealed. Only its author reads it while submissions are open, and no rival ever does.
   Once its round has closed, only its author and the curators can read it.

**Closing**

8. A round closes once, and what closing gave is never forgotten. It never closes with an appointed
   reviewer's grade missing, unless the curator says so in that request.
9. No series loses a sample to a proposal with a worse grade. If its search runs out, it still gets as
   many as fit with no other cut moved, if that's its minimum or more.
10. The reason that's given for a refusal was true at closing, and a refused sample stays refused.
11. No sample is left further from its depth than a spot that's free for it, with every other cut where
    it is and its series in order. That holds even if a search runs out.

**After closing**

12. Only a curator changes a cut, by sawing, cancelling or relocating it while it's pending, or by
    restoring it while it's cancelled. Relocating moves only cuts that meet missing rock or the reserve,
    and only to free spots. Restoring moves no cut, and changes only those that it names.

**Accounts**

13. An account that's locked out can never again read or change anything. No route lets one curator
    remove another.
14. Every name that signing up accepts can be admitted, appointed and dismissed.

## Other rules

**Proposals**
- A series has to lie within the core as it's written, fit beside the reserve, and have a spacing of
  at least its length. Otherwise it's refused when it's submitted.
- Width is one number at each depth, and a sample's size has to include what the saw wastes.
- A title has 1 to 200 characters, and a purpose has up to 4,000. One that's left out is empty.
- Withdrawing a proposal and submitting it again loses its place in a tie.
- Dismissing a researcher stops new proposals. Those that they've made are still served.

**Review**
- A round has no deadlines. It moves on only when a curator says so.
- Curators can't propose, but may appoint themselves as reviewers. Any member who has no proposal in
  the round may be appointed.
- Reviewers can't reject a proposal. The lowest grade is served last, and gets rock if there's room.
- Closing waits for the grades of a reviewer who's locked out, until they're dismissed or it's waived.
- Once a round has closed, its reviewers get the same replies as any other member, so a late grade
  gets 403 `not_a_reviewer`. A curator who reviewed it gets 409 `round_closed`.

**Closing**
- A closing whose body is neither empty nor valid gets 400, whatever the state of its round.
- Closing uses the survey as it is then. If the survey, the proposals, their order or the rock that
  earlier rounds have taken change while it's being planned, it gets 409 `round_changed`, and can be
  sent again.
- A series gets its shallowest samples, and not the most. Making room for one may push a rival onto
  two later ones, so a series can get fewer samples than it would have with a higher minimum.

**After closing**
- A request to saw, cancel or restore is told that its round is unknown or not closed before it's told
  that its body is wrong. A sample number that the series doesn't have gets 404, like a refused sample.
- A cut can be restored while others in its series are spoiled, and may then be marked `below_minimum`.
- If the survey or any round's cuts on the core change while a relocation is being planned, it's planned
  again, and isn't refused.

**Starting the server**
- `LOCK_OUT` is looked up before `CURATOR_NAME` is added, and an empty one counts as not set.

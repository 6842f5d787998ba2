# Notes

## Open questions
The spec is a brief, so these are decisions for the owner to confirm.

- **May two cuts share a depth?** Yes, side by side, if their widths together leave the reserve.
  Width is one number at each depth, and a sample's size has to include what the saw wastes.
- **May a better-graded cut be moved for a worse-graded one?** Yes, within its tolerance, and only
  to let more samples be granted. It's never dropped for one.
- **Who wins a tie in grade?** The proposal that was submitted first.
- **Can reviewers reject a proposal outright?** No. The lowest grade is served last, and still gets
  rock if there's room.
- **Who counts as a researcher?** Anyone may sign up, but only those whom a curator has admitted
  may ask for rock.
- **When does a round close?** When a curator says so. There are no timed deadlines.

## Rules that must always hold
1. No cut overlaps missing rock, or runs off the end of the core.
2. No cut takes the remaining width below the archive reserve, counting all earlier sampling.
3. Every sample that I'm granted has the size I asked for, and lies within my tolerance, in whole
   millimeters.
4. If my series can't reach its minimum, it takes no rock at all.
5. I never lose a sample to a proposal with a worse grade.
6. My proposal is sealed: nobody else reads it while submissions are open, and no rival ever does.
7. A round closes once, and what it granted is never changed or forgotten.

# Notes

## Open questions about the spec
- **What does the file hold?** The spec doesn't say. We take records of one size, with an unsigned
  key of any number of bits at a fixed place in each.
- **Does "fitting memory" mean that a file larger than memory has to be sorted?** We read it as a
  limit on the plan. The sort holds the file twice, and a job that no plan fits is refused.
- **Is the memory part of the job?** We say yes. Planning by what's free at the moment would give
  one job different plans, so the default is what was free when the profile was measured.

## Rules that must always hold
1. Every plan covers each bit of my key exactly once.
2. Whichever plan is used, I get the same file: all of my records, in order of their keys, and in
   their original order where the keys are equal.
3. The chosen plan fits my memory, and no plan that fits is predicted to be faster. My job is
   refused for memory only if no plan fits.
4. A saved profile always gives the same plan for the same job.
5. A run that fails or is interrupted never leaves me half a file.

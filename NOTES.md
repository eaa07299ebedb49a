# Notes

## Open questions about the spec
- **What is a "modest" height, and how many places are "many"?** Heights run from 0 to 100,000,000,
  and places from 0 to 100,000. Past those the tables alone would take many gigabytes, so the
  command refuses. Zeros below the real axis mirror those above it, so negative heights are refused.
- **Do two brackets overlap if they share an end?** Here they don't. A bracket is an open interval,
  and each end has a proven sign, so it's no zero and belongs to neither.

## Rules that must always hold
1. Every reported bracket has ends with proven opposite signs, so there's a zero inside it.
2. An error bound always holds the true value.
3. A sign is never guessed. When an error bound includes zero, precision is raised or the point is
   marked undecided.
4. Every digit that's printed is a digit of the zero.
5. Brackets never overlap, so no zero is listed twice, and none is outside the range I asked for.
6. The command never claims to have found every zero.

# Notes

## Open questions about the spec
- **What is a "modest" height, and how many places are "many"?** Heights run from 0 to 100,000,000,
  and places from 0 to 100,000. Past those the tables alone would take many gigabytes, so the
  command refuses. A great height with thousands of places can still run out of memory, and nothing
  warns of it: one zero at the greatest height takes 2.8 GB for 300 places. Zeros below the real axis
  mirror those above it, so negative heights are refused.
- **Should the scan look closer beside an undecided sample?** Here it doesn't. If FROM or TO is
  undecided, no zero is listed in the whole step next to it, even one that's well inside the range. So
  a run that starts at the zero 7005.0628..., given to 100 places, misses 7005.1005 with `-d 5`. It
  does mark FROM, and exits with 1. The alternative is to sample again just beside such a point.
- **Which "real-valued form"?** Hardy's Z times a factor between 7/8 and 1, which has Z's signs and
  zeros but an elementary phase (src/hardy.stet). Only signs are printed, and they're given as Z's.
- **Is it still "multiword fixed point" if the words are held in floats?** Here it is. Each word is a
  whole number of a fixed unit, sums are exact, and a product loses only what's below its last word.
  True floating point is used for the phase, which only has to be right to a radian, for guesses, and
  for the last comparison with an error bound, which allows for its rounding.
- **May nearby heights share the finite sum?** Here they do. Every term is still made, from the
  primes' rotations, and its Taylor series carries it across a window, with a bound on what's omitted.
- **What does `--max-bits` limit?** The bits after the point in a value of the function. Tables,
  heights and the later terms of a correction have guard bits on top of that, so it's no limit on
  memory.
- **Do two brackets overlap if they share an end?** Here they don't. A bracket is an open interval,
  and each end has a proven sign, so it's no zero and belongs to neither.

## Rules that must always hold
1. Every reported bracket has ends with proven opposite signs, so there's a zero inside it.
2. An error bound always holds the true value.
3. A sign is never guessed. When an error bound includes zero, precision is raised or the point is
   marked undecided.
4. Every digit that's printed is a digit of the zero.
5. Brackets never overlap, so no zero is listed twice, and none is outside the range I asked for.
6. The command never claims to have found every zero.
7. The precision never goes above `--max-bits`.

## Other rules
- FROM may equal TO, which finds nothing. FROM above TO is refused.
- A height or a step is plain digits with at most one point. `1e6` is refused.
- Zeros aren't numbered, since that would claim that none was missed.
- If one step holds three zeros, just one of them is listed, and nothing says which.
- Two zeros that share all the digits asked for print the same digits, on two lines. A bracket is
  narrower than one last place if the scan or the range already made it so.
- A bracket that establishes no digits, not even the whole part, prints `?` for them.
- If FROM or TO is itself undecided, it's marked, and no zero is listed in the step next to it.
- An undecided point is reported and counted once. If it stopped a bracket from narrowing, it's on that
  bracket's line, and otherwise it has a line of its own.
- Lines are printed as the scan goes, so a run that's stopped early has printed only true results.

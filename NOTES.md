# Notes

## Open questions about the spec
None.

## Rules that must always hold
1. Every reported bracket has ends with proven opposite signs, so there's a zero inside it.
2. An error bound always holds the true value, and a sign is never guessed. When a bound includes zero,
   precision is raised or the point is marked undecided.
3. Every digit that's printed is a digit of the zero.
4. No zero is listed twice. Brackets never overlap, none is outside the range I asked for, and none has
   T inside it. Going on outward from an end of the summary's range never lists one again.
5. The command never claims to have found every zero, but it leaves out none that the scan found inside
   the summary's range.
6. The precision never goes above `--max-bits`.
7. I never get more zeros on a side of T than I asked for, and I get fewer only if it says so.
8. `--end-digits` only changes the ends, and a shortened bracket contains the full one. The zeros that
   are listed, their digits, the summary and the exit code are the same as with `--brackets` alone.

## Other rules
- The real function is Hardy's Z times a factor between 7/8 and 1. Only its signs are printed, and
  they're given as Z's.
- A bracket is an open interval, so two that share an end don't overlap. It's narrower than one last
  place if the scan or the range already made it so.
- Two zeros that share all the digits asked for print the same digits, on two lines. A bracket that
  establishes no digits, not even the whole part, prints `?` for them.
- Zeros aren't numbered, since that would claim that none was missed.
- FROM may equal TO, which finds nothing. FROM above TO is refused.
- A range lists the same close pairs however short its last step is.
- An undecided point is marked and counted once. If it stopped a bracket from narrowing, it's on that
  bracket's line, and otherwise it has a line of its own. That goes for one among skipped zeros too,
  though it's outside the summary's range.
- The extra sample beside an undecided T, FROM or TO is only taken if it's in range. If it's undecided
  too, it's marked too.

### Zeros by how many
- Two heights take none of `--after`, `--before` and `--skip`. Even `--skip 0` needs exactly one of the
  first two.
- The scan samples at whole steps from T, and both sides have the same step. The default `--max-bits`
  is that of a range that ends a little above the highest zero that's asked for. It rises if a coarse
  step takes the search higher than that.
- A side's far end in the summary is the sample just past its last zero. That has a proven sign, and its
  length doesn't depend on `--digits`. Its near end is T, or else the sample just past the last zero
  that was skipped. If it reaches 0 or 100,000,000 while it's still skipping, both ends are there.

### Short ends
- Each end of a line takes only the extra places that it needs itself. If its sign stays undecided, it
  gets another place, and nothing is marked or counted.
- A short bracket may hold an undecided point that has a line of its own, or pairs of zeros that the
  scan missed.

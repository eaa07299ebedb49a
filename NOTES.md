# Notes

## Open questions about the spec
None.

## Rules that must always hold
1. Every reported bracket has ends with proven opposite signs, so there's a zero inside it.
2. An error bound always holds the true value.
3. A sign is never guessed. When an error bound includes zero, precision is raised or the point is
   marked undecided.
4. Every digit that's printed is a digit of the zero.
5. Brackets never overlap, so no zero is listed twice. None is outside the range I asked for, and none
   has T inside it.
6. The command never claims to have found every zero.
7. The precision never goes above `--max-bits`.
8. I never get more zeros on a side of T than I asked for, and I get fewer only if it says so.
9. Going on outward from an end of the summary's range never lists a zero again, and no zero that the
   scan found inside that range is left out.
10. A shortened bracket contains the full one.
11. `--end-digits` only changes the ends. The zeros that are listed, their digits, the summary and the
    exit code are the same as with `--brackets` alone.

## Other rules
- Heights run from 0 to 100,000,000, and places from 0 to 100,000. Nothing warns that a great height
  with many places may run out of memory.
- The real function is Hardy's Z times a factor between 7/8 and 1. Only its signs are printed, and
  they're given as Z's.
- `--max-bits` limits the bits after the point in a value of the function. Tables and heights have
  guard bits on top of that, so it's no limit on memory.
- A bracket is an open interval, so two that share an end don't overlap.
- FROM may equal TO, which finds nothing. FROM above TO is refused.
- A height or a step is plain digits with at most one point. `1e6` is refused.
- Zeros aren't numbered, since that would claim that none was missed.
- Three zeros in one step are all listed if the step is at most 0.5, as every default is. With a
  coarser one just one of them is, and nothing says which.
- A range lists the same close pairs however short its last step is.
- Two zeros that share all the digits asked for print the same digits, on two lines. A bracket is
  narrower than one last place if the scan or the range already made it so.
- A bracket that establishes no digits, not even the whole part, prints `?` for them.
- If T, FROM or TO is itself undecided, it's marked, and the scan also samples a thousandth of a step
  away, on each side that's searched, if that's in range. A zero that's nearer than that isn't listed
  or counted. If that sample is undecided too, it's marked too.
- An undecided point is reported and counted once. If it stopped a bracket from narrowing, it's on that
  bracket's line, and otherwise it has a line of its own.
- Lines are printed as the scan goes, so a run that's stopped early has printed only true lines, except
  that its last may be cut off anywhere. Those below T wait in memory until all of them are found.

### Zeros by how many
- N runs from 1, and K from 0, to 1,000,000,000. One height needs `--after` or `--before`, and two
  heights take neither. `--skip` needs exactly one of them, even as `--skip 0`.
- The scan samples at whole steps from T. Both sides have the same step, and its default is that of a
  range that ends a little above the highest zero that's asked for. So is the default `--max-bits`,
  which rises if a coarse step takes the search higher than that.
- Each bracket counts as one zero, even if it shares its digits or couldn't be fully narrowed. An
  undecided point doesn't count.
- A side stops at the sample just past its last zero, which is that end of the summary's range. Its
  sign is proven, and its length doesn't depend on `--digits`. No point beyond it is marked.
- The near end is T, or after a skip it's the sample just past the last zero that was skipped.
- Skipped zeros print nothing. An undecided sample among them is marked and counted, though it's
  outside the summary's range.
- A side that reaches 0 or 100,000,000 too soon ends the summary's range there, and a line before the
  summary says `fewer than asked for`. If it was still skipping, both ends are there. The exit code is
  4, unless 1 or 3 applies. The other side lists no more for it.

### Short ends
- P runs from 0 to 100,000. An end is rounded outward to P places, and keeps its trailing zeros. One
  that has P places or fewer stays as it is, and so does a line with an undecided point. No end gets
  longer than with `--brackets` alone.
- An end that would have the wrong sign with P places, or would pass a neighbor, FROM, TO, T or the
  summary's range, gets the fewest more places that avoid that. The other end of its line doesn't.
- A short end has the full end's sign, proven at the decimal that's printed. If that sign stays
  undecided, the end gets another place, and nothing is marked or counted.
- A short bracket may hold an undecided point that has a line of its own, or pairs of zeros that the
  scan missed.
- With short ends, a zero's line and any marks after it wait until the next zero is found, or the
  search ends.

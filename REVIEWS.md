# Reviews

## 2027-01-09, after `--end-digits`
One bug, in speed and memory. No wrong digit, sign, bracket or exit code, and no panic.

### Bug: short ends are several times slower when FROM or T has thousands of places

    z=$(tmp/main 14 15 -d 10000)
    tmp/main $z 300000 --brackets       # 2.2 s, 29 MB
    tmp/main $z 300000 --end-digits 3   # 10.7 s, 386 MB

**Right:** at most about twice as long. The ticket asks that of any run that lasts seconds, and
README.md says "up to about 1.8 times".

**Seen:** 4.4 to 5.1 times in four runs, on four cores. It isn't because that FROM is undecided, since
14.000…01 with 10,000 places takes as long. It grows with the places, and few users will give so many.

| Arguments | Places in `$z` | `--brackets` | `--end-digits 3` |
|-|-:|-:|-:|
| `$z 600000 -d 10` | 1,000 | 3.3 s, 24 MB | 6.7 s, 81 MB |
| `$z 500000 -d 10` | 3,000 | 2.9 s, 24 MB | 7.3 s, 145 MB |
| `$z --after 300000` | 10,000 | 3.5 s, 416 MB | 10.3 s, 779 MB |
| `14.000…01 60000` | 100,000 | 0.7 s, 78 MB | 30 s, 3.7 GB |

### For the owner to decide
README.md or NOTES.md names each of these gaps, so they aren't bugs. But each could hurt a user.

1. **The default step does miss zeros.** `2276676 2276678 -d 3` lists two of the four. It misses
   2276676.192 and 2276676.207, which `--step 0.01` finds and mpmath's signs confirm. So the second line
   of `2276676 --after 3` is really the fourth zero. With `--end-digits 0`, the bracket
   `Z(2276676) > 0 > Z(2276677)` holds three zeros. `442832 442837` misses a pair too. The only warning
   is the one in every summary. It's rare: I found it by looking at the tightest triples, and
   `0 8000000` misses none. Should the scan look closer beside a zero that it has found?
2. **A coarser step or a lower limit can turn a moment into minutes, with no warning.**
   `99999900 100000000 -d 6` takes 0.24 s with `--step 0.09`, 255 s with `--step 0.1`, and 262 s with
   `--max-bits 400`. All three find 265 zeros. A user would expect those options to save time. Should it
   say when it takes the plain scan?
3. **Memory can go by the highest zero that's asked for, from the first line.** With T the first zero to
   100 places, `T --after 1000000000 -d 100` takes 5 s and 725 MB to print a line. With `--after 10`
   that's 8 ms and 13 MB. I didn't run it out of memory, but nothing warns of that.

### What I tried
- About 4,200 drawn ranges and searches by count, up to height 20,000,000, each with `--brackets` and
  with short ends. They had close pairs, heights that were cut from zeros, skips, coarse steps and tight
  limits. I checked order, counts, marks and exit codes, and about 21,000 signs against mpmath. With
  the default step and no undecided point, I also compared the zeros and skips with a finer scan's.
- 2.4 million lines with short ends, up to height 100,000,000, against a model of the fewest places.
- mpmath's signs at ends with up to 1,500 places at height 14, and 40 at 100,000,000. Its count of zeros
  below 8,000,000 is the program's. Runs with 29 to 36 places agree with those with 50.
- Heights 0 and 100,000,000, FROM equal to TO, steps from 10^-14 to 10^400, odd text for heights and P, a
  full disk, closed output and `| head`.
- The curvature argument at `near_bits` in chart.stet, which the last ticket wanted a second reader for.
  It's sound, given the bound on the curvature. I didn't recount the error bounds' constants.

## 2027-01-09, a second look, mostly at many places
Three bugs, all in speed and memory. Each makes a run about ten times slower, and its digits are still
right. README.md lists when the slow plain scan takes over, and names none of these. The code hasn't
changed since the review above, so its bug is still open too. Times are on four cores.

### Bug 1: above height 1,000,000 or so, most counts of places are ten times too slow

    tmp/main 10000000 --after 1 -d 200    # 4 to 6 s, 233 MB
    tmp/main 10000000 --after 1 -d 250    # 0.7 s, 103 MB
    tmp/main 1000000 --after 1 -d 1000    # 4.6 s, though 950 and 1,050 places take 0.4 s

**Right:** fewer places shouldn't take many times longer than more places of the same zero, nor take
minutes where seconds would do.

**Seen:** at 1,000,000, 19 of 159 counts of places were slow. At 10,000,000, all but 7 of those from 34
to 329 were. To see whether seconds would do, I built a scratch copy in which Newton's method had about
260 more guard bits, with its claim on `--max-bits` taken out. That's a yardstick and not a cure. It
printed the same lines.

| Arguments | As committed | Scratch copy |
|-|-:|-:|
| `10000000 --after 1 -d 3000` | 173 s, 2.1 GB | 11 s, 0.7 GB |
| `100000000 --before 1 -d 500` | 132 s, 3.7 GB | 13 s, 1.4 GB |
| `10000000 10000100 -d 100` | 90 s, 338 MB | 9 s, 87 MB |
| `99999900 100000000`, from README.md's table | 38 s, 1 GB | 8 s, 0.5 GB |

### Bug 2: giving a printed bracket back, for more places, is slower than a wide range

    z=14.13472514173469379045725198356
    tmp/main 14 15 -d 32000          # 50 s, 0.4 GB
    tmp/main ${z}2 ${z}3 -d 32000    # 457 s, 1.6 GB

**Right:** about the same time. It's the same zero, and that range is just what `14 15 -b` prints.
README.md warns of a FROM that's a zero to 40 places, but this has the default 30.

**Seen:** 7 to 15 times as long at 1,000, 2,000, 4,000, 8,000, 16,000 and 32,000 places, and no longer at
3,000, 5,000, 10,000 or 20,000. At 8,000 places, `${z}2 --after 1` is as slow, and so is a FROM with only
the zero's first 16 places. The scratch copy is as slow, so this isn't bug 1.

### Bug 3: a close pair of zeros is ten times slower than its neighbors

    tmp/main 71733 --after 2 -d 10000    # 5.6 s, for the next two zeros
    tmp/main 71732.8 71733 -d 10000      # 58 s, for 71732.901 and 71732.915

**Right:** about the same time, for as many zeros and places at the same height. Close pairs are among
the zeros that a student would most want to look at.

**Seen:** 10 to 12 times as long, at 3,000 places too. `273193.6 273193.7 -d 8000` takes 59 s, against
4.6 s for the next two. The wider pairs at 7005 and 17143 aren't slow. The scratch copy is as slow.

### For the owner to decide
1. **Raising TO by a hair can lose a close pair.** `17143.576 17143.836` lists 17143.7865… and
   17143.8218…, but `17143.576 17143.836000000001` lists neither, and exits with 0. A pair is
   lost from `71732.7 71732.920000000001` too. With `--max-bits 200` the first lists both,
   though README.md says "two ways to the same answers". The summary says that zeros may be missed, so
   it's no bug. I only saw it with TO within 10^-11 above a whole number of steps, and not in 177 ranges
   whose TO came from adding floats. Should a tiny last step be joined to the one before?
2. **A run that's stopped while its reader is behind can end in mid-line.** After SIGINT,
   `0 60000 -b` into a full pipe ended with `8861.97485987725`, and no newline. Those digits are true, but
   the cut may fall anywhere, even in the whole part. Should NOTES.md's "only true results" say "whole
   lines"?

### What I tried
- Every count of places from 0 to 3,000 at height 14, and every third up to 1,200 at 7005 and up to 500
  at 1,000,000. Each was timed, and agreed with a longer run's digits.
- mpmath's signs at the ends of nine long brackets, from 2,000 places at height 100 to 250 at 10,000,000.
- 250 chains of six searches, each going on from the last summary's range, up and down, some with tight
  limits or short ends. Each chain listed just what one fine scan did.
- One, three and four cores, and valgrind, which has no AVX-512. The output was the same.
- `--max-bits 60` at 100,000,000, steps on each side of a billionth, repeated and joined options, a slow
  reader on a non-blocking pipe, a limit on file size, and closed or full standard error.
- I read the sweep's and Newton's arithmetic, and rederived the bound on a window's curvature, which
  holds. I didn't recount the roundings' constants either.

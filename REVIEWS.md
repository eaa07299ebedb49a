# Reviews

## 2027-01-09, after `--end-digits`
One bug, in speed and memory. No wrong digit, sign, bracket or exit code, and no panic.

### Bug: short ends are several times slower when FROM or T has thousands of places

    z=$(tmp/main 14 15 -d 10000)
    tmp/main $z 300000 --brackets       # 2.2 s, 29 MB
    tmp/main $z 300000 --end-digits 3   # 10.7 s, 386 MB

**Right:** at most about twice as long. The ticket asks that of any run that lasts seconds, and
README.md says "up to about 1.8 times".

**Seen:** 4.4 to 5.1 times in four runs, on four cores. It isn't because that FROM is undecided, since
14.000…01 with 10,000 places takes as long. It grows with the places, and few users will give so many.

| Arguments | Places in `$z` | `--brackets` | `--end-digits 3` |
|-|-:|-:|-:|
| `$z 600000 -d 10` | 1,000 | 3.3 s, 24 MB | 6.7 s, 81 MB |
| `$z 500000 -d 10` | 3,000 | 2.9 s, 24 MB | 7.3 s, 145 MB |
| `$z --after 300000` | 10,000 | 3.5 s, 416 MB | 10.3 s, 779 MB |
| `14.000…01 60000` | 100,000 | 0.7 s, 78 MB | 30 s, 3.7 GB |

### For the owner to decide
README.md or NOTES.md names each of these gaps, so they aren't bugs. But each could hurt a user.

1. **The default step does miss zeros.** `2276676 2276678 -d 3` lists two of the four. It misses
   2276676.192 and 2276676.207, which `--step 0.01` finds and mpmath's signs confirm. So the second line
   of `2276676 --after 3` is really the fourth zero. With `--end-digits 0`, the bracket
   `Z(2276676) > 0 > Z(2276677)` holds three zeros. `442832 442837` misses a pair too. The only warning
   is the one in every summary. It's rare: I found it by looking at the tightest triples, and
   `0 8000000` misses none. Should the scan look closer beside a zero that it has found?
2. **A coarser step or a lower limit can turn a moment into minutes, with no warning.**
   `99999900 100000000 -d 6` takes 0.24 s with `--step 0.09`, 255 s with `--step 0.1`, and 262 s with
   `--max-bits 400`. All three find 265 zeros. A user would expect those options to save time. Should it
   say when it takes the plain scan?
3. **Memory can go by the highest zero that's asked for, from the first line.** With T the first zero to
   100 places, `T --after 1000000000 -d 100` takes 5 s and 725 MB to print a line. With `--after 10`
   that's 8 ms and 13 MB. I didn't run it out of memory, but nothing warns of that.

### What I tried
- About 4,200 drawn ranges and searches by count, up to height 20,000,000, each with `--brackets` and
  with short ends. They had close pairs, heights that were cut from zeros, skips, coarse steps and tight
  limits. I checked order, counts, marks and exit codes, and about 21,000 signs against mpmath. With
  the default step and no undecided point, I also compared the zeros and skips with a finer scan's.
- 2.4 million lines with short ends, up to height 100,000,000, against a model of the fewest places.
- mpmath's signs at ends with up to 1,500 places at height 14, and 40 at 100,000,000. Its count of zeros
  below 8,000,000 is the program's. Runs with 29 to 36 places agree with those with 50.
- Heights 0 and 100,000,000, FROM equal to TO, steps from 10^-14 to 10^400, odd text for heights and P, a
  full disk, closed output and `| head`.
- The curvature argument at `near_bits` in chart.stet, which the last ticket wanted a second reader for.
  It's sound, given the bound on the curvature. I didn't recount the error bounds' constants.

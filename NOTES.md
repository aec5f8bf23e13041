# Notes

## Rules that must always hold
1. The pieces multiply back to my number. No two have a factor in common, so a prime's exponent
   counts all of its copies.
2. No piece is labeled more strongly than the tests support. "Proven prime" has a proof, "probably
   prime" has failed no test, and "composite" has failed one.
3. A recorded seed and bounds find the same factor again, as the first find of the `to repeat`
   command. Neither the machine, the number of cores nor screening changes what a curve finds.
4. A curve catches every prime that its bounds cover: every prime power up to B1, and one further
   prime from there up to B2. A curve that catches all of a number's primes splits it, unless
   lowering each bound by at most 1 has lost them all at once, or bounds of 1 still catch them all.
5. The inner loop doesn't allocate.
6. A work file only saves time. However often a search is stopped and taken up, on any number of
   cores, it ends by printing what one unbroken run would. Rules 1 to 3 hold whatever the file holds.
7. Kept work stays kept. A run only saves over what it last read or wrote, or where there's no file.
   A kill at any moment never spoils the file, and loses at most the curves under way and five
   seconds of earlier work, on any part of the number, whether or not a find came with them. A curve
   with another factor still to give is under way, as are those after it.
8. A run without `--work` touches no file. `--status` and a run that's refused change none.
9. A form, such as `2^67-1`, gives the same factors, seeds, bounds and pieces as its value in digits.
   A run that's given digits prints no form, whatever its work file holds.
10. A form that's too large is refused within a second, however large it is.
11. In a run of one curve, a try that stage 1 settles takes no longer for a higher B2.
12. If trial division leaves a perfect power, the run takes at most five seconds more than it would
    on the root, at any length.

## Other rules
- Pieces are listed in rising order. A label and a length are about the base, and not its power.
- A given piece gets the same label in every run, whatever the options.
- Primes below 65,536, perfect powers and a factor that two pieces share are found without a curve,
  so they have no seed.
- After a find, both parts go on from the same curve and bounds. The effort doesn't start again.
- `--digits` is rounded up to a multiple of 5, from 10. It buys about as many curves as such a factor
  takes on average, so a factor of just that length is missed about a third of the time.
- A seed is from 6 to 2^63 - 1, and 6 follows the largest. Bounds and `--curves` are at most 10^15.
- A number in digits can be as long as the system lets an argument be, which on Linux is 131,071
  digits.
- A run that finishes exits with 0, even if a piece is still composite. A wrong option or number
  exits with 2. A run that stops with 74 prints its finds, and no pieces.
- A run with `--work` writes the file as it starts, so a read-only file gives 74 even if no curve is
  left to try. `--status` only needs to read it.
- A change to a work file is only noticed at a save, so a run with nothing left to save finishes.
- A find that's made again from a work file gets no progress line.
- Eight curves run together, and get no stage 2 if stage 1 settles all of them. They're then still
  under way for what their find leaves.
- For `--status`, the curve that split a number counts as one that both of its parts have had.
- `--status` writes a count in digits alone, as in `tried 1824 curves`. A progress line has commas.

# Reviews

## 2027-01-07, of bad84f0
One bug, which costs only time. I saw no wrong piece, label or record, and no panic.

### Bug: a find in stage 1 takes minutes if B2 is high
    ecfactor -q --seed 80 --b1 1000000 --b2 100000000000 2^256+1

- **The right answer** is `found 1238926361552897 in stage 1` and two proven primes, in about a
  second. The run asks for one curve, stage 1 splits the number, and both parts are prime, so
  nothing needs a stage 2. README.md says that each find is printed at once.
- **The program** printed nothing for 231 s, and then the right lines. The same find took 0.75 s
  with `--b2 1000000`, 1 s with the default B2, and 25 s with a B2 of 10^10. Its `to repeat` line is
  this same command. It takes a B2 far above the default, as users of other ECM programs may give.

### For the owner to decide
I saw each of these. The documents allow them, but they could hurt a user.

1. **A run overwrites whatever has taken its work file's name,** with no warning. Start
   `-d 40 --work r 2^1277-1`, move `r` away, and run `--work r 2^67-1` to its end. Within seconds `r`
   holds 2^1277-1 again, and the other search is gone. A text file put there is lost in the same way.
   README.md only says that two runs may lose each other's curves. Should the first run stop?
2. **Two runs on one file can lose a find,** and not just failed curves. I paused
   `--seed 6 -d 30 --work w 2^353-1`, let a second run on `w` find its 34-digit prime, and let the
   first go on for half a second. `--status` no longer had that prime. Should a second run be
   refused, or their work be merged?
3. **A short form can start a very long, silent run.** `1000003^10000` had printed nothing, not even
   a progress line, when I stopped it after two minutes, though its answer is just what was typed.
   Should a plain power be factored by its base? A number with many factors is slow below README.md's
   10,000 digits too: `--seed 6 -d 10 2^27720-1`, of 8,345 digits, took 128 s for its 70 finds.
4. **Many numbers never get their form in a record,** which is NOTES.md's open question. Both
   records of `--seed 6 2^113-1` spell out digits, so a longer one's are still too long to post.
5. **A forged work file is believed about failed curves.** With `failed 480 on …` and a new
   checksum, 2^67-1 is left as `composite`. That only matters if people share their files.

### What I tried
- About 7,200 random forms and products, with repeated primes, seeds up to the largest, bounds from
  1 up, and 1 to 7 cores. Python agreed on the product, order, lengths and labels, and no two pieces
  shared a factor. All 13,000 records repeated, and forms matched their digits. No run left a piece
  that its own curves could split.
- Each of those in a work file, with three efforts in random order. The output was that of an
  unbroken run, and `--status` had the right finds, counts and pieces.
- 4,100 curves with the least bounds that cover a prime, by a separate model of the point's order,
  inside numbers of up to 980 digits. Each found its prime.
- 160 kills, and a work file that was doubled, cut at each byte or changed at each byte. Links, odd
  names, folders, and closed or full output. A piped work file is called damaged, and a named pipe
  with no writer makes the run wait.
- Malformed forms, huge exponents, strong pseudoprimes to 12 and 13 bases, powers on each side of
  65,536, `10^131070`, and numbers from tables of up to 13,395 digits.

## 2027-01-08, of 063e50d
One new bug, which loses finished curves. I saw no wrong piece, label or record, and no panic. The
code hasn't changed since the review above, so its bug is still open. Times are on four cores.

### Bug: a kill after a find loses the finished curves that ran with it
    ecfactor --seed 6 --b1 11000000 --curves 64 --work w 10^150+1761

It prints `found 24471770466535461361` after 24 s, and would end after 40 s. Kill it in between, as
I did at 37 s, and then run `ecfactor --work w --status`.

- **The right answer** is `tried 32 curves`. The first 32 were over when the find was printed: with
  `--curves 32`, the run ends at that moment. They weren't under way at the kill, 13 s later. Rule 9
  in NOTES.md lets a kill lose five seconds of earlier work, and README.md says about one.
- **The program** said `tried 1 curve`, and the file had no count for the 131-digit composite. After
  making the find again, going on took 29 s for all 64 curves, where the unbroken run took 16 s for
  the last 32. The pieces were right. A search of that composite alone, which has no find, kept its
  32 curves when it was killed at 22 s.
- What's lost grows with B1 and the number's length, and a user may well stop soon after a find.

### For the owner to decide
README.md allows this, but it could hurt a user.

1. **With a high `--b1`, each small prime costs about a whole curve, and does again in `--status`.**
   `--seed 6 --b1 11000000 --work w 2^420-1` asks for one curve, and took 89 s for its nine finds.
   `--status` then took 90 s, though five of the records have a B1 below 200 and no piece is
   composite. With no bounds given, the number takes 0.1 s. Should a work file keep the bounds that
   made a find, or README.md advise a run with rising bounds first?

### What I tried
- 718 curves with the least bounds that cover a prime, by a separate model of the point's order, in
  numbers of up to about 3,100 digits. They were at each length where a number takes another limb,
  and around screening's limit, with extreme limbs and seeds up to the largest. None missed its prime.
- Limbs of 39, 38 and 37 bits, which README.md leaves untested. In a scratch program, stage 1's
  points matched Python's on 48 curves, at about 20,000, 38,500 and 75,000 digits.
- Seven primes that need a B2 from 10^8 to 8.8 × 10^9, and each was found. I stopped a curve with a
  B1 above 2^32 after half an hour, so that's untried.
- 24 runs under valgrind, which has no AVX-512, and one search on 33 and 256 cores. The output
  didn't change.
- SIGINT, SIGTERM and SIGHUP during curves and primality tests. Each ended the run at once.
- Work files with a 255-byte name, a name that isn't UTF-8, a hard or dangling link, CRLF line ends,
  and the run's own output added to them. A folder that was moved or replaced during a run.
- Products of 200 and 1,000 primes just above 65,536, all of the primes below it, `2^435000`, Fermat
  and Mersenne numbers of up to 2,920 digits, a proof that's 150 primes deep, and odd options.

# Reviews

## 2027-01-07, of bad84f0
One bug, which costs only time. I saw no wrong piece, label or record, and no panic.

### Bug: a find in stage 1 takes minutes if B2 is high
    ecfactor -q --seed 80 --b1 1000000 --b2 100000000000 2^256+1

- **The right answer** is `found 1238926361552897 in stage 1` and two proven primes, in about a
  second. The run asks for one curve, stage 1 splits the number, and both parts are prime, so
  nothing needs a stage 2. README.md says that each find is printed at once.
- **The program** printed nothing for 231 s, and then the right lines. The same find took 0.75 s
  with `--b2 1000000`, 1 s with the default B2, and 25 s with a B2 of 10^10. Its `to repeat` line is
  this same command. It takes a B2 far above the default, as users of other ECM programs may give.

### For the owner to decide
I saw each of these. The documents allow them, but they could hurt a user.

1. **A run overwrites whatever has taken its work file's name,** with no warning. Start
   `-d 40 --work r 2^1277-1`, move `r` away, and run `--work r 2^67-1` to its end. Within seconds `r`
   holds 2^1277-1 again, and the other search is gone. A text file put there is lost in the same way.
   README.md only says that two runs may lose each other's curves. Should the first run stop?
2. **Two runs on one file can lose a find,** and not just failed curves. I paused
   `--seed 6 -d 30 --work w 2^353-1`, let a second run on `w` find its 34-digit prime, and let the
   first go on for half a second. `--status` no longer had that prime. Should a second run be
   refused, or their work be merged?
3. **A short form can start a very long, silent run.** `1000003^10000` had printed nothing, not even
   a progress line, when I stopped it after two minutes, though its answer is just what was typed.
   Should a plain power be factored by its base? A number with many factors is slow below README.md's
   10,000 digits too: `--seed 6 -d 10 2^27720-1`, of 8,345 digits, took 128 s for its 70 finds.
4. **Many numbers never get their form in a record,** which is NOTES.md's open question. Both
   records of `--seed 6 2^113-1` spell out digits, so a longer one's are still too long to post.
5. **A forged work file is believed about failed curves.** With `failed 480 on …` and a new
   checksum, 2^67-1 is left as `composite`. That only matters if people share their files.

### What I tried
- About 7,200 random forms and products, with repeated primes, seeds up to the largest, bounds from
  1 up, and 1 to 7 cores. Python agreed on the product, order, lengths and labels, and no two pieces
  shared a factor. All 13,000 records repeated, and forms matched their digits. No run left a piece
  that its own curves could split.
- Each of those in a work file, with three efforts in random order. The output was that of an
  unbroken run, and `--status` had the right finds, counts and pieces.
- 4,100 curves with the least bounds that cover a prime, by a separate model of the point's order,
  inside numbers of up to 980 digits. Each found its prime.
- 160 kills, and a work file that was doubled, cut at each byte or changed at each byte. Links, odd
  names, folders, and closed or full output. A piped work file is called damaged, and a named pipe
  with no writer makes the run wait.
- Malformed forms, huge exponents, strong pseudoprimes to 12 and 13 bases, powers on each side of
  65,536, `10^131070`, and numbers from tables of up to 13,395 digits.

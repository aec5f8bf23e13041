# ecfactor

ecfactor pulls medium-sized prime factors out of long integers, such as a 20-digit factor of a
100-digit number. It uses the elliptic curve method. After trial division, it tries random curves,
each of which has a chance of giving a factor away. A curve's work is set by two bounds, B1 for its
first stage and B2 for its second, and the program raises them as curves fail.

## Factoring a number
Build the program with `stet build -o tmp/ecfactor`, and give it a number. This one is 2^256 + 1. The
first curve's seed is random unless you give one, and `-q` leaves out the progress lines.

    $ tmp/ecfactor -q --seed 6 2^256+1
    found 1238926361552897 in stage 2
      to repeat: ecfactor --seed 80 --b1 11000 --b2 1100000 2^256+1
    proven prime    16 digits  1238926361552897
    proven prime    62 digits  93461639715357977769163558199606896584051237541638188580280321

A factor that a curve gives is called a find. It's printed at once, with a record, which is the
`to repeat` command that finds it again. The pieces of your number come last. One that divides it
several times is written as `7^3`, and one that's `composite` wasn't split.

| Label | What it means |
|-|-|
| proven prime | It's below 3.3 × 10^24 and passes the 13 strong tests that are known to decide there, or it has a Pocklington proof. |
| probably prime | It passes the Baillie-PSW test, and no proof was found. |
| composite | It failed a test that every prime passes. |

Give the number in digits, or in one of the forms `A^B`, `A^B+C` and `A^B-C`, with no spaces. A is at
least 2, B is at least 1, and the value is at least 2 and has at most 131,071 digits. The first
find's record has your form just as you typed it, even if trial division or a root came first. Any
other record has the digits of the part that its curve split.

| Option | What it does |
|-|-|
| `-d`, `--digits N` | Raises the bounds until they suit factors of N digits. The default is 25, and the most is 70. |
| `--seed N` | Sets the first curve's seed, which is Suyama's sigma. Later curves count up from it. |
| `--b1 N`, `--b2 N`, `--curves N` | Tries this many curves with fixed bounds. The defaults are B2 = 100 B1 and one curve. |
| `--work FILE` | Keeps the search in FILE, and goes on with it if FILE exists. |
| `--status` | With `--work`, shows what has been tried and found so far. |
| `-q`, `--quiet` | Doesn't report progress on standard error. |

Run a number with rising bounds before you give it a high `--b1`, and then give that option only the
composite piece that's left. With a high B1, each small factor can cost a whole curve. So
`--seed 6 --b1 1000000 2^420-1` takes 8 s or more, where `--seed 6 2^420-1` takes 0.01 s.

## Stopping a search, and going on later
With `--work`, a search is kept in a file. Here 2^257 - 1 is searched for factors of up to 20 digits.
The second command looks at the file, and the third takes the search on to 25 digits.

    $ tmp/ecfactor -q --seed 6 -d 20 --work tmp/m257.work 2^257-1
    found 535006138814359 in stage 2
      to repeat: ecfactor --seed 40 --b1 2000 --b2 200000 2^257-1
    proven prime    15 digits  535006138814359
    composite       63 digits  432862656469423142931042426214547535783388063929571229938474969
    $ tmp/ecfactor --work tmp/m257.work --status
    found 535006138814359 in stage 2
      to repeat: ecfactor --seed 40 --b1 2000 --b2 200000 2^257-1
    tried 32 curves with B1 200 and B2 20000
    tried 32 curves with B1 2000 and B2 200000
    tried 96 curves with B1 11000 and B2 1100000
    proven prime    15 digits  535006138814359
    composite       63 digits  432862656469423142931042426214547535783388063929571229938474969
    $ tmp/ecfactor --work tmp/m257.work -d 25
    found 535006138814359 in stage 2
      to repeat: ecfactor --seed 40 --b1 2000 --b2 200000 2^257-1
    trying 320 curves on 63 digits, with B1 50000 and B2 5000000
    found 1155685395246619182673033 in stage 2
      to repeat: ecfactor --seed 317 --b1 50000 --b2 5000000 432862656469423142931042426214547535783388063929571229938474969
    proven prime    15 digits  535006138814359
    proven prime    25 digits  1155685395246619182673033
    proven prime    39 digits  374550598501810936581776630096313181393

You can also kill such a run at any moment, and go on with `--work FILE` alone. A kill loses the
curves under way, and at most five seconds of earlier work. After a find, a curve that has another
factor still to give counts as under way, and so do those after it.

- What you leave out comes from the file. A number, seed or bound that you give has to equal its own.
  You may write the number in any way, and the file keeps the latest.
- The effort is `--digits` for rising bounds, and `--curves` for fixed ones. It's a total, which you
  may raise or lower. The output is that of one unbroken run with that effort, and the file forgets
  no work.
- `--status` shows every find so far, the curves that every composite piece has had, and the pieces.
  It works while a run is going on, and takes no other option but `-q`.
- Both going on and `--status` run each find's curve again, and test each piece again. So they take a
  while after a find with high bounds, or on a very long number.
- A file that's damaged, or that disagrees with the options, is refused with exit code 2. If it can't
  be read or written, the run stops with 74.
- The file's checksum is only for accidents. A forged file can make a search skip curves, and make
  `--status` count them.
- If a run comes to save and the file isn't what it last read or wrote there, it leaves the file
  alone and stops with 74, after its finds. A missing file is written again. Another program's change
  in the very instant of a save, between that check and the replacing, can go unnoticed and be lost.
- Two runs on one file take turns to save, so neither loses what the other has kept. The one that
  finds the file changed stops. If you pause a run in the middle of a save, the other waits for it.

## When a curve catches every prime
A curve that catches every prime of a number at once hasn't split it, so it tries lower bounds. That
goes for the input and for each part of it, even with `--b1`.

1. Both bounds are halved, rounding up, for as long as they catch every prime.
2. Once a try catches none, each next bound is halfway between that of the latest try that caught
   all and that of the latest try that caught none, rounded up.

The first try that splits the number is the find, and the record has that try's bounds and stage.
The curve finds nothing once the next bounds would be those of the latest try that caught all. By
then, lowering each bound by at most 1 has lost every prime at once, or bounds of 1 still catch them
all. The search goes on to its next curve, if it has one. A curve that catches nothing with its own
bounds gets no further tries.

## Speed
Each core runs eight curves at once in vector registers. Such a batch of curves is first screened by
faster methods, for the primes that it might catch. There are nearly always none. If there are any,
the two stages are run modulo just those primes, and they decide what's found.

In a run of one curve, a try that stage 1 settles, by a find or by catching every prime, takes no
longer for a higher B2. That includes tries with lowered bounds, and a find that's made again from a
work file. A run of several curves may finish those under way, with their stage 2, before it prints.

On four cores with AVX-512, a 20-digit factor of a 100-digit number took 0.15 s on average. Giving
up on such a number took 1.2 s and 12 MB with the default effort, and 12 s with `--digits 30`. With
AVX2 alone it's about four times slower. A curve's time grows with the square of the number's
length, and numbers of over about 2,400 digits aren't screened. A label's time grows with the cube:
a prime of 5,000 digits takes a few seconds to test, and two or three times that if it can be
proved. `slow/load.py` times an evening's mix of numbers.

Numbers past about 10,000 digits are accepted, and may be slow, since each part is tested for
primality before it gets a curve. The 42,000 digits of C(140000, 70000) take 8 minutes. But if trial
division leaves a perfect power, of any length, the run takes at most five seconds more than it would
on the root. `65537^27211`, which has 131,062 digits, takes under a second.

## What's proved
The compiler proves these promises for every run that finishes. The proofs take the library's big
integers as correct.

1. **The pieces multiply back to your number,** whatever the curves compute. This is proved of the
   text that's printed last. No composite piece has a factor in common with another piece.
2. **No label says too much.** A "proven prime" is prime, given the published limit below which the
   13 strong tests decide. A "probably prime" has passed the strong test to base 2 and this program's
   Lucas test. A "composite" isn't prime, or else has failed that Lucas test.
3. **A find is a proper divisor** of the number that was split. Its record has its seed, its bounds
   and that number's digits, except that the first record has your form if you gave one.
4. **No work file can make those three false,** with or without `--status`. If you leave the number
   out, they're about the number that's read from the file.
5. **A run without `--work` touches no file.** `--status` and a run that's refused write none. A work
   file is only ever replaced whole, by a library call that first checks what it holds.

The next three are about the search of a single piece. Their proofs assume that screening (see
Speed) misses no prime and changes no curve's result.

6. **A recorded seed and bounds give the same find** in a search of the number that was split.
7. **The number of cores doesn't change the find.** It's the first that trying one curve at a time
   would give, and the search only gives up if there's none. The curves that it counts as failed did
   fail, and going on from a right count gives the same find as an unbroken search.
8. **A curve that catches every prime splits the number,** unless bounds of 1 still catch them all,
   or at some bounds up to its own, lowering each by at most 1 loses them all at once.

A few smaller things are proved too:
- The program accepts as a number any digits from 2 up, any form whose value is at least 2 and below
  a limit, and nothing else.
- The inner loops of both stages and of screening never allocate memory. Setting them up does, which
  one of screening's loops needs for every 60 points, and so does taking common divisors afterward.
- Screening is set up to cover every order of a point that divides 2m, for each m up to B2 plus one
  step of stage 2.
- A model of multiplication, in whole numbers, never outgrows what a float holds exactly. The program
  keeps long numbers in floats, in parts called limbs. The proof covers limbs of 32 to 50 bits, and
  operands within stated sizes. A formula that could exceed those sizes doesn't compile.

## What's only tested
- **Finding factors.** Tests check that a curve catches each prime that its bounds cover, and that no
  piece is left which one of the run's curves could split. They check that a perfect power's root is
  always found, and that a prime gets a proof when enough of n - 1 is known.
- **Screening.** That the stages catch only the orders that it covers is argued and tested. That it
  catches what it looks for is tried on each point of some samples, on every seed modulo three small
  primes, and on thousands of the stages' catches at real bounds.
- **The list of pieces.** Tests check the lengths, the order, and that no prime is listed twice. They
  check that the Lucas test is that of Baillie-PSW, and that every prime passes it.
- **Records.** Tests check that every find is printed, that just one counts as the first, and that the
  printed command, even with a form, gets as far as the search in promise 6. The program finds just
  what its first version did, lucky finds included, in runs where no halving loses every prime. In
  the others, the first version's records are still good.
- **Forms.** Tests check that the limit allows just 131,071 digits, that a form gives the same finds
  and pieces as its digits, and that a work file keeps it as typed.
- **Going on.** Tests check that a work file gives back the number that you saved and the right counts
  of curves, that a run skips those curves, and that it prints what an unbroken run would. They also
  check what `--status` counts.
- **Harm to a work file.** Tests check that no kill, power cut, failing disk or second run spoils one,
  and that a run leaves alone one that something else has changed. A file is refused if it's cut
  short, has a byte changed or disagrees with the options.
- **Time.** Tests check that a run saves within five seconds, also for the parts that a find leaves,
  and that a form past the limit is refused within a second. They check that roots and proofs come
  in good time, and that a lone curve waits for no stage 2 once stage 1 has settled it.
- **The arithmetic.** Its values are compared with the library's big integers, and its floats with the
  model. Tests check that results stay within their stated sizes, and that the limbs of your number
  are in range. The largest limbs are tried in products for numbers of up to about 18,000 digits,
  which have 40-bit limbs, and in screening at each width that it uses.

One thing is checked as the program runs. Before screening's own stage 2, it makes sure that its
conversions to and from remainders by small primes will be exact. Tests show that this can't fail at
any length that's screened.

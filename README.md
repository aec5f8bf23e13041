# ecfactor

Pulls medium-sized prime factors out of long integers with the elliptic curve method. After trial
division, it tries random curves in two stages, and raises their bounds as they fail.

    stet build -o tmp/ecfactor

Here it is on 2^256 + 1. The seed is random unless you give one.

    $ tmp/ecfactor -q --seed 6 2^256+1
    found 1238926361552897 in stage 2
      to repeat: ecfactor --seed 80 --b1 11000 --b2 1100000 2^256+1
    proven prime    16 digits  1238926361552897
    proven prime    62 digits  93461639715357977769163558199606896584051237541638188580280321

Each find is printed as it's made, with the command that finds it again. The pieces come last. One
that divides the input several times is written as `7^3`, and one that's `composite` wasn't split.

Give the number in digits, or in one of the forms `A^B`, `A^B+C` and `A^B-C`, with no spaces. A is at
least 2, B is at least 1, and the value is at least 2 and has at most 131,071 digits. The first
find's `to repeat` line has your form just as you typed it, even if trial division or a root came
first. Any other line has the digits of the part that its curve split.

| Option | What it does |
|-|-|
| `-d`, `--digits N` | Raises the bounds until they suit factors of N digits. The default is 25, and the most is 70 |
| `--seed N` | The first curve's seed, which is Suyama's sigma. Later curves count up from it |
| `--b1 N`, `--b2 N`, `--curves N` | Tries this many curves with fixed bounds. The defaults are B2 = 100 B1 and one curve |
| `--work FILE` | Keeps the search in FILE, and goes on with it if FILE exists |
| `--status` | With `--work`, shows what has been tried and found so far |
| `-q`, `--quiet` | Doesn't report progress on standard error |

| Label | What it means |
|-|-|
| proven prime | It's below 3.3 × 10^24 and passes the 13 strong tests that are known to decide there, or it has a Pocklington proof |
| probably prime | It passes the Baillie-PSW test, and no proof was found |
| composite | It failed a test that every prime passes |

## Stopping a search, and going on later
With `--work`, you can kill a run at any moment. It loses the curves under way, and about a second
of earlier work at most. After a find, a curve that has another factor still to give counts as under
way, and so do those after it. Here a search of 2^257 - 1 is stopped, looked at and taken up again.

    $ tmp/ecfactor -q --seed 6 --work m257.work 2^257-1
    found 535006138814359 in stage 2
      to repeat: ecfactor --seed 40 --b1 2000 --b2 200000 2^257-1
    ^C
    $ tmp/ecfactor --work m257.work --status
    found 535006138814359 in stage 2
      to repeat: ecfactor --seed 40 --b1 2000 --b2 200000 2^257-1
    tried 32 curves with B1 200 and B2 20000
    tried 32 curves with B1 2000 and B2 200000
    tried 96 curves with B1 11000 and B2 1100000
    proven prime    15 digits  535006138814359
    composite       63 digits  432862656469423142931042426214547535783388063929571229938474969
    $ tmp/ecfactor --work m257.work
    found 535006138814359 in stage 2
      to repeat: ecfactor --seed 40 --b1 2000 --b2 200000 2^257-1
    trying 320 curves on 63 digits, with B1 50000 and B2 5000000
    found 1155685395246619182673033 in stage 2
      to repeat: ecfactor --seed 317 --b1 50000 --b2 5000000 432862656469423142931042426214547535783388063929571229938474969
    proven prime    15 digits  535006138814359
    proven prime    25 digits  1155685395246619182673033
    proven prime    39 digits  374550598501810936581776630096313181393

- What you leave out comes from the file. A number, seed or bound that you give has to equal its own.
  You may write the number in any way, and the file keeps the latest.
- The effort is `--digits` for rising bounds, and `--curves` for fixed ones. It's a total, which you
  may raise or lower. The output is that of one unbroken run with that effort, and the file forgets
  no work.
- `--status` shows every find so far, the curves that every composite piece has had, and the pieces.
  It works while a run is going on, and takes no other option but `-q`.
- Both going on and `--status` run each find's curve again, and test each piece again. So they take a
  while after a find with high bounds, or on a very long number.
- A file that's damaged, or that disagrees with the options, is refused with exit code 2. If it can't
  be read or written, the run stops with 74.
- If a run comes to save and the file isn't what it last read or wrote there, it leaves the file
  alone and stops with 74, after its finds. A missing file is written again. Another program's change
  in the very instant of a save, between that check and the replacing, can go unnoticed and be lost.
- Two runs on one file take turns to save, so neither loses what the other has kept. The one that
  finds the file changed stops. If you pause a run in the middle of a save, the other waits for it.

## When a curve catches every prime
A curve that catches every prime of a number at once hasn't split it, so it tries lower bounds. That
goes for the input and for each part of it, even with `--b1`.

1. Both bounds are halved, rounding up, for as long as they catch every prime.
2. Once a try catches none, each next bound is halfway between that of the latest try that caught
   all and that of the latest try that caught none, rounded up.

The first try that splits the number is the find, and the record has that try's bounds and stage.
The curve finds nothing once the next bounds would be those of the latest try that caught all. By
then, lowering each bound by at most 1 has lost every prime at once, or bounds of 1 still catch them
all. The search goes on to its next curve, if it has one. A curve that catches nothing with its own
bounds gets no further tries.

## Speed
Each core runs eight curves at once in vector registers. A batch of curves is first screened by
faster methods, for the primes that it might catch. There are nearly always none. If there are any,
the two stages are run modulo just those primes, and they decide what's found.

In a run of one curve, a try that stage 1 settles, by a find or by catching every prime, takes no
longer for a higher B2. That includes tries with lowered bounds, and a find that's made again from a
work file. A run of several curves may finish those under way, with their stage 2, before it prints.

On four cores with AVX-512, a 20-digit factor of a 100-digit number took 0.15 s on average. Giving
up on such a number took 1.2 s and 12 MB with the default effort, and 12 s with `--digits 30`. With
AVX2 alone it's about four times slower. A curve's time grows with the square of the number's
length, and numbers of over about 2,400 digits aren't screened. A label's time grows with the cube:
a prime of 5,000 digits takes a few seconds to test, and two or three times that if it can be
proved. `slow/load.py` times an evening's mix of numbers.

Numbers past about 10,000 digits are accepted, and may be slow, since each part is tested for
primality before it gets a curve. The 42,000 digits of C(140000, 70000) take 8 minutes. But if trial
division leaves a perfect power, of any length, the run takes at most five seconds more than it would
on the root. `65537^27211`, which has 131,062 digits, takes under a second.

## What's proved and what's tested
The proofs are about runs that finish, and take the library's big integers as given.

Proved:
- **What's accepted:** any number from 2 up in digits, any form whose value is at least 2 and below
  a limit, and nothing else. That this limit allows just 131,071 digits, and that a form past it is
  refused within a second, is only tested.
- **The product.** The last thing that a run prints is a list whose pieces, read back from the text,
  multiply to the number, or to the form's value. That holds whatever the curves compute. The
  lengths and the order of the pieces are only tested.
- **A composite piece has no factor in common with another piece** in that list. That no prime is
  listed twice is only tested.
- **The labels** in that list.
  - A "proven prime" is prime, given the published limit below which the 13 strong tests decide.
    Pocklington's theorem and its use are proved here.
  - A "probably prime" has passed the strong test to base 2 and this program's Lucas test.
  - A "composite" isn't prime, or else has failed that Lucas test. That it's the Lucas test of
    Baillie-PSW, and that every prime passes it, is only tested.
- **A find** is a proper divisor of the number that was split. Its record, which is the `to repeat`
  line, has its seed, its bounds and that number's digits, except that a run's first record has
  NUMBER's form if there is one. That every find gets printed, that just one counts as the first, and
  that the form leads to the same number again, is only tested.
- **Whatever a work file holds,** the proofs above cover the finds and pieces that are printed, with
  or without `--status`. If you leave the number out, they're about the number that's read from the
  file. That it's the one that you saved is only tested.
- **Files.** A run without `--work` touches none. `--status` and a run that's refused write none. A
  work file is only ever replaced whole, by the library's call that first checks what it holds.
- **The search of each piece,** provided that screening (see Speed) misses no prime and changes no
  curve's result, which is only tested.
  - A find is what its recorded seed and bounds give, and a search of its number with those options
    returns it again. That the printed command gets as far as that search is only tested.
  - The search returns the first find that trying one curve at a time would, and only gives up if
    there's none. So the number of cores doesn't change a piece's find.
  - A curve that catches all of a number's primes splits it, with two exceptions. Either bounds of 1
    still catch them all, or at some bounds up to its own, lowering each by at most 1 loses them all
    at once.
  - The curves that the search counts as failed did fail. If a work file's count is right too, going
    on from it gives the piece the same find as an unbroken search.
  - Joining those searches into a whole run is only tested: that no piece is left which one of the
    run's curves could split, that the right counts are saved, and that a run which is taken up again
    prints what an unbroken one would.
- **Screening looks far enough.** It's set up to cover every order of a point that divides 2m, for
  each m up to B2 plus one step of stage 2. That the stages catch no other orders is argued in
  src/screening.stet, and only tested.
- **A model of multiplication never outgrows what a float holds exactly.** The program keeps long
  numbers in floats, in parts called limbs. The proof is of the same steps in whole numbers, for
  limbs of 32 to 50 bits and any operands that the types allow. That the program's floats match the
  model is only tested, and so is that the limbs of the number being factored are in range.
- **The inner loops never allocate,** in either stage or in screening. Setting them up does, and so
  does taking the common divisors afterward. One of screening's loops is set up again for every 60
  points.

Checked by the compiler:
- Each operand's type says how large it may be, so a formula with one addition too many doesn't
  compile. That products, carries and reductions give no more than their types say is only tested.

Checked at run time:
- Before a sweep, which is screening's own stage 2, that its conversions to and from remainders by
  small primes will be exact. Tests show that this can't fail at any length that's screened.

Only tested:
- That a form gives the same finds and pieces as its digits, and that a work file keeps it as typed.
- That a run leaves alone a work file that something else has changed.
- That no kill, power cut, failing disk or second run spoils a work file, and that a run saves within
  five seconds, also for the parts that a find leaves.
- That a work file is refused if it's cut short, has a byte changed or disagrees with the options. Its
  checksum is for accidents. A forged file can make a search skip curves, and `--status` count them.
- That a run skips the curves that its file has as failed, and what `--status` counts.
- That a curve by itself waits for no stage 2 once stage 1 has settled it.
- That screening catches what it looks for. That's tried on each point of some sample sweeps, every
  seed modulo three small primes, and thousands of the stages' catches at real bounds.
- That a curve catches each prime that its bounds cover, against orders of points that are worked
  out separately.
- That a perfect power's root is always found, and in good time.
- That a prime which passes the tests gets a proof when enough of n - 1 is known, and in good time.
- That the program finds just what its first version did, lucky finds included, in runs where no
  halving loses every prime. In the others, that the first version's records are still good.
- That the modular arithmetic gives the right values, against the library's big integers. The largest
  limbs are tried at each width down to 40 bits in a product, which is about 18,000 digits, and at
  each width that's screened in the remainders.

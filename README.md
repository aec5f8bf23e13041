# ecfactor

Pulls medium-sized prime factors out of long integers with the elliptic curve method. After trial
division, it tries random curves in two stages, and raises their bounds as they fail.

    stet build -o tmp/ecfactor

Here it is on 2^256 + 1. The seed is random unless you give one.

    $ tmp/ecfactor -q --seed 6 115792089237316195423570985008687907853269984665640564039457584007913129639937
    found 1238926361552897 in stage 2
      to repeat: ecfactor --seed 80 --b1 11000 --b2 1100000 115792089237316195423570985008687907853269984665640564039457584007913129639937
    proven prime    16 digits  1238926361552897
    proven prime    62 digits  93461639715357977769163558199606896584051237541638188580280321

Each find is printed at once, with the command that finds it again. The pieces come last. One that
divides the input several times is written as `7^3`, and one that's `composite` wasn't split.

| Option | What it does |
|-|-|
| `-d`, `--digits N` | Raises the bounds until they suit factors of N digits. The default is 25, and the most is 70 |
| `--seed N` | The first curve's seed, which is Suyama's sigma. Later curves count up from it |
| `--b1 N`, `--b2 N`, `--curves N` | Tries this many curves with fixed bounds. The defaults are B2 = 100 B1 and one curve |
| `-q`, `--quiet` | Doesn't report progress on standard error |

| Label | What it means |
|-|-|
| proven prime | It's below 3.3 × 10^24 and passes the 13 strong tests that are known to decide there, or it has a Pocklington proof |
| probably prime | It passes the Baillie-PSW test, and no proof was found |
| composite | It failed a test that every prime passes |

## Speed
Each core runs eight curves at once in vector registers. A batch of curves is first screened by
faster methods, for the primes that it might catch. There are nearly always none. If there are any,
the two stages are run modulo just those primes, and they decide what's found.

On four cores with AVX-512, a 20-digit factor of a 100-digit number took 0.15 s on average. Giving
up on such a number took 1.2 s and 12 MB with the default effort, and 12 s with `--digits 30`. With
AVX2 alone it's about four times slower. The time grows with the square of the number's length.
Numbers of over about 2,400 digits aren't screened. `slow/load.py` times an evening's mix of numbers.

## What's proved and what's tested
Proved:
- The pieces that the factoring code returns multiply back to the number that it was given. That
  holds whatever the curves compute. Reading the number and printing the pieces are only tested.
- The loops of both stages never allocate. Each batch of curves allocates to set up a stage, and to
  take the common divisors after it.
- Nor do screening's loops, which multiply the point, make the polynomials and evaluate them. It
  allocates to set each of those up, which for the last is once for every 60 points.

Only tested:
- The labels, against division, known pseudoprimes and Python. "Proven prime" relies on published
  theorems and on this tested code.
- That a recorded seed and bounds find the same factor again, and that the number of cores doesn't
  change the output.
- That screening passes on every prime that the stages would catch, against the stages and against
  orders of points.
- That the program finds just what its first version did, lucky finds included.
- That a curve finds each factor that its bounds cover, against orders of points that are worked out
  separately.
- The modular arithmetic, against the library's big integers, including that its floats stay exact.

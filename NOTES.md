# Notes

## Open questions
- The spec doesn't say when to give up. The search stops after the curves for 25-digit factors,
  unless the user asks for another size.
- The spec doesn't say which number a recorded seed is replayed on. A curve can catch several
  primes at once, so a record names the number that was split, which may be a divisor of the input.

## Rules that must always hold
1. The pieces multiply back to my number.
2. No piece is labeled more strongly than the tests support. "Proven prime" has a proof, "probably
   prime" has failed no test, and "composite" has failed one.
3. A recorded seed and bounds find the same factor again, on any machine and any number of cores.
4. A curve doesn't miss a factor that its bounds cover: every prime power up to B1, and one further
   prime up to B2.
5. The inner loop doesn't allocate.

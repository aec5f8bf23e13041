#!/usr/bin/env python3
# Checks that the built program, $PROGRAM, doesn't wait for a stage 2 that its one curve doesn't
# need. Each of these would take it minutes, or far longer.
from helpers import output_of

CASES = [
    (
        "--seed 80 --b1 1000000 --b2 100000000000 2^256+1",
        "found 1238926361552897 in stage 1\n"
        "  to repeat: ecfactor --seed 80 --b1 1000000 --b2 100000000000 2^256+1\n"
        "proven prime    16 digits  1238926361552897\n"
        "proven prime    62 digits  93461639715357977769163558199606896584051237541638188580280321\n",
    ),
    # Stage 1 catches both primes, and then just one with lower bounds.
    (
        "--seed 15 --b1 20000 --b2 1000000000000000 2^67-1",
        "found 193707721 in stage 1\n"
        "  to repeat: ecfactor --seed 15 --b1 10000 --b2 500000000000000 2^67-1\n"
        "proven prime     9 digits  193707721\n"
        "proven prime    12 digits  761838257287\n",
    ),
]

for at, (arguments, expected) in enumerate(CASES):
    for options in arguments, "", "--status":
        output = output_of("--work", f"w{at}", *options.split(), timeout=40)
        assert output == expected, (arguments, options)

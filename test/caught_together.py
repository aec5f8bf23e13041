#!/usr/bin/env python3
# Checks what the built program, $PROGRAM, prints when one curve catches every prime of a number,
# and that each record finds its factor again, on any number of cores.
import re

from helpers import output_of

CASES = [
    # 2750 and 275000 catch both primes, and 1375 and 137500 catch neither.
    (
        "--seed 987900 --b1 11000 19929044463426454121",
        "found 4167399773 in stage 2\n"
        "  to repeat: ecfactor --seed 987900 --b1 2407 --b2 240625 19929044463426454121\n"
        "proven prime    10 digits  4167399773\n"
        "proven prime    10 digits  4782129277\n",
    ),
    (
        "--seed 344 --b1 11000 191147847954610511",
        "found 663664181 in stage 2\n"
        "  to repeat: ecfactor --seed 344 --b1 65 --b2 6446 191147847954610511\n"
        "proven prime    9 digits  288018931\n"
        "proven prime    9 digits  663664181\n",
    ),
    (
        "--seed 618 --b1 11000 37700613355850311",
        "found 355147511 in stage 2\n"
        "  to repeat: ecfactor --seed 618 --b1 183 --b2 18263 37700613355850311\n"
        "proven prime    9 digits  106154801\n"
        "proven prime    9 digits  355147511\n",
    ),
    # There's no stage 2.
    (
        "--seed 995 --b1 11000 --b2 11000 75994727302297159",
        "found 236492671 in stage 1\n"
        "  to repeat: ecfactor --seed 995 --b1 4125 --b2 4125 75994727302297159\n"
        "proven prime    9 digits  236492671\n"
        "proven prime    9 digits  321340729\n",
    ),
    # The primes that are caught together are those of an earlier find.
    (
        "--seed 540 --b1 50000 10694398417287113898964184329161788111010507875482558458294057746373800191499587270920693443510414179",
        "found 163156276805738918452841 in stage 2\n"
        "  to repeat: ecfactor --seed 540 --b1 50000 --b2 5000000 10694398417287113898964184329161788111010507875482558458294057746373800191499587270920693443510414179\n"
        "found 993994911779 in stage 2\n"
        "  to repeat: ecfactor --seed 540 --b1 43750 --b2 4375000 163156276805738918452841\n"
        "proven prime    12 digits  164141963779\n"
        "proven prime    12 digits  993994911779\n"
        "probably prime  77 digits  65546962866898083226177536208405221900987738904266027078474473337809849162219\n",
    ),
    # The first curve's find is printed, and not a later one's.
    (
        "--seed 567 --b1 11000 --curves 20 886272770934906889",
        "found 905525227 in stage 2\n"
        "  to repeat: ecfactor --seed 567 --b1 151 --b2 15040 886272770934906889\n"
        "proven prime    9 digits  905525227\n"
        "proven prime    9 digits  978738907\n",
    ),
    # Halving is enough.
    (
        "--seed 548 --b1 11000 278797547292356041",
        "found 716336617 in stage 2\n"
        "  to repeat: ecfactor --seed 548 --b1 1375 --b2 137500 278797547292356041\n"
        "proven prime    9 digits  389199073\n"
        "proven prime    9 digits  716336617\n",
    ),
    # Lowering each bound by at most 1 loses both primes.
    (
        "--seed 565 --b1 2000 470010529687",
        "composite       12 digits  470010529687\n",
    ),
]

for arguments, expected in CASES:
    for cores in 1, 3:
        output = output_of(*arguments.split(), cores=cores)
        assert output == expected, (arguments, output)
        for lines, record in re.findall(r"^(found .*\n  to repeat: ecfactor (.*)\n)", output, re.M):
            assert output_of(*record.split(), cores=cores).startswith(lines), lines

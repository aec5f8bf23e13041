#!/bin/sh
# Tests the output and exit codes of the built program, $PROGRAM. It runs in an empty folder.
set -eu

"$PROGRAM" 360 > out
diff - out <<END
proven prime    1 digit   2^3
proven prime    1 digit   3^2
proven prime    1 digit   5
END

code=0
"$PROGRAM" twelve > out 2> err || code=$?
test "$code" = 2
test ! -s out

"$PROGRAM" --help | grep -q usage

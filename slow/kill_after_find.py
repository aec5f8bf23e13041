#!/usr/bin/env python3
# Kills the built program, $PROGRAM, five seconds after a find whose round took much longer than
# that, and checks that the round's other curves were kept. It takes about a minute on four cores.
import os
import pathlib
import sys
import tempfile
import time

sys.path.insert(0, str(pathlib.Path(__file__).parent.parent / "test"))
from helpers import output_of, start

os.environ["STET_CORES"] = "4"

with tempfile.TemporaryDirectory() as folder:
    work = ["--work", f"{folder}/w"]
    search = ["-q", "--seed", "6", "--b1", "11000000", "--curves", "64", "10^150+1761"]
    with start(*work, *search) as process:
        found = process.stdout.readline()
        time.sleep(5)
        process.kill()

    assert found.startswith("found 24471770466535461361 "), found
    status = output_of(*work, "--status")
    assert status.startswith(found) and "\ntried 32 curves " in status, status

#!/usr/bin/env python3
# Stops the built program, $PROGRAM, in the middle of real searches, and takes them up again.
import math
import os
import pathlib
import random
import re
import signal
import time

from helpers import run, start

HARD = (2**127 - 1) * (2**107 - 1)
rng = random.Random(1)
os.umask(0o022)
os.environ["STET_CORES"] = "4"


def kill(process):
    process.kill()
    return process.communicate()


def curves_tried(file):
    output, _ = run("--work", file, "--status")
    return sum(map(int, re.findall(r"^tried (\d+) ", output, re.M)))


def test_raising_and_lowering_the_effort():
    n, p15, p25 = 2**257 - 1, 535006138814359, 1155685395246619182673033
    first = f"found {p15} in stage 2\n  to repeat: ecfactor --seed 40 --b1 2000 --b2 200000 {n}\n"
    tried = (
        "tried 32 curves with B1 200 and B2 20000\n"
        "tried 32 curves with B1 2000 and B2 200000\n"
        "tried 96 curves with B1 11000 and B2 1100000\n"
    )
    pieces = f"proven prime    15 digits  {p15}\ncomposite       63 digits  {n // p15}\n"
    finished = first + (
        f"found {p25} in stage 2\n"
        f"  to repeat: ecfactor --seed 317 --b1 50000 --b2 5000000 {n // p15}\n"
        f"proven prime    15 digits  {p15}\n"
        f"proven prime    25 digits  {p25}\n"
        f"proven prime    39 digits  {n // p15 // p25}\n"
    )
    progress = "trying 320 curves on 63 digits, with B1 50000 and B2 5000000\n"

    assert run("-q", "--seed", 6, "-d", 20, "--work", "m257", n) == (first + pieces, "")
    assert os.stat("m257").st_mode & 0o777 == 0o644
    assert run("--work", "m257", "--status") == (first + tried + pieces, "")
    assert run("--work", "m257", "-d", 25) == (finished, progress)
    assert run("--work", "m257", "-d", 10, n) == (f"composite       78 digits  {n}\n", "")
    assert run("--work", "m257", "--status") == (finished, "")


def test_kills_on_any_number_of_cores():
    primes = [65537, 65537, 1000003, 99999989, 10000000019, 535006138814359, 2**61 - 1]
    search = ["--seed", 6, "-d", 25, math.prod(primes) * HARD]
    unbroken, _ = run(*search)

    tried = 0
    for _ in range(25):
        process = start("--work", "killed", *search, cores=rng.randrange(1, 5))
        time.sleep(rng.random() ** 3 / 2)
        output, _ = kill(process)
        assert unbroken.startswith(output), output
        if tried > 0 or os.path.exists("killed"):
            before, tried = tried, curves_tried("killed")
            assert tried >= before

    assert run("--work", "killed", *search)[0] == unbroken
    assert run("--work", "killed") == (unbroken, "")


# This level never ends and has no find, so only the clock makes the runs save.
def test_two_runs_save_as_they_go():
    search = ["--work", "long", "--seed", 6, "--b1", 200, "--curves", 10**15, HARD]
    processes = [start(*search, cores=cores) for cores in (1, 2)]
    try:
        deadline = time.monotonic() + 5
        while not os.path.exists("long") or curves_tried("long") == 0:
            assert time.monotonic() < deadline
            time.sleep(0.01)

        # The run that saved first goes on, and the other stops when it comes to save.
        while all(process.poll() is None for process in processes):
            assert time.monotonic() < deadline + 5
            time.sleep(0.01)
        assert {process.poll() for process in processes} == {None, 74}
    finally:
        for process in processes:
            kill(process)

    total = curves_tried("long") + 3
    _, progress = run("--work", "long", "--curves", total)
    assert progress == "trying 3 curves on 71 digits, with B1 200 and B2 20000\n", progress
    assert curves_tried("long") == total


# While a run saves, it has hidden files beside its work file.
def pause_between_saves(process, file):
    while True:
        process.send_signal(signal.SIGSTOP)
        os.waitpid(process.pid, os.WUNTRACED)
        if os.listdir(file.parent) == [file.name]:
            return
        process.send_signal(signal.SIGCONT)
        time.sleep(0.01)


def test_a_paused_run_leaves_alone_what_came_meanwhile():
    def go_further(file):
        assert run("--work", file, "-d", 25)[0].startswith("found ")

    def put_notes(file):
        file.rename(file.with_name("moved"))
        file.write_text("my notes\n")

    for change in go_further, put_notes:
        file = pathlib.Path(change.__name__, "w")
        file.parent.mkdir()
        n = 1155685395246619182673033 * HARD
        process = start("-q", "--seed", 6, "-d", 25, "--work", file, n, cores=1)
        try:
            pause_between_saves(process, file)
            change(file)
            left = file.read_bytes()
        finally:
            process.send_signal(signal.SIGCONT)
        output, errors = process.communicate()
        assert file.read_bytes() == left
        assert process.returncode == 74 and " digits " not in output, output
        assert str(file) in errors and "something else changed it" in errors, errors


test_raising_and_lowering_the_effort()
test_kills_on_any_number_of_cores()
test_two_runs_save_as_they_go()
test_a_paused_run_leaves_alone_what_came_meanwhile()

# What the scripts here and in slow/ share. Each argument for the program may be text or a number.
import os
import resource
import subprocess
import sys

sys.set_int_max_str_digits(0)


# Starts the built program, which is $PROGRAM unless another is named.
def start(*arguments, cores=None, program=None):
    return subprocess.Popen(
        [program or os.environ["PROGRAM"], *map(str, arguments)],
        env=dict(os.environ, STET_CORES=str(cores)) if cores else None,
        stdout=subprocess.PIPE,
        stderr=subprocess.PIPE,
        text=True,
    )


# Returns standard output and standard error, from a run that has to end with this exit code.
def run(*arguments, exit_code=0, timeout=None, **options):
    with start(*arguments, **options) as process:
        try:
            output, errors = process.communicate(timeout=timeout)
        finally:
            process.kill()
    assert process.returncode == exit_code, (process.returncode, str(arguments)[:200], errors)
    return output, errors


# Returns the standard output of a quiet run.
def output_of(*arguments, **options):
    return run("-q", *arguments, **options)[0]


# Also returns the processor's seconds, which a busy machine changes less than the clock's.
def output_and_time(*arguments, **options):
    before = seconds_used()
    return output_of(*arguments, **options), seconds_used() - before


def seconds_used():
    usage = resource.getrusage(resource.RUSAGE_CHILDREN)
    return usage.ru_utime + usage.ru_stime


# The digests in records.py depend on just what this draws from `rng`.
def random_prime(rng, digits):
    while True:
        n = rng.randrange(10 ** (digits - 1), 10**digits)
        if all(pow(base, n - 1, n) == 1 for base in (2, 3, 5, 7)):
            return n

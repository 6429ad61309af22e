#!/usr/bin/env python3
"""Checks that $PROGRAM takes seconds to compare twenty thousand tests that share setup code."""
import itertools
import os
import random
import subprocess

TEST_COUNT = 20_000

# This is for all the cores together, so it doesn't depend on their number or on other work.
MAX_CPU_SECONDS = 60

# Each of these tests is the one before it, less a branch. No other test contains another by chance.
NEAR_COPIES = range(999, TEST_COUNT, 1000)
MAP = [f"t{i - 1} contains t{i}" for i in NEAR_COPIES]
REDUNDANT = [f"t{i} is covered by t{i - 1}" for i in NEAR_COPIES]

rng = random.Random(1)


def branches(folder, file_count, step):
    return [f"{folder}/{f}.c:{line}" for f in range(file_count) for line in range(20, 1000, step)]


def setup_in(folder):
    return branches(folder, 80, 20) + [f"{folder}/entry.c:{line}" for line in range(130, 190, 2)]


def some_of(names, share):
    is_taken = bytes(byte < share * 256 for byte in range(256))
    return " ".join(itertools.compress(names, rng.randbytes(len(names)).translate(is_taken)))


def check(title, line_of, command="map", expected=MAP):
    """The suite is over a gigabyte long, so it's piped."""
    with open("out", "w+") as out:
        arguments = [os.environ["PROGRAM"], command, "-"]
        process = subprocess.Popen(arguments, stdin=subprocess.PIPE, stdout=out)
        for i in range(TEST_COUNT):
            line = line.rsplit(maxsplit=1)[0] if i in NEAR_COPIES else line_of(i)
            process.stdin.write(f"t{i} 1s 0% optional {line}\n".encode())
        process.stdin.close()
        _, status, usage = os.wait4(process.pid, 0)
        out.seek(0)
        assert status == 0 and out.read().splitlines() == expected, title
    print(f"{title}: {usage.ru_utime:.1f} s of CPU")
    assert usage.ru_utime < MAX_CPU_SECONDS, title


setup, others = setup_in("arch"), branches("fs", 30, 5)
whole_setup = " ".join(setup)

check("setup first", lambda i: f"{whole_setup} {some_of(others, 0.3)}", "redundant", REDUNDANT)
check("setup last", lambda i: f"{some_of(others, 0.3)} {whole_setup}")


def lacking(share, own):
    """Every fiftieth test lacks this share of the setup, beginning with the first."""
    return lambda i: f"{whole_setup if i % 50 else some_of(setup, 1 - share)} {some_of(own, 0.3)}"


check("a few lack most of it", lacking(0.8, others))
check("a few lack some of it, and all are alike", lacking(0.2, others[:600]))

setups = [whole_setup, " ".join(setup_in("mm"))]
both = " ".join(setups)
check("two setups", lambda i: f"{setups[i % 2] if i else both} {some_of(others, 0.3)}")

scattered = branches("fs", 300, 64)
check("scattered branches", lambda i: f"{whole_setup} {some_of(scattered, 0.3)}")

check(
    "the first reaches everything",
    lambda i: f"{both} {some_of(others[:3000], rng.uniform(0.2, 0.8) if i else 1)}",
    expected=[f"t0 contains t{i}" for i in range(1, TEST_COUNT)] + MAP,
)

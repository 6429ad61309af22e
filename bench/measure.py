"""Times builds of the command on a folder from make_load.py, and checks that they agree.

    python3 bench/measure.py FOLDER PROGRAM...

It prints the median time and the peak memory of each job, with the suite in the page cache.
"""
import os
import statistics
import subprocess
import sys
import time

folder, *programs = sys.argv[1:]
suite = os.path.join(folder, "suite")
jobs = {
    "map": ["map", suite],
    "redundant": ["redundant", suite],
    "patch": ["select", suite, os.path.join(folder, "patch")],
    "merge": ["select", suite, os.path.join(folder, "merge")],
}
for size in "patch", "merge":
    diff = ["select", suite, os.path.join(folder, f"{size}.diff"), "--diff"]
    jobs[f"{size} diff"] = diff
    jobs[f"{size} places"] = [*diff, "--places", os.path.join(folder, "places")]


def run(command):
    """Returns the seconds, the megabytes, and all that the command printed and returned."""
    start = time.perf_counter()
    # A child of Python starts with Python's peak memory, so GNU time is asked instead.
    done = subprocess.run(["/usr/bin/time", "-q", "-f", "%M", *command], capture_output=True)
    seconds = time.perf_counter() - start
    *messages, kilobytes = done.stderr.splitlines()
    return seconds, int(kilobytes) / 1024, (done.returncode, done.stdout, messages)


for name, arguments in jobs.items():
    _, _, expected = run([programs[0], *arguments])
    cells = []
    for program in programs:
        runs = []
        while len(runs) < 15 and sum(seconds for seconds, _, _ in runs) < 2:
            runs.append(run([program, *arguments]))
        times, sizes, answers = zip(*runs)
        assert all(answer == expected for answer in answers), f"{program} differs on {name}"
        cells.append(f"{statistics.median(times):7.3f} s {max(sizes):4.0f} MB")
    print(f"{name:12}", " | ".join(cells))

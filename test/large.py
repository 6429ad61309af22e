#!/usr/bin/env python3
"""Runs each command of $PROGRAM on twenty thousand tests, and checks every line that it prints.

It then does the same for a part of them in a file, which is read on all cores, with the branches
out of order. Those are spelled as kcov addresses, and then so that the lanes and the stems run out
while the cores are reading, and last as at first, for a diff. With a file name as its argument, it
only writes the first suite there.
"""
import itertools
import os
import random
import subprocess
import sys
from collections import defaultdict, namedtuple

Test = namedtuple("Test", "name ms flake is_required paths")
rng = random.Random(1)

# A path is a few branches that are always taken together. No two paths share a branch, so comparing
# two tests' paths is the same as comparing their branches.
paths = [
    [f"fs/ext4/file{p // 90}.c:{p % 90 * 40 + k}" for k in range(rng.choice([1, 5, 20, 40]))]
    for p in range(12_000)
]
path_texts = [" ".join(branches).encode() for branches in paths]
places = paths


def make_tests():
    """Most tests are variations on an earlier one, and all share the code that mounts the disk."""
    tests = []
    for i in range(20_000):
        if i < 100 or rng.random() < 0.05:
            taken = set(range(60)) | {int(11_900 * rng.random() ** 2) for _ in range(260)}
        else:
            taken = set(rng.choice(tests).paths)
            taken -= set(rng.sample(sorted(taken), rng.choice([0, 0, 0, 1, 8])))
            taken |= {rng.randrange(11_900) for _ in range(rng.choice([0, 0, 1, 2, 8]))}
        ms = 1 + int(rng.lognormvariate(8, 1.2))
        flake = rng.choice([0, 0, 0, 0, 0, 0.2, 0.5, 1, 3, 20])
        tests.append(Test(f"t{i}", ms, flake, i % 2000 == 7, frozenset(taken)))
    return tests


tests = make_tests()
suite_file = "-"


def write_suite(out):
    for test in tests:
        kind = "required" if test.is_required else "optional"
        out.write(f"{test.name} {test.ms}ms {test.flake}% {kind} ".encode())
        in_order = sorted(test.paths, key=None if suite_file == "-" else lambda p: p * 7919 % 12_007)
        out.write(b" ".join(path_texts[p] for p in in_order) + b"\n")


def run(*arguments, exit_code=0, stderr=None):
    """Returns the words of each line printed. The whole suite is gigabytes long, so it's piped."""
    with open("out", "w+") as out:
        command = [os.environ["PROGRAM"], *arguments]
        process = subprocess.Popen(command, stdin=subprocess.PIPE, stdout=out, stderr=stderr)
        if suite_file == "-":
            write_suite(process.stdin)
        process.stdin.close()
        assert process.wait() == exit_code, arguments
        out.seek(0)
        return [line.split() for line in out]


def find_holders():
    holders = defaultdict(list)
    for test in tests:
        for path in test.paths:
            holders[path].append(test)
    return holders


def find_supersets(holders):
    """A superset has to hold the test's rarest path, and plain sets decide the rest."""
    supersets = {}
    for test in tests:
        candidates = min((holders[path] for path in test.paths), key=len)
        supersets[test.name] = [other for other in candidates if test.paths <= other.paths]
    return supersets


def check_map(supersets):
    first, expected = {}, []
    for test in tests:
        first.setdefault(test.paths, test)
    for test in tests:
        if first[test.paths] is not test:
            expected.append([test.name, "equals", first[test.paths].name])
            continue
        for other in supersets[test.name]:
            if other is not test and first[other.paths] is other:
                expected.append([other.name, "contains", test.name])
    assert sorted(run("map", suite_file)) == sorted(expected)


def check_redundant(supersets, budget_ms):
    lines = run("redundant", suite_file, "--budget", f"{budget_ms}ms")
    stand_ins = {words[0]: words[-1] for words in lines}
    required_ms = sum(test.ms for test in tests if test.is_required)

    def is_affordable(test):
        return test.is_required or test.ms + required_ms <= budget_ms

    for test in tests:
        choices = {
            other.name: other.ms
            for other in supersets[test.name]
            if other is not test and other.name not in stand_ins and not test.is_required
            and (other.flake <= 1 or other.flake <= test.flake)
            and (is_affordable(other) or not is_affordable(test))
        }
        if test.name in stand_ins:
            assert choices[stand_ins[test.name]] == min(choices.values()), test.name
        else:
            assert not choices, test.name


def check_select(holders, changed_paths):
    changes = [(branch, path) for path in changed_paths for branch in paths[path]]
    with open("changes", "w") as out:
        out.write("\n".join(branch for branch, _ in changes))
    lines = run("select", suite_file, "changes", exit_code=1)

    running = {words[1] for words in lines if words[0] == "run"}
    ms_left = 600_000 - sum(test.ms for test in tests if test.name in running)
    assert ms_left >= 0
    assert all(test.name in running for test in tests if test.is_required)

    expected = {}
    for path in changed_paths:
        reaching = {test.name for test in holders[path]}
        if reaching & running:
            expected[path] = ("covered", reaching & running)
        elif reaching:
            assert all(test.ms > ms_left for test in holders[path]), path
            expected[path] = ("skipped", reaching)
        else:
            expected[path] = ("untested", None)

    outcomes = lines[len(running):]
    assert len(outcomes) == len(changes)
    for words, (branch, path) in zip(outcomes, changes):
        outcome, names = expected[path]
        assert words[:2] == [outcome, branch] and (names is None or words[3] in names), words


def check_also():
    """Names every test, which is far more than the budget has room for."""
    with open("err", "w+") as err:
        options = [f"--also={test.name}" for test in reversed(tests)]
        lines = run("select", suite_file, os.devnull, *options, exit_code=1, stderr=err)
        err.seek(0)
        left_out = [line.split(": ")[1].split()[0] for line in err if line.startswith("asked for")]

    running = {test.name for test in tests if test.is_required}
    ms_left = 600_000 - sum(test.ms for test in tests if test.is_required)
    for test in sorted(tests, key=lambda test: test.flake > 1):
        if not test.is_required and test.ms <= ms_left:
            running.add(test.name)
            ms_left -= test.ms

    assert left_out == [test.name for test in tests if test.name not in running]
    assert [(words[1], words[3]) for words in lines] == [
        (test.name, "required" if test.is_required else "asked")
        for test in tests
        if test.name in running
    ]


def check_diff(has_places):
    """Each edit is of one path's lines. The places are those that the branches first had."""
    changed = [p for p in range(1, len(paths), 29) if p % 90]
    with open("changes", "w") as out:
        out.writelines(f"{branch}\n" for p in changed for branch in paths[p])
    with open("patch", "w") as out:
        for file, group in itertools.groupby(changed, key=lambda p: p // 90):
            out.write(f"--- a/fs/ext4/file{file}.c\n+++ b/fs/ext4/file{file}.c\n")
            out.writelines(f"@@ -{p % 90 * 40},40 +1,0 @@\n" + "-old\n" * 40 for p in group)
    with open("places", "w") as out:
        for p in filter(lambda p: p % 90, range(len(paths))):
            out.writelines(f"{branch} {place}\n" for branch, place in zip(paths[p], places[p]))

    # Without places, the branches that no test reaches can't be seen, but their edits can.
    expected = run("select", suite_file, "changes", exit_code=1)
    options = ["--diff", "--places", "places"] if has_places else ["--diff"]
    if not has_places:
        spans = {paths[p][0]: f"{paths[p][0]}-{p % 90 * 40 + 39}" for p in changed}
        expected = [
            ["untested", spans[words[1]]] if words[0] == "untested" else words
            for words in expected
            if words[0] != "untested" or words[1] in spans
        ]
    assert run("select", suite_file, "patch", *options, exit_code=1) == expected


def check_all():
    holders = find_holders()
    supersets = find_supersets(holders)
    check_map(supersets)
    check_redundant(supersets, 600_000)
    # About half of the tests take over 3 s.
    check_redundant(supersets, 3000 + sum(test.ms for test in tests if test.is_required))
    check_select(holders, range(0, len(paths), 97))
    check_select(holders, range(len(paths)))


def check_file(test_count, names):
    """Checks the first tests in a file, with each branch renamed to the next of these names."""
    global paths, path_texts, tests, suite_file
    paths = [[next(names) for _ in branches] for branches in paths]
    path_texts = [" ".join(branches).encode() for branches in paths]
    tests, suite_file = tests[:test_count], "suite"
    with open(suite_file, "wb") as file:
        write_suite(file)
    check_all()
    check_diff(has_places=paths != places)


def crowded_name(number):
    """Half are addresses with no gaps between them, and the rest have a stem each."""
    return hex(0xFFFFFFFF81400000 + number // 2) if number % 2 else f"file{number}.c:57"


if len(sys.argv) > 1:
    with open(sys.argv[1], "wb") as file:
        write_suite(file)
else:
    check_all()
    check_diff(has_places=False)
    check_also()

    addresses = itertools.accumulate(rng.choice([5, 5, 9, 30]) for _ in itertools.count())
    check_file(1500, (hex(0xFFFFFFFF81400000 + offset) for offset in addresses))
    check_file(600, map(crowded_name, itertools.count()))
    check_file(300, itertools.chain.from_iterable(places))

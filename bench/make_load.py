"""Writes a kernel subsystem's suite of 20,000 tests, a patch and a merge, for timing.

    python3 bench/make_load.py FOLDER lines|kcov sorted|entered [SEED]

Branches are spelled as fs/ext4/inode.c:57 or as 0xffffffff81400a3c. A test lists them sorted, or
with its functions in the order that it entered them. The patch and the merge are lists of branches.
There's also a diff of each size, and a file of places.
"""
import itertools
import os
import random
import sys

folder, spelling, order = sys.argv[1:4]
rng = random.Random(int(sys.argv[4]) if len(sys.argv) > 4 else 1)

FOLDERS = "ext4 jbd2 xfs btrfs nfs f2fs ocfs2 gfs2".split()
FILES = """inode super namei dir file balloc ialloc extents extents_status mballoc xattr acl ioctl
    resize fsync journal commit recovery checkpoint page-io readpage inline migrate mmp sysfs""".split()
FUNCTION_COUNT, SETUP_COUNT = 10_000, 30
places = {}  # each branch's path and line


def make_functions():
    """Returns the names of each function's branches, of which there are 20 on average."""
    functions, address = [], 0xFFFFFFFF81400000
    for source in itertools.product(FOLDERS, FILES):
        line = 20
        for _ in range(FUNCTION_COUNT // (len(FOLDERS) * len(FILES))):
            names = []
            for _ in range(rng.randint(4, 36)):
                line += rng.randint(1, 6)
                address += rng.randint(5, 48)
                names.append("fs/%s/%s.c:%d" % (*source, line) if spelling == "lines" else hex(address))
                places[names[-1]] = ("fs/%s/%s.c" % source, line)
            functions.append([name.encode() for name in names])
            line += rng.randint(5, 30)
            address = (address + 47) // 16 * 16
    return functions


functions = make_functions()
by_popularity = rng.sample(range(FUNCTION_COUNT), FUNCTION_COUNT)


def any_function():
    return by_popularity[int(FUNCTION_COUNT * rng.random() ** 2)]


def any_path(function):
    names = functions[function]
    return names[:1] + [name for name in names[1:] if rng.random() < 0.62]


setup = {function: any_path(function) for function in by_popularity[:SETUP_COUNT]}


def fresh_test():
    """A test maps each function that it enters, in order, to the branches that it takes there."""
    taken = dict(setup)
    for _ in range(rng.randint(210, 420)):
        function = any_function()
        taken.setdefault(function, any_path(function))
    return taken


def variation_on(other):
    taken, kind = dict(other), rng.random()
    own = list(taken)[SETUP_COUNT:]
    if kind < 0.7:
        for function in rng.sample(own, rng.randint(0, 6)):
            del taken[function]
    if kind > 0.55:
        for _ in range(rng.randint(1, 8)):
            function = any_function()
            taken.setdefault(function, any_path(function))
    if kind > 0.85:
        for function in rng.sample(own, 4):
            taken[function] = any_path(function)
    return taken


def write_suite(out):
    tests = []
    for i in range(20_000):
        taken = fresh_test() if i < 50 or rng.random() < 0.15 else variation_on(rng.choice(tests))
        tests.append(taken)
        ms = 50 + int(min(rng.lognormvariate(8.3, 1.4), 600_000))
        flake = rng.choice([2, 5, 20]) if rng.random() < 0.2 else rng.choice([0, 0, 0.1, 0.5])
        kind = "required" if i % 2000 == 7 else "optional"
        names = list(itertools.chain.from_iterable(taken.values()))
        if order == "sorted":
            names.sort()
        out.write(f"ext4/{i:05} {ms}ms {flake}% {kind} ".encode() + b" ".join(names) + b"\n")


def write_changes(name, count):
    changes = {}
    while len(changes) < count:
        names = rng.choice(functions)
        changes.update(dict.fromkeys(rng.sample(names, rng.randint(1, len(names)))))
    with open(os.path.join(folder, name), "wb") as out:
        out.writelines(branch + b"\n" for branch in list(changes)[:count])


def write_diff(name, file_count, edits_per_file):
    last_lines = dict(places.values())
    with open(os.path.join(folder, name), "w") as out:
        for path in rng.sample(sorted(last_lines), file_count):
            out.write(f"--- a/{path}\n+++ b/{path}\n")
            for line in sorted(rng.sample(range(1, last_lines[path], 30), edits_per_file)):
                count = rng.randint(1, 25)
                out.write(f"@@ -{line},{count} +{line} @@\n" + "-old\n" * count + "+new\n")


os.makedirs(folder, exist_ok=True)
with open(os.path.join(folder, "suite"), "wb") as file:
    write_suite(file)
write_changes("patch", 200)
write_changes("merge", 5000)
write_diff("patch.diff", 10, 7)
write_diff("merge.diff", 100, 18)
with open(os.path.join(folder, "places"), "w") as file:
    file.writelines(f"{name} {path}:{line}\n" for name, (path, line) in places.items())

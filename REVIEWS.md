# Reviews

## 2027-01-08, of 8f7dfe0

### What I tried
- About 9,500 generated suites, some large enough for several cores, against a separate model on plain sets. They went through `map`, `redundant` and `select`, from files and pipes, with lists, diffs, `--around`, `--places` and `--also`. They had ties, zero times, exact budgets, CRLF, odd branch names, and hunk lines that look like headers. No answer differed.
- Real output of `git diff`, `git format-patch` and `diff -ru`: renames, copies, deletions, binaries, a link, a submodule, a series, a patch inside a patch or its message, one patch twice, and a diff cut at every line.
- A suite that's cut short, doubled, reached by a link, or touched or replaced while it's read. The program piped into itself, a full disk, and odd times, rates and `--also` names.
- Both bench suites of 20,000 tests (1.5 and 1.8 GB), and 20,000 tests that are identical, disjoint, nested, nearly full or all tied. Nothing panicked, and nothing took 3 s.

### Bug: a new file that git shows as an edited copy is called covered
The suite is `ta 1s 0% optional a.c:2`. The patch leaves a.c alone, and adds n.c, which is a.c with one line changed. `git diff -C -C` (`--find-copies-harder`) writes it like this:

    diff --git a/a.c b/n.c
    similarity index 75%
    copy from a.c
    copy to n.c
    --- a/a.c
    +++ b/n.c
    @@ -1,4 +1,4 @@
     1
    -2
    +x
     3
     4

- **Right answer:** `select SUITE PATCH --diff` prints `untested n.c` and exits with 1, as it does for plain `git diff` of the same commit. README.md says that a new file is `untested PATH`, and SPEC.md that the changes that no test reaches are listed.
- **What it did:** it printed `run ta 1s` and `covered a.c:2 by ta`, counted 0 untested, and exited with 0. It never named n.c.

The diff's ticket spoke of new files only as those "from `/dev/null`", and didn't mention copies. If the commit also edits a.c, a single `-C` is enough to show the copy, and the diff is refused as two entries for one path. NOTES.md allows that, but README.md's advice to use one diff doesn't help.

### For the owner to decide
I saw each of these. They follow the rules as written, but could hurt.

In these, part of a patch goes unreported, with no warning, and `select --diff` can exit with 0:
1. `git diff --word-diff`, on code that's indented with spaces. Every line reads as context, and a hunk with no edit is accepted, so nothing is changed.
2. A file's second hunk, if its header has lost the `-`, as in `@@ 17,7 +17,7 @@`. It counts as text between hunks, although README.md says that a damaged header is refused. So does a `-` line just past a hunk's counts, as after editing a patch by hand.
3. A diff that's cut at the end of a hunk, or a `diff -u` that's cut just after the next file's `---` line. README.md gives this limit only for suites.
4. A file that's added or deleted under `diff -ru` without `-N`, and a submodule under `git diff --submodule=log`.

The others:

5. Deleting the redundant tests can make a patch too slow to check, since each stand-in only has to be affordable alone. Take `a 1s … x`, `b 1s … y`, `A 6m … x p` and `B 6m … y q`. Both `a` and `b` are called redundant. Without them, a patch to `x` and `y`, which needed 2s, skips `y`.
6. A named unreliable test can lose its place to a test that nobody named. With `old 5s 0% optional x`, `repro 1s 20% optional y`, a change to `x` and `--also repro --budget 5s`, `repro` is left out, with a message and exit 1. A race's reproducer is often unreliable. This is the second open question in NOTES.md.
7. A change that's reached only by a test that fails 100% of its runs is covered, marked `unreliable`, and the exit code is 0.
8. A suite that's cut at the end of a line gets an answer. A required test is also lost in silence if its name begins with `#`, or if it follows a lone CR in a comment.

## 2027-01-08, a second review, of b37ead8
The code hasn't changed since the review above, so its bug is still open. I looked where it didn't.

### What I tried
- Suites of 20,000 tests that share their setup code and are otherwise unlike each other, with line numbers and with kcov addresses. Also 20,000 tests of 0s with `PATH:LINE:COLUMN` branches.
- 400 generated suites against plain sets, for `map` and for `select`'s outcomes, with names that strain the reader: over 16,384 different beginnings, every address in a range, lengths around 64 bytes, bare numbers, Unicode spaces, bytes that aren't UTF-8, and form feeds or CRs between words. No answer differed.
- 4,000 small suites against the best possible run.
- More of git's and diff's output: `-B`, `-D`, `-U0`, `-W`, `--no-prefix`, `--relative`, `--color`, a file that becomes a link, a merge with conflicts, mails with attachments, interdiffs or cover letters, and `diff -ruN`.
- Closed or half-read standard streams, folders as inputs, one core, extreme option values, and a suite with a stretch of zero bytes. Nothing panicked.

### Bug: `map` and `redundant` take minutes when tests share setup code and then take different branches of the same code
This writes 20,000 tests in 1.5 GB, the size that README.md gives times for. Each reaches the same 3,950 setup branches, and then about 30% of 5,880 others:

    import random
    random.seed(1)
    setup = [f"arch/{f}.c:{n}" for f in range(80) for n in range(20, 1000, 20)]
    setup += [f"arch/entry.c:{n}" for n in range(130, 190, 2)]
    rest = [f"fs/{f}.c:{n}" for f in range(30) for n in range(20, 1000, 5)]
    for i in range(20000):
        taken = [b for b in rest if random.random() < 0.3]
        print(f"t{i} 1s 0% optional", *setup, *taken)

- **Right answer:** no test contains another, found in seconds. README.md gives 0.35 s for a suite of this size, and "up to about 6 s" for its slowest case, which this isn't. The very same tests, printed as `*taken, *setup`, take under 7 s for either command.
- **What it did:** the answer was right, but `redundant` took 217 s and `map` took 238 s, on four cores with the file in the page cache.

Suites that are less regular are slow too. With functions shaped like those in bench/make_load.py, about 2,600 setup branches, and 250 more functions that every test enters, `redundant` took 59 s, with line numbers and with kcov addresses. Many inputs to one parser or verifier could look like that. If each test enters only 30% of the other functions, it takes under 2 s. `select` isn't affected.

### For the owner to decide
I saw each of these. They follow the rules as written, but could hurt.

In these, `select --diff` exits with 0 and gives no warning:
1. Under `git diff --no-prefix`, an edit to line 2 of `sub/a.c` is `covered a.c:2`, by a test of a different file. The test that reaches `sub/a.c:2` isn't run.
2. If b.c is edited and moved over a.c, `git format-patch -B -M` shows only the rename. So a.c is never named, and its test isn't run, as it is for plain `git diff`.
3. `git diff --cached` during a conflict says `* Unmerged path a.c`, and `diff -ruN` has a like note for a file that became a folder. Beside another file's hunks, both are ignored.
4. Rewriting all 200 lines of a file, of which tests reach only line 2, gives `covered a.c:2` and 0 untested. README.md gives this limit.

The others:

5. If the required tests are over the budget, `redundant` stops protecting quick tests, and doesn't say so. With a required test of 11m, it drops `quick 1s … x` for `soak 25h … x y`. That can happen to anyone who gives a larger `--budget` only to `select`.
6. Zero bytes that overwrite a line's end and the next test's first four fields, as a crash can leave, pass for a branch. The required test on that second line vanished, and the first test got its branches. Then `redundant` dropped the only other test that reached one of them, and exited with 0.
7. Covering a branch a second time can come before covering another at all. Take `R 1s 5% required x1 x2`, `A 6m 0% optional x1 x2` and `B 6m 0% optional y`, with all three branches changed. `select` runs R and A and skips `y`, although R and B would cover everything.
8. Among unreliable tests, time counts before the flake rate. For one branch, `select` picks a 1s test that fails 100% of its runs over a 2s one that fails 1.1%, although `redundant` says to drop the first for the second.
9. With a budget that's just enough for the best run, `select` skipped a branch in 103 of the 4,000 small suites. One has tests of `1m … h`, `9m … f g`, `3m … a h` and `3m … a g`. With `--budget 12m` it uses 4m and skips `f`, although the second and third cover everything.

A new file from `diff -ruN` is `untested n.c:1-1`, where README.md says `untested PATH`. It's still reported, so that does no harm.

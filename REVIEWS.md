# Reviews

## 2027-01-08, of 8f7dfe0

### What I tried
- About 9,500 generated suites, some large enough for several cores, against a separate model on plain sets. They went through `map`, `redundant` and `select`, from files and pipes, with lists, diffs, `--around`, `--places` and `--also`. They had ties, zero times, exact budgets, CRLF, odd branch names, and hunk lines that look like headers. No answer differed.
- Real output of `git diff`, `git format-patch` and `diff -ru`: renames, copies, deletions, binaries, a link, a submodule, a series, a patch inside a patch or its message, one patch twice, and a diff cut at every line.
- A suite that's cut short, doubled, reached by a link, or touched or replaced while it's read. The program piped into itself, a full disk, and odd times, rates and `--also` names.
- Both bench suites of 20,000 tests (1.5 and 1.8 GB), and 20,000 tests that are identical, disjoint, nested, nearly full or all tied. Nothing panicked, and nothing took 3 s.

### Bug: a new file that git shows as an edited copy is called covered
The suite is `ta 1s 0% optional a.c:2`. The patch leaves a.c alone, and adds n.c, which is a.c with one line changed. `git diff -C -C` (`--find-copies-harder`) writes it like this:

    diff --git a/a.c b/n.c
    similarity index 75%
    copy from a.c
    copy to n.c
    --- a/a.c
    +++ b/n.c
    @@ -1,4 +1,4 @@
     1
    -2
    +x
     3
     4

- **Right answer:** `select SUITE PATCH --diff` prints `untested n.c` and exits with 1, as it does for plain `git diff` of the same commit. README.md says that a new file is `untested PATH`, and SPEC.md that the changes that no test reaches are listed.
- **What it did:** it printed `run ta 1s` and `covered a.c:2 by ta`, counted 0 untested, and exited with 0. It never named n.c.

The diff's ticket spoke of new files only as those "from `/dev/null`", and didn't mention copies. If the commit also edits a.c, a single `-C` is enough to show the copy, and the diff is refused as two entries for one path. NOTES.md allows that, but README.md's advice to use one diff doesn't help.

### For the owner to decide
I saw each of these. They follow the rules as written, but could hurt.

In these, part of a patch goes unreported, with no warning, and `select --diff` can exit with 0:
1. `git diff --word-diff`, on code that's indented with spaces. Every line reads as context, and a hunk with no edit is accepted, so nothing is changed.
2. A file's second hunk, if its header has lost the `-`, as in `@@ 17,7 +17,7 @@`. It counts as text between hunks, although README.md says that a damaged header is refused. So does a `-` line just past a hunk's counts, as after editing a patch by hand.
3. A diff that's cut at the end of a hunk, or a `diff -u` that's cut just after the next file's `---` line. README.md gives this limit only for suites.
4. A file that's added or deleted under `diff -ru` without `-N`, and a submodule under `git diff --submodule=log`.

The others:

5. Deleting the redundant tests can make a patch too slow to check, since each stand-in only has to be affordable alone. Take `a 1s … x`, `b 1s … y`, `A 6m … x p` and `B 6m … y q`. Both `a` and `b` are called redundant. Without them, a patch to `x` and `y`, which needed 2s, skips `y`.
6. A named unreliable test can lose its place to a test that nobody named. With `old 5s 0% optional x`, `repro 1s 20% optional y`, a change to `x` and `--also repro --budget 5s`, `repro` is left out, with a message and exit 1. A race's reproducer is often unreliable. This is the second open question in NOTES.md.
7. A change that's reached only by a test that fails 100% of its runs is covered, marked `unreliable`, and the exit code is 0.
8. A suite that's cut at the end of a line gets an answer. A required test is also lost in silence if its name begins with `#`, or if it follows a lone CR in a comment.

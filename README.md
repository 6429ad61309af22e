# covers

Compares every test's branch coverage with every other's, finds the redundant tests, and picks a short run for a patch.

    stet build -o tmp/covers

## The input
A suite has a line for each test: its name, its running time, how often it fails at random, `required` or `optional`, and then the branches that it exercises. A branch is a word, such as `inode.c:57` or a kcov address. These lines are from demo/suite.txt:

    # name          time   flakes  kind      branches
    smoke           2s     0%      required  super.c:40 inode.c:12
    stress          20s    15%     optional  super.c:40 namei.c:21 journal.c:9

A test's line is refused if it has a *stray word* after its kind: one that begins with `#`, or is exactly `required` or `optional`. That catches a comment at the end of a line, and two tests' lines that are run together. `a#1`, `required.c:3` and `Optional` are branches.

A list of changes is just branches, spelled as in the suite, with spaces or newlines between them. Either file may be `-` for standard input, so a compressed suite can be piped in.

A suite that isn't empty has to end with a newline, even after a comment or a blank line, so one that's cut inside a line is refused. A cut at the end of a line, or before the first, can't be seen, so use `set -o pipefail` with a pipe.

A line with a zero byte anywhere in it is refused, even a comment, since a crash can leave zeros where a test was.

A test is *unreliable* if it flakes more than `--flake-limit`, which is 1% by default.

## Which tests contain which
    $ tmp/covers map demo/suite.txt | grep write-large
    write-large contains smoke
    write-large contains mount
    write-large contains write-small
    write-large-v2 equals write-large

Tests with the same coverage are listed as equal to the first of them, which stands for them all in the `contains` lines.

## Which tests can go
    $ tmp/covers redundant demo/suite.txt
    mount is covered by smoke
    write-small is covered by write-large
    write-large-v2 is covered by write-large
    redundant: 3 of 8 tests, 55s of 27m5s

All of these can be dropped together. An optional test is listed if one test that stays has all of its branches, is either reliable or no flakier than it, and meets the budget's rule below. So `rename` stays, although `stress` contains it.

`redundant` takes the same `--budget` as `select`, which is 10 minutes by default. A test is *affordable* if it's required, or if its time plus that of all the required tests is at most the budget. An affordable test is dropped only for an affordable one, so a 1s test stays although a 25m one contains it.

## What to run for a patch
    $ tmp/covers select demo/suite.txt demo/changes.txt --budget 10m
    run smoke 2s required
    run write-small 4s
    run rename 3s
    run stress 20s unreliable
    covered inode.c:57 by write-small
    covered namei.c:21 by rename
    covered journal.c:9 by stress unreliable
    skipped resize.c:130 needs resize 25m0s
    untested xattr.c:7
    run: 4 tests, 29s of 10m0s
    changed branches: 3 covered, 1 skipped for time, 1 untested

The required tests always run. Reliable tests are added next, and unreliable ones get the branches and the time that are left. The budget is 10 minutes by default. The search is greedy, so the run is quick but not always the quickest.

Summaries go to standard error, so `awk '$1 == "run" { print $2 }'` gives a test runner its list. The exit code is 1 if a change isn't covered, a named test is left out or the required tests are over the budget, 2 for bad input, 3 if output was lost, and 141 if its reader went away, as after `| head`.

## Naming a test to run as well
`--also NAME` adds a test to the run, such as the one that showed the bug. NAME is the test's whole name, byte for byte. The option may be repeated, and works with a list or a diff.

    $ tmp/covers select demo/suite.txt demo/changes.txt --also write-large
    run smoke 2s required
    run write-large 45s asked
    run rename 3s
    run stress 20s unreliable
    covered inode.c:57 by write-large
    covered namei.c:21 by rename
    covered journal.c:9 by stress unreliable
    skipped resize.c:130 needs resize 25m0s
    untested xattr.c:7
    run: 4 tests, 1m10s of 10m0s
    changed branches: 3 covered, 1 skipped for time, 1 untested

A named test joins before tests are picked for the changes, even if it reaches none, so here `write-small` isn't needed. Naming a required test changes nothing. A name that no test has gets exit 2 and no answer.

Naming a test doesn't lift these two rules:
- Only required tests may go over the budget. A named test that doesn't fit is left out, and `select` exits with 1. For `--also resize`, standard error says `asked for, but left out for time: resize 25m0s`. Raise `--budget` to make room.
- An optional unreliable test never keeps a reliable one out. So if it's named, it joins after the reliable tests are picked, and before other unreliable ones. Its changed branches still get a reliable test, if one fits.

## Selecting from a diff
With `--diff`, the changes are a unified diff, as from `git diff`, `git format-patch` or `diff -u`. It has to be against the code that the suite was recorded on. Word diffs, as from `git diff --word-diff`, aren't supported.

    $ tmp/covers select demo/suite.txt demo/patch.diff --diff
    run smoke 2s required
    run write-small 4s
    covered inode.c:57 by write-small
    untested inode.c:59-59
    untested xattr.c
    run: 2 tests, 6s of 10m0s
    changed branches: 1 covered, 0 skipped for time, 2 untested

A file's PATH is its old path, less everything through its first `/`. But a `diff --git` entry's paths are taken whole if it has no prefixes, as under `git diff --no-prefix`. That's so if the two paths on that line are the same, or if its `rename from` or `copy from` line gives exactly the first of them. Each entry is judged alone.

An *edit* is an unbroken run of removed and added lines. Its lines are the old ones that it removes. If it only adds, they're the old lines on each side of it, or line 1 at a file's top. It changes the suite's branches on those lines, which are spelled `PATH:LINE` or begin `PATH:LINE:`.

| Option | What it does |
|-|-|
| `--prefix TEXT` | Puts TEXT before each of the diff's PATHs. |
| `--around N` | Also changes the branches within N lines of an edit's lines. |
| `--places FILE` | Says where branches are, as for kcov addresses, and spelling no longer counts. Its lines are blank or `BRANCH PATH:LINE`, and a branch may have several. One of the three inputs may be `-`. |

Changes come in order of edit, then line, then bytes, and each branch is listed once. An edit that changes no branch is `untested PATH:FIRST-LAST`. A new file, or a `diff --git` entry with no hunk, such as a binary or a bare rename, is `untested PATH`, by its new path. An entry with `copy from` in its header is a new file, so it changes none of its source's branches, and that source may also be edited or copied again.

These are the limits of what it can tell you:
- `covered` speaks of the old code. The test reached that branch before the patch, and may not reach the lines that the patch adds.
- Without `--places`, only the branches that some test reaches are known. So an unreached branch can't be seen in an edit that also changes a reached one.
- Unless git's header shows that it has no prefixes, a path loses its first folder, even a real one. So `diff -u sub/a.c sub/a.c.new`, or `git diff --no-index --no-prefix` of those files, is read as an edit of `a.c`. Put the folder back with `--prefix sub/`.
- `diff -r` gives no entry to a binary file, or to one that's only in one tree, so those aren't reported. Git's diffs have them.

An empty diff changes nothing. These are refused, with the file and a line number:
- A diff or a file of places with no last newline, or a bad line of places.
- A hunk that can't meet its counts, a `---` and `+++` pair with no hunk, or a hunk header that's damaged, is from a merge, or isn't under such a pair.
- A hunk with no removed or added line, even in a new file.
- A path that's quoted, or has a space or a control character.
- Two entries with hunks for one old PATH, as in a series, since the later one's line numbers don't fit the suite. Use one diff of the whole series.
- Text that has no entry at all.

## Speed
These times are for 20,000 tests that each reach about 4,000 of 200,000 branches, in a file of 1.5 to 1.8 GB that's in the page cache. They're from four busy cores, which take 0.07 s just to read the file.

| Command | Time | Memory |
|-|-|-|
| `map` or `redundant` | 0.35 s | 50 MB, or 40 MB for kcov addresses |
| `select`, for 200 changes | 0.17 s | 11 MB |
| `select`, for 5,000 changes | 0.23 s | 15 MB |
| `select --diff`, for 70 edits that change 200 branches | 0.22 s | 15 MB, or 25 MB with 200,000 places |
| `select --diff`, for 1,800 edits that change 5,000 | 0.5 s, or 0.3 s with places | 40 MB |

`bench/make_load.py` writes such a suite, and `bench/measure.py` times builds on it.

Coverage is kept as rows of bits, and a test that's a variation on another keeps only its differences. Every pair of tests is compared on a summary of their rows, 512 pairs at a time, with AVX2 or AVX-512 where the processor has them. The pairs that pass are then compared exactly, beginning where the smaller test last differed from another, so branches that most tests share are seldom read.

The answers are the same in these cases, but they cost more:
- A pipe is read on one core, and takes about a second. A file is read on all of them, even after `<`.
- `map` and `redundant` are quickest on branches that differ in their last few digits, as line numbers and addresses do. Other names, such as hashes, take several times the time and the memory.
- If no test is like another, they take about 145 MB. That grows as a test's branches lie farther apart, and was 650 MB with 20 to 64 lines between them.
- If there are only a few thousand branches, and every test reaches nearly all of them, the summaries rule out few pairs, and they take up to about 6 s.
- Looking for stray words takes about 0.01 s, but 0.15 s if most branches have the size and the first and last letters of `required` or `optional`.
- `select` slows down when a run needs thousands of tests, and took 20 s for 400,000 changes.
- A diff of every other line of every file takes 3 s and 280 MB. A diff is held in memory, and an `--around` of thousands costs about 12 µs for each edit.

Tests that share setup code and then take different branches of the same code all pass the summaries. These times are for `redundant` on 20,000 of them, and `map` is much the same. They're from four quicker cores, on which the first row above takes 0.14 s.

| Besides 3,950 setup branches, each test reaches | Time | Memory |
|-|-|-|
| 30% of 5,880 others, listed before or after the setup | 0.25 s | 420 MB |
| The same, and a few tests lack the setup | 0.3 s, or 2 s if they lack scattered parts of it | 420 MB |
| 90% of the others | 2.5 s | 160 MB |

## What's proved, and what's tested
The proofs are about the answers that are given. That a command always gets to its answer, with no panic, and how long it takes, are only tested.

### Proved
The numbers are those of the rules in NOTES.md, and each line gives the part of its rule that's proved. A test's *row* is its coverage, as bits. Each function's claims are at its top.

| Rule | For any suite | Where |
|-|-|-|
| 1 | A test's row holds each branch on its line, and no others. | `Reader.read_row` |
| 1 | One row contains another exactly when its test has all of the other's branches, provided that the cores that read them share one list of branch names. | `rows_compare_as_their_words`, `reader_keeps_to_journal` |
| 1 | Every pair of rows in which one contains the other is found, and no other pair. | `subsets_of_each` |
| 1 | The test that's found for `equals` is the first with the same branches. | `first_equal` |
| 2 | Dropping all the redundant tests loses no branch. Each one's stand-in stays, and contains it. A test with no branches stays. | `find_stand_ins` |
| 3 | No branch loses its last reliable test. A stand-in is reliable, or else no flakier than the test that it replaces. | `find_stand_ins` |
| 3 | If no reliable test in the run reaches a changed branch, none that reaches it would fit, even with the optional unreliable tests taken out. | `plan` |
| 4 | A required test is never redundant, and is in every run. | `find_stand_ins`, `plan` |
| 5 | If a list of changes is accepted, the changed branches are exactly its words, once each. | `suite.read_changes` |
| 5 | With a list of changes or `--places`, exactly the changed branches are found on a test's line. | `Changes.of`, `Changes.read_row` |
| 5 | Every changed branch gets one outcome. It's covered if a test in the run reaches it, untested if no test does, and otherwise skipped. | `plan` |
| 5 | A covered branch names the quickest reliable test in the run that reaches it, or else the quickest unreliable one. A skipped one names the quickest test that reaches it. | `plan` |
| 6 | A run fits its budget unless only required tests are in it, and no test that reaches a skipped branch would still fit. | `plan` |
| 7 | If the text that was read from a suite stops inside a line, it's marked as bad. | `Part.add_lines` |
| 7 | A stray word is found among a line's branches exactly when there is one. | `has_stray_word` |
| 8 | No branch loses its last affordable test, or its last that's both affordable and reliable. An affordable test's stand-in is affordable, though several stand-ins may not fit in one run. | `find_stand_ins` |
| 9 | A hunk that's accepted has as many old and new lines as its header says. Each run of removed and added lines in it is an edit with the right lines, and there's no other edit. | `read_body`, `edits_in` |
| 9 | Without `--places`, a branch is on a line exactly when it's spelled `PATH:LINE` or begins `PATH:LINE:`. | `spelled_in` |
| 9 | The search of a test's line for a diff's branches misses no changed one, and finds only branches on that line. | `Sieve.of`, `Sieve.sift` |
| 9 | Of the branches that were found in the suite or in `--places`, exactly those on or around an edit's lines are changed, and each is listed once. An edit is itself listed as untested exactly when it changes none. | `Impact.of`, `Impact.full_plan` |
| 10 | Of the branches that were found on a test's line, exactly the changed ones count toward the run. Listing the untested edits doesn't change the run. | `renumbered`, `Impact.full_plan` |
| 11 | `select --diff` prints no answer until the diff is accepted. If the text that was read stops inside a line, it's refused. | `select_for_diff`, `read_edits` |
| 12 | The names for `--also` are accepted exactly when each is a test's, and just those tests count as named. | `find_asked` |
| 12 | A named reliable test is left out only if it doesn't fit beside the run's required tests and its named reliable ones. A named unreliable test is left out only if it doesn't fit beside the run's required, reliable and named tests. | `plan` |
| 12 | Exactly the named tests that don't run are listed as left out, and a run with any left out never counts as a success. | `Plan.left_out`, `Plan.is_complete` |
| 13 | A run's time counts each of its tests once. | `plan` |
| 16 | If the text that was read from a suite has a zero byte, it's marked as bad. | `Part.add_lines` |

### Checked on every call
The proofs can't follow a value from one core to another, so these are checked as `map` and `redundant` run. A failure stops the command before it prints an answer.
- Similar tests are stored as differences from a shared row, and no two different shared rows have the same id.
- Each entry in the cores' list of branch names is well formed, and gives no branch a second bit.

`select --diff` checks that it found an edit or an untested file in any diff that isn't empty, and otherwise refuses it.

### Only tested
The proofs of reading begin at a line's branches, and end at that line's row. The others begin at a list of tests and their rows, and end before anything is printed. These jobs lie around them:
- That a good suite, list of changes or diff is accepted, and that all of it is read.
- Dividing a file into lines among the cores, reading each test's first four fields, which names are refused, and keeping each row with its own test.
- That every test's line is searched for stray words, and that a bad line stops the command, with its number.
- Noticing that a file changed while it was read, or that two inputs are one pipe.
- That the cores do share one list of branch names, and read it with the same settings. Reading on several cores is tested on up to 1,500 tests.
- Finding every file and hunk in a diff, telling what each line of a hunk is, and keeping each edit with its path. So rule 9 as a whole, that no edit goes unreported, is only tested.
- Telling whether a git entry has prefixes or is a copy. So rules 14 and 15 are only tested, on generated patches.
- Refusing a diff for anything but a missing last newline, as for a hunk with no edit, and reading a file of places.
- That each branch that's found for a diff is kept with its test, whichever core found it, and the order of a diff's changes. So rule 10 as a whole is only tested, by comparing a diff's answer with a list's, on small generated suites and on one of 20,000 tests.
- Which named tests join when they don't all fit, that each is printed once, and that the order of the names doesn't matter.
- Passing the options on, choosing the map's lines, printing the answers and messages, such as the one for a named test that's left out, and the exit codes.

All three commands are checked against plain sets, on small generated suites and on one of 20,000 tests. So is the rule that every test that can be dropped is found, with its quickest stand-in. test/shared_setup.py limits the time that comparing takes, on seven suites of 20,000 tests that share setup code.

Nothing is proved about how quick a run is, beyond fitting its budget. Four things are tested only on small generated suites: that unreliable tests' coverage never changes which reliable tests run, that naming them doesn't either, that each optional test in a run is named or needed, and that `select` picks what a plain greedy search does.

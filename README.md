# covers

Compares every test's branch coverage with every other's, finds the redundant tests, and picks a short run for a patch.

    stet build -o tmp/covers

## The input
A suite has a line for each test: its name, its running time, how often it fails at random, `required` or `optional`, and then the branches that it exercises. A branch is a word, such as `inode.c:57` or a kcov address. These lines are from demo/suite.txt:

    # name          time   flakes  kind      branches
    smoke           2s     0%      required  super.c:40 inode.c:12
    stress          20s    15%     optional  super.c:40 namei.c:21 journal.c:9

A test's line is refused if it has a *stray word* after its kind: one that begins with `#`, or is exactly `required` or `optional`. That catches a comment at the end of a line, and two tests' lines that are run together. `a#1`, `required.c:3` and `Optional` are branches.

A list of changes is just branches, spelled as in the suite, with spaces or newlines between them. Either file may be `-` for standard input, so a compressed suite can be piped in.

A suite that isn't empty has to end with a newline, even after a comment or a blank line, so one that's cut inside a line is refused. A cut at the end of a line, or before the first, can't be seen, so use `set -o pipefail` with a pipe.

A test is *unreliable* if it flakes more than `--flake-limit`, which is 1% by default.

## Which tests contain which
    $ tmp/covers map demo/suite.txt | grep write-large
    write-large contains smoke
    write-large contains mount
    write-large contains write-small
    write-large-v2 equals write-large

Tests with the same coverage are listed as equal to the first of them, which stands for them all in the `contains` lines.

## Which tests can go
    $ tmp/covers redundant demo/suite.txt
    mount is covered by smoke
    write-small is covered by write-large
    write-large-v2 is covered by write-large
    redundant: 3 of 8 tests, 55s of 27m5s

All of these can be dropped together. An optional test is listed if one test that stays has all of its branches, is either reliable or no flakier than it, and meets the budget's rule below. So `rename` stays, although `stress` contains it.

`redundant` takes the same `--budget` as `select`, which is 10 minutes by default. A test is *affordable* if it's required, or if its time plus that of all the required tests is at most the budget. An affordable test is dropped only for an affordable one, so a 1s test stays although a 25m one contains it.

## What to run for a patch
    $ tmp/covers select demo/suite.txt demo/changes.txt --budget 10m
    run smoke 2s required
    run write-small 4s
    run rename 3s
    run stress 20s unreliable
    covered inode.c:57 by write-small
    covered namei.c:21 by rename
    covered journal.c:9 by stress unreliable
    skipped resize.c:130 needs resize 25m0s
    untested xattr.c:7
    run: 4 tests, 29s of 10m0s
    changed branches: 3 covered, 1 skipped for time, 1 untested

The required tests always run. Reliable tests are added next, and unreliable ones get the branches and the time that are left. The budget is 10 minutes by default. The search is greedy, so the run is quick but not always the quickest.

Summaries go to standard error, so `awk '$1 == "run" { print $2 }'` gives a test runner its list. The exit code is 1 if a change isn't covered or the required tests are over the budget, 2 for bad input, 3 if output was lost, and 141 if its reader went away, as after `| head`.

## Speed
These times are for 20,000 tests that each reach about 4,000 of 200,000 branches, in a file of 1.5 to 1.8 GB that's in the page cache. They're from four busy cores, which take 0.07 s just to read the file.

| Command | Time | Memory |
|-|-|-|
| `map` or `redundant` | 0.35 s | 50 MB, or 40 MB for kcov addresses |
| `select`, for 200 changes | 0.17 s | 11 MB |
| `select`, for 5,000 changes | 0.23 s | 15 MB |

`bench/make_load.py` writes such a suite, and `bench/measure.py` times builds on it.

Coverage is kept as rows of bits, and a test that's a variation on another keeps only its differences. Every pair of tests is compared on a summary of their rows, 512 pairs at a time, with AVX2 or AVX-512 where the processor has them. The pairs that pass are then compared exactly.

The answers are the same in these cases, but they cost more:
- A pipe is read on one core, and takes about a second. A file is read on all of them, even after `<`.
- `map` and `redundant` are quickest on branches that differ in their last few digits, as line numbers and addresses do. Other names, such as hashes, take several times the time and the memory.
- If no test is like another, they take about 145 MB.
- If there are only a few thousand branches, and every test reaches nearly all of them, the summaries rule out few pairs, and they take up to about 6 s.
- Looking for stray words takes about 0.01 s, but 0.15 s if most branches have the size and the first and last letters of `required` or `optional`.
- `select` slows down when a run needs thousands of tests, and took 20 s for 400,000 changes.

## What's proved, and what's tested
The proofs are about the answers that are given. That a command always gets to its answer, with no panic, and how long it takes, are only tested.

### Proved
The numbers are those of the rules in NOTES.md. Each function's claims are at its top.

| Rule | For any suite | Where |
|-|-|-|
| 1 | A test's row holds a number for each of its branches, and no others. | `Reader.read_row` |
| 1 | If the cores follow one journal of names, they all give a name the same number, and no other name that number. So one row contains another exactly when its test has all of the other's branches. | `rows_compare_as_their_words`, `reader_keeps_to_journal` |
| 1 | The map has every pair of rows in which one contains the other, and no other pair. | `subsets_of_each` |
| 1 | The test that's found for `equals` is the first with the same branches. | `first_equal` |
| 2 | Dropping all the redundant tests loses no branch. Each one's stand-in stays, and contains it. A test with no branches stays. | `find_stand_ins` |
| 3 | No branch loses its last reliable test. A stand-in is reliable, or else no flakier than the test that it replaces. | `find_stand_ins` |
| 3 | If no reliable test in the run reaches a changed branch, none that reaches it would fit, even with the optional unreliable tests taken out. | `plan` |
| 4 | A required test is never redundant, and is in every run. | `find_stand_ins`, `plan` |
| 5 | If a list of changes is accepted, the changed branches are exactly its words, once each. | `suite.read_changes` |
| 5 | `select` finds exactly the changed branches among a test's branches. Its filter turns none away. | `Changes.of`, `Changes.read_row` |
| 5 | Every changed branch gets one outcome. It's covered if a test in the run reaches it, untested if no test does, and otherwise skipped. | `plan` |
| 5 | A covered branch names the quickest reliable test in the run that reaches it, or else the quickest unreliable one. A skipped one names the quickest test that reaches it. | `plan` |
| 6 | A run fits its budget unless only required tests are in it, and no test that reaches a skipped branch would still fit. | `plan` |
| 7 | If the text that's parsed stops inside a line, it's marked as having a bad line. | `Part.add_lines` |
| 7 | A stray word is found among a line's branches exactly when there is one. | `has_stray_word` |
| 8 | No branch loses its last affordable test, or its last that's both affordable and reliable. An affordable test's stand-in is affordable. | `find_stand_ins` |

### Checked on every call
The proofs can't follow a value from one core to another, so these are checked as `map` and `redundant` run. A failure stops the command before it prints an answer.
- Two base rows with the same id are the same row.
- Each entry that a core takes from the journal makes sense: a stem is one, only an address is given a lane, and a name that's numbered whole has no number by its stem.

### Only tested
The proofs of reading begin at a line's branches, and end at that line's row. The others begin at a list of tests and their rows, and end before anything is printed. These jobs lie around them:
- Dividing a file into lines among the cores, reading each test's first four fields, which names are refused, and keeping each row with its own test.
- That every test's line is searched for stray words, and that a bad line stops the command, with its number.
- Noticing that a file changed while it was read, or that both inputs are one pipe.
- That the cores do share one journal, and one limit on stems. Reading on several cores is tested on up to 1,500 tests.
- Passing the options on, choosing the map's lines, wording the answers, and the exit codes.

All three commands are checked against plain sets, on small generated suites and on one of 20,000 tests. So is the rule that every test that can be dropped is found, with its quickest stand-in.

Nothing is proved about how quick a run is, beyond fitting its budget. Three things are tested only on small generated suites: that unreliable tests' coverage never changes which reliable tests run, that each optional test in a run is needed, and that `select` picks what a plain greedy search does.

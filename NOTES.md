# Notes

## Open questions about the spec
- **Should rule 14 cover `git diff --no-index`?** With `--no-prefix`, its entry for `sub/a.c` and `sub/b.c` has two different paths and no `rename from`, so it looks just like one with prefixes. Here the ticket's rule for all other paths wins: they lose their first folder, and README.md gives that limit.

## Rules that must always hold
1. The map says that one test contains another exactly when it exercises every branch that the other does.
2. If I delete every test that's called redundant, I lose no branch.
3. An unreliable test is never the reason that a reliable one is dropped from the suite or left out of a run, with one exception: a required unreliable test runs and its time counts, even if that keeps a reliable test out.
4. A required test is never dropped, and is in every run.
5. Every changed branch is reported once: covered if a test in the run reaches it, untested if no test at all does, and otherwise skipped for time.
6. A run fits in my budget unless the required tests alone don't, and no branch is skipped while a test that reaches it would still fit.
7. A suite that's cut inside a line, or has a stray word after a test's kind, gets no answer, from a file or a pipe, however large it is.
8. If I delete every test that's called redundant, each branch that an affordable test reached is still reached by an affordable test, and by an affordable reliable one if it was before.
9. No edit of a diff goes unreported: either every branch that it changes is reported, or it changes none and is itself untested.
10. A diff gets the same run as a list of its changed branches would.
11. A refused diff gets no answer, however large it is.
12. A name that I give to `--also` is never ignored in silence.
13. A test is listed once, and its time counted once, however often I name it.
14. A git patch gets the same answer with or without `--no-prefix`.
15. A copied file is always untested, and never changes its source's branches.
16. A suite with a zero byte gets no answer, from a file or a pipe, however large it is.

## Other rules
- A test is unreliable if it fails at random in more than 1% of its runs, and `--flake-limit` moves that line.
- SIMD compares every pair of tests on a 64-bit summary of each row. The pairs that it doesn't rule out are settled exactly, a word at a time.
- A test with no branches is contained in every test, and the map says so. But it's never dropped, since its coverage may just have failed to record.
- A test is redundant only if a single test replaces it, and not if several do between them. Its stand-in is the quickest that qualifies, and may be slower than it.
- Of tests with the same coverage, the one that stays is reliable (or else the least flaky), then required, then the quickest, then the least flaky, then the first. If it isn't affordable, the best of those that are stays too.
- `redundant` gives no warning if the required tests are over its budget.
- `select` may pick a redundant test, since it can be quicker than its stand-in.
- A run's time is the sum of its tests' times, as if they ran one after another, once each.
- If the required tests alone take longer than the budget, they all run, and `select` says so and exits with 1.
- `--also` never takes a run over its budget. A named test that doesn't fit is left out, and `select` names it on standard error. So none joins if the required tests alone are over.
- A named unreliable test never keeps a reliable one out. The reliable tests are picked as if it weren't named, even for its branches. It joins next, ahead of other unreliable tests, or is left out if it no longer fits.
- If the named tests don't all fit, each joins in the suite's order if it still fits, with the reliable ones first. The order of the options never matters.
- A named test that's left out makes `select` exit with 1, even if every change is covered.
- Every name that no test has is in the one message. Names are looked up once the inputs are accepted, so a bad line is reported first.
- A run needn't be the quickest. So a branch can be skipped although some other choice of tests would have covered everything in time.
- A branch that only unreliable tests in the run reach is covered, with a mark, and `select` can exit with 0, even if they fail in 100% of their runs.
- A branch that only a required or named unreliable test covers still gets a reliable test, if one fits.
- A covered branch names the quickest reliable test in the run that reaches it, or else the quickest unreliable one. A skipped branch names the quickest test that reaches it.
- Tests are printed in the suite's order, and changed branches in the order that they first appear.
- Branches are compared byte for byte, so a change that's spelled differently from the suite is untested. A repeated branch counts once.
- A suite's blank lines, and those that begin with `#`, are ignored. A comment may hold a lone CR, so a test that follows one is part of the comment. A list of changes and a file of places have no comments. A byte-order mark is ignored only at the start of a file, and a suite, a diff or a file of places that has nothing else counts as cut short.
- The first bad line stops the command before it prints any answer. That includes a repeated test name, a time with no unit, a rate with no `%`, and a test or changed branch whose name has control characters or isn't UTF-8. A suite's line with a zero byte is refused for that, whatever else is wrong with it. A diff or a file of places with no last newline is refused for that first.
- A suite's file is refused if its size or time changes while it's read, even by added lines. A list of changes, a diff or a file of places that's rewritten meanwhile is read again.
- No two of the suite, the changes and the places can both be `-`, or one pipe by any other names.
- Text between a file's hunks is ignored, so the next hunk is still that file's. But after a line that begins `diff `, `From `, `--- ` or `+++ `, a hunk needs a new `---` and `+++` pair.
- `diff -r`'s `Binary files … differ` and `Only in …` lines are ignored.
- A diff's old and new paths are both checked, even the part that PATH leaves out.
- A `---` and `+++` pair is part of the `diff --git` entry above it only if they name the same files. Otherwise that entry has no hunk, and is untested. A pair that deletes a copy's source is never part of the copy.
- A `diff --git` entry's header ends at the first line that isn't one of git's header lines, such as `index` or `old mode`. A `copy from` or `rename from` line after that, as in a commit message, is ignored.
- Two entries with hunks for one old PATH are always refused. A new file or a copy has no old PATH, so a series may add a file and then edit it.
- Each edit that changes no branch, and each file that's untested as a whole, gets its own line, even if an earlier line reads the same.
- A diff doesn't say where a file ends, so lines that are added at its end count as an edit of its last line and the next.
- A LINE is from 1 to 2^63 - 1, with no leading zeros, in a file of places too. So `f.c:0` is on no line, and addr2line's `??:0` is a bad line in `--places`. There a LINE follows the last colon, and the PATH before it gets no `--prefix`. A line there is bad if its branch or its PATH has control characters or isn't UTF-8, or its PATH is quoted, even if it isn't changed.

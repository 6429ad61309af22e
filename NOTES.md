# Notes

## Open questions about the spec
- **Should a comment be refused if it has a lone CR?** Here it isn't, since only a test's line has stray words. So a test whose line is run together with a comment before it is lost, even a required one, as in `# note\rsmoke 2s 0% required z`. Refusing that wouldn't catch one that `cat` joined to a comment with no newline.

## Rules that must always hold
1. The map says that one test contains another exactly when it exercises every branch that the other does.
2. If I delete every test that's called redundant, I lose no branch.
3. An unreliable test is never the reason that a reliable one is dropped from the suite or left out of a run, with one exception: a required unreliable test runs and its time counts, even if that keeps a reliable test out.
4. A required test is never dropped, and is in every run.
5. Every changed branch is reported once: covered if a test in the run reaches it, untested if no test at all does, and otherwise skipped for time.
6. A run fits in my budget unless the required tests alone don't, and no branch is skipped while a test that reaches it would still fit.
7. A suite that's cut inside a line, or has a stray word after a test's kind, gets no answer, from a file or a pipe, however large it is.
8. If I delete every test that's called redundant, each branch that an affordable test reached is still reached by an affordable test, and by an affordable reliable one if it was before.

## Other rules
- A test is unreliable if it fails at random in more than 1% of its runs, and `--flake-limit` moves that line.
- SIMD compares every pair of tests on a 64-bit summary of each row. The pairs that it doesn't rule out are settled exactly, a word at a time.
- A test with no branches is contained in every test, and the map says so. But it's never dropped, since its coverage may just have failed to record.
- A test is redundant only if a single test replaces it, and not if several do between them. Its stand-in is the quickest that qualifies, and may be slower than it.
- Of tests with the same coverage, the one that stays is reliable (or else the least flaky), then required, then the quickest, then the least flaky, then the first. If it isn't affordable, the best of those that are stays too.
- `select` may pick a redundant test, since it can be quicker than its stand-in.
- A run's time is the sum of its tests' times, as if they ran one after another, once each.
- If the required tests alone take longer than the budget, they all run, and `select` says so and exits with 1.
- A run needn't be the quickest. So a branch can be skipped although some other choice of tests would have covered everything in time.
- A branch that only unreliable tests in the run reach is covered, with a mark, and `select` can exit with 0, even if they fail in 100% of their runs.
- A branch that only a required unreliable test covers still gets a reliable test, if one fits.
- A covered branch names the quickest reliable test in the run that reaches it, or else the quickest unreliable one. A skipped branch names the quickest test that reaches it.
- Tests are printed in the suite's order, and changed branches in the order that they first appear.
- Branches are compared byte for byte, so a change that's spelled differently from the suite is untested. A repeated branch counts once.
- A suite's blank lines, and those that begin with `#`, are ignored. A list of changes has no comments. A byte-order mark is ignored only at the start of a file, and a suite that has nothing else counts as cut short.
- The first bad line stops the command before it prints any answer. That includes a repeated test name, a time with no unit, a rate with no `%`, and a test or changed branch whose name has control characters or isn't UTF-8.
- A suite's file is refused if its size or time changes while it's read, even by added lines. A list of changes that's rewritten meanwhile is read again.
- The suite and the changes can't both be `-`, or one pipe by any other names.

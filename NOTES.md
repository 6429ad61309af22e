# Notes

## Open questions about the spec
- **Where does "unreliable" begin?** The spec gives each test a rate, and no line. Here a test is unreliable if it fails at random in more than 1% of its runs, and `--flake-limit` moves the line.
- **What if the required tests alone take longer than the budget?** They all run, and the command says that it's over the budget and exits with 1.
- **Is a branch covered if only an unreliable test in the run reaches it?** Here it is, with a mark. That happens only if no reliable test that reaches it fits in the time.
- **Is a test with no branches redundant?** As a set, it's contained in every test, and the map says so. But its coverage may just have failed to record, so it's never dropped.
- **Does a quick run have to be the quickest?** Finding that is NP-hard, so here it needn't be. A branch can be skipped although some other choice of tests would have covered everything in time.

## Rules that must always hold
1. The map says that one test contains another exactly when it exercises every branch that the other does.
2. If I delete every test that's called redundant, I lose no branch.
3. An unreliable test is never the reason that a reliable one is dropped from the suite or left out of a run.
4. A required test is never dropped, and is in every run.
5. Every changed branch is reported once: covered if a test in the run reaches it, untested if no test at all does, and otherwise skipped for time.
6. A run fits in my budget unless the required tests alone don't, and no branch is skipped while a test that reaches it would still fit.

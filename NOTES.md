# Notes

## Open questions about the spec
None.

## Rules that must always hold
1. A task's backtrace shows the work that led to it, in order, including every branch that met at a join.
2. A task never inherits history from unrelated work, and a finished task's handle never refers to another task.
3. A task's backtrace shows a retry only if that retry led to it, came in by a join, or was made as supervisor by the task, or by an ancestor before it handed the work on.
4. By either call, a fold gives the exact numbers of its own retries, its inner retries and its steps, and never hides a retry of a chain outside it.
5. Any history that was removed to save space is marked where it was cut.
6. History never takes more than its budget, and by either call, an endless chain of retries along one line of tasks doesn't make it grow, even if it's within other retries, and whatever count it began from. Separate chains aren't folded together, however they began.
7. A fragment is stored once, however many tasks share it, and is freed as soon as no unfinished task leads to it.
8. The memory that's kept from a finished task doesn't depend on how deep its stack was.
9. Opening an operation, retrying it, beginning its count anew or closing it never changes a count outside that operation.
10. A task's counts are exact whatever has been cut, and a call that fails changes nothing.
11. Setting a count changes only that one count of that one task, and no number that it's given stops the program.
12. A program that never sets a count gets the same answers as if there were no such call, at about the same speed and memory.
13. While steps within the short-chain distance fill at most 99% of the budget, no cut touches a backtrace that has only such steps.
14. Every mark gives the exact number of joins that it hides on its own branch.

## Other rules
- Tasks that fork count their retries on separately.
- Retries are folded as they happen, even if the budget has room. A fold also shows in the backtraces of the task that called `retry`, and of stragglers from earlier attempts. So `retry` may fold or cut steps that its caller already had.
- A fold goes back to the first attempt even across a cut, so steps that were marked as cut may later be marked as folded, or be listed again if they're before the fold and still stored.
- Folds and cuts count only the retries that the stitcher recorded, and not those that a set count stands for.
- Setting a count to another number and back again still begins a new chain.
- The branch that joined last is listed first. A step that several branches share is listed once, and the others say where they continue.
- A task's present stack is always shown whole.
- Unwinding to a depth that the stack doesn't reach changes nothing.

# Notes

## Open questions about the spec
None.

## Rules that must always hold
1. A task's backtrace shows the work that led to it, in order, including every branch that met at a join.
2. A task never inherits history from unrelated work, and a finished task's handle never refers to another task. A backtrace shows a retry only if that retry led to the task, came in by a join, or was made as supervisor by the task, or by an ancestor before it handed the work on.
3. Any history that was removed is marked where it was, with the exact numbers of steps, retries and joins that the mark hides on its own branch. By either retry call, a fold counts its own retries apart from its inner ones, and never hides a retry of a chain outside it.
4. History never takes more than its budget. By either retry call, an endless chain of retries along one line of tasks doesn't make it grow, even if it's within other retries, and whatever count it began from. Separate chains aren't folded together, however they began.
5. While near steps fill at most 99% of the budget, no cut touches a backtrace that has only near steps.
6. A fragment is stored once, however many tasks share it, and is freed as soon as no unfinished task leads to it.
7. The memory that's kept from a finished task doesn't depend on how deep its stack was.
8. A task's counts are exact whatever has been cut. Opening an operation, retrying it, beginning its count anew or closing it never changes a count outside that operation, and setting a count changes only that one count of that one task.
9. A call that fails changes nothing, and no number that's given as a count stops the program.

## Other rules
- Retries are folded as they happen, even if the budget has room. A fold also shows in the backtraces of the task that called `retry`, and of stragglers from earlier attempts. So `retry` may fold or cut steps that its caller already had.
- A fold goes back to the first attempt even across a cut, so steps that were marked as cut may later be marked as folded, or be listed again if they're before the fold and still stored.
- The branch that joined last is listed first. A step that several branches share is listed once, and the others say where they continue.
- A task's present stack is always shown whole.
- Unwinding to a depth that the stack doesn't reach changes nothing.

# Notes

## Open questions about the spec
- **Should an inner chain outlast opening the operation outside it again?** It doesn't, since opening a name that's open closes those within it. So a handler that opens `route` and then `bank` on every attempt, and only ever retries `bank`, makes retry 1 of `bank` each time. Those are taken as separate chains, and not as the endless retries of rule 6, so they grow until they're cut, or until an outer chain folds their attempt. The alternative is to leave inner operations open until the outer one is retried.

## Rules that must always hold
1. A task's backtrace shows the work that led to it, in order, including every branch that met at a join.
2. A task never inherits history from unrelated work, and a finished task's handle never refers to another task.
3. A task's backtrace shows a retry only if that retry led to it, came in by a join, or was made as supervisor by the task, or by an ancestor before it handed the work on.
4. By either call, a fold gives the exact numbers of its own retries, its inner retries and its steps, and never hides a retry of a chain outside it.
5. Any history that was removed to save space is marked where it was cut.
6. History never takes more than its budget, and by either call, endless retries along one line of tasks don't make it grow, even if they're within other retries.
7. A fragment is stored once, however many tasks share it, and is freed as soon as no unfinished task leads to it.
8. The memory that's kept from a finished task doesn't depend on how deep its stack was.
9. Opening an operation, retrying it, beginning its count anew or closing it never changes a count outside that operation.
10. A task's counts are exact whatever has been cut, and a call that fails changes nothing.

## Other rules
- Tasks that fork count their retries on separately.
- Retries are folded as they happen, even if the budget has room. A fold also shows in the backtraces of the task that called `retry`, and of stragglers from earlier attempts. So `retry` may fold or cut steps that its caller already had.
- A fold goes back to the first attempt even across a cut, so steps that were marked as cut may later be marked as folded, or be listed again if they're before the fold and still stored.
- A mark counts the missing steps and retries of its own branch. Branches that joined within the missing part go with it, and each counts as one step.
- The branch that joined last is listed first. A step that several branches share is listed once, and the others say where they continue.
- A task's present stack is always shown whole.
- Unwinding to a depth that the stack doesn't reach changes nothing.

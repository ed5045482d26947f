# Notes

## Open questions about the spec
- **Should a chain be folded if each attempt is joined by the one before it?** It's taken as more than one line of tasks. The join brings the earlier attempt back as a branch, with the branches that joined it, so the history grows until it's cut. The numbers stay exact and the budget holds. That happens if a task is joined into the result of its own `retry`, which `retry_as_supervisor` avoids, or by either call, if work that it scheduled earlier is. The alternative is a new kind of fold, which drops a branch whose join is still listed.

## Rules that must always hold
1. A task's backtrace shows the work that led to it, in order, including every branch that met at a join.
2. A task never inherits history from unrelated work, and a finished task's handle never refers to another task.
3. A task's backtrace shows a retry only if that retry led to it, came in by a join, or was made as supervisor by the task, or by an ancestor before it handed the work on.
4. By either call, folded retries keep their exact count.
5. Any history that was removed to save space is marked where it was cut.
6. History never takes more than its budget, and by either call, an endless chain of retries along one line of tasks doesn't grow.
7. A fragment is stored once, however many tasks share it, and is freed as soon as no unfinished task leads to it.
8. The memory that's kept from a finished task doesn't depend on how deep its stack was.

## Other rules
- Tasks that fork count their retries on separately.
- Retries are folded as they happen, even if the budget has room. A fold also shows in the backtraces of the task that called `retry`, and of stragglers from earlier attempts. So `retry` may fold or cut steps that its caller already had.
- A fold goes back to the first attempt even across a cut, so steps that were marked as cut may later be marked as folded, or be listed again if they're before the fold and still stored.
- A mark counts the missing steps and retries of its own branch. Branches that joined within the missing part go with it, and each counts as one step.
- The branch that joined last is listed first. A step that several branches share is listed once, and the others say where they continue.
- A task's present stack is always shown whole.
- Unwinding to a depth that the stack doesn't reach changes nothing.

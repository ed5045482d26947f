# Notes

## Open questions about the spec
- **Where does a stack come from?** The tasks are simulated, so they have no machine stack. The program reports its calls with `enter` and `leave`, and keeps its own event loop.
- **What is a retry?** Whatever the program reports with `retry`. Guessing from repeated stacks would miss attempts that fail in different ways. An endless chain of plain `schedule` calls is cut, and not folded.
- **What does the budget cover?** The fragments, which are all of the history. Unfinished tasks and their present stacks belong to the program, so they're never limited or dropped.
- **What goes first when the budget is full?** Old fragments, those of long chains first, even if a waiting task needs them. Refusing to schedule would let a diagnostic stop a payment.
- **Should a long chain keep its first steps?** It doesn't. A branch has one cut, at its old end, and shows only its request's number from before that. Keeping both ends would take a new kind of mark in the middle of a branch.

## Rules that must always hold
1. A task's backtrace shows the work that led to it, in order, including every branch that met at a join.
2. A task never inherits history from unrelated work, and a finished task's handle never refers to another task.
3. Folded retries keep their exact count.
4. Any history that was removed to save space is marked where it was cut.
5. History never takes more than its budget, and an endless chain of retries doesn't grow.
6. A fragment is stored once, however many tasks share it, and is freed as soon as no unfinished task leads to it.

## Other rules
- A retry becomes part of the history of the task that made it, as well as of the new attempt. Two retries made by one task have consecutive numbers.
- A retry's number counts along the task's own line. Tasks that fork count on separately, and a join doesn't bring in the branch's count.
- Retries are folded as they happen, even if the budget has room. A fold also shows in the backtraces of stragglers from earlier attempts.
- A mark counts the missing steps and retries of its own branch. Branches that joined within the missing part go with it, and each counts as one step.
- The branch that joined last is listed first. A step that several branches share is listed once, and the others say where they continue.
- A task's present stack is always shown whole.
- Unwinding to a depth that the stack doesn't reach changes nothing.

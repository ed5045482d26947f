# Reviews

## 2027-01-08, at 1cb0d5c
**No bug was found.**

### What was tried
All of it ran from a separate program that adds the package as a user would.

- Random work with every call that changes a task, at budgets from 1 to 65,536 fragments. The text of 83,959 backtraces agreed with a full history kept apart from the package: steps, stacks, numbers, folds, cuts, the order of branches, and shared steps listed once. So did `unfinished()`.
- 4,000 random loops of retries, supervisors, forks, joins, stragglers, operations and set counts. None of the 1,545 that went on with one endless chain grew.
- Counts set to 0, to the limit, just past it, and to the least and greatest Int.
- Frames that aren't Ints: optionals (with `none` as a name), an empty record, Bools, Chars, floats, tuples, variants and a large record.
- A stack a million frames deep, which records as fast as one of 4. Budgets of up to 4 million fragments, filled by chains and by joins, where a backtrace took at most 2 s and nothing was left afterward. A million waiting tasks.
- The README's three examples, the demo, and a release of a program that uses the package.

### Known gaps, for the owner to decide
README.md or NOTES.md allows each of these, but each could hurt a user. All were seen with the default budget, and the worst is first.

1. **Another stitcher's handle gets a stranger's history, with no error.** Stitcher A starts request 1 and B starts request 2. B's backtrace of A's task says "request 2". A program that replaces its stitcher while old handles are still in a queue would meet this. Should it fail?
2. **Busy work can erase all the history of a quiet, waiting request.** One with 3 steps showed only "cut to save space: 3 steps" after any one of these:
   - 520 endless chains of `schedule`, such as a heartbeat for each connection, ran 200 steps each. It survived 500.
   - One collector was joined by 33,000 requests of 2 steps.
   - One payment joined each of 70,000 attempts into the next.
3. **One step past `short_chain` loses every step.** Beside one runaway chain, a waiting request of 64 steps keeps them all, and one of 65 keeps none. Should it keep its first 64?
4. **Retries whose numbers run on without a break may not be folded.** A handler opens an operation, sets its count from the message, retries and closes it. After 1,000 attempts the backtrace lists retries 1,000 down to 1, in 1,000 fragments, since each is a separate chain. It's the same if the handler opens an outer operation again and closes nothing. With a set count, nothing in the numbers shows that the chains are separate.
5. **A side task's retry hides its parent's last failed attempt.** A task shows retry 5, retry 4 and a fold. It schedules a side task, which retries once without `begin_retries` or an operation. The first task now shows only retry 5 and a fold, though the budget is almost empty.
6. **A request that joined a folded attempt isn't named.** Request 77 joins attempt 2 of request 1. Two retries later, all that's left of it is one of the steps in "folded: 1 retry in 2 steps". SPEC.md asks for "the branches that met at a join". Should a mark count its joins?
7. **A supervisor that calls `retry` gets "retry 1" every time,** with no warning.
8. **A handler that sets its count on every attempt begins to fail at 1,000,000,001,** even though the task already has that count. The ticket asks for this.

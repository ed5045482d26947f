# Reviews

## 2027-01-08, at 1cb0d5c
**No bug was found.**

### What was tried
All of it ran from a separate program that adds the package as a user would.

- Random work with every call that changes a task, at budgets from 1 to 65,536 fragments. The text of 83,959 backtraces agreed with a full history kept apart from the package: steps, stacks, numbers, folds, cuts, the order of branches, and shared steps listed once. So did `unfinished()`.
- 4,000 random loops of retries, supervisors, forks, joins, stragglers, operations and set counts. None of the 1,545 that went on with one endless chain grew.
- Counts set to 0, to the limit, just past it, and to the least and greatest Int.
- Frames that aren't Ints: optionals (with `none` as a name), an empty record, Bools, Chars, floats, tuples, variants and a large record.
- A stack a million frames deep, which records as fast as one of 4. Budgets of up to 4 million fragments, filled by chains and by joins, where a backtrace took at most 2 s and nothing was left afterward. A million waiting tasks.
- The README's three examples, the demo, and a release of a program that uses the package.

### Known gaps, for the owner to decide
README.md or NOTES.md allows each of these, but each could hurt a user. All were seen with the default budget, and the worst is first.

1. **Another stitcher's handle gets a stranger's history, with no error.** Stitcher A starts request 1 and B starts request 2. B's backtrace of A's task says "request 2". A program that replaces its stitcher while old handles are still in a queue would meet this. Should it fail?
2. **Busy work can erase all the history of a quiet, waiting request.** One with 3 steps showed only "cut to save space: 3 steps" after any one of these:
   - 520 endless chains of `schedule`, such as a heartbeat for each connection, ran 200 steps each. It survived 500.
   - One collector was joined by 33,000 requests of 2 steps.
   - One payment joined each of 70,000 attempts into the next.
3. **One step past `short_chain` loses every step.** Beside one runaway chain, a waiting request of 64 steps keeps them all, and one of 65 keeps none. Should it keep its first 64?
4. **Retries whose numbers run on without a break may not be folded.** A handler opens an operation, sets its count from the message, retries and closes it. After 1,000 attempts the backtrace lists retries 1,000 down to 1, in 1,000 fragments, since each is a separate chain. It's the same if the handler opens an outer operation again and closes nothing. With a set count, nothing in the numbers shows that the chains are separate.
5. **A side task's retry hides its parent's last failed attempt.** A task shows retry 5, retry 4 and a fold. It schedules a side task, which retries once without `begin_retries` or an operation. The first task now shows only retry 5 and a fold, though the budget is almost empty.
6. **A request that joined a folded attempt isn't named.** Request 77 joins attempt 2 of request 1. Two retries later, all that's left of it is one of the steps in "folded: 1 retry in 2 steps". SPEC.md asks for "the branches that met at a join". Should a mark count its joins?
7. **A supervisor that calls `retry` gets "retry 1" every time,** with no warning.
8. **A handler that sets its count on every attempt begins to fail at 1,000,000,001,** even though the task already has that count. The ticket asks for this.

## 2027-01-08, at c860634
**No bug was found.** This review looked where the one above didn't.

### What was tried
- Saved backtraces. 180,000 random ones came back unchanged from JSON and from bytes. 20,000 that were saved by each of two earlier versions (9ed34f1 and fb7eb97) were read correctly, and the same calls give the same data and text today.
- The speed and memory of a program that never sets a count, against fb7eb97. The times differ by less than the noise, and a full budget takes 12.0 MB where it took 11.4.
- Every loop of up to 5 actions, out of 15 kinds, run beside a waiting request with a budget of 128 fragments and a `short_chain` of 8. That's 1.6 million runs. None panicked, and only loops with both a join and a retry pushed the request out.
- The package's tests as JavaScript and as Wasm. 82 pass in each, and the two that count memory don't run there.
- 2,000 concurrent tasks that share one stitcher through a port, a copied stitcher, handles as a Map's keys, and budgets that are invalid or too large.
- The time of each recording call with a stack a million frames deep and 7 operations open, including a task that joins itself. It's the same as with 4 frames.

### More known gaps, for the owner to decide
Nothing in README.md or NOTES.md clearly rules these out, but each could hurt a user. All but the last were seen with the default budget, and the worst is first.

9. **One runaway chain does push out ordinary requests, if they fill over half of the budget.** 20,000 waiting requests of 3 steps all fit. After one chain of 100,000 `schedule` calls, 9,098 of them had no step left, while the runaway kept the other half. 10,000 such requests lost nothing. That follows the README's rule for cuts, but its next sentence says without exception that a runaway doesn't push them out.
10. **A failure that skips `close_operation` gets later retries the wrong name and number.** Each of 5 deliveries opens `bank`, retries it once, fails, unwinds and is redelivered by queue. The newest step is "retry 10 of bank by queue", and the unnamed count is 0, where both chains had 5 retries. `unwind` closes nothing, and the unnamed chain has no name to open again, so the handler has to find the open operation and close it.
11. **A supervisor's fold leaves out its attempts' inner retries.** 1,000 deliveries each retry `bank` 3 times. On one line of tasks, the mark is "998 retries and 2,994 inner retries in 3,992 steps". If each attempt joins a supervisor, it's "998 retries in 1,996 steps", which reads as if there were no inner retries. NOTES.md says that a mark counts only its own branch.
12. **A supervisor that retries before it joins the failed attempt loses the first failure.** That's the order when an attempt times out and answers late. After 3 retries, the first attempt's stack is nowhere in the backtrace, though 5 fragments are in use.
13. **A supervisor that joins its own timers grows, and pushes out other requests.** Each round schedules a timer, calls `retry_as_supervisor` and then joins the timer. That takes 3 fragments a round, and round 21,846 cut a waiting request. The README's warning about "work that the one before it scheduled" covers it, but its advice is to use the call that this loop already uses.
14. **A wide request counts as a long one,** since each join is a step (see gap 3). Beside one runaway chain, a request of one step that then joins 63 branches keeps everything. With 64 branches it shows only "cut to save space: 65 steps".
15. **A runaway chain loses its origin first.** At step 65,537 it loses its first 65 steps, with the stack that began it, and keeps 65,472 that look alike. That stack is what someone would need to find the runaway's cause.
16. **A burst of tasks is paid for from then on.** After a million tasks have been waiting and have all finished, `unfinished()` takes 8 ms to return one task, where it took 40 ns. Their entries are kept too, and the program's peak was 241 MB, or 502 MB with stacks of 64 frames.
17. **A build from before operations can't read today's bytes.** 9ed34f1 refused all 18,272 backtraces with a fold or a cut, though no operation was opened. It read their JSON. The README promises only the other direction, so this matters for a rollback.

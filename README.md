# stitcher

In an event-driven program, a failure's stack usually shows only the event loop. This package captures a short stack whenever a task schedules more work, and stitches those fragments into the chain of requests that led to any running or waiting task. It uses no ports, and your program keeps its own event loop.

Add it with `stet add DIR local/stitcher`, where DIR is this folder.

```stet
import local/stitcher { Stitcher }

type Frame = accept | call_bank | back_off

fn main() {
  var stitcher = Stitcher<Frame>.new()

  request = stitcher.start(4711)
  stitcher.enter(request, :accept)
  var attempt = stitcher.schedule(request, :queue)
  stitcher.finish(request)

  for _ in 0..1000 {
    stitcher.enter(attempt, :back_off)
    next = stitcher.retry(attempt, :timer)
    stitcher.finish(attempt)
    attempt = next
  }

  stitcher.enter(attempt, :call_bank)
  Console.print(stitcher.backtrace(attempt).render())
}
```
```text
request 4711
       at call_bank
  #0 retry 1,000 by timer
       at back_off
  #1 retry 999 by timer
       at back_off
  #2 ... folded: 998 retries in 998 steps
  #3 scheduled by queue
       at accept
  start of the request
```

Tasks have no machine stack here, so your program reports its calls with `enter` and `leave`. A `Frame` is any plain type of your own, and needs `==` only if you open or close operations. demo/main.stet is a small payment switch, with an event loop, a join and a failure.

## Calls
| Call | What it does |
|-|-|
| `start(request)` | Returns a task with no history, for the request with that number. |
| `enter(task, frame)`, `leave(task)` | Record a call and its return. |
| `depth(task)`, `unwind(task, depth)` | Restore the stack where you catch a failure that skipped some `leave`s. |
| `schedule(task, via)` | Captures the task's stack, and returns a task for the new work. `via` is `:queue`, `:timer` or `:callback`. |
| `retry(task, via)` | The same, for work that's tried again. Its number is one more than the task's count. The task keeps the history and the count that it had. |
| `retry_as_supervisor(task, via)` | The same, but the retry also enters the task's own history, and raises its count. |
| `begin_retries(task)` | Starts a new count. Call it when a task moves on to another operation that may be retried, or all the retries in its line are counted and folded as one chain. |
| `set_retry_count(task, count)` | Goes on from a count that was kept elsewhere, such as in a redelivered message. The next retry is one more. |
| `open_operation(task, name)`, `close_operation(task, name)` | Open and close an operation that has a chain of retries of its own, within the present one. The name is a frame. |
| `close_all_operations(task)` | Closes all of a task's open operations, as closing the outermost does. If none is open, it changes nothing. |
| `retry_counts(task)` | Returns the `unnamed` count, and the `name` and `count` of each of the open `operations`, outermost first. They're exact whatever has been cut. |
| `join(branch, into: task)` | Adds a branch's stack and history to the task that waited for it. |
| `finish(task)` | Forgets a task, and frees the history that no other shares. Call it for every task. |
| `backtrace(task)` | Returns the logical backtrace as data (backtrace.stet), which `render()` turns into text. |
| `unfinished()`, `fragment_count()` | Return the running and waiting tasks, oldest first, and how much of the budget is in use. |

A call that's given a finished task fails with `Finished`, and a `leave` too many fails with `EmptyStack`. Opening a ninth operation fails with `TooManyOperations`, and closing one that isn't open fails with `NotOpen`. Setting an unfinished task's count below 0 or above 1,000,000,000 fails with `CountOutOfRange`. A task is a plain handle, to be used only with the stitcher that made it. That isn't checked, so another stitcher may take it for one of its own, and answer with a stranger's history.

### Which call to use where
A retry is whatever your program reports as one. An endless chain of `schedule` calls is cut, and not folded.

- **Use `retry` in the failed attempt, in its callback, or in a task that retries many operations.** The retry is in the history of the new task and of what follows from that, and reaches any other task only by a join. So a timer that sweeps 1,000 payments makes 1,000 retries with the same number, and each counts on separately. To go on with each payment's own count, pass that payment's task.
- **Use `retry_as_supervisor` in a task that makes every attempt of one operation.** The retry becomes part of that task's history too, and of all that it schedules afterward, so it should serve only that operation. One chain may use both calls, and their steps look the same in a backtrace.
- **Supervisors that call `retry` have to switch to `retry_as_supervisor`.** They still compile, but all their retries have the same number, and aren't folded together.
- **Keep the chain on one line of tasks.** A count passes to what a task schedules or retries, and not through a `join`. So a task that waits for a retry and then makes the next has to be the one that called `retry_as_supervisor`, or be scheduled by it after that call. Otherwise the number never rises, and the chain is cut and not folded.
- **A supervisor should join before it retries, even if the attempt is still unfinished.** A join belongs to the attempt that's under way when it's made. So on a timeout, join the attempt and any timer as they stand, then retry, and don't join them again when they answer. Joining afterward can lose the first failure, or make the history grow (see "The budget").
- **Don't join each attempt into the next.** That keeps every earlier attempt as a branch, so the history grows until it's cut, and can push out other requests. So does joining each attempt with work that the one before it scheduled. If a task has to join its own retry, make that with `retry_as_supervisor`.

### Retries within retries
If an attempt has retries of its own, open an operation for them. Here a queue redelivers a payment, and each delivery retries its call to the bank.

```stet
import local/stitcher { Stitcher }

type Frame = bank

fn main() {
  var stitcher = Stitcher<Frame>.new()
  var task = stitcher.start(4711)

  for _ in 0..1000 {
    stitcher.open_operation(task, :bank)
    for _ in 0..3 {
      next = stitcher.retry(task, :timer)
      stitcher.finish(task)
      task = next
    }

    stitcher.close_operation(task, :bank)
    redelivery = stitcher.retry(task, :queue)
    stitcher.finish(task)
    task = redelivery
  }

  Console.print(stitcher.backtrace(task).render())
}
```
```text
request 4711
  #0 retry 1,000 by queue
  #1 retry 3 of bank by timer
  #2 retry 2 of bank by timer
  #3 ... folded: 1 retry in 1 step
  #4 retry 999 by queue
  #5 ... folded: 998 retries and 2,994 inner retries in 3,992 steps
  #6 retry 3 of bank by timer
  #7 retry 2 of bank by timer
  #8 ... folded: 1 retry in 1 step
  start of the request
```

Both kinds of retry, `begin_retries` and `set_retry_count` act on the innermost open operation, or on the unnamed chain if there's none. A task may have 8 open. One that's scheduled or retried starts with its caller's operations and counts, which are then its own, and a join passes none. Opening and closing record no step and leave the stack alone, and `leave` and `unwind` close nothing.

- **Closing an operation closes any within it,** since a failure may have skipped those. Their counts end, and the chain outside goes on where it left off.
- **Operations within one another need different names.** Opening a name that's already open keeps its count, and closes the operations within it. That lets a handler open its operation on every attempt.
- **In an attempt of an inner operation, don't open the outer one again,** unless you're done with the inner one. That closes it, so its next retry is number 1 of a new chain. Separate chains aren't folded together, however they began, so an endless run of them within one attempt grows until it's cut. A handler can read the counts to see whether the outer operation is already open, as in `stitcher.retry_counts(task).operations.any(open => open.name == :route)`.

### Where you catch a failure
A failure skips calls of `leave` and `close_operation`. If you want its backtrace, take that first, while the stack still shows where it happened. Then call both `unwind` and `close_all_operations`, or the redelivery counts as a retry of the operation that failed.

```stet
import local/stitcher { Stitcher, Task }

type Frame = deliver | bank

data Declined {}

fn deliver(edit stitcher: Stitcher<Frame>, task: Task) {
  stitcher.enter(task, :deliver)
  stitcher.open_operation(task, :bank)
  fail Declined {}
}

fn main() {
  var stitcher = Stitcher<Frame>.new()
  var task = stitcher.start(4711)

  for _ in 0..5 {
    depth = stitcher.depth(task)
    deliver(edit stitcher, task) catch Declined(_) {
      stitcher.unwind(task, depth)
      stitcher.close_all_operations(task)
      redelivery = stitcher.retry(task, :queue)
      stitcher.finish(task)
      task = redelivery
    }
  }

  Console.print(stitcher.backtrace(task).render())
}
```
```text
request 4711
  #0 retry 5 by queue
  #1 retry 4 by queue
  #2 ... folded: 3 retries in 3 steps
  start of the request
```

If the handler goes on with a named chain, open that operation again in place of `close_all_operations`. That keeps its count, and closes just those within it.

### Going on from a message's count
A payment that's redelivered after a restart begins as a new task. Give it the count that its message carries, and its retries' numbers will agree with the queue's log.

```stet
import local/stitcher { Stitcher }

fn main() {
  var stitcher = Stitcher<Int>.new()
  var task = stitcher.start(4711)

  for carried in 41..46 {
    stitcher.set_retry_count(task, carried)
    redelivery = stitcher.retry(task, :queue)
    stitcher.finish(task)
    task = redelivery
  }

  Console.print(stitcher.backtrace(task).render())
}
```
```text
request 4711
  #0 retry 46 by queue
  #1 retry 45 by queue
  #2 ... folded: 3 retries in 3 steps
  start of the request
```

It sets the count of the innermost open operation, or the unnamed one if there's none, and that passes to what the task schedules or retries afterward. It records no step, removes none and leaves the stack alone, and earlier retries keep their numbers. Folds and cuts count only the retries that were recorded, so the fold above has retries 42 to 44, and not the 41 before the restart.

- **If the count is already that number, nothing changes,** so a handler can make the call on every attempt.
- **Any other number begins a new chain,** as `begin_retries` does, whether it's higher or lower. So if every attempt's message disagrees with its task's count, those are separate chains, which grow until they're cut.
- **A number below 0 or above 1,000,000,000 fails with `CountOutOfRange`,** and changes nothing. Retries may count on past that limit, but such a number is refused even if the task already has it.

### If your program reads a backtrace's data
- `Step` has a new case for a named retry, `:retried_operation(name, via, number, stack)`. A `match` that lists every case needs an arm for it, even if you open no operation. `:retried` is as it was, and is only for the unnamed chain, so once you open operations, code that looks for retries has to look for both.
- `Gap` has two new fields, `inner_retries` and `joins`, so a pattern that takes one apart has to name them or end with `..`. A fold's `retries` are those of its own chain, so add the two for a total. A cut has all of its retries in `retries`.
- If you open no operation, there's no such step, and `inner_retries` is 0.
- Backtraces that an older build saved as JSON or bytes can still be read, and their marks count no joins. But an older build may refuse the bytes that a newer one saves, even if nothing joined, so allow for that before you roll back.

## The budget
`Stitcher<Frame>.new(Budget { fragments: 65_536, frames: 8, short_chain: 64 })` shows the defaults. The memory is reserved at once, and is about 220 bytes a fragment with four-byte frames, or 14 MB in all. Each fragment has room for its `frames` and for an operation's name, and a budget that the machine can't reserve stops the program in `new`. The budget covers the fragments, which are all of the history. Unfinished tasks and their present stacks are extra, and are never limited or dropped. Each task keeps room for the deepest stack that it has had, and when it finishes, that's kept for the next task only if the stack never passed 64 frames. Each open operation takes about 100 bytes more in each task that has it open, and that room is kept for the next task too.

History is removed in three ways, and each leaves a mark with an exact count.

- **`... cut: 3 outer frames`.** A fragment keeps only the innermost `frames` of a stack.
- **`... folded: 998 retries in 998 steps`.** A chain of retries keeps its first attempt, the one that failed last, and the present one. Those keep their inner chains, each folded likewise. A folded attempt takes its inner retries with it, and the mark sums those over every depth. But a join belongs to the attempt that's under way when it's made, whichever attempt the branch came from. That has two effects on a supervisor that retries first and joins afterward, so join before you retry:
  - If it joins a late attempt, the first failure's stack belongs to the second attempt, and is folded away with that at the third retry.
  - If it joins each round's timer, every attempt leads back to the one before it. So the history grows until it's cut, and can push out other requests.
- **`... cut to save space: 25 steps`.** When all the `fragments` are in use, one is cut, even if a waiting task needs it, so no call is refused for lack of room. All that only it led to goes with it. A branch that's cut still names its request.

A branch that joined within a fold or a cut goes with it, and the mark counts the joins among its steps, as in `... folded: 998 retries in 1,996 steps, including 998 joins`. What happened within those branches isn't counted, and that includes their inner retries. So a supervisor's fold gives no number for the retries that its attempts made before they joined it.

### Which step is cut
A step is *near* if it's at most `short_chain` steps from its request's start. Attempts between the first and the present one, at any depth, don't count toward that distance. The cut takes the oldest step that isn't near, unless near steps fill more than 99% of the budget, and then it takes the oldest of those.

So while near steps fill at most 99% of the budget, which is 64,880 of the default 65,536 fragments, no cut touches a backtrace that has only near steps. A runaway chain of `schedule` calls makes do with the room that's left. It keeps its newest steps, and loses its first.

- **Make `short_chain` exceed your longest ordinary request, counting each join as a step.** A request of one step that then joins 64 branches has 65 steps, and beside a runaway it can lose them all.
- **Every near step counts toward the 99%, whoever has it.** That includes the first `short_chain` steps of each runaway chain, and those of the branches that have joined a task. So ordinary requests can still be pushed out by about 1,000 endless chains side by side, or by a task that's joined without end by branches of about 90 near steps each, with the default budget. A chain of retries that grows because of its joins can do it too (see "Which call to use where"). Their cuts are marked like any other.

## Speed
Recording takes amortized constant time, and a steady turnover of tasks doesn't allocate unless their stacks pass 64 frames. In test/load.stet, which runs ten million steps at a time, four `enter`s, a `schedule` and a `finish` take 30 to 50 ns together on one core. With 8 operations open, a step takes about half as long again. A backtrace takes 100 to 200 ns for each step that it lists. The time of `unfinished()` depends on how many tasks are unfinished now, however many there have been.

## What's proved and what's tested
The proofs compare the stitcher with each task's true history, in which nothing is ever folded or cut (spec/truth.stet). A backtrace may show less of that over time, even if its task does nothing, since other tasks' calls can fold or cut its steps.

The claims in stitcher.stet say what each call adds to that, and spec/faithful.stet says what a backtrace has to show of it. proved.stet checks from a reader's side that a retry isn't blamed on a bystander, that an operation changes no count outside it, and that setting a count changes no other and adds no retries to a backtrace.

**Proved,** for any sequence of calls:
- **No unrelated history.** A new request has none. A task that's scheduled or retried starts with its caller's true history, and that one step. After that, its history grows only when a branch joins it, or when it calls `retry_as_supervisor` itself. `retry` leaves the true history and the count of its caller as they were, and those of every other task. Every step, stack and branch in a backtrace comes from that task's true history, in order. So it shows a retry only if that retry led to the task, came in by a join, or was made as supervisor by the task, or by an ancestor before it handed the work on.
- **Exact counts.** By either call, a retry has the name of its caller's innermost operation, if there is one. Its number is one more than that chain's count, and is the new task's count. Of the two, only `retry_as_supervisor` raises the caller's own, and `begin_retries` sets it to 0. `retry_counts` gives those counts whatever has been cut.
- **Exact folds.** A fold gives the exact numbers of steps, retries and inner retries that it hides. It's listed just under a retry, and hides all the earlier retries of that chain. So a fold just under retry 999 has 998 retries, or 957 if the chain began from a count of 41. It never hides the chain's first attempt, anything before that, or a retry of an outer chain.
- **Operations.** Opening an operation, retrying it, beginning its count anew or closing it never changes a count outside it. Opening and closing change no history, no stack and no other task. `close_all_operations` leaves none open and brings back the unnamed chain, and if none was open, nothing at all changes. A new task has its caller's operations and outer counts, a join passes none, and no task has more than 8 open.
- **Set counts.** `set_retry_count` gives the task's innermost chain that count, and changes no other count, no history, no stack and no other task. If the chain already had that count, nothing at all changes, and otherwise a new chain begins from it. No number makes it panic.
- **Every cut is marked.** On each branch, every step is listed, counted in a fold or a cut, or found where the branch says that it continues. A captured stack has as many of its innermost frames as the budget allows, and counts the rest. Each fold and cut gives the exact number of joins that it hides on its own branch, and each of those counts as one step.
- **No cut without cause.** A step is shown as cut only if a call has found the budget full since that step was recorded. That doesn't limit how much is cut once it has been full.
- **Short requests are spared.** If near steps fill at most 99% of the budget when a cut is made, a task that leads only to near steps still has every one of them, on every branch.
- **Reference counts.** A stored fragment's count is exactly the number of tasks and fragments that point to it. It's stored only while an unfinished task leads to it, so none is left when all have finished.
- **Finished handles.** No call revives a finished task, or gives its handle to another.
- **Unfinished tasks.** `unfinished()` lists just those, each once.
- **Failures.** A call fails just if it's given a finished task, is a `leave` too many, opens a ninth operation, closes one that isn't open or sets a count that's out of range. A call that fails changes nothing.
- **The budget.** There are never more fragments than the budget, or more captured frames than `fragments` times `frames`, and the lists that keep track of them are bounded too. The stitcher never keeps entries for more tasks than have been unfinished at one time.

**Where the proofs stop.** They're about calls that return, and don't show that a call ends, or that any but `set_retry_count` never panics. Indexes and counters that aren't proved safe are checked at run time. They assume that a handle is used with its own stitcher. They're for frames that are Ints, and your own build doesn't repeat them for your type. They end at the backtrace's data. They count items and not bytes.

**Only tested:**
- That retries are folded at all, that the attempt that failed last is kept, and so that an endless chain of them doesn't grow, with or without inner chains. Likewise, that a supervisor that joins before it retries keeps its first failure.
- Working out whether a step is near, and that a cut takes no more from a longer request than one step and what only that step led to. The rule that picks the step is proved.
- That a shared step is stored and listed once, the order of the branches and of the unfinished tasks, and `render()`.
- The time of `unfinished()`. test/load.stet checks that it's about the same after bursts of many kinds as with none.
- The memory in bytes. test/memory.stet fills the default budget, and checks that it takes under 24 MB, that two million more rounds of work and as many of nested retries add under 1 MB, and that deep stacks are given back.

The tests in tests/ run random work, with nested operations, set counts and finished handles too, and compare every task's backtrace after every action with a plain version that forgets nothing.

# stitcher

In an event-driven program, a failure's stack usually shows only the event loop. This package captures a short stack whenever a task schedules more work, and stitches those stacks into a backtrace of the work that led to any running or waiting task. It keeps that history within a fixed budget of memory, and marks whatever it leaves out. It uses no ports, and your program keeps its own event loop.

## A first backtrace
Add the package with `stet add DIR local/stitcher`, where DIR is this folder. This program accepts a request, retries it 1,000 times, and prints the last attempt's backtrace.

```stet
import local/stitcher { Stitcher }

type Frame = accept | call_bank | back_off

fn main() {
  var stitcher = Stitcher<Frame>.new()

  request = stitcher.start(4711)
  stitcher.enter(request, :accept)
  var attempt = stitcher.schedule(request, :queue)
  stitcher.finish(request)

  for _ in 0..1000 {
    stitcher.enter(attempt, :back_off)
    next = stitcher.retry(attempt, :timer)
    stitcher.finish(attempt)
    attempt = next
  }

  stitcher.enter(attempt, :call_bank)
  Console.print(stitcher.backtrace(attempt).render())
}
```
```text
request 4711
       at call_bank
  #0 retry 1,000 by timer
       at back_off
  #1 retry 999 by timer
       at back_off
  #2 ... folded: 998 retries in 998 steps
  #3 scheduled by queue
       at accept
  start of the request
```

Tasks have no machine stack here, so your program reports its own calls with `enter` and `leave`. A `Frame` is any plain type that names a place in your program, and it needs `==` only if you open or close operations. demo/main.stet is a small payment switch, with an event loop, a join and a failure.

## How to read a backtrace
- A **step** is one schedule, retry or join. The newest is listed first. Each step is stored in one **fragment**, which is shared by all the tasks that it led to.
- A **line** is the steps that lead from a request's start to a task. When a task waits for another, that one **joins** it, and its line is listed as a **branch**.
- A **chain** is a run of retries that are numbered together. A task's **count** is the number that its chain has reached.
- A **fold** stands for the middle attempts of a chain. A chain keeps only its first attempt, the one that failed last and the present one, so it can go on without growing.
- A **cut** stands for steps that were removed because the budget was full, as in `... cut to save space: 25 steps`. An endless line of `schedule` calls, or **runaway**, is cut and not folded, since a retry is only what your program reports as one.

A branch that joined within a fold or a cut goes with it, and its request isn't named. The mark counts the joins among its steps, as in `... folded: 998 retries in 1,996 steps, including 998 joins`. It counts nothing that happened within those branches, not even their retries.

## Calls
| Call | What it does |
|-|-|
| `start(request)` | Returns a task with no history, for the request with that number. |
| `enter(task, frame)`, `leave(task)` | Record a call and its return. A `leave` too many fails with `EmptyStack`. |
| `depth(task)`, `unwind(task, depth)` | Read the stack's depth, and go back to it after a failure. |
| `schedule(task, via)` | Captures the task's stack, and returns a task for the new work. `via` is `:queue`, `:timer` or `:callback`. |
| `retry(task, via)` | Does the same for work that's tried again. The retry's number is one more than the task's count. |
| `retry_as_supervisor(task, via)` | Retries, and also adds the retry to the task's own history and count. |
| `join(branch, into: task)` | Adds a branch's stack and history to the task that waited for it. |
| `finish(task)` | Forgets a task, and frees the history that no other shares. Call it for every task. |
| `backtrace(task)` | Returns the backtrace as data, which `render()` turns into text. |
| `begin_retries(task)`, `set_retry_count(task, count)` | Begin a new chain, or go on from a count that was kept elsewhere. |
| `open_operation(task, name)`, `close_operation(task, name)` | Open and close an operation, which has a chain of its own. Opening a ninth fails with `TooManyOperations`, and closing one that isn't open fails with `NotOpen`. |
| `close_all_operations(task)` | Closes any operations that the task has open. |
| `retry_counts(task)` | Returns the `unnamed` count, and the `name` and `count` of each of the open `operations`, outermost first. |
| `unfinished()`, `fragment_count()` | Return the running and waiting tasks, oldest first, and how much of the budget is in use. |

A call that's given a finished task fails with `Finished`. A `Task` is a handle, which can't be saved as JSON or bytes. **Use it only with the stitcher that made it.** That isn't checked, so another stitcher may answer with a stranger's history, as could happen if you replace a stitcher while its handles are still in a queue.

## Retries
**Use `retry` in the failed attempt, in its callback, or in a task that retries many things.** The caller keeps the history and the count that it had. So a timer that sweeps 1,000 payments makes 1,000 retries with the same number, and each counts on separately. To go on with each payment's own count, pass that payment's task.

**Use `retry_as_supervisor` in a task that makes every attempt at one thing.** With `retry`, all of its retries would have the same number, and none would be folded. The retry becomes part of all that the supervisor schedules afterward, so that task should serve only that one thing. One chain may use both calls, and their steps look the same.

**Keep a chain on one line.** A task starts with its caller's counts and open operations, which are then its own, and a join passes none of them. So a task that waits for a retry and then makes the next has to be the one that called `retry_as_supervisor`, or be scheduled by it after that call. Otherwise the number never rises, and the retries are cut and not folded.

**Call `begin_retries` when a task moves on to something else that may be retried.** Otherwise all the retries in its line are counted and folded as one chain. That goes for a side task too, whose retry would fold away its parent's last failed attempt.

### Retries and joins
A join belongs to the attempt that's under way when it's made, whichever attempt the branch came from. So **join before you retry.** On a timeout, a supervisor should join the unfinished attempt and any timer as they stand, then retry, and not join them again when they answer. Joining afterward can do two kinds of harm:

- It can lose the first failure. That attempt's stack then belongs to the second attempt, and is folded away with it at the third retry.
- It can make the history grow until it's cut, and push out other requests. That happens if each attempt is joined by the one before it, or by work that the one before it scheduled, such as a timer. If a task has to join its own retry, make that retry with `retry_as_supervisor`.

### Retries within retries
If an attempt has retries of its own, open an **operation** for them, and name it with a frame. Here a queue redelivers a payment, and each delivery retries its call to the bank.

```stet
import local/stitcher { Stitcher }

type Frame = bank

fn main() {
  var stitcher = Stitcher<Frame>.new()
  var task = stitcher.start(4711)

  for _ in 0..1000 {
    stitcher.open_operation(task, :bank)
    for _ in 0..3 {
      next = stitcher.retry(task, :timer)
      stitcher.finish(task)
      task = next
    }

    stitcher.close_operation(task, :bank)
    redelivery = stitcher.retry(task, :queue)
    stitcher.finish(task)
    task = redelivery
  }

  Console.print(stitcher.backtrace(task).render())
}
```
```text
request 4711
  #0 retry 1,000 by queue
  #1 retry 3 of bank by timer
  #2 retry 2 of bank by timer
  #3 ... folded: 1 retry in 1 step
  #4 retry 999 by queue
  #5 ... folded: 998 retries and 2,994 inner retries in 3,992 steps
  #6 retry 3 of bank by timer
  #7 retry 2 of bank by timer
  #8 ... folded: 1 retry in 1 step
  start of the request
```

The attempts that are kept keep their inner chains. A folded attempt takes its inner retries with it, and the mark sums those over every depth.

Both retry calls, `begin_retries` and `set_retry_count` act on the innermost open operation, or on the unnamed chain if there's none. Closing an operation also closes any within it. Their counts end, and the chain outside goes on where it left off. Opening a name that's already open keeps its count, and closes the operations within it. So a handler can open its operation on every attempt, but operations within one another need different names.

### Where you catch a failure
A failure skips calls of `leave` and `close_operation`. If you want its backtrace, take that first, while the stack still shows where it happened. Then call both `unwind` and `close_all_operations`. Neither `leave` nor `unwind` closes an operation, so the redelivery would otherwise count as a retry of the operation that failed.

```stet
import local/stitcher { Stitcher, Task }

type Frame = deliver | bank

data Declined {}

fn deliver(edit stitcher: Stitcher<Frame>, task: Task) {
  stitcher.enter(task, :deliver)
  stitcher.open_operation(task, :bank)
  fail Declined {}
}

fn main() {
  var stitcher = Stitcher<Frame>.new()
  var task = stitcher.start(4711)

  for _ in 0..5 {
    depth = stitcher.depth(task)
    deliver(edit stitcher, task) catch Declined(_) {
      stitcher.unwind(task, depth)
      stitcher.close_all_operations(task)
      redelivery = stitcher.retry(task, :queue)
      stitcher.finish(task)
      task = redelivery
    }
  }

  Console.print(stitcher.backtrace(task).render())
}
```
```text
request 4711
  #0 retry 5 by queue
  #1 retry 4 by queue
  #2 ... folded: 3 retries in 3 steps
  start of the request
```

If the handler goes on with a named chain, open that operation again in place of `close_all_operations`.

### Going on from a message's count
A payment that's redelivered after a restart begins as a new task. If its message carries a count of 41, call `set_retry_count(task, 41)`, and its next retry is number 42, as in the queue's log. Earlier retries keep their numbers. Folds and cuts count only the retries that were recorded, and not the 41 before the restart.

If the count is already that number, nothing changes, so a handler can make the call on every attempt. Any other number begins a new chain, whether it's higher or lower. A number below 0 or above 1,000,000,000 fails with `CountOutOfRange`. Retries may count on past that limit, but such a number is refused even if the task already has it.

### Separate chains
Separate chains aren't folded together, so an endless run of them within one attempt grows until it's cut. A handler can begin a new chain on every attempt without meaning to:

- It sets a count that always disagrees with its task's.
- It closes its operation after each retry. If it also sets the count, the numbers run on, and nothing shows that the chains are separate.
- It opens the outer operation again, which closes the inner one. To see whether the outer one is already open, write `stitcher.retry_counts(task).operations.any(open => open.name == :route)`.

## The budget
`Stitcher<Frame>.new(Budget { fragments: 65_536, frames: 8, short_chain: 64 })` shows the defaults. A fragment keeps only the innermost `frames` of a stack, and counts the rest, as in `... cut: 3 outer frames`.

### Which step is cut
When all the `fragments` are in use, one is cut, even if a waiting task needs it, so no call is refused for lack of room. Any earlier steps that could be reached only through it go with it. A branch that's cut still names its request.

A step is **near** if it's at most `short_chain` steps from its request's start. Attempts between the first and the present one, at any depth, don't count toward that distance. The cut takes the oldest step that isn't near, unless near steps fill more than 99% of the budget (64,880 fragments by default), and then it takes the oldest of those. So a runaway makes do with the room that short requests leave. It keeps its newest steps and loses its first, including the stack that began it.

- **Make `short_chain` exceed your longest ordinary request, counting each join as a step.** A request of one step that then joins 64 branches has 65 steps, and beside a runaway it can lose them all.
- **Every near step counts toward the 99%, whoever has it.** That includes the first steps of each runaway, and those of the branches that have joined a task. With the default budget, ordinary requests can still be pushed out by about 1,000 runaways side by side, or by a task that's joined without end by branches of about 90 near steps each.

### Memory and speed
The budget's memory is reserved at once, and `new` stops the program if the machine can't reserve it. Each fragment has room for its `frames` and for an operation's name. With four-byte frames, that's about 220 bytes a fragment, or 14 MB by default.

Unfinished tasks and their present stacks are extra, and are never limited or dropped. A task keeps room for the deepest stack that it has had, and about 100 bytes for each open operation. When it finishes, its room is kept for the next task, except for a stack that ever passed 64 frames. So **the memory of a burst of tasks is kept** for as long as the stitcher is. A million tasks at once take about 240 MB, or 500 MB with stacks of 64 frames.

Recording takes amortized constant time, and a steady turnover of tasks that reuse their room doesn't allocate. In test/load.stet, four `enter`s, a `schedule` and a `finish` take 30 to 90 ns together on one core, depending on the machine. With 8 operations open, a step takes up to half as long again. A backtrace takes 100 to 200 ns for each step that it lists. The time of `unfinished()` depends only on how many tasks are unfinished now.

## A backtrace as data
backtrace.stet has the types. A retry of the unnamed chain is a `:retried` step, and an operation's is a `:retried_operation`, so code that looks for retries has to look for both. A `Gap` has a mark's `steps`, `retries`, `inner_retries` and `joins`. A fold's `retries` are those of its own chain, so add its `inner_retries` for a total, while a cut has them all in `retries`. If you open no operation, there's no `:retried_operation`, and `inner_retries` is 0.

You can save a backtrace as JSON or bytes. One that an older build saved can be read, and if that build didn't count joins, its marks count none. But an older build may refuse the bytes that this one saves, even with no join or operation in them, so allow for that before you roll back.

## What's proved and what's tested
The proofs compare the stitcher with each task's true history, in which nothing is ever folded or cut. A backtrace may show less of that over time, even if its task does nothing, since other tasks' calls can fold or cut its steps.

**These are proved,** for any sequence of calls:
- **No task has unrelated history.** A new request has none. A task that's scheduled or retried starts with its caller's true history, and that one step. After that, its history grows only when a branch joins it, or when it calls `retry_as_supervisor` itself. Every step, stack and branch in a backtrace comes from that history, in order.
- **Counts are exact,** whatever has been cut. A retry has the name of its caller's innermost operation, if there is one. Its number is one more than that chain's count, and is the new task's count. Only `retry_as_supervisor` raises the caller's own count, and `begin_retries` sets it to 0.
- **Folds are exact.** A fold gives the numbers of steps, retries, inner retries and joins that it hides on its own branch. It's listed just under a retry, and hides all the earlier retries of that chain. It never hides the chain's first attempt, anything before that, or a retry of an outer chain.
- **An operation changes no count outside it,** whether it's opened, retried, begun anew or closed. Opening and closing change no history, no stack and no other task. `close_all_operations` leaves none open, and changes nothing if none was. A new task has its caller's operations, a join passes none, and no task has more than 8 open.
- **Setting a count changes only that count,** and no history, no stack and no other task. It begins a new chain just if the number is different, and no number makes it panic.
- **Every cut is marked,** with its exact numbers of steps, retries and joins. On each branch, every step is listed, counted in a fold or a cut, or found where the branch says that it continues. A captured stack has as many of its innermost frames as the budget allows, and counts the rest.
- **No cut is without cause.** A step is shown as cut only if a call has found the budget full since that step was recorded. That doesn't limit how much is cut once it has been full.
- **Short requests are spared.** If near steps fill at most 99% of the budget when a cut is made, a task that leads only to near steps still has every one of them, on every branch.
- **No fragment is leaked.** A fragment counts exactly the tasks and fragments that point to it, and is stored only while an unfinished task leads to it.
- **A finished task stays finished,** and its handle is never given to another. `unfinished()` lists just the others, each once.
- **A call fails just in the cases above,** and then it changes nothing.
- **The budget is kept.** There are never more fragments than the budget, or more captured frames than `fragments` times `frames`, and the lists that keep track of them are bounded too. The stitcher never keeps room for more tasks than have been unfinished at one time.

**The proofs have limits.** They're about calls that return, and don't show that a call ends, or that any but `set_retry_count` never panics. Indexes and counters that aren't proved safe are checked at run time. The proofs assume that a handle is used with its own stitcher. They're for frames that are Ints, and your own build doesn't repeat them for your type. They end at the backtrace's data, and they count items and not bytes.

**These are only tested:**
- Retries are folded at all, and the attempt that failed last is kept, so an endless chain doesn't grow, with or without inner chains. A supervisor that joins before it retries keeps its first failure.
- The right steps count as near, and a cut takes no more from a longer request than one step and what only that step led to. The rule that picks the step is proved.
- A shared step is stored and listed once, the branches and the unfinished tasks are in the right order, and `render()` gives the right text.
- `unfinished()` takes about as long after bursts of many kinds as with none.
- A full default budget takes under 24 MB, two million more rounds of work and as many of nested retries add under 1 MB, and deep stacks are given back.

## What's where
- stitcher.stet has the calls, with claims that say what each does. proved.stet has claims about several calls in a row.
- spec/ has the terms and lemmas that the claims use, and none of it is built. spec/truth.stet defines a true history, and spec/faithful.stet says what a backtrace has to show of it.
- tests/ has the tests that `stet test` runs, in a file for each subject. tests/random_work.tests makes random calls, and after each one it checks every task's backtrace against a plain version that forgets nothing, and against a separate record of what happened.
- test/ has the scripts that `stet test --scripts` runs, which check the built package's speed and memory under long loads.

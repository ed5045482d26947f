# stitcher

In an event-driven program, a failure's stack usually shows only the event loop. This package captures a short stack whenever a task schedules more work, and stitches those fragments into the chain of requests that led to any running or waiting task. It uses no ports, and your program keeps its own event loop.

Add it with `stet add DIR local/stitcher`, where DIR is this folder.

```stet
import local/stitcher { Stitcher }

type Frame = accept | call_bank | back_off

fn main() {
  var stitcher = Stitcher<Frame>.new()

  request = stitcher.start(4711)
  stitcher.enter(request, :accept)
  var attempt = stitcher.schedule(request, :queue)
  stitcher.finish(request)

  for _ in 0..1000 {
    stitcher.enter(attempt, :back_off)
    next = stitcher.retry(attempt, :timer)
    stitcher.finish(attempt)
    attempt = next
  }

  stitcher.enter(attempt, :call_bank)
  Console.print(stitcher.backtrace(attempt).render())
}
```
```text
request 4711
       at call_bank
  #0 retry 1,000 by timer
       at back_off
  #1 retry 999 by timer
       at back_off
  #2 ... folded: 998 retries in 998 steps
  #3 scheduled by queue
       at accept
  start of the request
```

Tasks have no machine stack here, so your program reports its calls with `enter` and `leave`. A `Frame` is any plain type of your own. demo/main.stet is a small payment switch, with an event loop, a join and a failure.

## Calls
| Call | What it does |
|-|-|
| `start(request)` | Returns a task with no history, for the request with that number. |
| `enter(task, frame)`, `leave(task)` | Record a call and its return. |
| `depth(task)`, `unwind(task, depth)` | Restore the stack where you catch a failure that skipped some `leave`s. |
| `schedule(task, via)` | Captures the task's stack, and returns a task for the new work. `via` is `:queue`, `:timer` or `:callback`. |
| `retry(task, via)` | The same, for work that's tried again. Its number is one more than the task's count. The task keeps the history and the count that it had. |
| `retry_as_supervisor(task, via)` | The same, but the retry also enters the task's own history, and raises its count. |
| `begin_retries(task)` | Starts a new count. Call it when a task moves on to another operation that may be retried, or all the retries in its line are counted and folded as one chain. |
| `join(branch, into: task)` | Adds a branch's stack and history to the task that waited for it. |
| `finish(task)` | Forgets a task, and frees the history that no other shares. Call it for every task. |
| `backtrace(task)` | Returns the logical backtrace as data (backtrace.stet), which `render()` turns into text. |
| `unfinished()`, `fragment_count()` | Return the running and waiting tasks, and how much of the budget is in use. |

A call that's given a finished task fails with `Finished`, and a `leave` too many fails with `EmptyStack`. A task is a plain handle, to be used only with the stitcher that made it. That isn't checked, so another stitcher may take it for one of its own, and answer with a stranger's history.

### Which call to use where
A retry is whatever your program reports as one. An endless chain of `schedule` calls is cut, and not folded.

- **Use `retry` in the failed attempt, in its callback, or in a task that retries many operations.** The retry is in the history of the new task and of what follows from that, and reaches any other task only by a join. So a timer that sweeps 1,000 payments makes 1,000 retries with the same number, and each counts on separately. To go on with each payment's own count, pass that payment's task.
- **Use `retry_as_supervisor` in a task that makes every attempt of one operation.** The retry becomes part of that task's history too, and of all that it schedules afterward, so it should serve only that operation. One chain may use both calls, and their steps look the same in a backtrace.
- **Supervisors that call `retry` have to switch to `retry_as_supervisor`.** They still compile, but all their retries have the same number, and aren't folded together.
- **Keep the chain on one line of tasks.** A count passes to what a task schedules or retries, and not through a `join`. So a task that waits for a retry and then makes the next has to be the one that called `retry_as_supervisor`, or be scheduled by it after that call. Otherwise the number never rises, and the chain is cut and not folded.
- **Don't join each attempt into the next.** That keeps every earlier attempt as a branch, so the history grows until it's cut, and can push out other requests. So does joining each attempt with work that the one before it scheduled. If a task has to join its own retry, make that with `retry_as_supervisor`.
- **Give inner retries a branch.** If an attempt has retries of its own, schedule a task for them, call `begin_retries` on that, and join it back. A count doesn't outlast `begin_retries`, so calling it on the attempt itself ends the outer chain.

## The budget
`Stitcher<Frame>.new(Budget { fragments: 65_536, frames: 8, short_chain: 64 })` shows the defaults. The memory is reserved at once, and is about 190 bytes a fragment with four-byte frames, or 12 MB in all. It grows with `fragments` times `frames`, and a budget that the machine can't reserve stops the program in `new`. The budget covers the fragments, which are all of the history. Unfinished tasks and their present stacks are extra, and are never limited or dropped. Each task keeps room for the deepest stack that it has had, and when it finishes, that's kept for the next task only if the stack never passed 64 frames.

History is removed in three ways, and each leaves a mark with an exact count.

- **`... cut: 3 outer frames`.** A fragment keeps only the innermost `frames` of a stack.
- **`... folded: 998 retries in 998 steps`.** A chain of retries keeps its first attempt, the one that failed last, and the present one.
- **`... cut to save space: 25 steps`.** When all the `fragments` are in use, one is cut, even if a waiting task needs it, so no call is refused for lack of room. All that only it led to goes with it. It's the oldest step that's more than `short_chain` steps from its request's start, unless the nearer steps fill more than half of the budget, and then it's the oldest of those. So a runaway chain of `schedule` calls doesn't push out ordinary requests. That chain itself keeps its newest steps, and loses its first. A task that's joined without end by short requests, or by every attempt of a chain that it doesn't supervise, can push them out, since those branches count as near their starts. Their cuts are marked like any other. A branch that's cut still names its request.

## Speed
Recording takes amortized constant time, and a steady turnover of tasks doesn't allocate unless their stacks pass 64 frames. In test/load.stet, which runs ten million steps at a time, four `enter`s, a `schedule` and a `finish` take 30 to 50 ns together on one core. A backtrace takes 100 to 200 ns for each step that it lists.

## What's proved and what's tested
The proofs compare the stitcher with each task's true history, in which nothing is ever folded or cut (spec/truth.stet). The claims in stitcher.stet say what each call adds to that, and spec/faithful.stet says what a backtrace has to show of it. proved.stet checks from a reader's side that a retry isn't blamed on a bystander.

**Proved,** for any sequence of calls:
- **No unrelated history.** A new request has none. A task that's scheduled or retried starts with its caller's true history, and that one step. After that, its history grows only when a branch joins it, or when it calls `retry_as_supervisor` itself. `retry` leaves the true history and the count of its caller as they were, and those of every other task. Every step, stack and branch in a backtrace comes from that task's true history, in order. So it shows a retry only if that retry led to the task, came in by a join, or was made as supervisor by the task, or by an ancestor before it handed the work on.
- **Exact counts.** By either call, a retry's number is one more than its caller's count, and is the new task's count. Only `retry_as_supervisor` raises the caller's own, and `begin_retries` sets it to 0. A fold has exactly the steps and retries that it stands for. It stands for what led up to a retry that's listed, from retry 1 of the same chain on. So the fold under retry 1,000 has 999 retries, and never the first attempt or anything before it.
- **Every cut is marked.** On each branch, every step is listed, counted in a fold or a cut, or found where the branch says that it continues. A captured stack has as many of its innermost frames as the budget allows, and counts the rest. A branch that joined within a fold or a cut counts as one step.
- **No cut without cause.** A step is shown as cut only if a call has found the budget full since that step was recorded.
- **Reference counts.** A stored fragment's count is exactly the number of tasks and fragments that point to it. It's stored only while an unfinished task leads to it, so none is left when all have finished.
- **Finished handles.** No call revives one, or gives it to another task. A call fails just if it's given one, or is a `leave` too many, and then it changes nothing.
- **The budget.** There are never more fragments than the budget, or more captured frames than `fragments` times `frames`, and the lists that keep track of them are bounded too. There are never more task slots than there have been unfinished tasks at one time.

**Where the proofs stop.** They're about calls that return, and don't show that a call ends or never panics. Indexes and counters that aren't proved safe are checked at run time. They assume that a handle is used with its own stitcher. They're for frames that are Ints, and your own build doesn't repeat them for your type. They end at the backtrace's data. They count items and not bytes.

**Only tested:**
- That retries are folded at all, that the attempt that failed last is kept, and so that an endless chain of them doesn't grow.
- Which step is cut, and what `short_chain` spares. Choosing among the near and the far fragments is proved, but ranking them, and cutting only the chosen one, are tested.
- That a shared step is stored and listed once, the order of the branches, `unfinished()` and `render()`.
- The memory in bytes. test/memory.stet fills the default budget, and checks that it takes under 24 MB, that two million more rounds of work add under 1 MB, and that deep stacks are given back.

The tests in tests/ run random work, with finished handles too, and compare every task's backtrace after every action with a plain version that forgets nothing.

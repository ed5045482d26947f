// Joins stack fragments across queues, timers and callbacks, to show the chain of requests that led
// to a task.
//
// There's no "current task". Every call names the task that it's about, so the order in which an
// event loop happens to run its work can't leak into anyone's history.

pub module

part spec/calls

import ./backtrace { Backtrace, Via }
import ./spec/faithful { is_faithful }
import ./spec/harm { adds_up, names_no_stranger }
import ./history { Base, Chain, History, Id, Link, max_base }
import ./operations { Operation, close_within, max_open }
import ./stitch { limits_of, stitch }
import ./tasks { Entry, Tasks }
import ./spec/truth { TrueChain, TrueOperation, Truth, WholeStack }

// A handle that can be copied, compared and kept in memory, but not saved as JSON or bytes. Use it
// only with the stitcher that it came from.
pub type Task = tasks.Task

// What a call fails with if it's given a task that has finished.
pub type Finished = tasks.Finished

// What `leave` fails with if it's called more often than `enter`.
pub data EmptyStack {}

pub EmptyStack is Shown {
  fn text(self) -> Text { "the task has no function to leave" }
}

// What `open_operation` fails with if the task has 8 others open.
pub data TooManyOperations {}

pub TooManyOperations is Shown {
  fn text(self) -> Text { "the task already has {max_open} operations open" }
}

// What `close_operation` fails with if the task has no operation of that name open.
pub data NotOpen {}

pub NotOpen is Shown {
  fn text(self) -> Text { "the task has no open operation with that name" }
}

// What `set_retry_count` fails with if its number is below 0 or above 1,000,000,000.
pub data CountOutOfRange {}

pub CountOutOfRange is Shown {
  fn text(self) -> Text {
    "a retry count can only be set from 0 to {max_base.with_commas()}"
  }
}

// What `retry_counts` returns.
pub type Counts<Frame: Plain> = operations.Counts<Frame>
pub type OperationCount<Frame: Plain> = operations.OperationCount<Frame>

// From 1 to 2^32 - 2, since fragments are numbered by a u32.
pub type Capacity = history.Capacity

// How much history to keep. Its memory is reserved when the stitcher is made.
pub data Budget {
  // The most fragments that are stored, for all tasks together. Each step of history takes one.
  fragments: Capacity = 65_536,
  // How many of a stack's innermost frames a fragment captures.
  frames: Size = 8,
  // A step that's at most this far from its request's start is chosen for a cut only if such steps
  // fill more than 99% of the budget. That protects ordinary requests from a line that never ends,
  // so it should exceed the longest of them, counting each join as a step. It doesn't protect that
  // line's own first steps, which go with a later one that's cut, unless another task shares them.
  // Attempts between the first and the present one don't count, at any depth.
  short_chain: Size = 64,
}

// A task holds one reference to the newest step of its history.
data Past { newest: Link, chain: Chain = Chain {} }

// A Frame is your own name for a place in your program, such as a variant or a number.
pub type Stitcher<Frame: Plain> { tasks: Tasks<Frame, Past>, history: History<Frame> }
  claim @history.is_settled()
  // Apart from the links of other fragments, a fragment has one reference for each task that it's
  // the newest step of.
  claim every id: Id {
    if @history.is_counted(id) { @history.held(id) == holders(@tasks, id) }
  }
  claim every task: Task {
    if @tasks.get(task) is some(entry) {
      @history.journal.allows_task(entry.state.newest, entry.operations.size, entry.state.chain)
    }
  }
  claim every task: Task {
    if @tasks.get(task) is some(entry) {
      every level, open in entry.operations {
        @history.journal.allows_task(entry.state.newest, level, open.outer)
      }
    }
  }
  // The claims write 8, and not `max_open`, to pin the limit: changing that constant fails a proof.
  claim every task: Task {
    if @tasks.get(task) is some(entry) { entry.operations.size <= 8 }
  }
  claim every method { @history.capacity == old @history.capacity }
  claim every method { @history.max_frames() == (old @history).max_frames() }
  // A call that fails changes nothing.
  claim every method {
    if fails { identical(self, old self) }
  }
  // Only a call that finds the budget full can cause a cut.
  claim every method {
    @history.last_full == old @history.last_full
      or ((old self).fragment_count() == @history.capacity
        and @history.last_full == (old self).next_event())
  }
  // Once a task exists, its history grows only by a join, or by its own retries as a supervisor.
  claim every method except [join, retry_as_supervisor] {
    every task: Task {
      if (old self).is_unfinished(task) and @is_unfinished(task) {
        identical(@truth(task).line, (old self).truth(task).line)
      }
    }
  }
  // No call brings a finished task back to life, or gives its handle to another.
  claim every method {
    every task: Task {
      if (old self).has_finished(task) { @has_finished(task) }
    }
  }

// The task is running or waiting.
pub spec fn Stitcher.is_unfinished(self, task: Task) -> Bool { @tasks.get(task) is not none }

pub spec fn Stitcher.has_finished(self, task: Task) -> Bool {
  claim if result { not @is_unfinished(task) }

  @tasks.has_finished(task)
}

pub fn Stitcher.new(budget: Budget = Budget {}) -> Stitcher<Frame> {
  claim result.history.capacity == budget.fragments and result.history.max_frames() == budget.frames
  claim result.history.last_full == result.next_event() == 1
  claim every task: Task { not result.is_unfinished(task) }

  Stitcher {
    tasks: Tasks.new(),
    history: History.new(budget.fragments, budget.frames, budget.short_chain),
  }
}

// Starts a task that has no history. `request` is your own number for what it serves.
pub fn Stitcher.start(edit self, request: Int) -> Task {
  claim (old self).is_unused(result) and @changed_only(old self, [result])
  claim @has(result, Truth { line: :start(request) })

  add_task(edit @tasks, Past { newest: Link.start(request) }, caller: none)
}

// Records that the task has called a function.
pub fn Stitcher.enter(edit self, task: Task, frame: Frame) fails Finished {
  spec was = (old self).truth(task)

  claim succeeds == (old self).is_unfinished(task)
  claim @changed_only(old self, [task])
  claim if succeeds {
    @has(task, Truth { ..was, stack: WholeStack { frames: was.stack.frames + [frame] } })
  }

  edit entry = @tasks.get(task) else fail Finished {}
  entry.push(frame)
}

// Records that the task's innermost function has returned.
pub fn Stitcher.leave(edit self, task: Task) fails Finished | EmptyStack {
  spec was = (old self).truth(task)

  claim (fails Finished) == not (old self).is_unfinished(task)
  claim succeeds == (was.stack.frames.size > 0)
  claim @changed_only(old self, [task])
  claim if succeeds { @has(task, was.unwound(was.stack.frames.size - 1)) }

  edit entry = @tasks.get(task) else fail Finished {}
  _ = entry.stack.pop() else fail EmptyStack {}
}

// How many functions the task has entered and not left.
pub fn Stitcher.depth(self, task: Task) -> Size fails Finished {
  claim succeeds == @is_unfinished(task)
  claim if succeeds { result == @truth(task).stack.frames.size }

  entry = @tasks.get(task) else fail Finished {}
  entry.stack.size
}

// Leaves every function beyond `depth`. Call it where you catch a failure that skipped some
// calls of `leave`. It closes no operation.
pub fn Stitcher.unwind(edit self, task: Task, depth: Size) fails Finished {
  spec was = (old self).truth(task)

  claim succeeds == (old self).is_unfinished(task)
  claim @changed_only(old self, [task])
  claim if succeeds { @has(task, was.unwound(depth)) }

  edit entry = @tasks.get(task) else fail Finished {}
  entry.stack.truncate(depth)
}

// Captures the task's stack, and returns a new task for the work that it's scheduling.
pub fn Stitcher.schedule(edit self, task: Task, via: Via) -> Task fails Finished {
  spec was = (old self).truth(task)
  spec line = was.then((old self).next_event(), :scheduled(via), was.stack)

  claim succeeds == (old self).is_unfinished(task)
  claim if succeeds {
    (old self).is_unused(result) and @changed_only(old self, [result])
  }

  claim if succeeds {
    @has(result, Truth { line, chain: was.chain, operations: was.operations })
  }

  entry = @tasks.get(task) else fail Finished {}
  newest = @history.add(entry.state.newest, :scheduled(via), entry.stack)
  add_task(edit @tasks, Past { ..entry.state, newest }, caller: task)
}

// Like `schedule`, for work that's being tried again. Call it on the failed attempt, or on work
// that the attempt scheduled. The retry's number is one more than the count of `task`, which keeps
// the history and the count that it had. So two retries by one task have the same number. It's
// a retry of the innermost open operation, or of the unnamed chain if there's none.
pub fn Stitcher.retry(edit self, task: Task, via: Via) -> Task fails Finished {
  spec was = (old self).truth(task)
  spec chain = TrueChain { ..was.chain, count: was.chain.count + 1 }
  spec line = was.then((old self).next_event(), was.next_retry(via), was.stack)

  claim succeeds == (old self).is_unfinished(task)
  claim if succeeds {
    (old self).is_unused(result) and @changed_only(old self, [result])
  }

  claim if succeeds {
    @has(result, Truth { line, chain, operations: was.operations })
  }

  entry = @tasks.get(task) else fail Finished {}
  past = record_retry(edit @history, entry, via)
  add_task(edit @tasks, past, caller: task)
}

// Like `retry`, for a task that supervises every attempt of one operation. The retry joins the
// history of `task` too, and so of all that it schedules from now on, and its count goes up.
// Otherwise it would never get past retry 1. So use a task that serves only this operation.
// Join the failed attempt first, even if it's unfinished, since a later join belongs to the new
// one.
pub fn Stitcher.retry_as_supervisor(edit self, task: Task, via: Via) -> Task fails Finished {
  spec was = (old self).truth(task)
  spec chain = TrueChain { ..was.chain, count: was.chain.count + 1 }
  spec line = was.then((old self).next_event(), was.next_retry(via), was.stack)

  claim succeeds == (old self).is_unfinished(task)
  claim if succeeds {
    (old self).is_unused(result) and @changed_only(old self, [task, result])
  }

  claim if succeeds {
    @has(result, Truth { line, chain, operations: was.operations })
  }

  claim if succeeds { @has(task, Truth { ..was, line, chain }) }

  edit entry = @tasks.get(task) else fail Finished {}
  past = record_retry(edit @history, entry, via)
  @history.release(entry.state.newest.id)
  entry.state = past
  prove every id: Id {
    if @history.is_counted(id) { @history.held(id) == holders(@tasks, id) }
  }

  @history.retain(past.newest.id)
  add_task(edit @tasks, past, caller: task)
}

// Says that the task is starting on something else that may be retried. Its next retry, or that of
// work that it schedules from now on, is number 1, and isn't folded together with earlier ones.
// If any operations are open, only the innermost one's count begins anew.
pub fn Stitcher.begin_retries(edit self, task: Task) fails Finished {
  spec was = (old self).truth(task)

  claim succeeds == (old self).is_unfinished(task)
  claim @changed_only(old self, [task])
  claim if succeeds { @has(task, Truth { ..was, chain: TrueChain {} }) }

  edit entry = @tasks.get(task) else fail Finished {}
  entry.state.chain = Chain {}
}

// Goes on from a count that was kept elsewhere, such as in a redelivered message. If the task's
// innermost chain already has that count, nothing changes, so a handler may call it on every
// attempt. Otherwise it's like `begin_retries`, but the next retry is number `count + 1`.
pub fn Stitcher.set_retry_count(edit self, task: Task, count: Int)
    fails Finished | CountOutOfRange {
  spec was = (old self).truth(task)

  claim (fails Finished) == not (old self).is_unfinished(task)

  // This writes the number, and not `max_base`, to pin the limit.
  claim succeeds == ((old self).is_unfinished(task) and 0 <= count <= 1_000_000_000)
  claim never panics
  claim @changed_only(old self, [task]) and identical(@history, old @history)
  claim if count == was.chain.count { identical(self, old self) }
  claim if succeeds and count != was.chain.count {
    @has(task, Truth { ..was, chain: TrueChain { base: count, count } })
  }

  edit entry = @tasks.get(task) else fail Finished {}
  base = Base.of(count) else fail CountOutOfRange {}
  if count != entry.state.chain.count { entry.state.chain = Chain { base, count } }
}

// Makes `name` the task's innermost operation, with a chain of retries of its own. If it's already
// open, as when a handler runs again, it keeps its count, and the operations within it are closed.
pub fn Stitcher.open_operation<Frame: Plain + Equal>(edit self, task: Task, name: Frame)
    fails Finished | TooManyOperations {
  spec was = (old self).truth(task)
  spec found = was.operations.find_where(open => open.name == name)
  spec opened = was.operations + [TrueOperation { name, outer: was.chain }]

  claim (fails Finished) == not (old self).is_unfinished(task)
  claim (fails TooManyOperations) == (found is none and was.operations.size == 8)
  claim @changed_only(old self, [task]) and identical(@history, old @history)
  claim if succeeds and found is some(at) { @has(task, was.closed_within(at + 1)) }
  claim if succeeds and found is none {
    @has(task, Truth { ..was, chain: TrueChain {}, operations: opened })
  }

  edit entry = @tasks.get(task) else fail Finished {}
  if entry.operations.find_where(open => open.name == name) is some(at) {
    return close_within(edit entry.operations, edit entry.state.chain, kept: at + 1)
  }

  if entry.operations.size == max_open { fail TooManyOperations {} }
  entry.operations.push(Operation { name, outer: entry.state.chain })
  entry.state.chain = Chain {}
}

// Closes the operation and any within it. The chain outside it goes on where it left off.
pub fn Stitcher.close_operation<Frame: Plain + Equal>(edit self, task: Task, name: Frame)
    fails Finished | NotOpen {
  spec was = (old self).truth(task)
  spec found = was.operations.find_where(open => open.name == name)

  claim (fails Finished) == not (old self).is_unfinished(task)
  claim succeeds == (found is not none)
  claim @changed_only(old self, [task]) and identical(@history, old @history)
  claim if found is some(kept) { @has(task, was.closed_within(kept)) }

  edit entry = @tasks.get(task) else fail Finished {}
  at = entry.operations.find_where(open => open.name == name) else fail NotOpen {}
  close_within(edit entry.operations, edit entry.state.chain, kept: at)
}

// Closes every operation that the task has open, if any, so that the unnamed chain goes on where it
// left off. Call it where you catch a failure that may have skipped some `close_operation`s.
pub fn Stitcher.close_all_operations(edit self, task: Task) fails Finished {
  spec was = (old self).truth(task)

  claim succeeds == (old self).is_unfinished(task)
  claim @changed_only(old self, [task]) and identical(@history, old @history)
  claim if succeeds { @has(task, was.closed_within(0)) }
  claim if was.operations.is_empty() { identical(self, old self) }

  edit entry = @tasks.get(task) else fail Finished {}
  close_within(edit entry.operations, edit entry.state.chain, kept: 0)
}

// The task's unnamed count, and that of each open operation. They're exact whatever has been cut.
pub fn Stitcher.retry_counts(self, task: Task) -> Counts<Frame> fails Finished {
  spec now = @truth(task)

  claim succeeds == @is_unfinished(task)
  claim if succeeds {
    result.unnamed == now.chain_at(0).count and result.operations.size == now.operations.size
  }

  claim if succeeds {
    every at, open in result.operations {
      identical(open.name, now.operations[at].name) and open.count == now.chain_at(at + 1).count
    }
  }

  entry = @tasks.get(task) else fail Finished {}
  operations.counts(entry.operations, entry.state.chain)
}

// Records that the task `into` has waited for `branch`, and adds that branch's stack and history to
// its own. Call it as each branch arrives. Neither task is finished by it.
pub fn Stitcher.join(edit self, branch: Task, into: Task) fails Finished {
  spec was = (old self).truth(into)
  spec arrived = (old self).truth(branch)
  spec line = was.then((old self).next_event(), :joined(arrived.line), arrived.stack)

  claim succeeds == ((old self).is_unfinished(branch) and (old self).is_unfinished(into))
  claim @changed_only(old self, [into])
  claim if succeeds { @has(into, Truth { ..was, line }) }

  arrival = @tasks.get(branch) else fail Finished {}
  edit entry = @tasks.get(into) else fail Finished {}
  before = entry.state.newest
  joined = @history.add(before, :joined(arrival.state.newest), arrival.stack)
  @history.release(before.id)
  entry.state.newest = joined
}

// Forgets a task, whatever is on its stack, and frees the history that no other task shares.
pub fn Stitcher.finish(edit self, task: Task) fails Finished {
  claim succeeds == (old self).is_unfinished(task)
  claim if succeeds { @has_finished(task) }
  claim @changed_only(old self, [task])

  past = @tasks.remove(task) else fail Finished {}
  @history.release(past.newest.id)
}

// Every running or waiting task, oldest first.
pub fn Stitcher.unfinished(self) -> List<Task> {
  claim result.size == @tasks.size()
  claim every task: Task { result.has(task) == @is_unfinished(task) }

  @tasks.list()
}

// The logical backtrace of a running or waiting task.
pub fn Stitcher.backtrace(self, task: Task) -> Backtrace<Frame> fails Finished {
  claim succeeds == @is_unfinished(task)
  claim if succeeds {
    is_faithful(result, @truth(task).line, @truth(task).stack, limits_of(@history))
  }

  claim if succeeds {
    names_no_stranger(result, @truth(task).line) and adds_up(result, @truth(task).line)
  }

  // Nothing is cut before the budget has been full.
  claim if succeeds and @history.last_full == 1 {
    every branch in result.branches { branch.end is not :cut(_) }
  }

  entry = @tasks.get(task) else fail Finished {}
  trace = stitch(@history, entry.stack, entry.state.newest)
  proof harm.does_no_harm(trace, @truth(task).line, @truth(task).stack, limits_of(@history))
  trace
}

// How many fragments are stored.
pub fn Stitcher.fragment_count(self) -> Size {
  claim result <= @history.capacity

  // Nothing is left once every task has finished.
  claim if result > 0 {
    any task: Task { @is_unfinished(task) }
  }

  proof if @history.size() > 0 { history.has_a_fragment(@history) }
  prove every id: Id {
    if @history.get(id) is not none { @tasks.size() > 0 }
  } by {
    nothing_is_leaked(self, id)
  }

  proof if @tasks.size() > 0 { tasks.has_a_task(@tasks) }
  @history.size()
}

// Records a retry of the task's innermost chain, and returns the past of the next attempt. The
// caller owns one reference to its newest step.
inline fn record_retry<Frame: Plain>(
  edit history: History<Frame>,
  entry: Entry<Frame, Past>,
  via: Via,
) -> Past {
  var chain = entry.state.chain
  newest = history.add_retry(
    entry.state.newest,
    entry.operation(),
    proof_only(entry.operations.size),
    via,
    entry.stack,
    edit chain,
  )
  Past { newest, chain }
}

// The new task takes over a reference to its newest step. It's inline since a Past is costly to
// copy.
inline fn add_task<Frame: Plain>(
  edit tasks: Tasks<Frame, Past>,
  past: Past,
  caller: Task?,
) -> Task {
  claim every id: Id {
    holders(tasks, id) == holders(old tasks, id) + Int(id == past.newest.id)
  }

  if caller is some(task) { tasks.add_child(task, past) } else { tasks.add(past) }
}

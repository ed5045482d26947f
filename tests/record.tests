// Random work's own record of what led to each task. It knows nothing of fragments, folds or
// budgets, and reads neither the stitcher nor the plain version, so it can catch a mistake in both.

import ../backtrace { Backtrace, Gap, Step }
import ../stitcher { Counts }
import ./calls { Call }

// All that a task's own branch has done since its request started.
data Totals { steps: Int = 0, retries: Int = 0, joins: Int = 0 }

pub data TaskRecord {
  // The requests and frames that its backtrace may name. Each has a different number, so one that's
  // in the wrong backtrace can't pass for another. A frame is related only once a step that led to
  // the task has captured it.
  related: Set<Int>,
  stack: List<Int> = [],
  totals: Totals = Totals {},
  // The names of its operations. `counts` has the unnamed one, and then one for each of those.
  open: List<Int> = [],
  counts: List<Int> = [0],
  // Each count that a related chain began from.
  bases: Set<Int> = Set.of([0]),
}

pub data Record { tasks: List<TaskRecord> = [] }

// Notes a call that succeeded.
pub fn Record.apply(edit self, call: Call) {
  match call {
    :start(request) => @tasks.push(TaskRecord { related: Set.of([request]) })
    :enter(at, frame) => @tasks[at].stack.push(frame)
    :leave(at) => _ = @tasks[at].stack.pop()
    :unwind(at, depth) => @tasks[at].stack.truncate(depth)
    :schedule(at, _) => @tasks.push(TaskRecord { ..@tasks[at].after_step(), stack: [] })
    :retry(at, _, caller) => {
      var retried = @tasks[at].after_step()
      retried.totals.retries += 1
      retried.counts[retried.open.size] += 1
      if caller is :supervisor { @tasks[at] = retried }
      @tasks.push(TaskRecord { ..retried, stack: [] })
    }
    :begin_retries(at) => @tasks[at].set_count(0)
    :set_count(at, count) => @tasks[at].set_count(count)
    :open(at, name) => @tasks[at].open_operation(name)
    :close(at, name) => @tasks[at].keep_open(@tasks[at].open.find(name) else panic("it was open"))
    :close_all(at) => @tasks[at].keep_open(0)
    :join(branch, into) => @tasks[into].join(@tasks[branch])
    :finish(at) => _ = @tasks.remove(at)
  }
}

// The task with one more step, which captured its stack.
fn TaskRecord.after_step(self) -> TaskRecord {
  var next = self
  next.related.extend(@stack)
  next.totals.steps += 1
  next
}

pub fn TaskRecord.innermost_count(self) -> Int { @counts[@open.size] }

fn TaskRecord.set_count(edit self, count: Int) {
  if count != @innermost_count() { @bases.add(count) }
  @counts[@open.size] = count
}

fn TaskRecord.open_operation(edit self, name: Int) {
  if @open.find(name) is some(at) { return @keep_open(at + 1) }
  @open.push(name)
  @counts.push(0)
}

fn TaskRecord.keep_open(edit self, outermost: Size) {
  @open.truncate(outermost)
  @counts.truncate(outermost + 1)
}

fn TaskRecord.join(edit self, branch: TaskRecord) {
  @related.add_all(branch.related)
  @related.extend(branch.stack)
  @bases.add_all(branch.bases)
  @totals.steps += 1
  @totals.joins += 1
}

// What the stitcher says of the task is true to what happened.
pub fn TaskRecord.expect_true(self, trace: Backtrace<Int>, counts: Counts<Int>) {
  expect [counts.unnamed] + counts.operations.map(open => open.count) == @counts
  expect trace.own().stack.frames == @stack.reversed()
  expect mentioned(trace).all(number => @related.has(number))
  expect accounted_for(trace) == @totals
  for branch in trace.branches { expect_exact_folds(branch.steps, @bases) }
}

// A task that a retry has just made lists that retry first, and has its number as its count.
pub fn TaskRecord.expect_just_retried(self, trace: Backtrace<Int>) {
  expect retry_number(trace.own().steps[0]) == @innermost_count()
}

// Every request and frame that a backtrace names, apart from the task's present stack.
fn mentioned(trace: Backtrace<Int>) -> List<Int> {
  var numbers = List<Int>()
  for at, branch in trace.branches {
    numbers.push(branch.request)
    if at > 0 { numbers.extend(branch.stack.frames) }
    for step in branch.steps {
      if step is :scheduled(_, stack) | :retried(_, _, stack) | :retried_operation(_, _, _, stack) {
        numbers.extend(stack.frames)
      }
    }
  }

  numbers
}

// The steps of the task's own branch that are either listed or marked as missing.
fn accounted_for(trace: Backtrace<Int>) -> Totals {
  var parts = trace.own().steps.map(step => match step {
    :scheduled(_, _) => Totals { steps: 1 }
    :joined(_) => Totals { steps: 1, joins: 1 }
    :retried(_, _, _) | :retried_operation(_, _, _, _) => Totals { steps: 1, retries: 1 }
    :folded(Gap { steps, retries, inner_retries, joins }) => Totals {
      steps,
      retries: retries + inner_retries,
      joins,
    }
  })

  if trace.own().end is :cut(Gap { steps, retries, joins, .. }) {
    parts.push(Totals { steps, retries, joins })
  }

  Totals {
    steps: parts.sum(part => part.steps),
    retries: parts.sum(part => part.retries),
    joins: parts.sum(part => part.joins),
  }
}

fn retry_number(step: Step<Int>) -> Int? {
  if step is :retried(_, number, _) | :retried_operation(_, _, number, _) { number } else { none }
}

// A fold that leads up to a retry has all the retries with lower numbers, down to its chain's base.
fn expect_exact_folds(steps: [Step<Int>], bases: Set<Int>) {
  for at, step in steps {
    if step is :folded(gap) {
      expect retry_number(steps[at - 1]) is some(number) and bases.has(number - 1 - gap.retries)
    }
  }
}

// The helpers that the tests share. A line is a request's tasks, each of which finishes as soon as
// it has scheduled or retried to make the next.

import ../backtrace { Backtrace, Stack, Step, Via }
import ../stitcher { Counts, OperationCount, Stitcher, Task }

pub type Frame =
  | accept
  | route
  | authorize
  | send
  | on_reply
  | back_off
  | settle
  | resend(Int)
  | send_receipt
  | bank
  | layer(Int)

// The task enters `from`, if that's given, schedules the next of its line, and finishes. Then
// `task` is that next one.
pub fn schedule_next<F: Plain>(
  edit stitcher: Stitcher<F>,
  edit task: Task,
  times: Int = 1,
  via: Via = :queue,
  from: F? = none,
) {
  for _ in 0..times {
    if from is some(frame) { stitcher.enter(task, frame) }
    stitcher.finish(replace(edit task, stitcher.schedule(task, via)))
  }
}

// Like `schedule_next`, but by an ordinary retry.
pub fn retry_next<F: Plain>(
  edit stitcher: Stitcher<F>,
  edit task: Task,
  times: Int = 1,
  via: Via = :timer,
  from: F? = none,
) {
  for _ in 0..times {
    if from is some(frame) { stitcher.enter(task, frame) }
    stitcher.finish(replace(edit task, stitcher.retry(task, via)))
  }
}

// A new request's line schedules that many steps by queue, and its last task waits.
pub fn waiting_line<F: Plain>(
  edit stitcher: Stitcher<F>,
  steps: Int,
  request: Int = 1,
  from: F? = none,
) -> Task {
  var task = stitcher.start(request)
  schedule_next(edit stitcher, edit task, times: steps, from: from)
  task
}

// An attempt sends something, and the callback schedules the next attempt.
pub fn fail_attempts(edit stitcher: Stitcher<Frame>, first: Task, count: Int) -> Task {
  var attempt = first
  for _ in 0..count {
    schedule_next(edit stitcher, edit attempt, via: :callback, from: :send)
    retry_next(edit stitcher, edit attempt, from: :back_off)
  }

  attempt
}

// Retries by timer, with either call, and returns the attempt.
pub fn retry_by(edit stitcher: Stitcher<Frame>, task: Task, is_supervisor: Bool) -> Task {
  if is_supervisor {
    stitcher.retry_as_supervisor(task, :timer)
  } else {
    stitcher.retry(task, :timer)
  }
}

// The supervisor retries and stays, and its attempt finishes.
pub fn supervise(edit stitcher: Stitcher<Frame>, supervisor: Task) {
  stitcher.finish(stitcher.retry_as_supervisor(supervisor, :timer))
}

// The branch joins the task, and finishes.
pub fn arrive<F: Plain>(edit stitcher: Stitcher<F>, branch: Task, into: Task) {
  stitcher.join(branch, into)
  stitcher.finish(branch)
}

// The retries' numbers, newest first.
pub fn retry_numbers(trace: Backtrace<Frame>) -> List<Int> {
  trace.own().steps.filter_map(step => if step is :retried(_, n, _) { n } else { none })
}

pub fn expect_counts<F: Plain + Equal>(
  stitcher: Stitcher<F>,
  task: Task,
  unnamed: Int,
  named: [(F, Int)] = [],
) {
  operations = named.map(((name, count)) => OperationCount { name, count })
  expect stitcher.retry_counts(task) == Counts { unnamed, operations }
}

// A stack with no frames cut, innermost first.
pub fn stack(frames: [Frame]) -> Stack<Frame> { Stack { frames: copy frames } }

// These are retries by timer, from an empty stack.
pub fn retried(number: Int) -> Step<Frame> { :retried(:timer, number, stack([])) }

pub fn retried_bank(number: Int) -> Step<Frame> {
  :retried_operation(:bank, :timer, number, stack([]))
}

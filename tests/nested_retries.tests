// Operations within one another, each with its own chain of retries.

import sim
import ../backtrace { Gap }
import ../stitcher { Budget, Finished, NotOpen, Stitcher, Task, TooManyOperations }
import ./helpers {
  Frame, expect_counts, retried, retried_bank, retry_next, schedule_next, supervise, waiting_line,
}

// A queue redelivers a payment 1,000 times, and each delivery retries its call to the bank.
fn redeliveries(edit stitcher: Stitcher<Frame>) -> Task {
  var task = stitcher.start(1)
  schedule_next(edit stitcher, edit task)
  for _ in 0..1000 {
    stitcher.open_operation(task, :bank)
    retry_next(edit stitcher, edit task, times: 3)
    stitcher.close_operation(task, :bank)
    retry_next(edit stitcher, edit task, via: :queue)
  }

  stitcher.open_operation(task, :bank)
  retry_next(edit stitcher, edit task)
  task
}

test "the attempts that are kept keep their inner chains, and a fold counts those of the rest" {
  var stitcher = Stitcher<Frame>.new()
  task = redeliveries(edit stitcher)
  expect_counts(stitcher, task, 1000, [(:bank, 1)])
  expect stitcher.fragment_count() == 8
  expect stitcher.backtrace(task).render() == """
    request 1
      #0 retry 1 of bank by timer
      #1 retry 1,000 by queue
      #2 retry 3 of bank by timer
      #3 retry 2 of bank by timer
      #4 ... folded: 1 retry in 1 step
      #5 retry 999 by queue
      #6 ... folded: 998 retries and 2,994 inner retries in 3,992 steps
      #7 retry 3 of bank by timer
      #8 retry 2 of bank by timer
      #9 ... folded: 1 retry in 1 step
      #10 scheduled by queue
      start of the request

    """
}

test "the counts are exact whatever is cut, and a cut counts all retries together" {
  var stitcher = Stitcher<Frame>.new(Budget { fragments: 1 })
  task = redeliveries(edit stitcher)
  expect_counts(stitcher, task, 1000, [(:bank, 1)])
  expect stitcher.backtrace(task).render() == """
    request 1
      #0 retry 1 of bank by timer
      ... cut to save space: 4,000 retries in 4,001 steps

    """
}

// The newest is fourth, after the schedule, one retry of the bank and one by the queue.
test "a step's distance from its start leaves out the attempts in between, at any depth" {
  short_chain = each(3, 4)
  var stitcher = Stitcher<Frame>.new(Budget { fragments: 30, short_chain })
  waiting = redeliveries(edit stitcher)
  _ = waiting_line(edit stitcher, steps: 100, request: 2)
  expect stitcher.backtrace(waiting).own().steps.size == if short_chain == 4 { 11 } else { 0 }
}

test "opening an operation again keeps its count, and closes those within it" {
  var stitcher = Stitcher<Frame>.new(), task = stitcher.start(1)
  for name in [Frame.route, :bank] {
    stitcher.open_operation(task, name)
    retry_next(edit stitcher, edit task)
  }

  expect_counts(stitcher, task, 0, [(:route, 1), (:bank, 1)])
  for _ in 0..2 {
    stitcher.open_operation(task, :route)
    retry_next(edit stitcher, edit task)
  }

  expect_counts(stitcher, task, 0, [(:route, 3)])
  expect stitcher.fragment_count() == 2
  expect stitcher.backtrace(task).render() == """
    request 1
      #0 retry 3 of route by timer
      #1 retry 2 of route by timer
      #2 ... folded: 1 retry and 1 inner retry in 2 steps
      start of the request

    """
}

test "a new count is the innermost's, and closing an operation closes those within it" {
  var stitcher = Stitcher<Frame>.new(), task = stitcher.start(1)
  retry_next(edit stitcher, edit task)
  stitcher.open_operation(task, :route)
  retry_next(edit stitcher, edit task, times: 2)
  stitcher.open_operation(task, :bank)
  retry_next(edit stitcher, edit task)
  expect_counts(stitcher, task, 1, [(:route, 2), (:bank, 1)])
  stitcher.begin_retries(task)
  expect_counts(stitcher, task, 1, [(:route, 2), (:bank, 0)])
  stitcher.close_operation(task, :route)
  expect_counts(stitcher, task, 1)
  retry_next(edit stitcher, edit task, times: 2)
  expect stitcher.backtrace(task).own().steps
    == [retried(3), retried(2), :folded(Gap { steps: 4, retries: 1, inner_retries: 3 })]
}

test "a task starts with its caller's operations, which are then its own, and a join passes none" {
  var stitcher = Stitcher<Frame>.new()
  task = stitcher.start(1)
  waiter = stitcher.schedule(task, :callback)
  stitcher.open_operation(task, :bank)
  attempt = stitcher.retry(task, :timer)
  reply = stitcher.schedule(attempt, :callback)
  stitcher.close_operation(attempt, :bank)
  stitcher.join(reply, into: waiter)

  expect_counts(stitcher, task, 0, [(:bank, 0)])
  expect_counts(stitcher, reply, 0, [(:bank, 1)])
  expect_counts(stitcher, attempt, 0)
  expect_counts(stitcher, waiter, 0)
  next_retries = [task, reply, attempt, waiter].map(caller => stitcher.retry(caller, :timer))
  expect next_retries.map(next => stitcher.backtrace(next).own().steps[0])
    == [retried_bank(1), retried_bank(2), retried(1), retried(1)]
}

test "a supervisor retries its innermost operation" {
  var stitcher = Stitcher<Frame>.new(), task = stitcher.start(1)
  supervise(edit stitcher, task)
  stitcher.open_operation(task, :bank)
  for _ in 0..2 { supervise(edit stitcher, task) }
  stitcher.close_operation(task, :bank)
  supervise(edit stitcher, task)
  expect_counts(stitcher, task, 2)
  expect stitcher.backtrace(task).own().steps
    == [retried(2), retried_bank(2), retried_bank(1), retried(1)]
}

test "a fold sums its inner retries over every depth" {
  var stitcher = Stitcher<Frame>.new(), task = stitcher.start(1)
  for _ in 0..100 {
    stitcher.open_operation(task, :route)
    for _ in 0..100 {
      stitcher.open_operation(task, :bank)
      retry_next(edit stitcher, edit task, times: 100)
      stitcher.close_operation(task, :bank)
      retry_next(edit stitcher, edit task)
    }

    stitcher.close_operation(task, :route)
    retry_next(edit stitcher, edit task)
  }

  expect_counts(stitcher, task, 100)
  expect stitcher.fragment_count() == 14
  steps = stitcher.backtrace(task).own().steps
  expect steps.find(retried(99)) is some(at)
    and steps[at + 1] == :folded(Gap { steps: 989_898, retries: 98, inner_retries: 989_800 })
}

// The present chain fails this many times, and in each attempt so does every layer from `depth` on.
fn fail_every_layer(edit stitcher: Stitcher<Frame>, edit task: Task, depth: Int, times: Int) {
  for _ in 0..times {
    if depth < 8 {
      stitcher.open_operation(task, :layer(depth))
      fail_every_layer(edit stitcher, edit task, depth + 1, times)
      stitcher.close_operation(task, :layer(depth))
    }

    retry_next(edit stitcher, edit task)
  }
}

// Each of the nine chains keeps two retries, and two attempts that have an inner chain.
test "more retries at all 8 depths take no more fragments" {
  var stitcher = Stitcher<Frame>.new(), task = stitcher.start(1)
  fail_every_layer(edit stitcher, edit task, 0, times: each(2, 3, 4))
  expect stitcher.fragment_count() == 1022
}

test "at most 8 operations are open, and each failure has its own error" {
  var stitcher = Stitcher<Frame>.new(), task = stitcher.start(1)
  layers = List.filled_by(8, at => (Frame.layer(at), 0))
  for (name, _) in layers { stitcher.open_operation(task, name) }
  expect stitcher.open_operation(task, :layer(8)) fails TooManyOperations {}
  expect stitcher.close_operation(task, :layer(8)) fails NotOpen {}
  expect_counts(stitcher, task, 0, layers)

  stitcher.open_operation(task, :layer(2))
  expect_counts(stitcher, task, 0, layers[..3])
  expect stitcher.fragment_count() == 0

  stitcher.finish(task)
  expect stitcher.open_operation(task, :layer(0)) fails Finished {}
  expect stitcher.close_operation(task, :layer(0)) fails Finished {}
  expect stitcher.retry_counts(task) fails Finished {}
}

expect "{TooManyOperations {}}" == "the task already has 8 operations open"
expect "{NotOpen {}}" == "the task has no open operation with that name"

test "operations and the stack leave each other alone" {
  var stitcher = Stitcher<Frame>.new(), task = stitcher.start(1)
  for frame in [Frame.route, :bank] {
    stitcher.enter(task, frame)
    stitcher.open_operation(task, frame)
  }

  stitcher.close_operation(task, :bank)
  expect stitcher.backtrace(task).own().stack.frames == [:bank, :route]
  stitcher.open_operation(task, :bank)
  stitcher.leave(task)
  stitcher.unwind(task, 0)
  expect_counts(stitcher, task, 0, [(:route, 0), (:bank, 0)])
}

test "a new request has none of the operations of the task whose slot it takes" {
  var stitcher = Stitcher<Frame>.new(), task = stitcher.start(1)
  stitcher.open_operation(task, :bank)
  retry_next(edit stitcher, edit task)
  next = stitcher.start(2)
  expect_counts(stitcher, next, 0)
}

test "a steady turnover of tasks with open operations doesn't allocate" {
  var stitcher = Stitcher<Frame>.new(), task = stitcher.start(1)
  for at in 0..8 { stitcher.open_operation(task, :layer(at)) }
  retry_next(edit stitcher, edit task, times: 2)
  expect sim.bytes_allocated(
    () => for _ in 0..100 {
      stitcher.close_operation(task, :layer(7))
      retry_next(edit stitcher, edit task)
      stitcher.open_operation(task, :layer(7))
      retry_next(edit stitcher, edit task, times: 3)
    }
  ) == 0
}

// This shows a limit that README.md gives.
test "an inner chain is counted and folded only if its attempts don't open the outer operation again" {
  opens_outer = each(false, true)
  var stitcher = Stitcher<Frame>.new(), task = stitcher.start(1)
  stitcher.open_operation(task, :route)
  for _ in 0..100 {
    if opens_outer { stitcher.open_operation(task, :route) }
    stitcher.open_operation(task, :bank)
    retry_next(edit stitcher, edit task)
  }

  expect_counts(stitcher, task, 0, [(:route, 0), (:bank, if opens_outer { 1 } else { 100 })])
  expect stitcher.fragment_count() == if opens_outer { 100 } else { 2 }
}

test "a handler can read the counts to see whether the outer operation is already open" {
  var stitcher = Stitcher<Frame>.new(), task = stitcher.start(1)
  for _ in 0..100 {
    counts = stitcher.retry_counts(task)
    if not counts.operations.any(open => open.name == :route) {
      stitcher.open_operation(task, :route)
    }

    stitcher.open_operation(task, :bank)
    retry_next(edit stitcher, edit task)
  }

  expect_counts(stitcher, task, 0, [(:route, 0), (:bank, 100)])
  expect stitcher.fragment_count() == 2
}

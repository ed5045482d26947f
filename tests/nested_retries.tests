// Operations within one another, each with its own chain of retries.

import sim
import ../backtrace { Gap }
import ../stitcher { Budget, Finished, NotOpen, Stitcher, TooManyOperations }
import ./helpers { Frame, Line, expect_counts, retried, retried_bank }

// A queue redelivers a payment 1,000 times, and each delivery retries its call to the bank.
fn redeliveries(budget: Budget) -> Line {
  var line = Line.new(budget)
  line.schedule()
  for _ in 0..1000 {
    line.open(:bank)
    line.retry(3)
    line.close(:bank)
    line.retry(via: :queue)
  }

  line.open(:bank)
  line.retry()
  line
}

test "the attempts that are kept keep their inner chains, and a fold counts those of the rest" {
  line = redeliveries(Budget {})
  expect_counts(line.stitcher, line.task, 1000, [(:bank, 1)])
  expect line.stitcher.fragment_count() == 8
  expect line.render() == """
    request 1
      #0 retry 1 of bank by timer
      #1 retry 1,000 by queue
      #2 retry 3 of bank by timer
      #3 retry 2 of bank by timer
      #4 ... folded: 1 retry in 1 step
      #5 retry 999 by queue
      #6 ... folded: 998 retries and 2,994 inner retries in 3,992 steps
      #7 retry 3 of bank by timer
      #8 retry 2 of bank by timer
      #9 ... folded: 1 retry in 1 step
      #10 scheduled by queue
      start of the request

    """
}

test "the counts are exact whatever is cut, and a cut counts all retries together" {
  line = redeliveries(Budget { fragments: 1 })
  expect_counts(line.stitcher, line.task, 1000, [(:bank, 1)])
  expect line.render() == """
    request 1
      #0 retry 1 of bank by timer
      ... cut to save space: 4,000 retries in 4,001 steps

    """
}

// The newest is fourth, after the schedule, one retry of the bank and one by the queue.
test "a step's distance from its start leaves out the attempts in between, at any depth" {
  short_chain = each(3, 4)
  var line = redeliveries(Budget { fragments: 30, short_chain })
  waiting = replace(edit line.task, line.stitcher.start(2))
  for _ in 0..100 { line.schedule() }
  expect line.stitcher.backtrace(waiting).own().steps.size == if short_chain == 4 { 11 } else { 0 }
}

test "opening an operation again keeps its count, and closes those within it" {
  var line = Line.new()
  for name in [Frame.route, :bank] {
    line.open(name)
    line.retry()
  }

  expect_counts(line.stitcher, line.task, 0, [(:route, 1), (:bank, 1)])
  for _ in 0..2 {
    line.open(:route)
    line.retry()
  }

  expect_counts(line.stitcher, line.task, 0, [(:route, 3)])
  expect line.stitcher.fragment_count() == 2
  expect line.render() == """
    request 1
      #0 retry 3 of route by timer
      #1 retry 2 of route by timer
      #2 ... folded: 1 retry and 1 inner retry in 2 steps
      start of the request

    """
}

test "a new count is the innermost's, and closing an operation closes those within it" {
  var line = Line.new()
  line.retry()
  line.open(:route)
  line.retry(2)
  line.open(:bank)
  line.retry()
  expect_counts(line.stitcher, line.task, 1, [(:route, 2), (:bank, 1)])
  line.stitcher.begin_retries(line.task)
  expect_counts(line.stitcher, line.task, 1, [(:route, 2), (:bank, 0)])
  line.close(:route)
  expect_counts(line.stitcher, line.task, 1)
  line.retry(2)
  expect line.steps()
    == [retried(3), retried(2), :folded(Gap { steps: 4, retries: 1, inner_retries: 3 })]
}

test "a task starts with its caller's operations, which are then its own, and a join passes none" {
  var stitcher = Stitcher<Frame>.new()
  task = stitcher.start(1)
  waiter = stitcher.schedule(task, :callback)
  stitcher.open_operation(task, :bank)
  attempt = stitcher.retry(task, :timer)
  reply = stitcher.schedule(attempt, :callback)
  stitcher.close_operation(attempt, :bank)
  stitcher.join(reply, into: waiter)

  expect_counts(stitcher, task, 0, [(:bank, 0)])
  expect_counts(stitcher, reply, 0, [(:bank, 1)])
  expect_counts(stitcher, attempt, 0)
  expect_counts(stitcher, waiter, 0)
  next_retries = [task, reply, attempt, waiter].map(caller => stitcher.retry(caller, :timer))
  expect next_retries.map(next => stitcher.backtrace(next).own().steps[0])
    == [retried_bank(1), retried_bank(2), retried(1), retried(1)]
}

test "a supervisor retries its innermost operation" {
  var line = Line.new()
  line.supervise()
  line.open(:bank)
  for _ in 0..2 { line.supervise() }
  line.close(:bank)
  line.supervise()
  expect_counts(line.stitcher, line.task, 2)
  expect line.steps() == [retried(2), retried_bank(2), retried_bank(1), retried(1)]
}

test "a fold sums its inner retries over every depth" {
  var line = Line.new()
  for _ in 0..100 {
    line.open(:route)
    for _ in 0..100 {
      line.open(:bank)
      line.retry(100)
      line.close(:bank)
      line.retry()
    }

    line.close(:route)
    line.retry()
  }

  expect_counts(line.stitcher, line.task, 100)
  expect line.stitcher.fragment_count() == 14
  steps = line.steps()
  expect steps.find(retried(99)) is some(at)
    and steps[at + 1] == :folded(Gap { steps: 989_898, retries: 98, inner_retries: 989_800 })
}

// The present chain fails this many times, and in each attempt so does every layer from `depth` on.
fn Line.fail_every_layer(edit self, depth: Int, times: Int) {
  for _ in 0..times {
    if depth < 8 {
      @open(:layer(depth))
      @fail_every_layer(depth + 1, times)
      @close(:layer(depth))
    }

    @retry()
  }
}

// Each of the nine chains keeps two retries, and two attempts that have an inner chain.
test "more retries at all 8 depths take no more fragments" {
  var line = Line.new()
  line.fail_every_layer(0, times: each(2, 3, 4))
  expect line.stitcher.fragment_count() == 1022
}

test "at most 8 operations are open, and each failure has its own error" {
  var line = Line.new()
  layers = List.filled_by(8, at => (Frame.layer(at), 0))
  for (name, _) in layers { line.open(name) }
  expect line.open(:layer(8)) fails TooManyOperations {}
  expect line.close(:layer(8)) fails NotOpen {}
  expect_counts(line.stitcher, line.task, 0, layers)

  line.open(:layer(2))
  expect_counts(line.stitcher, line.task, 0, layers[..3])
  expect line.stitcher.fragment_count() == 0

  line.stitcher.finish(line.task)
  expect line.open(:layer(0)) fails Finished {}
  expect line.close(:layer(0)) fails Finished {}
  expect line.stitcher.retry_counts(line.task) fails Finished {}
}

expect "{TooManyOperations {}}" == "the task already has 8 operations open"
expect "{NotOpen {}}" == "the task has no open operation with that name"

test "operations and the stack leave each other alone" {
  var line = Line.new()
  for frame in [Frame.route, :bank] {
    line.stitcher.enter(line.task, frame)
    line.open(frame)
  }

  line.close(:bank)
  expect line.stitcher.backtrace(line.task).own().stack.frames == [:bank, :route]
  line.open(:bank)
  line.stitcher.leave(line.task)
  line.stitcher.unwind(line.task, 0)
  expect_counts(line.stitcher, line.task, 0, [(:route, 0), (:bank, 0)])
}

test "a new request has none of the operations of the task whose slot it takes" {
  var line = Line.new()
  line.open(:bank)
  line.retry()
  next = line.stitcher.start(2)
  expect_counts(line.stitcher, next, 0)
}

test "a steady turnover of tasks with open operations doesn't allocate" {
  var line = Line.new()
  for at in 0..8 { line.open(:layer(at)) }
  line.retry(2)
  expect sim.bytes_allocated(
    () => for _ in 0..100 {
      line.close(:layer(7))
      line.retry()
      line.open(:layer(7))
      line.retry(3)
    }
  ) == 0
}

// This shows a limit that README.md gives.
test "an inner chain is counted and folded only if its attempts don't open the outer operation again" {
  opens_outer = each(false, true)
  var line = Line.new()
  line.open(:route)
  for _ in 0..100 {
    if opens_outer { line.open(:route) }
    line.open(:bank)
    line.retry()
  }

  expect_counts(line.stitcher, line.task, 0, [
    (:route, 0),
    (:bank, if opens_outer { 1 } else { 100 }),
  ])
  expect line.stitcher.fragment_count() == if opens_outer { 100 } else { 2 }
}

test "a handler can read the counts to see whether the outer operation is already open" {
  var line = Line.new()
  for _ in 0..100 {
    counts = line.stitcher.retry_counts(line.task)
    if not counts.operations.any(open => open.name == :route) { line.open(:route) }
    line.open(:bank)
    line.retry()
  }

  expect_counts(line.stitcher, line.task, 0, [(:route, 0), (:bank, 100)])
  expect line.stitcher.fragment_count() == 2
}

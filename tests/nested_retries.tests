// Operations within one another, each with its own chain of retries.

import sim
import ../backtrace { Via }
import ../stitcher { Counts, Finished, NotOpen, OperationCount, Stitcher, Task, TooManyOperations }

type Frame = route | bank | layer(Int)

fn expect_counts(stitcher: Stitcher<Frame>, task: Task, unnamed: Int, named: [(Frame, Int)] = []) {
  operations = named.map(((name, count)) => OperationCount { name, count })
  expect stitcher.retry_counts(task) == Counts { unnamed, operations }
}

// A line of tasks, each of which finishes as soon as it has made the next.
data Line { stitcher: Stitcher<Frame>, task: Task }

fn Line.new() -> Line {
  var stitcher = Stitcher<Frame>.new()
  task = stitcher.start(1)
  Line { stitcher, task }
}

fn Line.open(edit self, name: Frame) { @stitcher.open_operation(@task, name) }

fn Line.close(edit self, name: Frame) { @stitcher.close_operation(@task, name) }

fn Line.retry(edit self, times: Int = 1, via: Via = :timer) {
  for _ in 0..times { @give_way(@stitcher.retry(@task, via)) }
}

fn Line.give_way(edit self, next: Task) { @stitcher.finish(replace(edit @task, next)) }

test "opening an operation again keeps its count, and closes those within it" {
  var line = Line.new()
  for name in [Frame.route, :bank] {
    line.open(name)
    line.retry()
  }

  expect_counts(line.stitcher, line.task, 0, [(:route, 1), (:bank, 1)])
  for _ in 0..2 {
    line.open(:route)
    line.retry()
  }

  expect_counts(line.stitcher, line.task, 0, [(:route, 3)])
  expect line.stitcher.fragment_count() == 2
}

test "a new count is the innermost's, and closing an operation closes those within it" {
  var line = Line.new()
  line.retry()
  line.open(:route)
  line.retry(2)
  line.open(:bank)
  line.retry()
  expect_counts(line.stitcher, line.task, 1, [(:route, 2), (:bank, 1)])
  line.stitcher.begin_retries(line.task)
  expect_counts(line.stitcher, line.task, 1, [(:route, 2), (:bank, 0)])
  line.close(:route)
  expect_counts(line.stitcher, line.task, 1)
}

test "a task starts with its caller's operations, which are then its own, and a join passes none" {
  var stitcher = Stitcher<Frame>.new()
  task = stitcher.start(1)
  waiter = stitcher.schedule(task, :callback)
  stitcher.open_operation(task, :bank)
  attempt = stitcher.retry(task, :timer)
  reply = stitcher.schedule(attempt, :callback)
  stitcher.close_operation(attempt, :bank)
  stitcher.join(reply, into: waiter)

  expect_counts(stitcher, task, 0, [(:bank, 0)])
  expect_counts(stitcher, reply, 0, [(:bank, 1)])
  expect_counts(stitcher, attempt, 0)
  expect_counts(stitcher, waiter, 0)
}

test "at most 8 operations are open, and each failure has its own error" {
  var line = Line.new()
  layers = List.filled_by(8, at => (Frame.layer(at), 0))
  for (name, _) in layers { line.open(name) }
  expect line.open(:layer(8)) fails TooManyOperations {}
  expect line.close(:layer(8)) fails NotOpen {}
  expect_counts(line.stitcher, line.task, 0, layers)

  line.open(:layer(2))
  expect_counts(line.stitcher, line.task, 0, layers[..3])
  expect line.stitcher.fragment_count() == 0

  line.stitcher.finish(line.task)
  expect line.open(:layer(0)) fails Finished {}
  expect line.close(:layer(0)) fails Finished {}
  expect line.stitcher.retry_counts(line.task) fails Finished {}
}

expect "{TooManyOperations {}}" == "the task already has 8 operations open"
expect "{NotOpen {}}" == "the task has no open operation with that name"

test "operations and the stack leave each other alone" {
  var line = Line.new()
  for frame in [Frame.route, :bank] {
    line.stitcher.enter(line.task, frame)
    line.open(frame)
  }

  line.close(:bank)
  expect line.stitcher.backtrace(line.task).own().stack.frames == [:bank, :route]
  line.open(:bank)
  line.stitcher.leave(line.task)
  line.stitcher.unwind(line.task, 0)
  expect_counts(line.stitcher, line.task, 0, [(:route, 0), (:bank, 0)])
}

test "a new request has none of the operations of the task whose slot it takes" {
  var line = Line.new()
  line.open(:bank)
  line.retry()
  next = line.stitcher.start(2)
  expect_counts(line.stitcher, next, 0)
}

test "a steady turnover of tasks with open operations doesn't allocate" {
  var line = Line.new()
  for at in 0..8 { line.open(:layer(at)) }
  line.retry(2)
  expect sim.bytes_allocated(
    () => for _ in 0..100 {
      line.close(:layer(7))
      line.retry()
      line.open(:layer(7))
      line.retry(3)
    }
  ) == 0
}

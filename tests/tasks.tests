// Tasks, their handles and their stacks, and the history that scheduling gives them.

import sim
import ../backtrace { Stack }
import ../stitcher { Budget, EmptyStack, Finished, Stitcher, Task }
import ./helpers { Frame, schedule_next, stack, waiting_line }

test "each task has a stack of its own" {
  var stitcher = Stitcher<Frame>.new()
  first = stitcher.start(1)
  second = stitcher.start(2)
  stitcher.enter(first, :accept)
  stitcher.enter(second, :settle)
  stitcher.enter(first, :route)
  stitcher.leave(first)
  stitcher.enter(first, :authorize)
  expect stitcher.backtrace(first).own().stack.frames == [:authorize, :accept]
  expect stitcher.backtrace(second).own().stack.frames == [:settle]
}

test "a task can't leave more functions than it entered" {
  var stitcher = Stitcher<Frame>.new()
  expect stitcher.leave(stitcher.start(1)) fails EmptyStack {}
}

test "unwinding drops the frames that a failure skipped" {
  var stitcher = Stitcher<Frame>.new()
  task = stitcher.start(1)
  stitcher.enter(task, :accept)
  depth = stitcher.depth(task)
  stitcher.enter(task, :authorize)
  stitcher.enter(task, :send)
  stitcher.unwind(task, depth)
  expect stitcher.backtrace(task).own().stack.frames == [:accept]
}

// The text of what `leave` fails with, or none if it succeeds.
fn leave_failure(edit stitcher: Stitcher<Int>, task: Task) -> Text? {
  stitcher.leave(task) catch failure { return "{failure}" }
  none
}

test "unwinding to a depth that isn't reached changes nothing, and `leave` says why it fails" {
  var stitcher = Stitcher<Int>.new()
  task = stitcher.start(-4711)
  for frame in [10, 11] { stitcher.enter(task, frame) }
  stitcher.unwind(task, 5)
  expect stitcher.backtrace(task).render() == """
    request -4711
           at 11
           at 10
      start of the request

    """

  stitcher.unwind(task, 0)
  expect leave_failure(edit stitcher, task) == "the task has no function to leave"
  stitcher.finish(task)
  expect leave_failure(edit stitcher, task) == "the task has already finished"
}

test "a task isn't mistaken for the finished one whose slot it takes" {
  var stitcher = Stitcher<Frame>.new()
  finished = stitcher.start(1)
  waiting = stitcher.start(2)
  stitcher.enter(finished, :accept)
  stitcher.finish(finished)
  task = stitcher.start(3)

  expect stitcher.enter(finished, :send) fails Finished {}
  expect stitcher.leave(finished) fails Finished {}
  expect stitcher.unwind(finished, 0) fails Finished {}
  expect stitcher.depth(finished) fails Finished {}
  expect stitcher.schedule(finished, :queue) fails Finished {}
  expect stitcher.join(finished, into: task) fails Finished {}
  expect stitcher.join(task, into: finished) fails Finished {}
  expect stitcher.retry(finished, :timer) fails Finished {}
  expect stitcher.retry_as_supervisor(finished, :timer) fails Finished {}
  expect stitcher.begin_retries(finished) fails Finished {}
  expect stitcher.finish(finished) fails Finished {}
  expect stitcher.backtrace(finished) fails Finished {}
  expect stitcher.backtrace(task).own().request == 3 and stitcher.depth(task) == 0
  expect stitcher.unfinished() == [waiting, task]
}

test "finished handles stay finished after every task has gone" {
  var stitcher = Stitcher<Frame>.new()
  (a, b, c) = (stitcher.start(1), stitcher.start(2), stitcher.start(3))
  for task in [b, c, a] { stitcher.finish(task) }
  for request in 4..10 {
    _ = stitcher.start(request)
    for task in [a, b, c] { expect stitcher.backtrace(task) fails Finished {} }
  }
}

test "a finished task's stack is reused if it was never more than 64 frames deep" {
  depth = each(64, 65)
  var stitcher = Stitcher<Frame>.new()
  for frames in [depth + 1000, depth] { serve(edit stitcher, frames) }
  expect (sim.bytes_allocated(() => serve(edit stitcher, depth)) == 0) == (depth == 64)
}

fn serve(edit stitcher: Stitcher<Frame>, depth: Int) {
  task = stitcher.start(1)
  for _ in 0..depth { stitcher.enter(task, :route) }
  stitcher.finish(task)
}

test "a backtrace crosses queues, timers and callbacks" {
  var stitcher = Stitcher<Frame>.new(), task = stitcher.start(7)
  stitcher.enter(task, :accept)
  schedule_next(edit stitcher, edit task, from: :route)
  schedule_next(edit stitcher, edit task, via: :timer, from: :authorize)
  schedule_next(edit stitcher, edit task, via: :callback, from: :send)
  expect stitcher.backtrace(task).own().request == 7
  expect stitcher.backtrace(task).own().steps == [
    :scheduled(:callback, stack([:send])),
    :scheduled(:timer, stack([:authorize])),
    :scheduled(:queue, stack([:route, :accept])),
  ]
}

test "a deep stack keeps its innermost frames, and counts the rest" {
  kept = each(0..=3)
  var stitcher = Stitcher<Frame>.new(Budget { frames: kept })
  task = stitcher.start(1)
  frames: List<Frame> = [:send, :authorize, :accept]
  for frame in reverse frames { stitcher.enter(task, frame) }
  next = stitcher.schedule(task, :queue)
  expect stitcher.backtrace(next).own().steps
    == [:scheduled(:queue, Stack { frames: copy frames[..kept], cut: 3 - kept })]
  expect stitcher.backtrace(task).own().stack == stack(frames)
}

test "siblings share their history until the last of them finishes" {
  var stitcher = Stitcher<Frame>.new()
  var task = waiting_line(edit stitcher, steps: 1, from: :accept)
  sibling = stitcher.schedule(task, :timer)
  schedule_next(edit stitcher, edit task, via: :callback, from: :send)
  expect stitcher.fragment_count() == 3
  stitcher.finish(sibling)
  expect stitcher.fragment_count() == 2 and stitcher.backtrace(task).own().steps.size == 2
  stitcher.finish(task)
  expect stitcher.fragment_count() == 0
}

test "a new request inherits nothing from the work that ran before it" {
  var stitcher = Stitcher<Frame>.new()
  var earlier = stitcher.start(1)
  schedule_next(edit stitcher, edit earlier, via: :timer, from: :settle)
  schedule_next(edit stitcher, edit earlier, via: :callback, from: :send)
  stitcher.finish(earlier)
  task = stitcher.start(2)
  expect stitcher.backtrace(task).own().steps.is_empty()
  expect stitcher.backtrace(stitcher.schedule(task, :queue)).own().steps
    == [:scheduled(:queue, stack([]))]
}

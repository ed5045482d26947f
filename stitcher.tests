import ./backtrace { Stack }

type Frame = accept | route | authorize | send | on_reply | back_off | settle

test "each task has a stack of its own" {
  var stitcher = Stitcher<Frame>.new()
  first = stitcher.start(1)
  second = stitcher.start(2)
  stitcher.enter(first, :accept)
  stitcher.enter(second, :settle)
  stitcher.enter(first, :route)
  stitcher.leave(first)
  stitcher.enter(first, :authorize)
  expect stitcher.backtrace(first).stack.frames == [:authorize, :accept]
  expect stitcher.backtrace(second).stack.frames == [:settle]
}

test "a task can't leave more functions than it entered" {
  var stitcher = Stitcher<Frame>.new()
  expect stitcher.leave(stitcher.start(1)) fails EmptyStack {}
}

test "unwinding drops the frames that a failure skipped" {
  var stitcher = Stitcher<Frame>.new()
  task = stitcher.start(1)
  stitcher.enter(task, :accept)
  depth = stitcher.depth(task)
  stitcher.enter(task, :authorize)
  stitcher.enter(task, :send)
  stitcher.unwind(task, depth)
  expect stitcher.backtrace(task).stack.frames == [:accept]
}

test "a task isn't mistaken for the finished one whose slot it takes" {
  var stitcher = Stitcher<Frame>.new()
  finished = stitcher.start(1)
  waiting = stitcher.start(2)
  stitcher.enter(finished, :accept)
  stitcher.finish(finished)
  task = stitcher.start(3)

  expect stitcher.enter(finished, :send) fails Finished {}
  expect stitcher.leave(finished) fails Finished {}
  expect stitcher.unwind(finished, 0) fails Finished {}
  expect stitcher.depth(finished) fails Finished {}
  expect stitcher.schedule(finished, :queue) fails Finished {}
  expect stitcher.finish(finished) fails Finished {}
  expect stitcher.backtrace(finished) fails Finished {}
  expect stitcher.backtrace(task).request == 3 and stitcher.depth(task) == 0
  expect stitcher.unfinished() == [waiting, task]
}

fn stack(frames: [Frame]) -> Stack<Frame> { Stack { frames: copy frames } }

// Has a task schedule its successor from inside `frame`, and finish.
fn Stitcher.hand_on(edit self, task: Task, frame: Frame, via: Via) -> Task {
  @enter(task, frame)
  next = @schedule(task, via)
  @finish(task)
  next
}

test "a backtrace crosses queues, timers and callbacks" {
  var stitcher = Stitcher<Frame>.new(), task = stitcher.start(7)
  stitcher.enter(task, :accept)
  task = stitcher.hand_on(task, :route, :queue)
  task = stitcher.hand_on(task, :authorize, :timer)
  task = stitcher.hand_on(task, :send, :callback)
  expect stitcher.backtrace(task).request == 7
  expect stitcher.backtrace(task).steps == [
    :scheduled(:callback, stack([:send])),
    :scheduled(:timer, stack([:authorize])),
    :scheduled(:queue, stack([:route, :accept])),
  ]
}

test "a deep stack keeps its innermost frames, and counts the rest" {
  kept = each(0..=3)
  var stitcher = Stitcher<Frame>.new(Budget { frames: kept })
  task = stitcher.start(1)
  frames: List<Frame> = [:send, :authorize, :accept]
  for frame in reverse frames { stitcher.enter(task, frame) }
  next = stitcher.schedule(task, :queue)
  expect stitcher.backtrace(next).steps
    == [:scheduled(:queue, Stack { frames: copy frames[..kept], cut: 3 - kept })]
  expect stitcher.backtrace(task).stack == stack(frames)
}

test "siblings share their history until the last of them finishes" {
  var stitcher = Stitcher<Frame>.new()
  parent = stitcher.hand_on(stitcher.start(1), :accept, :queue)
  first = stitcher.schedule(parent, :timer)
  second = stitcher.hand_on(parent, :send, :callback)
  expect stitcher.fragment_count() == 3
  stitcher.finish(first)
  expect stitcher.fragment_count() == 2 and stitcher.backtrace(second).steps.size == 2
  stitcher.finish(second)
  expect stitcher.fragment_count() == 0
}

test "a new request inherits nothing from the work that ran before it" {
  var stitcher = Stitcher<Frame>.new()
  earlier = stitcher.hand_on(stitcher.start(1), :settle, :timer)
  stitcher.finish(stitcher.hand_on(earlier, :send, :callback))
  task = stitcher.start(2)
  expect stitcher.backtrace(task).steps.is_empty()
  expect stitcher.backtrace(stitcher.schedule(task, :queue)).steps
    == [:scheduled(:queue, stack([]))]
}

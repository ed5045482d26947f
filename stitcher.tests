type Frame = accept | route | authorize | send | on_reply | back_off | settle

test "each task has a stack of its own" {
  var stitcher = Stitcher<Frame>.new()
  first = stitcher.start(1)
  second = stitcher.start(2)
  stitcher.enter(first, :accept)
  stitcher.enter(second, :settle)
  stitcher.enter(first, :route)
  stitcher.leave(first)
  stitcher.enter(first, :authorize)
  expect stitcher.backtrace(first).stack.frames == [:authorize, :accept]
  expect stitcher.backtrace(second).stack.frames == [:settle]
}

test "a task can't leave more functions than it entered" {
  var stitcher = Stitcher<Frame>.new()
  expect stitcher.leave(stitcher.start(1)) fails EmptyStack {}
}

test "unwinding drops the frames that a failure skipped" {
  var stitcher = Stitcher<Frame>.new()
  task = stitcher.start(1)
  stitcher.enter(task, :accept)
  depth = stitcher.depth(task)
  stitcher.enter(task, :authorize)
  stitcher.enter(task, :send)
  stitcher.unwind(task, depth)
  expect stitcher.backtrace(task).stack.frames == [:accept]
}

test "a task isn't mistaken for the finished one whose slot it takes" {
  var stitcher = Stitcher<Frame>.new()
  finished = stitcher.start(1)
  waiting = stitcher.start(2)
  stitcher.enter(finished, :accept)
  stitcher.finish(finished)
  task = stitcher.start(3)

  expect stitcher.enter(finished, :send) fails Finished {}
  expect stitcher.leave(finished) fails Finished {}
  expect stitcher.unwind(finished, 0) fails Finished {}
  expect stitcher.depth(finished) fails Finished {}
  expect stitcher.finish(finished) fails Finished {}
  expect stitcher.backtrace(finished) fails Finished {}
  expect stitcher.backtrace(task).request == 3 and stitcher.depth(task) == 0
  expect stitcher.unfinished() == [waiting, task]
}

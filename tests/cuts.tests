// Whose history is cut when the budget is full.

import ../backtrace { End, Gap, Stack, Step }
import ../stitcher { Budget, Stitcher, Task }
import ./helpers { Frame, arrive, schedule_next, waiting_line }

// The task lists this many steps by queue, and then counts this many as cut.
fn expect_line(stitcher: Stitcher<Frame>, task: Task, listed: Size, cut: Int = 0) {
  own = stitcher.backtrace(task).own()
  expect own.end == if cut == 0 { End.start } else { End.cut(Gap { steps: cut, retries: 0 }) }
  expect own.steps == List.filled<Step<Frame>>(listed, :scheduled(:queue, Stack { frames: [] }))
}

test "a runaway chain takes only the room that 20,000 waiting requests leave" {
  var stitcher = Stitcher<Frame>.new()
  waiting = List.filled_by(20_000, _ => waiting_line(edit stitcher, steps: 3))
  runaway = waiting_line(edit stitcher, steps: 100_000)
  for task in waiting { expect_line(stitcher, task, listed: 3) }
  expect_line(stitcher, runaway, listed: 5536, cut: 94_464)
  expect stitcher.fragment_count() == 65_536
}

test "520 heartbeats take nothing from a waiting request" {
  var stitcher = Stitcher<Frame>.new()
  waiting = waiting_line(edit stitcher, steps: 3)
  var heartbeats = List.filled_by(520, request => stitcher.start(request))
  for _ in 0..200 {
    for edit task in heartbeats { schedule_next(edit stitcher, edit task) }
  }

  expect_line(stitcher, waiting, listed: 3)
}

test "a busy collector takes nothing from a waiting request" {
  (branches, steps) = each((33_000, 2), (5000, 64))
  var stitcher = Stitcher<Frame>.new()
  waiting = waiting_line(edit stitcher, steps: 3)
  collector = stitcher.start(2)
  for _ in 0..branches {
    arrive(edit stitcher, waiting_line(edit stitcher, steps), into: collector)
  }

  expect_line(stitcher, waiting, listed: 3)
}

test "near steps that fill exactly 99% of the budget are spared" {
  var stitcher = Stitcher<Frame>.new(Budget { fragments: 200, short_chain: 1 })
  var waiting = List.filled_by(197, _ => waiting_line(edit stitcher, steps: 1))
  long = waiting_line(edit stitcher, steps: 3)
  waiting.push(waiting_line(edit stitcher, steps: 1))
  for task in waiting { expect_line(stitcher, task, listed: 1) }
  expect_line(stitcher, long, listed: 1, cut: 2)
  expect stitcher.fragment_count() == 199
}

test "near steps that fill more than 99% of the budget give up their oldest" {
  var stitcher = Stitcher<Frame>.new(Budget { fragments: 200, short_chain: 1 })
  var waiting = List.filled_by(198, _ => waiting_line(edit stitcher, steps: 1))
  long = waiting_line(edit stitcher, steps: 2)
  waiting.push(waiting_line(edit stitcher, steps: 1))
  expect_line(stitcher, waiting[0], listed: 0, cut: 1)
  for task in waiting[1..] { expect_line(stitcher, task, listed: 1) }
  expect_line(stitcher, long, listed: 2)
  expect stitcher.fragment_count() == 200
}

// The tests from here on show limits that README.md gives.

test "the default budget spares 64,880 near steps, and a runaway's first 64 are among them" {
  near = each(64_880, 64_881)
  var stitcher = Stitcher<Frame>.new()
  waiting = List.filled_by(near - 64, _ => waiting_line(edit stitcher, steps: 1))
  _ = waiting_line(edit stitcher, steps: 10_000)
  expect waiting.count(task => stitcher.backtrace(task).own().end != :start) == near - 64_880
}

test "each join is a step, so a wide request is as long as a chain" {
  joins = each(63, 64)
  var stitcher = Stitcher<Frame>.new(Budget { fragments: 200 })
  wide = waiting_line(edit stitcher, steps: 1)
  for _ in 0..joins { arrive(edit stitcher, stitcher.start(2), into: wide) }
  _ = waiting_line(edit stitcher, steps: 1000)
  expect stitcher.backtrace(wide).own().steps.size == if joins == 63 { 64 } else { 0 }
}

test "a collector pushes out a waiting request if its branches have about 90 near steps each" {
  steps = each(85, 95)
  var stitcher = Stitcher<Frame>.new()
  waiting = waiting_line(edit stitcher, steps: 1)
  collector = stitcher.start(2)
  for _ in 0..1000 {
    branch = waiting_line(edit stitcher, steps: 50)
    arrive(edit stitcher, waiting_line(edit stitcher, steps - 51), into: branch)
    arrive(edit stitcher, branch, into: collector)
  }

  (listed, cut) = if steps == 85 { (1, 0) } else { (0, 1) }
  expect_line(stitcher, waiting, listed, cut)
}

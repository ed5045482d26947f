// Whose history is cut when the budget is full.

import ../backtrace { Branch, End, Gap, Stack, Step }
import ../stitcher { Budget, Stitcher, Task }
import ./helpers { Frame, arrive, fail_attempts, retry_numbers, schedule_next, stack, waiting_line }

test "a chain that outgrows the budget keeps its newest steps, and marks the cut" {
  capacity = each(1, 2, 10)
  var stitcher = Stitcher<Frame>.new(Budget { fragments: capacity, short_chain: 0 })
  var task = stitcher.start(7)
  schedule_next(edit stitcher, edit task, times: capacity, from: :route)
  expect stitcher.backtrace(task).own().end == :start

  schedule_next(edit stitcher, edit task, times: 25, via: :timer, from: :send)
  expect stitcher.backtrace(task).own() == Branch {
    request: 7,
    stack: stack([]),
    steps: List.filled<Step<Frame>>(capacity, :scheduled(:timer, stack([:send]))),
    end: :cut(Gap { steps: 25, retries: 0 }),
  }
}

test "a task whose history was cut doesn't inherit what took its place" {
  var stitcher = Stitcher<Frame>.new(Budget { fragments: 1 })
  waiting = waiting_line(edit stitcher, steps: 1, from: :accept)
  var other = stitcher.start(2)
  schedule_next(edit stitcher, edit other, via: :timer, from: :settle)
  expect stitcher.backtrace(waiting).own()
    == Branch { request: 1, stack: stack([]), steps: [], end: :cut(Gap { steps: 1, retries: 0 }) }

  stitcher.finish(waiting)
  expect stitcher.backtrace(other).own().steps == [:scheduled(:timer, stack([:settle]))]
}

test "a cut is marked on the branch that it's in" {
  var stitcher = Stitcher<Frame>.new(Budget { fragments: 2 })
  branch = waiting_line(edit stitcher, steps: 1, request: 2, from: :settle)
  task = waiting_line(edit stitcher, steps: 1, from: :accept)
  stitcher.join(branch, into: task)
  expect stitcher.backtrace(task).branches.map(each => (each.request, each.end))
    == [(1, :start), (2, :cut(Gap { steps: 1, retries: 0 }))]
}

test "a runaway chain doesn't push out the history of a waiting request" {
  var stitcher = Stitcher<Frame>.new(Budget { fragments: 200 })
  var waiting = waiting_line(edit stitcher, steps: 1, from: :accept)
  schedule_next(edit stitcher, edit waiting, via: :callback, from: :send)
  before = stitcher.backtrace(waiting)
  var runaway = stitcher.start(2)
  schedule_next(edit stitcher, edit runaway, times: 5000, via: :timer, from: :settle)
  expect stitcher.backtrace(waiting) == before
  expect stitcher.backtrace(runaway).own().end == :cut(Gap { steps: 5000 - 198, retries: 0 })
}

test "a runaway chain loses its own first steps, but a task that shares them doesn't" {
  is_shared = each(false, true)
  var stitcher = Stitcher<Frame>.new(Budget { fragments: 20, short_chain: 4 })
  var runaway = waiting_line(edit stitcher, steps: 3, from: :route)
  sibling = stitcher.schedule(runaway, :queue)
  before = stitcher.backtrace(sibling)
  if not is_shared { stitcher.finish(sibling) }
  schedule_next(edit stitcher, edit runaway, times: 97, via: :timer, from: :settle)

  kept = if is_shared { 16 } else { 20 }
  expect stitcher.backtrace(runaway).own() == Branch {
    request: 1,
    stack: stack([]),
    steps: List.filled<Step<Frame>>(kept, :scheduled(:timer, stack([:settle]))),
    end: :cut(Gap { steps: 100 - kept, retries: 0 }),
  }

  if is_shared { expect stitcher.backtrace(sibling) == before }
}

test "a chain is spared if it has at most `short_chain` steps" {
  steps = each(4, 5)
  var stitcher = Stitcher<Frame>.new(Budget { fragments: 20, short_chain: 4 })
  waiting = waiting_line(edit stitcher, steps, from: :route)
  _ = waiting_line(edit stitcher, steps: 100, request: 2, from: :route)
  expect stitcher.backtrace(waiting).own().steps.size == if steps == 4 { 4 } else { 0 }
}

test "short chains are cut, oldest first, only once they fill more than 99% of the budget" {
  count = each(98, 99)
  var stitcher = Stitcher<Frame>.new(Budget { fragments: 100, short_chain: 1 })
  waiting = List.filled_by(count, request => waiting_line(edit stitcher, 1, request, :route))

  // Its first step is the 99th or the 100th that's near a start.
  _ = waiting_line(edit stitcher, steps: 100, request: 99, from: :route)
  cut = waiting.filter(task => stitcher.backtrace(task).own().end != :start)
  expect cut == waiting[..count - 98]
}

// The task lists this many steps by queue, and then counts this many as cut.
fn expect_line(stitcher: Stitcher<Frame>, task: Task, listed: Size, cut: Int = 0) {
  own = stitcher.backtrace(task).own()
  expect own.end == if cut == 0 { End.start } else { End.cut(Gap { steps: cut, retries: 0 }) }
  expect own.steps == List.filled<Step<Frame>>(listed, :scheduled(:queue, Stack { frames: [] }))
}

test "a runaway chain takes only the room that 20,000 waiting requests leave" {
  var stitcher = Stitcher<Frame>.new()
  waiting = List.filled_by(20_000, _ => waiting_line(edit stitcher, steps: 3))
  runaway = waiting_line(edit stitcher, steps: 100_000)
  for task in waiting { expect_line(stitcher, task, listed: 3) }
  expect_line(stitcher, runaway, listed: 5536, cut: 94_464)
  expect stitcher.fragment_count() == 65_536
}

test "520 heartbeats take nothing from a waiting request" {
  var stitcher = Stitcher<Frame>.new()
  waiting = waiting_line(edit stitcher, steps: 3)
  var heartbeats = List.filled_by(520, request => stitcher.start(request))
  for _ in 0..200 {
    for edit task in heartbeats { schedule_next(edit stitcher, edit task) }
  }

  expect_line(stitcher, waiting, listed: 3)
}

test "a busy collector takes nothing from a waiting request" {
  (branches, steps) = each((33_000, 2), (5000, 64))
  var stitcher = Stitcher<Frame>.new()
  waiting = waiting_line(edit stitcher, steps: 3)
  collector = stitcher.start(2)
  for _ in 0..branches {
    arrive(edit stitcher, waiting_line(edit stitcher, steps), into: collector)
  }

  expect_line(stitcher, waiting, listed: 3)
}

test "near steps that fill exactly 99% of the budget are spared" {
  var stitcher = Stitcher<Frame>.new(Budget { fragments: 200, short_chain: 1 })
  var waiting = List.filled_by(197, _ => waiting_line(edit stitcher, steps: 1))
  long = waiting_line(edit stitcher, steps: 3)
  waiting.push(waiting_line(edit stitcher, steps: 1))
  for task in waiting { expect_line(stitcher, task, listed: 1) }
  expect_line(stitcher, long, listed: 1, cut: 2)
  expect stitcher.fragment_count() == 199
}

test "near steps that fill more than 99% of the budget give up their oldest" {
  var stitcher = Stitcher<Frame>.new(Budget { fragments: 200, short_chain: 1 })
  var waiting = List.filled_by(198, _ => waiting_line(edit stitcher, steps: 1))
  long = waiting_line(edit stitcher, steps: 2)
  waiting.push(waiting_line(edit stitcher, steps: 1))
  expect_line(stitcher, waiting[0], listed: 0, cut: 1)
  for task in waiting[1..] { expect_line(stitcher, task, listed: 1) }
  expect_line(stitcher, long, listed: 2)
  expect stitcher.fragment_count() == 200
}

test "a count stays exact even if all of the chain's fragments are cut" {
  var stitcher = Stitcher<Frame>.new(Budget { fragments: 4 })
  waiting = fail_attempts(edit stitcher, stitcher.start(1), 50)
  for request in 2..6 { _ = stitcher.schedule(stitcher.start(request), :queue) }
  expect stitcher.backtrace(waiting).own().steps.is_empty()
  expect stitcher.backtrace(waiting).own().end == :cut(Gap { steps: 100, retries: 50 })
  expect retry_numbers(stitcher.backtrace(fail_attempts(edit stitcher, waiting, 1))) == [51]
}

// Other requests fill the budget for a moment, which cuts all that's older.
fn burst(edit stitcher: Stitcher<Frame>, fragments: Int) {
  waiting = List.filled_by(fragments, request => waiting_line(edit stitcher, 1, request, :route))
  for task in waiting { stitcher.finish(task) }
}

test "a runaway chain doesn't push out a short chain of retries that was cut earlier" {
  var stitcher = Stitcher<Frame>.new(Budget { fragments: 20, short_chain: 4 })
  var attempt = stitcher.start(1)
  for _ in 0..3 {
    attempt = fail_attempts(edit stitcher, attempt, 1)
    burst(edit stitcher, 20)
  }

  attempt = fail_attempts(edit stitcher, attempt, 5)
  _ = waiting_line(edit stitcher, steps: 100, request: 2, from: :route)
  expect retry_numbers(stitcher.backtrace(attempt)) == [8, 7]
}

test "retries go back to their first attempt after a later one was cut, if it's still stored" {
  var stitcher = Stitcher<Frame>.new(Budget { fragments: 20, short_chain: 4 })
  first = waiting_line(edit stitcher, steps: 1, from: :accept)
  _straggler = stitcher.schedule(first, :callback)
  var attempt = stitcher.retry(first, :timer)
  stitcher.finish(first)

  // The second attempt is so long that retry 1 is cut.
  schedule_next(edit stitcher, edit attempt, times: 100, from: :route)
  attempt = fail_attempts(edit stitcher, attempt, 2)
  expect stitcher.backtrace(attempt).own().steps[2..] == [
    :retried(:timer, 2, stack([:back_off])),
    :folded(Gap { steps: 102, retries: 1 }),
    :scheduled(:queue, stack([:accept])),
  ]

  expect stitcher.backtrace(attempt).own().end == :start
}

// The tests from here on show limits that README.md gives.

test "the default budget spares 64,880 near steps, and a runaway's first 64 are among them" {
  near = each(64_880, 64_881)
  var stitcher = Stitcher<Frame>.new()
  waiting = List.filled_by(near - 64, _ => waiting_line(edit stitcher, steps: 1))
  _ = waiting_line(edit stitcher, steps: 10_000)
  expect waiting.count(task => stitcher.backtrace(task).own().end != :start) == near - 64_880
}

test "each join is a step, so a wide request is as long as a chain" {
  joins = each(63, 64)
  var stitcher = Stitcher<Frame>.new(Budget { fragments: 200 })
  wide = waiting_line(edit stitcher, steps: 1)
  for _ in 0..joins { arrive(edit stitcher, stitcher.start(2), into: wide) }
  _ = waiting_line(edit stitcher, steps: 1000)
  expect stitcher.backtrace(wide).own().steps.size == if joins == 63 { 64 } else { 0 }
}

test "a collector pushes out a waiting request if its branches have about 90 near steps each" {
  steps = each(85, 95)
  var stitcher = Stitcher<Frame>.new()
  waiting = waiting_line(edit stitcher, steps: 1)
  collector = stitcher.start(2)
  for _ in 0..1000 {
    branch = waiting_line(edit stitcher, steps: 50)
    arrive(edit stitcher, waiting_line(edit stitcher, steps - 51), into: branch)
    arrive(edit stitcher, branch, into: collector)
  }

  (listed, cut) = if steps == 85 { (1, 0) } else { (0, 1) }
  expect_line(stitcher, waiting, listed, cut)
}

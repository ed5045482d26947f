// What a join shows, and what becomes of it when its attempt is folded, or its step is cut.

import sim
import ../backtrace { Branch, Position }
import ../stitcher { Budget, Stitcher, Task }
import ./helpers {
  Frame, arrive, fail_attempts, retried, retry_by, retry_next, retry_numbers, schedule_next, stack,
  supervise, waiting_line,
}

test "a join shows each branch, and lists what they share once" {
  var stitcher = Stitcher<Frame>.new()
  task = waiting_line(edit stitcher, steps: 1, from: :accept)
  related = stitcher.schedule(task, :timer)
  stranger = stitcher.start(2)
  stitcher.enter(related, :on_reply)
  stitcher.enter(stranger, :settle)
  for branch in [related, stranger] { arrive(edit stitcher, branch, into: task) }

  expect stitcher.backtrace(task).branches == [
    Branch {
      request: 1,
      stack: stack([]),
      steps: [:joined(1), :joined(2), :scheduled(:queue, stack([:accept]))],
      end: :start,
    },
    Branch { request: 2, stack: stack([:settle]), steps: [], end: :start },
    Branch {
      request: 1,
      stack: stack([:on_reply]),
      steps: [:scheduled(:timer, stack([]))],
      end: :shared(Position { branch: 0, step: 2 }),
    },
  ]

  stitcher.finish(task)
  expect stitcher.fragment_count() == 0
}

test "a join doesn't reach the branch, or work that was scheduled before it" {
  var stitcher = Stitcher<Frame>.new()
  task = waiting_line(edit stitcher, steps: 1, from: :accept)
  child = stitcher.schedule(task, :timer)
  branch = waiting_line(edit stitcher, steps: 1, request: 2, from: :settle)
  before = (stitcher.backtrace(child), stitcher.backtrace(branch))
  stitcher.join(branch, into: task)
  expect (stitcher.backtrace(child), stitcher.backtrace(branch)) == before
}

test "a task can join itself" {
  var stitcher = Stitcher<Int>.new()
  task = waiting_line(edit stitcher, steps: 1)
  stitcher.enter(task, 10)
  stitcher.join(task, into: task)
  expect stitcher.fragment_count() == 2
  expect stitcher.backtrace(task).render() == """
    request 1
           at 10
      #0 joined by branch 1
      #1 scheduled by queue
      start of the request
    branch 1, request 1
           at 10
      continues at #1 of the task itself

    """

  stitcher.finish(task)
  expect stitcher.fragment_count() == 0
}

test "a join doesn't copy the branch's whole stack, even if a task joins itself" {
  var stitcher = Stitcher<Int>.new()
  (branch, other) = (stitcher.start(1), stitcher.start(2))
  for frame in 0..1000 { stitcher.enter(branch, frame) }
  for into in [other, branch] {
    expect sim.bytes_allocated(() => stitcher.join(branch, into)) == 0
  }
}

test "a branch that joins twice has a stack for each time, and its steps are listed once" {
  var stitcher = Stitcher<Int>.new(Budget { frames: 1 })
  task = stitcher.start(1)
  branch = waiting_line(edit stitcher, steps: 1, request: 2)
  for frame in [10, 11] {
    stitcher.enter(branch, frame)
    stitcher.join(branch, into: task)
  }

  stitcher.finish(branch)
  expect stitcher.fragment_count() == 3
  expect stitcher.backtrace(task).render() == """
    request 1
      #0 joined by branch 1
      #1 joined by branch 2
      start of the request
    branch 1, request 2
           at 11
           ... cut: 1 outer frame
      #0 scheduled by queue
      start of the request
    branch 2, request 2
           at 10
      continues at #0 of branch 1

    """
}

// As a tree, this history would have 2^10000 leaves.
test "branches that fork and meet again and again are listed and freed without recursion" {
  var stitcher = Stitcher<Frame>.new(), task = stitcher.start(1)
  for _ in 0..10_000 {
    side = stitcher.schedule(task, :queue)
    stitcher.join(task, into: side)
    arrive(edit stitcher, side, into: task)
  }

  expect stitcher.backtrace(task).branches.sum(branch => branch.steps.size) == 30_000
  stitcher.finish(task)
  expect stitcher.fragment_count() == 0
}

test "a retry that joins its caller is on a branch, and doesn't add to the caller's count" {
  var stitcher = Stitcher<Frame>.new()
  task = stitcher.start(1)
  stitcher.join(stitcher.retry(task, :timer), into: task)
  expect stitcher.backtrace(task).branches == [
    Branch { request: 1, stack: stack([]), steps: [:joined(1)], end: :start },
    Branch { request: 1, stack: stack([]), steps: [retried(1)], end: :start },
  ]

  expect retry_numbers(stitcher.backtrace(stitcher.retry(task, :timer))) == [1]
}

test "attempts that fork and join are folded too" {
  var stitcher = Stitcher<Frame>.new(), attempt = stitcher.start(1)
  for _ in 0..1000 {
    for branch in [stitcher.schedule(attempt, :queue), stitcher.schedule(attempt, :timer)] {
      arrive(edit stitcher, branch, into: attempt)
    }

    attempt = fail_attempts(edit stitcher, attempt, 1)
  }

  expect retry_numbers(stitcher.backtrace(attempt)) == [1000, 999]
  expect stitcher.fragment_count() == 12
}

test "retries within each attempt leave the outer count alone, if they're on a branch" {
  var stitcher = Stitcher<Frame>.new(), attempt = stitcher.start(1)
  for _ in 0..1000 {
    var inner = stitcher.schedule(attempt, :queue)
    stitcher.begin_retries(inner)
    inner = fail_attempts(edit stitcher, inner, 3)
    arrive(edit stitcher, inner, into: attempt)
    attempt = fail_attempts(edit stitcher, attempt, 1)
  }

  expect retry_numbers(stitcher.backtrace(attempt)) == [1000, 999]
  expect stitcher.fragment_count() == 16
}

test "a supervisor that waits for each attempt has its retries counted and folded" {
  var stitcher = Stitcher<Frame>.new()
  supervisor = stitcher.start(1)
  var attempt = stitcher.schedule(supervisor, :queue)
  for _ in 0..1000 {
    arrive(edit stitcher, attempt, into: supervisor)
    attempt = stitcher.retry_as_supervisor(supervisor, :timer)
  }

  expect retry_numbers(stitcher.backtrace(attempt)) == [1000, 999]
  expect retry_numbers(stitcher.backtrace(supervisor)) == [1000, 999]
  expect stitcher.fragment_count() == 5
}

test "a fold says that a branch went with it" {
  var stitcher = Stitcher<Frame>.new(), task = stitcher.start(1)
  retry_next(edit stitcher, edit task)
  branch = waiting_line(edit stitcher, steps: 1, request: 77)
  arrive(edit stitcher, branch, into: task)
  retry_next(edit stitcher, edit task, times: 2)
  expect stitcher.backtrace(task).render() == """
    request 1
      #0 retry 3 by timer
      #1 retry 2 by timer
      #2 ... folded: 1 retry in 2 steps, including 1 join
      start of the request

    """
}

test "a supervisor's fold counts the attempts that joined it, and nothing within them" {
  var stitcher = Stitcher<Frame>.new()
  supervisor = stitcher.start(1)
  var task = stitcher.schedule(supervisor, :queue)
  for _ in 0..1000 {
    stitcher.open_operation(task, :bank)
    retry_next(edit stitcher, edit task, times: 3)
    stitcher.close_operation(task, :bank)
    arrive(edit stitcher, task, into: supervisor)
    task = stitcher.retry_as_supervisor(supervisor, :timer)
  }

  expect stitcher.backtrace(supervisor).render().lines()[4]
    == "  #3 ... folded: 998 retries in 1,996 steps, including 998 joins"
}

test "a fold counts its joins beside its inner retries" {
  var stitcher = Stitcher<Frame>.new(), task = stitcher.start(1)
  for _ in 0..1000 {
    stitcher.open_operation(task, :bank)
    retry_next(edit stitcher, edit task, times: 3)
    stitcher.close_operation(task, :bank)
    arrive(edit stitcher, stitcher.start(2), into: task)
    retry_next(edit stitcher, edit task, via: :queue)
  }

  expect stitcher.backtrace(task).render().lines()[7]
    == "  #6 ... folded: 998 retries and 2,994 inner retries in 4,990 steps, including 998 joins"
}

test "a cut counts its joins" {
  var stitcher = Stitcher<Frame>.new(Budget { fragments: 1 }), task = stitcher.start(1)
  retry_next(edit stitcher, edit task)
  for _ in 0..2 { arrive(edit stitcher, stitcher.start(2), into: task) }
  schedule_next(edit stitcher, edit task)
  expect stitcher.backtrace(task).render() == """
    request 1
      #0 scheduled by queue
      ... cut to save space: 1 retry in 3 steps, including 2 joins

    """
}

test "a cut counts the joins on its own branch, and none within a branch that went with it" {
  var stitcher = Stitcher<Int>.new(Budget { fragments: 1 })
  var task = stitcher.start(1), branch = stitcher.start(2)
  retry_next(edit stitcher, edit branch)
  stitcher.join(stitcher.start(3), into: branch)
  stitcher.enter(branch, 10)
  arrive(edit stitcher, branch, into: task)
  expect stitcher.backtrace(task).render() == """
    request 1
      #0 joined by branch 1
      start of the request
    branch 1, request 2
           at 10
      ... cut to save space: 1 retry in 2 steps, including 1 join

    """

  schedule_next(edit stitcher, edit task)
  expect stitcher.backtrace(task).render() == """
    request 1
      #0 scheduled by queue
      ... cut to save space: 1 step, including 1 join

    """
}

// The tests from here on show limits that README.md gives, and its advice.

test "attempts that each join the next grow until they're cut, unless they retry as supervisors" {
  is_supervisor = each(false, true)
  var stitcher = Stitcher<Frame>.new(Budget { fragments: 20 }), attempt = stitcher.start(1)
  for _ in 0..100 {
    next = retry_by(edit stitcher, attempt, is_supervisor)
    arrive(edit stitcher, attempt, into: next)
    attempt = next
  }

  expect retry_numbers(stitcher.backtrace(attempt)) == [100, 99]
  expect stitcher.fragment_count() == if is_supervisor { 4 } else { 20 }
  expect stitcher.backtrace(attempt).branches.any(each => each.end is :cut(_)) != is_supervisor
}

type JoinTime = before_retry | after_retry

// Three attempts time out, at frames 40, 41 and 42. Each finishes only after the next has been
// made.
fn supervise_late_attempts(edit stitcher: Stitcher<Int>, join_time: JoinTime) -> Task {
  supervisor = stitcher.start(1)
  var attempt = stitcher.schedule(supervisor, :queue)
  for frame in 40..=42 {
    stitcher.enter(attempt, frame)
    if join_time is :before_retry { stitcher.join(attempt, into: supervisor) }
    next = stitcher.retry_as_supervisor(supervisor, :timer)
    if join_time is :after_retry { stitcher.join(attempt, into: supervisor) }
    stitcher.finish(attempt)
    attempt = next
  }

  supervisor
}

test "a supervisor that joins an unfinished attempt before it retries keeps the first failure" {
  var stitcher = Stitcher<Int>.new()
  supervisor = supervise_late_attempts(edit stitcher, :before_retry)
  expect stitcher.fragment_count() == 5
  expect stitcher.backtrace(supervisor).render() == """
    request 1
      #0 retry 3 by timer
      #1 joined by branch 1
      #2 retry 2 by timer
      #3 ... folded: 1 retry in 2 steps, including 1 join
      #4 joined by branch 2
      start of the request
    branch 1, request 1
           at 42
      continues at #2 of the task itself
    branch 2, request 1
           at 40
      #0 scheduled by queue
      start of the request

    """
}

test "a supervisor that joins each attempt after it retries has the first failure folded away" {
  var stitcher = Stitcher<Int>.new()
  supervisor = supervise_late_attempts(edit stitcher, :after_retry)
  trace = stitcher.backtrace(supervisor)
  expect trace.branches.flat_map(branch => branch.stack.frames) == [42, 41]
  expect trace.own().steps.last() is some(:folded(gap)) and gap.joins == 1
}

test "a supervisor that joins its timers pushes out a request, unless it joins before it retries" {
  join_time = each(JoinTime.all)
  var stitcher = Stitcher<Frame>.new()
  waiting = waiting_line(edit stitcher, steps: 3)
  supervisor = stitcher.start(2)
  for _ in 0..30_000 {
    timer = stitcher.schedule(supervisor, :timer)
    if join_time is :before_retry { stitcher.join(timer, into: supervisor) }
    supervise(edit stitcher, supervisor)
    if join_time is :after_retry { stitcher.join(timer, into: supervisor) }
    stitcher.finish(timer)
  }

  kept = stitcher.backtrace(waiting).own().steps.size
  match join_time {
    :before_retry => expect kept == 3 and stitcher.fragment_count() == 3 + 6
    :after_retry => expect kept == 0
  }
}

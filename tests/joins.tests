// What becomes of a join when its attempt is folded, or its step is cut.

import ../stitcher { Budget, Stitcher, Task }
import ./helpers { Frame, arrive, retry_next, schedule_next, supervise, waiting_line }

test "a fold says that a branch went with it" {
  var stitcher = Stitcher<Frame>.new(), task = stitcher.start(1)
  retry_next(edit stitcher, edit task)
  branch = waiting_line(edit stitcher, steps: 1, request: 77)
  arrive(edit stitcher, branch, into: task)
  retry_next(edit stitcher, edit task, times: 2)
  expect stitcher.backtrace(task).render() == """
    request 1
      #0 retry 3 by timer
      #1 retry 2 by timer
      #2 ... folded: 1 retry in 2 steps, including 1 join
      start of the request

    """
}

test "a supervisor's fold counts the attempts that joined it, and nothing within them" {
  var stitcher = Stitcher<Frame>.new()
  supervisor = stitcher.start(1)
  var task = stitcher.schedule(supervisor, :queue)
  for _ in 0..1000 {
    stitcher.open_operation(task, :bank)
    retry_next(edit stitcher, edit task, times: 3)
    stitcher.close_operation(task, :bank)
    arrive(edit stitcher, task, into: supervisor)
    task = stitcher.retry_as_supervisor(supervisor, :timer)
  }

  expect stitcher.backtrace(supervisor).render().lines()[4]
    == "  #3 ... folded: 998 retries in 1,996 steps, including 998 joins"
}

test "a fold counts its joins beside its inner retries" {
  var stitcher = Stitcher<Frame>.new(), task = stitcher.start(1)
  for _ in 0..1000 {
    stitcher.open_operation(task, :bank)
    retry_next(edit stitcher, edit task, times: 3)
    stitcher.close_operation(task, :bank)
    arrive(edit stitcher, stitcher.start(2), into: task)
    retry_next(edit stitcher, edit task, via: :queue)
  }

  expect stitcher.backtrace(task).render().lines()[7]
    == "  #6 ... folded: 998 retries and 2,994 inner retries in 4,990 steps, including 998 joins"
}

test "a cut counts its joins" {
  var stitcher = Stitcher<Frame>.new(Budget { fragments: 1 }), task = stitcher.start(1)
  retry_next(edit stitcher, edit task)
  for _ in 0..2 { arrive(edit stitcher, stitcher.start(2), into: task) }
  schedule_next(edit stitcher, edit task)
  expect stitcher.backtrace(task).render() == """
    request 1
      #0 scheduled by queue
      ... cut to save space: 1 retry in 3 steps, including 2 joins

    """
}

// The tests from here on show a limit that README.md gives, and its advice.

type JoinTime = before_retry | after_retry

// Three attempts time out, at frames 40, 41 and 42. Each finishes only after the next has been
// made.
fn supervise_late_attempts(edit stitcher: Stitcher<Int>, join_time: JoinTime) -> Task {
  supervisor = stitcher.start(1)
  var attempt = stitcher.schedule(supervisor, :queue)
  for frame in 40..=42 {
    stitcher.enter(attempt, frame)
    if join_time is :before_retry { stitcher.join(attempt, into: supervisor) }
    next = stitcher.retry_as_supervisor(supervisor, :timer)
    if join_time is :after_retry { stitcher.join(attempt, into: supervisor) }
    stitcher.finish(attempt)
    attempt = next
  }

  supervisor
}

test "a supervisor that joins an unfinished attempt before it retries keeps the first failure" {
  var stitcher = Stitcher<Int>.new()
  supervisor = supervise_late_attempts(edit stitcher, :before_retry)
  expect stitcher.fragment_count() == 5
  expect stitcher.backtrace(supervisor).render() == """
    request 1
      #0 retry 3 by timer
      #1 joined by branch 1
      #2 retry 2 by timer
      #3 ... folded: 1 retry in 2 steps, including 1 join
      #4 joined by branch 2
      start of the request
    branch 1, request 1
           at 42
      continues at #2 of the task itself
    branch 2, request 1
           at 40
      #0 scheduled by queue
      start of the request

    """
}

test "a supervisor that joins each attempt after it retries has the first failure folded away" {
  var stitcher = Stitcher<Int>.new()
  supervisor = supervise_late_attempts(edit stitcher, :after_retry)
  trace = stitcher.backtrace(supervisor)
  expect trace.branches.flat_map(branch => branch.stack.frames) == [42, 41]
  expect trace.own().steps.last() is some(:folded(gap)) and gap.joins == 1
}

test "a supervisor that joins its timers pushes out a request, unless it joins before it retries" {
  join_time = each(JoinTime.all)
  var stitcher = Stitcher<Frame>.new()
  waiting = waiting_line(edit stitcher, steps: 3)
  supervisor = stitcher.start(2)
  for _ in 0..30_000 {
    timer = stitcher.schedule(supervisor, :timer)
    if join_time is :before_retry { stitcher.join(timer, into: supervisor) }
    supervise(edit stitcher, supervisor)
    if join_time is :after_retry { stitcher.join(timer, into: supervisor) }
    stitcher.finish(timer)
  }

  kept = stitcher.backtrace(waiting).own().steps.size
  match join_time {
    :before_retry => expect kept == 3 and stitcher.fragment_count() == 3 + 6
    :after_retry => expect kept == 0
  }
}

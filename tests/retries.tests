// How retries of the unnamed chain are counted and folded, by either call.

import ../backtrace { Branch, Gap, Step, Via }
import ../stitcher { Budget, Finished, Stitcher, Task }
import ./helpers {
  Frame, fail_attempts, retried, retry_by, retry_next, retry_numbers, schedule_next, stack,
  supervise, waiting_line,
}

test "endless retries keep the first attempt, the last, and an exact count of the rest" {
  var stitcher = Stitcher<Frame>.new(Budget { fragments: 6 })
  first = waiting_line(edit stitcher, steps: 1, request: 7, from: :accept)
  task = fail_attempts(edit stitcher, first, 10_000)
  expect stitcher.backtrace(task).own().steps == [
    :retried(:timer, 10_000, stack([:back_off])),
    :scheduled(:callback, stack([:send])),
    :retried(:timer, 9999, stack([:back_off])),
    :folded(Gap { steps: 2 * 9998, retries: 9998 }),
    :scheduled(:callback, stack([:send])),
    :scheduled(:queue, stack([:accept])),
  ]

  expect stitcher.backtrace(task).own().end == :start
  stitcher.finish(task)
  expect stitcher.fragment_count() == 0
}

test "a straggler from an earlier attempt keeps its own count" {
  var stitcher = Stitcher<Frame>.new()
  fifth = fail_attempts(edit stitcher, stitcher.start(1), 5)
  straggler = stitcher.schedule(fifth, :timer)
  latest = fail_attempts(edit stitcher, fifth, 95)
  expect retry_numbers(stitcher.backtrace(straggler)) == [5]
  expect retry_numbers(stitcher.backtrace(stitcher.retry(straggler, :queue))) == [6, 5]
  expect retry_numbers(stitcher.backtrace(latest)) == [100, 99]
}

// The task's backtrace has just these steps, and goes back to the start of request 1.
fn expect_steps(stitcher: Stitcher<Frame>, task: Task, steps: [Step<Frame>]) {
  expect stitcher.backtrace(task).branches
    == [Branch { request: 1, stack: stack([]), steps: copy steps, end: :start }]
}

// A fold of attempts that did nothing but retry.
fn folded(retries: Int) -> Step<Frame> { :folded(Gap { steps: retries, retries }) }

// Has a task retry a payment from a frame of its own, and go on.
fn resend(edit stitcher: Stitcher<Frame>, task: Task, payment: Int) -> Task {
  stitcher.enter(task, :resend(payment))
  attempt = stitcher.retry(task, :timer)
  stitcher.leave(task)
  attempt
}

test "a timer that retries many payments keeps each out of the others, and out of its later work" {
  count = each(2, 1000)
  var stitcher = Stitcher<Frame>.new()
  timer = stitcher.start(1)
  attempts = List.filled_by(count, payment => resend(edit stitcher, timer, payment))
  stitcher.enter(timer, :send_receipt)
  receipt = stitcher.schedule(timer, :queue)
  stitcher.leave(timer)

  for payment, attempt in attempts {
    expect_steps(stitcher, attempt, [:retried(:timer, 1, stack([:resend(payment)]))])
  }

  expect_steps(stitcher, receipt, [:scheduled(:queue, stack([:send_receipt]))])
  expect_steps(stitcher, timer, [])
  expect stitcher.fragment_count() == count + 1
  for attempt in attempts { stitcher.finish(attempt) }
  expect stitcher.fragment_count() == 1
}

test "two retries by one task have the same number, and each counts on separately" {
  var stitcher = Stitcher<Frame>.new(), fifth = stitcher.start(1)
  retry_next(edit stitcher, edit fifth, times: 5)
  (sixth, other_sixth) = (stitcher.retry(fifth, :timer), stitcher.retry(fifth, :timer))
  seventh = stitcher.retry(sixth, :timer)
  expect_steps(stitcher, fifth, [retried(5), folded(4)])
  expect_steps(stitcher, other_sixth, [retried(6), retried(5), folded(4)])
  expect_steps(stitcher, seventh, [retried(7), retried(6), folded(5)])
}

test "the text says how each retry was made, and counts a fold of just one" {
  var stitcher = Stitcher<Frame>.new(), attempt = stitcher.start(1)
  for via in [Via.timer, :queue, :callback] { retry_next(edit stitcher, edit attempt, via: via) }
  expect stitcher.backtrace(attempt).render() == """
    request 1
      #0 retry 3 by callback
      #1 retry 2 by queue
      #2 ... folded: 1 retry in 1 step
      start of the request

    """
}

test "one chain may use both calls, and only the supervisor's adds to its caller's count" {
  var stitcher = Stitcher<Frame>.new()
  supervisor = stitcher.start(1)
  _ = stitcher.retry_as_supervisor(supervisor, :timer)
  second = stitcher.retry_as_supervisor(supervisor, :timer)
  for caller in [second, supervisor] {
    third = stitcher.retry(caller, :timer)
    expect_steps(stitcher, third, [retried(3), retried(2), folded(1)])
  }

  for number in 3..=4 {
    attempt = stitcher.retry_as_supervisor(supervisor, :timer)
    expect_steps(stitcher, attempt, [retried(number), retried(number - 1), folded(number - 2)])
  }
}

test "a supervisor shows the same retries as its last attempt" {
  var stitcher = Stitcher<Frame>.new()
  supervisor = stitcher.start(1)
  for _ in 0..999 { supervise(edit stitcher, supervisor) }

  last = stitcher.retry_as_supervisor(supervisor, :timer)
  for task in [supervisor, last] {
    expect_steps(stitcher, task, [retried(1000), retried(999), folded(998)])
  }

  expect stitcher.fragment_count() == 2
}

test "a chain along one line of tasks doesn't grow, however it mixes the two calls" (
  as_supervisor: List<Bool>,
) {
  var stitcher = Stitcher<Frame>.new(), attempt = stitcher.start(1)
  for done, is_supervisor in as_supervisor {
    next = retry_by(edit stitcher, attempt, is_supervisor)
    stitcher.finish(attempt)
    attempt = next
    expect stitcher.fragment_count() == min(done + 1, 2)
    if done >= 2 {
      expect_steps(stitcher, attempt, [retried(done + 1), retried(done), folded(done - 1)])
    }
  }
}

test "work that a supervisor schedules has only the retries that came before it" {
  var stitcher = Stitcher<Frame>.new()
  task = stitcher.start(1)
  before = stitcher.schedule(task, :queue)
  _ = stitcher.retry_as_supervisor(task, :timer)
  after = stitcher.schedule(task, :queue)
  expect [before, task, after].map(each => retry_numbers(stitcher.backtrace(each)))
    == [[], [1], [1]]
}

test "a supervisor that has finished can't retry" {
  var stitcher = Stitcher<Frame>.new()
  supervisor = stitcher.start(1)
  stitcher.finish(supervisor)
  expect stitcher.retry_as_supervisor(supervisor, :timer) fails Finished {}
  expect stitcher.unfinished().is_empty() and stitcher.fragment_count() == 0
}

test "separate operations count their retries separately" {
  var stitcher = Stitcher<Frame>.new()
  var task = fail_attempts(edit stitcher, stitcher.start(1), 30)
  schedule_next(edit stitcher, edit task, from: :settle)
  stitcher.begin_retries(task)
  task = fail_attempts(edit stitcher, task, 4)
  expect retry_numbers(stitcher.backtrace(task)) == [4, 3, 30, 29]
  expect stitcher.backtrace(task).own().steps.has(:scheduled(:queue, stack([:settle])))
}

// The tests from here on show limits that README.md gives.

test "a task goes on with a supervisor's count only if it was scheduled after the retry" {
  is_after = each(false, true)
  var stitcher = Stitcher<Frame>.new(), task = stitcher.start(1)
  for _ in 0..100 {
    var waiter = stitcher.schedule(task, :callback)
    attempt = stitcher.retry_as_supervisor(task, :timer)
    if is_after {
      stitcher.finish(replace(edit waiter, stitcher.schedule(task, :callback)))
    }

    stitcher.join(attempt, into: waiter)
    for done in [attempt, task] { stitcher.finish(done) }
    task = waiter
  }

  expect stitcher.fragment_count() == if is_after { 6 } else { 300 }
  expect retry_numbers(stitcher.backtrace(stitcher.retry(task, :timer)))[0]
    == if is_after { 101 } else { 1 }
}

test "a count doesn't outlast `begin_retries`, by either call" {
  var stitcher = Stitcher<Frame>.new()
  task = fail_attempts(edit stitcher, stitcher.start(1), 2)
  stitcher.begin_retries(task)
  for attempt in [stitcher.retry(task, :timer), stitcher.retry_as_supervisor(task, :timer)] {
    expect retry_numbers(stitcher.backtrace(attempt)) == [1, 2, 1]
  }
}

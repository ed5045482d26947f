// Going on from a retry count that was kept elsewhere, such as in a redelivered message.

import ../backtrace { Gap }
import ../stitcher { Budget, CountOutOfRange, Finished, Stitcher, Task }
import ./helpers {
  Frame, expect_counts, retried, retried_bank, retry_next, schedule_next, supervise,
}

test "setting a count records no step, and later work counts on from it" {
  var stitcher = Stitcher<Frame>.new(), task = stitcher.start(1)
  stitcher.set_retry_count(task, 41)
  expect_counts(stitcher, task, 41)
  expect stitcher.fragment_count() == 0
  expect stitcher.backtrace(task).own().steps == []

  schedule_next(edit stitcher, edit task)
  retry_next(edit stitcher, edit task, times: 2)
  expect_counts(stitcher, task, 43)
  expect stitcher.fragment_count() == 3
  expect stitcher.backtrace(task).render() == """
    request 1
      #0 retry 43 by timer
      #1 retry 42 by timer
      #2 scheduled by queue
      start of the request

    """
}

test "only the innermost operation's count is set" {
  var stitcher = Stitcher<Frame>.new(), task = stitcher.start(1)
  retry_next(edit stitcher, edit task)
  stitcher.open_operation(task, :bank)
  stitcher.set_retry_count(task, 6)
  retry_next(edit stitcher, edit task)
  expect_counts(stitcher, task, 1, [(:bank, 7)])

  stitcher.close_operation(task, :bank)
  retry_next(edit stitcher, edit task)
  expect_counts(stitcher, task, 2)
  expect stitcher.backtrace(task).own().steps == [retried(2), retried_bank(7), retried(1)]
}

test "setting the count that a task already has changes nothing" {
  var never_set = Stitcher<Frame>.new(), twin = never_set.start(1)
  retry_next(edit never_set, edit twin, times: 1000)

  var stitcher = Stitcher<Frame>.new(), task = stitcher.start(1)
  for count in 0..1000 {
    stitcher.set_retry_count(task, count)
    retry_next(edit stitcher, edit task)
  }

  expect_counts(stitcher, task, 1000)
  expect stitcher.fragment_count() == 2
  expect stitcher.backtrace(task).render() == never_set.backtrace(twin).render()
}

test "a lower count begins a new chain, and earlier retries keep their numbers" {
  var stitcher = Stitcher<Frame>.new(), task = stitcher.start(1)
  retry_next(edit stitcher, edit task, times: 5)
  stitcher.set_retry_count(task, 2)
  retry_next(edit stitcher, edit task)
  expect_counts(stitcher, task, 3)
  expect stitcher.fragment_count() == 3
  expect stitcher.backtrace(task).render() == """
    request 1
      #0 retry 3 by timer
      #1 retry 5 by timer
      #2 retry 4 by timer
      #3 ... folded: 3 retries in 3 steps
      start of the request

    """
}

test "a set count passes to later work, but not to earlier work or through a join" {
  var stitcher = Stitcher<Frame>.new()
  task = stitcher.start(1)
  earlier = stitcher.schedule(task, :callback)
  stitcher.set_retry_count(task, 9)
  later = stitcher.schedule(task, :callback)
  stitcher.join(later, into: earlier)
  attempt = stitcher.retry_as_supervisor(task, :timer)

  expect_counts(stitcher, task, 10)
  expect_counts(stitcher, attempt, 10)
  expect_counts(stitcher, later, 9)
  expect_counts(stitcher, earlier, 0)
  expect stitcher.backtrace(task).own().steps == [retried(10)]
}

test "a number that's out of range is refused, but retries count on past the limit" {
  var stitcher = Stitcher<Frame>.new(), task = stitcher.start(1)
  bad_counts = [-1, 1_000_000_001, (1 << 32) + 3, Int.min_value(), Int.max_value()]
  stitcher.set_retry_count(task, 7)
  for count in bad_counts {
    expect stitcher.set_retry_count(task, count) fails CountOutOfRange {}
  }

  expect_counts(stitcher, task, 7)

  first = task
  stitcher.set_retry_count(task, 1_000_000_000)
  retry_next(edit stitcher, edit task)
  expect stitcher.backtrace(task).render() == """
    request 1
      #0 retry 1,000,000,001 by timer
      start of the request

    """

  for count in [3, -1] {
    expect stitcher.set_retry_count(first, count) fails Finished {}
  }

  // It's refused even though it's the count that the task has.
  expect stitcher.set_retry_count(task, 1_000_000_001) fails CountOutOfRange {}
}

expect "{CountOutOfRange {}}" == "a retry count can only be set from 0 to 1,000,000,000"

test "by either call, a fold has only the retries since the count was set" {
  (base, is_supervised) = (each(1, 41, 999_999_000), each(false, true))
  var stitcher = Stitcher<Frame>.new(), task = stitcher.start(1)
  for count in base..base + 1000 {
    stitcher.set_retry_count(task, count)
    if is_supervised {
      supervise(edit stitcher, task)
    } else {
      retry_next(edit stitcher, edit task)
    }
  }

  expect stitcher.fragment_count() == 2
  expect stitcher.backtrace(task).own().steps
    == [retried(base + 1000), retried(base + 999), :folded(Gap { steps: 998, retries: 998 })]
}

test "the chains before and after a set count are folded apart, whether it's higher or lower" {
  base = each(0, 2, 4, 41)
  var stitcher = Stitcher<Frame>.new(), task = stitcher.start(1)
  retry_next(edit stitcher, edit task, times: 3)
  stitcher.set_retry_count(task, base)
  retry_next(edit stitcher, edit task, times: 4)
  expect stitcher.backtrace(task).own().steps == [
    retried(base + 4),
    retried(base + 3),
    :folded(Gap { steps: 2, retries: 2 }),
    retried(3),
    retried(2),
    :folded(Gap { steps: 1, retries: 1 }),
  ]
}

test "setting a count to another number and back begins a new chain" {
  var stitcher = Stitcher<Frame>.new(), task = stitcher.start(1)
  retry_next(edit stitcher, edit task, times: 2)
  for count in [9, 2] { stitcher.set_retry_count(task, count) }
  retry_next(edit stitcher, edit task, times: 2)
  expect stitcher.backtrace(task).own().steps == [retried(4), retried(3), retried(2), retried(1)]
}

test "an operation that's closed after each retry has separate chains, though its numbers run on" {
  var stitcher = Stitcher<Int>.new(), task = stitcher.start(1)
  for count in 0..=3 {
    stitcher.open_operation(task, 7)
    stitcher.set_retry_count(task, count)
    retry_next(edit stitcher, edit task)
    stitcher.close_operation(task, 7)
  }

  expect_counts(stitcher, task, 0)
  expect stitcher.fragment_count() == 4
  expect stitcher.backtrace(task).render() == """
    request 1
      #0 retry 4 of 7 by timer
      #1 retry 3 of 7 by timer
      #2 retry 2 of 7 by timer
      #3 retry 1 of 7 by timer
      start of the request

    """
}

// A message that has been retried 41 times is redelivered ten more. Each delivery goes on from the
// bank's retry 6, and makes two more.
fn redeliveries(edit stitcher: Stitcher<Frame>) -> Task {
  var task = stitcher.start(1)
  for count in 41..51 {
    stitcher.set_retry_count(task, count)
    stitcher.open_operation(task, :bank)
    stitcher.set_retry_count(task, 6)
    retry_next(edit stitcher, edit task, times: 2)
    stitcher.close_operation(task, :bank)
    retry_next(edit stitcher, edit task, via: :queue)
  }

  task
}

test "a fold's inner retries are exact when both chains began from set counts" {
  var stitcher = Stitcher<Frame>.new()
  task = redeliveries(edit stitcher)
  expect stitcher.backtrace(task).render() == """
    request 1
      #0 retry 51 by queue
      #1 retry 8 of bank by timer
      #2 retry 7 of bank by timer
      #3 retry 50 by queue
      #4 ... folded: 8 retries and 16 inner retries in 24 steps
      #5 retry 8 of bank by timer
      #6 retry 7 of bank by timer
      start of the request

    """
}

test "a set count is exact whatever is cut, and a cut has only the retries that were recorded" {
  var stitcher = Stitcher<Frame>.new(Budget { fragments: 1 })
  task = redeliveries(edit stitcher)
  expect_counts(stitcher, task, 51)
  expect stitcher.backtrace(task).render() == """
    request 1
      #0 retry 51 by queue
      ... cut to save space: 29 retries in 29 steps

    """
}

// This shows a limit that README.md gives.
test "attempts that each set a different count are separate chains, which grow until they're cut" {
  stride = each(0, 2)
  var stitcher = Stitcher<Frame>.new(Budget { fragments: 30 }), task = stitcher.start(1)
  for attempt in 0..100 {
    stitcher.set_retry_count(task, 41 + attempt * stride)
    retry_next(edit stitcher, edit task)
  }

  expect stitcher.fragment_count() == 30
  expect stitcher.backtrace(task).own().end == :cut(Gap { steps: 70, retries: 70 })
}

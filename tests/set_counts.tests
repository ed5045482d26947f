// Going on from a retry count that was kept elsewhere, such as in a redelivered message.

import ../backtrace { Gap }
import ../stitcher { Budget, CountOutOfRange, Finished, Stitcher }
import ./helpers { Frame, Line, expect_counts, retried, retried_bank }

fn Line.set_count(edit self, count: Int) { @stitcher.set_retry_count(@task, count) }

test "setting a count records no step, and later work counts on from it" {
  var line = Line.new()
  line.set_count(41)
  expect_counts(line.stitcher, line.task, 41)
  expect line.stitcher.fragment_count() == 0
  expect line.steps() == []

  line.schedule()
  line.retry(2)
  expect_counts(line.stitcher, line.task, 43)
  expect line.stitcher.fragment_count() == 3
  expect line.render() == """
    request 1
      #0 retry 43 by timer
      #1 retry 42 by timer
      #2 scheduled by queue
      start of the request

    """
}

test "only the innermost operation's count is set" {
  var line = Line.new()
  line.retry()
  line.open(:bank)
  line.set_count(6)
  line.retry()
  expect_counts(line.stitcher, line.task, 1, [(:bank, 7)])

  line.close(:bank)
  line.retry()
  expect_counts(line.stitcher, line.task, 2)
  expect line.steps() == [retried(2), retried_bank(7), retried(1)]
}

test "setting the count that a task already has changes nothing" {
  var line = Line.new(), never_set = Line.new()
  never_set.retry(1000)
  for count in 0..1000 {
    line.set_count(count)
    line.retry()
  }

  expect_counts(line.stitcher, line.task, 1000)
  expect line.stitcher.fragment_count() == 2
  expect line.render() == never_set.render()
}

test "a lower count begins a new chain, and earlier retries keep their numbers" {
  var line = Line.new()
  line.retry(5)
  line.set_count(2)
  line.retry()
  expect_counts(line.stitcher, line.task, 3)
  expect line.stitcher.fragment_count() == 3
  expect line.render() == """
    request 1
      #0 retry 3 by timer
      #1 retry 5 by timer
      #2 retry 4 by timer
      #3 ... folded: 3 retries in 3 steps
      start of the request

    """
}

test "a set count passes to later work, but not to earlier work or through a join" {
  var stitcher = Stitcher<Frame>.new()
  task = stitcher.start(1)
  earlier = stitcher.schedule(task, :callback)
  stitcher.set_retry_count(task, 9)
  later = stitcher.schedule(task, :callback)
  stitcher.join(later, into: earlier)
  attempt = stitcher.retry_as_supervisor(task, :timer)

  expect_counts(stitcher, task, 10)
  expect_counts(stitcher, attempt, 10)
  expect_counts(stitcher, later, 9)
  expect_counts(stitcher, earlier, 0)
  expect stitcher.backtrace(task).own().steps == [retried(10)]
}

test "a number that's out of range is refused, but retries count on past the limit" {
  var line = Line.new()
  bad_counts = [-1, 1_000_000_001, (1 << 32) + 3, Int.min_value(), Int.max_value()]
  line.set_count(7)
  for count in bad_counts { expect line.set_count(count) fails CountOutOfRange {} }
  expect_counts(line.stitcher, line.task, 7)

  first = line.task
  line.set_count(1_000_000_000)
  line.retry()
  expect line.render() == """
    request 1
      #0 retry 1,000,000,001 by timer
      start of the request

    """

  for count in [3, -1] {
    expect line.stitcher.set_retry_count(first, count) fails Finished {}
  }

  // It's refused even though it's the count that the task has.
  expect line.set_count(1_000_000_001) fails CountOutOfRange {}
}

expect "{CountOutOfRange {}}" == "a retry count can only be set from 0 to 1,000,000,000"

test "by either call, a fold has only the retries since the count was set" {
  (base, is_supervised) = (each(1, 41, 999_999_000), each(false, true))
  var line = Line.new()
  for count in base..base + 1000 {
    line.set_count(count)
    if is_supervised { line.supervise() } else { line.retry() }
  }

  expect line.stitcher.fragment_count() == 2
  expect line.steps()
    == [retried(base + 1000), retried(base + 999), :folded(Gap { steps: 998, retries: 998 })]
}

test "the chains before and after a set count are folded apart, whether it's higher or lower" {
  base = each(0, 2, 4, 41)
  var line = Line.new()
  line.retry(3)
  line.set_count(base)
  line.retry(4)
  expect line.steps() == [
    retried(base + 4),
    retried(base + 3),
    :folded(Gap { steps: 2, retries: 2 }),
    retried(3),
    retried(2),
    :folded(Gap { steps: 1, retries: 1 }),
  ]
}

test "setting a count to another number and back begins a new chain" {
  var line = Line.new()
  line.retry(2)
  for count in [9, 2] { line.set_count(count) }
  line.retry(2)
  expect line.steps() == [retried(4), retried(3), retried(2), retried(1)]
}

// A message that has been retried 41 times is redelivered ten more. Each delivery goes on from the
// bank's retry 6, and makes two more.
fn redeliveries(budget: Budget) -> Line {
  var line = Line.new(budget)
  for count in 41..51 {
    line.set_count(count)
    line.open(:bank)
    line.set_count(6)
    line.retry(2)
    line.close(:bank)
    line.retry(via: :queue)
  }

  line
}

test "a fold's inner retries are exact when both chains began from set counts" {
  expect redeliveries(Budget {}).render() == """
    request 1
      #0 retry 51 by queue
      #1 retry 8 of bank by timer
      #2 retry 7 of bank by timer
      #3 retry 50 by queue
      #4 ... folded: 8 retries and 16 inner retries in 24 steps
      #5 retry 8 of bank by timer
      #6 retry 7 of bank by timer
      start of the request

    """
}

test "a set count is exact whatever is cut, and a cut has only the retries that were recorded" {
  line = redeliveries(Budget { fragments: 1 })
  expect_counts(line.stitcher, line.task, 51)
  expect line.render() == """
    request 1
      #0 retry 51 by queue
      ... cut to save space: 29 retries in 29 steps

    """
}

// This shows a limit that README.md gives.
test "attempts that each set a different count are separate chains, which grow until they're cut" {
  stride = each(0, 2)
  var line = Line.new(Budget { fragments: 30 })
  for attempt in 0..100 {
    line.set_count(41 + attempt * stride)
    line.retry()
  }

  expect line.stitcher.fragment_count() == 30
  expect line.stitcher.backtrace(line.task).own().end == :cut(Gap { steps: 70, retries: 70 })
}

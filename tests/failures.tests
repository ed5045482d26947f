// A handler that catches a failure, which skipped some calls of `leave` and `close_operation`.

import ../stitcher { Finished, Stitcher, Task }
import ./helpers { Frame, expect_counts, retried, retry_next, schedule_next, supervise }

// What README.md says to call where a failure is caught.
fn recover(edit stitcher: Stitcher<Frame>, task: Task) {
  stitcher.unwind(task, 0)
  stitcher.close_all_operations(task)
}

test "redeliveries after a failure aren't counted as retries of the operation that failed" {
  var stitcher = Stitcher<Frame>.new(), task = stitcher.start(1)
  for _ in 0..5 {
    stitcher.open_operation(task, :bank)
    retry_next(edit stitcher, edit task)
    recover(edit stitcher, task)
    retry_next(edit stitcher, edit task, via: :queue)
  }

  expect_counts(stitcher, task, 5)
  expect stitcher.backtrace(task).render() == """
    request 1
      #0 retry 5 by queue
      #1 retry 1 of bank by timer
      #2 retry 4 by queue
      #3 ... folded: 3 retries and 3 inner retries in 6 steps
      #4 retry 1 of bank by timer
      start of the request

    """
}

test "closing all operations changes nothing if none is open, and fails for a finished task" {
  var stitcher = Stitcher<Frame>.new(), task = stitcher.start(1)
  first = task
  retry_next(edit stitcher, edit task, times: 5)
  stitcher.enter(task, :route)
  before = stitcher.backtrace(task).render()
  stitcher.open_operation(task, :bank)
  for _ in 0..2 {
    stitcher.close_all_operations(task)
    expect_counts(stitcher, task, 5)
    expect stitcher.backtrace(task).render() == before
  }

  expect stitcher.close_all_operations(first) fails Finished {}
}

test "closing all operations brings back a set count, and leaves the caller's operations open" {
  var stitcher = Stitcher<Int>.new(), caller = stitcher.start(1)
  stitcher.set_retry_count(caller, 41)
  stitcher.open_operation(caller, 7)
  retry_next(edit stitcher, edit caller)
  var task = stitcher.schedule(caller, :queue)
  stitcher.close_all_operations(task)
  retry_next(edit stitcher, edit task)

  expect_counts(stitcher, caller, 41, [(7, 1)])
  expect_counts(stitcher, task, 42)
  expect stitcher.backtrace(task).render() == """
    request 1
      #0 retry 42 by timer
      #1 scheduled by queue
      #2 retry 1 of 7 by timer
      start of the request

    """
}

// There are as many names as a task can have open.
type Name = Int where 0 <= it < 8
type Call = enter | open(Name) | schedule | retry | supervise | begin_retries | set_count(u8)

// Each delivery opens an operation, makes any calls within that, and fails.
test "whatever a failure leaves open, the next retry is the next redelivery" (
  deliveries: List<(Name, List<Call>)>,
) {
  var stitcher = Stitcher<Frame>.new(), task = stitcher.start(1)
  for done, (outermost, calls) in deliveries {
    stitcher.open_operation(task, :layer(outermost))
    for call in calls {
      match call {
        :enter => stitcher.enter(task, :bank)
        :open(name) => stitcher.open_operation(task, :layer(name))
        :schedule => schedule_next(edit stitcher, edit task)
        :retry => retry_next(edit stitcher, edit task)
        :supervise => supervise(edit stitcher, task)
        :begin_retries => stitcher.begin_retries(task)
        :set_count(count) => stitcher.set_retry_count(task, count)
      }
    }

    recover(edit stitcher, task)
    retry_next(edit stitcher, edit task)
    expect stitcher.backtrace(task).own().steps[0] == retried(done + 1)
    expect_counts(stitcher, task, done + 1)
  }
}

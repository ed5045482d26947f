// A handler that catches a failure, which skipped some calls of `leave` and `close_operation`.

import ../stitcher { Finished }
import ./helpers { Line, expect_counts, retried }

// What README.md says to call where a failure is caught.
fn Line.recover(edit self) {
  @stitcher.unwind(@task, 0)
  @stitcher.close_all_operations(@task)
}

test "redeliveries after a failure aren't counted as retries of the operation that failed" {
  var line = Line.new()
  for _ in 0..5 {
    line.open(:bank)
    line.retry()
    line.recover()
    line.retry(via: :queue)
  }

  expect_counts(line.stitcher, line.task, 5)
  expect line.render() == """
    request 1
      #0 retry 5 by queue
      #1 retry 1 of bank by timer
      #2 retry 4 by queue
      #3 ... folded: 3 retries and 3 inner retries in 6 steps
      #4 retry 1 of bank by timer
      start of the request

    """
}

test "closing all operations changes nothing if none is open, and fails for a finished task" {
  var line = Line.new()
  first = line.task
  line.retry(5)
  line.stitcher.enter(line.task, :route)
  before = line.render()
  line.open(:bank)
  for _ in 0..2 {
    line.stitcher.close_all_operations(line.task)
    expect_counts(line.stitcher, line.task, 5)
    expect line.render() == before
  }

  expect line.stitcher.close_all_operations(first) fails Finished {}
}

// There are as many names as a task can have open.
type Name = Int where 0 <= it < 8
type Call = enter | open(Name) | schedule | retry | supervise | begin_retries | set_count(u8)

// Each delivery opens an operation, makes any calls within that, and fails.
test "whatever a failure leaves open, the next retry is the next redelivery" (
  deliveries: List<(Name, List<Call>)>,
) {
  var line = Line.new()
  for done, (outermost, calls) in deliveries {
    line.open(:layer(outermost))
    for call in calls {
      match call {
        :enter => line.stitcher.enter(line.task, :bank)
        :open(name) => line.open(:layer(name))
        :schedule => line.schedule()
        :retry => line.retry()
        :supervise => line.supervise()
        :begin_retries => line.stitcher.begin_retries(line.task)
        :set_count(count) => line.stitcher.set_retry_count(line.task, count)
      }
    }

    line.recover()
    line.retry()
    expect line.steps()[0] == retried(done + 1)
    expect_counts(line.stitcher, line.task, done + 1)
  }
}

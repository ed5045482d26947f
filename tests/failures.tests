// A handler that catches a failure, which skipped some calls of `leave` and `close_operation`.

import ./helpers { Line, expect_counts }

// What README.md says to call where a failure is caught.
fn Line.recover(edit self) { @stitcher.unwind(@task, 0) }

test "redeliveries after a failure aren't counted as retries of the operation that failed" {
  var line = Line.new()
  for _ in 0..5 {
    line.open(:bank)
    line.retry()
    line.recover()
    line.retry(via: :queue)
  }

  expect_counts(line.stitcher, line.task, 5)
  expect line.render() == """
    request 1
      #0 retry 5 by queue
      #1 retry 1 of bank by timer
      #2 retry 4 by queue
      #3 ... folded: 3 retries and 3 inner retries in 6 steps
      #4 retry 1 of bank by timer
      start of the request

    """
}

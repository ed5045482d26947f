// What becomes of a join when its attempt is folded, or its step is cut.

import ../stitcher { Budget }
import ./helpers { Line, arrive, hand_on }

test "a fold says that a branch went with it" {
  var line = Line.new()
  line.retry()
  branch = hand_on(edit line.stitcher, line.stitcher.start(77))
  arrive(edit line.stitcher, branch, into: line.task)
  line.retry(2)
  expect line.render() == """
    request 1
      #0 retry 3 by timer
      #1 retry 2 by timer
      #2 ... folded: 1 retry in 2 steps, including 1 join
      start of the request

    """
}

test "a supervisor's fold counts the attempts that joined it, and nothing within them" {
  var line = Line.new()
  supervisor = line.task
  line.task = line.stitcher.schedule(supervisor, :queue)
  for _ in 0..1000 {
    line.open(:bank)
    line.retry(3)
    line.close(:bank)
    arrive(edit line.stitcher, line.task, into: supervisor)
    line.task = line.stitcher.retry_as_supervisor(supervisor, :timer)
  }

  expect line.stitcher.backtrace(supervisor).render().lines()[4]
    == "  #3 ... folded: 998 retries in 1,996 steps, including 998 joins"
}

test "a fold counts its joins beside its inner retries" {
  var line = Line.new()
  for _ in 0..1000 {
    line.open(:bank)
    line.retry(3)
    line.close(:bank)
    line.join()
    line.retry(via: :queue)
  }

  expect line.render().lines()[7]
    == "  #6 ... folded: 998 retries and 2,994 inner retries in 4,990 steps, including 998 joins"
}

test "a cut counts its joins" {
  var line = Line.new(Budget { fragments: 1 })
  line.retry()
  for _ in 0..2 { line.join() }
  line.schedule()
  expect line.render() == """
    request 1
      #0 scheduled by queue
      ... cut to save space: 1 retry in 3 steps, including 2 joins

    """
}

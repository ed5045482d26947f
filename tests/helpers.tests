// Helpers for the tests that follow one line of tasks.

import ../backtrace { Stack, Step, Via }
import ../stitcher { Budget, Counts, OperationCount, Stitcher, Task }

pub type Frame = route | bank | layer(Int)

pub fn expect_counts(
  stitcher: Stitcher<Frame>,
  task: Task,
  unnamed: Int,
  named: [(Frame, Int)] = [],
) {
  operations = named.map(((name, count)) => OperationCount { name, count })
  expect stitcher.retry_counts(task) == Counts { unnamed, operations }
}

// Has the task schedule its successor and finish, that many times, and returns the last task.
pub fn hand_on(edit stitcher: Stitcher<Frame>, task: Task, steps: Int = 1) -> Task {
  var last = task
  for _ in 0..steps {
    stitcher.finish(replace(edit last, stitcher.schedule(last, :queue)))
  }

  last
}

// A new request takes that many steps, and then waits.
pub fn waiting_line(edit stitcher: Stitcher<Frame>, steps: Int) -> Task {
  hand_on(edit stitcher, stitcher.start(1), steps)
}

// The branch joins the task, and finishes.
pub fn arrive(edit stitcher: Stitcher<Frame>, branch: Task, into: Task) {
  stitcher.join(branch, into)
  stitcher.finish(branch)
}

// A line of tasks, each of which finishes as soon as it has made the next.
pub data Line { stitcher: Stitcher<Frame>, task: Task }

pub fn Line.new(budget: Budget = Budget {}) -> Line {
  var stitcher = Stitcher<Frame>.new(budget)
  task = stitcher.start(1)
  Line { stitcher, task }
}

pub fn Line.open(edit self, name: Frame) { @stitcher.open_operation(@task, name) }

pub fn Line.close(edit self, name: Frame) { @stitcher.close_operation(@task, name) }

pub fn Line.retry(edit self, times: Int = 1, via: Via = :timer) {
  for _ in 0..times { @give_way(@stitcher.retry(@task, via)) }
}

// The task stays, and its attempt finishes.
pub fn Line.supervise(edit self) {
  @stitcher.finish(@stitcher.retry_as_supervisor(@task, :timer))
}

pub fn Line.schedule(edit self) { @give_way(@stitcher.schedule(@task, :queue)) }

// A newly started task joins the line.
pub fn Line.join(edit self) { arrive(edit @stitcher, @stitcher.start(2), into: @task) }

fn Line.give_way(edit self, next: Task) { @stitcher.finish(replace(edit @task, next)) }

pub fn Line.steps(self) -> List<Step<Frame>> { @stitcher.backtrace(@task).own().steps }

pub fn Line.render(self) -> Text { @stitcher.backtrace(@task).render() }

// These are retries by timer, from an empty stack.
pub fn retried(number: Int) -> Step<Frame> { :retried(:timer, number, Stack { frames: [] }) }

pub fn retried_bank(number: Int) -> Step<Frame> {
  :retried_operation(:bank, :timer, number, Stack { frames: [] })
}

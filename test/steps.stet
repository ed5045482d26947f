// The step of work that both scripts repeat.

import stitcher { Stitcher, Task }

// The task enters `depth` functions, schedules or retries, and finishes. Returns the new task.
pub fn run_task(
  edit stitcher: Stitcher<u32>,
  task: Task,
  depth: u32,
  is_retry: Bool = false,
) -> Task {
  for frame in 0..depth { stitcher.enter(task, frame) }
  next = if is_retry { stitcher.retry(task, :timer) } else { stitcher.schedule(task, :queue) }
  stitcher.finish(task)
  next
}

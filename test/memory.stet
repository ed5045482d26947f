// Checks the budget in bytes: a full stitcher takes about what README.md says, and no kind of work
// makes it grow from there.

import random
import stitcher { Stitcher, Task }
import unix { Process }
import ./steps { run_task }

data TooLarge { what: Text, bytes: Int }
data NoUsage {}
data PeakIsHidden {}

const megabyte = 1_000_000

// A task's stack is deeper than a fragment captures.
const stack_depth = 10

fn peak_bytes() -> Int {
  :ok(_, _, peak) = Process.resource_usage() else fail NoUsage {}
  peak
}

fn check_growth(what: Str, since: Int, limit: Int) {
  bytes = peak_bytes() - since
  Console.print("{what}: {bytes.with_commas()} bytes")
  if bytes > limit { fail TooLarge { what, bytes } }
}

// In each round a chain runs away, an attempt retries, a supervisor does too, and a short request
// joins a collector.
fn work(edit stitcher: Stitcher<u32>, rounds: Int) {
  var runaway = stitcher.start(-1), attempt = stitcher.start(-2)
  (collector, supervisor) = (stitcher.start(-3), stitcher.start(-4))
  for request in 0..rounds {
    runaway = run_task(edit stitcher, runaway, stack_depth)
    attempt = run_task(edit stitcher, attempt, stack_depth, is_retry: true)
    stitcher.finish(stitcher.retry_as_supervisor(supervisor, :timer))
    branch = run_task(edit stitcher, stitcher.start(request), stack_depth)
    stitcher.join(branch, into: collector)
    stitcher.finish(branch)
  }

  for task in [runaway, attempt, collector, supervisor] { stitcher.finish(task) }
}

// A payment is redelivered without end. Each delivery retries up to 8 operations, one within
// another, and leaves a straggler that finishes without closing them.
fn nested_work(edit stitcher: Stitcher<u32>, rounds: Int) {
  var task = stitcher.start(1)
  for round in 0..rounds {
    for name in 0..=round % 8 {
      stitcher.open_operation(task, u32(name))
      task = run_task(edit stitcher, task, stack_depth, is_retry: true)
    }

    stitcher.finish(stitcher.schedule(task, :callback))
    stitcher.close_operation(task, 0)
    task = run_task(edit stitcher, task, stack_depth, is_retry: true)
  }

  stitcher.finish(task)
}

// Gives a task a stack of any depth, uses that in any way, and then finishes the task.
fn recurse(edit stitcher: Stitcher<u32>, edit rng: random.Rng, task: Task, other: Task) {
  for frame in 0..rng.below(20_000) { stitcher.enter(task, u32(frame)) }
  match rng.below(5) {
    0 => stitcher.finish(stitcher.schedule(task, :queue))
    1 => stitcher.finish(stitcher.retry(task, :timer))
    2 => stitcher.finish(stitcher.retry_as_supervisor(task, :timer))
    3 => stitcher.join(task, into: other)
    else => {}
  }

  match rng.below(3) {
    0 => while stitcher.depth(task) > 0 { stitcher.leave(task) }
    1 => stitcher.unwind(task, rng.below(10))
    else => {}
  }

  stitcher.finish(task)
}

// Two thousand tasks are always waiting. Each recurses in its turn, and any new task replaces it.
fn deep_work(edit stitcher: Stitcher<u32>) {
  var rng = random.new(1)
  var waiting = List.filled_by(2000, request => stitcher.start(request))
  other = stitcher.start(-1)
  for edit task in waiting {
    recurse(edit stitcher, edit rng, task, other)
    task = match rng.below(4) {
      0 => stitcher.start(0)
      1 => stitcher.schedule(other, :queue)
      2 => stitcher.retry(other, :timer)
      else => stitcher.retry_as_supervisor(other, :timer)
    }
  }
}

fn main() {
  before = peak_bytes()
  var stitcher = Stitcher<u32>.new()
  work(edit stitcher, 100_000)

  // The system may round each of its buffers up to a huge page.
  check_growth("a full budget", since: before, limit: 24 * megabyte)

  // A process may begin with a higher peak than it ever reaches, and then no growth would show.
  full = peak_bytes()
  if full == before { fail PeakIsHidden {} }

  // A leak of one byte a round would be twice the limit.
  work(edit stitcher, 2_000_000)
  check_growth("two million more rounds", since: full, limit: megabyte)
  nested_work(edit stitcher, 2_000_000)
  check_growth("retries within retries", since: full, limit: megabyte)

  // Only one stack is ever deep, and it needs at most 80 KB.
  deep_work(edit stitcher)
  check_growth("deep stacks, one at a time", since: full, limit: 4 * megabyte)
}

// Checks the budget in bytes: a full stitcher takes about what README.md says, and no kind of work
// makes it grow from there.

import stitcher { Stitcher, Task }
import unix { Process }

data TooLarge { what: Text, bytes: Int }
data NoUsage {}

const megabyte = 1_000_000

fn peak_bytes() -> Int {
  :ok(_, _, peak) = Process.resource_usage() else fail NoUsage {}
  peak
}

fn check_growth(what: Str, since: Int, limit: Int) {
  bytes = peak_bytes() - since
  Console.print("{what}: {bytes.with_commas()} bytes")
  if bytes > limit { fail TooLarge { what, bytes } }
}

// Its stack is deeper than a fragment captures.
fn hand_on(edit stitcher: Stitcher<u32>, task: Task, is_retry: Bool = false) -> Task {
  for frame in 0..10 { stitcher.enter(task, u32(frame)) }
  next = if is_retry { stitcher.retry(task, :timer) } else { stitcher.schedule(task, :queue) }
  stitcher.finish(task)
  next
}

// In each round a chain runs away, an attempt is retried, and a short request joins a collector.
fn work(edit stitcher: Stitcher<u32>, rounds: Int) {
  var runaway = stitcher.start(-1), attempt = stitcher.start(-2)
  collector = stitcher.start(-3)
  for request in 0..rounds {
    runaway = hand_on(edit stitcher, runaway)
    attempt = hand_on(edit stitcher, attempt, is_retry: true)
    branch = hand_on(edit stitcher, stitcher.start(request))
    stitcher.join(branch, into: collector)
    stitcher.finish(branch)
  }

  for task in [runaway, attempt, collector] { stitcher.finish(task) }
}

// A thousand requests are always waiting. Each recurses deeply in its turn, and then finishes.
fn deep_requests(edit stitcher: Stitcher<u32>) {
  var waiting = List.filled_by(1000, request => stitcher.start(request))
  for edit task in waiting {
    for frame in 0..20_000 { stitcher.enter(task, u32(frame)) }
    stitcher.finish(task)
    task = stitcher.start(0)
  }

  for task in waiting { stitcher.finish(task) }
}

fn main() {
  before = peak_bytes()
  var stitcher = Stitcher<u32>.new()
  work(edit stitcher, 100_000)

  // The system may round each of its buffers up to a huge page.
  check_growth("a full budget", since: before, limit: 24 * megabyte)

  // A leak of one byte a round would be twice the limit.
  full = peak_bytes()
  work(edit stitcher, 2_000_000)
  check_growth("two million more rounds", since: full, limit: megabyte)

  // Only one stack is ever deep, and it needs 80 KB.
  deep_requests(edit stitcher)
  check_growth("deep stacks, one at a time", since: full, limit: 4 * megabyte)
}
